"""Holds requests up in the database, so that a script can see what waits for them and what goes ahead."""
import contextlib
import subprocess
import time
from concurrent.futures import ThreadPoolExecutor

from harness import PSQL, by_hand, open_agency

MONTHS = (f"{year}-{month:02}" for year in range(2010, 2026) for month in range(1, 13))
RECIPIENT = {"name": "Mia", "bank_account": "1"}
pool = ThreadPoolExecutor(100)


def count_waiting():
    return int(by_hand("select count(*) from pg_stat_activity where datname = current_database() and wait_event_type = 'Lock'"))


def begin(call, *arguments):
    """Returns the call's future, once it has either finished or come to wait for a lock."""
    waiting = count_waiting()
    future = pool.submit(call, *arguments)
    while not future.done() and count_waiting() == waiting:
        time.sleep(0.01)
    return future


def ahead(call, *arguments, **body):
    """Returns the call's result. A write that waits for a close times out after 30 s, so this gives up sooner."""
    return pool.submit(call, *arguments, **body).result(timeout=20)


def crowd(requests):
    """Sends each (client, method, path, body) at once. Returns their futures, once each has finished or come to
    wait for a lock. Those that wait for a connection can't be seen, so that takes 5 s at most."""
    waiting, deadline = count_waiting(), time.monotonic() + 5
    futures = [pool.submit(client.send, *request) for client, *request in requests]
    while sum(not future.done() for future in futures) > count_waiting() - waiting and time.monotonic() < deadline:
        time.sleep(0.01)
    return futures


@contextlib.contextmanager
def locked(table):
    """Runs its block while nobody can write to that table."""
    with subprocess.Popen(PSQL, stdin=subprocess.PIPE, stdout=subprocess.PIPE, text=True) as holder:
        print(f"begin; lock table {table} in share mode; select 'held';", file=holder.stdin, flush=True)
        assert holder.stdout.readline() == "held\n"
        yield


@contextlib.contextmanager
def held(client, path, table):
    """Runs its block while a POST waits to write to that table."""
    with locked(table):
        post = begin(client.call, "POST", path)
        yield
        assert not post.done()
    post.result()


def closing(clerk, month=None):
    """Runs its block when a close has stored every payslip, and has yet to end. It's of the next month by default."""
    month = month or next(MONTHS)
    clerk.call("PUT", f"/rates/{month}-01", php_per_usd=56)
    return held(clerk, f"/months/{month}/close", "closed_month")


def allot_to_luz(ana, month):
    """Gives the seafarer's first recipient 80%, for that month alone."""
    luz = next(ana.items("/recipients"))["id"]
    ana.add("/allotments", recipient_id=luz, percent=80, priority=1, first_month=month, last_month=month)


def pay_luz(admin, month=None):
    """Closes a month in which Luz has 80% of a new seafarer's $1,500. Returns that seafarer, and the payment's id."""
    month = month or next(MONTHS)
    desk, captain, ship = open_agency(admin)
    ana = admin.add_account("seafarer")
    contract = desk.add("/contracts", seafarer_id=ana.id, ship_id=ship, rank="Oiler", monthly_wage=1500, signed_on=f"{month}-01")
    captain.call("PUT", f"/contracts/{contract}/joining", on=f"{month}-01")
    ana.add("/recipients", name="Luz", bank_account="BDO 111")
    allot_to_luz(ana, month)
    desk.call("PUT", f"/rates/{month}-01", php_per_usd=56)
    desk.call("POST", f"/months/{month}/close")
    return ana, next(ana.items("/payments"))["id"]
