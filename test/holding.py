"""Holds requests up in the database, for the scripts in this folder."""
import contextlib
import subprocess
import time
from concurrent.futures import ThreadPoolExecutor

from harness import PSQL, by_hand

pool = ThreadPoolExecutor(100)


def count_waiting():
    return int(by_hand("select count(*) from pg_stat_activity where datname = current_database() and wait_event_type = 'Lock'"))


def begin(call, *arguments):
    """Returns the call's future, once it has either finished or come to wait for a lock."""
    waiting = count_waiting()
    future = pool.submit(call, *arguments)
    while not future.done() and count_waiting() == waiting:
        time.sleep(0.01)
    return future


def crowd(requests):
    """Sends each (client, method, path, body) at once. Returns their futures, once each has finished or come to
    wait for a lock. Those that wait for a connection can't be seen, so that takes 5 s at most."""
    waiting, deadline = count_waiting(), time.monotonic() + 5
    futures = [pool.submit(client.send, *request) for client, *request in requests]
    while sum(not future.done() for future in futures) > count_waiting() - waiting and time.monotonic() < deadline:
        time.sleep(0.01)
    return futures


@contextlib.contextmanager
def locked(table):
    """Runs its block while nobody can write to that table."""
    with subprocess.Popen(PSQL, stdin=subprocess.PIPE, stdout=subprocess.PIPE, text=True) as holder:
        print(f"begin; lock table {table} in share mode; select 'held';", file=holder.stdin, flush=True)
        assert holder.stdout.readline() == "held\n"
        yield


@contextlib.contextmanager
def held(client, path, table):
    """Runs its block while a POST waits to write to that table."""
    with locked(table):
        post = begin(client.call, "POST", path)
        yield
        assert not post.done()
    post.result()
