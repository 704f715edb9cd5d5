"""Starts the built server for a script, and calls it and its database."""
import contextlib
import csv
import http.client
import io
import json
import os
import subprocess
from decimal import Decimal

ADMIN_TOKEN = "the-admin-token-for-scripts"
PSQL = ["psql", "-qAt", "-v", "ON_ERROR_STOP=1", os.environ["DATABASE_URL"]]
LONGEST_TEXT = "repeat(chr(128674), 100)"  # SQL for 100 characters of four bytes each.


@contextlib.contextmanager
def server(port_offset=0):
    """Runs a copy of the server on the script's database, and gives the admin's client."""
    port = int(os.environ["PORT"]) + port_offset
    env = {**os.environ, "PORT": str(port), "ADMIN_TOKEN": ADMIN_TOKEN}
    with open(f"server{port_offset}.log", "w") as log:
        process = subprocess.Popen([os.environ["PROGRAM"]], env=env, stdout=subprocess.PIPE, stderr=log, text=True)
    try:
        assert process.stdout.readline().startswith("ready"), open(log.name).read()
        yield Client(port, ADMIN_TOKEN, 1)
    finally:
        process.kill()
        process.wait()


class Client:
    def __init__(self, port, token, account_id):
        self.port, self.token, self.id = port, token, account_id

    def exchange(self, method, path, body=None, key=None):
        """Returns the response, with its status and headers, and the bytes of its body."""
        headers = {"Authorization": f"Bearer {self.token}", "Content-Type": "application/json"}
        if key:
            headers["Idempotency-Key"] = key
        with contextlib.closing(http.client.HTTPConnection("127.0.0.1", self.port, timeout=300)) as connection:
            connection.request(method, path, None if body is None else json.dumps(body, default=float), headers)
            reply = connection.getresponse()
            return reply, reply.read()

    def send(self, method, path, body=None, key=None):
        """Returns the status and the body, or a CSV file's rows. A Decimal is sent and read as a JSON number."""
        reply, text = self.exchange(method, path, body, key)
        if reply.headers.get_content_type() == "text/csv":
            return reply.status, list(csv.DictReader(io.StringIO(text.decode(), newline=""), strict=True))
        return reply.status, json.loads(text, parse_float=Decimal) if text else None

    def call(self, method, path, **body):
        status, reply = self.send(method, path, body or None)
        assert status < 300, (method, path, body, status, reply)
        return reply

    def add(self, path, **body):
        return self.call("POST", path, **body)["id"]

    def add_account(self, role):
        return self.issue_token(self.add("/accounts", name=role, role=role))

    def issue_token(self, account_id):
        """Ends any token that the account has, and returns a client with its new one."""
        return Client(self.port, self.call("POST", f"/accounts/{account_id}/token")["token"], account_id)

    def items(self, path):
        page = self.call("GET", path)
        yield from page["items"]
        while page.get("next"):
            page = self.call("GET", f"{path}?after={page['next']}")
            yield from page["items"]


def open_agency(admin):
    """Returns a pay desk, a captain and the id of that captain's ship."""
    desk, captain = admin.add_account("pay_desk"), admin.add_account("captain")
    return desk, captain, desk.add("/ships", name="Luzon Star", captain_id=captain.id)


def by_hand(statement):
    """Sends a statement as another program would, and returns its rows or its error."""
    return subprocess.run([*PSQL, "-c", statement], stdout=subprocess.PIPE, stderr=subprocess.STDOUT, text=True).stdout


def load_crew(ship, size, *, wage, relatives, name, bank_account, amount="null", percent="null", priority=1,
              since="2024-01", has_joined=True, order="asc"):
    """Adds seafarers with ids from 1001, who each have a contract, and an allotment to each of their relatives.

    `wage`, `relatives`, `name` and `bank_account` are SQL, which can use the seafarer's `id`. An `order` of "desc"
    adds the relatives and their allotments backward, so that payments aren't in order just by chance.
    """
    joined_on = f"'{since}-01'" if has_joined else "null"
    error = by_hand(f"""
        insert into account (id, name, role) select 1000 + n, 'Crew', 'seafarer' from generate_series(1, {size}) n;
        insert into contract (seafarer_id, ship_id, rank, monthly_wage, signed_on, joined_on)
          select id, {ship}, 'Oiler', {wage}, '{since}-01', {joined_on} from account where id > 1000 order by id;
        insert into recipient (seafarer_id, name, bank_account)
          select id, {name}, {bank_account} from account, generate_series(1, {relatives})
          where id > 1000 order by id {order};
        insert into allotment (seafarer_id, recipient_id, amount, percent, priority, first_month)
          select seafarer_id, id, {amount}, {percent}, {priority}, '{since}' from recipient order by id {order};
        analyze account, contract, recipient, allotment""")
    assert not error, error
