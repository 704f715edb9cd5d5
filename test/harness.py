"""Starts the built server for the scripts in this folder, and calls it."""
import contextlib
import csv
import http.client
import io
import json
import os
import subprocess
from decimal import Decimal

ADMIN_TOKEN = "the-admin-token-for-scripts"


@contextlib.contextmanager
def server(port_offset=0):
    """Runs a copy of the server on the script's database, and gives the admin's client."""
    port = int(os.environ["PORT"]) + port_offset
    env = {**os.environ, "PORT": str(port), "ADMIN_TOKEN": ADMIN_TOKEN}
    with open(f"server{port_offset}.log", "w") as log:
        process = subprocess.Popen([os.environ["PROGRAM"]], env=env, stdout=subprocess.PIPE, stderr=log, text=True)
    try:
        assert process.stdout.readline().startswith("ready"), open(log.name).read()
        yield Client(port, ADMIN_TOKEN, 1)
    finally:
        process.kill()
        process.wait()


class Client:
    def __init__(self, port, token, account_id):
        self.port, self.token, self.id = port, token, account_id

    def send(self, method, path, body=None, key=None):
        """Returns the status and the body, or a CSV file's rows. A Decimal is sent and read as a JSON number."""
        headers = {"Authorization": f"Bearer {self.token}", "Content-Type": "application/json"}
        if key:
            headers["Idempotency-Key"] = key
        with contextlib.closing(http.client.HTTPConnection("127.0.0.1", self.port, timeout=300)) as connection:
            connection.request(method, path, None if body is None else json.dumps(body, default=float), headers)
            reply = connection.getresponse()
            text = reply.read()
        if reply.headers.get_content_type() == "text/csv":
            return reply.status, list(csv.DictReader(io.StringIO(text.decode(), newline=""), strict=True))
        return reply.status, json.loads(text, parse_float=Decimal) if text else None

    def call(self, method, path, **body):
        status, reply = self.send(method, path, body or None)
        assert status < 300, (method, path, body, status, reply)
        return reply

    def add(self, path, **body):
        return self.call("POST", path, **body)["id"]

    def add_account(self, role):
        account_id = self.add("/accounts", name=role, role=role)
        return Client(self.port, self.call("POST", f"/accounts/{account_id}/token")["token"], account_id)

    def items(self, path):
        page = self.call("GET", path)
        yield from page["items"]
        while page.get("next"):
            page = self.call("GET", f"{path}?after={page['next']}")
            yield from page["items"]
