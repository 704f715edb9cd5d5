#!/usr/bin/env python3
"""Closes a month with 25,000 payments to the longest names, and asks for four runs at once, across two
copies of the server. Then refuses the second run four times at once, and sends it again."""
import time
from concurrent.futures import ThreadPoolExecutor
from decimal import Decimal

import harness

CREW, RELATIVES = 5000, 5

with harness.server() as admin, harness.server(1) as second:
    desk, captain, ship = harness.open_agency(admin)
    ending_in_a_quote = f"left({harness.LONGEST_TEXT}, 99) || chr(34)"
    harness.load_crew(ship, CREW, wage="id", relatives=RELATIVES, name=ending_in_a_quote, bank_account=harness.LONGEST_TEXT,
                      percent=13.37, order="desc")
    desk.call("PUT", "/rates/2024-01-31", php_per_usd=Decimal("56.1234"))
    month = desk.call("POST", "/months/2024-01/close")

    clerks = [copy.add_account("pay_desk") for copy in (admin, second) for _ in range(2)]
    with ThreadPoolExecutor(4) as pool:
        replies = list(pool.map(lambda clerk: clerk.send("POST", "/bank-runs"), clerks))

    assert [(status, reply["code"]) for status, reply in replies if status != 201] == [(409, "nothing_due")], replies
    runs = sorted((reply for status, reply in replies if status == 201), key=lambda run: run["id"])
    assert [run["payments"] for run in runs] == [10_000, 10_000, 5000]
    assert list(desk.items("/bank-runs")) == runs[::-1]

    files = [desk.call("GET", f"/bank-runs/{run['id']}/file") for run in runs]
    assert [sum(Decimal(line["php"]) for line in file) for file in files] == [run["php"] for run in runs]
    for currency in ("usd", "php"):
        assert sum(run[currency] for run in runs) == month[f"family_{currency}"]

    # Each payment is in just one file, and the runs took them in the list's order.
    payments = list(desk.items("/payments"))
    assert [line for file in files for line in file] == [
        {"payment_id": str(each["id"]), "name": each["name"], "bank_account": each["bank_account"], "php": str(each["php"])}
        for each in payments
    ]

    refused, reason = runs[1], chr(128674) * 100

    def refuse(clerk):
        return clerk.send("POST", f"/bank-runs/{refused['id']}/refusal", {"reason": reason, "php": refused["php"]})

    start = time.monotonic()
    with ThreadPoolExecutor(4) as pool:
        accepted, *others = sorted(pool.map(refuse, clerks), key=lambda reply: reply[0])
    seconds = time.monotonic() - start
    assert seconds < 30, seconds  # It takes under two on an idle machine.

    assert accepted == (200, {field: refused[field] for field in ("payments", "usd", "php")}), accepted
    assert [(status, reply["code"]) for status, reply in others] == [(409, "nothing_sent")] * 3, others
    for each in payments[10_000:20_000]:
        each["status"], each["sendings"][0]["reason"] = "due", reason
    assert list(desk.items("/payments")) == payments

    fourth = desk.call("POST", "/bank-runs")
    assert [desk.call("GET", f"/bank-runs/{run['id']}/file") for run in (refused, fourth)] == [files[1]] * 2
    assert list(desk.items("/bank-runs")) == [fourth, *runs[::-1]]
    assert refuse(desk)[1]["code"] == "nothing_sent"
    assert desk.send("POST", "/bank-runs")[1]["code"] == "nothing_due"
