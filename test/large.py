#!/usr/bin/env python3
"""Closes a month for 20,000 seafarers on two copies of the server at once, while instructions come
in. The first 200 have the most allotments that are allowed, to recipients with the longest names."""
import time
from concurrent.futures import ThreadPoolExecutor
from decimal import Decimal

import harness

CREW = 20_000


def timed(what, call):
    start = time.monotonic()
    result = call()
    print(f"{what}: {time.monotonic() - start:.2f} s")
    return result


def fill_tables(ship):
    text = f"case when id <= 1200 then {harness.LONGEST_TEXT} else repeat('x', 100) end"
    relatives = "case when id <= 1200 then 100 else 3 end"
    harness.load_crew(ship, CREW, wage=1_000_000, relatives=relatives, name=text, bank_account=text, amount=1_000_000, priority=99)


def keep_instructing(seafarer):
    """Adds $1 allotments until the month closes or there's no room, and returns how many it added."""
    recipient = seafarer.add("/recipients", name="Luz", bank_account="1")
    body = {"recipient_id": recipient, "amount": 1, "priority": 1, "first_month": "2024-01"}
    for added in range(101):
        status, reply = seafarer.send("POST", "/allotments", body)
        if status != 201:
            assert reply.get("code") == "month_closed" or (added, reply.get("code")) == (100, "too_many"), reply
            return added
    raise AssertionError("the 101st allotment was accepted")


with harness.server() as admin, harness.server(1) as second:
    desk, captain, ship = harness.open_agency(admin)
    racers = [copy.add_account("seafarer") for copy in (admin, second) for _ in range(4)]
    for racer in racers:
        desk.add("/adjustments", seafarer_id=racer.id, month="2024-01", kind="extra_pay", amount=500, note="Bonus")
    fill_tables(ship)
    desk.call("PUT", "/rates/2024-01-31", php_per_usd=10_000)
    assert keep_instructing(racers[0]) == 100

    page = timed("the largest estimate", lambda: desk.call("GET", "/months/2024-01/payslips"))
    assert len(page["items"][-1]["transfers"]) == 100

    clerks = [copy.add_account("pay_desk") for copy in (admin, second)]

    def close(clerk):
        time.sleep(0.1)
        return timed("a close", lambda: clerk.send("POST", "/months/2024-01/close"))

    with ThreadPoolExecutor(16) as pool:
        counts = pool.map(keep_instructing, racers[1:])
        closes = sorted(pool.map(close, clerks), key=lambda reply: reply[0])
        counts = [100, *counts]

    assert [status for status, _ in closes] == [201, 409], closes
    slips = timed("every payslip", lambda: list(desk.items("/months/2024-01/payslips")))
    assert len(slips) == CREW + len(racers)
    assert [slip["remainder"] for slip in slips[: len(racers)]] == [500 - count for count in counts]
    assert closes[0][1]["family_php"] == (Decimal(CREW) * 1_000_000 + sum(counts)) * 10_000

    run = timed("a run", lambda: desk.call("POST", "/bank-runs"))
    assert len(timed("its file", lambda: desk.call("GET", f"/bank-runs/{run['id']}/file"))) == run["payments"] == 10_000
    due = timed("its refusal", lambda: desk.call("POST", f"/bank-runs/{run['id']}/refusal", reason="Short", php=run["php"]))
    assert due == {field: run[field] for field in ("payments", "usd", "php")}

    # A whole career is confirmed late: one voyage a year, since the earliest day that's allowed.
    veteran = admin.add_account("seafarer")
    for year in range(2000, 2024):
        contract = desk.add("/contracts", seafarer_id=veteran.id, ship_id=ship, rank="Bosun", monthly_wage=1000, signed_on="2000-01-01")
        captain.call("PUT", f"/contracts/{contract}/joining", on=f"{year}-01-01", left_on=f"{year}-09-30")
    assert sum(each["amount"] for each in veteran.items("/adjustments")) == 24 * 9 * 1000

    for _ in range(1000):
        veteran.add("/recipients", name="Luz", bank_account="1")
    assert veteran.send("POST", "/recipients", {"name": "Luz", "bank_account": "1"})[1]["code"] == "too_many"
