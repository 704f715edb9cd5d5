#!/usr/bin/env python3
"""Closes a month for 20,000 seafarers who each pay the most relatives that are allowed, which makes two
million payments. It takes a few minutes, so it isn't among the scripts in test/. Start it with slow/run."""
import harness

CREW, RELATIVES = 20_000, 100

with harness.server() as admin:
    desk, captain, ship = harness.open_agency(admin)
    harness.load_crew(ship, CREW, wage=1000, relatives=RELATIVES, name="'Luz'", bank_account="'BDO 111'", amount=1)
    desk.call("PUT", "/rates/2024-01-31", php_per_usd=50)

    assert desk.call("POST", "/months/2024-01/close")["family_usd"] == CREW * RELATIVES
    run = desk.call("POST", "/bank-runs")
    assert len(desk.call("GET", f"/bank-runs/{run['id']}/file")) == run["usd"] == 10_000
