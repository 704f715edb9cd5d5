#!/usr/bin/env python3
"""Closes a month for 20,000 seafarers who each pay the most relatives that are allowed, which makes two
million payments. It takes a few minutes, so `stet test --scripts` runs it only if it's copied to test/."""
import os
import subprocess

import harness

CREW, RELATIVES = 20_000, 100

with harness.server() as admin:
    desk, captain = admin.add_account("pay_desk"), admin.add_account("captain")
    ship = desk.add("/ships", name="Luzon Star", captain_id=captain.id)
    subprocess.run(["psql", "-q", "-v", "ON_ERROR_STOP=1", os.environ["DATABASE_URL"]], check=True, text=True, input=f"""
        insert into account (id, name, role) select 1000 + n, 'Crew', 'seafarer' from generate_series(1, {CREW}) n;
        insert into contract (seafarer_id, ship_id, rank, monthly_wage, signed_on, joined_on)
          select id, {ship}, 'Oiler', 1000, '2024-01-01', '2024-01-01' from account where id > 1000;
        insert into recipient (seafarer_id, name, bank_account)
          select id, 'Luz', 'BDO 111' from account, generate_series(1, {RELATIVES}) where id > 1000;
        insert into allotment (seafarer_id, recipient_id, amount, priority, first_month)
          select seafarer_id, id, 1, 1, '2024-01' from recipient;
        analyze account, contract, recipient, allotment""")
    desk.call("PUT", "/rates/2024-01-31", php_per_usd=50)

    assert desk.call("POST", "/months/2024-01/close")["family_usd"] == CREW * RELATIVES
    run = desk.call("POST", "/bank-runs")
    assert len(desk.call("GET", f"/bank-runs/{run['id']}/file")) == run["usd"] == 10_000
