#!/usr/bin/env python3
"""Pays more back pay than a request's memory could hold at once: 12 years of it to 100 seafarers,
who each have the most allotments that are allowed. The next month needs those payslips again.
Then all those years are taken back, and restored."""
import harness

CREW, MONTHS, ALLOTMENTS = 100, 144, 100

with harness.server() as admin:
    desk, captain, ship = harness.open_agency(admin)
    harness.load_crew(ship, CREW, wage=3100, relatives=ALLOTMENTS, name=harness.LONGEST_TEXT, bank_account=harness.LONGEST_TEXT,
                      percent=1, priority=99, since="2000-01", has_joined=False)
    for month in ("2023-12", "2024-01", "2024-02", "2024-03", "2024-04"):
        desk.call("PUT", f"/rates/{month}-01", php_per_usd=50)

    def close(month):
        return desk.call("POST", f"/months/{month}/close")

    def confirm_joinings(client, day, year=2024 - MONTHS // 12):
        for contract in range(1, CREW + 1):
            client.call("PUT", f"/contracts/{contract}/joining", on=f"{year}-01-{day:02}")

    close("2023-12")
    confirm_joinings(captain, 2)
    estimate = desk.call("GET", "/months/2024-01/payslips")["items"]
    assert close("2024-01")["family_usd"] == CREW * ((MONTHS + 1) * 3100 - 100)
    assert desk.call("GET", "/months/2024-01/payslips")["items"] == estimate
    sizes = [(slip["seafarer_id"], len(slip["allotments"])) for slip in desk.items("/months/2024-01/payslips")]
    assert sizes == [(1001 + n, (MONTHS + 1) * ALLOTMENTS) for n in range(CREW)]

    confirm_joinings(desk, 1)
    assert close("2024-02")["family_usd"] == CREW * (3100 + 100)

    confirm_joinings(desk, 1, year=2024)
    assert close("2024-03")["net"] == 0
    confirm_joinings(desk, 1)
    april = close("2024-04")
    assert april["family_usd"] == april["remainder"] == CREW * 3100
    assert [len(slip["restored"]) for slip in desk.items("/months/2024-04/payslips")] == [MONTHS] * CREW
