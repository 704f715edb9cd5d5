#!/usr/bin/env python3
"""Repeats a write that changes nothing, each time with a new idempotency key, which is kept for a
day. A seafarer or a captain is soon stopped, and nobody else is."""
import harness

# The largest cruise ships have a crew of 2,400, and a captain may see them all off and their reliefs on.
NEEDED, TOO_MANY = 4800, 6000


def flood(client, path, **body):
    """Returns how many writes were accepted, up to TOO_MANY."""
    for n in range(TOO_MANY):
        status, reply = client.send("PUT", path, body, key=f"key-{n}")
        if status != 204:
            assert status == 429, reply
            return n
    return TOO_MANY


with harness.server() as admin:
    desk, captain, ana, ben = map(admin.add_account, ["pay_desk", "captain", "seafarer", "seafarer"])
    ship = desk.add("/ships", name="Luzon Star", captain_id=captain.id)
    contract = desk.add("/contracts", seafarer_id=ana.id, ship_id=ship, rank="Oiler", monthly_wage=1500, signed_on="2024-01-01")
    luz = ana.add("/recipients", name="Luz", bank_account="1")
    allotment = ana.add("/allotments", recipient_id=luz, percent=80, priority=1, first_month="2024-01")

    assert NEEDED <= flood(ana, f"/allotments/{allotment}/end", last_month="2024-06") < TOO_MANY
    assert 429 in [ana.send("POST", "/payments/1/resend", {})[0] for _ in range(10)]
    assert NEEDED <= flood(captain, f"/contracts/{contract}/joining", on="2024-01-01") < TOO_MANY
    assert flood(desk, f"/contracts/{contract}/joining", on="2024-01-01") == TOO_MANY
    assert len(list(ana.items("/allotments"))) == 1
    ben.add("/recipients", name="Mia", bank_account="2")
