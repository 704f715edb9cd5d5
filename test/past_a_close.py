#!/usr/bin/env python3
"""Holds a close up, and checks what has to go ahead meanwhile, whatever else is waiting for it."""
import harness
from holding import begin, by_hand, held, pool

MONTHS = (f"{year}-{month:02}" for year in range(2010, 2026) for month in range(1, 13))
RECIPIENT = {"name": "Mia", "bank_account": "1"}


def next_month():
    month = next(MONTHS)
    desk.call("PUT", f"/rates/{month}-01", php_per_usd=56)
    return month


def closing(clerk):
    """Runs its block when the next month's close has stored every payslip, and has yet to end."""
    return held(clerk, f"/months/{next_month()}/close", "closed_month")


def ahead(call, *arguments, **body):
    """Returns the call's result. A write that waits for a close times out after 30 s, so this gives up sooner."""
    return pool.submit(call, *arguments, **body).result(timeout=20)


def replace_token(by, client):
    """Returns a client with the account's new token."""
    return harness.Client(client.port, by.call("POST", f"/accounts/{client.id}/token")["token"], client.id)


def pay_luz():
    """Closes a month in which Luz has 80% of a new seafarer's $1,500. Returns that seafarer, and the payment's id."""
    ana, month = admin.add_account("seafarer"), next_month()
    contract = desk.add("/contracts", seafarer_id=ana.id, ship_id=ship, rank="Oiler", monthly_wage=1500, signed_on=f"{month}-01")
    captain.call("PUT", f"/contracts/{contract}/joining", on=f"{month}-01")
    luz = ana.add("/recipients", name="Luz", bank_account="BDO 111")
    ana.add("/allotments", recipient_id=luz, percent=80, priority=1, first_month=month, last_month=month)
    desk.call("POST", f"/months/{month}/close")
    return ana, next(ana.items("/payments"))["id"]


def check_stolen_token():
    """A token is replaced during a close, and the write that it had waiting isn't saved."""
    stolen, payment = pay_luz()
    desk.call("POST", f"/bank-runs/{desk.add('/bank-runs')}/returns", payment_id=payment, reason="Closed")
    with closing(desk):
        waiting = begin(stolen.send, "POST", "/recipients", RECIPIENT)
        assert not waiting.done()
        ana = ahead(replace_token, admin, stolen)
        assert ahead(stolen.send, "POST", f"/payments/{payment}/resend", {"bank_account": "BDO 666"})[0] == 401
        assert ahead(ana.send, "POST", f"/payments/{payment}/resend", {})[0] == 204
    assert waiting.result()[0] == 401
    assert [each["name"] for each in ana.items("/recipients")] == ["Luz"]
    assert [line["bank_account"] for line in desk.call("GET", f"/bank-runs/{desk.add('/bank-runs')}/file")] == ["BDO 111"]


with harness.server() as admin:
    desk, captain = admin.add_account("pay_desk"), admin.add_account("captain")
    ship = desk.add("/ships", name="Luzon Star", captain_id=captain.id)
    check_stolen_token()
