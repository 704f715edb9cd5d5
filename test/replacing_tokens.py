#!/usr/bin/env python3
"""Replaces tokens that have writes waiting or under way, with and without a close. Nothing may be saved with
the old token afterward."""
import harness
from harness import by_hand
from holding import RECIPIENT, ahead, begin, closing, locked, pay_luz, pool


def check_stolen_token():
    """A token is replaced during a close, and the write that it had waiting isn't saved."""
    stolen, payment = pay_luz(admin)
    desk.call("POST", f"/bank-runs/{desk.add('/bank-runs')}/returns", payment_id=payment, reason="Closed")
    with closing(desk):
        waiting = begin(stolen.send, "POST", "/recipients", RECIPIENT)
        assert not waiting.done()
        ana = ahead(admin.issue_token, stolen.id)
        assert ahead(stolen.send, "POST", f"/payments/{payment}/resend", {"bank_account": "BDO 666"})[0] == 401
        assert ahead(ana.send, "POST", f"/payments/{payment}/resend", {})[0] == 204
    assert waiting.result()[0] == 401
    assert [each["name"] for each in ana.items("/recipients")] == ["Luz"]
    assert [line["bank_account"] for line in desk.call("GET", f"/bank-runs/{desk.add('/bank-runs')}/file")] == ["BDO 111"]


def check_ended_token():
    """Nothing is saved with a token once the admin has heard that it's ended."""
    victim = admin.add_account("seafarer")
    count = f"select count(*) from recipient where seafarer_id = {victim.id}"

    def end_token():
        admin.call("POST", f"/accounts/{victim.id}/token")
        return int(by_hand(count))

    with closing(desk):
        thefts = [begin(victim.send, "POST", "/recipients", {"name": "A thief", "bank_account": "1"}) for _ in range(3)]
        saved_by_then = begin(end_token)
    accepted = sum(theft.result()[0] == 201 for theft in thefts)
    assert saved_by_then.result() == accepted == int(by_hand(count)), (saved_by_then.result(), accepted)


def every_waiting_write():
    """Returns a valid request for each route that waits for a close, from each role that may send it."""
    ana, clerk, mate = map(admin.add_account, ["seafarer", "pay_desk", "captain"])
    terms = {"rank": "Oiler", "monthly_wage": 1500}
    offer = {"seafarer_id": ana.id, "ship_id": desk.add("/ships", name="Cebu", captain_id=mate.id), "signed_on": "2026-01-01", **terms}
    contract = f"/contracts/{desk.add('/contracts', **offer)}"
    promotion = f"{contract}/promotions/{desk.add(f'{contract}/promotions', **terms)}"
    mate.call("PUT", f"{contract}/joining", on="2026-02-01")
    allotment = {"recipient_id": ana.add("/recipients", **RECIPIENT), "amount": 1, "priority": 1, "first_month": "2026-02"}
    adjustment = {"seafarer_id": ana.id, "month": "2026-02", "kind": "extra_pay", "amount": 1, "note": "x"}
    desk.call("PUT", "/rates/2026-02-01", php_per_usd=56)
    return [
        (ana, "POST", "/recipients", RECIPIENT),
        (ana, "POST", "/allotments", allotment),
        (ana, "PUT", f"/allotments/{ana.add('/allotments', **allotment)}/end", {"last_month": "2026-03"}),
        (ana, "DELETE", f"/allotments/{ana.add('/allotments', **allotment)}"),
        (mate, "PUT", f"{promotion}/start", {"on": "2026-02-02"}),
        (mate, "PUT", f"{contract}/departure", {"on": "2026-02-03"}),
        (clerk, "PUT", f"{contract}/joining", {"on": "2026-01-31"}),
        (clerk, "POST", "/contracts", offer),
        (clerk, "POST", f"{contract}/promotions", terms),
        (clerk, "DELETE", f"{contract}/departure"),
        (clerk, "DELETE", promotion),
        (clerk, "DELETE", contract),
        (clerk, "POST", "/adjustments", adjustment),
        (clerk, "DELETE", f"/adjustments/{desk.add('/adjustments', **adjustment)}"),
        (clerk, "PUT", "/rates/2026-02-02", {"php_per_usd": 57}),
        (clerk, "DELETE", "/rates/2026-02-01"),
        (clerk, "POST", "/months/2026-01/close"),
    ]


def entered():
    """Returns all that those writes could change, apart from a close."""
    tables = ["recipient", "allotment", "contract", "promotion", "adjustment", "rate"]
    return [by_hand(f"select * from {table} order by 1") for table in tables]


def check_every_waiting_write():
    """Whichever write a token has waiting, it's replaced at once, and that write saves nothing."""
    for account, *request in every_waiting_write():
        stolen = admin.issue_token(account.id)
        with closing(desk):
            before = entered()
            waiting = begin(stolen.send, *request)
            assert not waiting.done(), request
            ahead(admin.issue_token, stolen.id)
        assert waiting.result()[0] == 401, (request, waiting.result())
        assert entered() == before, request


def check_closer_token():
    """Only the closer's own token waits for the close. An admin who's waiting for that holds up nothing."""
    clerk, ana, deputy = map(admin.add_account, ["pay_desk", "seafarer", "admin"])
    with closing(clerk):
        by_deputy = begin(deputy.send, "POST", f"/accounts/{clerk.id}/token")
        ahead(deputy.issue_token, ana.id)
        ahead(admin.issue_token, deputy.id)
    assert by_deputy.result()[0] == 401

    with closing(clerk):
        by_admin = begin(admin.issue_token, clerk.id)
        behind = begin(clerk.send, "POST", "/ships", {"name": "A thief's", "captain_id": captain.id})
        assert not by_admin.done()
    by_admin.result()
    assert behind.result()[0] == 401


def check_writes_under_way():
    """A write that isn't waiting for a close is saved before its token is replaced."""
    pay_luz(admin)
    for role, table, *request in [
        ("pay_desk", "bank_run", "POST", "/bank-runs"),
        ("pay_desk", "ship", "POST", "/ships", {"name": "Cebu", "captain_id": captain.id}),
        ("pay_desk", "ship", "PUT", f"/ships/{ship}/captain", {"captain_id": captain.id}),
        ("seafarer", "recipient", "POST", "/recipients", RECIPIENT),
    ]:
        client = admin.add_account(role)
        with locked(table):
            write, replacement = begin(client.send, *request), begin(admin.issue_token, client.id)
            assert not replacement.done(), request
        replacement.result()
        assert write.result()[0] < 300, (request, write.result())


def check_busy_thief():
    """A token's writes can't keep it from being replaced, however they overlap."""
    stolen = admin.add_account("pay_desk")
    count = "select count(*) from ship where name = 'Stolen'"

    def flood():
        for added in range(2000):
            status, reply = stolen.send("POST", "/ships", {"name": "Stolen", "captain_id": captain.id})
            if status != 201:
                assert status == 401, reply
                return added
        raise AssertionError("the token went on working")

    floods = [pool.submit(flood) for _ in range(12)]
    while int(by_hand(count)) < 100 and not any(each.done() for each in floods):
        pass
    ahead(admin.issue_token, stolen.id)
    saved_by_then = int(by_hand(count))
    assert sum(each.result() for each in floods) == saved_by_then == int(by_hand(count))


def check_deadlock():
    """Two admins who replace each other's tokens at once deadlock, and are answered as if one had come first."""
    a, b = admin.add_account("admin"), admin.add_account("admin")
    with locked("account"):
        # Each has a write under way, so both replacements are in line before either can go on.
        writes = [begin(each.send, "POST", "/accounts", {"name": "Mia", "role": "captain"}) for each in (a, b)]
        replacements = [begin(by.send, "POST", f"/accounts/{other.id}/token") for by, other in [(a, b), (b, a)]]
    assert [write.result()[0] for write in writes] == [201, 201]
    assert sorted(each.result()[0] for each in replacements) == [201, 401]


with harness.server() as admin:
    desk, captain, ship = harness.open_agency(admin)
    check_stolen_token()
    check_ended_token()
    check_every_waiting_write()
    check_closer_token()
    check_writes_under_way()
    check_busy_thief()
    check_deadlock()
