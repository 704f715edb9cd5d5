#!/usr/bin/env python3
"""Holds a close up, and checks what has to go ahead meanwhile, whatever else is waiting for it."""
import harness
from harness import by_hand
from holding import begin, crowd, held, locked, pool

MONTHS = (f"{year}-{month:02}" for year in range(2010, 2026) for month in range(1, 13))
RECIPIENT = {"name": "Mia", "bank_account": "1"}


def next_month():
    month = next(MONTHS)
    desk.call("PUT", f"/rates/{month}-01", php_per_usd=56)
    return month


def closing(clerk):
    """Runs its block when the next month's close has stored every payslip, and has yet to end."""
    return held(clerk, f"/months/{next_month()}/close", "closed_month")


def ahead(call, *arguments, **body):
    """Returns the call's result. A write that waits for a close times out after 30 s, so this gives up sooner."""
    return pool.submit(call, *arguments, **body).result(timeout=20)


def replace_token(by, client):
    """Returns a client with the account's new token."""
    return harness.Client(client.port, by.call("POST", f"/accounts/{client.id}/token")["token"], client.id)


def pay_luz():
    """Closes a month in which Luz has 80% of a new seafarer's $1,500. Returns that seafarer, and the payment's id."""
    ana, month = admin.add_account("seafarer"), next_month()
    contract = desk.add("/contracts", seafarer_id=ana.id, ship_id=ship, rank="Oiler", monthly_wage=1500, signed_on=f"{month}-01")
    captain.call("PUT", f"/contracts/{contract}/joining", on=f"{month}-01")
    luz = ana.add("/recipients", name="Luz", bank_account="BDO 111")
    ana.add("/allotments", recipient_id=luz, percent=80, priority=1, first_month=month, last_month=month)
    desk.call("POST", f"/months/{month}/close")
    return ana, next(ana.items("/payments"))["id"]


def check_stolen_token():
    """A token is replaced during a close, and the write that it had waiting isn't saved."""
    stolen, payment = pay_luz()
    desk.call("POST", f"/bank-runs/{desk.add('/bank-runs')}/returns", payment_id=payment, reason="Closed")
    with closing(desk):
        waiting = begin(stolen.send, "POST", "/recipients", RECIPIENT)
        assert not waiting.done()
        ana = ahead(replace_token, admin, stolen)
        assert ahead(stolen.send, "POST", f"/payments/{payment}/resend", {"bank_account": "BDO 666"})[0] == 401
        assert ahead(ana.send, "POST", f"/payments/{payment}/resend", {})[0] == 204
    assert waiting.result()[0] == 401
    assert [each["name"] for each in ana.items("/recipients")] == ["Luz"]
    assert [line["bank_account"] for line in desk.call("GET", f"/bank-runs/{desk.add('/bank-runs')}/file")] == ["BDO 111"]


def every_waiting_write():
    """Returns a valid request for each route that waits for a close, from each role that may send it."""
    ana, clerk, mate = map(admin.add_account, ["seafarer", "pay_desk", "captain"])
    terms = {"rank": "Oiler", "monthly_wage": 1500}
    offer = {"seafarer_id": ana.id, "ship_id": desk.add("/ships", name="Cebu", captain_id=mate.id), "signed_on": "2026-01-01", **terms}
    contract = f"/contracts/{desk.add('/contracts', **offer)}"
    promotion = f"{contract}/promotions/{desk.add(f'{contract}/promotions', **terms)}"
    mate.call("PUT", f"{contract}/joining", on="2026-02-01")
    allotment = {"recipient_id": ana.add("/recipients", **RECIPIENT), "amount": 1, "priority": 1, "first_month": "2026-02"}
    adjustment = {"seafarer_id": ana.id, "month": "2026-02", "kind": "extra_pay", "amount": 1, "note": "x"}
    desk.call("PUT", "/rates/2026-02-01", php_per_usd=56)
    return [
        (ana, "POST", "/recipients", RECIPIENT),
        (ana, "POST", "/allotments", allotment),
        (ana, "PUT", f"/allotments/{ana.add('/allotments', **allotment)}/end", {"last_month": "2026-03"}),
        (ana, "DELETE", f"/allotments/{ana.add('/allotments', **allotment)}"),
        (mate, "PUT", f"{promotion}/start", {"on": "2026-02-02"}),
        (mate, "PUT", f"{contract}/departure", {"on": "2026-02-03"}),
        (clerk, "PUT", f"{contract}/joining", {"on": "2026-01-31"}),
        (clerk, "POST", "/contracts", offer),
        (clerk, "POST", f"{contract}/promotions", terms),
        (clerk, "DELETE", f"{contract}/departure"),
        (clerk, "DELETE", promotion),
        (clerk, "DELETE", contract),
        (clerk, "POST", "/adjustments", adjustment),
        (clerk, "DELETE", f"/adjustments/{desk.add('/adjustments', **adjustment)}"),
        (clerk, "PUT", "/rates/2026-02-02", {"php_per_usd": 57}),
        (clerk, "DELETE", "/rates/2026-02-01"),
        (clerk, "POST", "/months/2026-01/close"),
    ]


def entered():
    """Returns all that those writes could change, apart from a close."""
    tables = ["recipient", "allotment", "contract", "promotion", "adjustment", "rate"]
    return [by_hand(f"select * from {table} order by 1") for table in tables]


def check_every_waiting_write():
    """Whichever write a token has waiting, it's replaced at once, and that write saves nothing."""
    for account, *request in every_waiting_write():
        stolen = replace_token(admin, account)
        with closing(desk):
            before = entered()
            waiting = begin(stolen.send, *request)
            assert not waiting.done(), request
            ahead(replace_token, admin, stolen)
        assert waiting.result()[0] == 401, (request, waiting.result())
        assert entered() == before, request


def check_closer_token():
    """Only the closer's own token waits for the close. An admin who's waiting for that holds up nothing."""
    clerk, ana, deputy = map(admin.add_account, ["pay_desk", "seafarer", "admin"])
    with closing(clerk):
        by_deputy = begin(deputy.send, "POST", f"/accounts/{clerk.id}/token")
        ahead(replace_token, deputy, ana)
        ahead(replace_token, admin, deputy)
    assert by_deputy.result()[0] == 401

    with closing(clerk):
        by_admin = begin(replace_token, admin, clerk)
        behind = begin(clerk.send, "POST", "/ships", {"name": "A thief's", "captain_id": captain.id})
        assert not by_admin.done()
    by_admin.result()
    assert behind.result()[0] == 401


def check_writes_under_way():
    """A write that isn't waiting for a close is saved before its token is replaced."""
    pay_luz()
    for role, table, *request in [
        ("pay_desk", "bank_run", "POST", "/bank-runs"),
        ("pay_desk", "ship", "POST", "/ships", {"name": "Cebu", "captain_id": captain.id}),
        ("pay_desk", "ship", "PUT", f"/ships/{ship}/captain", {"captain_id": captain.id}),
        ("seafarer", "recipient", "POST", "/recipients", RECIPIENT),
    ]:
        client = admin.add_account(role)
        with locked(table):
            write, replacement = begin(client.send, *request), begin(replace_token, admin, client)
            assert not replacement.done(), request
        replacement.result()
        assert write.result()[0] < 300, (request, write.result())


def check_busy_thief():
    """A token's writes can't keep it from being replaced, however they overlap."""
    stolen = admin.add_account("pay_desk")
    count = "select count(*) from ship where name = 'Stolen'"

    def flood():
        for added in range(2000):
            status, reply = stolen.send("POST", "/ships", {"name": "Stolen", "captain_id": captain.id})
            if status != 201:
                assert status == 401, reply
                return added
        raise AssertionError("the token went on working")

    floods = [pool.submit(flood) for _ in range(12)]
    while int(by_hand(count)) < 100 and not any(each.done() for each in floods):
        pass
    ahead(replace_token, admin, stolen)
    saved_by_then = int(by_hand(count))
    assert sum(each.result() for each in floods) == saved_by_then == int(by_hand(count))


def check_run_during_close():
    """A run goes ahead of its own clerk's waiting write, and of 40 seafarers'."""
    ana, payment = pay_luz()
    clerk, mate = admin.add_account("pay_desk"), admin.add_account("captain")
    crew = [admin.add_account("seafarer") for _ in range(40)]
    with closing(desk):
        rate = begin(clerk.send, "PUT", "/rates/2026-11-01", {"php_per_usd": 56})
        writes = crowd((each, "POST", "/recipients", RECIPIENT) for each in crew)
        run = ahead(clerk.call, "POST", "/bank-runs")
        assert (run["payments"], run["php"]) == (1, 67_200)
        assert [line["name"] for line in ahead(clerk.call, "GET", f"/bank-runs/{run['id']}/file")] == ["Luz"]
        ahead(clerk.call, "POST", f"/bank-runs/{run['id']}/returns", payment_id=payment, reason="Closed")
        assert ahead(ana.send, "POST", f"/payments/{payment}/resend", {})[0] == 204
        ahead(replace_token, admin, mate)
    assert rate.result()[0] == 204 and next(desk.items("/rates"))["day"] == "2026-11-01"
    for each, write in zip(crew, writes):
        assert (write.result()[0], len(list(each.items("/recipients")))) in [(201, 1), (503, 0)]
    desk.call("POST", "/bank-runs")


def go_ahead(clerk, ana, payment):
    """Uses each route that mustn't wait for a close, on a payment that's due, and leaves it due."""
    run = clerk.call("POST", "/bank-runs")
    path = f"/bank-runs/{run['id']}"
    assert len(clerk.call("GET", f"{path}/file")) == 1
    clerk.call("POST", f"{path}/returns", payment_id=payment, reason="Closed")
    for client in (ana, clerk):
        assert client.send("POST", f"/payments/{payment}/resend", {})[0] == 204
        clerk.call("DELETE", f"{path}/returns/{payment}")
        clerk.call("POST", f"{path}/returns", payment_id=payment, reason="Closed")
    clerk.call("DELETE", f"{path}/returns/{payment}")
    clerk.call("POST", f"{path}/refusal", reason="Short", php=run["php"])
    replace_token(admin, admin.add_account("captain"))


def check_every_crowd():
    """The bank's work goes ahead, whoever is waiting for the close, and on whichever copy of the server it runs."""
    ana, payment = pay_luz()
    clerk = admin.add_account("pay_desk")
    for copy in (admin, second):
        closer = copy.add_account("pay_desk")
        closer_here = harness.Client(admin.port, closer.token, closer.id)
        for request, status in [
            ((ana, "POST", "/recipients", RECIPIENT), 201),
            ((ana, "POST", "/recipients", RECIPIENT, f"key-{closer.id}"), 201),
            ((clerk, "PUT", "/rates/2026-11-01", {"php_per_usd": 56}), 204),
            ((clerk, "POST", "/months/2000-01/close"), 409),
            ((closer_here, "POST", "/ships", {"name": "Cebu", "captain_id": captain.id}), 201),
        ]:
            with closing(closer):
                writes = crowd([request] * 40)
                ahead(go_ahead, clerk, ana, payment)
            statuses = {write.result()[0] for write in writes}
            assert statuses in [{status}, {status, 503}], (request, statuses)

        # Three crowds at once, of which the last waits behind the replacement of the closer's token.
        with closing(closer):
            writes = crowd([(ana, "POST", "/recipients", RECIPIENT)] * 20)
            replacements = crowd([(admin, "POST", f"/accounts/{closer.id}/token")] * 20)
            runs = crowd([(closer_here, "POST", "/bank-runs")] * 20)
            ahead(go_ahead, clerk, ana, payment)
            twins = ahead(crowd, [(admin, "POST", f"/accounts/{admin.add_account('seafarer').id}/token")] * 20)
            assert [twin.result(timeout=20)[0] for twin in twins] == [201] * 20
        assert {each.result()[0] for each in writes} == {each.result()[0] for each in replacements} == {201, 503}
        assert {each.result()[0] for each in runs} <= {401, 503}
    desk.call("POST", "/bank-runs")


def check_earlier_crowd():
    """With no close under way, any number of writes take their turns. Nor do they crowd a close that comes later."""
    ana, payment = pay_luz()
    clerk, month = admin.add_account("pay_desk"), next_month()
    with locked("recipient"):
        writes = crowd([(ana, "POST", "/recipients", RECIPIENT)] * 40)
    assert [write.result()[0] for write in writes] == [201] * 40

    with locked("closed_month"):
        with locked("recipient"):
            writes = crowd([(ana, "POST", "/recipients", RECIPIENT)] * 2)
            close = begin(desk.call, "POST", f"/months/{month}/close")
            writes += crowd([(ana, "POST", "/recipients", RECIPIENT)] * 40)
        ahead(go_ahead, clerk, ana, payment)
        assert not close.done()
    close.result()
    statuses = [write.result()[0] for write in writes]
    assert set(statuses) == {201, 503} and len(list(ana.items("/recipients"))) == 41 + statuses.count(201)
    desk.call("POST", "/bank-runs")


with harness.server() as admin, harness.server(1) as second:
    desk, captain, ship = harness.open_agency(admin)
    check_every_crowd()
    check_earlier_crowd()
    check_run_during_close()
    check_every_waiting_write()
    check_stolen_token()
    check_closer_token()
    check_writes_under_way()
    check_busy_thief()
