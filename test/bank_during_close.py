#!/usr/bin/env python3
"""A close and the bank's work don't wait for each other, however many writes are waiting for the close.
Each check leaves no payment due for the next."""
import harness
from holding import MONTHS, RECIPIENT, ahead, allot_to_luz, begin, closing, crowd, held, locked, pay_luz


def check_closing_months_payments():
    """Earlier months' payments don't wait for a close, and a run takes none of the closing month's."""
    ana, payment = pay_luz(admin)
    clerk, month = admin.add_account("pay_desk"), next(MONTHS)
    allot_to_luz(ana, month)
    with closing(desk, month):
        run = clerk.call("POST", "/bank-runs")
        clerk.call("POST", f"/bank-runs/{run['id']}/returns", payment_id=payment, reason="Closed")
        assert clerk.send("POST", f"/payments/{payment}/resend", {})[0] == 204
        again = clerk.call("POST", "/bank-runs")
        clerk.call("POST", f"/bank-runs/{again['id']}/refusal", reason="Short", php=67_200)
    assert (run["payments"], clerk.call("POST", "/bank-runs")["payments"]) == (1, 2)


def check_close_during_run():
    """Once a run has read that a payment is due, its return can't be withdrawn. A close doesn't wait."""
    ana, payment = pay_luz(admin)
    returns = f"/bank-runs/{desk.add('/bank-runs')}/returns"
    desk.call("POST", returns, payment_id=payment, reason="Closed")
    assert desk.send("POST", f"/payments/{payment}/resend", {})[0] == 204
    earlier, month = len(list(desk.items("/payments"))), next(MONTHS)
    allot_to_luz(ana, month)
    desk.call("PUT", f"/rates/{month}-01", php_per_usd=56)

    with held(admin.add_account("pay_desk"), "/bank-runs", "bank_run"):
        desk.call("POST", f"/months/{month}/close")
        withdrawal = begin(desk.send, "DELETE", f"{returns}/{payment}")
    assert withdrawal.result()[1]["code"] == "sent_again"
    assert [each["status"] for each in desk.items("/payments")] == ["sent"] * earlier + ["due"]
    desk.call("POST", "/bank-runs")


def check_run_during_close():
    """A run goes ahead of its own clerk's waiting write, and of 40 seafarers'."""
    ana, payment = pay_luz(admin)
    clerk, mate = admin.add_account("pay_desk"), admin.add_account("captain")
    crew = [admin.add_account("seafarer") for _ in range(40)]
    with closing(desk):
        rate = begin(clerk.send, "PUT", "/rates/2026-11-01", {"php_per_usd": 56})
        writes = crowd((each, "POST", "/recipients", RECIPIENT) for each in crew)
        run = ahead(clerk.call, "POST", "/bank-runs")
        assert (run["payments"], run["php"]) == (1, 67_200)
        assert [line["name"] for line in ahead(clerk.call, "GET", f"/bank-runs/{run['id']}/file")] == ["Luz"]
        ahead(clerk.call, "POST", f"/bank-runs/{run['id']}/returns", payment_id=payment, reason="Closed")
        assert ahead(ana.send, "POST", f"/payments/{payment}/resend", {})[0] == 204
        ahead(admin.issue_token, mate.id)
    assert rate.result()[0] == 204 and next(desk.items("/rates"))["day"] == "2026-11-01"
    for each, write in zip(crew, writes):
        assert (write.result()[0], len(list(each.items("/recipients")))) in [(201, 1), (503, 0)]
    desk.call("POST", "/bank-runs")


def go_ahead(clerk, ana, payment):
    """Uses each route that mustn't wait for a close, on a payment that's due, and leaves it due."""
    run = clerk.call("POST", "/bank-runs")
    path = f"/bank-runs/{run['id']}"
    assert len(clerk.call("GET", f"{path}/file")) == 1
    clerk.call("POST", f"{path}/returns", payment_id=payment, reason="Closed")
    for client in (ana, clerk):
        assert client.send("POST", f"/payments/{payment}/resend", {})[0] == 204
        clerk.call("DELETE", f"{path}/returns/{payment}")
        clerk.call("POST", f"{path}/returns", payment_id=payment, reason="Closed")
    clerk.call("DELETE", f"{path}/returns/{payment}")
    clerk.call("POST", f"{path}/refusal", reason="Short", php=run["php"])
    admin.issue_token(admin.add_account("captain").id)


def check_every_crowd():
    """The bank's work goes ahead, whoever is waiting for the close, and on whichever copy of the server it runs."""
    ana, payment = pay_luz(admin)
    clerk = admin.add_account("pay_desk")
    for copy in (admin, second):
        closer = copy.add_account("pay_desk")
        closer_here = harness.Client(admin.port, closer.token, closer.id)
        for request, status in [
            ((ana, "POST", "/recipients", RECIPIENT), 201),
            ((ana, "POST", "/recipients", RECIPIENT, f"key-{closer.id}"), 201),
            ((clerk, "PUT", "/rates/2026-11-01", {"php_per_usd": 56}), 204),
            ((clerk, "POST", "/months/2000-01/close"), 409),
            ((closer_here, "POST", "/ships", {"name": "Cebu", "captain_id": captain.id}), 201),
        ]:
            with closing(closer):
                writes = crowd([request] * 40)
                ahead(go_ahead, clerk, ana, payment)
            statuses = {write.result()[0] for write in writes}
            assert statuses in [{status}, {status, 503}], (request, statuses)

        # Three crowds at once, of which the last waits behind the replacement of the closer's token.
        with closing(closer):
            writes = crowd([(ana, "POST", "/recipients", RECIPIENT)] * 20)
            replacements = crowd([(admin, "POST", f"/accounts/{closer.id}/token")] * 20)
            runs = crowd([(closer_here, "POST", "/bank-runs")] * 20)
            ahead(go_ahead, clerk, ana, payment)
            twins = ahead(crowd, [(admin, "POST", f"/accounts/{admin.add_account('seafarer').id}/token")] * 20)
            assert [twin.result(timeout=20)[0] for twin in twins] == [201] * 20
        assert {each.result()[0] for each in writes} == {each.result()[0] for each in replacements} == {201, 503}
        assert {each.result()[0] for each in runs} <= {401, 503}
    desk.call("POST", "/bank-runs")


def check_earlier_crowd():
    """With no close under way, any number of writes take their turns. Nor do they crowd a close that comes later."""
    ana, payment = pay_luz(admin)
    clerk, month = admin.add_account("pay_desk"), next(MONTHS)
    desk.call("PUT", f"/rates/{month}-01", php_per_usd=56)
    with locked("recipient"):
        writes = crowd([(ana, "POST", "/recipients", RECIPIENT)] * 40)
    assert [write.result()[0] for write in writes] == [201] * 40

    with locked("closed_month"):
        with locked("recipient"):
            writes = crowd([(ana, "POST", "/recipients", RECIPIENT)] * 2)
            close = begin(desk.call, "POST", f"/months/{month}/close")
            writes += crowd([(ana, "POST", "/recipients", RECIPIENT)] * 40)
        ahead(go_ahead, clerk, ana, payment)
        assert not close.done()
    close.result()
    statuses = [write.result()[0] for write in writes]
    assert set(statuses) == {201, 503} and len(list(ana.items("/recipients"))) == 41 + statuses.count(201)
    desk.call("POST", "/bank-runs")


with harness.server() as admin, harness.server(1) as second:
    desk, captain, _ = harness.open_agency(admin)
    check_closing_months_payments()
    check_close_during_run()
    check_run_during_close()
    check_every_crowd()
    check_earlier_crowd()
