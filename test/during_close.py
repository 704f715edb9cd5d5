#!/usr/bin/env python3
"""Holds a close or a run up just before it ends, and sees what becomes of the writes that arrive meanwhile."""
import harness
from harness import by_hand
from holding import begin, held


def closing(month):
    """Runs its block when the close has stored every payslip, and has yet to move the books."""
    desk.call("PUT", f"/rates/{month}-01", php_per_usd=50)
    return held(desk, f"/months/{month}/close", "closed_month")


def check_ended_token():
    """Nothing is saved with a token once the admin has heard that it's ended."""
    victim = admin.add_account("seafarer")
    count = f"select count(*) from recipient where seafarer_id = {victim.id}"

    def end_token():
        admin.call("POST", f"/accounts/{victim.id}/token")
        return int(by_hand(count))

    with closing("2024-01"):
        thefts = [begin(victim.send, "POST", "/recipients", {"name": "A thief", "bank_account": "1"}) for _ in range(3)]
        saved_by_then = begin(end_token)
    accepted = sum(theft.result()[0] == 201 for theft in thefts)
    assert saved_by_then.result() == accepted == int(by_hand(count)), (saved_by_then.result(), accepted)


def check_extra_pay_by_hand():
    """Extra pay that another program adds is either paid or refused."""
    ana = admin.add_account("seafarer")
    with closing("2024-02"):
        error = begin(by_hand, f"insert into adjustment values (default, {ana.id}, '2024-02', 'extra_pay', 77, 'Overtime')")
    assert error.result() or [slip["net"] for slip in ana.items("/months/2024-02/payslips")] == [77]


def check_each_write_by_hand():
    """Whatever another program does during a close, it's answered as it would be just after."""
    ana = admin.add_account("seafarer")
    luz = ana.add("/recipients", name="Luz", bank_account="1")
    ana.add("/allotments", recipient_id=luz, percent=80, priority=1, first_month="2024-03")
    desk.add("/adjustments", seafarer_id=ana.id, month="2024-03", kind="extra_pay", amount=100, note="Bonus")
    adjust = f"insert into adjustment (seafarer_id, kind, amount, note, month) select {ana.id}, 'extra_pay', 1, 'x'"
    allot = f"insert into allotment (seafarer_id, recipient_id, amount, priority, first_month) select {ana.id}, {luz}, 1, 1"
    refused = {
        f"{adjust}, '2024-03'": "adjustment_is_in_open_month",
        "update adjustment set amount = 5 where month = '2024-03'": "adjustment_is_final",
        "delete from adjustment where month = '2024-03'": "adjustment_is_kept",
        f"{allot}, '2024-03'": "allotment_starts_in_open_month",
        "update allotment set priority = 5 where first_month = '2024-03'": "used_allotment_is_final",
        "delete from allotment where first_month = '2024-03'": "used_allotment_is_kept",
        "insert into rate values ('2024-03-31', 60)": "rate_is_in_open_month",
        "update rate set php_per_usd = 60 where day = '2024-03-01'": "closed_rate_is_final",
        "delete from rate where day = '2024-03-01'": "closed_rate_is_kept",
    }
    accepted = [f"{adjust}, '2024-04'", f"{allot}, '2024-04'", "insert into rate values ('2024-04-30', 60)"]

    with closing("2024-03"):
        errors = {statement: begin(by_hand, statement) for statement in [*refused, *accepted]}
    for statement, rule in refused.items():
        assert rule in errors[statement].result(), (rule, errors[statement].result())
    for statement in accepted:
        assert errors[statement].result() == "", errors[statement].result()


def check_payments():
    """Earlier months' payments don't wait for a close, and a run takes none of the closing month's."""
    clerk = admin.add_account("pay_desk")
    [march] = desk.items("/payments")
    with closing("2024-04"):
        run = clerk.call("POST", "/bank-runs")
        clerk.call("POST", f"/bank-runs/{run['id']}/returns", payment_id=march["id"], reason="Closed")
        assert clerk.send("POST", f"/payments/{march['id']}/resend", {})[0] == 204
        again = clerk.call("POST", "/bank-runs")
        clerk.call("POST", f"/bank-runs/{again['id']}/refusal", reason="Short", php=march["php"])
    assert (run["payments"], clerk.call("POST", "/bank-runs")["payments"]) == (1, 2)


def check_during_run():
    """Once a run has read that a payment is due, its return can't be withdrawn. A close doesn't wait."""
    payment = next(desk.items("/payments"))
    returns = f"/bank-runs/{payment['sendings'][-1]['run_id']}/returns"
    desk.call("POST", returns, payment_id=payment["id"], reason="Closed")
    assert desk.send("POST", f"/payments/{payment['id']}/resend", {})[0] == 204
    desk.add("/adjustments", seafarer_id=payment["seafarer_id"], month="2024-05", kind="extra_pay", amount=9, note="Bonus")
    desk.call("PUT", "/rates/2024-05-01", php_per_usd=50)

    with held(admin.add_account("pay_desk"), "/bank-runs", "bank_run"):
        desk.call("POST", "/months/2024-05/close")
        withdrawal = begin(desk.send, "DELETE", f"{returns}/{payment['id']}")
    assert withdrawal.result()[1]["code"] == "sent_again"
    assert [each["status"] for each in desk.items("/payments")] == ["sent", "sent", "due"]


with harness.server() as admin:
    desk = admin.add_account("pay_desk")
    check_ended_token()
    check_extra_pay_by_hand()
    check_each_write_by_hand()
    check_payments()
    check_during_run()
