#!/usr/bin/env python3
"""Writes that pay depends on wait for a close, whether they come from a caller or from another program."""
import json

import harness
from harness import by_hand
from holding import RECIPIENT, ahead, begin, closing, pay_luz


def check_extra_pay_by_hand():
    """Extra pay that another program adds is either paid or refused."""
    ana = admin.add_account("seafarer")
    with closing(desk, "2024-02"):
        error = begin(by_hand, f"insert into adjustment values (default, {ana.id}, '2024-02', 'extra_pay', 77, 'Overtime')")
    assert error.result() or [slip["net"] for slip in ana.items("/months/2024-02/payslips")] == [77]


def check_each_write_by_hand():
    """Whatever another program does during a close, it's answered as it would be just after."""
    ana = admin.add_account("seafarer")
    luz = ana.add("/recipients", name="Luz", bank_account="1")
    ana.add("/allotments", recipient_id=luz, percent=80, priority=1, first_month="2024-03")
    desk.add("/adjustments", seafarer_id=ana.id, month="2024-03", kind="extra_pay", amount=100, note="Bonus")
    adjust = f"insert into adjustment (seafarer_id, kind, amount, note, month) select {ana.id}, 'extra_pay', 1, 'x'"
    allot = f"insert into allotment (seafarer_id, recipient_id, amount, priority, first_month) select {ana.id}, {luz}, 1, 1"
    refused = {
        f"{adjust}, '2024-03'": "adjustment_is_in_open_month",
        "update adjustment set amount = 5 where month = '2024-03'": "adjustment_is_final",
        "delete from adjustment where month = '2024-03'": "adjustment_is_kept",
        f"{allot}, '2024-03'": "allotment_starts_in_open_month",
        "update allotment set priority = 5 where first_month = '2024-03'": "used_allotment_is_final",
        "delete from allotment where first_month = '2024-03'": "used_allotment_is_kept",
        "insert into rate values ('2024-03-31', 60)": "rate_is_in_open_month",
        "update rate set php_per_usd = 60 where day = '2024-03-01'": "closed_rate_is_final",
        "delete from rate where day = '2024-03-01'": "closed_rate_is_kept",
    }
    accepted = [f"{adjust}, '2024-04'", f"{allot}, '2024-04'", "insert into rate values ('2024-04-30', 60)"]

    with closing(desk, "2024-03"):
        errors = {statement: begin(by_hand, statement) for statement in [*refused, *accepted]}
    for statement, rule in refused.items():
        assert rule in errors[statement].result(), (rule, errors[statement].result())
    for statement in accepted:
        assert errors[statement].result() == "", errors[statement].result()
    desk.call("POST", "/months/2024-04/close")


def check_eight_can_wait():
    """Just eight writes wait for a close, and are saved when it ends. A ninth is refused, and a read goes ahead."""
    ana, _ = pay_luz(admin, "2026-09")
    ben = ana.add("/recipients", name="Ben", bank_account="BPI 222")
    ana.add("/allotments", recipient_id=ben, percent=80, priority=1, first_month="2026-10")
    with closing(desk, "2026-10"):
        writes = [begin(ana.send, "POST", "/recipients", RECIPIENT) for _ in range(8)]
        ninth, body = ahead(ana.exchange, "POST", "/recipients", RECIPIENT)
        assert (ninth.status, json.loads(body)["code"], ninth.headers["Retry-After"]) == (503, "closing", "5")
        page = ahead(ana.call, "GET", "/months/2026-10/payslips")
        assert (page["is_final"], [slip["net"] for slip in page["items"]]) == (False, [1500])
        assert not any(write.done() for write in writes)
    assert [write.result()[0] for write in writes] == [201] * 8
    assert len(list(ana.items("/recipients"))) == 10


with harness.server() as admin:
    desk = admin.add_account("pay_desk")
    check_extra_pay_by_hand()
    check_each_write_by_hand()
    check_eight_can_wait()
