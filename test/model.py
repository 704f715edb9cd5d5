#!/usr/bin/env python3
"""Runs two years of random payroll, and compares each payslip with a model in exact fractions.

The model is written from SPEC.md, README.md and NOTES.md. Captains often confirm a month or two
late, and the pay desk mends the wages of old voyages and enters adjustments for closed months, so a
month can get back pay, a debt or restored pay many times.
Meanwhile payments are sent, returned and resent at random, and runs are refused.
"""
import calendar
import math
import random
from collections import Counter, defaultdict, namedtuple
from dataclasses import dataclass
from datetime import date, timedelta
from decimal import Decimal
from fractions import Fraction

import harness

MONTHS = [f"{year}-{month:02}" for year in (2023, 2024) for month in range(1, 13)]
rng = random.Random(1)
seen = Counter()


def days_of(month):
    year, number = map(int, month.split("-"))
    return [date(year, number, day + 1) for day in range(calendar.monthrange(year, number)[1])]


def nearest(fraction):
    return math.floor(fraction + Fraction(1, 2))


def hundredths(n):
    return Decimal(n) / 100


def divide(net, asks):
    """Takes (priority, cents) for each allotment, and returns the cents that each is paid."""
    paid = [0] * len(asks)
    for priority in sorted({priority for priority, _ in asks}):
        tier = {i: cents for i, (its, cents) in enumerate(asks) if its == priority and cents}
        available = min(net - sum(paid), sum(tier.values()))
        exact = {i: Fraction(available * cents, sum(tier.values())) for i, cents in tier.items()}
        spare = available - sum(map(math.floor, exact.values()))
        for place, i in enumerate(sorted(tier, key=lambda i: (-(exact[i] % 1), i))):
            paid[i] = math.floor(exact[i]) + (place < spare)
    return paid


def highest(worths):
    """Takes what the months were worth at several closes, and returns the most that each was."""
    most = Counter()
    for worth in worths:
        most |= worth
    return most


class Seafarer:
    """Enters things at random, and keeps what was entered. It knows nothing of how wages are divided."""

    def __init__(self, client):
        self.client = client
        named = [{"name": f"Relative {i} of {client.id}", "bank_account": f"{client.id}-{i}"} for i in range(3)]
        self.recipients = {client.add("/recipients", **each): each for each in named}
        self.allotments = []
        self.wage_from = {}  # The monthly wage from each confirmed day on, which is 0 ashore.
        self.extra_pay = Counter()
        self.deducted = Counter()
        self.late = defaultdict(Counter)  # By paying month, what the pay desk has entered for each closed month.
        self.settled = Counter()  # Each month's wages, as they were known at the last close.
        self.worths = [Counter()]  # For each close, each month's wages by then, counting what names the month.
        self.voyages = []
        self.next_event = date(2023, 1, 1) + timedelta(rng.randrange(60))

    def confirm(self, voyage, what, day, wage):
        terms = {"rank": "Oiler", "monthly_wage": hundredths(wage)}
        if what == "joining":
            voyage["id"] = desk.add("/contracts", seafarer_id=self.client.id, ship_id=ship, signed_on="2022-12-01", **terms)
        contract = f"/contracts/{voyage['id']}"
        if what == "promotion":
            what = f"promotions/{desk.add(f'{contract}/promotions', **terms)}/start"
        last = voyage["events"][-1]
        end = {"left_on": str(last["day"])} if (what, last["what"]) == ("joining", "departure") else {}
        captain.call("PUT", f"{contract}/{what}", on=str(day), **end)
        if what == "departure":
            # A voyage that's entered again may be followed by another on the very next day.
            self.wage_from.setdefault(day + timedelta(1), 0)
        else:
            self.wage_from[day] = wage

    def confirm_events(self, until):
        while self.next_event <= until:
            if not self.voyages or self.voyages[-1]["events"][-1]["what"] == "departure":
                self.voyages.append({"events": []})
                what = "joining"
            else:
                what = rng.choice(["promotion", "departure"])
            event = {"what": what, "day": self.next_event, "wage": rng.randrange(1, 500_000)}
            self.voyages[-1]["events"].append(event)
            self.confirm(self.voyages[-1], **event)
            self.next_event += timedelta(rng.choice([1, 2, 10, 31, 75]))

    def mend_wage(self):
        """Removes a contract, and enters it again with other wages."""
        voyage = rng.choice(self.voyages[-3:])
        desk.call("DELETE", f"/contracts/{voyage['id']}")
        for event in voyage["events"]:
            event["wage"] = rng.randrange(1, 500_000)
            self.confirm(voyage, **event)

    def instruct(self, month):
        share = rng.choice([{"amount": rng.randrange(1, 150_000)}, {"percent": rng.randrange(1, 6_000)}])
        fields = {
            "recipient_id": rng.choice(list(self.recipients)),
            "priority": rng.choice([1, 2, 2, 99]),
            "first_month": rng.choice(MONTHS[MONTHS.index(month):][:3]),
        }
        new_id = self.client.add("/allotments", **fields, **{kind: hundredths(n) for kind, n in share.items()})
        self.allotments.append({"id": new_id, **fields, **share})
        for allotment in self.in_force(month):
            if "last_month" not in allotment and rng.random() < 0.25:
                self.client.call("PUT", f"/allotments/{allotment['id']}/end", last_month=month)
                allotment["last_month"] = month

    def adjust(self, month):
        kind, by_month = rng.choice([("extra_pay", self.extra_pay), ("deduction", self.deducted)])
        cents = rng.randrange(1, rng.choice([100_000, 400_000]))
        desk.add("/adjustments", seafarer_id=self.client.id, month=month, kind=kind, amount=hundredths(cents), note="x")
        by_month[month] += cents

    def adjust_late(self, month):
        """Enters extra pay or a deduction for a closed month, which may offset what the month has so far."""
        at = MONTHS.index(month)
        closed, paying = rng.choice(MONTHS[:at][-4:]), rng.choice([month, *MONTHS[at:][:3]])
        so_far = self.earned(closed) - self.settled[closed] + self.late[paying][closed]
        cents = rng.choice([-so_far, 0]) or rng.choice([1, -1]) * rng.randrange(1, 200_000)
        fields = {"kind": "extra_pay" if cents > 0 else "deduction", "amount": hundredths(abs(cents)), "note": "x"}
        new_id = desk.add("/adjustments", seafarer_id=self.client.id, month=paying, for_month=closed, **fields)
        if rng.random() < 0.1:
            return desk.call("DELETE", f"/adjustments/{new_id}")
        self.late[paying][closed] += cents
        seen[f"late {fields['kind']}"] += 1
        seen["offset"] += paying == month and cents == -so_far

    def in_force(self, month):
        return [each for each in self.allotments if each["first_month"] <= month <= each.get("last_month", month)]

    def earned(self, month):
        def wage_on(day):
            return self.wage_from.get(max((since for since in self.wage_from if since <= day), default=None), 0)

        return nearest(Fraction(sum(map(wage_on, days_of(month))), len(days_of(month))))

    def brought(self, month):
        """The cents that a month brings by itself, with the adjustments that name no other."""
        return self.earned(month) + self.extra_pay[month] - self.deducted[month]

    def record_close(self, month):
        closed = [each for each in MONTHS if each <= month]
        self.settled = Counter({each: self.earned(each) for each in closed})
        self.worths.append(Counter({each: self.settled[each] + sum(self.late[paying][each] for paying in closed) for each in closed}))

    # These say what must never happen, whatever the rules for dividing are. So they don't use a Ledger.

    def check_nothing_is_redirected(self, slip):
        """No allotment gets more than the latest payslip holds for the months in which it was in force.

        It holds only as much for a closed month as that has risen above its highest. The paying month has no
        more than it brought, or than those leave of the net wages.
        """
        month, risen = slip["month"], self.worths[-1] - highest(self.worths[:-1])
        money = {each: cents for each, cents in risen.items() if each < month}
        money[month] = max(min(self.brought(month), slip["net"] * 100 - sum(money.values())), 0)
        for allotment in self.allotments:
            paid = sum(line["paid"] * 100 for line in slip["allotments"] if line["allotment_id"] == allotment["id"])
            most = sum(cents for each, cents in money.items() if allotment in self.in_force(each))
            assert paid <= most, f"{month} paid allotment {allotment['id']} {paid:.0f} cents, and its own months brought {most:.0f}"

    def check_fixed_amounts(self, slips):
        """Over all payslips, a fixed allotment gets no more than its amount for one month."""
        amounts = {each["id"]: each["amount"] for each in self.allotments if "amount" in each}
        paid = Counter()
        for slip in slips:
            for line in slip["allotments"]:
                if line["allotment_id"] in amounts and line["paid"]:
                    key = line["allotment_id"], line.get("for_month", slip["month"])
                    seen["fixed amount topped up"] += key in paid
                    paid[key] += line["paid"] * 100
                    assert paid[key] <= amounts[line["allotment_id"]], (key, slip)

    def check_nothing_is_sent_twice(self, slips):
        """Over all payslips, relatives get no more than a month was ever worth, nor a percent more than its share."""
        percents = {each["id"]: each["percent"] for each in self.allotments if "percent" in each}
        by_month, by_allotment = Counter(), Counter()
        for slip in (each for each in slips if each["seafarer_id"] == self.client.id):
            for line in slip["allotments"]:
                month = line.get("for_month", slip["month"])
                by_month[month] += line["paid"] * 100
                by_allotment[line["allotment_id"], month] += line["paid"] * 100
        worth = highest(self.worths) + self.extra_pay
        for (allotment, month), paid in by_allotment.items():
            most = nearest(Fraction(worth[month] * percents.get(allotment, 10_000), 10_000))
            assert paid <= most, f"allotment {allotment} got {paid:.0f} cents for {month}, and its share is {most}"
        assert all(paid <= worth[month] for month, paid in by_month.items()), (by_month, worth)


Line = namedtuple("Line", "month allotment recipient priority asked paid")


@dataclass
class Payslip:
    """What the model expects, in cents. Each Counter is by month, and has no zeros."""

    month: str
    earned: int
    net: int
    owed: int
    carried_over: int
    taken_back: Counter
    restored: Counter
    back_pay: Counter
    portions: dict  # What each month's allotments divide, with the paying month last.
    lines: list


class Ledger:
    """The model of one seafarer's pay. It works out each payslip from what was entered, and from its earlier ones."""

    def __init__(self, seafarer):
        self.seafarer = seafarer
        self.net_so_far = 0
        self.owed = 0
        self.outstanding = Counter()  # What's been taken back of each month, and not given back.
        self.divided = Counter()  # All that each month's allotments have divided.
        self.paid = Counter()  # What each (allotment, month) has been paid.

    def work_out(self, month):
        seafarer = self.seafarer
        *_, before, now = seafarer.worths

        # Whatever was confirmed when, they're due all that they've ever earned and not been paid.
        due = now.total() + seafarer.extra_pay.total() - seafarer.deducted.total() - self.net_so_far
        net = max(due, 0)
        backdated = Counter({each: now[each] - before[each] for each in MONTHS if each < month})
        taken_back, restored = -backdated, backdated & self.outstanding
        back_pay = backdated - restored

        portions = {}
        for closed, cents in sorted(back_pay.items()):
            if set_aside := min(cents, net - sum(portions.values())):
                portions[closed] = set_aside

        # Restored pay goes to the debts first. Deductions and the rest of them take the paying month's wages.
        debt_left = max(self.owed + taken_back.total() - restored.total(), 0)
        portions[month] = max(seafarer.brought(month) - debt_left, 0)

        lines = [line for each, cents in portions.items() for line in self.allot(each, cents)]
        return Payslip(month, seafarer.earned(month), net, net - due, self.owed, taken_back, restored, back_pay, portions, lines)

    def allot(self, month, cents):
        """Returns the lines that divide more of a month's money."""
        total, allotments = self.divided[month] + cents, self.seafarer.in_force(month)
        asks = [
            (each["priority"], (each.get("amount") or nearest(Fraction(total * each["percent"], 10_000))) - self.paid[each["id"], month])
            for each in allotments
        ]
        return [Line(month, each["id"], each["recipient_id"], *ask, paid) for each, ask, paid in zip(allotments, asks, divide(cents, asks))]

    def record(self, expected):
        self.net_so_far += expected.net
        self.owed = expected.owed
        self.outstanding = self.outstanding + expected.taken_back - expected.restored
        self.divided.update(expected.portions)
        for line in expected.lines:
            self.paid[line.allotment, line.month] += line.paid


def compare(seafarer, expected, rate, slip):
    dollars = Counter()
    for line in expected.lines:
        dollars[line.recipient] += line.paid
    pesos = {who: nearest(cents * Fraction(rate)) for who, cents in dollars.items() if cents}

    totals = [expected.earned, expected.net, expected.owed, expected.net - dollars.total(), sum(pesos.values())]
    assert [slip[field] * 100 for field in ("earned", "net", "owed", "remainder", "family_php")] == totals, (expected, slip)
    restored = [{"for_month": each, "amount": hundredths(cents)} for each, cents in sorted(expected.restored.items())]
    assert slip.get("restored") == (restored or None), (expected, slip)
    assert [
        Line(line.get("for_month"), line["allotment_id"], line["recipient_id"], line["priority"], line["asked"] * 100, line["paid"] * 100)
        for line in slip["allotments"]
    ] == [line._replace(month=None) if line.month == expected.month else line for line in expected.lines], (expected, slip)
    assert {each["recipient"]["id"]: each["php"] * 100 for each in slip["transfers"]} == pesos, (expected, slip)
    for recipient in (each["recipient"] for each in slip["transfers"]):
        assert recipient == {"id": recipient["id"], **seafarer.recipients[recipient["id"]]}, slip


def count_cases(expected, slip):
    """Counts what the payslip tried, so that the end can check that the draws reached every case."""
    set_aside = {each: cents for each, cents in expected.portions.items() if each != expected.month}
    seen["back pay"] += len(set_aside)
    seen["back pay cut short"] += sum(cents < expected.back_pay[each] for each, cents in set_aside.items())
    seen["back pay beside a debt"] += bool(set_aside and expected.taken_back)
    seen["restored pay kept"] += sum(expected.portions.values()) < expected.net
    seen["restored pay beside a debt"] += bool(expected.restored and (expected.carried_over or expected.taken_back))
    seen["restored pay beside back pay"] += bool(expected.restored and set_aside)
    seen.update(each["kind"] for each in slip["adjustments"])

    tiers = defaultdict(list)
    for line in expected.lines:
        if line.asked:
            tiers[line.month, line.priority].append(line)
    for tier in tiers.values():
        seen["shrunk together"] += len(tier) > 1 and 0 < sum(line.paid for line in tier) < sum(line.asked for line in tier)


def check_payslip(ledger, month, rate, slip):
    expected = ledger.work_out(month)
    if slip is None:
        assert expected.net == expected.owed == 0, expected
        return

    ledger.seafarer.check_nothing_is_redirected(slip)
    compare(ledger.seafarer, expected, rate, slip)
    count_cases(expected, slip)
    ledger.record(expected)


class Bank:
    """Keeps only what has happened, and works out each payment's status and account from that."""

    def __init__(self):
        self.rng = random.Random(2)
        self.made = {}  # Each payment as its payslip had it, by id.
        self.runs = {}  # The account that each payment went to, by run.
        self.reasons = {}  # Why each (run, payment) came back.
        self.resent = {}  # The account that each of those was resent to.

    def add_month(self, month, slips):
        ids = [each["id"] for each in desk.items("/payments") if each["id"] not in self.made]
        transfers = [(slip, each) for slip in slips for each in sorted(slip["transfers"], key=lambda each: each["recipient"]["id"])]
        for payment, (slip, transfer) in zip(ids, transfers, strict=True):
            recipient = transfer["recipient"]
            self.made[payment] = {
                **recipient, "id": payment, "month": month, "seafarer_id": slip["seafarer_id"],
                "recipient_id": recipient["id"], "usd": transfer["usd"], "php": transfer["php"],
            }

    def runs_of(self, payment):
        return [run for run, accounts in self.runs.items() if payment in accounts]

    def shown(self, payment):
        status, account, sendings = "due", self.made[payment]["bank_account"], []
        for run in self.runs_of(payment):
            status, account = "sent", self.runs[run][payment]
            sendings.append({"run_id": run, "bank_account": account})
            if (run, payment) in self.reasons:
                status, sendings[-1]["reason"] = "returned", self.reasons[run, payment]
            if (run, payment) in self.resent:
                status, account = "due", self.resent[run, payment]
        return {**self.made[payment], "status": status, "bank_account": account, "sendings": sendings}

    def expect(self, outcome, client, method, path, body=None):
        """Takes a status, or the code of a 409. Returns whether the write was accepted."""
        status, reply = client.send(method, path, body)
        assert (reply["code"] if status == 409 else status) == outcome, (path, body, outcome, reply)
        seen[method, outcome] += 1
        return status == 204

    def make_run(self):
        due = [each for each in map(self.shown, self.made) if each["status"] == "due"]
        if not due:
            return self.expect("nothing_due", desk, "POST", "/bank-runs")
        run = desk.call("POST", "/bank-runs")
        assert run["payments"] == len(due) and all(run[field] == sum(each[field] for each in due) for field in ("usd", "php"))
        self.runs[run["id"]] = {each["id"]: each["bank_account"] for each in due}

    def add_return(self, run, payment):
        outcome = 404 if payment not in self.runs[run] else "already_returned" if (run, payment) in self.reasons else 204
        reason = f"Code {self.rng.randrange(1000)}"
        if self.expect(outcome, desk, "POST", f"/bank-runs/{run}/returns", {"payment_id": payment, "reason": reason}):
            self.reasons[run, payment] = reason

    def withdraw(self, run, payment):
        outcome = 404 if (run, payment) not in self.reasons else "sent_again" if max(self.runs_of(payment)) > run else 204
        if self.expect(outcome, desk, "DELETE", f"/bank-runs/{run}/returns/{payment}"):
            del self.reasons[run, payment]
            self.resent.pop((run, payment), None)

    def resend(self, _run, payment):
        now = self.shown(payment)
        [owner] = (each.client for each in crew if each.client.id == now["seafarer_id"])
        client = self.rng.choice([owner, owner, desk, self.rng.choice(crew).client])
        body = self.rng.choice([{}, {"bank_account": f"BDO {self.rng.randrange(1000)}"}])
        if client is desk and body:
            outcome = 403
        else:
            outcome = 404 if client not in (owner, desk) else 204 if now["status"] == "returned" else "not_returned"
        if self.expect(outcome, client, "POST", f"/payments/{payment}/resend", body):
            last = now["sendings"][-1]
            self.resent[last["run_id"], payment] = body.get("bank_account", last["bank_account"])

    def refuse(self, run):
        def totals(payments):
            return {"payments": len(payments), **{field: sum(each[field] for each in payments) for field in ("usd", "php")}}

        in_run = list(map(self.shown, self.runs[run]))
        sent = [each for each in in_run if each["status"] == "sent"]
        out = [each for each in sent if max(self.runs_of(each["id"])) == run]  # Any other would be out in two runs.
        slip = self.rng.choice([0, 0, 0, Decimal("0.01")])
        path, body = f"/bank-runs/{run}/refusal", {"reason": f"File {self.rng.randrange(1000)}", "php": totals(in_run)["php"] + slip}
        if slip or not out:
            return self.expect("wrong_total" if slip else "nothing_sent", desk, "POST", path, body)
        assert desk.send("POST", path, body) == (200, totals(out))
        seen["refusal"] += 1
        seen["refusal beside a later run"] += out != sent
        seen["refusal beside a return"] += any(each["status"] == "returned" for each in in_run)
        for each in out:
            self.reasons[run, each["id"]], self.resent[run, each["id"]] = body["reason"], each["bank_account"]

    def act(self):
        """Keeps to a few payments, so that each goes out and comes back many times."""
        self.make_run()
        for _ in range(60):
            payment = self.rng.choice([*self.made][:4] + [*self.made][-1:])
            runs = self.runs_of(payment)
            run = self.rng.choice([runs[-1], runs[-1], runs[0], max(self.runs)])
            self.rng.choice([self.add_return, self.resend, self.resend, self.withdraw])(run, payment)
            if self.rng.random() < 0.2:
                self.refuse(self.rng.choice(runs[-3:]))
            if self.rng.random() < 0.1:
                self.make_run()
        assert list(desk.items("/payments")) == list(map(self.shown, self.made))

    def check_files(self):
        for run, accounts in self.runs.items():
            assert desk.call("GET", f"/bank-runs/{run}/file") == [
                {"payment_id": str(each), "name": self.made[each]["name"], "bank_account": account, "php": f"{self.made[each]['php']:.2f}"}
                for each, account in accounts.items()
            ]


with harness.server() as admin:
    desk, captain, ship = harness.open_agency(admin)
    crew = [Seafarer(admin.add_account("seafarer")) for _ in range(40)]
    ledgers = [Ledger(seafarer) for seafarer in crew]
    closed, bank = {}, Bank()
    for month in MONTHS:
        for seafarer in crew:
            if rng.random() < 0.7:
                seafarer.confirm_events(days_of(month)[-1])
            if rng.random() < 0.7:
                seafarer.instruct(month)
            if rng.random() < 0.3:
                seafarer.adjust(month)
            if seafarer.voyages and rng.random() < 0.3:
                seafarer.mend_wage()
            if closed and rng.random() < 0.4:
                seafarer.adjust_late(month)

        rates = {day: Decimal(rng.randrange(500_000, 600_000)) / 10_000 for day in rng.sample(days_of(month), 3)}
        for day, rate in rates.items():
            desk.call("PUT", f"/rates/{day}", php_per_usd=rate)
        totals = desk.call("POST", f"/months/{month}/close")

        closed[month] = list(desk.items(f"/months/{month}/payslips"))
        slips = {slip["seafarer_id"]: slip for slip in closed[month]}
        for seafarer, ledger in zip(crew, ledgers):
            seafarer.record_close(month)
            check_payslip(ledger, month, rates[max(rates)], slips.get(seafarer.client.id))
            seafarer.check_nothing_is_sent_twice([slip for each in closed.values() for slip in each])
        for field in ("net", "remainder", "family_php"):
            assert totals[field] == sum(slip[field] for slip in closed[month])
        bank.add_month(month, closed[month])
        bank.act()

    bank.check_files()
    for month in MONTHS:
        assert list(desk.items(f"/months/{month}/payslips")) == closed[month]
    for seafarer in crew:
        seafarer.check_fixed_amounts([slip for month in MONTHS for slip in closed[month]])
    assert all(seen[case] >= 10 for case in ("correction", "carried_over", "shrunk together")), seen
    assert all(seen[case] >= 10 for case in ("back pay", "back pay cut short", "back pay beside a debt", "fixed amount topped up")), seen
    assert all(seen[f"restored pay {case}"] >= 10 for case in ("kept", "beside a debt", "beside back pay")), seen
    assert all(seen[case] >= 10 for case in ("late extra_pay", "late deduction", "offset")), seen
    assert all(seen["POST", case] >= 10 for case in (204, 403, 404, "nothing_due", "already_returned", "not_returned")), seen
    assert all(seen["DELETE", case] >= 10 for case in (204, 404, "sent_again")), seen
    assert all(seen["POST", case] >= 10 for case in ("wrong_total", "nothing_sent")), seen
    assert all(seen[case] >= 10 for case in ("refusal", "refusal beside a later run", "refusal beside a return")), seen
