#!/usr/bin/env python3
"""Runs two years of random payroll, and compares each payslip with a model in exact fractions.

The model is written from SPEC.md and NOTES.md. Captains often confirm a month or two late.
"""
import calendar
import math
import random
from collections import Counter
from datetime import date, timedelta
from decimal import Decimal
from fractions import Fraction

import harness

MONTHS = [f"{year}-{month:02}" for year in (2023, 2024) for month in range(1, 13)]
rng = random.Random(1)
seen = Counter()


def days_of(month):
    year, number = map(int, month.split("-"))
    return [date(year, number, day + 1) for day in range(calendar.monthrange(year, number)[1])]


def nearest(fraction):
    return math.floor(fraction + Fraction(1, 2))


def hundredths(n):
    return Decimal(n) / 100


def divide(net, asks):
    """Takes (priority, cents) for each allotment, and returns the cents that each is paid."""
    paid = [0] * len(asks)
    for priority in sorted({priority for priority, _ in asks}):
        tier = {i: cents for i, (own, cents) in enumerate(asks) if own == priority and cents}
        available = min(net - sum(paid), sum(tier.values()))
        exact = {i: Fraction(available * cents, sum(tier.values())) for i, cents in tier.items()}
        spare = available - sum(map(math.floor, exact.values()))
        for place, i in enumerate(sorted(tier, key=lambda i: (-(exact[i] % 1), i))):
            paid[i] = math.floor(exact[i]) + (place < spare)
        seen["shrunk together"] += len(tier) > 1 and 0 < available < sum(tier.values())
    return paid


class Seafarer:
    def __init__(self, client):
        self.client = client
        self.recipients = [client.add("/recipients", name=f"Relative {i}", bank_account=str(i)) for i in range(3)]
        self.allotments = []
        self.wage_from = {}  # The monthly wage from each confirmed day on, which is 0 ashore.
        self.adjusted = 0  # All extra pay so far, less all deductions.
        self.paid = 0
        self.contract = None
        self.next_event = date(2023, 1, 1) + timedelta(rng.randrange(60))

    def confirm_events(self, until):
        while self.next_event <= until:
            day, wage = self.next_event, rng.randrange(1, 500_000)
            terms = {"rank": "Oiler", "monthly_wage": hundredths(wage)}
            if self.contract is None:
                self.contract = desk.add("/contracts", seafarer_id=self.client.id, ship_id=ship, signed_on="2022-12-01", **terms)
                what = "joining"
            elif rng.random() < 0.5:
                what = f"promotions/{desk.add(f'/contracts/{self.contract}/promotions', **terms)}/start"
            else:
                what = "departure"
            captain.call("PUT", f"/contracts/{self.contract}/{what}", on=str(day))
            if what == "departure":
                self.wage_from[day + timedelta(1)], self.contract = 0, None
            else:
                self.wage_from[day] = wage
            self.next_event += timedelta(rng.choice([1, 2, 10, 31, 75]))

    def instruct(self, month):
        share = rng.choice([{"amount": rng.randrange(1, 150_000)}, {"percent": rng.randrange(1, 6_000)}])
        fields = {
            "recipient_id": rng.choice(self.recipients),
            "priority": rng.choice([1, 2, 2, 99]),
            "first_month": rng.choice(MONTHS[MONTHS.index(month):][:3]),
        }
        new_id = self.client.add("/allotments", **fields, **{kind: hundredths(n) for kind, n in share.items()})
        self.allotments.append({"id": new_id, **fields, **share})
        for allotment in self.in_force(month):
            if "last_month" not in allotment and rng.random() < 0.25:
                self.client.call("PUT", f"/allotments/{allotment['id']}/end", last_month=month)
                allotment["last_month"] = month

    def adjust(self, month):
        kind, sign = rng.choice([("extra_pay", 1), ("deduction", -1)])
        cents = rng.randrange(1, 100_000)
        desk.add("/adjustments", seafarer_id=self.client.id, month=month, kind=kind, amount=hundredths(cents), note="x")
        self.adjusted += sign * cents

    def in_force(self, month):
        return [each for each in self.allotments if each["first_month"] <= month <= each.get("last_month", month)]

    def earned(self, month):
        def wage_on(day):
            return self.wage_from.get(max((since for since in self.wage_from if since <= day), default=None), 0)

        return nearest(Fraction(sum(map(wage_on, days_of(month))), len(days_of(month))))

    def check(self, month, rate, slip):
        # Whatever was confirmed when, they're due all that they've ever earned and not been paid.
        due = sum(self.earned(each) for each in MONTHS if each <= month) + self.adjusted - self.paid
        if slip is None:
            assert due == 0, (month, due)
            return

        net = max(due, 0)
        self.paid += net
        allotments = self.in_force(month)
        asks = [(each["priority"], each.get("amount") or nearest(Fraction(net * each["percent"], 10_000))) for each in allotments]
        paid = divide(net, asks)
        dollars = Counter()
        for allotment, cents in zip(allotments, paid):
            dollars[allotment["recipient_id"]] += cents
        pesos = {who: nearest(cents * Fraction(rate)) for who, cents in dollars.items() if cents}

        expected = [self.earned(month), net, net - due, net - sum(paid), sum(pesos.values())]
        assert [slip[field] * 100 for field in ("earned", "net", "owed", "remainder", "family_php")] == expected, slip
        assert [line["paid"] * 100 for line in slip["allotments"]] == paid, slip
        assert {each["recipient"]["id"]: each["php"] * 100 for each in slip["transfers"]} == pesos, slip
        seen.update(each["kind"] for each in slip["adjustments"])


with harness.server() as admin:
    desk, captain = admin.add_account("pay_desk"), admin.add_account("captain")
    ship = desk.add("/ships", name="Luzon Star", captain_id=captain.id)
    crew = [Seafarer(admin.add_account("seafarer")) for _ in range(20)]
    closed = {}
    for month in MONTHS:
        for seafarer in crew:
            if rng.random() < 0.7:
                seafarer.confirm_events(days_of(month)[-1])
            if rng.random() < 0.7:
                seafarer.instruct(month)
            if rng.random() < 0.3:
                seafarer.adjust(month)

        rates = {day: Decimal(rng.randrange(500_000, 600_000)) / 10_000 for day in rng.sample(days_of(month), 3)}
        for day, rate in rates.items():
            desk.call("PUT", f"/rates/{day}", php_per_usd=rate)
        totals = desk.call("POST", f"/months/{month}/close")

        closed[month] = list(desk.items(f"/months/{month}/payslips"))
        slips = {slip["seafarer_id"]: slip for slip in closed[month]}
        for seafarer in crew:
            seafarer.check(month, rates[max(rates)], slips.get(seafarer.client.id))
        for field in ("net", "remainder", "family_php"):
            assert totals[field] == sum(slip[field] for slip in closed[month])

    for month in MONTHS:
        assert list(desk.items(f"/months/{month}/payslips")) == closed[month]
    assert all(seen[case] >= 10 for case in ("correction", "carried_over", "shrunk together")), seen
