// Splits a payslip's net wages by the month whose money they are.
//
// The paying month is the payslip's. An adjustment is backdated if it names a closed month as its
// `for_month`, whether it's a correction, extra pay or a deduction.
import json { Json }
import time { YearMonth }
import ./money { Dollars, Usd }
import ./payslip { Adjustment, Payslip }

pub data Portion { month: YearMonth, amount: Dollars }
pub Portion is Json { month as "for_month" }

// ## Splitting net wages

// Returns the parts of `net` that allotments divide. Back pay is set aside as far as `net` goes,
// and then the restored pay that debts leave, which is the seafarer's and in no portion. The last
// portion is the rest, which is the paying month's.
//
// A stored payslip is split again to learn what it divided, so its answer must never change.
pub fn split(
  net: Dollars,
  paying: YearMonth,
  adjustments: [Adjustment],
  restored: [Portion],
) -> List<Portion> {
  spec owing = back_pay(adjustments, restored)
  spec left = max(net.units - owing.sum(due => due.amount.units), 0)
  spec kept = min(after_debts(adjustments, restored).units, left)
  claim result.sum(portion => portion.amount.units) + kept == net.units
  claim if name_earlier_months(adjustments, paying) { is_oldest_first(result) }
  claim 1 <= result.size <= owing.size + 1
  claim every i in 0..result.size - 1 {
    result[i].month == owing[i].month
      and result[i].amount.units
        == min(owing[i].amount.units, net.units - owing[..i].sum(due => due.amount.units))
  }

  // No back pay or restored pay is left in the paying month's portion.
  claim result[result.size - 1].month == paying
  claim result[result.size - 1].amount.units == left - kept

  claim every month: YearMonth {
    cents_for(result, month)
      <= back_pay_for(adjustments, restored, month)
        + if month == paying { most_for_paying_month(net.units, adjustments) } else { 0 }
  }

  proof backdated_adds_up(adjustments, restored, backdated_months(adjustments))
  var portions = List<Portion>(), rest = net
  for at, due in back_pay(adjustments, restored) {
    invariant portions.size == at
    invariant rest.units == max(net.units - owing[..at].sum(done => done.amount.units), 0)
    invariant portions.sum(portion => portion.amount.units) + rest.units == net.units
    invariant every month: YearMonth { cents_for(portions, month) <= cents_for(owing[..at], month) }
    invariant every i in 0..at {
      portions[i].month == owing[i].month
        and portions[i].amount.units
          == min(owing[i].amount.units, net.units - owing[..i].sum(done => done.amount.units))
    }

    if rest == 0 { break }
    amount = min(due.amount, rest)
    portions.push(Portion { month: due.month, amount })
    rest -= amount
  }

  portions + [Portion { month: paying, amount: max(rest - after_debts(adjustments, restored), 0) }]
}

// Returns what these payslips divided.
pub fn of_payslips(slips: [Payslip]) -> List<Portion> {
  claim every month: YearMonth {
    cents_for(result, month) == slips.sum(
      slip => cents_for(split(slip.net, slip.month, slip.adjustments, slip.restored), month)
    )
  }

  claim every month: YearMonth {
    cents_for(result, month) <= slips.sum(slip => divisible(slip, month))
  }

  slips.flat_map(slip => split(slip.net, slip.month, slip.adjustments, slip.restored))
}

pub fn amount_for(portions: [Portion], month: YearMonth) -> Dollars {
  claim result.units == cents_for(portions, month)

  portions.sum(portion => if portion.month == month { Usd(portion.amount) } else { 0 })
}

// ## Back pay

// Returns each month whose backdated total is more than its restored pay, oldest first.
fn back_pay(adjustments: [Adjustment], restored: [Portion]) -> List<Portion> {
  claim is_oldest_first(result)
  claim every due in result {
    any adjustment in adjustments { adjustment.for_month == due.month }
  }

  claim every due in result {
    due.amount > 0 and due.amount.units == back_pay_for(adjustments, restored, due.month)
  }

  claim every month: YearMonth {
    cents_for(result, month) == back_pay_for(adjustments, restored, month)
  }

  claim result.sum(due => due.amount.units)
    == backdated_months(adjustments).sum(month => back_pay_for(adjustments, restored, month))

  months = backdated_months(adjustments)
  var found = List<Portion>()
  for at, month in months {
    invariant every due in found { at > 0 and due.month <= months[at - 1] }
    invariant found.sum(due => due.amount.units)
      == months[..at].sum(done => back_pay_for(adjustments, restored, done))
    invariant every other: YearMonth {
      cents_for(found, other)
        == if months[..at].has(other) { back_pay_for(adjustments, restored, other) } else { 0 }
    }

    amount = backdated_amount(adjustments, month) - amount_for(restored, month)
    if amount > 0 { found.push(Portion { month, amount }) }
  }

  found
}

// Returns each month whose backdated total is positive, oldest first.
pub fn increases(adjustments: [Adjustment]) -> List<Portion> { back_pay(adjustments, []) }

// ## Restored pay

// The part of each increase that gives back what earlier payslips took.
pub fn restored_pay(adjustments: [Adjustment], earlier: [Payslip]) -> List<Portion> {
  claim is_oldest_first(result) and every portion in result { portion.amount > 0 }
  claim every month: YearMonth {
    cents_for(result, month)
      == backdated_to(adjustments, month).clamp(0, outstanding(earlier, month))
  }

  raised = increases(adjustments)
  var restored = List<Portion>()
  for at, due in raised {
    invariant every portion in restored { at > 0 and portion.month <= raised[at - 1].month }
    invariant every month: YearMonth {
      cents_for(restored, month) == min(cents_for(raised[..at], month), outstanding(earlier, month))
    }

    amount = min(due.amount, taken_back(earlier, due.month))
    if amount > 0 { restored.push(Portion { month: due.month, amount }) }
  }

  restored
}

// What these payslips, oldest first, have taken back of `month`'s wages and not given back. It goes
// by their adjustments, since a payslip can be older than the field `restored`.
fn taken_back(slips: [Payslip], month: YearMonth) -> Dollars {
  claim result.units == outstanding(slips, month)

  var taken: Dollars = 0
  for slip in slips {
    taken = max(taken - backdated_amount(slip.adjustments, month), 0)
  }

  taken
}

// What's left of the restored pay once it has paid off what's carried over, and each month whose
// backdated total is negative.
fn after_debts(adjustments: [Adjustment], restored: [Portion]) -> Dollars {
  spec debts = carried_debt(adjustments)
    + backdated_months(adjustments).sum(month => max(-backdated_to(adjustments, month), 0))
  claim result.units == max(restored.sum(portion => portion.amount.units) - debts, 0)

  if restored.is_empty() { return 0 }

  carried = adjustments.sum(
    adjustment => if adjustment.kind == :carried_over and adjustment.for_month is none {
      max(-adjustment.amount, 0)
    } else {
      0
    }
  )

  overpaid =
    backdated_months(adjustments).sum(month => max(-backdated_amount(adjustments, month), 0))
  max(restored.sum(portion => Usd(portion.amount)) - carried - overpaid, 0)
}

// ## Backdated adjustments

// Returns each month that an adjustment is backdated to, oldest first.
fn backdated_months(adjustments: [Adjustment]) -> List<YearMonth> {
  claim is_ascending(result)
  claim every month in result {
    any adjustment in adjustments { adjustment.for_month == month }
  }

  claim every adjustment in adjustments {
    if adjustment.for_month is some(month) { result.has(month) }
  }

  var months = adjustments.filter_map(adjustment => adjustment.for_month).sorted()
  months.dedup()
  months
}

fn backdated_amount(adjustments: [Adjustment], month: YearMonth) -> Usd {
  claim result.units == backdated_to(adjustments, month)

  adjustments.sum(adjustment => if adjustment.for_month == month { adjustment.amount } else { 0 })
}

// A constraint in the database keeps this true, and `payslip.work_out` checks it on every call.
pub fn name_earlier_months(adjustments: [Adjustment], paying: YearMonth) -> Bool {
  adjustments.all(adjustment => not (adjustment.for_month is some(named) and named >= paying))
}

// ## Terms for the claims

// The cents that are one month's.
pub spec fn cents_for(portions: [Portion], month: YearMonth) -> Int {
  portions.sum(portion => if portion.month == month { portion.amount.units } else { 0 })
}

// The cents that one month's backdated adjustments add up to.
pub spec fn backdated_to(adjustments: [Adjustment], month: YearMonth) -> Int {
  adjustments.sum(adjustment => if adjustment.for_month == month {
    adjustment.amount.units
  } else {
    0
  })
}

spec fn all_backdated(adjustments: [Adjustment]) -> Int {
  adjustments.sum(adjustment => if adjustment.for_month is none {
    0
  } else {
    adjustment.amount.units
  })
}

// The cents of the positive adjustments that aren't backdated.
pub spec fn added_to_paying_month(adjustments: [Adjustment]) -> Int {
  adjustments.sum(adjustment => if adjustment.for_month is none {
    max(adjustment.amount.units, 0)
  } else {
    0
  })
}

spec fn carried_debt(adjustments: [Adjustment]) -> Int {
  adjustments.sum(
    adjustment => if adjustment.kind == :carried_over and adjustment.for_month is none {
      max(-adjustment.amount.units, 0)
    } else {
      0
    }
  )
}

// The cents by which one month's backdated total exceeds its restored pay.
pub spec fn back_pay_for(adjustments: [Adjustment], restored: [Portion], month: YearMonth) -> Int {
  max(backdated_to(adjustments, month) - cents_for(restored, month), 0)
}

// The cents of `month`'s wages that these payslips have taken back, and not given back since.
pub spec fn outstanding(slips: [Payslip], month: YearMonth) -> Int {
  claim result >= 0

  last = slips.last() else return 0
  max(outstanding(slips[..slips.size - 1], month) - backdated_to(last.adjustments, month), 0)
}

// A bound on the paying month's cents in `net`, which holds whatever is backdated.
pub spec fn most_for_paying_month(net: Int, adjustments: [Adjustment]) -> Int {
  max(min(net - all_backdated(adjustments) + carried_debt(adjustments), net), 0)
}

// The most cents that a payslip adds to `month`'s total.
pub spec fn divisible(slip: Payslip, month: YearMonth) -> Int {
  back_pay_for(slip.adjustments, slip.restored, month)
    + if month == slip.month { most_for_paying_month(slip.net.units, slip.adjustments) } else { 0 }
}

pub spec fn is_oldest_first(portions: [Portion]) -> Bool {
  every i in 0..portions.size {
    every j in 0..i { portions[j].month < portions[i].month }
  }
}

spec fn is_ascending(months: [YearMonth]) -> Bool {
  every i in 0..months.size {
    every j in 0..i { months[j] < months[i] }
  }
}

// ## Lemmas

// Back pay and restored pay, less the months that are debts, cover all that's backdated.
proof fn backdated_adds_up(adjustments: [Adjustment], restored: [Portion], months: [YearMonth]) {
  require is_ascending(months)
  require every adjustment in adjustments {
    if adjustment.for_month is some(month) { months.has(month) }
  }

  claim months.sum(month => back_pay_for(adjustments, restored, month))
      + restored.sum(portion => portion.amount.units)
      - months.sum(month => max(-backdated_to(adjustments, month), 0))
    >= all_backdated(adjustments)

  no_month_counts_twice(months, restored)
  sum_by_rows_or_columns(
    months,
    adjustments,
    (month, adjustment) => if adjustment.for_month == month { adjustment.amount.units } else { 0 },
    month => backdated_to(adjustments, month),
    adjustment => if adjustment.for_month is none { 0 } else { adjustment.amount.units },
  )
}

proof fn no_month_counts_twice(months: [YearMonth], portions: [Portion]) {
  require is_ascending(months)
  claim months.sum(month => cents_for(portions, month))
    <= portions.sum(portion => portion.amount.units)

  if portions.last() is some(last) {
    no_month_counts_twice(months, portions[..portions.size - 1])
    prove months.sum(month => cents_for([last], month)) <= last.amount.units
  }
}
