// Splits a payslip's net wages by the month whose money they are.
import json { Json }
import time { YearMonth }
import ./money { Dollars, Usd }
import ./payslip { Adjustment, Payslip }

pub data Portion { month: YearMonth, amount: Dollars }
pub Portion is Json { month as "for_month" }

// The cents that one month's corrections add up to.
pub spec fn corrected(adjustments: [Adjustment], month: YearMonth) -> Int {
  adjustments.sum(adjustment => if adjustment.for_month == month {
    adjustment.amount.units
  } else {
    0
  })
}

// The cents that are added to the paying month's own wages.
pub spec fn extra_pay(adjustments: [Adjustment]) -> Int {
  adjustments.sum(adjustment => if adjustment.for_month is none {
    max(adjustment.amount.units, 0)
  } else {
    0
  })
}

// The cents that are one month's.
pub spec fn cents_for(portions: [Portion], month: YearMonth) -> Int {
  portions.sum(portion => if portion.month == month { portion.amount.units } else { 0 })
}

pub spec fn is_oldest_first(portions: [Portion]) -> Bool {
  every i in 0..portions.size {
    every j in 0..i { portions[j].month < portions[i].month }
  }
}

// A constraint in the database keeps this true of each month's adjustments.
pub spec fn correct_earlier_months(adjustments: [Adjustment], month: YearMonth) -> Bool {
  every adjustment in adjustments {
    if adjustment.for_month is some(closed) { closed < month }
  }
}

// Returns each month that has a correction, oldest first.
fn corrected_months(adjustments: [Adjustment]) -> List<YearMonth> {
  claim every i in 0..result.size {
    every j in 0..i { result[j] < result[i] }
  }

  claim every month in result {
    any adjustment in adjustments { adjustment.for_month == month }
  }

  claim every adjustment in adjustments {
    if adjustment.for_month is some(month) { result.has(month) }
  }

  var months = adjustments.filter_map(adjustment => adjustment.for_month).sorted()
  months.dedup()
  months
}

fn correction_to(adjustments: [Adjustment], month: YearMonth) -> Usd {
  claim result.units == corrected(adjustments, month)

  adjustments.sum(adjustment => if adjustment.for_month == month { adjustment.amount } else { 0 })
}

pub fn amount_for(portions: [Portion], month: YearMonth) -> Dollars {
  claim result.units == cents_for(portions, month)

  portions.sum(portion => if portion.month == month { Usd(portion.amount) } else { 0 })
}

// Returns each month whose corrections add up to more than nothing, oldest first.
pub fn increases(adjustments: [Adjustment]) -> List<Portion> {
  claim is_oldest_first(result)
  claim every due in result {
    any adjustment in adjustments { adjustment.for_month == due.month }
  }

  claim every due in result {
    due.amount > 0 and due.amount.units == corrected(adjustments, due.month)
  }

  claim every adjustment in adjustments {
    if adjustment.for_month is some(month) and corrected(adjustments, month) > 0 {
      any due in result { due.month == month }
    }
  }

  months = corrected_months(adjustments)
  var found = List<Portion>()
  for at, month in months {
    invariant every due in found { at > 0 and due.month <= months[at - 1] }
    invariant every done in months[..at] {
      if corrected(adjustments, done) > 0 {
        any due in found { due.month == done }
      }
    }

    amount = correction_to(adjustments, month)
    if amount > 0 { found.push(Portion { month, amount }) }
  }

  found
}

// What these payslips, oldest first, have taken back of `month`'s wages and not given back. It goes
// by their corrections, since a payslip can be older than the field `restored`.
fn taken_back(slips: [Payslip], month: YearMonth) -> Dollars {
  var taken: Dollars = 0
  for slip in slips {
    taken = max(taken - correction_to(slip.adjustments, month), 0)
  }

  taken
}

// The part of each increase that gives back what earlier payslips took.
pub fn restored_pay(adjustments: [Adjustment], earlier: [Payslip]) -> List<Portion> {
  increases(adjustments)
    .map(due => Portion { ..due, amount: min(due.amount, taken_back(earlier, due.month)) })
    .filter(portion => portion.amount > 0)
}

// The rest of each increase.
fn back_pay(adjustments: [Adjustment], restored: [Portion]) -> List<Portion> {
  increases(adjustments)
    .map(due => Portion { ..due, amount: due.amount - amount_for(restored, due.month) })
    .filter(portion => portion.amount > 0)
}

// What's left of the restored pay once it has paid off what's carried over, and each month whose
// corrections add up to less than nothing.
fn after_debts(adjustments: [Adjustment], restored: [Portion]) -> Dollars {
  if restored.is_empty() { return 0 }

  carried = adjustments.sum(adjustment => if adjustment.kind == :carried_over {
    max(-adjustment.amount, 0)
  } else {
    0
  })

  overpaid = corrected_months(adjustments).sum(month => max(-correction_to(adjustments, month), 0))
  max(restored.sum(portion => Usd(portion.amount)) - carried - overpaid, 0)
}

// Returns the parts of `net` that allotments divide. Back pay is set aside as far as `net` goes,
// and then the restored pay that debts leave, which is the seafarer's and in no portion. The last
// portion is the rest, which is `month`'s own.
//
// A stored payslip is split again to learn what it divided, so its answer must never change.
pub fn split(
  net: Dollars,
  month: YearMonth,
  adjustments: [Adjustment],
  restored: [Portion],
) -> List<Portion> {
  spec owing = back_pay(adjustments, restored)
  spec left = max(net.units - owing.sum(due => due.amount.units), 0)
  spec kept = min(after_debts(adjustments, restored).units, left)
  claim result.sum(portion => portion.amount.units) + kept == net.units
  claim if correct_earlier_months(adjustments, month) { is_oldest_first(result) }
  claim 1 <= result.size <= owing.size + 1
  claim every i in 0..result.size - 1 {
    result[i].month == owing[i].month
      and result[i].amount.units
        == min(owing[i].amount.units, net.units - owing[..i].sum(due => due.amount.units))
  }

  // No back pay or restored pay is left in the paying month's portion.
  claim result[result.size - 1].month == month
  claim result[result.size - 1].amount.units == left - kept

  var portions = List<Portion>(), rest = net
  for due in back_pay(adjustments, restored) {
    if rest == 0 { break }
    amount = min(due.amount, rest)
    portions.push(Portion { month: due.month, amount })
    rest -= amount
  }

  portions + [Portion { month, amount: max(rest - after_debts(adjustments, restored), 0) }]
}
