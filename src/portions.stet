// Splits a payslip's net wages by the month whose money they are.
import time { YearMonth }
import ./money { Dollars }
import ./payslip { Adjustment }

pub data Portion { month: YearMonth, amount: Dollars }

// The cents that one month's corrections add up to.
pub spec fn corrected(adjustments: [Adjustment], month: YearMonth) -> Int {
  adjustments.sum(adjustment => if adjustment.for_month == month {
    adjustment.amount.units
  } else {
    0
  })
}

// The cents that are added to the paying month's own wages.
pub spec fn extra_pay(adjustments: [Adjustment]) -> Int {
  adjustments.sum(adjustment => if adjustment.for_month is none {
    max(adjustment.amount.units, 0)
  } else {
    0
  })
}

// The cents that are one month's.
pub spec fn cents_for(portions: [Portion], month: YearMonth) -> Int {
  portions.sum(portion => if portion.month == month { portion.amount.units } else { 0 })
}

pub spec fn is_oldest_first(portions: [Portion]) -> Bool {
  every i in 0..portions.size {
    every j in 0..i { portions[j].month < portions[i].month }
  }
}

// A constraint in the database keeps this true of each month's adjustments.
pub spec fn correct_earlier_months(adjustments: [Adjustment], month: YearMonth) -> Bool {
  every adjustment in adjustments {
    if adjustment.for_month is some(closed) { closed < month }
  }
}

// Returns each month whose corrections add up to more than nothing, oldest first.
pub fn back_pay(adjustments: [Adjustment]) -> List<Portion> {
  claim is_oldest_first(result)
  claim every due in result {
    any adjustment in adjustments { adjustment.for_month == due.month }
  }

  claim every due in result {
    due.amount > 0 and due.amount.units == corrected(adjustments, due.month)
  }

  claim every adjustment in adjustments {
    if adjustment.for_month is some(month) and corrected(adjustments, month) > 0 {
      any due in result { due.month == month }
    }
  }

  var months = adjustments.filter_map(adjustment => adjustment.for_month).sorted()
  months.dedup()
  prove every adjustment in adjustments {
    if adjustment.for_month is some(month) { months.has(month) }
  }

  var found = List<Portion>()
  for at, month in months {
    invariant every due in found { at > 0 and due.month <= months[at - 1] }
    invariant every done in months[..at] {
      if corrected(adjustments, done) > 0 {
        any due in found { due.month == done }
      }
    }

    amount = adjustments.sum(adjustment => if adjustment.for_month == month {
      adjustment.amount
    } else {
      0
    })

    if amount > 0 { found.push(Portion { month, amount }) }
  }

  found
}

// Sets back pay aside as far as `net` goes. The last portion is the rest, which is `month`'s own.
// A stored payslip is split again to learn what it divided, so its answer must never change.
pub fn split(net: Dollars, month: YearMonth, adjustments: [Adjustment]) -> List<Portion> {
  spec owing = back_pay(adjustments)
  claim result.sum(portion => portion.amount.units) == net.units
  claim if correct_earlier_months(adjustments, month) { is_oldest_first(result) }
  claim 1 <= result.size <= owing.size + 1
  claim every i in 0..result.size - 1 {
    result[i].month == owing[i].month
      and result[i].amount.units
        == min(owing[i].amount.units, net.units - owing[..i].sum(due => due.amount.units))
  }

  // No back pay is left in the paying month's portion.
  claim result[result.size - 1].month == month
  claim result[result.size - 1].amount.units
    == max(net.units - owing.sum(due => due.amount.units), 0)

  var portions = List<Portion>(), rest = net
  for due in back_pay(adjustments) {
    if rest == 0 { break }
    amount = min(due.amount, rest)
    portions.push(Portion { month: due.month, amount })
    rest -= amount
  }

  portions + [Portion { month, amount: rest }]
}
