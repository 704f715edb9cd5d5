// Splits a payslip's net wages by the month whose money they are.
import time { YearMonth }
import ./money { Dollars }
import ./payslip { Adjustment }

pub data Portion { month: YearMonth, amount: Dollars }

// Returns each month whose corrections add up to more than nothing, oldest first.
pub fn back_pay(adjustments: [Adjustment]) -> List<Portion> {
  var months = adjustments.filter_map(adjustment => adjustment.for_month).sorted()
  months.dedup()

  var found = List<Portion>()
  for month in months {
    amount = adjustments.sum(adjustment => if adjustment.for_month == month {
      adjustment.amount
    } else {
      0
    })

    if amount > 0 { found.push(Portion { month, amount }) }
  }

  found
}

// Sets back pay aside as far as `net` goes. The last portion is the rest, which is `month`'s own.
// A stored payslip is split again to learn what it divided, so its answer must never change.
pub fn split(net: Dollars, month: YearMonth, adjustments: [Adjustment]) -> List<Portion> {
  var portions = List<Portion>(), rest = net
  for due in back_pay(adjustments) {
    if rest == 0 { break }
    amount = min(due.amount, rest)
    portions.push(Portion { month: due.month, amount })
    rest -= amount
  }

  portions + [Portion { month, amount: rest }]
}
