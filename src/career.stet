// Proves that each day is paid once, and sent home once, over any number of months. The server
// never runs this. It takes one seafarer through the server's own calculations, with lists in place
// of the tables.
import time { YearMonth }
import ./adjustments { Automatic }
import ./books
import ./contracts
import ./filling
import ./money { Rate, Usd }
import ./payslip { Adjustment, Allotment, Facts, Payslip }
import ./portions
import ./wages { Contract }

// `waiting` has the adjustments of the first open month.
pub type Career {
  first_open: YearMonth,
  service: List<Contract>,
  waiting: List<Adjustment>,
  slips: List<Payslip>,
}
  // Whatever was confirmed, corrected or removed, and whenever, a closed month is credited with
  // just what the service as it now stands earns in it, and what the pay desk has entered for it.
  claim every month: YearMonth {
    @slips.sum(slip => credited(slip, month)) + portions.backdated_to(@waiting, month)
      == @slips.sum(slip => entered_for(slip.adjustments, month))
        + entered_for(@waiting, month)
        + if month < @first_open { wages.earned(@service, month).units } else { 0 }
  }

  // An open month has been credited nothing.
  claim every month: YearMonth {
    if month >= @first_open {
      @slips.sum(slip => credited(slip, month)) == 0 and portions.backdated_to(@waiting, month) == 0
    }
  }

  // All net wages so far are all that's been credited or entered, and the debt that's still
  // waiting. So a debt is neither lost nor taken twice, however many months it's carried through.
  claim @slips.sum(slip => slip.net.units) + carried(@waiting)
    == @slips.sum(slip => slip.earned.units + not_carried(slip.adjustments))

  // However often a month is corrected, relatives get no more for it than it was ever worth.
  claim every month: YearMonth {
    @slips.sum(slip => filling.paid_for_month(slip.allotments, slip.month, month))
      <= greatest_worth(@slips, month)
  }

  // Nor is its total any more, which is what a percent is taken of.
  claim every month: YearMonth {
    @slips.sum(slip => portions.divisible(slip, month)) <= greatest_worth(@slips, month)
  }

  // What would be restored is just how far a month's wages are below their highest.
  claim every month: YearMonth {
    restores_to_highest(@slips, month)
      and if month >= @first_open { portions.outstanding(@slips, month) == 0 }
  }

// The cents of `month`'s wages that a payslip has, as earnings or as adjustments that name it.
spec fn credited(slip: Payslip, month: YearMonth) -> Int {
  portions.backdated_to(slip.adjustments, month)
    + if slip.month == month { slip.earned.units } else { 0 }
}

// The cents of extra pay, less deductions, that name `month`.
spec fn entered_for(entries: [Adjustment], month: YearMonth) -> Int {
  entries.sum(entry => if entry.for_month == month and entry.kind is :extra_pay | :deduction {
    entry.amount.units
  } else {
    0
  })
}

// The most that `month`'s wages have stood at, at any one close.
spec fn most_credited(slips: [Payslip], month: YearMonth) -> Int {
  if slips.is_empty() { return 0 }
  max(most_credited(slips[..slips.size - 1], month), slips.sum(slip => credited(slip, month)))
}

spec fn restores_to_highest(slips: [Payslip], month: YearMonth) -> Bool {
  portions.outstanding(slips, month)
    == most_credited(slips, month) - slips.sum(slip => credited(slip, month))
}

// A month's highest wages, and what was added to it as the paying month. It doesn't depend on how
// any payslip was divided.
spec fn greatest_worth(slips: [Payslip], month: YearMonth) -> Int {
  most_credited(slips, month) + slips.sum(slip => if slip.month == month {
    portions.added_to_paying_month(slip.adjustments)
  } else {
    0
  })
}

spec fn carried(entries: [Adjustment]) -> Int {
  entries.sum(entry => if entry.kind == :carried_over { entry.amount.units } else { 0 })
}

spec fn not_carried(entries: [Adjustment]) -> Int {
  entries.sum(entry => if entry.kind == :carried_over { 0 } else { entry.amount.units })
}

// Once nothing is waiting, the payslips hold just what a closed month earns, besides what the pay
// desk has entered for it.
pub proof fn is_paid_once(career: Career, month: YearMonth) {
  require month < career.first_open and career.waiting.is_empty()
  claim career.slips.sum(slip => credited(slip, month))
    == wages.earned(career.service, month).units
      + career.slips.sum(slip => entered_for(slip.adjustments, month))
}

pub fn Career.new(first_open: YearMonth) -> Career {
  Career { first_open, service: [], waiting: [], slips: [] }
}

// Any change at all to the seafarer's contracts, as service.stet settles it.
pub fn Career.revise(edit self, changed: contracts.Contract, take service: List<Contract>) {
  claim @service == service

  differences = wages.differences(@service, service, books.month_before(@first_open))
  corrections = as_stored(adjustments.corrections_of(changed, differences, @first_open))
  prove every month: YearMonth {
    portions.backdated_to(corrections, month) == wages.change_to(differences, month)
  }

  prove carried(corrections) == 0
  @waiting.append(corrections)
  @service = service
}

// The pay desk enters extra pay, or a deduction if it's negative.
pub fn Career.adjust(edit self, amount: Usd, for_month: YearMonth? = none) {
  require if for_month is some(closed) { closed < @first_open }

  kind: payslip.AdjustmentKind = if amount < 0 { :deduction } else { :extra_pay }
  @waiting.push(Adjustment { id: 0, kind, amount, note: "", for_month })
}

pub fn Career.close(edit self, allotments: [Allotment], rate: Rate) {
  // With what it has had before, nobody gets more than their share of a month's greatest worth.
  claim @slips.last() is some(latest) and every allotment in allotments {
    every month: YearMonth {
      filling.is_within_share(
        allotment,
        greatest_worth(@slips, month),
        filling.ever_paid_to_allotment_for_month(old @slips, allotment.id, month),
        filling.paid_to_allotment_for_month(latest.allotments, latest.month, allotment.id, month),
      )
    }
  }

  facts = Facts {
    seafarer_id: 0,
    contracts: @service,
    adjustments: @waiting,
    allotments,
    earlier: @slips,
  }

  slip = payslip.work_out(facts, @first_open, rate)
  debts = as_stored(adjustments.debts_of([slip]))
  prove carried(debts) == -slip.owed.units
  prove every month: YearMonth { portions.backdated_to(debts, month) == 0 }
  prove carried(@waiting) + not_carried(@waiting) == @waiting.sum(entry => entry.amount.units)
  next = books.month_after(@first_open)
  @waiting = debts
  prove every month: YearMonth {
    @slips.sum(each => portions.divisible(each, month)) + portions.divisible(slip, month)
        <= greatest_worth(@slips + [slip], month)
      and restores_to_highest(@slips + [slip], month)
      and if month >= next { portions.outstanding(@slips + [slip], month) == 0 }
  } by {
    one_more_close(@slips, slip, month)
  }

  @slips.push(slip)
  @first_open = next
}

proof fn one_more_close(slips: [Payslip], slip: Payslip, month: YearMonth) {
  require restores_to_highest(slips, month)
  require if slip.month == month {
    portions.outstanding(slips, month) == 0
      and portions.backdated_to(slip.adjustments, month) == 0
      and slip.earned >= 0
  }

  claim portions.outstanding(slips + [slip], month)
    == max(portions.outstanding(slips, month) - portions.backdated_to(slip.adjustments, month), 0)
  claim restores_to_highest(slips + [slip], month)
  claim greatest_worth(slips + [slip], month)
    == greatest_worth(slips, month)
      + max(portions.backdated_to(slip.adjustments, month) - portions.outstanding(slips, month), 0)
      + if slip.month == month {
        slip.earned.units + portions.added_to_paying_month(slip.adjustments)
      } else {
        0
      }
}

fn as_stored(rows: [Automatic]) -> List<Adjustment> {
  rows.map(row => Adjustment {
    id: 0,
    kind: row.kind,
    amount: row.amount,
    note: row.note,
    for_month: row.for_month,
  })
}
