// Fills a seafarer's allotments out of each month's portion of a payslip.
import time { YearMonth }
import ./division { Request }
import ./money { Dollars, is_nearest }
import ./payslip { Allotment, Facts, Line, Payslip }
import ./portions { Portion }

// Divides each month's portion of `net` under the allotments that were in force in that month.
pub fn fill_every_month(
  facts: Facts,
  paying: YearMonth,
  net: Dollars,
  restored: [Portion],
) -> List<Line> {
  claim result == portions.split(net, paying, facts.adjustments, restored).flat_map(
    portion => fill_one_month(facts, paying, portion, portions.of_payslips(facts.earlier))
  )
  claim every line in result { 0 <= line.paid <= line.asked }
  claim result.sum(line => line.paid.units) <= net.units
  claim if portions.name_earlier_months(facts.adjustments, paying) { keeps_priorities(result) }
  claim every allotment in facts.allotments {
    if allotment.is_in_force(paying) { has_line_for_paying_month(result, allotment) }
  }

  // An instruction has lines only for months in which it's in force.
  claim every line in result {
    any allotment in facts.allotments {
      allotment.id == line.allotment_id
        and allotment.recipient.id == line.recipient_id
        and allotment.first_month <= (line.for_month else paying)
        and if allotment.last_month is some(last) { (line.for_month else paying) <= last }
    }
  }

  claim every month: YearMonth {
    paid_for_month(result, paying, month)
      <= portions.cents_for(portions.split(net, paying, facts.adjustments, restored), month)
  }

  claim if has_distinct_ids(facts.allotments)
      and portions.name_earlier_months(facts.adjustments, paying) {
    every month: YearMonth {
      total = portions.cents_for(portions.of_payslips(facts.earlier), month)
        + portions.cents_for(portions.split(net, paying, facts.adjustments, restored), month)
      keeps_shares(result, facts, paying, month, total)
    }
  }

  divided = portions.of_payslips(facts.earlier)
  parts = portions.split(net, paying, facts.adjustments, restored)

  var lines = List<Line>()
  for at, portion in parts {
    invariant lines == parts[..at].flat_map(part => fill_one_month(facts, paying, part, divided))
    invariant lines.sum(line => line.paid.units) <= parts[..at].sum(part => part.amount.units)
    invariant every month: YearMonth {
      paid_for_month(lines, paying, month) <= portions.cents_for(parts[..at], month)
    }

    invariant if portions.is_oldest_first(parts) {
      keeps_priorities(lines) and every line in lines {
        at > 0 and (line.for_month else paying) <= parts[at - 1].month
      }
    }

    invariant if has_distinct_ids(facts.allotments) and portions.is_oldest_first(parts) {
      every month: YearMonth {
        total = portions.cents_for(divided, month) + portions.cents_for(parts[..at], month)
        keeps_shares(lines, facts, paying, month, total)
      }
    }

    invariant if portions.is_oldest_first(parts) {
      every allotment in facts.allotments {
        every month: YearMonth {
          if at == 0 or parts[at - 1].month < month {
            paid_to_allotment_for_month(lines, paying, allotment.id, month) == 0
          }
        }
      }
    }

    lines.append(fill_one_month(facts, paying, portion, divided))
  }

  lines
}

// Does that for one portion. `divided` has the portions of the earlier payslips.
fn fill_one_month(
  facts: Facts,
  paying: YearMonth,
  portion: Portion,
  divided: [Portion],
) -> List<Line> {
  claim result == divide_among(
    portion.amount,
    facts.allotments.filter(allotment => allotment.is_in_force(portion.month)),
    past_of(facts.earlier, divided, portion.month),
    if portion.month == paying { none } else { some(portion.month) },
  )

  claim every line in result {
    0 <= line.paid <= line.asked and (line.for_month else paying) == portion.month
  }

  claim keeps_priorities(result)
  claim every allotment in facts.allotments {
    if portion.month == paying and allotment.is_in_force(paying) {
      has_line_for_paying_month(result, allotment)
    }
  }

  claim result.sum(line => line.paid.units) <= portion.amount.units
  claim every line in result {
    any allotment in facts.allotments {
      allotment.id == line.allotment_id
        and allotment.recipient.id == line.recipient_id
        and allotment.is_in_force(portion.month)
    }
  }

  claim every month: YearMonth {
    paid_for_month(result, paying, month)
      <= if month == portion.month { portion.amount.units } else { 0 }
  }

  claim every month: YearMonth {
    every id: Int {
      if month != portion.month { paid_to_allotment_for_month(result, paying, id, month) == 0 }
    }
  }

  claim if has_distinct_ids(facts.allotments) {
    total = portions.cents_for(divided, portion.month) + portion.amount.units
    keeps_shares(result, facts, paying, portion.month, total)
  }

  past = past_of(facts.earlier, divided, portion.month)
  in_force = facts.allotments.filter(allotment => allotment.is_in_force(portion.month))
  for_month = if portion.month == paying { none } else { some(portion.month) }
  prove if has_distinct_ids(facts.allotments) { has_distinct_ids(in_force) }
  lines = divide_among(portion.amount, in_force, past, for_month)
  prove every id: Int {
    paid_to_allotment_for_month(lines, paying, id, portion.month) == paid_to_allotment(lines, id)
  }

  prove if has_distinct_ids(facts.allotments) {
    every allotment in facts.allotments {
      if not allotment.is_in_force(portion.month) { paid_to_allotment(lines, allotment.id) == 0 }
    }
  }

  lines
}

// How much of one month's money earlier payslips have divided, and the lines that did it.
data Past { divided: Dollars, lines: List<Line> }

fn past_of(slips: [Payslip], divided: [Portion], month: YearMonth) -> Past {
  claim result.divided.units == portions.cents_for(divided, month)
  claim every id: Int {
    paid_to_allotment(result.lines, id) == ever_paid_to_allotment_for_month(slips, id, month)
  }

  Past {
    divided: portions.amount_for(divided, month),
    lines: slips.flat_map(
      slip => slip.allotments.filter(line => (line.for_month else slip.month) == month)
    ),
  }
}

// Returns a line for each of these allotments, with what it asks and what it gets of `amount`.
fn divide_among(
  amount: Dollars,
  allotments: [Allotment],
  past: Past,
  for_month: YearMonth?,
) -> List<Line> {
  spec asked = allotments.map(allotment => request_of(allotment, amount, past))
  claim result.size == allotments.size
  claim every i in 0..result.size {
    result[i].allotment_id == allotments[i].id
      and result[i].recipient_id == allotments[i].recipient.id
      and result[i].priority == allotments[i].priority
      and result[i].for_month == for_month
      and result[i].asked == asked[i].amount
      and result[i].paid == division.divide(amount, asked)[i]
  }

  claim every line in result { 0 <= line.paid <= line.asked }
  claim keeps_priorities(result)
  claim result.sum(line => line.paid.units) <= amount.units
  claim if has_distinct_ids(allotments) {
    every allotment in allotments {
      if allotment.share is :fixed(fixed) {
        paid_to_allotment(result, allotment.id) + paid_to_allotment(past.lines, allotment.id)
          <= fixed.units
      }
    }
  }

  claim if has_distinct_ids(allotments) {
    every allotment in allotments {
      is_within_share(
        allotment,
        past.divided.units + amount.units,
        paid_to_allotment(past.lines, allotment.id),
        paid_to_allotment(result, allotment.id),
      )
    }
  }

  requests = allotments.map(allotment => request_of(allotment, amount, past))
  paid = division.divide(amount, requests)
  List.filled_by(allotments.size, i => Line {
    allotment_id: allotments[i].id,
    recipient_id: allotments[i].recipient.id,
    priority: requests[i].priority,
    asked: requests[i].amount,
    paid: paid[i],
    for_month,
  })
}

// An allotment asks for its share of the month's total, less what it has had of that. A percent is
// of the whole total, and not of what higher priorities leave.
fn request_of(allotment: Allotment, amount: Dollars, past: Past) -> Request {
  spec had = paid_to_allotment(past.lines, allotment.id)
  claim result.priority == allotment.priority
  claim match allotment.share {
    :fixed(fixed) => result.amount.units + had == fixed.units
    :percent(percent) => is_nearest(
      result.amount.units + had,
      (past.divided.units + amount.units) * percent.units,
      10_000,
    )
  }

  share: Dollars = match allotment.share {
    :fixed(fixed) => fixed
    :percent(percent) => money.percent_of(past.divided + amount, percent)
  }

  // A month's total only grows, so its share is never less than this.
  paid = past.lines.sum(line => if line.allotment_id == allotment.id { line.paid } else { 0 })
  Request { priority: allotment.priority, amount: share - paid }
}

// ## Terms for the claims

// The cents that these lines of `paying`'s payslip pay out of `month`'s money.
pub spec fn paid_for_month(lines: [Line], paying: YearMonth, month: YearMonth) -> Int {
  lines.sum(line => if (line.for_month else paying) == month { line.paid.units } else { 0 })
}

// The cents that they pay one allotment, out of any month's money.
spec fn paid_to_allotment(lines: [Line], allotment_id: Int) -> Int {
  lines.sum(line => if line.allotment_id == allotment_id { line.paid.units } else { 0 })
}

// The cents that they pay one allotment out of one month's money.
pub spec fn paid_to_allotment_for_month(
  lines: [Line],
  paying: YearMonth,
  allotment_id: Int,
  month: YearMonth,
) -> Int {
  lines.sum(line => if line.allotment_id == allotment_id and (line.for_month else paying) == month {
    line.paid.units
  } else {
    0
  })
}

// The same, over all of these payslips.
pub spec fn ever_paid_to_allotment_for_month(
  slips: [Payslip],
  allotment_id: Int,
  month: YearMonth,
) -> Int {
  slips.sum(slip => paid_to_allotment_for_month(slip.allotments, slip.month, allotment_id, month))
}

// Whether an allotment that has `had` some cents of a month's `total` has room for `cents` more. A
// percent's share is to the nearest cent.
pub spec fn is_within_share(allotment: Allotment, total: Int, had: Int, cents: Int) -> Bool {
  if cents == 0 { return true }

  match allotment.share {
    :fixed(amount) => had + cents <= amount.units
    :percent(percent) => (had + cents) * 10_000 <= total * percent.units + 5000
  }
}

// Whether every allotment has room for what these lines pay it out of `month`'s `total`, on top of
// what the earlier payslips paid.
pub spec fn keeps_shares(
  lines: [Line],
  facts: Facts,
  paying: YearMonth,
  month: YearMonth,
  total: Int,
) -> Bool {
  every allotment in facts.allotments {
    is_within_share(
      allotment,
      total,
      ever_paid_to_allotment_for_month(facts.earlier, allotment.id, month),
      paid_to_allotment_for_month(lines, paying, allotment.id, month),
    )
  }
}

pub spec fn keeps_priorities(lines: [Line]) -> Bool {
  every ahead in lines {
    every behind in lines {
      if ahead.for_month == behind.for_month
          and ahead.priority < behind.priority
          and behind.paid > 0 {
        ahead.paid == ahead.asked
      }
    }
  }
}

pub spec fn has_line_for_paying_month(lines: [Line], allotment: Allotment) -> Bool {
  any line in lines {
    line.allotment_id == allotment.id
      and line.priority == allotment.priority
      and line.for_month is none
  }
}

pub spec fn has_distinct_ids(allotments: [Allotment]) -> Bool {
  every i in 0..allotments.size {
    every j in 0..i { allotments[j].id != allotments[i].id }
  }
}
