// Works out one seafarer's pay for one month, from their service to their family's pesos.
import json { Json }
import sql { Row }
import time { YearMonth }
import ./division { Priority, Request }
import ./money { Amount, Dollars, Percent, Php, Rate, Usd, is_nearest }
import ./portions { Portion }
import ./wages { Contract, Stretch }

// ## What goes in

// The pay desk enters the first two. The service adds a correction when confirmed dates change in a
// closed month, and carries over what a month's wages couldn't cover.
pub type AdjustmentKind = extra_pay | deduction | correction | carried_over
pub AdjustmentKind is Json
pub AdjustmentKind is Row

// A negative amount is taken from the wages. A correction names the closed month that it's for,
// unless it was stored before corrections did. Extra pay or a deduction may name one too, and is
// then divided as one of that month's corrections.
pub data Adjustment {
  id: Int,
  kind: AdjustmentKind,
  amount: Usd,
  note: Text,
  for_month: YearMonth? = none,
}

pub Adjustment is Json
pub Adjustment is Row

pub data Recipient { id: Int, name: Text, bank_account: Text }
pub Recipient is Json

pub type Share = fixed(Amount) | percent(Percent)

pub data Allotment {
  id: Int,
  recipient: Recipient,
  priority: Priority,
  share: Share,
  first_month: YearMonth,
  last_month: YearMonth?,
}

fn Allotment.is_in_force(self, month: YearMonth) -> Bool {
  claim result
    == (0 <= @first_month.months_until(month) <= @first_month.months_until(@last_month else month))

  @first_month <= month and not (@last_month is some(last) and last < month)
}

// All that one seafarer's month depends on. The allotments are those in force in it or in a month
// whose wages it increases. `earlier` has the stored payslip of each such month, and any that
// corrected one. Both are oldest first.
pub data Facts {
  seafarer_id: Int,
  contracts: List<Contract> = [],
  adjustments: List<Adjustment> = [],
  allotments: List<Allotment> = [],
  earlier: List<Payslip> = [],
}

// ## What comes out

// Only a line of back pay has `for_month`.
pub data Line {
  allotment_id: Int,
  recipient_id: Int,
  priority: Priority,
  asked: Usd,
  paid: Usd,
  for_month: YearMonth? = none,
}

pub Line is Json

pub data Transfer { recipient: Recipient, usd: Usd, php: Php }
pub Transfer is Json

// `owed` is what the wages couldn't cover. `restored` is what its corrections give back of wages
// that earlier payslips took. Amounts are in dollars, unless they're named php.
pub type Payslip {
  pub readonly seafarer_id: Int,
  pub readonly month: YearMonth,
  pub readonly service: List<Stretch>,
  pub readonly earned: Usd,
  pub readonly adjustments: List<Adjustment>,
  pub readonly restored: List<Portion> = [],
  pub readonly net: Usd,
  pub readonly owed: Usd,
  pub readonly allotments: List<Line>,
  pub readonly remainder: Usd,
  pub readonly php_per_usd: Rate,
  pub readonly transfers: List<Transfer>,
  pub readonly family_php: Php,
}
  claim @allotments.sum(line => line.paid.units) + @remainder.units == @net.units
  claim @transfers.sum(transfer => transfer.usd.units) + @remainder.units == @net.units
  claim @transfers.sum(transfer => transfer.php.units) == @family_php.units
  claim @remainder >= 0

pub Payslip is Json {
  is_saved = true
  omits_defaults = true
}

pub fn work_out(facts: Facts, month: YearMonth, rate: Rate) -> Payslip {
  // The tables' key and constraint make these true, and the limit on a fixed allotment needs them.
  require every i in 1..facts.allotments.size {
    facts.allotments[i - 1].id < facts.allotments[i].id
  }

  require every adjustment in facts.adjustments {
    if adjustment.for_month is some(closed) { closed < month }
  }

  // What's still to be given back depends on the order of the corrections.
  require every i in 1..facts.earlier.size { facts.earlier[i - 1].month < facts.earlier[i].month }

  claim result.seafarer_id == facts.seafarer_id and result.month == month
  claim result.service == wages.stretches(facts.contracts, month)
  claim result.earned == wages.earned(facts.contracts, month)
  claim result.adjustments == facts.adjustments
  claim result.restored == portions.restored_pay(facts.adjustments, facts.earlier)
  claim result.net.units - result.owed.units
    == result.earned.units + facts.adjustments.sum(adjustment => adjustment.amount.units)
  claim result.net >= 0 and result.owed >= 0 and (result.net == 0 or result.owed == 0)
  claim result.allotments == fill_all(facts, month, result.net, result.restored)
  claim result.transfers == to_transfers(facts.allotments, result.allotments, rate)
  claim result.php_per_usd == rate

  // With what earlier payslips paid, a fixed allotment gets no more than its amount for one month.
  claim every allotment in facts.allotments {
    every own: YearMonth {
      is_within_amount(
        allotment,
        own,
        facts.earlier,
        sent(result.allotments, month, allotment.id, own),
      )
    }
  }

  // Nor does a percent get more than its share of all that the month has divided, to the cent.
  claim every allotment in facts.allotments {
    every own: YearMonth {
      is_within_percent(
        allotment,
        portions.cents_for(portions_of(facts.earlier), own) + portions.cents_for(
          portions.split(result.net, month, facts.adjustments, result.restored),
          own,
        ),
        sent_by(facts.earlier, allotment.id, own),
        sent(result.allotments, month, allotment.id, own),
      )
    }
  }

  // Restored pay is never divided, as its own month's money or as the paying month's.
  claim every own: YearMonth {
    paid_for(result.allotments, month, own) <= divisible(result, own)
  }

  claim every own: YearMonth {
    divisible(result, own)
      <= max(
        portions.corrected(facts.adjustments, own) - portions.outstanding(facts.earlier, own),
        0,
      ) + if own == month { result.earned.units + portions.extra_pay(facts.adjustments) } else { 0 }
  }

  // Nor does it raise the total that a percent is taken of.
  claim every allotment in facts.allotments {
    every own: YearMonth {
      is_within_percent(
        allotment,
        facts.earlier.sum(slip => divisible(slip, own)) + divisible(result, own),
        sent_by(facts.earlier, allotment.id, own),
        sent(result.allotments, month, allotment.id, own),
      )
    }
  }

  // Nobody is overpaid or charged, or paid out of a month while someone ahead of them is short.
  claim every line in result.allotments { 0 <= line.paid <= line.asked }
  claim keeps_priorities(result.allotments)

  // No instruction is passed over in a month of its own.
  claim every allotment in facts.allotments {
    if allotment.is_in_force(month) { has_own_line(result.allotments, allotment) }
  }

  prove has_distinct_ids(facts.allotments)
  earned = wages.earned(facts.contracts, month)
  balance = earned + facts.adjustments.sum(adjustment => adjustment.amount)
  net: Dollars = max(balance, 0)
  restored = portions.restored_pay(facts.adjustments, facts.earlier)
  lines = fill_all(facts, month, net, restored)
  transfers = to_transfers(facts.allotments, lines, rate)
  Payslip {
    seafarer_id: facts.seafarer_id,
    month,
    service: wages.stretches(facts.contracts, month),
    earned,
    adjustments: facts.adjustments,
    restored,
    net,
    owed: net - balance,
    remainder: net - lines.sum(line => line.paid),
    allotments: lines,
    php_per_usd: rate,
    family_php: transfers.sum(transfer => transfer.php),
    transfers,
  }
}

// The most cents that a payslip adds to `month`'s total.
pub spec fn divisible(slip: Payslip, month: YearMonth) -> Int {
  portions.back_pay_for(slip.adjustments, slip.restored, month)
    + if month == slip.month { portions.own_at_most(slip.net.units, slip.adjustments) } else { 0 }
}

// The cents that these lines of `paying`'s payslip pay out of `month`'s money.
pub spec fn paid_for(lines: [Line], paying: YearMonth, month: YearMonth) -> Int {
  lines.sum(line => if (line.for_month else paying) == month { line.paid.units } else { 0 })
}

// The same, for one allotment.
pub spec fn sent(lines: [Line], paying: YearMonth, allotment_id: Int, month: YearMonth) -> Int {
  lines.sum(line => if line.allotment_id == allotment_id and (line.for_month else paying) == month {
    line.paid.units
  } else {
    0
  })
}

pub spec fn sent_by(slips: [Payslip], allotment_id: Int, month: YearMonth) -> Int {
  slips.sum(slip => sent(slip.allotments, slip.month, allotment_id, month))
}

// Whether a fixed allotment has room for `cents` more of `month`'s money.
spec fn is_within_amount(
  allotment: Allotment,
  month: YearMonth,
  earlier: [Payslip],
  cents: Int,
) -> Bool {
  :fixed(amount) = allotment.share else return true
  cents == 0 or sent_by(earlier, allotment.id, month) + cents <= amount.units
}

// Whether a percent that has `had` some cents of a month's `total` has room for `cents` more.
pub spec fn is_within_percent(allotment: Allotment, total: Int, had: Int, cents: Int) -> Bool {
  :percent(percent) = allotment.share else return true
  cents == 0 or (had + cents) * 10_000 <= total * percent.units + 5000
}

spec fn keeps_priorities(lines: [Line]) -> Bool {
  every ahead in lines {
    every behind in lines {
      if ahead.for_month == behind.for_month
          and ahead.priority < behind.priority
          and behind.paid > 0 {
        ahead.paid == ahead.asked
      }
    }
  }
}

spec fn has_own_line(lines: [Line], allotment: Allotment) -> Bool {
  any line in lines {
    line.allotment_id == allotment.id
      and line.priority == allotment.priority
      and line.for_month is none
  }
}

spec fn has_distinct_ids(allotments: [Allotment]) -> Bool {
  every i in 0..allotments.size {
    every j in 0..i { allotments[j].id != allotments[i].id }
  }
}

// Divides each month's portion of `net` under the allotments that were in force in that month.
fn fill_all(facts: Facts, month: YearMonth, net: Dollars, restored: [Portion]) -> List<Line> {
  claim result == portions.split(net, month, facts.adjustments, restored)
    .flat_map(portion => fill_portion(facts, month, portion, portions_of(facts.earlier)))
  claim every line in result { 0 <= line.paid <= line.asked }
  claim result.sum(line => line.paid.units) <= net.units
  claim if portions.correct_earlier_months(facts.adjustments, month) { keeps_priorities(result) }
  claim every allotment in facts.allotments {
    if allotment.is_in_force(month) { has_own_line(result, allotment) }
  }

  // An instruction has lines only for its own months, and those pay out no other month's money.
  claim every line in result {
    any allotment in facts.allotments {
      allotment.id == line.allotment_id
        and allotment.recipient.id == line.recipient_id
        and allotment.first_month <= (line.for_month else month)
        and if allotment.last_month is some(last) { (line.for_month else month) <= last }
    }
  }

  claim every own: YearMonth {
    paid_for(result, month, own)
      <= portions.cents_for(portions.split(net, month, facts.adjustments, restored), own)
  }

  // With what earlier payslips paid, a fixed allotment gets no more than its amount for one month.
  claim if has_distinct_ids(facts.allotments)
      and portions.correct_earlier_months(facts.adjustments, month) {
    every allotment in facts.allotments {
      every own: YearMonth {
        is_within_amount(allotment, own, facts.earlier, sent(result, month, allotment.id, own))
      }
    }
  }

  claim if has_distinct_ids(facts.allotments)
      and portions.correct_earlier_months(facts.adjustments, month) {
    every allotment in facts.allotments {
      every own: YearMonth {
        is_within_percent(
          allotment,
          portions.cents_for(portions_of(facts.earlier), own)
            + portions.cents_for(portions.split(net, month, facts.adjustments, restored), own),
          sent_by(facts.earlier, allotment.id, own),
          sent(result, month, allotment.id, own),
        )
      }
    }
  }

  divided = portions_of(facts.earlier)
  parts = portions.split(net, month, facts.adjustments, restored)

  var lines = List<Line>()
  for at, portion in parts {
    invariant lines == parts[..at].flat_map(part => fill_portion(facts, month, part, divided))
    invariant lines.sum(line => line.paid.units) <= parts[..at].sum(part => part.amount.units)
    invariant every own: YearMonth {
      paid_for(lines, month, own) <= portions.cents_for(parts[..at], own)
    }

    invariant if portions.is_oldest_first(parts) {
      keeps_priorities(lines) and every line in lines {
        at > 0 and (line.for_month else month) <= parts[at - 1].month
      }
    }

    invariant if has_distinct_ids(facts.allotments) and portions.is_oldest_first(parts) {
      every allotment in facts.allotments {
        every own: YearMonth {
          is_within_amount(allotment, own, facts.earlier, sent(lines, month, allotment.id, own))
            and if at == 0 or parts[at - 1].month < own {
              sent(lines, month, allotment.id, own) == 0
            }
        }
      }
    }

    invariant if has_distinct_ids(facts.allotments) and portions.is_oldest_first(parts) {
      every allotment in facts.allotments {
        every own: YearMonth {
          is_within_percent(
            allotment,
            portions.cents_for(divided, own) + portions.cents_for(parts[..at], own),
            sent_by(facts.earlier, allotment.id, own),
            sent(lines, month, allotment.id, own),
          )
        }
      }
    }

    lines.append(fill_portion(facts, month, portion, divided))
  }

  lines
}

// `divided` has the portions of the earlier payslips.
fn fill_portion(
  facts: Facts,
  paying: YearMonth,
  portion: Portion,
  divided: [Portion],
) -> List<Line> {
  claim result == fill(
    portion.amount,
    facts.allotments.filter(allotment => allotment.is_in_force(portion.month)),
    past_of(facts.earlier, divided, portion.month),
    if portion.month == paying { none } else { some(portion.month) },
  )

  claim every line in result {
    0 <= line.paid <= line.asked and (line.for_month else paying) == portion.month
  }

  claim keeps_priorities(result)
  claim every allotment in facts.allotments {
    if portion.month == paying and allotment.is_in_force(paying) { has_own_line(result, allotment) }
  }

  claim result.sum(line => line.paid.units) <= portion.amount.units
  claim every line in result {
    any allotment in facts.allotments {
      allotment.id == line.allotment_id
        and allotment.recipient.id == line.recipient_id
        and allotment.is_in_force(portion.month)
    }
  }

  claim every own: YearMonth {
    paid_for(result, paying, own) <= if own == portion.month { portion.amount.units } else { 0 }
  }

  claim every own: YearMonth {
    every id: Int {
      if own != portion.month { sent(result, paying, id, own) == 0 }
    }
  }

  claim if has_distinct_ids(facts.allotments) {
    every allotment in facts.allotments {
      is_within_amount(
        allotment,
        portion.month,
        facts.earlier,
        sent(result, paying, allotment.id, portion.month),
      )
    }
  }

  claim if has_distinct_ids(facts.allotments) {
    every allotment in facts.allotments {
      is_within_percent(
        allotment,
        portions.cents_for(divided, portion.month) + portion.amount.units,
        sent_by(facts.earlier, allotment.id, portion.month),
        sent(result, paying, allotment.id, portion.month),
      )
    }
  }

  past = past_of(facts.earlier, divided, portion.month)
  in_force = facts.allotments.filter(allotment => allotment.is_in_force(portion.month))
  for_month = if portion.month == paying { none } else { some(portion.month) }
  prove if has_distinct_ids(facts.allotments) { has_distinct_ids(in_force) }
  lines = fill(portion.amount, in_force, past, for_month)
  prove every id: Int {
    sent(lines, paying, id, portion.month) == paid_under(lines, id)
  }

  prove if has_distinct_ids(facts.allotments) {
    every allotment in facts.allotments {
      if not allotment.is_in_force(portion.month) { paid_under(lines, allotment.id) == 0 }
    }
  }

  lines
}

// How much of one month's money earlier payslips have divided, and the lines that did it.
data Past { divided: Dollars, lines: List<Line> }

fn portions_of(slips: [Payslip]) -> List<Portion> {
  claim every month: YearMonth {
    portions.cents_for(result, month) == slips.sum(
      slip => portions.cents_for(
        portions.split(slip.net, slip.month, slip.adjustments, slip.restored),
        month,
      )
    )
  }

  claim every month: YearMonth {
    portions.cents_for(result, month) <= slips.sum(slip => divisible(slip, month))
  }

  slips.flat_map(slip => portions.split(slip.net, slip.month, slip.adjustments, slip.restored))
}

fn past_of(slips: [Payslip], divided: [Portion], month: YearMonth) -> Past {
  claim result.divided.units == portions.cents_for(divided, month)
  claim every id: Int { paid_under(result.lines, id) == sent_by(slips, id, month) }

  Past {
    divided: portions.amount_for(divided, month),
    lines: slips.flat_map(
      slip => slip.allotments.filter(line => (line.for_month else slip.month) == month)
    ),
  }
}

spec fn paid_under(lines: [Line], allotment_id: Int) -> Int {
  lines.sum(line => if line.allotment_id == allotment_id { line.paid.units } else { 0 })
}

// It asks for its share of the month's total, less what it has had of that. A percent is of the
// whole total, and not of what higher priorities leave.
fn Allotment.request(self, amount: Dollars, past: Past) -> Request {
  spec had = paid_under(past.lines, @id)
  claim result.priority == @priority
  claim match @share {
    :fixed(fixed) => result.amount.units + had == fixed.units
    :percent(percent) => is_nearest(
      result.amount.units + had,
      (past.divided.units + amount.units) * percent.units,
      10_000,
    )
  }

  share: Dollars = match @share {
    :fixed(fixed) => fixed
    :percent(percent) => money.percent_of(past.divided + amount, percent)
  }

  // A month's total only grows, so its share is never less than this.
  paid = past.lines.sum(line => if line.allotment_id == @id { line.paid } else { 0 })
  Request { priority: @priority, amount: share - paid }
}

fn fill(amount: Dollars, allotments: [Allotment], past: Past, for_month: YearMonth?) -> List<Line> {
  spec asked = allotments.map(allotment => allotment.request(amount, past))
  claim result.size == allotments.size
  claim every i in 0..result.size {
    result[i].allotment_id == allotments[i].id
      and result[i].recipient_id == allotments[i].recipient.id
      and result[i].priority == allotments[i].priority
      and result[i].for_month == for_month
      and result[i].asked == asked[i].amount
      and result[i].paid == division.divide(amount, asked)[i]
  }

  claim every line in result { 0 <= line.paid <= line.asked }
  claim keeps_priorities(result)
  claim result.sum(line => line.paid.units) <= amount.units
  claim if has_distinct_ids(allotments) {
    every allotment in allotments {
      if allotment.share is :fixed(fixed) {
        paid_under(result, allotment.id) + paid_under(past.lines, allotment.id) <= fixed.units
      }
    }
  }

  claim if has_distinct_ids(allotments) {
    every allotment in allotments {
      is_within_percent(
        allotment,
        past.divided.units + amount.units,
        paid_under(past.lines, allotment.id),
        paid_under(result, allotment.id),
      )
    }
  }

  requests = allotments.map(allotment => allotment.request(amount, past))
  paid = division.divide(amount, requests)
  List.filled_by(allotments.size, i => Line {
    allotment_id: allotments[i].id,
    recipient_id: allotments[i].recipient.id,
    priority: requests[i].priority,
    asked: requests[i].amount,
    paid: paid[i],
    for_month,
  })
}

spec fn paid_to(lines: [Line], recipient_id: Int) -> Int {
  lines.sum(line => if line.recipient_id == recipient_id { line.paid.units } else { 0 })
}

// A recipient's dollars are added up before they're converted, so their pesos are rounded once.
fn to_transfers(allotments: [Allotment], lines: [Line], rate: Rate) -> List<Transfer> {
  require every line in lines { line.paid >= 0 }
  claim result.sum(transfer => transfer.usd.units) == lines.sum(line => line.paid.units)
  claim every transfer in result { transfer.usd.units == paid_to(lines, transfer.recipient.id) }
  claim every transfer in result {
    is_nearest(transfer.php.units, transfer.usd.units * rate.units, 10_000)
  }

  claim every i in 0..result.size {
    every j in 0..i { result[i].recipient.id != result[j].recipient.id }
  }

  // Whoever is paid has a transfer, and it's to a name and an account that the seafarer gave.
  claim every line in lines {
    if line.paid > 0 {
      any transfer in result { transfer.recipient.id == line.recipient_id }
    }
  }

  claim every transfer in result {
    transfer.usd > 0 and any allotment in allotments { transfer.recipient == allotment.recipient }
  }

  var transfers = List<Transfer>()
  for line in lines {
    if line.paid == 0 { continue }

    match transfers.find_where(transfer => transfer.recipient.id == line.recipient_id) {
      some(i) =>
        transfers[i] = transfer_of(transfers[i].recipient, transfers[i].usd + line.paid, rate)
      none => {
        named = allotments.first_where(allotment => allotment.recipient.id == line.recipient_id)
          else panic("each line comes from an allotment")
        transfers.push(transfer_of(named.recipient, line.paid, rate))
      }
    }
  }

  transfers
}

fn transfer_of(recipient: Recipient, usd: Dollars, rate: Rate) -> Transfer {
  Transfer { recipient, usd, php: money.to_pesos(usd, rate) }
}
