// Works out one seafarer's pay for one month, from their service to their family's pesos.
import json { Json }
import sql { Row }
import time { YearMonth }
import ./division { Priority, Request }
import ./money { Amount, Dollars, Percent, Php, Rate, Usd, is_nearest }
import ./portions { Portion }
import ./wages { Contract, Stretch }

// ## What goes in

// The pay desk enters the first two. The service adds a correction when confirmed dates change in a
// closed month, and carries over what a month's wages couldn't cover.
pub type AdjustmentKind = extra_pay | deduction | correction | carried_over
pub AdjustmentKind is Json
pub AdjustmentKind is Row

// A negative amount is taken from the wages. A correction names the closed month that it's for,
// unless it was stored before corrections did.
pub data Adjustment {
  id: Int,
  kind: AdjustmentKind,
  amount: Usd,
  note: Text,
  for_month: YearMonth? = none,
}

pub Adjustment is Json
pub Adjustment is Row

pub data Recipient { id: Int, name: Text, bank_account: Text }
pub Recipient is Json

pub type Share = fixed(Amount) | percent(Percent)

pub data Allotment {
  id: Int,
  recipient: Recipient,
  priority: Priority,
  share: Share,
  first_month: YearMonth,
  last_month: YearMonth?,
}

fn Allotment.is_in_force(self, month: YearMonth) -> Bool {
  @first_month <= month and not (@last_month is some(last) and last < month)
}

// All that one seafarer's month depends on. The allotments are those in force in it or in a month
// that it has back pay for, oldest first. `earlier` has each stored payslip that divided some of
// such a month's money.
pub data Facts {
  seafarer_id: Int,
  contracts: List<Contract> = [],
  adjustments: List<Adjustment> = [],
  allotments: List<Allotment> = [],
  earlier: List<Payslip> = [],
}

// ## What comes out

// Only a line of back pay has `for_month`.
pub data Line {
  allotment_id: Int,
  recipient_id: Int,
  priority: Priority,
  asked: Usd,
  paid: Usd,
  for_month: YearMonth? = none,
}

pub Line is Json

pub data Transfer { recipient: Recipient, usd: Usd, php: Php }
pub Transfer is Json

// `owed` is what the wages couldn't cover. Amounts are in dollars, unless they're named php.
pub type Payslip {
  pub readonly seafarer_id: Int,
  pub readonly month: YearMonth,
  pub readonly service: List<Stretch>,
  pub readonly earned: Usd,
  pub readonly adjustments: List<Adjustment>,
  pub readonly net: Usd,
  pub readonly owed: Usd,
  pub readonly allotments: List<Line>,
  pub readonly remainder: Usd,
  pub readonly php_per_usd: Rate,
  pub readonly transfers: List<Transfer>,
  pub readonly family_php: Php,
}
  claim @allotments.sum(line => line.paid.units) + @remainder.units == @net.units
  claim @transfers.sum(transfer => transfer.usd.units) + @remainder.units == @net.units
  claim @transfers.sum(transfer => transfer.php.units) == @family_php.units
  claim @remainder >= 0

pub Payslip is Json { is_saved = true }

pub fn work_out(facts: Facts, month: YearMonth, rate: Rate) -> Payslip {
  claim result.earned == wages.earned(facts.contracts, month)
  claim result.net.units - result.owed.units
    == result.earned.units + facts.adjustments.sum(adjustment => adjustment.amount.units)
  claim result.net >= 0 and result.owed >= 0 and (result.net == 0 or result.owed == 0)
  claim result.allotments == fill_all(facts, month, result.net)
  claim result.transfers == to_transfers(facts.allotments, result.allotments, rate)
  claim result.php_per_usd == rate

  earned = wages.earned(facts.contracts, month)
  balance = earned + facts.adjustments.sum(adjustment => adjustment.amount)
  net: Dollars = max(balance, 0)
  lines = fill_all(facts, month, net)
  transfers = to_transfers(facts.allotments, lines, rate)
  Payslip {
    seafarer_id: facts.seafarer_id,
    month,
    service: wages.stretches(facts.contracts, month),
    earned,
    adjustments: facts.adjustments,
    net,
    owed: net - balance,
    remainder: net - lines.sum(line => line.paid),
    allotments: lines,
    php_per_usd: rate,
    family_php: transfers.sum(transfer => transfer.php),
    transfers,
  }
}

// Divides each month's portion of `net` under the allotments that were in force in that month.
fn fill_all(facts: Facts, month: YearMonth, net: Dollars) -> List<Line> {
  divided = facts.earlier.flat_map(slip => portions.split(slip.net, slip.month, slip.adjustments))

  var lines = List<Line>()
  for portion in portions.split(net, month, facts.adjustments) {
    past = Past {
      divided: divided.sum(part => if part.month == portion.month { Usd(part.amount) } else { 0 }),
      lines: facts.earlier.flat_map(slip => slip.lines_for(portion.month)),
    }

    in_force = facts.allotments.filter(allotment => allotment.is_in_force(portion.month))
    for_month = if portion.month == month { none } else { some(portion.month) }
    lines.append(fill(portion.amount, in_force, past, for_month))
  }

  lines
}

// How much of one month's money earlier payslips have divided, and the lines that did it.
data Past { divided: Dollars, lines: List<Line> }

fn Payslip.lines_for(self, month: YearMonth) -> List<Line> {
  @allotments.filter(line => (line.for_month else @month) == month)
}

// It asks for its share of the month's total, less what it has had of that. A percent is of the
// whole total, and not of what higher priorities leave.
fn Allotment.request(self, amount: Dollars, past: Past) -> Request {
  spec had = past.lines.sum(line => if line.allotment_id == @id { line.paid.units } else { 0 })
  claim result.priority == @priority
  claim match @share {
    :fixed(fixed) => result.amount.units + had == fixed.units
    :percent(percent) => is_nearest(
      result.amount.units + had,
      (past.divided.units + amount.units) * percent.units,
      10_000,
    )
  }

  share: Dollars = match @share {
    :fixed(fixed) => fixed
    :percent(percent) => money.percent_of(past.divided + amount, percent)
  }

  // A month's total only grows, so its share is never less than this.
  paid = past.lines.sum(line => if line.allotment_id == @id { line.paid } else { 0 })
  Request { priority: @priority, amount: share - paid }
}

fn fill(amount: Dollars, allotments: [Allotment], past: Past, for_month: YearMonth?) -> List<Line> {
  spec asked = allotments.map(allotment => allotment.request(amount, past))
  claim result.size == allotments.size
  claim every i in 0..result.size {
    result[i].recipient_id == allotments[i].recipient.id
      and result[i].asked == asked[i].amount
      and result[i].paid == division.divide(amount, asked)[i]
  }

  claim every line in result { line.paid >= 0 }
  claim result.sum(line => line.paid.units) <= amount.units

  requests = allotments.map(allotment => allotment.request(amount, past))
  paid = division.divide(amount, requests)
  List.filled_by(allotments.size, i => Line {
    allotment_id: allotments[i].id,
    recipient_id: allotments[i].recipient.id,
    priority: requests[i].priority,
    asked: requests[i].amount,
    paid: paid[i],
    for_month,
  })
}

spec fn paid_to(lines: [Line], recipient_id: Int) -> Int {
  lines.sum(line => if line.recipient_id == recipient_id { line.paid.units } else { 0 })
}

// A recipient's dollars are added up before they're converted, so their pesos are rounded once.
fn to_transfers(allotments: [Allotment], lines: [Line], rate: Rate) -> List<Transfer> {
  require every line in lines { line.paid >= 0 }
  claim result.sum(transfer => transfer.usd.units) == lines.sum(line => line.paid.units)
  claim every transfer in result { transfer.usd.units == paid_to(lines, transfer.recipient.id) }
  claim every transfer in result {
    is_nearest(transfer.php.units, transfer.usd.units * rate.units, 10_000)
  }

  claim every i in 0..result.size {
    every j in 0..i { result[i].recipient.id != result[j].recipient.id }
  }

  var transfers = List<Transfer>()
  for line in lines {
    if line.paid == 0 { continue }

    match transfers.find_where(transfer => transfer.recipient.id == line.recipient_id) {
      some(i) =>
        transfers[i] = transfer_of(transfers[i].recipient, transfers[i].usd + line.paid, rate)
      none => {
        named = allotments.first_where(allotment => allotment.recipient.id == line.recipient_id)
          else panic("each line comes from an allotment")
        transfers.push(transfer_of(named.recipient, line.paid, rate))
      }
    }
  }

  transfers
}

fn transfer_of(recipient: Recipient, usd: Dollars, rate: Rate) -> Transfer {
  Transfer { recipient, usd, php: money.to_pesos(usd, rate) }
}
