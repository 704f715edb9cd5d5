// Works out one seafarer's pay for one month, from their service to their family's pesos.
import json { Json }
import sql { Row }
import time { YearMonth }
import ./division { Priority, Request }
import ./money { Amount, Dollars, Percent, Php, Rate, Usd, is_nearest }
import ./wages { Contract, Stretch }

// ## What goes in

// The pay desk enters the first two. The service adds a correction when confirmed dates change in a
// closed month, and carries over what a month's wages couldn't cover.
pub type AdjustmentKind = extra_pay | deduction | correction | carried_over
pub AdjustmentKind is Json
pub AdjustmentKind is Row

// A negative amount is taken from the wages. A correction names the closed month that it's for,
// unless it was stored before corrections did.
pub data Adjustment {
  id: Int,
  kind: AdjustmentKind,
  amount: Usd,
  note: Text,
  for_month: YearMonth? = none,
}

pub Adjustment is Json
pub Adjustment is Row

pub data Recipient { id: Int, name: Text, bank_account: Text }
pub Recipient is Json

pub type Share = fixed(Amount) | percent(Percent)

pub data Allotment { id: Int, recipient: Recipient, priority: Priority, share: Share }

// All that one seafarer's month depends on. The allotments are those in force, oldest first.
pub data Facts {
  seafarer_id: Int,
  contracts: List<Contract> = [],
  adjustments: List<Adjustment> = [],
  allotments: List<Allotment> = [],
}

// ## What comes out

pub data Line { allotment_id: Int, recipient_id: Int, priority: Priority, asked: Usd, paid: Usd }
pub Line is Json

pub data Transfer { recipient: Recipient, usd: Usd, php: Php }
pub Transfer is Json

// `owed` is what the wages couldn't cover. Amounts are in dollars, unless they're named php.
pub type Payslip {
  pub readonly seafarer_id: Int,
  pub readonly month: YearMonth,
  pub readonly service: List<Stretch>,
  pub readonly earned: Usd,
  pub readonly adjustments: List<Adjustment>,
  pub readonly net: Usd,
  pub readonly owed: Usd,
  pub readonly allotments: List<Line>,
  pub readonly remainder: Usd,
  pub readonly php_per_usd: Rate,
  pub readonly transfers: List<Transfer>,
  pub readonly family_php: Php,
}
  claim @allotments.sum(line => line.paid.units) + @remainder.units == @net.units
  claim @transfers.sum(transfer => transfer.usd.units) + @remainder.units == @net.units
  claim @transfers.sum(transfer => transfer.php.units) == @family_php.units
  claim @remainder >= 0

pub Payslip is Json { is_saved = true }

pub fn work_out(facts: Facts, month: YearMonth, rate: Rate) -> Payslip {
  claim result.earned == wages.earned(facts.contracts, month)
  claim result.net.units - result.owed.units
    == result.earned.units + facts.adjustments.sum(adjustment => adjustment.amount.units)
  claim result.net >= 0 and result.owed >= 0 and (result.net == 0 or result.owed == 0)
  claim result.allotments == fill(result.net, facts.allotments)
  claim result.transfers == to_transfers(facts.allotments, result.allotments, rate)
  claim result.php_per_usd == rate

  earned = wages.earned(facts.contracts, month)
  balance = earned + facts.adjustments.sum(adjustment => adjustment.amount)
  net: Dollars = max(balance, 0)
  lines = fill(net, facts.allotments)
  transfers = to_transfers(facts.allotments, lines, rate)
  Payslip {
    seafarer_id: facts.seafarer_id,
    month,
    service: wages.stretches(facts.contracts, month),
    earned,
    adjustments: facts.adjustments,
    net,
    owed: net - balance,
    remainder: net - lines.sum(line => line.paid),
    allotments: lines,
    php_per_usd: rate,
    family_php: transfers.sum(transfer => transfer.php),
    transfers,
  }
}

// A percent is of the whole net wages, and not of what higher priorities leave.
fn Allotment.request(self, net: Dollars) -> Request {
  claim result.priority == @priority
  claim match @share {
    :fixed(amount) => result.amount == amount
    :percent(percent) => is_nearest(result.amount.units, net.units * percent.units, 10_000)
  }

  amount: Dollars = match @share {
    :fixed(amount) => amount
    :percent(percent) => money.percent_of(net, percent)
  }

  Request { priority: @priority, amount }
}

fn fill(net: Dollars, allotments: [Allotment]) -> List<Line> {
  spec asked = allotments.map(allotment => allotment.request(net))
  claim result.size == allotments.size
  claim every i in 0..result.size {
    result[i].recipient_id == allotments[i].recipient.id
      and result[i].asked == asked[i].amount
      and result[i].paid == division.divide(net, asked)[i]
  }

  claim every line in result { line.paid >= 0 }
  claim result.sum(line => line.paid.units) <= net.units

  requests = allotments.map(allotment => allotment.request(net))
  paid = division.divide(net, requests)
  List.filled_by(allotments.size, i => Line {
    allotment_id: allotments[i].id,
    recipient_id: allotments[i].recipient.id,
    priority: requests[i].priority,
    asked: requests[i].amount,
    paid: paid[i],
  })
}

spec fn paid_to(lines: [Line], recipient_id: Int) -> Int {
  lines.sum(line => if line.recipient_id == recipient_id { line.paid.units } else { 0 })
}

// A recipient's dollars are added up before they're converted, so their pesos are rounded once.
fn to_transfers(allotments: [Allotment], lines: [Line], rate: Rate) -> List<Transfer> {
  require lines.size == allotments.size
  require every i in 0..lines.size { lines[i].recipient_id == allotments[i].recipient.id }
  require every line in lines { line.paid >= 0 }
  claim result.sum(transfer => transfer.usd.units) == lines.sum(line => line.paid.units)
  claim every transfer in result { transfer.usd.units == paid_to(lines, transfer.recipient.id) }
  claim every transfer in result {
    is_nearest(transfer.php.units, transfer.usd.units * rate.units, 10_000)
  }

  claim every i in 0..result.size {
    every j in 0..i { result[i].recipient.id != result[j].recipient.id }
  }

  var transfers = List<Transfer>()
  for at, line in lines {
    if line.paid == 0 { continue }

    match transfers.find_where(transfer => transfer.recipient.id == line.recipient_id) {
      some(i) =>
        transfers[i] = transfer_of(transfers[i].recipient, transfers[i].usd + line.paid, rate)
      none => transfers.push(transfer_of(allotments[at].recipient, line.paid, rate))
    }
  }

  transfers
}

fn transfer_of(recipient: Recipient, usd: Dollars, rate: Rate) -> Transfer {
  Transfer { recipient, usd, php: money.to_pesos(usd, rate) }
}
