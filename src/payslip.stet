// Works out one seafarer's pay for one month, from their service to their family's pesos.
import json { Json }
import sql { Row }
import time { YearMonth }
import ./division { Priority }
import ./filling
import ./money { Amount, Dollars, Percent, Php, Rate, Usd }
import ./pesos
import ./portions { Portion }
import ./wages { Contract, Stretch }

// ## What goes in

// The pay desk enters the first two. The service adds a correction when confirmed dates change in a
// closed month, and carries over what a month's wages couldn't cover.
pub type AdjustmentKind = extra_pay | deduction | correction | carried_over
pub AdjustmentKind is Json
pub AdjustmentKind is Row

// A negative amount is taken from the wages. A correction names the closed month that it's for,
// unless it was stored before corrections did. Extra pay or a deduction may name one too, and is
// then divided as one of that month's corrections.
pub data Adjustment {
  id: Int,
  kind: AdjustmentKind,
  amount: Usd,
  note: Text,
  for_month: YearMonth? = none,
}

pub Adjustment is Json
pub Adjustment is Row

pub data Recipient { id: Int, name: Text, bank_account: Text }
pub Recipient is Json

pub type Share = fixed(Amount) | percent(Percent)

pub data Allotment {
  id: Int,
  recipient: Recipient,
  priority: Priority,
  share: Share,
  first_month: YearMonth,
  last_month: YearMonth?,
}

pub fn Allotment.is_in_force(self, month: YearMonth) -> Bool {
  claim result
    == (0 <= @first_month.months_until(month) <= @first_month.months_until(@last_month else month))

  @first_month <= month and not (@last_month is some(last) and last < month)
}

// All that one seafarer's month depends on. The allotments are those in force in it or in a month
// whose wages it increases. `earlier` has the stored payslip of each such month, and any that
// corrected one. Both are oldest first.
pub data Facts {
  seafarer_id: Int,
  contracts: List<Contract> = [],
  adjustments: List<Adjustment> = [],
  allotments: List<Allotment> = [],
  earlier: List<Payslip> = [],
}

// ## What comes out

// Only a line of back pay has `for_month`.
pub data Line {
  allotment_id: Int,
  recipient_id: Int,
  priority: Priority,
  asked: Usd,
  paid: Usd,
  for_month: YearMonth? = none,
}

pub Line is Json

pub data Transfer { recipient: Recipient, usd: Usd, php: Php }
pub Transfer is Json

// `owed` is what the wages couldn't cover. `restored` is what its corrections give back of wages
// that earlier payslips took. Amounts are in dollars, unless they're named php.
pub type Payslip {
  pub readonly seafarer_id: Int,
  pub readonly month: YearMonth,
  pub readonly service: List<Stretch>,
  pub readonly earned: Usd,
  pub readonly adjustments: List<Adjustment>,
  pub readonly restored: List<Portion> = [],
  pub readonly net: Usd,
  pub readonly owed: Usd,
  pub readonly allotments: List<Line>,
  pub readonly remainder: Usd,
  pub readonly php_per_usd: Rate,
  pub readonly transfers: List<Transfer>,
  pub readonly family_php: Php,
}
  claim @allotments.sum(line => line.paid.units) + @remainder.units == @net.units
  claim @transfers.sum(transfer => transfer.usd.units) + @remainder.units == @net.units
  claim @transfers.sum(transfer => transfer.php.units) == @family_php.units
  claim @remainder >= 0

pub Payslip is Json {
  is_saved = true
  omits_defaults = true
}

pub fn work_out(facts: Facts, month: YearMonth, rate: Rate) -> Payslip {
  // The tables' key and constraint make these true, and the limit on a fixed allotment needs them.
  require every i in 1..facts.allotments.size {
    facts.allotments[i - 1].id < facts.allotments[i].id
  }

  require every adjustment in facts.adjustments {
    if adjustment.for_month is some(closed) { closed < month }
  }

  // What's still to be given back depends on the order of the corrections.
  require every i in 1..facts.earlier.size { facts.earlier[i - 1].month < facts.earlier[i].month }

  claim result.seafarer_id == facts.seafarer_id and result.month == month
  claim result.service == wages.stretches(facts.contracts, month)
  claim result.earned == wages.earned(facts.contracts, month)
  claim result.adjustments == facts.adjustments
  claim result.restored == portions.restored_pay(facts.adjustments, facts.earlier)
  claim result.net.units - result.owed.units
    == result.earned.units + facts.adjustments.sum(adjustment => adjustment.amount.units)
  claim result.net >= 0 and result.owed >= 0 and (result.net == 0 or result.owed == 0)
  claim result.allotments == filling.fill_all(facts, month, result.net, result.restored)
  claim result.transfers == pesos.to_transfers(facts.allotments, result.allotments, rate)
  claim result.php_per_usd == rate

  // With what earlier payslips paid, a fixed allotment gets no more than its amount for one month.
  claim every allotment in facts.allotments {
    every own: YearMonth {
      filling.is_within_amount(
        allotment,
        own,
        facts.earlier,
        filling.sent(result.allotments, month, allotment.id, own),
      )
    }
  }

  // Nor does a percent get more than its share of all that the month has divided, to the cent.
  claim every allotment in facts.allotments {
    every own: YearMonth {
      filling.is_within_percent(
        allotment,
        portions.cents_for(portions.of_payslips(facts.earlier), own) + portions.cents_for(
          portions.split(result.net, month, facts.adjustments, result.restored),
          own,
        ),
        filling.sent_by(facts.earlier, allotment.id, own),
        filling.sent(result.allotments, month, allotment.id, own),
      )
    }
  }

  // Restored pay is never divided, as its own month's money or as the paying month's.
  claim every own: YearMonth {
    filling.paid_for(result.allotments, month, own) <= portions.divisible(result, own)
  }

  claim every own: YearMonth {
    portions.divisible(result, own)
      <= max(
        portions.corrected(facts.adjustments, own) - portions.outstanding(facts.earlier, own),
        0,
      ) + if own == month { result.earned.units + portions.extra_pay(facts.adjustments) } else { 0 }
  }

  // Nor does it raise the total that a percent is taken of.
  claim every allotment in facts.allotments {
    every own: YearMonth {
      filling.is_within_percent(
        allotment,
        facts.earlier.sum(slip => portions.divisible(slip, own)) + portions.divisible(result, own),
        filling.sent_by(facts.earlier, allotment.id, own),
        filling.sent(result.allotments, month, allotment.id, own),
      )
    }
  }

  // Nobody is overpaid or charged, or paid out of a month while someone ahead of them is short.
  claim every line in result.allotments { 0 <= line.paid <= line.asked }
  claim filling.keeps_priorities(result.allotments)

  // No instruction is passed over in a month of its own.
  claim every allotment in facts.allotments {
    if allotment.is_in_force(month) { filling.has_own_line(result.allotments, allotment) }
  }

  prove filling.has_distinct_ids(facts.allotments)
  earned = wages.earned(facts.contracts, month)
  balance = earned + facts.adjustments.sum(adjustment => adjustment.amount)
  net: Dollars = max(balance, 0)
  restored = portions.restored_pay(facts.adjustments, facts.earlier)
  lines = filling.fill_all(facts, month, net, restored)
  transfers = pesos.to_transfers(facts.allotments, lines, rate)
  Payslip {
    seafarer_id: facts.seafarer_id,
    month,
    service: wages.stretches(facts.contracts, month),
    earned,
    adjustments: facts.adjustments,
    restored,
    net,
    owed: net - balance,
    remainder: net - lines.sum(line => line.paid),
    allotments: lines,
    php_per_usd: rate,
    family_php: transfers.sum(transfer => transfer.php),
    transfers,
  }
}
