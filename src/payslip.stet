// Works out one seafarer's pay for one month, from their service to their family's pesos:
//
//   1. wages.stet says what the days aboard earn. With the adjustments, that's the net wages.
//   2. portions.stet splits those by the month whose money they are.
//   3. filling.stet fills each month's allotments from its portion, by division.stet's priorities.
//   4. pesos.stet adds up and converts each recipient's dollars.
import json { Json }
import sql { Row }
import time { YearMonth }
import ./division { Priority }
import ./filling
import ./money { Amount, Dollars, Percent, Php, Rate, Usd }
import ./pesos
import ./portions { Portion }
import ./wages { Contract, Stretch }

// ## What goes in

// The pay desk enters the first two. The service adds a correction when confirmed dates change in a
// closed month, and carries over what a month's wages couldn't cover.
pub type AdjustmentKind = extra_pay | deduction | correction | carried_over
pub AdjustmentKind is Json
pub AdjustmentKind is Row

// A negative amount is taken from the wages. An adjustment that names a closed month as `for_month`
// is backdated, and counts as that month's money. Extra pay and deductions may be backdated, and
// every correction is, unless an older build stored it.
pub data Adjustment {
  id: Int,
  kind: AdjustmentKind,
  amount: Usd,
  note: Text,
  for_month: YearMonth? = none,
}

pub Adjustment is Json
pub Adjustment is Row

pub data Recipient { id: Int, name: Text, bank_account: Text }
pub Recipient is Json

pub type Share = fixed(Amount) | percent(Percent)

pub data Allotment {
  id: Int,
  recipient: Recipient,
  priority: Priority,
  share: Share,
  first_month: YearMonth,
  last_month: YearMonth?,
}

pub fn Allotment.is_in_force(self, month: YearMonth) -> Bool {
  claim result
    == (0 <= @first_month.months_until(month) <= @first_month.months_until(@last_month else month))

  @first_month <= month and not (@last_month is some(last) and last < month)
}

// All that one seafarer's month depends on. The allotments are those in force in it or in a month
// whose wages it increases. `earlier` has the stored payslip of each such month, and any with an
// adjustment backdated to one. Both are oldest first.
pub data Facts {
  seafarer_id: Int,
  contracts: List<Contract> = [],
  adjustments: List<Adjustment> = [],
  allotments: List<Allotment> = [],
  earlier: List<Payslip> = [],
}

// ## What comes out

// Only a line of back pay has `for_month`.
pub data Line {
  allotment_id: Int,
  recipient_id: Int,
  priority: Priority,
  asked: Usd,
  paid: Usd,
  for_month: YearMonth? = none,
}

pub Line is Json

pub data Transfer { recipient: Recipient, usd: Usd, php: Php }
pub Transfer is Json

// `owed` is what the wages couldn't cover. `restored` is what this payslip gives back of wages
// that earlier ones took. Amounts are in dollars, unless they're named php.
pub type Payslip {
  pub readonly seafarer_id: Int,
  pub readonly month: YearMonth,
  pub readonly service: List<Stretch>,
  pub readonly earned: Usd,
  pub readonly adjustments: List<Adjustment>,
  pub readonly restored: List<Portion> = [],
  pub readonly net: Usd,
  pub readonly owed: Usd,
  pub readonly allotments: List<Line>,
  pub readonly remainder: Usd,
  pub readonly php_per_usd: Rate,
  pub readonly transfers: List<Transfer>,
  pub readonly family_php: Php,
}
  claim @allotments.sum(line => line.paid.units) + @remainder.units == @net.units
  claim @transfers.sum(transfer => transfer.usd.units) + @remainder.units == @net.units
  claim @transfers.sum(transfer => transfer.php.units) == @family_php.units
  claim @remainder >= 0

pub Payslip is Json {
  is_saved = true
  omits_defaults = true
}

// ## The calculation

pub fn work_out(facts: Facts, paying: YearMonth, rate: Rate) -> Payslip {
  // The tables' key and constraint make these true, and the limit on each share needs them.
  require every i in 1..facts.allotments.size {
    facts.allotments[i - 1].id < facts.allotments[i].id
  }

  require portions.name_earlier_months(facts.adjustments, paying)

  // What's still to be given back depends on the order of the earlier payslips.
  require every i in 1..facts.earlier.size { facts.earlier[i - 1].month < facts.earlier[i].month }

  claim result.seafarer_id == facts.seafarer_id and result.month == paying
  claim result.service == wages.stretches(facts.contracts, paying)
  claim result.earned == wages.earned(facts.contracts, paying)
  claim result.adjustments == facts.adjustments
  claim result.restored == portions.restored_pay(facts.adjustments, facts.earlier)
  claim result.net.units - result.owed.units
    == result.earned.units + facts.adjustments.sum(adjustment => adjustment.amount.units)
  claim result.net >= 0 and result.owed >= 0 and (result.net == 0 or result.owed == 0)
  claim result.allotments == filling.fill_every_month(facts, paying, result.net, result.restored)
  claim result.transfers == pesos.to_transfers(facts.allotments, result.allotments, rate)
  claim result.php_per_usd == rate

  // With what earlier payslips paid, no allotment gets more than its share of all that a month has
  // divided. That total is no more than what's divisible, so restored pay doesn't raise it.
  claim every month: YearMonth {
    divided = portions.split(result.net, paying, facts.adjustments, result.restored)
    total = portions.cents_for(portions.of_payslips(facts.earlier), month)
      + portions.cents_for(divided, month)
    most =
      facts.earlier.sum(slip => portions.divisible(slip, month)) + portions.divisible(result, month)
    filling.keeps_shares(result.allotments, facts, paying, month, total) and total <= most
  }

  // Restored pay is never divided, as a closed month's money or as the paying month's.
  claim every month: YearMonth {
    filling.paid_for_month(result.allotments, paying, month) <= portions.divisible(result, month)
  }

  claim every month: YearMonth {
    portions.divisible(result, month)
      <= max(
        portions.backdated_to(facts.adjustments, month)
          - portions.outstanding(facts.earlier, month),
        0,
      )
        + if month == paying {
          result.earned.units + portions.added_to_paying_month(facts.adjustments)
        } else {
          0
        }
  }

  // Nobody is overpaid or charged, or paid out of a month while someone ahead of them is short.
  claim every line in result.allotments { 0 <= line.paid <= line.asked }
  claim filling.keeps_priorities(result.allotments)

  // No instruction that's in force in the paying month is passed over.
  claim every allotment in facts.allotments {
    if allotment.is_in_force(paying) {
      filling.has_line_for_paying_month(result.allotments, allotment)
    }
  }

  prove filling.has_distinct_ids(facts.allotments)
  earned = wages.earned(facts.contracts, paying)
  balance = earned + facts.adjustments.sum(adjustment => adjustment.amount)
  net: Dollars = max(balance, 0)
  restored = portions.restored_pay(facts.adjustments, facts.earlier)
  lines = filling.fill_every_month(facts, paying, net, restored)
  transfers = pesos.to_transfers(facts.allotments, lines, rate)
  Payslip {
    seafarer_id: facts.seafarer_id,
    month: paying,
    service: wages.stretches(facts.contracts, paying),
    earned,
    adjustments: facts.adjustments,
    restored,
    net,
    owed: net - balance,
    remainder: net - lines.sum(line => line.paid),
    allotments: lines,
    php_per_usd: rate,
    family_php: transfers.sum(transfer => transfer.php),
    transfers,
  }
}
