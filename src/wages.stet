// What a seafarer earns for the days that their captains have confirmed.
import json { Json }
import time { Date, YearMonth }
import ./money { Amount, Dollars, Usd, is_nearest }

pub data Terms { rank: Text, monthly_wage: Amount }

// It has no effect until the captain confirms the day that it starts.
pub data Promotion { terms: Terms, starts_on: Date? = none }

// One seafarer's service on one ship. The days of joining and of departure are both paid.
pub data Contract {
  id: Int,
  terms: Terms,
  joined_on: Date? = none,
  left_on: Date? = none,
  promotions: List<Promotion> = [],
}

pub fn Contract.is_aboard(self, day: Date) -> Bool {
  // Those are the days that a calendar counts from the joining through the departure, if any.
  claim result == match @joined_on {
    some(joined) => joined.through(@left_on else max(joined, day)).has(day)
    none => false
  }

  @joined_on is some(joined) and joined <= day and not (@left_on is some(left) and left < day)
}

fn Promotion.has_started(self, day: Date) -> Bool { @starts_on is some(start) and start <= day }

// Returns the terms of the latest promotion that has started, or else the contract's own.
fn Contract.terms_on(self, day: Date) -> Terms {
  claim if not @promotions.any(promotion => promotion.starts_on is some(start) and start <= day) {
    result == @terms
  } else {
    any latest in @promotions {
      result == latest.terms
        and latest.starts_on is some(since)
        and since <= day
        and every other in @promotions {
          not (other.starts_on is some(start) and since < start <= day)
        }
    }
  }

  latest = @promotions
      .filter(promotion => promotion.has_started(day))
      .max_by(promotion => promotion.starts_on else panic("it has started"))
    else return @terms
  latest.terms
}

data Posting { contract_id: Int, terms: Terms }

// A day has one posting at most, so it can't be paid twice.
fn posting_on(contracts: [Contract], day: Date) -> Posting? {
  claim (result is not none) == contracts.any(contract => contract.is_aboard(day))
  claim if result is some(posting) {
    any contract in contracts {
      contract.is_aboard(day) and posting.terms == contract.terms_on(day)
    }
  }

  contract = try contracts.first_where(contract => contract.is_aboard(day))
  Posting { contract_id: contract.id, terms: contract.terms_on(day) }
}

// In cents, and 0 for a day ashore.
fn monthly_wage_on(contracts: [Contract], day: Date) -> Int {
  claim if contracts.all(contract => not contract.is_aboard(day)) {
    result == 0
  } else {
    any contract in contracts {
      contract.is_aboard(day) and result == contract.terms_on(day).monthly_wage.units
    }
  }

  posting = posting_on(contracts, day) else return 0
  posting.terms.monthly_wage.units
}

fn days_of(month: YearMonth) -> List<Date> {
  claim result.size == time.days_in_month(month.year, month.month)
  claim every i in 0..result.size {
    result[i].year == month.year and result[i].month == month.month and result[i].day == i + 1
  }

  // So each day is in one month's wages, and in no other's.
  claim every day: Date { result.has(day) == (day.year_month() == month) }

  month.first_day().through(month.last_day())
}

// Each day earns its share of the calendar month, and only the total is rounded.
pub fn earned(contracts: [Contract], month: YearMonth) -> Dollars {
  spec days = days_of(month)
  claim is_nearest(result.units, days.sum(day => monthly_wage_on(contracts, day)), days.size)
  claim if every contract in contracts {
    not (contract.joined_on is some(joined) and joined.year_month() <= month)
  } {
    result == 0
  }

  wages = days_of(month).map(day => monthly_wage_on(contracts, day))
  Usd.units(wages.sum()).div(wages.size, :half_up)
}

// It's negative if the month earns less than it did.
pub data Difference { month: YearMonth, amount: Usd }

// The cents by which these differences alter one month.
pub spec fn change_to(differences: [Difference], month: YearMonth) -> Int {
  differences.sum(difference => if difference.month == month { difference.amount.units } else { 0 })
}

// Returns each month, up to and including `last`, whose wages a change of service alters.
pub fn differences(before: [Contract], after: [Contract], last: YearMonth) -> List<Difference> {
  claim every difference in result { difference.month <= last and difference.amount != 0 }

  // What a month has been paid, with its correction, is what the new service earns in it.
  claim every month: YearMonth {
    if month <= last {
      earned(before, month).units + change_to(result, month) == earned(after, month).units
    }
  }

  first = (before + after).filter_map(contract => contract.joined_on).min() else return []
  months = months_through(first.year_month(), last)
  var found = List<Difference>()
  for at, month in months {
    invariant every difference in found { difference.month <= last and difference.amount != 0 }
    invariant every each: YearMonth {
      if months[..at].has(each) {
        earned(before, each).units + change_to(found, each) == earned(after, each).units
      } else {
        change_to(found, each) == 0
      }
    }

    prove not months[..at].has(month)
    amount = earned(after, month) - earned(before, month)
    if amount != 0 { found.push(Difference { month, amount }) }
  }

  found
}

fn months_through(first: YearMonth, last: YearMonth) -> List<YearMonth> {
  claim result.size == max(first.months_until(last) + 1, 0)
  claim every i in 0..result.size { first.months_until(result[i]) == i }
  claim every month: YearMonth { result.has(month) == (first <= month <= last) }

  months = first.through(last)
  prove every month: YearMonth {
    if first <= month <= last { months[first.months_until(month)] == month }
  }

  months
}

// Consecutive days of a month on the same terms, as a payslip shows them.
pub data Stretch { contract_id: Int, rank: Text, monthly_wage: Amount, first_day: Date, days: Int }
pub Stretch is Json

pub fn stretches(contracts: [Contract], month: YearMonth) -> List<Stretch> {
  // The days and wages that a payslip shows are those that it pays.
  claim result.sum(stretch => stretch.days * stretch.monthly_wage.units)
    == days_of(month).sum(day => monthly_wage_on(contracts, day))
  claim every stretch in result {
    posting_on(contracts, stretch.first_day) is some(posting)
      and stretch.rank == posting.terms.rank
      and stretch.monthly_wage == posting.terms.monthly_wage
  }

  var found = List<Stretch>()
  calendar = days_of(month)
  runs = calendar.chunks_by(day => posting_on(contracts, day))
  prove runs.flat_map(run => run) == calendar
  for at, days in runs {
    invariant found.sum(stretch => stretch.days * stretch.monthly_wage.units)
      == runs[..at].flat_map(run => run).sum(day => monthly_wage_on(contracts, day))

    prove every day in days { posting_on(contracts, day) == posting_on(contracts, days[0]) }
    prove every day in days {
      monthly_wage_on(contracts, day) == monthly_wage_on(contracts, days[0])
    }

    prove days.sum(day => monthly_wage_on(contracts, day))
      == days.size * monthly_wage_on(contracts, days[0])
    posting = posting_on(contracts, days[0]) else continue
    found.push(Stretch {
      contract_id: posting.contract_id,
      rank: posting.terms.rank,
      monthly_wage: posting.terms.monthly_wage,
      first_day: days[0],
      days: days.size,
    })
  }

  found
}
