fn day(text: Str) -> Date { Date.parse(text) else panic("that's a date") }

fn month(text: Str) -> YearMonth { YearMonth.parse(text) else panic("that's a month") }

fn aboard(wage: Amount, joined: Str, left: Str? = none) -> Contract {
  Contract {
    id: 1,
    terms: Terms { rank: "Oiler", monthly_wage: wage },
    joined_on: day(joined),
    left_on: left.map(text => day(text)),
  }
}

fn promotion(rank: Str, wage: Amount, starts_on: Date?) -> Promotion {
  Promotion { terms: Terms { rank, monthly_wage: wage }, starts_on }
}

test "a whole month pays the monthly wage, however long it is" (wage: Amount) {
  whole = month(each("2027-01", "2027-02", "2027-04", "2028-02"))
  expect earned([aboard(wage, "2027-01-01")], whole) == wage
}

test "the days of joining and departure are both paid, and no others" {
  contracts = [aboard(3100, "2026-12-22", "2027-02-07")]
  expect earned(contracts, month("2026-11")) == 0
  expect earned(contracts, month("2026-12")) == 1000
  expect earned(contracts, month("2027-02")) == 775
  expect earned(contracts, month("2027-03")) == 0
  expect earned([aboard(2900, "2028-02-29", "2028-02-29")], month("2028-02")) == 100
}

fn changed(before: [Contract], after: [Contract], last: Str) -> List<Text> {
  differences(before, after, month(last)).map(found => "{found.month} {found.amount}")
}

test "a change of service has a difference for each month that it alters, even if they cancel" {
  voyage = [aboard(3100, "2026-12-22", "2027-02-07")]
  expect changed([], voyage, "2027-01") == ["2026-12 1000.00", "2027-01 3100.00"]
  expect changed([], voyage, "2026-11").is_empty()
  expect changed(voyage, [], "2026-12") == ["2026-12 -1000.00"]
  expect changed(voyage, [aboard(3100, "2026-12-23")], "2027-01") == ["2026-12 -100.00"]
  expect changed(voyage, [aboard(3100, "2026-12-21", "2027-01-30")], "2027-01")
    == ["2026-12 100.00", "2027-01 -100.00"]
}

test "nothing is earned until the joining is confirmed" {
  waiting = Contract { ..aboard(3100, "2027-01-01"), joined_on: none }
  expect earned([waiting], month("2027-01")) == 0
}

test "a promotion pays from its own day, in whatever order it was entered" {
  promotions = [
    promotion("Third Engineer", 9000, day("2027-04-21")),
    promotion("Chief Engineer", 20_000, none),
    promotion("Fitter", 6000, day("2027-04-11")),
  ]
  contracts = [Contract { ..aboard(3000, "2027-03-01"), promotions }]
  expect earned(contracts, month("2027-03")) == 3000
  expect earned(contracts, month("2027-04")) == 6000
  expect earned(contracts, month("2027-05")) == 9000

  shown = stretches(contracts, month("2027-04"))
  expect shown.map(stretch => "{stretch.rank} {stretch.first_day} {stretch.days}")
    == ["Oiler 2027-04-01 10", "Fitter 2027-04-11 10", "Third Engineer 2027-04-21 10"]
}

test "a month on two ships is rounded once" {
  contracts = [aboard(1000, "2027-04-01", "2027-04-10"), aboard(1000, "2027-04-21")]
  expect earned(contracts, month("2027-04")) == 666.67
  expect stretches(contracts, month("2027-04")).map(stretch => stretch.days) == [10, 10]
}
