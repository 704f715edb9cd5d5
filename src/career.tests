import time { Date }
import ./money { Amount }

fn voyage(wage: Amount, joined: Str, left: Str) -> contracts.Contract {
  contracts.Contract {
    id: 1,
    seafarer_id: 1,
    ship_id: 1,
    rank: "Oiler",
    monthly_wage: wage,
    signed_on: Date.parse(joined) else panic("that's a date"),
    joined_on: Date.parse(joined),
    left_on: Date.parse(left),
  }
}

test "a late voyage that's then cut short is paid once, through a debt that's carried twice" {
  var career = Career.new(YearMonth { year: 2027, month: 1 })
  career.close([], 50)

  late = voyage(3100, "2026-12-22", "2027-01-31")
  career.revise(late, [late.service()])
  career.close([], 50)

  shorter = voyage(3100, "2026-12-22", "2027-01-21")
  career.revise(shorter, [shorter.service()])
  for extra_pay in [300, 300, 500] {
    career.adjust(Usd(extra_pay))
    career.close([], 50)
  }

  expect career.slips.map(slip => (slip.net, slip.owed))
    == [(0, 0), (4100, 0), (0, 700), (0, 400), (100, 0)]
}

test "late overtime outlasts the removal of its month's voyage" {
  january = YearMonth { year: 2027, month: 1 }
  var career = Career.new(january)
  only = voyage(3100, "2027-01-01", "2027-01-31")
  career.revise(only, [only.service()])
  career.close([], 50)

  career.adjust(500, january)
  career.close([], 50)

  career.revise(only, [])
  career.close([], 50)
  expect career.slips.map(slip => (slip.net, slip.owed)) == [(3100, 0), (500, 0), (0, 3100)]
}
