import sim
import tasks
import time { Date }
import ./wages { Terms }

const april = YearMonth { year: 2027, month: 4 }

fn allot(recipient_id: Int, priority: Priority, share: Share) -> Allotment {
  recipient = Recipient { id: recipient_id, name: "Luz", bank_account: "1" }
  Allotment { id: 1, recipient, priority, share, first_month: april, last_month: none }
}

fn deduct(amount: Usd) -> Adjustment {
  Adjustment { id: 1, kind: :deduction, amount: -amount, note: "Cash advance" }
}

// April's payslip for someone who earns $1,500 a month. It numbers the allotments.
fn pay(joined: Int, adjustments: [Adjustment], allotments: [Allotment]) -> Payslip {
  contract = Contract {
    id: 1,
    terms: Terms { rank: "Oiler", monthly_wage: 1500 },
    joined_on: Date.of(2027, 4, joined),
  }

  numbered = List.filled_by(allotments.size, i => Allotment { ..allotments[i], id: i + 1 })
  facts = Facts { seafarer_id: 1, contracts: [contract], adjustments, allotments: numbered }
  work_out(facts, april, 56.5)
}

test "a percent is of the whole net wages, and the seafarer keeps the rest" {
  slip = pay(1, [deduct(100)], [allot(1, 1, :fixed(500)), allot(2, 2, :percent(50))])
  expect slip.earned == 1500 and slip.net == 1400 and slip.remainder == 200
  expect slip.transfers.map(transfer => transfer.php) == [28_250, 39_550]
  expect slip.family_php == 67_800
}

test "a fixed amount asks for its whole sum in a partial month" {
  slip = pay(21, [], [allot(1, 1, :fixed(600)), allot(2, 2, :percent(10))])
  expect slip.allotments.map(line => (line.asked, line.paid)) == [(600, 500), (50, 0)]
  expect slip.transfers.size == 1 and slip.remainder == 0
}

test "two allotments to one recipient are converted together" {
  slip = pay(1, [], [allot(1, 1, :fixed(0.01)), allot(1, 2, :fixed(0.01))])
  expect slip.transfers.map(transfer => (transfer.usd, transfer.php)) == [(0.02, 1.13)]
}

test "deductions beyond the wages are owed, and nobody is paid" {
  slip = pay(30, [deduct(80)], [allot(1, 1, :percent(100))])
  expect slip.net == 0 and slip.owed == 30 and slip.transfers.is_empty()
}

// A later payslip that has only corrections, each of them given as its month of 2027 and its
// amount.
fn pay_late(
  month: Int,
  corrections: [(Int, Usd)],
  allotments: [Allotment],
  earlier: [Payslip] = [],
) -> Payslip {
  adjustments = corrections.map(((closed, amount)) => Adjustment {
    id: 1,
    kind: :correction,
    amount,
    note: "Late",
    for_month: YearMonth { year: 2027, month: closed },
  })

  work_out(
    Facts { seafarer_id: 1, adjustments, allotments, earlier },
    YearMonth { year: 2027, month },
    56.5,
  )
}

test "a debt takes the newest back pay first, and a month that's left nothing has no lines" {
  slip = pay_late(9, [(7, 100), (6, 100), (4, -130), (5, 100)], [allot(1, 1, :percent(100))])
  expect slip.allotments.map(line => (line.for_month?.month else 9, line.paid))
    == [(5, 100), (6, 70), (9, 0)]
}

test "a percent of a month is rounded once, however many payslips pay it" {
  var slips = List<Payslip>()
  for month in 5..9 {
    slips.push(pay_late(month, [(4, 0.01)], [allot(1, 1, :percent(50))], slips))
  }

  expect slips.map(slip => slip.allotments[0].paid) == [0.01, 0, 0.01, 0]
}

test "back pay that a debt took isn't part of its month's total" {
  allotments = [allot(1, 1, :percent(50))]
  june = pay_late(6, [(4, 100), (5, -60)], allotments)
  expect june.allotments[0].paid == 20
  expect pay_late(7, [(4, 100)], allotments, [june]).allotments[0].asked == 50
}

test "each month gives back only its own debts, and they're listed oldest first" {
  allotments = [allot(1, 1, :percent(100))]
  july = pay_late(7, [(4, -30), (6, -500)], allotments)
  august = pay_late(8, [(6, 100), (5, 100), (4, 100)], allotments, [july])
  expect august.restored.map(portion => (portion.month.month, portion.amount))
    == [(4, 30), (6, 100)]
  expect august.allotments.map(line => (line.for_month?.month else 8, line.paid))
    == [(4, 70), (5, 100), (8, 0)]
  expect august.remainder == 130
}

test "restored pay is no part of its own month's total, or of the paying month's" {
  allotments = [allot(1, 1, :percent(50))]
  may = pay_late(5, [(4, -100)], allotments)
  june = pay_late(6, [(4, 100)], allotments, [may])
  july = pay_late(7, [(4, 10), (6, 10)], allotments, [may, june])
  expect july.allotments.map(line => line.asked) == [5, 5, 0]
}

test "earlier payslips that are out of order are refused" {
  (may, june) = (pay_late(5, [(4, 100)], []), pay_late(6, [(4, -100)], []))
  expect pay_late(7, [(4, 100)], [], [may, june]).restored.size == 1

  sim.allow_panics(1)
  expect tasks.isolated(() => pay_late(7, [(4, 100)], [], [june, may])) fails tasks.StopReport {
    ..,
  }
}

test "facts that could overpay a fixed allotment are refused" {
  fixed = allot(1, 1, :fixed(100))
  expect pay_late(5, [(4, 500)], [fixed]).allotments[0].paid == 100

  sim.allow_panics(2)
  expect tasks.isolated(() => pay_late(5, [(4, 500)], [fixed, fixed])) fails tasks.StopReport { .. }
  expect tasks.isolated(() => pay_late(5, [(5, 500)], [fixed])) fails tasks.StopReport { .. }
}

test "a stored payslip that doesn't add up can't be read" {
  text = json.encode(pay(1, [], [allot(1, 1, :fixed(500))]))
  expect json.try_decode<Payslip>(text) is not none
  expect json.try_decode<Payslip>(text.replace(`"remainder":1000.00`, `"remainder":999.99`)) is none
}
