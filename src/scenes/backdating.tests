// Extra pay and deductions that name a closed month.
import ../main
import ../money { Usd }
import ./helpers { Agency, Person, for_september, payslips, with_agency }

with main

// Enters one of Ana's in `month`, and returns its id.
fn Agency.adjust_september(self, month: Str, kind: Str, amount: Usd) -> Int {
  reply = @adjust(@ana, month, kind, amount, "2026-09")
  expect reply.status() == 201
  reply.int_at("id")
}

test "late overtime follows the instructions of the month that it names" {
  with_agency(agency => {
    (ana, _) = (agency.ana, agency.pay_september())
    _ = agency.adjust_september("2026-10", "extra_pay", 500)
    expect ana.client.get("/adjustments").text_at("items.0.for_month") == "2026-09"

    estimate = payslips(ana.client, "2026-10").json_at("items")
    expect agency.close("2026-10").status() == 201
    expect payslips(ana.client, "2026-10").json_at("items") == estimate
    expect ana.pay("2026-10", ["net", "remainder"]) == "2000.00 400.00"
    expect ana.pay("2026-10", ["adjustments.0.kind", "adjustments.0.for_month"])
      == `"extra_pay" "2026-09"`
    expect ana.lines("2026-10") == "Luz 400.00 for 2026-09, Ben 1200.00"
    expect ana.transfers("2026-10") == "Luz 400.00 22400.00, Ben 1200.00 67200.00"

    _ = agency.adjust_september("2026-11", "extra_pay", 100)
    expect agency.close("2026-11").json_at("remainder") == "320.00"
    expect ana.lines("2026-11") == "Luz 80.00 for 2026-09, Ben 1200.00"
  })
}

test "extra pay that names no month is the paying month's" {
  with_agency(agency => {
    _ = agency.pay_september()
    rest = `"seafarer_id":4,"month":"2026-10","kind":"extra_pay","amount":500,"note":"Overtime"`
    body = "\{{each("", `"for_month":null,`)}{rest}}"
    expect agency.desk.post("/adjustments", body).status() == 201
    expect not agency.desk.get("/adjustments").contains("for_month")
    expect agency.close("2026-10").status() == 201
    expect agency.ana.lines("2026-10") == "Ben 1600.00"
  })
}

test "changing a date doesn't take back late overtime" {
  with_agency(agency => {
    (ana, id) = (agency.ana, agency.pay_september())
    _ = agency.adjust_september("2026-10", "extra_pay", 500)
    expect agency.close("2026-10").status() == 201

    agency.move_joining(id, "2026-09-21")
    expect agency.close("2026-11").status() == 201
    expect ana.pay("2026-11", ["adjustments.0.amount", "net", "remainder"])
      == "-1000.00 500.00 100.00"
    expect ana.lines("2026-11") == "Ben 400.00"
  })
}

test "for_month has to be a closed month, which is checked last" {
  with_agency(agency => {
    (ana, kind) = (agency.ana, each("extra_pay", "deduction"))
    expect agency.adjust(ana, "2026-10", kind, 5, "2026-08").text_at("code") == "not_closed"

    _ = agency.pay_september()
    for open in ["2026-10", "2026-11", "2999-12"] {
      reply = agency.adjust(ana, "2026-11", kind, 5, open)
      expect (reply.status(), reply.text_at("code")) == (409, "not_closed")
      expect agency.adjust(ana, "2026-09", kind, 5, open).text_at("code") == "month_closed"
      expect agency.adjust(Person { ..ana, id: 99 }, "2026-11", kind, 5, open).text_at("field")
        == "seafarer_id"
    }

    for invalid in ["2026-13", "1999-12", ""] {
      reply = agency.adjust(ana, "2026-11", kind, 5, invalid)
      expect (reply.status(), reply.text_at("field")) == (400, "for_month")
    }

    expect agency.desk.get("/adjustments").int_at("items.size") == 0
  })
}

test "late overtime can be removed until it's paid, and is the seafarer's if its month had no allotment" {
  with_agency(agency => {
    (ana, _) = (agency.ana, agency.pay_september())
    removed = agency.adjust_september("2026-10", "extra_pay", 500)
    expect agency.desk.delete("/adjustments/{removed}").status() == 204

    kept = agency.adjust(ana, "2026-10", "extra_pay", 100, "2026-08").int_at("id")
    expect agency.close("2026-10").status() == 201
    expect ana.pay("2026-10", ["net", "remainder"]) == "1600.00 400.00"
    expect ana.lines("2026-10") == "Ben 1200.00"
    expect agency.desk.delete("/adjustments/{kept}").text_at("code") == "month_closed"
  })
}

test "a deduction that offsets a correction moves no money between relatives" {
  with_agency(agency => {
    (deducted, net_and_remainder, lines) = each(
      (Usd(1000), "1500.00 300.00", "Ben 1200.00"),
      (Usd(400), "2100.00 420.00", "Luz 480.00 for 2026-09, Ben 1200.00"),
    )
    agency.move_joining(agency.pay_september("2026-09-21"), "2026-09-01")
    _ = agency.adjust_september("2026-10", "deduction", deducted)
    expect agency.close("2026-10").status() == 201
    expect agency.ana.pay("2026-10", ["net", "remainder"]) == net_and_remainder
    expect agency.ana.lines("2026-10") == lines
  })
}

test "the advice to offset a correction says to name its month" {
  with_agency(agency => {
    agency.move_joining(agency.pay_september("2026-09-21"), "2026-09-01")
    reply = agency.desk.delete("/adjustments/1")
    expect reply.text_at("code") == "automatic" and reply.text_at("error").contains("for_month")
  })
}

test "extra pay that offsets an earlier deduction for its month is restored pay" {
  with_agency(agency => {
    (ana, _) = (agency.ana, agency.pay_september())
    _ = agency.adjust_september("2026-10", "deduction", 300)
    expect agency.close("2026-10").status() == 201
    expect ana.pay("2026-10", ["net", "remainder"]) == "1200.00 240.00"
    expect ana.lines("2026-10") == "Ben 960.00"

    _ = agency.adjust_september("2026-11", "extra_pay", 500)
    expect agency.close("2026-11").status() == 201
    expect ana.pay("2026-11", ["net", "remainder"]) == "2000.00 640.00"
    expect ana.restored("2026-11") == for_september(300)
    expect ana.lines("2026-11") == "Luz 160.00 for 2026-09, Ben 1200.00"
  })
}

test "extra pay that offsets a correction on the same payslip restores nothing" {
  with_agency(agency => {
    ana = agency.ana
    agency.move_joining(agency.pay_september(), "2026-09-21")
    _ = agency.adjust_september("2026-10", "extra_pay", 1000)
    expect agency.close("2026-10").status() == 201
    expect ana.pay("2026-10", ["net", "remainder"]) == "1500.00 300.00"
    expect ana.restored("2026-10") is none
    expect ana.lines("2026-10") == "Ben 1200.00"
  })
}

test "a deduction of more than its month earned is restored in full" {
  with_agency(agency => {
    (ana, _) = (agency.ana, agency.pay_september())
    _ = agency.adjust_september("2026-10", "deduction", 2000)
    expect agency.close("2026-10").status() == 201
    expect ana.pay("2026-10", ["net", "owed"]) == "0.00 500.00"

    _ = agency.adjust_september("2026-11", "extra_pay", 2100)
    expect agency.close("2026-11").status() == 201
    expect ana.pay("2026-11", ["net", "remainder"]) == "3100.00 1820.00"
    expect ana.restored("2026-11") == for_september(2000)
    expect ana.lines("2026-11") == "Luz 80.00 for 2026-09, Ben 1200.00"
  })
}

test "an estimate restores nothing that an earlier open month has yet to take back" {
  with_agency(agency => {
    (ana, _) = (agency.ana, agency.pay_september())
    _ = agency.adjust_september("2026-10", "deduction", 300)
    _ = agency.adjust_september("2026-11", "extra_pay", 500)
    expect ana.pay("2026-11", ["net", "remainder"]) == "2000.00 400.00"
    expect ana.restored("2026-11") is none
    expect ana.lines("2026-11") == "Luz 400.00 for 2026-09, Ben 1200.00"

    for closing in ["2026-10", "2026-11"] {
      expect agency.close(closing).status() == 201
      expect ana.pay("2026-11", ["net", "remainder"]) == "2000.00 640.00"
      expect ana.restored("2026-11") == for_september(300)
      expect ana.lines("2026-11") == "Luz 160.00 for 2026-09, Ben 1200.00"
    }
  })
}
