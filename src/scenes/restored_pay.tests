// Wages that one payslip takes back, and a later one restores.
import ../main
import ../money { Usd }
import ./helpers { for_september, payslips, with_agency }

with main

test "wages that are taken back and then restored aren't sent home again" {
  with_agency(agency => {
    (ana, id) = (agency.ana, agency.pay_september())
    agency.move_joining(id, "2026-09-21")
    expect agency.close("2026-10").json_at("net") == "500.00"
    expect ana.lines("2026-10") == "Ben 400.00"
    expect ana.restored("2026-10") is none

    agency.move_joining(id, "2026-09-01")
    estimate = payslips(ana.client, "2026-11").json_at("items")
    expect agency.close("2026-11").status() == 201
    expect ana.lines("2026-11") == "Ben 1200.00"
    expect ana.pay("2026-11", ["net", "remainder"]) == "2500.00 1300.00"
    expect ana.transfers("2026-11") == "Ben 1200.00 67200.00"
    expect ana.restored("2026-11") == `[{"for_month":"2026-09","amount":1000.00}]`
    expect payslips(ana.client, "2026-11").json_at("items") == estimate
  })
}

test "restored pay pays off a debt that's still being carried" {
  with_agency(agency => {
    (ana, id) = (agency.ana, agency.pay_september())
    _ = agency.desk.delete("/contracts/{id}")
    expect agency.close("2026-10").status() == 201
    expect ana.pay("2026-10", ["net", "owed"]) == "0.00 1500.00"

    _ = agency.board(ana, 1600, "2026-09-01")
    expect agency.close("2026-11").status() == 201
    expect ana.pay("2026-11", ["net", "remainder"]) == "3300.00 660.00"
    expect ana.restored("2026-11") == for_september(1500)
    expect ana.lines("2026-11") == "Luz 80.00 for 2026-09, Ben 1280.00 for 2026-10, Ben 1280.00"
    expect ana.transfers("2026-11") == "Luz 80.00 4480.00, Ben 2560.00 143360.00"
  })
}

test "restored pay doesn't top up a fixed allotment" {
  with_agency(agency => {
    (ana, id) = (agency.ana, agency.pay_september(share: `"amount":2000`))
    expect ana.lines("2026-09") == "Luz 1500.00"
    agency.move_joining(id, "2026-09-21")
    expect agency.close("2026-10").status() == 201

    agency.move_joining(id, "2026-09-01")
    expect agency.close("2026-11").json_at("remainder") == "1300.00"
    expect ana.lines("2026-11") == "Ben 1200.00"
  })
}

test "restored pay pays off another month's negative total" {
  with_agency(agency => {
    (ana, id) = (agency.ana, agency.pay_september())
    agency.move_joining(id, "2026-09-21")
    expect agency.close("2026-10").status() == 201

    _ = agency.desk.delete("/contracts/{id}")
    _ = agency.board(ana, 1200, "2026-09-01")
    expect agency.close("2026-11").status() == 201
    expect ana.pay("2026-11", ["net", "remainder"]) == "1600.00 640.00"
    expect ana.restored("2026-11") == for_september(700)
    expect ana.lines("2026-11") == "Ben 960.00"
  })
}

test "a debt is given back in parts, and only what's beyond it is back pay" {
  with_agency(agency => {
    (ana, id) = (agency.ana, agency.pay_september("2026-09-11"))
    agency.move_joining(id, "2026-09-21")
    expect agency.close("2026-10").json_at("net") == "1000.00"

    agency.move_joining(id, "2026-09-16")
    expect agency.close("2026-11").status() == 201
    expect ana.pay("2026-11", ["net", "remainder"]) == "1750.00 550.00"
    expect ana.restored("2026-11") == for_september(250)
    expect ana.lines("2026-11") == "Ben 1200.00"

    agency.move_joining(id, "2026-09-01")
    expect agency.close("2026-12").status() == 201
    expect ana.pay("2026-12", ["net", "remainder"]) == "2250.00 650.00"
    expect ana.restored("2026-12") == for_september(250)
    expect ana.lines("2026-12") == "Luz 400.00 for 2026-09, Ben 1200.00"
  })
}

test "back pay that's taken back and then restored isn't sent home again" {
  with_agency(agency => {
    (ana, id) = (agency.ana, agency.pay_september("2026-09-21"))
    agency.move_joining(id, "2026-09-01")
    expect agency.close("2026-10").status() == 201
    expect ana.lines("2026-10") == "Luz 800.00 for 2026-09, Ben 1200.00"
    expect ana.restored("2026-10") is none
    agency.move_joining(id, "2026-09-21")
    expect agency.close("2026-11").json_at("net") == "500.00"

    agency.move_joining(id, "2026-09-01")
    expect agency.close("2026-12").status() == 201
    expect ana.pay("2026-12", ["net", "remainder"]) == "2500.00 1300.00"
    expect ana.restored("2026-12") == for_september(1000)
    expect ana.lines("2026-12") == "Ben 1200.00"
  })
}

const deduction_cases: List<(Usd, Text, Text)> = [
  (300, "2200.00 840.00", "Luz 400.00 for 2026-09, Ben 960.00"),
  (1700, "800.00 400.00", "Luz 400.00 for 2026-09, Ben 0.00"),
  (2200, "300.00 60.00", "Luz 240.00 for 2026-09, Ben 0.00"),
]

test "a deduction takes the month's own wages, then restored pay, and then back pay" {
  with_agency(agency => {
    (deducted, net_and_remainder, lines) = each(deduction_cases)
    (ana, id) = (agency.ana, agency.pay_september("2026-09-11"))
    agency.move_joining(id, "2026-09-21")
    expect agency.close("2026-10").status() == 201

    agency.move_joining(id, "2026-09-01")
    _ = agency.adjust(ana, "2026-11", "deduction", deducted)
    expect agency.close("2026-11").status() == 201
    expect ana.pay("2026-11", ["net", "remainder"]) == net_and_remainder
    expect ana.restored("2026-11") == for_september(500)
    expect ana.lines("2026-11") == lines
  })
}
