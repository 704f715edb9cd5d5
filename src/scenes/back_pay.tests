// Dates that are confirmed or changed after a close, and the back pay that they bring.
import tasks
import ../main
import ./helpers { Agency, confirm, payslips, with_agency }

with main

// A dollar is 56 pesos in September 2026, 58 in October and 60 in November.
fn with_autumn_rates(scene: fn(Agency)) {
  with_agency(agency => {
    _ = agency.set_rate("2026-09-30", 56)
    _ = agency.set_rate("2026-10-31", 58)
    _ = agency.set_rate("2026-11-30", 60)
    scene(agency)
  })
}

// ## Corrections

test "a joining and a promotion that are confirmed after the close bring back pay, once" {
  with_agency(agency => {
    ana = agency.ana
    id = agency.offer(ana, 3100).int_at("id")
    promotion = "promotions/{agency.offer_promotion(id, 6200)}/start"
    expect agency.close_at("2027-01", 50).status() == 201

    _ = tasks.map_index(2, _ => confirm(agency.captain, id, "joining", "2026-12-31"))
    _ = confirm(agency.captain, id, promotion, "2027-01-30")
    expect payslips(ana.client, "2027-01").int_at("items.size") == 0
    expect agency.close_at("2027-02", 50).status() == 201
    expect ana.pay("2027-02", ["earned", "net"]) == "6200.00 9600.00"
    for i, correction in [`"2026-12" 100.00`, `"2027-01" 3100.00`, `"2027-01" 200.00`] {
      expect ana.pay("2027-02", ["adjustments.{i}.for_month", "adjustments.{i}.amount"])
        == correction
    }

    listed = ana.client.get("/adjustments")
    expect listed.int_at("items.size") == 3 and listed.text_at("items.0.for_month") == "2026-12"
  })
}

test "a late departure or a removed contract takes back what was overpaid" {
  with_agency(agency => {
    ana = agency.ana
    id = agency.board(ana, 3100, "2027-01-01")
    expect agency.close_at("2027-01", 50).status() == 201
    _ = agency.set_rate("2027-02-01", 50)

    _ = confirm(agency.captain, id, "departure", "2027-01-28")
    expect ana.pay("2027-02", ["net", "owed"]) == "0.00 300.00"

    // The wage was wrong too, so the contract is entered again.
    expect agency.desk.delete("/contracts/{id}").status() == 204
    expect ana.pay("2027-02", ["net", "owed"]) == "0.00 3100.00"
    _ = confirm(agency.captain, agency.board(ana, 6200, "2027-01-01"), "departure", "2027-01-28")
    expect ana.pay("2027-02", ["net", "owed"]) == "2500.00 0.00"
    expect ana.pay("2027-01", ["net"]) == "3100.00"
  })
}

test "a joining that races a close is paid in that month or the next, and not in both" {
  with_agency(agency => {
    id = agency.offer(agency.ana, 3100).int_at("id")
    _ = agency.adjust(agency.ana, "2027-01", "extra_pay", 1)
    for day in ["2027-01-31", "2027-02-28"] { _ = agency.set_rate(day, 50) }

    first = each(0..2)
    _ = tasks.map_index(2, i => {
      if i == first {
        agency.close("2027-01")
      } else {
        confirm(agency.captain, id, "joining", "2027-01-31")
      }
    })

    nets = ["2027-01", "2027-02"].map(month => agency.ana.pay(month, ["net"]))
    expect nets == ["101.00", "3100.00"] or nets == ["1.00", "3200.00"]
  })
}

// ## Dividing back pay

test "a new instruction gets none of a closed month's back pay" {
  with_autumn_rates(agency => {
    ana = agency.ana
    to_luz = ana.allot(ana.add_recipient("Luz"), `"percent":80`, 1, "2026-09").int_at("id")
    expect agency.close("2026-09").status() == 201
    _ = agency.board(ana, 1500, "2026-09-01")
    _ = ana.end(to_luz, "2026-09")
    _ = ana.allot(ana.add_recipient("Ben"), `"percent":80`, 1, "2026-10")

    estimate = payslips(ana.client, "2026-10").json_at("items")
    expect agency.close("2026-10").status() == 201
    expect ana.lines("2026-10") == "Luz 1200.00 for 2026-09, Ben 1200.00"
    expect ana.transfers("2026-10") == "Luz 1200.00 69600.00, Ben 1200.00 69600.00"
    expect ana.pay("2026-10", ["net", "remainder"]) == "3000.00 600.00"
    expect payslips(ana.client, "2026-10").json_at("items") == estimate
    expect payslips(ana.client, "2026-09").int_at("items.size") == 0
  })
}

test "a fixed allotment is paid for the late month too, in one transfer" {
  with_autumn_rates(agency => {
    ana = agency.ana
    _ = ana.allot(ana.add_recipient("Luz"), `"amount":1000`, 1, "2026-09")
    expect agency.close("2026-09").status() == 201
    _ = agency.board(ana, 1500, "2026-09-01")

    expect agency.close("2026-10").json_at("remainder") == "1000.00"
    expect ana.lines("2026-10") == "Luz 1000.00 for 2026-09, Luz 1000.00"
    expect ana.transfers("2026-10") == "Luz 2000.00 116000.00"
  })
}

test "back pay goes on filling its month's priorities from where earlier payslips stopped" {
  with_autumn_rates(agency => {
    ana = agency.ana
    ana.allot_once("Luz", `"amount":600`, 1, "2026-09")
    ana.allot_once("Ben", `"amount":300`, 2, "2026-09")
    ana.allot_once("Cora", `"amount":100`, 2, "2026-09")
    id = agency.board(ana, 1500, "2026-09-21")
    expect agency.close("2026-09").status() == 201
    expect ana.transfers("2026-09") == "Luz 500.00 28000.00"

    _ = confirm(agency.desk, id, "joining", "2026-09-15")
    expect agency.close("2026-10").status() == 201
    expect ana.pay("2026-10", ["net", "remainder"]) == "1800.00 1500.00"
    expect ana.lines("2026-10")
      == "Luz 100.00 for 2026-09, Ben 150.00 for 2026-09, Cora 50.00 for 2026-09"
    before = ["2026-09", "2026-10"].map(month => payslips(ana.client, month).body)

    _ = confirm(agency.desk, id, "joining", "2026-09-01")
    estimate = payslips(ana.client, "2026-11").json_at("items")
    expect agency.close("2026-11").status() == 201
    expect ana.pay("2026-11", ["net", "remainder"]) == "2200.00 2000.00"
    expect ana.transfers("2026-11") == "Ben 150.00 9000.00, Cora 50.00 3000.00"
    expect payslips(ana.client, "2026-11").json_at("items") == estimate
    expect ["2026-09", "2026-10"].map(month => payslips(ana.client, month).body) == before
  })
}

test "a deduction takes the paying month's own wages before any back pay" {
  with_autumn_rates(agency => {
    ana = agency.ana
    ana.allot_to_luz_then_ben()
    expect agency.close("2026-09").status() == 201
    _ = agency.board(ana, 1500, "2026-09-01")
    _ = agency.adjust(ana, "2026-10", "deduction", 1800)

    expect agency.close("2026-10").status() == 201
    expect ana.pay("2026-10", ["net", "remainder"]) == "1200.00 240.00"
    expect ana.lines("2026-10") == "Luz 960.00 for 2026-09, Ben 0.00"
  })
}

test "one month's corrections are added together" {
  with_autumn_rates(agency => {
    ana = agency.ana
    ana.allot_to_luz_then_ben()
    id = agency.board(ana, 1500, "2026-09-01")
    expect agency.close("2026-09").status() == 201
    expect ana.lines("2026-09") == "Luz 1200.00"
    _ = agency.desk.delete("/contracts/{id}")
    _ = agency.board(ana, 1600, "2026-09-01")

    expect agency.close("2026-10").status() == 201
    expect ana.pay("2026-10", ["net", "remainder"]) == "1700.00 340.00"
    expect ana.lines("2026-10") == "Luz 80.00 for 2026-09, Ben 1280.00"
  })
}

test "back pay is set aside oldest month first, as far as the net wages go" {
  with_autumn_rates(agency => {
    ana = agency.ana
    ana.allot_once("Luz", `"percent":80`, 1, "2026-09")
    ana.allot_once("Ben", `"percent":50`, 1, "2026-10")
    _ = ana.allot(ana.add_recipient("Cora"), `"percent":100`, 1, "2026-11")
    for month in ["2026-09", "2026-10"] { expect agency.close(month).status() == 201 }
    id = agency.offer(ana, 1500).int_at("id")
    _ = agency.captain.put("/contracts/{id}/joining", `{"on":"2026-09-01","left_on":"2026-10-31"}`)
    _ = agency.adjust(ana, "2026-11", "deduction", 500)

    expect agency.close("2026-11").status() == 201
    expect ana.pay("2026-11", ["net", "remainder"]) == "2500.00 800.00"
    expect ana.lines("2026-11") == "Luz 1200.00 for 2026-09, Ben 500.00 for 2026-10, Cora 0.00"
    expect ana.transfers("2026-11") == "Luz 1200.00 72000.00, Ben 500.00 30000.00"
  })
}

test "a month that was overpaid leaves a debt, and no relative pays anything back" {
  with_autumn_rates(agency => {
    ana = agency.ana
    ana.allot_to_luz_then_ben()
    id = agency.board(ana, 1500, "2026-09-01")
    expect agency.close("2026-09").status() == 201
    _ = confirm(agency.desk, id, "joining", "2026-09-11")

    expect agency.close("2026-10").status() == 201
    expect ana.pay("2026-10", ["net", "remainder"]) == "1000.00 200.00"
    expect ana.lines("2026-10") == "Ben 800.00"
  })
}

test "a month's total leaves out what its payslip set aside for another month" {
  with_autumn_rates(agency => {
    ana = agency.ana
    ana.allot_to_luz_then_ben()
    expect agency.close("2026-09").status() == 201
    id = agency.board(ana, 1500, "2026-09-01")
    expect agency.close("2026-10").status() == 201
    promotion = "promotions/{agency.offer_promotion(id, 1600)}/start"
    _ = confirm(agency.captain, id, promotion, "2026-10-01")

    expect ana.lines("2026-11") == "Ben 80.00 for 2026-10, Ben 1280.00"
  })
}
