// Closing a month, which is then final.
import tasks
import server/scenarios { kill, start, wait }
import server/test_db
import ../main
import ./helpers { add_person, admin, confirm, payslips, with_agency }

with main

// Time passes quickest while the server is off.
fn skip(duration: Duration) {
  kill()
  wait(duration)
  start([])
}

test "closing stores the payslips that were shown, and their totals" {
  with_agency(agency => {
    (ana, ben) = (agency.ana, add_person("ben", "seafarer"))
    _ = agency.board(ana, 1000, "2027-01-01")
    _ = agency.board(ben, 3100, "2027-01-31")
    _ = ana.allot(ana.add_recipient("Luz"), `"percent":80`, 1, "2027-01")
    _ = agency.set_rate("2027-01-29", 56.5)
    estimate = payslips(agency.desk, "2027-01")
    expect estimate.json_at("is_final") == "false"

    for client in [ana.client, agency.captain, admin()] {
      expect client.post("/months/2027-01/close", "").status() == 403
      expect client.get("/months").status() == 403
    }

    _ = agency.set_rate("2027-01-01", 50)  // This is entered last, but dated earlier.
    totals = agency.close("2027-01")
    expect ["payslips", "net", "remainder", "family_usd", "family_php"].map(
      field => totals.json_at(field)
    ) == ["2", "1100.00", "300.00", "800.00", "45200.00"]
    expect agency.desk.get("/months").json_at("items.0.family_php") == "45200.00"

    kill()
    start([])
    final = payslips(agency.desk, "2027-01")
    expect final.json_at("is_final") == "true"
      and final.json_at("items") == estimate.json_at("items")
    expect payslips(ben.client, "2027-01").int_at("items.size") == 1
    expect payslips(agency.captain, "2027-01").status() == 403
  })
}

test "months close once and in order, though an empty one can be skipped" {
  with_agency(agency => {
    id = agency.board(agency.ana, 1000, "2026-10-31")
    _ = confirm(agency.captain, id, "departure", "2026-11-01")
    expect agency.close("2026-10").text_at("code") == "no_rate"
    expect agency.close_at("2026-11", 50).text_at("code") == "earlier_month_open"
    expect agency.close_at("2026-10", 50).status() == 201
    expect agency.close_at("2026-10", 50).text_at("code") == "month_closed"
    expect agency.close_at("2027-01", 50).text_at("code") == "earlier_month_open"
    expect agency.close_at("2026-11", 50).status() == 201
    expect agency.close_at("2027-01", 50).status() == 201
    expect agency.close_at("2026-12", 50).text_at("code") == "month_closed"
  })
}

test "a month can't close until it has ended in Manila" {
  with_agency(agency => {
    skip(24h * 30 + 6h + 50m)  // to 23:50 on March 31
    expect agency.close_at("2027-03", 50).text_at("code") == "not_ended"
    skip(10m)
    expect agency.close_at("2027-03", 50).status() == 201
  })
}

test "what the wages can't cover is taken from the next month's" {
  with_agency(agency => {
    _ = agency.board(agency.ana, 3100, "2027-01-31")
    _ = agency.adjust(agency.ana, "2027-01", "deduction", 250)
    expect agency.close_at("2027-01", 50).status() == 201
    expect agency.ana.pay("2027-01", ["net", "owed"]) == "0.00 150.00"

    carried = agency.desk.get("/adjustments").int_at("items.1.id")
    expect agency.desk.delete("/adjustments/{carried}").text_at("code") == "automatic"
    expect agency.close_at("2027-02", 50).status() == 201
    expect agency.ana.pay("2027-02", ["net", "owed"]) == "2950.00 0.00"
  })
}

test "a carried debt can't be removed, but extra pay offsets it" {
  with_agency(agency => {
    (ana, _) = (agency.ana, agency.pay_september())
    expect agency.adjust(ana, "2026-10", "deduction", 2000).status() == 201
    expect agency.close("2026-10").status() == 201

    listed = agency.desk.get("/adjustments")
    expect listed.json_at("items.1.amount") == "-500.00"
    reply = agency.desk.delete("/adjustments/{listed.int_at("items.1.id")}")
    expect (reply.status(), reply.text_at("code")) == (409, "automatic")

    expect agency.adjust(ana, "2026-11", "extra_pay", 500).status() == 201
    expect agency.close("2026-11").status() == 201
    expect ana.pay("2026-11", ["net", "remainder"]) == "1500.00 300.00"
    expect ana.lines("2026-11") == "Ben 1200.00"
  })
}

test "no instruction, rate or adjustment reaches into a closed month" {
  with_agency(agency => {
    ana = agency.ana
    (mother, id) = agency.start_sending()
    ended = ana.allot(mother, `"amount":5,"last_month":"2027-01"`, 1, "2027-01").int_at("id")
    deduction = agency.adjust(ana, "2027-02", "deduction", 10).int_at("id")
    for month in ["2027-01", "2027-02"] { expect agency.close_at(month, 50).status() == 201 }
    before = ["2027-01", "2027-02"].map(month => payslips(agency.desk, month).body)

    for reply in [
      ana.allot(mother, `"percent":100`, 1, "2027-02"),
      ana.allot(mother, `"percent":100`, 1, "2026-06"),
      ana.end(id, "2027-01"),
      ana.end(ended, "2027-06"),
      ana.client.delete("/allotments/{id}"),
      agency.set_rate("2027-02-28", 60),
      agency.desk.delete("/rates/2027-02-01"),
      agency.adjust(ana, "2027-02", "extra_pay", 10),
      agency.desk.delete("/adjustments/{deduction}"),
    ] {
      expect reply.text_at("code") == "month_closed"
    }

    for _ in 0..2 { expect ana.end(id, "2027-02").status() == 204 }
    expect ana.allot(mother, `"percent":100`, 1, "2027-03").status() == 201
    expect ["2027-01", "2027-02"].map(month => payslips(agency.desk, month).body) == before
  })
}

test "an instruction that races a close is either paid or refused, and the month closes once" {
  with_agency(agency => {
    (mother, _) = agency.start_sending()
    _ = agency.set_rate("2027-01-31", 50)
    desks = ["a", "b", "c"].map(name => add_person(name, "pay_desk").client)
    (instruction, delay) = (each(0..3), each(0ms, 1ms, 3ms))
    statuses = tasks.map_index(3, i => {
      if i != instruction { return desks[i].post("/months/2027-01/close", "").status() }

      wait(delay)
      agency.ana.allot(mother, `"amount":100`, 1, "2027-01").status()
    })

    expect [statuses[(instruction + 1) % 3], statuses[(instruction + 2) % 3]].sorted() == [201, 409]
    expect (statuses[instruction], agency.ana.pay("2027-01", ["remainder"])[..]) is (201, "400.00")
      | (409, "500.00")
  })
}

test "whatever fails during a close, trying again pays the month exactly once" {
  set_time_limit(5m)
  with_agency(agency => {
    _ = agency.start_sending()
    ben = add_person("ben", "seafarer")
    _ = agency.adjust(ben, "2027-01", "deduction", 30)
    _ = agency.set_rate("2027-01-31", 50)

    desk = agency.desk.with_header("idempotency-key", "close January")
    _ = simulate(() => desk.post("/months/2027-01/close", ""))
    expect desk.post("/months/2027-01/close", "").json_at("family_php") == "25000.00"
    expect payslips(agency.desk, "2027-01").int_at("items.size") == 2
    expect ben.client.get("/adjustments").int_at("items.size") == 2
    expect test_db.rows("select 1 from payment").size == 1
  })
}
