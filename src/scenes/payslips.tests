// What goes into an open month's payslip, and what it shows.
import ../main
import ./helpers { Agency, Person, add_person, admin, confirm, payslips, with_agency }

with main

// ## Allotments

test "only a seafarer gives, ends and removes their allotments" {
  with_agency(agency => {
    (ana, ben) = (agency.ana, add_person("ben", "seafarer"))
    mother = ana.add_recipient("Luz")
    id = ana.allot(mother, `"percent":50`, 1, "2027-01").int_at("id")

    desk = Person { ..ana, client: agency.desk }
    expect desk.allot(mother, `"percent":50`, 1, "2027-01").status() == 403
    expect desk.end(id, "2027-06").status() == 403
    expect ben.allot(mother, `"percent":50`, 1, "2027-01").text_at("field") == "recipient_id"
    expect ben.end(id, "2027-06").status() == 404
    expect ben.client.delete("/allotments/{id}").status() == 404
    for list in ["/allotments", "/recipients"] {
      expect ben.client.get("{list}?seafarer_id={ana.id}").int_at("items.size") == 0
      expect agency.desk.get("{list}?seafarer_id={ana.id}").int_at("items.size") == 1
      expect agency.desk.get("{list}?seafarer_id={ben.id}").int_at("items.size") == 0
      expect agency.captain.get(list).status() == 403
    }

    expect ana.end(id, "2026-12").text_at("field") == "last_month"
    expect ana.end(id, "2027-06").status() == 204
    expect ana.client.get("/allotments").text_at("items.0.last_month") == "2027-06"
    expect ana.client.delete("/allotments/{id}").status() == 204
    expect ana.client.get("/allotments").int_at("items.size") == 0
  })
}

test "an allotment that makes no sense is refused" {
  with_agency(agency => {
    (ana, mother) = (agency.ana, agency.ana.add_recipient("Luz"))
    for share in [
      `"amount":null`,
      `"amount":10,"percent":10`,
      `"amount":-10`,
      `"amount":10.005`,
      `"percent":0`,
      `"percent":100.01`,
      `"amount":10,"last_month":"2026-12"`,
    ] {
      expect ana.allot(mother, share, 1, "2027-01").status() == 400
    }

    expect ana.allot(mother, `"amount":10`, 0, "2027-01").text_at("field") == "priority"
    expect ana.allot(mother, `"amount":10`, 1, "9999-12").text_at("field") == "first_month"
  })
}

test "a seafarer can have 100 allotments, besides those that ended in a closed month" {
  with_agency(agency => {
    (ana, _) = (agency.ana, agency.pay_september())
    luz = ana.client.get("/recipients").int_at("items.0.id")
    for _ in 0..99 {
      expect ana.allot(luz, `"amount":1,"last_month":"2026-10"`, 2, "2026-10").status() == 201
    }

    until_november = `"amount":1,"last_month":"2026-11"`
    reply = ana.allot(luz, until_november, 2, "2026-11")
    expect (reply.status(), reply.text_at("code")) == (409, "too_many")

    expect agency.close("2026-10").json_at("remainder") == "201.00"
    expect ana.transfers("2026-10") == "Ben 1200.00 67200.00, Luz 99.00 5544.00"
    expect ana.allot(luz, until_november, 2, "2026-11").status() == 201
  })
}

// ## Rates and adjustments

test "the pay desk enters, replaces and removes a day's rate" {
  with_agency(agency => {
    expect Agency { ..agency, desk: agency.captain }.set_rate("2027-02-26", 56).status() == 403
    expect agency.set_rate("2027-02-26", 0).status() == 400
    expect agency.set_rate("2027-03-02", 56).text_at("code") == "in_the_future"
    for day in ["2027-02-25", "2027-02-26", "2027-03-01"] { _ = agency.set_rate(day, 56) }
    expect agency.set_rate("2027-02-26", 57.1234).status() == 204
    expect agency.desk.delete("/rates/2027-02-25").status() == 204
    expect agency.ana.client.get("/rates").json_at("items")
      == `[{"day":"2027-03-01","php_per_usd":56.0000},{"day":"2027-02-26","php_per_usd":57.1234}]`
  })
}

test "the pay desk enters and removes deductions and extra pay" {
  with_agency(agency => {
    id = agency.adjust(agency.ana, "2027-02", "deduction", 40).int_at("id")
    _ = agency.adjust(agency.ana, "2027-02", "extra_pay", 75.25)
    expect agency.adjust(agency.ana, "2027-02", "correction", 1).text_at("field") == "kind"
    expect agency.adjust(agency.ana, "2027-02", "deduction", -1).text_at("field") == "amount"

    listed = agency.ana.client.get("/adjustments")
    expect listed.json_at("items.0.amount") == "-40.00"
      and listed.json_at("items.1.amount") == "75.25"
    expect add_person("ben", "seafarer").client.get("/adjustments").int_at("items.size") == 0
    expect agency.ana.client.delete("/adjustments/{id}").status() == 403
    expect agency.desk.delete("/adjustments/{id}").status() == 204
    expect agency.desk.get("/adjustments").int_at("items.size") == 1
  })
}

// ## Estimates

test "a payslip follows a partial month, a promotion and a shortfall" {
  with_agency(agency => {
    ana = agency.ana
    id = agency.board(ana, 1550, "2027-01-12")
    _ = confirm(
      agency.captain,
      id,
      "promotions/{agency.offer_promotion(id, 3100)}/start",
      "2027-01-27",
    )
    _ = agency.adjust(ana, "2027-01", "deduction", 50)
    _ = ana.allot(ana.add_recipient("Luz"), `"amount":700`, 1, "2027-01")
    _ = ana.allot(ana.add_recipient("Jun"), `"percent":50`, 2, "2027-01")
    _ = ana.allot(ana.add_recipient("Mia"), `"amount":400`, 2, "2027-01")
    _ = agency.set_rate("2027-01-29", 56.25)

    expect ana.pay("2027-01", ["service.0.days", "service.1.days"]) == "15 5"
    expect ana.pay("2027-01", ["earned", "net", "remainder"]) == "1250.00 1200.00 0.00"
    expect ana.pay("2027-01", ["allotments.0.paid", "allotments.1.paid", "allotments.2.paid"])
      == "700.00 300.00 200.00"
    expect ana.pay("2027-01", ["transfers.1.recipient.name", "transfers.1.php", "family_php"])
      == `"Jun" 16875.00 67500.00`
    expect ana.pay("2027-01", ["transfers.1.recipient.bank_account", "allotments.1.priority"])
      == `"BDO account of Jun" 2`
  })
}

test "each month has its own latest rate, and the allotments in force" {
  with_agency(agency => {
    (ana, mother) = (agency.ana, agency.ana.add_recipient("Luz"))
    _ = agency.board(ana, 1000, "2027-01-01")
    _ = ana.allot(mother, `"amount":100,"last_month":"2027-01"`, 1, "2027-01")
    _ = ana.allot(mother, `"amount":200`, 1, "2027-02")
    _ = agency.set_rate("2027-01-31", 57)
    _ = agency.set_rate("2027-01-01", 56)
    expect payslips(ana.client, "2027-02").text_at("code") == "no_rate"

    _ = agency.set_rate("2027-02-01", 58)
    expect ana.pay("2027-01", ["family_php", "remainder"]) == "5700.00 900.00"
    expect ana.pay("2027-02", ["family_php", "remainder"]) == "11600.00 800.00"
  })
}

test "the pay desk pages through every payslip, and a seafarer sees only their own" {
  with_agency(agency => {
    ben = add_person("ben", "seafarer")
    _ = agency.board(agency.ana, 1000, "2027-01-31")
    _ = agency.adjust(ben, "2027-01", "extra_pay", 25)
    _ = agency.offer(add_person("ashore", "seafarer"), 1000)
    _ = agency.set_rate("2027-01-31", 57)

    path = "/months/2027-01/payslips"
    next = agency.desk.get("{path}?limit=1").text_at("next")
    expect agency.desk.get("{path}?after={next}").int_at("items.0.seafarer_id") == ben.id
    expect agency.desk.get(path).int_at("items.size") == 2
    expect ben.pay("2027-01", ["net"]) == "25.00"
    expect ben.client.get("{path}?seafarer_id={agency.ana.id}").int_at("items.size") == 0
    for client in [agency.captain, admin()] { expect client.get(path).status() == 403 }
  })
}
