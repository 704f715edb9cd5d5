// The payments that a close makes, and the runs that send them.
import ../main
import ./helpers {
  ben_payment, file_of, ids_in, luz_payment, make_run, nena_payment, payslips, totals_of,
  with_agency, with_payments_due,
}

with main

test "a close makes a payment for each transfer, and an estimate makes none" {
  with_agency(agency => {
    _ = agency.add_two_families()
    expect payslips(agency.desk, "2026-09").int_at("items.size") == 2
    expect ids_in(agency.desk.get("/payments")).is_empty()

    expect agency.close("2026-09").status() == 201
    page = agency.desk.get("/payments")
    expect ids_in(page) == [luz_payment, ben_payment, nena_payment]
    expect page.json_at("items.0")
      == `{"id":1,"month":"2026-09","seafarer_id":4,"recipient_id":1,"name":"Luz",`
        + `"bank_account":"BDO 111","usd":600.00,"php":33600.00,"status":"due","sendings":[]}`
    expect agency.payment(ben_payment, ["usd", "php", "status"]) == `200.00 11200.00 "due"`
    expect agency.payment(nena_payment, ["usd", "php", "status"]) == `800.00 44800.00 "due"`
  })
}

test "a transfer that rounds to no pesos has a payment, and a relative who gets nothing has none" {
  with_agency(agency => {
    agency.ana.send_home("Luz", "BDO 111", `"percent":100`)
    agency.ana.send_home("Ben", "BPI 222", `"percent":1`)
    _ = agency.adjust(agency.ana, "2026-09", "extra_pay", 0.01)
    _ = agency.set_rate("2026-09-30", 0.0001)
    expect agency.close("2026-09").status() == 201
    expect ids_in(agency.desk.get("/payments")) == [luz_payment]
    expect agency.payment(luz_payment, ["usd", "php"]) == "0.01 0.00"
  })
}

test "the pay desk filters and pages every payment, and a seafarer only their own" {
  with_payments_due((agency, rey) => {
    (desk, ana) = (agency.desk, agency.ana)
    expect ids_in(ana.client.get("/payments")) == [luz_payment, ben_payment]
    expect ids_in(rey.client.get("/payments")) == [nena_payment]
    expect ids_in(rey.client.get("/payments?seafarer_id={ana.id}")).is_empty()

    expect agency.close("2026-10").status() == 201
    expect ids_in(desk.get("/payments?month=2026-10")) == [4, 5, 6]
    expect ids_in(desk.get("/payments?seafarer_id={rey.id}")) == [nena_payment, 6]
    expect ids_in(desk.get("/payments?month=2026-09&status=due&seafarer_id={rey.id}"))
      == [nena_payment]
    expect ids_in(desk.get("/payments?status=sent")).is_empty()
    expect desk.get("/payments?status=lost").text_at("field") == "status"
    expect desk.get("/payments?month=2026-13").text_at("field") == "month"

    next = desk.get("/payments?limit=2").text_at("next")
    expect ids_in(desk.get("/payments?limit=2&after={next}")) == [nena_payment, 4]
  })
}

test "a run sends what's due, once" {
  with_agency(agency => {
    _ = agency.add_two_families()
    expect make_run(agency.desk).text_at("code") == "nothing_due"
    month = agency.close("2026-09")

    keyed = agency.desk.with_header("idempotency-key", "send September")
    run = make_run(keyed)
    expect (run.status(), run.int_at("id"), run.int_at("made_by")) == (201, 1, 2)
    expect run.text_at("made_at").starts_with("2027-03-01T09:")
    expect totals_of(run) == "3 1600.00 89600.00"
    expect totals_of(run) == "3 {month.json_at("family_usd")} {month.json_at("family_php")}"
    expect ids_in(agency.desk.get("/payments?status=sent"))
      == [luz_payment, ben_payment, nena_payment]
    expect agency.payment(ben_payment, ["sendings"]) == `[{"run_id":1,"bank_account":"BPI 222"}]`

    expect make_run(keyed).body == run.body
    expect make_run(agency.desk).text_at("code") == "nothing_due"
  })
}

test "runs are listed newest first, as they were made" {
  with_payments_due((agency, _) => {
    first = make_run(agency.desk).body
    expect agency.close("2026-10").status() == 201
    second = make_run(agency.desk).body
    expect agency.desk.get("/bank-runs").json_at("items") == "[{second},{first}]"

    next = agency.desk.get("/bank-runs?limit=1").text_at("next")
    expect agency.desk.get("/bank-runs?after={next}").json_at("items") == "[{first}]"
  })
}

test "payments go by recipient, whatever the order of a payslip's transfers" {
  with_agency(agency => {
    ana = agency.ana
    (luz, ben) = (ana.add_recipient("Luz"), ana.add_recipient("Ben"))
    for id in [ben, luz] { _ = ana.allot(id, `"amount":1`, 1, "2026-09") }
    _ = agency.adjust(ana, "2026-09", "extra_pay", 2)
    expect agency.close_at("2026-09", 50).status() == 201

    expect ids_in(agency.desk.get("/payments")) == [2, 1]
    expect agency.file(make_run(agency.desk).int_at("id")).body
      == file_of(["2,Luz,BDO account of Luz,50.00", "1,Ben,BDO account of Ben,50.00"])
  })
}
