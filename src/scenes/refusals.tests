// Runs whose whole file the bank refuses.
import ../main
import ../money { Php }
import ./helpers {
  Agency, admin, ben_payment, file_of, luz_payment, make_run, nena_payment, refuse, resend_to,
  totals_of, with_agency, with_payment_returned, with_payments_sent, withdraw,
}

with main

const september_payments: List<Int> = [luz_payment, ben_payment, nena_payment]

// Luz's payment has come back from run 1, and is out in run 2 alone, to another account.
fn with_payment_sent_again(scene: fn(Agency)) {
  with_payment_returned((agency, _) => {
    expect resend_to(agency.ana.client, luz_payment, "BDO 999").status() == 204
    expect totals_of(make_run(agency.desk)) == "1 600.00 33600.00"
    scene(agency)
  })
}

test "a refusal makes a run's payments due, once, and the next run has the same file" {
  with_payments_sent((agency, _) => {
    (desk, before) = (agency.desk, agency.september_records())
    keyed = desk.with_header("idempotency-key", "refuse run 1")
    refusal = refuse(keyed, 1)
    expect refusal.status() == 200
    expect refusal.body == `{"payments":3,"usd":1600.00,"php":89600.00}`
    for (id, account) in [
      (luz_payment, "BDO 111"),
      (ben_payment, "BPI 222"),
      (nena_payment, "PNB 333"),
    ] {
      expect agency.payment(id, ["status", "sendings"])
        == `"due" [{"run_id":1,"bank_account":"` + account + `","reason":"Not enough funds"}]`
    }

    expect refuse(keyed, 1).body == refusal.body
    expect refuse(desk, 1).text_at("code") == "nothing_sent"
    expect resend_to(agency.ana.client, luz_payment, "BDO 999").text_at("code") == "not_returned"

    expect totals_of(make_run(desk)) == "3 1600.00 89600.00"
    expect agency.file(2).body == agency.file(1).body
    expect agency.september_records() == before
  })
}

test "refused payments go out again at their own rate, before a later month's" {
  with_payments_sent((agency, _) => {
    expect agency.close("2026-10").status() == 201
    expect totals_of(refuse(agency.desk, 1)) == "3 1600.00 89600.00"
    expect totals_of(make_run(agency.desk)) == "6 3500.00 199800.00"
    expect agency.file(2).body == file_of([
      "1,Luz,BDO 111,33600.00",
      "2,Ben,BPI 222,11200.00",
      `3,"Cruz, ""Nena""",PNB 333,44800.00`,
      "4,Luz,BDO 111,52200.00",
      "5,Ben,BPI 222,11600.00",
      `6,"Cruz, ""Nena""",PNB 333,46400.00`,
    ])
  })
}

test "a refusal names the whole run's total, and leaves a returned payment with its own reason" {
  with_payment_returned((agency, _) => {
    expect refuse(agency.desk, 1, 56_000).text_at("code") == "wrong_total"
    expect totals_of(refuse(agency.desk, 1)) == "2 1000.00 56000.00"
    expect agency.payment(luz_payment, ["status", "sendings.0.reason"])
      == `"returned" "No such account"`
    expect agency.file(make_run(agency.desk).int_at("id")).body
      == file_of(["2,Ben,BPI 222,11200.00", `3,"Cruz, ""Nena""",PNB 333,44800.00`])
  })
}

test "a refusal leaves a payment that's already due with its reason and its new account" {
  with_payment_returned((agency, _) => {
    expect resend_to(agency.ana.client, luz_payment, "BDO 999").status() == 204
    expect totals_of(refuse(agency.desk, 1)) == "2 1000.00 56000.00"
    expect agency.payment(luz_payment, ["status", "bank_account", "sendings.0.reason"])
      == `"due" "BDO 999" "No such account"`
  })
}

test "a refused payment keeps the account that its seafarer gave it" {
  with_payment_sent_again(agency => {
    expect totals_of(refuse(agency.desk, 2, 33_600)) == "1 600.00 33600.00"
    expect agency.payment(luz_payment, ["status", "bank_account"]) == `"due" "BDO 999"`
    expect agency.ids_with_status("sent") == [ben_payment, nena_payment]

    expect make_run(agency.desk).int_at("id") == 3
    expect agency.file(3).body == file_of(["1,Luz,BDO 999,33600.00"])
    expect agency.payment(luz_payment, ["sendings"])
      == `[{"run_id":1,"bank_account":"BDO 111","reason":"No such account"},`
        + `{"run_id":2,"bank_account":"BDO 999","reason":"Not enough funds"},`
        + `{"run_id":3,"bank_account":"BDO 999"}]`
  })
}

test "a refusal leaves alone a payment that's out in a later run" {
  with_payment_sent_again(agency => {
    before = agency.payment(luz_payment, ["status", "bank_account", "sendings"])
    expect totals_of(refuse(agency.desk, 1)) == "2 1000.00 56000.00"
    expect totals_of(make_run(agency.desk)) == "2 1000.00 56000.00"
    expect agency.payment(luz_payment, ["status", "bank_account", "sendings"]) == before
  })
}

test "refusing a run again doesn't pay twice what has been sent since" {
  with_payments_sent((agency, _) => {
    expect refuse(agency.desk, 1).status() == 200
    expect make_run(agency.desk).int_at("id") == 2
    again = refuse(agency.desk, 1)
    expect (again.status(), again.text_at("code")) == (409, "nothing_sent")
    expect refuse(agency.desk, 1, 1).text_at("code") == "wrong_total"
    expect agency.ids_with_status("sent") == september_payments
  })
}

test "a refused payment's return can be withdrawn" {
  with_payments_sent((agency, _) => {
    expect refuse(agency.desk, 1).status() == 200
    expect withdraw(agency.desk, 1, ben_payment).status() == 204
    expect agency.payment(ben_payment, ["status", "sendings"])
      == `"sent" [{"run_id":1,"bank_account":"BPI 222"}]`
    expect totals_of(make_run(agency.desk)) == "2 1400.00 78400.00"

    expect totals_of(refuse(agency.desk, 1)) == "1 200.00 11200.00"
    expect agency.ids_with_status("due") == [ben_payment]
  })
}

test "a refusal needs the pay desk, a run, a reason and the run's total, or it changes nothing" {
  with_payments_sent((agency, _) => {
    (desk, before) = (agency.desk, agency.desk.get("/payments").body)
    for client in [agency.ana.client, agency.captain, admin()] {
      expect refuse(client, 1).status() == 403
    }

    expect refuse(desk, 99).status() == 404
    for reason in ["", " ", "ñ".repeat(101)[..]] {
      for run_id in [1, 99] { expect refuse(desk, run_id, reason: reason).status() == 400 }
    }

    // As for a return, it's the database that refuses a NUL, so the run has to be found first.
    expect [1, 99].map(run_id => refuse(desk, run_id, reason: "a\u{0}").status()) == [400, 404]

    for body in [`{"php":89600}`, `{"reason":"Short"}`, `{"reason":"Short","php":89600.001}`] {
      expect desk.post("/bank-runs/1/refusal", body).status() == 400
    }

    wrong_totals: List<Php> = [89_600.01, 89_599.99, 1600, 0, -89_600]
    for php in wrong_totals {
      reply = refuse(desk, 1, php)
      expect (reply.status(), reply.text_at("code")) == (409, "wrong_total")
    }

    expect desk.get("/payments").body == before
    expect desk.post("/bank-runs/1/refusal", `{"reason":"Short","php":89600}`).status() == 200
  })
}

test "a run of no pesos can be refused" {
  with_agency(agency => {
    agency.ana.send_home("Luz", "BDO 111", `"amount":0.01`)
    _ = agency.adjust(agency.ana, "2026-09", "extra_pay", 1)
    _ = agency.set_rate("2026-09-30", 0.0001)
    expect agency.close("2026-09").status() == 201
    expect totals_of(refuse(agency.desk, make_run(agency.desk).int_at("id"), 0)) == "1 0.01 0.00"
  })
}
