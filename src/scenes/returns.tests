// Payments that the bank sends back, and what can be done with them.
import ../main
import ./helpers {
  add_return, ben_payment, file_of, ids_in, luz_payment, make_run, outcome, resend, resend_to,
  totals_of, with_payment_returned, with_payments_sent, withdraw,
}

with main

test "a returned payment goes out again with its own pesos, to the account that's given for it" {
  with_payments_sent((agency, _) => {
    (desk, before) = (agency.desk, agency.september_records())
    expect add_return(desk, 1, luz_payment).status() == 204
    expect ids_in(desk.get("/payments?status=returned")) == [luz_payment]
    expect make_run(desk).text_at("code") == "nothing_due"

    expect agency.close("2026-10").status() == 201
    expect resend_to(agency.ana.client, luz_payment, "BDO 999").status() == 204
    expect agency.payment(luz_payment, ["status", "bank_account"]) == `"due" "BDO 999"`
    expect resend_to(agency.ana.client, luz_payment, "BDO 0").text_at("code") == "not_returned"
    expect resend_to(agency.ana.client, 4, "BDO 0").text_at("code") == "not_returned"

    expect totals_of(make_run(desk)) == "4 2500.00 143800.00"
    expect agency.file(2).body == file_of([
      "1,Luz,BDO 999,33600.00",
      "4,Luz,BDO 111,52200.00",
      "5,Ben,BPI 222,11600.00",
      `6,"Cruz, ""Nena""",PNB 333,46400.00`,
    ])
    expect agency.ana.client.get("/payments").json_at("items.0.sendings")
      == `[{"run_id":1,"bank_account":"BDO 111","reason":"No such account"},`
        + `{"run_id":2,"bank_account":"BDO 999"}]`
    expect agency.september_records() == before
  })
}

test "a payment comes back from each run once, and is resent to the account that it last went to" {
  with_payment_returned((agency, _) => {
    desk = agency.desk
    expect add_return(desk, 1, luz_payment).text_at("code") == "already_returned"
    expect agency.close("2026-10").status() == 201
    expect resend_to(agency.ana.client, luz_payment, "BDO 999").status() == 204
    expect add_return(desk, 1, luz_payment).text_at("code") == "already_returned"
    expect make_run(desk).int_at("id") == 2

    expect add_return(desk, 1, luz_payment).text_at("code") == "already_returned"
    for (run_id, id) in [(2, ben_payment), (3, luz_payment), (1, 99)] {
      expect add_return(desk, run_id, id).status() == 404
    }

    expect agency.payment(luz_payment, ["status"]) == `"sent"`
    expect resend(desk, luz_payment).text_at("code") == "not_returned"

    expect add_return(desk, 2, luz_payment).status() == 204
    expect resend(desk, luz_payment).status() == 204
    expect totals_of(make_run(desk)) == "1 600.00 33600.00"
    expect agency.file(3).body == file_of(["1,Luz,BDO 999,33600.00"])
  })
}

test "only its own seafarer gives a payment another account" {
  with_payment_returned((agency, rey) => {
    (desk, path) = (agency.desk, "/payments/{luz_payment}/resend")
    expect resend(rey.client, luz_payment).status() == 404
    expect resend(rey.client, ben_payment).status() == 404
    expect resend_to(rey.client, luz_payment, "PNB 333").status() == 404
    for given in [`"BDO 999"`, `"BDO 111"`, `" "`, "999"] {
      expect desk.post(path, "\{\"bank_account\":{given}}").status() == 403
    }

    for twice in [
      `{"bank_account":null,"bank_account":"BDO 999"}`,
      `{"bank_account":null,"bank\u005faccount":"BDO 999","bank_account":null}`,
    ] {
      expect desk.post(path, twice).status() == 400
    }

    expect agency.payment(luz_payment, ["status", "bank_account"]) == `"returned" "BDO 111"`
    expect desk.post(path, `{"bank_account":null}`).status() == 204
    expect agency.payment(luz_payment, ["status", "bank_account"]) == `"due" "BDO 111"`
  })
}

test "a return's reason and a resend's account can't be blank, have a NUL or pass 100 characters" {
  with_payment_returned((agency, _) => {
    before = agency.desk.get("/payments").body
    for text in ["", " ", "a\u{0}", "ñ".repeat(101)[..]] {
      expect resend_to(agency.ana.client, luz_payment, text).status() == 400
      expect add_return(agency.desk, 1, ben_payment, text).status() == 400
    }

    expect agency.desk.get("/payments").body == before
    expect resend_to(agency.ana.client, luz_payment, "ñ".repeat(100)).status() == 204
    expect add_return(agency.desk, 1, ben_payment, "ñ".repeat(100)).status() == 204
  })
}

test "back pay counts a returned payment as paid" {
  with_payment_returned((agency, _) => {
    agency.move_joining(1, "2026-09-01")
    expect agency.close("2026-10").status() == 201
    expect agency.ana.lines("2026-10")
      == "Luz 300.00 for 2026-09, Ben 0.00 for 2026-09, Luz 900.00, Ben 200.00"
    expect agency.payment(4, ["name", "usd", "php"]) == `"Luz" 1200.00 69600.00`
    expect totals_of(make_run(agency.desk)) == "3 2200.00 127600.00"
    expect ids_in(agency.desk.get("/payments?status=returned")) == [luz_payment]
  })
}

test "withdrawing a return leaves the payment as it was sent, even if it had been made due" {
  with_payments_sent((agency, _) => {
    (desk, before) = (agency.desk, agency.desk.get("/payments").body)
    expect add_return(desk, 1, ben_payment).status() == 204
    if each(false, true) {
      expect resend_to(agency.ana.client, ben_payment, "BPI 777").status() == 204
    }

    for (run_id, id) in [(1, luz_payment), (2, ben_payment), (1, 99)] {
      expect withdraw(desk, run_id, id).status() == 404
    }

    expect withdraw(desk, 1, ben_payment).status() == 204
    expect agency.payment(ben_payment, ["status", "bank_account", "sendings"])
      == `"sent" "BPI 222" [{"run_id":1,"bank_account":"BPI 222"}]`
    expect desk.get("/payments").body == before
    expect make_run(desk).text_at("code") == "nothing_due"
    expect resend(agency.ana.client, ben_payment).text_at("code") == "not_returned"
    expect withdraw(desk, 1, ben_payment).status() == 404
    expect add_return(desk, 1, ben_payment).status() == 204
  })
}

test "a return can't be withdrawn once a later run has the payment, even if that came back too" {
  with_payment_returned((agency, _) => {
    desk = agency.desk
    expect resend_to(agency.ana.client, luz_payment, "BDO 999").status() == 204
    expect make_run(desk).int_at("id") == 2
    expect withdraw(desk, 1, luz_payment).text_at("code") == "sent_again"

    expect add_return(desk, 2, luz_payment).status() == 204
    expect withdraw(desk, 1, luz_payment).text_at("code") == "sent_again"
    expect outcome("""
      with sent as (update payment set status = 'sent')
      update sending set reason = null where run_id = 1
      """)
      == "return_is_kept_once_sent_again"

    expect withdraw(desk, 2, luz_payment).status() == 204
    expect agency.payment(luz_payment, ["status", "bank_account"]) == `"sent" "BDO 999"`
  })
}
