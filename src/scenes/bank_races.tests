// No payment is lost or sent twice, when requests race or the server crashes.
import ../main
import ./helpers {
  add_person, add_return, file_of, ids_in, luz_payment, make_run, race, refuse, resend, resend_to,
  totals_of, with_payment_returned, with_payments_due, with_payments_sent, withdraw,
}

with main

// ## Races

test "of two runs at once, one sends everything" {
  with_payments_due((agency, _) => {
    clerk = add_person("clerk", "pay_desk").client
    expect race(() => make_run(agency.desk), () => make_run(clerk)) is "201 nothing_due"
      | "nothing_due 201"
    expect agency.desk.get("/bank-runs").int_at("items.0.payments") == 3
  })
}

test "a withdrawal that races a run never leaves the payment out twice" {
  with_payment_returned((agency, _) => {
    clerk = add_person("clerk", "pay_desk").client
    _ = resend_to(agency.ana.client, luz_payment, "BDO 999")
    ends = race(() => make_run(agency.desk), () => withdraw(clerk, 1, luz_payment))
    expect (ends[..], agency.payment(luz_payment, ["status", "bank_account"])[..]) is (
      "201 sent_again",
      `"sent" "BDO 999"`,
    ) | ("nothing_due 204", `"sent" "BDO 111"`)
  })
}

test "a withdrawal that races a resend leaves nothing due" {
  with_payment_returned((agency, _) => {
    expect race(
      () => withdraw(agency.desk, 1, luz_payment),
      () => resend_to(agency.ana.client, luz_payment, "BDO 999"),
    ) is "204 204" | "204 not_returned"
    expect agency.payment(luz_payment, ["status", "bank_account"]) == `"sent" "BDO 111"`
  })
}

test "of two resends at once, the one that's accepted says where the payment goes" {
  with_payment_returned((agency, _) => {
    ends = race(
      () => resend(agency.desk, luz_payment),
      () => resend_to(agency.ana.client, luz_payment, "BDO 999"),
    )
    expect (ends[..], agency.payment(luz_payment, ["status", "bank_account"])[..]) is (
      "204 not_returned",
      `"due" "BDO 111"`,
    ) | ("not_returned 204", `"due" "BDO 999"`)
  })
}

test "a run that races a refusal takes all of its payments or none" {
  with_payments_sent((agency, _) => {
    clerk = add_person("clerk", "pay_desk").client
    ends = race(() => refuse(agency.desk, 1), () => make_run(clerk))
    expect (ends[..], agency.ids_with_status("due").size) is ("200 201", 0) | ("200 nothing_due", 3)
  })
}

test "a return that races a refusal is either turned down or keeps its payment back" {
  with_payments_sent((agency, _) => {
    clerk = add_person("clerk", "pay_desk").client
    ends = race(() => refuse(agency.desk, 1), () => add_return(clerk, 1, luz_payment))
    expect (ends[..], agency.payment(luz_payment, ["status", "sendings.0.reason"])[..]) is (
      "200 already_returned",
      `"due" "Not enough funds"`,
    ) | ("200 204", `"returned" "No such account"`)
  })
}

test "a withdrawal that races a refusal forgets the new account, whichever comes first" {
  with_payment_returned((agency, _) => {
    clerk = add_person("clerk", "pay_desk").client
    expect resend_to(agency.ana.client, luz_payment, "BDO 999").status() == 204
    expect race(() => refuse(agency.desk, 1), () => withdraw(clerk, 1, luz_payment)) == "200 204"
    expect agency.payment(luz_payment, [
      "status", "bank_account", "sendings",
    ]) is `"sent" "BDO 111" [{"run_id":1,"bank_account":"BDO 111"}]`
      | `"due" "BDO 111" [{"run_id":1,"bank_account":"BDO 111","reason":"Not enough funds"}]`
  })
}

// ## Crashes

test "whatever fails during a run, trying again sends each payment exactly once" {
  set_time_limit(5m)
  with_payments_due((agency, _) => {
    desk = agency.desk.with_header("idempotency-key", "send September")
    _ = simulate(() => make_run(desk))
    run = make_run(desk)
    expect totals_of(run) == "3 1600.00 89600.00"
    expect agency.desk.get("/bank-runs").json_at("items") == "[{run.body}]"
    expect agency.file(run.int_at("id")).body.lines().size == 4
    expect ids_in(agency.desk.get("/payments?status=sent")).size == 3
  })
}

test "whatever fails during a return and a resend, trying again sends the payment once more" {
  set_time_limit(5m)
  with_payments_sent((agency, _) => {
    desk = agency.desk.with_header("idempotency-key", "return")
    ana = agency.ana.client.with_header("idempotency-key", "resend")
    simulate(() => {
      _ = add_return(desk, 1, luz_payment)
      _ = resend_to(ana, luz_payment, "BDO 999")
    })

    expect add_return(desk, 1, luz_payment).status() == 204
    expect resend_to(ana, luz_payment, "BDO 999").status() == 204
    expect agency.file(make_run(agency.desk).int_at("id")).body
      == file_of(["1,Luz,BDO 999,33600.00"])
  })
}

test "whatever fails during a refusal, it's saved whole or not at all, and can be tried again" {
  set_time_limit(5m)
  with_payments_sent((agency, _) => {
    desk = agency.desk.with_header("idempotency-key", "refuse run 1")
    (before, file) = (agency.desk.get("/payments").body, agency.file(1).body)
    first = simulate(() => refuse(desk, 1))
    between = agency.desk.get("/payments").body

    expect totals_of(refuse(desk, 1)) == "3 1600.00 89600.00"
    after = agency.desk.get("/payments").body
    expect (after.count(`"due"`), after.count("Not enough funds")) == (3, 3)
    expect between == after or (between == before and first.end is not :status(200))
    expect agency.file(make_run(agency.desk).int_at("id")).body == file
  })
}
