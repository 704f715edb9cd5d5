// What the database refuses, whichever program asks.
import error
import json
import time
import server/db { Db }
import server/test_db
import ../main
import ../money { Usd }
import ../payslip
import ./helpers {
  Agency, insert_payment, luz_payment, nena_payment, outcome, with_agency, with_payments_due,
  with_payments_sent,
}

with main

// January and February are closed. Ana's allotment 1 was used in both, and 2 starts in March.
fn with_two_closed_months(scene: fn(Agency)) {
  with_agency(agency => {
    (mother, _) = agency.start_sending()
    _ = agency.ana.allot(mother, `"amount":100`, 1, "2027-03")
    _ = agency.ana.add_recipient("Jun")
    for month in ["2027-01", "2027-02"] { expect agency.close_at(month, 50).status() == 201 }
    scene(agency)
  })
}

fn insert_adjustment(month: Str, kind: Str) -> Text {
  outcome("""
    insert into adjustment (seafarer_id, month, kind, amount, note)
    select id, {month}, {kind}, -1, 'By hand' from account where name = 'ana'
    """)
}

// Adds a month's totals and one payslip, without moving the books.
fn insert_month(month: Str) -> Text {
  outcome("""
    with totals as (insert into closed_month values ({month}, 50, 2, now(), 1, 0, 0, 0, 0))
    insert into payslip values ({month}, 2, '1')
    """)
}

// Puts a payment in a run of its own, as another program would.
fn send_by_hand(id: Int, bank_account: Str) -> Text {
  outcome("""
    with sent as (
      update payment set status = 'sent', bank_account = {bank_account} where id = {id} returning *),
    run as (
      insert into bank_run (made_by, made_at, payments, usd, php)
      select 2, now(), 1, usd, php from sent returning id)
    insert into sending select run.id, sent.id, sent.bank_account from run, sent
    """)
}

// ## Closed months

test "the database itself refuses to rewrite a closed month, or to pay a day twice" {
  with_agency(agency => {
    _ = agency.start_sending()
    _ = agency.offer(agency.ana, 1000)
    for month in ["2027-01", "2027-02"] { expect agency.close_at(month, 50).status() == 201 }

    expect outcome("update rate set php_per_usd = php_per_usd") == "wrote 2"
    expect outcome("update payslip set document = '1'") == "payslip_is_final"
    expect outcome("delete from payslip") == "payslip_is_kept"
    expect outcome("update closed_month set php_per_usd = 1") == "closed_month_is_final"
    expect outcome("update books set closed_through = '2027-01'") == "months_never_reopen"
    expect outcome("update books set closed_through = null") == "months_never_reopen"
    expect outcome("update allotment set last_month = '2027-01'") == "allotment_keeps_closed_months"
    expect outcome("delete from allotment") == "used_allotment_is_kept"
    expect outcome("update contract set joined_on = '2027-02-01'") == "duplicate"
    for (kind, named) in [
      ("correction", "2027-03"),
      ("extra_pay", "2027-03"),
      ("carried_over", "2027-02"),
    ] {
      expect outcome("""
        insert into adjustment (seafarer_id, month, kind, amount, note, for_month)
        select seafarer_id, '2027-03', {kind}, 1, 'Late', {named} from recipient
        """)
        == "constraint"
    }

    expect outcome("""
      insert into allotment (seafarer_id, recipient_id, amount, priority, first_month)
      select seafarer_id, id, 1, 1, '2027-02' from recipient
      """)
      == "allotment_starts_in_open_month"
  })
}

test "the database keeps the instructions that a closed month's back pay would follow" {
  with_two_closed_months(_ => {
    for refusal in [
      outcome("update allotment set first_month = '2027-02' where id = 2"),
      outcome("update allotment set first_month = '2026-12' where id = 1"),
      outcome("update allotment set first_month = '2027-02' where id = 1"),
      outcome("update allotment set first_month = '2027-03' where id = 1"),
      outcome("update allotment set percent = 100 where id = 1"),
      outcome("update allotment set percent = null, amount = 900 where id = 1"),
      outcome("update allotment set priority = 1 where id = 1"),
      outcome("update allotment set recipient_id = 2 where id = 1"),
      outcome("update allotment set id = 3 where id = 1"),
    ] {
      expect refusal == "used_allotment_is_final"
    }

    expect outcome("update recipient set bank_account = 'A thief'") == "recipient_is_final"
    expect outcome("delete from recipient where id = 2") == "recipient_is_kept"

    expect outcome("update allotment set last_month = '2027-02' where id = 1") == "wrote 1"
    expect outcome("update allotment set first_month = '2027-04', amount = 5 where id = 2")
      == "wrote 1"
  })
}

test "the database keeps a used allotment's amount" {
  with_agency(agency => {
    _ = agency.ana.allot(agency.ana.add_recipient("Luz"), `"amount":100`, 1, "2027-01")
    expect outcome("update allotment set amount = 200") == "wrote 1"
    expect agency.close_at("2027-01", 50).status() == 201
    expect outcome("update allotment set amount = 300") == "used_allotment_is_final"
  })
}

test "the database keeps a closed month's adjustments, and those that the service added" {
  with_agency(agency => {
    expect insert_adjustment("2027-01", "deduction") == "wrote 1"
    expect agency.close_at("2027-01", 50).status() == 201  // Its debt becomes adjustment 2.
    expect insert_adjustment("2027-02", "deduction") == "wrote 1"
    expect insert_adjustment("2027-02", "correction") == "wrote 1"

    for month in ["2026-12", "2027-01"] {
      expect insert_adjustment(month, "deduction") == "adjustment_is_in_open_month"
    }

    for id in [1, 2, 4] {
      expect outcome("update adjustment set amount = -5 where id = {id}") == "adjustment_is_final"
      expect outcome("update adjustment set month = '2027-03', kind = 'deduction' where id = {id}")
        == "adjustment_is_final"
      expect outcome("delete from adjustment where id = {id}") == "adjustment_is_kept"
    }

    expect outcome("update adjustment set month = '2027-01' where id = 3") == "adjustment_is_final"
    expect outcome("update adjustment set amount = -5 where id = 3") == "wrote 1"
    expect outcome("delete from adjustment where id = 3") == "wrote 1"
  })
}

test "an adjustment of an unknown kind can't keep a month from closing" {
  with_agency(agency => {
    _ = insert_adjustment("2027-01", "bonus")
    _ = outcome("delete from adjustment")
    expect agency.close_at("2027-01", 50).status() == 201
  })
}

// These rows can become final, and then one that the server can't read could never be mended.
test "the database takes just the adjustments, allotments and rates that the server can read" {
  with_agency(agency => {
    _ = agency.start_sending()
    _ = agency.set_rate("2027-01-31", 50)
    for kind in payslip.AdjustmentKind.all {
      expect insert_adjustment("2999-12", kind.name) == "wrote 1"
      expect insert_adjustment("2999-12", kind.name.upper_ascii()) != "wrote 1"
    }

    numbered = List.filled_by(14, number => "2027-{number.zero_pad(2)}")
    for month in numbered + ["2027-4", "2027-04-01", "2027-04\n", "2027/04", "12027-04", ""] {
      for written in [
        insert_adjustment(month, "deduction"),
        outcome(
          "insert into adjustment values (default, 4, '2999-12', 'correction', 1, 'x', {month})"
        ),
        outcome("insert into allotment values (default, 4, 1, 1, null, 1, {month}, null)"),
        outcome("insert into allotment values (default, 4, 1, 1, null, 1, '2000-01', {month})"),
      ] {
        expect (written == "wrote 1") == (time.YearMonth.parse(month) is not none)
      }
    }

    for number in ["0", "0.01", "10000", "10000.01", "1000000", "1000000.01", "NaN"] {
      adjusted = outcome("update adjustment set amount = {number}::text::numeric where id = 1")
      allotted = outcome(
        "update allotment set percent = null, amount = {number}::text::numeric where id = 1"
      )
      rated = outcome("update rate set php_per_usd = {number}::text::numeric")
      expect (adjusted == "wrote 1") == (json.try_decode<Usd>(number) is not none)
      expect (allotted == "wrote 1") == (json.try_decode<money.Amount>(number) is not none)
      expect (rated == "wrote 1") == (json.try_decode<money.Rate>(number) is not none)
    }

    for list in ["/adjustments", "/allotments", "/rates"] {
      expect agency.desk.get(list).status() == 200
    }
  })
}

test "the database keeps a closed month's rates" {
  with_two_closed_months(_ => {
    expect outcome("insert into rate values ('2027-02-28', 60)") == "rate_is_in_open_month"
    expect outcome("insert into rate values ('2026-12-31', 60)") == "rate_is_in_open_month"
    expect outcome("insert into rate values ('2027-03-01', 60)") == "wrote 1"
    for refusal in [
      outcome("update rate set php_per_usd = 60 where day = '2027-02-01'"),
      outcome("update rate set day = '2027-03-02' where day = '2027-02-01'"),
      outcome("update rate set day = '2027-02-28' where day = '2027-03-01'"),
    ] {
      expect refusal == "closed_rate_is_final"
    }

    expect outcome("delete from rate where day = '2027-02-01'") == "closed_rate_is_kept"
    expect outcome("update rate set php_per_usd = 61 where day = '2027-03-01'") == "wrote 1"
    expect outcome("delete from rate where day = '2027-03-01'") == "wrote 1"
  })
}

test "the database lets no payslip be added to a closed month, and keeps the books" {
  with_two_closed_months(_ => {
    for month in ["2027-01", "2027-02"] {
      expect outcome("insert into payslip values ({month}, 2, '1')") == "month_has_its_payslips"
    }

    // December was closed along with January, so it has no totals.
    for month in ["2026-12", "2027-03"] { expect insert_month(month) == "month_closes_the_books" }
    expect outcome("update books set closed_through = '2027-03'") == "books_end_in_closed_month"
    expect outcome("delete from books") == "books_are_kept"
    expect outcome("""
      with removed as (delete from closed_month where month = '2027-02' returning *)
      insert into closed_month
      select month, 60, closed_by, closed_at, payslips, net, remainder, family_usd, family_php
      from removed
      """)
      == "closed_month_is_kept"
  })
}

test "the database lets no table that a closed month depends on be emptied" {
  with_two_closed_months(_ => {
    // A rule refuses these before they run, so the error doesn't name it.
    with db.Pool = db.new_pool(), Db = test_db.of_scene() {
      expect db.execute("truncate books") fails error.Error { code: "55000", .. }
      expect db.execute("truncate payslip") fails error.Error { code: "55000", .. }
      expect db.execute("truncate allotment") fails error.Error { code: "55000", .. }
      expect db.execute("truncate adjustment") fails error.Error { code: "55000", .. }
      expect db.execute("truncate rate") fails error.Error { code: "55000", .. }
    }
  })
}

// ## Payments and runs

test "the database keeps a month's payments as they were made, and refuses a close without them" {
  with_payments_due((agency, _) => {
    jun = agency.ana.add_recipient("Jun")
    expect insert_payment("2026-09", jun) == "constraint"
    for refusal in [
      outcome("update payment set name = 'A thief'"),
      outcome("update payment set recipient_id = {jun} where id = {luz_payment}"),
      outcome("update payment set usd = 800 - usd where id <> {nena_payment}"),
      outcome("update payment set php = 44800 - php where id <> {nena_payment}"),
    ] {
      expect refusal == "payment_is_final"
    }

    expect outcome("delete from payment") == "payment_is_kept"
    expect outcome("""
      with totals as (insert into closed_month values ('2026-10', 58, 2, now(), 0, 1, 0, 1, 58))
      update books set closed_through = '2026-10'
      """)
      == "constraint"
  })
}

test "the database lets no payment be lost, sent twice or sent elsewhere, and keeps each run" {
  with_payments_sent((agency, _) => {
    expect agency.close("2026-10").status() == 201  // Payment 4 is now due to Luz.
    for refusal in [
      outcome("update payment set status = 'due'"),
      outcome("insert into sending values (1, 4, 'BDO 111')"),
      outcome("update payment set status = 'returned' where status = 'sent'"),
      outcome("update sending set reason = 'Closed'"),
    ] {
      expect refusal == "foreign_key"
    }

    for refusal in [
      outcome("update payment set status = 'sent'"),
      outcome("update payment set status = 'returned' where status = 'due'"),
      outcome("update payment set bank_account = 'A thief' where status = 'sent'"),
      outcome("""
        with returned as (update sending set reason = 'Closed')
        update payment set status = 'returned', bank_account = 'A thief' where status = 'sent'
        """),
    ] {
      expect refusal == "payment_has_its_last_account"
    }

    expect outcome("update payment set bank_account = 'A thief' where status = 'due'")
      == "account_changes_only_after_return"
    expect send_by_hand(luz_payment, "BDO 111") == "duplicate"
    expect send_by_hand(4, "A thief") == "account_changes_only_after_return"
    expect outcome("""
      with sent as (update payment set status = 'sent' where id = 4)
      insert into sending values (1, 4, 'BDO 111')
      """)
      == "run_has_its_payments"
    expect outcome("update sending set bank_account = 'A thief'") == "sending_is_final"
    expect outcome("""
      with removed as (delete from sending returning *)
      insert into sending select run_id, payment_id, bank_account from removed
      """)
      == "sending_is_kept"
    expect outcome("update bank_run set php = 1") == "run_is_final"
    expect send_by_hand(4, "BDO 111") == "wrote 1"
  })
}
