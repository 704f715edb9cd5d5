// The pay desk sends due payments to the bank in runs. A run keeps the account that each of its
// payments went to, so it reads the same whatever becomes of them. If the bank refuses a run's
// file, the payments that are out in it become due again.
import error
import json { Json }
import sql { Row }
import server/db { Page, Tx }
import server/http { Created }
import server/row
import server/verbs { Verbs }
import ./access
import ./callers { PayDesk, Viewer }
import ./fields { Name, Paging }
import ./locks
import ./money { Php, Usd }

pub fn add_routes(edit router: http.Router<callers.Login>) {
  router.read("GET /bank-runs", list_runs)

  // A full run takes a few seconds, and may have to wait for others.
  router.with(http.Options { cpu: 2s, time_limit: 5m }, large => {
    large.change("POST /bank-runs", make_run)
    large.change("POST /bank-runs/:id/refusal", refuse_run)
    large.query("GET /bank-runs/:id/file", show_file)
  })
}

const max_payments = 10_000

data BankRun is Json, Row {
  id: Int,
  made_by: Int,
  made_at: Moment,
  payments: Int,
  usd: Usd,
  php: Php,
}

fn list_runs(viewer: Viewer, paging: Paging) -> Page<BankRun> {
  db.page<BankRun>(access.visible_runs(viewer), "id desc", paging.page())
}

fn find_run(viewer: Viewer, edit tx: Tx, id: Int) -> BankRun {
  error.found(tx.find<BankRun>(access.visible_runs(viewer), id))
}

data Due is Row { id: Int, bank_account: Text, usd: Usd, php: Php }
data NewSending is Row { run_id: Int, payment_id: Int, bank_account: Text }

fn make_run(desk: PayDesk, edit tx: Tx) -> Created<BankRun> {
  locked = locks.lock_bank(desk.login, edit tx)
  payments = access.payments_to_send(desk, locked)
  due = tx.all<Due>("""
    select * from {payments} where status = 'due'
    order by month, seafarer_id, recipient_id limit {max_payments}
    """)
  if due.is_empty() {
    fail error.conflict("No payment is due.", code: "nothing_due")
  }

  (usd, php) = (due.sum(payment => payment.usd), due.sum(payment => payment.php))
  run = row.required(tx.execute_one<BankRun>("""
    insert into {access.runs_to_make(desk, locked)} (made_by, made_at, payments, usd, php)
    values ({desk.id}, {Clock.now()}, {due.size}, {usd}, {php}) returning *
    """))

  sendings = due.map(payment => NewSending {
    run_id: run.id,
    payment_id: payment.id,
    bank_account: payment.bank_account,
  })

  _ = tx.insert_all(access.sendings_to_record(desk, locked), sendings)

  ids = due.map(payment => payment.id)
  tx.execute("update {payments} set status = 'sent' where id = any({ids})")
  Created(run)
}

// `php` repeats the run's total, as a check against a mistyped id.
data Refusal is Json { reason: Name, php: Php }
data MadeDue is Json { payments: Int, usd: Usd, php: Php }

fn refuse_run(desk: PayDesk, edit tx: Tx, id: Int, refusal: Refusal) -> MadeDue {
  // Its writes need the lock, so a mistyped id changes nothing unless that run has the same total.
  claim before locks.lock_bank(_, _) {
    any find_run(_, _, found_id) returned run { found_id == id and run.php == refusal.php }
  }

  run = find_run(desk.as_viewer(), edit tx, id)
  if refusal.php != run.php {
    fail error.conflict("That isn't the run's total in pesos.", code: "wrong_total")
  }

  // This goes by the sending and not by the payment's status. A payment that came back from this
  // run may be `sent` in a later one, and would be paid twice if it became due.
  locked = locks.lock_bank(desk.login, edit tx)
  ids = tx.execute_all<Int>("""
    update {access.sendings_to_record(desk, locked)} set reason = {refusal.reason}
    where run_id = {run.id} and reason is null returning payment_id
    """)
  if ids.is_empty() {
    fail error.conflict("No payment is out in that run.", code: "nothing_sent")
  }

  due = tx.execute_all<Due>("""
    update {access.payments_to_send(desk, locked)} set status = 'due'
    where id = any({ids}) returning *
    """)

  MadeDue {
    payments: due.size,
    usd: due.sum(payment => payment.usd),
    php: due.sum(payment => payment.php),
  }
}

data FileLine is Row { payment_id: Int, name: Text, bank_account: Text, php: Php }

fn show_file(viewer: Viewer, edit tx: Tx, id: Int) -> http.Response {
  run = find_run(viewer, edit tx, id)
  payments = access.visible_payments(viewer)
  lines = tx.all<FileLine>("""
    select sending.payment_id, payment.name, sending.bank_account, payment.php
    from {access.sendings_under(payments)} join {payments} on payment.id = sending.payment_id
    where sending.run_id = {run.id}
    order by payment.month, payment.seafarer_id, payment.recipient_id
    """)

  var file = "payment_id,name,bank_account,php\r\n"
  for line in lines {
    file.add("{line.payment_id},{cell(line.name)},{cell(line.bank_account)},{line.php}\r\n")
  }

  http.bytes(200, "text/csv; charset=utf-8", file.into_bytes())
}

// The bank's program reads the file, so text that looks like a spreadsheet's formula is left alone.
// csv.Writer would also quote a cell that begins with a byte-order mark, which doesn't need it.
fn cell(text: Str) -> Text {
  if not text.bytes.any(byte => byte is ',' | '"' | '\r' | '\n') { return text }
  `"` + text.replace(`"`, `""`) + `"`
}
