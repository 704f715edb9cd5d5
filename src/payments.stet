// A close makes a payment for each transfer on its payslips, which is then due to go to the bank.
import error
import json { Json }
import sql { Everyone, Row }
import time { YearMonth }
import server/db { Page, Tx }
import server/http
import server/verbs { Verbs }
import ./access { Payments }
import ./books { Books }
import ./callers { PayDesk, Viewer }
import ./fields { Month, Paging }
import ./money { Php, Usd }
import ./payslip { Payslip }

pub fn add_routes(edit router: http.Router<callers.Login>) {
  router.query("GET /payments", list_payments)
}

pub type Status = due | sent | returned
pub Status is Row

// One run that a payment went out in. It has a reason only if the bank sent it back.
pub data Sending is Row { run_id: Int, bank_account: Text, reason: Text? }

// Its sendings are oldest first.
pub data Payment is Json {
  id: Int,
  month: YearMonth,
  seafarer_id: Int,
  recipient_id: Int,
  name: Text,
  bank_account: Text,
  usd: Usd,
  php: Php,
  status: Status,
  sendings: List<Sending> = [],
}

pub Payment is Row { skip sendings }

// ## Making

data NewPayment is Row {
  month: YearMonth,
  seafarer_id: Int,
  recipient_id: Int,
  name: Text,
  bank_account: Text,
  usd: Usd,
  php: Php,
}

pub fn add(desk: PayDesk, edit tx: Tx, locked: Books, slips: [Payslip]) {
  claim before Tx.insert_all<Payments, Everyone, NewPayment>(_, _, items, _) {
    items == slips.flat_map(slip => payments_of(slip))
  }

  claim if succeeds { Tx.insert_all returned _ and Tx.insert_all.calls.size == 1 }

  _ = tx.insert_all(access.payments_to_add(desk, locked), slips.flat_map(slip => payments_of(slip)))
}

fn payments_of(slip: Payslip) -> List<NewPayment> {
  claim result.size == slip.transfers.size
  claim every i, payment in result {
    payment.month == slip.month
      and payment.seafarer_id == slip.seafarer_id
      and payment.recipient_id == slip.transfers[i].recipient.id
      and payment.name == slip.transfers[i].recipient.name
      and payment.bank_account == slip.transfers[i].recipient.bank_account
      and payment.usd == slip.transfers[i].usd
      and payment.php == slip.transfers[i].php
  }

  // The family is sent all of the net wages that the seafarer doesn't keep, and no more.
  claim result.sum(payment => payment.usd.units) == slip.net.units - slip.remainder.units
  claim result.sum(payment => payment.php.units) == slip.family_php.units

  slip.transfers.map(transfer => NewPayment {
    month: slip.month,
    seafarer_id: slip.seafarer_id,
    recipient_id: transfer.recipient.id,
    name: transfer.recipient.name,
    bank_account: transfer.recipient.bank_account,
    usd: transfer.usd,
    php: transfer.php,
  })
}

// ## Reading

data Filter is http.Query { month: Month? = none, status: Status? = none, seafarer_id: Int? = none }

fn list_payments(viewer: Viewer, edit tx: Tx, filter: Filter, paging: Paging) -> Page<Payment> {
  var rows = access.visible_payments(viewer)
  if filter.month is some(month) { rows = rows.where("month = {month}") }
  if filter.status is some(status) { rows = rows.where("status = {status}") }
  if filter.seafarer_id is some(id) { rows = rows.where("seafarer_id = {id}") }

  var page = tx.page<Payment>(rows, "month, seafarer_id, recipient_id", paging.page())
  fill_in_sendings(edit tx, rows, edit page.items)
  page
}

// Fails with 404 if it isn't one of `rows`.
pub fn find(edit tx: Tx, rows: sql.Rows<Payments>, id: Int) -> Payment {
  var found = tx.all<Payment>("select * from {rows} where id = {id}")
  fill_in_sendings(edit tx, rows, edit found)
  error.found(found.pop())
}

data SendingRow is Row { payment_id: Int, sending: Sending }

fn fill_in_sendings(edit tx: Tx, rows: sql.Rows<Payments>, edit payments: List<Payment>) {
  ids = payments.map(payment => payment.id)
  found = tx.all<SendingRow>(
    "select * from {access.sendings_under(rows.where("id = any({ids})"))} order by run_id"
  )

  for edit payment in payments {
    payment.sendings = found.filter(own => own.payment_id == payment.id).map(own => own.sending)
  }
}
