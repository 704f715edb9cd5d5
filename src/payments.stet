// A close makes a payment for each transfer on its payslips, which is then due to go to the bank.
import json { Json }
import sql { Row }
import time { YearMonth }
import server/db { Page, Tx }
import server/http
import server/verbs { Verbs }
import ./access { PayDesk, Viewer }
import ./books { Books }
import ./fields { Month, Paging }
import ./money { Php, Usd }
import ./payslip { Payslip }

pub fn add_routes(edit router: http.Router<access.Login>) {
  router.query("GET /payments", list_payments)
}

type Status = due | sent | returned
Status is Row

data Payment is Json, Row {
  id: Int,
  month: YearMonth,
  seafarer_id: Int,
  recipient_id: Int,
  name: Text,
  bank_account: Text,
  usd: Usd,
  php: Php,
  status: Status,
}

// ## Making

data NewPayment is Row {
  month: YearMonth,
  seafarer_id: Int,
  recipient_id: Int,
  name: Text,
  bank_account: Text,
  usd: Usd,
  php: Php,
}

pub fn add(desk: PayDesk, edit tx: Tx, locked: Books, slips: [Payslip]) {
  _ = tx.insert_all(access.payments_to_add(desk, locked), slips.flat_map(slip => payments_of(slip)))
}

fn payments_of(slip: Payslip) -> List<NewPayment> {
  slip.transfers.map(transfer => NewPayment {
    month: slip.month,
    seafarer_id: slip.seafarer_id,
    recipient_id: transfer.recipient.id,
    name: transfer.recipient.name,
    bank_account: transfer.recipient.bank_account,
    usd: transfer.usd,
    php: transfer.php,
  })
}

// ## Reading

data Filter is http.Query { month: Month? = none, status: Status? = none, seafarer_id: Int? = none }

fn list_payments(viewer: Viewer, edit tx: Tx, filter: Filter, paging: Paging) -> Page<Payment> {
  var rows = access.visible_payments(viewer)
  if filter.month is some(month) { rows = rows.where("month = {month}") }
  if filter.status is some(status) { rows = rows.where("status = {status}") }
  if filter.seafarer_id is some(id) { rows = rows.where("seafarer_id = {id}") }

  tx.page<Payment>(rows, "month, seafarer_id, recipient_id", paging.page())
}
