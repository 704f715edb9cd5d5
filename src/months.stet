// Shows a month's payslips.
import json { Json }
import server/db { Tx }
import server/http
import server/verbs { Verbs }
import ./access { Viewer }
import ./fields { Month, OfSeafarer, Paging }
import ./payroll { Payee }
import ./payslip { Payslip }
import ./rates

pub fn add_routes(edit router: http.Router<Text>) {
  router.query("GET /months/:month/payslips", list_payslips)
}

data Payslips is Json { items: List<Payslip>, next: Text? }

fn list_payslips(
  viewer: Viewer,
  edit tx: Tx,
  month: Month,
  filter: OfSeafarer,
  paging: Paging,
) -> Payslips {
  var rows = payroll.payees(viewer, month, month)
  if filter.seafarer_id is some(id) { rows = rows.where("seafarer_id = {id}") }
  page = tx.page<Payee>(rows, "seafarer_id", paging.page())
  rate = rates.for_month(edit tx, month)
  Payslips { items: payroll.work_out(viewer, edit tx, page.items, month, rate), next: page.next }
}
