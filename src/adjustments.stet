// What's added to a month's wages or taken from them, such as overtime or a cash advance.
import error
import json { Json }
import sql { Row }
import time { YearMonth }
import server/db { Page, Tx }
import server/http { Created }
import server/row
import server/verbs { Verbs }
import ./access { PayDesk, Viewer }
import ./accounts
import ./books { Books }
import ./contracts { Contract }
import ./fields { Added, Month, Name, OfSeafarer, Paging }
import ./money { Amount, Usd }
import ./payslip { AdjustmentKind, Payslip }
import ./wages { Difference }

pub fn add_routes(edit router: http.Router<Text>) {
  router.read("GET /adjustments", list_adjustments)
  router.change("POST /adjustments", add_adjustment)
  router.change("DELETE /adjustments/:id", remove_adjustment)
}

data Adjustment is Json, Row {
  id: Int,
  seafarer_id: Int,
  month: YearMonth,
  kind: AdjustmentKind,
  amount: Usd,
  note: Text,
  for_month: YearMonth? = none,
}

fn list_adjustments(viewer: Viewer, filter: OfSeafarer, paging: Paging) -> Page<Adjustment> {
  var rows = access.visible_adjustments(viewer)
  if filter.seafarer_id is some(id) { rows = rows.where("seafarer_id = {id}") }
  db.page<Adjustment>(rows, "id", paging.page())
}

type EnteredKind = extra_pay | deduction

data NewAdjustment is Json {
  seafarer_id: Int,
  month: Month,
  kind: EnteredKind,
  amount: Amount,
  note: Name,
}

fn add_adjustment(desk: PayDesk, edit tx: Tx, new: NewAdjustment) -> Created<Added> {
  locked = books.lock(edit tx)
  locked.check_open(new.month)
  accounts.check_role(desk, edit tx, "seafarer_id", new.seafarer_id, :seafarer)
  (kind, amount) = match new.kind {
    :extra_pay => (AdjustmentKind.extra_pay, Usd(new.amount))
    :deduction => (AdjustmentKind.deduction, -new.amount)
  }

  Created(row.required(tx.execute_one<Added>("""
    insert into {access.adjustments_to_manage(desk, locked)} (seafarer_id, month, kind, amount, note)
    values ({new.seafarer_id}, {new.month}, {kind}, {amount}, {new.note}) returning id
    """)))
}

fn remove_adjustment(desk: PayDesk, edit tx: Tx, id: Int) {
  locked = books.lock(edit tx)
  rows = access.adjustments_to_manage(desk, locked)
  adjustment = error.found(tx.find<Adjustment>(rows, id))
  locked.check_open(adjustment.month)
  if adjustment.kind is :correction | :carried_over {
    fail error.conflict("The service added that one. Offset it with another.", code: "automatic")
  }

  tx.delete(rows, adjustment)
}

// An adjustment that the service makes by itself.
data Automatic is Row {
  seafarer_id: Int,
  month: YearMonth,
  kind: AdjustmentKind,
  amount: Usd,
  note: Text,
  for_month: YearMonth? = none,
}

// Takes what each payslip leaves owing from the next month's wages.
pub fn carry_over(desk: PayDesk, edit tx: Tx, locked: Books, slips: [Payslip]) {
  debts = slips.filter(slip => slip.owed > 0).map(slip => Automatic {
    seafarer_id: slip.seafarer_id,
    month: books.month_after(slip.month),
    kind: :carried_over,
    amount: -slip.owed,
    note: "Owed from {slip.month}",
  })

  _ = tx.insert_all(access.adjustments_to_manage(desk, locked), debts)
}

pub fn add_corrections(edit tx: Tx, locked: Books, changed: Contract, differences: [Difference]) {
  corrections = differences.map(difference => Automatic {
    seafarer_id: changed.seafarer_id,
    month: locked.first_open(),
    kind: :correction,
    amount: difference.amount,
    note: "Wages of closed months, after a change to contract {changed.id}",
    for_month: difference.month,
  })

  _ = tx.insert_all(access.corrections_for(locked, changed.seafarer_id), corrections)
}
