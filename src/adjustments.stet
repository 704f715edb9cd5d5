// What's added to a month's wages or taken from them, such as overtime or a cash advance.
import error
import json { Json }
import sql { Everyone, Row }
import time { YearMonth }
import server/db { Page, Tx }
import server/http { Created }
import server/row
import server/verbs { Verbs }
import ./access { Adjustments }
import ./accounts
import ./books { Books }
import ./callers { PayDesk, Viewer }
import ./contracts { Contract }
import ./fields { Added, Month, Name, OfSeafarer, Paging }
import ./money { Amount, Usd }
import ./payslip { AdjustmentKind, Payslip }
import ./wages { Difference }

pub fn add_routes(edit router: http.Router<callers.Login>) {
  router.read("GET /adjustments", list_adjustments)
  router.change("POST /adjustments", add_adjustment)
  router.change("DELETE /adjustments/:id", remove_adjustment)
}

data Adjustment is Json, Row {
  id: Int,
  seafarer_id: Int,
  month: YearMonth,
  kind: AdjustmentKind,
  amount: Usd,
  note: Text,
  for_month: YearMonth? = none,
}

fn list_adjustments(viewer: Viewer, filter: OfSeafarer, paging: Paging) -> Page<Adjustment> {
  var rows = access.visible_adjustments(viewer)
  if filter.seafarer_id is some(id) { rows = rows.where("seafarer_id = {id}") }
  db.page<Adjustment>(rows, "id", paging.page())
}

type EnteredKind = extra_pay | deduction

data NewAdjustment is Json {
  seafarer_id: Int,
  month: Month,
  kind: EnteredKind,
  amount: Amount,
  note: Name,
  for_month: Month? = none,
}

fn add_adjustment(desk: PayDesk, edit tx: Tx, new: NewAdjustment) -> Created<Added> {
  locked = books.lock(desk.login, edit tx)
  locked.check_open(new.month)
  accounts.check_role(desk, edit tx, "seafarer_id", new.seafarer_id, :seafarer)
  if new.for_month is some(closed) { locked.check_closed(closed) }

  (kind, amount) = match new.kind {
    :extra_pay => (AdjustmentKind.extra_pay, Usd(new.amount))
    :deduction => (AdjustmentKind.deduction, -new.amount)
  }

  Created(row.required(tx.execute_one<Added>("""
    insert into {access.adjustments_to_manage(desk, locked)}
      (seafarer_id, month, kind, amount, note, for_month)
    values ({new.seafarer_id}, {new.month}, {kind}, {amount}, {new.note}, {new.for_month})
    returning id
    """)))
}

fn remove_adjustment(desk: PayDesk, edit tx: Tx, id: Int) {
  locked = books.lock(desk.login, edit tx)
  rows = access.adjustments_to_manage(desk, locked)
  adjustment = error.found(tx.find<Adjustment>(rows, id))
  locked.check_open(adjustment.month)
  if adjustment.kind is :correction | :carried_over {
    fail error.conflict(
      "The service added that one. Offset it with another that has the same month and for_month.",
      code: "automatic",
    )
  }

  tx.delete(rows, adjustment)
}

// An adjustment that the service makes by itself.
pub data Automatic is Row {
  seafarer_id: Int,
  month: YearMonth,
  kind: AdjustmentKind,
  amount: Usd,
  note: Text,
  for_month: YearMonth? = none,
}

// Takes what each payslip leaves owing from the next month's wages.
pub fn carry_over(desk: PayDesk, edit tx: Tx, locked: Books, slips: [Payslip]) {
  claim before Tx.insert_all<Adjustments, Everyone, Automatic>(_, _, items, _) {
    items == debts_of(slips)
  }

  claim if succeeds { Tx.insert_all returned _ and Tx.insert_all.calls.size == 1 }

  _ = tx.insert_all(access.adjustments_to_manage(desk, locked), debts_of(slips))
}

pub fn debts_of(slips: [Payslip]) -> List<Automatic> {
  spec owing = slips.filter(slip => slip.owed > 0)
  claim result.size == owing.size
  claim every i, debt in result {
    debt.seafarer_id == owing[i].seafarer_id
      and owing[i].month.months_until(debt.month) == 1
      and debt.amount.units == -owing[i].owed.units
      and debt.kind == :carried_over
      and debt.for_month is none
  }

  slips.filter(slip => slip.owed > 0).map(slip => Automatic {
    seafarer_id: slip.seafarer_id,
    month: books.month_after(slip.month),
    kind: :carried_over,
    amount: -slip.owed,
    note: "Owed from {slip.month}",
  })
}

pub fn add_corrections(edit tx: Tx, locked: Books, changed: Contract, differences: [Difference]) {
  claim before Tx.insert_all<Adjustments, Everyone, Automatic>(_, _, items, _) {
    items == corrections_of(changed, differences, locked.first_open())
  }

  claim if succeeds { Tx.insert_all returned _ and Tx.insert_all.calls.size == 1 }

  corrections = corrections_of(changed, differences, locked.first_open())
  _ = tx.insert_all(access.corrections_for(locked, changed.seafarer_id), corrections)
}

pub fn corrections_of(
  changed: Contract,
  differences: [Difference],
  paying: YearMonth,
) -> List<Automatic> {
  claim result.size == differences.size
  claim every i, correction in result {
    correction.seafarer_id == changed.seafarer_id
      and correction.month == paying
      and correction.amount == differences[i].amount
      and correction.kind == :correction
      and correction.for_month == differences[i].month
  }

  differences.map(difference => Automatic {
    seafarer_id: changed.seafarer_id,
    month: paying,
    kind: :correction,
    amount: difference.amount,
    note: "Wages of closed months, after a change to contract {changed.id}",
    for_month: difference.month,
  })
}
