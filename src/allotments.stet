// A seafarer's standing instructions. To change one, they end it and add another.
import error
import json { Json }
import sql { Row }
import time { YearMonth }
import server/db { Page, Tx }
import server/http { Created }
import server/row
import server/verbs { Verbs }
import ./access
import ./books { Books }
import ./callers { Seafarer, Viewer }
import ./division { Priority }
import ./fields { Added, Month, OfSeafarer, Paging }
import ./money { Amount, Percent }

pub fn add_routes(edit router: http.Router<callers.Login>) {
  router.read("GET /allotments", list_allotments)
  router.change("POST /allotments", add_allotment)
  router.change("PUT /allotments/:id/end", end_allotment)
  router.change("DELETE /allotments/:id", remove_allotment)
}

const max_allotments = 100

// It has either an amount or a percent.
data Allotment {
  id: Int,
  seafarer_id: Int,
  recipient_id: Int,
  amount: Amount?,
  percent: Percent?,
  priority: Priority,
  first_month: YearMonth,
  last_month: YearMonth?,
}

Allotment is Json, Row

fn list_allotments(viewer: Viewer, filter: OfSeafarer, paging: Paging) -> Page<Allotment> {
  var rows = access.visible_allotments(viewer)
  if filter.seafarer_id is some(id) { rows = rows.where("seafarer_id = {id}") }
  db.page<Allotment>(rows, "id", paging.page())
}

data NewAllotment is Json {
  recipient_id: Int,
  amount: Amount? = none,
  percent: Percent? = none,
  priority: Priority,
  first_month: Month,
  last_month: Month? = none,
}

fn add_allotment(seafarer: Seafarer, edit tx: Tx, new: NewAllotment) -> Created<Added> {
  error.check((new.amount is none) != (new.percent is none), "Give either an amount or a percent.")
  if new.last_month is some(last) { check_order(new.first_month, last) }

  locked = books.lock(seafarer.login, edit tx)
  locked.check_open(new.first_month)
  recipients = access.own_recipients(seafarer, locked)
  recipient = tx.one<Int>("select id from {recipients} where id = {new.recipient_id}")
  recipient_id = error.check_field("recipient_id", recipient, "must be one of your recipients")
  check_room(seafarer, edit tx, locked)

  Created(row.required(tx.execute_one<Added>("""
    insert into {access.own_allotments(seafarer, locked)}
      (seafarer_id, recipient_id, amount, percent, priority, first_month, last_month)
    values ({seafarer.id}, {recipient_id}, {new.amount}, {new.percent}, {new.priority},
      {new.first_month}, {new.last_month})
    returning id
    """)))
}

fn check_order(first: YearMonth, last: YearMonth) {
  if last < first {
    fail error.with_field(error.bad_request("can't be before first_month"), "last_month")
  }
}

// Allotments that ended in a closed month don't count.
fn check_room(seafarer: Seafarer, edit tx: Tx, locked: Books) {
  var rows = access.own_allotments(seafarer, locked)
  if locked.closed_through is some(closed) {
    rows = rows.where("last_month is null or last_month > {closed}")
  }

  if row.required(tx.one<Int>("select count(*) from {rows}")) >= max_allotments {
    fail error.conflict("You can have {max_allotments} allotments at most.", code: "too_many")
  }
}

data End is Json { last_month: Month }

fn end_allotment(seafarer: Seafarer, edit tx: Tx, id: Int, end: End) {
  locked = books.lock(seafarer.login, edit tx)
  rows = access.own_allotments(seafarer, locked)
  allotment = error.found(tx.find<Allotment>(rows, id))
  if allotment.last_month == end.last_month { return }
  check_order(allotment.first_month, end.last_month)

  // One that ended in a closed month is history. Any other can lose only months that are open.
  if allotment.last_month is some(last) { locked.check_open(last) }
  locked.check_open(books.month_after(end.last_month))
  tx.save(rows, allotment, Allotment { ..allotment, last_month: end.last_month })
}

fn remove_allotment(seafarer: Seafarer, edit tx: Tx, id: Int) {
  locked = books.lock(seafarer.login, edit tx)
  rows = access.own_allotments(seafarer, locked)
  allotment = error.found(tx.find<Allotment>(rows, id))
  locked.check_open(allotment.first_month)
  tx.delete(rows, allotment)
}
