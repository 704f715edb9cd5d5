// The pay desk closes each month, which stores its payslips for good. Until then they're estimates,
// which are worked out for each request.
import error
import json { AsText, Json }
import sql { Row }
import time { YearMonth }
import server/db { Page, Tx }
import server/http { Created }
import server/verbs { Verbs }
import ./access
import ./adjustments
import ./books { Books }
import ./callers { PayDesk, Viewer }
import ./fields { Month, OfSeafarer, Paging }
import ./money { Php, Rate, Usd }
import ./payments
import ./payroll { Payee }
import ./payslip { Payslip }
import ./rates

pub fn add_routes(edit router: http.Router<callers.Login>) {
  router.read("GET /months", list_closed_months)

  // The largest page of estimates takes half of the usual CPU limit, which is too close.
  router.with(http.Options { cpu: 2s }, large => {
    large.query("GET /months/:month/payslips", list_payslips)
  })

  router.with(http.Options { cpu: 60s, time_limit: 5m }, slow => {
    slow.change("POST /months/:month/close", close_month)
  })
}

data ClosedMonth is Json, Row {
  month: YearMonth,
  php_per_usd: Rate,
  closed_by: Int,
  closed_at: Moment,
  payslips: Int = 0,
  net: Usd = 0,
  remainder: Usd = 0,
  family_usd: Usd = 0,
  family_php: Php = 0,
}

fn ClosedMonth.add(edit self, slip: Payslip) {
  @payslips += 1
  @net += slip.net
  @remainder += slip.remainder
  @family_usd += slip.transfers.sum(transfer => transfer.usd)
  @family_php += slip.family_php
}

data StoredPayslip is Row { month: YearMonth, seafarer_id: Int, document: AsText<Payslip> }

// ## Reading

fn list_closed_months(viewer: Viewer, paging: Paging) -> Page<ClosedMonth> {
  db.page<ClosedMonth>(access.visible_closed_months(viewer), "month desc", paging.page())
}

data Payslips is Json { is_final: Bool, items: List<Payslip>, next: Text? }

fn list_payslips(
  viewer: Viewer,
  edit tx: Tx,
  month: Month,
  filter: OfSeafarer,
  paging: Paging,
) -> Payslips {
  is_final = books.is_closed(books.closed_through(edit tx), month)
  var rows = if is_final { paid_in(viewer, month) } else { payroll.payees(viewer, month, month) }
  if filter.seafarer_id is some(id) { rows = rows.where("seafarer_id = {id}") }
  var page = tx.page<Payee>(rows, "seafarer_id", paging.page())

  // A page with more back pay than fits in one batch ends early.
  if payroll.batches(viewer, edit tx, page.items, month) is [first, _, ..] {
    page =
      tx.page<Payee>(rows, "seafarer_id", db.PageRequest { ..paging.page(), limit: first.size })
  }

  items = if is_final {
    stored_payslips(viewer, edit tx, page.items, month)
  } else {
    payroll.work_out(viewer, edit tx, page.items, month, rates.for_month(edit tx, month))
  }

  Payslips { is_final, items, next: page.next }
}

fn paid_in(viewer: Viewer, month: YearMonth) -> sql.Rows<Payee> {
  "select seafarer_id from {access.visible_payslips(viewer)} where month = {month}"
}

fn stored_payslips(viewer: Viewer, edit tx: Tx, batch: [Payee], month: YearMonth) -> List<Payslip> {
  tx.all<StoredPayslip>("""
    select * from {access.visible_payslips(viewer)}
    where month = {month} and seafarer_id = any({batch.map(payee => payee.seafarer_id)})
    order by seafarer_id
    """)
    .map(stored => stored.document.value)
}

// ## Closing

fn close_month(desk: PayDesk, edit tx: Tx, month: Month) -> Created<ClosedMonth> {
  // Everyone who's found is paid, in a month that was open and then isn't, at that month's rate.
  claim before pay_everyone(_, _, locked, payees, totals) {
    not books.is_closed(locked.closed_through, month)
      and check_can_close(_, _, _, month) returned _
      and totals.month == month
      and rates.for_month(_, month) returned totals.php_per_usd
      and any Tx.all<Payee>(_, _) returned found { payees == found }
  }

  claim if succeeds { pay_everyone returned _ and pay_everyone.calls.size == 1 }
  claim if succeeds { Books.close_through(_, _, month) returned _ }

  locked = books.lock_to_close(desk, edit tx)
  check_can_close(desk, edit tx, locked, month)

  rate = rates.for_month(edit tx, month)
  var totals = ClosedMonth { month, php_per_usd: rate, closed_by: desk.id, closed_at: Clock.now() }
  payees = tx.all<Payee>(
    "select * from {payroll.payees(desk.as_viewer(), month, month)} order by seafarer_id"
  )
  pay_everyone(desk, edit tx, locked, payees, edit totals)

  tx.insert(access.months_to_close(desk, locked), totals)
  locked.close_through(edit tx, month)
  Created(totals)
}

// Stores a payslip for each of `payees`, at the month and the rate that `totals` has.
fn pay_everyone(
  desk: PayDesk,
  edit tx: Tx,
  locked: Books,
  payees: [Payee],
  edit totals: ClosedMonth,
) {
  claim if succeeds { totals.payslips == old totals.payslips + payees.size }
  claim if succeeds {
    every payee in payees { is_stored(payee, old totals.month, old totals.php_per_usd) }
  }

  (month, rate) = (totals.month, totals.php_per_usd)
  batches = payroll.batches(desk.as_viewer(), edit tx, payees, month)
  for at, batch in batches {
    invariant totals.payslips == old totals.payslips + batches[..at].flat_map(done => done).size
    invariant every payee in batches[..at].flat_map(done => done) { is_stored(payee, month, rate) }

    slips = payroll.work_out(desk.as_viewer(), edit tx, batch, month, rate)
    spec counted = totals.payslips
    for i, slip in slips {
      invariant totals.payslips == counted + i

      totals.add(slip)
    }

    store(desk, edit tx, locked, slips)
  }
}

spec fn is_stored(payee: Payee, month: YearMonth, rate: Rate) -> Bool {
  any store(_, _, _, slips) returned _ {
    any slip in slips {
      slip.seafarer_id == payee.seafarer_id and slip.month == month and slip.php_per_usd == rate
    }
  }
}

fn store(desk: PayDesk, edit tx: Tx, locked: Books, slips: [Payslip]) {
  claim if succeeds {
    adjustments.carry_over(_, _, _, slips) returned _ and adjustments.carry_over.calls.size == 1
  }

  claim if succeeds {
    payments.add(_, _, _, slips) returned _ and payments.add.calls.size == 1
  }

  claim if succeeds {
    any Tx.insert_all<access.Payslips, sql.Everyone, StoredPayslip>(_, _, items, _) returned _ {
      items.size == slips.size and every i, item in items {
        item.document.value == slips[i]
          and item.month == slips[i].month
          and item.seafarer_id == slips[i].seafarer_id
      }
    }
  }

  adjustments.carry_over(desk, edit tx, locked, slips)
  _ = tx.insert_all(
    access.payslips_to_store(desk, locked),
    slips.map(slip => StoredPayslip {
      month: slip.month,
      seafarer_id: slip.seafarer_id,
      document: AsText(slip),
    }),
  )
  payments.add(desk, edit tx, locked, slips)
}

// Earlier months in which there's nothing to pay are closed along with this one.
fn check_can_close(desk: PayDesk, edit tx: Tx, locked: Books, month: YearMonth) {
  // No day is paid before it's over, and no month is passed over in which someone was found to pay.
  claim if succeeds {
    any books.today_in_manila() returned today { month.last_day() < today }
  }

  claim if succeeds and locked.first_open() < month {
    Tx.one<Payee>(_, _) returned none and any payroll.payees(_, first, last) returned _ {
      first == locked.first_open() and last.months_until(month) == 1
    }
  }

  locked.check_open(month)
  if month.last_day() >= books.today_in_manila() {
    fail error.conflict("That month hasn't ended in Manila.", code: "not_ended")
  }

  unpaid = payroll.payees(desk.as_viewer(), locked.first_open(), books.month_before(month))
  if locked.first_open() < month and tx.one<Payee>("select * from {unpaid} limit 1") is not none {
    fail error.conflict("An earlier month has to be closed first.", code: "earlier_month_open")
  }
}
