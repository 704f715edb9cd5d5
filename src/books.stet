// The books say how far the payroll is closed. Months close in order, so that's one month.
import error
import sql { Row }
import time { Date, YearMonth }
import server/db { Tx }
import server/row
import ./access
import ./callers { Login, PayDesk }
import ./fields
import ./locks

// Only this file makes one, and access.stet asks for it before it lets anything be written that pay
// depends on. So those writes take turns, and what one has checked is still true when it commits.
pub check Books { pub closed_through: YearMonth? }

data Stored is Row { closed_through: YearMonth? }

// Call this before reading anything that the write depends on.
pub fn lock(login: Login, edit tx: Tx) -> Books {
  Books { closed_through: locks.lock_books(login, edit tx) }
}

// The same, for the close itself.
pub fn lock_to_close(desk: PayDesk, edit tx: Tx) -> Books {
  Books { closed_through: locks.lock_books_to_close(desk.login, edit tx) }
}

// For a request that only reads.
pub fn closed_through(edit tx: Tx) -> YearMonth? {
  row.required(tx.one<Stored>("select closed_through from {access.books_row()}")).closed_through
}

pub fn is_closed(last_closed: YearMonth?, month: YearMonth) -> Bool {
  claim result == (last_closed is some(last) and last.months_until(month) < 1)

  last_closed is some(last) and month <= last
}

pub fn Books.check_open(self, month: YearMonth) {
  claim fails == is_closed(@closed_through, month)

  if is_closed(@closed_through, month) {
    fail error.conflict("That month is closed.", code: "month_closed")
  }
}

pub fn Books.check_closed(self, month: YearMonth) {
  claim succeeds == is_closed(@closed_through, month)

  if not is_closed(@closed_through, month) {
    fail error.conflict("That month isn't closed.", code: "not_closed")
  }
}

pub fn Books.first_open(self) -> YearMonth {
  claim if @closed_through is some(last) { last.months_until(result) == 1 }

  month_after(@closed_through else return fields.earliest_month)
}

pub fn Books.close_through(self, edit tx: Tx, month: YearMonth) {
  tx.must_change("update {access.books_row()} set closed_through = {month} where id = 1")
}

pub fn month_after(month: YearMonth) -> YearMonth {
  claim month.months_until(result) == 1

  month.plus_months(1) else panic("months end in 2999")
}

pub fn month_before(month: YearMonth) -> YearMonth {
  claim result.months_until(month) == 1

  month.plus_months(-1) else panic("months begin in 2000")
}

// Manila is eight hours ahead of UTC all year.
pub fn today_in_manila() -> Date { time.date(Clock.now() + 8h) }
