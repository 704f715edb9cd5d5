// The books say how far the payroll is closed. Months close in order, so that's one month.
import sql { Row }
import time { Date, YearMonth }
import server/db { Tx }
import server/row
import ./access

// Only `lock` makes one, and access.stet asks for it before it lets anything be written that pay
// depends on. So those writes take turns, and what one has checked is still true when it commits.
pub check Books { pub closed_through: YearMonth? }

data Stored is Row { closed_through: YearMonth? }

// Call this before reading anything that the write depends on.
pub fn lock(edit tx: Tx) -> Books {
  stored =
    row.required(tx.one<Stored>("select closed_through from {access.books_row()} for update"))
  Books { closed_through: stored.closed_through }
}

// Manila is eight hours ahead of UTC all year.
pub fn today_in_manila() -> Date { time.date(Clock.now() + 8h) }
