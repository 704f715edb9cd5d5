// The pay desk enters exchange rates, one for a day at most.
import error
import json { Json }
import sql { Row }
import time { Date, YearMonth }
import server/db { Page, Tx }
import server/http
import server/verbs { Verbs }
import ./access
import ./books
import ./callers { PayDesk, Viewer }
import ./fields { Day, Paging }
import ./money { Rate }

pub fn add_routes(edit router: http.Router<callers.Login>) {
  router.read("GET /rates", list_rates)
  router.change("PUT /rates/:day", set_rate)
  router.change("DELETE /rates/:day", remove_rate)
}

data DailyRate is Json, Row { day: Date, php_per_usd: Rate }

fn list_rates(_: Viewer, paging: Paging) -> Page<DailyRate> {
  db.page<DailyRate>(access.rates(), "day desc", paging.page())
}

data NewRate is Json { php_per_usd: Rate }

fn set_rate(desk: PayDesk, edit tx: Tx, day: Day, new: NewRate) {
  if day > books.today_in_manila() {
    fail error.bad_request("That day hasn't come yet.", code: "in_the_future")
  }

  locked = books.lock(desk.login, edit tx)
  locked.check_open(day.year_month())
  tx.execute("""
    insert into {access.rates_to_manage(desk, locked)} (day, php_per_usd)
    values ({day}, {new.php_per_usd})
    on conflict (day) do update set php_per_usd = excluded.php_per_usd
    """)
}

fn remove_rate(desk: PayDesk, edit tx: Tx, day: Day) {
  locked = books.lock(desk.login, edit tx)
  locked.check_open(day.year_month())
  tx.must_change("delete from {access.rates_to_manage(desk, locked)} where day = {day}")
}

// Returns the month's latest rate. An earlier month's could be badly out of date, so it's never
// used.
pub fn for_month(edit tx: Tx, month: YearMonth) -> Rate {
  tx.one<Rate>("""
    select php_per_usd from {access.rates()}
    where day between {month.first_day()} and {month.last_day()} order by day desc limit 1
    """)
    else fail error.conflict("That month has no exchange rate yet.", code: "no_rate")
}
