// The shapes that several routes' requests and replies share.
import json { Json }
import sql { Row }
import time { Date, YearMonth }
import server/http
import server/owned

pub type Name = Text
  where not it.is_blank() and it.char_count() <= 100, "must have 1 to 100 characters"

// A name or an account that's entered for the bank's file, which the bank may read by lines. One
// that's already stored may not fit, so read that as a Text.
pub type BankText = Name
  where not it.chars.any(char => is_control(char)), "can't have a line break or a control character"

fn is_control(char: Char) -> Bool { Int(char) is 0x00..=0x1f | 0x7f..=0x9f | 0x2028 | 0x2029 }

// The reply to a request that adds a row.
pub data Added { id: Int }
pub Added is Json
pub Added is Row

pub type Day = Date where 2000 <= it.year <= 2999, "must be in the years 2000 to 2999"
pub type Month = YearMonth where 2000 <= it.year <= 2999, "must be in the years 2000 to 2999"

pub const earliest_month = YearMonth { year: 2000, month: 1 }

// Reads a list's `after` and `limit` from the query string.
pub type Paging = owned.Wanted<100>

// Narrows a list to one seafarer.
pub data OfSeafarer { seafarer_id: Int? = none }
pub OfSeafarer is http.Query
