// The relatives that a seafarer sends money to. One is never edited, so that an allotment always
// leads to the account that it was given for.
import error
import json { Json }
import sql { Row }
import server/db { Page, Tx }
import server/http { Created }
import server/row
import server/verbs { Verbs }
import ./access
import ./books
import ./callers { Seafarer, Viewer }
import ./fields { Added, BankText, OfSeafarer, Paging }

pub fn add_routes(edit router: http.Router<callers.Login>) {
  router.read("GET /recipients", list_recipients)
  router.change("POST /recipients", add_recipient)
}

const max_recipients = 1000

data Recipient is Json, Row { id: Int, seafarer_id: Int, name: Text, bank_account: Text }

fn list_recipients(viewer: Viewer, filter: OfSeafarer, paging: Paging) -> Page<Recipient> {
  var rows = access.visible_recipients(viewer)
  if filter.seafarer_id is some(id) { rows = rows.where("seafarer_id = {id}") }
  db.page<Recipient>(rows, "id", paging.page())
}

data NewRecipient is Json { name: BankText, bank_account: BankText }

fn add_recipient(seafarer: Seafarer, edit tx: Tx, new: NewRecipient) -> Created<Added> {
  rows = access.own_recipients(seafarer, books.lock(seafarer.login, edit tx))
  if row.required(tx.one<Int>("select count(*) from {rows}")) >= max_recipients {
    fail error.conflict("You can have {max_recipients} recipients at most.", code: "too_many")
  }

  Created(row.required(tx.execute_one<Added>("""
    insert into {rows} (seafarer_id, name, bank_account)
    values ({seafarer.id}, {new.name}, {new.bank_account}) returning id
    """)))
}
