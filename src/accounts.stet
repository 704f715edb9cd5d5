// The admin adds accounts, and hands out their tokens.
import error
import json { Json }
import sql { Row }
import server/auth
import server/db { Page, Tx }
import server/http { Created }
import server/row
import server/verbs { Verbs }
import ./access { Role }
import ./callers { Admin, PayDesk, Viewer }
import ./fields { Added, Name, Paging }
import ./locks

pub fn add_routes(edit router: http.Router<callers.Login>) {
  router.read("GET /accounts", list_accounts)
  router.change("POST /accounts", add_account)

  // A token is never stored, so a retry can't be sent the same one. It gets a new one.
  router.change("POST /accounts/:id/token", replace_token, key: :ignored)
}

data Account is Json, Row { id: Int, name: Text, role: Role }

fn list_accounts(viewer: Viewer, paging: Paging) -> Page<Account> {
  db.page<Account>(access.visible_accounts(viewer), "id", paging.page())
}

data NewAccount is Json { name: Name, role: Role }

fn add_account(admin: Admin, edit tx: Tx, new: NewAccount) -> Created<Added> {
  accounts = access.accounts_to_manage(admin, locks.hold_token(admin.login, edit tx))
  Created(row.required(tx.execute_one<Added>("""
    insert into {accounts} (name, role) values ({new.name}, {new.role}) returning id
    """)))
}

// The account's last token stops working.
fn replace_token(admin: Admin, edit tx: Tx, id: Int) -> http.Response {
  if id == callers.admin_id {
    fail error.conflict("Change ADMIN_TOKEN to replace this account's token.", code: "admin_token")
  }

  accounts = access.accounts_to_manage(admin, locks.lock_to_replace_token(admin.login, edit tx, id))
  token = auth.new_token()
  tx.must_change("update {accounts} set token_hash = {token.hash} where id = {id}")
  http.json_with_token(201, "token", token)
}

// Fails with 400 unless the account that a request names in `field` has this role.
pub fn check_role(desk: PayDesk, edit tx: Tx, field: Str, id: Int, role: Role) {
  if tx.one<Role>("select role from {access.all_accounts(desk)} where id = {id}") != role {
    fail error.with_field(error.bad_request("must be the account of a {role}"), field)
  }
}
