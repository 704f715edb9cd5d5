// Who waits for whom, on all copies of the server. These are Postgres's advisory locks, which last
// until the transaction ends, and are given out in the order that they're asked for.
//
// A write waits for any close first, then holds its token, and then locks the books or the bank. So
// while it waits for a close, it has nothing that a run or a new token needs.
import sql
import server/db { Tx }

// ## Closes

// Waits for the writes that have got past `wait_for_close`, and holds back all later ones.
pub fn begin_close(edit tx: Tx) { lock(edit tx, "close") }

// No close can begin from then until this transaction ends.
pub fn wait_for_close(edit tx: Tx) { share(edit tx, "close") }

// ## Tokens

// Keeps the account's token from being replaced. An account's writes don't wait for each other
// here.
pub fn share_token(edit tx: Tx, account_id: Int) { share(edit tx, "token {account_id}") }

// Waits for the writes that share the account's token, and holds back all later ones.
pub fn lock_token(edit tx: Tx, account_id: Int) { lock(edit tx, "token {account_id}") }

// ## Locks by name

type Key {}

// Advisory locks belong to the whole database, which another schema may share.
fn key(name: Str) -> sql.Fragment<Key> { "hashtextextended(current_schema() || ' ' || {name}, 0)" }

fn lock(edit tx: Tx, name: Str) {
  _ = tx.one<Int>("select 1 from pg_advisory_xact_lock({key(name)})")
}

fn share(edit tx: Tx, name: Str) {
  _ = tx.one<Int>("select 1 from pg_advisory_xact_lock_shared({key(name)})")
}
