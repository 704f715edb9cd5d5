// Who waits for whom, on all copies of the server. These are Postgres's advisory locks, which last
// until the transaction ends, and are given out in the order that they're asked for.
//
// A write waits for any close first, then holds its token, and then locks the books or the bank. So
// while it waits for a close, it has nothing that a run or a new token needs, except a connection.
// To leave some of those free, whatever waits for a close has to find a place, or gets 503.
import error
import sql
import server/db { Tx }

// ## Places

// A server has 14 connections for transactions, unless SQL_POOL is set. These take ten at most.
table Waiter | places: Int {
  write      | 9  // A close has one of these itself.
  new_token  | 1  // This is kept apart, so that a thief's writes can't take it.
}

fn take_place(edit tx: Tx, waiter: Waiter) {
  for place in 0..waiter.places {
    if try_lock(edit tx, "place {place} for a {waiter}") { return }
  }

  fail error.with_retry_after(
    error.unavailable("Too many writes are waiting for a close.", code: "closing"),
    5s,
  )
}

// ## Closes

// Waits for the writes that have got past `wait_for_close`, and holds back all later ones.
pub fn begin_close(edit tx: Tx, account_id: Int) {
  take_place(edit tx, :write)
  lock(edit tx, "close")
  lock(edit tx, "close by {account_id}")
}

// No close can begin from then until this transaction ends.
pub fn wait_for_close(edit tx: Tx) {
  if try_share(edit tx, "close") { return }
  take_place(edit tx, :write)
  share(edit tx, "close")
}

// If it isn't, it can't be until this transaction ends.
fn is_closing(edit tx: Tx, account_id: Int) -> Bool {
  not try_share(edit tx, "close by {account_id}")
}

// ## Tokens

// Keeps the account's token from being replaced. This waits only for an earlier `lock_token`.
pub fn share_token(edit tx: Tx, account_id: Int) {
  if try_share(edit tx, "token {account_id}") { return }
  if is_closing(edit tx, account_id) { take_place(edit tx, :write) }
  share(edit tx, "token {account_id}")
}

// Waits for the writes that share the account's token, and holds back all later ones.
pub fn lock_token(edit tx: Tx, account_id: Int) {
  if is_closing(edit tx, account_id) { take_place(edit tx, :new_token) }
  lock(edit tx, "token {account_id}")
}

// ## Locks by name

type Key {}

// Advisory locks belong to the whole database, which another schema may share.
fn key(name: Str) -> sql.Fragment<Key> { "hashtextextended(current_schema() || ' ' || {name}, 0)" }

fn lock(edit tx: Tx, name: Str) {
  _ = tx.one<Int>("select 1 from pg_advisory_xact_lock({key(name)})")
}

fn share(edit tx: Tx, name: Str) {
  _ = tx.one<Int>("select 1 from pg_advisory_xact_lock_shared({key(name)})")
}

// These two return false if they'd have to wait, even if only behind another that's waiting.
fn try_lock(edit tx: Tx, name: Str) -> Bool {
  tx.one<Bool>("select pg_try_advisory_xact_lock({key(name)})") == true
}

fn try_share(edit tx: Tx, name: Str) -> Bool {
  tx.one<Bool>("select pg_try_advisory_xact_lock_shared({key(name)})") == true
}
