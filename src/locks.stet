// Who waits for whom, on all copies of the server. Each write takes its locks by one of these
// functions, in order from left to right, and keeps them until its transaction ends:
//
//                          The close  The token to replace  Its caller's token  A row
//   lock_books_to_close    alone      -                     shared              books
//   lock_books             shared     -                     shared              books
//   lock_bank              -          -                     shared              bank_lock
//   lock_to_replace_token  -          alone                 shared              -
//   hold_token             -          -                     shared              -
//
// So while a write waits for a close, it has nothing that a run or a new token needs, except a
// connection. To leave some of those free, it first has to find a place, or gets 503.
//
// Replacing a token is the one write that locks two tokens, and it can deadlock, as its comment
// says. Triggers in database.stet lock the books' row for another program's writes.
import error
import sql
import time { YearMonth }
import server/db { Tx }
import server/row
import ./access
import ./callers { Login }

// access.stet lets nothing be written without one of these, or a `Books` or a `BankLock`.
pub check HeldToken {}

// Whatever changes a payment needs one of these, so runs, refusals, returns and resends take turns.
// A close only adds payments, so it doesn't wait for them.
pub check BankLock {}

// ## What each kind of write takes

// Waits for the writes that share the close's lock, and holds back all later ones. Returns the last
// closed month, from which books.stet makes a `Books`.
pub fn lock_books_to_close(login: Login, edit tx: Tx) -> YearMonth? {
  take_place(edit tx, :write)
  take_alone(edit tx, :close)
  take_alone(edit tx, :close_by(login.account_id))
  lock_books_row(hold_token(login, edit tx), edit tx)
}

// The same, for any other write that pay depends on. It waits for a close, and then none can begin.
pub fn lock_books(login: Login, edit tx: Tx) -> YearMonth? {
  if not try_shared(edit tx, :close) {
    take_place(edit tx, :write)
    take_shared(edit tx, :close)
  }

  lock_books_row(hold_token(login, edit tx), edit tx)
}

fn lock_books_row(_: HeldToken, edit tx: Tx) -> YearMonth? {
  row.required(tx.one<YearMonth?>("select closed_through from {access.books_row()} for update"))
}

// Call this before reading any payment that the write depends on.
pub fn lock_bank(login: Login, edit tx: Tx) -> BankLock {
  _ = hold_token(login, edit tx)
  _ = row.required(tx.one<Int>("select id from {access.bank_lock_row()} for update"))
  BankLock {}
}

// Waits for the writes that hold the account's token, and holds back all later ones. One of those
// may be a close, so the admin's own token is held only afterward.
//
// Two admins who replace each other's tokens at once can therefore deadlock. This relies on
// Postgres to end one transaction, after its deadlock_timeout of a second, and on server/db to run
// that one again. It then finds that its token has ended, and gets 401.
pub fn lock_to_replace_token(admin: Login, edit tx: Tx, account_id: Int) -> HeldToken {
  if is_closing(edit tx, account_id) { take_place(edit tx, :new_token) }
  take_alone(edit tx, :token(account_id))
  hold_token(admin, edit tx)
}

// Keeps the caller's token from being replaced until this write is over, or fails with 401 if it
// has been. It waits only for a replacement that was asked for earlier.
//
// The row's lock is what makes that safe, whichever program replaces the token. But alone it would
// let a stream of overlapping writes put the replacement off for ever.
pub fn hold_token(login: Login, edit tx: Tx) -> HeldToken {
  hash = login.token_hash else return HeldToken {}
  if not try_shared(edit tx, :token(login.account_id)) {
    if is_closing(edit tx, login.account_id) { take_place(edit tx, :write) }
    take_shared(edit tx, :token(login.account_id))
  }

  _ = tx.one<Int>("select id from {access.account_with_token(hash)} for share")
    else fail callers.token_ended()
  HeldToken {}
}

// If it isn't, it can't be until this transaction ends.
fn is_closing(edit tx: Tx, account_id: Int) -> Bool {
  not try_shared(edit tx, :close_by(account_id))
}

// ## Places to wait for a close

// A server has 14 connections for transactions, unless SQL_POOL is set. These take ten at most.
table Waiter | places: Int {
  write      | 9  // A close has one of these itself.
  new_token  | 1  // This is kept apart, so that a thief's writes can't take it.
}

fn take_place(edit tx: Tx, waiter: Waiter) {
  for number in 0..waiter.places {
    if try_alone(edit tx, :place(waiter, number)) { return }
  }

  fail error.with_retry_after(
    error.unavailable("Too many writes are waiting for a close.", code: "closing"),
    5s,
  )
}

// ## Postgres's advisory locks

// Each is given out in the order that it's asked for. `close_by` only shows who is closing.
type Lock = close | close_by(account_id: Int) | token(account_id: Int) | place(Waiter, Int)

// An older build that's still running takes the same locks, so these names must never change.
fn Lock.label(self) -> Text {
  match self {
    :close => "close"
    :close_by(account_id) => "close by {account_id}"
    :token(account_id) => "token {account_id}"
    :place(waiter, number) => "place {number} for a {waiter}"
  }
}

type Key {}

// Advisory locks belong to the whole database, which another schema may share.
fn Lock.key(self) -> sql.Fragment<Key> {
  "hashtextextended(current_schema() || ' ' || {@label()}, 0)"
}

fn take_alone(edit tx: Tx, lock: Lock) {
  _ = tx.one<Int>("select 1 from pg_advisory_xact_lock({lock.key()})")
}

fn take_shared(edit tx: Tx, lock: Lock) {
  _ = tx.one<Int>("select 1 from pg_advisory_xact_lock_shared({lock.key()})")
}

// These two return false if they'd have to wait, even if only behind another that's waiting.
fn try_alone(edit tx: Tx, lock: Lock) -> Bool {
  tx.one<Bool>("select pg_try_advisory_xact_lock({lock.key()})") == true
}

fn try_shared(edit tx: Tx, lock: Lock) -> Bool {
  tx.one<Bool>("select pg_try_advisory_xact_lock_shared({lock.key()})") == true
}
