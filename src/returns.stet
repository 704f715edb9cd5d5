// The pay desk records the payments that the bank sends back. One of those goes out again only once
// it's resent, and only its seafarer can give it another account.
import error
import json { Json }
import sql { Everyone }
import server/db { Tx }
import server/http
import server/verbs { Verbs }
import ./access { Payments }
import ./callers { PayDesk, Resender }
import ./fields { BankText, Name }
import ./locks
import ./payments { Payment }

pub fn add_routes(edit router: http.Router<callers.Login>) {
  router.change("POST /bank-runs/:id/returns", add_return)
  router.change("DELETE /bank-runs/:id/returns/:payment_id", withdraw_return)
  router.change("POST /payments/:id/resend", resend)
}

// ## Changing a payment

// A payment that's sent is out in its last run and no other. Any other payment is out in none.
spec fn is_accounted_for(payment: Payment) -> Bool {
  last = payment.sendings.last() else return payment.status == :due
  if payment.status != :due and payment.bank_account != last.bank_account { return false }
  every at, sending in payment.sendings {
    (sending.reason is none) == (payment.status == :sent and at == payment.sendings.size - 1)
  }
}

// Whether a change leaves a payment accounted for, and keeps all that its runs' files show.
spec fn is_safe_change(before: Payment, after: Payment) -> Bool {
  (after.id, after.month, after.usd, after.php) == (before.id, before.month, before.usd, before.php)
    and (after.seafarer_id, after.recipient_id) == (before.seafarer_id, before.recipient_id)
    and after.name == before.name
    and (is_accounted_for(after) or not is_accounted_for(before))
    and after.sendings.size == before.sendings.size
    and every at, sending in after.sendings {
      sending.run_id == before.sendings[at].run_id
        and sending.bank_account == before.sendings[at].bank_account
    }
}

// Finds one of `rows`, changes it and saves its own row. Returns it as it was, and as it is now.
fn revise(
  edit tx: Tx,
  rows: sql.Writable<Payments, Everyone>,
  id: Int,
  change: fn(edit Payment) fails error.Error,
) -> (Payment, Payment) {
  claim before Tx.save<Payments, Everyone, Payment>(_, _, was, now) {
    payments.find(_, _, id) returned was and is_safe_change(was, now)
  }

  before = payments.find(edit tx, rows.read_only(), id)
  var after = copy before
  change(edit after)
  tx.save(rows, before, after)
  (before, after)
}

// ## Returning

data NewReturn is Json { payment_id: Int, reason: Name }

fn add_return(desk: PayDesk, edit tx: Tx, id: Int, new: NewReturn) {
  revise_with_reasons(
    desk,
    edit tx,
    new.payment_id,
    payment => mark_returned(edit payment, id, new.reason),
  )
}

fn mark_returned(edit payment: Payment, run_id: Int, reason: Text) {
  claim is_safe_change(old payment, payment) and payment.bank_account == old payment.bank_account

  // Only a payment that's out comes back, and only from the run that it's out in.
  claim if succeeds and is_accounted_for(old payment) {
    old payment.status == :sent
      and payment.status == :returned
      and payment.sendings.last() is some(last)
      and last.run_id == run_id
      and last.reason == reason
  }

  at = error.found(payment.sendings.find_where(sending => sending.run_id == run_id))
  if payment.sendings[at].reason is not none {
    fail error.conflict(
      "That payment has already come back from that run.",
      code: "already_returned",
    )
  }

  payment.sendings[at].reason = reason
  payment.status = :returned
}

fn withdraw_return(desk: PayDesk, edit tx: Tx, id: Int, payment_id: Int) {
  revise_with_reasons(desk, edit tx, payment_id, payment => undo_return(edit payment, id))
}

fn undo_return(edit payment: Payment, run_id: Int) {
  claim is_safe_change(old payment, payment)
  claim if succeeds {
    payment.status == :sent
      and (old payment).sendings.last() is some(last)
      and last.run_id == run_id
      and last.reason is not none
      and payment.bank_account == last.bank_account
  }

  at = error.found(
    payment.sendings.find_where(sending => sending.run_id == run_id and sending.reason is not none)
  )
  if at < payment.sendings.size - 1 {
    fail error.conflict("A later run has that payment.", code: "sent_again")
  }

  payment.sendings[at].reason = none
  payment.status = :sent
  payment.bank_account = payment.sendings[at].bank_account
}

// Revises a payment, and saves its sendings' reasons too, which only the pay desk may write.
fn revise_with_reasons(
  desk: PayDesk,
  edit tx: Tx,
  id: Int,
  change: fn(edit Payment) fails error.Error,
) {
  claim never uses Tx.save except [revise]

  locked = locks.lock_bank(desk.login, edit tx)
  (before, after) = revise(edit tx, access.payments_to_send(desk, locked), id, change)
  for at, sending in after.sendings {
    if sending == before.sendings[at] { continue }
    tx.must_change("""
      update {access.sendings_to_record(desk, locked)} set reason = {sending.reason}
      where payment_id = {id} and run_id = {sending.run_id}
      """)
  }
}

// ## Resending

data Resend is Json { bank_account: BankText? = none }

// The body is read twice, so that the pay desk gets 403 even for an account that isn't valid.
fn resend(
  caller: Resender,
  edit tx: Tx,
  id: Int,
  raw: http.Later<json.Doc>,
  body: http.Later<Resend>,
) {
  claim never uses Tx.save except [revise]

  if not caller.is_seafarer and raw.read().at("bank_account").has_value() {
    fail error.forbidden("Only the seafarer can give another account.")
  }

  given = body.read().bank_account
  rows = access.payments_to_resend(caller, locks.lock_bank(caller.login, edit tx))
  _ = revise(edit tx, rows, id, payment => make_due(edit payment, caller, given))
}

fn make_due(edit payment: Payment, caller: Resender, bank_account: BankText?) {
  // The route refuses the pay desk's account, and finds a seafarer only their own payments.
  require bank_account is none or caller.id == payment.seafarer_id

  claim is_safe_change(old payment, payment) and payment.sendings == old payment.sendings
  claim succeeds == (old payment.status == :returned)
  claim if succeeds { payment.status == :due }
  claim if succeeds and bank_account is some(given) { payment.bank_account == given }

  // Money goes elsewhere only after it has come back, and only where its seafarer says.
  claim if payment.bank_account != old payment.bank_account {
    old payment.status == :returned
      and bank_account is not none
      and caller.id == payment.seafarer_id
  }

  if payment.status != :returned {
    fail error.conflict("Only a returned payment can be sent again.", code: "not_returned")
  }

  payment.status = :due
  if bank_account is some(given) { payment.bank_account = given }
}
