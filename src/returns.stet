// The pay desk records the payments that the bank sends back. One of those goes out again only once
// it's resent, and only its seafarer can give it another account.
import error
import json { Json }
import server/db { Tx }
import server/http
import server/verbs { Verbs }
import ./access { PayDesk, Resender }
import ./fields { Name }
import ./payments { Payment }

pub fn add_routes(edit router: http.Router<access.Login>) {
  router.change("POST /bank-runs/:id/returns", add_return)
  router.change("DELETE /bank-runs/:id/returns/:payment_id", withdraw_return)
  router.change("POST /payments/:id/resend", resend)
}

// ## Returning

data NewReturn is Json { payment_id: Int, reason: Name }

fn add_return(desk: PayDesk, edit tx: Tx, id: Int, new: NewReturn) {
  revise(desk, edit tx, new.payment_id, payment => mark_returned(edit payment, id, new.reason))
}

fn mark_returned(edit payment: Payment, run_id: Int, reason: Text) {
  at = error.found(payment.sendings.find_where(sending => sending.run_id == run_id))
  if payment.sendings[at].reason is not none {
    fail error.conflict(
      "That payment has already come back from that run.",
      code: "already_returned",
    )
  }

  payment.sendings[at].reason = reason
  payment.status = :returned
}

fn withdraw_return(desk: PayDesk, edit tx: Tx, id: Int, payment_id: Int) {
  revise(desk, edit tx, payment_id, payment => undo_return(edit payment, id))
}

fn undo_return(edit payment: Payment, run_id: Int) {
  at = error.found(
    payment.sendings.find_where(sending => sending.run_id == run_id and sending.reason is not none)
  )
  if at < payment.sendings.size - 1 {
    fail error.conflict("A later run has that payment.", code: "sent_again")
  }

  payment.sendings[at].reason = none
  payment.status = :sent
  payment.bank_account = payment.sendings[at].bank_account
}

// Edits one payment, and saves it along with its sendings' reasons.
fn revise(desk: PayDesk, edit tx: Tx, id: Int, change: fn(edit Payment) fails error.Error) {
  locked = access.lock_bank(edit tx)
  rows = access.payments_to_send(desk, locked)
  before = payments.find(edit tx, rows.read_only(), id)
  var after = copy before
  change(edit after)

  tx.save(rows, before, after)
  for at, sending in after.sendings {
    if sending == before.sendings[at] { continue }
    tx.must_change("""
      update {access.sendings_to_record(desk, locked)} set reason = {sending.reason}
      where payment_id = {id} and run_id = {sending.run_id}
      """)
  }
}

// ## Resending

data Resend is Json { bank_account: Name? = none }

// The body is read twice, so that the pay desk gets 403 even for an account that isn't valid.
fn resend(
  caller: Resender,
  edit tx: Tx,
  id: Int,
  raw: http.Later<json.Doc>,
  body: http.Later<Resend>,
) {
  if not caller.is_seafarer and raw.read().at("bank_account").has_value() {
    fail error.forbidden("Only the seafarer can give another account.")
  }

  given = body.read().bank_account
  rows = access.payments_to_resend(caller, access.lock_bank(edit tx))
  before = payments.find(edit tx, rows.read_only(), id)
  var after = copy before
  make_due(edit after, caller, given)
  tx.save(rows, before, after)
}

fn make_due(edit payment: Payment, caller: Resender, bank_account: Name?) {
  require bank_account is none or caller.id == payment.seafarer_id

  if payment.status != :returned {
    fail error.conflict("Only a returned payment can be sent again.", code: "not_returned")
  }

  payment.status = :due
  if bank_account is some(given) { payment.bank_account = given }
}
