// A ship's captain confirms each joining, promotion and departure, once. The pay desk can correct
// or remove what was confirmed, but can't confirm anything itself.
import error
import json { Json }
import sql
import time { Date }
import server/db { Tx }
import server/http
import server/verbs { Verbs }
import ./access
import ./adjustments
import ./books { Books }
import ./callers { Officer, PayDesk }
import ./contracts { Contract }
import ./fields { Day }
import ./wages

pub fn add_routes(edit router: http.Router<callers.Login>) {
  router.change("PUT /contracts/:id/joining", confirm_joining)
  router.change("PUT /contracts/:id/departure", confirm_departure)
  router.change("PUT /contracts/:id/promotions/:promotion_id/start", confirm_promotion)
  router.change("DELETE /contracts/:id", remove_contract)
  router.change("DELETE /contracts/:id/departure", remove_departure)
  router.change("DELETE /contracts/:id/promotions/:promotion_id", remove_promotion)
}

// ## Confirming

// A voyage that's confirmed late needs both ends at once, if the seafarer has since joined another
// ship. Otherwise it would overlap that one.
data Joining is Json { on: Day, left_on: Day? = none }
data Confirmation is Json { on: Day }

fn confirm_joining(officer: Officer, edit tx: Tx, id: Int, joining: Joining) {
  revise(officer, edit tx, id, contract => {
    confirm(officer, edit contract.joined_on, joining.on)
    if joining.left_on is some(day) { confirm(officer, edit contract.left_on, day) }
  })
}

fn confirm_departure(officer: Officer, edit tx: Tx, id: Int, departure: Confirmation) {
  revise(officer, edit tx, id, contract => confirm(officer, edit contract.left_on, departure.on))
}

fn confirm_promotion(
  officer: Officer,
  edit tx: Tx,
  id: Int,
  promotion_id: Int,
  start: Confirmation,
) {
  revise(officer, edit tx, id, contract => {
    at = error.found(contract.promotions.find_where(promotion => promotion.id == promotion_id))
    confirm(officer, edit contract.promotions[at].starts_on, start.on)
  })
}

// A ship may be in any time zone, and this is the first in which a day begins.
const earliest_zone = 14h

fn confirm(officer: Officer, edit date: Date?, day: Date) {
  claim date == if succeeds { some(day) } else { old date }

  // Only a captain is ever the first to give a date, and only the pay desk ever changes one.
  claim if date != old date { officer.is_captain == (old date is none) }

  if officer.is_captain and date is not none and date != day {
    fail error.conflict(
      "Only the pay desk can correct a confirmed date.",
      code: "already_confirmed",
    )
  }

  if not officer.is_captain and date is none {
    fail error.forbidden("The ship's captain has to confirm this first.")
  }

  if day > time.date(Clock.now() + earliest_zone) {
    fail error.bad_request("That day hasn't come yet.", code: "in_the_future")
  }

  date = day
}

// ## Removing a mistake

fn remove_departure(desk: PayDesk, edit tx: Tx, id: Int) {
  revise(desk.as_officer(), edit tx, id, contract => contract.left_on = none)
}

fn remove_promotion(desk: PayDesk, edit tx: Tx, id: Int, promotion_id: Int) {
  revise(desk.as_officer(), edit tx, id, contract => {
    at = error.found(contract.promotions.find_where(promotion => promotion.id == promotion_id))
    _ = contract.promotions.remove(at)
  })
}

fn remove_contract(desk: PayDesk, edit tx: Tx, id: Int) {
  claim if succeeds {
    settle returned _ and settle.calls.size == 1 and Tx.delete.calls.size == 1
  }

  claim before settle(_, _, changed, was, now) {
    any other_contracts(_, _, removed) returned others {
      changed == removed
        and was == others + [removed]
        and now == others
        and Tx.delete<access.Contracts, sql.Everyone, Contract>(_, _, removed) called
    }
  }

  locked = books.lock(desk.login, edit tx)
  rows = access.contracts_to_manage(desk, locked)
  contract = contracts.find(edit tx, rows.read_only(), id)
  others = other_contracts(edit tx, locked, contract)
  tx.delete(rows, contract)
  settle(edit tx, locked, contract, others + [contract], others)
}

// ## Saving

// Edits one contract, and saves it if its dates still make sense.
fn revise(officer: Officer, edit tx: Tx, id: Int, change: fn(edit Contract) fails error.Error) {
  // Whatever is saved is settled, once, against the seafarer's whole service.
  claim if succeeds {
    settle returned _ and settle.calls.size == 1 and save.calls.size == 1
  }

  claim before settle(_, _, changed, was, now) {
    any save(_, _, _, before, after) returned _ {
      any other_contracts(_, _, edited) returned others {
        changed == before
          and edited == before
          and was == others + [before]
          and now == others + [after]
      }
    }
  }

  locked = books.lock(officer.login, edit tx)
  before = contracts.find(edit tx, access.contracts_to_confirm(officer, locked).read_only(), id)
  var after = copy before
  change(edit after)

  check_dates(after)
  others = other_contracts(edit tx, locked, before)
  if others.any(other => overlap(other, after)) {
    fail error.conflict("Another contract has them aboard on one of those days.", code: "overlap")
  }

  save(officer, edit tx, locked, before, after)
  settle(edit tx, locked, before, others + [before], others + [after])
}

// A closed month's payslips can't change. So if a seafarer's whole service would have earned more
// or less in one of those months than it did, the first open month gets a correction for it.
fn settle(edit tx: Tx, locked: Books, changed: Contract, before: [Contract], after: [Contract]) {
  claim before adjustments.add_corrections(_, _, contract, differences) {
    contract.seafarer_id == changed.seafarer_id
      and locked.closed_through is some(last)
      and differences == wages.differences(service_of(before), service_of(after), last)
  }

  claim if succeeds and locked.closed_through is not none {
    adjustments.add_corrections returned _ and adjustments.add_corrections.calls.size == 1
  }

  closed = locked.closed_through else return
  differences = wages.differences(service_of(before), service_of(after), closed)
  adjustments.add_corrections(edit tx, locked, changed, differences)
}

fn service_of(stored: [Contract]) -> List<wages.Contract> {
  stored.map(contract => contract.service())
}

fn other_contracts(edit tx: Tx, locked: Books, contract: Contract) -> List<Contract> {
  rows = access.whole_service(locked, contract.seafarer_id).where("id <> {contract.id}")
  contracts.load(edit tx, rows)
}

fn check_dates(contract: Contract) {
  claim if succeeds and contract.joined_on is some(joined) {
    contract.signed_on <= joined and contract.service().is_aboard(joined)
  }

  claim every promotion in contract.promotions {
    if succeeds and promotion.starts_on is some(day) { contract.service().is_aboard(day) }
  }

  starts = contract.promotions.filter_map(promotion => promotion.starts_on)
  joined = contract.joined_on else {
    if contract.left_on is none and starts.is_empty() { return }
    fail error.conflict("The joining has to be confirmed first.", code: "not_joined")
  }

  in_order =
    [contract.signed_on, joined] + starts.sorted() + [contract.left_on].filter_map(day => day)
  if not in_order.is_sorted() {
    fail error.conflict(
      "The dates have to run from signing to joining, promotions and departure.",
      code: "out_of_order",
    )
  }

  if Set.of(starts).size < starts.size {
    fail error.conflict("Another promotion starts on that day.", code: "same_day")
  }
}

fn overlap(a: Contract, b: Contract) -> Bool {
  claim result == any day: Date { a.service().is_aboard(day) and b.service().is_aboard(day) }

  a_joined = a.joined_on else return false
  b_joined = b.joined_on else return false
  day = max(a_joined, b_joined)
  a.service().is_aboard(day) and b.service().is_aboard(day)
}

fn save(officer: Officer, edit tx: Tx, locked: Books, before: Contract, after: Contract) {
  tx.save(access.contracts_to_confirm(officer, locked), before, after)

  promotions = access.promotions_to_confirm(officer, locked)
  for was in before.promotions {
    match after.promotions.first_where(promotion => promotion.id == was.id) {
      some(now) => tx.save(promotions, was, now)
      none => tx.delete(promotions, was)
    }
  }
}
