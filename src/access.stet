// Which rows each role may reach. A statement takes each table from one of these functions, so a
// handler can't forget whose rows it's working on.

import error
import json { Json }
import sql { Row }
import server/tables
import ./books { Books }
import ./callers { Admin, Officer, PayDesk, Resender, Seafarer, Viewer }
import ./locks { BankLock, HeldToken }

// No role includes another. In particular the pay desk can't issue tokens, so it can't act as a
// seafarer or a captain.
pub type Role = seafarer | captain | pay_desk | admin
pub Role is Json
pub Role is Row

// ## Accounts

pub type Accounts {}

Accounts is tables.Shared {
  name = "account"
  fixed = ["role"]
}

data TokenOwner is Row { id: Int, role: Role }

// Returns the id and the role of the account that has this token.
pub fn token_owner(hash: [u8; 32]) -> (Int, Role)? {
  owner = try Accounts.whole().find_by_token<TokenOwner>("token_hash", hash)
  (owner.id, owner.role)
}

// It has no row once that token is replaced. It's writable only so that it can be locked.
pub fn account_with_token(hash: [u8; 32]) -> sql.Writable<Accounts, sql.Everyone> {
  Accounts.rows().where("token_hash = {hash}")
}

pub fn accounts_to_manage(_admin: Admin, _: HeldToken) -> sql.Writable<Accounts, sql.Everyone> {
  Accounts.rows()
}

pub fn all_accounts(_: PayDesk) -> sql.Rows<Accounts> { Accounts.rows().read_only() }

pub fn visible_accounts(viewer: Viewer) -> sql.Rows<Accounts> {
  match viewer.role {
    :admin | :pay_desk => Accounts.rows().read_only()
    :seafarer | :captain => Accounts.rows().where("id = {viewer.id}").read_only()
  }
}

// ## Ships

pub type Ships {}
Ships is tables.Shared { name = "ship" }

pub fn ships_to_manage(_desk: PayDesk, _: HeldToken) -> sql.Writable<Ships, sql.Everyone> {
  Ships.rows()
}

pub fn visible_ships(viewer: Viewer) -> sql.Rows<Ships> {
  match viewer.role {
    :pay_desk => Ships.rows().read_only()
    :captain => Ships.rows().where("captain_id = {viewer.id}").read_only()
    :seafarer | :admin => fail error.forbidden()
  }
}

// ## The books

pub type BooksRow {}
BooksRow is tables.Shared { name = "books" }

// package.stet lets only books.stet and locks.stet call this.
pub fn books_row() -> sql.Writable<BooksRow, sql.Everyone> { BooksRow.rows() }

// ## Contracts

pub type Contracts {}

Contracts is tables.Shared {
  name = "contract"
  fixed = ["seafarer_id", "ship_id", "monthly_wage"]
}

pub type Promotions {}

Promotions is tables.Shared {
  name = "promotion"
  fixed = ["contract_id", "monthly_wage"]
}

pub fn contracts_to_manage(_desk: PayDesk, _: Books) -> sql.Writable<Contracts, sql.Everyone> {
  Contracts.rows()
}

pub fn promotions_to_manage(_desk: PayDesk, _: Books) -> sql.Writable<Promotions, sql.Everyone> {
  Promotions.rows()
}

fn contracts_under(captain_id: Int) -> sql.Writable<Contracts, sql.Everyone> {
  Contracts.rows()
    .where("ship_id in (select ship.id from {Ships.rows()} where ship.captain_id = {captain_id})")
}

pub fn contracts_to_confirm(officer: Officer, _: Books) -> sql.Writable<Contracts, sql.Everyone> {
  if officer.is_captain { contracts_under(officer.id) } else { Contracts.rows() }
}

pub fn promotions_to_confirm(
  officer: Officer,
  locked: Books,
) -> sql.Writable<Promotions, sql.Everyone> {
  contracts = contracts_to_confirm(officer, locked)
  Promotions.rows().where("contract_id in (select contract.id from {contracts})")
}

// A seafarer's contracts on every ship, to check a change against. They aren't for showing, so
// package.stet lets only service.stet call this.
pub fn whole_service(_: Books, seafarer_id: Int) -> sql.Rows<Contracts> {
  Contracts.rows().where("seafarer_id = {seafarer_id}").read_only()
}

pub fn visible_contracts(viewer: Viewer) -> sql.Rows<Contracts> {
  match viewer.role {
    :pay_desk => Contracts.rows().read_only()
    :captain => contracts_under(viewer.id).read_only()
    :seafarer => Contracts.rows().where("seafarer_id = {viewer.id}").read_only()
    :admin => fail error.forbidden()
  }
}

pub fn promotions_under(contracts: sql.Rows<Contracts>) -> sql.Rows<Promotions> {
  Promotions.rows().where("contract_id in (select contract.id from {contracts})").read_only()
}

// ## A seafarer's money

// The pay desk sees everyone's, and a seafarer their own. A captain sees none of it.
fn private_to<T: sql.Named>(viewer: Viewer, rows: sql.Rows<T>) -> sql.Rows<T> {
  match viewer.role {
    :pay_desk => rows
    :seafarer => rows.where("seafarer_id = {viewer.id}")
    :captain | :admin => fail error.forbidden()
  }
}

pub type Recipients {}

Recipients is tables.Shared {
  name = "recipient"
  fixed = ["seafarer_id", "name", "bank_account"]
}

pub fn own_recipients(seafarer: Seafarer, _: Books) -> sql.Writable<Recipients, sql.Everyone> {
  Recipients.rows().restrict_to("seafarer_id = {seafarer.id}")
}

pub fn visible_recipients(viewer: Viewer) -> sql.Rows<Recipients> {
  private_to(viewer, Recipients.rows().read_only())
}

pub type Allotments {}

Allotments is tables.Shared {
  name = "allotment"
  fixed = ["seafarer_id", "recipient_id", "amount", "percent", "priority", "first_month"]
}

pub fn own_allotments(seafarer: Seafarer, _: Books) -> sql.Writable<Allotments, sql.Everyone> {
  Allotments.rows().restrict_to("seafarer_id = {seafarer.id}")
}

pub fn visible_allotments(viewer: Viewer) -> sql.Rows<Allotments> {
  private_to(viewer, Allotments.rows().read_only())
}

pub type Adjustments {}
Adjustments is tables.Shared { name = "adjustment" }

pub fn adjustments_to_manage(_desk: PayDesk, _: Books) -> sql.Writable<Adjustments, sql.Everyone> {
  Adjustments.rows()
}

// A captain's late confirmation adds one of these, so it takes no PayDesk.
pub fn corrections_for(_: Books, seafarer_id: Int) -> sql.Writable<Adjustments, sql.Everyone> {
  Adjustments.rows().restrict_to("seafarer_id = {seafarer_id} and kind = 'correction'")
}

pub fn visible_adjustments(viewer: Viewer) -> sql.Rows<Adjustments> {
  private_to(viewer, Adjustments.rows().read_only())
}

// ## Exchange rates

pub type Rates {}
Rates is tables.Shared { name = "rate" }

pub fn rates() -> sql.Rows<Rates> { Rates.rows().read_only() }

pub fn rates_to_manage(_desk: PayDesk, _: Books) -> sql.Writable<Rates, sql.Everyone> {
  Rates.rows()
}

// ## Closed months

pub type ClosedMonths {}
ClosedMonths is tables.Shared { name = "closed_month" }

pub fn visible_closed_months(viewer: Viewer) -> sql.Rows<ClosedMonths> {
  match viewer.role {
    :pay_desk => ClosedMonths.rows().read_only()
    :seafarer | :captain | :admin => fail error.forbidden()
  }
}

pub fn months_to_close(_desk: PayDesk, _: Books) -> sql.Writable<ClosedMonths, sql.Everyone> {
  ClosedMonths.rows()
}

pub type Payslips {}
Payslips is tables.Shared { name = "payslip" }

pub fn payslips_to_store(_desk: PayDesk, _: Books) -> sql.Writable<Payslips, sql.Everyone> {
  Payslips.rows()
}

pub fn visible_payslips(viewer: Viewer) -> sql.Rows<Payslips> {
  private_to(viewer, Payslips.rows().read_only())
}

// ## Payments

pub type BankLockRow {}
BankLockRow is tables.Shared { name = "bank_lock" }

// package.stet lets only locks.stet call this.
pub fn bank_lock_row() -> sql.Writable<BankLockRow, sql.Everyone> { BankLockRow.rows() }

pub type Payments {}

Payments is tables.Shared {
  name = "payment"
  fixed = ["month", "seafarer_id", "recipient_id", "name", "usd", "php"]
}

pub fn payments_to_add(_desk: PayDesk, _: Books) -> sql.Writable<Payments, sql.Everyone> {
  Payments.rows()
}

pub fn payments_to_send(_desk: PayDesk, _: BankLock) -> sql.Writable<Payments, sql.Everyone> {
  Payments.rows()
}

pub fn payments_to_resend(caller: Resender, _: BankLock) -> sql.Writable<Payments, sql.Everyone> {
  if caller.is_seafarer {
    Payments.rows().where("seafarer_id = {caller.id}")
  } else {
    Payments.rows()
  }
}

pub fn visible_payments(viewer: Viewer) -> sql.Rows<Payments> {
  private_to(viewer, Payments.rows().read_only())
}

// ## Bank runs

pub type BankRuns {}
BankRuns is tables.Shared { name = "bank_run" }

pub fn runs_to_make(_desk: PayDesk, _: BankLock) -> sql.Writable<BankRuns, sql.Everyone> {
  BankRuns.rows()
}

pub fn visible_runs(viewer: Viewer) -> sql.Rows<BankRuns> {
  match viewer.role {
    :pay_desk => BankRuns.rows().read_only()
    :seafarer | :captain | :admin => fail error.forbidden()
  }
}

pub type Sendings {}

Sendings is tables.Shared {
  name = "sending"
  fixed = ["run_id", "payment_id", "bank_account"]
}

pub fn sendings_to_record(_desk: PayDesk, _: BankLock) -> sql.Writable<Sendings, sql.Everyone> {
  Sendings.rows()
}

pub fn sendings_under(payments: sql.Rows<Payments>) -> sql.Rows<Sendings> {
  Sendings.rows().where("payment_id in (select payment.id from {payments})").read_only()
}
