// The pay desk enters contracts and promotions, with their ranks and wages. Neither earns anything
// until a captain has confirmed it.
import error
import json { Json }
import sql { Row }
import time { Date }
import server/db { Page, Tx }
import server/http { Created }
import server/row
import server/verbs { Verbs }
import ./access { Contracts }
import ./accounts
import ./books
import ./callers { PayDesk, Viewer }
import ./fields { Added, Day, Name, Paging }
import ./money { Amount }
import ./wages { Terms }

pub fn add_routes(edit router: http.Router<callers.Login>) {
  router.query("GET /contracts", list_contracts)
  router.query("GET /contracts/:id", show_contract)
  router.change("POST /contracts", add_contract)
  router.change("POST /contracts/:id/promotions", add_promotion)
}

pub data Promotion { id: Int, contract_id: Int, rank: Text, monthly_wage: Amount, starts_on: Date? }
pub Promotion is Json { writes_null = true }
pub Promotion is Row

pub data Contract {
  id: Int,
  seafarer_id: Int,
  ship_id: Int,
  rank: Text,
  monthly_wage: Amount,
  signed_on: Date,
  joined_on: Date?,
  left_on: Date?,
  promotions: List<Promotion> = [],
}

pub Contract is Json { writes_null = true }
pub Contract is Row { skip promotions }

// The part of it that wages depend on.
pub fn Contract.service(self) -> wages.Contract {
  wages.Contract {
    id: @id,
    terms: Terms { rank: @rank, monthly_wage: @monthly_wage },
    joined_on: @joined_on,
    left_on: @left_on,
    promotions: @promotions.map(promotion => wages.Promotion {
      terms: Terms { rank: promotion.rank, monthly_wage: promotion.monthly_wage },
      starts_on: promotion.starts_on,
    }),
  }
}

fn fill_in_promotions(edit tx: Tx, rows: sql.Rows<Contracts>, edit contracts: List<Contract>) {
  ids = contracts.map(contract => contract.id)
  promotions = tx.all<Promotion>(
    "select * from {access.promotions_under(rows)} where contract_id = any({ids}) order by id"
  ).group_by(promotion => promotion.contract_id)

  for edit contract in contracts { contract.promotions = promotions.get(contract.id) else [] }
}

pub fn load(edit tx: Tx, rows: sql.Rows<Contracts>) -> List<Contract> {
  var contracts = tx.all<Contract>("select * from {rows} order by id")
  fill_in_promotions(edit tx, rows, edit contracts)
  contracts
}

// Fails with 404 if it isn't one of `rows`.
pub fn find(edit tx: Tx, rows: sql.Rows<Contracts>, id: Int) -> Contract {
  error.found(load(edit tx, rows.where("id = {id}")).first())
}

data Filter is http.Query { seafarer_id: Int? = none, ship_id: Int? = none }

fn list_contracts(viewer: Viewer, edit tx: Tx, filter: Filter, paging: Paging) -> Page<Contract> {
  var rows = access.visible_contracts(viewer)
  if filter.seafarer_id is some(id) { rows = rows.where("seafarer_id = {id}") }
  if filter.ship_id is some(id) { rows = rows.where("ship_id = {id}") }

  var page = tx.page<Contract>(rows, "id", paging.page())
  fill_in_promotions(edit tx, rows, edit page.items)
  page
}

fn show_contract(viewer: Viewer, edit tx: Tx, id: Int) -> Contract {
  find(edit tx, access.visible_contracts(viewer), id)
}

data NewContract is Json {
  seafarer_id: Int,
  ship_id: Int,
  rank: Name,
  monthly_wage: Amount,
  signed_on: Day,
}

fn add_contract(desk: PayDesk, edit tx: Tx, new: NewContract) -> Created<Added> {
  locked = books.lock(desk.login, edit tx)
  accounts.check_role(desk, edit tx, "seafarer_id", new.seafarer_id, :seafarer)
  ships = access.visible_ships(desk.as_viewer())
  ship = tx.one<Int>("select id from {ships} where id = {new.ship_id}")
  ship_id = error.check_field("ship_id", ship, "must be a ship")

  Created(row.required(tx.execute_one<Added>("""
    insert into {access.contracts_to_manage(desk, locked)}
      (seafarer_id, ship_id, rank, monthly_wage, signed_on)
    values ({new.seafarer_id}, {ship_id}, {new.rank}, {new.monthly_wage}, {new.signed_on})
    returning id
    """)))
}

data NewPromotion is Json { rank: Name, monthly_wage: Amount }

fn add_promotion(desk: PayDesk, edit tx: Tx, id: Int, new: NewPromotion) -> Created<Added> {
  locked = books.lock(desk.login, edit tx)
  contract = find(edit tx, access.contracts_to_manage(desk, locked).read_only(), id)
  Created(row.required(tx.execute_one<Added>("""
    insert into {access.promotions_to_manage(desk, locked)} (contract_id, rank, monthly_wage)
    values ({contract.id}, {new.rank}, {new.monthly_wage}) returning id
    """)))
}
