// The pay desk lists the ships, and says who commands each.
import json { Json }
import sql { Row }
import server/db { Page, Tx }
import server/http { Created }
import server/row
import server/verbs { Verbs }
import ./access
import ./accounts
import ./callers { PayDesk, Viewer }
import ./fields { Added, Name, Paging }
import ./locks

pub fn add_routes(edit router: http.Router<callers.Login>) {
  router.read("GET /ships", list_ships)
  router.change("POST /ships", add_ship)
  router.change("PUT /ships/:id/captain", change_captain)
}

data Ship is Json, Row { id: Int, name: Text, captain_id: Int }

fn list_ships(viewer: Viewer, paging: Paging) -> Page<Ship> {
  db.page<Ship>(access.visible_ships(viewer), "id", paging.page())
}

data NewShip is Json { name: Name, captain_id: Int }

fn add_ship(desk: PayDesk, edit tx: Tx, new: NewShip) -> Created<Added> {
  ships = access.ships_to_manage(desk, locks.hold_token(desk.login, edit tx))
  accounts.check_role(desk, edit tx, "captain_id", new.captain_id, :captain)
  Created(row.required(tx.execute_one<Added>("""
    insert into {ships} (name, captain_id) values ({new.name}, {new.captain_id}) returning id
    """)))
}

data NewCaptain is Json { captain_id: Int }

fn change_captain(desk: PayDesk, edit tx: Tx, id: Int, new: NewCaptain) {
  ships = access.ships_to_manage(desk, locks.hold_token(desk.login, edit tx))
  accounts.check_role(desk, edit tx, "captain_id", new.captain_id, :captain)
  tx.must_change("update {ships} set captain_id = {new.captain_id} where id = {id}")
}
