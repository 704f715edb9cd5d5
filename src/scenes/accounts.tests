// Accounts, their tokens, and who commands each ship.
import json
import server/scenarios { anonymous }
import server/test_db
import ../main { with_server }
import ./helpers { add_person, add_ship, admin, race, with_agency }

with main

test "only the admin hands out tokens, and a new token ends the last one" {
  with_server(() => {
    desk = add_person("desk", "pay_desk")
    path = "/accounts/{desk.id}/token"
    expect anonymous().post(path, "").status() == 401
    expect desk.client.post(path, "").status() == 403
    expect admin().post(path, "").status() == 201
    expect desk.client.post(path, "").status() == 401
    expect admin().post("/accounts/99/token", "").status() == 404
  })
}

test "the first admin's token can't be replaced, since that wouldn't end ADMIN_TOKEN" {
  with_server(() => {
    expect admin().post("/accounts/1/token", "").status() == 409
    expect test_db.rows("select 1 from account where token_hash is not null").is_empty()
  })
}

test "of two admins who replace each other's tokens at once, one succeeds" {
  with_server(() => {
    (a, b) = (add_person("a", "admin"), add_person("b", "admin"))
    expect race(
      () => a.client.post("/accounts/{b.id}/token", ""),
      () => b.client.post("/accounts/{a.id}/token", ""),
    ) is "201 401" | "401 201"
  })
}

test "a write that's still arriving when its token is ended isn't saved" {
  with_server(() => {
    ana = add_person("ana", "seafarer")
    body = `{"name":"A thief","bank_account":"1"}`
    expect ana.lose_token_during("POST", "/recipients", body).status() == 401
    expect test_db.rows("select 1 from recipient").is_empty()
  })
}

test "the pay desk gives a ship to a captain, and to nobody else" {
  with_agency(agency => {
    expect add_ship(agency.desk, "Cebu", agency.ana).text_at("field") == "captain_id"
    expect agency.captain.get("/ships").text_at("items.0.name") == "Luzon Star"

    relief = add_person("relief", "captain")
    (path, body) =
      ("/ships/{agency.ship_id}/captain", json.object().int("captain_id", relief.id).finish())
    expect relief.client.put(path, body).status() == 403
    expect agency.desk.put(path, body).status() == 204
    expect agency.captain.get("/ships").int_at("items.size") == 0
    expect relief.client.get("/ships").int_at("items.size") == 1
  })
}

test "the pay desk sees every account, and a seafarer only their own" {
  with_agency(agency => {
    expect agency.desk.get("/accounts").int_at("items.size") == 4
    expect agency.ana.client.get("/accounts").json_at("items")
      == `[{"id":4,"name":"ana","role":"seafarer"}]`
  })
}
