// These tests run the real server beside an empty database, on a simulated network and clock. Each
// begins on 2027-03-01, just after 09:00 UTC.
import error
import json
import keys { FakeKeys }
import sql
import tasks
import time
import server/access_test { Customer }
import server/db { Db, Schema }
import server/scenarios { Reply, TestClient, anonymous, as_user, kill, start, wait }
import server/test_db
import server/two_worlds
import ./access { Role }
import ./money { Php, Usd }
import ./payslip { Transfer }

with scenarios

const admin_token: Str = "the admin's token for tests"

// The test database accepts any client, so its password is empty.
with Keys, KeyChecks =
  FakeKeys.with_keys([("DATABASE_URL", "".bytes), ("ADMIN_TOKEN", admin_token.bytes)])

fn with_server(scene: fn()) { with_rows([], scene) }

fn with_rows(inserts: [Sql], scene: fn()) {
  test_db.run(main, database.Migrations.steps, inserts: inserts, scene)
}

// Builds whose data has to go on working, and how many of the migrations each of them had.
table OlderBuild      | steps: Size {
  before_back_pay     | 18  // Corrections named no month, and the admin could have a stored token.
  before_restored_pay | 19  // Corrections had `for_month`, but payslips had no `restored`.
  before_payments     | 41  // The next step is create_payment.
}

// Starts the server on a database that an older build left, so that it runs the other migrations.
fn with_rows_of(build: OlderBuild, inserts: [Sql], scene: fn()) {
  test_db.run(main, database.Migrations.steps[..build.steps], inserts: inserts, scene)
}

// ## Accounts

data Person { id: Int, client: TestClient }

fn with_token(name: Str, token: Str) -> TestClient {
  as_user(name).with_header("authorization", "Bearer {token}")
}

fn admin() -> TestClient { with_token("admin", admin_token) }

fn add_person(name: Str, role: Str) -> Person {
  body = json.object().text("name", name).text("role", role).finish()
  issue_token(name, admin().post("/accounts", body).int_at("id"))
}

fn issue_token(name: Str, id: Int) -> Person {
  Person { id, client: with_token(name, admin().post("/accounts/{id}/token", "").text_at("token")) }
}

test "only the admin hands out tokens, and a new token ends the last one" {
  with_server(() => {
    desk = add_person("desk", "pay_desk")
    path = "/accounts/{desk.id}/token"
    expect anonymous().post(path, "").status() == 401
    expect desk.client.post(path, "").status() == 403
    expect admin().post(path, "").status() == 201
    expect desk.client.post(path, "").status() == 401
    expect admin().post("/accounts/99/token", "").status() == 404
  })
}

test "the first admin's token can't be replaced, since that wouldn't end ADMIN_TOKEN" {
  with_server(() => {
    expect admin().post("/accounts/1/token", "").status() == 409
    expect test_db.rows("select 1 from account where token_hash is not null").is_empty()
  })
}

test "each account has just one token that works, even if an older build gave the admin a second" {
  inserts: List<Sql> = ["update account set token_hash = sha256('issued by an older build')"]
  with_rows_of(:before_back_pay, inserts, () => {
    var holders: List<TestClient> = [admin(), with_token("older", "issued by an older build")]
    for role in Role.all { holders.push(add_person(role.name, role.name).client) }
    count = admin().get("/accounts").int_at("items.size")
    expect holders.count(holder => holder.get("/accounts").status() == 200) == count

    for id in 1..=count {
      reply = admin().post("/accounts/{id}/token", "")
      if reply.status() == 201 { holders.push(with_token("new{id}", reply.text_at("token"))) }
      expect holders.count(holder => holder.get("/accounts").status() == 200) == count
    }
  })
}

test "of two admins who replace each other's tokens at once, one succeeds" {
  with_server(() => {
    (a, b) = (add_person("a", "admin"), add_person("b", "admin"))
    expect race(
      () => a.client.post("/accounts/{b.id}/token", ""),
      () => b.client.post("/accounts/{a.id}/token", ""),
    ) is "201 401" | "401 201"
  })
}

test "a write that's still arriving when its token is ended isn't saved" {
  with_server(() => {
    ana = add_person("ana", "seafarer")
    body = `{"name":"A thief","bank_account":"1"}`
    expect ana.lose_token_during("POST", "/recipients", body).status() == 401
    expect test_db.rows("select 1 from recipient").is_empty()
  })
}

// Makes a call whose body is still on its way when the admin replaces the caller's token.
fn Person.lose_token_during(self, method: Str, path: Str, body: Str) -> Reply {
  replies = tasks.map_index(2, i => {
    if i == 0 { return @client.with_slow_body(1s).call(method, path, body) }
    wait(500ms)
    admin().post("/accounts/{@id}/token", "")
  })

  expect replies[1].status() == 201
  replies[0]
}

// ## Ships

// The least that a scene needs: a pay desk, a ship with its captain, and Ana, who's a seafarer.
data Agency { desk: TestClient, captain: TestClient, ship_id: Int, ana: Person }

fn add_ship(desk: TestClient, name: Str, captain: Person) -> Reply {
  desk.post("/ships", json.object().text("name", name).int("captain_id", captain.id).finish())
}

fn open_agency() -> Agency {
  (desk, captain) = (add_person("desk", "pay_desk").client, add_person("captain", "captain"))
  ship_id = add_ship(desk, "Luzon Star", captain).int_at("id")
  Agency { desk, captain: captain.client, ship_id, ana: add_person("ana", "seafarer") }
}

fn with_agency(scene: fn(Agency)) { with_server(() => scene(open_agency())) }

test "the pay desk gives a ship to a captain, and to nobody else" {
  with_agency(agency => {
    expect add_ship(agency.desk, "Cebu", agency.ana).text_at("field") == "captain_id"
    expect agency.captain.get("/ships").text_at("items.0.name") == "Luzon Star"

    relief = add_person("relief", "captain")
    (path, body) =
      ("/ships/{agency.ship_id}/captain", json.object().int("captain_id", relief.id).finish())
    expect relief.client.put(path, body).status() == 403
    expect agency.desk.put(path, body).status() == 204
    expect agency.captain.get("/ships").int_at("items.size") == 0
    expect relief.client.get("/ships").int_at("items.size") == 1
  })
}

test "the pay desk sees every account, and a seafarer only their own" {
  with_agency(agency => {
    expect agency.desk.get("/accounts").int_at("items.size") == 4
    expect agency.ana.client.get("/accounts").json_at("items")
      == `[{"id":4,"name":"ana","role":"seafarer"}]`
  })
}

// ## Contracts

fn Agency.offer(self, seafarer: Person, wage: Usd) -> Reply {
  @desk.post(
    "/contracts",
    json.object()
      .int("seafarer_id", seafarer.id)
      .int("ship_id", @ship_id)
      .text("rank", "Oiler")
      .put("monthly_wage", wage)
      .text("signed_on", "2026-01-01")
      .finish(),
  )
}

fn Agency.offer_promotion(self, contract_id: Int, wage: Usd) -> Int {
  body = json.object().text("rank", "Fitter").put("monthly_wage", wage).finish()
  @desk.post("/contracts/{contract_id}/promotions", body).int_at("id")
}

test "a contract is seen by its seafarer, its ship's captain and the pay desk" {
  with_agency(agency => {
    id = agency.offer(agency.ana, 1500).int_at("id")
    _ = agency.offer_promotion(id, 1800.50)
    for client in [agency.ana.client, agency.captain, agency.desk] {
      expect client.get("/contracts/{id}").json_at("promotions.0.monthly_wage") == "1800.50"
      expect client.get("/contracts").int_at("items.0.promotions.size") == 1
    }

    for stranger in [add_person("ben", "seafarer"), add_person("other", "captain")] {
      expect stranger.client.get("/contracts/{id}").status() == 404
      expect stranger.client.get("/contracts?seafarer_id={agency.ana.id}").int_at("items.size") == 0
    }

    expect agency.desk.get("/contracts?ship_id=99").int_at("items.size") == 0
  })
}

test "a contract needs a seafarer, a ship and a wage" {
  with_agency(agency => {
    expect agency.offer(add_person("other", "captain"), 1500).text_at("field") == "seafarer_id"
    expect Agency { ..agency, ship_id: 99 }.offer(agency.ana, 1500).text_at("field") == "ship_id"
    expect agency.offer(agency.ana, 0).text_at("field") == "monthly_wage"
    expect agency.offer(agency.ana, 1_000_000.01).text_at("field") == "monthly_wage"
  })
}

// ## Confirmations

fn confirm(client: TestClient, contract_id: Int, what: Str, day: Str) -> Reply {
  client.put("/contracts/{contract_id}/{what}", json.object().text("on", day).finish())
}

// Returns the id of a contract whose joining is confirmed.
fn Agency.board(self, seafarer: Person, wage: Usd, day: Str) -> Int {
  id = @offer(seafarer, wage).int_at("id")
  expect confirm(@captain, id, "joining", day).status() == 204
  id
}

test "only the ship's captain confirms a date, and only the pay desk corrects it" {
  with_agency(agency => {
    id = agency.offer(agency.ana, 1500).int_at("id")
    promotion = "promotions/{agency.offer_promotion(id, 1800)}/start"
    other = add_person("other", "captain").client
    for what in ["joining", promotion, "departure"] {
      expect confirm(agency.ana.client, id, what, "2027-01-10").status() == 403
      expect confirm(agency.desk, id, what, "2027-01-10").status() == 403
      expect confirm(other, id, what, "2027-01-10").status() == 404
      for _ in 0..2 {
        expect confirm(agency.captain, id, what, "2027-01-10").status() == 204
      }

      expect confirm(agency.captain, id, what, "2027-01-09").text_at("code") == "already_confirmed"
      expect confirm(agency.desk, id, what, "2027-01-09").status() == 204
    }

    contract = agency.desk.get("/contracts/{id}")
    for field in ["joined_on", "promotions.0.starts_on", "left_on"] {
      expect contract.text_at(field) == "2027-01-09"
    }
  })
}

test "dates have to be in order, and not in the future" {
  with_agency(agency => {
    id = agency.offer(agency.ana, 1500).int_at("id")
    first = "promotions/{agency.offer_promotion(id, 1800)}/start"
    second = "promotions/{agency.offer_promotion(id, 2000)}/start"
    for (what, day, code) in [
      ("departure", "2027-01-10", "not_joined"),
      (first[..], "2027-01-10", "not_joined"),
      ("joining", "2025-12-31", "out_of_order"),
      ("joining", "2027-03-02", "in_the_future"),
      ("joining", "2027-01-10", ""),
      (first[..], "2027-01-09", "out_of_order"),
      (first[..], "2027-02-01", ""),
      (second[..], "2027-02-01", "same_day"),
      ("departure", "2027-01-31", "out_of_order"),
      ("departure", "2027-02-10", ""),
      (second[..], "2027-02-11", "out_of_order"),
    ] {
      reply = confirm(agency.captain, id, what, day)
      expect if code == "" { reply.status() == 204 } else { reply.text_at("code") == code }
    }
  })
}

test "nobody is aboard two ships on one day, even if both are confirmed at once" {
  with_agency(agency => {
    other = add_person("other", "captain")
    ship_id = add_ship(agency.desk, "Cebu", other).int_at("id")
    ships = [agency, Agency { ..agency, captain: other.client, ship_id }]
    ids = ships.map(ship => ship.offer(agency.ana, 1500).int_at("id"))
    replies = tasks.map_index(2, i => confirm(ships[i].captain, ids[i], "joining", "2027-02-01"))
    expect replies.map(reply => reply.status()).sorted() == [204, 409]

    late = replies.find_where(reply => reply.status() == 409) else panic("one was refused")
    (captain, path) = (ships[late].captain, "/contracts/{ids[late]}/joining")
    expect captain.put(path, `{"on":"2027-01-01","left_on":"2027-02-01"}`).text_at("code")
      == "overlap"
    expect captain.put(path, `{"on":"2027-01-01","left_on":"2027-01-31"}`).status() == 204
    expect agency.desk.delete("/contracts/{ids[late]}/departure").text_at("code") == "overlap"
  })
}

test "the pay desk removes a mistaken departure, promotion or contract" {
  with_agency(agency => {
    id = agency.board(agency.ana, 1500, "2027-01-10")
    promotion_id = agency.offer_promotion(id, 1800)
    _ = confirm(agency.captain, id, "departure", "2027-02-01")
    for part in ["departure", "promotions/{promotion_id}"[..]] {
      expect agency.captain.delete("/contracts/{id}/{part}").status() == 403
      expect agency.desk.delete("/contracts/{id}/{part}").status() == 204
    }

    contract = agency.desk.get("/contracts/{id}")
    expect contract.json_at("left_on") == "null" and contract.json_at("promotions") == "[]"
    expect agency.desk.delete("/contracts/{id}").status() == 204
    expect agency.desk.get("/contracts/{id}").status() == 404
  })
}

// ## Allotments

fn Person.post_recipient(self, name: Str, bank_account: Str) -> Reply {
  body = json.object().text("name", name).text("bank_account", bank_account).finish()
  @client.post("/recipients", body)
}

fn Person.add_recipient(self, name: Str) -> Int {
  @post_recipient(name, "BDO account of {name}").int_at("id")
}

// `share` is one or more members of a JSON object, such as `"percent":50`.
fn Person.allot(self, recipient_id: Int, share: Str, priority: Int, first_month: Str) -> Reply {
  rest = json.object()
    .int("recipient_id", recipient_id)
    .int("priority", priority)
    .text("first_month", first_month)
    .finish()
  @client.post("/allotments", "\{{share},{rest[1..]}")
}

fn Person.end(self, id: Int, last_month: Str) -> Reply {
  @client.put("/allotments/{id}/end", json.object().text("last_month", last_month).finish())
}

test "only a seafarer gives, ends and removes their allotments" {
  with_agency(agency => {
    (ana, ben) = (agency.ana, add_person("ben", "seafarer"))
    mother = ana.add_recipient("Luz")
    id = ana.allot(mother, `"percent":50`, 1, "2027-01").int_at("id")

    desk = Person { ..ana, client: agency.desk }
    expect desk.allot(mother, `"percent":50`, 1, "2027-01").status() == 403
    expect desk.end(id, "2027-06").status() == 403
    expect ben.allot(mother, `"percent":50`, 1, "2027-01").text_at("field") == "recipient_id"
    expect ben.end(id, "2027-06").status() == 404
    expect ben.client.delete("/allotments/{id}").status() == 404
    for list in ["/allotments", "/recipients"] {
      expect ben.client.get("{list}?seafarer_id={ana.id}").int_at("items.size") == 0
      expect agency.desk.get("{list}?seafarer_id={ana.id}").int_at("items.size") == 1
      expect agency.desk.get("{list}?seafarer_id={ben.id}").int_at("items.size") == 0
      expect agency.captain.get(list).status() == 403
    }

    expect ana.end(id, "2026-12").text_at("field") == "last_month"
    expect ana.end(id, "2027-06").status() == 204
    expect ana.client.get("/allotments").text_at("items.0.last_month") == "2027-06"
    expect ana.client.delete("/allotments/{id}").status() == 204
    expect ana.client.get("/allotments").int_at("items.size") == 0
  })
}

test "an allotment that makes no sense is refused" {
  with_agency(agency => {
    (ana, mother) = (agency.ana, agency.ana.add_recipient("Luz"))
    for share in [
      `"amount":null`,
      `"amount":10,"percent":10`,
      `"amount":-10`,
      `"amount":10.005`,
      `"percent":0`,
      `"percent":100.01`,
      `"amount":10,"last_month":"2026-12"`,
    ] {
      expect ana.allot(mother, share, 1, "2027-01").status() == 400
    }

    expect ana.allot(mother, `"amount":10`, 0, "2027-01").text_at("field") == "priority"
    expect ana.allot(mother, `"amount":10`, 1, "9999-12").text_at("field") == "first_month"
  })
}

// ## Rates and adjustments

type PesosPerDollar = Decimal(4)

fn Agency.set_rate(self, day: Str, rate: PesosPerDollar) -> Reply {
  @desk.put("/rates/{day}", json.object().put("php_per_usd", rate).finish())
}

fn Agency.adjust(
  self,
  seafarer: Person,
  month: Str,
  kind: Str,
  amount: Usd,
  for_month: Str? = none,
) -> Reply {
  var body = json.object()
    .int("seafarer_id", seafarer.id)
    .text("month", month)
    .text("kind", kind)
    .put("amount", amount)
    .text("note", "As on the ship's account")
  if for_month is some(closed) { body = body.text("for_month", closed) }
  @desk.post("/adjustments", body.finish())
}

test "the pay desk enters, replaces and removes a day's rate" {
  with_agency(agency => {
    expect Agency { ..agency, desk: agency.captain }.set_rate("2027-02-26", 56).status() == 403
    expect agency.set_rate("2027-02-26", 0).status() == 400
    expect agency.set_rate("2027-03-02", 56).text_at("code") == "in_the_future"
    for day in ["2027-02-25", "2027-02-26", "2027-03-01"] { _ = agency.set_rate(day, 56) }
    expect agency.set_rate("2027-02-26", 57.1234).status() == 204
    expect agency.desk.delete("/rates/2027-02-25").status() == 204
    expect agency.ana.client.get("/rates").json_at("items")
      == `[{"day":"2027-03-01","php_per_usd":56.0000},{"day":"2027-02-26","php_per_usd":57.1234}]`
  })
}

test "the pay desk enters and removes deductions and extra pay" {
  with_agency(agency => {
    id = agency.adjust(agency.ana, "2027-02", "deduction", 40).int_at("id")
    _ = agency.adjust(agency.ana, "2027-02", "extra_pay", 75.25)
    expect agency.adjust(agency.ana, "2027-02", "correction", 1).text_at("field") == "kind"
    expect agency.adjust(agency.ana, "2027-02", "deduction", -1).text_at("field") == "amount"

    listed = agency.ana.client.get("/adjustments")
    expect listed.json_at("items.0.amount") == "-40.00"
      and listed.json_at("items.1.amount") == "75.25"
    expect add_person("ben", "seafarer").client.get("/adjustments").int_at("items.size") == 0
    expect agency.ana.client.delete("/adjustments/{id}").status() == 403
    expect agency.desk.delete("/adjustments/{id}").status() == 204
    expect agency.desk.get("/adjustments").int_at("items.size") == 1
  })
}

// ## Payslips

fn payslips(client: TestClient, month: Str) -> Reply { client.get("/months/{month}/payslips") }

// Some fields of a person's own payslip, with a space between them.
fn Person.pay(self, month: Str, fields: [Str]) -> Text {
  reply = payslips(@client, month)
  fields.map(field => reply.json_at("items.0.{field}")).join(" ")
}

test "a payslip follows a partial month, a promotion and a shortfall" {
  with_agency(agency => {
    ana = agency.ana
    id = agency.board(ana, 1550, "2027-01-12")
    _ = confirm(
      agency.captain,
      id,
      "promotions/{agency.offer_promotion(id, 3100)}/start",
      "2027-01-27",
    )
    _ = agency.adjust(ana, "2027-01", "deduction", 50)
    _ = ana.allot(ana.add_recipient("Luz"), `"amount":700`, 1, "2027-01")
    _ = ana.allot(ana.add_recipient("Jun"), `"percent":50`, 2, "2027-01")
    _ = ana.allot(ana.add_recipient("Mia"), `"amount":400`, 2, "2027-01")
    _ = agency.set_rate("2027-01-29", 56.25)

    expect ana.pay("2027-01", ["service.0.days", "service.1.days"]) == "15 5"
    expect ana.pay("2027-01", ["earned", "net", "remainder"]) == "1250.00 1200.00 0.00"
    expect ana.pay("2027-01", ["allotments.0.paid", "allotments.1.paid", "allotments.2.paid"])
      == "700.00 300.00 200.00"
    expect ana.pay("2027-01", ["transfers.1.recipient.name", "transfers.1.php", "family_php"])
      == `"Jun" 16875.00 67500.00`
    expect ana.pay("2027-01", ["transfers.1.recipient.bank_account", "allotments.1.priority"])
      == `"BDO account of Jun" 2`
  })
}

test "each month has its own latest rate, and the allotments in force" {
  with_agency(agency => {
    (ana, mother) = (agency.ana, agency.ana.add_recipient("Luz"))
    _ = agency.board(ana, 1000, "2027-01-01")
    _ = ana.allot(mother, `"amount":100,"last_month":"2027-01"`, 1, "2027-01")
    _ = ana.allot(mother, `"amount":200`, 1, "2027-02")
    _ = agency.set_rate("2027-01-31", 57)
    _ = agency.set_rate("2027-01-01", 56)
    expect payslips(ana.client, "2027-02").text_at("code") == "no_rate"

    _ = agency.set_rate("2027-02-01", 58)
    expect ana.pay("2027-01", ["family_php", "remainder"]) == "5700.00 900.00"
    expect ana.pay("2027-02", ["family_php", "remainder"]) == "11600.00 800.00"
  })
}

test "the pay desk pages through every payslip, and a seafarer sees only their own" {
  with_agency(agency => {
    ben = add_person("ben", "seafarer")
    _ = agency.board(agency.ana, 1000, "2027-01-31")
    _ = agency.adjust(ben, "2027-01", "extra_pay", 25)
    _ = agency.offer(add_person("ashore", "seafarer"), 1000)
    _ = agency.set_rate("2027-01-31", 57)

    path = "/months/2027-01/payslips"
    next = agency.desk.get("{path}?limit=1").text_at("next")
    expect agency.desk.get("{path}?after={next}").int_at("items.0.seafarer_id") == ben.id
    expect agency.desk.get(path).int_at("items.size") == 2
    expect ben.pay("2027-01", ["net"]) == "25.00"
    expect ben.client.get("{path}?seafarer_id={agency.ana.id}").int_at("items.size") == 0
    for client in [agency.captain, admin()] { expect client.get(path).status() == 403 }
  })
}

// ## Closing

fn Agency.close(self, month: Str) -> Reply { @desk.post("/months/{month}/close", "") }

// For a month that has no rate yet. This enters one for its first day.
fn Agency.close_at(self, month: Str, rate: PesosPerDollar) -> Reply {
  _ = @set_rate("{month}-01", rate)
  @close(month)
}

test "closing stores the payslips that were shown, and their totals" {
  with_agency(agency => {
    (ana, ben) = (agency.ana, add_person("ben", "seafarer"))
    _ = agency.board(ana, 1000, "2027-01-01")
    _ = agency.board(ben, 3100, "2027-01-31")
    _ = ana.allot(ana.add_recipient("Luz"), `"percent":80`, 1, "2027-01")
    _ = agency.set_rate("2027-01-29", 56.5)
    estimate = payslips(agency.desk, "2027-01")
    expect estimate.json_at("is_final") == "false"

    for client in [ana.client, agency.captain, admin()] {
      expect client.post("/months/2027-01/close", "").status() == 403
      expect client.get("/months").status() == 403
    }

    _ = agency.set_rate("2027-01-01", 50)  // This is entered last, but dated earlier.
    totals = agency.close("2027-01")
    expect ["payslips", "net", "remainder", "family_usd", "family_php"].map(
      field => totals.json_at(field)
    ) == ["2", "1100.00", "300.00", "800.00", "45200.00"]
    expect agency.desk.get("/months").json_at("items.0.family_php") == "45200.00"

    kill()
    start([])
    final = payslips(agency.desk, "2027-01")
    expect final.json_at("is_final") == "true"
      and final.json_at("items") == estimate.json_at("items")
    expect payslips(ben.client, "2027-01").int_at("items.size") == 1
    expect payslips(agency.captain, "2027-01").status() == 403
  })
}

test "months close once and in order, though an empty one can be skipped" {
  with_agency(agency => {
    id = agency.board(agency.ana, 1000, "2026-10-31")
    _ = confirm(agency.captain, id, "departure", "2026-11-01")
    expect agency.close("2026-10").text_at("code") == "no_rate"
    expect agency.close_at("2026-11", 50).text_at("code") == "earlier_month_open"
    expect agency.close_at("2026-10", 50).status() == 201
    expect agency.close_at("2026-10", 50).text_at("code") == "month_closed"
    expect agency.close_at("2027-01", 50).text_at("code") == "earlier_month_open"
    expect agency.close_at("2026-11", 50).status() == 201
    expect agency.close_at("2027-01", 50).status() == 201
    expect agency.close_at("2026-12", 50).text_at("code") == "month_closed"
  })
}

// Time passes quickest while the server is off.
fn skip(duration: Duration) {
  kill()
  wait(duration)
  start([])
}

test "a month can't close until it has ended in Manila" {
  with_agency(agency => {
    skip(24h * 30 + 6h + 50m)  // to 23:50 on March 31
    expect agency.close_at("2027-03", 50).text_at("code") == "not_ended"
    skip(10m)
    expect agency.close_at("2027-03", 50).status() == 201
  })
}

test "what the wages can't cover is taken from the next month's" {
  with_agency(agency => {
    _ = agency.board(agency.ana, 3100, "2027-01-31")
    _ = agency.adjust(agency.ana, "2027-01", "deduction", 250)
    expect agency.close_at("2027-01", 50).status() == 201
    expect agency.ana.pay("2027-01", ["net", "owed"]) == "0.00 150.00"

    carried = agency.desk.get("/adjustments").int_at("items.1.id")
    expect agency.desk.delete("/adjustments/{carried}").text_at("code") == "automatic"
    expect agency.close_at("2027-02", 50).status() == 201
    expect agency.ana.pay("2027-02", ["net", "owed"]) == "2950.00 0.00"
  })
}

// ## A closed month is final

// Ana earns $1,000 a month from January and sends half to Luz. Returns her recipient and allotment.
fn Agency.start_sending(self) -> (Int, Int) {
  _ = @board(@ana, 1000, "2027-01-01")
  mother = @ana.add_recipient("Luz")
  (mother, @ana.allot(mother, `"percent":50`, 2, "2027-01").int_at("id"))
}

test "no instruction, rate or adjustment reaches into a closed month" {
  with_agency(agency => {
    ana = agency.ana
    (mother, id) = agency.start_sending()
    ended = ana.allot(mother, `"amount":5,"last_month":"2027-01"`, 1, "2027-01").int_at("id")
    deduction = agency.adjust(ana, "2027-02", "deduction", 10).int_at("id")
    for month in ["2027-01", "2027-02"] { expect agency.close_at(month, 50).status() == 201 }
    before = ["2027-01", "2027-02"].map(month => payslips(agency.desk, month).body)

    for reply in [
      ana.allot(mother, `"percent":100`, 1, "2027-02"),
      ana.allot(mother, `"percent":100`, 1, "2026-06"),
      ana.end(id, "2027-01"),
      ana.end(ended, "2027-06"),
      ana.client.delete("/allotments/{id}"),
      agency.set_rate("2027-02-28", 60),
      agency.desk.delete("/rates/2027-02-01"),
      agency.adjust(ana, "2027-02", "extra_pay", 10),
      agency.desk.delete("/adjustments/{deduction}"),
    ] {
      expect reply.text_at("code") == "month_closed"
    }

    for _ in 0..2 { expect ana.end(id, "2027-02").status() == 204 }
    expect ana.allot(mother, `"percent":100`, 1, "2027-03").status() == 201
    expect ["2027-01", "2027-02"].map(month => payslips(agency.desk, month).body) == before
  })
}

test "the database itself refuses to rewrite a closed month, or to pay a day twice" {
  with_agency(agency => {
    _ = agency.start_sending()
    _ = agency.offer(agency.ana, 1000)
    for month in ["2027-01", "2027-02"] { expect agency.close_at(month, 50).status() == 201 }

    expect outcome("update rate set php_per_usd = php_per_usd") == "wrote 2"
    expect outcome("update payslip set document = '1'") == "payslip_is_final"
    expect outcome("delete from payslip") == "payslip_is_kept"
    expect outcome("update closed_month set php_per_usd = 1") == "closed_month_is_final"
    expect outcome("update books set closed_through = '2027-01'") == "months_never_reopen"
    expect outcome("update books set closed_through = null") == "months_never_reopen"
    expect outcome("update allotment set last_month = '2027-01'") == "allotment_keeps_closed_months"
    expect outcome("delete from allotment") == "used_allotment_is_kept"
    expect outcome("update contract set joined_on = '2027-02-01'") == "duplicate"
    for (kind, named) in [
      ("correction", "2027-03"),
      ("extra_pay", "2027-03"),
      ("carried_over", "2027-02"),
    ] {
      expect outcome("""
        insert into adjustment (seafarer_id, month, kind, amount, note, for_month)
        select seafarer_id, '2027-03', {kind}, 1, 'Late', {named} from recipient
        """)
        == "constraint"
    }

    expect outcome("""
      insert into allotment (seafarer_id, recipient_id, amount, priority, first_month)
      select seafarer_id, id, 1, 1, '2027-02' from recipient
      """)
      == "allotment_starts_in_open_month"
  })
}

test "an instruction that races a close is either paid or refused, and the month closes once" {
  with_agency(agency => {
    (mother, _) = agency.start_sending()
    _ = agency.set_rate("2027-01-31", 50)
    desks = ["a", "b", "c"].map(name => add_person(name, "pay_desk").client)
    (instruction, delay) = (each(0..3), each(0ms, 1ms, 3ms))
    statuses = tasks.map_index(3, i => {
      if i != instruction { return desks[i].post("/months/2027-01/close", "").status() }

      wait(delay)
      agency.ana.allot(mother, `"amount":100`, 1, "2027-01").status()
    })

    expect [statuses[(instruction + 1) % 3], statuses[(instruction + 2) % 3]].sorted() == [201, 409]
    expect (statuses[instruction], agency.ana.pay("2027-01", ["remainder"])[..]) is (201, "400.00")
      | (409, "500.00")
  })
}

test "whatever fails during a close, trying again pays the month exactly once" {
  set_time_limit(5m)
  with_agency(agency => {
    _ = agency.start_sending()
    ben = add_person("ben", "seafarer")
    _ = agency.adjust(ben, "2027-01", "deduction", 30)
    _ = agency.set_rate("2027-01-31", 50)

    desk = agency.desk.with_header("idempotency-key", "close January")
    _ = simulate(() => desk.post("/months/2027-01/close", ""))
    expect desk.post("/months/2027-01/close", "").json_at("family_php") == "25000.00"
    expect payslips(agency.desk, "2027-01").int_at("items.size") == 2
    expect ben.client.get("/adjustments").int_at("items.size") == 2
    expect test_db.rows("select 1 from payment").size == 1
  })
}

// ## What the database refuses, whoever asks

// Sends a statement as another program would. Returns the rule that refused it, or else how many
// rows it wrote.
fn outcome(statement: sql.Statement) -> Text {
  with db.Pool = db.new_pool(), Db = test_db.of_scene() {
    written = db.execute(statement) catch e { return "{e.log_tag()}" }
    "wrote {written}"
  }
}

// January and February are closed. Ana's allotment 1 was used in both, and 2 starts in March.
fn with_two_closed_months(scene: fn(Agency)) {
  with_agency(agency => {
    (mother, _) = agency.start_sending()
    _ = agency.ana.allot(mother, `"amount":100`, 1, "2027-03")
    _ = agency.ana.add_recipient("Jun")
    for month in ["2027-01", "2027-02"] { expect agency.close_at(month, 50).status() == 201 }
    scene(agency)
  })
}

test "the database keeps the instructions that a closed month's back pay would follow" {
  with_two_closed_months(_ => {
    for refusal in [
      outcome("update allotment set first_month = '2027-02' where id = 2"),
      outcome("update allotment set first_month = '2026-12' where id = 1"),
      outcome("update allotment set first_month = '2027-02' where id = 1"),
      outcome("update allotment set first_month = '2027-03' where id = 1"),
      outcome("update allotment set percent = 100 where id = 1"),
      outcome("update allotment set percent = null, amount = 900 where id = 1"),
      outcome("update allotment set priority = 1 where id = 1"),
      outcome("update allotment set recipient_id = 2 where id = 1"),
      outcome("update allotment set id = 3 where id = 1"),
    ] {
      expect refusal == "used_allotment_is_final"
    }

    expect outcome("update recipient set bank_account = 'A thief'") == "recipient_is_final"
    expect outcome("delete from recipient where id = 2") == "recipient_is_kept"

    expect outcome("update allotment set last_month = '2027-02' where id = 1") == "wrote 1"
    expect outcome("update allotment set first_month = '2027-04', amount = 5 where id = 2")
      == "wrote 1"
  })
}

test "the database keeps a used allotment's amount" {
  with_agency(agency => {
    _ = agency.ana.allot(agency.ana.add_recipient("Luz"), `"amount":100`, 1, "2027-01")
    expect outcome("update allotment set amount = 200") == "wrote 1"
    expect agency.close_at("2027-01", 50).status() == 201
    expect outcome("update allotment set amount = 300") == "used_allotment_is_final"
  })
}

fn insert_adjustment(month: Str, kind: Str) -> Text {
  outcome("""
    insert into adjustment (seafarer_id, month, kind, amount, note)
    select id, {month}, {kind}, -1, 'By hand' from account where name = 'ana'
    """)
}

test "the database keeps a closed month's adjustments, and those that the service added" {
  with_agency(agency => {
    expect insert_adjustment("2027-01", "deduction") == "wrote 1"
    expect agency.close_at("2027-01", 50).status() == 201  // Its debt becomes adjustment 2.
    expect insert_adjustment("2027-02", "deduction") == "wrote 1"
    expect insert_adjustment("2027-02", "correction") == "wrote 1"

    for month in ["2026-12", "2027-01"] {
      expect insert_adjustment(month, "deduction") == "adjustment_is_in_open_month"
    }

    for id in [1, 2, 4] {
      expect outcome("update adjustment set amount = -5 where id = {id}") == "adjustment_is_final"
      expect outcome("update adjustment set month = '2027-03', kind = 'deduction' where id = {id}")
        == "adjustment_is_final"
      expect outcome("delete from adjustment where id = {id}") == "adjustment_is_kept"
    }

    expect outcome("update adjustment set month = '2027-01' where id = 3") == "adjustment_is_final"
    expect outcome("update adjustment set amount = -5 where id = 3") == "wrote 1"
    expect outcome("delete from adjustment where id = 3") == "wrote 1"
  })
}

test "an adjustment of an unknown kind can't keep a month from closing" {
  with_agency(agency => {
    _ = insert_adjustment("2027-01", "bonus")
    _ = outcome("delete from adjustment")
    expect agency.close_at("2027-01", 50).status() == 201
  })
}

// These rows can become final, and then one that the server can't read could never be mended.
test "the database takes just the adjustments, allotments and rates that the server can read" {
  with_agency(agency => {
    _ = agency.start_sending()
    _ = agency.set_rate("2027-01-31", 50)
    for kind in payslip.AdjustmentKind.all {
      expect insert_adjustment("2999-12", kind.name) == "wrote 1"
      expect insert_adjustment("2999-12", kind.name.upper_ascii()) != "wrote 1"
    }

    numbered = List.filled_by(14, number => "2027-{number.zero_pad(2)}")
    for month in numbered + ["2027-4", "2027-04-01", "2027-04\n", "2027/04", "12027-04", ""] {
      for written in [
        insert_adjustment(month, "deduction"),
        outcome(
          "insert into adjustment values (default, 4, '2999-12', 'correction', 1, 'x', {month})"
        ),
        outcome("insert into allotment values (default, 4, 1, 1, null, 1, {month}, null)"),
        outcome("insert into allotment values (default, 4, 1, 1, null, 1, '2000-01', {month})"),
      ] {
        expect (written == "wrote 1") == (time.YearMonth.parse(month) is not none)
      }
    }

    for number in ["0", "0.01", "10000", "10000.01", "1000000", "1000000.01", "NaN"] {
      adjusted = outcome("update adjustment set amount = {number}::text::numeric where id = 1")
      allotted = outcome(
        "update allotment set percent = null, amount = {number}::text::numeric where id = 1"
      )
      rated = outcome("update rate set php_per_usd = {number}::text::numeric")
      expect (adjusted == "wrote 1") == (json.try_decode<Usd>(number) is not none)
      expect (allotted == "wrote 1") == (json.try_decode<money.Amount>(number) is not none)
      expect (rated == "wrote 1") == (json.try_decode<money.Rate>(number) is not none)
    }

    for list in ["/adjustments", "/allotments", "/rates"] {
      expect agency.desk.get(list).status() == 200
    }
  })
}

test "the database keeps a closed month's rates" {
  with_two_closed_months(_ => {
    expect outcome("insert into rate values ('2027-02-28', 60)") == "rate_is_in_open_month"
    expect outcome("insert into rate values ('2026-12-31', 60)") == "rate_is_in_open_month"
    expect outcome("insert into rate values ('2027-03-01', 60)") == "wrote 1"
    for refusal in [
      outcome("update rate set php_per_usd = 60 where day = '2027-02-01'"),
      outcome("update rate set day = '2027-03-02' where day = '2027-02-01'"),
      outcome("update rate set day = '2027-02-28' where day = '2027-03-01'"),
    ] {
      expect refusal == "closed_rate_is_final"
    }

    expect outcome("delete from rate where day = '2027-02-01'") == "closed_rate_is_kept"
    expect outcome("update rate set php_per_usd = 61 where day = '2027-03-01'") == "wrote 1"
    expect outcome("delete from rate where day = '2027-03-01'") == "wrote 1"
  })
}

// Adds a month's totals and one payslip, without moving the books.
fn insert_month(month: Str) -> Text {
  outcome("""
    with totals as (insert into closed_month values ({month}, 50, 2, now(), 1, 0, 0, 0, 0))
    insert into payslip values ({month}, 2, '1')
    """)
}

test "the database lets no payslip be added to a closed month, and keeps the books" {
  with_two_closed_months(_ => {
    for month in ["2027-01", "2027-02"] {
      expect outcome("insert into payslip values ({month}, 2, '1')") == "month_has_its_payslips"
    }

    // December was closed along with January, so it has no totals.
    for month in ["2026-12", "2027-03"] { expect insert_month(month) == "month_closes_the_books" }
    expect outcome("update books set closed_through = '2027-03'") == "books_end_in_closed_month"
    expect outcome("delete from books") == "books_are_kept"
    expect outcome("""
      with removed as (delete from closed_month where month = '2027-02' returning *)
      insert into closed_month
      select month, 60, closed_by, closed_at, payslips, net, remainder, family_usd, family_php
      from removed
      """)
      == "closed_month_is_kept"
  })
}

test "the database lets no table that a closed month depends on be emptied" {
  with_two_closed_months(_ => {
    // A rule refuses these before they run, so the error doesn't name it.
    with db.Pool = db.new_pool(), Db = test_db.of_scene() {
      expect db.execute("truncate books") fails error.Error { code: "55000", .. }
      expect db.execute("truncate payslip") fails error.Error { code: "55000", .. }
      expect db.execute("truncate allotment") fails error.Error { code: "55000", .. }
      expect db.execute("truncate adjustment") fails error.Error { code: "55000", .. }
      expect db.execute("truncate rate") fails error.Error { code: "55000", .. }
    }
  })
}

// ## Late confirmations

test "a joining and a promotion that are confirmed after the close bring back pay, once" {
  with_agency(agency => {
    ana = agency.ana
    id = agency.offer(ana, 3100).int_at("id")
    promotion = "promotions/{agency.offer_promotion(id, 6200)}/start"
    expect agency.close_at("2027-01", 50).status() == 201

    _ = tasks.map_index(2, _ => confirm(agency.captain, id, "joining", "2026-12-31"))
    _ = confirm(agency.captain, id, promotion, "2027-01-30")
    expect payslips(ana.client, "2027-01").int_at("items.size") == 0
    expect agency.close_at("2027-02", 50).status() == 201
    expect ana.pay("2027-02", ["earned", "net"]) == "6200.00 9600.00"
    for i, correction in [`"2026-12" 100.00`, `"2027-01" 3100.00`, `"2027-01" 200.00`] {
      expect ana.pay("2027-02", ["adjustments.{i}.for_month", "adjustments.{i}.amount"])
        == correction
    }

    listed = ana.client.get("/adjustments")
    expect listed.int_at("items.size") == 3 and listed.text_at("items.0.for_month") == "2026-12"
  })
}

test "a late departure or a removed contract takes back what was overpaid" {
  with_agency(agency => {
    ana = agency.ana
    id = agency.board(ana, 3100, "2027-01-01")
    expect agency.close_at("2027-01", 50).status() == 201
    _ = agency.set_rate("2027-02-01", 50)

    _ = confirm(agency.captain, id, "departure", "2027-01-28")
    expect ana.pay("2027-02", ["net", "owed"]) == "0.00 300.00"

    // The wage was wrong too, so the contract is entered again.
    expect agency.desk.delete("/contracts/{id}").status() == 204
    expect ana.pay("2027-02", ["net", "owed"]) == "0.00 3100.00"
    _ = confirm(agency.captain, agency.board(ana, 6200, "2027-01-01"), "departure", "2027-01-28")
    expect ana.pay("2027-02", ["net", "owed"]) == "2500.00 0.00"
    expect ana.pay("2027-01", ["net"]) == "3100.00"
  })
}

test "a joining that races a close is paid in that month or the next, and not in both" {
  with_agency(agency => {
    id = agency.offer(agency.ana, 3100).int_at("id")
    _ = agency.adjust(agency.ana, "2027-01", "extra_pay", 1)
    for day in ["2027-01-31", "2027-02-28"] { _ = agency.set_rate(day, 50) }

    first = each(0..2)
    _ = tasks.map_index(2, i => {
      if i == first {
        agency.close("2027-01")
      } else {
        confirm(agency.captain, id, "joining", "2027-01-31")
      }
    })

    nets = ["2027-01", "2027-02"].map(month => agency.ana.pay(month, ["net"]))
    expect nets == ["101.00", "3100.00"] or nets == ["1.00", "3200.00"]
  })
}

// ## Back pay

// A dollar is 56 pesos in September 2026, 58 in October and 60 in November.
fn with_autumn_rates(scene: fn(Agency)) {
  with_agency(agency => {
    _ = agency.set_rate("2026-09-30", 56)
    _ = agency.set_rate("2026-10-31", 58)
    _ = agency.set_rate("2026-11-30", 60)
    scene(agency)
  })
}

// A payslip's lines in order, such as "Luz 80.00 for 2026-09, Ben 1280.00".
fn Person.lines(self, month: Str) -> Text {
  recipients = json.parse(@client.get("/recipients").json_at("items"))
  var names = Map<Int, Text>(), lines = List<Text>()
  for recipient in recipients.root().items() {
    names[recipient.at("id").int()] = recipient.at("name").text()
  }

  slip = json.parse(payslips(@client, month).json_at("items.0"))
  for line in slip.at("allotments").items() {
    paid = "{names[line.at("recipient_id").int()]} {line.at("paid").decode<Usd>()}"
    lines.push(line.at("for_month").opt_text().map(closed => "{paid} for {closed}") else paid)
  }

  lines.join(", ")
}

// A payslip's transfers in dollars and pesos, such as "Luz 80.00 4640.00".
fn Person.transfers(self, month: Str) -> Text {
  json.decode<List<Transfer>>(@pay(month, ["transfers"]))
    .map(transfer => "{transfer.recipient.name} {transfer.usd} {transfer.php}")
    .join(", ")
}

test "a new instruction gets none of a closed month's back pay" {
  with_autumn_rates(agency => {
    ana = agency.ana
    to_luz = ana.allot(ana.add_recipient("Luz"), `"percent":80`, 1, "2026-09").int_at("id")
    expect agency.close("2026-09").status() == 201
    _ = agency.board(ana, 1500, "2026-09-01")
    _ = ana.end(to_luz, "2026-09")
    _ = ana.allot(ana.add_recipient("Ben"), `"percent":80`, 1, "2026-10")

    estimate = payslips(ana.client, "2026-10").json_at("items")
    expect agency.close("2026-10").status() == 201
    expect ana.lines("2026-10") == "Luz 1200.00 for 2026-09, Ben 1200.00"
    expect ana.transfers("2026-10") == "Luz 1200.00 69600.00, Ben 1200.00 69600.00"
    expect ana.pay("2026-10", ["net", "remainder"]) == "3000.00 600.00"
    expect payslips(ana.client, "2026-10").json_at("items") == estimate
    expect payslips(ana.client, "2026-09").int_at("items.size") == 0
  })
}

test "a fixed allotment is paid for the late month too, in one transfer" {
  with_autumn_rates(agency => {
    ana = agency.ana
    _ = ana.allot(ana.add_recipient("Luz"), `"amount":1000`, 1, "2026-09")
    expect agency.close("2026-09").status() == 201
    _ = agency.board(ana, 1500, "2026-09-01")

    expect agency.close("2026-10").json_at("remainder") == "1000.00"
    expect ana.lines("2026-10") == "Luz 1000.00 for 2026-09, Luz 1000.00"
    expect ana.transfers("2026-10") == "Luz 2000.00 116000.00"
  })
}

// Names a new recipient, for one month only.
fn Person.allot_once(self, name: Str, share: Str, priority: Int, month: Str) {
  id = @allot(@add_recipient(name), share, priority, month).int_at("id")
  expect @end(id, month).status() == 204
}

test "back pay goes on filling its month's priorities from where earlier payslips stopped" {
  with_autumn_rates(agency => {
    ana = agency.ana
    ana.allot_once("Luz", `"amount":600`, 1, "2026-09")
    ana.allot_once("Ben", `"amount":300`, 2, "2026-09")
    ana.allot_once("Cora", `"amount":100`, 2, "2026-09")
    id = agency.board(ana, 1500, "2026-09-21")
    expect agency.close("2026-09").status() == 201
    expect ana.transfers("2026-09") == "Luz 500.00 28000.00"

    _ = confirm(agency.desk, id, "joining", "2026-09-15")
    expect agency.close("2026-10").status() == 201
    expect ana.pay("2026-10", ["net", "remainder"]) == "1800.00 1500.00"
    expect ana.lines("2026-10")
      == "Luz 100.00 for 2026-09, Ben 150.00 for 2026-09, Cora 50.00 for 2026-09"
    before = ["2026-09", "2026-10"].map(month => payslips(ana.client, month).body)

    _ = confirm(agency.desk, id, "joining", "2026-09-01")
    estimate = payslips(ana.client, "2026-11").json_at("items")
    expect agency.close("2026-11").status() == 201
    expect ana.pay("2026-11", ["net", "remainder"]) == "2200.00 2000.00"
    expect ana.transfers("2026-11") == "Ben 150.00 9000.00, Cora 50.00 3000.00"
    expect payslips(ana.client, "2026-11").json_at("items") == estimate
    expect ["2026-09", "2026-10"].map(month => payslips(ana.client, month).body) == before
  })
}

// Luz has `share` for September, and Ben 80% from October.
fn Person.allot_to_luz_then_ben(self, share: Str = `"percent":80`) {
  @allot_once("Luz", share, 1, "2026-09")
  expect @allot(@add_recipient("Ben"), `"percent":80`, 1, "2026-10").status() == 201
}

test "a deduction takes the paying month's own wages before any back pay" {
  with_autumn_rates(agency => {
    ana = agency.ana
    ana.allot_to_luz_then_ben()
    expect agency.close("2026-09").status() == 201
    _ = agency.board(ana, 1500, "2026-09-01")
    _ = agency.adjust(ana, "2026-10", "deduction", 1800)

    expect agency.close("2026-10").status() == 201
    expect ana.pay("2026-10", ["net", "remainder"]) == "1200.00 240.00"
    expect ana.lines("2026-10") == "Luz 960.00 for 2026-09, Ben 0.00"
  })
}

test "one month's corrections are added together" {
  with_autumn_rates(agency => {
    ana = agency.ana
    ana.allot_to_luz_then_ben()
    id = agency.board(ana, 1500, "2026-09-01")
    expect agency.close("2026-09").status() == 201
    expect ana.lines("2026-09") == "Luz 1200.00"
    _ = agency.desk.delete("/contracts/{id}")
    _ = agency.board(ana, 1600, "2026-09-01")

    expect agency.close("2026-10").status() == 201
    expect ana.pay("2026-10", ["net", "remainder"]) == "1700.00 340.00"
    expect ana.lines("2026-10") == "Luz 80.00 for 2026-09, Ben 1280.00"
  })
}

test "back pay is set aside oldest month first, as far as the net wages go" {
  with_autumn_rates(agency => {
    ana = agency.ana
    ana.allot_once("Luz", `"percent":80`, 1, "2026-09")
    ana.allot_once("Ben", `"percent":50`, 1, "2026-10")
    _ = ana.allot(ana.add_recipient("Cora"), `"percent":100`, 1, "2026-11")
    for month in ["2026-09", "2026-10"] { expect agency.close(month).status() == 201 }
    id = agency.offer(ana, 1500).int_at("id")
    _ = agency.captain.put("/contracts/{id}/joining", `{"on":"2026-09-01","left_on":"2026-10-31"}`)
    _ = agency.adjust(ana, "2026-11", "deduction", 500)

    expect agency.close("2026-11").status() == 201
    expect ana.pay("2026-11", ["net", "remainder"]) == "2500.00 800.00"
    expect ana.lines("2026-11") == "Luz 1200.00 for 2026-09, Ben 500.00 for 2026-10, Cora 0.00"
    expect ana.transfers("2026-11") == "Luz 1200.00 72000.00, Ben 500.00 30000.00"
  })
}

test "a month that was overpaid leaves a debt, and no relative pays anything back" {
  with_autumn_rates(agency => {
    ana = agency.ana
    ana.allot_to_luz_then_ben()
    id = agency.board(ana, 1500, "2026-09-01")
    expect agency.close("2026-09").status() == 201
    _ = confirm(agency.desk, id, "joining", "2026-09-11")

    expect agency.close("2026-10").status() == 201
    expect ana.pay("2026-10", ["net", "remainder"]) == "1000.00 200.00"
    expect ana.lines("2026-10") == "Ben 800.00"
  })
}

test "a month's total leaves out what its payslip set aside for another month" {
  with_autumn_rates(agency => {
    ana = agency.ana
    ana.allot_to_luz_then_ben()
    expect agency.close("2026-09").status() == 201
    id = agency.board(ana, 1500, "2026-09-01")
    expect agency.close("2026-10").status() == 201
    promotion = "promotions/{agency.offer_promotion(id, 1600)}/start"
    _ = confirm(agency.captain, id, promotion, "2026-10-01")

    expect ana.lines("2026-11") == "Ben 80.00 for 2026-10, Ben 1280.00"
  })
}

// September's payslip, as it was stored before corrections named a month.
const oldest_payslip: Sql = """
  '\{"seafarer_id":100,"month":"2026-09","service":[\{"contract_id":1,"rank":"Oiler",
  "monthly_wage":1500.00,"first_day":"2026-09-01","days":30}],"earned":1500.00,
  "adjustments":[\{"id":1,"kind":"correction","amount":1500.00,"note":"Late"}],
  "net":3000.00,"owed":0.00,
  "allotments":[\{"allotment_id":1,"recipient_id":1,"priority":1,"asked":2400.00,"paid":2400.00}],
  "remainder":600.00,"php_per_usd":56.0000,"transfers":[\{"recipient":\{"id":1,"name":"Luz",
  "bank_account":"1"},"usd":2400.00,"php":134400.00}],"family_php":134400.00}'
  """

const oldest_september: Sql = """
  insert into account (id, name, role) values (100, 'ana', 'seafarer'), (101, 'reyes', 'captain');
  insert into ship (name, captain_id) values ('Cebu', 101);
  insert into contract (seafarer_id, ship_id, rank, monthly_wage, signed_on, joined_on)
    values (100, 1, 'Oiler', 1500, '2026-01-01', '2026-07-01');
  insert into promotion (contract_id, rank, monthly_wage, starts_on)
    values (1, 'Fitter', 1600, '2026-10-01');
  insert into recipient (seafarer_id, name, bank_account) values (100, 'Luz', '1'), (100, 'Ben', '2');
  insert into allotment (seafarer_id, recipient_id, percent, priority, first_month, last_month)
    values (100, 1, 80, 1, '2026-07', '2026-09'), (100, 2, 80, 1, '2026-10', null);
  insert into adjustment (seafarer_id, month, kind, amount, note)
    values (100, '2026-09', 'correction', 1500, 'Late'), (100, '2026-10', 'correction', 1500, 'Late');
  insert into closed_month values ('2026-09', 56, 1, now(), 1, 3000, 600, 2400, 134400);
  insert into payslip values ('2026-09', 100, {oldest_payslip});
  update books set closed_through = '2026-09'
  """

test "an old payslip reads as it did, and a correction that names no month is the paying month's" {
  with_old_closes(:before_back_pay, [oldest_september], agency => {
    expect agency.ana.lines("2026-10") == "Ben 2480.00"

    _ = confirm(agency.desk, 1, "promotions/1/start", "2026-09-01")
    expect agency.close("2026-10").json_at("net") == "3200.00"
    expect agency.ana.lines("2026-10") == "Luz 80.00 for 2026-09, Ben 2480.00"
  })
}

// ## Restored pay

fn set_steady_rates(desk: TestClient) {
  for month in 9..=12 {
    _ = desk.put("/rates/2026-{month.zero_pad(2)}-28", `{"php_per_usd":56}`)
  }
}

// Ana earns $1,500 a month. Luz has `share` for September, which this closes, and Ben has 80% from
// October. Returns the contract's id.
fn Agency.pay_september(self, joined: Str = "2026-09-01", share: Str = `"percent":80`) -> Int {
  set_steady_rates(@desk)
  @ana.allot_to_luz_then_ben(share)
  id = @board(@ana, 1500, joined)
  expect @close("2026-09").status() == 201
  id
}

fn Agency.move_joining(self, contract_id: Int, day: Str) {
  expect confirm(@desk, contract_id, "joining", day).status() == 204
}

// A payslip's `restored` as JSON, if it has that field.
fn Person.restored(self, month: Str) -> Text? {
  reply = payslips(@client, month)
  if reply.json_at("items.0").contains(`"restored"`) {
    reply.json_at("items.0.restored")
  } else {
    none
  }
}

fn for_september(amount: Usd) -> Text {
  "[{json.object().text("for_month", "2026-09").put("amount", amount).finish()}]"
}

test "wages that are taken back and then restored aren't sent home again" {
  with_agency(agency => {
    (ana, id) = (agency.ana, agency.pay_september())
    agency.move_joining(id, "2026-09-21")
    expect agency.close("2026-10").json_at("net") == "500.00"
    expect ana.lines("2026-10") == "Ben 400.00"
    expect ana.restored("2026-10") is none

    agency.move_joining(id, "2026-09-01")
    estimate = payslips(ana.client, "2026-11").json_at("items")
    expect agency.close("2026-11").status() == 201
    expect ana.lines("2026-11") == "Ben 1200.00"
    expect ana.pay("2026-11", ["net", "remainder"]) == "2500.00 1300.00"
    expect ana.transfers("2026-11") == "Ben 1200.00 67200.00"
    expect ana.restored("2026-11") == `[{"for_month":"2026-09","amount":1000.00}]`
    expect payslips(ana.client, "2026-11").json_at("items") == estimate
  })
}

test "restored pay pays off a debt that's still being carried" {
  with_agency(agency => {
    (ana, id) = (agency.ana, agency.pay_september())
    _ = agency.desk.delete("/contracts/{id}")
    expect agency.close("2026-10").status() == 201
    expect ana.pay("2026-10", ["net", "owed"]) == "0.00 1500.00"

    _ = agency.board(ana, 1600, "2026-09-01")
    expect agency.close("2026-11").status() == 201
    expect ana.pay("2026-11", ["net", "remainder"]) == "3300.00 660.00"
    expect ana.restored("2026-11") == for_september(1500)
    expect ana.lines("2026-11") == "Luz 80.00 for 2026-09, Ben 1280.00 for 2026-10, Ben 1280.00"
    expect ana.transfers("2026-11") == "Luz 80.00 4480.00, Ben 2560.00 143360.00"
  })
}

test "restored pay doesn't top up a fixed allotment" {
  with_agency(agency => {
    (ana, id) = (agency.ana, agency.pay_september(share: `"amount":2000`))
    expect ana.lines("2026-09") == "Luz 1500.00"
    agency.move_joining(id, "2026-09-21")
    expect agency.close("2026-10").status() == 201

    agency.move_joining(id, "2026-09-01")
    expect agency.close("2026-11").json_at("remainder") == "1300.00"
    expect ana.lines("2026-11") == "Ben 1200.00"
  })
}

test "restored pay pays off another month's negative total" {
  with_agency(agency => {
    (ana, id) = (agency.ana, agency.pay_september())
    agency.move_joining(id, "2026-09-21")
    expect agency.close("2026-10").status() == 201

    _ = agency.desk.delete("/contracts/{id}")
    _ = agency.board(ana, 1200, "2026-09-01")
    expect agency.close("2026-11").status() == 201
    expect ana.pay("2026-11", ["net", "remainder"]) == "1600.00 640.00"
    expect ana.restored("2026-11") == for_september(700)
    expect ana.lines("2026-11") == "Ben 960.00"
  })
}

test "a debt is given back in parts, and only what's beyond it is back pay" {
  with_agency(agency => {
    (ana, id) = (agency.ana, agency.pay_september("2026-09-11"))
    agency.move_joining(id, "2026-09-21")
    expect agency.close("2026-10").json_at("net") == "1000.00"

    agency.move_joining(id, "2026-09-16")
    expect agency.close("2026-11").status() == 201
    expect ana.pay("2026-11", ["net", "remainder"]) == "1750.00 550.00"
    expect ana.restored("2026-11") == for_september(250)
    expect ana.lines("2026-11") == "Ben 1200.00"

    agency.move_joining(id, "2026-09-01")
    expect agency.close("2026-12").status() == 201
    expect ana.pay("2026-12", ["net", "remainder"]) == "2250.00 650.00"
    expect ana.restored("2026-12") == for_september(250)
    expect ana.lines("2026-12") == "Luz 400.00 for 2026-09, Ben 1200.00"
  })
}

test "back pay that's taken back and then restored isn't sent home again" {
  with_agency(agency => {
    (ana, id) = (agency.ana, agency.pay_september("2026-09-21"))
    agency.move_joining(id, "2026-09-01")
    expect agency.close("2026-10").status() == 201
    expect ana.lines("2026-10") == "Luz 800.00 for 2026-09, Ben 1200.00"
    expect ana.restored("2026-10") is none
    agency.move_joining(id, "2026-09-21")
    expect agency.close("2026-11").json_at("net") == "500.00"

    agency.move_joining(id, "2026-09-01")
    expect agency.close("2026-12").status() == 201
    expect ana.pay("2026-12", ["net", "remainder"]) == "2500.00 1300.00"
    expect ana.restored("2026-12") == for_september(1000)
    expect ana.lines("2026-12") == "Ben 1200.00"
  })
}

const deduction_cases: List<(Usd, Text, Text)> = [
  (300, "2200.00 840.00", "Luz 400.00 for 2026-09, Ben 960.00"),
  (1700, "800.00 400.00", "Luz 400.00 for 2026-09, Ben 0.00"),
  (2200, "300.00 60.00", "Luz 240.00 for 2026-09, Ben 0.00"),
]

test "a deduction takes the month's own wages, then restored pay, and then back pay" {
  with_agency(agency => {
    (deducted, net_and_remainder, lines) = each(deduction_cases)
    (ana, id) = (agency.ana, agency.pay_september("2026-09-11"))
    agency.move_joining(id, "2026-09-21")
    expect agency.close("2026-10").status() == 201

    agency.move_joining(id, "2026-09-01")
    _ = agency.adjust(ana, "2026-11", "deduction", deducted)
    expect agency.close("2026-11").status() == 201
    expect ana.pay("2026-11", ["net", "remainder"]) == net_and_remainder
    expect ana.restored("2026-11") == for_september(500)
    expect ana.lines("2026-11") == lines
  })
}

// Three closes, as they were stored before payslips had `restored`. October took back $1,000 of
// September's wages, and November gave it back and divided it again.
const old_september: Sql = """
  insert into account (id, name, role) values (100, 'ana', 'seafarer'), (101, 'reyes', 'captain');
  insert into ship (name, captain_id) values ('Cebu', 101);
  insert into contract (seafarer_id, ship_id, rank, monthly_wage, signed_on, joined_on)
    values (100, 1, 'Oiler', 1500, '2026-01-01', '2026-09-01');
  insert into recipient (seafarer_id, name, bank_account) values (100, 'Luz', '1'), (100, 'Ben', '1');
  insert into allotment (seafarer_id, recipient_id, percent, priority, first_month, last_month)
    values (100, 1, 80, 1, '2026-09', '2026-09'), (100, 2, 80, 1, '2026-10', null);
  insert into closed_month values ('2026-09', 56, 1, now(), 1, 1500, 300, 1200, 67200);
  insert into payslip values ('2026-09', 100,
    '\{"seafarer_id":100,"month":"2026-09","service":[\{"contract_id":1,"rank":"Oiler",
    "monthly_wage":1500.00,"first_day":"2026-09-01","days":30}],"earned":1500.00,"adjustments":[],
    "net":1500.00,"owed":0.00,"allotments":[\{"allotment_id":1,"recipient_id":1,"priority":1,
    "asked":1200.00,"paid":1200.00}],"remainder":300.00,"php_per_usd":56.0000,
    "transfers":[\{"recipient":\{"id":1,"name":"Luz","bank_account":"1"},"usd":1200.00,
    "php":67200.00}],"family_php":67200.00}');
  update books set closed_through = '2026-09'
  """

const old_october: Sql = """
  update contract set joined_on = '2026-09-21';
  insert into adjustment (seafarer_id, month, kind, amount, for_month, note)
    values (100, '2026-10', 'correction', -1000, '2026-09',
      'Wages of closed months, after a change to contract 1');
  insert into closed_month values ('2026-10', 56, 1, now(), 1, 500, 100, 400, 22400);
  insert into payslip values ('2026-10', 100,
    '\{"seafarer_id":100,"month":"2026-10","service":[\{"contract_id":1,"rank":"Oiler",
    "monthly_wage":1500.00,"first_day":"2026-10-01","days":31}],"earned":1500.00,
    "adjustments":[\{"id":1,"kind":"correction","amount":-1000.00,
    "note":"Wages of closed months, after a change to contract 1","for_month":"2026-09"}],
    "net":500.00,"owed":0.00,"allotments":[\{"allotment_id":2,"recipient_id":2,"priority":1,
    "asked":400.00,"paid":400.00}],"remainder":100.00,"php_per_usd":56.0000,
    "transfers":[\{"recipient":\{"id":2,"name":"Ben","bank_account":"1"},"usd":400.00,
    "php":22400.00}],"family_php":22400.00}');
  update books set closed_through = '2026-10'
  """

const old_november: Sql = """
  update contract set joined_on = '2026-09-01';
  insert into adjustment (seafarer_id, month, kind, amount, for_month, note)
    values (100, '2026-11', 'correction', 1000, '2026-09',
      'Wages of closed months, after a change to contract 1');
  insert into closed_month values ('2026-11', 56, 1, now(), 1, 2500, 500, 2000, 112000);
  insert into payslip values ('2026-11', 100,
    '\{"seafarer_id":100,"month":"2026-11","service":[\{"contract_id":1,"rank":"Oiler",
    "monthly_wage":1500.00,"first_day":"2026-11-01","days":30}],"earned":1500.00,
    "adjustments":[\{"id":2,"kind":"correction","amount":1000.00,
    "note":"Wages of closed months, after a change to contract 1","for_month":"2026-09"}],
    "net":2500.00,"owed":0.00,"allotments":[\{"allotment_id":1,"recipient_id":1,"priority":1,
    "asked":800.00,"paid":800.00,"for_month":"2026-09"},\{"allotment_id":2,"recipient_id":2,
    "priority":1,"asked":1200.00,"paid":1200.00}],"remainder":500.00,"php_per_usd":56.0000,
    "transfers":[\{"recipient":\{"id":1,"name":"Luz","bank_account":"1"},"usd":800.00,
    "php":44800.00},\{"recipient":\{"id":2,"name":"Ben","bank_account":"1"},"usd":1200.00,
    "php":67200.00}],"family_php":112000.00}');
  update books set closed_through = '2026-11'
  """

// Runs a scene on what those closes stored, and checks that their payslips then read as stored.
fn with_old_closes(build: OlderBuild, closes: [Sql], scene: fn(Agency)) {
  with_rows_of(build, closes, () => {
    desk = add_person("desk", "pay_desk").client
    set_steady_rates(desk)
    scene(Agency {
      desk,
      captain: issue_token("reyes", 101).client,
      ship_id: 1,
      ana: issue_token("ana", 100),
    })

    for month in ["2026-09", "2026-10", "2026-11"][..closes.size] {
      shown = payslips(desk, month).json_at("items.0")
      expect test_db.rows("select 1 from payslip where document = {shown}::text::jsonb").size == 1
    }
  })
}

test "wages that an older build took back are restored" {
  with_old_closes(:before_restored_pay, [old_september, old_october], agency => {
    ana = agency.ana
    agency.move_joining(1, "2026-09-01")
    expect agency.close("2026-11").status() == 201
    expect ana.pay("2026-11", ["net", "remainder"]) == "2500.00 1300.00"
    expect ana.restored("2026-11") == for_september(1000)
    expect ana.lines("2026-11") == "Ben 1200.00"
  })
}

test "what an older build divided twice has been given back, and stays in its month's total" {
  with_old_closes(:before_restored_pay, [old_september, old_october, old_november], agency => {
    ana = agency.ana
    _ = agency.desk.delete("/contracts/1")
    _ = agency.board(ana, 1600, "2026-09-01")
    expect agency.close("2026-12").status() == 201
    expect ana.pay("2026-12", ["net", "remainder"]) == "1900.00 380.00"
    expect ana.restored("2026-12") is none
    expect ana.lines("2026-12")
      == "Luz 80.00 for 2026-09, Ben 80.00 for 2026-10, Ben 80.00 for 2026-11, Ben 1280.00"
  })
}

// ## Extra pay and deductions for a closed month

// Enters one of Ana's in `month`, and returns its id.
fn Agency.adjust_september(self, month: Str, kind: Str, amount: Usd) -> Int {
  reply = @adjust(@ana, month, kind, amount, "2026-09")
  expect reply.status() == 201
  reply.int_at("id")
}

test "late overtime follows the instructions of the month that it names" {
  with_agency(agency => {
    (ana, _) = (agency.ana, agency.pay_september())
    _ = agency.adjust_september("2026-10", "extra_pay", 500)
    expect ana.client.get("/adjustments").text_at("items.0.for_month") == "2026-09"

    estimate = payslips(ana.client, "2026-10").json_at("items")
    expect agency.close("2026-10").status() == 201
    expect payslips(ana.client, "2026-10").json_at("items") == estimate
    expect ana.pay("2026-10", ["net", "remainder"]) == "2000.00 400.00"
    expect ana.pay("2026-10", ["adjustments.0.kind", "adjustments.0.for_month"])
      == `"extra_pay" "2026-09"`
    expect ana.lines("2026-10") == "Luz 400.00 for 2026-09, Ben 1200.00"
    expect ana.transfers("2026-10") == "Luz 400.00 22400.00, Ben 1200.00 67200.00"

    _ = agency.adjust_september("2026-11", "extra_pay", 100)
    expect agency.close("2026-11").json_at("remainder") == "320.00"
    expect ana.lines("2026-11") == "Luz 80.00 for 2026-09, Ben 1200.00"
  })
}

test "extra pay that names no month is the paying month's" {
  with_agency(agency => {
    _ = agency.pay_september()
    rest = `"seafarer_id":4,"month":"2026-10","kind":"extra_pay","amount":500,"note":"Overtime"`
    body = "\{{each("", `"for_month":null,`)}{rest}}"
    expect agency.desk.post("/adjustments", body).status() == 201
    expect not agency.desk.get("/adjustments").contains("for_month")
    expect agency.close("2026-10").status() == 201
    expect agency.ana.lines("2026-10") == "Ben 1600.00"
  })
}

test "changing a date doesn't take back late overtime" {
  with_agency(agency => {
    (ana, id) = (agency.ana, agency.pay_september())
    _ = agency.adjust_september("2026-10", "extra_pay", 500)
    expect agency.close("2026-10").status() == 201

    agency.move_joining(id, "2026-09-21")
    expect agency.close("2026-11").status() == 201
    expect ana.pay("2026-11", ["adjustments.0.amount", "net", "remainder"])
      == "-1000.00 500.00 100.00"
    expect ana.lines("2026-11") == "Ben 400.00"
  })
}

test "for_month has to be a closed month, which is checked last" {
  with_agency(agency => {
    (ana, kind) = (agency.ana, each("extra_pay", "deduction"))
    expect agency.adjust(ana, "2026-10", kind, 5, "2026-08").text_at("code") == "not_closed"

    _ = agency.pay_september()
    for open in ["2026-10", "2026-11", "2999-12"] {
      reply = agency.adjust(ana, "2026-11", kind, 5, open)
      expect (reply.status(), reply.text_at("code")) == (409, "not_closed")
      expect agency.adjust(ana, "2026-09", kind, 5, open).text_at("code") == "month_closed"
      expect agency.adjust(Person { ..ana, id: 99 }, "2026-11", kind, 5, open).text_at("field")
        == "seafarer_id"
    }

    for invalid in ["2026-13", "1999-12", ""] {
      reply = agency.adjust(ana, "2026-11", kind, 5, invalid)
      expect (reply.status(), reply.text_at("field")) == (400, "for_month")
    }

    expect agency.desk.get("/adjustments").int_at("items.size") == 0
  })
}

test "late overtime can be removed until it's paid, and is the seafarer's if its month had no allotment" {
  with_agency(agency => {
    (ana, _) = (agency.ana, agency.pay_september())
    removed = agency.adjust_september("2026-10", "extra_pay", 500)
    expect agency.desk.delete("/adjustments/{removed}").status() == 204

    kept = agency.adjust(ana, "2026-10", "extra_pay", 100, "2026-08").int_at("id")
    expect agency.close("2026-10").status() == 201
    expect ana.pay("2026-10", ["net", "remainder"]) == "1600.00 400.00"
    expect ana.lines("2026-10") == "Ben 1200.00"
    expect agency.desk.delete("/adjustments/{kept}").text_at("code") == "month_closed"
  })
}

test "a deduction that offsets a correction moves no money between relatives" {
  with_agency(agency => {
    (deducted, net_and_remainder, lines) = each(
      (Usd(1000), "1500.00 300.00", "Ben 1200.00"),
      (Usd(400), "2100.00 420.00", "Luz 480.00 for 2026-09, Ben 1200.00"),
    )
    agency.move_joining(agency.pay_september("2026-09-21"), "2026-09-01")
    _ = agency.adjust_september("2026-10", "deduction", deducted)
    expect agency.close("2026-10").status() == 201
    expect agency.ana.pay("2026-10", ["net", "remainder"]) == net_and_remainder
    expect agency.ana.lines("2026-10") == lines
  })
}

test "the advice to offset a correction says to name its month" {
  with_agency(agency => {
    agency.move_joining(agency.pay_september("2026-09-21"), "2026-09-01")
    reply = agency.desk.delete("/adjustments/1")
    expect reply.text_at("code") == "automatic" and reply.text_at("error").contains("for_month")
  })
}

test "extra pay that offsets an earlier deduction for its month is restored pay" {
  with_agency(agency => {
    (ana, _) = (agency.ana, agency.pay_september())
    _ = agency.adjust_september("2026-10", "deduction", 300)
    expect agency.close("2026-10").status() == 201
    expect ana.pay("2026-10", ["net", "remainder"]) == "1200.00 240.00"
    expect ana.lines("2026-10") == "Ben 960.00"

    _ = agency.adjust_september("2026-11", "extra_pay", 500)
    expect agency.close("2026-11").status() == 201
    expect ana.pay("2026-11", ["net", "remainder"]) == "2000.00 640.00"
    expect ana.restored("2026-11") == for_september(300)
    expect ana.lines("2026-11") == "Luz 160.00 for 2026-09, Ben 1200.00"
  })
}

// ## Payments

// The ids of September's payments.
const luz_payment = 1
const ben_payment = 2
const nena_payment = 3

fn Person.send_home(self, name: Str, bank_account: Str, share: Str) {
  expect @allot(@post_recipient(name, bank_account).int_at("id"), share, 1, "2026-09").status()
    == 201
}

// Ana sends money to Luz and Ben, and Rey to Nena. A dollar is 56 pesos in September 2026, and 58
// in October. Returns Rey.
fn Agency.add_two_families(self) -> Person {
  rey = add_person("rey", "seafarer")
  _ = @set_rate("2026-09-30", 56)
  _ = @set_rate("2026-10-31", 58)
  _ = @board(@ana, 1500, "2026-09-11")
  _ = @board(rey, 1000, "2026-09-01")
  @ana.send_home("Luz", "BDO 111", `"percent":60`)
  @ana.send_home("Ben", "BPI 222", `"amount":200`)
  rey.send_home(`Cruz, "Nena"`, "PNB 333", `"percent":80`)
  rey
}

fn with_payments_due(scene: fn(Agency, Person)) {
  with_agency(agency => {
    rey = agency.add_two_families()
    expect agency.close("2026-09").status() == 201
    scene(agency, rey)
  })
}

fn ids_in(page: Reply) -> List<Int> {
  List.filled_by(page.int_at("items.size"), i => page.int_at("items.{i}.id"))
}

// Some fields of a payment, with a space between them.
fn Agency.payment(self, id: Int, fields: [Str]) -> Text {
  page = @desk.get("/payments")
  at = ids_in(page).find(id) else panic("that's a payment")
  fields.map(field => page.json_at("items.{at}.{field}")).join(" ")
}

test "a close makes a payment for each transfer, and an estimate makes none" {
  with_agency(agency => {
    _ = agency.add_two_families()
    expect payslips(agency.desk, "2026-09").int_at("items.size") == 2
    expect ids_in(agency.desk.get("/payments")).is_empty()

    expect agency.close("2026-09").status() == 201
    page = agency.desk.get("/payments")
    expect ids_in(page) == [luz_payment, ben_payment, nena_payment]
    expect page.json_at("items.0")
      == `{"id":1,"month":"2026-09","seafarer_id":4,"recipient_id":1,"name":"Luz",`
        + `"bank_account":"BDO 111","usd":600.00,"php":33600.00,"status":"due","sendings":[]}`
    expect agency.payment(ben_payment, ["usd", "php", "status"]) == `200.00 11200.00 "due"`
    expect agency.payment(nena_payment, ["usd", "php", "status"]) == `800.00 44800.00 "due"`
  })
}

test "a transfer that rounds to no pesos has a payment, and a relative who gets nothing has none" {
  with_agency(agency => {
    agency.ana.send_home("Luz", "BDO 111", `"percent":100`)
    agency.ana.send_home("Ben", "BPI 222", `"percent":1`)
    _ = agency.adjust(agency.ana, "2026-09", "extra_pay", 0.01)
    _ = agency.set_rate("2026-09-30", 0.0001)
    expect agency.close("2026-09").status() == 201
    expect ids_in(agency.desk.get("/payments")) == [luz_payment]
    expect agency.payment(luz_payment, ["usd", "php"]) == "0.01 0.00"
  })
}

test "the pay desk filters and pages every payment, and a seafarer only their own" {
  with_payments_due((agency, rey) => {
    (desk, ana) = (agency.desk, agency.ana)
    expect ids_in(ana.client.get("/payments")) == [luz_payment, ben_payment]
    expect ids_in(rey.client.get("/payments")) == [nena_payment]
    expect ids_in(rey.client.get("/payments?seafarer_id={ana.id}")).is_empty()

    expect agency.close("2026-10").status() == 201
    expect ids_in(desk.get("/payments?month=2026-10")) == [4, 5, 6]
    expect ids_in(desk.get("/payments?seafarer_id={rey.id}")) == [nena_payment, 6]
    expect ids_in(desk.get("/payments?month=2026-09&status=due&seafarer_id={rey.id}"))
      == [nena_payment]
    expect ids_in(desk.get("/payments?status=sent")).is_empty()
    expect desk.get("/payments?status=lost").text_at("field") == "status"
    expect desk.get("/payments?month=2026-13").text_at("field") == "month"

    next = desk.get("/payments?limit=2").text_at("next")
    expect ids_in(desk.get("/payments?limit=2&after={next}")) == [nena_payment, 4]
  })
}

// The two families, as they were stored before there were payments.
const old_families: Sql = """
  insert into account (id, name, role)
    values (100, 'ana', 'seafarer'), (101, 'rey', 'seafarer'), (102, 'reyes', 'captain');
  insert into ship (name, captain_id) values ('Cebu', 102);
  insert into contract (seafarer_id, ship_id, rank, monthly_wage, signed_on, joined_on) values
    (100, 1, 'Oiler', 1500, '2026-01-01', '2026-09-11'),
    (101, 1, 'Oiler', 1000, '2026-01-01', '2026-09-01');
  insert into recipient (seafarer_id, name, bank_account)
    values (100, 'Luz', 'BDO 111'), (100, 'Ben', 'BPI 222'), (101, 'Cruz, "Nena"', 'PNB 333');
  insert into allotment (seafarer_id, recipient_id, amount, percent, priority, first_month) values
    (100, 1, null, 60, 1, '2026-09'), (100, 2, 200, null, 1, '2026-09'), (101, 3, null, 80, 1, '2026-09');
  insert into rate values ('2026-10-31', 58)
  """

// Nothing reads these payslips, so they're left empty.
const paid_by_hand: Sql = """
  with totals as (insert into closed_month values ('2026-09', 56, 1, now(), 2, 2000, 400, 1600, 89600)),
    slips as (insert into payslip values ('2026-09', 100, '\{}'), ('2026-09', 101, '\{}'))
  update books set closed_through = '2026-09'
  """

fn insert_payment(month: Str, recipient_id: Int) -> Text {
  outcome("""
    insert into payment (month, seafarer_id, recipient_id, name, bank_account, usd, php)
    select {month}, seafarer_id, id, name, bank_account, 1, 56 from recipient where id = {recipient_id}
    """)
}

test "a month that an older build closed gets no payments, and the next one does" {
  with_rows_of(:before_payments, [old_families, paid_by_hand], () => {
    desk = add_person("desk", "pay_desk").client
    expect ids_in(desk.get("/payments")).is_empty()
    expect make_run(desk).text_at("code") == "nothing_due"
    expect desk.get("/months").json_at("items.0.family_php") == "89600.00"

    expect desk.post("/months/2026-10/close", "").status() == 201
    expect ids_in(desk.get("/payments")) == [1, 2, 3]
    expect totals_of(make_run(desk)) == "3 1900.00 110200.00"
    expect insert_payment("2026-09", 1) == "constraint"
  })
}

test "the database keeps a month's payments as they were made, and refuses a close without them" {
  with_payments_due((agency, _) => {
    jun = agency.ana.add_recipient("Jun")
    expect insert_payment("2026-09", jun) == "constraint"
    for refusal in [
      outcome("update payment set name = 'A thief'"),
      outcome("update payment set recipient_id = {jun} where id = {luz_payment}"),
      outcome("update payment set usd = 800 - usd where id <> {nena_payment}"),
      outcome("update payment set php = 44800 - php where id <> {nena_payment}"),
    ] {
      expect refusal == "payment_is_final"
    }

    expect outcome("delete from payment") == "payment_is_kept"
    expect outcome("""
      with totals as (insert into closed_month values ('2026-10', 58, 2, now(), 0, 1, 0, 1, 58))
      update books set closed_through = '2026-10'
      """)
      == "constraint"
  })
}

// ## Bank runs

fn make_run(desk: TestClient) -> Reply { desk.post("/bank-runs", "") }

// A run's count of payments, its dollars and its pesos.
fn totals_of(run: Reply) -> Text {
  ["payments", "usd", "php"].map(field => run.json_at(field)).join(" ")
}

// Run 1 has September's three payments.
fn with_payments_sent(scene: fn(Agency, Person)) {
  with_payments_due((agency, rey) => {
    expect make_run(agency.desk).int_at("id") == 1
    scene(agency, rey)
  })
}

test "a run sends what's due, once" {
  with_agency(agency => {
    _ = agency.add_two_families()
    expect make_run(agency.desk).text_at("code") == "nothing_due"
    month = agency.close("2026-09")

    keyed = agency.desk.with_header("idempotency-key", "send September")
    run = make_run(keyed)
    expect (run.status(), run.int_at("id"), run.int_at("made_by")) == (201, 1, 2)
    expect run.text_at("made_at").starts_with("2027-03-01T09:")
    expect totals_of(run) == "3 1600.00 89600.00"
    expect totals_of(run) == "3 {month.json_at("family_usd")} {month.json_at("family_php")}"
    expect ids_in(agency.desk.get("/payments?status=sent"))
      == [luz_payment, ben_payment, nena_payment]
    expect agency.payment(ben_payment, ["sendings"]) == `[{"run_id":1,"bank_account":"BPI 222"}]`

    expect make_run(keyed).body == run.body
    expect make_run(agency.desk).text_at("code") == "nothing_due"
  })
}

test "runs are listed newest first, as they were made" {
  with_payments_due((agency, _) => {
    first = make_run(agency.desk).body
    expect agency.close("2026-10").status() == 201
    second = make_run(agency.desk).body
    expect agency.desk.get("/bank-runs").json_at("items") == "[{second},{first}]"

    next = agency.desk.get("/bank-runs?limit=1").text_at("next")
    expect agency.desk.get("/bank-runs?after={next}").json_at("items") == "[{first}]"
  })
}

fn Agency.file(self, run_id: Int) -> Reply { @desk.get("/bank-runs/{run_id}/file") }

fn file_of(lines: [Str]) -> Text {
  "payment_id,name,bank_account,php\r\n{lines.join("\r\n")}\r\n"
}

test "a run's file has each of its payments" {
  with_payments_sent((agency, _) => {
    expect agency.file(1).header("content-type") == "text/csv; charset=utf-8"
    expect agency.file(1).body == file_of([
      "1,Luz,BDO 111,33600.00",
      "2,Ben,BPI 222,11200.00",
      `3,"Cruz, ""Nena""",PNB 333,44800.00`,
    ])
    expect agency.file(2).status() == 404
  })
}

// Stores a recipient as an older build could, which took any characters. Returns its id.
fn Person.store_recipient(self, name: Str, bank_account: Str) -> Int {
  expect outcome("insert into recipient values (default, {@id}, {name}, {bank_account})")
    == "wrote 1"
  ids_in(@client.get("/recipients")).last() else panic("it was just added")
}

test "a file's text is exactly as it was stored, and quoted only where it has to be" {
  with_agency(agency => {
    for (name, bank_account) in [
      ("=1+1", "+63 917,1"),
      (" Niño\t", "0012; 'x' \\"),
      ("Luz\r\n9,A thief,1,9.00", "a\nb"),
      ("a\rb", `"`),
      ("\u{feff}Luz", "\u{feff}1"),
    ] {
      id = agency.ana.store_recipient(name, bank_account)
      expect agency.ana.allot(id, `"amount":20.01`, 1, "2026-09").status() == 201
    }

    _ = agency.adjust(agency.ana, "2026-09", "extra_pay", 500)
    expect agency.close_at("2026-09", 50).status() == 201
    expect agency.file(make_run(agency.desk).int_at("id")).body == file_of([
      `1,=1+1,"+63 917,1",1000.50`,
      "2, Niño\t,0012; 'x' \\,1000.50",
      "3,\"Luz\r\n9,A thief,1,9.00\",\"a\nb\",1000.50",
      "4,\"a\rb\",\"\"\"\",1000.50",
      "5,\u{feff}Luz,\u{feff}1,1000.50",
    ])
  })
}

test "payments go by recipient, whatever the order of a payslip's transfers" {
  with_agency(agency => {
    ana = agency.ana
    (luz, ben) = (ana.add_recipient("Luz"), ana.add_recipient("Ben"))
    for id in [ben, luz] { _ = ana.allot(id, `"amount":1`, 1, "2026-09") }
    _ = agency.adjust(ana, "2026-09", "extra_pay", 2)
    expect agency.close_at("2026-09", 50).status() == 201

    expect ids_in(agency.desk.get("/payments")) == [2, 1]
    expect agency.file(make_run(agency.desk).int_at("id")).body
      == file_of(["2,Luz,BDO account of Luz,50.00", "1,Ben,BDO account of Ben,50.00"])
  })
}

// Puts a payment in a run of its own, as another program would.
fn send_by_hand(id: Int, bank_account: Str) -> Text {
  outcome("""
    with sent as (
      update payment set status = 'sent', bank_account = {bank_account} where id = {id} returning *),
    run as (
      insert into bank_run (made_by, made_at, payments, usd, php)
      select 2, now(), 1, usd, php from sent returning id)
    insert into sending select run.id, sent.id, sent.bank_account from run, sent
    """)
}

test "the database lets no payment be lost, sent twice or sent elsewhere, and keeps each run" {
  with_payments_sent((agency, _) => {
    expect agency.close("2026-10").status() == 201  // Payment 4 is now due to Luz.
    for refusal in [
      outcome("update payment set status = 'due'"),
      outcome("insert into sending values (1, 4, 'BDO 111')"),
      outcome("update payment set status = 'returned' where status = 'sent'"),
      outcome("update sending set reason = 'Closed'"),
    ] {
      expect refusal == "foreign_key"
    }

    for refusal in [
      outcome("update payment set status = 'sent'"),
      outcome("update payment set status = 'returned' where status = 'due'"),
      outcome("update payment set bank_account = 'A thief' where status = 'sent'"),
      outcome("""
        with returned as (update sending set reason = 'Closed')
        update payment set status = 'returned', bank_account = 'A thief' where status = 'sent'
        """),
    ] {
      expect refusal == "payment_has_its_last_account"
    }

    expect outcome("update payment set bank_account = 'A thief' where status = 'due'")
      == "account_changes_only_after_return"
    expect send_by_hand(luz_payment, "BDO 111") == "duplicate"
    expect send_by_hand(4, "A thief") == "account_changes_only_after_return"
    expect outcome("""
      with sent as (update payment set status = 'sent' where id = 4)
      insert into sending values (1, 4, 'BDO 111')
      """)
      == "run_has_its_payments"
    expect outcome("update sending set bank_account = 'A thief'") == "sending_is_final"
    expect outcome("""
      with removed as (delete from sending returning *)
      insert into sending select run_id, payment_id, bank_account from removed
      """)
      == "sending_is_kept"
    expect outcome("update bank_run set php = 1") == "run_is_final"
    expect send_by_hand(4, "BDO 111") == "wrote 1"
  })
}

// ## Returns

fn add_return(desk: TestClient, run_id: Int, id: Int, reason: Str = "No such account") -> Reply {
  body = json.object().int("payment_id", id).text("reason", reason).finish()
  desk.post("/bank-runs/{run_id}/returns", body)
}

fn resend(client: TestClient, id: Int) -> Reply { client.post("/payments/{id}/resend", "\{}") }

fn resend_to(client: TestClient, id: Int, bank_account: Str) -> Reply {
  client.post("/payments/{id}/resend", json.object().text("bank_account", bank_account).finish())
}

// Luz's payment has come back from run 1.
fn with_payment_returned(scene: fn(Agency, Person)) {
  with_payments_sent((agency, rey) => {
    expect add_return(agency.desk, 1, luz_payment).status() == 204
    scene(agency, rey)
  })
}

// What no return, resend or refusal may change.
fn Agency.september_records(self) -> List<Text> {
  (runs, months) = (@desk.get("/bank-runs"), @desk.get("/months"))
  [
    runs.json_at("items.{runs.int_at("items.size") - 1}"),
    months.json_at("items.{months.int_at("items.size") - 1}"),
    @file(1).body,
    payslips(@desk, "2026-09").body,
    @desk.get("/recipients").body,
    @desk.get("/allotments").body,
  ]
}

test "a returned payment goes out again with its own pesos, to the account that's given for it" {
  with_payments_sent((agency, _) => {
    (desk, before) = (agency.desk, agency.september_records())
    expect add_return(desk, 1, luz_payment).status() == 204
    expect ids_in(desk.get("/payments?status=returned")) == [luz_payment]
    expect make_run(desk).text_at("code") == "nothing_due"

    expect agency.close("2026-10").status() == 201
    expect resend_to(agency.ana.client, luz_payment, "BDO 999").status() == 204
    expect agency.payment(luz_payment, ["status", "bank_account"]) == `"due" "BDO 999"`
    expect resend_to(agency.ana.client, luz_payment, "BDO 0").text_at("code") == "not_returned"
    expect resend_to(agency.ana.client, 4, "BDO 0").text_at("code") == "not_returned"

    expect totals_of(make_run(desk)) == "4 2500.00 143800.00"
    expect agency.file(2).body == file_of([
      "1,Luz,BDO 999,33600.00",
      "4,Luz,BDO 111,52200.00",
      "5,Ben,BPI 222,11600.00",
      `6,"Cruz, ""Nena""",PNB 333,46400.00`,
    ])
    expect agency.ana.client.get("/payments").json_at("items.0.sendings")
      == `[{"run_id":1,"bank_account":"BDO 111","reason":"No such account"},`
        + `{"run_id":2,"bank_account":"BDO 999"}]`
    expect agency.september_records() == before
  })
}

test "a payment comes back from each run once, and is resent to the account that it last went to" {
  with_payment_returned((agency, _) => {
    desk = agency.desk
    expect add_return(desk, 1, luz_payment).text_at("code") == "already_returned"
    expect agency.close("2026-10").status() == 201
    expect resend_to(agency.ana.client, luz_payment, "BDO 999").status() == 204
    expect add_return(desk, 1, luz_payment).text_at("code") == "already_returned"
    expect make_run(desk).int_at("id") == 2

    expect add_return(desk, 1, luz_payment).text_at("code") == "already_returned"
    for (run_id, id) in [(2, ben_payment), (3, luz_payment), (1, 99)] {
      expect add_return(desk, run_id, id).status() == 404
    }

    expect agency.payment(luz_payment, ["status"]) == `"sent"`
    expect resend(desk, luz_payment).text_at("code") == "not_returned"

    expect add_return(desk, 2, luz_payment).status() == 204
    expect resend(desk, luz_payment).status() == 204
    expect totals_of(make_run(desk)) == "1 600.00 33600.00"
    expect agency.file(3).body == file_of(["1,Luz,BDO 999,33600.00"])
  })
}

test "only its own seafarer gives a payment another account" {
  with_payment_returned((agency, rey) => {
    (desk, path) = (agency.desk, "/payments/{luz_payment}/resend")
    expect resend(rey.client, luz_payment).status() == 404
    expect resend(rey.client, ben_payment).status() == 404
    expect resend_to(rey.client, luz_payment, "PNB 333").status() == 404
    for given in [`"BDO 999"`, `"BDO 111"`, `" "`, "999"] {
      expect desk.post(path, "\{\"bank_account\":{given}}").status() == 403
    }

    for twice in [
      `{"bank_account":null,"bank_account":"BDO 999"}`,
      `{"bank_account":null,"bank\u005faccount":"BDO 999","bank_account":null}`,
    ] {
      expect desk.post(path, twice).status() == 400
    }

    expect agency.payment(luz_payment, ["status", "bank_account"]) == `"returned" "BDO 111"`
    expect desk.post(path, `{"bank_account":null}`).status() == 204
    expect agency.payment(luz_payment, ["status", "bank_account"]) == `"due" "BDO 111"`
  })
}

test "a return's reason and a resend's account can't be blank, have a NUL or pass 100 characters" {
  with_payment_returned((agency, _) => {
    before = agency.desk.get("/payments").body
    for text in ["", " ", "a\u{0}", "ñ".repeat(101)[..]] {
      expect resend_to(agency.ana.client, luz_payment, text).status() == 400
      expect add_return(agency.desk, 1, ben_payment, text).status() == 400
    }

    expect agency.desk.get("/payments").body == before
    expect resend_to(agency.ana.client, luz_payment, "ñ".repeat(100)).status() == 204
    expect add_return(agency.desk, 1, ben_payment, "ñ".repeat(100)).status() == 204
  })
}

test "back pay counts a returned payment as paid" {
  with_payment_returned((agency, _) => {
    agency.move_joining(1, "2026-09-01")
    expect agency.close("2026-10").status() == 201
    expect agency.ana.lines("2026-10")
      == "Luz 300.00 for 2026-09, Ben 0.00 for 2026-09, Luz 900.00, Ben 200.00"
    expect agency.payment(4, ["name", "usd", "php"]) == `"Luz" 1200.00 69600.00`
    expect totals_of(make_run(agency.desk)) == "3 2200.00 127600.00"
    expect ids_in(agency.desk.get("/payments?status=returned")) == [luz_payment]
  })
}

fn withdraw(desk: TestClient, run_id: Int, id: Int) -> Reply {
  desk.delete("/bank-runs/{run_id}/returns/{id}")
}

test "withdrawing a return leaves the payment as it was sent, even if it had been made due" {
  with_payments_sent((agency, _) => {
    (desk, before) = (agency.desk, agency.desk.get("/payments").body)
    expect add_return(desk, 1, ben_payment).status() == 204
    if each(false, true) {
      expect resend_to(agency.ana.client, ben_payment, "BPI 777").status() == 204
    }

    for (run_id, id) in [(1, luz_payment), (2, ben_payment), (1, 99)] {
      expect withdraw(desk, run_id, id).status() == 404
    }

    expect withdraw(desk, 1, ben_payment).status() == 204
    expect agency.payment(ben_payment, ["status", "bank_account", "sendings"])
      == `"sent" "BPI 222" [{"run_id":1,"bank_account":"BPI 222"}]`
    expect desk.get("/payments").body == before
    expect make_run(desk).text_at("code") == "nothing_due"
    expect resend(agency.ana.client, ben_payment).text_at("code") == "not_returned"
    expect withdraw(desk, 1, ben_payment).status() == 404
    expect add_return(desk, 1, ben_payment).status() == 204
  })
}

test "a return can't be withdrawn once a later run has the payment, even if that came back too" {
  with_payment_returned((agency, _) => {
    desk = agency.desk
    expect resend_to(agency.ana.client, luz_payment, "BDO 999").status() == 204
    expect make_run(desk).int_at("id") == 2
    expect withdraw(desk, 1, luz_payment).text_at("code") == "sent_again"

    expect add_return(desk, 2, luz_payment).status() == 204
    expect withdraw(desk, 1, luz_payment).text_at("code") == "sent_again"
    expect outcome("""
      with sent as (update payment set status = 'sent')
      update sending set reason = null where run_id = 1
      """)
      == "return_is_kept_once_sent_again"

    expect withdraw(desk, 2, luz_payment).status() == 204
    expect agency.payment(luz_payment, ["status", "bank_account"]) == `"sent" "BDO 999"`
  })
}

// ## Refusals

// Run 1 has 89,600 pesos.
fn refuse(
  desk: TestClient,
  run_id: Int,
  php: Php = 89_600,
  reason: Str = "Not enough funds",
) -> Reply {
  body = json.object().text("reason", reason).put("php", php).finish()
  desk.post("/bank-runs/{run_id}/refusal", body)
}

fn Agency.ids_with_status(self, status: Str) -> List<Int> {
  ids_in(@desk.get("/payments?status={status}"))
}

const september_payments: List<Int> = [luz_payment, ben_payment, nena_payment]

test "a refusal makes a run's payments due, once, and the next run has the same file" {
  with_payments_sent((agency, _) => {
    (desk, before) = (agency.desk, agency.september_records())
    keyed = desk.with_header("idempotency-key", "refuse run 1")
    refusal = refuse(keyed, 1)
    expect refusal.status() == 200
    expect refusal.body == `{"payments":3,"usd":1600.00,"php":89600.00}`
    for (id, account) in [
      (luz_payment, "BDO 111"),
      (ben_payment, "BPI 222"),
      (nena_payment, "PNB 333"),
    ] {
      expect agency.payment(id, ["status", "sendings"])
        == `"due" [{"run_id":1,"bank_account":"` + account + `","reason":"Not enough funds"}]`
    }

    expect refuse(keyed, 1).body == refusal.body
    expect refuse(desk, 1).text_at("code") == "nothing_sent"
    expect resend_to(agency.ana.client, luz_payment, "BDO 999").text_at("code") == "not_returned"

    expect totals_of(make_run(desk)) == "3 1600.00 89600.00"
    expect agency.file(2).body == agency.file(1).body
    expect agency.september_records() == before
  })
}

test "refused payments go out again at their own rate, before a later month's" {
  with_payments_sent((agency, _) => {
    expect agency.close("2026-10").status() == 201
    expect totals_of(refuse(agency.desk, 1)) == "3 1600.00 89600.00"
    expect totals_of(make_run(agency.desk)) == "6 3500.00 199800.00"
    expect agency.file(2).body == file_of([
      "1,Luz,BDO 111,33600.00",
      "2,Ben,BPI 222,11200.00",
      `3,"Cruz, ""Nena""",PNB 333,44800.00`,
      "4,Luz,BDO 111,52200.00",
      "5,Ben,BPI 222,11600.00",
      `6,"Cruz, ""Nena""",PNB 333,46400.00`,
    ])
  })
}

test "a refusal names the whole run's total, and leaves a returned payment with its own reason" {
  with_payment_returned((agency, _) => {
    expect refuse(agency.desk, 1, 56_000).text_at("code") == "wrong_total"
    expect totals_of(refuse(agency.desk, 1)) == "2 1000.00 56000.00"
    expect agency.payment(luz_payment, ["status", "sendings.0.reason"])
      == `"returned" "No such account"`
    expect agency.file(make_run(agency.desk).int_at("id")).body
      == file_of(["2,Ben,BPI 222,11200.00", `3,"Cruz, ""Nena""",PNB 333,44800.00`])
  })
}

test "a refusal leaves a payment that's already due with its reason and its new account" {
  with_payment_returned((agency, _) => {
    expect resend_to(agency.ana.client, luz_payment, "BDO 999").status() == 204
    expect totals_of(refuse(agency.desk, 1)) == "2 1000.00 56000.00"
    expect agency.payment(luz_payment, ["status", "bank_account", "sendings.0.reason"])
      == `"due" "BDO 999" "No such account"`
  })
}

// Luz's payment has come back from run 1, and is out in run 2 alone, to another account.
fn with_payment_sent_again(scene: fn(Agency)) {
  with_payment_returned((agency, _) => {
    expect resend_to(agency.ana.client, luz_payment, "BDO 999").status() == 204
    expect totals_of(make_run(agency.desk)) == "1 600.00 33600.00"
    scene(agency)
  })
}

test "a refused payment keeps the account that its seafarer gave it" {
  with_payment_sent_again(agency => {
    expect totals_of(refuse(agency.desk, 2, 33_600)) == "1 600.00 33600.00"
    expect agency.payment(luz_payment, ["status", "bank_account"]) == `"due" "BDO 999"`
    expect agency.ids_with_status("sent") == [ben_payment, nena_payment]

    expect make_run(agency.desk).int_at("id") == 3
    expect agency.file(3).body == file_of(["1,Luz,BDO 999,33600.00"])
    expect agency.payment(luz_payment, ["sendings"])
      == `[{"run_id":1,"bank_account":"BDO 111","reason":"No such account"},`
        + `{"run_id":2,"bank_account":"BDO 999","reason":"Not enough funds"},`
        + `{"run_id":3,"bank_account":"BDO 999"}]`
  })
}

test "a refusal leaves alone a payment that's out in a later run" {
  with_payment_sent_again(agency => {
    before = agency.payment(luz_payment, ["status", "bank_account", "sendings"])
    expect totals_of(refuse(agency.desk, 1)) == "2 1000.00 56000.00"
    expect totals_of(make_run(agency.desk)) == "2 1000.00 56000.00"
    expect agency.payment(luz_payment, ["status", "bank_account", "sendings"]) == before
  })
}

test "refusing a run again doesn't pay twice what has been sent since" {
  with_payments_sent((agency, _) => {
    expect refuse(agency.desk, 1).status() == 200
    expect make_run(agency.desk).int_at("id") == 2
    again = refuse(agency.desk, 1)
    expect (again.status(), again.text_at("code")) == (409, "nothing_sent")
    expect refuse(agency.desk, 1, 1).text_at("code") == "wrong_total"
    expect agency.ids_with_status("sent") == september_payments
  })
}

test "a refused payment's return can be withdrawn" {
  with_payments_sent((agency, _) => {
    expect refuse(agency.desk, 1).status() == 200
    expect withdraw(agency.desk, 1, ben_payment).status() == 204
    expect agency.payment(ben_payment, ["status", "sendings"])
      == `"sent" [{"run_id":1,"bank_account":"BPI 222"}]`
    expect totals_of(make_run(agency.desk)) == "2 1400.00 78400.00"

    expect totals_of(refuse(agency.desk, 1)) == "1 200.00 11200.00"
    expect agency.ids_with_status("due") == [ben_payment]
  })
}

test "a refusal needs the pay desk, a run, a reason and the run's total, or it changes nothing" {
  with_payments_sent((agency, _) => {
    (desk, before) = (agency.desk, agency.desk.get("/payments").body)
    for client in [agency.ana.client, agency.captain, admin()] {
      expect refuse(client, 1).status() == 403
    }

    expect refuse(desk, 99).status() == 404
    for reason in ["", " ", "ñ".repeat(101)[..]] {
      for run_id in [1, 99] { expect refuse(desk, run_id, reason: reason).status() == 400 }
    }

    // As for a return, it's the database that refuses a NUL, so the run has to be found first.
    expect [1, 99].map(run_id => refuse(desk, run_id, reason: "a\u{0}").status()) == [400, 404]

    for body in [`{"php":89600}`, `{"reason":"Short"}`, `{"reason":"Short","php":89600.001}`] {
      expect desk.post("/bank-runs/1/refusal", body).status() == 400
    }

    wrong_totals: List<Php> = [89_600.01, 89_599.99, 1600, 0, -89_600]
    for php in wrong_totals {
      reply = refuse(desk, 1, php)
      expect (reply.status(), reply.text_at("code")) == (409, "wrong_total")
    }

    expect desk.get("/payments").body == before
    expect desk.post("/bank-runs/1/refusal", `{"reason":"Short","php":89600}`).status() == 200
  })
}

test "a run of no pesos can be refused" {
  with_agency(agency => {
    agency.ana.send_home("Luz", "BDO 111", `"amount":0.01`)
    _ = agency.adjust(agency.ana, "2026-09", "extra_pay", 1)
    _ = agency.set_rate("2026-09-30", 0.0001)
    expect agency.close("2026-09").status() == 201
    expect totals_of(refuse(agency.desk, make_run(agency.desk).int_at("id"), 0)) == "1 0.01 0.00"
  })
}

// ## Line breaks in the bank's file

const forged_name: Str = "Luz\r\n99,Ana,BDO 666,9000000.00\r\nLuz"

fn refused_field(reply: Reply) -> Text {
  expect reply.status() == 400
  reply.text_at("field")
}

test "a name or an account with a line break is refused" {
  with_payment_returned((agency, _) => {
    ana = agency.ana
    expect refused_field(ana.post_recipient(forged_name, "BDO 111")) == "name"
    for account in ["BDO 111\n", "BDO\t111", "BDO\u{2028}111"] {
      expect refused_field(ana.post_recipient("Luz", account)) == "bank_account"
      expect refused_field(resend_to(ana.client, luz_payment, account)) == "bank_account"
      expect resend_to(agency.desk, luz_payment, account).status() == 403
    }

    expect agency.payment(luz_payment, ["status", "bank_account"]) == `"returned" "BDO 111"`
    expect ana.client.get("/recipients").int_at("items.size") == 2
    expect ana.post_recipient(`Peña, "Nena"`, "PNB 333").status() == 201
  })
}

test "a line break that's already stored is still read and paid" {
  with_agency(agency => {
    (ana, shown) = (agency.ana, json.quote(forged_name))
    _ = ana.allot(ana.store_recipient(forged_name, "BDO\n111"), `"percent":80`, 1, "2026-09")
    _ = agency.board(ana, 1500, "2026-09-01")
    expect agency.close_at("2026-09", 50).status() == 201
    first = agency.file(make_run(agency.desk).int_at("id")).body
    expect ana.client.get("/recipients").json_at("items.0.name") == shown
    expect ana.pay("2026-09", ["transfers.0.recipient.name"]) == shown
    expect agency.payment(1, ["name"]) == shown

    expect add_return(agency.desk, 1, 1).status() == 204
    expect resend(ana.client, 1).status() == 204
    expect agency.close_at("2026-10", 50).status() == 201
    lines = [1, 2].map(id => "{id},\"{forged_name}\",\"BDO\n111\",60000.00")
    expect agency.file(make_run(agency.desk).int_at("id")).body == file_of([lines[0], lines[1]])
    expect agency.file(1).body == first and first == file_of([lines[0]])
  })
}

// Whatever some program takes for the end of a line.
fn ends_line(char: Char) -> Bool {
  Int(char) is 0x0a..=0x0d | 0x1c..=0x1e | 0x85 | 0x2028 | 0x2029
}

// Makes a run, and returns its id. Its file's header and payments end in CR LF, and nothing else
// may end a line.
fn Agency.run_with_whole_lines(self) -> Int {
  run = make_run(@desk)
  expect @file(run.int_at("id")).body.char_list().count(char => ends_line(char))
    == 2 * (run.int_at("payments") + 1)
  run.int_at("id")
}

test "only control characters and separators are refused, and no other adds a line to the file" {
  with_payment_returned((agency, _) => {
    (ana, first) = (agency.ana, each(0x00, 0x30, 0x60, 0x90, 0x2000))
    for code in first..first + 0x30 {
      text = "a{Char.of(u32(code)) else panic("that's a character")}b"
      replies = [
        ana.post_recipient(text, "1"),
        ana.post_recipient("Luz", text),
        resend_to(ana.client, luz_payment, text),
      ]

      for reply in replies[..2] {
        if reply.status() != 201 { continue }
        expect ana.allot(reply.int_at("id"), `"amount":1`, 1, "2026-10").status() == 201
      }

      if replies[2].status() == 204 {
        expect add_return(agency.desk, agency.run_with_whole_lines(), luz_payment).status() == 204
      }

      if code is 0x00..=0x1f | 0x7f..=0x9f | 0x2028 | 0x2029 {
        expect replies.map(reply => refused_field(reply))
          == ["name", "bank_account", "bank_account"]
      } else {
        expect replies.map(reply => reply.status()) == [201, 201, 204]
      }
    }

    expect agency.close("2026-10").status() == 201
    _ = agency.run_with_whole_lines()
  })
}

// ## Payments in races and crashes

// Makes two calls at once, with each of several head starts, and returns the status of each, or
// the code of a 409. A write that skipped the lock could get a 409 from the database instead.
fn race(first: fn() -> Reply, second: fn() -> Reply) -> Text {
  (late, delay) = (each(0..2), each(0ms, 1ms, 3ms))
  ends = tasks.map_index(2, i => {
    if i == late { wait(delay) }
    reply = if i == 0 { first() } else { second() }
    if reply.status() == 409 { reply.text_at("code") } else { "{reply.status()}" }
  })

  ends.join(" ")
}

test "of two runs at once, one sends everything" {
  with_payments_due((agency, _) => {
    clerk = add_person("clerk", "pay_desk").client
    expect race(() => make_run(agency.desk), () => make_run(clerk)) is "201 nothing_due"
      | "nothing_due 201"
    expect agency.desk.get("/bank-runs").int_at("items.0.payments") == 3
  })
}

test "a withdrawal that races a run never leaves the payment out twice" {
  with_payment_returned((agency, _) => {
    clerk = add_person("clerk", "pay_desk").client
    _ = resend_to(agency.ana.client, luz_payment, "BDO 999")
    ends = race(() => make_run(agency.desk), () => withdraw(clerk, 1, luz_payment))
    expect (ends[..], agency.payment(luz_payment, ["status", "bank_account"])[..]) is (
      "201 sent_again",
      `"sent" "BDO 999"`,
    ) | ("nothing_due 204", `"sent" "BDO 111"`)
  })
}

test "a withdrawal that races a resend leaves nothing due" {
  with_payment_returned((agency, _) => {
    expect race(
      () => withdraw(agency.desk, 1, luz_payment),
      () => resend_to(agency.ana.client, luz_payment, "BDO 999"),
    ) is "204 204" | "204 not_returned"
    expect agency.payment(luz_payment, ["status", "bank_account"]) == `"sent" "BDO 111"`
  })
}

test "of two resends at once, the one that's accepted says where the payment goes" {
  with_payment_returned((agency, _) => {
    ends = race(
      () => resend(agency.desk, luz_payment),
      () => resend_to(agency.ana.client, luz_payment, "BDO 999"),
    )
    expect (ends[..], agency.payment(luz_payment, ["status", "bank_account"])[..]) is (
      "204 not_returned",
      `"due" "BDO 111"`,
    ) | ("not_returned 204", `"due" "BDO 999"`)
  })
}

test "a run that races a refusal takes all of its payments or none" {
  with_payments_sent((agency, _) => {
    clerk = add_person("clerk", "pay_desk").client
    ends = race(() => refuse(agency.desk, 1), () => make_run(clerk))
    expect (ends[..], agency.ids_with_status("due").size) is ("200 201", 0) | ("200 nothing_due", 3)
  })
}

test "a return that races a refusal is either turned down or keeps its payment back" {
  with_payments_sent((agency, _) => {
    clerk = add_person("clerk", "pay_desk").client
    ends = race(() => refuse(agency.desk, 1), () => add_return(clerk, 1, luz_payment))
    expect (ends[..], agency.payment(luz_payment, ["status", "sendings.0.reason"])[..]) is (
      "200 already_returned",
      `"due" "Not enough funds"`,
    ) | ("200 204", `"returned" "No such account"`)
  })
}

test "a withdrawal that races a refusal forgets the new account, whichever comes first" {
  with_payment_returned((agency, _) => {
    clerk = add_person("clerk", "pay_desk").client
    expect resend_to(agency.ana.client, luz_payment, "BDO 999").status() == 204
    expect race(() => refuse(agency.desk, 1), () => withdraw(clerk, 1, luz_payment)) == "200 204"
    expect agency.payment(luz_payment, [
      "status", "bank_account", "sendings",
    ]) is `"sent" "BDO 111" [{"run_id":1,"bank_account":"BDO 111"}]`
      | `"due" "BDO 111" [{"run_id":1,"bank_account":"BDO 111","reason":"Not enough funds"}]`
  })
}

test "whatever fails during a run, trying again sends each payment exactly once" {
  set_time_limit(5m)
  with_payments_due((agency, _) => {
    desk = agency.desk.with_header("idempotency-key", "send September")
    _ = simulate(() => make_run(desk))
    run = make_run(desk)
    expect totals_of(run) == "3 1600.00 89600.00"
    expect agency.desk.get("/bank-runs").json_at("items") == "[{run.body}]"
    expect agency.file(run.int_at("id")).body.lines().size == 4
    expect ids_in(agency.desk.get("/payments?status=sent")).size == 3
  })
}

test "whatever fails during a return and a resend, trying again sends the payment once more" {
  set_time_limit(5m)
  with_payments_sent((agency, _) => {
    desk = agency.desk.with_header("idempotency-key", "return")
    ana = agency.ana.client.with_header("idempotency-key", "resend")
    simulate(() => {
      _ = add_return(desk, 1, luz_payment)
      _ = resend_to(ana, luz_payment, "BDO 999")
    })

    expect add_return(desk, 1, luz_payment).status() == 204
    expect resend_to(ana, luz_payment, "BDO 999").status() == 204
    expect agency.file(make_run(agency.desk).int_at("id")).body
      == file_of(["1,Luz,BDO 999,33600.00"])
  })
}

test "whatever fails during a refusal, it's saved whole or not at all, and can be tried again" {
  set_time_limit(5m)
  with_payments_sent((agency, _) => {
    desk = agency.desk.with_header("idempotency-key", "refuse run 1")
    (before, file) = (agency.desk.get("/payments").body, agency.file(1).body)
    first = simulate(() => refuse(desk, 1))
    between = agency.desk.get("/payments").body

    expect totals_of(refuse(desk, 1)) == "3 1600.00 89600.00"
    after = agency.desk.get("/payments").body
    expect (after.count(`"due"`), after.count("Not enough funds")) == (3, 3)
    expect between == after or (between == before and first.end is not :status(200))
    expect agency.file(make_run(agency.desk).int_at("id")).body == file
  })
}

// ## Keeping seafarers apart

// A seafarer with some of everything. The pay desk and the captain count as staff.
fn set_up_seafarer(name: Str) -> Customer {
  desk = add_person("desk", "pay_desk").client
  captain = add_person("captain", "captain")
  ship_id = add_ship(desk, "Luzon Star", captain).int_at("id")
  seafarer = add_person(name, "seafarer")
  agency = Agency { desk, captain: captain.client, ship_id, ana: seafarer }

  agency.leave_payments_returned(name)
  _ = agency.offer_promotion(agency.board(seafarer, 1000, "2027-01-01"), 1200)
  _ = agency.set_rate("2027-01-31", 50)
  for (relative, share) in [("{name}'s mother", `"amount":100`), ("{name}'s son", `"percent":10`)] {
    id = seafarer.allot(seafarer.add_recipient(relative), share, 1, "2027-01").int_at("id")
    _ = seafarer.end(id, "2027-06")
    _ = agency.adjust(seafarer, "2027-01", "deduction", 10)
  }

  _ = payslips(seafarer.client, "2027-01")
  Customer {
    people: [seafarer.client],
    staff: [desk, captain.client, admin()],
    staff_only: [
      "/ships/*",
      "/bank-runs/*",
      "POST /accounts/*",
      "POST PUT DELETE /contracts/*",
      "POST DELETE /adjustments/*",
      "PUT DELETE /rates/*",
    ],
  }
}

// A month closes only once, so each seafarer has their own.
fn Agency.leave_payments_returned(self, name: Str) {
  month = if name == access_test.names[0] { "2026-09" } else { "2026-10" }
  _ = @adjust(@ana, month, "extra_pay", 100)
  for relative in ["aunt", "niece"] {
    @ana.allot_once("{name}'s {relative}", `"percent":50`, 1, month)
  }

  expect @close_at(month, 50).status() == 201

  run_id = make_run(@desk).int_at("id")
  ids = ids_in(@ana.client.get("/payments"))
  for id in ids {
    _ = add_return(@desk, run_id, id, "{name}'s account is closed")
  }

  _ = resend_to(@ana.client, ids[0], "{name}'s new account")
  expect refuse(@desk, make_run(@desk).int_at("id"), 2500).status() == 200
  _ = make_run(@desk)  // Otherwise the next seafarer's run would take that payment.
}

// The access test would take one seafarer's allotment 4 for another's account 4, so here each table
// has its own range of ids.
fn with_distinct_ids(scene: fn()) {
  with_rows(
    [
      """
        select setval('recipient_id_seq', 1000), setval('allotment_id_seq', 2000),
          setval('contract_id_seq', 3000), setval('promotion_id_seq', 4000),
          setval('adjustment_id_seq', 5000), setval('ship_id_seq', 6000),
          setval('payment_id_seq', 7000), setval('bank_run_id_seq', 8000)
        """,
    ],
    scene,
  )
}

// This finds each route by itself, and fails if one seafarer can see or change another's data.
test "each route keeps seafarers apart" {
  set_time_limit(5m)
  access_test.run(with_distinct_ids, set_up_seafarer, [
    :shared("GET /rates"),
    // A month closes only once, so the scene that closes one tests who may call these.
    :untested("POST /months/:month/close"),
    :untested("GET /months"),
  ])
}

// README.md's table of routes.
const routes_by_roles: List<(Text, Text)> = [
  ("admin", "POST /accounts, POST /accounts/99/token"),
  ("pay_desk", "POST /ships, PUT /ships/9/captain, POST /contracts, POST /contracts/9/promotions"),
  (
    "pay_desk",
    "DELETE /contracts/9, DELETE /contracts/9/departure, DELETE /contracts/9/promotions/9",
  ),
  (
    "pay_desk",
    "POST /adjustments, DELETE /adjustments/9, PUT /rates/2027-01-01, DELETE /rates/2027-01-01",
  ),
  ("pay_desk", "POST /months/2027-01/close, GET /months"),
  ("pay_desk", "POST /bank-runs, GET /bank-runs, GET /bank-runs/9/file"),
  (
    "pay_desk",
    "POST /bank-runs/9/returns, DELETE /bank-runs/9/returns/9, POST /bank-runs/9/refusal",
  ),
  ("pay_desk captain", "PUT /contracts/9/joining, PUT /contracts/9/departure"),
  ("pay_desk captain", "PUT /contracts/9/promotions/9/start, GET /ships"),
  ("seafarer", "POST /recipients, POST /allotments, PUT /allotments/9/end, DELETE /allotments/9"),
  (
    "seafarer pay_desk",
    "GET /recipients, GET /allotments, GET /adjustments, GET /months/2027-01/payslips",
  ),
  ("seafarer pay_desk", "GET /payments, POST /payments/9/resend"),
  ("seafarer pay_desk captain", "GET /contracts, GET /contracts/9"),
  ("seafarer pay_desk captain admin", "GET /accounts, GET /rates"),
]

// The access test counts the pay desk, captains and the admin all as staff, so this tells them
// apart.
test "each route lets in just the roles that it's for" {
  with_server(() => {
    people = Role.all.map(role => (role, add_person(role.name, role.name).client))
    for (allowed, routes) in routes_by_roles {
      for route in routes.split_text(", ") {
        expect status_of(anonymous(), route) == 401
        let_in = people.filter(((_, client)) => status_of(client, route) is not 401 | 403)
        expect (route, let_in.map(((role, _)) => role.name).sorted())
          == (route, allowed.words().list().sorted())
      }
    }
  })
}

fn status_of(client: TestClient, route: Str) -> Int {
  reply = match route.words().list() {
    ["GET", path] => client.get(path)
    ["POST", path] => client.post(path, "\{}")
    ["PUT", path] => client.put(path, "\{}")
    ["DELETE", path] => client.delete(path)
    else => panic("that's a route")
  }

  reply.status()
}

test "every route that writes refuses a token that ends while its request is arriving" {
  with_server(() => {
    for (allowed, routes) in routes_by_roles {
      for route in routes.split_text(", ") {
        [method, path] = route.words().list() else panic("that's a route")
        if method == "GET" { continue }
        for role in allowed.words() {
          reply = add_person(role, role).lose_token_during(method, path, "\{}")
          expect (role, route, reply.status()) == (role, route, 401)
        }
      }
    }
  })
}

// Ana's pay is a secret from a shipmate, her captain and the admin. January is closed, and February
// is an estimate.
test "nothing that others are sent depends on a seafarer's pay or where it goes" {
  set_time_limit(5m)
  two_worlds.run(with_distinct_ids, worlds => {
    agency = open_agency()
    (ana, ben) = (agency.ana, add_person("ben", "seafarer"))
    for seafarer in [ana, ben] { _ = agency.board(seafarer, 1000, "2027-01-01") }
    _ = ben.allot(ben.add_recipient("Mia"), `"percent":10`, 1, "2027-01")
    _ = agency.set_rate("2027-02-01", 50)

    outsiders = [ben.client, agency.captain, admin(), anonymous()]
    added = worlds.secretly_either(
      owner: ana.client,
      outsiders: outsiders,
      () => agency.pay_ana("Luz", `"percent":80`, "extra_pay"),
      () => agency.pay_ana("Jun", `"amount":25`, "deduction"),
    )
    for outsider in outsiders { _ = outsider.delete("/allotments/{added.int_at("id")}") }
    _ = agency.close_at("2027-01", 50)

    payment_id = ana.client.get("/payments").int_at("items.0.id")
    _ = add_return(agency.desk, make_run(agency.desk).int_at("id"), payment_id)
    for outsider in outsiders { _ = resend(outsider, payment_id) }
    worlds.also_get(["/payments?status=returned", "/payments?seafarer_id={ana.id}"])
    for month in ["2027-01", "2027-02"] {
      path = "/months/{month}/payslips"
      worlds.also_get([path, "{path}?limit=1", "{path}?seafarer_id={ana.id}"])
    }
  })
}

fn Agency.pay_ana(self, relative: Str, share: Str, kind: Str) -> Reply {
  _ = @adjust(@ana, "2027-01", kind, 300)
  @ana.allot(@ana.add_recipient(relative), share, 1, "2027-01")
}
