// The people in a scene, and the steps that they take. A helper that only one file needs is in that
// file, above its first use.
import json
import sql
import tasks
import server/db { Db }
import server/scenarios { Reply, TestClient, as_user, wait }
import server/test_db
import ../main { admin_token, with_server }
import ../money { Php, Usd }
import ../payslip { Transfer }

// ## Accounts

pub data Person { id: Int, client: TestClient }

pub fn with_token(name: Str, token: Str) -> TestClient {
  as_user(name).with_header("authorization", "Bearer {token}")
}

pub fn admin() -> TestClient { with_token("admin", admin_token) }

pub fn add_person(name: Str, role: Str) -> Person {
  body = json.object().text("name", name).text("role", role).finish()
  issue_token(name, admin().post("/accounts", body).int_at("id"))
}

pub fn issue_token(name: Str, id: Int) -> Person {
  Person { id, client: with_token(name, admin().post("/accounts/{id}/token", "").text_at("token")) }
}

// ## The agency

// The least that a scene needs: a pay desk, a ship with its captain, and Ana, who's a seafarer.
pub data Agency { desk: TestClient, captain: TestClient, ship_id: Int, ana: Person }

pub fn add_ship(desk: TestClient, name: Str, captain: Person) -> Reply {
  desk.post("/ships", json.object().text("name", name).int("captain_id", captain.id).finish())
}

pub fn open_agency() -> Agency {
  (desk, captain) = (add_person("desk", "pay_desk").client, add_person("captain", "captain"))
  ship_id = add_ship(desk, "Luzon Star", captain).int_at("id")
  Agency { desk, captain: captain.client, ship_id, ana: add_person("ana", "seafarer") }
}

pub fn with_agency(scene: fn(Agency)) { with_server(() => scene(open_agency())) }

// ## Contracts

pub fn Agency.offer(self, seafarer: Person, wage: Usd) -> Reply {
  @desk.post(
    "/contracts",
    json.object()
      .int("seafarer_id", seafarer.id)
      .int("ship_id", @ship_id)
      .text("rank", "Oiler")
      .put("monthly_wage", wage)
      .text("signed_on", "2026-01-01")
      .finish(),
  )
}

pub fn Agency.offer_promotion(self, contract_id: Int, wage: Usd) -> Int {
  body = json.object().text("rank", "Fitter").put("monthly_wage", wage).finish()
  @desk.post("/contracts/{contract_id}/promotions", body).int_at("id")
}

pub fn confirm(client: TestClient, contract_id: Int, what: Str, day: Str) -> Reply {
  client.put("/contracts/{contract_id}/{what}", json.object().text("on", day).finish())
}

// Returns the id of a contract whose joining is confirmed.
pub fn Agency.board(self, seafarer: Person, wage: Usd, day: Str) -> Int {
  id = @offer(seafarer, wage).int_at("id")
  expect confirm(@captain, id, "joining", day).status() == 204
  id
}

pub fn Agency.move_joining(self, contract_id: Int, day: Str) {
  expect confirm(@desk, contract_id, "joining", day).status() == 204
}

// ## Allotments

pub fn Person.post_recipient(self, name: Str, bank_account: Str) -> Reply {
  body = json.object().text("name", name).text("bank_account", bank_account).finish()
  @client.post("/recipients", body)
}

pub fn Person.add_recipient(self, name: Str) -> Int {
  @post_recipient(name, "BDO account of {name}").int_at("id")
}

// `share` is one or more members of a JSON object, such as `"percent":50`.
pub fn Person.allot(self, recipient_id: Int, share: Str, priority: Int, first_month: Str) -> Reply {
  rest = json.object()
    .int("recipient_id", recipient_id)
    .int("priority", priority)
    .text("first_month", first_month)
    .finish()
  @client.post("/allotments", "\{{share},{rest[1..]}")
}

pub fn Person.end(self, id: Int, last_month: Str) -> Reply {
  @client.put("/allotments/{id}/end", json.object().text("last_month", last_month).finish())
}

// Names a new recipient, for one month only.
pub fn Person.allot_once(self, name: Str, share: Str, priority: Int, month: Str) {
  id = @allot(@add_recipient(name), share, priority, month).int_at("id")
  expect @end(id, month).status() == 204
}

// ## Rates, adjustments and closes

pub type PesosPerDollar = Decimal(4)

pub fn Agency.set_rate(self, day: Str, rate: PesosPerDollar) -> Reply {
  @desk.put("/rates/{day}", json.object().put("php_per_usd", rate).finish())
}

pub fn set_steady_rates(desk: TestClient) {
  for month in 9..=12 {
    _ = desk.put("/rates/2026-{month.zero_pad(2)}-28", `{"php_per_usd":56}`)
  }
}

pub fn Agency.adjust(
  self,
  seafarer: Person,
  month: Str,
  kind: Str,
  amount: Usd,
  for_month: Str? = none,
) -> Reply {
  var body = json.object()
    .int("seafarer_id", seafarer.id)
    .text("month", month)
    .text("kind", kind)
    .put("amount", amount)
    .text("note", "As on the ship's account")
  if for_month is some(closed) { body = body.text("for_month", closed) }
  @desk.post("/adjustments", body.finish())
}

pub fn Agency.close(self, month: Str) -> Reply { @desk.post("/months/{month}/close", "") }

// For a month that has no rate yet. This enters one for its first day.
pub fn Agency.close_at(self, month: Str, rate: PesosPerDollar) -> Reply {
  _ = @set_rate("{month}-01", rate)
  @close(month)
}

// ## Reading a payslip

pub fn payslips(client: TestClient, month: Str) -> Reply { client.get("/months/{month}/payslips") }

// Some fields of a person's own payslip, with a space between them.
pub fn Person.pay(self, month: Str, fields: [Str]) -> Text {
  reply = payslips(@client, month)
  fields.map(field => reply.json_at("items.0.{field}")).join(" ")
}

// A payslip's lines in order, such as "Luz 80.00 for 2026-09, Ben 1280.00".
pub fn Person.lines(self, month: Str) -> Text {
  recipients = json.parse(@client.get("/recipients").json_at("items"))
  var names = Map<Int, Text>(), lines = List<Text>()
  for recipient in recipients.root().items() {
    names[recipient.at("id").int()] = recipient.at("name").text()
  }

  slip = json.parse(payslips(@client, month).json_at("items.0"))
  for line in slip.at("allotments").items() {
    paid = "{names[line.at("recipient_id").int()]} {line.at("paid").decode<Usd>()}"
    lines.push(line.at("for_month").opt_text().map(closed => "{paid} for {closed}") else paid)
  }

  lines.join(", ")
}

// A payslip's transfers in dollars and pesos, such as "Luz 80.00 4640.00".
pub fn Person.transfers(self, month: Str) -> Text {
  json.decode<List<Transfer>>(@pay(month, ["transfers"]))
    .map(transfer => "{transfer.recipient.name} {transfer.usd} {transfer.php}")
    .join(", ")
}

// A payslip's `restored` as JSON, if it has that field.
pub fn Person.restored(self, month: Str) -> Text? {
  reply = payslips(@client, month)
  if reply.json_at("items.0").contains(`"restored"`) {
    reply.json_at("items.0.restored")
  } else {
    none
  }
}

pub fn for_september(amount: Usd) -> Text {
  "[{json.object().text("for_month", "2026-09").put("amount", amount).finish()}]"
}

// ## Where many scenes begin

// Ana earns $1,000 a month from January and sends half to Luz. Returns her recipient and allotment.
pub fn Agency.start_sending(self) -> (Int, Int) {
  _ = @board(@ana, 1000, "2027-01-01")
  mother = @ana.add_recipient("Luz")
  (mother, @ana.allot(mother, `"percent":50`, 2, "2027-01").int_at("id"))
}

// Luz has `share` for September, and Ben 80% from October.
pub fn Person.allot_to_luz_then_ben(self, share: Str = `"percent":80`) {
  @allot_once("Luz", share, 1, "2026-09")
  expect @allot(@add_recipient("Ben"), `"percent":80`, 1, "2026-10").status() == 201
}

// Ana earns $1,500 a month. Luz has `share` for September, which this closes, and Ben has 80% from
// October. Returns the contract's id.
pub fn Agency.pay_september(self, joined: Str = "2026-09-01", share: Str = `"percent":80`) -> Int {
  set_steady_rates(@desk)
  @ana.allot_to_luz_then_ben(share)
  id = @board(@ana, 1500, joined)
  expect @close("2026-09").status() == 201
  id
}

// ## Races, and other programs

// Makes two calls at once, with each of several head starts, and returns the status of each, or
// the code of a 409. A write that skipped the lock could get a 409 from the database instead.
pub fn race(first: fn() -> Reply, second: fn() -> Reply) -> Text {
  (late, delay) = (each(0..2), each(0ms, 1ms, 3ms))
  ends = tasks.map_index(2, i => {
    if i == late { wait(delay) }
    reply = if i == 0 { first() } else { second() }
    if reply.status() == 409 { reply.text_at("code") } else { "{reply.status()}" }
  })

  ends.join(" ")
}

// Makes a call whose body is still on its way when the admin replaces the caller's token.
pub fn Person.lose_token_during(self, method: Str, path: Str, body: Str) -> Reply {
  replies = tasks.map_index(2, i => {
    if i == 0 { return @client.with_slow_body(1s).call(method, path, body) }
    wait(500ms)
    admin().post("/accounts/{@id}/token", "")
  })

  expect replies[1].status() == 201
  replies[0]
}

// Sends a statement as another program would. Returns the rule that refused it, or else how many
// rows it wrote.
pub fn outcome(statement: sql.Statement) -> Text {
  with db.Pool = db.new_pool(), Db = test_db.of_scene() {
    written = db.execute(statement) catch e { return "{e.log_tag()}" }
    "wrote {written}"
  }
}

pub fn insert_payment(month: Str, recipient_id: Int) -> Text {
  outcome("""
    insert into payment (month, seafarer_id, recipient_id, name, bank_account, usd, php)
    select {month}, seafarer_id, id, name, bank_account, 1, 56 from recipient where id = {recipient_id}
    """)
}

// ## Runs, returns and refusals

pub fn make_run(desk: TestClient) -> Reply { desk.post("/bank-runs", "") }

pub fn Agency.file(self, run_id: Int) -> Reply { @desk.get("/bank-runs/{run_id}/file") }

pub fn add_return(
  desk: TestClient,
  run_id: Int,
  id: Int,
  reason: Str = "No such account",
) -> Reply {
  body = json.object().int("payment_id", id).text("reason", reason).finish()
  desk.post("/bank-runs/{run_id}/returns", body)
}

pub fn withdraw(desk: TestClient, run_id: Int, id: Int) -> Reply {
  desk.delete("/bank-runs/{run_id}/returns/{id}")
}

pub fn resend(client: TestClient, id: Int) -> Reply { client.post("/payments/{id}/resend", "\{}") }

pub fn resend_to(client: TestClient, id: Int, bank_account: Str) -> Reply {
  client.post("/payments/{id}/resend", json.object().text("bank_account", bank_account).finish())
}

// Run 1 has 89,600 pesos.
pub fn refuse(
  desk: TestClient,
  run_id: Int,
  php: Php = 89_600,
  reason: Str = "Not enough funds",
) -> Reply {
  body = json.object().text("reason", reason).put("php", php).finish()
  desk.post("/bank-runs/{run_id}/refusal", body)
}

// ## Reading payments

pub fn ids_in(page: Reply) -> List<Int> {
  List.filled_by(page.int_at("items.size"), i => page.int_at("items.{i}.id"))
}

pub fn Agency.ids_with_status(self, status: Str) -> List<Int> {
  ids_in(@desk.get("/payments?status={status}"))
}

// Some fields of a payment, with a space between them.
pub fn Agency.payment(self, id: Int, fields: [Str]) -> Text {
  page = @desk.get("/payments")
  at = ids_in(page).find(id) else panic("that's a payment")
  fields.map(field => page.json_at("items.{at}.{field}")).join(" ")
}

// A run's count of payments, its dollars and its pesos.
pub fn totals_of(run: Reply) -> Text {
  ["payments", "usd", "php"].map(field => run.json_at(field)).join(" ")
}

pub fn file_of(lines: [Str]) -> Text {
  "payment_id,name,bank_account,php\r\n{lines.join("\r\n")}\r\n"
}

// ## Two families, at each stage of their payments

// The ids of September's payments.
pub const luz_payment = 1
pub const ben_payment = 2
pub const nena_payment = 3

pub fn Person.send_home(self, name: Str, bank_account: Str, share: Str) {
  expect @allot(@post_recipient(name, bank_account).int_at("id"), share, 1, "2026-09").status()
    == 201
}

// Ana sends money to Luz and Ben, and Rey to Nena. A dollar is 56 pesos in September 2026, and 58
// in October. Returns Rey.
pub fn Agency.add_two_families(self) -> Person {
  rey = add_person("rey", "seafarer")
  _ = @set_rate("2026-09-30", 56)
  _ = @set_rate("2026-10-31", 58)
  _ = @board(@ana, 1500, "2026-09-11")
  _ = @board(rey, 1000, "2026-09-01")
  @ana.send_home("Luz", "BDO 111", `"percent":60`)
  @ana.send_home("Ben", "BPI 222", `"amount":200`)
  rey.send_home(`Cruz, "Nena"`, "PNB 333", `"percent":80`)
  rey
}

pub fn with_payments_due(scene: fn(Agency, Person)) {
  with_agency(agency => {
    rey = agency.add_two_families()
    expect agency.close("2026-09").status() == 201
    scene(agency, rey)
  })
}

// Run 1 has September's three payments.
pub fn with_payments_sent(scene: fn(Agency, Person)) {
  with_payments_due((agency, rey) => {
    expect make_run(agency.desk).int_at("id") == 1
    scene(agency, rey)
  })
}

// Luz's payment has come back from run 1.
pub fn with_payment_returned(scene: fn(Agency, Person)) {
  with_payments_sent((agency, rey) => {
    expect add_return(agency.desk, 1, luz_payment).status() == 204
    scene(agency, rey)
  })
}

// What no return, resend or refusal may change.
pub fn Agency.september_records(self) -> List<Text> {
  (runs, months) = (@desk.get("/bank-runs"), @desk.get("/months"))
  [
    runs.json_at("items.{runs.int_at("items.size") - 1}"),
    months.json_at("items.{months.int_at("items.size") - 1}"),
    @file(1).body,
    payslips(@desk, "2026-09").body,
    @desk.get("/recipients").body,
    @desk.get("/allotments").body,
  ]
}
