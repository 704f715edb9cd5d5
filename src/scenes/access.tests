// Who may use each route, and what one seafarer can learn of another.
import server/access_test { Customer }
import server/scenarios { Reply, TestClient, anonymous }
import server/two_worlds
import ../access { Role }
import ../main { with_rows, with_server }
import ./helpers {
  Agency, add_person, add_return, add_ship, admin, ids_in, make_run, open_agency, payslips, refuse,
  resend, resend_to,
}

with main

// ## Roles

// README.md's table of routes.
const routes_by_roles: List<(Text, Text)> = [
  ("admin", "POST /accounts, POST /accounts/99/token"),
  ("pay_desk", "POST /ships, PUT /ships/9/captain, POST /contracts, POST /contracts/9/promotions"),
  (
    "pay_desk",
    "DELETE /contracts/9, DELETE /contracts/9/departure, DELETE /contracts/9/promotions/9",
  ),
  (
    "pay_desk",
    "POST /adjustments, DELETE /adjustments/9, PUT /rates/2027-01-01, DELETE /rates/2027-01-01",
  ),
  ("pay_desk", "POST /months/2027-01/close, GET /months"),
  ("pay_desk", "POST /bank-runs, GET /bank-runs, GET /bank-runs/9/file"),
  (
    "pay_desk",
    "POST /bank-runs/9/returns, DELETE /bank-runs/9/returns/9, POST /bank-runs/9/refusal",
  ),
  ("pay_desk captain", "PUT /contracts/9/joining, PUT /contracts/9/departure"),
  ("pay_desk captain", "PUT /contracts/9/promotions/9/start, GET /ships"),
  ("seafarer", "POST /recipients, POST /allotments, PUT /allotments/9/end, DELETE /allotments/9"),
  (
    "seafarer pay_desk",
    "GET /recipients, GET /allotments, GET /adjustments, GET /months/2027-01/payslips",
  ),
  ("seafarer pay_desk", "GET /payments, POST /payments/9/resend"),
  ("seafarer pay_desk captain", "GET /contracts, GET /contracts/9"),
  ("seafarer pay_desk captain admin", "GET /accounts, GET /rates"),
]

fn status_of(client: TestClient, route: Str) -> Int {
  reply = match route.words().list() {
    ["GET", path] => client.get(path)
    ["POST", path] => client.post(path, "\{}")
    ["PUT", path] => client.put(path, "\{}")
    ["DELETE", path] => client.delete(path)
    else => panic("that's a route")
  }

  reply.status()
}

// The access test counts the pay desk, captains and the admin all as staff, so this tells them
// apart.
test "each route lets in just the roles that it's for" {
  with_server(() => {
    people = Role.all.map(role => (role, add_person(role.name, role.name).client))
    for (allowed, routes) in routes_by_roles {
      for route in routes.split_text(", ") {
        expect status_of(anonymous(), route) == 401
        let_in = people.filter(((_, client)) => status_of(client, route) is not 401 | 403)
        expect (route, let_in.map(((role, _)) => role.name).sorted())
          == (route, allowed.words().list().sorted())
      }
    }
  })
}

test "every route that writes refuses a token that ends while its request is arriving" {
  with_server(() => {
    for (allowed, routes) in routes_by_roles {
      for route in routes.split_text(", ") {
        [method, path] = route.words().list() else panic("that's a route")
        if method == "GET" { continue }
        for role in allowed.words() {
          reply = add_person(role, role).lose_token_during(method, path, "\{}")
          expect (role, route, reply.status()) == (role, route, 401)
        }
      }
    }
  })
}

// ## Keeping seafarers apart

// The access test would take one seafarer's allotment 4 for another's account 4, so here each table
// has its own range of ids.
fn with_distinct_ids(scene: fn()) {
  with_rows(
    [
      """
        select setval('recipient_id_seq', 1000), setval('allotment_id_seq', 2000),
          setval('contract_id_seq', 3000), setval('promotion_id_seq', 4000),
          setval('adjustment_id_seq', 5000), setval('ship_id_seq', 6000),
          setval('payment_id_seq', 7000), setval('bank_run_id_seq', 8000)
        """,
    ],
    scene,
  )
}

// A month closes only once, so each seafarer has their own.
fn Agency.leave_payments_returned(self, name: Str) {
  month = if name == access_test.names[0] { "2026-09" } else { "2026-10" }
  _ = @adjust(@ana, month, "extra_pay", 100)
  for relative in ["aunt", "niece"] {
    @ana.allot_once("{name}'s {relative}", `"percent":50`, 1, month)
  }

  expect @close_at(month, 50).status() == 201

  run_id = make_run(@desk).int_at("id")
  ids = ids_in(@ana.client.get("/payments"))
  for id in ids {
    _ = add_return(@desk, run_id, id, "{name}'s account is closed")
  }

  _ = resend_to(@ana.client, ids[0], "{name}'s new account")
  expect refuse(@desk, make_run(@desk).int_at("id"), 2500).status() == 200
  _ = make_run(@desk)  // Otherwise the next seafarer's run would take that payment.
}

// A seafarer with some of everything. The pay desk and the captain count as staff.
fn set_up_seafarer(name: Str) -> Customer {
  desk = add_person("desk", "pay_desk").client
  captain = add_person("captain", "captain")
  ship_id = add_ship(desk, "Luzon Star", captain).int_at("id")
  seafarer = add_person(name, "seafarer")
  agency = Agency { desk, captain: captain.client, ship_id, ana: seafarer }

  agency.leave_payments_returned(name)
  _ = agency.offer_promotion(agency.board(seafarer, 1000, "2027-01-01"), 1200)
  _ = agency.set_rate("2027-01-31", 50)
  for (relative, share) in [("{name}'s mother", `"amount":100`), ("{name}'s son", `"percent":10`)] {
    id = seafarer.allot(seafarer.add_recipient(relative), share, 1, "2027-01").int_at("id")
    _ = seafarer.end(id, "2027-06")
    _ = agency.adjust(seafarer, "2027-01", "deduction", 10)
  }

  _ = payslips(seafarer.client, "2027-01")
  Customer {
    people: [seafarer.client],
    staff: [desk, captain.client, admin()],
    staff_only: [
      "/ships/*",
      "/bank-runs/*",
      "POST /accounts/*",
      "POST PUT DELETE /contracts/*",
      "POST DELETE /adjustments/*",
      "PUT DELETE /rates/*",
    ],
  }
}

// This finds each route by itself, and fails if one seafarer can see or change another's data.
test "each route keeps seafarers apart" {
  set_time_limit(5m)
  access_test.run(with_distinct_ids, set_up_seafarer, [
    :shared("GET /rates"),
    // A month closes only once, so the scene that closes one tests who may call these.
    :untested("POST /months/:month/close"),
    :untested("GET /months"),
  ])
}

fn Agency.pay_ana(self, relative: Str, share: Str, kind: Str) -> Reply {
  _ = @adjust(@ana, "2027-01", kind, 300)
  @ana.allot(@ana.add_recipient(relative), share, 1, "2027-01")
}

// Ana's pay is a secret from a shipmate, her captain and the admin. January is closed, and February
// is an estimate.
test "nothing that others are sent depends on a seafarer's pay or where it goes" {
  set_time_limit(5m)
  two_worlds.run(with_distinct_ids, worlds => {
    agency = open_agency()
    (ana, ben) = (agency.ana, add_person("ben", "seafarer"))
    for seafarer in [ana, ben] { _ = agency.board(seafarer, 1000, "2027-01-01") }
    _ = ben.allot(ben.add_recipient("Mia"), `"percent":10`, 1, "2027-01")
    _ = agency.set_rate("2027-02-01", 50)

    outsiders = [ben.client, agency.captain, admin(), anonymous()]
    added = worlds.secretly_either(
      owner: ana.client,
      outsiders: outsiders,
      () => agency.pay_ana("Luz", `"percent":80`, "extra_pay"),
      () => agency.pay_ana("Jun", `"amount":25`, "deduction"),
    )
    for outsider in outsiders { _ = outsider.delete("/allotments/{added.int_at("id")}") }
    _ = agency.close_at("2027-01", 50)

    payment_id = ana.client.get("/payments").int_at("items.0.id")
    _ = add_return(agency.desk, make_run(agency.desk).int_at("id"), payment_id)
    for outsider in outsiders { _ = resend(outsider, payment_id) }
    worlds.also_get(["/payments?status=returned", "/payments?seafarer_id={ana.id}"])
    for month in ["2027-01", "2027-02"] {
      path = "/months/{month}/payslips"
      worlds.also_get([path, "{path}?limit=1", "{path}?seafarer_id={ana.id}"])
    }
  })
}
