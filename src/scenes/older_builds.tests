// The server goes on from what older builds stored.
import sql
import server/scenarios { TestClient }
import server/test_db
import ../access { Role }
import ../main { OlderBuild, with_rows_of }
import ./helpers {
  Agency, add_person, admin, confirm, for_september, ids_in, insert_payment, issue_token, make_run,
  payslips, set_steady_rates, totals_of, with_token,
}

with main

// Runs a scene on what those closes stored, and checks that their payslips then read as stored.
fn with_old_closes(build: OlderBuild, closes: [Sql], scene: fn(Agency)) {
  with_rows_of(build, closes, () => {
    desk = add_person("desk", "pay_desk").client
    set_steady_rates(desk)
    scene(Agency {
      desk,
      captain: issue_token("reyes", 101).client,
      ship_id: 1,
      ana: issue_token("ana", 100),
    })

    for month in ["2026-09", "2026-10", "2026-11"][..closes.size] {
      shown = payslips(desk, month).json_at("items.0")
      expect test_db.rows("select 1 from payslip where document = {shown}::text::jsonb").size == 1
    }
  })
}

// ## Before back pay

test "each account has just one token that works, even if an older build gave the admin a second" {
  inserts: List<Sql> = ["update account set token_hash = sha256('issued by an older build')"]
  with_rows_of(:before_back_pay, inserts, () => {
    var holders: List<TestClient> = [admin(), with_token("older", "issued by an older build")]
    for role in Role.all { holders.push(add_person(role.name, role.name).client) }
    count = admin().get("/accounts").int_at("items.size")
    expect holders.count(holder => holder.get("/accounts").status() == 200) == count

    for id in 1..=count {
      reply = admin().post("/accounts/{id}/token", "")
      if reply.status() == 201 { holders.push(with_token("new{id}", reply.text_at("token"))) }
      expect holders.count(holder => holder.get("/accounts").status() == 200) == count
    }
  })
}

// September's payslip, as it was stored before corrections named a month.
const oldest_payslip: Sql = """
  '\{"seafarer_id":100,"month":"2026-09","service":[\{"contract_id":1,"rank":"Oiler",
  "monthly_wage":1500.00,"first_day":"2026-09-01","days":30}],"earned":1500.00,
  "adjustments":[\{"id":1,"kind":"correction","amount":1500.00,"note":"Late"}],
  "net":3000.00,"owed":0.00,
  "allotments":[\{"allotment_id":1,"recipient_id":1,"priority":1,"asked":2400.00,"paid":2400.00}],
  "remainder":600.00,"php_per_usd":56.0000,"transfers":[\{"recipient":\{"id":1,"name":"Luz",
  "bank_account":"1"},"usd":2400.00,"php":134400.00}],"family_php":134400.00}'
  """

const oldest_september: Sql = """
  insert into account (id, name, role) values (100, 'ana', 'seafarer'), (101, 'reyes', 'captain');
  insert into ship (name, captain_id) values ('Cebu', 101);
  insert into contract (seafarer_id, ship_id, rank, monthly_wage, signed_on, joined_on)
    values (100, 1, 'Oiler', 1500, '2026-01-01', '2026-07-01');
  insert into promotion (contract_id, rank, monthly_wage, starts_on)
    values (1, 'Fitter', 1600, '2026-10-01');
  insert into recipient (seafarer_id, name, bank_account) values (100, 'Luz', '1'), (100, 'Ben', '2');
  insert into allotment (seafarer_id, recipient_id, percent, priority, first_month, last_month)
    values (100, 1, 80, 1, '2026-07', '2026-09'), (100, 2, 80, 1, '2026-10', null);
  insert into adjustment (seafarer_id, month, kind, amount, note)
    values (100, '2026-09', 'correction', 1500, 'Late'), (100, '2026-10', 'correction', 1500, 'Late');
  insert into closed_month values ('2026-09', 56, 1, now(), 1, 3000, 600, 2400, 134400);
  insert into payslip values ('2026-09', 100, {oldest_payslip});
  update books set closed_through = '2026-09'
  """

test "an old payslip reads as it did, and a correction that names no month is the paying month's" {
  with_old_closes(:before_back_pay, [oldest_september], agency => {
    expect agency.ana.lines("2026-10") == "Ben 2480.00"

    _ = confirm(agency.desk, 1, "promotions/1/start", "2026-09-01")
    expect agency.close("2026-10").json_at("net") == "3200.00"
    expect agency.ana.lines("2026-10") == "Luz 80.00 for 2026-09, Ben 2480.00"
  })
}

// ## Before restored pay

// Three closes, as they were stored before payslips had `restored`. October took back $1,000 of
// September's wages, and November gave it back and divided it again.
const old_september: Sql = """
  insert into account (id, name, role) values (100, 'ana', 'seafarer'), (101, 'reyes', 'captain');
  insert into ship (name, captain_id) values ('Cebu', 101);
  insert into contract (seafarer_id, ship_id, rank, monthly_wage, signed_on, joined_on)
    values (100, 1, 'Oiler', 1500, '2026-01-01', '2026-09-01');
  insert into recipient (seafarer_id, name, bank_account) values (100, 'Luz', '1'), (100, 'Ben', '1');
  insert into allotment (seafarer_id, recipient_id, percent, priority, first_month, last_month)
    values (100, 1, 80, 1, '2026-09', '2026-09'), (100, 2, 80, 1, '2026-10', null);
  insert into closed_month values ('2026-09', 56, 1, now(), 1, 1500, 300, 1200, 67200);
  insert into payslip values ('2026-09', 100,
    '\{"seafarer_id":100,"month":"2026-09","service":[\{"contract_id":1,"rank":"Oiler",
    "monthly_wage":1500.00,"first_day":"2026-09-01","days":30}],"earned":1500.00,"adjustments":[],
    "net":1500.00,"owed":0.00,"allotments":[\{"allotment_id":1,"recipient_id":1,"priority":1,
    "asked":1200.00,"paid":1200.00}],"remainder":300.00,"php_per_usd":56.0000,
    "transfers":[\{"recipient":\{"id":1,"name":"Luz","bank_account":"1"},"usd":1200.00,
    "php":67200.00}],"family_php":67200.00}');
  update books set closed_through = '2026-09'
  """

const old_october: Sql = """
  update contract set joined_on = '2026-09-21';
  insert into adjustment (seafarer_id, month, kind, amount, for_month, note)
    values (100, '2026-10', 'correction', -1000, '2026-09',
      'Wages of closed months, after a change to contract 1');
  insert into closed_month values ('2026-10', 56, 1, now(), 1, 500, 100, 400, 22400);
  insert into payslip values ('2026-10', 100,
    '\{"seafarer_id":100,"month":"2026-10","service":[\{"contract_id":1,"rank":"Oiler",
    "monthly_wage":1500.00,"first_day":"2026-10-01","days":31}],"earned":1500.00,
    "adjustments":[\{"id":1,"kind":"correction","amount":-1000.00,
    "note":"Wages of closed months, after a change to contract 1","for_month":"2026-09"}],
    "net":500.00,"owed":0.00,"allotments":[\{"allotment_id":2,"recipient_id":2,"priority":1,
    "asked":400.00,"paid":400.00}],"remainder":100.00,"php_per_usd":56.0000,
    "transfers":[\{"recipient":\{"id":2,"name":"Ben","bank_account":"1"},"usd":400.00,
    "php":22400.00}],"family_php":22400.00}');
  update books set closed_through = '2026-10'
  """

const old_november: Sql = """
  update contract set joined_on = '2026-09-01';
  insert into adjustment (seafarer_id, month, kind, amount, for_month, note)
    values (100, '2026-11', 'correction', 1000, '2026-09',
      'Wages of closed months, after a change to contract 1');
  insert into closed_month values ('2026-11', 56, 1, now(), 1, 2500, 500, 2000, 112000);
  insert into payslip values ('2026-11', 100,
    '\{"seafarer_id":100,"month":"2026-11","service":[\{"contract_id":1,"rank":"Oiler",
    "monthly_wage":1500.00,"first_day":"2026-11-01","days":30}],"earned":1500.00,
    "adjustments":[\{"id":2,"kind":"correction","amount":1000.00,
    "note":"Wages of closed months, after a change to contract 1","for_month":"2026-09"}],
    "net":2500.00,"owed":0.00,"allotments":[\{"allotment_id":1,"recipient_id":1,"priority":1,
    "asked":800.00,"paid":800.00,"for_month":"2026-09"},\{"allotment_id":2,"recipient_id":2,
    "priority":1,"asked":1200.00,"paid":1200.00}],"remainder":500.00,"php_per_usd":56.0000,
    "transfers":[\{"recipient":\{"id":1,"name":"Luz","bank_account":"1"},"usd":800.00,
    "php":44800.00},\{"recipient":\{"id":2,"name":"Ben","bank_account":"1"},"usd":1200.00,
    "php":67200.00}],"family_php":112000.00}');
  update books set closed_through = '2026-11'
  """

test "wages that an older build took back are restored" {
  with_old_closes(:before_restored_pay, [old_september, old_october], agency => {
    ana = agency.ana
    agency.move_joining(1, "2026-09-01")
    expect agency.close("2026-11").status() == 201
    expect ana.pay("2026-11", ["net", "remainder"]) == "2500.00 1300.00"
    expect ana.restored("2026-11") == for_september(1000)
    expect ana.lines("2026-11") == "Ben 1200.00"
  })
}

test "what an older build divided twice has been given back, and stays in its month's total" {
  with_old_closes(:before_restored_pay, [old_september, old_october, old_november], agency => {
    ana = agency.ana
    _ = agency.desk.delete("/contracts/1")
    _ = agency.board(ana, 1600, "2026-09-01")
    expect agency.close("2026-12").status() == 201
    expect ana.pay("2026-12", ["net", "remainder"]) == "1900.00 380.00"
    expect ana.restored("2026-12") is none
    expect ana.lines("2026-12")
      == "Luz 80.00 for 2026-09, Ben 80.00 for 2026-10, Ben 80.00 for 2026-11, Ben 1280.00"
  })
}

// ## Before payments

// The two families, as they were stored before there were payments.
const old_families: Sql = """
  insert into account (id, name, role)
    values (100, 'ana', 'seafarer'), (101, 'rey', 'seafarer'), (102, 'reyes', 'captain');
  insert into ship (name, captain_id) values ('Cebu', 102);
  insert into contract (seafarer_id, ship_id, rank, monthly_wage, signed_on, joined_on) values
    (100, 1, 'Oiler', 1500, '2026-01-01', '2026-09-11'),
    (101, 1, 'Oiler', 1000, '2026-01-01', '2026-09-01');
  insert into recipient (seafarer_id, name, bank_account)
    values (100, 'Luz', 'BDO 111'), (100, 'Ben', 'BPI 222'), (101, 'Cruz, "Nena"', 'PNB 333');
  insert into allotment (seafarer_id, recipient_id, amount, percent, priority, first_month) values
    (100, 1, null, 60, 1, '2026-09'), (100, 2, 200, null, 1, '2026-09'), (101, 3, null, 80, 1, '2026-09');
  insert into rate values ('2026-10-31', 58)
  """

// Nothing reads these payslips, so they're left empty.
const paid_by_hand: Sql = """
  with totals as (insert into closed_month values ('2026-09', 56, 1, now(), 2, 2000, 400, 1600, 89600)),
    slips as (insert into payslip values ('2026-09', 100, '\{}'), ('2026-09', 101, '\{}'))
  update books set closed_through = '2026-09'
  """

test "a month that an older build closed gets no payments, and the next one does" {
  with_rows_of(:before_payments, [old_families, paid_by_hand], () => {
    desk = add_person("desk", "pay_desk").client
    expect ids_in(desk.get("/payments")).is_empty()
    expect make_run(desk).text_at("code") == "nothing_due"
    expect desk.get("/months").json_at("items.0.family_php") == "89600.00"

    expect desk.post("/months/2026-10/close", "").status() == 201
    expect ids_in(desk.get("/payments")) == [1, 2, 3]
    expect totals_of(make_run(desk)) == "3 1900.00 110200.00"
    expect insert_payment("2026-09", 1) == "constraint"
  })
}
