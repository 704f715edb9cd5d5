// The tables, and the rules that the database keeps by itself.
import server/db
import server/idempotency_sql

pub type Migrations {}

// At startup the server runs any of these that it hasn't run before. To change a table, add a step
// at the end, and never edit one that has run.
pub Migrations is db.Schema {
  steps = [
    // Keeps the server from starting on another app's database.
    db.app_id("aad435e65d351c93"),
    idempotency_sql.create_table,
    db.step(
      "create_account",
      """
        create table account (
          id bigserial primary key,
          name text not null,
          role text not null check (role in ('seafarer', 'captain', 'pay_desk', 'admin')),
          token_hash bytea unique);
        insert into account (name, role) values ('admin', 'admin')
        """,
    ),
    db.step(
      "create_ship",
      """
        create table ship (
          id bigserial primary key,
          name text not null,
          captain_id bigint not null references account);
        create index ship_by_captain on ship (captain_id)
        """,
    ),
  ]
}
