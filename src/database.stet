// The tables, and the rules that the database keeps by itself. A month is stored as text such
// as 2027-03, which sorts in the order of time.
import sql
import server/db
import server/db_rules
import server/idempotency_sql

pub type Migrations {}

// Migrations use this, so it must never change.
const month_pattern: Sql = "'^2[0-9][0-9][0-9]-(0[1-9]|1[0-2])$'"

// At startup the server runs any of these that it hasn't run before. To change a table, add a step
// at the end, and never edit one that has run.
pub Migrations is db.Schema {
  steps = [
    // Keeps the server from starting on another app's database.
    db.app_id("aad435e65d351c93"),
    idempotency_sql.create_table,
    db.step(
      "create_account",
      """
        create table account (
          id bigserial primary key,
          name text not null,
          role text not null check (role in ('seafarer', 'captain', 'pay_desk', 'admin')),
          token_hash bytea unique);
        insert into account (name, role) values ('admin', 'admin')
        """,
    ),
    db.step(
      "create_ship",
      """
        create table ship (
          id bigserial primary key,
          name text not null,
          captain_id bigint not null references account);
        create index ship_by_captain on ship (captain_id)
        """,
    ),
    db.step(
      "create_books",
      """
        create table books (id integer primary key check (id = 1), closed_through text);
        insert into books (id) values (1)
        """,
    ),
    db.step(
      "create_contract",
      """
        create table contract (
          id bigserial primary key,
          seafarer_id bigint not null references account,
          ship_id bigint not null references ship,
          rank text not null,
          monthly_wage numeric(18, 2) not null check (monthly_wage > 0),
          signed_on date not null,
          joined_on date,
          left_on date);
        create index contract_by_seafarer on contract (seafarer_id, id);
        create index contract_by_ship on contract (ship_id, id);
        create table promotion (
          id bigserial primary key,
          contract_id bigint not null references contract on delete cascade,
          rank text not null,
          monthly_wage numeric(18, 2) not null check (monthly_wage > 0),
          starts_on date,
          unique (contract_id, starts_on))
        """,
    ),
    db.step(
      "check_service_dates",
      """
        alter table contract
          add constraint dates_in_order check (
            signed_on <= joined_on and joined_on <= left_on
            and (left_on is null or joined_on is not null)),
          add constraint on_one_ship_at_a_time exclude using gist (
            int8range(seafarer_id, seafarer_id, '[]') with &&,
            daterange(joined_on, left_on, '[]') with &&) where (joined_on is not null)
        """,
    ),
    db.step(
      "create_allotment",
      """
        create table recipient (
          id bigserial primary key,
          seafarer_id bigint not null references account,
          name text not null,
          bank_account text not null,
          unique (seafarer_id, id));
        create table allotment (
          id bigserial primary key,
          seafarer_id bigint not null,
          recipient_id bigint not null,
          amount numeric(18, 2) check (amount > 0),
          percent numeric(5, 2) check (percent > 0 and percent <= 100),
          priority integer not null check (priority between 1 and 99),
          first_month text not null,
          last_month text check (last_month >= first_month),
          check ((amount is null) <> (percent is null)),
          foreign key (seafarer_id, recipient_id) references recipient (seafarer_id, id));
        create index allotment_by_seafarer on allotment (seafarer_id, id)
        """,
    ),
    db.step(
      "create_rate",
      """
        create table rate (
          day date primary key,
          php_per_usd numeric(9, 4) not null check (php_per_usd > 0))
        """,
    ),
    db.step(
      "create_adjustment",
      """
        create table adjustment (
          id bigserial primary key,
          seafarer_id bigint not null references account,
          month text not null,
          kind text not null,
          amount numeric(18, 2) not null,
          note text not null);
        create index adjustment_by_seafarer on adjustment (seafarer_id, month);
        create index adjustment_by_month on adjustment (month)
        """,
    ),
    db.step(
      "create_payslip",
      """
        create table closed_month (
          month text primary key,
          php_per_usd numeric(9, 4) not null,
          closed_by bigint not null references account,
          closed_at timestamptz not null,
          payslips bigint not null,
          net numeric(18, 2) not null,
          remainder numeric(18, 2) not null,
          family_usd numeric(18, 2) not null,
          family_php numeric(18, 2) not null,
          check (family_usd + remainder = net));
        create table payslip (
          month text not null references closed_month deferrable initially deferred,
          seafarer_id bigint not null references account,
          document jsonb not null,
          primary key (month, seafarer_id))
        """,
    ),
    db_rules.on_update("payslip_is_final", "payslip", "false"),
    db_rules.on_delete("payslip_is_kept", "payslip", "false"),
    db_rules.on_update("closed_month_is_final", "closed_month", "false"),
    db_rules.on_update(
      "months_never_reopen",
      "books",
      "new.closed_through > coalesce(old.closed_through, '')",
    ),
    db_rules.on_insert(
      "allotment_starts_in_open_month",
      "allotment",
      "not exists (select 1 from books where closed_through >= new.first_month)",
    ),
    db_rules.on_delete(
      "used_allotment_is_kept",
      "allotment",
      "not exists (select 1 from books where closed_through >= old.first_month)",
    ),
    db_rules.on_update(
      "allotment_keeps_closed_months",
      "allotment",
      "not exists (select 1 from books where closed_through > least(old.last_month, new.last_month))",
    ),
    db.step(
      "add_adjustment_for_month",
      """
        alter table adjustment
          add column for_month text,
          add constraint corrects_an_earlier_month check (
            for_month is null or (kind = 'correction' and for_month < month))
        """,
    ),
    // Back pay reads a closed month's allotments and their recipients again.
    db_rules.on_update(
      "used_allotment_is_final",
      "allotment",
      """
        (new.id, new.seafarer_id, new.recipient_id, new.amount, new.percent, new.priority, new.first_month)
          is not distinct from
          (old.id, old.seafarer_id, old.recipient_id, old.amount, old.percent, old.priority, old.first_month)
        or not exists (
          select 1 from books where closed_through >= least(old.first_month, new.first_month))
        """,
    ),
    db_rules.on_update("recipient_is_final", "recipient", "false"),
    db_rules.on_delete("recipient_is_kept", "recipient", "false"),
    // A closed month's corrections are also how back pay finds the payslips that divided a month.
    db_rules.on_insert(
      "adjustment_is_in_open_month",
      "adjustment",
      "not exists (select 1 from books where closed_through >= new.month)",
    ),
    db_rules.on_update(
      "adjustment_is_final",
      "adjustment",
      """
        old.kind in ('extra_pay', 'deduction')
        and not exists (select 1 from books where closed_through >= least(old.month, new.month))
        """,
    ),
    db_rules.on_delete(
      "adjustment_is_kept",
      "adjustment",
      """
        old.kind in ('extra_pay', 'deduction')
        and not exists (select 1 from books where closed_through >= old.month)
        """,
    ),
    db_rules.on_insert(
      "rate_is_in_open_month",
      "rate",
      "not exists (select 1 from books where closed_through >= to_char(new.day, 'YYYY-MM'))",
    ),
    db_rules.on_update(
      "closed_rate_is_final",
      "rate",
      """
        (new.day, new.php_per_usd) = (old.day, old.php_per_usd)
        or not exists (
          select 1 from books where closed_through >= to_char(least(old.day, new.day), 'YYYY-MM'))
        """,
    ),
    db_rules.on_delete(
      "closed_rate_is_kept",
      "rate",
      "not exists (select 1 from books where closed_through >= to_char(old.day, 'YYYY-MM'))",
    ),
    // Many of the rules above would hold of anything if the books had no row.
    db_rules.on_delete("books_are_kept", "books", "false"),
    db_rules.on_delete("closed_month_is_kept", "closed_month", "false"),
    // A rule is checked at the commit, when a close has already moved the books. So these three tie
    // a month's payslips to its totals, and its totals to the transaction that closes it.
    db_rules.always(
      "month_has_its_payslips",
      "closed_month",
      "payslips = (select count(*) from payslip where payslip.month = closed_month.month)",
    ),
    db_rules.on_insert(
      "month_closes_the_books",
      "closed_month",
      "exists (select 1 from books where closed_through = new.month)",
    ),
    db_rules.on_update(
      "books_end_in_closed_month",
      "books",
      "exists (select 1 from closed_month where month = new.closed_through)",
    ),
    db.step(
      "admin_has_no_stored_token",
      """
        update account set token_hash = null where id = 1;
        alter table account add constraint admin_has_no_stored_token check (id <> 1 or token_hash is null)
        """,
    ),
    // The rules above see a month as open until its close commits. So another program's write has
    // to wait for a close that's under way, as the server's own do.
    db.step(
      "create_lock_books",
      """
        create function lock_books() returns trigger language plpgsql set search_path from current
        as 'begin perform from books for update; return null; end'
        """,
    ),
    db.step(
      "allotment_locks_books",
      """
        create trigger lock_books before insert or update or delete on allotment
        for each statement execute function lock_books()
        """,
    ),
    db.step(
      "adjustment_locks_books",
      """
        create trigger lock_books before insert or update or delete on adjustment
        for each statement execute function lock_books()
        """,
    ),
    db.step(
      "rate_locks_books",
      """
        create trigger lock_books before insert or update or delete on rate
        for each statement execute function lock_books()
        """,
    ),
    // A row that the server can't read would stop every close, and may be final by then. These are
    // `not valid`, so that one which is already stored doesn't stop the server from starting too.
    db.step(
      "adjustment_is_readable",
      """
        alter table adjustment add constraint adjustment_is_readable check (
          kind in ('extra_pay', 'deduction', 'correction', 'carried_over') and amount <> 'NaN'
          and month ~ {month_pattern} and for_month ~ {month_pattern}) not valid
        """,
    ),
    db.step(
      "allotment_is_readable",
      """
        alter table allotment add constraint allotment_is_readable check (
          amount <= 1000000 and first_month ~ {month_pattern} and last_month ~ {month_pattern}) not valid
        """,
    ),
    db.step(
      "rate_is_readable",
      "alter table rate add constraint rate_is_readable check (php_per_usd <= 10000) not valid",
    ),
    // An older build would close a month and make no payments.
    db.step(
      "create_payment",
      """
        create table payment (
          id bigserial primary key,
          month text not null references closed_month deferrable initially deferred,
          seafarer_id bigint not null,
          recipient_id bigint not null,
          name text not null,
          bank_account text not null,
          usd numeric(18, 2) not null check (usd > 0),
          php numeric(18, 2) not null check (php >= 0),
          status text not null default 'due' check (status in ('due', 'sent', 'returned')),
          out_id bigint unique generated always as (case when status = 'sent' then id end) stored,
          unique (month, seafarer_id, recipient_id),
          foreign key (seafarer_id, recipient_id) references recipient (seafarer_id, id));
        create index payment_by_seafarer on payment (seafarer_id, month, recipient_id);
        create index payment_by_status on payment (status, month, seafarer_id, recipient_id)
        """,
    ).block_rollback(),
    // A db_rules rule that reads `payment` does work for each row that a close adds, which made
    // large closes slow and the largest fail. So these two are triggers. The first also refuses a
    // close by an older build that's still running.
    db.step(
      "month_has_its_payments",
      """
        create function check_month_payments() returns trigger language plpgsql set search_path from current
        as 'begin
          if (new.family_usd, new.family_php) <> (
            select coalesce(sum(usd), 0), coalesce(sum(php), 0) from payment where month = new.month)
          then
            raise check_violation using message = ''The payments differ from the totals.'';
          end if;
          return null;
        end';
        create constraint trigger check_month_payments after insert on closed_month
        deferrable initially deferred for each row execute function check_month_payments()
        """,
    ),
    db.step(
      "payment_is_made_by_close",
      """
        create function check_new_payments() returns trigger language plpgsql set search_path from current
        as 'begin
          if (select closed_through from books for update) >= (select min(month) from added) then
            raise check_violation using message = ''That month is closed.'';
          end if;
          return null;
        end';
        create trigger check_new_payments after insert on payment referencing new table as added
        for each statement execute function check_new_payments()
        """,
    ),
    db_rules.on_update(
      "payment_is_final",
      "payment",
      """
        (new.id, new.month, new.seafarer_id, new.recipient_id, new.name, new.usd, new.php)
          = (old.id, old.month, old.seafarer_id, old.recipient_id, old.name, old.usd, old.php)
        """,
    ),
    db_rules.on_delete("payment_is_kept", "payment", "false"),
    db.step(
      "create_bank_run",
      """
        create table bank_lock (id integer primary key check (id = 1));
        insert into bank_lock values (1);
        create table bank_run (
          id bigserial primary key,
          made_by bigint not null references account,
          made_at timestamptz not null,
          payments bigint not null check (payments > 0),
          usd numeric(19, 2) not null,
          php numeric(19, 2) not null);
        create table sending (
          run_id bigint not null references bank_run,
          payment_id bigint not null references payment,
          bank_account text not null,
          reason text,
          out_id bigint unique generated always as (case when reason is null then payment_id end) stored,
          primary key (payment_id, run_id));
        create index sending_by_run on sending (run_id)
        """,
    ),
    // These two keys refer to each other. So a payment that's sent has exactly one sending that
    // hasn't come back, and any other payment has none.
    db.step(
      "sent_payment_is_out_once",
      """
        alter table payment
          add foreign key (out_id) references sending (out_id) deferrable initially deferred;
        alter table sending
          add foreign key (out_id) references payment (out_id) deferrable initially deferred
        """,
    ),
    db_rules.on_update(
      "payment_has_its_last_account",
      "payment",
      """
        new.status = 'due' or new.bank_account = (
          select bank_account from sending where payment_id = new.id order by run_id desc limit 1)
        """,
    ),
    db_rules.on_update(
      "account_changes_only_after_return",
      "payment",
      """
        new.bank_account = (select bank_account from recipient where id = new.recipient_id)
        or exists (select 1 from sending where payment_id = new.id and reason is not null)
        """,
    ),
    db_rules.always(
      "run_has_its_payments",
      "bank_run",
      "payments = (select count(*) from sending where sending.run_id = bank_run.id)",
    ),
    db_rules.on_update("run_is_final", "bank_run", "false"),
    db_rules.on_update(
      "sending_is_final",
      "sending",
      "(new.run_id, new.payment_id, new.bank_account) = (old.run_id, old.payment_id, old.bank_account)",
    ),
    db_rules.on_delete("sending_is_kept", "sending", "false"),
    db_rules.on_update(
      "return_is_kept_once_sent_again",
      "sending",
      "not exists (select 1 from sending where payment_id = new.payment_id and run_id > new.run_id)",
    ),
    db.step(
      "entered_adjustment_has_for_month",
      """
        alter table adjustment
          drop constraint corrects_an_earlier_month,
          add constraint corrects_an_earlier_month check (
            for_month is null or (kind in ('correction', 'extra_pay', 'deduction') and for_month < month))
        """,
    ),
    // Postgres takes a column with a whole unique index for a key. So changing a token waited for
    // any close that had stored a row which refers to its account. A partial index doesn't count.
    db.step(
      "token_is_not_a_key",
      """
        create unique index account_by_token on account (token_hash) where token_hash is not null;
        alter table account drop constraint account_token_hash_key
        """,
    ),
  ]
}
