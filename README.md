# Wages Sent Home From Sea

A crewing pay service. It works out each seafarer's monthly wages from the dates that captains
confirm, divides them among relatives under the seafarer's allotments, and gives each family's
amount in pesos with the seafarer's remainder in dollars. It's an HTTP API on Postgres 14 or later.
SPEC.md is the brief, and NOTES.md has the open questions and the finer rules.

## Running it

Build it with `stet build`, and give it a database and a token for the admin. It creates its own
tables, and listens on 127.0.0.1:8080 unless `HOST` or `PORT` says otherwise.

    export ADMIN_TOKEN=$(openssl rand -hex 16)
    DATABASE_URL=postgres://wages@localhost/wages tmp/main

To try it on a development database, run `kit/bin/with-database tmp/main`. This then takes a new
database through one month, in a shell that has the same `ADMIN_TOKEN`:

```sh
call() { curl -s -X "$2" "127.0.0.1:8080$3" -H "Authorization: Bearer $1" --json "${4:-}"; echo; }
hire() {
  id=$(call $ADMIN_TOKEN POST /accounts "{\"name\":\"$1\",\"role\":\"$2\"}" | tr -dc 0-9)
  call $ADMIN_TOKEN POST /accounts/$id/token | cut -d'"' -f4
}
desk=$(hire Dolores pay_desk); captain=$(hire Reyes captain); ana=$(hire Ana seafarer)  # 2, 3 and 4

call $desk POST /ships '{"name":"Luzon Star","captain_id":3}'
call $desk POST /contracts '{"seafarer_id":4,"ship_id":1,"rank":"Oiler","monthly_wage":1500,"signed_on":"2026-11-02"}'
call $captain PUT /contracts/1/joining '{"on":"2026-11-11"}'
call $ana POST /recipients '{"name":"Luz","bank_account":"BDO 0012 3456"}'
call $ana POST /allotments '{"recipient_id":1,"percent":80,"priority":1,"first_month":"2026-11"}'
call $desk PUT /rates/2026-11-30 '{"php_per_usd":56.25}'
call $desk POST /months/2026-11/close
call $ana GET /months/2026-11/payslips  # 20 days earn $1,000. Luz gets 45,000 pesos, and Ana keeps $200.
```

## Routes

Amounts are JSON numbers, in US dollars unless their name has `php`. A `?` marks an optional field.

| Route | Who | Body |
|-|-|-|
| `POST /accounts` | admin | `name`, `role` (`seafarer`, `captain`, `pay_desk` or `admin`) |
| `POST /accounts/:id/token` | admin | None. It ends the account's last token |
| `POST /ships` | pay desk | `name`, `captain_id` |
| `PUT /ships/:id/captain` | pay desk | `captain_id` |
| `POST /contracts` | pay desk | `seafarer_id`, `ship_id`, `rank`, `monthly_wage`, `signed_on` |
| `POST /contracts/:id/promotions` | pay desk | `rank`, `monthly_wage` |
| `PUT /contracts/:id/joining` | captain, or pay desk to correct | `on`, `left_on?` |
| `PUT /contracts/:id/promotions/:id/start` | the same | `on` |
| `PUT /contracts/:id/departure` | the same | `on` |
| `DELETE /contracts/:id`, `…/departure`, `…/promotions/:id` | pay desk | |
| `POST /recipients` | seafarer | `name`, `bank_account` |
| `POST /allotments` | seafarer | `recipient_id`, `amount` or `percent`, `priority` (1, the highest, to 99), `first_month`, `last_month?` |
| `PUT /allotments/:id/end` | seafarer | `last_month` |
| `DELETE /allotments/:id` | seafarer | |
| `POST /adjustments` | pay desk | `seafarer_id`, `month`, `kind` (`extra_pay` or `deduction`), `amount`, `note` |
| `DELETE /adjustments/:id` | pay desk | |
| `PUT /rates/:day`, `DELETE /rates/:day` | pay desk | `php_per_usd`, for a PUT |
| `POST /months/:month/close` | pay desk | None. It replies with the month's totals |

| `GET` | Who sees what |
|-|-|
| `/months/:month/payslips` | The pay desk sees all, and a seafarer their own. `is_final` is false until the month closes |
| `/recipients`, `/allotments`, `/adjustments` | The same |
| `/contracts`, `/contracts/:id` | The same, and a captain sees their ships' |
| `/ships` | The pay desk sees all, and a captain their own |
| `/accounts` | The admin and the pay desk see all, and others their own |
| `/months` | The pay desk sees each closed month's totals |
| `/rates` | Everyone who's signed in |
| `/healthz` | Anyone |

A list has up to 100 `items`. Pass its `next` as `?after=` for more. The first three rows' lists also
take `?seafarer_id=`. A refusal has an `error`, and often a `code` or a `field`. To retry a write
safely, send an `Idempotency-Key` header.

## Back pay

A closed payslip never changes. When a change of service alters a closed month's wages, the first
open month gets a `correction` adjustment that names it as `for_month`. One month's corrections on a
payslip are added together. A negative total is a debt, and no relative pays anything back. A
positive total is that month's back pay:

- It's set aside from `net`, oldest month first, as far as `net` goes. The paying month's allotments
  divide only the rest.
- It's divided under the allotments that were in force in its own month. Each asks what it would ask
  of that month's total, less what it has been paid for that month. The total is what they divided
  at the close, plus all the back pay set aside for the month, this included.
- Its lines in `allotments` have `for_month`, and come before the paying month's own, oldest first.
  Each recipient gets one transfer, at the paying month's rate.

A page of payslips that holds a great deal of back pay ends early, so always follow `next`.

## What's proved, and what's tested

These are proved of the calculation, for any contracts, adjustments, allotments, earlier payslips and
rate that it's given. An amount too large for 64 bits would stop the request instead, and so would
earlier payslips that had overpaid an allotment.

- A payslip's allotments and remainder add up to its net wages to the cent, and so do its transfers
  and remainder. The remainder is never negative. Net wages are earnings plus adjustments, or else
  zero with the difference owed.
- Back pay is set aside oldest month first, as far as the net wages go, and none is left for the
  paying month to divide. Each month's money goes only to allotments that were in force in it.
- Counting the earlier payslips, a fixed allotment gets no more than its amount for one month.
- Of one month's money on a payslip, nobody is paid more than was asked for them, or anything while a
  higher priority is short. None of it stays with the seafarer while one of its lines is short. Each
  line is within a cent of its proportional share of what's left for its priority.
- A recipient who's paid has one transfer. It's the sum of their allotments, converted to the nearest
  centavo.
- A month earns each day aboard once, at the wage of the latest promotion that has started, to the
  nearest cent. Which days count as aboard, and how many a month has, are only tested.

The database checks these on every write: a stored payslip is never changed or deleted, a month never
reopens, no allotment is added to or taken out of a closed month, a correction can only name an
earlier month than the one that pays it, and nobody is on two ships on a day.

The rest is only tested: finding a month's contracts, allotments, earlier payslips and rate; the
amounts of corrections and carried debts; who gets a spare cent; who may see and do what; and closes
that race other writes or meet a crash. test/model.py compares two years of random payroll with an
independent model. test/large.py closes a month for 20,000 seafarers, which takes a second or two,
and test/large_back_pay.py closes one with 1.4 million lines of back pay.
