# Wages Sent Home From Sea

A crewing pay service. It works out each seafarer's monthly wages from the dates that captains
confirm, divides them among relatives under the seafarer's allotments, and gives each family's
amount in pesos with the seafarer's remainder in dollars. It then makes the bank's files, and sends
again what the bank returns or refuses. It's an HTTP API on Postgres 14 or later.
SPEC.md is the brief, and NOTES.md has the finer rules.

## Running it

Build it with `stet build`, and give it a database and a token for the admin. It creates its own
tables, and listens on 127.0.0.1:8080 unless `HOST` or `PORT` says otherwise.

    export ADMIN_TOKEN=$(openssl rand -hex 16)
    DATABASE_URL=postgres://wages@localhost/wages tmp/main

To try it on a development database, run `kit/bin/with-database tmp/main`. This then takes a new
database through one month, in a shell that has the same `ADMIN_TOKEN`:

```sh
call() { curl -s -X "$2" "127.0.0.1:8080$3" -H "Authorization: Bearer $1" --json "${4:-}"; echo; }
hire() {
  id=$(call $ADMIN_TOKEN POST /accounts "{\"name\":\"$1\",\"role\":\"$2\"}" | tr -dc 0-9)
  call $ADMIN_TOKEN POST /accounts/$id/token | cut -d'"' -f4
}
desk=$(hire Dolores pay_desk); captain=$(hire Reyes captain); ana=$(hire Ana seafarer)  # 2, 3 and 4

call $desk POST /ships '{"name":"Luzon Star","captain_id":3}'
call $desk POST /contracts '{"seafarer_id":4,"ship_id":1,"rank":"Oiler","monthly_wage":1500,"signed_on":"2026-11-02"}'
call $captain PUT /contracts/1/joining '{"on":"2026-11-11"}'
call $ana POST /recipients '{"name":"Luz","bank_account":"BDO 0012 3456"}'
call $ana POST /allotments '{"recipient_id":1,"percent":80,"priority":1,"first_month":"2026-11"}'
call $desk PUT /rates/2026-11-30 '{"php_per_usd":56.25}'
call $desk POST /months/2026-11/close
call $ana GET /months/2026-11/payslips  # 20 days earn $1,000. Luz gets 45,000 pesos, and Ana keeps $200.
call $desk POST /bank-runs
call $desk GET /bank-runs/1/file
```

## Routes

Amounts are JSON numbers, in US dollars unless their name has `php`. A `?` marks an optional field.

| Route | Who | Body |
|-|-|-|
| `POST /accounts` | admin | `name`, `role` (`seafarer`, `captain`, `pay_desk` or `admin`) |
| `POST /accounts/:id/token` | admin | None. It ends the account's last token. For account 1, change `ADMIN_TOKEN` instead |
| `POST /ships` | pay desk | `name`, `captain_id` |
| `PUT /ships/:id/captain` | pay desk | `captain_id` |
| `POST /contracts` | pay desk | `seafarer_id`, `ship_id`, `rank`, `monthly_wage`, `signed_on` |
| `POST /contracts/:id/promotions` | pay desk | `rank`, `monthly_wage` |
| `PUT /contracts/:id/joining` | captain, or pay desk to correct | `on`, `left_on?` |
| `PUT /contracts/:id/promotions/:id/start` | the same | `on` |
| `PUT /contracts/:id/departure` | the same | `on` |
| `DELETE /contracts/:id`, `…/departure`, `…/promotions/:id` | pay desk | |
| `POST /recipients` | seafarer | `name`, `bank_account` |
| `POST /allotments` | seafarer | `recipient_id`, `amount` or `percent`, `priority` (1, the highest, to 99), `first_month`, `last_month?` |
| `PUT /allotments/:id/end` | seafarer | `last_month` |
| `DELETE /allotments/:id` | seafarer | |
| `POST /adjustments` | pay desk | `seafarer_id`, `month`, `kind` (`extra_pay` or `deduction`), `amount`, `note`, `for_month?` |
| `DELETE /adjustments/:id` | pay desk | |
| `PUT /rates/:day`, `DELETE /rates/:day` | pay desk | `php_per_usd`, for a PUT |
| `POST /months/:month/close` | pay desk | None. It replies with the month's totals |
| `POST /bank-runs` | pay desk | None. It replies with the run's `id`, `made_by`, `made_at`, `payments`, `usd` and `php` |
| `POST /bank-runs/:id/refusal` | pay desk | `reason`, `php`. It replies with the `payments`, `usd` and `php` that it made due |
| `POST /bank-runs/:id/returns` | pay desk | `payment_id`, `reason` |
| `DELETE /bank-runs/:id/returns/:payment_id` | pay desk | |
| `POST /payments/:id/resend` | its seafarer, or pay desk | `{}`, or from the seafarer `bank_account` |

| `GET` | Who sees what |
|-|-|
| `/months/:month/payslips` | The pay desk sees all, and a seafarer their own. `is_final` is false until the month closes |
| `/recipients`, `/allotments`, `/adjustments`, `/payments` | The same |
| `/contracts`, `/contracts/:id` | The same, and a captain sees their ships' |
| `/ships` | The pay desk sees all, and a captain their own |
| `/accounts` | The admin and the pay desk see all, and others their own |
| `/months` | The pay desk sees each closed month's totals |
| `/bank-runs`, `/bank-runs/:id/file` | The pay desk sees each run, newest first, and its file |
| `/rates` | Everyone who's signed in |
| `/healthz` | Anyone |

A list has up to 100 `items`. Pass its `next` as `?after=` for more. The first three rows' lists also
take `?seafarer_id=`, and `/payments` takes `?month=` and `?status=`. A failure has an `error`, and
often a `code` or a `field`. To retry a write safely within a day, send an `Idempotency-Key` header.
Ids are given in sequence, so their gaps show how many rows others have, such as how many relatives
were paid, though not any amount.

## During a close

Reads, runs, files, refusals, returns, resends and new tokens go ahead during a close, whatever else is
waiting, and so do writes to accounts and ships. Any other write waits for it to end, and gets 401 if
its token was replaced meanwhile. With no close under way, any number of writes take their turns.

These limits are left. A request that gets 503 for one of them has saved nothing:

- **Eight writes can wait for a close,** on all copies of the server together, counting other closes. More
  get 503 `closing` at once, with a `Retry-After`. One that has waited 30 s gets 503 too, or 5 minutes
  if it's a close, a run or a refusal.
- **Replacing the token of the account that asked for the close waits for it,** for up to 30 s. One such
  request can wait, besides those eight. All of that account's later writes wait behind it, among the eight.
- A repeat of an `Idempotency-Key` waits 10 s for a request that's still running, and then gets 503.
- The close and those who wait for it use ten connections, so `SQL_POOL` has to be at least 13. It's 16
  unless you set it.
- A close by an older build that's still running holds up requests as it did in that build.

## Payments and the bank

A close makes one **payment** for each transfer on its payslips. They're listed, and sent, in order of
month, seafarer id and recipient id. A payment's `sendings` are the runs that it has been in, oldest
first, each with its `bank_account`, and a `reason` if it came back.

| Step | From `status` | To | Otherwise 409 |
|-|-|-|-|
| A run, which takes the first 10,000 | `due` | `sent` | `nothing_due` |
| A return | `sent`, in that run | `returned` | `already_returned` |
| A resend | `returned` | `due`, to the account that it last went to unless the seafarer gives another | `not_returned` |
| A refusal, of a whole run | `sent`, in that run | `due`, to the same account | `wrong_total`, then `nothing_sent` |
| Withdrawing a return | `returned`, or `due` again | `sent`, with that run's account | `sent_again` |

Returning a payment that isn't in that run is 404, and so is withdrawing a return that isn't there.
Ask for runs until none is due. If a reply is lost, `/bank-runs` shows whether the run was made.

A payment's name, dollars and pesos never change, and nor do a run's totals and file. The file is CSV,
with the header `payment_id,name,bank_account,php`. Its text is exactly as seafarers entered it, so
give it to the bank's program and don't open it in a spreadsheet, which could run a name as a formula.
The service can't tell whether the bank got a file, or got it twice.

A recipient's `name` or `bank_account`, or a resend's `bank_account`, gets 400 if it has a character from
U+0000 to U+001F or U+007F to U+009F, or U+2028 or U+2029. **Such text that an older build stored is
still read and paid as it is,** so it can still put a line in a file that looks like another payment,
to a bank that reads by lines. To stop that, the seafarer ends the allotment and names a new recipient.
Back pay for that allotment's months still goes to the old one.

If the bank refuses a whole file, a **refusal** returns and resends every payment that's out in that run.
Its `php` has to be the run's total in `/bank-runs`, even if some payments have come back, and a run
that isn't there is 404. Each payment shows the `reason` on its sending, and that return can be
withdrawn like any other. A payment that had already come back from the run is left as it is, whether
it's `returned`, `due` or `sent` in a later run.
**The service can't tell whether the bank really refused a file.** If the bank paid it, the next run
pays those families again. A run that repeats a refused one has the same total, so check the id too.

An account that's given with a resend is for that payment alone.
**The service can't tell whose account it is,** so the payment keeps the relative's name even if the
account is someone else's. To mend a mistyped one before the next run, the pay desk withdraws the
return and enters it again.

Months that were closed before there were payments get none. Once this build has started on a database,
an older one won't start on it, and one that's still running can't close a month that has transfers.

## Back pay and restored pay

A closed payslip never changes. When a change of service alters a closed month's wages, the first
open month gets a `correction` adjustment that names it as `for_month`.

Extra pay or a deduction can name a closed month as `for_month` too, and then counts as one of that
month's corrections. **Do that for late overtime, and to offset a correction,** or else the paying
month's allotments gain or lose the money. If that month isn't closed, the reply is 409 `not_closed`.
Such an adjustment can be removed until its own `month` closes, and changing a date never takes it back.

One month's corrections on a payslip are added together. A negative total is a debt, and no relative pays anything back. A
positive total first gives back that month's debts on earlier payslips, as far as they haven't been
given back already. That part is **restored pay**, whether wages have covered the debt yet or not:

- It counts in `net`, but no allotment divides it.
- It first pays off the payslip's debts, which are what's `carried_over` and other months' negative
  totals. What's left of it goes to the seafarer's remainder.
- The payslip lists it in `restored`, as `for_month` and `amount`, oldest month first, before debts or
  deductions take any. A payslip with no restored pay has no such field.

The rest of a positive total is that month's **back pay**:

- It's set aside from `net`, oldest month first, as far as `net` goes. The paying month's allotments
  don't divide it.
- It's divided under the allotments that were in force in its own month. Each asks what it would ask
  of that month's total, less what it has been paid for that month. The total is what they divided
  at the close, plus all the back pay set aside for the month, this included. A debt doesn't lower
  it, and restored pay doesn't raise it.
- Its lines in `allotments` have `for_month`, and come before the paying month's own, oldest first.
  Each recipient gets one transfer, at the paying month's rate.

Deductions, and any debt that's left, take the paying month's own wages first, then what's left of the
restored pay, and then the newest back pay. **Relatives who got less while a debt was being taken
aren't made up afterward,** even if those wages are restored.

A payslip that was closed before there was restored pay may have divided some wages a second time.
Those stay in their month's total, and its corrections count as taken back or given back.

A page of payslips that holds a great deal of back pay ends early, so always follow `next`.

## What's proved, and what's tested

No proof sees what a SQL statement finds or changes. Each covers the calls that return, so an amount
too large for 64 bits would stop the request instead.

**Proved of one payslip,** for the contracts, adjustments, allotments, earlier payslips and rate that
it's given:

- Its allotments and remainder add up to its net wages to the cent, and so do its transfers and
  remainder. The remainder is never negative. Net wages are earnings plus adjustments, or else zero
  with the difference owed.
- It earns each day of the month from joining through departure once, at the wage of the latest
  promotion that has started, to the nearest cent. The days and wages that it shows add up to that.
- Wages that earlier payslips took back count as restored pay when they're given back, and only once.
  No allotment divides restored pay, and it raises no month's total. It pays off the payslip's debts
  first. Deductions take the month's own wages, then restored pay, and then back pay.
- Back pay is set aside oldest month first, as far as the net wages go, and none is left for the
  paying month to divide. Each month's money goes only to allotments that were in force in it, and
  each that's in force in the paying month has a line.
- Counting the earlier payslips, a fixed allotment gets no more than its amount for one month, and a
  percent no more than its share of that month's total, to the nearest cent.
- Within one month's money, no allotment gets more than it asks, or anything while a higher priority is
  short. The seafarer keeps none of that money while an allotment is short. Equal priorities shrink in
  proportion, to within a cent.
- A recipient who's paid has one transfer, with the name and bank account that an allotment gave for
  them. It's the sum of their allotments, converted to the nearest centavo.

Those rely on three things that are **checked on every call**, and stop the request if they're false:
no allotment is listed twice, each correction is for an earlier month, and earlier payslips are in
order and haven't overpaid an allotment. A stored payslip is also checked to add up whenever it's read.

**Proved across months,** however often dates and wages are confirmed, corrected or removed:

- A closed month's earnings and corrections add up to just what its days aboard now earn, plus the extra
  pay and less the deductions that name it. So no change of date takes those back.
- A debt is carried to the next month, and is neither lost nor taken twice.
- Relatives together never get more for a month than it was ever worth: its highest wages at any close,
  counting the adjustments that named it by then, plus its own extra pay. A percent never gets more than
  its share of that, to the nearest cent. So a calculation that divided restored pay again, as back pay,
  would fail the proof.

src/career.stet proves these of the server's own calculations, for one seafarer who starts with no
payslips, and without a database. It's only tested that the server finds every earlier payslip that
corrected a month, and that it goes on correctly from an older build's payslips, which may already have
sent home more than a month was worth.

**Proved of the requests that write:**

- A change to a contract's dates, or its removal, sends the database its corrections once, for the
  first open month. Saving the new dates is only tested. No other route can write a contract, except to
  add one or a promotion.
- A close goes ahead only if its month is open and has ended, and it finds nobody to pay in an earlier
  open month. It sends a payslip for each payee that it finds, at the rate that it finds, along with
  their debts. Batching drops, repeats and reorders nobody. Telling the date in Manila is only tested.
- With each payslip, a close sends the database one payment for each transfer, with just that transfer's
  name, account, dollars and pesos.
- A return, a withdrawal or a resend never changes the payment's name, dollars or pesos.
- A refusal changes no payment unless its `php` is the total of the run that it finds. Which payments it
  then makes due, that they keep their accounts, and the totals in its reply are only tested.

**Proved of one step in a request.** It's only tested that the route takes that step, with the right
caller and what they sent, and saves its result:

- After a return, a withdrawal or a resend, a `sent` payment is out in its last run alone, and any other
  is out in none, if that held before. Each of its runs still shows the account that it went to.
- A return keeps the payment's account, and a withdrawal puts back its last run's.
- Only a returned payment can be resent, and it keeps its account unless another is given. That it's the
  payment's own seafarer who gave it is checked on every call.
- Only a captain can be the first to give a date, and only the pay desk can change it. That it's the
  ship's own captain is only tested.

**The database checks these at every commit,** whichever program writes:

- A closed month never reopens. Its payslips, totals, adjustments and rates can't be added to, changed
  or deleted, and the row that says how far the books are closed can't be deleted.
- No allotment is added to or taken out of a closed month. Once one has been in force in a closed
  month, only its last month can change. A recipient is never changed or deleted.
- A correction or a carried debt is never changed or deleted. An adjustment can only name an earlier
  month than the one that pays it.
- A new adjustment, allotment or rate has a kind, months and an amount that the server can read.
- Nobody has two payslips for a month, or is on two ships on a day.
- A close's payments add up to its month's totals. None is added later or deleted, and only a payment's
  status and account can change.
- A `sent` payment is out in exactly one run, and any other is out in none. Its account can't be changed
  from its recipient's unless it has come back from a run.
- A run's totals, its payments and the accounts that they went to never change. A return stays once a
  later run has the payment.

A write to an allotment, an adjustment or a rate locks the row in `books`, so a close can't miss it,
and another program needs the right to update that table. It mustn't write a contract's or a
promotion's dates or wage. The database accepts that, but nothing adds the correction, so days can go
unpaid or be paid twice.

**The rest is only tested:** finding a month's payees, contracts, allotments, recipients, earlier
payslips and rate; that rows are stored as they were sent, and reach the calculation as they were
stored; a month's totals; who gets a spare cent; who may see and do what; that a replaced token saves
nothing more; the limit on writes; that a valid request is accepted; that an entered `for_month` is
closed; which payments a bank run takes, and its totals and file; that no name or account that's entered
adds a line to a file; what goes ahead during a close; and closes, runs, refusals, returns and resends
that race other writes or meet a crash.
One test plays a scene twice, with different pay for one seafarer, and compares all that a shipmate,
the captain and the admin are sent. It doesn't cover timing or ids.
test/model.py compares two years of random payroll and payments with an independent model.
test/large.py closes a month for 20,000 seafarers, which takes a few seconds. A full run takes one or
two, as does its refusal, and its file a tenth. test/bank_runs.py races four runs, and then four
refusals, on two copies of the server.
test/replacing_tokens.py holds a close up, with each kind of write waiting for it.
test/large_back_pay.py closes a month with 1.4 million lines of back pay, and slow/largest_close.py
one with two million payments, which takes a minute and a half of the five that a close may have.

One seafarer's back pay needs all of their earlier payslips for those months in memory. A close fails
if they hold about 1.8 million lines, as when 20 years under 100 allotments have been corrected on 60
payslips. The remedy is to raise that route's `memory` in src/months.stet.
