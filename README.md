# Wages Sent Home From Sea

This is a pay service for a crewing agency in Manila. Seafarers send much of their pay home through
standing instructions, which are called allotments. The service works out each month's wages from the
dates that captains confirm, divides them among each seafarer's relatives, and makes the file that tells
the bank how many pesos to pay each one. It's an HTTP API, and keeps its data in Postgres 14 or later.
SPEC.md is the brief, and NOTES.md has the finer rules.

## Try it

Run this in one shell, from the project's top. It starts the server on a new development database, pays
one month, and stops the server. Ana earns $1,500 a month, joins on November 11, and sends 80% to Luz.

```sh
stet build
export ADMIN_TOKEN=$(openssl rand -hex 16)
DATABASE_URL= DATA=$(mktemp -d) kit/bin/with-database tmp/main > tmp/server.log 2>&1 &
curl -s -o /dev/null --retry 30 --retry-delay 1 --retry-connrefused 127.0.0.1:8080/healthz

call() { curl -s -X "$2" "127.0.0.1:8080$3" -H "Authorization: Bearer $1" --json "${4:-}"; echo; }
hire() {
  id=$(call $ADMIN_TOKEN POST /accounts "{\"name\":\"$1\",\"role\":\"$2\"}" | tr -dc 0-9)
  call $ADMIN_TOKEN POST /accounts/$id/token | cut -d'"' -f4
}
desk=$(hire Dolores pay_desk); captain=$(hire Reyes captain); ana=$(hire Ana seafarer)  # 2, 3 and 4

call $desk POST /ships '{"name":"Luzon Star","captain_id":3}'
call $desk POST /contracts '{"seafarer_id":4,"ship_id":1,"rank":"Oiler","monthly_wage":1500,"signed_on":"2026-11-02"}'
call $captain PUT /contracts/1/joining '{"on":"2026-11-11"}'
call $ana POST /recipients '{"name":"Luz","bank_account":"BDO 0012 3456"}'
call $ana POST /allotments '{"recipient_id":1,"percent":80,"priority":1,"first_month":"2026-11"}'
call $desk PUT /rates/2026-11-30 '{"php_per_usd":56.25}'
call $desk POST /months/2026-11/close
call $ana GET /months/2026-11/payslips
call $desk POST /bank-runs
call $desk GET /bank-runs/1/file
kill $!
```

Ana's 20 days earn $1,000. She keeps $200, and Luz's $800 comes to 45,000 pesos. The last call prints
the bank's file:

```csv
payment_id,name,bank_account,php
1,Luz,BDO 0012 3456,45000.00
```

For real use, give the server your own database, and a secret token of at least 16 bytes for the admin.
It creates its own tables, and listens on 127.0.0.1:8080 unless `HOST` or `PORT` says otherwise. Several
copies can share one database.

    DATABASE_URL=postgres://wages@localhost/wages ADMIN_TOKEN=… tmp/main

## An ordinary month

1. The **admin** adds an account for each person, and gives them its token.
2. The **pay desk** enters ships, contracts and promotions. The ship's **captain** confirms the day of
   each joining, promotion and departure, and wages follow those days.
3. Each **seafarer** names their recipients, and gives each an allotment. That's a fixed amount or a
   percent, with a priority and the months that it's for.
4. The pay desk enters the exchange rate, and any **adjustments**, which are extra pay or deductions.
5. Once the month has ended in Manila, the pay desk **closes** it. That stores a payslip for each
   seafarer, which never changes. If the net wages can't fill every allotment, higher priorities come
   first and equal ones shrink in proportion. Each relative who's paid has a **transfer** in pesos, and
   the seafarer keeps the **remainder** in dollars.
6. The pay desk makes a **bank run** of the payments that are due, and gives its file to the bank.

## Routes

Amounts are JSON numbers, in US dollars unless their name has `php`. A `?` marks an optional field.

| Route | Who | Body |
|-|-|-|
| `POST /accounts` | admin | `name`, `role` (`seafarer`, `captain`, `pay_desk` or `admin`) |
| `POST /accounts/:id/token` | admin | None. It ends the account's last token. For account 1, change `ADMIN_TOKEN` instead |
| `POST /ships` | pay desk | `name`, `captain_id` |
| `PUT /ships/:id/captain` | pay desk | `captain_id` |
| `POST /contracts` | pay desk | `seafarer_id`, `ship_id`, `rank`, `monthly_wage`, `signed_on` |
| `POST /contracts/:id/promotions` | pay desk | `rank`, `monthly_wage` |
| `PUT /contracts/:id/joining` | captain, or pay desk to correct | `on`, `left_on?` |
| `PUT /contracts/:id/promotions/:id/start` | the same | `on` |
| `PUT /contracts/:id/departure` | the same | `on` |
| `DELETE /contracts/:id`, `…/departure`, `…/promotions/:id` | pay desk | |
| `POST /recipients` | seafarer | `name`, `bank_account` |
| `POST /allotments` | seafarer | `recipient_id`, `amount` or `percent`, `priority` (1, the highest, to 99), `first_month`, `last_month?` |
| `PUT /allotments/:id/end` | seafarer | `last_month` |
| `DELETE /allotments/:id` | seafarer | |
| `POST /adjustments` | pay desk | `seafarer_id`, `month`, `kind` (`extra_pay` or `deduction`), `amount`, `note`, `for_month?` |
| `DELETE /adjustments/:id` | pay desk | |
| `PUT /rates/:day`, `DELETE /rates/:day` | pay desk | `php_per_usd`, for a PUT |
| `POST /months/:month/close` | pay desk | None. It replies with the month's totals |
| `POST /bank-runs` | pay desk | None. It replies with the run's `id`, `made_by`, `made_at`, `payments`, `usd` and `php` |
| `POST /bank-runs/:id/refusal` | pay desk | `reason`, `php`. It replies with the `payments`, `usd` and `php` that it made due |
| `POST /bank-runs/:id/returns` | pay desk | `payment_id`, `reason` |
| `DELETE /bank-runs/:id/returns/:payment_id` | pay desk | |
| `POST /payments/:id/resend` | its seafarer, or pay desk | `{}`, or from the seafarer `bank_account` |

| `GET` | Who sees what |
|-|-|
| `/months/:month/payslips` | The pay desk sees all, and a seafarer their own. `is_final` is false until the month closes |
| `/recipients`, `/allotments`, `/adjustments`, `/payments` | The same |
| `/contracts`, `/contracts/:id` | The same, and a captain sees their ships' |
| `/ships` | The pay desk sees all, and a captain their own |
| `/accounts` | The admin and the pay desk see all, and others their own |
| `/months` | The pay desk sees each closed month's totals |
| `/bank-runs`, `/bank-runs/:id/file` | The pay desk sees each run, newest first, and its file |
| `/rates` | Everyone who's signed in |
| `/healthz` | Anyone |

A list has up to 100 `items`, and `?limit=` asks for fewer. Pass its `next` as `?after=` for more. Always
follow `next`, since a page of payslips that holds a great deal of back pay ends early. The lists of
payslips, recipients, allotments, adjustments, payments and contracts take `?seafarer_id=`. `/contracts`
also takes `?ship_id=`, and `/payments` takes `?month=` and `?status=`.

A failure has an `error`, and often a `code` or a `field`. To retry a write safely within a day, send an
`Idempotency-Key` header. Ids are given in sequence, so their gaps show how many rows others have, such
as how many relatives were paid, though not any amount.

## Payments and the bank

A close makes one **payment** for each transfer on its payslips. They're listed, and sent, in order of
month, seafarer id and recipient id. A payment's `sendings` are the runs that it has been in, oldest
first, each with its `bank_account`, and a `reason` if it came back.

| Step | From `status` | To | Otherwise 409 |
|-|-|-|-|
| A run, which takes the first 10,000 | `due` | `sent` | `nothing_due` |
| A return | `sent`, in that run | `returned` | `already_returned` |
| A resend | `returned` | `due`, to the account that it last went to unless the seafarer gives another | `not_returned` |
| A refusal, of a whole run | `sent`, in that run | `due`, to the same account | `wrong_total`, then `nothing_sent` |
| Withdrawing a return | `returned`, or `due` again | `sent`, with that run's account | `sent_again` |

Returning a payment that isn't in that run is 404, and so is withdrawing a return that isn't there.
Ask for runs until none is due. If a reply is lost, `/bank-runs` shows whether the run was made.

A payment's name, dollars and pesos never change, and nor do a run's totals and file. The file is CSV,
with the header `payment_id,name,bank_account,php`. Its text is exactly as seafarers entered it, so
give it to the bank's program and don't open it in a spreadsheet, which could run a name as a formula.
The service can't tell whether the bank got a file, or got it twice.

A recipient's `name` or `bank_account`, or a resend's `bank_account`, gets 400 if it has a character from
U+0000 to U+001F or U+007F to U+009F, or U+2028 or U+2029.

If the bank refuses a whole file, a **refusal** returns and resends every payment that's out in that run.
Its `php` has to be the run's total in `/bank-runs`, even if some payments have come back, and a run
that isn't there is 404. Each payment shows the `reason` on its sending, and that return can be
withdrawn like any other. A payment that had already come back from the run is left as it is, whether
it's `returned`, `due` or `sent` in a later run.

An account that's given with a resend is for that payment alone.
**The service can't tell whose account it is,** so the payment keeps the relative's name even if the
account is someone else's. To mend a mistyped one before the next run, the pay desk withdraws the
return and enters it again.

## During a close

Reads, runs, files, refusals, returns, resends and new tokens go ahead during a close, whatever else is
waiting, and so do writes to accounts and ships. Any other write waits for it to end, and gets 401 if
its token was replaced meanwhile. With no close under way, any number of writes take their turns.

Waiting has these limits. A request that gets 503 for one of them has saved nothing:

- **Eight writes can wait for a close,** on all copies of the server together, counting other closes. More
  get 503 `closing` at once, with a `Retry-After`. One that has waited 30 s gets 503 too, or 5 minutes
  if it's a close, a run or a refusal.
- **Replacing the token of the account that asked for the close waits for it,** for up to 30 s. One such
  request can wait, besides those eight. All of that account's later writes wait behind it, among the eight.
- A repeat of an `Idempotency-Key` waits 10 s for a request that's still running, and then gets 503.
- The close and those who wait for it use ten connections, so `SQL_POOL` has to be at least 13. It's 16
  unless you set it.

## Back pay and restored pay

A closed payslip never changes, so a later payslip puts it right. That one's month is the **paying
month**. It has a **backdated** adjustment, which names the closed month as its `for_month`:

- When a change of service alters a closed month's wages, the first open month gets a `correction`.
- The pay desk can backdate extra pay or a deduction. **Do that for late overtime, and to offset a
  correction,** or else the paying month's allotments gain or lose the money. If the named month isn't
  closed, the reply is 409 `not_closed`. Such an adjustment can be removed until the paying month closes,
  and changing a date never takes it back.

A payslip adds together all that's backdated to one month. A negative total is a debt, and no relative
pays anything back. A positive total first gives back that month's debts on earlier payslips, as far as
they haven't been given back already. That part is **restored pay**, whether wages have covered the debt
yet or not:

- It counts in `net`, but no allotment divides it.
- It first pays off the payslip's debts, which are what's `carried_over` and other months' negative
  totals. What's left of it goes to the seafarer's remainder.
- The payslip lists it in `restored`, as `for_month` and `amount`, oldest month first, before debts or
  deductions take any. A payslip with no restored pay has no such field.

The rest of a positive total is that month's **back pay**:

- It's set aside from `net`, oldest month first, as far as `net` goes. The paying month's allotments
  don't divide it.
- It's divided under the allotments that were in force in the closed month. Each asks what it would ask
  of that month's total, less what it has been paid for that month. The total is what they divided
  at the close, plus all the back pay set aside for the month, this included. A debt doesn't lower
  it, and restored pay doesn't raise it.
- Its lines in `allotments` have `for_month`, and come before the paying month's own, oldest first.
  Each recipient gets one transfer, at the paying month's rate.

Deductions, and any debt that's left, take the paying month's own wages first, then what's left of the
restored pay, and then the newest back pay.

## What to watch out for

The service follows its rules in each of these cases, but someone can still be hurt.

**Before a close**

- A close doesn't warn that a confirmation is missing, and the pay desk can't supply one. So it can go on
  paying someone who has left, or pay nothing on a contract that was entered again and not confirmed.
- Closing an empty month by mistake closes every earlier one for good. No allotment can then be added
  for them, so a family that had none gets nothing of those months' wages.
- A payment can't be held back, even if its month closed at a mistyped rate.

**When pay is put right**

- Relatives who got less while a debt was being taken aren't made up, even if those wages are restored.
- If a mistaken deduction uses up back pay, and is refunded as extra pay with no `for_month`, that money
  goes to the later month's allotments.
- A date that's confirmed late can change which relative bears an advance. It can also change how a fixed
  amount and a percent of equal priority share a month.
- A departed seafarer's debt stays on their payslips as `owed`, and is in no month's totals.

**With the bank**

- The service can't tell whether the bank really refused a file, so refusing the wrong run pays its
  families twice. Two runs can have the same total, so check the id as well as the pesos.
- A run isn't marked as refused. Withdrawing one of a refused run's returns leaves that payment `sent` in
  a file that was never paid, until it's returned or the run is refused again.
- An account that has bounced is used again in later months, until the seafarer ends the allotment and
  names a new recipient. They can't give another account to a payment that's `due`, as a refused one is.

**For whoever runs the server**

- The admin has to be trusted. They can issue anyone's token, and so send a returned payment elsewhere.
- Restoring a backup brings back any token that has been replaced since, so replace those again.
- The database accepts some harmful writes from other programs. Changing a contract's or a promotion's
  dates or wage adds no correction, so days can go unpaid or be paid twice. A deduction with a positive
  amount raises pay, and a run's total can differ from its file. Requests fail with 500 after a rate is
  dated `infinity`, the row in `bank_lock` is deleted, or a huge correction is added, which can't be removed.
- One seafarer's back pay needs all of their earlier payslips for those months in memory. A close fails
  if they hold about 1.8 million lines, as when 20 years under 100 allotments have been corrected on 60
  payslips. The remedy is to raise that route's `memory` in src/months.stet.

## Older builds

This build goes on from any older build's database. Skip this section if yours is new.

- Months that were closed before there were payments get none. A build from before payments won't start
  on this one's database, and one that's still running can't close a month that has transfers.
- A close by an older build that's still running holds up requests as it did in that build.
- A correction that was stored without `for_month` counts as the paying month's money. It gives nothing
  back, and a negative one is never restored, or paid off by restored pay as a debt.
- A payslip that was closed before there was restored pay may have divided some wages a second time.
  Those stay in their month's total, and its corrections count as taken back or given back.
- **A name or an account that was stored with a line break is still paid as it is.** To a bank that reads
  by lines, it can look like another payment. To stop that, the seafarer ends the allotment and names a
  new recipient. Back pay for that allotment's months still goes to the old one.

## What's proved, and what's tested

No proof sees what a SQL statement finds or changes. Each covers the calls that return, so an amount
too large for 64 bits would stop the request instead.

**Proved of one payslip,** for the contracts, adjustments, allotments, earlier payslips and rate that
it's given:

- Its allotments and remainder add up to its net wages to the cent, and so do its transfers and
  remainder. The remainder is never negative. Net wages are earnings plus adjustments, or else zero
  with the difference owed.
- It earns each day of the month from joining through departure once, at the wage of the latest
  promotion that has started, to the nearest cent. The days and wages that it shows add up to that.
- Wages that earlier payslips took back count as restored pay when they're given back, and only once.
  No allotment divides restored pay, and it raises no month's total. It pays off the payslip's debts
  first. Deductions take the paying month's wages, then restored pay, and then back pay.
- Back pay is set aside oldest month first, as far as the net wages go, and none is left for the
  paying month to divide. Each month's money goes only to allotments that were in force in it, and
  each that's in force in the paying month has a line.
- Counting the earlier payslips, a fixed allotment gets no more than its amount for one month, and a
  percent no more than its share of that month's total, to the nearest cent.
- Within one month's money, no allotment gets more than it asks, or anything while a higher priority is
  short. The seafarer keeps none of that money while an allotment is short. Equal priorities shrink in
  proportion, to within a cent.
- A recipient who's paid has one transfer, with the name and bank account that an allotment gave for
  them. It's the sum of their allotments, converted to the nearest centavo.

Those rely on three things that are **checked on every call**, and stop the request if they're false:
no allotment is listed twice, each `for_month` is an earlier month, and earlier payslips are in
order and haven't overpaid an allotment. A stored payslip is also checked to add up whenever it's read.

**Proved across months,** however often dates and wages are confirmed, corrected or removed:

- A closed month's earnings and backdated adjustments add up to just what its days aboard now earn, plus
  the extra pay and less the deductions that name it. So no change of date takes those back.
- A debt is carried to the next month, and is neither lost nor taken twice.
- Relatives together never get more for a month than it was ever worth: its highest wages at any close,
  counting the adjustments that named it by then, plus its own extra pay. A percent never gets more than
  its share of that, to the nearest cent. So a calculation that divided restored pay again, as back pay,
  would fail the proof.

src/career.stet proves these of the server's own calculations, for one seafarer who starts with no
payslips, and without a database. It's only tested that the server finds every earlier payslip that
names a month, and that it goes on correctly from payslips that it didn't make.

**Proved of the requests that write:**

- A change to a contract's dates, or its removal, sends the database its corrections once, for the
  first open month. Saving the new dates is only tested. No other route can write a contract, except to
  add one or a promotion.
- A close goes ahead only if its month is open and has ended, and it finds nobody to pay in an earlier
  open month. It sends a payslip for each payee that it finds, at the rate that it finds, along with
  their debts. Batching drops, repeats and reorders nobody. Telling the date in Manila is only tested.
- With each payslip, a close sends the database one payment for each transfer, with just that transfer's
  name, account, dollars and pesos.
- A return, a withdrawal or a resend never changes the payment's name, dollars or pesos.
- A refusal changes no payment unless its `php` is the total of the run that it finds. Which payments it
  then makes due, that they keep their accounts, and the totals in its reply are only tested.

**Proved of one step in a request.** It's only tested that the route takes that step, with the right
caller and what they sent, and saves its result:

- After a return, a withdrawal or a resend, a `sent` payment is out in its last run alone, and any other
  is out in none, if that held before. Each of its runs still shows the account that it went to.
- A return keeps the payment's account, and a withdrawal puts back its last run's.
- Only a returned payment can be resent, and it keeps its account unless another is given. That it's the
  payment's own seafarer who gave it is checked on every call.
- Only a captain can be the first to give a date, and only the pay desk can change it. That it's the
  ship's own captain is only tested.

**The database checks these at every commit,** whichever program writes:

- A closed month never reopens. Its payslips, totals, adjustments and rates can't be added to, changed
  or deleted, and the row that says how far the books are closed can't be deleted.
- No allotment is added to or taken out of a closed month. Once one has been in force in a closed
  month, only its last month can change. A recipient is never changed or deleted.
- A correction or a carried debt is never changed or deleted. An adjustment can only name an earlier
  month than the one that pays it.
- A new adjustment, allotment or rate has a kind, months and an amount that the server can read.
- Nobody has two payslips for a month, or is on two ships on a day.
- A close's payments add up to its month's totals. None is added later or deleted, and only a payment's
  status and account can change.
- A `sent` payment is out in exactly one run, and any other is out in none. Its account can't be changed
  from its recipient's unless it has come back from a run.
- A run's totals, its payments and the accounts that they went to never change. A return stays once a
  later run has the payment.

A write to an allotment, an adjustment or a rate locks the row in `books`, so a close can't miss it,
and another program needs the right to update that table.

**The rest is only tested.** That includes:

- Finding a month's payees, contracts, allotments, recipients, earlier payslips and rate, and storing and
  reading each row as it was sent.
- A month's totals, and who gets a spare cent.
- That a valid request is accepted, and that an entered `for_month` is closed.
- Which payments a bank run takes, its totals and file, and that no entered name or account adds a line.
- Who may see and do what, the limit on writes, and that a replaced token saves nothing more. One test
  checks that a seafarer's pay changes nothing that others are sent, though it doesn't cover timing or ids.
- What goes ahead during a close, and what happens when writes race or meet a crash.

## Running the checks

`stet prove --thorough` proves the claims, and `stet test --thorough --scripts` runs the tests.

| Where | What it tests |
|-|-|
| src/scenes/ | Each route, on the real server and Postgres, with simulated races and crashes |
| test/model.py | Two years of random payroll and payments, against an independent model |
| test/writes_during_close.py, test/bank_during_close.py | What waits for a close, and what goes ahead |
| test/replacing_tokens.py | Replacing a token that has writes waiting or under way |
| test/bank_runs.py | Four runs at once, and then four refusals, on two copies of the server |
| test/flood.py | The limit on writes |
| test/large.py | A close for 20,000 seafarers, which takes a few seconds, and a full run, which takes one or two |
| test/large_back_pay.py | A close with 1.4 million lines of back pay |

Run `slow/run` by hand to close a month with two million payments. The close takes about two minutes
of the five that a close may have. AGENTS.md says where things are in the code.
