# Reviews

## 2027-01-08, at 0fc4fac

One minor bug, which is a delay. I found no wrong amount, lost data, panic, or way into another's data.

### What I tried

All on the built server and Postgres, with large crews loaded by SQL:

- Odd names, amounts, dates and page requests, duplicate JSON keys, strangers, wrong roles and repeats.
- Five clerks racing 13,000 runs, refusals, returns, withdrawals, resends and corrections through 24
  closes, on two servers, one of which was killed 24 times. Wages, payments and files all added up.
- 20,000 seafarers with three relatives each. A close took 2 s, or 9 s with a year's back pay for all,
  and a run or a refusal under 1 s. Also 100 relatives each with the longest names and the largest wage
  and rate, and 321 months of one career corrected three times.
- Changing closed months, payments and runs by SQL, which the database refused.

### Bug (minor): a run or a resend can wait for another account's close

**Input:** January is closed and sent, and one payment has come back. Clerk A closes February for 20,000
seafarers. Meanwhile clerk B sends `PUT /rates/2024-03-01` and then, with that unanswered,
`POST /bank-runs`. Or the payment's seafarer sends `POST /recipients`, and then its resend.

**Right answer:** the run and the resend go ahead. NOTES.md says that they wait "for a close only if
the same account asked for it".

**What happened:** each waited until the close ended or the first write timed out, and then succeeded.
That was just over 1 s with three relatives each, and 30 s with 100 each. They waited just as long,
with no earlier write of their own, when 40 other seafarers each had one waiting. So did a run's file.

### For the owner to decide

These follow the written rules, but could hurt someone. I saw each. Ana earns $1,500 a month from
September 1, at 56 pesos to the dollar. Luz has 80% for September, and Ben 80% from October on.

1. **A payment that's known to be wrong can't be held back.** September closed at a mistyped rate of
   5,600, so Luz was due 6,720,000 pesos. The run that paid Ben for October had to include that.
2. **Refusing the wrong run pays a family twice, and `php` may not catch it.** With steady pay and an
   unchanged rate, September's and October's runs both came to 67,200 pesos. October's refusal with
   September's id was accepted, and the next run sent Luz's money again.
3. **Withdrawing a return from a refused run strands the payment.** Luz's then read as `sent`, with no
   reason, in a file that was never paid. Nothing was due, and `/bank-runs` showed no refusal.
4. **A mistaken deduction moves a closed month's money to a new instruction.** Ana's joining was confirmed
   after September closed. $3,000 was deducted in October, and refunded as extra pay in November. Luz
   never got anything, and Ben got $3,600, which includes her $1,200. The spec's "never redirects"
   is kept for a wrong date that's put right, but not for a wrong deduction.
5. **A late confirmation changes which relative bears an advance.** With $1,000 deducted in September,
   Luz got $400 and Ben $1,200. With the joining confirmed after the close, Luz got $1,200 and Ben $400.
6. **Relatives aren't made up after a wrong date.** The joining was moved to September 21, and back after
   October closed. Ben got $400 for October in place of $1,200, and the $800 went to Ana.
7. **A stolen token may not be replaceable during a close, but can still resend.** The admin's request
   waited for the close, and in a 38 s close it got 503. After it was sent, the old token gave a returned
   payment another account, which the next run paid.
8. **The admin can take a returned payment,** by issuing Ana a token and resending with it. The file
   then had Luz's name beside the admin's account.
9. **An account that has bounced is used again.** After Ana resent Ben's October payment to `BPI 999`, one
   file had that, and November's to the old `BPI 222`. Ana can't mend one that's `due` or refused (409).
10. **Another program's writes can do harm.** Moving the joining by SQL after September closed added no
    correction. A rate dated `infinity` was accepted, and `GET /rates` then gave 500, though a close worked.

On NOTES.md's open question, refusing run 1 again after run 2 had its payment was 409 `nothing_sent`.
I'd keep that, since the ticket's wording would pay Luz twice.

## 2027-01-08, second review, at 04ca6ee

I looked where the review above didn't, and found no new bug. The code hasn't changed, so its bug stands.

### What I tried

All on the built server and Postgres, with large crews loaded by SQL:

- 18 months of pay while the database's connections were cut 238 times, 156 of them just after a commit.
  Retried with their keys, the requests gave the same payments and totals as with no faults.
- One database taken through three older builds and this one, with 24 months of corrections. Closed
  payslips read the same, and wages added up. The last older build could then neither close nor start.
- A dump and a restore, after which back pay came out the same.
- A captain replaced again and again during 1,200 confirmations. Each was saved with its correction, or
  not at all.
- One key sent 20 times at once or by two callers, hanging up during a close, and 40 half-sent resends.
- Five years of 5,000 seafarers, with 900,000 payments. A run went from 1.3 s to 2.1 s, and a close from
  0.7 s to 1.2 s. Everyone's first year was then taken back and restored, and the totals added up.
- Growing from 2 seafarers to 20,000 on stale statistics for payments, 642 contracts for one seafarer,
  300 adjustments each for 2,000, and paging through heavy back pay at four page sizes.

### For the owner to decide

These too follow the written rules, and I saw each. Ana, Luz and Ben are as above, unless it says otherwise.

11. **A seafarer can put what looks like a payment in the bank's file.** A recipient's name of
    `Luz\r\n99,Ana,BDO 666,9000000.00\r\nLuz` was accepted, and its middle was a line of its own in the
    file. It's rightly quoted, so it's harmless unless the bank's program reads by lines. Ask the bank.
12. **Closing an empty month by mistake closes every earlier one for good.** With no joining confirmed
    yet, closing December got 201 and no payslips. Ana's September joining was then confirmed, but her
    first instruction couldn't start before January (409). Her family could get none of those $6,000.
13. **Offsetting a correction, as NOTES.md advises, moves money between relatives.** A joining on
    September 21 was moved to September 1, and the $1,000 correction was offset by a $1,000 deduction.
    October's net was right, but Luz got $800 more, and Ben $400 in place of $1,200.
14. **Overtime that's entered late follows the new instruction.** Extra pay can't name a closed month. So
    of September's $500, entered in October, Ben got $400 and Luz nothing.
15. **A late date changes how equal priorities share a month.** For September, Luz had a fixed $1,000 and
    Ben 100%. Confirmed in time, they got $600 and $900. With the joining first given as September 16, and
    corrected after the close, they got $673.47 and $826.53 of the same $1,500.
16. **A close gives no warning that a confirmation is missing, and the pay desk can't supply one (403).**
    With her departure unconfirmed, Ana's joining on a new contract got 409, and the old one paid all of
    October. And when a contract was removed and entered again to mend its wage, but not confirmed again,
    three months closed with nothing for Ben.
17. **A departed seafarer's debt is in no total.** A departure on September 10 was confirmed after the
    close. December's payslip still had $1,000 `owed`, and no month's totals showed it.
18. **Restoring a backup brings back a token that was replaced since.** The old one got 401 before the
    restore, and after it added a 100% allotment. README.md says nothing on restoring.
19. **The database accepts more harmful writes by another program than those in 10.**
    - A `deduction` of 300, with the sign that the API takes, raised Ana's net to $1,800.
    - A `correction` of 9,999,999,999,999,999 made the close fail with 500, and couldn't be deleted.
    - A run with a total of 1 peso had a file of 67,200.
    - Once the row in `bank_lock` was deleted, a run got 500.
