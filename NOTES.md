# Notes

## Rules that must always hold

1. My allotments and my remainder add up to my net wages, to the cent.
2. When my wages fall short, a higher priority is filled before a lower one gets anything, and
   equal priorities shrink in proportion. That holds within each month's money.
3. Nobody gets more than I asked for them. Over all payslips, a fixed allotment never gets more than
   its amount for one month.
4. I'm paid once for each day aboard, at the rank that I held on that day.
5. My family's pesos are their dollars at the paying month's rate, to the nearest centavo.
6. Once a month is closed, nothing changes who got what from it, and it's paid once. Each payment
   keeps its payslip's name, dollars and pesos, and is due, returned or out in exactly one run, even if
   requests race or the server crashes. It goes out again only if the bank has returned it, alone or
   by refusing its whole file.
7. Pay that's backdated to a closed month goes only to allotments that were in force in it, or to me.
8. However often a month is corrected, my relatives never get more for it than it was ever worth,
   counting the adjustments that name it. Wages that were taken back from me and restored are never
   divided a second time.
9. Only I say where my wages go. A closed month's money goes to another account only after the bank
   has returned it, and only on my word.
10. Only my ship's captain confirms my service, and only the pay desk and I see my payslips and payments.
11. Once the admin is told that my token is replaced, nothing more is saved with the old one.
12. A bank run's totals and file never change.
13. A run's refusal is saved whole or not at all, even if the server crashes.
14. No name or account that's entered can add a line to the bank's file.

## Other rules that a user would notice

- An account has one role, so a captain whom the agency also pays needs a second account.
- Replacing a token waits for the writes that are already under way with it, and those are saved.
- A captain can confirm a day once it has begun anywhere on earth.
- A contract's dates run from signing to joining, promotions and departure. Two promotions can't
  start on one day, and nobody can leave one ship and join another on the same day.
- A wrong wage or rank is mended by removing the contract or promotion and entering it again. Each
  step corrects the closed months, so do both before the next close. Otherwise that close takes the
  wages back, and that month's allotments divide less.
- A day's wage is the monthly wage over the days of that calendar month.
- No tax or contribution is worked out, and no minimum has to be sent home.
- A percent is of all that its month divides, and not of what higher priorities leave. Percents may
  add up to more than 100.
- Halves round up. When equal priorities shrink, a spare cent goes to the allotment that lost most by
  rounding, and then to the oldest. What an allotment goes short is made up only from that month's
  back pay.
- Back pay that a deduction or a debt takes isn't set aside later, and a month with nothing set aside
  has no lines.
- An allotment is dated by month, and a fixed amount asks for its whole sum even in a partial month.
- An allotment can start in any month that isn't closed, even one that has ended. Only its last month
  can be changed, and not once that month is closed.
- A month needs a rate to close, and an earlier month with anything to pay has to close first.
- Runs, refusals, returns and resends wait for each other.
- A month is converted at the latest rate dated in it, and never at an earlier month's.
- A rate can't be dated after today in Manila.
- An open month's payslip is an estimate, and needs a rate. It assumes that whoever is aboard stays
  aboard, and leaves out any debt that an earlier open month will carry over, and whatever that month
  will pay or take back for a closed one.
- A correction or a carried debt can't be removed. The pay desk offsets it with another adjustment that
  has the same `month` and `for_month`.
- A transfer that rounds to no pesos still has a payment.
- A payment that's still due, or has been returned, counts as paid for later closes and their back pay.
- A `bank_account` of null is the same as none. The pay desk gets 403 for any other, even an invalid one.
- Withdrawing a return forgets its reason.
- A refusal's `php` is any number of whole centavos, so a run of no pesos can be refused. A missing
  field or a blank reason gets 400 even if there's no such run.
- An amount is $0.01 to $1,000,000, a rate is at most 10,000 with four places, and years are 2000 to
  2999. A seafarer can have 1,000 recipients, and 100 allotments that haven't ended in a closed month.
- A seafarer or a captain can make 5,000 writes at once and then 1,000 an hour, on each copy of the
  server. More get 429.
