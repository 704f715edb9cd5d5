# Notes

## Open questions for the owner

SPEC.md is silent on each of these. The program does what follows the question.

1. **What if a captain confirms a date after its month was closed?** The closed month stays as it
   was. The difference becomes back pay, or a debt, in the first open month, and is divided under
   *that* month's allotments and rate. We read "money from a month already closed" as what that
   month paid. If it also covers back pay, this has to change.
2. **What is a day's wage?** The monthly wage over the days of that calendar month, not a flat 30.
   The days of joining and departure are both paid.
3. **What makes wages "net"?** The pay desk enters deductions and extra pay. No tax or contribution
   is worked out. What wages can't cover is carried to the next month.
4. **Can an allotment start or end in mid-month?** No. It's dated by its first and last month, and a
   fixed amount asks for its whole sum even in a partial month.
5. **Which rate converts a month?** The latest one dated in that month, never an earlier month's.
6. **Is there a legal minimum to send home,** such as 80% of basic pay? None is enforced.

## Rules that must always hold

1. My allotments and my remainder add up to my net wages, to the cent.
2. When my wages fall short, a higher priority is filled before a lower one gets anything, and
   equal priorities shrink in proportion. Nobody gets more than I asked for them.
3. Once a month is closed, nothing changes who got what from it, and it's never paid again.
4. I'm paid once for each day aboard, at the rank that I held on that day.
5. My family's pesos are their dollars at the month's rate, to the nearest centavo.
6. Only I say where my wages go, only my ship's captain confirms my service, and only the pay desk
   and I see my payslips.

## Other rules that a user would notice

- The admin issues every token, so has to be trusted not to act as someone else. An account has one
  role, so a captain whom the agency also pays needs a second account.
- A captain can confirm a day once it has begun anywhere on earth, and can't change it afterward.
  The pay desk can correct a confirmed day, but can't be the first to confirm one.
- A contract's dates run from signing to joining, promotions and departure. Two promotions can't
  start on one day, and nobody can leave one ship and join another on the same day.
- A wrong wage or rank is mended by removing the contract or promotion and entering it again. Closed
  months are settled as in question 1, so do both before the next close.
- A seafarer is paid until their departure is confirmed.
- A percent is of the whole net wages, to the nearest cent. Percents may add up to more than 100.
- Halves round up. When equal priorities shrink, a spare cent goes to the allotment that lost most by
  rounding, and then to the oldest. What an allotment goes short is not made up later.
- An allotment can start in any month that isn't closed, even one that has ended. Only its last month
  can be changed, and not once that month is closed. A recipient can't be edited or removed.
- A month can close once it has ended in Manila and has a rate. An earlier month with anything to pay
  has to close first, and earlier empty months close along with it. Other writes wait during a close.
- A rate can't be dated after today in Manila. A closed month's rates and adjustments can't change.
- An open month's payslip is an estimate, and needs a rate. It assumes that whoever is aboard stays
  aboard, and leaves out any debt that an earlier open month will carry over.
- A correction or a carried debt can't be removed. The pay desk offsets it with another adjustment.
- An amount is $0.01 to $1,000,000, a rate is at most 10,000 with four places, and years are 2000 to
  2999. A seafarer can have 1,000 recipients, and 100 allotments that haven't ended in a closed month.
