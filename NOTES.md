# Notes

## Open questions for the owner

SPEC.md is silent on each of these. The program does what follows the question.

1. **What if a captain confirms a date after its month was closed?** The closed month stays as it
   was. The difference becomes back pay, or a debt, in the first open month, and is divided under
   *that* month's allotments and rate. We read "money from a month already closed" as what that
   month paid. If it also covers back pay, this has to change.
2. **What is a day's wage?** The monthly wage over the days of that calendar month, not a flat 30.
   The days of joining and departure are both paid.
3. **What makes wages "net"?** The pay desk enters deductions and extra pay. No tax or contribution
   is worked out. What wages can't cover is carried to the next month.
4. **Can an allotment start or end in mid-month?** No. It's dated by its first and last month, and a
   fixed amount asks for its whole sum even in a partial month.
5. **Which rate converts a month?** The latest one dated in that month, never an earlier month's.
6. **Is there a legal minimum to send home,** such as 80% of basic pay? None is enforced.

## Rules that must always hold

1. My allotments and my remainder add up to my net wages, to the cent.
2. When my wages fall short, a higher priority is filled before a lower one gets anything, and
   equal priorities shrink in proportion. Nobody gets more than I asked for them.
3. Once a month is closed, nothing changes who got what from it, and it's never paid again.
4. I'm paid once for each day aboard, at the rank that I held on that day.
5. My family's pesos are their dollars at the month's rate, to the nearest centavo.
6. Only I say where my wages go, only my ship's captain confirms my service, and only the pay desk
   and I see my payslips.
