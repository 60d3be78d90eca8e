# Notes

## Open questions
There are none.

## Rules that must always hold
1. Every cent withheld belongs to exactly one deposit.
2. No deposit mixes two reporting periods.
3. A threshold takes effect on the day the supplied rule says it does, no sooner and no later. That
   is its row's `from`, or for a switch, the day that `switch_starts` gives.
4. Each deadline names the rule and the amount that caused it.
5. A deadline is a business day after the money was withheld, and a next-day deposit is never due
   later than its deposit period would have been. A carried period counts to its new last day.
6. A payment is called late exactly when it was made after the deadline, and no cent of it is lost
   or counted twice. No deposit is called late while a payment that was in time for it goes to a
   later one, unless the late payment was too late for every deposit that it's for, or a spanning
   deposit took it in giving way (rule 8).
7. A missing rule or lookback total is never guessed.
8. Where payments are marked with months, a deposit that spans two months doesn't take money that
   another needs, if that leaves money over which it could have taken instead, even late. If every
   payment is so marked, and each deposit is paid in full, nothing shows as unpaid, overdue or left
   over. If each is also paid by its deadline, nothing shows as late. A payment after the as-of day
   doesn't count as made.
9. There is a warning whenever a deadline rests on unrecorded days of the first deposit period, or
   on a year with no holidays listed. A small shortfall's make-up date counts as a deadline. There
   is one whenever an unrecorded carry could join the first deposit.
10. Every late or overdue cent is in exactly one row of Penalties, and no other cent is.
11. No amount withheld or paid after the as-of day changes the report for that day.
12. Nothing waits more than one extra month, and an amount that reaches `monthly_minimum` in its
    first month never waits.

## Other rules
These are the ones that neither SPEC.md nor README.md gives.

**The files**
- Years and quarters are those of the calendar.
- The reporting period may only change on a day that starts both the old kind and the new.
- A row of zero makes no deposit, but shows how far the daily totals reach. Between their first and
  last rows they are taken to be complete.
- A repeated date or a negative amount in the daily totals is refused, so a correction has to be
  made in the day's own row.
- An `earlier_accumulation` that doesn't cross the threshold is refused.

**Deposits and deadlines**
- A deposit period that straddles the end of a reporting period makes two deposits with one
  deadline, even if it crosses the next-day threshold. If it was carried, the reasons of both say so.
- A new year or a new lookback threshold can change the schedule inside a deposit period. What was
  withheld before keeps its period and deadline. Once tax is withheld under the new schedule, the
  earlier amount stops growing, but is still compared with the next-day threshold until its period ends.
- A crossing starts a switch even if the schedule is already twice-weekly, so it can keep the
  following year twice-weekly.
- A deposit period takes the due day or the count of business days that is in force on its last day.
  A switch takes the rules in force on the day of the accumulation.
- A month that is too short for `monthly_due_day` uses its last day.
- A month that the daily totals or `--as-of` cut short is carried by what it has so far.
- Where several causes make a day twice-weekly, the reason names the lookback total, or else the
  switch that started first.
- A deadline or a make-up date after the year 9999 is refused.

**Payments**
- A payment covers each deposit whose first to last days overlap its `for`. It may be dated before
  the tax was withheld. What's left over isn't carried outside its `for`.
- What a spanning deposit leaves for the earlier deposits is enough to pay them on time. Payments for
  their own days count toward that. So does what the month before can spare, if one of them starts in
  it. It leaves them a late payment in place of a timely one only as far as it would otherwise take
  what its second month's deposits need.
- A spanning deposit isn't kept on time if that leaves its own late payment unused. Say that 2,000
  of it is paid late under its second month, and no later deposit could use that. It shows 2,000
  LATE, and the earlier deposit keeps its payment.
- A spanning deposit that gives way gives back the latest of that month's payments. It does so for
  a deposit that isn't due yet too, and for a chain, where the next spanning deposit gives way in turn.
- In giving way, a payment that's too late for every deposit comes first only for what the deposit
  takes instead. Say that a deposit of 110,000 is paid a day late and gives back 5,000, and that the
  next deposit's 20,000 is paid a day late too. It takes 105,000 of its own payment and 5,000 of that.
- If either of two spanning deposits could give way, the one that's due later does.
- What a deposit needs of a month's payments is what other marks didn't cover under the usual order.
  If giving way wouldn't leave less unpaid in all, which takes a mix of marks, no deposit does.
- A deposit's late parts are listed in the order that it took them.

**The as-of day and penalties**
- The program never reads today's date, so only `--as-of` makes an amount overdue. "Days late"
  counts calendar days.
- A payment made by the as-of day for tax withheld after it is left over.
- A small shortfall's make-up date counts toward the warning about holidays even if it was missed.
- If both penalty rules are missing, the message names `penalty_tiers`.
- A later tier may have a lower rate than an earlier one.
