# Notes

## Open questions
- **When a spanning deposit gives way, does "too late for every deposit" come first for all that it
  takes late, or just for what it takes instead?** Just for that. Say that the 110,000 is paid a day
  late and gives back 5,000, and that February's next 20,000 is paid a day late too. It takes 105,000
  of its own payment and 5,000 of the later one. The other reading would give it all 20,000 of the
  later one, at a higher penalty, however little it gave back.

## Rules that must always hold
1. Every cent withheld belongs to exactly one deposit.
2. No deposit mixes two reporting periods.
3. A threshold takes effect on the day the supplied rule says it does, no sooner and no later.
4. Each deadline names the rule and the amount that caused it.
5. A deadline is a business day after the money was withheld, and a next-day deposit is never due
   later than its deposit period would have been.
6. A payment is called late exactly when it was made after the deadline, and no cent of it is lost
   or counted twice. No deposit is called late while a payment that was in time for it goes to a
   later one, unless the late payment was too late for every deposit that it's for, or a spanning
   deposit took it in giving way (rule 14).
7. A missing rule or lookback total is never guessed.
8. If every payment is marked with a month, and each deposit is paid in full by its deadline,
   nothing shows as late, unpaid or left over. A payment after the as-of day doesn't count as made.
9. There is a warning whenever a deadline rests on unrecorded days of the first deposit period, or
   on a year with no holidays listed. A small shortfall's make-up date counts as a deadline. There
   is one whenever an unrecorded carry could join the first deposit.
10. Every late or overdue cent is in exactly one row of Penalties, and no other cent is.
11. No amount withheld or paid after the as-of day changes the report for that day.
12. Nothing waits more than one extra month, and an amount that reaches `monthly_minimum` in its
    first month never waits.
13. Without `monthly_minimum`, nothing is carried, and no report mentions it.
14. Where payments are marked with months, a deposit that spans two months doesn't take money that
    another needs, if that leaves money over which it could have taken instead, even late. So if
    every payment is marked with a month, and each deposit is paid in full, on time or late, nothing
    shows as unpaid, overdue or left over.

## Other rules
- Years and quarters are those of the calendar.
- A threshold's day is its row's `from`, or for a switch, the day that `switch_starts` gives.
- A switch follows the table, even where that gives more time than the monthly schedule would. With
  `monthly_due_day` 5 and three business days after a Friday close, tax withheld on 2027-03-31 is
  due on April 5 if monthly, but on April 7 after a switch.
- A crossing starts a switch even if the schedule is already twice-weekly, so it can keep the
  following year twice-weekly.
- A change of schedule restarts the count toward the next-day threshold. If a switch starts on
  March 6, then 90,000 withheld on March 5 stays due on April 15, even with 20,000 more on March 8.
- The end of a reporting period doesn't restart it. If a twice-weekly period straddles that end and
  crosses, both sides fall due on the next business day, as two deposits.
- The schedule is that of the day on which the tax was withheld, so a new year or a new lookback
  threshold can change it inside a deposit period. What was withheld before keeps its period and
  deadline. Once tax is withheld under the new schedule, the earlier amount stops growing, but is
  still compared with the next-day threshold until its period ends.
- A lower next-day threshold catches what has already accumulated, on its first day, even if
  nothing is withheld then.
- A deposit period takes the due day or the count of business days that is in force on its last day.
  A switch takes the rules in force on the day of the accumulation.
- A monthly period that ends with less than the `monthly_minimum` in force on its last day is carried,
  once, to the end of the next month. That is then its last day, for its deadline and for rule 5.
- Only what has accumulated since the count last started is compared with the minimum, so what follows
  a next-day deposit may be carried. An amount that crosses on the month's last day isn't.
- A period is carried past the end of a reporting period too. Each side is then its own deposit, with
  the same deadline, and the reasons of both say that the period was carried.
- A month that the daily totals or `--as-of` cut short is carried by what it has so far.
- A month that is too short for `monthly_due_day` uses its last day.
- The reporting period may only change on a day that starts both the old kind and the new.
- Where several causes make a day twice-weekly, the reason names the lookback total, or else the
  switch that started first.
- A row of zero makes no deposit, but shows how far the daily totals reach. Between their first and
  last rows they are taken to be complete.
- A repeated date or a negative amount in the daily totals is refused, so a correction has to be
  made in the day's own row. An `earlier_accumulation` that doesn't cross the threshold is refused.
- A payment goes to the earliest deadline among the deposits that it's for and that still need it.
  So one missed deposit can make the payments after it late, unless one that names it makes it up.
- A payment covers each deposit whose first to last days overlap its `for`. It may be dated before
  the tax was withheld. What's left over isn't carried outside its `for`.
- A deposit that spans two months leaves enough of the first month's payments to pay the earlier
  deposits on time. Payments for their own days count toward that. So does what the month before can
  spare, if one of them starts in it. It leaves them a late payment in place of a timely one only
  as far as it would otherwise take what its second month's deposits need.
- It leaves them that even if they aren't due by the as-of day. Until their own payments are made,
  they can show as paid, and a deposit of the second month as OVERDUE, with any penalty.
- A spanning deposit isn't kept on time if that leaves its own late payment unused. Say that 2,000
  of it is paid late under its second month, and no later deposit could use that. It shows 2,000
  LATE, and the earlier deposit keeps its payment.
- A spanning deposit that gives way gives back the latest of that month's payments. It does so for
  a deposit that isn't due yet too, and for a chain, where the next spanning deposit gives way in turn.
- If either of two spanning deposits could give way, the one that's due later does.
- What a deposit needs of a month's payments is what other marks didn't cover under the usual order.
  If giving way wouldn't leave less unpaid in all, which takes a mix of marks, no deposit does.
- A deposit's late parts are listed in the order that it took them.
- The program never reads today's date, so only `--as-of` makes an amount overdue. "Days late"
  counts calendar days.
- With `--as-of`, a later row of zero is absent too, so it doesn't show how far the daily totals
  reach. A payment made by that day for tax withheld after it is left over.
- A small shortfall's make-up date counts toward the warning about holidays even if it was missed,
  but only with `--penalties`. One after the year 9999 is refused, as such a deadline is.
- If both penalty rules are missing, the message names `penalty_tiers`.
- A later tier may have a lower rate than an earlier one.
