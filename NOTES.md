# Notes

## Open questions
SPEC.md leaves these open. Where one answer gives earlier deadlines, the program takes that one.

- **Does an accumulation carry over the end of a reporting period?** Here it does, if a twice-weekly
  period straddles that end. Both sides count toward the next-day threshold, and both then fall due
  on the next business day, as two deposits.
- **Does a large accumulation start a switch if the schedule is already twice-weekly?** Here it
  does, so it can keep the following year twice-weekly.
- **What does "the day the supplied rule says" mean?** Here it means two things. Each row of the
  rules table has a first day, and `switch_starts` says when a large accumulation changes the
  schedule.
- **Which deposit does a payment pay?** Here, the one with the earliest deadline among those that
  the payment is for. A tax authority may apply it in another order.
- **Are years and quarters those of the calendar?** Here they are.

## Rules that must always hold
1. Every cent withheld belongs to exactly one deposit.
2. No deposit mixes two reporting periods.
3. A threshold takes effect on the day the supplied rule says it does, no sooner and no later.
4. Each deadline names the rule and the amount that caused it.
5. A deadline is a business day after the money was withheld, and a large accumulation never makes
   it later.
6. A payment is called late exactly when it was made after the deadline, and no cent of it is lost
   or counted twice.
7. A missing rule or lookback total is never guessed.
