# Reviews

## 2027-01-07, of 3772315 (after `monthly_minimum`)
I found no deposit, deadline or penalty that breaks the written rules, and no panic. There are two
small bugs, neither of which changes a figure. The gaps after them matter more.

### What I tried
- 36,000 generated sets of files through the built program, against my own day-by-day model, with
  most rules changing and days crowded at month ends. About half had a carry. Deposits, deadlines,
  carry sentences and penalty rows all matched.
- On those: paying on time by month and by day, which always showed as that; the same with every
  kind of `for` and with `--as-of`, which went wrong only as in gaps 3 and 4; and totals cut short,
  where no deposit changed without a warning.
- Odd files: a BOM, CR and CRLF, Latin-1, short, long and repeated rows, stray quotes, control
  characters, a cut file, a link, a folder, the files swapped, the report piped back in, a full disk.
- The largest amounts and counts, the years 0 and 9999, and 50 years of daily deposits with 365,000
  payments, which takes under 2 s.

### Bugs
1. **Two other columns with one name are refused.** Daily totals of `date,amount,note,note` and
   `2026-01-01,100,a,b` should give a calendar, since README.md says "other columns are ignored".
   The program exits with 1: `line 1: two columns have the same name`.
2. **A repeated `--penalties` is accepted.** README.md's example with
   `--as-of 2027-01-07 --penalties --penalties` should exit with 2, as README.md says a repeated
   option does. It prints the report and exits with 0.

### Gaps for the owner to decide
Each follows the written rules, but could hurt a user. All use example/'s rules and holidays, plus
`monthly_minimum,2020-01-01,200.00` and any row shown, with a blank source. Rows of zero make the
totals cover whole months. Dates are in 2026 unless they say otherwise.

1. **What happened before the daily totals can make a deadline too late, with no warning.**
   - Totals from May 1, with 50 on May 12, are due on July 15. With an unrecorded 11.72 in April,
     they're due on June 15. This is NOTES.md's first open question.
   - Totals from January 1, with 500 on January 6, are due on February 17. With a forgotten
     `earlier_accumulation,2025-12-15,120000`, they're due on January 9.
2. **A carried amount doesn't count toward the next-day threshold with twice-weekly tax.** Withhold
   150 on December 15 and 99,900 on 2027-01-06, with `lookback_total,2027-01-02,60000`. They're due
   on February 15 and January 13, though 100,050 is held. If January is monthly, both are due on
   January 7. A change of schedule restarts the count, but the ticket and README.md say with no
   exception that a carried amount counts. NOTES.md's second open question is a rarer case of this.
3. **A payment marked with a quarter can go to the wrong deposit, and a carry widens that.** Add
   `switch_starts,2026-01-01,next month` and `twice_weekly_closes,2026-01-01,fri`. Withhold 100,000
   on February 9, 80 on February 20, 500 on March 31, 500 on April 1 and 700 on May 1. Pay 100,000
   on February 10 and 80 on March 16 for `2026-Q1`, and 1,000 on April 8 and 700 on May 6 for
   `2026-Q2`. All is on time, but as of June 30 the 80 is OVERDUE, with a penalty of 8.00, and 80 is
   left over. README.md's limit speaks of earlier deposits in the spanning one's first month, and
   this one is from the month before.
4. **`--as-of` can show a paid deposit as overdue, and with a carry that lasts for weeks.** Add
   `switch_starts,2026-01-01,after 14 days`. Withhold 100,000 on April 9, 150 on April 20, 5,000 on
   April 30, 5,000 on May 1 and 700 on May 12. Pay 100,000 on April 10 and 10,000 on May 6 for
   `2026-04`, and 700 on May 6 for `2026-05`. As of June 10, 150 of the 700 is OVERDUE, with a penalty
   of 15.00, and the carried 150, unpaid and due on June 15, is "paid on time". The owner settled
   this limit before carrying was built.
5. **A carried amount that's paid under the month it was carried into shows as unpaid.** Add
   `reporting_period,2026-01-01,quarter`. Withhold 150 on March 27 and 900 on April 28, and pay 1,050
   on May 15 for `2026-04`. As of June 30, 150 is OVERDUE, with a penalty of 15.00, and 150 is left
   over. The same happens within a reporting period if nothing joins the carried amount.
6. **Some slips in a file still make valid CSV, and give a wrong calendar with no warning.**
   - If a row leaves off its last, optional cell, a thousands separator fills it. Under
     `date,amount,note`, `2026-01-15,1,850.25` is 1.00. In the rules, `at least 100,000.00` is 100.
   - A `"` as a ditto mark in the notes of two rows in a row hides the second row.
   - A file that's cut inside its last amount is read as the smaller amount.
7. **An unfinished month is shown as carried.** With 50 on April 8 and `--as-of 2026-04-10`, "Due
   next" says June 15, and the reasons say what "had accumulated" on April 30. Another 150 in April
   makes it May 15. There is a warning, below the table.
8. **One missed deposit is charged again on each later one,** as README.md says. Withhold 1,000 on
   the 15th of January, February and March, miss the first, and pay the others on their deadlines
   for `2026`. As of April 16 the penalties are 220.00, where January's alone would be 100.00.

## 2027-01-07, of 3299e1b (a second look at the same code)
I found one more bug, which shows a paid deposit as overdue and charges for it. The review above
still stands, and nothing in it is repeated here.

### What I tried
- 200,000 generated sets of files in which every deposit is paid in full, with up to two paid late,
  under every kind of `for`. In 65 a deposit showed as OVERDUE, always after a late payment. Bug 1
  and gap 1 come from those. Shuffling the rows never changed a status or the total penalty.
- The same payment twice, totals that are stale or lack a year, and a year with few holidays listed.
- Line numbers after blank rows and cells of several lines, odd text as a source, odd forms of
  amounts, rules and `for`, UTF-16, files given as pipes, and odd options. I found nothing new.
- 30 years with two rules changing every day, with a switch that never ends, and with a deposit
  that spans every month end and overtakes others. Each takes under a second.

The cases below use example/'s rules and holidays, `--penalties` with the as-of day shown, and a row
of zero on the first day of the first year. Dates are in 2026 unless they say otherwise.

### Bug
1. **If a deposit that spans two months is paid late, an earlier one that was paid on time can show
   as OVERDUE, while as much is left over.** Every payment here is marked with its month. Add
   `lookback_total,2026-01-02,60000,` and take the ledger from the owner's ticket in 0abb1e5: 5,000
   on January 30, 90,000 on January 31, 20,000 on February 2 and 700 on February 6. Pay 5,000 on
   February 2 for `2026-01`. Pay 108,000 on February 3, 700 on February 11 and 2,000 on February 12,
   all for `2026-02`. Report as of March 31.
   - **The right answer:** the 110,000 deposit is 2,000 LATE, the others are paid on time, and
     nothing is overdue or left over. There's no penalty, since the shortfall is small and was made
     up. NOTES.md says "A spanning deposit isn't kept on time if that leaves its own late payment
     unused", and gives this answer for 2,000 that no later deposit could use. The 700 deposit was
     due and paid before the 2,000 was. Without the 700 and its payment, the program gives it too.
   - **What it did:** it shows the 110,000 as paid on time, and 2,000 of the 5,000 as OVERDUE, with
     a penalty of 200.00. It says "No recorded payment was late", and lists the whole 2,000 as left
     over. So staff are told to pay 2,000 that they don't owe.
   - **It also happens if the whole deposit is a day late.** Pay all 110,000 on February 4, and the
     5,000 and the 700 as before. As of February 5 the 5,000 is paid on time, and the penalty is
     2,200.00. As of March 31 it's OVERDUE, 5,000 is left over, and the penalties are 2,600.00.
     NOTES.md says that a spanning deposit "leaves enough of the first month's payments to pay the
     earlier deposits on time". But its rule 6 and README.md's order ("payments made by its deadline
     before later ones") ask for what the program does, so the owner has to choose between them.

### Gaps for the owner to decide
Each follows the written rules, but could hurt a user. None gets a warning.

1. **One late payment can do the same with no spanning deposit, if kinds of `for` are mixed.**
   Withhold 5,000 on May 27, 100,000 on June 3 and 150 on June 26. Pay 5,000 on June 1 for `2026`,
   and 100,000 on June 5 (a day late) and 150 on June 29 for `2026-06`. As of July 31, May's 5,000,
   paid two weeks early, is OVERDUE with a penalty of 500.00, and 5,000 is left over. README.md
   gives such a limit only for a deposit that spans two months.
2. **A payment that's entered twice can hide a missed deposit.** Withhold 1,000 on January 15 and
   on February 15, with a zero on February 28. Enter `2026-02-17,1000,2026` twice, and never pay
   February's. As of April 30 both are "paid on time", and no penalty is owed.
3. **A deposit that's paid on time and then again is charged as late.** With those totals, pay 1,000
   for `2026` on February 17 and on March 16, and by mistake 1,000 more on April 1 for `2026-01`.
   As of April 30, January is 43 days LATE, with a penalty of 100.00, and the March payment is the
   one left over. This is the exception under "Payments" in README.md.
4. **Stale totals give an all-clear.** With those totals and just the two timely payments,
   `--as-of 2026-12-31` says "Overdue: 0.00" and "Due next: nothing". Nothing says that the totals
   stop ten months earlier, since they stop at the end of a deposit period.
5. **One holiday silences the warning for its whole year.** example/ lists only January 1 for 2027.
   So 1,000 withheld on 2027-01-15 is due on February 15, which is Washington's Birthday, and paying
   on the 16th is LATE and costs 20.00. README.md's own example gives that day as a make-up date.
6. **A doubtful lookback total can leave a year monthly, and its deadlines weeks too late.**
   - A stated total isn't compared with daily totals that cover its period. With 90,000 on
     2025-06-16 (and `lookback_total,2025-01-01,0,`), 2027 is monthly by example/'s stated 47,500.
   - A missing year counts as zero. Without that stated row, totals that have rows in 2024, 2026
     and 2027, but none in 2025, give 2027 a lookback total of 0.00.
