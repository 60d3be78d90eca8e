// The examples in README.md.
import server/scenarios { run_command }
import ./setup { arguments, tables, with_example_files }

test "README.md's first example prints what it shows" with scenarios {
  expected = """
    Deposits
    No.  Deadline            Amount  Schedule      Period  Withheld                  Status
      1  Tue 2026-02-17    4,160.25  monthly       2026    2026-01-15 to 2026-01-30  paid on time
      2  Wed 2026-07-01  103,650.75  next-day      2026    2026-06-15 to 2026-06-30  103,650.75 LATE
      3  Wed 2026-07-08      640.10  twice-weekly  2026    2026-07-02                paid on time
      4  Wed 2027-01-06    8,900.00  twice-weekly  2026    2026-12-31                paid on time
      5  Wed 2027-01-06       75.40  twice-weekly  2027    2027-01-01                75.40 unpaid
         Total           117,426.50

    Warning: The daily totals start on 2026-01-15, but the first deposit period began on 2026-01-01. Earlier withholding could change its deadline.

    Late payments
    Line  Paid               Payment   Late part  Deposit  Deadline        Days late
       3  Mon 2026-07-06  103,650.75  103,650.75        2  Wed 2026-07-01          5

    Reasons
    Deposit 1, due Tue 2026-02-17
      The lookback total for 2026 is 42,000.00, as stated [lookback_total, line 7: 2024 return].
      That is not over 50,000.00 [lookback_threshold, line 6: Tax manual 4.1].
      It is due on day 15 of the next month [monthly_due_day, line 8], but 2026-02-15 isn't a business day.
    Deposit 2, due Wed 2026-07-01
      On 2026-06-30, 103,650.75 had accumulated, which is at least 100,000.00 [next_day_threshold, line 11: Tax manual 4.3].
      It is due on the first business day after Tue 2026-06-30.
    """
  with_example_files(() => {
    result = run_command("{arguments} --payments payments.csv")
    expect result.exit_code == 0 and result.stdout.first_bytes(expected.size) == expected
  })
}

test "README.md's example of penalties prints what it shows" with scenarios {
  expected = """
    Penalties
    Deposit  Deadline        Paid                Amount  Days late   Penalty  Why
          2  Wed 2026-07-01  Mon 2026-07-06  103,650.75          5  2,073.02  2.00% [penalty_tiers, line 15: Tax manual 7.1]
          5  Wed 2027-01-06  not yet              75.40          1      0.00  make up by Mon 2027-02-15 [shortfall_allowed, line 16: Tax manual 7.2]
             Total                                                  2,073.02
    """
  with_example_files(() => {
    printed = tables("--payments payments.csv --as-of 2027-01-07 --penalties")
    expect printed.starts_with("As of Thu 2027-01-07\nOverdue: 75.40\nDue next: nothing\n")
    expect printed.ends_with(expected)
  })
}
