// Carrying a month that ends under `monthly_minimum`.
import server/scenarios { CommandResult, run_command }
import ./setup { Files, arguments, bank_files, minimum, monthly, penalties_on, tables, with_files }

test "a month under the minimum goes in with the next, and exactly the minimum doesn't"
    with scenarios {
  expected = """
    Deposits
    No.  Deadline          Amount  Schedule  Period  Withheld
      1  Mon 2026-06-15    911.72  monthly   2026    2026-04-28 to 2026-05-28
      2  Wed 2026-07-15    200.00  monthly   2026    2026-06-26
      3  Tue 2026-09-15    199.99  monthly   2026    2026-07-10 to 2026-07-28
         Total           1,311.71

    Reasons
    Deposit 1, due Mon 2026-06-15
      The lookback total for 2026 is 42,000.00, as stated [lookback_total, line 13].
      That is not over 50,000.00 [lookback_threshold, line 6].
      On 2026-04-30, 11.72 had accumulated, which is under 200.00 [monthly_minimum, line 14], so the period runs to 2026-05-31.
      It is due on day 15 of the next month [monthly_due_day, line 7].
    Deposit 2, due Wed 2026-07-15
      The lookback total for 2026 is 42,000.00, as stated [lookback_total, line 13].
      That is not over 50,000.00 [lookback_threshold, line 6].
      It is due on day 15 of the next month [monthly_due_day, line 7].
    Deposit 3, due Tue 2026-09-15
      The lookback total for 2026 is 42,000.00, as stated [lookback_total, line 13].
      That is not over 50,000.00 [lookback_threshold, line 6].
      On 2026-07-31, 199.99 had accumulated, which is under 200.00 [monthly_minimum, line 14], so the period runs to 2026-08-31.
      It is due on day 15 of the next month [monthly_due_day, line 7].

    """
  withheld = "2026-01-01,0 2026-04-28,11.72 2026-05-28,900 2026-06-26,200 2026-07-10,100 2026-07-28,99.99 2026-09-30,0"
  with_files(bank_files(withheld, "", [monthly, minimum]), () => {
    expect run_command(arguments) == CommandResult { stdout: expected }
  })
}

test "a period is carried only once, and the month after starts afresh" with scenarios {
  expected = """
    Deposits
    No.  Deadline        Amount  Schedule  Period  Withheld
      1  Mon 2026-06-15  110.00  monthly   2026    2026-04-28 to 2026-05-28
      2  Wed 2026-07-15  300.00  monthly   2026    2026-06-30
         Total           410.00
    """
  withheld = "2026-01-01,0 2026-04-28,50 2026-05-28,60 2026-06-30,300"
  with_files(bank_files(withheld, "", [monthly, minimum]), () => { expect tables() == expected })
}

test "a carried amount counts toward the next-day threshold" with scenarios {
  expected = """
    Deposits
    No.  Deadline            Amount  Schedule      Period  Withheld
      1  Thu 2026-05-21  100,050.00  next-day      2026    2026-04-28 to 2026-05-20
      2  Wed 2026-06-03       40.00  twice-weekly  2026    2026-05-28
         Total           100,090.00

    Reasons
    Deposit 1, due Thu 2026-05-21
      On 2026-04-30, 150.00 had accumulated, which is under 200.00 [monthly_minimum, line 14], so the period runs to 2026-05-31.
      On 2026-05-20, 100,050.00 had accumulated, which is at least 100,000.00 [next_day_threshold, line 10].
      It is due on the first business day after Wed 2026-05-20.
    Deposit 2, due Wed 2026-06-03
      On 2026-05-20, 100,050.00 had accumulated, which is at least 100,000.00 [next_day_threshold, line 10].
      That makes it twice-weekly from 2026-05-21 [switch_starts, line 11] to the end of 2027 [switch_years, line 12].
      It is due 3 business days after Fri 2026-05-29 [twice_weekly_business_days, line 9].

    """
  withheld = "2026-01-01,0 2026-04-28,150 2026-05-20,99900 2026-05-28,40 2026-06-30,0"
  with_files(bank_files(withheld, "", [monthly, minimum]), () => {
    expect run_command(arguments) == CommandResult { stdout: expected }
  })
}

test "the minimum is that of the first month's last day, and the due day that of the second's"
    with scenarios {
  expected = """
    Deposits
    No.  Deadline        Amount  Schedule  Period  Withheld
      1  Fri 2026-05-15   10.00  monthly   2026    2026-04-28
      2  Mon 2026-07-20   50.00  monthly   2026    2026-05-12 to 2026-06-12
      3  Thu 2026-08-20   40.00  monthly   2026    2026-07-31
         Total           100.00

    Reasons
    Deposit 1, due Fri 2026-05-15
      The lookback total for 2026 is 42,000.00, as stated [lookback_total, line 13].
      That is not over 50,000.00 [lookback_threshold, line 6].
      It is due on day 15 of the next month [monthly_due_day, line 7].
    Deposit 2, due Mon 2026-07-20
      The lookback total for 2026 is 42,000.00, as stated [lookback_total, line 13].
      That is not over 50,000.00 [lookback_threshold, line 6].
      On 2026-05-31, 20.00 had accumulated, which is under 200.00 [monthly_minimum, line 14], so the period runs to 2026-06-30.
      It is due on day 20 of the next month [monthly_due_day, line 16].
    Deposit 3, due Thu 2026-08-20
      The lookback total for 2026 is 42,000.00, as stated [lookback_total, line 13].
      That is not over 50,000.00 [lookback_threshold, line 6].
      It is due on day 20 of the next month [monthly_due_day, line 16].

    """
  withheld = "2026-01-01,0 2026-04-28,10 2026-05-12,20 2026-06-12,30 2026-07-31,40"
  more_rules = [
    monthly,
    "monthly_minimum,2026-05-31,200.00",
    "monthly_minimum,2026-07-31,0",
    "monthly_due_day,2026-06-30,20",
  ]
  with_files(bank_files(withheld, "", more_rules), () => {
    expect run_command(arguments) == CommandResult { stdout: expected }
  })
}

test "twice-weekly tax doesn't join a carried amount, which still gets the later deadline"
    with scenarios {
  expected = """
    Deposits
    No.  Deadline            Amount  Schedule      Period  Withheld
      1  Fri 2026-04-10  100,000.00  next-day      2026    2026-04-09
      2  Fri 2026-05-08      500.00  twice-weekly  2026    2026-05-05
      3  Mon 2026-06-15       80.00  monthly       2026    2026-04-20
         Total           100,580.00

    Reasons
    Deposit 1, due Fri 2026-04-10
      On 2026-04-09, 100,000.00 had accumulated, which is at least 100,000.00 [next_day_threshold, line 10].
      It is due on the first business day after Thu 2026-04-09.
    Deposit 2, due Fri 2026-05-08
      On 2026-04-09, 100,000.00 had accumulated, which is at least 100,000.00 [next_day_threshold, line 10].
      That makes it twice-weekly from 2026-05-01 [switch_starts, line 11] to the end of 2027 [switch_years, line 12].
      It is due 3 business days after Tue 2026-05-05 [twice_weekly_business_days, line 9].
    Deposit 3, due Mon 2026-06-15
      The lookback total for 2026 is 42,000.00, as stated [lookback_total, line 13].
      That is not over 50,000.00 [lookback_threshold, line 6].
      On 2026-04-30, 80.00 had accumulated, which is under 200.00 [monthly_minimum, line 14], so the period runs to 2026-05-31.
      It is due on day 15 of the next month [monthly_due_day, line 7].

    """
  withheld = "2026-01-01,0 2026-04-09,100000 2026-04-20,80 2026-05-05,500 2026-06-30,0"
  files = bank_files(withheld, "", [monthly, minimum])
  with_files(Files { ..files, rules: files.rules.replace("next day", "next month") }, () => {
    expect run_command(arguments) == CommandResult { stdout: expected }
  })
}

test "a carried amount isn't counted with twice-weekly tax, or with monthly tax after that"
    with scenarios {
  expected = """
    Deposits
    No.  Deadline            Amount  Schedule      Period  Withheld
      1  Fri 2026-05-08   99,950.00  twice-weekly  2026    2026-05-05
      2  Mon 2026-06-15       80.00  monthly       2026    2026-04-20
      3  Wed 2026-07-15      150.00  monthly       2026    2026-05-20
         Total           100,180.00
    """
  withheld = "2026-01-01,0 2026-04-20,80 2026-05-05,99950 2026-05-20,150 2026-06-30,0"
  more_rules = [
    monthly,
    minimum,
    "lookback_total,2026-05-01,60000",
    "lookback_total,2026-05-15,42000",
  ]
  with_files(bank_files(withheld, "", more_rules), () => { expect tables() == expected })
}

test "payments go by a carried deposit's new deadline" with scenarios {
  expected = """
    Deposits
    No.  Deadline          Amount  Schedule  Period  Withheld                  Status
      1  Mon 2026-06-15  1,050.00  monthly   2026    2026-04-28 to 2026-05-28  900.00 LATE
         Total           1,050.00

    Late payments
    Line  Paid            Payment  Late part  Deposit  Deadline        Days late
       3  Thu 2026-06-18   900.00     900.00        1  Mon 2026-06-15          3
    """
  withheld = "2026-01-01,0 2026-04-28,150 2026-05-28,900 2026-06-30,0"
  paid = "2026-05-29,150,2026-04 2026-06-18,900,2026-05"
  with_files(bank_files(withheld, paid, [monthly, minimum]), () => {
    expect tables("--payments paid.csv") == expected
  })
}

test "a report for a day has a carried period's new deadline, and warns of its new last day"
    with scenarios {
  expected = """
    As of Wed 2026-05-20
    Overdue: 0.00
    Due next: 150.00 on Mon 2026-06-15

    Deposits
    No.  Deadline        Amount  Schedule  Period  Withheld    Status
      1  Mon 2026-03-16  250.00  monthly   2026    2026-02-10  paid on time
      2  Mon 2026-06-15  150.00  monthly   2026    2026-04-28  150.00 to pay
         Total           400.00

    Warning: The daily totals end on 2026-04-28, but the last deposit period runs to 2026-05-31. More withholding could bring its deadline forward.

    No recorded payment was late.

    No penalty is owed.
    """
  withheld = "2026-01-01,0 2026-02-10,250 2026-04-28,150 2026-05-28,900"
  with_files(bank_files(withheld, "2026-03-16,250,2026-02", [monthly, minimum]), () => {
    expect tables(penalties_on("2026-05-20")) == expected
  })
}

test "a carried deposit of its own isn't paid by a payment for the month that it's carried into"
    with scenarios {
  expected = """
    Deposits
    No.  Deadline          Amount  Schedule  Period   Withheld    Status
      1  Fri 2026-05-15    150.00  monthly   2026-Q1  2026-03-27  150.00 unpaid
      2  Fri 2026-05-15    900.00  monthly   2026-Q2  2026-04-28  paid on time
         Total           1,050.00

    No recorded payment was late.

    Payments of more than was owed for their day or period
    Line  Paid             Payment  Left over
       2  Fri 2026-05-15  1,050.00     150.00

    Reasons
    Deposit 1, due Fri 2026-05-15
      The lookback total for 2026 is 42,000.00, as stated [lookback_total, line 13].
      That is not over 50,000.00 [lookback_threshold, line 6].
      On 2026-03-31, 150.00 had accumulated, which is under 200.00 [monthly_minimum, line 15], so the period runs to 2026-04-30.
      It is due on day 15 of the next month [monthly_due_day, line 7].
    Deposit 2, due Fri 2026-05-15
      The lookback total for 2026 is 42,000.00, as stated [lookback_total, line 13].
      That is not over 50,000.00 [lookback_threshold, line 6].
      On 2026-03-31, 150.00 had accumulated, which is under 200.00 [monthly_minimum, line 15], so the period runs to 2026-04-30.
      It is due on day 15 of the next month [monthly_due_day, line 7].

    """
  withheld = "2026-03-01,0.00 2026-03-27,150.00 2026-04-28,900.00 2026-04-30,0.00"
  paid = "2026-05-15,1050.00,2026-04"
  more_rules = [monthly, "reporting_period,2026-01-01,quarter", "monthly_minimum,2026-03-01,200.00"]
  with_files(bank_files(withheld, paid, more_rules), () => {
    expect run_command("{arguments} --payments paid.csv") == CommandResult { stdout: expected }
  })
}
