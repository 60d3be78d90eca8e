// The table of deposits, and the reasons for their deadlines.
import server/scenarios { CommandResult, run_command, write_file }
import ./setup { arguments, bank_files, monthly, quarterly_files, tables, with_files }

test "deposits are listed by deadline, each with its reason" with scenarios {
  expected = """
    Deposits
    No.  Deadline            Amount  Schedule      Period   Withheld
      1  Thu 2027-01-21  100,000.00  next-day      2027-Q1  2027-01-20
      2  Fri 2027-01-22    1,200.50  twice-weekly  2027-Q1  2027-01-16 to 2027-01-19
         Total           101,200.50

    Reasons
    Deposit 1, due Thu 2027-01-21
      On 2027-01-20, 100,000.00 had accumulated, which is at least 100,000.00 [next_day_threshold, line 10].
      It is due on the first business day after Wed 2027-01-20.
    Deposit 2, due Fri 2027-01-22
      The lookback total for 2027 is 60,000.00, as stated [lookback_total, line 13].
      That is over 50,000.00 [lookback_threshold, line 6].
      It is due 3 business days after Tue 2027-01-19 [twice_weekly_business_days, line 9].

    """
  with_files(quarterly_files("2027-01-16,200.50\n2027-01-19,1000\n2027-01-20,100000"), () => {
    expect run_command(arguments) == CommandResult { stdout: expected }
  })
}

test "with nothing withheld, the report says so" with scenarios {
  with_files(quarterly_files(""), () => {
    expect run_command(arguments)
      == CommandResult { stdout: "Nothing was withheld, so no deposit is due.\n" }
  })
}

test "a lookback total is added up from the daily totals, and a quarter's end splits a period"
    with scenarios {
  expected = """
    Deposits
    No.  Deadline           Amount  Schedule      Period   Withheld
      1  Thu 2026-01-15  50,000.01  monthly       2025     2025-12-31
      2  Wed 2026-10-07     400.00  twice-weekly  2026-Q3  2026-09-30
      3  Wed 2026-10-07     250.00  twice-weekly  2026-Q4  2026-10-01
         Total           50,650.01

    Reasons
    Deposit 1, due Thu 2026-01-15
      The lookback total for 2025 is 0.00, as stated [lookback_total, line 14].
      That is not over 50,000.00 [lookback_threshold, line 6].
      It is due on day 15 of the next month [monthly_due_day, line 7].
    Deposit 2, due Wed 2026-10-07
      The lookback total for 2026 is 50,000.01, withheld from 2025-01-01 to 2025-12-31.
      That is over 50,000.00 [lookback_threshold, line 6].
      It is due 3 business days after Fri 2026-10-02 [twice_weekly_business_days, line 9].
    Deposit 3, due Wed 2026-10-07
      The lookback total for 2026 is 50,000.01, withheld from 2025-01-01 to 2025-12-31.
      That is over 50,000.00 [lookback_threshold, line 6].
      It is due 3 business days after Fri 2026-10-02 [twice_weekly_business_days, line 9].

    """
  withheld =
    "2025-01-01,0.00 2025-12-31,50000.01 2026-09-30,400.00 2026-10-01,250.00 2026-10-02,0.00"
  more_rules = [
    "reporting_period,2026-01-01,quarter", "lookback_total,2025-01-01,0",
    "lookback_gap_months,2026-01-01,0",
  ]
  with_files(bank_files(withheld, "", more_rules), () => {
    expect run_command(arguments) == CommandResult { stdout: expected }
  })
}

test "a lower next-day threshold catches what has accumulated, and starts a switch" with scenarios {
  expected = """
    Deposits
    No.  Deadline           Amount  Schedule      Period  Withheld
      1  Wed 2026-03-11  80,000.00  next-day      2026    2026-03-02
      2  Wed 2026-03-18     300.00  twice-weekly  2026    2026-03-11
         Total           80,300.00

    Reasons
    Deposit 1, due Wed 2026-03-11
      On 2026-03-10, 80,000.00 had accumulated, which is at least 75,000.00 [next_day_threshold, line 14].
      It is due on the first business day after Tue 2026-03-10.
    Deposit 2, due Wed 2026-03-18
      On 2026-03-10, 80,000.00 had accumulated, which is at least 75,000.00 [next_day_threshold, line 14].
      That makes it twice-weekly from 2026-03-11 [switch_starts, line 11] to the end of 2027 [switch_years, line 12].
      It is due 3 business days after Fri 2026-03-13 [twice_weekly_business_days, line 9].

    """
  withheld = "2026-03-01,0.00 2026-03-02,80000.00 2026-03-11,300.00 2026-03-13,0.00"
  more_rules = [monthly, "next_day_threshold,2026-03-10,at least 75000"]
  with_files(bank_files(withheld, "", more_rules), () => {
    expect run_command(arguments) == CommandResult { stdout: expected }
  })
}

test "a lookback total that isn't known is asked for" with scenarios {
  message = "deposits: the lookback period for 2026 starts before the daily totals do. Add the row "
    + "lookback_total,2026-01-01,AMOUNT to rules.csv, or start the daily totals on 2024-07-01, "
    + "with 0 if nothing was withheld\n"
  with_files(bank_files("2026-01-01,0.00 2026-01-15,500.00", "", []), () => {
    expect run_command(arguments) == CommandResult { exit_code: 1, stderr: message }
  })
}

test "an earlier accumulation is refused from the first row on, even one of zero" with scenarios {
  (from, amount) = (each("2026-03-04", "2026-03-06", "2062-03-03"), each(120_000, 10))
  message = "deposits: rules.csv, line 14: an earlier_accumulation has to be dated before the "
    + "daily totals, which start on 2026-03-04\n"
  withheld = each("2026-03-06,500 2026-03-04,0", "2026-03-04,0")
  with_files(bank_files(withheld, "", [monthly, "earlier_accumulation,{from},{amount}"]), () => {
    expect run_command(arguments) == CommandResult { exit_code: 1, stderr: message }
  })
}

test "an earlier accumulation is accepted before the first row, or if there is none"
    with scenarios {
  expected = """
    Deposits
    No.  Deadline        Amount  Schedule      Period  Withheld
      1  Wed 2026-03-11  500.00  twice-weekly  2026    2026-03-06
         Total           500.00
    """
  stated = "earlier_accumulation,2026-03-03,120000"
  with_files(bank_files("2026-03-04,0 2026-03-06,500", "", [monthly, stated]), () => {
    expect tables() == expected
    write_file("withheld.csv", "date,amount\n")
    expect tables() == "Nothing was withheld, so no deposit is due.\n"
  })
}
