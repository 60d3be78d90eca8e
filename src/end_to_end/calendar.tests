// The table of deposits, and the reasons for their deadlines.
import server/scenarios { CommandResult, run_command, write_file }
import ./setup { arguments, bank_files, monthly, quarterly_files, tables, with_files }

test "deposits are listed by deadline, each with its reason" with scenarios {
  expected = """
    Deposits
    No.  Deadline            Amount  Schedule      Period   Withheld
      1  Thu 2027-01-21  100,000.00  next-day      2027-Q1  2027-01-20
      2  Fri 2027-01-22    1,200.50  twice-weekly  2027-Q1  2027-01-16 to 2027-01-19
         Total           101,200.50

    Reasons
    Deposit 1, due Thu 2027-01-21
      On 2027-01-20, 100,000.00 had accumulated, which is at least 100,000.00 [next_day_threshold, line 10].
      It is due on the first business day after Wed 2027-01-20.
    Deposit 2, due Fri 2027-01-22
      The lookback total for 2027 is 60,000.00, as stated [lookback_total, line 13].
      That is over 50,000.00 [lookback_threshold, line 6].
      It is due 3 business days after Tue 2027-01-19 [twice_weekly_business_days, line 9].

    """
  with_files(quarterly_files("2027-01-16,200.50\n2027-01-19,1000\n2027-01-20,100000"), () => {
    expect run_command(arguments) == CommandResult { stdout: expected }
  })
}

test "with nothing withheld, the report says so" with scenarios {
  with_files(quarterly_files(""), () => {
    expect run_command(arguments)
      == CommandResult { stdout: "Nothing was withheld, so no deposit is due.\n" }
  })
}

test "an earlier accumulation is refused from the first row on, even one of zero" with scenarios {
  (from, amount) = (each("2026-03-04", "2026-03-06", "2062-03-03"), each(120_000, 10))
  message = "deposits: rules.csv, line 14: an earlier_accumulation has to be dated before the "
    + "daily totals, which start on 2026-03-04\n"
  withheld = each("2026-03-06,500 2026-03-04,0", "2026-03-04,0")
  with_files(bank_files(withheld, "", [monthly, "earlier_accumulation,{from},{amount}"]), () => {
    expect run_command(arguments) == CommandResult { exit_code: 1, stderr: message }
  })
}

test "an earlier accumulation is accepted before the first row, or if there is none"
    with scenarios {
  expected = """
    Deposits
    No.  Deadline        Amount  Schedule      Period  Withheld
      1  Wed 2026-03-11  500.00  twice-weekly  2026    2026-03-06
         Total           500.00
    """
  stated = "earlier_accumulation,2026-03-03,120000"
  with_files(bank_files("2026-03-04,0 2026-03-06,500", "", [monthly, stated]), () => {
    expect tables() == expected
    write_file("withheld.csv", "date,amount\n")
    expect tables() == "Nothing was withheld, so no deposit is due.\n"
  })
}
