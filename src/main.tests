// These tests run the real main on a simulated machine.
import server/scenarios { CommandResult, run_command, start_command, write_file }
import ./samples { rules_with }

const arguments = "withheld.csv --rules rules.csv --holidays holidays.csv"

fn with_files(withheld: Str, more_rules: Str, scene: fn()) {
  scenarios.run(main, autostart: false, () => {
    write_file("withheld.csv", "date,amount\n{withheld}")
    write_file("rules.csv", rules_with("lookback_total,2027-01-01,60000\n{more_rules}"))
    write_file("holidays.csv", "date\n2027-01-18\n")
    scene()
  })
}

test "deposits are listed by deadline, each with its reason" with scenarios {
  expected = """
    Deposits
    No.  Deadline            Amount  Schedule      Period   Withheld
      1  Thu 2027-01-21  100,000.00  next-day      2027-Q1  2027-01-20
      2  Fri 2027-01-22    1,200.50  twice-weekly  2027-Q1  2027-01-16 to 2027-01-19
         Total           101,200.50

    Reasons
    Deposit 1, due Thu 2027-01-21
      On 2027-01-20, 100,000.00 had accumulated, which is at least 100,000.00 [next_day_threshold, line 10].
      It is due on the first business day after Wed 2027-01-20.
    Deposit 2, due Fri 2027-01-22
      The lookback total for 2027 is 60,000.00, as stated [lookback_total, line 13].
      That is over 50,000.00 [lookback_threshold, line 6].
      It is due 3 business days after Tue 2027-01-19 [twice_weekly_business_days, line 9].

    """
  with_files("2027-01-16,200.50\n2027-01-19,1000\n2027-01-20,100000", "", () => {
    expect run_command(arguments) == CommandResult { stdout: expected }
  })
}

test "with nothing withheld, it says so" with scenarios {
  with_files("", "", () => {
    expect run_command(arguments)
      == CommandResult { stdout: "Nothing was withheld, so no deposit is due.\n" }
  })
}

test "a mistake in the files prints no calendar, and exits with 1" with scenarios {
  (withheld, more_rules, message) = each(
    (
      "2027-01-05,1\n2027-01-05,2",
      "",
      "withheld.csv, line 3: 2027-01-05 already has a total, on line 2",
    ),
    ("", "speed,2027-01-01,1", `rules.csv, line 14: there is no rule called "speed"`),
    ("1999-01-05,1", "", "rules.csv: no lookback_threshold rule is in force on 1999-01-05"),
    (
      "",
      "earlier_accumulation,2026-01-05,1",
      "rules.csv, line 14: that amount doesn't cross the next-day threshold",
    ),
    ("9999-12-31,1", "lookback_total,9999-01-01,0", "a deadline would fall after the year 9999"),
    (
      "2028-01-05,1",
      "",
      "the lookback period for 2028 starts before the daily totals do. Add the row "
        + "lookback_total,2028-01-01,AMOUNT to rules.csv, or start the daily totals on 2026-07-01, "
        + "with 0 if nothing was withheld",
    ),
  )
  with_files(withheld, more_rules, () => {
    expect run_command(arguments) == CommandResult { exit_code: 1, stderr: "deposits: {message}\n" }
  })
}

test "a wrong command line or a missing file exits with 2" with scenarios {
  with_files("", "", () => {
    expect run_command("withheld.csv --rules rules.csv").exit_code == 2
    expect run_command("x --rules rules.csv --holidays holidays.csv")
      == CommandResult { exit_code: 2, stderr: "deposits: \"x\": no such file or folder\n" }
  })
}

test "output that is lost exits with 3" with scenarios {
  with_files("2027-01-05,1", "", () => {
    process = start_command(arguments)
    process.close_output()
    expect process.wait_for_exit(1m) == 3
  })
}
