// These tests run the real main on a simulated machine.
import server/scenarios { CommandResult, run_command, start_command, write_file }
import ./samples { rules_with }

const arguments = "withheld.csv --rules rules.csv --holidays holidays.csv"

fn with_files(withheld: Str, more_rules: Str, scene: fn()) {
  scenarios.run(main, autostart: false, () => {
    write_file("withheld.csv", "date,amount\n{withheld}")
    write_file("rules.csv", rules_with("lookback_total,2027-01-01,60000\n{more_rules}"))
    write_file("holidays.csv", "date\n2027-01-18\n")
    scene()
  })
}

test "deposits are listed by deadline, each with its reason" with scenarios {
  expected = """
    Deposits
    No.  Deadline            Amount  Schedule      Period   Withheld
      1  Thu 2027-01-21  100,000.00  next-day      2027-Q1  2027-01-20
      2  Fri 2027-01-22    1,200.50  twice-weekly  2027-Q1  2027-01-16 to 2027-01-19
         Total           101,200.50

    Reasons
    Deposit 1, due Thu 2027-01-21
      On 2027-01-20, 100,000.00 had accumulated, which is at least 100,000.00 [next_day_threshold, line 10].
      It is due on the first business day after Wed 2027-01-20.
    Deposit 2, due Fri 2027-01-22
      The lookback total for 2027 is 60,000.00, as stated [lookback_total, line 13].
      That is over 50,000.00 [lookback_threshold, line 6].
      It is due 3 business days after Tue 2027-01-19 [twice_weekly_business_days, line 9].

    """
  with_files("2027-01-16,200.50\n2027-01-19,1000\n2027-01-20,100000", "", () => {
    expect run_command(arguments) == CommandResult { stdout: expected }
  })
}

test "late, unpaid and left-over amounts are all shown" with scenarios {
  expected = """
    Deposits
    No.  Deadline        Amount  Schedule      Period   Withheld    Status
      1  Fri 2027-01-08  100.00  twice-weekly  2027-Q1  2027-01-05  paid on time
      2  Wed 2027-01-13  200.00  twice-weekly  2027-Q1  2027-01-06  150.00 LATE, 20.00 unpaid
         Total           300.00

    Late payments
    Line  Paid            Payment  Late part  Deposit  Deadline        Days late
       3  Tue 2027-01-19   150.00     150.00        2  Wed 2027-01-13          6

    Payments of more than was owed for their day or period
    Line  Paid            Payment  Left over
       4  Wed 2027-01-20     5.00       5.00

    Reasons
    """
  with_files("2027-01-05,100\n2027-01-06,200\n2027-01-08,0", "", () => {
    write_file("paid.csv", "date,amount,for\n2027-01-08,130,\n2027-01-19,150,\n2027-01-20,5,2026\n")
    result = run_command("{arguments} --payments paid.csv")
    expect result.exit_code == 0 and result.stdout.first_bytes(expected.size) == expected
  })
}

test "with no late payment, it says so" with scenarios {
  with_files("2027-01-05,100", "", () => {
    write_file("paid.csv", "date,amount,for\n2027-01-08,100,2027-Q1\n")
    printed = run_command("{arguments} --payments paid.csv").stdout
    expect printed.contains("\nNo recorded payment was late.\n")
  })
}

test "a warning follows the table" with scenarios {
  with_files("2027-01-06,100", "", () => {
    expect run_command(arguments).stdout.contains("100.00\n\nWarning: The daily totals end on")
  })
}

test "with nothing withheld, it says so" with scenarios {
  with_files("", "", () => {
    expect run_command(arguments)
      == CommandResult { stdout: "Nothing was withheld, so no deposit is due.\n" }
  })
}

test "a mistake in the files prints no calendar, and exits with 1" with scenarios {
  (withheld, more_rules, message) = each(
    (
      "2027-01-05,1\n2027-01-05,2",
      "",
      "withheld.csv, line 3: 2027-01-05 already has a total, on line 2",
    ),
    ("", "speed,2027-01-01,1", `rules.csv, line 14: there is no rule called "speed"`),
    ("1999-01-05,1", "", "rules.csv: no lookback_threshold rule is in force on 1999-01-05"),
    (
      "",
      "earlier_accumulation,2026-01-05,1",
      "rules.csv, line 14: that amount doesn't cross the next-day threshold",
    ),
    ("9999-12-31,1", "lookback_total,9999-01-01,0", "a deadline would fall after the year 9999"),
    (
      "2028-01-05,1",
      "",
      "the lookback period for 2028 starts before the daily totals do. Add the row "
        + "lookback_total,2028-01-01,AMOUNT to rules.csv, or start the daily totals on 2026-07-01, "
        + "with 0 if nothing was withheld",
    ),
  )
  with_files(withheld, more_rules, () => {
    expect run_command(arguments) == CommandResult { exit_code: 1, stderr: "deposits: {message}\n" }
  })
}

test "a wrong command line or a missing file exits with 2" with scenarios {
  with_files("", "", () => {
    expect run_command("withheld.csv --rules rules.csv").exit_code == 2
    expect run_command("x --rules rules.csv --holidays holidays.csv")
      == CommandResult { exit_code: 2, stderr: "deposits: \"x\": no such file or folder\n" }
  })
}

test "output that is lost exits with 3" with scenarios {
  with_files("2027-01-05,1", "", () => {
    process = start_command(arguments)
    process.close_output()
    expect process.wait_for_exit(1m) == 3
  })
}

const example_files = embed "../example/"

test "the example in README.md" with scenarios {
  expected = """
    Deposits
    No.  Deadline            Amount  Schedule      Period  Withheld                  Status
      1  Tue 2026-02-17    4,160.25  monthly       2026    2026-01-15 to 2026-01-30  paid on time
      2  Wed 2026-07-01  103,650.75  next-day      2026    2026-06-15 to 2026-06-30  103,650.75 LATE
      3  Wed 2026-07-08      640.10  twice-weekly  2026    2026-07-02                paid on time
      4  Wed 2027-01-06    8,900.00  twice-weekly  2026    2026-12-31                paid on time
      5  Wed 2027-01-06       75.40  twice-weekly  2027    2027-01-01                75.40 unpaid
         Total           117,426.50
    """
  scenarios.run(main, autostart: false, () => {
    for (name, contents) in example_files { write_file("./{name}", contents) }
    result = run_command("{arguments} --payments payments.csv")
    expect result.exit_code == 0 and result.stdout.first_bytes(expected.size) == expected
  })
}
