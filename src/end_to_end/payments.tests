// Applying payments: the usual order, leaving money for earlier deposits, and giving way.
import server/scenarios { CommandResult, run_command }
import ../samples { date, day_from }
import ./printed { read_calendar }
import ./setup {
  arguments, bank_files, monthly, no_allowance, penalties_on, quarterly_files, tables, twice_weekly,
  twice_weekly_in_2026, usual_allowance, usual_tiers, with_files, write_payments,
}

test "late, unpaid and left-over amounts are all shown" with scenarios {
  expected = """
    Deposits
    No.  Deadline        Amount  Schedule      Period   Withheld    Status
      1  Fri 2027-01-08  100.00  twice-weekly  2027-Q1  2027-01-05  paid on time
      2  Wed 2027-01-13  200.00  twice-weekly  2027-Q1  2027-01-06  150.00 LATE, 20.00 unpaid
         Total           300.00

    Late payments
    Line  Paid            Payment  Late part  Deposit  Deadline        Days late
       3  Tue 2027-01-19   150.00     150.00        2  Wed 2027-01-13          6

    Payments of more than was owed for their day or period
    Line  Paid            Payment  Left over
       4  Wed 2027-01-20     5.00       5.00

    Reasons
    """
  paid = "2027-01-08,130, 2027-01-19,150, 2027-01-20,5,2026"
  files = quarterly_files("2027-01-02,0\n2027-01-05,100\n2027-01-06,200\n2027-01-08,0", paid)
  with_files(files, () => {
    result = run_command("{arguments} --payments paid.csv")
    expect result.exit_code == 0 and result.stdout.first_bytes(expected.size) == expected
  })
}

test "with no late payment, the report says so" with scenarios {
  paid = "2027-01-08,100,2027-Q1"
  with_files(quarterly_files("2027-01-05,100", paid), () => {
    printed = run_command("{arguments} --payments paid.csv").stdout
    expect printed.contains("\nNo recorded payment was late.\n")
  })
}

test "payments for a day, a quarter and any time each go to their own deposit" with scenarios {
  expected = """
    Deposits
    No.  Deadline        Amount  Schedule  Period  Withheld    Status
      1  Mon 2026-03-16  100.00  monthly   2026    2026-02-10  100.00 LATE
      2  Wed 2026-04-15  200.00  monthly   2026    2026-03-10  paid on time
      3  Fri 2026-05-15  300.00  monthly   2026    2026-04-10  paid on time
         Total           600.00

    Late payments
    Line  Paid            Payment  Late part  Deposit  Deadline        Days late
       4  Mon 2026-06-01   100.00     100.00        1  Mon 2026-03-16         77

    Payments of more than was owed for their day or period
    Line  Paid            Payment  Left over
       3  Fri 2026-05-15   325.00      25.00

    Reasons
    Deposit 1, due Mon 2026-03-16
      The lookback total for 2026 is 42,000.00, as stated [lookback_total, line 13].
      That is not over 50,000.00 [lookback_threshold, line 6].
      It is due on day 15 of the next month [monthly_due_day, line 7], but 2026-03-15 isn't a business day.
    Deposit 2, due Wed 2026-04-15
      The lookback total for 2026 is 42,000.00, as stated [lookback_total, line 13].
      That is not over 50,000.00 [lookback_threshold, line 6].
      It is due on day 15 of the next month [monthly_due_day, line 7].
    Deposit 3, due Fri 2026-05-15
      The lookback total for 2026 is 42,000.00, as stated [lookback_total, line 13].
      That is not over 50,000.00 [lookback_threshold, line 6].
      It is due on day 15 of the next month [monthly_due_day, line 7].

    """
  withheld = "2026-02-01,0.00 2026-02-10,100.00 2026-03-10,200.00 2026-04-10,300.00 2026-04-30,0.00"
  paid = "2026-04-15,200.00,2026-Q1 2026-05-15,325.00, 2026-06-01,100.00,2026-02-10"
  with_files(bank_files(withheld, paid, [monthly]), () => {
    expect run_command("{arguments} --payments paid.csv") == CommandResult { stdout: expected }
  })
}

const month_end = "2026-01-28,0 2026-01-30,5000 2026-01-31,90000 2026-02-02,20000"

test "a deposit that spans two months may be paid whole under the second" with scenarios {
  expected = """
    Deposits
    No.  Deadline            Amount  Schedule      Period  Withheld                  Status
      1  Tue 2026-02-03  110,000.00  next-day      2026    2026-01-31 to 2026-02-02  paid on time
      2  Wed 2026-02-04    5,000.00  twice-weekly  2026    2026-01-30                paid on time
      3  Wed 2026-02-11      700.00  twice-weekly  2026    2026-02-06                paid on time
         Total           115,700.00

    No recorded payment was late.
    """
  paid = "2026-02-02,5000,2026-01 2026-02-03,110000,2026-02 2026-02-11,700,2026-02"
  with_files(bank_files("{month_end} 2026-02-06,700", paid, [twice_weekly_in_2026]), () => {
    expect tables("--payments paid.csv") == expected
  })
}

test "a deposit that spans two months may be paid in part under each" with scenarios {
  expected = """
    Deposits
    No.  Deadline            Amount  Schedule      Period  Withheld                  Status
      1  Tue 2026-02-03  110,000.00  next-day      2026    2026-01-31 to 2026-02-02  paid on time
      2  Wed 2026-02-04    5,000.00  twice-weekly  2026    2026-01-30                paid on time
      3  Fri 2026-02-06      700.00  twice-weekly  2026    2026-02-03                paid on time
         Total           115,700.00

    No recorded payment was late.
    """
  paid = "2026-01-30,5000,2026-01 2026-02-02,90000,2026-01 2026-02-02,20000,2026-02 "
    + "2026-02-03,700,2026-02"
  with_files(bank_files("{month_end} 2026-02-03,700", paid, [twice_weekly_in_2026]), () => {
    expect tables("--payments paid.csv") == expected
  })
}

test "a spanning deposit comes before the one it overtakes, if there isn't enough for both"
    with scenarios {
  expected = """
    Deposits
    No.  Deadline            Amount  Schedule      Period  Withheld                  Status
      1  Tue 2026-02-03  110,000.00  next-day      2026    2026-01-31 to 2026-02-02  paid on time
      2  Wed 2026-02-04    5,000.00  twice-weekly  2026    2026-01-30                2,000.00 unpaid
      3  Wed 2026-02-11      700.00  twice-weekly  2026    2026-02-06                paid on time
         Total           115,700.00

    No recorded payment was late.
    """
  paid = "2026-02-02,5000,2026-01 2026-02-03,108000,2026-02 2026-02-11,700,2026-02"
  with_files(bank_files("{month_end} 2026-02-06,700", paid, [twice_weekly_in_2026]), () => {
    expect tables("--payments paid.csv") == expected
  })
}

// The owner has settled this, and README.md gives it as a limit.
test "a spanning deposit still leaves its first month's payments for one not yet due"
    with scenarios {
  withheld = "2026-01-28,0 2026-01-30,5000 2026-01-31,90000 2026-02-01,20000 2026-02-02,100000"
  paid = "2026-02-02,90000,2026-01 2026-02-02,20000,2026-02 2026-02-02,100000,2026-02"
  with_files(bank_files(withheld, paid, [twice_weekly]), () => {
    command = "--payments paid.csv --as-of 2026-02-04"
    expect read_calendar(tables(command)).deposits.map(row => row.overdue_cents) == [0, 500_000, 0]
    write_payments("{paid} 2026-02-04,5000,2026-01")
    expect tables(command).count("paid on time") == 3
  })
}

// All that's printed ahead of the reasons on March 31, if January's 5,000 and February's 700 are
// paid on time, and `spanning` is what was paid for the 110,000.
fn expect_month_end_report(spanning: Str, expected: Str) {
  paid = "2026-02-02,5000,2026-01 2026-02-11,700,2026-02 {spanning}"
  more_rules = [twice_weekly_in_2026, usual_tiers, usual_allowance]
  with_files(bank_files("{month_end} 2026-02-06,700", paid, more_rules), () => {
    expect tables(penalties_on("2026-03-31")) == expected
  })
}

test "a spanning deposit that's partly late doesn't make a paid one overdue" with scenarios {
  expected = """
    As of Tue 2026-03-31
    Overdue: 0.00
    Due next: nothing

    Deposits
    No.  Deadline            Amount  Schedule      Period  Withheld                  Status
      1  Tue 2026-02-03  110,000.00  next-day      2026    2026-01-31 to 2026-02-02  2,000.00 LATE
      2  Wed 2026-02-04    5,000.00  twice-weekly  2026    2026-01-30                paid on time
      3  Wed 2026-02-11      700.00  twice-weekly  2026    2026-02-06                paid on time
         Total           115,700.00

    Late payments
    Line  Paid             Payment  Late part  Deposit  Deadline        Days late
       5  Thu 2026-02-12  2,000.00   2,000.00        1  Tue 2026-02-03          9

    Penalties
    Deposit  Deadline        Paid              Amount  Days late  Penalty  Why
          1  Tue 2026-02-03  Thu 2026-02-12  2,000.00          9     0.00  made up by Mon 2026-03-16 [shortfall_allowed, line 15]
             Total                                                   0.00
    """
  expect_month_end_report("2026-02-03,108000,2026-02 2026-02-12,2000,2026-02", expected)
}

test "a spanning deposit that's all a day late doesn't make a paid one overdue" with scenarios {
  expected = """
    As of Tue 2026-03-31
    Overdue: 0.00
    Due next: nothing

    Deposits
    No.  Deadline            Amount  Schedule      Period  Withheld                  Status
      1  Tue 2026-02-03  110,000.00  next-day      2026    2026-01-31 to 2026-02-02  110,000.00 LATE
      2  Wed 2026-02-04    5,000.00  twice-weekly  2026    2026-01-30                paid on time
      3  Wed 2026-02-11      700.00  twice-weekly  2026    2026-02-06                paid on time
         Total           115,700.00

    Late payments
    Line  Paid               Payment   Late part  Deposit  Deadline        Days late
       4  Wed 2026-02-04  110,000.00  110,000.00        1  Tue 2026-02-03          1

    Penalties
    Deposit  Deadline        Paid                Amount  Days late   Penalty  Why
          1  Tue 2026-02-03  Wed 2026-02-04  110,000.00          1  2,200.00  2.00% [penalty_tiers, line 14]
             Total                                                  2,200.00
    """
  expect_month_end_report("2026-02-04,110000,2026-02", expected)
}

test "a payment that's too late for every deposit only comes first for what is taken instead"
    with scenarios {
  expected = """
    As of Tue 2026-03-31
    Overdue: 0.00
    Due next: nothing

    Deposits
    No.  Deadline            Amount  Schedule      Period  Withheld                  Status
      1  Tue 2026-02-03  110,000.00  next-day      2026    2026-01-31 to 2026-02-02  110,000.00 LATE
      2  Wed 2026-02-04    5,000.00  twice-weekly  2026    2026-01-30                paid on time
      3  Wed 2026-02-11   20,000.00  twice-weekly  2026    2026-02-06                15,000.00 LATE
         Total           135,000.00

    Late payments
    Line  Paid               Payment   Late part  Deposit  Deadline        Days late
       3  Wed 2026-02-04  110,000.00  105,000.00        1  Tue 2026-02-03          1
       4  Thu 2026-02-12   20,000.00    5,000.00        1  Tue 2026-02-03          9
       4  Thu 2026-02-12   20,000.00   15,000.00        3  Wed 2026-02-11          1

    Penalties
    Deposit  Deadline        Paid                Amount  Days late   Penalty  Why
          1  Tue 2026-02-03  Wed 2026-02-04  105,000.00          1  2,100.00  2.00% [penalty_tiers, line 14]
          1  Tue 2026-02-03  Thu 2026-02-12    5,000.00          9    250.00  5.00% [penalty_tiers, line 14]
          3  Wed 2026-02-11  Thu 2026-02-12   15,000.00          1    300.00  2.00% [penalty_tiers, line 14]
             Total                                                  2,650.00

    Reasons
    Deposit 1, due Tue 2026-02-03
      On 2026-02-02, 110,000.00 had accumulated, which is at least 100,000.00 [next_day_threshold, line 10].
      It is due on the first business day after Mon 2026-02-02.
    Deposit 2, due Wed 2026-02-04
      The lookback total for 2026 is 60,000.00, as stated [lookback_total, line 13].
      That is over 50,000.00 [lookback_threshold, line 6].
      It is due 3 business days after Fri 2026-01-30 [twice_weekly_business_days, line 9].
    Deposit 3, due Wed 2026-02-11
      The lookback total for 2026 is 60,000.00, as stated [lookback_total, line 13].
      That is over 50,000.00 [lookback_threshold, line 6].
      It is due 3 business days after Fri 2026-02-06 [twice_weekly_business_days, line 9].

    """
  withheld =
    "2026-01-28,0.00 2026-01-30,5000.00 2026-01-31,90000.00 2026-02-02,20000.00 2026-02-06,20000.00"
  paid = "2026-02-02,5000.00,2026-01 2026-02-04,110000.00,2026-02 2026-02-12,20000.00,2026-02"
  more_rules = [twice_weekly_in_2026, usual_tiers, no_allowance]
  with_files(bank_files(withheld, paid, more_rules), () => {
    expect run_command("{arguments} {penalties_on("2026-03-31")}")
      == CommandResult { stdout: expected }
  })
}

// README.md gives this as a limit. The 110,000 is paid a day late, and each later day's tax on
// time.
test "with tax withheld daily, a false OVERDUE can last for weeks, unless a day is given as \"for\""
    with scenarios {
  days = date("2026-02-03").through(date("2026-02-28"))
  withheld = month_end + days.map(day => " {day},6000").join("")
  later = days.map(day => " {day_from(day, 3)},6000,2026-02").join("")
  (january, spanning, overdue) = each(
    ("2026-01", "2026-02", "5,000.00"),
    ("2026-01-30", "2026-02", "0.00"),
    ("2026-01", "2026-02-02", "0.00"),
  )
  paid = "2026-02-02,5000,{january} 2026-02-04,110000,{spanning}{later}"
  with_files(bank_files(withheld, paid, [twice_weekly_in_2026]), () => {
    for as_of in ["2026-02-05", "2026-02-16", "2026-02-27"] {
      expect tables("--payments paid.csv --as-of {as_of}").lines()[1] == "Overdue: {overdue}"
    }

    expect tables("--payments paid.csv --as-of 2026-03-31").lines()[1] == "Overdue: 0.00"
  })
}
