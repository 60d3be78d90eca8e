// What lateness costs, with --penalties.
import server/scenarios { CommandResult, run_command, write_file }
import ../samples { date, day_from }
import ./generated { Mark, Offset, Paid, amount_cell, day_zero, rows_until }
import ./penalties_model { Terms }
import ./printed { PrintedDeposit, read_calendar }
import ./setup {
  Files, arguments, bank_files, monthly, no_allowance, penalties_on, quarterly_files, tables,
  twice_weekly, usual_allowance, usual_tiers, with_files, write_payments,
}

test "without a shortfall, no penalty is owed and no rule for one is needed" with scenarios {
  expected = """
    As of Wed 2027-01-06
    Overdue: 0.00
    Due next: 8,075.40 on Wed 2027-01-06

    Deposits
    No.  Deadline          Amount  Schedule      Period  Withheld    Status
      1  Wed 2027-01-06  8,900.00  twice-weekly  2026    2026-12-31  8,000.00 to pay
      2  Wed 2027-01-06     75.40  twice-weekly  2027    2027-01-01  75.40 to pay
      3  Fri 2027-01-08    600.00  twice-weekly  2027    2027-01-05  600.00 to pay
         Total           9,575.40

    No recorded payment was late.

    No penalty is owed.
    """
  withheld = "2026-12-26,0 2026-12-31,8900 2027-01-01,75.40 2027-01-05,600"
  files = bank_files(withheld, "2027-01-06,900,2026", [twice_weekly])
  with_files(Files { ..files, holidays: "date\n2026-12-25\n2027-01-01\n" }, () => {
    expect tables(penalties_on("2027-01-06")) == expected
  })
}

test "each part is charged for its own days late, by the tiers of its deadline" with scenarios {
  expected = """
    As of Mon 2026-05-18
    Overdue: 5,000.00
    Due next: nothing

    Deposits
    No.  Deadline           Amount  Schedule  Period  Withheld    Status
      1  Wed 2026-04-15  10,000.00  monthly   2026    2026-03-31  7,000.00 LATE, 2,000.00 OVERDUE
      2  Fri 2026-05-15   4,000.00  monthly   2026    2026-04-30  1,000.00 LATE, 3,000.00 OVERDUE
         Total           14,000.00

    Late payments
    Line  Paid             Payment  Late part  Deposit  Deadline        Days late
       3  Mon 2026-04-20  1,000.25   1,000.25        1  Wed 2026-04-15          5
       4  Tue 2026-04-21  2,000.00   2,000.00        1  Wed 2026-04-15          6
       5  Thu 2026-04-30  3,000.00   3,000.00        1  Wed 2026-04-15         15
       6  Fri 2026-05-01    999.75     999.75        1  Wed 2026-04-15         16
       7  Sun 2026-05-17  1,000.00   1,000.00        2  Fri 2026-05-15          2

    Penalties
    Deposit  Deadline        Paid              Amount  Days late  Penalty  Why
          1  Wed 2026-04-15  Mon 2026-04-20  1,000.25          5    20.01  2.00% [penalty_tiers, line 14]
          1  Wed 2026-04-15  Tue 2026-04-21  2,000.00          6   100.00  5.00% [penalty_tiers, line 14]
          1  Wed 2026-04-15  Thu 2026-04-30  3,000.00         15   150.00  5.00% [penalty_tiers, line 14]
          1  Wed 2026-04-15  Fri 2026-05-01    999.75         16    99.98  10.00% [penalty_tiers, line 14]
          1  Wed 2026-04-15  not yet         2,000.00         33   200.00  10.00% [penalty_tiers, line 14]
          2  Fri 2026-05-15  Sun 2026-05-17  1,000.00          2     0.00  0.00% [penalty_tiers, line 16]
          2  Fri 2026-05-15  not yet         3,000.00          3    45.00  1.50% [penalty_tiers, line 16]
             Total                                                 614.99
    """
  paid = "2026-04-15,1000,2026-03 2026-04-20,1000.25,2026-03 2026-04-21,2000,2026-03 "
    + "2026-04-30,3000,2026-03 2026-05-01,999.75,2026-03 2026-05-17,1000,2026-04"
  more_rules = [monthly, usual_tiers, no_allowance, "penalty_tiers,2026-04-16,1:0% 3:1.5%"]
  with_files(bank_files("2026-01-01,0 2026-03-31,10000 2026-04-30,4000", paid, more_rules), () => {
    expect tables(penalties_on("2026-05-18")) == expected
  })
}

test "a cent short makes the next deposits late, and costs nothing" with scenarios {
  expected = """
    As of Wed 2026-04-15
    Overdue: 0.01
    Due next: nothing

    Deposits
    No.  Deadline           Amount  Schedule      Period  Withheld    Status
      1  Fri 2026-03-06  20,000.00  twice-weekly  2026    2026-03-03  0.01 LATE
      2  Wed 2026-03-11  30,000.00  twice-weekly  2026    2026-03-06  0.01 LATE
      3  Fri 2026-03-13  25,000.00  twice-weekly  2026    2026-03-10  0.01 OVERDUE
         Total           75,000.00

    Late payments
    Line  Paid              Payment  Late part  Deposit  Deadline        Days late
       3  Wed 2026-03-11  30,000.00       0.01        1  Fri 2026-03-06          5
       4  Fri 2026-03-13  25,000.00       0.01        2  Wed 2026-03-11          2

    Penalties
    Deposit  Deadline        Paid            Amount  Days late  Penalty  Why
          1  Fri 2026-03-06  Wed 2026-03-11    0.01          5     0.00  made up by Wed 2026-04-15 [shortfall_allowed, line 16]
          2  Wed 2026-03-11  Fri 2026-03-13    0.01          2     0.00  made up by Wed 2026-04-15 [shortfall_allowed, line 16]
          3  Fri 2026-03-13  not yet           0.01         33     0.00  make up by Wed 2026-04-15 [shortfall_allowed, line 16]
             Total                                                 0.00
    """
  withheld = "2026-01-01,0 2026-03-03,20000 2026-03-06,30000 2026-03-10,25000"
  paid = "2026-03-06,19999.99,2026 2026-03-11,30000,2026 2026-03-13,25000,2026"
  with_files(bank_files(withheld, paid, [twice_weekly, usual_tiers, usual_allowance]), () => {
    expect tables(penalties_on("2026-04-15")) == expected
  })
}

test "a shortfall is only excused if it's small, and all made up in time" with scenarios {
  expected = """
    As of Tue 2026-06-16
    Overdue: 40.00
    Due next: nothing

    Deposits
    No.  Deadline           Amount  Schedule  Period  Withheld    Status
      1  Tue 2026-02-17  10,000.00  monthly   2026    2026-01-30  200.00 LATE
      2  Mon 2026-03-16  10,000.00  monthly   2026    2026-02-27  200.01 LATE
      3  Wed 2026-04-15   1,000.00  monthly   2026    2026-03-31  100.00 LATE
      4  Fri 2026-05-15   1,000.00  monthly   2026    2026-04-30  60.00 LATE, 40.00 OVERDUE
         Total           22,000.00

    Late payments
    Line  Paid            Payment  Late part  Deposit  Deadline        Days late
       3  Mon 2026-03-16   200.00     200.00        1  Tue 2026-02-17         27
       5  Tue 2026-03-17   200.01     200.01        2  Mon 2026-03-16          1
       7  Fri 2026-04-17   100.00     100.00        3  Wed 2026-04-15          2
       9  Mon 2026-05-18    60.00      60.00        4  Fri 2026-05-15          3

    Penalties
    Deposit  Deadline        Paid            Amount  Days late  Penalty  Why
          1  Tue 2026-02-17  Mon 2026-03-16  200.00         27     0.00  made up by Mon 2026-03-16 [shortfall_allowed, line 15]
          2  Mon 2026-03-16  Tue 2026-03-17  200.01          1     4.00  2.00% [penalty_tiers, line 14]
          3  Wed 2026-04-15  Fri 2026-04-17  100.00          2     0.00  made up by Fri 2026-05-15 [shortfall_allowed, line 15]
          4  Fri 2026-05-15  Mon 2026-05-18   60.00          3     1.20  2.00% [penalty_tiers, line 14]
          4  Fri 2026-05-15  not yet          40.00         32     4.00  10.00% [penalty_tiers, line 14]
             Total                                                 9.20
    """
  withheld = "2026-01-01,0 2026-01-30,10000 2026-02-27,10000 2026-03-31,1000 2026-04-30,1000"
  paid = "2026-02-17,9800,2026-01 2026-03-16,200,2026-01 2026-03-16,9799.99,2026-02 "
    + "2026-03-17,200.01,2026-02 2026-04-15,900,2026-03 2026-04-17,100,2026-03 "
    + "2026-05-15,900,2026-04 2026-05-18,60,2026-04"
  with_files(bank_files(withheld, paid, [monthly, usual_tiers, usual_allowance]), () => {
    expect tables(penalties_on("2026-06-16")) == expected
  })
}

test "the allowed percentage of a deposit isn't rounded up" with scenarios {
  // 2% of this deposit is 200.0098.
  (paid, why) = each(("9800.49", "0.00  make up by"), ("9800.48", "4.00  2.00%"))
  more_rules = [monthly, usual_tiers, usual_allowance]
  with_files(bank_files("2026-03-31,10000.49", "2026-04-15,{paid},", more_rules), () => {
    expect tables(penalties_on("2026-04-16")).contains(why)
  })
}

test "a make-up date after the last date there is prints no calendar" with scenarios {
  more_rules = ["lookback_total,9999-01-01,0", usual_tiers, usual_allowance]
  message = "deposits: a make-up date would fall after the year 9999\n"
  with_files(bank_files("9999-11-30,5", "", more_rules), () => {
    expect run_command("{arguments} {penalties_on("9999-12-31")}")
      == CommandResult { exit_code: 1, stderr: message }
  })
}

test "a shortfall needs both rules to be in force on its deadline" with scenarios {
  (tiers_from, allowed_from, missing) = each(
    ("2026-04-15", "2026-04-16", "shortfall_allowed"),
    ("2026-04-16", "2026-04-15", "penalty_tiers"),
    ("2026-04-16", "2026-04-16", "penalty_tiers"),
  )
  allowed = "shortfall_allowed,{allowed_from},{each("none", "0 or 100% by day 15")}"
  more_rules = ["{monthly}", "penalty_tiers,{tiers_from},1:2%", allowed]
  message = "deposits: rules.csv: no {missing} rule is in force on 2026-04-15, the deadline of a "
    + "deposit with a shortfall\n"
  files = bank_files("2026-03-31,10000", each("2026-04-20,10000,2026-03", ""), more_rules)
  with_files(files, () => {
    expect run_command("{arguments} {penalties_on("2026-05-01")}")
      == CommandResult { exit_code: 1, stderr: message }
    expect not tables("--payments paid.csv --as-of 2026-05-01").contains("enalt")
  })
}

test "penalties come after what's left over, and cite their rule's source" with scenarios {
  expected = """
       2  Wed 2026-04-15     5.00       5.00

    Penalties
    Deposit  Deadline        Paid     Amount  Days late  Penalty  Why
          1  Wed 2026-04-15  not yet  100.00          1     2.00  2.00% [penalty_tiers, line 14: Manual 7.1]
             Total                                          2.00
    """
  files = bank_files("2026-03-31,100", "2026-04-15,5,2025", [monthly, usual_tiers, no_allowance])
  rows = "{files.rules}\n".replace("\n", ",\n")
  rules = rows.replace("value,", "value,source").replace("%,", "%,Manual 7.1")
  with_files(Files { ..files, rules }, () => {
    expect tables(penalties_on("2026-04-16")).ends_with(expected)
  })
}

// Amounts this small often land on an allowance's limit, or on half a cent.
type FewCents = Int where 0 <= it <= 600

// A day's tax is made of installments that are each paid some days later, and perhaps a rest.
data Installment { cents: FewCents, delay: Int where 0 <= it <= 45, mark: Mark }

type Early = Int where 0 <= it <= 25

test "a report for a day is the plain one so far, with a model's opening and penalties" (
  withheld: Map<Early, (List<Installment>, FewCents?)>,
  other_payments: List<(Paid, FewCents)>,
  days_left: Offset,
  terms: [Terms; 2],
  terms_change: Offset,
  closed: List<Offset>,
) with scenarios {
  as_of = day_from(day_zero, 70 - days_left)
  holidays = closed.map(offset => day_from(day_zero, offset))
  var rows = List<Text>()
  var payment_rows = other_payments.map(((each, cents)) => Paid { ..each, cents }.line())
  for about, (installments, never_paid) in withheld {
    total = installments.sum(each => each.cents) + (never_paid else 0)
    rows.push("{day_from(day_zero, about)},{amount_cell(total)}\n")
    for each in installments {
      on = about + each.delay
      payment_rows.push(Paid { on, cents: each.cents, about, mark: each.mark }.line())
    }
  }

  more_rules = "lookback_total,2028-01-01,60000\n{terms[0].rows("2027-01-01")}"
    + terms[1].rows("{day_from(day_zero, terms_change)}")
  files = Files {
    ..quarterly_files(rows.join(""), payment_rows.join(""), more_rules),
    holidays: "date\n" + holidays.map(day => "{day}\n").join(""),
  }

  with_files(files, () => {
    result = run_command("{arguments} {penalties_on("{as_of}")}")
    expect result.exit_code == 0

    calendar = read_calendar(result.stdout)
    expect result.stdout.lines()[..3].join("\n")
      == penalties_model.opening_lines(calendar, as_of).join("\n")
    expect calendar.penalties
      == penalties_model.penalty_rows(calendar, as_of, holidays, deadline => {
        if deadline < day_from(day_zero, terms_change) { (terms[0], 15) } else { (terms[1], 17) }
      })

    expect calendar.penalties.is_empty() == result.stdout.contains("\nNo penalty is owed.\n")

    write_file("withheld.csv", "date,amount\n{rows_until(as_of, rows)}")
    write_payments(rows_until(as_of, payment_rows))
    plain = read_calendar(run_command("{arguments} --payments paid.csv").stdout)
    expect calendar.late == plain.late and calendar.left_over == plain.left_over
    expect calendar.deposits == plain.deposits.map(row => if date(row.deadline) < as_of {
      PrintedDeposit { ..row, unpaid_cents: 0, overdue_cents: row.unpaid_cents }
    } else {
      PrintedDeposit { ..row, unpaid_cents: 0, to_pay_cents: row.unpaid_cents }
    })
  })
}
