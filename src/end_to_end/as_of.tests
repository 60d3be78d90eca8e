// Reports for a day, with --as-of.
import server/scenarios { run_command, write_file }
import ../samples { day_from }
import ./generated { Cents, Offset, Paid, amount_cell, day_zero, rows_until }
import ./penalties_model { Terms }
import ./setup {
  arguments, bank_files, monthly, quarterly_files, tables, with_files, write_payments,
}

test "a report for a day says what's overdue, and what is still to pay" with scenarios {
  expected = """
    As of Mon 2026-06-22
    Overdue: 500.00
    Due next: 12,400.00 on Wed 2026-07-15

    Deposits
    No.  Deadline           Amount  Schedule  Period  Withheld    Status
      1  Fri 2026-05-15   3,000.00  monthly   2026    2026-04-30  paid on time
      2  Mon 2026-06-15   2,000.00  monthly   2026    2026-05-29  1,500.00 LATE, 500.00 OVERDUE
      3  Wed 2026-07-15  12,400.00  monthly   2026    2026-06-15  12,400.00 to pay
         Total           17,400.00

    Warning: The daily totals end on 2026-06-15, but the last deposit period runs to 2026-06-30. More withholding could bring its deadline forward.

    Late payments
    Line  Paid             Payment  Late part  Deposit  Deadline        Days late
       4  Wed 2026-06-17  1,500.00   1,500.00        2  Mon 2026-06-15          2
    """
  withheld = "2026-01-01,0 2026-04-30,3000 2026-05-29,2000 2026-06-15,12400 2026-06-30,91250.75"
  paid = "2026-07-01,103650.75,2026-06 2026-05-15,3000,2026-04 2026-06-17,1500,2026-05 "
    + "2026-06-23,500,2026-05"
  with_files(bank_files(withheld, paid, [monthly]), () => {
    expect tables("--payments paid.csv --as-of 2026-06-22") == expected
  })
}

test "a deposit is only overdue once its deadline has passed" with scenarios {
  (as_of, summary, status) = each(
    ("2026-05-15", "Overdue: 0.00\nDue next: 300.00 on Fri 2026-05-15\n", "300.00 to pay\n"),
    ("2026-05-16", "Overdue: 300.00\nDue next: nothing\n", "300.00 OVERDUE\n"),
  )
  with_files(bank_files("2026-04-30,300", "", [monthly]), () => {
    printed = tables("--payments paid.csv --as-of {as_of}")
    expect printed.contains(summary) and printed.contains(status)
  })
}

test "a deadline that has been paid ahead isn't what is due next" with scenarios {
  with_files(bank_files("2026-04-30,300 2026-05-04,20", "2026-05-01,300,", [monthly]), () => {
    expect tables("--payments paid.csv --as-of 2026-05-04")
      .contains("Due next: 20.00 on Mon 2026-06-15\n")
  })
}

test "before anything is withheld, a payment made ahead is left over" with scenarios {
  expected = """
    As of Wed 2026-04-29
    Overdue: 0.00
    Due next: nothing

    Nothing was withheld, so no deposit is due.

    No recorded payment was late.

    Payments of more than was owed for their day or period
    Line  Paid            Payment  Left over
       2  Wed 2026-04-29   300.00     300.00

    """
  with_files(bank_files("2026-04-30,300", "2026-04-29,300,", [monthly]), () => {
    expect tables("--payments paid.csv --as-of 2026-04-29") == expected
  })
}

test "rows after the as-of day are still checked for mistakes" with scenarios {
  (withheld, paid, place) = each(
    ("2027-03-01,1\n2027-03-01,2", "", "withheld.csv, line 3"),
    ("2027-03-01,-1", "", "withheld.csv, line 2"),
    ("", "2027-03-01,lots,", "paid.csv, line 2"),
    ("", "2027-03-01,1,March", "paid.csv, line 2"),
  )
  with_files(quarterly_files(withheld, paid), () => {
    result = run_command("{arguments} --payments paid.csv --as-of 2027-01-05")
    expect result.exit_code == 1 and result.stdout == "" and result.stderr.contains(place)
  })
}

test "nothing withheld or paid after the as-of day changes the report for that day" (
  withheld: Map<Offset, Cents>,
  paid: List<Paid>,
  as_of: Offset,
  terms: Terms,
  has_penalties: Bool,
) with scenarios {
  day = day_from(day_zero, as_of)
  command =
    "{arguments} --payments paid.csv --as-of {day}{if has_penalties { " --penalties" } else { "" }}"
  rows = withheld.map((offset, cents) => "{day_from(day_zero, offset)},{amount_cell(cents)}\n")
  payment_rows = paid.map(each => each.line())
  more_rules = "lookback_total,2028-01-01,0\n{terms.rows("2027-01-01")}"
  with_files(quarterly_files(rows.join(""), payment_rows.join(""), more_rules), () => {
    result = run_command(command)
    expect result.exit_code == 0

    write_file("withheld.csv", "date,amount\n{rows_until(day, rows)}")
    write_payments(rows_until(day, payment_rows))
    expect run_command(command) == result
  })
}
