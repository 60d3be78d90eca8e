// Warnings about totals that are cut short, and years with no holidays listed.
import server/scenarios { run_command }
import ./setup {
  Files, arguments, bank_files, minimum, monthly, penalties_on, quarterly_files, tables,
  twice_weekly_in_2026, usual_allowance, usual_tiers, with_files, write_payments,
}

test "a warning follows the table" with scenarios {
  with_files(quarterly_files("2027-01-06,100"), () => {
    expect run_command(arguments).stdout.contains("100.00\n\nWarning: The daily totals end on")
  })
}

test "totals that start partway through a deposit period get the first warning" with scenarios {
  expected = """
    Deposits
    No.  Deadline           Amount  Schedule  Period  Withheld
      1  Wed 2026-04-15  60,000.00  monthly   2026    2026-03-16
         Total           60,000.00

    Warning: The daily totals start on 2026-03-16, but the first deposit period began on 2026-03-01. Earlier withholding could change its deadline.
    Warning: The daily totals end on 2026-03-16, but the last deposit period runs to 2026-03-31. More withholding could bring its deadline forward.
    """
  with_files(bank_files("2026-03-16,60000", "", [monthly]), () => { expect tables() == expected })
}

test "totals that start partway through a period with nothing withheld get no warning"
    with scenarios {
  expected = """
    Deposits
    No.  Deadline        Amount  Schedule  Period  Withheld
      1  Fri 2026-05-15  500.00  monthly   2026    2026-04-10
         Total           500.00
    """
  with_files(bank_files("2026-03-16,0 2026-04-10,500 2026-04-30,0", "", [monthly]), () => {
    expect tables() == expected
  })
}

test "totals that start with a month get a warning if the one before may have been carried"
    with scenarios {
  expected = """
    Deposits
    No.  Deadline        Amount  Schedule  Period  Withheld
      1  Wed 2026-07-15   50.00  monthly   2026    2026-05-12
         Total            50.00

    Warning: The daily totals start on 2026-05-01, but the first deposit period began on 2026-04-01 if that month was carried. Earlier withholding could change its deadline.
    """
  with_files(bank_files("2026-05-01,0 2026-05-12,50 2026-07-31,0", "", [monthly, minimum]), () => {
    expect tables() == expected
  })
}

test "the warning that a month may have been carried replaces the usual one about the start"
    with scenarios {
  expected = """
    Deposits
    No.  Deadline        Amount  Schedule  Period  Withheld
      1  Tue 2026-02-17  940.00  monthly   2026    2026-01-12 to 2026-01-20
         Total           940.00

    Warning: The daily totals start on 2026-01-12, but the first deposit period began on 2025-12-01 if that month was carried. Earlier withholding could change its deadline.
    Warning: The daily totals end on 2026-01-20, but the last deposit period runs to 2026-01-31. More withholding could bring its deadline forward.
    """
  with_files(bank_files("2026-01-12,900 2026-01-20,40", "", [monthly, minimum]), () => {
    expect tables() == expected
  })
}

test "business days counted in a December with no holidays listed get a warning" with scenarios {
  expected = """
    Deposits
    No.  Deadline        Amount  Schedule      Period  Withheld
      1  Mon 2027-01-04  500.00  twice-weekly  2026    2026-12-29
         Total           500.00

    Warning: The daily totals start on 2026-12-29, but the first deposit period began on 2026-12-26. Earlier withholding could change its deadline.
    Warning: No holiday is listed for 2026, so its deadlines may be too early.
    """
  files = bank_files("2026-12-29,500", "", [twice_weekly_in_2026])
  with_files(Files { ..files, holidays: "date\n2027-01-01\n" }, () => {
    expect tables() == expected
  })
}

test "a make-up date in a year with no holidays listed gets a warning" with scenarios {
  expected = """
    As of Mon 2026-12-21
    Overdue: 30.00
    Due next: nothing

    Deposits
    No.  Deadline          Amount  Schedule  Period  Withheld    Status
      1  Tue 2026-12-15  5,000.00  monthly   2026    2026-11-30  20.00 LATE, 30.00 OVERDUE
         Total           5,000.00

    Warning: No holiday is listed for 2027, so its deadlines may be too early.

    Late payments
    Line  Paid            Payment  Late part  Deposit  Deadline        Days late
       3  Fri 2026-12-18    20.00      20.00        1  Tue 2026-12-15          3

    Penalties
    Deposit  Deadline        Paid            Amount  Days late  Penalty  Why
          1  Tue 2026-12-15  Fri 2026-12-18   20.00          3     0.00  make up by Mon 2027-02-01 [shortfall_allowed, line 15]
          1  Tue 2026-12-15  not yet          30.00          6     0.00  make up by Mon 2027-02-01 [shortfall_allowed, line 15]
             Total                                                 0.00
    """
  more_rules = ["{monthly}", "{usual_tiers}", usual_allowance.replace("day 15", "day 31")]
  paid = "2026-12-15,4950,2026-11 2026-12-18,20,2026-11"
  with_files(bank_files("2026-01-01,0 2026-11-30,5000", paid, more_rules), () => {
    expect tables(penalties_on("2026-12-21")) == expected
  })
}

test "a small shortfall's make-up date gets the holiday warning even if it was missed"
    with scenarios {
  warning = "Warning: No holiday is listed for 2027"
  more_rules = [monthly, usual_tiers, usual_allowance]
  with_files(bank_files("2026-01-01,0 2026-11-30,5000", "2026-12-15,4900,", more_rules), () => {
    expect tables(penalties_on("2027-06-01")).contains(warning)
    expect not tables("--payments paid.csv --as-of 2027-06-01").contains(warning)
    write_payments("2026-12-15,4899.99,")
    expect not tables(penalties_on("2027-06-01")).contains(warning)
  })
}
