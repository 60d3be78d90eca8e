import ./deadlines { Calendar }
import ./rules
import ./samples { date, rules_with }

fn warnings_for(rows: Str, more_rules: Str = "") -> List<Text> {
  calendar = Calendar {
    rules: rules.parse(rules_with("lookback_total,2027-01-01,0\n{more_rules}")),
    holidays: Set.of([date("2027-01-01")]),
  }

  withheld = ledger.parse("date,amount\n{rows}")
  find(deposits.plan(withheld, calendar), withheld, calendar.holidays)
}

test "a deposit period that the records don't finish gets a warning" {
  expect warnings_for("2027-03-10,5\n2027-03-30,0") == [
    "The daily totals end on 2027-03-30, but the last deposit period runs to 2027-03-31. "
      + "More withholding could bring its deadline forward.",
  ]
}

test "one that has finished, or that was sped up, doesn't" {
  expect warnings_for(each("", "2027-03-10,5\n2027-03-31,0", "2027-03-10,100000")).is_empty()
}

test "one that only crosses after the records end, when the threshold drops, gets a warning" {
  lower = "next_day_threshold,2027-03-20,at least 75000"
  expect warnings_for("2027-03-01,80000", lower) == [
    "The daily totals end on 2027-03-01, but the last deposit period runs to 2027-03-31. "
      + "More withholding could bring its deadline forward.",
  ]
  expect warnings_for("2027-03-01,80000\n2027-03-20,0", lower).is_empty()
}

test "a year with deadlines but no holidays gets one warning" {
  expect warnings_for("2027-12-31,5")
    == ["No holiday is listed for 2028, so its deadlines may be too early."]
}
