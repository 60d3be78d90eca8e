import ./samples { date, rules_with }

const withheld = """
  date,amount
  2025-06-30,1
  2025-07-01,20000
  2026-06-30,30000
  2026-07-01,50000.01
  """

fn find(day: Str, more_rules: Str = "") -> Lookback {
  on(date(day), rules.parse(rules_with(more_rules)), ledger.parse(withheld))
}

test "the total of the lookback period sets the schedule for the whole year" {
  found = find(each("2027-01-01", "2027-12-31"))
  expect found.origin == :added_up(date("2025-07-01"), date("2026-06-30"))
  expect found.total == 50_000 and found.schedule() == :monthly
  expect find("2028-01-01").schedule() == :twice_weekly
}

test "the rules say which months are looked back on" {
  found = find("2027-01-01", "lookback_gap_months,2027-01-01,0\nlookback_months,2027-01-01,7")
  expect found.origin == :added_up(date("2026-06-01"), date("2026-12-31"))
  expect found.total == 80_000.01
}

test "a new threshold takes effect on its own first day" {
  lower = "lookback_threshold,2027-03-10,at least 50000"
  expect find("2027-03-09", lower).schedule() == :monthly
  expect find("2027-03-10", lower).schedule() == :twice_weekly
}

test "a stated total replaces the daily totals, for its own year only" {
  stated = "lookback_total,2027-01-01,70000"
  expect find("2027-05-05", stated).total == 70_000
  expect find("2028-05-05", stated).total == 50_000.01
}

test "a lookback period from before the records isn't taken for zero" {
  expect find("2026-06-30") fails UnknownTotal { year: 2026, first: date("2024-07-01") }
  rule = each("lookback_months", "lookback_gap_months")
  expect find("2027-01-01", "{rule},2027-01-01,{Int.max_value()}") fails UnknownTotal {
    year: 2027,
    first: none,
  }
}
