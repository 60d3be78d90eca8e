import ./samples { date, rules_with }

test "every rule is read" {
  rules =
    parse(rules_with("lookback_total,2027-01-01,9.50\nearlier_accumulation,2026-05-04,120000"))
  day = date("2027-01-07")
  expect rules.reporting_period.on(day).value == :quarter
  expect rules.weekend.on(day).value == [:sat, :sun]
  expect rules.lookback_months.on(day).value == 12
  expect rules.lookback_gap_months.on(day).value == 6
  expect rules.lookback_threshold.on(day).value == :over(50_000)
  expect rules.lookback_total.on(day).value == 9.50
  expect rules.monthly_due_day.on(day).value == 15
  expect rules.twice_weekly_closes.on(day).value == [:tue, :fri]
  expect rules.twice_weekly_business_days.on(day).value == 3
  expect rules.earlier_accumulation.on(day).value == 120_000
  expect rules.next_day_threshold.on(day).value == :at_least(100_000)
  expect rules.switch_starts.on(day).value == :after_days(1)
  expect rules.switch_years.on(day).value == 1
}

test "a rule keeps its line and its source" {
  rules = parse("rule,from,value,source\n\nweekend,2027-01-01,None,\"Manual, part 4\"\n")
  version = rules.weekend.on(date("2027-01-01"))
  expect version.value.is_empty()
  expect version.citation == Citation { rule: "weekend", line: 3, source: "Manual, part 4" }
}

test "a row that makes no sense is refused" {
  row = each(
    "next_day_treshold,2027-01-01,over 5",
    "next_day_threshold,2027-01-01,100000",
    "next_day_threshold,2027-01-01,over -1",
    "next_day_threshold,,over 5",
    "next_day_threshold,2000-01-01,over 5",
    "reporting_period,2027-01-01,week",
    "reporting_period,2027-04-01,year",
    "reporting_period,2027-02-01,month",
    "weekend,2027-01-01,",
    "weekend,2027-01-01,mon tue wed thu fri sat sun",
    "twice_weekly_closes,2027-01-01,none",
    "twice_weekly_business_days,2027-01-01,0",
    "earlier_accumulation,2026-05-04,lots",
    "monthly_due_day,2027-01-01,32",
    "switch_starts,2027-01-01,after 0 days",
    "switch_years,2027-01-01,-1",
  )
  expect parse(rules_with(row)) fails sheet.BadLine { line: 13, .. }
}

test "a monthly minimum is an amount, and nothing else" {
  rules = parse(rules_with("monthly_minimum,2027-01-01,200.50\nmonthly_minimum,2027-02-01,0"))
  expect rules.monthly_minimum.versions.map(version => "{version.value}") == ["200.50", "0.00"]

  text = each("", "none", "under 200", "at least 200", "-1", "200.001", "2%", "\"1,000\"")
  expect parse(rules_with("monthly_minimum,2027-01-01,{text}")) fails sheet.BadLine { line: 13, .. }
}

test "the penalty rules are read" {
  rules = parse(
    rules_with(
      "penalty_tiers,2027-01-01,1:0% 2:1.5%  16:100.00% 17:0.01%\n"
        + "shortfall_allowed,2027-01-01,0 OR 2.25% By Day 31\nshortfall_allowed,2027-02-01,None"
    )
  )
  day = date("2027-01-07")
  expect rules.penalty_tiers.on(day).value.map(tier => "{tier.days_late} {tier.rate}")
    == ["1 0.00", "2 1.50", "16 100.00", "17 0.01"]
  expect rules.shortfall_allowed.on(day).value
    == Allowance { amount: 0, of_deposit: 2.25, by_day: 31 }
  expect rules.shortfall_allowed.on(date("2027-02-01")).value is none
}

test "malformed tiers are refused" {
  text = each(
    "",
    "none",
    "2%",
    "1:2",
    "1:%",
    "1: 2%",
    "1:2%%",
    "1:2%:3%",
    "+1:2%",
    "0:1% 1:2%",
    "2:2%",
    "1:2% 1:5%",
    "1:2% 16:10% 6:5%",
    "1:2% 99999999999999999999:5%",
    "1:-2%",
    "1:2.125%",
    "1:100.01%",
  )
  expect parse(rules_with("penalty_tiers,2027-01-01,{text}")) fails sheet.BadLine { line: 13, .. }
}

test "a malformed allowance is refused" {
  text = each(
    "",
    "100.00",
    "100.00 or 2%",
    "none by day 15",
    "2% or 100.00 by day 15",
    "100.00 and 2% by day 15",
    "-1 or 2% by day 15",
    "100.001 or 2% by day 15",
    "100.00 or 2 by day 15",
    "100.00 or 101% by day 15",
    "100.00 or 2% by day 0",
    "100.00 or 2% by day 32",
    "100.00 or 2% by day 15 sharp",
  )
  expect parse(rules_with("shortfall_allowed,2027-01-01,{text}")) fails sheet.BadLine {
    line: 13,
    ..,
  }
}

test "the reporting period may change where both the old and the new one start" {
  rules = parse(rules_with("reporting_period,2027-04-01,month\nreporting_period,2028-01-01,year"))
  expect rules.reporting_period.versions.size == 3
}

test "a change of reporting period is refused just when it would cut a period short" {
  kinds = [("month", 1), ("quarter", 3), ("year", 12)]
  ((earlier, earlier_months), (later, later_months)) = (each(kinds), each(kinds))
  (month, day) = (each(1..13), each(1, 2))

  // The later row comes first, since rows may be in any order.
  rows = "reporting_period,2027-{month.zero_pad(2)}-0{day},{later}\nreporting_period,2020-01-01,{earlier}"
  if earlier == later or (day == 1 and (month - 1) % max(earlier_months, later_months) == 0) {
    expect parse("rule,from,value\n{rows}") succeeds
  } else {
    expect parse("rule,from,value\n{rows}") fails sheet.BadLine { line: 2, .. }
  }
}

expect not Threshold.over(100).is_crossed_by(100)
expect Threshold.over(100).is_crossed_by(100.01)
expect Threshold.at_least(100).is_crossed_by(100)
expect not Threshold.at_least(100).is_crossed_by(99.99)

test "a count, a day or an amount with its decimals may be followed by three digits" {
  (rule, text) = each(
    ("monthly_due_day", "15"),
    ("lookback_months", "12"),
    ("lookback_gap_months", "6"),
    ("twice_weekly_business_days", "3"),
    ("switch_years", "1"),
    ("shortfall_allowed", "100 or 2% by day 15"),
    ("monthly_minimum", "200.00"),
    ("lookback_total", "42000"),
    ("next_day_threshold", "over 100.0"),
  )
  expect parse("rule,from,value,source\n{rule},2027-01-01,{text},945") succeeds
}
