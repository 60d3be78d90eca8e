import ./samples { date, rules_with }
import ./history
import ./planning { planned_from }

const monthly = "lookback_total,2027-01-01,50000\n"
const twice_weekly = "lookback_total,2027-01-01,50000.01\n"

// `withheld` has a "date,amount" word for each day.
fn planned(withheld: Str, more_rules: Str) -> List<Deposit> {
  planned_from(withheld, rules_with(more_rules))
}

fn listed(withheld: Str, more_rules: Str) -> List<Text> {
  planned(withheld, more_rules).map(deposit => {
    "{deposit.reporting_period} {deposit.amount()} due {deposit.deadline.date}"
  })
}

test "nothing withheld needs no deposit, and no lookback" {
  expect planned(each("", "2027-03-01,0"), "").is_empty()
}

test "a monthly deposit holds one month" {
  expect listed("2027-02-01,1 2027-02-28,2.50 2027-03-01,4", monthly)
    == ["2027-Q1 3.50 due 2027-03-15", "2027-Q1 4.00 due 2027-04-15"]
}

test "twice-weekly deposits close on Tuesday and Friday" {
  expect listed("2027-03-02,1 2027-03-03,2 2027-03-05,4 2027-03-06,8", twice_weekly)
    == ["2027-Q1 1.00 due 2027-03-05", "2027-Q1 6.00 due 2027-03-10", "2027-Q1 8.00 due 2027-03-12"]
}

test "a period that straddles two quarters makes two deposits with one deadline" {
  expect listed("2027-03-31,1 2027-04-01,2 2027-04-02,4", twice_weekly)
    == ["2027-Q1 1.00 due 2027-04-07", "2027-Q2 6.00 due 2027-04-07"]
}

test "a new year's schedule starts on January 1, even inside a twice-weekly period" {
  years = "lookback_total,2026-01-01,60000\n{monthly}"
  expect listed("2026-12-31,1 2027-01-01,2", years)
    == ["2026-Q4 1.00 due 2027-01-06", "2027-Q1 2.00 due 2027-02-15"]
}

test "a year with nothing withheld needs no lookback, though a period runs into it" {
  expect listed("2026-12-31,1", "lookback_total,2026-01-01,60000")
    == ["2026-Q4 1.00 due 2027-01-06"]
}

test "a lower lookback threshold leaves what was withheld before it alone" {
  expect listed("2027-03-09,1 2027-03-10,2", "{monthly}lookback_threshold,2027-03-10,over 40000")
    == ["2027-Q1 1.00 due 2027-04-15", "2027-Q1 2.00 due 2027-03-17"]
}

test "reaching the next-day threshold speeds up all that has accumulated, and starts afresh" {
  expect listed("2027-03-03,60000 2027-03-04,40000 2027-03-05,99999.99", twice_weekly)
    == ["2027-Q1 100000.00 due 2027-03-05", "2027-Q1 99999.99 due 2027-03-10"]
}

test "amounts in different deposit periods don't accumulate" {
  expect listed("2027-03-02,95000 2027-03-03,10000", twice_weekly)
    == ["2027-Q1 95000.00 due 2027-03-05", "2027-Q1 10000.00 due 2027-03-10"]
}

test "an accumulation across two quarters makes two next-day deposits, which name its total" {
  withheld = "2027-03-31,60000 2027-04-01,50000"
  expect listed(withheld, twice_weekly)
    == ["2027-Q1 60000.00 due 2027-04-02", "2027-Q2 50000.00 due 2027-04-02"]
  for deposit in planned(withheld, twice_weekly) {
    expect deposit.reason is :next_day(crossing) and crossing.total == 110_000
  }
}

test "a lower next-day threshold takes effect on its day, even with nothing withheld on it" {
  lower = "{monthly}next_day_threshold,2027-03-10,at least 75000"
  expect listed("2027-03-01,80000", lower) == ["2027-Q1 80000.00 due 2027-03-11"]
}

test "a lower next-day threshold catches what accumulated before the schedule changed" {
  lower = "lookback_threshold,2027-03-08,over 1\nnext_day_threshold,2027-03-10,at least 75000"
  expect listed("2027-03-01,80000 2027-03-08,5", "{monthly}{lower}")
    == ["2027-Q1 80000.00 due 2027-03-11", "2027-Q1 5.00 due 2027-03-12"]
}

test "a higher next-day threshold doesn't reach back" {
  higher = "{monthly}next_day_threshold,2027-03-10,at least 200000"
  expect listed("2027-03-09,150000", higher) == ["2027-Q1 150000.00 due 2027-03-10"]
  expect listed("2027-03-10,150000", higher) == ["2027-Q1 150000.00 due 2027-04-15"]
}

// Names the schedule of each deposit.
fn schedules_of(withheld: Str, more_rules: Str) -> Text {
  years = "{monthly}lookback_total,2028-01-01,0\nlookback_total,2029-01-01,0\n"
  names = planned(withheld, "{years}{more_rules}").map(deposit => match deposit.reason {
    :scheduled(cause) => cause.schedule().name
    :next_day(_) => "next_day"
  })

  names.join(" ")
}

test "a crossing switches to twice-weekly from the next day to the end of the next year" {
  expect schedules_of("2027-02-26,1 2027-03-09,100000 2027-03-10,1 2028-12-31,1 2029-01-01,1", "")
    == "monthly next_day twice_weekly twice_weekly monthly"
}

test "a switch starts on the day that its rule says" {
  (rule, eve, first_day) = each(
    ("after 5 days", "2027-02-13", "2027-02-14"),
    ("next month", "2027-02-28", "2027-03-01"),
    ("next quarter", "2027-03-31", "2027-04-01"),
    ("next year", "2027-12-31", "2028-01-01"),
  )
  expect schedules_of("2027-02-09,100000 {eve},1 {first_day},1", "switch_starts,2027-01-01,{rule}")
    == "next_day monthly twice_weekly"
}

test "a switch may never start" {
  rule = each("never", "after {Int.max_value()} days")
  expect schedules_of("2027-02-09,100000 2027-02-10,1", "switch_starts,2027-01-01,{rule}")
    == "next_day monthly"
}

test "a switch lasts as long as its rule says" {
  withheld = "2027-02-09,100000 2027-12-31,1 2028-01-01,1 2029-01-01,1"
  expect schedules_of(withheld, "switch_years,2027-01-01,0")
    == "next_day twice_weekly monthly monthly"
  expect schedules_of(withheld, "switch_years,2027-01-01,{Int.max_value()}")
    == "next_day twice_weekly twice_weekly twice_weekly"
}

test "a second crossing extends a switch" {
  expect schedules_of("2027-02-09,100000 2028-02-09,100000 2029-06-01,1", "")
    == "next_day next_day twice_weekly"
}

test "a switch is followed even where the monthly deadline would have come sooner" {
  early = "{monthly}monthly_due_day,2027-01-01,5"
  expect listed("2027-03-31,1", early) == ["2027-Q1 1.00 due 2027-04-05"]
  expect listed("2027-02-09,100000 2027-03-31,1", early)
    == ["2027-Q1 100000.00 due 2027-02-10", "2027-Q1 1.00 due 2027-04-07"]
}

test "tax withheld under the other schedule starts the count again" {
  delayed = "{monthly}switch_starts,2027-01-01,after 5 days"
  expect listed("2027-03-01,100000 2027-03-05,90000 2027-03-08,20000", delayed) == [
    "2027-Q1 100000.00 due 2027-03-02",
    "2027-Q1 90000.00 due 2027-04-15",
    "2027-Q1 20000.00 due 2027-03-12",
  ]

  // If the schedule changes back with nothing withheld in between, the count goes on.
  there_and_back = "{monthly}lookback_total,2027-03-09,60000\nlookback_total,2027-03-15,0"
  expect listed("2027-03-01,60000 2027-03-22,60000", there_and_back)
    == ["2027-Q1 120000.00 due 2027-03-23"]
}

test "an accumulation from before the records carries its switch into them" {
  expect schedules_of("2027-12-31,1 2028-01-01,1", "earlier_accumulation,2026-05-04,120000")
    == "twice_weekly monthly"
  expect schedules_of(
    "2027-12-31,1",
    "earlier_accumulation,2026-05-04,12000",
  ) fails schedules.BelowThreshold { .. }
}

const with_minimum = "{monthly}monthly_minimum,2027-01-01,200\n"

test "a period is carried past the end of a quarter, as two deposits with one deadline" {
  expect listed("2027-03-10,11.72 2027-04-12,50 2027-05-03,200", with_minimum) == [
    "2027-Q1 11.72 due 2027-05-17",
    "2027-Q2 50.00 due 2027-05-17",
    "2027-Q2 200.00 due 2027-06-15",
  ]
  expect listed("2027-03-10,11.72 2027-04-12,99990", with_minimum)
    == ["2027-Q1 11.72 due 2027-04-13", "2027-Q2 99990.00 due 2027-04-13"]
}

test "a December is carried into a year whose schedule isn't known yet" {
  expect listed("2027-12-31,1", with_minimum) == ["2027-Q4 1.00 due 2028-02-15"]
}

test "twice-weekly and next-day deposits aren't carried, even from a month's last day" {
  expect listed("2027-04-30,1", "{twice_weekly}monthly_minimum,2027-01-01,200")
    == ["2027-Q2 1.00 due 2027-05-05"]
  expect listed("2027-04-30,100000", "{monthly}monthly_minimum,2027-01-01,500000")
    == ["2027-Q2 100000.00 due 2027-05-03"]
}

test "a lower next-day threshold catches a carried amount, with nothing more withheld" {
  expect listed("2027-04-12,150", "{with_minimum}next_day_threshold,2027-05-20,over 100")
    == ["2027-Q2 150.00 due 2027-05-21"]
}

test "twice-weekly tax stops a carried amount from growing, as it does any other" {
  there_and_back = "{with_minimum}lookback_total,2027-05-03,60000\nlookback_total,2027-05-10,0"
  expect listed("2027-04-20,80 2027-05-05,500 2027-05-20,30", there_and_back) == [
    "2027-Q2 80.00 due 2027-06-15",
    "2027-Q2 500.00 due 2027-05-12",
    "2027-Q2 30.00 due 2027-07-15",
  ]
  expect listed("2027-04-20,80 2027-05-20,30", there_and_back) == ["2027-Q2 110.00 due 2027-06-15"]
}

test "a period isn't carried to a deadline after the last date there is" {
  last_year = "{with_minimum}lookback_total,9999-01-01,0"
  expect listed("9999-10-01,1", last_year) == ["9999-Q4 1.00 due 9999-12-15"]
  expect listed("9999-{each(11, 12)}-01,1", last_year) fails dates.PastLastDate {}
}

test "no rule is guessed, and a row isn't used before its first day" {
  // The first day on which the totals below need each rule.
  (rule, needed) = each(
    ("reporting_period", "2027-02-10"),
    ("weekend", "2027-03-10"),
    ("lookback_months", "2027-02-10"),
    ("lookback_gap_months", "2027-02-10"),
    ("lookback_threshold", "2027-02-10"),
    ("monthly_due_day", "2027-02-28"),
    ("twice_weekly_closes", "2027-03-10"),
    ("twice_weekly_business_days", "2027-03-12"),
    ("next_day_threshold", "2027-02-10"),
    ("switch_starts", "2027-03-09"),
    ("switch_years", "2027-03-09"),
  )
  expect plan_with_rule_from(rule, date(needed)).size == 3
  expect plan_with_rule_from(rule, dates.day_after(date(needed))) fails history.NotInForce(gap)
    and gap.rule == rule
    and gap.date == date(needed)
}

// Makes a monthly, a next-day and a twice-weekly deposit, with one rule starting on `from`.
fn plan_with_rule_from(rule: Str, from: Date) -> List<Deposit> {
  rules_text = rules_with("").replace("{rule},2000-01-01", "{rule},{from}")
  planned_from("2025-07-01,0 2027-02-10,1 2027-03-09,100000 2027-03-10,1", rules_text)
}
