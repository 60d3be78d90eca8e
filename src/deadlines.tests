import ./samples { date, rules_with }

fn calendar(more_rules: Str = "") -> Calendar {
  holidays = parse_holidays("date,name\n2027-01-18,King Day\n2027-02-15,Washington's Birthday\n")
  Calendar { rules: rules.parse(rules_with(more_rules)), holidays }
}

fn due(schedule: Schedule, withheld: Str, more_rules: Str = "") -> Text {
  days = calendar(more_rules)
  dates.with_weekday(days.normal_deadline(days.deposit_period(schedule, date(withheld))).date)
}

test "a month is due on the rule's day of the next month, or the business day after it" {
  expect due(:monthly, "2027-02-01") == "Mon 2027-03-15"
  expect due(:monthly, "2027-01-31") == "Tue 2027-02-16"
  expect due(:monthly, "2027-04-30") == "Mon 2027-05-17"
  expect due(:monthly, "2027-12-31") == "Mon 2028-01-17"
}

test "a month that is too short for the due day uses its last" {
  expect due(:monthly, "2027-03-05", "monthly_due_day,2027-01-01,31") == "Fri 2027-04-30"
}

test "a twice-weekly period is due three business days after it closes" {
  expect due(:twice_weekly, each("2027-01-02", "2027-01-05")) == "Fri 2027-01-08"
  expect due(:twice_weekly, each("2027-01-06", "2027-01-08")) == "Wed 2027-01-13"

  // The Monday holiday adds a day, although the deadline wouldn't have fallen on it.
  expect due(:twice_weekly, "2027-01-15") == "Thu 2027-01-21"
}

test "a period takes the timing in force on its last day" {
  expect due(:monthly, "2027-03-01", "monthly_due_day,2027-03-31,9") == "Fri 2027-04-09"
  expect due(:monthly, "2027-03-01", "monthly_due_day,2027-04-01,9") == "Thu 2027-04-15"
}

test "the next business day skips weekends and holidays" {
  expect calendar().next_day_deadline(date("2027-01-14")).date == date("2027-01-15")
  expect calendar().next_day_deadline(date("2027-01-15")).date == date("2027-01-19")
  expect calendar("weekend,2027-01-16,sun").next_day_deadline(date("2027-01-15")).date
    == date("2027-01-16")
}

test "a make-up date is in the month after the deadline's, and is a business day" {
  expect calendar().make_up_date(date("2027-03-01"), 15) == date("2027-04-15")
  expect calendar().make_up_date(date("2027-03-31"), 31) == date("2027-04-30")
  expect calendar().make_up_date(date("2027-01-29"), 13) == date("2027-02-16")
  expect calendar().make_up_date(date("2027-01-29"), 30) == date("2027-03-01")
  expect calendar().make_up_date(date("2027-12-15"), 1) == date("2028-01-03")
}

expect due(:monthly, "1999-12-01") fails history.NotInForce { rule: "monthly_due_day", .. }
expect due(:monthly, "9999-12-01") fails dates.PastLastDate {}
expect parse_holidays("date\n1 Jan\n") fails sheet.BadLine { line: 2, .. }
