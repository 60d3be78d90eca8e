import ./samples { date }

fn describe(day: Str, length: Length) -> Text {
  period = period_of(date(day), length)
  "{period}: {period.first_day()} to {period.last_day()}"
}

expect describe("2028-02-10", :month) == "2028-02: 2028-02-01 to 2028-02-29"
expect describe("2027-03-31", :quarter) == "2027-Q1: 2027-01-01 to 2027-03-31"
expect describe("2027-04-01", :quarter) == "2027-Q2: 2027-04-01 to 2027-06-30"
expect describe("2027-07-04", :year) == "2027: 2027-01-01 to 2027-12-31"

expect with_weekday(date("2027-01-07")) == "Thu 2027-01-07"
expect day_after(date("2027-12-31")) == date("2028-01-01")
expect day_after(date("9999-12-31")) fails PastLastDate {}

test "every period reads back" (period: Period) { expect parse_period("{period}") == period }

test "text that isn't a month, a quarter or a year isn't read as a period" {
  expect parse_period(each("", "27", "2027-", "2027-13", "2027-Q0", "2027-Q5", "+027")) is none
}
