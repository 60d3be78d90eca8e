// Helpers that the tests share.
import time { Date }

pub fn date(text: Str) -> Date { Date.parse(text) else panic("a test has an invalid date") }

pub fn day_from(start: Date, offset: Int) -> Date {
  start.plus_days(offset) else panic("a test's dates are near 2027")
}

// `rows` has a word or a line for each row.
pub fn csv_file(header: Str, rows: Str) -> Text { "{header}\n{rows.replace(" ", "\n")}" }

// A table like the one for payroll taxes in the United States, with `more_rows` from line 13 on.
pub fn rules_with(more_rows: Str) -> Text {
  usual = """
    rule,from,value
    reporting_period,2000-01-01,quarter
    weekend,2000-01-01,sat sun
    lookback_months,2000-01-01,12
    lookback_gap_months,2000-01-01,6
    lookback_threshold,2000-01-01,over 50000
    monthly_due_day,2000-01-01,15
    twice_weekly_closes,2000-01-01,tue fri
    twice_weekly_business_days,2000-01-01,3
    next_day_threshold,2000-01-01,at least 100000
    switch_starts,2000-01-01,next day
    switch_years,2000-01-01,1
    """
  "{usual}\n{more_rows}"
}
