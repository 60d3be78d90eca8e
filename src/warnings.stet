// Points out deadlines that may move once the files are more complete.
import time { Date }
import ./deadlines { Calendar, Schedule }
import ./deposits { Deposit }
import ./ledger { Ledger }
import ./penalties { Shortfall }

pub fn find(
  planned: [Deposit],
  withheld: Ledger,
  calendar: Calendar,
  shortfalls: [Shortfall] = [],
) -> List<Text> {
  var warnings = List<Text>()
  if planned.first() is some(first) and withheld.first_date is some(start) {
    usual = calendar.period_start(first.period.schedule, first.first_day())
    if_carried = start_if_carried(first.period.schedule, usual, calendar)
    began = if_carried else usual
    if began < start {
      condition = if if_carried is none { "" } else { " if that month was carried" }
      warnings.push(
        "The daily totals start on {start}, but the first deposit period began on {began}{condition}. "
          + "Earlier withholding could change its deadline."
      )
    }
  }

  if planned.last() is some(last)
      and withheld.last_date is some(end)
      and end < accumulates_until(last) {
    warnings.push(
      "The daily totals end on {end}, but the last deposit period runs to {last.period.last_day}. "
        + "More withholding could bring its deadline forward."
    )
  }

  var counted = Set<time.Year>()
  for deposit in planned {
    for day in calendar.counted_days(deposit.deadline) { counted.add(day.year) }
  }

  for shortfall in shortfalls {
    if shortfall.make_up is some(date) { counted.add(date.year) }
  }

  listed = Set.of(calendar.holidays.map(holiday => holiday.year))
  for year in counted.difference(listed).keys().sorted() {
    warnings.push("No holiday is listed for {year}, so its deadlines may be too early.")
  }

  warnings
}

// The first day of the month before a period that starts on `usual`, if that month could be
// carried.
fn start_if_carried(schedule: Schedule, usual: Date, calendar: Calendar) -> Date? {
  if schedule != :monthly { return none }
  eve = try usual.plus_days(-1)
  minimum = try calendar.rules.monthly_minimum.latest(eve)
  if minimum.value > 0 { calendar.period_start(:monthly, eve) } else { none }
}

// A lower threshold can make a deposit cross on a day that the records don't reach.
fn accumulates_until(deposit: Deposit) -> Date {
  match deposit.reason {
    :scheduled(_) => deposit.period.last_day
    :next_day(crossing) => crossing.date
  }
}
