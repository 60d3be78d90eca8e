// Points out deadlines that may move once the files are more complete.
import time { Date }
import ./deadlines { Calendar }
import ./deposits { Deposit }
import ./ledger { Ledger }
import ./penalties { Shortfall }

pub fn find(
  planned: [Deposit],
  withheld: Ledger,
  calendar: Calendar,
  shortfalls: [Shortfall] = [],
) -> List<Text> {
  var warnings = List<Text>()
  if late_start(planned, withheld, calendar) is some(warning) { warnings.push(warning) }
  if early_end(planned, withheld) is some(warning) { warnings.push(warning) }
  warnings + missing_holidays(planned, shortfalls, calendar)
}

// The daily totals start after the first deposit period began, or may have.
fn late_start(planned: [Deposit], withheld: Ledger, calendar: Calendar) -> Text? {
  start = try withheld.first_date
  began = earliest_beginning(try planned.first(), calendar)
  if start <= began.date() { return none }
  "The daily totals start on {start}, but the first deposit period began on {began}. "
    + "Earlier withholding could change its deadline."
}

// The day on which a deposit period began, for certain or if an unrecorded month was carried.
type Beginning = certain(Date) | if_carried(Date)

fn Beginning.date(self) -> Date {
  match self {
    :certain(date) | :if_carried(date) => date
  }
}

Beginning is Shown {
  fn text(self) -> Text {
    match self {
      :certain(date) => "{date}"
      :if_carried(date) => "{date} if that month was carried"
    }
  }
}

// A monthly period takes in the month before, if a minimum could have carried that.
fn earliest_beginning(deposit: Deposit, calendar: Calendar) -> Beginning {
  first_day = calendar.period_start(deposit.period.schedule, deposit.first_day())
  if deposit.period.schedule == :monthly
      and first_day.plus_days(-1) is some(eve)
      and calendar.rules.monthly_minimum.latest(eve) is some(minimum)
      and minimum.value > 0 {
    return :if_carried(calendar.period_start(:monthly, eve))
  }

  :certain(first_day)
}

// The daily totals stop while the last deposit is still accumulating.
fn early_end(planned: [Deposit], withheld: Ledger) -> Text? {
  (last, end) = (try planned.last(), try withheld.last_date)
  if accumulates_until(last) <= end { return none }
  "The daily totals end on {end}, but the last deposit period runs to {last.period.last_day}. "
    + "More withholding could bring its deadline forward."
}

// A lower threshold can make a deposit cross on a day that the records don't reach.
fn accumulates_until(deposit: Deposit) -> Date {
  match deposit.reason {
    :scheduled(_) => deposit.period.last_day
    :next_day(crossing) => crossing.date
  }
}

// One for each year that has no holiday listed, though a deadline or a make-up date counted a day
// in it.
fn missing_holidays(planned: [Deposit], shortfalls: [Shortfall], calendar: Calendar) -> List<Text> {
  var counted = Set<time.Year>()
  for deposit in planned {
    for day in calendar.counted_days(deposit.deadline) { counted.add(day.year) }
  }

  for shortfall in shortfalls {
    if shortfall.make_up is some(date) { counted.add(date.year) }
  }

  listed = Set.of(calendar.holidays.map(holiday => holiday.year))
  unlisted = counted.difference(listed).keys().sorted()
  unlisted.map(year => "No holiday is listed for {year}, so its deadlines may be too early.")
}
