// Points out deadlines that may move once the files are more complete.
import time { Date }
import ./deposits { Deposit }
import ./ledger { Ledger }

pub fn find(planned: [Deposit], withheld: Ledger, holidays: Set<Date>) -> List<Text> {
  var warnings = List<Text>()
  if planned.last() is some(last)
      and withheld.last_date is some(end)
      and end < accumulates_until(last) {
    warnings.push(
      "The daily totals end on {end}, but the last deposit period runs to {last.period.last_day}. "
        + "More withholding could bring its deadline forward."
    )
  }

  var years_seen = Set.of(holidays.map(holiday => holiday.year))
  for deposit in planned {
    year = deposit.deadline.date.year
    if years_seen.has(year) { continue }
    years_seen.add(year)
    warnings.push("No holiday is listed for {year}, so its deadlines may be too early.")
  }

  warnings
}

// A lower threshold can make a deposit cross on a day that the records don't reach.
fn accumulates_until(deposit: Deposit) -> Date {
  match deposit.reason {
    :scheduled(_) => deposit.period.last_day
    :next_day(crossing) => crossing.date
  }
}
