// The lookback period, whose total sets a year's normal schedule.
import time { Date }
import ./deadlines { Schedule }
import ./history { Citation, Version }
import ./ledger { Ledger }
import ./money { Money }
import ./rules { Rules, Threshold }

pub type Origin = stated(Citation) | added_up(first: Date, last: Date)

pub data Lookback { year: time.Year, total: Money, origin: Origin, threshold: Version<Threshold> }

// The lookback period starts on `first`, which is before the daily totals do. It's none if that
// would be before the year 0.
pub data UnknownTotal { year: time.Year, first: Date? }

// The lookback that applies to tax withheld on `date`.
pub fn on(date: Date, rules: Rules, ledger: Ledger) -> Lookback {
  year = date.year
  threshold = rules.lookback_threshold.on(date)
  if rules.lookback_total.latest(date) is some(stated) and stated.from.year == year {
    return Lookback { year, total: stated.value, origin: :stated(stated.citation), threshold }
  }

  (first, last) = period(
    year,
    rules.lookback_months.on(date).value,
    rules.lookback_gap_months.on(date).value,
  ) else fail UnknownTotal { year, first: none }
  total = ledger.total(first, last) else fail UnknownTotal { year, first }
  Lookback { year, total, origin: :added_up(first, last), threshold }
}

fn period(year: time.Year, months: rules.Positive, gap_months: rules.Count) -> (Date, Date)? {
  last = try time.YearMonth { year, month: 1 }.plus_months(-1 - gap_months)
  first = try last.plus_months(1 - months)
  (first.first_day(), last.last_day())
}

pub fn Lookback.schedule(self) -> Schedule {
  if @threshold.value.is_crossed_by(@total) { :twice_weekly } else { :monthly }
}
