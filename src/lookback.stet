// The lookback period, whose total sets a year's normal schedule.
import time { Date }
import ./dates { ends_month, month_number }
import ./deadlines { Schedule }
import ./history { Citation, Version }
import ./ledger { Ledger }
import ./money { Money }
import ./rules { Rules, Threshold }

pub type Origin = stated(Citation) | added_up(first: Date, last: Date)

pub data Lookback { year: time.Year, total: Money, origin: Origin, threshold: Version<Threshold> }

// The lookback period starts on `first`, which is before the daily totals do. It's none if that
// would be before the year 0.
pub data UnknownTotal { year: time.Year, first: Date? }

// The rules in force on `date` make `first` to `last` the lookback period of that day's year.
spec fn is_lookback_period(first: Date, last: Date, date: Date, rules: Rules) -> Bool {
  rules.lookback_months.in_force(date) is some(months)
    and rules.lookback_gap_months.in_force(date) is some(gap)
    and month_number(last) + 1 + gap.value == date.year * 12
    and month_number(first) + months.value == month_number(last) + 1
    and first.day == 1
    and ends_month(last)
}

// This has the threshold that's in force on `date`, and the total that's stated for that day's
// year, or else all that was withheld in a lookback period which the records cover.
pub spec fn Lookback.applies_on(self, date: Date, rules: Rules, ledger: Ledger) -> Bool {
  stated = rules.lookback_total.in_force(date)
  @year == date.year
    and rules.lookback_threshold.in_force(date) == @threshold
    and if stated is some(row) and row.from.year == date.year {
      @origin == :stated(row.citation) and @total == row.value
    } else {
      @origin is :added_up(first, last)
        and is_lookback_period(first, last, date, rules)
        and ledger.starts_by(first)
        and @total == ledger.withheld(first, last)
    }
}

pub spec fn is_met_on(date: Date, rules: Rules, ledger: Ledger) -> Bool {
  opaque
  any found: Lookback {
    found.applies_on(date, rules, ledger) and found.threshold.value.is_met_by(found.total)
  }
}

// The lookback that applies to tax withheld on `date`.
pub fn on(date: Date, rules: Rules, ledger: Ledger) -> Lookback {
  claim if succeeds { result.applies_on(date, rules, ledger) }
  claim if succeeds {
    (result.schedule() == :twice_weekly) == is_met_on(date, rules, ledger)
  }

  year = date.year
  threshold = rules.lookback_threshold.on(date)
  if rules.lookback_total.latest(date) is some(stated) and stated.from.year == year {
    return Lookback { year, total: stated.value, origin: :stated(stated.citation), threshold }
  }

  (first, last) = period(
    year,
    rules.lookback_months.on(date).value,
    rules.lookback_gap_months.on(date).value,
  ) else fail UnknownTotal { year, first: none }
  total = ledger.total(first, last) else fail UnknownTotal { year, first }
  Lookback { year, total, origin: :added_up(first, last), threshold }
}

fn period(year: time.Year, months: rules.Positive, gap_months: rules.Count) -> (Date, Date)? {
  last = try time.YearMonth { year, month: 1 }.plus_months(-1 - gap_months)
  first = try last.plus_months(1 - months)
  (first.first_day(), last.last_day())
}

pub fn Lookback.schedule(self) -> Schedule {
  claim (result == :twice_weekly) == @threshold.value.is_met_by(@total)

  if @threshold.value.is_crossed_by(@total) { :twice_weekly } else { :monthly }
}
