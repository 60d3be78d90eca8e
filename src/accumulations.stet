// Finds the runs of daily totals that accumulate together, and the day on which each ends.
import time { Date }
import ./dates { day_after }
import ./deadlines { Calendar, Deadline, DepositPeriod }
import ./ledger { Ledger, Withholding, sum_of }
import ./money { Money }
import ./rules { Rules }
import ./schedules { Crossing, Schedules, schedule_on, stays_below }

// The ledger's days from `start` up to `end`, which accumulate together and so share a deadline.
pub data Accumulation { start: Size, end: Size, period: DepositPeriod, crossing: Crossing? }

pub spec fn Accumulation.ends_on(self) -> Date {
  if @crossing is some(crossing) { crossing.date } else { @period.last_day }
}

// Its period is that of its first day, and all its days come by the end.
pub spec fn Accumulation.fits(self, ledger: Ledger, calendar: Calendar) -> Bool {
  @start < @end <= ledger.days.size
    and calendar.is_period_from(ledger.days[@start].date, @period)
    and ledger.days[@end - 1].date <= @ends_on() <= @period.last_day
}

// What `days` had come to by the end of `date`.
spec fn total_by(date: Date, days: [Withholding]) -> Money {
  days.sum(day => if day.date <= date { day.amount } else { 0 })
}

// Each day up to its crossing, or else to the end of its period, is below that day's threshold. The
// crossing has the whole total, which meets the threshold of its own day.
pub spec fn Accumulation.crosses_on_time(self, ledger: Ledger, rules: Rules) -> Bool {
  opaque
  if not (@start < @end <= ledger.days.size) { return false }
  days = ledger.days[@start..@end]
  (if @crossing is some(crossing) { crossing.total == sum_of(days) and crossing.follows(rules) })
    and every date: Date {
      if days[0].date <= date <= @ends_on() and @crossing?.date != date {
        stays_below(date, total_by(date, days), rules)
      }
    }
}

// It's carried exactly when it's monthly, and gets through its first month without crossing and
// with less than that day's minimum. The carry names that total and that row.
pub spec fn Accumulation.is_carried_by_rule(self, ledger: Ledger, rules: Rules) -> Bool {
  opaque
  if not (@start < @end <= ledger.days.size) { return false }
  close = @period.first_close()
  total = total_by(close, ledger.days[@start..@end])
  minimum = rules.monthly_minimum.in_force(close)
  (@period.carry is not none)
      == (@period.schedule == :monthly
        and not (@crossing is some(crossing) and crossing.date <= close)
        and minimum is some(row)
        and total < row.value)
    and if @period.carry is some(carry) { carry.total == total and minimum == carry.minimum }
}

// Each of its days is under its schedule. The next day comes after its end, or is under the other.
pub spec fn Accumulation.keeps_to_schedule(
  self,
  crossings: [Crossing],
  ledger: Ledger,
  rules: Rules,
) -> Bool {
  opaque
  @end <= ledger.days.size
    and (every at in @start..@end {
      schedule_on(ledger.days[at].date, crossings, rules, ledger) == @period.schedule
    })
    and if ledger.days.get(@end) is some(next) and next.date <= @ends_on() {
      schedule_on(next.date, crossings, rules, ledger) != @period.schedule
    }
}

// Finds the accumulation that starts with the ledger's day at `start`. It visits the days with
// nothing withheld too, since a lower threshold may take effect on one.
pub fn find(start: Size, ledger: Ledger, calendar: Calendar, known: Schedules) -> Accumulation {
  require start < ledger.days.size
  proved require identical(known.rules, calendar.rules) and identical(known.ledger, ledger)
  claim if succeeds {
    result.keeps_to_schedule(known.crossings, ledger, calendar.rules)
  }

  claim if succeeds { result.start == start and result.fits(ledger, calendar) }
  claim if succeeds { result.crosses_on_time(ledger, calendar.rules) }
  claim if succeeds { result.is_carried_by_rule(ledger, calendar.rules) }

  days = ledger.days
  var date = days[start].date, total: Money = days[start].amount, end = start + 1
  var period = calendar.deposit_period(known.cause_on(date).schedule(), date)
  loop {
    invariant start < end <= days.size and days[end - 1].date <= date <= period.last_day
    invariant every at in start..end {
      schedule_on(days[at].date, known.crossings, calendar.rules, ledger) == period.schedule
    }

    invariant if days.get(end) is some(next) and next.date <= date {
      schedule_on(next.date, known.crossings, calendar.rules, ledger) != period.schedule
    }

    invariant calendar.is_period_from(days[start].date, period)
    invariant if period.carry is some(carry) {
      carry.date < date
        and carry.total == total_by(carry.date, days[start..end])
        and calendar.rules.monthly_minimum.in_force(carry.date) == carry.minimum
        and carry.total < carry.minimum.value
    }

    invariant total == sum_of(days[start..end])
    invariant every earlier: Date {
      if days[start].date <= earlier < date {
        stays_below(earlier, total_by(earlier, days[start..end]), calendar.rules)
      }
    }

    prove total == total_by(date, days[start..end])
    crossing = schedules.crossing(date, total, calendar.rules)
    if crossing is not none { return Accumulation { start, end, period, crossing } }
    if date >= period.last_day {
      period = calendar.carried(period, total)
        else return Accumulation { start, end, period, crossing: none }
    }

    date = day_after(date)

    // A day under another schedule is left for the next accumulation, and so are all after it.
    if days.get(end) is some(day)
        and day.date == date
        and known.cause_on(date).schedule() == period.schedule {
      total += day.amount
      end += 1
    }
  }
}

pub fn Accumulation.deadline(self, calendar: Calendar) -> Deadline {
  claim if succeeds {
    result.date > @ends_on() and not calendar.is_day_off(result.date)
  }

  crossing = @crossing else return calendar.normal_deadline(@period)
  calendar.next_day_deadline(crossing.date)
}
