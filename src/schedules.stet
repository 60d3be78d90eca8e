// Which schedule applies to the tax withheld on a day, and why.
import time { Date }
import ./dates
import ./deadlines { Schedule }
import ./history { Citation, Version }
import ./ledger { Ledger }
import ./lookback { Lookback }
import ./money { Money }
import ./rules { Rules, SwitchStart, Threshold }

// On `date`, what had accumulated in a deposit period crossed the next-day threshold.
pub data Crossing { date: Date, total: Money, threshold: Version<Threshold> }

// A crossing makes the schedule twice-weekly from `first_day` to the end of `last_year`.
pub data Switch {
  crossing: Crossing,
  first_day: Date,
  last_year: time.Year,
  starts_rule: Citation,
  years_rule: Citation,
}

pub type Cause = lookback(Lookback) | switch(Switch)

// The rules table states an earlier accumulation that isn't a large one.
pub data BelowThreshold { citation: Citation }

pub fn Cause.schedule(self) -> Schedule {
  match self {
    :lookback(found) => found.schedule()
    :switch(_) => :twice_weekly
  }
}

pub fn crossing(date: Date, total: Money, rules: Rules) -> Crossing? {
  // A total is judged by the threshold that's in force on that day, and by no other.
  claim if succeeds {
    every version in rules.next_day_threshold.versions {
      if rules.next_day_threshold.is_in_force(version, date) {
        (result is not none) == match version.value {
          :over(limit) => total > limit
          :at_least(limit) => total >= limit
        }
      }
    }
  }

  threshold = rules.next_day_threshold.on(date)
  if threshold.value.is_crossed_by(total) { Crossing { date, total, threshold } } else { none }
}

pub type Schedules {
  rules: read Rules,
  ledger: read Ledger,
  // Every switch lasts to the end of a year, so in each year only the first to start matters.
  switches: Map<time.Year, Switch> = Map(),
}

pub fn Schedules.new(rules: Rules, ledger: Ledger) -> Schedules {
  var known = Schedules { rules, ledger }
  for stated in rules.earlier_accumulation.versions {
    earlier = crossing(stated.from, stated.value, rules)
      else fail BelowThreshold { citation: stated.citation }
    known.add_switch(earlier)
  }

  known
}

// Records the switch that a crossing causes, by the rules in force on the day of the crossing.
pub fn Schedules.add_switch(edit self, cause: Crossing) {
  starts = @rules.switch_starts.on(cause.date)
  first_day = switch_day(cause.date, starts.value) else return
  years = @rules.switch_years.on(cause.date)
  switch = Switch {
    crossing: cause,
    first_day,
    // No date is later than the year 9999.
    last_year: cause.date.year + min(years.value, 9999 - cause.date.year),
    starts_rule: starts.citation,
    years_rule: years.citation,
  }

  for year in first_day.year..=switch.last_year {
    if @switches.get(year) is some(other) and other.first_day <= first_day { continue }
    @switches[year] = switch
  }
}

// This is none if the switch never starts, or would start after the last date there is.
fn switch_day(crossed: Date, start: SwitchStart) -> Date? {
  match start {
    :after_days(days) => crossed.plus_days(days)
    :next(length) => dates.period_of(crossed, length).last_day().plus_days(1)
    :not_at_all => none
  }
}

// A switch is only the cause if the normal schedule would have been monthly.
pub fn Schedules.cause_on(self, date: Date) -> Cause {
  normal = lookback.on(date, @rules, @ledger)
  if normal.schedule() == :monthly
      and @switches.get(date.year) is some(switch)
      and switch.first_day <= date {
    return :switch(switch)
  }

  :lookback(normal)
}
