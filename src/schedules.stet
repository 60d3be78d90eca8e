// Which schedule applies to the tax withheld on a day, and why.
import time { Date }
import ./dates { month_number }
import ./deadlines { Schedule }
import ./history { Citation, Version }
import ./ledger { Ledger }
import ./lookback { Lookback }
import ./money { Amount, Money }
import ./rules { Rules, SwitchStart, Threshold }

// On `date`, what had accumulated in a deposit period crossed the next-day threshold.
pub data Crossing { date: Date, total: Money, threshold: Version<Threshold> }

// A crossing makes the schedule twice-weekly from `first_day` to the end of `last_year`.
pub data Switch {
  crossing: Crossing,
  first_day: Date,
  last_year: time.Year,
  starts_rule: Citation,
  years_rule: Citation,
}

pub type Cause = lookback(Lookback) | switch(Switch)

// The rules table states an earlier accumulation that isn't a large one.
pub data BelowThreshold { citation: Citation }

// It states one on or after the first row of the daily totals.
pub data NotEarlier { citation: Citation, first_row: Date }

pub fn Cause.schedule(self) -> Schedule {
  match self {
    :lookback(found) => found.schedule()
    :switch(_) => :twice_weekly
  }
}

// It names the threshold that's in force on its day, and its total meets that.
pub spec fn Crossing.follows(self, rules: Rules) -> Bool {
  rules.next_day_threshold.in_force(@date) == @threshold and @threshold.value.is_met_by(@total)
}

pub spec fn stays_below(date: Date, total: Money, rules: Rules) -> Bool {
  rules.next_day_threshold.in_force(date) is some(threshold)
    and not threshold.value.is_met_by(total)
}

// The `earlier_accumulation` rows, each with the threshold of its day.
pub spec fn stated_crossings(rules: Rules) -> [Crossing] {
  rules.earlier_accumulation.versions.filter_map(row => as_crossing(row, rules))
}

spec fn as_crossing(row: Version<Amount>, rules: Rules) -> Crossing? {
  Crossing {
    date: row.from,
    total: row.value,
    threshold: try rules.next_day_threshold.in_force(row.from),
  }
}

spec fn has_started(start: SwitchStart, crossed: Date, date: Date) -> Bool {
  match start {
    :after_days(days) => time.epoch_day(date) - time.epoch_day(crossed) >= days
    :next(:month) => month_number(date) > month_number(crossed)
    :next(:quarter) => month_number(date) / 3 > month_number(crossed) / 3
    :next(:year) => date.year > crossed.year
    :not_at_all => false
  }
}

// The switch that this crossing causes has started by `date`, and hasn't ended.
pub spec fn Crossing.switches(self, date: Date, rules: Rules) -> Bool {
  opaque

  claim if result { @date < date }

  rules.switch_starts.in_force(@date) is some(starts)
    and has_started(starts.value, @date, date)
    and rules.switch_years.in_force(@date) is some(years)
    and date.year <= @date.year + years.value
}

// It names the rows in force on the day of its crossing, and runs for just the days that they say.
pub spec fn Switch.follows(self, rules: Rules) -> Bool {
  rules.switch_starts.in_force(@crossing.date)?.citation == @starts_rule
    and rules.switch_years.in_force(@crossing.date)?.citation == @years_rule
    and every date: Date {
      @crossing.switches(date, rules) == (@first_day <= date and date.year <= @last_year)
    }
}

// The schedule for tax withheld on `date`, if `crossings` are all the large accumulations.
pub spec fn schedule_on(
  date: Date,
  crossings: [Crossing],
  rules: Rules,
  ledger: Ledger,
) -> Schedule {
  is_switched = any crossing in crossings { crossing.switches(date, rules) }
  if lookback.is_met_on(date, rules, ledger) or is_switched { :twice_weekly } else { :monthly }
}

// This is that day's lookback, or else a switch which covers the day and makes a difference.
pub spec fn Cause.applies_on(
  self,
  date: Date,
  crossings: [Crossing],
  rules: Rules,
  ledger: Ledger,
) -> Bool {
  match self {
    :lookback(found) => found.applies_on(date, rules, ledger)
    :switch(switch) => crossings.has(switch.crossing)
      and switch.follows(rules)
      and switch.crossing.switches(date, rules)
      and not lookback.is_met_on(date, rules, ledger)
  }
}

pub fn crossing(date: Date, total: Money, rules: Rules) -> Crossing? {
  // A total is judged by the threshold that's in force on that day, and by no other.
  claim if succeeds {
    match result {
      some(found) => found.date == date and found.total == total and found.follows(rules)
      none => stays_below(date, total, rules)
    }
  }

  threshold = rules.next_day_threshold.on(date)
  if threshold.value.is_crossed_by(total) { Crossing { date, total, threshold } } else { none }
}

pub type Schedules {
  pub readonly rules: read Rules,
  pub readonly ledger: read Ledger,
  pub readonly crossings: ProofOnly<List<Crossing>> = proof_only([]),
  // Every switch lasts to the end of a year, so in each year only the first to start matters.
  switches: Map<time.Year, Switch> = Map(),
}
  // The Map has no switch without a crossing, and leaves out no day that a crossing switches.
  claim every year, switch in @switches {
    @crossings.has(switch.crossing) and switch.follows(@rules) and year <= switch.last_year
  }

  claim every crossing in @crossings {
    every date: Date {
      if crossing.switches(date, @rules) {
        @switches.get(date.year) is some(switch) and switch.first_day <= date
      }
    }
  }

pub fn Schedules.new(rules: Rules, ledger: Ledger) -> Schedules {
  claim if succeeds {
    identical(result.rules, rules) and identical(result.ledger, ledger)
  }

  claim if succeeds { result.crossings == stated_crossings(rules) }

  // No row is passed over for want of a threshold.
  claim if succeeds {
    result.crossings.size == rules.earlier_accumulation.versions.size
  }

  claim if succeeds {
    every earlier in result.crossings { earlier.follows(rules) }
  }

  claim if succeeds {
    every stated in rules.earlier_accumulation.versions { not ledger.starts_by(stated.from) }
  }

  var known = Schedules { rules, ledger }
  for stated in rules.earlier_accumulation.versions {
    if ledger.first_date is some(first_row) and first_row <= stated.from {
      fail NotEarlier { citation: stated.citation, first_row }
    }

    earlier = crossing(stated.from, stated.value, rules)
      else fail BelowThreshold { citation: stated.citation }
    known.add_switch(earlier)
  }

  known
}

// Records the switch that a crossing causes, by the rules in force on the day of the crossing.
pub fn Schedules.add_switch(edit self, cause: Crossing) {
  claim identical(@rules, old @rules) and identical(@ledger, old @ledger)
  claim @crossings == old @crossings + [cause]

  @crossings = proof_only(@crossings + [cause])
  starts = @rules.switch_starts.on(cause.date)
  first_day = switch_day(cause.date, starts.value) else return
  years = @rules.switch_years.on(cause.date)
  switch = Switch {
    crossing: cause,
    first_day,
    // No date is later than the year 9999.
    last_year: cause.date.year + min(years.value, 9999 - cause.date.year),
    starts_rule: starts.citation,
    years_rule: years.citation,
  }

  prove switch.follows(@rules)
  for year in first_day.year..=switch.last_year {
    invariant every done: time.Year {
      if first_day.year <= done < year {
        @switches.get(done) is some(kept) and kept.first_day <= first_day
      }
    }

    invariant every earlier: time.Year {
      if (old @switches).get(earlier) is some(was) {
        @switches.get(earlier) is some(kept) and kept.first_day <= was.first_day
      }
    }

    invariant every key, kept in @switches {
      (old @switches).get(key) == kept or (kept == switch and key <= switch.last_year)
    }

    if @switches.get(year) is some(other) and other.first_day <= first_day { continue }
    @switches[year] = switch
  }
}

// This is none if the switch never starts, or would start after the last date there is.
fn switch_day(crossed: Date, start: SwitchStart) -> Date? {
  claim every date: Date {
    has_started(start, crossed, date) == (result is some(first) and first <= date)
  }

  match start {
    :after_days(days) => crossed.plus_days(days)
    :next(length) => dates.period_of(crossed, length).last_day().plus_days(1)
    :not_at_all => none
  }
}

// A switch is only the cause if the normal schedule would have been monthly.
pub fn Schedules.cause_on(self, date: Date) -> Cause {
  claim if succeeds {
    result.schedule() == schedule_on(date, @crossings, @rules, @ledger)
  }

  claim if succeeds { result.applies_on(date, @crossings, @rules, @ledger) }

  normal = lookback.on(date, @rules, @ledger)
  if normal.schedule() == :monthly
      and @switches.get(date.year) is some(switch)
      and switch.first_day <= date {
    return :switch(switch)
  }

  :lookback(normal)
}
