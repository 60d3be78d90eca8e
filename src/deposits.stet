// Groups the daily totals into deposits.
part proofs/deposits

import time { Date }
import ./accumulations { Accumulation }
import ./dates { Period, ends_month, month_number }
import ./deadlines { Calendar, Deadline, DepositPeriod }
import ./ledger { Ledger, Withholding }
import ./money { Money }
import ./rules { Rules }
import ./schedules { Cause, Crossing, Schedules }

// Why a deposit is due when it is.
pub type Reason = scheduled(Cause) | next_day(Crossing)

pub type Deposit {
  pub readonly days: List<Withholding>,
  pub readonly reporting_period: Period,
  pub readonly period: DepositPeriod,
  pub readonly deadline: Deadline,
  pub readonly reason: Reason,
  // What its days accumulated in. Two deposits share one if it spans two reporting periods.
  pub readonly accumulation: ProofOnly<Accumulation>,
}
  claim @days.size > 0 and ledger.is_in_order(@days)
  // No deposit mixes two reporting periods.
  claim every day in @days { @reporting_period.has(day.date) }
  // Nothing is due before it has been withheld.
  claim every day in @days { day.date < @deadline.date }
  // It's a next-day deposit exactly when its accumulation crossed, and it names that crossing.
  claim @period == @accumulation.period and match @reason {
    :scheduled(_) => @accumulation.crossing is none
    :next_day(crossing) => @accumulation.crossing == crossing
  }

// Each day is in the reporting period that the rules give it, which is the deposit's.
pub spec fn Deposit.is_reported_by(self, rules: Rules) -> Bool {
  every day in @days { rules.reports_in(@reporting_period, day.date) }
}

// The deadline is exactly the one that its reason and its period call for.
pub spec fn Deposit.is_due_by_rule(self, calendar: Calendar) -> Bool {
  match @reason {
    :scheduled(_) => calendar.is_normal_deadline(@deadline, @period)
    :next_day(crossing) => calendar.is_next_day_deadline(@deadline, crossing.date)
  }
}

// A next-day deposit never has more time than its period would have had.
spec fn Deposit.gains_no_time(self, calendar: Calendar) -> Bool {
  opaque
  every normal: Deadline {
    if @reason is :next_day(_) and calendar.is_normal_deadline(normal, @period) {
      @deadline.date <= normal.date
    }
  }
}

// How many months later than usual the tax withheld on `date` is due, before days off are skipped.
spec fn Deposit.months_waited(self, date: Date) -> Int {
  :day_of_next_month(_, unmoved) = @deadline.timing else return 0
  month_number(unmoved) - month_number(date) - 1
}

// In its first month, its accumulation reached whatever minimum was in force at that month's end.
spec fn Deposit.reached_minimum(self, ledger: Ledger, rules: Rules) -> Bool {
  if not (@accumulation.start < @accumulation.end <= ledger.days.size) { return false }
  days = ledger.days[@accumulation.start..@accumulation.end]
  every end: Date {
    if ends_month(end)
        and month_number(end) == month_number(days[0].date)
        and rules.monthly_minimum.in_force(end) is some(minimum) {
      minimum.value <= days.sum(day => if day.date <= end { day.amount } else { 0 })
    }
  }
}

spec fn Deposit.never_waits_too_long(self, ledger: Ledger, rules: Rules) -> Bool {
  opaque
  every day in @days {
    @months_waited(day.date) <= if @reached_minimum(ledger, rules) { 0 } else { 1 }
  }
}

pub fn Deposit.amount(self) -> Money { @days.sum(day => day.amount) }

pub fn Deposit.first_day(self) -> Date {
  claim @days.any(day => day.date == result) and @days.all(day => result <= day.date)

  @days[0].date
}

pub fn Deposit.last_day(self) -> Date {
  claim @days.any(day => day.date == result) and @days.all(day => day.date <= result)

  @days[@days.size - 1].date
}

spec fn Deposit.lies_in_accumulation(self, ledger: Ledger, calendar: Calendar) -> Bool {
  @accumulation.fits(ledger, calendar) and every day in @days {
    ledger.days[@accumulation.start].date <= day.date <= ledger.days[@accumulation.end - 1].date
  }
}

// The accumulations follow one another with no gap or overlap, and one is only split where the
// reporting period changes.
spec fn are_consecutive(deposits: [Deposit]) -> Bool {
  every at in 1..deposits.size {
    (before, next) = (deposits[at - 1], deposits[at])
    before.accumulation.end == next.accumulation.start
      or (before.accumulation == next.accumulation
        and before.reporting_period != next.reporting_period)
  }
}

// Every large accumulation: those that the rules state, and those behind the next-day deposits.
spec fn crossings_in(deposits: [Deposit], rules: Rules) -> [Crossing] {
  schedules.stated_crossings(rules) + deposits.filter_map(deposit => deposit.accumulation.crossing)
}

// A scheduled deposit names a cause that applies on its first day, and that gives its schedule.
spec fn Deposit.names_its_cause(self, crossings: [Crossing], ledger: Ledger, rules: Rules) -> Bool {
  opaque
  if @reason is :scheduled(cause) {
    cause.applies_on(@days[0].date, crossings, rules, ledger)
      and cause.schedule() == schedules.schedule_on(@days[0].date, crossings, rules, ledger)
  }
}

// In the order in which they were withheld, with no two overlapping.
spec fn are_in_order(deposits: [Deposit]) -> Bool {
  every later in 0..deposits.size {
    every earlier in 0..later { deposits[earlier].last_day() < deposits[later].first_day() }
  }
}

// Returns the deposits in the order in which they were withheld.
pub fn plan(ledger: Ledger, calendar: Calendar) -> List<Deposit> {
  // Every cent withheld belongs to exactly one deposit.
  claim if succeeds { result.flat_map(deposit => deposit.days) == ledger.days }
  claim if succeeds { are_in_order(result) }

  // No deposit mixes two of the reporting periods that the rules ask for.
  claim if succeeds {
    every deposit in result { deposit.is_reported_by(calendar.rules) }
  }

  claim if succeeds {
    every deposit in result { not calendar.is_day_off(deposit.deadline.date) }
  }

  // Each deadline is counted by the row of the rules that it names.
  claim if succeeds {
    every deposit in result { deposit.is_due_by_rule(calendar) }
  }

  claim if succeeds {
    every deposit in result { deposit.gains_no_time(calendar) }
  }

  // A next-day deposit crossed on the first day that it could, and no other deposit crossed at all.
  claim if succeeds {
    every deposit in result { deposit.accumulation.crosses_on_time(ledger, calendar.rules) }
  }

  // A monthly period is carried just when it ends under the minimum.
  claim if succeeds {
    every deposit in result {
      deposit.accumulation.is_carried_by_rule(ledger, calendar.rules)
    }
  }

  // Nothing waits more than one extra month, and what reaches the minimum doesn't wait at all.
  claim if succeeds {
    every deposit in result { deposit.never_waits_too_long(ledger, calendar.rules) }
  }

  // Without a minimum, nothing is carried.
  claim if succeeds and calendar.rules.monthly_minimum.versions.is_empty() {
    every deposit in result { deposit.period.carry is none }
  }

  // The accumulations that this is said of are the deposits' own, and cover the whole ledger.
  claim if succeeds {
    every deposit in result { deposit.lies_in_accumulation(ledger, calendar) }
  }

  claim if succeeds { are_consecutive(result) }

  // A lookback or a switch sets the schedule on just the days that its rules say.
  claim if succeeds {
    crossings = crossings_in(result, calendar.rules)
    every deposit in result {
      deposit.accumulation.keeps_to_schedule(crossings, ledger, calendar.rules)
        and deposit.names_its_cause(crossings, ledger, calendar.rules)
    }
  }

  claim if succeeds {
    every crossing in crossings_in(result, calendar.rules) { crossing.follows(calendar.rules) }
  }

  // Once the daily totals have started, they alone say what accumulated.
  claim if succeeds {
    every stated in calendar.rules.earlier_accumulation.versions {
      not ledger.starts_by(stated.from)
    }
  }

  var deposits = List<Deposit>(), done = 0
  var known = Schedules(calendar.rules, ledger)
  while done < ledger.days.size {
    invariant if deposits.last() is some(last) { last.accumulation.end == done }

    // These aren't the same list, since a crossing is in each deposit that its accumulation makes.
    invariant have_same_members(known.crossings, crossings_in(deposits, calendar.rules))
    invariant every deposit in deposits {
      deposit.accumulation.end <= done and deposit.lies_in_accumulation(ledger, calendar)
    }

    invariant are_explained(deposits, known.crossings, ledger, calendar.rules)

    run = accumulations.find(done, ledger, calendar, known)
    spec found = known.crossings
    parts = split(ledger.days[done..run.end], run, calendar, known)
    if run.crossing is some(crossing) { known.add_switch(crossing) }
    proof new_crossings(deposits, parts, run, found, known.crossings, calendar.rules)
    deposits.append(parts)
    proof stay_explained(deposits, found, known.crossings, ledger, calendar)
    done = run.end
  }

  prove every deposit in deposits { deposit.gains_no_time(calendar) }
  prove every deposit in deposits { deposit.never_waits_too_long(ledger, calendar.rules) } by {
    waits_only_if_small(deposit, ledger, calendar)
  }

  proof stay_explained(
    deposits,
    known.crossings,
    crossings_in(deposits, calendar.rules),
    ledger,
    calendar,
  )
  deposits
}

proof fn waits_only_if_small(deposit: Deposit, ledger: Ledger, calendar: Calendar) {
  require deposit.lies_in_accumulation(ledger, calendar) and deposit.is_due_by_rule(calendar)
  require deposit.accumulation.is_carried_by_rule(ledger, calendar.rules)
  claim deposit.never_waits_too_long(ledger, calendar.rules)

  if deposit.period.schedule == :monthly {
    first = ledger.days[deposit.accumulation.start].date
    month_end = Date {
      year: first.year,
      month: first.month,
      day: time.month_length(first.year, first.month),
    }

    // `reached_minimum` speaks of the day on which the carry was decided.
    prove ends_month(month_end) and first <= month_end
    prove deposit.period.first_close() == month_end
  }
}

fn reason_for(run: Accumulation, first_day: Date, known: Schedules) -> Reason {
  crossing = run.crossing else return :scheduled(known.cause_on(first_day))
  :next_day(crossing)
}

// Makes one deposit for each reporting period that an accumulation's `days` fall in.
fn split(
  days: [Withholding],
  run: Accumulation,
  calendar: Calendar,
  known: Schedules,
) -> List<Deposit> {
  proved require ledger.is_in_order(days)
  proved require every day in days { day.date <= run.ends_on() }
  claim if succeeds { result.flat_map(deposit => deposit.days) == days }
  claim if succeeds { are_in_order(result) }
  claim if succeeds {
    every deposit in result { deposit.is_reported_by(calendar.rules) }
  }

  claim if succeeds {
    every deposit in result { not calendar.is_day_off(deposit.deadline.date) }
  }

  claim if succeeds {
    every deposit in result { deposit.is_due_by_rule(calendar) }
  }

  claim if succeeds {
    every deposit in result {
      deposit.accumulation == run and every day in deposit.days { days.has(day) }
    }
  }

  claim if succeeds {
    every at in 1..result.size {
      result[at - 1].reporting_period != result[at].reporting_period
    }
  }

  claim if succeeds {
    every deposit in result {
      deposit.names_its_cause(known.crossings, known.ledger, known.rules)
    }
  }

  deadline = run.deadline(calendar)
  var deposits = List<Deposit>(), start = 0
  while start < days.size {
    // The prover finds this by itself, but takes several times as long.
    invariant deposits.flat_map(deposit => deposit.days) == days[..start]
    invariant every deposit in deposits {
      if start < days.size { deposit.last_day() < days[start].date }
    }

    invariant if deposits.last() is some(last) and start < days.size {
      not calendar.rules.reports_in(last.reporting_period, days[start].date)
    }

    first_day = days[start].date
    reporting_period = calendar.rules.reporting_period_of(first_day)
    var end = start + 1
    while end < days.size
        and calendar.rules.reporting_period_of(days[end].date) == reporting_period {
      end += 1
    }

    reason = reason_for(run, first_day, known)
    deposits.push(Deposit {
      days: days[start..end],
      reporting_period,
      period: run.period,
      deadline,
      reason,
      accumulation: proof_only(run),
    })

    start = end
  }

  deposits
}
