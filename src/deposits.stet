// Groups the daily totals into deposits.
import time { Date }
import ./dates { Period, day_after }
import ./deadlines { Calendar, Deadline, DepositPeriod }
import ./ledger { Ledger, Withholding }
import ./money { Money }
import ./rules { Rules }
import ./schedules { Cause, Crossing, Schedules }

// Why a deposit is due when it is.
pub type Reason = scheduled(Cause) | next_day(Crossing)

pub type Deposit {
  pub readonly days: List<Withholding>,
  pub readonly reporting_period: Period,
  pub readonly period: DepositPeriod,
  pub readonly deadline: Deadline,
  pub readonly reason: Reason,
}
  claim @days.size > 0
  // No deposit mixes two reporting periods.
  claim every day in @days { @reporting_period.has(day.date) }
  // Nothing is due before it has been withheld.
  claim every day in @days { day.date < @deadline.date }

// Each day is in the reporting period that the rules give it, which is the deposit's.
pub spec fn Deposit.is_reported_by(self, rules: Rules) -> Bool {
  every day in @days { rules.reports_in(@reporting_period, day.date) }
}

// The deadline is exactly the one that its reason and its period call for.
pub spec fn Deposit.is_due_by_rule(self, calendar: Calendar) -> Bool {
  match @reason {
    :scheduled(_) => calendar.is_normal_deadline(@deadline, @period)
    :next_day(crossing) => calendar.is_next_day_deadline(@deadline, crossing.date)
  }
}

pub fn Deposit.amount(self) -> Money { @days.sum(day => day.amount) }

pub fn Deposit.first_day(self) -> Date { @days[0].date }

pub fn Deposit.last_day(self) -> Date { @days[@days.size - 1].date }

// A run of daily totals that accumulate together, and so share a deadline.
data Accumulation { day_count: Size, period: DepositPeriod, crossing: Crossing? }

spec fn Accumulation.ends_on(self) -> Date {
  if @crossing is some(crossing) { crossing.date } else { @period.last_day }
}

// Returns the deposits in the order in which they were withheld.
pub fn plan(ledger: Ledger, calendar: Calendar) -> List<Deposit> {
  // Every cent withheld belongs to exactly one deposit.
  claim if succeeds { result.flat_map(deposit => deposit.days) == ledger.days }

  // No deposit mixes two of the reporting periods that the rules ask for.
  claim if succeeds {
    every deposit in result { deposit.is_reported_by(calendar.rules) }
  }

  claim if succeeds {
    every deposit in result { not calendar.is_day_off(deposit.deadline.date) }
  }

  claim if succeeds {
    every deposit in result { deposit.is_due_by_rule(calendar) }
  }

  var deposits = List<Deposit>(), done = 0
  var known = Schedules(calendar.rules, ledger)
  while done < ledger.days.size {
    run = accumulate(ledger.days[done..], calendar, known)
    deposits.append(split(ledger.days[done..done + run.day_count], run, calendar, known))
    if run.crossing is some(crossing) { known.add_switch(crossing) }
    done += run.day_count
  }

  deposits
}

// Finds the accumulation that starts with the first of `days`. It visits the days with nothing
// withheld too, since a lower threshold may take effect on one.
fn accumulate(days: [Withholding], calendar: Calendar, known: Schedules) -> Accumulation {
  require days.size > 0
  claim if succeeds { 1 <= result.day_count <= days.size }
  claim if succeeds {
    every day in days[..result.day_count] { day.date <= result.ends_on() }
  }

  claim if succeeds { result.ends_on() <= result.period.last_day }
  claim if succeeds and result.crossing is some(crossing) {
    crossing.total == days[..result.day_count].sum(day => day.amount)
  }

  var date = days[0].date, total: Money = days[0].amount, day_count = 1
  period = calendar.deposit_period(known.cause_on(date).schedule(), date)
  loop {
    invariant 1 <= day_count <= days.size and date <= period.last_day
    invariant every day in days[..day_count] { day.date <= date }
    invariant total == days[..day_count].sum(day => day.amount)

    crossing = schedules.crossing(date, total, calendar.rules)
    if crossing is not none or date >= period.last_day {
      return Accumulation { day_count, period, crossing }
    }

    date = day_after(date)

    // A day under another schedule is left for the next accumulation, and so are all after it.
    if days.get(day_count) is some(day)
        and day.date == date
        and known.cause_on(date).schedule() == period.schedule {
      total += day.amount
      day_count += 1
    }
  }
}

fn Accumulation.deadline(self, calendar: Calendar) -> Deadline {
  claim if succeeds {
    result.date > @ends_on() and not calendar.is_day_off(result.date)
  }

  crossing = @crossing else return calendar.normal_deadline(@period)
  calendar.next_day_deadline(crossing.date)
}

fn Accumulation.reason(self, first_day: Date, known: Schedules) -> Reason {
  crossing = @crossing else return :scheduled(known.cause_on(first_day))
  :next_day(crossing)
}

// Makes one deposit for each reporting period that an accumulation's `days` fall in.
fn split(
  days: [Withholding],
  run: Accumulation,
  calendar: Calendar,
  known: Schedules,
) -> List<Deposit> {
  proved require every day in days { day.date <= run.ends_on() }
  claim if succeeds { result.flat_map(deposit => deposit.days) == days }
  claim if succeeds {
    every deposit in result { deposit.is_reported_by(calendar.rules) }
  }

  claim if succeeds {
    every deposit in result { not calendar.is_day_off(deposit.deadline.date) }
  }

  claim if succeeds {
    every deposit in result { deposit.is_due_by_rule(calendar) }
  }

  deadline = run.deadline(calendar)
  var deposits = List<Deposit>(), start = 0
  while start < days.size {
    first_day = days[start].date
    reporting_period = calendar.rules.reporting_period_of(first_day)
    var end = start + 1
    while end < days.size
        and calendar.rules.reporting_period_of(days[end].date) == reporting_period {
      end += 1
    }

    reason = run.reason(first_day, known)
    deposits.push(Deposit {
      days: days[start..end],
      reporting_period,
      period: run.period,
      deadline,
      reason,
    })

    start = end
  }

  deposits
}
