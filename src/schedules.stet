// Which schedule applies to the tax withheld on a day, and why.
import time { Date }
import ./deadlines { Schedule }
import ./history { Version }
import ./ledger { Ledger }
import ./lookback { Lookback }
import ./money { Money }
import ./rules { Rules, Threshold }

// On `date`, what had accumulated in a deposit period crossed the next-day threshold.
pub data Crossing { date: Date, total: Money, threshold: Version<Threshold> }

pub type Cause = lookback(Lookback)

pub fn Cause.schedule(self) -> Schedule {
  match self {
    :lookback(found) => found.schedule()
  }
}

pub fn crossing(date: Date, total: Money, rules: Rules) -> Crossing? {
  threshold = rules.next_day_threshold.on(date)
  if threshold.value.is_crossed_by(total) { Crossing { date, total, threshold } } else { none }
}

pub type Schedules { rules: read Rules, ledger: read Ledger }

pub fn Schedules.new(rules: Rules, ledger: Ledger) -> Schedules { Schedules { rules, ledger } }

pub fn Schedules.cause_on(self, date: Date) -> Cause {
  :lookback(lookback.on(date, @rules, @ledger))
}
