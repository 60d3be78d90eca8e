// Which schedule applies to the tax withheld on a day, and why.
import time { Date }
import ./deadlines { Schedule }
import ./ledger { Ledger }
import ./lookback { Lookback }
import ./rules { Rules }

pub type Cause = lookback(Lookback)

pub fn Cause.schedule(self) -> Schedule {
  match self {
    :lookback(found) => found.schedule()
  }
}

pub type Schedules { rules: read Rules, ledger: read Ledger }

pub fn Schedules.new(rules: Rules, ledger: Ledger) -> Schedules { Schedules { rules, ledger } }

pub fn Schedules.cause_on(self, date: Date) -> Cause {
  :lookback(lookback.on(date, @rules, @ledger))
}
