// Business days, deposit periods, and the deadline that follows each period.
import time { Date }
import ./dates { day_after }
import ./history { Version }
import ./rules { Positive, Rules }
import ./sheet

pub data Calendar { rules: Rules, holidays: Set<Date> }

pub type Schedule = monthly | twice_weekly

pub data DepositPeriod { schedule: Schedule, last_day: Date }

// How a deadline was counted.
pub type Timing =
  | day_of_next_month(Version<time.Day>, unmoved: Date)
  | business_days(Version<Positive>, after: Date)
  | next_business_day(after: Date)

pub data Deadline { date: Date, timing: Timing }

pub fn parse_holidays(text: Str) -> Set<Date> {
  var holidays = Set<Date>()
  sheet.each_row(text, ["date"], row => holidays.add(row.date("date")))
  holidays
}

fn Calendar.is_business_day(self, date: Date) -> Bool {
  not @holidays.has(date) and not @rules.weekend.on(date).value.has(dates.weekday(date))
}

fn Calendar.business_day_from(self, start: Date) -> Date {
  var date = start
  while not @is_business_day(date) { date = day_after(date) }
  date
}

// The period in which `date` falls under `schedule`.
pub fn Calendar.deposit_period(self, schedule: Schedule, date: Date) -> DepositPeriod {
  last_day = match schedule {
    :monthly => dates.period_of(date, :month).last_day()
    :twice_weekly => @closing_day_from(date)
  }

  DepositPeriod { schedule, last_day }
}

fn Calendar.closing_day_from(self, start: Date) -> Date {
  var date = start
  while not @rules.twice_weekly_closes.on(date).value.has(dates.weekday(date)) {
    date = day_after(date)
  }

  date
}

// The deadline if nothing speeds it up, by the rules in force on the period's last day.
pub fn Calendar.normal_deadline(self, period: DepositPeriod) -> Deadline {
  match period.schedule {
    :monthly => {
      due_day = @rules.monthly_due_day.on(period.last_day)
      unmoved = day_after(period.last_day).with_day(due_day.value)
      Deadline { date: @business_day_from(unmoved), timing: :day_of_next_month(due_day, unmoved) }
    }
    :twice_weekly => {
      allowed = @rules.twice_weekly_business_days.on(period.last_day)
      var date = period.last_day
      for _ in 0..allowed.value { date = @business_day_from(day_after(date)) }
      Deadline { date, timing: :business_days(allowed, period.last_day) }
    }
  }
}

pub fn Calendar.next_day_deadline(self, date: Date) -> Deadline {
  Deadline { date: @business_day_from(day_after(date)), timing: :next_business_day(date) }
}
