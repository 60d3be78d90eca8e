// Business days, deposit periods, and the deadline that follows each period.
import time { Date }
import ./dates { day_after }
import ./history { Version }
import ./rules { Positive, Rules }
import ./sheet

pub data Calendar { rules: Rules, holidays: Set<Date> }

pub type Schedule = monthly | twice_weekly

pub data DepositPeriod { schedule: Schedule, last_day: Date }
  where schedule != :monthly or last_day.day == time.days_in_month(last_day.year, last_day.month)

// How a deadline was counted.
pub type Timing =
  | day_of_next_month(Version<time.Day>, unmoved: Date)
  | business_days(Version<Positive>, after: Date)
  | next_business_day(after: Date)

pub data Deadline { date: Date, timing: Timing }

pub fn parse_holidays(text: Str) -> Set<Date> {
  var holidays = Set<Date>()
  sheet.each_row(text, ["date"], row => holidays.add(row.date("date")))
  holidays
}

pub spec fn Calendar.is_day_off(self, date: Date) -> Bool {
  @holidays.has(date) or any version in @rules.weekend.versions {
    @rules.weekend.is_in_force(version, date) and version.value.has(dates.weekday(date))
  }
}

fn Calendar.is_business_day(self, date: Date) -> Bool {
  claim if succeeds { result == not @is_day_off(date) }

  not @holidays.has(date) and not @rules.weekend.on(date).value.has(dates.weekday(date))
}

fn Calendar.business_day_from(self, start: Date) -> Date {
  claim if succeeds { result >= start and not @is_day_off(result) }
  claim if succeeds {
    every skipped: Date {
      if start <= skipped < result { @is_day_off(skipped) }
    }
  }

  var date = start
  while not @is_business_day(date) { date = day_after(date) }

  date
}

// The period in which `date` falls under `schedule`.
pub fn Calendar.deposit_period(self, schedule: Schedule, date: Date) -> DepositPeriod {
  claim if succeeds { result.last_day >= date }

  last_day = match schedule {
    :monthly => dates.period_of(date, :month).last_day()
    :twice_weekly => @closing_day_from(date)
  }

  DepositPeriod { schedule, last_day }
}

fn Calendar.closing_day_from(self, start: Date) -> Date {
  claim if succeeds { result >= start }

  var date = start
  while not @rules.twice_weekly_closes.on(date).value.has(dates.weekday(date)) {
    date = day_after(date)
  }

  date
}

// The deadline if nothing speeds it up, by the rules in force on the period's last day.
pub fn Calendar.normal_deadline(self, period: DepositPeriod) -> Deadline {
  claim if succeeds {
    result.date > period.last_day and not @is_day_off(result.date)
  }

  match period.schedule {
    :monthly => {
      due_day = @rules.monthly_due_day.on(period.last_day)
      unmoved = day_after(period.last_day).with_day(due_day.value)
      Deadline { date: @business_day_from(unmoved), timing: :day_of_next_month(due_day, unmoved) }
    }
    :twice_weekly => {
      allowed = @rules.twice_weekly_business_days.on(period.last_day)
      var date = period.last_day
      for _ in 0..allowed.value { date = @business_day_from(day_after(date)) }
      Deadline { date, timing: :business_days(allowed, period.last_day) }
    }
  }
}

pub fn Calendar.next_day_deadline(self, date: Date) -> Deadline {
  claim if succeeds { result.date > date and not @is_day_off(result.date) }
  claim if succeeds {
    every skipped: Date {
      if date < skipped < result.date { @is_day_off(skipped) }
    }
  }

  Deadline { date: @business_day_from(day_after(date)), timing: :next_business_day(date) }
}

// A large accumulation never gives more time than its period would have had. If a rule is missing
// or the calendar runs out, there is no deadline to compare.
pub proof fn next_day_is_never_later(calendar: Calendar, period: DepositPeriod, crossed: Date) {
  require crossed <= period.last_day
  claim (calendar.next_day_deadline(crossed).date
      <= calendar.normal_deadline(period).date) catch _ {
    true
  }
}
