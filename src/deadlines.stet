// Business days, deposit periods, and the deadline that follows each period.
import time { Date }
import ./dates { day_after, ends_month, month_number }
import ./history { Version }
import ./money { Amount, Money }
import ./rules { Positive, Rules }
import ./sheet

pub data Calendar { rules: Rules, holidays: Set<Date> }

pub type Schedule = monthly | twice_weekly

// A month ended on `date` with a total under the minimum, so its period ran on for another.
pub data Carry { date: Date, total: Money, minimum: Version<Amount> }

// Every deposit holds one of these and few are carried, so the carry is kept behind a pointer.
pub data DepositPeriod { schedule: Schedule, last_day: Date, carry: Frozen<Carry>? = none }
  where schedule != :monthly or last_day.day == time.days_in_month(last_day.year, last_day.month)

// How a deadline was counted.
pub type Timing =
  | day_of_next_month(Version<time.Day>, unmoved: Date)
  | business_days(Version<Positive>, after: Date)
  | next_business_day(after: Date)

pub data Deadline { date: Date, timing: Timing }

pub fn parse_holidays(text: Str) -> Set<Date> {
  var holidays = Set<Date>()
  sheet.each_row(text, ["date"], row => holidays.add(row.date("date")))
  holidays
}

pub spec fn Calendar.is_day_off(self, date: Date) -> Bool {
  @holidays.has(date) or any version in @rules.weekend.versions {
    @rules.weekend.is_in_force(version, date) and version.value.has(dates.weekday(date))
  }
}

// Without a rule for the weekend, no day is known to be a business day.
pub spec fn Calendar.is_open(self, date: Date) -> Bool {
  @rules.weekend.in_force(date) is not none and not @is_day_off(date)
}

pub spec fn Calendar.is_next_business_day(self, after: Date, date: Date) -> Bool {
  after < date and @is_open(date) and every skipped: Date {
    if after < skipped < date { @is_day_off(skipped) }
  }
}

spec fn Calendar.is_business_days_after(self, start: Date, count: Int, date: Date) -> Bool {
  claim if result { start <= date }
  claim if result and count > 0 { start < date and @is_open(date) }

  if count <= 0 { return date == start }
  any previous: Date {
    @is_business_days_after(start, count - 1, previous) and @is_next_business_day(previous, date)
  }
}

spec fn Calendar.closes_on(self, schedule: Schedule, date: Date) -> Bool {
  match schedule {
    :monthly => ends_month(date)
    :twice_weekly => @rules.twice_weekly_closes.in_force(date) is some(rule)
      and rule.value.has(dates.weekday(date))
  }
}

// The day on which it ended, or would have if it hadn't been carried.
pub spec fn DepositPeriod.first_close(self) -> Date {
  if @carry is some(carry) { carry.date } else { @last_day }
}

// `period` runs from `date` to the first day on which its schedule closes. If it's carried, it's
// monthly, and runs on to the end of the next month.
pub spec fn Calendar.is_period_from(self, date: Date, period: DepositPeriod) -> Bool {
  close = period.first_close()
  date <= close
    and @closes_on(period.schedule, close)
    and (every earlier: Date {
      if date <= earlier < close { not @closes_on(period.schedule, earlier) }
    })
    and if period.carry is not none {
      period.schedule == :monthly
        and ends_month(period.last_day)
        and month_number(period.last_day) == month_number(close) + 1
    }
}

// `deadline` names the row that's in force on the period's last day, and is counted as that says.
pub spec fn Calendar.is_normal_deadline(self, deadline: Deadline, period: DepositPeriod) -> Bool {
  match deadline.timing {
    :day_of_next_month(rule, unmoved) => period.schedule == :monthly
      and @rules.monthly_due_day.in_force(period.last_day) == rule
      and month_number(unmoved) == month_number(period.last_day) + 1
      and unmoved.day == min(rule.value, time.month_length(unmoved.year, unmoved.month))
      and if @is_day_off(unmoved) {
        @is_next_business_day(unmoved, deadline.date)
      } else {
        deadline.date == unmoved and @is_open(unmoved)
      }
    :business_days(rule, after) => period.schedule == :twice_weekly
      and @rules.twice_weekly_business_days.in_force(period.last_day) == rule
      and after == period.last_day
      and @is_business_days_after(after, rule.value, deadline.date)
    :next_business_day(_) => false
  }
}

pub spec fn Calendar.is_next_day_deadline(self, deadline: Deadline, crossed: Date) -> Bool {
  deadline.timing == :next_business_day(crossed) and @is_next_business_day(crossed, deadline.date)
}

fn Calendar.is_business_day(self, date: Date) -> Bool {
  claim if succeeds { result == not @is_day_off(date) }
  claim if succeeds { result == @is_open(date) }

  not @holidays.has(date) and not @rules.weekend.on(date).value.has(dates.weekday(date))
}

fn Calendar.business_day_from(self, start: Date) -> Date {
  claim if succeeds { result >= start and @is_open(result) }
  claim if succeeds {
    every skipped: Date {
      if start <= skipped < result { @is_day_off(skipped) }
    }
  }

  var date = start
  while not @is_business_day(date) { date = day_after(date) }

  date
}

// The period in which `date` falls under `schedule`.
pub fn Calendar.deposit_period(self, schedule: Schedule, date: Date) -> DepositPeriod {
  claim if succeeds {
    result.schedule == schedule and result.carry is none and @is_period_from(date, result)
  }

  last_day = match schedule {
    :monthly => dates.period_of(date, :month).last_day()
    :twice_weekly => @closing_day_from(date)
  }

  DepositPeriod { schedule, last_day }
}

// The longer period, if `period` is carried when it ends with `total` accumulated.
pub fn Calendar.carried(self, period: DepositPeriod, total: Money) -> DepositPeriod? {
  claim if succeeds {
    (result is not none)
      == (period.schedule == :monthly
        and period.carry is none
        and @rules.monthly_minimum.in_force(period.last_day) is some(minimum)
        and total < minimum.value)
  }

  claim if succeeds and result is some(longer) {
    longer.schedule == :monthly
      and month_number(longer.last_day) == month_number(period.last_day) + 1
      and longer.carry is some(carry)
      and carry.date == period.last_day
      and carry.total == total
      and @rules.monthly_minimum.in_force(period.last_day) == carry.minimum
  }

  if period.schedule != :monthly or period.carry is not none { return none }
  minimum = try @rules.monthly_minimum.latest(period.last_day)
  if total >= minimum.value { return none }
  next = @deposit_period(:monthly, day_after(period.last_day))
  DepositPeriod { ..next, carry: Frozen.of(Carry { date: period.last_day, total, minimum }) }
}

// The first day of the period in which `date` falls. A twice-weekly one can't begin before any rule
// says when it closes.
pub fn Calendar.period_start(self, schedule: Schedule, date: Date) -> Date {
  if schedule == :monthly { return dates.period_of(date, :month).first_day() }

  var start = date
  while start.plus_days(-1) is some(eve)
      and @rules.twice_weekly_closes.latest(eve) is some(closes)
      and not closes.value.has(dates.weekday(eve)) {
    start = eve
  }

  start
}

fn Calendar.closing_day_from(self, start: Date) -> Date {
  claim if succeeds { result >= start and @closes_on(:twice_weekly, result) }
  claim if succeeds {
    every earlier: Date {
      if start <= earlier < result { not @closes_on(:twice_weekly, earlier) }
    }
  }

  var date = start
  while not @rules.twice_weekly_closes.on(date).value.has(dates.weekday(date)) {
    date = day_after(date)
  }

  date
}

// The deadline if nothing speeds it up, by the rules in force on the period's last day.
pub fn Calendar.normal_deadline(self, period: DepositPeriod) -> Deadline {
  claim if succeeds { @is_normal_deadline(result, period) }
  claim if succeeds {
    result.date > period.last_day and not @is_day_off(result.date)
  }

  match period.schedule {
    :monthly => {
      due_day = @rules.monthly_due_day.on(period.last_day)
      unmoved = day_after(period.last_day).with_day(due_day.value)
      Deadline { date: @business_day_from(unmoved), timing: :day_of_next_month(due_day, unmoved) }
    }
    :twice_weekly => {
      allowed = @rules.twice_weekly_business_days.on(period.last_day)
      var date = period.last_day
      for counted in 0..allowed.value {
        invariant @is_business_days_after(period.last_day, counted, date)

        date = @business_day_from(day_after(date))
      }

      Deadline { date, timing: :business_days(allowed, period.last_day) }
    }
  }
}

pub fn Calendar.next_day_deadline(self, date: Date) -> Deadline {
  claim if succeeds { @is_next_day_deadline(result, date) }

  Deadline { date: @business_day_from(day_after(date)), timing: :next_business_day(date) }
}

// `date` is the first business day from that `day` of the month after the deadline's.
pub spec fn Calendar.is_make_up_date(self, date: Date, deadline: Date, day: time.Day) -> Bool {
  opaque
  any unmoved: Date {
    month_number(unmoved) == month_number(deadline) + 1
      and unmoved.day == min(day, time.month_length(unmoved.year, unmoved.month))
      and unmoved <= date
      and @is_open(date)
      and every skipped: Date {
        if unmoved <= skipped < date { @is_day_off(skipped) }
      }
  }
}

// The last day on which a small shortfall on `deadline` may be made up.
pub fn Calendar.make_up_date(self, deadline: Date, day: time.Day) -> Date {
  claim if succeeds { @is_make_up_date(result, deadline, day) }

  @business_day_from(day_after(deadline.year_month().last_day()).with_day(day))
}

// The business days that were counted toward a deadline, which is the last of them.
pub fn Calendar.counted_days(self, deadline: Deadline) -> List<Date> {
  :business_days(_, after) = deadline.timing else return [deadline.date]
  after.through(deadline.date).filter(date => date > after and @is_business_day(date)) catch _ {
    panic("the deadline was counted over these days, so they have a rule for the weekend")
  }
}
