// The staff's table of rules. Each row sets one rule from a given day on, and none has a default.
import time { Date }
import ./dates { Length, Period, Weekday }
import ./history { Citation, History, Version }
import ./money { Amount, Money, Percent }
import ./sheet { Row }

pub type Count = Int where it >= 0
pub type Positive = Int where it >= 1

// These two limits make sure that a search for the next such day ends.
pub type Weekend = List<Weekday> where not Weekday.all.all(day => it.has(day))
pub type ClosingDays = List<Weekday> where it.size > 0

pub type Threshold = over(Amount) | at_least(Amount)

// What claims mean by crossing a threshold. It's kept apart from the code that it judges.
pub spec fn Threshold.is_met_by(self, total: Money) -> Bool {
  match self {
    :over(limit) => limit < total
    :at_least(limit) => limit <= total
  }
}

pub fn Threshold.is_crossed_by(self, total: Money) -> Bool {
  claim result == @is_met_by(total)

  match self {
    :over(limit) => total > limit
    :at_least(limit) => total >= limit
  }
}

// When the twice-weekly schedule starts, counted from the day of a large accumulation.
pub type SwitchStart = after_days(Positive) | next(Length) | not_at_all

// The rate of penalty on what is at least `days_late` calendar days late.
pub data Tier { days_late: Positive, rate: Percent }

pub type Tiers = List<Tier>
  where it.size > 0
    and it[0].days_late == 1
    and every at in 1..it.size { it[at - 1].days_late < it[at].days_late }

// A shortfall within either limit may be made up by that day of the next month.
pub data Allowance { amount: Amount, of_deposit: Percent, by_day: time.Day }

// Each field is named as its rule is in the table. README.md says what they mean.
pub data Rules {
  reporting_period: History<Length> = History.new("reporting_period"),
  weekend: History<Weekend> = History.new("weekend"),
  lookback_months: History<Positive> = History.new("lookback_months"),
  lookback_gap_months: History<Count> = History.new("lookback_gap_months"),
  lookback_threshold: History<Threshold> = History.new("lookback_threshold"),
  lookback_total: History<Amount> = History.new("lookback_total"),
  monthly_due_day: History<time.Day> = History.new("monthly_due_day"),
  monthly_minimum: History<Amount> = History.new("monthly_minimum"),
  twice_weekly_closes: History<ClosingDays> = History.new("twice_weekly_closes"),
  twice_weekly_business_days: History<Positive> = History.new("twice_weekly_business_days"),
  next_day_threshold: History<Threshold> = History.new("next_day_threshold"),
  switch_starts: History<SwitchStart> = History.new("switch_starts"),
  switch_years: History<Count> = History.new("switch_years"),
  earlier_accumulation: History<Amount> = History.new("earlier_accumulation"),
  penalty_tiers: History<Tiers> = History.new("penalty_tiers"),
  shortfall_allowed: History<Allowance?> = History.new("shortfall_allowed"),
}

// `period` holds `date`, and has the length that the rules ask for on that day.
pub spec fn Rules.reports_in(self, period: Period, date: Date) -> Bool {
  @reporting_period.in_force(date) is some(rule)
    and period.length() == rule.value
    and period.has(date)
}

pub fn Rules.reporting_period_of(self, date: Date) -> Period {
  claim if succeeds {
    every period: Period { @reports_in(period, date) == (period == result) }
  }

  dates.period_of(date, @reporting_period.on(date).value)
}

pub fn parse(text: Str) -> Rules {
  var rules = Rules {}
  sheet.each_row(text, ["rule", "from", "value"], row => rules.add_row(row), optional_columns: [
    "source",
  ])
  check_reporting_periods(rules.reporting_period.versions)
  rules
}

fn Rules.add_row(edit self, row: Row) {
  match row.cell("rule") {
    "reporting_period" => add(edit @reporting_period, row, length(row))
    "weekend" => add(edit @weekend, row, weekend(row))
    "lookback_months" => add(edit @lookback_months, row, positive(row))
    "lookback_gap_months" => add(edit @lookback_gap_months, row, count(row))
    "lookback_threshold" => add(edit @lookback_threshold, row, threshold(row))
    "lookback_total" => add(edit @lookback_total, row, row.amount("value"))
    "monthly_due_day" => add(edit @monthly_due_day, row, day_of_month(row))
    "monthly_minimum" => add(edit @monthly_minimum, row, row.amount("value"))
    "twice_weekly_closes" => add(edit @twice_weekly_closes, row, closing_days(row))
    "twice_weekly_business_days" => add(edit @twice_weekly_business_days, row, positive(row))
    "next_day_threshold" => add(edit @next_day_threshold, row, threshold(row))
    "switch_starts" => add(edit @switch_starts, row, switch_start(row))
    "switch_years" => add(edit @switch_years, row, count(row))
    "earlier_accumulation" => add(edit @earlier_accumulation, row, row.amount("value"))
    "penalty_tiers" => add(edit @penalty_tiers, row, penalty_tiers(row))
    "shortfall_allowed" => add(edit @shortfall_allowed, row, shortfall_allowed(row))
    else => fail row.mistake("there is no rule called \"{row.cell("rule")}\"")
  }
}

fn add<T>(edit versions: History<T>, row: Row, take value: T) {
  rule = row.cell("rule")
  from = row.date("from")
  citation = Citation { rule, line: row.line, source: row.cell("source") }
  if not versions.add(Version { from, value, citation }) {
    fail row.mistake("another row already sets {rule} from {from}")
  }
}

// A change at any other time would put some days in two reporting periods.
fn check_reporting_periods(versions: [Version<Length>]) {
  for at in 1..versions.size {
    (earlier, later) = (versions[at - 1].value, versions[at].value)
    from = versions[at].from
    if earlier != later and not (starts_period(from, earlier) and starts_period(from, later)) {
      fail sheet.BadLine {
        line: versions[at].citation.line,
        message: "{from} has to start both a {earlier.name} and a {later.name}",
      }
    }
  }
}

fn starts_period(date: Date, length: Length) -> Bool {
  dates.period_of(date, length).first_day() == date
}

fn value(row: Row) -> Text { row.cell("value").lower_ascii() }

fn length(row: Row) -> Length {
  Length.from_name(value(row)) else fail row.unexpected("value", "month, quarter or year")
}

fn count(row: Row) -> Count {
  if value(row).to_int() is some(number) and number >= 0 { return number }
  fail row.unexpected("value", "a whole number, 0 or more")
}

fn positive(row: Row) -> Positive {
  if value(row).to_int() is some(number) and number >= 1 { return number }
  fail row.unexpected("value", "a whole number, 1 or more")
}

fn day_of_month(row: Row) -> time.Day {
  if value(row).to_int() is some(number) and 1 <= number <= 31 { return number }
  fail row.unexpected("value", "a day of the month, from 1 to 31")
}

fn weekend(row: Row) -> Weekend {
  if value(row) == "none" { return [] }
  if weekdays(value(row)) is some(days) and Weekend.of(days) is some(closed) { return closed }
  fail row.unexpected("value", "one to six weekdays such as \"sat sun\", or \"none\"")
}

fn closing_days(row: Row) -> ClosingDays {
  weekdays(value(row)) else fail row.unexpected("value", "weekdays such as \"tue fri\"")
}

fn weekdays(text: Str) -> ClosingDays? {
  var days = List<Weekday>()
  for word in text.words() { days.push_unique(try Weekday.from_name(word)) }
  ClosingDays.of(days)
}

// The comparison has to be spelled out, since a total can land exactly on a round threshold.
fn threshold(row: Row) -> Threshold {
  match row.words_and_amount("value") {
    some(("over", limit)) => :over(limit)
    some(("at least", limit)) => :at_least(limit)
    else => fail row.unexpected("value", "\"over AMOUNT\" or \"at least AMOUNT\"")
  }
}

fn switch_start(row: Row) -> SwitchStart {
  match value(row).words().list() {
    ["next", "day"] => :after_days(1)
    ["next", name] if Length.from_name(name) is some(period) => :next(period)
    ["after", number, "days"] if number.to_int() is some(days) and days >= 1 => :after_days(days)
    ["never"] => :not_at_all
    else => fail row.unexpected(
      "value",
      "\"next day\" (or month, quarter or year), \"after N days\" or \"never\"",
    )
  }
}

fn penalty_tiers(row: Row) -> Tiers {
  tiers(value(row)) else fail row.unexpected(
    "value",
    "tiers such as \"1:2% 6:5% 16:10%\", with days that rise from 1 and rates from 0% to 100%",
  )
}

fn tiers(text: Str) -> Tiers? {
  var found = List<Tier>()
  for word in text.words() {
    (days, rate) = word.cut(':')
    days_late = try Positive.of(try days.parse_digits(10))
    found.push(Tier { days_late, rate: try money.parse_percent(try rate) })
  }

  Tiers.of(found)
}

fn shortfall_allowed(row: Row) -> Allowance? {
  if value(row) == "none" { return none }
  if allowance(value(row)) is some(allowed) { return allowed }
  fail row.unexpected(
    "value",
    "\"none\", or a limit such as \"100.00 or 2% by day 15\", with 0% to 100% and a day from 1 to 31",
  )
}

fn allowance(text: Str) -> Allowance? {
  [amount, "or", percent, "by", "day", day] = text.words().list() else return none
  Allowance {
    amount: try money.parse(amount),
    of_deposit: try money.parse_percent(percent),
    by_day: try time.Day.of(try day.parse_digits(10)),
  }
}
