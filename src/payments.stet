// The payments that staff have recorded.
import time { Date }
import ./dates { Period }
import ./money { Amount, Money }
import ./sheet { Row }

// When the tax that a payment is for was withheld.
pub type Target = day(Date) | period(Period) | any_time

pub data Payment { line: Int, date: Date, amount: Amount, target: Target }

// Rows after `as_of` are checked like the rest, and then left out.
pub fn parse(text: Str, as_of: Date? = none) -> List<Payment> {
  var payments = List<Payment>(), total: Money = 0

  // "for" may be blank, but its column is required, so that a misspelled heading isn't ignored.
  sheet.each_row_with_amount(text, ["date", "amount", "for"], (row, amount) => {
    row.add_to_total(edit total, amount)
    payments.push(Payment { line: row.line, date: row.date("date"), amount, target: target(row) })
  })

  made_by(as_of, payments)
}

fn made_by(as_of: Date?, payments: [Payment]) -> List<Payment> {
  claim result == payments.filter(payment => not (as_of is some(last) and last < payment.date))

  payments.filter(payment => dates.has_happened_by(payment.date, as_of))
}

fn target(row: Row) -> Target {
  text = row.cell("for")
  if text.is_empty() { return :any_time }
  if Date.parse(text) is some(date) { return :day(date) }
  period = dates.parse_period(text)
    else fail row.unexpected("for", "one of the forms 2027-03-05, 2027-03, 2027-Q1 and 2027")
  :period(period)
}

pub fn month_target(month: time.YearMonth) -> Target { :period(:month(month.year, month.month)) }

spec fn Target.includes(self, date: Date) -> Bool {
  match self {
    :day(day) => date == day
    :period(period) => period.has(date)
    :any_time => true
  }
}

pub spec fn Target.overlaps(self, first: Date, last: Date) -> Bool {
  opaque
  any date: Date { first <= date <= last and @includes(date) }
}

// Every target that includes a day from `first` to `last`.
pub fn targets_over(first: Date, last: Date) -> List<Target> {
  require first <= last
  claim every target: Target { result.has(target) == target.overlaps(first, last) }

  var targets = List<Target>()
  dates_between = first.through(last)
  for at, date in dates_between {
    invariant every target: Target {
      targets.has(target) == any done in dates_between[..at] { target.includes(done) }
    }

    targets.extend(targets_on(date).filter(target => not targets.has(target)))
  }

  targets
}

fn targets_on(date: Date) -> List<Target> {
  claim every target: Target { result.has(target) == target.includes(date) }

  [
    :day(date),
    :period(dates.period_of(date, :month)),
    :period(dates.period_of(date, :quarter)),
    :period(dates.period_of(date, :year)),
    :any_time,
  ]
}

// The most days that a target can include. Claims compare targets by this, and not by `breadth`.
pub spec fn Target.most_days(self) -> Int {
  match self {
    :day(_) => 1
    :period(:month(_, _)) => 31
    :period(:quarter(_, _)) => 92
    :period(:year(_)) => 366
    :any_time => 366 * 10_000
  }
}

// Ranks targets from the narrowest to the widest.
pub table breadth(target: Target) -> Int {
  :day(_)                 => 0
  :period(:month(_, _))   => 1
  :period(:quarter(_, _)) => 2
  :period(:year(_))       => 3
  :any_time               => 4
}
