// A plain model of what --as-of and --penalties add to a report. It works in whole cents from the
// printed deposits and late payments, as staff would by hand, and shares none of the program's
// code.
import time { Date }
import ./printed { Printed, PrintedDeposit }
import ../samples { date }

// Percentages are in hundredths.
pub type Rate = Int where 0 <= it <= 10_000
type DaysLate = Int where 2 <= it <= 40
type Allowed = Int where 0 <= it <= 400

// One row for each of the two rules.
pub data Terms {
  first_rate: Rate,
  later_rates: Map<DaysLate, Rate>,
  allowance: (Allowed, Rate, time.Day)?,
}

fn decimal(hundredths: Int) -> Text { "{hundredths / 100}.{(hundredths % 100).zero_pad(2)}" }

fn shown(cents: Int) -> Text { "{(cents / 100).with_commas()}.{(cents % 100).zero_pad(2)}" }

pub fn Terms.rows(self, from: Str) -> Text {
  later = @later_rates.keys().sorted().map(days => " {days}:{decimal(@later_rates[days])}%")
  allowed = match @allowance {
    some((cents, rate, day)) => "{decimal(cents)} or {decimal(rate)}% by day {day}"
    none => "none"
  }

  "penalty_tiers,{from},1:{decimal(@first_rate)}%{later.join("")}\nshortfall_allowed,{from},{allowed}\n"
}

fn Terms.rate(self, days_late: Int) -> Rate {
  var rate: Rate = @first_rate
  for days in 2..=min(days_late, 40) { rate = @later_rates.get(days) else rate }
  rate
}

fn next(day: Date) -> Date {
  day.plus_days(1) else panic("the model's dates are near 2028")
}

fn titled(day: Date) -> Text {
  "{["Mon", "Tue", "Wed", "Thu", "Fri", "Sat", "Sun"][day.weekday() - 1]} {day}"
}

fn Terms.make_up_date(self, row: PrintedDeposit, short: Int, holidays: [Date]) -> Date? {
  (cents, rate, by_day) = try @allowance
  if short > cents and short * 10_000 > row.cents * rate { return none }

  var day = date(row.deadline)
  while day.month == date(row.deadline).month { day = next(day) }
  while day.day < by_day and next(day).month == day.month { day = next(day) }
  while day.weekday() >= 6 or holidays.has(day) { day = next(day) }
  day
}

pub fn opening_lines(calendar: Printed, as_of: Date) -> List<Text> {
  overdue = calendar.deposits.sum(row => row.overdue_cents)
  due_next = match calendar.deposits.first_where(row => row.to_pay_cents > 0) {
    some(first) => {
      due = calendar.deposits.filter(row => row.deadline == first.deadline)
      "{shown(due.sum(row => row.to_pay_cents))} on {titled(date(first.deadline))}"
    }
    none => "nothing"
  }

  ["As of {titled(as_of)}", "Overdue: {shown(overdue)}", "Due next: {due_next}"]
}

// The rows of Penalties, with one space between words. `terms_on` gives the terms for a deadline,
// and the line of their first row.
pub fn penalty_rows(
  calendar: Printed,
  as_of: Date,
  holidays: [Date],
  terms_on: fn(Date) -> (Terms, Int),
) -> List<Text> {
  var rows = List<Text>(), total = 0
  for at, row in calendar.deposits {
    deadline = date(row.deadline)
    (terms, line) = terms_on(deadline)
    late = calendar.late.filter(share => share.deposit == at + 1)
    var parts = late.map(share => (titled(date(share.paid)), date(share.paid), share.cents))
    if row.overdue_cents > 0 { parts.push(("not yet", as_of, row.overdue_cents)) }

    make_up = terms.make_up_date(row, row.late_cents + row.overdue_cents, holidays)
    for (paid, until, cents) in parts {
      days = deadline.through(until).size - 1
      start = "{at + 1} {titled(deadline)} {paid} {shown(cents)} {days}"
      if make_up is some(limit) and parts.all(part => part.1 <= limit) {
        verb = if row.overdue_cents > 0 { "make" } else { "made" }
        rows.push("{start} 0.00 {verb} up by {titled(limit)} [shortfall_allowed, line {line + 1}]")
      } else {
        penalty = (cents * terms.rate(days) + 5000) / 10_000
        total += penalty
        rows.push(
          "{start} {shown(penalty)} {decimal(terms.rate(days))}% [penalty_tiers, line {line}]"
        )
      }
    }
  }

  if not rows.is_empty() { rows.push("Total {shown(total)}") }
  rows
}
