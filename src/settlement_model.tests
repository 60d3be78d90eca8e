// Compares the payments with a slow model, which pays one unit at a time. The model shares none of
// the code that applies payments.
import time
import ./dates
import ./deposits { Deposit }
import ./money { Money }
import ./planning { payments_from, planned_from }
import ./samples { date, day_from, rules_with }
import ./settlement { settle }

// Days are counted from this one, so that they cross the end of a quarter.
pub const day_zero = date("2027-03-25")

pub type Offset = Int where 0 <= it <= 14
pub type Units = Int where 1 <= it <= 5
pub type Breadth = Int where 0 <= it <= 4

// What the column "for" would say of a day, at each breadth.
pub fn label(day: time.Date, breadth: Breadth) -> Text {
  [
    "{day}",
    "{day.year_month()}",
    if day.month == 3 { "2027-Q1" } else { "2027-Q2" },
    "2027",
    "",
  ][breadth]
}

data Paid { on: Offset, units: Units, about: Offset, breadth: Breadth }

fn Paid.date(self) -> time.Date { day_from(day_zero, @on) }

// What its column "for" says.
fn Paid.mark(self) -> Text { label(day_from(day_zero, @about), @breadth) }

fn Paid.is_for(self, deposit: Deposit) -> Bool {
  days = deposit.first_day().through(deposit.last_day())
  days.any(day => label(day, @breadth) == @mark())
}

fn Paid.is_for_month(self, month: Int) -> Bool {
  @breadth == 1 and day_from(day_zero, @about).month == month
}

// The deadline of each unit of a deposit that no payment for one of its days covers.
fn wants(deposit: Deposit, units: [Paid]) -> List<time.Date> {
  by_day = units.count(unit => unit.breadth == 0 and unit.is_for(deposit))
  var wanted = List<time.Date>()
  while Money(wanted.size + by_day) < deposit.amount() { wanted.push(deposit.deadline.date) }
  wanted
}

fn wants_in(month: Int, later: [Deposit], units: [Paid]) -> List<time.Date> {
  later.filter(other => other.last_day().month == month).flat_map(other => wants(other, units))
}

// Tries giving `deposit` more and more of a month's units, for as long as nobody is late.
fn spare_on_time(month: Int, deposit: Deposit, later: [Deposit], units: [Paid]) -> Int {
  paid_on = units.filter(unit => unit.is_for_month(month)).map(unit => unit.date()).sorted()
  var wanted = wants_in(month, later, units), spare = 0
  while wanted.size < paid_on.size {
    wanted.insert(0, deposit.deadline.date)
    for at, deadline in wanted {
      if paid_on[at] > deadline { return spare }
    }

    spare += 1
  }

  spare
}

// How many of March's units a deposit can take, if it spans two months and overtakes one in March.
fn spare_in_march(deposit: Deposit, later: [Deposit], units: [Paid]) -> Int? {
  if deposit.first_day().month == deposit.last_day().month { return none }
  if later.all(other => other.first_day() > deposit.first_day()) { return none }
  beyond_wants = units.count(unit => unit.is_for_month(3)) - wants_in(3, later, units).size
  beyond_april = wants(deposit, units).size - spare_on_time(4, deposit, later, units)
  max(spare_on_time(3, deposit, later, units), min(beyond_wants, beyond_april))
}

// The units that each deposit takes. Given those that it `usually` would, a spanning one gives way.
fn pay_by_unit(due: [Deposit], paid: [Paid], usually: List<List<Paid>>?) -> List<List<Paid>> {
  var units = copy paid, received = List<List<Paid>>()
  for at, deposit in due {
    var spare = spare_in_march(deposit, due[at + 1..], units), taken = List<Paid>()
    while Money(taken.size) < deposit.amount() and units.any(unit => unit.is_for(deposit)) {
      chosen = units.find_min_by(
        unit => (
          not unit.is_for(deposit),
          due[at + 1..].any(later => unit.is_for(later)),
          unit.date() > deposit.deadline.date,
          if spare is some(left) and unit.is_for_month(3) {
            if left > 0 { 0 } else { 2 }
          } else {
            1
          },
          unit.breadth,
          unit.on,
          unit.about,
        )
      ) else panic("there is a unit")
      if units[chosen].is_for_month(3) { spare = spare.map(left => left - 1) }
      taken.push(units.remove(chosen))
    }

    if usually is some(usual) and deposit.first_day().month != deposit.last_day().month {
      give_way_by_unit(at, due, usual, edit taken, edit units)
    }

    received.push(taken)
  }

  received
}

// The deposit `at` gives back a unit that another needs, for as long as it can take one instead
// that would be left over. It's the only one that spans two months.
fn give_way_by_unit(
  at: Int,
  due: [Deposit],
  usual: [List<Paid>],
  edit taken: List<Paid>,
  edit units: List<Paid>,
) {
  var needs = Map.of_pairs([(3, Money(0)), (4, Money(0))])
  for later in at + 1..due.size {
    by_other_marks = Money(usual[later].count(unit => unit.breadth != 1))
    needs[due[later].first_day().month] += due[later].amount() - by_other_marks
  }

  for (needed, other) in [(3, 4), (4, 3)] {
    while Money(units.count(unit => unit.is_for_month(needed))) < needs[needed]
        and Money(units.count(unit => unit.is_for_month(other))) > needs[other]
        and taken.find_last_where(unit => unit.is_for_month(needed)) is some(last) {
      units.push(taken.remove(last))
      chosen = units.find_min_by(
        unit => (
          not unit.is_for_month(other),
          unit.date() > due[at].deadline.date,
          due.any(deposit => unit.is_for(deposit) and unit.date() <= deposit.deadline.date),
          unit.on,
        )
      ) else panic("there is a unit")
      taken.push(units.remove(chosen))
    }
  }
}

test "payments go where a model that pays one unit at a time puts them" (
  withheld: Map<Offset, Units>,
  paid: List<Paid>,
  reporting: dates.Length,
  business_days: Units,
) {
  expect_same_as_model(withheld, paid, reporting, business_days)
}

// Scattered days seldom make such a deposit. This one is withheld on March 31 and April 1.
test "payments match the model's where a deposit that spans two months overtakes others" (
  withheld: Map<Offset, Units>,
  paid: List<Paid>,
  by_month: [(Offset, Units, Offset); 6],
) {
  var busy = withheld
  for (offset, units) in [(5, 2), (6, 4), (7, 3)] { busy[offset] = units }
  more = by_month.map(((on, units, about)) => Paid { on, units, about, breadth: 1 })
  expect_same_as_model(busy, paid + more, :year, 5)
}

fn expect_same_as_model(
  withheld: Map<Offset, Units>,
  paid: [Paid],
  reporting: dates.Length,
  business_days: Units,
) {
  rules_text = rules_with(
    "lookback_total,2027-01-01,60000\nnext_day_threshold,2027-01-01,over 4\n"
      + "twice_weekly_business_days,2027-01-01,{business_days}\n"
      + "reporting_period,2027-01-01,{reporting.name}"
  )
  rows = withheld.map((offset, units) => "{day_from(day_zero, offset)},{units}\n").join("")
  planned = planned_from(rows, rules_text)

  due = planned.sorted_by(deposit => deposit.deadline.date)
  units = paid.flat_map(each => List.filled(each.units, each))
  var received = pay_by_unit(due, units, none)
  used = received.sum(taken => taken.size)
  mended = pay_by_unit(due, units, received)
  if mended.sum(taken => taken.size) > used { received = mended }

  var owed = List<Money>(), late = List<Money>()
  for at, deposit in due {
    owed.push(deposit.amount() - Money(received[at].size))
    late.push(Money(received[at].count(unit => unit.date() > deposit.deadline.date)))
  }

  lines = paid.map(each => "{each.date()},{each.units},{each.mark()}\n")
  accounts = settle(planned, payments_from(lines.join(""))).accounts
  expect accounts.map(account => Money(account.unpaid)) == owed
  expect accounts.map(account => account.late_shares().sum(share => share.amount)) == late
}
