// Compares the deposits with a slow model, which lives through the calendar a day at a time. The
// model is written from README.md, and shares none of the program's code.
import time { Date }
import ./deadlines { Calendar }
import ./deposits { Deposit }
import ./ledger
import ./rules
import ./samples { date }

// Days are counted from 2026-01-01, a Thursday. Events crowd around two year ends, so that they
// often meet.
type Offset = Int where 0 <= it <= 45
type Small = Int where 1 <= it <= 6
type Few = Int where 0 <= it <= 2
type Months = Int where 1 <= it <= 13

data When { is_second_year: Bool, offset: Offset }

fn When.day(self) -> Int {
  355 + @offset + if @is_second_year { 365 } else { 0 }
}

const last_day = 820

fn date_of(day: Int) -> Date { Date.from_day_number(date("2026-01-01").day_number() + day) }

fn weekday_of(day: Int) -> Str { ["thu", "fri", "sat", "sun", "mon", "tue", "wed"][day % 7] }

data Limit { is_inclusive: Bool, halves: Small }

fn Limit.is_met(self, total: Int) -> Bool { total + Int(@is_inclusive) > @halves * 2 }

fn Limit.cell(self) -> Text {
  "{if @is_inclusive { "at least" } else { "over" }} {@halves * 2}"
}

// One value for each rule that may change on any day.
data Terms {
  lookback_months: Months,
  lookback_gap: Few,
  lookback: Limit,
  next_day: Limit,
  due_day: time.Day,
  closes: Few,
  business_days: Small,
  weekend: Few,
  switch_start: Small,
  switch_years: Few,
}

const closing_days: [Str; 3] = ["tue fri", "sun", "mon wed thu"]
const weekends: [Str; 3] = ["sat sun", "fri", "none"]

const switch_starts: [Str; 6] = [
  "next day", "after 4 days", "next month", "next quarter", "next year", "never",
]

fn Terms.rows(self, from: Date) -> Text {
  """
    lookback_months,{from},{@lookback_months}
    lookback_gap_months,{from},{@lookback_gap}
    lookback_threshold,{from},{@lookback.cell()}
    next_day_threshold,{from},{@next_day.cell()}
    monthly_due_day,{from},{@due_day}
    twice_weekly_closes,{from},{closing_days[@closes]}
    twice_weekly_business_days,{from},{@business_days}
    weekend,{from},{weekends[@weekend]}
    switch_starts,{from},{switch_starts[@switch_start - 1]}
    switch_years,{from},{@switch_years}

    """
}

data World {
  months_per_report: Int,
  terms: Map<Int, Terms>,
  withheld: Map<Int, Int>,
  holidays: Set<Int>,
}

fn World.terms_on(self, day: Int) -> Terms {
  @terms[@terms.keys().filter(from => from <= day).max() else panic("day 0 has terms")]
}

fn month_of(day: Int) -> Int { date_of(day).year * 12 + date_of(day).month - 1 }

fn World.is_working(self, day: Int) -> Bool {
  not @holidays.has(day) and not weekends[@terms_on(day).weekend].contains(weekday_of(day))
}

fn first_after(day: Int, fits: fn(Int) -> Bool) -> Int {
  var later = day + 1
  while not fits(later) { later += 1 }
  later
}

// Money that accumulates together. `crossed` is the day on which it crossed the next-day threshold.
data Pot { is_monthly: Bool, days: List<Int> = [], closed: Int? = none, crossed: Int? = none }

fn World.total(self, days: [Int]) -> Int { days.sum(day => @withheld[day]) }

// The first day of the switch that a crossing causes, if that switch has started by `day`.
fn World.switched_since(self, crossed: Int, day: Int) -> Int? {
  terms = @terms_on(crossed)
  if terms.switch_start == 6 { return none }
  if date_of(day).year > date_of(crossed).year + terms.switch_years { return none }
  start = first_after(crossed, later => match terms.switch_start {
    1 => true
    2 => later == crossed + 4
    3 => month_of(later) != month_of(crossed)
    4 => month_of(later) / 3 != month_of(crossed) / 3
    else => month_of(later) / 12 != month_of(crossed) / 12
  })

  if start <= day { start } else { none }
}

// Whether `day` is under the monthly schedule, and the amount that decided it.
fn World.schedule(self, day: Int, pots: [Pot]) -> (Bool, Int) {
  terms = @terms_on(day)
  end = date_of(day).year * 12 - terms.lookback_gap
  total =
    @total(@withheld.keys().filter(past => end - terms.lookback_months <= month_of(past) < end))
  if terms.lookback.is_met(total) { return (false, total) }

  switches = pots.filter_map(pot => (try @switched_since(try pot.crossed, day), @total(pot.days)))
  first = switches.min_by(switch => switch.0) else return (true, total)
  (false, first.1)
}

fn World.pots(self) -> List<Pot> {
  var pots = List<Pot>()
  for day in 355..=last_day {
    if @withheld.has(day) {
      (is_monthly, _) = @schedule(day, pots)
      joins = pots.last() is some(pot) and pot.closed is none and pot.is_monthly == is_monthly
      if not joins { pots.push(Pot { is_monthly }) }
      pots[pots.size - 1].days.push(day)
    }

    for edit pot in pots {
      if pot.closed is not none { continue }
      terms = @terms_on(day)
      if terms.next_day.is_met(@total(pot.days)) { pot.crossed = day }
      period_ends = if pot.is_monthly {
        month_of(day + 1) != month_of(day)
      } else {
        closing_days[terms.closes].contains(weekday_of(day))
      }

      if period_ends or pot.crossed is not none { pot.closed = day }
    }
  }

  pots
}

fn World.deadline(self, pot: Pot) -> Int {
  closed = pot.closed else panic("every period has ended by the last day")
  terms = @terms_on(closed)
  if pot.crossed is not none { return first_after(closed, day => @is_working(day)) }
  if pot.is_monthly {
    due = first_after(
      closed,
      day => date_of(day).day == terms.due_day or month_of(day + 1) != month_of(day),
    )
    return first_after(due - 1, day => @is_working(day))
  }

  var due = closed
  for _ in 0..terms.business_days { due = first_after(due, day => @is_working(day)) }
  due
}

fn World.expected(self) -> List<Text> {
  pots = @pots()
  var lines = List<Text>()
  for pot in pots {
    for _, days in pot.days.group_by(day => month_of(day) / @months_per_report) {
      cause = if pot.crossed is none { @schedule(days[0], pots).1 } else { @total(pot.days) }
      lines.push("{days.map(day => date_of(day))} due {date_of(@deadline(pot))} for {cause}.00")
    }
  }

  lines
}

fn describe(deposit: Deposit) -> Text {
  cause = match deposit.reason {
    :scheduled(:lookback(found)) => found.total
    :scheduled(:switch(switch)) => switch.crossing.total
    :next_day(crossing) => crossing.total
  }

  "{deposit.days.map(day => day.date)} due {deposit.deadline.date} for {cause}"
}

test "the deposits, deadlines and causes match the model's" (
  reporting: Few,
  first_terms: Terms,
  changes: List<(When, Terms)>,
  amounts: List<(When, Small)>,
  holidays: List<When>,
) {
  var world = World {
    months_per_report: [1, 3, 12][reporting],
    terms: Map.of_pairs([(0, first_terms)]),
    withheld: Map(),
    holidays: Set.of(holidays.map(when => when.day())),
  }

  for (when, terms) in changes { world.terms[when.day()] = terms }
  for (when, amount) in amounts { world.withheld[when.day()] = amount }

  var rules_text =
    "rule,from,value\nreporting_period,2026-01-01,{["month", "quarter", "year"][reporting]}\n"
  for day, terms in world.terms { rules_text.add(terms.rows(date_of(day))) }
  var withheld_text = "date,amount\n2024-01-01,0\n"
  for day, amount in world.withheld { withheld_text.add("{date_of(day)},{amount}\n") }
  calendar = Calendar {
    rules: rules.parse(rules_text),
    holidays: Set.of(holidays.map(when => date_of(when.day()))),
  }

  planned = deposits.plan(ledger.parse(withheld_text), calendar)
  expect planned.map(deposit => describe(deposit)) == world.expected()
}
