// Compares the deposits with a slow model, which lives through the calendar a day at a time. The
// model is written from README.md, and shares none of the program's code.
import time { Date }
import ./deadlines { Calendar }
import ./deposits { Deposit }
import ./ledger
import ./rules
import ./samples { date }

// Days are counted from 2026-01-01, a Thursday. Events crowd around two year ends and the quarter
// end between them, so that they often meet.
type Offset = Int where 0 <= it <= 45
type Small = Int where 1 <= it <= 6
type Few = Int where 0 <= it <= 2
type Months = Int where 1 <= it <= 13
type Total = Int where 0 <= it <= 13

data When { season: Few, offset: Offset }

// 2027-01-01, 2027-04-01 and 2028-01-01.
const turns: [Int; 3] = [365, 455, 730]

fn When.day(self) -> Int { turns[@season] - 10 + @offset }

const last_day = 820

fn date_of(day: Int) -> Date { Date.from_day_number(date("2026-01-01").day_number() + day) }

fn weekday_of(day: Int) -> Str { ["thu", "fri", "sat", "sun", "mon", "tue", "wed"][day % 7] }

data Limit { is_inclusive: Bool, halves: Small }

fn Limit.is_met(self, total: Int) -> Bool { total + Int(@is_inclusive) > @halves * 2 }

fn Limit.cell(self) -> Text {
  "{if @is_inclusive { "at least" } else { "over" }} {@halves * 2}"
}

// One value for each rule that may change on any day.
data Terms {
  lookback_months: Months,
  lookback_gap: Few,
  lookback: Limit,
  next_day: Limit,
  due_day: time.Day,
  closes: Few,
  business_days: Small,
  weekend: Few,
  switch_start: Small,
  switch_years: Few,
}

const closing_days: [Str; 3] = ["tue fri", "sun", "mon wed thu"]
const weekends: [Str; 3] = ["sat sun", "fri", "none"]

const switch_starts: [Str; 6] = [
  "next day", "after 4 days", "next month", "next quarter", "next year", "never",
]

fn Terms.rows(self, from: Date) -> Text {
  """
    lookback_months,{from},{@lookback_months}
    lookback_gap_months,{from},{@lookback_gap}
    lookback_threshold,{from},{@lookback.cell()}
    next_day_threshold,{from},{@next_day.cell()}
    monthly_due_day,{from},{@due_day}
    twice_weekly_closes,{from},{closing_days[@closes]}
    twice_weekly_business_days,{from},{@business_days}
    weekend,{from},{weekends[@weekend]}
    switch_starts,{from},{switch_starts[@switch_start - 1]}
    switch_years,{from},{@switch_years}

    """
}

table Reporting | months: Int {
  month         | 1
  quarter       | 3
  year          | 12
}

// Each Map's keys are days.
data World {
  reporting: Map<Int, Reporting>,
  terms: Map<Int, Terms>,
  lookback_totals: Map<Int, Int> = Map(),
  earlier_accumulations: Map<Int, Int> = Map(),
  withheld: Map<Int, Int> = Map(),
  holidays: Set<Int>,
}

fn latest(starts: [Int], day: Int) -> Int? { starts.filter(from => from <= day).max() }

fn World.terms_on(self, day: Int) -> Terms {
  @terms[latest(@terms.keys(), day) else panic("day 0 has terms")]
}

fn World.reporting_label(self, day: Int) -> Text {
  month = date_of(day).year_month()
  match @reporting[latest(@reporting.keys(), day) else panic("day 0 has a reporting period")] {
    :month => "{month}"
    :quarter => "{month.year}-Q{(month.month - 1) / 3 + 1}"
    :year => "{month.year}"
  }
}

fn month_of(day: Int) -> Int { date_of(day).year * 12 + date_of(day).month - 1 }

fn World.is_working(self, day: Int) -> Bool {
  not @holidays.has(day) and not weekends[@terms_on(day).weekend].contains(weekday_of(day))
}

fn first_after(day: Int, fits: fn(Int) -> Bool) -> Int {
  var later = day + 1
  while not fits(later) { later += 1 }
  later
}

// Money that accumulates together. `crossed` is the day on which it crossed the next-day threshold.
data Pot { is_monthly: Bool, days: List<Int> = [], closed: Int? = none, crossed: Int? = none }

fn World.total(self, days: [Int]) -> Int { days.sum(day => @withheld[day]) }

// The first day of the switch that a crossing causes, if that switch has started by `day`.
fn World.switched_since(self, crossed: Int, day: Int) -> Int? {
  terms = @terms_on(crossed)
  if terms.switch_start == 6 { return none }
  if date_of(day).year > date_of(crossed).year + terms.switch_years { return none }
  start = first_after(crossed, later => match terms.switch_start {
    1 => true
    2 => later == crossed + 4
    3 => month_of(later) != month_of(crossed)
    4 => month_of(later) / 3 != month_of(crossed) / 3
    else => month_of(later) / 12 != month_of(crossed) / 12
  })

  if start <= day { start } else { none }
}

fn World.lookback_total(self, day: Int) -> Int {
  year = date_of(day).year
  if latest(@lookback_totals.keys().filter(from => date_of(from).year == year), day) is some(from) {
    return @lookback_totals[from]
  }

  terms = @terms_on(day)
  end = year * 12 - terms.lookback_gap
  @total(@withheld.keys().filter(past => end - terms.lookback_months <= month_of(past) < end))
}

// The day and the total of each large accumulation, with the stated ones first.
fn World.crossings(self, pots: [Pot]) -> List<(Int, Int)> {
  @earlier_accumulations.map((day, total) => (day, total)).sorted()
    + pots.filter_map(pot => (try pot.crossed, @total(pot.days)))
}

// Whether `day` is under the monthly schedule, and the amount that decided it.
fn World.schedule(self, day: Int, pots: [Pot]) -> (Bool, Int) {
  total = @lookback_total(day)
  if @terms_on(day).lookback.is_met(total) { return (false, total) }

  switches = @crossings(pots).filter_map(((on, amount)) => (try @switched_since(on, day), amount))
  first = switches.min_by(switch => switch.0) else return (true, total)
  (false, first.1)
}

fn World.pots(self) -> List<Pot> {
  var pots = List<Pot>()
  for day in 355..=last_day {
    if @withheld.has(day) {
      (is_monthly, _) = @schedule(day, pots)
      joins = pots.last() is some(pot) and pot.closed is none and pot.is_monthly == is_monthly
      if not joins { pots.push(Pot { is_monthly }) }
      pots[pots.size - 1].days.push(day)
    }

    for edit pot in pots {
      if pot.closed is not none { continue }
      terms = @terms_on(day)
      if terms.next_day.is_met(@total(pot.days)) { pot.crossed = day }
      period_ends = if pot.is_monthly {
        month_of(day + 1) != month_of(day)
      } else {
        closing_days[terms.closes].contains(weekday_of(day))
      }

      if period_ends or pot.crossed is not none { pot.closed = day }
    }
  }

  pots
}

fn World.deadline(self, pot: Pot) -> Int {
  closed = pot.closed else panic("every period has ended by the last day")
  terms = @terms_on(closed)
  if pot.crossed is not none { return first_after(closed, day => @is_working(day)) }
  if pot.is_monthly {
    due = first_after(
      closed,
      day => date_of(day).day == terms.due_day or month_of(day + 1) != month_of(day),
    )
    return first_after(due - 1, day => @is_working(day))
  }

  var due = closed
  for _ in 0..terms.business_days { due = first_after(due, day => @is_working(day)) }
  due
}

fn World.expected(self) -> List<Text> {
  pots = @pots()
  var lines = List<Text>()
  for pot in pots {
    for label, days in pot.days.group_by(day => @reporting_label(day)) {
      cause = if pot.crossed is none { @schedule(days[0], pots).1 } else { @total(pot.days) }
      due = date_of(@deadline(pot))
      lines.push("{label} {days.map(day => date_of(day))} due {due} for {cause}.00")
    }
  }

  lines
}

fn describe(deposit: Deposit) -> Text {
  cause = match deposit.reason {
    :scheduled(:lookback(found)) => found.total
    :scheduled(:switch(switch)) => switch.crossing.total
    :next_day(crossing) => crossing.total
  }

  days = deposit.days.map(day => day.date)
  "{deposit.reporting_period} {days} due {deposit.deadline.date} for {cause}"
}

// What a test generates. `reporting` has the first length, and then one for each of the `turns`.
data Story {
  reporting: [Reporting; 4],
  first_terms: Terms,
  changes: List<(When, Terms)>,
  lookback_totals: List<(When, Total)> where it.size <= 3,
  earlier_accumulations: List<(When, Few)> where it.size <= 2,
  amounts: List<(When, Small)>,
  holidays: List<When>,
}

fn Story.world(self) -> World {
  var world = World {
    reporting: Map.of_pairs([(0, @reporting[0])]),
    terms: Map.of_pairs([(0, @first_terms)]),
    holidays: Set.of(@holidays.map(when => when.day())),
  }

  // The rules table refuses a change on a day that doesn't start both kinds of period.
  var length = @reporting[0]
  for at, day in turns {
    next = @reporting[at + 1]
    if month_of(day) % max(length.months, next.months) != 0 { continue }
    world.reporting[day] = next
    length = next
  }

  for (when, terms) in @changes { world.terms[when.day()] = terms }
  for (when, total) in @lookback_totals { world.lookback_totals[when.day()] = total }
  for (when, amount) in @amounts { world.withheld[when.day()] = amount }

  // These may come before the daily totals. Each is `excess` above the least that crosses.
  for (when, excess) in @earlier_accumulations {
    day = when.day() - 30
    limit = world.terms_on(day).next_day
    world.earlier_accumulations[day] = limit.halves * 2 + Int(not limit.is_inclusive) + excess
  }

  world
}

fn World.rules_file(self) -> Text {
  var text = "rule,from,value\n"
  for day, length in @reporting { text.add("reporting_period,{date_of(day)},{length.name}\n") }
  for day, terms in @terms { text.add(terms.rows(date_of(day))) }
  for day, total in @lookback_totals { text.add("lookback_total,{date_of(day)},{total}\n") }
  for day, total in @earlier_accumulations {
    text.add("earlier_accumulation,{date_of(day)},{total}\n")
  }

  text
}

fn World.planned(self) -> List<Deposit> {
  rows = @withheld.map((day, amount) => "{date_of(day)},{amount}\n")
  calendar = Calendar {
    rules: rules.parse(@rules_file()),
    holidays: Set.of(@holidays.map(day => date_of(day))),
  }

  deposits.plan(ledger.parse("date,amount\n2024-01-01,0\n{rows.join("")}"), calendar)
}

test "the deposits, deadlines and causes match the model's" (story: Story) {
  world = story.world()
  expect world.planned().map(deposit => describe(deposit)) == world.expected()
}
