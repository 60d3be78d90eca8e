// Compares the deposits with a slow model, which lives through the calendar a day at a time. The
// model is written from README.md, and shares none of the program's code.
import time { Date }
import ./deposits { Deposit }
import ./planning { planned_from }
import ./report
import ./samples { date }
import ./schedules
import ./settlement

// Days are counted from 2026-01-01, a Thursday. Events crowd around two year ends and the quarter
// end between them, so that they often meet.
type Offset = Int where 0 <= it <= 45
type Small = Int where 1 <= it <= 6
type Few = Int where 0 <= it <= 2
type Months = Int where 1 <= it <= 13
type Total = Int where 0 <= it <= 13

data When { season: Few, offset: Offset }

// 2027-01-01, 2027-04-01 and 2028-01-01.
const turns: [Int; 3] = [365, 455, 730]

fn When.day(self) -> Int { turns[@season] - 10 + @offset }

const last_day = 820

fn date_of(day: Int) -> Date { Date.from_day_number(date("2026-01-01").day_number() + day) }

fn weekday_of(day: Int) -> Str { ["thu", "fri", "sat", "sun", "mon", "tue", "wed"][day % 7] }

fn with_weekday(day: Int) -> Text {
  "{weekday_of(day)[..1].upper_ascii()}{weekday_of(day)[1..]} {date_of(day)}"
}

data Limit { is_inclusive: Bool, halves: Small }

fn Limit.is_met(self, total: Int) -> Bool { total + Int(@is_inclusive) > @halves * 2 }

fn Limit.verdict(self, total: Int) -> Text {
  words = if @is_inclusive { ["under", "at least"] } else { ["not over", "over"] }
  "{words[Int(@is_met(total))]} {@halves * 2}.00"
}

fn Limit.cell(self) -> Text {
  "{if @is_inclusive { "at least" } else { "over" }} {@halves * 2}"
}

// One value for each rule that may change on any day.
data Terms {
  lookback_months: Months,
  lookback_gap: Few,
  lookback: Limit,
  next_day: Limit,
  due_day: time.Day,
  closes: Few,
  business_days: Small,
  weekend: Few,
  switch_start: Small,
  switch_years: Few,
}

const closing_days: [Str; 3] = ["tue fri", "sun", "mon wed thu"]
const weekends: [Str; 3] = ["sat sun", "fri", "none"]

const switch_starts: [Str; 6] = [
  "next day", "after 4 days", "next month", "next quarter", "next year", "never",
]

// A row of the rules table.
data Row { rule: Text, from: Int, value: Text }

fn Terms.rows(self, from: Int) -> List<Row> {
  [
    Row { rule: "lookback_months", from, value: "{@lookback_months}" },
    Row { rule: "lookback_gap_months", from, value: "{@lookback_gap}" },
    Row { rule: "lookback_threshold", from, value: @lookback.cell() },
    Row { rule: "next_day_threshold", from, value: @next_day.cell() },
    Row { rule: "monthly_due_day", from, value: "{@due_day}" },
    Row { rule: "twice_weekly_closes", from, value: closing_days[@closes] },
    Row { rule: "twice_weekly_business_days", from, value: "{@business_days}" },
    Row { rule: "weekend", from, value: weekends[@weekend] },
    Row { rule: "switch_starts", from, value: switch_starts[@switch_start - 1] },
    Row { rule: "switch_years", from, value: "{@switch_years}" },
  ]
}

table Reporting | months: Int {
  month         | 1
  quarter       | 3
  year          | 12
}

// Each Map's keys are days.
data World {
  reporting: Map<Int, Reporting>,
  terms: Map<Int, Terms>,
  lookback_totals: Map<Int, Int> = Map(),
  earlier_accumulations: Map<Int, Int> = Map(),
  minimums: Map<Int, Int> = Map(),
  // The daily totals start with a row for this day. 2024-01-01 is before every lookback period.
  first_row: Int = -731,
  withheld: Map<Int, Int> = Map(),
  holidays: Set<Int>,
}

fn latest(starts: [Int], day: Int) -> Int? { starts.filter(from => from <= day).max() }

fn World.terms_on(self, day: Int) -> Terms {
  @terms[latest(@terms.keys(), day) else panic("day 0 has terms")]
}

// The rows are in no order of date. One that would repeat a value is left out on odd days, so that
// the rules don't all change together.
fn World.rows(self) -> List<Row> {
  var rows =
    @reporting.map((from, length) => Row { rule: "reporting_period", from, value: length.name })
  for from, terms in @terms {
    for at, row in terms.rows(from) {
      if from % 2 == 0 or @terms_on(from - 1).rows(from)[at] != row { rows.push(row) }
    }
  }

  for from, total in @lookback_totals {
    rows.push(Row { rule: "lookback_total", from, value: "{total}" })
  }

  for from, total in @earlier_accumulations {
    rows.push(Row { rule: "earlier_accumulation", from, value: "{total}" })
  }

  for from, minimum in @minimums {
    rows.push(Row { rule: "monthly_minimum", from, value: "{minimum}" })
  }

  rows
}

// Names the row of `rule` that's in force on `day`.
fn World.cite(self, rule: Str, day: Int) -> Text {
  at = @rows().find_max_by(row => if row.rule == rule and row.from <= day { row.from } else { -1 })
    else panic("there are rows")
  "[{rule}, line {at + 2}: page {at}]"
}

fn World.reporting_label(self, day: Int) -> Text {
  month = date_of(day).year_month()
  match @reporting[latest(@reporting.keys(), day) else panic("day 0 has a reporting period")] {
    :month => "{month}"
    :quarter => "{month.year}-Q{(month.month - 1) / 3 + 1}"
    :year => "{month.year}"
  }
}

fn month_of(day: Int) -> Int { date_of(day).year * 12 + date_of(day).month - 1 }

fn first_of(month: Int) -> Int {
  time.days_between(date_of(0), Date { year: month / 12, month: month % 12 + 1, day: 1 })
}

fn World.is_working(self, day: Int) -> Bool {
  not @holidays.has(day) and not weekends[@terms_on(day).weekend].contains(weekday_of(day))
}

fn first_after(day: Int, fits: fn(Int) -> Bool) -> Int {
  var later = day + 1
  while not fits(later) { later += 1 }
  later
}

// Money that accumulates together. `crossed` is the day on which it crossed the next-day threshold,
// and `carried` is the end of the month in which it stayed under the minimum.
data Pot {
  is_monthly: Bool,
  days: List<Int> = [],
  closed: Int? = none,
  crossed: Int? = none,
  carried: Int? = none,
}

fn World.total(self, days: [Int]) -> Int { days.sum(day => @withheld[day]) }

// The first day of the switch that a crossing causes, if that switch has started by `day`.
fn World.switched_since(self, crossed: Int, day: Int) -> Int? {
  terms = @terms_on(crossed)
  if terms.switch_start == 6 { return none }
  if date_of(day).year > date_of(crossed).year + terms.switch_years { return none }
  start = first_after(crossed, later => match terms.switch_start {
    1 => true
    2 => later == crossed + 4
    3 => month_of(later) != month_of(crossed)
    4 => month_of(later) / 3 != month_of(crossed) / 3
    else => month_of(later) / 12 != month_of(crossed) / 12
  })

  if start <= day { start } else { none }
}

// The lookback total for `day`, and where it comes from.
fn World.lookback(self, day: Int) -> (Int, Text) {
  year = date_of(day).year
  if latest(@lookback_totals.keys().filter(from => date_of(from).year == year), day) is some(from) {
    return (@lookback_totals[from], "as stated {@cite("lookback_total", day)}")
  }

  terms = @terms_on(day)
  end = year * 12 - terms.lookback_gap
  start = end - terms.lookback_months
  total = @total(@withheld.keys().filter(past => start <= month_of(past) < end))
  (total, "withheld from {date_of(first_of(start))} to {date_of(first_of(end) - 1)}")
}

fn World.crossing_sentence(self, day: Int, total: Int) -> Text {
  verdict = "{@terms_on(day).next_day.verdict(total)} {@cite("next_day_threshold", day)}"
  "On {date_of(day)}, {total}.00 had accumulated, which is {verdict}."
}

fn World.minimum_on(self, day: Int) -> Int {
  from = latest(@minimums.keys(), day) else return 0
  @minimums[from]
}

fn World.carry_sentences(self, pot: Pot) -> List<Text> {
  day = pot.carried else return []
  total = @total(pot.days.filter(withheld => withheld <= day))
  verdict = "under {@minimum_on(day)}.00 {@cite("monthly_minimum", day)}"
  end = date_of(first_of(month_of(day) + 2) - 1)
  [
    "On {date_of(day)}, {total}.00 had accumulated, which is {verdict}, so the period runs to {end}.",
  ]
}

// The day and the total of each large accumulation, with the stated ones first.
fn World.crossings(self, pots: [Pot]) -> List<(Int, Int)> {
  @earlier_accumulations.map((day, total) => (day, total)).sorted()
    + pots.filter_map(pot => (try pot.crossed, @total(pot.days)))
}

// Whether `day` is under the monthly schedule, and the sentences that say why.
fn World.schedule(self, day: Int, pots: [Pot]) -> (Bool, List<Text>) {
  (total, origin) = @lookback(day)
  limit = @terms_on(day).lookback
  switches =
    @crossings(pots).filter_map(((on, amount)) => (try @switched_since(on, day), on, amount))
  if not limit.is_met(total) and switches.min_by(switch => switch.0) is some((first, on, amount)) {
    start = "{date_of(first)} {@cite("switch_starts", on)}"
    end = "{date_of(on).year + @terms_on(on).switch_years} {@cite("switch_years", on)}"
    span = "That makes it twice-weekly from {start} to the end of {end}."
    return (false, [@crossing_sentence(on, amount), span])
  }

  found = "The lookback total for {date_of(day).year} is {total}.00, {origin}."
  verdict = "That is {limit.verdict(total)} {@cite("lookback_threshold", day)}."
  (not limit.is_met(total), [found, verdict])
}

fn World.pots(self) -> List<Pot> {
  var pots = List<Pot>()
  for day in 355..=last_day {
    if @withheld.has(day) {
      (is_monthly, _) = @schedule(day, pots)
      joins = pots.last() is some(pot) and pot.closed is none and pot.is_monthly == is_monthly
      if not joins { pots.push(Pot { is_monthly }) }
      pots[pots.size - 1].days.push(day)
    }

    for edit pot in pots {
      if pot.closed is not none { continue }
      terms = @terms_on(day)
      if terms.next_day.is_met(@total(pot.days)) { pot.crossed = day }
      period_ends = if pot.is_monthly {
        month_of(day + 1) != month_of(day)
      } else {
        closing_days[terms.closes].contains(weekday_of(day))
      }

      may_wait = pot.is_monthly and pot.carried is none and @total(pot.days) < @minimum_on(day)
      if pot.crossed is not none or (period_ends and not may_wait) {
        pot.closed = day
      } else if period_ends {
        pot.carried = day
      }
    }
  }

  pots
}

// The deadline, the schedule's name, and the sentence that says how the deadline was counted.
fn World.deadline(self, pot: Pot) -> (Int, Text, Text) {
  closed = pot.closed else panic("every period has ended by the last day")
  terms = @terms_on(closed)
  if pot.crossed is not none {
    sentence = "It is due on the first business day after {with_weekday(closed)}."
    return (first_after(closed, day => @is_working(day)), "next-day", sentence)
  }

  if pot.is_monthly {
    due = first_after(
      closed,
      day => date_of(day).day == terms.due_day or month_of(day + 1) != month_of(day),
    )
    rule = "day {terms.due_day} of the next month {@cite("monthly_due_day", closed)}"
    moved = if @is_working(due) { "" } else { ", but {date_of(due)} isn't a business day" }
    return (first_after(due - 1, day => @is_working(day)), "monthly", "It is due on {rule}{moved}.")
  }

  var due = closed
  for _ in 0..terms.business_days { due = first_after(due, day => @is_working(day)) }
  days = "{terms.business_days} business {if terms.business_days == 1 { "day" } else { "days" }}"
  rule = @cite("twice_weekly_business_days", closed)
  (due, "twice-weekly", "It is due {days} after {with_weekday(closed)} {rule}.")
}

// A deposit, as the model sees it.
data Entry { days: List<Int>, label: Text, due: Int, schedule: Text, reasons: List<Text> }

fn World.entries(self) -> List<Entry> {
  pots = @pots()
  var entries = List<Entry>()
  for pot in pots {
    (due, schedule, timing) = @deadline(pot)
    for label, days in pot.days.group_by(day => @reporting_label(day)) {
      cause: List<Text> = if pot.crossed is some(day) {
        @carry_sentences(pot) + [@crossing_sentence(day, @total(pot.days))]
      } else {
        @schedule(days[0], pots).1 + @carry_sentences(pot)
      }

      entries.push(Entry { days, label, due, schedule, reasons: cause + [timing] })
    }
  }

  entries
}

// The lines of the calendar, with one space between words.
fn World.printed(self, entries: [Entry]) -> List<Text> {
  if entries.is_empty() { return ["Nothing was withheld, so no deposit is due."] }

  var listing: List<Text> = ["Deposits", "No. Deadline Amount Schedule Period Withheld"]
  var reasons: List<Text> = ["Reasons"]
  for at, entry in entries.sorted_by(entry => entry.due) {
    Entry { days, label, due, schedule, .. } = entry
    var withheld = "{date_of(days[0])}"
    if days.size > 1 { withheld.add(" to {date_of(days[days.size - 1])}") }
    listing.push("{at + 1} {with_weekday(due)} {@total(days)}.00 {schedule} {label} {withheld}")
    reasons.push("Deposit {at + 1}, due {with_weekday(due)}")
    reasons.extend(entry.reasons)
  }

  listing + ["Total {@total(@withheld.keys())}.00", ""] + reasons
}

// What a test generates. `reporting` has the first length, and then one for each of the `turns`.
data Story {
  reporting: [Reporting; 4],
  first_terms: Terms,
  changes: List<(When, Terms)>,
  lookback_totals: List<(When, Total)> where it.size <= 3,
  earlier_accumulations: List<(When, Few)> where it.size <= 2,
  amounts: List<(When, Small)>,
  // Amounts for the days around one of the `turns`, since scattered ones seldom straddle it.
  busy_turn: Few,
  busy_days: List<Small> where it.size <= 6,
  holidays: List<When>,
}

fn Story.world(self) -> World {
  var world = World {
    reporting: Map.of_pairs([(0, @reporting[0])]),
    terms: Map.of_pairs([(0, @first_terms)]),
    holidays: Set.of(@holidays.map(when => when.day())),
  }

  // The rules table refuses a change on a day that doesn't start both kinds of period.
  var length = @reporting[0]
  for at, day in turns {
    next = @reporting[at + 1]
    if month_of(day) % max(length.months, next.months) != 0 { continue }
    world.reporting[day] = next
    length = next
  }

  for (when, terms) in @changes { world.terms[when.day()] = terms }
  for (when, total) in @lookback_totals { world.lookback_totals[when.day()] = total }
  for (when, amount) in @amounts { world.withheld[when.day()] = amount }
  for at, amount in @busy_days { world.withheld[turns[@busy_turn] - 1 + at] = amount }

  world
}

// Each accumulation is `excess` above the least that crosses.
fn World.state(edit self, accumulations: [(When, Few)]) {
  for (when, excess) in accumulations {
    day = when.day() - 30
    limit = @terms_on(day).next_day
    @earlier_accumulations[day] = limit.halves * 2 + Int(not limit.is_inclusive) + excess
  }
}

// The lookback totals are stated, since the daily totals no longer cover their periods.
fn World.start_totals_on(edit self, first_row: Int) {
  for new_year in [0, 365, 730] { @lookback_totals[new_year] = @lookback(new_year).0 }
  @first_row = first_row
  @withheld.retain((day, _) => day >= first_row)
}

fn World.rules_file(self) -> Text {
  var text = "rule,from,value,source\n"
  for at, row in @rows() {
    text.add("{row.rule},{date_of(row.from)},{row.value},page {at}\n")
  }

  text
}

fn World.planned(self) -> List<Deposit> {
  var rows = @withheld.map((day, amount) => "{date_of(day)},{amount}\n")
  if not @withheld.has(@first_row) { rows.push("{date_of(@first_row)},0\n") }
  planned_from(rows.join(""), @rules_file(), @holidays.map(day => date_of(day)))
}

test "the deposits, deadlines and reasons match the model's" (story: Story) {
  var world = story.world()
  expect_same_as_model(world)

  // Stated accumulations are refused until the daily totals start after the last of them.
  world.state(story.earlier_accumulations)
  last = world.earlier_accumulations.keys().max() else return
  expect world.planned() fails schedules.NotEarlier { .. }
  world.start_totals_on(last)
  expect world.planned() fails schedules.NotEarlier { .. }
  world.start_totals_on(last + 1)
  expect_same_as_model(world)
}

test "with a monthly minimum, the deposits, deadlines and reasons match the model's" (
  story: Story,
  first_minimum: Total?,
  minimums: List<(When, Total)>,
) {
  var world = story.world()
  if first_minimum is some(minimum) { world.minimums[0] = minimum }
  for (when, minimum) in minimums { world.minimums[when.day()] = minimum }
  expect_same_as_model(world)

  // Low thresholds leave few months to carry, so try it with the monthly schedule made likelier.
  for _, edit terms in world.terms { terms.next_day.halves = 6 }
  for new_year in [0, 365, 730] { world.lookback_totals[new_year] = 0 }
  expect_same_as_model(world)
}

fn expect_same_as_model(world: World) {
  (planned, entries) = (world.planned(), world.entries())
  expect planned.map(deposit => deposit.days.map(day => day.date))
    == entries.map(entry => entry.days.map(day => date_of(day)))

  printed = report.render(settlement.settle(planned, []), has_payments: false, warnings: [])
  expect printed.lines().map(line => line.words().list().join(" ")) == world.printed(entries)
}
