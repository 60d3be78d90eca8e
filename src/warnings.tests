import ./dates
import ./planning { calendar_from, ledger_from }
import ./samples { date, day_from, rules_with }

// These records start with the year.
fn warnings_for(rows: Str, more_rules: Str = "") -> List<Text> {
  warnings_from("2027-01-01,0\n{rows}", rules_with("lookback_total,2027-01-01,0\n{more_rules}"))
}

fn warnings_from(rows: Str, rules_text: Str) -> List<Text> {
  calendar = calendar_from(rules_text, [date("2027-01-01")])
  withheld = ledger_from(rows)
  find(deposits.plan(withheld, calendar), withheld, calendar)
}

test "a deposit period that the records don't finish gets a warning" {
  expect warnings_for("2027-03-10,5\n2027-03-30,0") == [
    "The daily totals end on 2027-03-30, but the last deposit period runs to 2027-03-31. "
      + "More withholding could bring its deadline forward.",
  ]
}

test "a deposit period that has finished, or that was sped up, gets no warning" {
  expect warnings_for(each("", "2027-03-10,5\n2027-03-31,0", "2027-03-10,100000")).is_empty()
}

test "a period that only crosses after the records end, when the threshold drops, gets a warning" {
  lower = "next_day_threshold,2027-03-20,at least 75000"
  expect warnings_for("2027-03-01,80000", lower) == [
    "The daily totals end on 2027-03-01, but the last deposit period runs to 2027-03-31. "
      + "More withholding could bring its deadline forward.",
  ]
  expect warnings_for("2027-03-01,80000\n2027-03-20,0", lower).is_empty()
}

test "a carried period gets a warning until the records reach its new last day" {
  minimum = "monthly_minimum,2027-01-01,200"
  end = each("2027-03-11", "2027-03-31", "2027-04-29")
  expect warnings_for("2027-03-10,5\n{end},0", minimum) == [
    "The daily totals end on {end}, but the last deposit period runs to 2027-04-30. "
      + "More withholding could bring its deadline forward.",
  ]
  expect warnings_for("2027-03-10,5\n2027-04-30,0", minimum).is_empty()
}

fn starts_late(first_row: Str, began: Str) -> Text {
  "The daily totals start on {first_row}, but the first deposit period began on {began}. "
    + "Earlier withholding could change its deadline."
}

test "the first period is that of the first day's schedule, even for a next-day deposit" {
  (more_rules, began) = each(
    ("", "2027-03-01"),
    ("lookback_total,2027-03-16,60000", "2027-03-13"),
    ("earlier_accumulation,2027-03-14,100000", "2027-03-13"),
    ("lookback_total,2027-03-01,60000\ntwice_weekly_closes,2027-03-12,wed", "2027-03-10"),
  )
  rules_text = rules_with("lookback_total,2027-01-01,0\n{more_rules}")
  rows = "2027-03-16,{each(5, 100_000)}\n2027-03-31,0"
  expect warnings_from(rows, rules_text) == [starts_late("2027-03-16", began)]
  expect warnings_from("2027-03-15,0\n{rows}", rules_text) == [starts_late("2027-03-15", began)]
}

test "a row of zero by the first period's first day silences the warning about the start" {
  (total, zero) = each((0, "2027-03-01"), (0, "2027-02-27"), (60_000, "2027-03-13"))
  rules_text = rules_with("lookback_total,2027-01-01,{total}")
  expect warnings_from("{zero},0\n2027-03-16,5\n2027-03-31,0", rules_text).is_empty()
}

test "a twice-weekly period doesn't begin before the first rule for its close" {
  rules_text =
    rules_with("lookback_total,2027-01-01,60000").replace("closes,2000-01-01", "closes,2027-03-15")
  expect warnings_from("2027-03-16,5", rules_text) == [starts_late("2027-03-16", "2027-03-15")]
  expect warnings_from("2027-03-15,5\n2027-03-16,0", rules_text).is_empty()
}

test "a twice-weekly period doesn't begin before the first day that there is" {
  rules_text = rules_with("lookback_total,0000-01-01,60000").replace("2000-01-01", "0000-01-01")
  expect warnings_from("0000-01-02,5", rules_text)[0] == starts_late("0000-01-02", "0000-01-01")
}

test "the month before may have been carried, unless the records start by its first day" {
  rules_text = rules_with("lookback_total,2027-01-01,0\nmonthly_minimum,2027-04-30,0.01")
  rows = "2027-05-12,{each(50, 100_000)}\n2027-06-30,0"
  start = each("2027-04-02", "2027-05-01", "2027-05-11")
  expect warnings_from("{start},0\n{rows}", rules_text)
    == [starts_late(start, "2027-04-01 if that month was carried")]
  expect warnings_from("2027-04-01,0\n{rows}", rules_text).is_empty()
}

test "the month before only counts with a minimum on its last day, and for monthly tax" {
  more_rules = each(
    "monthly_minimum,2027-05-01,200",
    "monthly_minimum,2027-01-01,200\nmonthly_minimum,2027-04-30,0",
    "monthly_minimum,2027-01-01,200\nlookback_total,2027-05-01,60000",
  )
  rules_text = rules_with("lookback_total,2027-01-01,0\n{more_rules}")
  expect warnings_from("2027-05-01,50\n2027-06-30,0", rules_text).is_empty()
  expect warnings_from("2027-05-03,50\n2027-06-30,0", rules_text)
    == [starts_late("2027-05-03", "2027-05-01")]
}

test "nothing was carried into the first month that there is" {
  rules_text = rules_with("lookback_total,0000-01-01,0\nmonthly_minimum,0000-01-01,200")
    .replace("2000-01-01", "0000-01-01")
  expect warnings_from("0000-01-02,5", rules_text)[0] == starts_late("0000-01-02", "0000-01-01")
}

test "a year with deadlines but no holidays gets one warning" {
  expect warnings_for("2027-12-31,5")
    == ["No holiday is listed for 2028, so its deadlines may be too early."]
}

test "a December gets the holiday warning only if a business day was counted in it" {
  rules_text = rules_with("lookback_total,2028-01-01,60000")
  no_holidays = ["2028", "2029"].map(year => {
    "No holiday is listed for {year}, so its deadlines may be too early."
  })

  // Friday the 29th is followed by a weekend. Tuesday the 26th is followed by three business days.
  expect warnings_from("2028-12-01,0\n2028-12-29,5", rules_text) == no_holidays[1..]
  expect warnings_from("2028-12-01,0\n2028-12-26,5\n2028-12-29,5", rules_text) == no_holidays
}

test "each year that a long count passes through gets the holiday warning" {
  warned = warnings_for(
    "2027-12-28,5",
    "lookback_total,2027-12-01,60000\ntwice_weekly_business_days,2027-01-01,600",
  )
  expect warned.map(warning => warning.words().list()[5]) == ["2028,", "2029,", "2030,"]
}

// Days are counted from this one, so that they cross the end of a quarter.
const day_zero = date("2027-03-20")

type Offset = Int where 0 <= it <= 20
type Units = Int where 0 <= it <= 6

fn rows_between(start: Offset, end: Offset, amounts: Map<Offset, Units>) -> Text {
  var text = ""
  for offset in start..=end {
    text.add("{day_from(day_zero, offset)},{amounts.get(offset) else 0}\n")
  }

  text
}

// These start with the month, so that only their end can get a warning.
fn ledger_until(end: Offset, amounts: Map<Offset, Units>) -> Ledger {
  ledger_from("{rows_between(0, end, amounts)}2027-03-01,0")
}

fn calendar_with(
  thresholds: Map<Offset, Units>,
  is_twice_weekly: Map<Offset, Bool>,
  more_rules: Str = "",
) -> Calendar {
  rows = thresholds.map(
    (from, limit) => "next_day_threshold,{day_from(day_zero, from)},over {limit * 2}\n"
  )
    + is_twice_weekly.map(
      (from, is_so) => "lookback_total,{day_from(day_zero, from)},{Int(is_so) * 60_000}\n"
    )
  rules_text = rules_with("lookback_total,2027-01-01,0\n{rows.join("")}{more_rules}")
  calendar_from(rules_text, [date("2027-01-01")])
}

test "without a warning, no later withholding changes a deposit or its deadline" (
  amounts: Map<Offset, Units>,
  thresholds: Map<Offset, Units>,
  is_twice_weekly: Map<Offset, Bool>,
  minimum: Offset,
) {
  with_minimum = each("", "monthly_minimum,2027-01-01,{minimum}")
  calendar = calendar_with(thresholds, is_twice_weekly, with_minimum)
  in_the_end = deposits.plan(ledger_until(20, amounts), calendar)
  for end in 0..20 {
    so_far = ledger_until(end, amounts)
    planned = deposits.plan(so_far, calendar)
    if not find(planned, so_far, calendar).is_empty() { continue }
    for at, deposit in planned {
      expect deposit.days == in_the_end[at].days and deposit.deadline == in_the_end[at].deadline
    }
  }
}

// No switch starts here, since it's for staff to state one from before the records.
test "without a warning, no earlier withholding changes a deposit or its deadline" (
  amounts: Map<Offset, Units>,
  thresholds: Map<Offset, Units>,
  is_twice_weekly: Map<Offset, Bool>,
  closes: Map<Offset, dates.Weekday>,
  minimums: Map<Offset, Offset>,
) {
  rows = closes.map((from, day) => "twice_weekly_closes,{day_from(day_zero, from)},{day.name}\n")
    + minimums.map((from, amount) => "monthly_minimum,{day_from(day_zero, from)},{amount}\n")
  calendar =
    calendar_with(thresholds, is_twice_weekly, "{rows.join("")}switch_starts,2027-01-01,never")
  from_the_start = deposits.plan(ledger_until(20, amounts), calendar)
  for start in 1..=20 {
    known = ledger_from("{rows_between(start, 20, amounts)}2027-12-31,0")
    planned = deposits.plan(known, calendar)
    if not find(planned, known, calendar).is_empty() { continue }
    for at, deposit in planned {
      in_full = from_the_start[from_the_start.size - planned.size + at]
      expect deposit.days == in_full.days and deposit.deadline == in_full.deadline
    }
  }
}

// Days crowd around the starts of 2027, 2028 and 2029. The last of those follows a weekend.
type Year = Int where 2026 <= it <= 2029
type Near = Int where -7 <= it <= 2

data NewYear { year: Year where it > 2026, near: Near }

fn NewYear.day(self) -> Date { day_from(date("{@year}-01-01"), @near) }

test "a year with no holidays gets a warning exactly if some could move a deadline" (
  amounts: Map<NewYear, Units>,
  is_twice_weekly: Bool,
  business_days: Units,
  listed: Set<Year>,
) {
  rows = [2026, 2027, 2028, 2029].map(year => {
    "lookback_total,{year}-01-01,{Int(is_twice_weekly) * 60_000}\n"
  })

  more_rules = "twice_weekly_business_days,2026-01-01,{business_days + 1}\n"
    + "next_day_threshold,2026-01-01,over 5\n{rows.join("")}"
  calendar = calendar_from(rules_with(more_rules), listed.map(year => date("{year}-01-01")))

  days = amounts.map((when, units) => "{when.day()},{units}\n").join("")
  withheld = ledger_from("2026-01-01,0\n2029-12-31,0\n{days}")
  planned = deposits.plan(withheld, calendar)

  var expected = List<Text>()
  for year in 2026..=2029 {
    if listed.has(year) { continue }
    var closed = copy calendar
    closed.holidays.extend(date("{year}-01-01").through(date("{year}-12-31")))
    moved = deposits.plan(withheld, closed)
    if moved.map(deposit => deposit.deadline) != planned.map(deposit => deposit.deadline) {
      expected.push("No holiday is listed for {year}, so its deadlines may be too early.")
    }
  }

  expect find(planned, withheld, calendar) == expected
}
