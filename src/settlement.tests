import random
import time
import ./dates
import ./planning { payments_from, planned_from }
import ./samples { date, day_from, rules_with }
import ./settlement_model { Breadth, Offset, Units, day_zero, label }

// Three monthly deposits, due on March 15, April 15 and May 17.
const three_months = "2027-02-10,100 2027-03-10,200 2027-04-10,300"

fn planned_in_2027(withheld: Str, lookback_total: Int, more_rules: Str = "") -> List<Deposit> {
  planned_from(withheld, rules_with("lookback_total,2027-01-01,{lookback_total}\n{more_rules}"))
}

// `withheld` and `paid` have a word for each row of their files.
fn outcome(withheld: Str, paid: Str, lookback_total: Int = 0, more_rules: Str = "") -> List<Text> {
  planned = planned_in_2027(withheld, lookback_total, more_rules)
  settled = settle(planned, payments_from(paid))
  accounts = settled.accounts.map(account => {
    "{account.late_shares().sum(share => share.amount)} late, {account.unpaid} unpaid"
  })

  left_over = settled.left_over.sorted_by(share => share.payment.line)
  accounts + left_over.map(share => "{share.amount} left over")
}

test "a payment on the deadline is on time, and one the day after is late" {
  expect outcome(three_months, "2027-04-16,200, 2027-03-15,100,")
    == ["0.00 late, 0.00 unpaid", "200.00 late, 0.00 unpaid", "0.00 late, 300.00 unpaid"]
}

test "one payment can be late for one deposit and on time for the next" {
  expect outcome(three_months, "2027-03-15,60, 2027-04-15,200,")
    == ["40.00 late, 0.00 unpaid", "0.00 late, 40.00 unpaid", "0.00 late, 300.00 unpaid"]
}

test "a payment stays with the period that it's for" {
  expect outcome(three_months, "2027-04-01,350,2027-Q2 2027-04-01,7,2026") == [
    "0.00 late, 100.00 unpaid",
    "0.00 late, 200.00 unpaid",
    "0.00 late, 0.00 unpaid",
    "50.00 left over",
    "7.00 left over",
  ]
}

test "a missed deposit that is made up by name doesn't make the others late" {
  target = each("2027-02-10", "2027-02")
  expect outcome(three_months, "2027-04-15,200,2027 2027-05-17,300,2027 2027-06-01,100,{target}")
    == ["100.00 late, 0.00 unpaid", "0.00 late, 0.00 unpaid", "0.00 late, 0.00 unpaid"]
}

test "the earliest deadline is paid first, even if it was withheld later" {
  expect outcome("2027-03-02,50 2027-03-03,100000", "2027-03-04,100000, 2027-03-05,50,", 60_000)
    == ["0.00 late, 0.00 unpaid", "0.00 late, 0.00 unpaid"]
}

test "a deposit that was paid on time isn't made late by a later, narrower payment" {
  (wide, narrow) = each(("", "2027-Q1"), ("2027", "2027-Q1"), ("", "2027"))
  expect outcome(three_months, "2027-03-15,100,{wide} 2027-04-15,200,{narrow}")
    == ["0.00 late, 0.00 unpaid", "0.00 late, 0.00 unpaid", "0.00 late, 300.00 unpaid"]
}

test "two months' payments share a deposit that spans both, whichever row comes first" {
  (february, march) = ("2027-03-05,100,2027-02", "2027-03-05,250,2027-03")
  paid = each("{february} {march}", "{march} {february}")
  expect outcome("2027-02-27,100 2027-03-02,50 2027-03-05,200", paid, 60_000)
    == ["0.00 late, 0.00 unpaid", "0.00 late, 0.00 unpaid"]
}

test "a late payment for one of a spanning deposit's months isn't hidden by the other's" {
  paid = "2027-03-05,250,2027-03 2027-03-20,100,2027-02"
  expect outcome("2027-02-27,100 2027-03-02,50 2027-03-05,200", paid, 60_000)
    == ["100.00 late, 0.00 unpaid", "0.00 late, 0.00 unpaid"]
}

// The deposit of 100,000 spans two months and is due on March 2, ahead of February's 100 on
// March 3. March's 200 is due on March 10.
const overtaking = "2027-02-26,100 2027-02-27,60000 2027-03-01,40000 2027-03-05,200"
const on_time = "0.00 late, 0.00 unpaid"

test "a next-day deposit that spans two months leaves an earlier deposit its payment" {
  february = "2027-03-01,100,{each("2027-02", "2027-02-26")}"
  spanning = "2027-03-02,100000,{each("2027-02", "2027-03", "2027-03-01")}"
  march = "{each("2027-03-01", "2027-03-10")},200,2027-03"
  expect outcome(overtaking, "{february} {spanning} {march}", 60_000) == [on_time, on_time, on_time]
}

test "a second, late payment for an overtaken deposit doesn't stand in for the first" {
  paid = "2027-03-01,100,2027-02 2027-03-02,100000,2027-03 2027-03-10,200,2027-03"
  expect outcome(overtaking, "{paid} 2027-03-20,100,2027-02", 60_000)
    == [on_time, on_time, on_time, "100.00 left over"]
}

test "an overtaken deposit that was paid late shows as late, and no other goes unpaid" {
  paid = "2027-03-02,60000,2027-02 2027-03-02,40200,2027-03 2027-03-20,100,2027-02"
  expect outcome(overtaking, paid, 60_000) == [on_time, "100.00 late, 0.00 unpaid", on_time]
}

test "a spanning deposit that's late anyway still leaves the earlier one its payment" {
  paid = "2027-03-03,100,2027-02 2027-03-04,100000,2027-03 2027-03-10,200,2027-03"
  expect outcome(overtaking, paid, 60_000) == ["100000.00 late, 0.00 unpaid", on_time, on_time]
}

test "a payment that a spanning deposit takes in two turns is listed as late once" {
  paid = payments_from("2027-03-04,60000,2027-02 2027-03-04,10,2027-03")
  shares = settle(planned_in_2027(overtaking, 60_000), paid).accounts[0].late_shares()
  expect shares.map(share => "{share.amount}") == ["60000.00", "10.00"]
}

test "a late payment that no other deposit could use is still shown as late" {
  withheld = "2027-02-26,100 2027-02-27,60000 2027-03-01,40000"
  paid = "2027-03-01,100,2027-02 2027-03-02,99960,2027-03 2027-03-04,40,2027-03"
  expect outcome(withheld, paid, 60_000) == ["40.00 late, 0.00 unpaid", on_time]
}

// Each deposit's shares in the order that it took them, as the line and the amount.
fn lines_taken(withheld: Str, paid: Str) -> List<Text> {
  recorded = payments_from(paid)
  settle(planned_in_2027(withheld, 60_000), recorded).accounts.map(account => {
    account.shares.map(share => "{share.payment.line}: {share.amount}").join(", ")
  })
}

test "a deposit that gives way takes what's too late for all instead, and then the earliest" {
  paid = "2027-03-01,100,2027-02 2027-03-04,99970,2027-03 2027-03-10,200,2027-03 "
    + "2027-03-12,10,2027-03 2027-03-11,20,2027-03"
  expect lines_taken(overtaking, paid)
    == ["3: 99970.00, 6: 20.00, 5: 10.00", "2: 100.00", "4: 200.00"]
}

test "a deposit that gives way keeps its other payments, even where more is too late for all" {
  paid = "2027-03-01,100,2027-02 2027-03-04,100000,2027-03 2027-03-11,200,2027-03"
  expect lines_taken(overtaking, paid)
    == ["3: 99900.00, 4: 100.00", "2: 100.00", "3: 100.00, 4: 100.00"]
}

test "a deposit gives back no more than is needed, and no more than is left over" {
  paid = "2027-03-01,100,2027-02 2027-03-02,99940,2027-03 2027-03-10,200,2027-03"
  expect outcome(overtaking, "{paid} 2027-03-11,90,2027-03", 60_000)
    == ["60.00 late, 0.00 unpaid", on_time, on_time, "30.00 left over"]
  expect outcome(overtaking, "{paid} 2027-03-11,25,2027-03", 60_000)
    == ["25.00 late, 0.00 unpaid", "0.00 late, 35.00 unpaid", on_time]
}

test "nothing is given back for a deposit that a wider payment covers" {
  paid = "2027-03-01,100,2027-02 2027-03-02,99900,2027-03 2027-03-03,100,2027-Q1 "
    + "2027-03-10,200,2027-03 2027-03-11,90,2027-03"
  expect outcome("{overtaking} 2027-06-01,7", paid, 60_000)
    == [on_time, on_time, on_time, "0.00 late, 7.00 unpaid", "90.00 left over"]
}

test "a wider payment for another deposit doesn't stop a spanning one giving way" {
  paid = "2027-03-01,100,2027-02 2027-03-04,100000,2027-03 2027-03-10,200,2027-03"
  expect outcome("{overtaking} 2027-06-01,7", "{paid} 2027-06-01,7,2027-Q2", 60_000)
    == ["100000.00 late, 0.00 unpaid", on_time, on_time, on_time]
}

test "a limit in README.md: with mixed marks, a late payment can leave another deposit unpaid" {
  paid = "2027-06-01,5000,2027 2027-06-07,100000,2027-06 2027-06-29,150,2027-06"
  expect outcome("2027-05-27,5000 2027-06-03,100000 2027-06-25,150", paid) == [
    "95000.00 late, 0.00 unpaid",
    "0.00 late, 5000.00 unpaid",
    on_time,
    "4850.00 left over",
    "150.00 left over",
  ]
}

test "an overtaken deposit that spans two months is left just what its own first month can't pay" {
  withheld =
    "2027-01-29,7 2027-01-31,30 2027-02-01,70 2027-02-27,60000 2027-03-01,40000 2027-03-05,200"
  in_january = each(0, 30, 100)
  paid = "2027-03-01,{7 + in_january},2027-01 2027-03-01,{60_100 - in_january},2027-02 "
    + "2027-03-01,40200,2027-03"
  expect outcome(withheld, paid, 60_000, "twice_weekly_business_days,2027-01-01,30")
    == [on_time, on_time, on_time, on_time]
}

test "a limit in README.md: only a month's payments are left for others, and not a quarter's" {
  withheld = "2027-03-30,100 2027-03-31,60000 2027-04-01,40000 2027-04-02,200"
  more_rules = "reporting_period,2027-01-01,year\ntwice_weekly_business_days,2027-01-01,4"
  (march, later) = ("2027-04-01,100,2027-Q1", "2027-04-08,200,2027-Q2")
  expect outcome(withheld, "{march} 2027-04-02,100000,2027-Q2 {later}", 60_000, more_rules)
    == [on_time, "0.00 late, 100.00 unpaid", on_time, "100.00 left over"]
  expect outcome(withheld, "{march} 2027-04-02,100000,2027-04-01 {later}", 60_000, more_rules)
    == [on_time, on_time, on_time]
}

test "a carried deposit is paid under a month in which some of it was withheld" {
  minimum = "monthly_minimum,2027-01-01,200"
  paid = "2027-06-15,1050,{each("2027-04", "2027-05")}"
  expect outcome("2027-04-28,150 2027-05-28,900", paid, 0, minimum) == [on_time]
  expect outcome("2027-04-28,150", "2027-06-15,150,2027-04", 0, minimum) == [on_time]
  expect outcome("2027-04-28,150", "2027-06-15,150,2027-05", 0, minimum)
    == ["0.00 late, 150.00 unpaid", "150.00 left over"]
}

// How one unit that was withheld is paid.
data Habit { days_early: Breadth, breadth: Breadth }

// README.md says how a wider `for` can be misread for such a deposit. The next test has it by
// month.
fn spans_months_and_overtakes(deposit: Deposit, earlier: [Deposit]) -> Bool {
  deposit.first_day().month != deposit.last_day().month
    and earlier.any(other => other.deadline.date > deposit.deadline.date)
}

test "staff who pay every cent on time are told so, however they fill in the column \"for\"" (
  withheld: Map<Offset, List<Habit>>,
  is_twice_weekly: Bool,
  reporting: dates.Length,
  business_days: Units,
) {
  more_rules = "lookback_total,2027-01-01,{Int(is_twice_weekly) * 60_000}\n"
    + "twice_weekly_business_days,2027-01-01,{business_days}\n"
    + "next_day_threshold,2027-01-01,over 8\nreporting_period,2027-01-01,{reporting.name}"
  rows = withheld.map((offset, units) => "{day_from(day_zero, offset)},{units.size}\n").join("")
  planned = planned_from(rows, rules_with(more_rules))

  var paid = ""
  for offset, units in withheld {
    day = day_from(day_zero, offset)
    for habit in units {
      at = planned.find_where(deposit => day <= deposit.last_day()) else panic("it's deposited")
      on = day_from(planned[at].deadline.date, -habit.days_early)
      breadth = if spans_months_and_overtakes(planned[at], planned[..at]) {
        0
      } else {
        habit.breadth
      }

      paid.add("{on},1,{label(day, breadth)}\n")
    }
  }

  settled = settle(planned, payments_from(paid))
  expect settled.accounts.all(account => account.unpaid == 0 and account.late_shares().is_empty())
  expect settled.left_over.is_empty()
}

// Three month ends in a row, each inside a twice-weekly period. With up to 45 business days to pay
// in, one deposit that spans two months can overtake another.
const month_ends: [Str; 3] = ["2027-01-31", "2027-02-28", "2027-03-31"]

type BusinessDays = Int where 1 <= it <= 45
type Mark = first_month | last_month | own_day

// What was withheld on one day, and how it's paid.
data Marked { units: Breadth, mark: Mark, days_early: Offset }

test "staff who mark every payment with a month or a day, and pay on time, are told so" (
  around_ends: [[Marked; 8]; 3],
  business_days: BusinessDays,
  threshold: Offset,
  is_twice_weekly: Bool,
) {
  more_rules = "lookback_total,2027-01-01,{Int(is_twice_weekly) * 60_000}\n"
    + "next_day_threshold,2027-01-01,over {threshold}\n"
    + "twice_weekly_business_days,2027-01-01,{business_days}"
  expect_told_on_time(around_ends, more_rules)
}

data NearEnd { month: Int where 0 <= it <= 2, at: Int where 0 <= it <= 7 }

// A carried deposit can span two months, and be overtaken by deposits of either schedule.
test "staff who pay on time by month or by day are told so where months are carried" (
  around_ends: [[Marked; 8]; 3],
  is_quiet: [[Bool; 8]; 3],
  business_days: BusinessDays,
  due_day: time.Day,
  threshold: Offset,
  minimum: Offset,
  is_twice_weekly: Map<NearEnd, Bool>,
) {
  var quieter = around_ends
  for month, days in is_quiet {
    for at, is_so in days {
      if is_so { quieter[month][at].units = 0 }
    }
  }

  changes = is_twice_weekly.map((when, is_so) => {
    "lookback_total,{near_end(when.month, when.at)},{Int(is_so) * 60_000}\n"
  })

  more_rules = "lookback_total,2027-01-01,0\n{changes.join("")}switch_starts,2027-01-01,never\n"
    + "next_day_threshold,2027-01-01,over {threshold}\nmonthly_minimum,2027-01-01,{minimum}\n"
    + "twice_weekly_business_days,2027-01-01,{business_days}\nmonthly_due_day,2027-01-01,{due_day}"
  expect_told_on_time(quieter, more_rules)
}

fn near_end(month: Int, at: Int) -> time.Date { day_from(date(month_ends[month]), at - 4) }

fn expect_told_on_time(around_ends: [[Marked; 8]; 3], more_rules: Str) {
  var withheld = Map<time.Date, Marked>()
  for month, days in around_ends {
    for at, marked in days {
      if marked.units > 0 { withheld[near_end(month, at)] = marked }
    }
  }

  rows = withheld.map((day, marked) => "{day},{marked.units}\n").join("")
  planned = planned_from(rows, rules_with("{more_rules}\nreporting_period,2027-01-01,year"))

  var paid = ""
  for day, marked in withheld {
    deposit = planned.first_where(each => day <= each.last_day()) else panic("it's deposited")
    on = day_from(deposit.deadline.date, -marked.days_early)
    about = match marked.mark {
      :first_month => label(deposit.first_day(), 1)
      :last_month => label(deposit.last_day(), 1)
      :own_day => label(day, 0)
    }

    paid.add("{on},{marked.units},{about}\n")
  }

  settled = settle(planned, payments_from(paid))
  expect settled.accounts.all(account => account.unpaid == 0 and account.late_shares().is_empty())
  expect settled.left_over.is_empty()
}

// Generated values seldom line up a chain of spanning deposits, so these tests roll their own. Tax
// is withheld around the three month ends, under either schedule, and some months are carried.
fn busy_month_ends(edit rng: random.Rng) -> List<Deposit> {
  var rows = List<Text>(), changes = ""
  for month in 0..3 {
    for at in 0..8 {
      day = near_end(month, at)
      if rng.below(4) > 0 { rows.push("{day},{1 + rng.below(4)}") }
      if rng.below(12) == 0 {
        changes.add("lookback_total,{day},{rng.below(2) * 60_000}\n")
      }
    }
  }

  more_rules = "{changes}reporting_period,2027-01-01,year\nswitch_starts,2027-01-01,never\n"
    + "next_day_threshold,2027-01-01,over {3 + rng.below(6)}\n"
    + "monthly_minimum,2027-01-01,{rng.below(8)}\n"
    + "twice_weekly_business_days,2027-01-01,{1 + rng.below([5, 45][rng.below(2)])}"
  planned_in_2027(rows.join(" "), rng.below(3) * 60_000, more_rules)
}

// A row for each unit of each deposit, marked with one of its months. Some deposits are paid late.
fn paid_by_month(planned: [Deposit], edit rng: random.Rng) -> List<Text> {
  var rows = List<Text>()
  for deposit in planned {
    (most_days_late, in_first) = ([0, 0, 3, 40][rng.below(4)], rng.below(3))
    for _ in 0..deposit.amount().to_int(:half_even) {
      days_late = rng.below(most_days_late + 3) - 2
      on = day_from(deposit.deadline.date, days_late)
      about = if rng.below(2) < in_first { deposit.first_day() } else { deposit.last_day() }
      rows.push("{on},1,{about.year_month()}\n")
    }
  }

  rows
}

test "staff who pay in full by month, on time or late, have nothing unpaid or left over" (
  seed: u64,
) {
  var rng = random.new(seed)
  for _ in 0..10 {
    planned = busy_month_ends(edit rng)
    rows = paid_by_month(planned, edit rng)
    settled = settle(planned, payments_from(rows.join("")))
    expect settled.accounts.all(account => account.unpaid == 0) and settled.left_over.is_empty()
  }
}

// However payments are applied, the deposits that lie within some months can have no more than was
// paid for those months. The worst such gap is the least that can be unpaid (Hall's theorem).
fn least_unpaid(planned: [Deposit], recorded: [Payment]) -> Money {
  var least: Money = 0
  for bits in 0..16 {
    months = [1, 2, 3, 4].filter(month => ((bits >> (month - 1)) & 1) == 1)
    within = planned.filter(deposit => deposit.days.all(day => months.has(day.date.month)))
    paid = recorded.filter(payment => months.any(month => {
      payment.target == :period(:month(2027, month))
    }))

    gap = within.sum(deposit => deposit.amount()) - paid.sum(payment => payment.amount)
    least = max(least, gap)
  }

  least
}

test "whatever is paid by month, no other way to apply it would leave less unpaid" (seed: u64) {
  var rng = random.new(seed)
  for _ in 0..10 {
    planned = busy_month_ends(edit rng)
    rows = paid_by_month(planned, edit rng).map(row => row.repeat([0, 1, 1, 1, 1, 2][rng.below(6)]))
    recorded = payments_from(rows.join(""))
    expect settle(planned, recorded).accounts.sum(account => account.unpaid)
      == least_unpaid(planned, recorded)
  }
}
