// The daily totals of tax withheld.
import time { Date }
import ./dates
import ./money { Amount, Money }
import ./sheet { BadLine }

pub data Withholding { date: Date, amount: Amount }

pub type Ledger {
  // The days on which something was withheld, earliest first.
  pub readonly days: List<Withholding>,
  // The dates of the first and last rows, even if their amounts are zero.
  pub readonly first_date: Date?,
  pub readonly last_date: Date?,
  // For each n up to days.size, the total of the first n days.
  running_totals: List<Money>,
}
  claim is_in_order(@days)
  claim @running_totals.size == @days.size + 1
  claim every n in 0..=@days.size { @running_totals[n] == sum_of(@days[..n]) }

// Earliest first, with no date twice.
pub spec fn is_in_order(days: [Withholding]) -> Bool {
  every later in 0..days.size {
    every earlier in 0..later { days[earlier].date < days[later].date }
  }
}

pub spec fn sum_of(days: [Withholding]) -> Money { days.sum(day => day.amount) }

spec fn has_distinct_dates(rows: [Withholding]) -> Bool {
  every later in 0..rows.size {
    every earlier in 0..later { rows[earlier].date != rows[later].date }
  }
}

// Rows after `as_of` are checked like the rest, and then left out.
pub fn parse(text: Str, as_of: Date? = none) -> Ledger {
  claim if succeeds and as_of is some(last) {
    (every day in result.days { day.date <= last })
      and not (result.last_date is some(end) and last < end)
  }

  var rows = List<Withholding>(), lines = Map<Date, Int>(), total: Money = 0
  sheet.each_row_with_amount(text, ["date", "amount"], (row, amount) => {
    invariant has_distinct_dates(rows) and every other in rows { lines.has(other.date) }

    day = Withholding { date: row.date("date"), amount }
    if lines.get(day.date) is some(line) {
      fail row.mistake("{day.date} already has a total, on line {line}")
    }

    row.add_to_total(edit total, amount)
    lines[day.date] = row.line
    rows.push(day)
  })

  Ledger.new(rows_by(as_of, rows))
}

fn rows_by(as_of: Date?, rows: [Withholding]) -> List<Withholding> {
  claim every row: Withholding {
    result.has(row) == (rows.has(row) and not (as_of is some(last) and last < row.date))
  }

  claim if has_distinct_dates(rows) { has_distinct_dates(result) }

  rows.filter(row => dates.has_happened_by(row.date, as_of))
}

fn Ledger.new(take rows: List<Withholding>) -> Ledger {
  proved require has_distinct_dates(rows)

  // Only the rows of zero are left out, and nothing is added.
  claim every row in old rows { result.days.has(row) == (row.amount > 0) }
  claim every day in result.days { (old rows).has(day) }
  claim sum_of(result.days) == sum_of(old rows)

  // The records start with the earliest row, even if that is zero.
  claim every date: Date {
    result.starts_by(date) == any row in old rows { row.date <= date }
  }

  rows.sort_by(day => day.date)
  days = rows.filter(day => day.amount > 0)
  var running_totals: List<Money> = [0]
  for at, day in days { running_totals.push(running_totals[at] + day.amount) }
  Ledger { days, first_date: rows.first()?.date, last_date: rows.last()?.date, running_totals }
}

pub spec fn Ledger.starts_by(self, date: Date) -> Bool {
  @first_date is some(first) and first <= date
}

pub spec fn Ledger.withheld(self, first: Date, last: Date) -> Money {
  sum_of(@days.filter(day => first <= day.date <= last))
}

// The total withheld from `first` to `last`, including both. It's none if the records start after
// `first`, because what was withheld before them is unknown, and not zero.
pub fn Ledger.total(self, first: Date, last: Date) -> Money? {
  require first <= last
  claim (result is not none) == @starts_by(first)
  claim if result is some(total) { total == @withheld(first, last) }

  if first < try @first_date { return none }
  start = @days.partition_point(day => day.date < first)
  end = @days.partition_point(day => day.date <= last)
  @running_totals[end] - @running_totals[start]
}
