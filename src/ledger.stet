// The daily totals of tax withheld.
import time { Date }
import ./money { Amount, Money }
import ./sheet { BadLine }

pub data Withholding { date: Date, amount: Amount }

pub type Ledger {
  // The days on which something was withheld, earliest first.
  pub readonly days: List<Withholding>,
  // The first and last dates in the file, even if their amounts are zero.
  pub readonly first_date: Date?,
  pub readonly last_date: Date?,
  // For each n up to days.size, the total of the first n days.
  running_totals: List<Money>,
}

pub fn parse(text: Str) -> Ledger {
  var rows = List<Withholding>(), lines = Map<Date, Int>(), total: Money = 0
  sheet.each_row(text, ["date", "amount"], row => {
    day = Withholding { date: row.date("date"), amount: row.amount("amount") }
    if lines.get(day.date) is some(line) {
      fail row.mistake("{day.date} already has a total, on line {line}")
    }

    // Once the whole file's total fits, so does the total of any part of it.
    total = total.checked_add(day.amount) else fail row.mistake("the total is too large to hold")
    lines[day.date] = row.line
    rows.push(day)
  })

  rows.sort_by(day => day.date)
  days = rows.filter(day => day.amount > 0)
  var running_totals: List<Money> = [0]
  for at, day in days { running_totals.push(running_totals[at] + day.amount) }
  Ledger { days, first_date: rows.first()?.date, last_date: rows.last()?.date, running_totals }
}

// The total withheld from `first` to `last`, including both. It's none if the records start after
// `first`, because what was withheld before them is unknown, and not zero.
pub fn Ledger.total(self, first: Date, last: Date) -> Money? {
  require first <= last

  if first < try @first_date { return none }
  start = @days.partition_point(day => day.date < first)
  end = @days.partition_point(day => day.date <= last)
  @running_totals[end] - @running_totals[start]
}
