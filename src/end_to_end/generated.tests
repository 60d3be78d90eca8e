// The days, amounts and payments that the generated tests in this folder share.
import time
import ../samples { date, day_from }

// The days run from this one into 2028. The amounts reach past the next-day threshold.
pub const day_zero = date("2027-12-01")

pub type Offset = Int where 0 <= it <= 70
pub type Cents = Int where 0 <= it <= 12_345_678

// What the column "for" says of a day: the start of its date, with this many characters.
pub table Mark | size: Size {
  day          | 10
  month        | 7
  year         | 4
  blank        | 0
}

pub data Paid { on: Offset, cents: Cents, about: Offset, mark: Mark }

pub fn Paid.line(self) -> Text {
  about = "{day_from(day_zero, @about)}"
  "{@day()},{amount_cell(@cents)},{about[..@mark.size]}\n"
}

// The day on which it was paid, as it's printed.
pub fn Paid.day(self) -> Text { "{day_from(day_zero, @on)}" }

pub fn amount_cell(cents: Cents) -> Text { "{cents / 100}.{(cents % 100).zero_pad(2)}" }

// A blank line takes each later row's place, so that the others keep their numbers.
pub fn rows_until(as_of: time.Date, rows: [Text]) -> Text {
  rows.map(row => if date(row[..10]) <= as_of { row } else { "\n" }).join("")
}
