// What the input files share: each is CSV with a header, and a mistake is reported by its line.
import csv
import time { Date }
import ./money { Amount, Money }

pub data BadLine { line: Int, message: Text }

pub type Row { pub readonly line: Int, names: [Text], cells: [Text] }

// Calls `handle` for each row that isn't blank. Columns are found by name, in any order. Any
// that is neither required nor optional is ignored, so its name may be repeated.
pub fn each_row(
  text: Str,
  required_columns: [Str],
  handle: fn(Row) fails BadLine,
  optional_columns: [Str] = [],
) {
  var reader = csv.reader(text, ',')
  names: List<Text> = if next_row(edit reader) {
    reader.row.map(name => name.trim().lower_ascii())
  } else {
    []
  }

  check_header(names, reader.line, required_columns, optional_columns)
  while next_row(edit reader) {
    row = Row { line: reader.line, names, cells: reader.row }
    if row.cells.size != names.size { fail row.wrong_length() }
    if row.cells.all(cell => cell.is_blank()) { continue }
    handle(row)
  }
}

// The same, for a file with a column "amount". That is read before `handle` can read another, since
// a thousands separator in it spills into the next cell, which would then get the blame.
pub fn each_row_with_amount(
  text: Str,
  required_columns: [Str],
  handle: fn(Row, Amount) fails BadLine,
) {
  each_row(text, required_columns, row => handle(row, row.amount("amount")))
}

// Returns false at the end of the file.
fn next_row(edit reader: csv.Reader) -> Bool {
  reader.next() catch error {
    fail BadLine { line: error.line, message: "{error.kind.message()}" }
  }
}

fn check_header(names: [Text], line: Int, required_columns: [Str], optional_columns: [Str]) {
  for column in required_columns + optional_columns {
    if names.count(name => name == column) > 1 {
      fail BadLine { line, message: "two columns have the same name" }
    }
  }

  for column in required_columns {
    if not names.any(name => name == column) {
      fail BadLine { line, message: "the header has no column \"{column}\"" }
    }
  }
}

fn Row.wrong_length(self) -> BadLine {
  message = "{csv.ErrorKind.wrong_cell_count.message()}"
  for at in 1..@cells.size {
    if money.looks_split(@cells[at - 1], @cells[at]) {
      return @mistake("{message}, perhaps because of a thousands separator")
    }
  }

  @mistake(message)
}

// An optional column that the file leaves out reads as blank.
pub fn Row.cell(self, column: Str) -> Str {
  at = @names.find_where(name => name == column) else return ""
  @cells[at].trim()
}

pub fn Row.mistake(self, message: Str) -> BadLine { BadLine { line: @line, message } }

pub fn Row.unexpected(self, column: Str, expected: Str) -> BadLine {
  @mistake("the column \"{column}\" has \"{@cell(column)}\", but needs {expected}")
}

pub fn Row.date(self, column: Str) -> Date {
  Date.parse(@cell(column)) else fail @unexpected(column, "a date such as 2027-01-31")
}

pub fn Row.amount(self, column: Str) -> Amount {
  @refuse_split_amount(column)
  money.parse(@cell(column)) else fail @unexpected(column, "an amount such as 1250.00")
}

// Reads a cell such as "At least 500" as the words before its amount, in lower case, and that
// amount. It's none if the cell doesn't end in one.
pub fn Row.words_and_amount(self, column: Str) -> (Text, Amount)? {
  @refuse_split_amount(column)
  var words = @cell(column).words().list()
  amount = try money.parse(try words.pop())
  (words.join(" ").lower_ascii(), amount)
}

// If the row leaves off its last cell, a thousands separator gives it the right length, and cuts
// the amount short.
fn Row.refuse_split_amount(self, column: Str) {
  at = @names.find_where(name => name == column) else return
  if @cells.get(at + 1) is some(next) and money.looks_split(@cells[at], next) {
    fail @mistake(
      "\"{@cell(column)},{next.trim()}\" looks like an amount with a thousands separator. "
        + "Leave the separator out, or if these are two cells, write the amount with its decimals"
    )
  }
}

// Adds this row's amount to the `total` of those before it. Once the whole file's total fits, so
// does the total of any part of it.
pub fn Row.add_to_total(self, edit total: Money, amount: Amount) {
  total = total.checked_add(amount) else fail @mistake("the total is too large to hold")
}
