// What the input files share: each is CSV with a header, and a mistake is reported by its line.
import csv
import time { Date }
import ./money { Amount }

pub data BadLine { line: Int, message: Text }

pub type Row { pub readonly line: Int, names: [Text], cells: [Text] }

// Calls `handle` for each row that isn't blank. Columns are found by name, in any order.
pub fn each_row(text: Str, required_columns: [Str], handle: fn(Row) fails BadLine) {
  {
    var reader = csv.named_reader(text, ',')
    reader.rename_columns(name => name.trim().lower_ascii())
    for column in required_columns {
      if not reader.names.any(name => name == column) {
        fail BadLine { line: reader.line, message: "the header has no column \"{column}\"" }
      }
    }

    while reader.next() {
      if reader.row.all(cell => cell.is_blank()) { continue }
      handle(Row { line: reader.line, names: reader.names, cells: reader.row })
    }
  } catch csv.ParseError(error) {
    fail BadLine { line: error.line, message: "{error.kind.message()}" }
  }
}

// An optional column that the file leaves out reads as blank.
pub fn Row.cell(self, column: Str) -> Str {
  at = @names.find_where(name => name == column) else return ""
  @cells[at].trim()
}

pub fn Row.mistake(self, message: Str) -> BadLine { BadLine { line: @line, message } }

pub fn Row.unexpected(self, column: Str, expected: Str) -> BadLine {
  @mistake("the column \"{column}\" has \"{@cell(column)}\", but needs {expected}")
}

pub fn Row.date(self, column: Str) -> Date {
  Date.parse(@cell(column)) else fail @unexpected(column, "a date such as 2027-01-31")
}

pub fn Row.amount(self, column: Str) -> Amount {
  money.parse(@cell(column)) else fail @unexpected(column, "an amount such as 1250.00")
}
