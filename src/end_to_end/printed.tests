// Reads a printed calendar back, as staff would. It shares none of the program's code.

// A row of the table of deposits. Dates stay as text, which sorts as they do.
pub data PrintedDeposit {
  deadline: Text,
  cents: Int,
  period: Text,
  first_day: Text,
  last_day: Text,
  late_cents: Int,
  unpaid_cents: Int,
  overdue_cents: Int,
  to_pay_cents: Int,
}

// A late or left-over part of a payment. Only a late one has a deposit, which counts from 1.
pub data PrintedShare { line: Int, paid: Text, payment_cents: Int, cents: Int, deposit: Int? }

pub data Printed {
  deposits: List<PrintedDeposit>,
  total_cents: Int,
  late: List<PrintedShare>,
  left_over: List<PrintedShare>,
  // Each row of Penalties, with one space between words.
  penalties: List<Text>,
}

pub fn read_calendar(text: Str) -> Printed {
  rows = table_under("Deposits", text)
  Printed {
    deposits: rows.filter(row => row[0] != "Total").map(row => deposit(row)),
    total_cents: rows.sum(row => if row[0] == "Total" { cents(row[1]) } else { 0 }),
    late: table_under("Late payments", text).map(row => share(row)),
    left_over: table_under("Payments of more", text).map(row => share(row)),
    penalties: table_under("Penalties", text).map(row => row.join(" ")),
  }
}

// The words of each row, without the headings.
fn table_under(title: Str, text: Str) -> List<List<Text>> {
  section = text.split_text("\n\n").first_where(part => part.starts_with(title)) else return []
  section.lines()[2..].map(line => line.words().map(word => "{word}"))
}

fn deposit(row: [Text]) -> PrintedDeposit {
  PrintedDeposit {
    deadline: row[2],
    cents: cents(row[3]),
    period: row[5],
    first_day: row[6],
    last_day: if row[7] == "to" { row[8] } else { row[6] },
    late_cents: cents_before("LATE", row),
    unpaid_cents: cents_before("unpaid", row),
    overdue_cents: cents_before("OVERDUE", row),
    to_pay_cents: if row.last() == "pay" { cents(row[row.size - 3]) } else { 0 },
  }
}

fn share(row: [Text]) -> PrintedShare {
  PrintedShare {
    line: row[0].to_int() else panic("a line number is printed"),
    paid: row[2],
    payment_cents: cents(row[3]),
    cents: cents(row[4]),
    deposit: row.get(5)?.to_int(),
  }
}

fn cents_before(label: Str, row: [Text]) -> Int {
  at = row.find_where(word => word.starts_with(label)) else return 0
  cents(row[at - 1])
}

fn cents(amount: Str) -> Int {
  if amount.find('.') != amount.size - 3 { panic("an amount has two decimal places") }
  amount.replace(",", "").replace(".", "").to_int() else panic("an amount is printed")
}
