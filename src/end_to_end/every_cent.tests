// Generated files go through the whole command, and every cent is found again in what it prints.
import server/scenarios { run_command }
import ../samples { date, day_from }
import ./generated { Cents, Offset, Paid, amount_cell, day_zero }
import ./printed { Printed, read_calendar }
import ./setup { Files, arguments, quarterly_files, with_files }

test "every cent in the files is in the printed tables, once" (
  withheld: Map<Offset, Cents>,
  style: Style,
  paid: List<Paid>,
) with scenarios {
  rows =
    withheld.map((offset, cents) => style.line("{day_from(day_zero, offset)}", amount_cell(cents)))
  files = Files {
    ..quarterly_files("", paid.map(each => each.line()).join(""), "lookback_total,2028-01-01,0"),
    withheld: style.line("date", "amount") + rows.join(""),
  }

  with_files(files, () => {
    result = run_command("{arguments} --payments paid.csv")
    expect result.exit_code == 0

    calendar = read_calendar(result.stdout)
    expect_every_cent_withheld(calendar, withheld)
    expect_every_cent_paid(calendar, paid)
  })
}

// The ways in which a spreadsheet may write the same daily totals.
data Style { is_amount_first: Bool, is_quoted: Bool, drops_zeros: Bool, has_crlf: Bool }

fn Style.line(self, day: Str, amount: Str) -> Text {
  short = if @drops_zeros { amount.trim_suffix("0").trim_suffix(".0") } else { amount }
  cell = if @is_quoted { "\" {short} \"" } else { "{short}" }
  cells = if @is_amount_first { "{cell},,{day}" } else { "{day},{cell}" }
  "{cells}{if @has_crlf { "\r\n" } else { "\n" }}"
}

fn expect_every_cent_withheld(calendar: Printed, withheld: Map<Offset, Cents>) {
  var found = List.filled(calendar.deposits.size, 0)
  for offset, cents in withheld {
    if cents == 0 { continue }
    day = "{day_from(day_zero, offset)}"
    expect calendar.deposits.count(row => row.first_day <= day <= row.last_day) == 1
    for at, row in calendar.deposits {
      if not (row.first_day <= day <= row.last_day) { continue }
      expect row.period == quarter_of(day) and day < row.deadline
      found[at] += cents
    }
  }

  expect calendar.deposits.map(row => row.cents) == found
  expect calendar.total_cents == found.sum()
}

fn quarter_of(day: Str) -> Text { "{day[..4]}-Q{(date(day).month + 2) / 3}" }

fn expect_every_cent_paid(calendar: Printed, paid: [Paid]) {
  received = calendar.deposits.sum(row => row.cents - row.unpaid_cents)
  expect received + calendar.left_over.sum(share => share.cents) == paid.sum(each => each.cents)

  for share in calendar.late + calendar.left_over {
    payment = paid[share.line - 2]
    expect share.paid == payment.day() and share.payment_cents == payment.cents
  }

  for at, row in calendar.deposits {
    late = calendar.late.filter(share => share.deposit == at + 1)
    expect late.sum(share => share.cents) == row.late_cents
    expect late.all(share => share.paid > row.deadline)

    // No more is shown as paid on time than had been paid by then.
    due = calendar.deposits.filter(other => other.deadline <= row.deadline)
    expect due.sum(other => other.cents - other.late_cents - other.unpaid_cents)
      <= paid.filter(each => each.day() <= row.deadline).sum(each => each.cents)
  }
}
