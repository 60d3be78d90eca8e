// Lays out the calendar for people to read.
import time { Date }
import unicode
import ./dates { with_weekday }
import ./deposits { Deposit }
import ./funds { Share }
import ./money { Money, show }
import ./penalties { Charge, Shortfall }
import ./reasons
import ./settlement { Account, Settlement }
import ./standing

// Without `has_payments`, it doesn't know what has been paid, and says nothing about that.
// `shortfalls` has one for each account, if penalties were asked for.
pub fn render(
  settled: Settlement,
  has_payments: Bool,
  warnings: [Text],
  as_of: Date? = none,
  shortfalls: List<Shortfall>? = none,
) -> Text {
  listed = settled.accounts
  sections = [
    if as_of is some(date) { summary(listed, date) } else { "" },
    calendar_table(listed, has_payments, as_of),
    warnings.map(warning => "Warning: {warning}\n").join(""),
    if has_payments { late_payments(listed) } else { "" },
    left_over_payments(settled.left_over),
    if shortfalls is some(found) { penalty_table(listed, found) } else { "" },
    explanations(listed),
  ]

  sections.filter(section => not section.is_empty()).join("\n")
}

fn summary(listed: [Account], as_of: Date) -> Text {
  overdue = show(standing.total_overdue(listed, as_of))
  next = match standing.due_next(listed, as_of) {
    some(due) => "{show(due.amount)} on {with_weekday(due.deadline)}"
    none => "nothing"
  }

  "As of {with_weekday(as_of)}\nOverdue: {overdue}\nDue next: {next}\n"
}

fn calendar_table(listed: [Account], has_payments: Bool, as_of: Date?) -> Text {
  if listed.is_empty() { return "Nothing was withheld, so no deposit is due.\n" }

  var rows: List<List<Text>> = [["No.", "Deadline", "Amount", "Schedule", "Period", "Withheld"]]
  if has_payments { rows[0].push("Status") }
  for at, account in listed {
    deposit = account.deposit
    var row: List<Text> = [
      "{at + 1}",
      with_weekday(deposit.deadline.date),
      show(deposit.amount()),
      schedule_name(deposit),
      "{deposit.reporting_period}",
      days_withheld(deposit),
    ]
    if has_payments { row.push(status(account, as_of)) }
    rows.push(row)
  }

  rows.push(["", "Total", show(listed.sum(account => account.deposit.amount()))])
  "Deposits\n{unicode.format_table(rows, [:right, :left, :right])}"
}

fn schedule_name(deposit: Deposit) -> Str {
  match deposit.deadline.timing {
    :day_of_next_month(_, _) => "monthly"
    :business_days(_, _) => "twice-weekly"
    :next_business_day(_) => "next-day"
  }
}

fn days_withheld(deposit: Deposit) -> Text {
  (first, last) = (deposit.first_day(), deposit.last_day())
  if first == last { "{first}" } else { "{first} to {last}" }
}

fn status(account: Account, as_of: Date?) -> Text {
  claim (result == "paid on time")
    == (account.unpaid == 0 and every share in account.shares {
      share.amount == 0 or share.payment.date <= account.deposit.deadline.date
    })

  late: Money = account.late_shares().sum(share => share.amount)
  var problems = List<Text>()
  if late > 0 { problems.push("{show(late)} LATE") }
  if account.unpaid > 0 {
    problems.push("{show(account.unpaid)} {unpaid_label(account, as_of)}")
  }

  if problems.is_empty() { "paid on time" } else { problems.join(", ") }
}

fn unpaid_label(account: Account, as_of: Date?) -> Str {
  date = as_of else return "unpaid"
  if standing.overdue(account, date) > 0 { "OVERDUE" } else { "to pay" }
}

fn late_payments(listed: [Account]) -> Text {
  var rows: List<List<Text>> = [
    ["Line", "Paid", "Payment", "Late part", "Deposit", "Deadline", "Days late"],
  ]
  for at, account in listed {
    deadline = account.deposit.deadline.date
    for share in account.late_shares() {
      days_late = time.days_between(deadline, share.payment.date)
      rows.push(share_cells(share) + ["{at + 1}", with_weekday(deadline), "{days_late}"])
    }
  }

  if rows.size == 1 { return "No recorded payment was late.\n" }
  lines = unicode.format_table(rows, [:right, :left, :right, :right, :right, :left, :right])
  "Late payments\n{lines}"
}

fn left_over_payments(left_over: [Share]) -> Text {
  if left_over.is_empty() { return "" }

  var rows: List<List<Text>> = [["Line", "Paid", "Payment", "Left over"]]
  for share in left_over.sorted_by(share => share.payment.line) { rows.push(share_cells(share)) }
  lines = unicode.format_table(rows, [:right, :left, :right, :right])
  "Payments of more than was owed for their day or period\n{lines}"
}

fn share_cells(share: Share) -> List<Text> {
  payment = share.payment
  ["{payment.line}", with_weekday(payment.date), show(payment.amount), show(share.amount)]
}

fn penalty_table(listed: [Account], shortfalls: [Shortfall]) -> Text {
  var rows: List<List<Text>> = [
    ["Deposit", "Deadline", "Paid", "Amount", "Days late", "Penalty", "Why"],
  ]
  for at, account in listed {
    for charge in shortfalls[at].charges {
      rows.push(["{at + 1}", with_weekday(account.deposit.deadline.date)] + charge_cells(charge))
    }
  }

  if rows.size == 1 { return "No penalty is owed.\n" }
  total: Money = shortfalls.sum(shortfall => shortfall.charges.sum(charge => charge.penalty))
  rows.push(["", "Total", "", "", "", show(total)])
  "Penalties\n{unicode.format_table(rows, [:right, :left, :left, :right, :right, :right])}"
}

fn charge_cells(charge: Charge) -> List<Text> {
  why = match charge.basis {
    :rate(rate) => "{rate}%"
    :made_up(date) => "made up by {with_weekday(date)}"
    :to_make_up(date) => "make up by {with_weekday(date)}"
  }

  [
    if charge.part.paid is some(date) { with_weekday(date) } else { "not yet" },
    show(charge.part.amount),
    "{charge.part.days_late}",
    show(charge.penalty),
    "{why} {reasons.cite(charge.citation)}",
  ]
}

fn explanations(listed: [Account]) -> Text {
  if listed.is_empty() { return "" }

  var text = "Reasons\n"
  for at, account in listed {
    text.add("Deposit {at + 1}, due {with_weekday(account.deposit.deadline.date)}\n")
    for sentence in reasons.explain(account.deposit) { text.add("  {sentence}\n") }
  }

  text
}
