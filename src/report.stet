// Lays out the calendar for people to read.
import unicode
import ./dates { with_weekday }
import ./deposits { Deposit }
import ./money { show }
import ./reasons

pub fn render(planned: [Deposit]) -> Text {
  if planned.is_empty() { return "Nothing was withheld, so no deposit is due.\n" }

  // A next-day deposit can fall due before one that was withheld earlier.
  by_deadline = planned.sorted_by(deposit => deposit.deadline.date)
  [calendar_table(by_deadline), explanations(by_deadline)].join("\n")
}

fn calendar_table(listed: [Deposit]) -> Text {
  var rows: List<List<Text>> = [["No.", "Deadline", "Amount", "Schedule", "Period", "Withheld"]]
  for at, deposit in listed {
    rows.push([
      "{at + 1}",
      with_weekday(deposit.deadline.date),
      show(deposit.amount()),
      schedule_name(deposit),
      "{deposit.reporting_period}",
      days_withheld(deposit),
    ])
  }

  rows.push(["", "Total", show(listed.sum(deposit => deposit.amount()))])
  "Deposits\n{unicode.format_table(rows, [:right, :left, :right])}"
}

fn schedule_name(deposit: Deposit) -> Str {
  match deposit.deadline.timing {
    :day_of_next_month(_, _) => "monthly"
    :business_days(_, _) => "twice-weekly"
    :next_business_day(_) => "next-day"
  }
}

fn days_withheld(deposit: Deposit) -> Text {
  (first, last) = (deposit.first_day(), deposit.last_day())
  if first == last { "{first}" } else { "{first} to {last}" }
}

fn explanations(listed: [Deposit]) -> Text {
  var text = "Reasons\n"
  for at, deposit in listed {
    text.add("Deposit {at + 1}, due {with_weekday(deposit.deadline.date)}\n")
    for sentence in reasons.explain(deposit) { text.add("  {sentence}\n") }
  }

  text
}
