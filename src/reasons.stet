// Puts into words which rule and which amount caused a deadline.
import printf
import ./dates { with_weekday }
import ./deadlines { Deadline, DepositPeriod }
import ./deposits { Deposit }
import ./history { Citation, Version }
import ./lookback { Lookback }
import ./money { Money, show }
import ./rules { Threshold }
import ./schedules { Crossing, Switch }

// Returns one sentence for each step, from the amount to the deadline.
pub fn explain(deposit: Deposit) -> List<Text> {
  carry = explain_carry(deposit.period)
  cause = match deposit.reason {
    :scheduled(:lookback(found)) => explain_lookback(found) + carry
    :scheduled(:switch(switch)) => explain_switch(switch)
    :next_day(crossing) => carry + [explain_crossing(crossing)]
  }

  cause + [explain_timing(deposit.deadline)]
}

fn explain_lookback(found: Lookback) -> List<Text> {
  origin = match found.origin {
    :stated(citation) => "as stated {cite(citation)}"
    :added_up(first, last) => "withheld from {first} to {last}"
  }

  [
    "The lookback total for {found.year} is {show(found.total)}, {origin}.",
    "That is {compare(found.total, found.threshold)}.",
  ]
}

fn explain_switch(switch: Switch) -> List<Text> {
  start = "{switch.first_day} {cite(switch.starts_rule)}"
  end = "the end of {switch.last_year} {cite(switch.years_rule)}"
  [explain_crossing(switch.crossing), "That makes it twice-weekly from {start} to {end}."]
}

fn explain_carry(period: DepositPeriod) -> List<Text> {
  carry = period.carry else return []
  minimum = "{show(carry.minimum.value)} {cite(carry.minimum.citation)}"
  [
    "On {carry.date}, {show(carry.total)} had accumulated, which is under {minimum}, "
      + "so the period runs to {period.last_day}.",
  ]
}

fn explain_crossing(crossing: Crossing) -> Text {
  comparison = compare(crossing.total, crossing.threshold)
  "On {crossing.date}, {show(crossing.total)} had accumulated, which is {comparison}."
}

fn compare(total: Money, threshold: Version<Threshold>) -> Text {
  is_crossed = threshold.value.is_crossed_by(total)
  words = match threshold.value {
    :over(limit) => "{if is_crossed { "over" } else { "not over" }} {show(limit)}"
    :at_least(limit) => "{if is_crossed { "at least" } else { "under" }} {show(limit)}"
  }

  "{words} {cite(threshold.citation)}"
}

fn explain_timing(deadline: Deadline) -> Text {
  match deadline.timing {
    :day_of_next_month(rule, unmoved) => {
      moved = if unmoved == deadline.date { "" } else { ", but {unmoved} isn't a business day" }
      "It is due on day {rule.value} of the next month {cite(rule.citation)}{moved}."
    }
    :business_days(rule, after) => {
      days = rule.value.with_noun("business day", "business days")
      "It is due {days} after {with_weekday(after)} {cite(rule.citation)}."
    }
    :next_business_day(after) => "It is due on the first business day after {with_weekday(after)}."
  }
}

pub fn cite(citation: Citation) -> Text {
  source = if citation.source.is_empty() { "" } else { ": {citation.source}" }
  "[{citation.rule}, line {citation.line}{printf.replace_control_chars(source)}]"
}
