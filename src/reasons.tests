import ./planning { planned_from }
import ./samples { rules_with }

fn explain_last(withheld: Str, rules_text: Str) -> List<Text> {
  planned = planned_from(withheld, rules_text)
  explain(planned[planned.size - 1])
}

test "a monthly deadline names the lookback total, and the day that it moved from" {
  expect explain_last("2027-04-05,1", rules_with("lookback_total,2027-01-01,42000")) == [
    "The lookback total for 2027 is 42,000.00, as stated [lookback_total, line 13].",
    "That is not over 50,000.00 [lookback_threshold, line 6].",
    "It is due on day 15 of the next month [monthly_due_day, line 7], but 2027-05-15 isn't a business day.",
  ]
}

test "a twice-weekly deadline names the lookback total and its period" {
  withheld = "2025-07-01,0\n2026-01-05,60000\n2027-04-05,1"
  expect explain_last(withheld, rules_with("lookback_total,2026-01-01,0")) == [
    "The lookback total for 2027 is 60,000.00, withheld from 2025-07-01 to 2026-06-30.",
    "That is over 50,000.00 [lookback_threshold, line 6].",
    "It is due 3 business days after Tue 2027-04-06 [twice_weekly_business_days, line 9].",
  ]
}

test "a next-day deadline names the accumulation, and so do the deadlines after it" {
  rules_text = rules_with("lookback_total,2027-01-01,0")
  withheld = "2027-04-01,70000\n2027-04-02,30000.50"
  crossing = "On 2027-04-02, 100,000.50 had accumulated, which is at least 100,000.00 [next_day_threshold, line 10]."
  expect explain_last(withheld, rules_text)
    == [crossing, "It is due on the first business day after Fri 2027-04-02."]
  expect explain_last("{withheld}\n2027-04-05,1", rules_text) == [
    crossing,
    "That makes it twice-weekly from 2027-04-03 [switch_starts, line 11] to the end of 2028 [switch_years, line 12].",
    "It is due 3 business days after Tue 2027-04-06 [twice_weekly_business_days, line 9].",
  ]
}

test "a source is quoted, but can't add a line or drive the terminal" {
  expect cite(Citation { rule: "weekend", line: 2, source: "Manual 4" })
    == "[weekend, line 2: Manual 4]"
  cited = cite(Citation { rule: "weekend", line: 2, source: "a\nb\u{1b}[2J" })
  expect not cited.has('\n') and not cited.contains("\u{1b}")
}
