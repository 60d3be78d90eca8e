import ./deadlines { Calendar }
import ./ledger
import ./rules
import ./samples { rules_with }

// Three monthly deposits, due on March 15, April 15 and May 17.
const three_months = "2027-02-10,100 2027-03-10,200 2027-04-10,300"

// Each argument has a word for each row of its file.
fn outcome(withheld: Str, paid: Str, lookback_total: Int = 0) -> List<Text> {
  rules_text = rules_with("lookback_total,2027-01-01,{lookback_total}")
  planned = deposits.plan(ledger.parse("date,amount\n{withheld.replace(" ", "\n")}"), Calendar {
    rules: rules.parse(rules_text),
    holidays: Set(),
  })

  settled = settle(planned, payments.parse("date,amount,for\n{paid.replace(" ", "\n")}"))
  accounts = settled.accounts.map(account => {
    "{account.late_shares().sum(share => share.amount)} late, {account.unpaid} unpaid"
  })

  accounts + settled.left_over.map(share => "{share.amount} left over")
}

test "a payment on the deadline is on time, and one the day after is late" {
  expect outcome(three_months, "2027-04-16,200, 2027-03-15,100,")
    == ["0.00 late, 0.00 unpaid", "200.00 late, 0.00 unpaid", "0.00 late, 300.00 unpaid"]
}

test "one payment can be late for one deposit and on time for the next" {
  expect outcome(three_months, "2027-03-15,60, 2027-04-15,200,")
    == ["40.00 late, 0.00 unpaid", "0.00 late, 40.00 unpaid", "0.00 late, 300.00 unpaid"]
}

test "a payment stays with the period that it's for" {
  expect outcome(three_months, "2027-04-01,350,2027-Q2 2027-04-01,7,2026") == [
    "0.00 late, 100.00 unpaid",
    "0.00 late, 200.00 unpaid",
    "0.00 late, 0.00 unpaid",
    "50.00 left over",
    "7.00 left over",
  ]
}

test "a missed deposit that is made up by name doesn't make the others late" {
  target = each("2027-02-10", "2027-02")
  expect outcome(three_months, "2027-04-15,200,2027 2027-05-17,300,2027 2027-06-01,100,{target}")
    == ["100.00 late, 0.00 unpaid", "0.00 late, 0.00 unpaid", "0.00 late, 0.00 unpaid"]
}

test "the earliest deadline is paid first, even if it was withheld later" {
  expect outcome("2027-03-02,50 2027-03-03,100000", "2027-03-04,100000, 2027-03-05,50,", 60_000)
    == ["0.00 late, 0.00 unpaid", "0.00 late, 0.00 unpaid"]
}
