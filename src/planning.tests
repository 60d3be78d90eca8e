// Builds the program's own values for the tests. `rows` has a word or a line for each row.
import time { Date }
import ./deadlines { Calendar }
import ./deposits { Deposit }
import ./ledger { Ledger }
import ./payments { Payment }
import ./rules
import ./samples { csv_file }

pub fn ledger_from(rows: Str) -> Ledger { ledger.parse(csv_file("date,amount", rows)) }

pub fn payments_from(rows: Str) -> List<Payment> {
  payments.parse(csv_file("date,amount,for", rows))
}

pub fn calendar_from(rules_text: Str, holidays: [Date] = []) -> Calendar {
  Calendar { rules: rules.parse(rules_text), holidays: Set.of(holidays) }
}

pub fn planned_from(rows: Str, rules_text: Str, holidays: [Date] = []) -> List<Deposit> {
  deposits.plan(ledger_from(rows), calendar_from(rules_text, holidays))
}
