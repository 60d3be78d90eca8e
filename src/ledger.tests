import ./samples { date }

test "days are sorted, and those with nothing withheld only mark where the records reach" {
  ledger = parse("date,amount\n2027-03-01,5\n2027-04-01,0\n2027-01-01,0\n2027-02-01,7.25\n")
  expect ledger.days.map(day => "{day.date} {day.amount}") == ["2027-02-01 7.25", "2027-03-01 5.00"]
  expect ledger.first_date == date("2027-01-01")
  expect ledger.last_date == date("2027-04-01")
}

test "a spreadsheet's export is read" {
  ledger = parse("\u{feff}Branch, Amount ,DATE\r\n\"North, 2\", 5.50 ,2027-03-01\r\n,,\r\n\r\n")
  expect ledger.days == [Withholding { date: date("2027-03-01"), amount: 5.50 }]
}

test "a total includes both ends, and is unknown before the records start" {
  ledger = parse("date,amount\n2027-01-01,1\n2027-01-02,20\n2027-01-03,300\n2027-01-04,4000\n")
  expect ledger.total(date("2027-01-02"), date("2027-01-03")) == 320
  expect ledger.total(date("2027-01-01"), date("2027-12-31")) == 4321
  expect ledger.total(date("2027-02-01"), date("2027-02-28")) == 0
  expect ledger.total(date("2026-12-31"), date("2027-12-31")) is none
}

test "a mistake is reported with its line" {
  expect parse("") fails BadLine { line: 1, message: `the header has no column "date"` }
  expect parse("date,total\n") fails BadLine { line: 1, .. }
  expect parse("date,amount\n2027-02-29,1\n") fails BadLine { line: 2, .. }
  expect parse("date,amount\n2027-02-01,1,000.00\n") fails BadLine { line: 2, .. }
  expect parse("date,amount\n\n2027-02-01,-1\n") fails BadLine {
    line: 3,
    message: `the column "amount" has "-1", but needs an amount such as 1250.00`,
  }

  expect parse("date,amount\n2027-02-01,1\n2027-02-01,1\n") fails BadLine {
    line: 3,
    message: "2027-02-01 already has a total, on line 2",
  }

  expect parse("date,amount\n2027-02-01,92233720368547758.07\n2027-02-02,0.01\n") fails BadLine {
    line: 3,
    message: "the total is too large to hold",
  }
}

test "a row that a separator may have split is refused, and the message says what to do" {
  expect parse("date,amount,note\n2027-02-01,1,850.25") fails BadLine {
    line: 2,
    message: `"1,850.25" looks like an amount with a thousands separator. Leave the separator out, or if these are two cells, write the amount with its decimals`,
  }

  expect parse("date,amount,note\n2027-02-01,1.00,850.25").days[0].amount == 1
  expect parse("date,amount,note,branch,room\n2027-02-01,1,,7,850").days[0].amount == 1
}

test "a row of the wrong length with no separator is refused for just that, even a blank one" {
  expect parse("date,amount\n{each("2027-02-01", "2027-02-01,1,x", ",,")}") fails BadLine {
    line: 2,
    message: "a row has a different number of cells than the header",
  }
}

test "rows after the as-of day are absent, even those of zero" {
  text = "date,amount\n2027-04-01,0\n2027-03-01,5\n2027-01-01,0\n2027-02-01,0\n2027-01-15,7\n"
  ledger = parse(text, date(each("2027-02-01", "2027-02-28")))
  expect ledger.days == [Withholding { date: date("2027-01-15"), amount: 7 }]
  expect ledger.last_date == date("2027-02-01")
  expect parse(text, date("2027-03-01")).days.size == 2
  expect parse(text, date("2026-12-31")).first_date is none
}
