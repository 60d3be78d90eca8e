fn words_and_amount_of(cell: Str) -> Text {
  var found = "none"
  each_row("value,note\n{cell},x", ["value"], row => {
    if row.words_and_amount("value") is some((words, amount)) { found = "{words}|{amount}" }
  })

  found
}

test words_and_amount_of {
  " At  Least 500.5 " => "at least|500.50"
  "7"                 => "|7.00"
  "over"              => "none"
  "500 over"          => "none"
  ""                  => "none"
}

test "a row's amount is read before its other cells" {
  text = "date,amount\nsoon,lots"
  expect each_row_with_amount(text, ["date", "amount"], (row, _) => {
    _ = row.date("date")
  }) fails BadLine {
    line: 2,
    message: `the column "amount" has "lots", but needs an amount such as 1250.00`,
  }
}

test "a mistake in the CSV itself is reported by its line, in the header or after it" {
  (text, line) = each(("da\"te\n2027-01-05", 1), ("date\n\n2027\"-01-05", 3))
  expect each_row(text, ["date"], _ => {}) fails BadLine(bad) and bad.line == line
}
