import ./samples { date }

test "a payment is for a day, a period or anything" {
  (text, expected) = each(
    ("2027-03-05", Target.day(date("2027-03-05"))),
    ("2027-03", Target.period(:month(2027, 3))),
    ("2027-q1", Target.period(:quarter(2027, 1))),
    ("2027", Target.period(:year(2027))),
    ("", Target.any_time),
  )
  expect parse("date,amount,for\n2027-04-15,12.50,{text}\n")
    == [Payment { line: 2, date: date("2027-04-15"), amount: 12.50, target: expected }]
}

test "a mistake is reported with its line" {
  expect parse("date,amount,period\n") fails sheet.BadLine { line: 1, .. }
  expect parse("date,amount,for\n2027-04-15,1,March\n") fails sheet.BadLine { line: 2, .. }
  expect parse(
    "date,amount,for\n2027-04-15,92233720368547758.07,\n2027-04-15,1,\n"
  ) fails sheet.BadLine { line: 3, .. }
}

test "payments after the as-of day are absent, and the rest keep their lines" {
  text = "date,amount,for\n2027-04-16,1,\n2027-04-15,2,\n2027-04-14,3,2028\n"
  expect parse(text, date("2027-04-15")).map(payment => payment.line) == [3, 4]
}
