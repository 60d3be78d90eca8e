test "an amount has at most two decimal places" {
  expect parse("1234.56") == 1234.56
  expect parse("1234.5") == 1234.50
  expect parse("0") == 0
  expect parse("92233720368547758.07") == Money.units(Int.max_value())
}

test "a malformed amount is refused, and never rounded" {
  text = each("", ".5", "1.", "1.500", "-1", "+1", "1,000", "1e3", "$5", "92233720368547758.08")
  expect parse(text) is none
}

test "every amount reads back" (amount: Amount) { expect parse(amount.text()) == amount }

expect show(1234567.5) == "1,234,567.50"

test "a percentage is rounded to the cent, even of the largest amount" {
  expect percent_of(0.25, 2, :half_up) == 0.01
  expect percent_of(0.24, 2, :half_up) == 0
  expect percent_of(0.49, 2, :down) == 0
  expect percent_of(92233720368547758.07, 100, :half_up) == 92233720368547758.07
  expect percent_of(92233720368547758.07, 50, :half_up) == 46116860184273879.04
}

test looks_split {
  "1", "850"                => true
  "0", "000.5"              => true
  " over  999 ", " 000.25 " => true
  "1200", "945"             => false
  "50.00", "945"            => false
  "1.5", "945"              => false
  "7", "2026"               => false
  "7", "94"                 => false
  "7", "945 Main St"        => false
  "7", "945.b"              => false
  "7", ""                   => false
  "", "945"                 => false
}
