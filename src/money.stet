// Exact amounts of money.

pub type Money = Decimal(2)
pub type Amount = Money where it >= 0
pub type Percent = Decimal(2) where 0 <= it <= 100

// Reads digits with at most two decimal places. It refuses a sign, a separator or an exponent,
// since a spreadsheet that writes 1.2E+11 has already dropped digits.
pub fn parse(text: Str) -> Amount? {
  (whole, fraction) = text.cut('.')
  if not is_digits(whole) { return none }
  if fraction is some(cents) and not (is_digits(cents) and cents.size <= 2) { return none }
  Amount.of(try Money.read(text))
}

// Reads the same digits, followed by a percent sign.
pub fn parse_percent(text: Str) -> Percent? {
  number = try parse(try text.strip_suffix("%"))
  if number > 100 { return none }
  Percent.units(number.units)
}

// Whether two cells of a row could be an amount that was cut in two at a thousands separator.
pub fn looks_split(cell: Str, next: Str) -> Bool {
  thousands = cell.words().last() else return false
  (units, fraction) = next.trim().cut('.')
  if fraction is some(decimals) and not is_digits(decimals) { return false }
  is_digits(thousands) and thousands.size <= 3 and is_digits(units) and units.size == 3
}

fn is_digits(text: Str) -> Bool {
  not text.is_empty() and text.bytes.all(byte => byte.is_digit())
}

pub fn percent_of(amount: Amount, rate: Percent, rounding: Round) -> Amount {
  amount.mul_div(rate.units, 10_000, rounding) else never
}

pub fn show(amount: Money) -> Text { amount.text().with_commas() }
