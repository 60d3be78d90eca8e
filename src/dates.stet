// Weekdays, and the months, quarters and years of the calendar.
import time { Date }

pub data PastLastDate {}

pub fn day_after(date: Date) -> Date {
  claim if succeeds { result > date }
  claim if succeeds {
    every other: Date { not (date < other < result) }
  }

  date.plus_days(1) else fail PastLastDate {}
}

// Whether a row with this date is in the report for the day `as_of`. With none, every row is.
pub fn has_happened_by(date: Date, as_of: Date?) -> Bool {
  last = as_of else return true
  date <= last
}

pub table Weekday | title: Str {
  mon             | "Mon"
  tue             | "Tue"
  wed             | "Wed"
  thu             | "Thu"
  fri             | "Fri"
  sat             | "Sat"
  sun             | "Sun"
}

pub fn weekday(date: Date) -> Weekday {
  claim result == [Weekday.mon, :tue, :wed, :thu, :fri, :sat, :sun][time.weekday_of(date) - 1]

  Weekday.all[date.weekday() - 1]
}

// Counts months from January of the year 0.
pub spec fn month_number(date: Date) -> Int { date.year * 12 + date.month - 1 }

pub spec fn ends_month(date: Date) -> Bool { date.day == time.month_length(date.year, date.month) }

pub fn with_weekday(date: Date) -> Text { "{weekday(date).title} {date}" }

pub type Length = month | quarter | year

pub type Quarter = Int where 1 <= it <= 4

// One month, quarter or year of the calendar.
pub type Period = month(time.Year, time.Month) | quarter(time.Year, Quarter) | year(time.Year)

pub spec fn Period.length(self) -> Length {
  match self {
    :month(_, _) => :month
    :quarter(_, _) => :quarter
    :year(_) => :year
  }
}

pub fn period_of(date: Date, length: Length) -> Period {
  claim result.has(date) and result.length() == length

  match length {
    :month => :month(date.year, date.month)
    :quarter => :quarter(date.year, (date.month + 2) / 3)
    :year => :year(date.year)
  }
}

// Reads a period as it's printed: 2027-03, 2027-Q1 or 2027.
pub fn parse_period(text: Str) -> Period? {
  if time.YearMonth.parse(text) is some(month) { return :month(month.year, month.month) }
  (digits, rest) = text.cut('-')
  if digits.size != 4 { return none }
  year = try time.Year.of(try digits.parse_digits(10))
  suffix = rest else return :year(year)
  :quarter(
    year,
    1 + try ["Q1", "Q2", "Q3", "Q4"].find_where(name => suffix.equals_no_case_ascii(name)),
  )
}

pub fn Period.has(self, date: Date) -> Bool {
  claim result == match self {
    :month(year, month) => date.year == year and date.month == month
    :quarter(year, quarter) => date.year == year and (date.month - 1) / 3 + 1 == quarter
    :year(year) => date.year == year
  }

  @first_day() <= date <= @last_day()
}

pub fn Period.first_day(self) -> Date {
  match self {
    :month(year, month) => Date { year, month, day: 1 }
    :quarter(year, quarter) => Date { year, month: quarter * 3 - 2, day: 1 }
    :year(year) => Date { year, month: 1, day: 1 }
  }
}

pub fn Period.last_day(self) -> Date {
  match self {
    :month(year, month) => end_of_month(year, month)
    :quarter(year, quarter) => end_of_month(year, quarter * 3)
    :year(year) => end_of_month(year, 12)
  }
}

fn end_of_month(year: time.Year, month: time.Month) -> Date {
  Date { year, month, day: time.days_in_month(year, month) }
}

pub Period is Shown {
  fn text(self) -> Text {
    match self {
      :month(year, month) => "{year.zero_pad(4)}-{month.zero_pad(2)}"
      :quarter(year, quarter) => "{year.zero_pad(4)}-Q{quarter}"
      :year(year) => year.zero_pad(4)
    }
  }
}
