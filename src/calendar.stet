// Months as a registry writes them, which needn't exist, and the period that's under review.
import time { Year, YearMonth }

// Placeholders such as 2021-00 and 9999-99 are kept as they were written, so that they can be
// reported.
pub data WrittenMonth { year: u16, month: u8 } where year <= 9999, month <= 99

pub WrittenMonth is Ordered

pub WrittenMonth is Shown {
  fn text(self) -> Text { "{Int(@year).zero_pad(4)}-{Int(@month).zero_pad(2)}" }
}

pub spec fn WrittenMonth.is_real(self) -> Bool { 0 < @year < 9999 and 1 <= @month <= 12 }

// If either month is a placeholder, only the years can be compared.
pub spec fn WrittenMonth.is_after(self, year: Int, month: Int) -> Bool {
  @year > year or (@year == year and 1 <= month < @month <= 12)
}

pub fn parse_year(text: Str) -> Year? {
  if text.size != 4 { return none }
  Year.of(try text.parse_digits(10))
}

// Reads YYYY-MM. A year alone is read as YYYY-00, and a blank as 0000-00.
pub fn WrittenMonth.parse(text: Str) -> WrittenMonth? {
  if text.is_empty() { return WrittenMonth { year: 0, month: 0 } }
  (year, rest) = text.cut('-')
  month = rest else "00"
  if month.size != 2 { return none }
  WrittenMonth { year: u16(try parse_year(year)), month: u8(try month.parse_digits(10)) }
}

// `last` is the last month of registration in the tables. It can't be taken from them, since one
// mistyped year would make every recent month look long overdue.
pub data Period { first: YearMonth, last: YearMonth } where first <= last

pub fn Period.size(self) -> Size {
  claim @position(@last) == result - 1

  @first.months_until(@last) + 1
}

// Counts from 0 at the period's first month. A month outside the period has a position too.
pub fn Period.position(self, month: YearMonth) -> Int { @first.months_until(month) }

pub spec fn Period.position_of(self, written: WrittenMonth) -> Int {
  (written.year - @first.year) * 12 + written.month - @first.month
}

pub spec fn Period.has_january(self, year: Int) -> Bool {
  (@first.year < year or (@first.year == year and @first.month == 1)) and year <= @last.year
}

pub fn Period.month(self, position: Int) -> YearMonth {
  @first.plus_months(position) else panic("that's a position in the period")
}

// The months from one position to another, with both included.
pub fn Period.part(self, first: Int, last: Int) -> Period {
  claim @position(result.first) == first and @position(result.last) == last

  Period { first: @month(first), last: @month(last) }
}

// What a written month says about when something happened.
pub type Dating = month(YearMonth) | year_only(Year) | unknown

// The dates that spreadsheets and databases show for a zero.
const stock_months = [
  WrittenMonth { year: 1899, month: 12 },
  WrittenMonth { year: 1900, month: 1 },
  WrittenMonth { year: 1970, month: 1 },
]

// Nothing that's registered in the period is from longer before it than this. Such a date is a
// database's earliest, as 0001-01 and 1753-01 are, or has lost its century.
const lifetime_years = 120

pub spec fn Period.is_stock_month(self, written: WrittenMonth) -> Bool {
  is_zero = (written.year, written.month) is (1899, 12) | (1900, 1) | (1970, 1)
  (is_zero and @position_of(written) < 0) or written.year < @first.year - 120
}

pub spec fn Period.has_year(self, written: WrittenMonth) -> Bool {
  0 < written.year < 9999 and not @is_stock_month(written)
}

pub fn Period.dating(self, written: WrittenMonth) -> Dating {
  if written.year is 0 | 9999 or written.year < @first.year - lifetime_years { return :unknown }
  if written.month is not 1..=12 { return :year_only(written.year) }
  month = YearMonth { year: written.year, month: written.month }
  if month < @first and stock_months.has(written) { :unknown } else { :month(month) }
}

test "a month is kept as it was written" {
  text = each("2021-03", "2021-00", "9999-99")
  expect WrittenMonth.parse(text).map(month => "{month}") == text
}

expect WrittenMonth.parse("2021") == WrittenMonth { year: 2021, month: 0 }
expect WrittenMonth.parse("") == WrittenMonth { year: 0, month: 0 }

test "anything else is refused" {
  expect WrittenMonth.parse(each("21-03", "2021-3", "2021-03-01", "2021-", "+021-03")) is none
}
