// Months as a registry writes them, which needn't be months that exist.
import time { Year }

// Placeholders such as 2021-00 and 9999-99 are kept as they were written, so that they can be
// reported.
pub data WrittenMonth { year: u16, month: u8 } where year <= 9999, month <= 99

pub WrittenMonth is Ordered

pub WrittenMonth is Shown {
  fn text(self) -> Text { "{Int(@year).zero_pad(4)}-{Int(@month).zero_pad(2)}" }
}

pub fn parse_year(text: Str) -> Year? {
  if text.size != 4 { return none }
  Year.of(try text.parse_digits(10))
}

// Reads YYYY-MM. A year alone is read as YYYY-00, and a blank as 0000-00.
pub fn WrittenMonth.parse(text: Str) -> WrittenMonth? {
  if text.is_empty() { return WrittenMonth { year: 0, month: 0 } }
  (year, rest) = text.cut('-')
  month = rest else "00"
  if month.size != 2 { return none }
  WrittenMonth { year: u16(try parse_year(year)), month: u8(try month.parse_digits(10)) }
}

test "a month is kept as it was written" {
  text = each("2021-03", "2021-00", "9999-99")
  expect WrittenMonth.parse(text).map(month => "{month}") == text
}

expect WrittenMonth.parse("2021") == WrittenMonth { year: 2021, month: 0 }
expect WrittenMonth.parse("") == WrittenMonth { year: 0, month: 0 }

test "anything else is refused" {
  expect WrittenMonth.parse(each("21-03", "2021-3", "2021-03-01", "2021-", "+021-03")) is none
}
