// Ages in completed years. One type covers a single age, a band, an open group and an unstated age,
// so that the checks don't need a case for each.

// Registries write 999 for "not stated". It also serves as the top of an open group.
pub const no_limit = 999

pub type Age = u16 where it <= no_limit

pub data Ages { low: Age, high: Age } where low <= high

pub Ages is Ordered

pub const unstated = Ages { low: 0, high: no_limit }

pub fn Ages.only(age: Age) -> Ages { Ages { low: age, high: age } }

fn read_age(text: Str) -> Age? {
  number = try text.parse_digits(10)
  if number < no_limit { u16(number) } else { none }
}

pub Ages is Shown {
  fn text(self) -> Text {
    if self == unstated { return "unknown" }
    if @high == no_limit { return "{@low}+" }
    if @low == @high { "{@low}" } else { "{@low}-{@high}" }
  }
}

// Reads 42, 40-44 or 85+. A blank, "unknown" and 999 all mean that the age wasn't stated.
pub fn Ages.parse(text: Str) -> Ages? {
  if text is "" | "unknown" | "999" { return unstated }
  if text.strip_suffix("+") is some(low) { return Ages { low: try read_age(low), high: no_limit } }
  (first, last) = text.cut('-')
  low = try read_age(first)
  high = try read_age(last else first)
  if low <= high { Ages { low, high } } else { none }
}

test "each way to write an age is read, and printed the same" {
  text = each("0", "42", "40-44", "85+", "unknown")
  expect Ages.parse(text).map(ages => "{ages}") == text
}

test "an age that wasn't stated may be any age" { expect Ages.parse(each("", "999")) == unstated }

test "anything else is refused" {
  expect Ages.parse(each("-1", "44-40", "4.5", "+", "1000", "5-", "x")) is none
}
