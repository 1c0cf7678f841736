// Follows people by year of birth, which unlike their age stays the same from year to year. A cell
// often spans several years of birth, so a group's share of it is only known to lie in a range.
import time { Year }
import ./ages { Ages, no_limit }
import ./findings { Range }

// Years of birth, with both ends included.
pub data Cohorts { first: Int, last: Int } where first <= last

// Before anybody in the tables was born.
pub const long_ago = -10_000

pub spec fn Cohorts.has(self, born: Int) -> Bool { @first <= born <= @last }

pub fn Cohorts.overlaps(self, other: Cohorts) -> Bool {
  @first <= other.last and other.first <= @last
}

pub fn Cohorts.is_within(self, other: Cohorts) -> Bool {
  other.first <= @first and @last <= other.last
}

pub fn Cohorts.and_older(self) -> Cohorts { Cohorts { first: min(@first, long_ago), last: @last } }

pub spec fn has_age(ages: Ages, age: Int) -> Bool {
  ages.low <= age and (age <= ages.high or ages.high == no_limit)
}

pub fn on_new_year(year: Year, ages: Ages) -> Cohorts {
  claim every born in long_ago..10_000 { result.has(born) == has_age(ages, year - born - 1) }

  first = if ages.high == no_limit { long_ago } else { year - 1 - ages.high }
  Cohorts { first, last: year - 1 - ages.low }
}

// Someone who dies or moves during a year may or may not have had that year's birthday.
pub fn during(year: Year, ages: Ages) -> Cohorts {
  claim every born in long_ago..10_000 {
    result.has(born) == (has_age(ages, year - born - 1) or has_age(ages, year - born))
  }

  Cohorts { first: on_new_year(year, ages).first, last: year - ages.low }
}

// One side of the ledger has the opening population, births and arrivals. The other has deaths,
// departures and the closing population. Everybody is on each side equally often.
pub type Side = gain | loss

// Unless `is_certain`, the count is only the most that there may be.
pub data Entry { side: Side, born: Cohorts, count: Size, is_certain: Bool = true }

pub fn Entry.is_surely_in(self, group: Cohorts) -> Bool { @is_certain and @born.is_within(group) }

// What this entry may add to a group's gains less its losses.
pub fn Entry.effect(self, group: Cohorts) -> Range {
  fewest = if @is_surely_in(group) { @count } else { 0 }
  most = if @born.overlaps(group) { @count } else { 0 }
  match @side {
    :gain => Range { low: fewest, high: most }
    :loss => Range { low: -most, high: -fewest }
  }
}

// `people` has a year of birth for each person that the entry counts.
spec fn Entry.describes(self, people: [Int]) -> Bool {
  (people.size == @count or (people.size < @count and not @is_certain))
    and every born in people { @born.has(born) }
}

spec fn Entry.true_effect(self, people: [Int], group: Cohorts) -> Int {
  members = people.count(born => group.has(born))
  if @side == :gain { members } else { -members }
}

spec fn true_imbalance(entries: [Entry], people: [List<Int>], group: Cohorts, size: Int) -> Int {
  if not (0 < size <= min(entries.size, people.size)) { return 0 }
  true_imbalance(entries, people, group, size - 1)
    + entries[size - 1].true_effect(people[size - 1], group)
}

spec fn describe(entries: [Entry], people: [List<Int>]) -> Bool {
  people.size == entries.size and every at in 0..entries.size { entries[at].describes(people[at]) }
}

// The range of a group's gains less its losses. The entries can't all be true unless it holds 0.
pub fn imbalance(entries: [Entry], group: Cohorts) -> Range {
  // Whoever the people behind the entries really are, their imbalance is in the range.
  claim every people: [List<Int>] {
    if describe(entries, people) {
      result.low <= true_imbalance(entries, people, group, entries.size) <= result.high
    }
  }

  // If every entry is surely in the group, nothing is left to doubt.
  claim if every entry in entries { entry.is_surely_in(group) } { result.low == result.high }

  claim result.low == entries.sum(entry => entry.effect(group).low)
  claim result.high == entries.sum(entry => entry.effect(group).high)

  var sum = Range.exactly(0)
  for entry in entries { sum = sum.plus(entry.effect(group)) }

  sum
}

test "a death at 70 may be from either of two years of birth" {
  entries = [
    Entry { side: :gain, born: on_new_year(2021, Ages.only(70)), count: 100 },
    Entry { side: :loss, born: during(2021, Ages.only(70)), count: 3 },
    Entry { side: :loss, born: during(2021, Ages.only(71)), count: 4 },
    Entry { side: :loss, born: during(2021, Ages.only(72)), count: 5 },
  ]

  expect imbalance(entries, Cohorts { first: 1950, last: 1950 }) == Range { low: 93, high: 100 }
  expect imbalance(entries, Cohorts { first: 1949, last: 1951 }) == Range { low: 88, high: 93 }
  expect imbalance(entries, Cohorts { first: long_ago, last: 2021 }) == Range.exactly(88)
}
