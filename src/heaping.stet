// Finds ages that bunch on multiples of five, by Whipple's method. In five ages centered on a round
// one, such as 38 to 42, a fifth of people have the round age, however steeply numbers rise or
// fall.
part heaping_districts

import time { Year }
import ./ages { Age, Ages, unstated }
import ./areas { Area, District }
import ./calendar { Period }
import ./chance
import ./counts { Cell, Counted, Counts, Measure }
import ./criteria { Criteria }
import ./findings {
  Comparison, Figure, Finding, Range, Rounding, Skip, Skipped, spares_small_groups,
}

// Real generations differ in size, so the share may be 18% to 22%. The UN rates a Whipple's index
// of up to 110, which is 22%, as fairly accurate.
const lowest_percent = 18
const highest_percent = 22

type RoundAge = Int where 20 <= it <= 95

// The first and last round ages that are tested. Below them, infancy, college and military service
// make real peaks.
table round_ages(measure: Measure) -> (RoundAge, RoundAge) {
  :birth                => (20, 45)
  :death or :population => (25, 95)
}

// The ages of the people in a cell, if it has some of this year's mothers, deaths or population.
spec fn ages_in(cell: Cell, year: Year, measure: Measure) -> Ages? {
  match cell {
    :registration(row) if row.occurred.year == year and row.event.measure == measure => row.ages
    :population(counted, ages) if counted == year and measure == :population => ages
    else => none
  }
}

spec fn people(cells: [Counted], year: Year, measure: Measure, ages: Ages) -> Int {
  cells.sum(cell => if ages_in(cell.key, year, measure) == ages { cell.value } else { 0 })
}

spec fn is_reviewed(year: Year, measure: Measure, period: Period) -> Bool {
  measure == :population or period.first.year <= year <= period.last.year
}

type Profile = Map<Ages, Size>
type Profiles = Map<(Year, Measure), Profile>

spec fn look_up(by_year: Profiles, year: Year, measure: Measure, ages: Ages) -> Int {
  profile = by_year.get((year, measure)) else return 0
  profile.get(ages) else 0
}

// The people whose band of ages takes in some of the five around a round one.
spec fn in_bands(cells: [Counted], year: Year, measure: Measure, round: Int) -> Int {
  cells.sum(cell => {
    if ages_in(cell.key, year, measure) is some(ages) and is_band_over(ages, round - 2, round + 2) {
      cell.value
    } else {
      0
    }
  })
}

spec fn banded_in(profile: [MapEntry<Ages, Size>], round: Int) -> Int {
  profile.sum(each => if is_band_over(each.key, round - 2, round + 2) { each.value } else { 0 })
}

spec fn look_up_bands(by_year: Profiles, year: Year, measure: Measure, round: Int) -> Int {
  profile = by_year.get((year, measure)) else return 0
  banded_in(profile.entry_list(), round)
}

fn profiles(counts: Counts, period: Period) -> Profiles {
  claim every key, _ in result { is_reviewed(key.0, key.1, period) }
  claim every key: (Year, Measure, Ages) {
    if is_reviewed(key.0, key.1, period) {
      look_up(result, key.0, key.1, key.2) == people(counts.entries(), key.0, key.1, key.2)
    }
  }

  claim every key: (Year, Measure, Age) {
    if is_reviewed(key.0, key.1, period) {
      look_up_bands(result, key.0, key.1, key.2) == in_bands(counts.entries(), key.0, key.1, key.2)
    }
  }

  var by_year = Profiles()
  for cell, count in counts.cells {
    invariant every key: (Year, Measure, Age) {
      if is_reviewed(key.0, key.1, period) {
        look_up_bands(by_year, key.0, key.1, key.2)
            + in_bands(_rest.entry_list(), key.0, key.1, key.2)
          == in_bands(counts.entries(), key.0, key.1, key.2)
      }
    }

    invariant every key: (Year, Measure, Ages) {
      if is_reviewed(key.0, key.1, period) {
        look_up(by_year, key.0, key.1, key.2) + people(_rest.entry_list(), key.0, key.1, key.2)
          == people(counts.entries(), key.0, key.1, key.2)
      }
    }

    (year, measure, ages): (Year, Measure, Ages) = match cell {
      :registration(row) if period.first.year <= row.occurred.year <= period.last.year =>
        (row.occurred.year, row.event.measure, row.ages)
      :population(year, ages) => (year, :population, ages)
      else => continue
    }

    by_year.get_or_insert((year, measure), Map()).get_or_insert(ages, 0) += count
  }

  by_year
}

// The youngest and oldest ages that the notes say are tested.
spec fn youngest(measure: Measure) -> Int {
  if measure == :birth { 18 } else { 23 }
}

spec fn oldest(measure: Measure) -> Int {
  if measure == :birth { 47 } else { 97 }
}

spec fn people_aged(counts: Counts, year: Year, measure: Measure, age: Int) -> Int {
  claim result >= 0

  if not (0 <= age <= 999) { return 0 }
  people(counts.entries(), year, measure, Ages { low: u16(age), high: u16(age) })
}

// The people who have a single age, from the youngest that's tested up to just before `end`.
spec fn people_below(counts: Counts, year: Year, measure: Measure, end: Int) -> Int {
  range_list(youngest(measure), end).sum(age => people_aged(counts, year, measure, age))
}

spec fn round_below(counts: Counts, year: Year, measure: Measure, end: Int) -> Int {
  range_list(youngest(measure), end)
    .sum(age => if age % 5 == 0 { people_aged(counts, year, measure, age) } else { 0 })
}

spec fn is_band_over(ages: Ages, first: Int, last: Int) -> Bool {
  ages.low != ages.high and ages != unstated and ages.low <= last and first <= ages.high
}

// Bands such as 1-4 and 100+ don't count, as they have none of the ages that are tested.
spec fn has_no_bands(counts: Counts, year: Year, measure: Measure) -> Bool {
  every ages: Ages {
    not is_band_over(ages, youngest(measure), oldest(measure))
      or people(counts.entries(), year, measure, ages) == 0
  }
}

// The tables have at least the minimum number of people at the ages that are tested.
spec fn is_large_enough(counts: Counts, year: Year, measure: Measure, criteria: Criteria) -> Bool {
  people_below(counts, year, measure, oldest(measure) + 1) >= criteria.min_size
}

// More than 22% of those ages are round, even allowing for luck.
spec fn is_heaped(counts: Counts, year: Year, measure: Measure) -> Bool {
  end = oldest(measure) + 1
  chance.is_beyond_luck(
    round_below(counts, year, measure, end),
    (people_below(counts, year, measure, end) * 22 + 99) / 100,
  )
}

spec fn five_around(counts: Counts, year: Year, measure: Measure, round: Int) -> Int {
  people_aged(counts, year, measure, round - 2)
    + people_aged(counts, year, measure, round - 1)
    + people_aged(counts, year, measure, round)
    + people_aged(counts, year, measure, round + 1)
    + people_aged(counts, year, measure, round + 2)
}

// A round age is tested, with the two on either side, unless bands hide it.
spec fn is_tested(counts: Counts, year: Year, measure: Measure, round: Int) -> Bool {
  youngest(measure) <= round <= oldest(measure)
    and round % 5 == 0
    and in_bands(counts.entries(), year, measure, round) * 10
      <= five_around(counts, year, measure, round)
}

// The tested round ages below the age `5 * fives`, in order.
spec fn tested_below(counts: Counts, year: Year, measure: Measure, fives: Int) -> [Int] {
  range_list(0, fives)
    .map(five => 5 * five)
    .filter(round => is_tested(counts, year, measure, round))
}

spec fn tested_ages(counts: Counts, year: Year, measure: Measure) -> [Int] {
  tested_below(counts, year, measure, oldest(measure) / 5 + 1)
}

// The people who have one of these round ages.
spec fn people_at(counts: Counts, year: Year, measure: Measure, rounds: [Int]) -> Int {
  rounds.sum(round => people_aged(counts, year, measure, round))
}

// Likewise, with the two ages on either side of each.
spec fn people_near(counts: Counts, year: Year, measure: Measure, rounds: [Int]) -> Int {
  rounds.sum(round => five_around(counts, year, measure, round))
}

spec fn is_profile_of(profile: Profile, counts: Counts, year: Year, measure: Measure) -> Bool {
  (every ages: Ages {
    (profile.get(ages) else 0) == people(counts.entries(), year, measure, ages)
  })
    and every round: Age {
      banded_in(profile.entry_list(), round) == in_bands(counts.entries(), year, measure, round)
    }
}

proof fn five_more(counts: Counts, year: Year, measure: Measure, round: Int) {
  require round - 2 >= youngest(measure) and round % 5 == 0
  claim people_below(counts, year, measure, round + 3)
    == people_below(counts, year, measure, round - 2)
      + people_aged(counts, year, measure, round - 2)
      + people_aged(counts, year, measure, round - 1)
      + people_aged(counts, year, measure, round)
      + people_aged(counts, year, measure, round + 1)
      + people_aged(counts, year, measure, round + 2)
  claim round_below(counts, year, measure, round + 3)
    == round_below(counts, year, measure, round - 2) + people_aged(counts, year, measure, round)
}

spec fn calls_rounded(finding: Finding, year: Year, measure: Measure) -> Bool {
  finding.comparison.check == :rounded_ages and finding.comparison.subject == :year(measure, year)
}

spec fn counts_tested_ages(finding: Finding, counts: Counts, year: Year, measure: Measure) -> Bool {
  rounds = tested_ages(counts, year, measure)
  finding.comparison.observed == people_at(counts, year, measure, rounds)
    and finding.comparison.group_size == people_near(counts, year, measure, rounds)
}

fn count_at(profile: Profile, age: Int) -> Size { profile.get(Ages.only(u16(age))) else 0 }

fn singles_around(profile: Profile, round: RoundAge) -> Size {
  count_at(profile, round - 2)
    + count_at(profile, round - 1)
    + count_at(profile, round)
    + count_at(profile, round + 1)
    + count_at(profile, round + 2)
}

// Whether more than a few of the people within two years of a round age may be in a band, as they
// are where single ages give way to an open group.
fn is_hidden(profile: Profile, round: RoundAge) -> Bool {
  claim if result {
    any ages, count in profile { is_band_over(ages, round - 2, round + 2) and count > 0 }
  }

  claim result == (banded_in(profile.entry_list(), round) * 10 > singles_around(profile, round))

  var banded = 0
  for ages, count in profile {
    invariant banded + banded_in(_rest.entry_list(), round)
      == banded_in(profile.entry_list(), round)
    invariant banded == 0
      or any band, people in profile { is_band_over(band, round - 2, round + 2) and people > 0 }

    if ages == unstated or ages.high < round - 2 or ages.low > round + 2 { continue }
    if ages.low != ages.high { banded += count }
  }

  banded > 0 and banded * 10 > singles_around(profile, round)
}

// Decides which round ages are tested, for an area and for each of its districts.
fn tested_rounds(
  profile: Profile,
  counts: ProofOnly<Counts>,
  year: Year,
  measure: Measure,
) -> List<RoundAge> {
  proved require is_profile_of(profile, counts, year, measure)
  claim result == tested_ages(counts, year, measure)

  // Unless a band hides some, they take in everyone from the youngest age to the oldest.
  spec end = oldest(measure) + 1
  claim people_near(counts, year, measure, result) <= people_below(counts, year, measure, end)
  claim if has_no_bands(counts, year, measure) {
    people_near(counts, year, measure, result) == people_below(counts, year, measure, end)
      and people_at(counts, year, measure, result) == round_below(counts, year, measure, end)
  }

  (first, last) = round_ages(measure)
  var rounds = List<RoundAge>()
  for round in first..last + 5 by 5 {
    invariant rounds == tested_below(counts, year, measure, round / 5)
    invariant people_near(counts, year, measure, rounds)
      <= people_below(counts, year, measure, round - 2)
    invariant if has_no_bands(counts, year, measure) {
      people_near(counts, year, measure, rounds) == people_below(counts, year, measure, round - 2)
        and people_at(counts, year, measure, rounds)
          == round_below(counts, year, measure, round - 2)
    }

    proof five_more(counts, year, measure, round)
    if not is_hidden(profile, round) { rounds.push(round) }
  }

  rounds
}

// How many people have one of the round ages, and how many are within two years of one.
fn tally(
  profile: Profile,
  counts: ProofOnly<Counts>,
  year: ProofOnly<Year>,
  measure: ProofOnly<Measure>,
  rounds: [RoundAge],
) -> (Size, Size) {
  proved require every ages: Ages {
    (profile.get(ages) else 0) == people(counts.entries(), year, measure, ages)
  }

  claim result.0 == people_at(counts, year, measure, rounds)
  claim result.1 == people_near(counts, year, measure, rounds)

  (
    rounds.sum(round => count_at(profile, round)),
    rounds.sum(round => singles_around(profile, round)),
  )
}

// A finding about a whole area, and the round ages that it rests on.
type Heap { finding: Finding, year: Year, measure: Measure, rounds: List<RoundAge> }

spec fn Heap.is_of(self, counts: Counts) -> Bool {
  calls_rounded(@finding, @year, @measure)
    and @rounds == tested_ages(counts, @year, @measure)
    and @finding.comparison.worst is none
}

fn check_profile(
  profile: Profile,
  counts: ProofOnly<Counts>,
  year: Year,
  measure: Measure,
  criteria: Criteria,
  edit skipped: Skipped,
) -> Heap? {
  proved require is_profile_of(profile, counts, year, measure)
  claim if result is some(heap) {
    (heap.year, heap.measure) == (year, measure)
      and heap.is_of(counts)
      and heap.finding.spares_small_group(criteria.min_size)
      and is_large_enough(counts, year, measure, criteria)
      and counts_tested_ages(heap.finding, counts, year, measure)
  }

  claim if has_no_bands(counts, year, measure) {
    (result is not none)
      == (is_large_enough(counts, year, measure, criteria) and is_heaped(counts, year, measure))
  }

  rounds = tested_rounds(profile, counts, year, measure)
  (observed, group_size) = tally(profile, counts, proof_only(year), proof_only(measure), rounds)
  if group_size < criteria.min_size {
    skipped.increment(Skip.small_age_group)
    return none
  }

  expected = Range {
    low: chance.lowest(group_size * lowest_percent / 100),
    high: chance.highest((group_size * highest_percent).ceil_div(100)),
  }

  if observed <= expected.high { return none }

  // Somebody has a round age, so the finding has a cell.
  prove any round in rounds { count_at(profile, round) > 0 }
  cells = rounds.filter_map(round => {
    ages = Ages.only(u16(round))
    Figure { what: measure.plural, ages, occurred: "{year}", count: try profile.get(ages) }
  })

  whose = if measure == :birth { "mothers' ages" } else { "ages" }
  finding = Finding(Comparison {
    check: :rounded_ages,
    subject: :year(measure, year),
    cells,
    observed,
    expected,
    group_size,
    reason: "Of {group_size.with_commas()} {whose}, {observed * 100 / group_size}% end in 0 or 5, where about 20% should.",
  })

  Heap { finding, year, measure, rounds }
}

pub spec fn is_justified(finding: Finding, counts: Counts, criteria: Criteria) -> Bool {
  :year(measure, year) = finding.comparison.subject else return false
  finding.comparison.check == :rounded_ages
    and counts_tested_ages(finding, counts, year, measure)
    and is_large_enough(counts, year, measure, criteria)
    and (is_heaped(counts, year, measure) or not has_no_bands(counts, year, measure))
}

spec fn is_plainly_rounded(
  counts: Counts,
  year: Year,
  measure: Measure,
  period: Period,
  criteria: Criteria,
) -> Bool {
  is_reviewed(year, measure, period)
    and has_no_bands(counts, year, measure)
    and is_large_enough(counts, year, measure, criteria)
    and is_heaped(counts, year, measure)
}

pub spec fn misses_none(
  findings: [Finding],
  counts: Counts,
  period: Period,
  criteria: Criteria,
) -> Bool {
  every key: (Year, Measure) {
    if is_plainly_rounded(counts, key.0, key.1, period, criteria) {
      any finding in findings { calls_rounded(finding, key.0, key.1) }
    }
  }
}

fn find_heaps(
  counts: Counts,
  period: Period,
  criteria: Criteria,
  edit skipped: Skipped,
) -> List<Heap> {
  claim every heap in result {
    heap.is_of(counts)
      and is_reviewed(heap.year, heap.measure, period)
      and heap.finding.spares_small_group(criteria.min_size)
      and is_justified(heap.finding, counts, criteria)
  }

  claim every key: (Year, Measure) {
    if is_plainly_rounded(counts, key.0, key.1, period, criteria) {
      any heap in result { calls_rounded(heap.finding, key.0, key.1) }
    }
  }

  by_year = profiles(counts, period)
  var found = List<Heap>()
  keys = by_year.keys().sorted_by(key => (key.0, Int(key.1)))
  prove every key: (Year, Measure) {
    if is_plainly_rounded(counts, key.0, key.1, period, criteria) { keys.has(key) }
  } by {
    prove if not by_year.has(key) {
      every age in youngest(key.1)..oldest(key.1) + 1 {
        people_aged(counts, key.0, key.1, age) == 0
      }
    }
  }

  for done, (year, measure) in keys {
    invariant every key in keys[..done] {
      if is_plainly_rounded(counts, key.0, key.1, period, criteria) {
        any heap in found { calls_rounded(heap.finding, key.0, key.1) }
      }
    }

    profile = by_year[(year, measure)]
    found.push(
      check_profile(profile, proof_only(counts), year, measure, criteria, edit skipped)
        else continue
    )
  }

  found
}

// `counts` are the area's combined ones.
pub fn check(
  area: Area,
  counts: Counts,
  period: Period,
  criteria: Criteria,
  edit skipped: Skipped,
) -> List<Finding> {
  claim spares_small_groups(result, criteria.min_size)
  claim every finding in result { is_justified(finding, counts, criteria) }
  claim every finding in result { names_fairly(finding, area, counts) }
  claim misses_none(result, counts, period, criteria)

  heaps = find_heaps(counts, period, criteria, edit skipped)
  name_worst(heaps, area, proof_only(counts), period, criteria)
}
