// Finds ages that bunch on multiples of five, by Whipple's method. In five ages centered on a round
// one, such as 38 to 42, a fifth of people have the round age, however steeply numbers rise or
// fall.
import time { Year }
import ./ages { Age, Ages, unstated }
import ./calendar { Period }
import ./chance
import ./counts { Counts, Measure }
import ./criteria { Criteria }
import ./findings { Comparison, Figure, Finding, Range, Skip, Skipped, spares_small_groups }

// Real generations differ in size, so the share may be 18% to 22%. The UN rates a Whipple's index
// of up to 110, which is 22%, as fairly accurate.
const lowest_percent = 18
const highest_percent = 22

// The first and last round ages that are tested. Below them, infancy, college and military service
// make real peaks.
table round_ages(measure: Measure) -> (Age, Age) {
  :birth                => (20, 45)
  :death or :population => (25, 95)
}

type Profile = Map<Ages, Int>

fn profiles(counts: Counts, period: Period) -> Map<(Year, Measure), Profile> {
  var by_year = Map<(Year, Measure), Profile>()
  for cell, count in counts.cells {
    (year, measure, ages): (Year, Measure, Ages) = match cell {
      :registration(row) if period.first.year <= row.occurred.year <= period.last.year =>
        (row.occurred.year, row.event.measure, row.ages)
      :population(year, ages) => (year, :population, ages)
      else => continue
    }

    by_year.get_or_insert((year, measure), Map()).get_or_insert(ages, 0) += count
  }

  by_year
}

// Counts the people within two years of a round age. Returns none if more than a few of them may be
// hidden in a band, as they are where single ages give way to an open group.
fn people_around(profile: Profile, round: Int) -> Int? {
  var single = 0, banded = 0
  for ages, count in profile {
    if ages == unstated or ages.high < round - 2 or ages.low > round + 2 { continue }
    if ages.low == ages.high { single += count } else { banded += count }
  }

  if banded * 10 > single { none } else { single }
}

fn check_profile(
  profile: Profile,
  year: Year,
  measure: Measure,
  criteria: Criteria,
  edit skipped: Skipped,
) -> Finding? {
  claim if result is some(found) { found.spares_small_group(criteria.min_size) }

  (first, last) = round_ages(measure)
  var group_size = 0, cells = List<Figure>()
  for round in first..=last by 5 {
    group_size += people_around(profile, round) else continue
    count = profile.get(Ages.only(round)) else continue
    cells.push(Figure { what: measure.plural, ages: Ages.only(round), occurred: "{year}", count })
  }

  if group_size < criteria.min_size {
    skipped.increment(Skip.small_age_group)
    return none
  }

  observed = cells.sum(cell => cell.count)
  expected = Range {
    low: chance.lowest(group_size * lowest_percent / 100),
    high: chance.highest((group_size * highest_percent).ceil_div(100)),
  }

  if observed <= expected.high { return none }
  whose = if measure == :birth { "mothers' ages" } else { "ages" }
  Finding(Comparison {
    check: :rounded_ages,
    subject: :year(measure, year),
    cells,
    observed,
    expected,
    group_size,
    reason: "Of {group_size.with_commas()} {whose}, {observed * 100 / group_size}% end in 0 or 5, where about 20% should.",
  })
}

pub fn check(
  counts: Counts,
  period: Period,
  criteria: Criteria,
  edit skipped: Skipped,
) -> List<Finding> {
  claim spares_small_groups(result, criteria.min_size)

  by_year = profiles(counts, period)
  var found = List<Finding>()
  for (year, measure) in by_year.keys().sorted_by(key => (key.0, Int(key.1))) {
    profile = by_year[(year, measure)]
    found.push(check_profile(profile, year, measure, criteria, edit skipped) else continue)
  }

  found
}
