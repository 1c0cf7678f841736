// Says which district of a combined area has the worst rounding, as that's the office to write to.
part of heaping

// The round ages that an area's finding rests on, each with the two ages on either side.
fn tested_rounds(profile: Profile, measure: Measure) -> List<Age> {
  (first, last) = round_ages(measure)
  var rounds = List<Age>()
  for round in first..last + 5 by 5 {
    if people_around(profile, round) is not none { rounds.push(round) }
  }

  rounds
}

fn rounding(name: Text, own: Profiles, year: Year, measure: Measure, rounds: [Age]) -> Rounding {
  profile = own.get((year, measure)) else return Rounding { district: name, round: 0, tested: 0 }
  Rounding {
    district: name,
    round: rounds.sum(round => count_at(profile, round)),
    tested: rounds.sum(round => singles_around(profile, round)),
  }
}

fn is_above(one: Rounding, other: Rounding) -> Bool {
  i128(one.round) * other.tested > i128(other.round) * one.tested
}

// A tie goes to the first. A district with none of the tested ages has no share.
fn highest(all: [Rounding]) -> Rounding? {
  var worst: Rounding? = none
  for each in all {
    if each.tested == 0 { continue }
    if worst is some(so_far) and not is_above(each, so_far) { continue }
    worst = each
  }

  worst
}

// Adds the district with the highest share to each of the findings that `check` made for the area.
pub fn name_worst(
  take found: List<Finding>,
  area: Area,
  combined: Counts,
  period: Period,
) -> List<Finding> {
  if area.districts.size == 1 or found.is_empty() { return found }

  by_year = profiles(combined, period)
  own = area.districts.map(district => profiles(district.counts, period))
  found.map(finding => {
    :year(measure, year) = finding.comparison.subject else panic("it's about a year")
    rounds = tested_rounds(by_year[(year, measure)], measure)
    all = List.filled_by(own.size, at => {
      rounding(area.districts[at].name, own[at], year, measure, rounds)
    })

    Finding(Comparison { ..finding.comparison, worst: highest(all) })
  })
}
