// Says which district of a combined area has the worst rounding, as that's the office to write to.
part of heaping

spec fn all_fives(measure: Measure) -> Int { oldest(measure) / 5 + 1 }

// A district's own people at the area's tested round ages, below the age `5 * fives`.
spec fn own_round(own: Counts, all: Counts, year: Year, measure: Measure, fives: Int) -> Int {
  range_list(0, fives).sum(five => {
    if is_tested(all, year, measure, 5 * five) {
      people_aged(own, year, measure, 5 * five)
    } else {
      0
    }
  })
}

// Likewise, with the two ages on either side of each.
spec fn own_tested(own: Counts, all: Counts, year: Year, measure: Measure, fives: Int) -> Int {
  range_list(0, fives).sum(five => {
    if is_tested(all, year, measure, 5 * five) {
      five_around(own, year, measure, 5 * five)
    } else {
      0
    }
  })
}

spec fn is_rounding_of(
  figures: Rounding,
  district: District,
  all: Counts,
  year: Year,
  measure: Measure,
) -> Bool {
  figures.district == district.name
    and figures.round == own_round(district.counts, all, year, measure, all_fives(measure))
    and figures.tested == own_tested(district.counts, all, year, measure, all_fives(measure))
}

spec fn are_tested(rounds: [Bool], all: Counts, year: Year, measure: Measure) -> Bool {
  rounds.size == all_fives(measure)
    and every five, is_counted in rounds { is_counted == is_tested(all, year, measure, 5 * five) }
}

fn tests_age(
  profile: Profile,
  all: ProofOnly<Counts>,
  year: Year,
  measure: Measure,
  round: Age,
) -> Bool {
  proved require is_profile_of(profile, all, year, measure) and round % 5 == 0
  claim result == is_tested(all, year, measure, round)

  (first, last) = round_ages(measure)
  if not (first <= round <= last) { return false }
  people_around(profile, round) is not none
}

// For the ages 0, 5, 10 and so on, whether an area's finding rests on it.
fn tested_rounds(
  profile: Profile,
  all: ProofOnly<Counts>,
  year: Year,
  measure: Measure,
) -> List<Bool> {
  proved require is_profile_of(profile, all, year, measure)
  claim are_tested(result, all, year, measure)

  last = Int(round_ages(measure).1)
  List.filled_by(last / 5 + 1, five => tests_age(profile, all, year, measure, u16(5 * five)))
}

fn rounding(
  district: District,
  own: Profiles,
  all: ProofOnly<Counts>,
  year: Year,
  measure: Measure,
  rounds: [Bool],
) -> Rounding {
  proved require every ages: Ages {
    look_up(own, year, measure, ages) == people(district.counts.entries(), year, measure, ages)
  }

  proved require are_tested(rounds, all, year, measure)
  claim is_rounding_of(result, district, all, year, measure)

  profile = own.get((year, measure)) else Profile()
  var round = 0, tested = 0
  for five, is_counted in rounds {
    invariant round == own_round(district.counts, all, year, measure, five)
    invariant tested == own_tested(district.counts, all, year, measure, five)

    if not is_counted { continue }
    age = u16(5 * five)
    round += count_at(profile, age)
    tested += singles_around(profile, age)
  }

  Rounding { district: district.name, round, tested }
}

fn is_above(one: Rounding, other: Rounding) -> Bool {
  i128(one.round) * other.tested > i128(other.round) * one.tested
}

// A tie goes to the first. A district with too few of the tested ages isn't considered.
fn highest(all: [Rounding], criteria: Criteria) -> Rounding? {
  claim if result is some(worst) { all.has(worst) and worst.tested >= criteria.min_size }

  var worst: Rounding? = none
  for each in all {
    if each.tested < criteria.min_size { continue }
    if worst is some(so_far) and not is_above(each, so_far) { continue }
    worst = each
  }

  worst
}

// If the finding names a district, it's one of several, and the figures are that district's own.
pub spec fn names_fairly(finding: Finding, area: Area, all: Counts) -> Bool {
  worst = finding.comparison.worst else return true
  :year(measure, year) = finding.comparison.subject else return false
  area.districts.size != 1
    and worst.tested > 0
    and any district in area.districts { is_rounding_of(worst, district, all, year, measure) }
}

spec fn is_otherwise_same(named: Finding, plain: Finding) -> Bool {
  identical(Comparison { ..named.comparison, worst: none }, plain.comparison)
}

// Adds the district with the highest share to each of the findings that `check` made for the area.
pub fn name_worst(
  found: [Finding],
  area: Area,
  all: Counts,
  period: Period,
  criteria: Criteria,
) -> List<Finding> {
  proved require every finding in found { finding.comparison.worst is none }
  proved require spares_small_groups(found, criteria.min_size)
  claim spares_small_groups(result, criteria.min_size)
  claim every finding in result { names_fairly(finding, area, all) }

  // No finding comes or goes, and nothing else about one changes.
  claim result.size == found.size
    and every at, finding in result { is_otherwise_same(finding, found[at]) }

  if area.districts.size == 1 or found.is_empty() { return copy found }

  by_year = profiles(all, period)
  own = area.districts.map(district => profiles(district.counts, period))
  var named = List<Finding>()
  for done, finding in found {
    invariant named.size == done and every at, each in named { is_otherwise_same(each, found[at]) }

    :year(measure, year) = finding.comparison.subject else panic("it's about a year")
    rounds = tested_rounds(by_year[(year, measure)], proof_only(all), year, measure)
    var shares = List<Rounding>()
    for at, district in area.districts {
      invariant shares.size == at and every before, each in shares {
        is_rounding_of(each, area.districts[before], all, year, measure)
      }

      shares.push(rounding(district, own[at], proof_only(all), year, measure, rounds))
    }

    named.push(Finding(Comparison { ..finding.comparison, worst: highest(shares, criteria) }))
  }

  named
}
