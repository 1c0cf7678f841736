// Says which district of a combined area has the worst rounding, as that's the office to write to.
part of heaping

spec fn is_rounding_of(
  figures: Rounding,
  district: District,
  year: Year,
  measure: Measure,
  rounds: [Int],
) -> Bool {
  figures.district == district.name
    and figures.round == people_at(district.counts, year, measure, rounds)
    and figures.tested == people_near(district.counts, year, measure, rounds)
}

// A district's own people at the ages that the area's finding rests on. `own` has its profiles.
fn Heap.rounding_in(self, district: District, own: Profiles) -> Rounding {
  proved require every ages: Ages {
    look_up(own, @year, @measure, ages) == people(district.counts.entries(), @year, @measure, ages)
  }

  claim is_rounding_of(result, district, @year, @measure, @rounds)

  profile = own.get((@year, @measure)) else Profile()
  (round, tested) =
    tally(profile, proof_only(district.counts), proof_only(@year), proof_only(@measure), @rounds)
  Rounding { district: district.name, round, tested }
}

fn is_above(one: Rounding, other: Rounding) -> Bool {
  i128(one.round) * other.tested > i128(other.round) * one.tested
}

// A tie goes to the first. A district with too few of the tested ages isn't considered.
fn highest(all: [Rounding], criteria: Criteria) -> Rounding? {
  claim if result is some(worst) { all.has(worst) and worst.tested >= criteria.min_size }

  var worst: Rounding? = none
  for each in all {
    if each.tested < criteria.min_size { continue }
    if worst is some(so_far) and not is_above(each, so_far) { continue }
    worst = each
  }

  worst
}

// If the finding names a district, it's one of several, and the figures are that district's own.
pub spec fn names_fairly(finding: Finding, area: Area, all: Counts) -> Bool {
  worst = finding.comparison.worst else return true
  :year(measure, year) = finding.comparison.subject else return false
  rounds = tested_ages(all, year, measure)
  area.districts.size != 1
    and any district in area.districts { is_rounding_of(worst, district, year, measure, rounds) }
}

spec fn is_otherwise_same(named: Finding, plain: Finding) -> Bool {
  identical(Comparison { ..named.comparison, worst: none }, plain.comparison)
}

// Returns each heap's finding, with the district that has the highest share.
fn name_worst(
  heaps: [Heap],
  area: Area,
  all: ProofOnly<Counts>,
  period: Period,
  criteria: Criteria,
) -> List<Finding> {
  proved require every heap in heaps {
    heap.is_of(all)
      and is_reviewed(heap.year, heap.measure, period)
      and heap.finding.spares_small_group(criteria.min_size)
  }

  claim spares_small_groups(result, criteria.min_size)
  claim every finding in result { names_fairly(finding, area, all) }

  // No finding comes or goes, and nothing else about one changes.
  claim result.size == heaps.size
    and every at, finding in result { is_otherwise_same(finding, heaps[at].finding) }

  if area.districts.size == 1 or heaps.is_empty() { return heaps.map(heap => heap.finding) }

  own = area.districts.map(district => profiles(district.counts, period))
  var named = List<Finding>()
  for heap in heaps {
    var shares = List<Rounding>()
    for at, district in area.districts {
      invariant shares.size == at and every before, each in shares {
        is_rounding_of(each, area.districts[before], heap.year, heap.measure, heap.rounds)
      }

      shares.push(heap.rounding_in(district, own[at]))
    }

    named.push(Finding(Comparison { ..heap.finding.comparison, worst: highest(shares, criteria) }))
  }

  named
}
