// Finds placeholder dates that look like real ones. A clerk who knows only the year writes its
// first day, its middle or its last, and that month swells.
import ./chance
import ./criteria { Criteria }
import ./findings { Comparison, Finding, Range, spares_small_groups }
import ./series { Series }

const placeholder_months = [1, 6, 7, 12]

// A January, June, July or December of the minimum size, with more events than luck explains beyond
// the usual month and both of its neighbors, each raised for the seasons. The later neighbor
// counts for what it may reach.
spec fn is_swollen(series: Series, at: Int, criteria: Criteria) -> Bool {
  month = series.months.get(at) else return false
  usual = month.usual else return false
  before = series.months.get(at - 1)?.found else 0
  after = series.months.get(at + 1)?.may_reach else 0
  busiest = max(usual, max(before, after))
  (series.period.first.month - 1 + at) % 12 + 1 is 1 | 6 | 7 | 12
    and usual >= criteria.min_size
    and chance.is_beyond_luck(month.found, (busiest * (100 + criteria.variation) + 99) / 100)
}

spec fn calls_bunched(finding: Finding, series: Series, at: Int) -> Bool {
  finding.comparison.check == :bunched_month
    and finding.comparison.subject is :occurred(event, months)
    and event == series.event
    and series.period.position(months.first) == at
    and series.period.position(months.last) == at
    and finding.comparison.observed == series.months.get(at)?.found
}

fn check_month(series: Series, at: Size, criteria: Criteria) -> Finding? {
  claim if result is some(finding) {
    finding.spares_small_group(criteria.min_size)
      and finding.comparison.group_size == series.months[at].usual
      and calls_bunched(finding, series, at)
  }

  claim (result is not none) == is_swollen(series, at, criteria)

  month = series.months[at]
  usual = try month.usual
  if usual < criteria.min_size or not placeholder_months.has(series.period.month(at).month) {
    return none
  }

  // A hard winter raises the months on either side too, and a placeholder doesn't. The next month
  // may still lack late events that this one has.
  busiest_neighbor =
    max(series.months.get(at - 1)?.found else 0, series.months.get(at + 1)?.may_reach else 0)
  expected = Range {
    low: chance.lowest(criteria.lowered(month.due(usual))),
    high: chance.highest(criteria.raised(max(usual, busiest_neighbor))),
  }

  if month.found <= expected.high { return none }
  Finding(Comparison {
    check: :bunched_month,
    subject: :occurred(series.event, series.period.part(at, at)),
    cells: [series.figure(at)],
    observed: month.found,
    expected,
    group_size: usual,
    reason: "Such a month has about {usual.with_commas()}. Unless the surge was real, it was written for unknown dates.",
  })
}

pub spec fn is_justified(finding: Finding, series: Series, criteria: Criteria) -> Bool {
  :occurred(_, months) = finding.comparison.subject else return false
  at = series.period.position(months.first)
  calls_bunched(finding, series, at) and is_swollen(series, at, criteria)
}

pub spec fn misses_none(findings: [Finding], series: Series, criteria: Criteria) -> Bool {
  every at in 0..series.months.size {
    if is_swollen(series, at, criteria) {
      any finding in findings { calls_bunched(finding, series, at) }
    }
  }
}

pub fn check(series: Series, criteria: Criteria) -> List<Finding> {
  claim spares_small_groups(result, criteria.min_size)
  claim every finding in result { is_justified(finding, series, criteria) }
  claim misses_none(result, series, criteria)

  var found = List<Finding>()
  for at in 0..series.months.size { found.push(check_month(series, at, criteria) else continue) }
  found
}
