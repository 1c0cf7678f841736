// Finds placeholder dates that look like real ones. A clerk who knows only the year writes its
// first day, its middle or its last, and that month swells.
import ./chance
import ./criteria { Criteria }
import ./findings { Comparison, Finding, Range, spares_small_groups }
import ./series { Series }

const placeholder_months = [1, 6, 7, 12]

fn check_month(series: Series, at: Size, criteria: Criteria) -> Finding? {
  claim if result is some(finding) {
    finding.spares_small_group(criteria.min_size)
      and finding.comparison.group_size == series.months[at].usual
  }

  month = series.months[at]
  usual = try month.usual
  if usual < criteria.min_size or not placeholder_months.has(series.period.month(at).month) {
    return none
  }

  // A hard winter raises the months on either side too, and a placeholder doesn't.
  busiest_neighbor =
    [at - 1, at + 1].filter_map(other => series.months.get(other)?.found).max() else 0
  expected = Range {
    low: chance.lowest(criteria.lowered(month.due(usual))),
    high: chance.highest(criteria.raised(max(usual, busiest_neighbor))),
  }

  if month.found <= expected.high { return none }
  Finding(Comparison {
    check: :bunched_month,
    subject: :occurred(series.event, series.period.part(at, at)),
    cells: [series.figure(at)],
    observed: month.found,
    expected,
    group_size: usual,
    reason: "Such a month has about {usual.with_commas()}. Unless the surge was real, it was written for unknown dates.",
  })
}

pub fn check(series: Series, criteria: Criteria) -> List<Finding> {
  claim spares_small_groups(result, criteria.min_size)

  var found = List<Finding>()
  for at in 0..series.months.size { found.push(check_month(series, at, criteria) else continue) }
  found
}
