// Finds months of occurrence with fewer events than the usual delay can explain.
import ./chance
import ./criteria { Criteria }
import ./delay { percent_text, whole }
import ./findings { Comparison, Finding, Range, Skip, Skipped, spares_small_groups }
import ./series { Month, Series }

// The month is large enough to judge, and its shortfall doesn't fit the usual delay.
spec fn is_past_excuse(month: Month, criteria: Criteria) -> Bool {
  month.usual is some(usual)
    and usual >= criteria.min_size
    and month.found * whole < usual * month.share_due
}

// Returns the range that the month falls short of, or none if it doesn't.
pub fn shortfall(month: Month, criteria: Criteria) -> Range? {
  claim if result is some(range) { is_past_excuse(month, criteria) and month.found < range.low }

  // An empty month is always deficient, if it's large enough and 18 events were due at the least.
  claim if month.found == 0
      and month.usual is some(usual)
      and usual >= criteria.min_size
      and usual * month.share_due / whole * (100 - criteria.variation) >= 18 * 100 {
    result is not none
  }

  usual = try month.usual
  if usual < criteria.min_size { return none }
  low = chance.lowest(criteria.lowered(month.due(usual)))
  if month.found >= low { return none }
  Range { low, high: chance.highest(criteria.raised(usual)) }
}

// Short months in a row, which make one finding.
type Run { first: Size, last: Size, found: Int, expected: Range, smallest_usual: Int }
  claim @first <= @last and @found < @expected.low

fn Run.then(self, next: Run) -> Run {
  proved require next.first == @last + 1

  Run {
    first: @first,
    last: next.last,
    found: @found + next.found,
    expected: @expected.plus(next.expected),
    smallest_usual: min(@smallest_usual, next.smallest_usual),
  }
}

spec fn Run.is_justified(self, months: [Month], criteria: Criteria) -> Bool {
  @smallest_usual >= criteria.min_size
    and @last < months.size
    and every at in @first..=@last { is_past_excuse(months[at], criteria) }
}

fn short_runs(months: [Month], criteria: Criteria) -> List<Run> {
  claim every run in result { run.is_justified(months, criteria) }

  var runs = List<Run>()
  for at, month in months {
    expected = shortfall(month, criteria) else continue
    usual = month.usual else panic("a short month has a usual size")
    run = Run { first: at, last: at, found: month.found, expected, smallest_usual: usual }
    if runs.last() is some(earlier) and earlier.last == at - 1 {
      runs[runs.size - 1] = earlier.then(run)
    } else {
      runs.push(run)
    }
  }

  runs
}

fn Run.finding(self, series: Series) -> Finding {
  last = series.months[@last]
  usual = last.usual else panic("a short month has a usual size")
  Finding(Comparison {
    check: :short_month,
    subject: :occurred(series.event, series.period.part(@first, @last)),
    cells: List.filled_by(@last - @first + 1, offset => series.figure(@first + offset)),
    observed: @found,
    expected: @expected,
    group_size: @smallest_usual,
    reason: "Such a month has about {usual.with_commas()}, and by now at least {percent_text(last.share_due)} of them are usually in.",
  })
}

pub fn check(series: Series, criteria: Criteria, edit skipped: Skipped) -> List<Finding> {
  claim spares_small_groups(result, criteria.min_size)

  for month in series.months {
    match month.usual {
      none => skipped.increment(Skip.no_history)
      some(usual) => if usual < criteria.min_size { skipped.increment(Skip.small_month) }
    }
  }

  short_runs(series.months, criteria).map(run => run.finding(series))
}
