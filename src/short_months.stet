// Finds months of occurrence with fewer events than the usual delay can explain.
import ./chance
import ./criteria { Criteria }
import ./delay { percent_text, whole }
import ./findings { Comparison, Finding, Range, Skip, Skipped, spares_small_groups }
import ./series { Month, Series }

// The month is large enough to judge, and its shortfall doesn't fit the usual delay.
spec fn is_past_excuse(month: Month, criteria: Criteria) -> Bool {
  month.usual is some(usual)
    and usual >= criteria.min_size
    and month.found * whole < usual * month.share_due
}

// It's empty and large enough to judge, and 18 events were due at the least.
spec fn is_plainly_short(month: Month, criteria: Criteria) -> Bool {
  month.found == 0
    and month.usual is some(usual)
    and usual >= criteria.min_size
    and usual * month.share_due / whole * (100 - criteria.variation) >= 18 * 100
}

// Returns the range that the month falls short of, or none if it doesn't.
pub fn shortfall(month: Month, criteria: Criteria) -> Range? {
  claim if result is some(range) { is_past_excuse(month, criteria) and month.found < range.low }
  claim if is_plainly_short(month, criteria) { result is not none }

  usual = try month.usual
  if usual < criteria.min_size { return none }
  low = chance.lowest(criteria.lowered(month.due(usual)))
  if month.found >= low { return none }
  Range { low, high: chance.highest(criteria.raised(usual)) }
}

// Short months in a row, which make one finding.
type Run { first: Size, last: Size, found: Int, expected: Range, smallest_usual: Int }
  claim @first <= @last and @found < @expected.low

fn Run.then(self, next: Run) -> Run {
  proved require next.first == @last + 1

  Run {
    first: @first,
    last: next.last,
    found: @found + next.found,
    expected: @expected.plus(next.expected),
    smallest_usual: min(@smallest_usual, next.smallest_usual),
  }
}

spec fn Run.is_justified(self, months: [Month], criteria: Criteria) -> Bool {
  @smallest_usual >= criteria.min_size
    and @last < months.size
    and @found == months[@first..@last + 1].sum(month => month.found)
    and every at in @first..=@last { is_past_excuse(months[at], criteria) }
}

fn short_runs(months: [Month], criteria: Criteria) -> List<Run> {
  claim every run in result { run.is_justified(months, criteria) }
  claim every at, month in months {
    if is_plainly_short(month, criteria) {
      any run in result { run.first <= at <= run.last }
    }
  }

  var runs = List<Run>()
  for at, month in months {
    expected = shortfall(month, criteria) else continue
    usual = month.usual else panic("a short month has a usual size")
    run = Run { first: at, last: at, found: month.found, expected, smallest_usual: usual }
    if runs.last() is some(earlier) and earlier.last == at - 1 {
      runs[runs.size - 1] = earlier.then(run)
    } else {
      runs.push(run)
    }
  }

  runs
}

fn Run.finding(self, series: Series) -> Finding {
  last = series.months[@last]
  usual = last.usual else panic("a short month has a usual size")
  Finding(Comparison {
    check: :short_month,
    subject: :occurred(series.event, series.period.part(@first, @last)),
    cells: List.filled_by(@last - @first + 1, offset => series.figure(@first + offset)),
    observed: @found,
    expected: @expected,
    group_size: @smallest_usual,
    reason: "Such a month has about {usual.with_commas()}, and by now at least {percent_text(last.share_due)} of them are usually in.",
  })
}

spec fn calls_short(finding: Finding, series: Series, at: Int) -> Bool {
  finding.comparison.check == :short_month
    and finding.comparison.subject is :occurred(event, months)
    and event == series.event
    and series.period.position(months.first) <= at <= series.period.position(months.last)
}

// Each month that the finding names is of the minimum size, and has less than the slowest usual
// delay would have brought by the cut-off.
pub spec fn is_justified(finding: Finding, series: Series, criteria: Criteria) -> Bool {
  :occurred(event, months) = finding.comparison.subject else return false
  first = series.period.position(months.first)
  last = series.period.position(months.last)
  finding.comparison.check == :short_month
    and event == series.event
    and 0 <= first <= last < series.months.size
    and finding.comparison.observed == series.months[first..last + 1].sum(month => month.found)
    and every at in first..=last {
      series.months[at].usual is some(usual)
        and usual >= criteria.min_size
        and series.months[at].found * whole
          < usual * series.delay.slowest_share(series.months.size - 1 - at)
    }
}

pub spec fn misses_none(findings: [Finding], series: Series, criteria: Criteria) -> Bool {
  every at, month in series.months {
    if is_plainly_short(month, criteria) {
      any finding in findings { calls_short(finding, series, at) }
    }
  }
}

pub fn check(series: Series, criteria: Criteria, edit skipped: Skipped) -> List<Finding> {
  claim spares_small_groups(result, criteria.min_size)
  claim every finding in result { is_justified(finding, series, criteria) }
  claim misses_none(result, series, criteria)

  for month in series.months {
    match month.usual {
      none => skipped.increment(Skip.no_history)
      some(usual) => if usual < criteria.min_size { skipped.increment(Skip.small_month) }
    }
  }

  short_runs(series.months, criteria).map(run => run.finding(series))
}
