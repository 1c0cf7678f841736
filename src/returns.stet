// Finds months of registration whose return is missing. A slow district's return holds a little of
// several months of occurrence, so none of those need look short by itself.
import ./chance
import ./criteria { Criteria }
import ./delay { settled_share, whole }
import ./findings { Comparison, Figure, Finding, Range, spares_small_groups }
import ./series { Month, Series }

// How long after a thin return a thick one may make up for it.
const catch_up_months = 12

// `backlog` is the events that had occurred by the month's end, and were registered later.
type Return { registered: Int, usual: Size, backlog: Int }

fn returns(series: Series) -> List<Return> {
  var shares = List<Size>.filled(series.months.size, 0)
  for at, month in series.months {
    events = month.usual else continue
    for lag in 0..=min(series.delay.longest_lag(), series.triangle.elapsed(at)) {
      shares[at + lag] += events * series.delay.share_during(lag, lag)
    }
  }

  registered = series.triangle.registrations()
  var backlog = 0, all = List<Return>()
  for at, lags in series.triangle.months {
    backlog += lags.sum() - registered[at]
    all.push(Return { registered: registered[at], usual: shares[at] / whole, backlog })
  }

  all
}

fn Return.surplus(self) -> Int { @registered - @usual }

fn Return.expected(self, criteria: Criteria) -> Range {
  Range {
    low: chance.lowest(criteria.lowered(@usual)),
    high: chance.highest(criteria.raised(@usual)),
  }
}

fn Return.is_thin(self, criteria: Criteria) -> Bool {
  @usual >= criteria.min_size and @registered < @expected(criteria).low
}

// The most that any two later returns in a row hold beyond the usual. A longer stretch would take a
// busy season for catching up.
fn caught_up(later: [Return]) -> Int {
  soon = later.first_items(catch_up_months)
  var most = 0
  for at, each in soon {
    next = soon.get(at + 1)?.surplus() else 0
    most = max(most, each.surplus() + max(next, 0))
  }

  most
}

// What the usual delay may still bring of these months. The thin tail of settled ones is left out,
// since it adds up over the years but never comes in one return.
fn still_to_come(months: [Month]) -> Int {
  months.sum(month => {
    usual = month.usual else return 0
    if month.share_due < settled_share { usual - month.due(usual) } else { 0 }
  })
}

// How far the backlog has grown beyond its median in the year before. An office that has become
// slower for good never sends a thick return, but its events are all there.
fn held_back(earlier: [Return], last: Return) -> Int {
  backlogs = earlier.last_items(12).map(each => each.backlog).sorted()
  last.backlog - (backlogs.get(backlogs.size / 2) else 0)
}

// Thin returns are only late if half of what they lack has come since, or may still come.
fn is_only_late(series: Series, all: [Return], first: Size, end: Size) -> Bool {
  lacking = -all[first..end].sum(each => each.surplus())
  come_since = max(caught_up(all[end..]), held_back(all[..first], all[end - 1]))
  (come_since + still_to_come(series.months[..end])) * 2 >= lacking
}

// The least that the usual delay puts in these returns: what's typical, less what may still be out.
fn due_in(series: Series, first: Size, end: Size) -> Size {
  var shares: i128 = 0
  for at, month in series.months[..end] {
    typical = series.delay.share_during(first - at, end - 1 - at)
    shares += (month.usual else 0) * max(typical - (whole - month.share_due), 0)
  }

  Int(shares / whole)
}

fn fits_usual_delay(series: Series, first: Size, run: [Return], criteria: Criteria) -> Bool {
  due = due_in(series, first, first + run.size)
  run.sum(each => each.registered) >= chance.lowest(criteria.lowered(due))
}

fn describe(series: Series, first: Size, run: [Return], criteria: Criteria) -> Finding {
  proved require run.size > 0 and every each in run { each.is_thin(criteria) }
  claim result.spares_small_group(criteria.min_size)

  var cells = List<Figure>(), observed = 0, expected = Range.exactly(0), group_size = run[0].usual
  for offset, each in run {
    invariant cells.size == offset and group_size >= criteria.min_size
    invariant observed + offset <= expected.low

    month = series.period.month(first + offset)
    cells.push(Figure { what: series.event.plural, registered: "{month}", count: each.registered })
    observed += each.registered
    expected = expected.plus(each.expected(criteria))
    group_size = min(group_size, each.usual)
  }

  Finding(Comparison {
    check: :missing_return,
    subject: :registered(series.event, series.period.part(first, first + run.size - 1)),
    cells,
    observed,
    expected,
    group_size,
    reason: "About {run.sum(each => each.usual).with_commas()} are usual, and later returns don't make up for it.",
  })
}

pub fn check(series: Series, criteria: Criteria) -> List<Finding> {
  claim spares_small_groups(result, criteria.min_size)

  all = returns(series)
  var found = List<Finding>(), first = 0
  for run in all.chunks_by(each => each.is_thin(criteria)) {
    end = first + run.size
    if run.all(each => each.is_thin(criteria))
        and not fits_usual_delay(series, first, run, criteria)
        and not is_only_late(series, all, first, end) {
      found.push(describe(series, first, run, criteria))
    }

    first = end
  }

  found
}
