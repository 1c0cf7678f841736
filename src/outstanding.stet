// How many events may still be unregistered at the cut-off. A population has already gained or lost
// those people, so its arithmetic has to leave room for them.
import time { YearMonth }
import ./chance
import ./criteria { Criteria }
import ./delay { Delay, Share, settled_share, whole }
import ./ledger { Span }
import ./series { Series }

// A small area may never have seen a late registration, and still have one coming. So the nation's
// delay is weighed in, as if it were this many more of the area's own events.
const borrowed_events = 100.0

fn still_out(share: Share) -> F64 { F64(whole - share) / F64(whole) }

// Old months aren't all going to be as slow as the slowest, and to suppose so would hide real gaps.
fn share_in(series: Series, month: Size) -> Share {
  elapsed = series.triangle.elapsed(month)
  slowest = series.delay.slowest_share(elapsed)
  if elapsed < 12 or slowest < settled_share {
    slowest
  } else {
    series.delay.typical_share(elapsed)
  }
}

pub fn at_most(series: Series, span: Span, national: Delay, criteria: Criteria) -> Int {
  borrowed = borrowed_events / (borrowed_events + F64(series.triangle.total()))
  busiest = series.months.map(month => month.found).max() else panic("a period has a month")
  first = series.period.position(YearMonth { year: span.start, month: 1 })
  var mean = 0.0
  for at in first..first + 12 * (span.end - span.start) {
    month = series.months[at]
    events = max(criteria.raised(month.usual else busiest), max(month.found, 1))
    nationally = still_out(national.typical_share(series.triangle.elapsed(at)))
    mean += F64(events) * max(still_out(share_in(series, at)), borrowed * nationally)
  }

  chance.most_of_rare(mean)
}
