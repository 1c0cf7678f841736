// How many events may still be unregistered at the cut-off. A population has already gained or lost
// those people, so its arithmetic has to leave room for them.
import time { YearMonth }
import ./chance
import ./criteria { Criteria }
import ./delay { Delay, Share, whole }
import ./ledger { Span }
import ./series { Series }

// A small area may never have seen a late registration, and still have one coming. So the nation's
// delay is weighed in, as if it were this many more of the area's own events.
const borrowed_events = 100.0

fn still_out(share: Share) -> F64 { F64(whole - share) / F64(whole) }

pub fn at_most(series: Series, span: Span, national: Delay, criteria: Criteria) -> Int {
  borrowed = borrowed_events / (borrowed_events + F64(series.triangle.total()))
  busiest = series.months.map(month => month.found).max() else panic("a period has a month")
  first = series.period.position(YearMonth { year: span.start, month: 1 })
  var mean = 0.0
  for at in first..first + 12 * (span.end - span.start) {
    month = series.months[at]
    events = max(criteria.raised(month.usual else busiest), max(month.found, 1))
    nationally = still_out(national.typical_share(series.triangle.elapsed(at)))
    mean += F64(events) * max(still_out(month.share_due), borrowed * nationally)
  }

  chance.most_of_rare(mean)
}
