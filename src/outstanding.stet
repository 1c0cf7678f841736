// How many events may still be unregistered at the cut-off. A population has already gained or lost
// those people, so its arithmetic has to leave room for them.
import time { YearMonth }
import ./chance
import ./counts { Count, max_count }
import ./criteria { Criteria }
import ./delay { Delay, Share, settled_share, whole }
import ./ledger { Span }
import ./schedule { Schedule }
import ./series { Series }

// A small area may never have seen a late registration, and still have one coming. So the nation's
// delay is weighed in, as if it were this many more of the area's own events.
const borrowed_events = 100.0

fn still_out(share: Share) -> F64 { F64(whole - share) / F64(whole) }

fn average_share(delay: Delay, lag: Size) -> Share {
  min(delay.typical_share(lag), delay.registered_share(lag))
}

// Old months aren't all going to be as slow as the slowest, and to suppose so would hide real gaps.
fn share_in(delay: Delay, elapsed: Size, since_return: Size, silence: Size) -> Share {
  // An office that reports in batches has sent no stragglers since its last one.
  lag = max(elapsed - min(since_return, silence), min(elapsed, silence))
  average = average_share(delay, lag)
  slowest = delay.slowest_share(elapsed)
  if elapsed < 12 or slowest < settled_share { min(slowest, average) } else { average }
}

pub fn at_most(series: Series, span: Span, national: Delay, criteria: Criteria) -> Count {
  borrowed = borrowed_events / (borrowed_events + F64(series.triangle.total()))
  busiest = series.months.map(month => month.found).max() else panic("a period has a month")
  first = series.period.position(YearMonth { year: span.start, month: 1 })
  var since_return = Schedule.of_any(series.triangle).since_last() else 0
  var silence = series.delay.silence()

  // What was registered since the last batch hasn't brought the events that wait for the next.
  if series.delay.since_batch > since_return {
    since_return = series.delay.since_batch
    silence = max(silence, min(since_return, series.delay.batch_wait()))
  }

  // A usual month lacks the events that take longer than the period, and the returns don't.
  registered = series.triangle.waits.sum() / (series.months.size - since_return)
  var mean = 0.0
  for at in first..first + 12 * (span.end - span.start) {
    month = series.months[at]
    events = max(criteria.raised(max(month.usual else busiest, registered)), max(month.found, 1))
    elapsed = series.triangle.elapsed(at)
    locally = still_out(share_in(series.delay, elapsed, since_return, silence))
    mean += F64(events) * max(locally, borrowed * still_out(average_share(national, elapsed)))
  }

  // The table has to hold them once they come.
  min(chance.most_of_rare(mean), max_count)
}
