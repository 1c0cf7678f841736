// How many events may still be unregistered at the cut-off. A population has already gained or lost
// those people, so its arithmetic has to leave room for them.
import time { YearMonth }
import ./chance
import ./counts { Count, max_count }
import ./criteria { Criteria }
import ./delay { Delay, Share, settled_share, whole }
import ./ledger { Span }
import ./schedule { Schedule }
import ./series { Series }

// A small area may never have seen a late registration, and still have one coming. So the nation's
// delay is weighed in, as if it were this many more of the area's own events.
const borrowed_events = 100.0

fn still_out(share: Share) -> F64 { F64(whole - share) / F64(whole) }

fn average_share(delay: Delay, lag: Size) -> Share {
  min(delay.typical_share(lag), delay.registered_share(lag))
}

// The office has sent nothing that counts for these `months` before the cut-off. A month's events
// may usually be kept back for `usual_wait`.
type Lull { months: Size, usual_wait: Size }

// It began with the last registration, unless a batch has been awaited for longer. What was
// registered in between then hasn't brought the events that wait for that batch.
fn Lull.of(series: Series) -> Lull {
  delay = series.delay
  since_any = Schedule.of_any(series.triangle).since_last() else 0
  if delay.batch_awaited <= since_any {
    return Lull { months: since_any, usual_wait: delay.wait_for_any() }
  }

  Lull {
    months: delay.batch_awaited,
    usual_wait: max(delay.wait_for_any(), min(delay.batch_awaited, delay.wait_for_half())),
  }
}

// Old months aren't all going to be as slow as the slowest, and to suppose so would hide real gaps.
fn share_in(delay: Delay, elapsed: Size, lull: Lull) -> Share {
  // An office that reports in batches has sent no late events since its last one.
  lag = max(elapsed - min(lull.months, lull.usual_wait), min(elapsed, lull.usual_wait))
  average = average_share(delay, lag)
  slowest = delay.slowest_share(elapsed)
  if elapsed < 12 or slowest < settled_share { min(slowest, average) } else { average }
}

pub fn at_most(series: Series, span: Span, national: Delay, criteria: Criteria) -> Count {
  borrowed = borrowed_events / (borrowed_events + F64(series.triangle.total()))
  busiest = series.months.map(month => month.found).max() else panic("a period has a month")
  first = series.period.position(YearMonth { year: span.start, month: 1 })
  lull = Lull.of(series)

  // A usual month lacks the events that take longer than the period, and the returns don't.
  registered = series.triangle.waits.sum() / (series.months.size - lull.months)
  var mean = 0.0
  for at in first..first + 12 * (span.end - span.start) {
    month = series.months[at]
    events = max(criteria.raised(max(month.usual else busiest, registered)), max(month.found, 1))
    elapsed = series.triangle.elapsed(at)
    locally = still_out(share_in(series.delay, elapsed, lull))
    mean += F64(events) * max(locally, borrowed * still_out(average_share(national, elapsed)))
  }

  // The table has to hold them once they come.
  min(chance.most_of_rare(mean), max_count)
}
