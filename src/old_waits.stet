// Learns how much of a month may still be out from the events that occurred before the period, and
// were registered in it. They can show waits that the period's own haven't had time for.
import ./schedule { Schedule }
import ./triangle { Triangle }

// Luck alone can take this many from a month of 30, so fewer show neither a wait nor a batch.
const fewest_events = 20

pub data OldWaits {
  month_size: Size = 0,   // an average month's events, with the late ones
  late: List<Size> = [],  // by lag, how many of a slow month's waited longer than that
  beyond: Size = 0,       // how many more it has, that take too long for any of the period's months
}

// Late events fill a month up to the average at most. It's given one month more, since a single
// batch has just one month at its longest lag, which was put down to accident.
pub fn OldWaits.may_reach(self, found: Size, elapsed: Size) -> Size {
  late = @late.get(max(elapsed - 1, 0)) else 0
  max(found, min(found + late, @month_size))
}

// Old events only count from the first of these returns to the last.
fn large_batches(triangle: Triangle) -> Schedule {
  batches = Schedule.of_batches(triangle, fewest: fewest_events)
  if batches.sent.is_empty() { Schedule.every_month(triangle) } else { batches }
}

fn largest_but(counts: [Int], skipped: Size) -> Int {
  counts.sorted().get(counts.size - 1 - skipped) else 0
}

type OldEvents { lag: Size, count: Size }

// Each old month's events that came from the first batch to the last.
fn old_months(triangle: Triangle, batches: Schedule) -> List<List<OldEvents>> {
  var months = Map<Int, List<OldEvents>>()
  for (month, lag), count in triangle.older {
    if batches.spans(month + lag) {
      months.get_or_insert(month, []).push(OldEvents { lag, count })
    }
  }

  months.values()
}

fn total(month: [OldEvents]) -> Int { month.sum(events => events.count) }

// How many of each month's events are out of reach, which means that they waited so long that
// they'd have missed the last batch even in the period's first month. Only as many count as all of
// the months that are `covered` have, since a usual month lacks those too, and so they explain no
// shortfall.
fn lacked_by_all(months: [List<OldEvents>], next_due: Size, covered: Size) -> List<Int> {
  beyond = months.map(month => {
    month.sum(events => if events.lag >= next_due { events.count } else { 0 })
  })

  common = largest_but(beyond, covered - 1)
  beyond.map(count => min(count, common))
}

// Goes from the longest lag to the shortest, adding up the events of each month that waited longer.
fn late_by_lag(months: [List<OldEvents>], lacked: [Int], accidents: Size) -> List<Size> {
  var by_lag = List<List<(Size, Size)>>()
  for at, month in months {
    if total(month) - lacked[at] < fewest_events { continue }
    for events in month {
      by_lag.grow_to(events.lag + 1, [])
      by_lag[events.lag].push((at, events.count))
    }
  }

  var waited = lacked.map(count => -count), late = List<Size>.filled(by_lag.size, 0), most = 0
  for lag, arrived in reverse by_lag {
    late[lag] = most
    for (at, count) in arrived { waited[at] += count }
    if not arrived.is_empty() {
      most = largest_but(waited.filter(count => count > 0), accidents)
    }
  }

  late.truncate(late.count(count => count > 0))
  late
}

// At each lag, this many of the slowest old months are put down to accident. The size of the
// period's median month stands in if its returns have fallen off.
pub fn OldWaits.of(triangle: Triangle, accidents: Size, median_month: Size) -> OldWaits {
  if triangle.older.is_empty() { return OldWaits {} }

  batches = large_batches(triangle)
  next_due = batches.next_due()
  covered = next_due - batches.sent[0]  // how many months' events the batches hold between them
  months = old_months(triangle, batches)
  lacked = lacked_by_all(months, next_due, covered)
  own = Schedule.of_any(triangle).sent
    .sum(at => if batches.spans(at) { triangle.dated(at) } else { 0 })
  in_reach = own + months.sum(month => total(month)) - lacked.sum()
  OldWaits {
    month_size: max(in_reach / covered, median_month),
    late: late_by_lag(months, lacked, accidents),
    beyond: lacked.sum() / covered,
  }
}
