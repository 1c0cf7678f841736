// One area's births or deaths month by month, beside what's usual there.
import ./calendar { Period }
import ./counts { Cell, Counted, Counts, Event }
import ./delay { Delay, Share, whole }
import ./findings { Figure }
import ./nearby { Sample }
import ./triangle { Triangle, events_in_return }

// No month has a usual size until this many are settled, and this many of those have events.
const fewest_settled = 7
const fewest_samples = 2

const average_days = 365.25 / 12.0

pub data Month {
  found: Size,  // events registered so far
  usual: Size?,  // events that a month like this has in the end, if there's enough history to say
  share_due: Share,  // the least of those that the usual delay has in by the cut-off
  may_reach: Size,  // `found`, and what waits from before the period may still add to it
}

pub fn Month.due(self, usual: Size) -> Size { usual * @share_due / whole }

pub type Series {
  pub readonly event: Event,
  pub readonly period: Period,
  pub readonly triangle: Triangle,
  pub readonly delay: Delay,
  pub readonly months: List<Month>,
}
  claim @months.size == @period.size() and @triangle.months.size == @months.size
  claim every at, month in @months {
    month.share_due == @delay.slowest_share(@months.size - 1 - at)
  }

// Whether a cell's events occurred in the month at this position in the period.
spec fn is_in_month(cell: Cell, event: Event, period: Period, at: Int) -> Bool {
  cell is :registration(row)
    and row.event == event
    and row.occurred.is_real()
    and period.position_of(row.occurred) == at
}

spec fn events_in_month(cells: [Counted], event: Event, period: Period, at: Int) -> Int {
  cells.sum(cell => if is_in_month(cell.key, event, period, at) { cell.value } else { 0 })
}

// Each month of occurrence, and each return, has all the events that the tables give it.
pub spec fn Series.is_true_to(self, counts: Counts) -> Bool {
  every at, month in @months {
    month.found == events_in_month(counts.entries(), @event, @period, at)
      and @triangle.registered[at] == events_in_return(counts.entries(), @event, @period, at)
  }
}

fn days_in(period: Period, month: Int) -> F64 { F64(period.month(month).last_day().day) }

// How many of the empty months are nearest to the one at `busy[at]`. The period may have cut off
// some of the first one's or the last one's, so those have at least as many outside as inside.
fn empty_around(busy: [Size], at: Size, settled: Size) -> F64 {
  month = busy[at]
  before = busy.get(at - 1).map(earlier => F64(month - earlier - 1) / 2.0)
  after = busy.get(at + 1).map(later => F64(later - month - 1) / 2.0)
  (before else max(F64(month), after else 0.0))
    + (after else max(F64(settled - month - 1), before else 0.0))
}

// Events a day, in each settled month that has any. They're spread over the empty months around it,
// since all of a year's may be dated January. A district that stops reporting for years only thins
// one sample by that, and so doesn't make it usual.
fn daily_rates(triangle: Triangle, delay: Delay, period: Period) -> List<Sample> {
  var settled = 0, busy = List<Size>()
  for month, size in triangle.telling_sizes() {
    elapsed = triangle.elapsed(month)
    is_awaited = size == 0 and delay.slowest_share(elapsed) == 0
    if is_awaited or not delay.is_settled(elapsed) { continue }
    settled = month + 1
    if size > 0 { busy.push(month) }
  }

  if settled < fewest_settled or busy.size < fewest_samples { return [] }
  List.filled_by(busy.size, at => {
    month = busy[at]
    share_in = delay.typical_share(triangle.elapsed(month))
    in_the_end = F64(triangle.months[month].sum()) * F64(whole) / F64(share_in)
    days = days_in(period, month) + empty_around(busy, at, settled) * average_days
    Sample { month, value: in_the_end / days }
  })
}

// Unlike a triangle, this counts an event whose month of registration is faulty. It did get
// registered.
fn found_by_month(counts: Counts, event: Event, period: Period) -> List<Size> {
  claim result.size == period.size()
  claim every at, found in result {
    found == events_in_month(counts.entries(), event, period, at)
  }

  var found = List<Size>.filled(period.size(), 0)
  for cell, count in counts.cells {
    invariant every at, so_far in found {
      so_far + events_in_month(_rest.entry_list(), event, period, at)
        == events_in_month(counts.entries(), event, period, at)
    }

    if cell is :registration(row)
        and row.event == event
        and period.dating(row.occurred) is :month(occurred)
        and period.first <= occurred <= period.last {
      found[period.position(occurred)] += count
    }
  }

  found
}

pub fn Series.new(
  counts: Counts,
  event: Event,
  period: Period,
  take triangle: Triangle,
  take delay: Delay,
) -> Series {
  proved require triangle.months.size == period.size()
  proved require every at, registered in triangle.registered {
    registered == events_in_return(counts.entries(), event, period, at)
  }

  claim result.event == event and result.period == period and result.delay == old delay
  claim result.is_true_to(counts)

  rates = daily_rates(triangle, delay, period)
  found = found_by_month(counts, event, period)
  months = List.filled_by(period.size(), month => Month {
    found: found[month],
    usual: nearby.median(rates, month).map(rate => {
      (rate * days_in(period, month)).round().to_int() else panic("a usual month is finite")
    }),
    share_due: delay.slowest_share(triangle.elapsed(month)),
    may_reach: delay.may_reach(found[month], triangle.elapsed(month)),
  })

  Series { event, period, triangle, delay, months }
}

// Whether there's enough to tell if a return is missing.
pub fn Series.has_history(self, min_size: Int) -> Bool {
  @months.any(month => month.usual is not none) and @months.sum(month => month.found) >= min_size
}

pub proof fn no_events_no_history(series: Series, counts: Counts, min_size: Int) {
  require series.is_true_to(counts) and min_size >= 1
  claim not counts.lacks(series.event) or not series.has_history(min_size)

  if not counts.lacks(series.event) { return }
  prove every cell in counts.entries() {
    if cell.key is :registration(row) and row.event == series.event { cell.value == 0 }
  }

  prove every month in series.months { month.found == 0 }
}

pub fn Series.figure(self, month: Size) -> Figure {
  Figure { what: @event.plural, occurred: "{@period.month(month)}", count: @months[month].found }
}
