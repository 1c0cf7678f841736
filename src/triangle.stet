// Events by month of occurrence and by lag, which is how many months later they were registered.
// Months are positions in the period. Recent ones have had fewer lags to fill, hence the name.
import ./calendar { Period }
import ./counts { Cell, Counted, Counts, Event }
import ./dates

pub type Triangle {
  pub readonly months: List<List<Size>>,  // Each month's list ends at its longest lag.
  pub readonly registered: List<Size>,  // how many events were registered in each month
  pub readonly misdated: List<Size>,  // how many of those have a faulty month of occurrence
  pub readonly waits: List<Size> = [],  // the period's registrations by lag, even of older events
  pub readonly older: Map<(Int, Size), Size> = Map(),  // just those older events, by month and lag
}
  claim @registered.size == @months.size and @misdated.size == @months.size

// Whether a cell's events were registered at this position in the period, and aren't known to be
// from before it.
spec fn is_in_return(cell: Cell, event: Event, period: Period, at: Int) -> Bool {
  cell is :registration(row)
    and row.event == event
    and row.registered.is_real()
    and period.position_of(row.registered) == at
    and (not row.occurred.is_real()
      or period.is_stock_month(row.occurred)
      or period.position_of(row.occurred) >= 0)
}

pub spec fn events_in_return(cells: [Counted], event: Event, period: Period, at: Int) -> Int {
  cells.sum(cell => if is_in_return(cell.key, event, period, at) { cell.value } else { 0 })
}

pub fn Triangle.new(period: Period) -> Triangle {
  zeros = List<Size>.filled(period.size(), 0)
  Triangle { months: List.filled(period.size(), []), registered: zeros, misdated: zeros }
}

pub fn Triangle.of(counts: Counts, event: Event, period: Period) -> Triangle {
  claim result.months.size == period.size()
  claim every at, registered in result.registered {
    registered == events_in_return(counts.entries(), event, period, at)
  }

  var triangle = Triangle.new(period)
  triangle.add_all(counts, event, period)
  triangle
}

// Rows with faulty dates say nothing about delay, so they only count for their return. Events from
// before the period are only in `waits` and `older`, as the tables may hold just the late ones.
pub fn Triangle.add_all(edit self, counts: Counts, event: Event, period: Period) {
  claim @months.size == old @months.size
  claim if @months.size == period.size() {
    every at, registered in @registered {
      registered == (old @registered)[at] + events_in_return(counts.entries(), event, period, at)
    }
  }

  for cell, count in counts.cells {
    invariant if @months.size == period.size() {
      every at, so_far in @registered {
        so_far + events_in_return(_rest.entry_list(), event, period, at)
          == (old @registered)[at] + events_in_return(counts.entries(), event, period, at)
      }
    }

    :registration(row) = cell else continue
    if row.event != event or count == 0 { continue }
    (occurred, registered) = dates.sound_months(row, period) else {
      if period.dating(row.registered) is :month(month) and period.first <= month <= period.last {
        @registered[period.position(month)] += count
        @misdated[period.position(month)] += count
      }

      continue
    }

    lag = occurred.months_until(registered)
    if occurred >= period.first {
      @add(period.position(occurred), lag, count)
    } else if registered >= period.first {
      @add_wait(lag, count)
      @older.get_or_insert((period.position(occurred), lag), 0) += count
    }
  }
}

fn Triangle.add_wait(edit self, lag: Size, count: Size) {
  @waits.grow_to(lag + 1, 0)
  @waits[lag] += count
}

pub fn Triangle.add(edit self, month: Size, lag: Size, count: Size) {
  require month + lag < @months.size

  @months[month].grow_to(lag + 1, 0)
  @months[month][lag] += count
  @registered[month + lag] += count
  @add_wait(lag, count)
}

// The longest lag that this month's events have had time for by the cut-off.
pub fn Triangle.elapsed(self, month: Size) -> Size { @months.size - 1 - month }

pub fn Triangle.total(self) -> Int { @months.sum(lags => lags.sum()) }

// The first lag by which 90% of the period's events were registered, and after which the next adds
// under 1%. Events that waited longer are stragglers.
fn Triangle.reach(self) -> Size {
  var by_lag = List<Int>()
  for lags in @months {
    by_lag.grow_to(lags.size, 0)
    for lag, count in lags { by_lag[lag] += count }
  }

  total = by_lag.sum()
  var so_far = 0
  for lag, count in by_lag {
    so_far += count
    if so_far * 10 >= total * 9 and (by_lag.get(lag + 1) else 0) * 100 < total { return lag }
  }

  0
}

fn has_any_by(lags: [Size], lag: Size) -> Bool { lags.first_items(lag + 1).sum() > 0 }

// Each month's events, as far as they show what's usual. One that has only stragglers, and under
// half of the others' median, has lost the rest, so it counts as empty.
pub fn Triangle.telling_sizes(self) -> List<Int> {
  reach = @reach()
  timely =
    @months.filter_map(lags => if has_any_by(lags, reach) { lags.sum() } else { none }).sorted()
  median = timely.get(timely.size / 2) else 0
  @months.map(lags => if has_any_by(lags, reach) or lags.sum() * 2 >= median {
    lags.sum()
  } else {
    0
  })
}

// Whether the months that aren't empty have this many events on average.
pub fn Triangle.has_months_of(self, size: Int) -> Bool {
  busy = @telling_sizes().filter(events => events > 0)
  busy.size > 0 and busy.sum() / busy.size >= size
}

// The events of a return that are in `months`.
pub fn Triangle.dated(self, at: Size) -> Size { @registered[at] - @misdated[at] }
