// Events by month of occurrence and by lag, which is how many months later they were registered.
// Months are positions in the period. Recent ones have had fewer lags to fill, hence the name.
import ./calendar { Period }
import ./counts { Counts, Event }
import ./dates

// Each month's list ends at its longest lag.
pub type Triangle { pub readonly months: List<List<Size>> }

pub fn Triangle.new(period: Period) -> Triangle {
  Triangle { months: List.filled(period.size(), []) }
}

pub fn Triangle.of(counts: Counts, event: Event, period: Period) -> Triangle {
  var triangle = Triangle.new(period)
  triangle.add_all(counts, event, period)
  triangle
}

// Leaves out rows with faulty dates, which say nothing about delay. It also leaves out events from
// before the period, as the tables hold only those of them that were late.
pub fn Triangle.add_all(edit self, counts: Counts, event: Event, period: Period) {
  for (row, count) in counts.registrations(event) {
    (occurred, registered) = dates.sound_months(row, period) else continue
    if occurred >= period.first {
      @add(period.position(occurred), occurred.months_until(registered), count)
    }
  }
}

pub fn Triangle.add(edit self, month: Size, lag: Size, count: Size) {
  require month + lag < @months.size

  @months[month].grow_to(lag + 1, 0)
  @months[month][lag] += count
}

// The longest lag that this month's events have had time for by the cut-off.
pub fn Triangle.elapsed(self, month: Size) -> Size { @months.size - 1 - month }

pub fn Triangle.total(self) -> Int { @months.sum(lags => lags.sum()) }

// How many events were registered in each month.
pub fn Triangle.registrations(self) -> List<Int> {
  var registered = List.filled(@months.size, 0)
  for month, lags in @months {
    for lag, count in lags { registered[month + lag] += count }
  }

  registered
}

pub fn Triangle.first_registration(self) -> Size? {
  @registrations().find_where(count => count > 0)
}
