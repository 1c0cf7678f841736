// Tells thin returns that are only late from lost ones. A run of them is only late if it's the
// office's usual pause, or if half of what was due in it has come since or may still come.
//
// What has come since is the run's own events: those that had occurred by then, and were registered
// later than is typical. But where most months of occurrence are empty, events may bear the wrong
// date, and so those of any month count.
part of returns

// How long after a thin return a thick one may make up for it.
const catch_up_months = 12

// A month's season is learned from this many years on either side.
const years_compared = 4

// A month that typically has more than this part in a run may have lost some there, and would pass
// that off as a quiet season.
const negligible_part = 0.03

// An office's backlog starts from none with the period, and grows until the first month is settled.
// Its usual lead is a median, so that can't be relied on for this many times as long.
const warm_up_factor = 3

// The part of a month that's typically in the returns from `first` up to just before `end`.
fn part_in(series: Series, month: Size, first: Size, end: Size) -> F64 {
  if end <= max(first, month) { return 0.0 }
  F64(series.delay.share_during(first - month, end - 1 - month)) / F64(whole)
}

// The month's events that really are in them.
fn found_in(series: Series, month: Size, first: Size, end: Size) -> F64 {
  lags = series.triangle.months[month]
  F64(lags.first_items(max(end - month, 0)).sum() - lags.first_items(max(first - month, 0)).sum())
}

type MonthSize = (Size, F64)

// How many more events of some months those returns hold than is typical for their sizes.
fn own_surplus(series: Series, sizes: [MonthSize], first: Size, end: Size) -> F64 {
  var surplus = 0.0
  for (month, size) in sizes {
    surplus += found_in(series, month, first, end) - size * part_in(series, month, first, end)
  }

  surplus
}

// How many fewer events than usual these returns hold, whichever months they occurred in.
fn shortfall(some_returns: [Return]) -> F64 {
  some_returns.sum(each => F64(each.usual - each.dated))
}

// Thin returns in a row. They're missing if more than the part `excused` of what they lack is lost.
// `followers` are the office's main returns that came soon enough afterward to catch up.
type ThinRun { first: Size, end: Size, excused: F64, followers: List<Size> }

// Half of what was due is excused. The events of the pause before the next batch weren't due, but
// one whole batch's were.
fn ThinRun.new(first: Size, end: Size, schedule: Schedule) -> ThinRun {
  (length, pause) = (end - first, schedule.usual_pause())
  months_due = min(max(length - pause, pause + 1), length)
  ThinRun {
    first,
    end,
    excused: F64(months_due) / F64(length) / 2.0,
    followers: schedule.sent.filter(at => end <= at < end + catch_up_months),
  }
}

// A month's usual size, raised or lowered as that month of the year is in other years. Those that
// aren't settled, or have more than a negligible part in the run, aren't compared.
fn ThinRun.seasonal_size(self, series: Series, month: Size, criteria: Criteria) -> F64 {
  var ratios = List<F64>()
  for years in -years_compared..=years_compared {
    other = Size.of(month + 12 * years) else continue
    usual = series.months.get(other)?.usual else continue
    if years == 0 or usual == 0 or part_in(series, other, @first, @end) > negligible_part {
      continue
    }

    if not series.delay.is_settled(series.triangle.elapsed(other)) { continue }
    due = F64(usual) * part_in(series, other, 0, series.months.size)
    ratios.push(found_in(series, other, 0, series.months.size) / due)
  }

  usual = series.months[month].usual else 0
  if ratios.is_empty() { return F64(usual) }
  ratios.sort()
  median = (ratios[(ratios.size - 1) / 2] + ratios[ratios.size / 2]) / 2.0
  (F64(usual) * median).clamp(F64(criteria.lowered(usual)), F64(criteria.raised(usual)))
}

// How many events a month really had. To favor neither answer, its own count is taken to have lost
// just what's excused. The more of it belongs in the run, the less that count says, so its season
// is weighed in for twice that part.
fn ThinRun.likely_size(self, series: Series, month: Size, criteria: Criteria) -> F64 {
  in_run = part_in(series, month, @first, @end)
  due = part_in(series, month, 0, series.months.size) - in_run * @excused
  if due == 0.0 { return 0.0 }
  found = found_in(series, month, 0, series.months.size)
    - found_in(series, month, @first, @end) * @excused
  if in_run == 0.0 { return found / due }
  (found + 2.0 * in_run * @seasonal_size(series, month, criteria)) / (due + 2.0 * in_run)
}

// The most that two of its followers in a row have brought. `brought_by` gives that for the returns
// from one position up to just before another, since a batch first makes up for its own pause.
fn ThinRun.caught_up(self, brought_by: fn(Size, Size) -> F64) -> F64 {
  var most = 0.0, previous = 0.0, since = @end
  for at in @followers {
    brought = brought_by(since, at + 1)
    most = max(most, brought + max(previous, 0.0))
    (previous, since) = (brought, at + 1)
  }

  most
}

// How far the office had usually got ahead of its typical delay, at the year before's sound
// returns.
fn ThinRun.usual_lead(
  self,
  series: Series,
  all: [Return],
  sizes: [MonthSize],
  criteria: Criteria,
) -> F64 {
  var leads = List<F64>()
  for at in max(@first - 12, 0)..@first {
    if all[at].dated >= criteria.lowered(all[at].usual) {
      leads.push(own_surplus(series, sizes, 0, at + 1))
    }
  }

  leads.sort()
  leads.get(leads.size / 2) else 0.0
}

// The part of what the run lacks that its own events have made up for.
fn ThinRun.part_made_up(self, series: Series, all: [Return], criteria: Criteria) -> F64 {
  // Any earlier month was all in a year before the run.
  var sizes = List<MonthSize>()
  for month in max(@first - 12 - series.delay.longest_lag(), 0)..@end {
    sizes.push((month, @likely_size(series, month, criteria)))
  }

  caught_up = @caught_up((first, end) => own_surplus(series, sizes, first, end))

  // An office that has become slower for good never sends a thick return, but its backlog grows.
  held_back = own_surplus(series, sizes, @end, all.size) + @usual_lead(series, all, sizes, criteria)
  var come = max(caught_up, held_back)

  // If it did so early in the period, its slower delay is the typical one, and the run only uses up
  // the lead that the first returns had on that.
  if not series.delay.is_settled(@first / warm_up_factor) {
    come = max(come, own_surplus(series, sizes, 0, @first))
  }

  lacking = -own_surplus(series, sizes, @first, @end)
  if come >= lacking { 1.0 } else { come / lacking }
}

fn has_mostly_empty_months(series: Series) -> Bool {
  series.months.count(month => month.found > 0) * 2 < series.months.size
}

// How many of the events that the run lacks have come since.
fn ThinRun.come_since(self, series: Series, all: [Return], criteria: Criteria) -> F64 {
  own = shortfall(all[@first..@end]) * @part_made_up(series, all, criteria)
  if not has_mostly_empty_months(series) { return own }
  max(own, @caught_up((first, end) => -shortfall(all[first..end])))
}

// What the usual delay may still bring of these months, short of overfilling them. The thin tail of
// settled ones is left out, since it adds up over the years but never comes in one return.
fn still_to_come(months: [Month], criteria: Criteria) -> F64 {
  months.sum(month => {
    usual = month.usual else return 0.0
    if month.share_due >= settled_share { return 0.0 }
    F64((criteria.raised(usual) - month.found).clamp(0, usual - month.due(usual)))
  })
}

// Whether enough of what the run lacks has come since, or may still come. Nothing has come after a
// run that reaches the cut-off, and no later batch shows that part of it was a pause.
fn ThinRun.is_made_up(self, series: Series, all: [Return], criteria: Criteria) -> Bool {
  lacking = shortfall(all[@first..@end])
  to_come = still_to_come(series.months[..@end], criteria)
  if @end == all.size { return to_come * 2.0 >= lacking }
  lacking - @come_since(series, all, criteria) - to_come <= lacking * @excused
}

fn is_usual_pause(series: Series, schedule: Schedule, length: Size) -> Bool {
  length <= schedule.usual_pause() and length <= series.delay.wait_for_any()
}

fn main_returns(series: Series, all: [Return]) -> Schedule {
  Schedule.of_main_returns(series.triangle, at => all[at].usual)
}

// `schedule` is the office's `main_returns`.
fn is_only_late(
  series: Series,
  all: [Return],
  schedule: Schedule,
  first: Size,
  end: Size,
  criteria: Criteria,
) -> Bool {
  is_usual_pause(series, schedule, end - first)
    or ThinRun(first, end, schedule).is_made_up(series, all, criteria)
}
