// Finds months of registration whose return is missing. A slow district's return holds a little of
// several months of occurrence, so none of those need look short by itself.
part returns_late

import ./chance
import ./criteria { Criteria }
import ./delay { settled_share, whole }
import ./findings { Comparison, Figure, Finding, Range, spares_small_groups }
import ./schedule { Schedule }
import ./series { Month, Series }

// Like `usual`, `dated` leaves out the events whose month of occurrence is faulty.
type Return { registered: Int, dated: Size, usual: Size }

// The events of one month of occurrence that are typically in these returns, in shares of an event.
spec fn typical_part(series: Series, month: Int, first: Int, last: Int) -> Int {
  if not (0 <= month <= last < series.months.size) { return 0 }
  before = if month < first <= last { series.delay.typical_share(first - 1 - month) } else { 0 }
  (series.months[month].usual else 0) * (series.delay.typical_share(last - month) - before)
}

// The events of one month that the slowest usual delay still has out at the cut-off, likewise.
spec fn part_still_out(series: Series, month: Int) -> Int {
  if not (0 <= month < series.months.size) { return 0 }
  (series.months[month].usual else 0)
    * (whole - series.delay.slowest_share(series.months.size - 1 - month))
}

spec fn usual_size(series: Series, at: Int) -> Int {
  range_list(0, at + 1).sum(month => typical_part(series, month, at, at)) / whole
}

// What these returns would hold if every event that may still be out had been taken from them.
spec fn least_due(series: Series, first: Int, last: Int) -> Int {
  range_list(0, last + 1).sum(
    month => max(typical_part(series, month, first, last) - part_still_out(series, month), 0)
  ) / whole
}

fn usual_return(series: Series, at: Size) -> Size {
  require at < series.months.size
  claim result == usual_size(series, at)

  var shares = 0
  earliest = max(at - series.delay.longest_lag(), 0)
  for month in earliest..at + 1 {
    invariant shares == range_list(0, month).sum(each => typical_part(series, each, at, at))

    shares += (series.months[month].usual else 0)
      * series.delay.share_during(at - month, at - month)
  }

  shares / whole
}

spec fn are_returns_of(all: [Return], series: Series) -> Bool {
  all.size == series.months.size and every at, each in all {
    each.registered == series.triangle.registered[at] and each.usual == usual_size(series, at)
  }
}

fn returns(series: Series) -> List<Return> {
  claim are_returns_of(result, series)

  var all = List<Return>()
  for at, registered in series.triangle.registered {
    all.push(Return {
      registered,
      dated: series.triangle.dated(at),
      usual: usual_return(series, at),
    })
  }

  all
}

fn Return.fewest(self, criteria: Criteria) -> i128 { chance.lowest(criteria.lowered(@usual)) }

fn Return.expected(self, criteria: Criteria) -> Range {
  Range { low: @fewest(criteria), high: chance.highest(criteria.raised(@usual)) }
}

fn Return.is_thin(self, criteria: Criteria) -> Bool {
  claim never panics

  @usual >= criteria.min_size and @registered < @fewest(criteria)
}

// The least that the usual delay puts in these returns: what's typical, less what may still be out.
fn due_in(series: Series, first: Size, end: Size) -> Size {
  require first < end <= series.months.size
  claim result == least_due(series, first, end - 1)

  var shares: i128 = 0
  for at, month in series.months[..end] {
    invariant shares == range_list(0, at).sum(
      each => max(typical_part(series, each, first, end - 1) - part_still_out(series, each), 0)
    )

    typical = series.delay.share_during(first - at, end - 1 - at)
    shares += (month.usual else 0) * max(typical - (whole - month.share_due), 0)
  }

  Int(shares / whole)
}

fn fits_usual_delay(series: Series, first: Size, end: Size, criteria: Criteria) -> Bool {
  require first < end <= series.months.size
  claim result or series.triangle.registered[first..end].sum() < least_due(series, first, end - 1)
  claim if is_unexplained(series, first, end, criteria) { not result }

  registered = series.triangle.registered[first..end].sum()
  registered >= chance.lowest(criteria.lowered(due_in(series, first, end)))
}

spec fn calls_missing(finding: Finding, series: Series, first: Int, last: Int) -> Bool {
  finding.comparison.check == :missing_return
    and finding.comparison.subject is :registered(event, months)
    and event == series.event
    and series.period.position(months.first) == first
    and series.period.position(months.last) == last
}

// `groups` are what was tested: each of these returns, or all of them as one.
fn describe(
  series: Series,
  first: Size,
  end: Size,
  groups: [Return],
  criteria: Criteria,
) -> Finding {
  proved require first < end <= series.months.size
  proved require groups.size > 0 and every each in groups { each.is_thin(criteria) }
  claim result.spares_small_group(criteria.min_size)
  claim calls_missing(result, series, first, end - 1)
  claim result.comparison.observed == groups.sum(each => each.registered)

  var observed = 0, expected = Range.exactly(0), group_size = groups[0].usual
  for done, each in groups {
    invariant group_size >= criteria.min_size and observed + done <= expected.low

    observed += each.registered
    expected = expected.plus(each.expected(criteria))
    group_size = min(group_size, each.usual)
  }

  cells = List.filled_by(end - first, offset => Figure {
    what: series.event.plural,
    registered: "{series.period.month(first + offset)}",
    count: series.triangle.registered[first + offset],
  })

  Finding(Comparison {
    check: :missing_return,
    subject: :registered(series.event, series.period.part(first, end - 1)),
    cells,
    observed,
    expected,
    group_size,
    reason: "About {groups.sum(each => each.usual).with_commas()} are usual, and later returns don't make up for it.",
  })
}

spec fn usual_sum(series: Series, first: Int, end: Int) -> Int {
  range_list(first, end).sum(at => usual_size(series, at))
}

spec fn has_nothing(series: Series, at: Int) -> Bool {
  0 <= at < series.months.size and series.triangle.registered[at] == 0
}

// Empty returns at their full length, in an area that has enough history. Some are usually below
// the minimum size, but together they reach it.
spec fn is_one_group(series: Series, first: Int, end: Int, criteria: Criteria) -> Bool {
  0 <= first < end <= series.months.size
    and series.has_history(criteria.min_size)
    and (every at in first..end { has_nothing(series, at) })
    and not has_nothing(series, first - 1)
    and not has_nothing(series, end)
    and (any at in first..end { usual_size(series, at) < criteria.min_size })
    and usual_sum(series, first, end) >= criteria.min_size
}

// The returns that the finding names are usually of the minimum size, each alone or as one group,
// and together they hold less than the usual delay can explain.
pub spec fn is_justified(finding: Finding, series: Series, criteria: Criteria) -> Bool {
  :registered(event, months) = finding.comparison.subject else return false
  first = series.period.position(months.first)
  last = series.period.position(months.last)
  finding.comparison.check == :missing_return
    and event == series.event
    and 0 <= first <= last < series.months.size
    and finding.comparison.observed == series.triangle.registered[first..last + 1].sum()
    and finding.comparison.observed < least_due(series, first, last)
    and ((every at in first..=last { usual_size(series, at) >= criteria.min_size })
      or is_one_group(series, first, last + 1, criteria))
}

spec fn is_sound(series: Series, at: Int, criteria: Criteria) -> Bool {
  not (0 <= at < series.months.size)
    or series.triangle.registered[at] * 100 >= usual_size(series, at) * (100 - criteria.variation)
}

spec fn is_empty(series: Series, at: Int, criteria: Criteria) -> Bool {
  0 <= at < series.months.size
    and series.triangle.registered[at] == 0
    and usual_size(series, at) >= criteria.min_size
    and usual_size(series, at) * (100 - criteria.variation) >= 18 * 100
}

// Empty returns, of which 18 events were due at the least.
spec fn is_unexplained(series: Series, first: Int, end: Int, criteria: Criteria) -> Bool {
  (every at in first..end { has_nothing(series, at) })
    and least_due(series, first, end - 1) * (100 - criteria.variation) >= 18 * 100
}

// Such returns between sound ones, each of which is large enough alone.
spec fn is_gap(series: Series, first: Size, end: Size, criteria: Criteria) -> Bool {
  first < end <= series.months.size
    and is_sound(series, first - 1, criteria)
    and is_sound(series, end, criteria)
    and (every at in first..end { is_empty(series, at, criteria) })
    and is_unexplained(series, first, end, criteria)
}

// The claims take `is_only_late` on trust, so that's left to the tests. Asking what each call
// returns gives this a value for every series, so the prover never has to look inside them.
spec fn is_taken_for_lost(series: Series, first: Size, end: Size, criteria: Criteria) -> Bool {
  opaque
  if returns(series) returns all {
    if main_returns(series, all) returns schedule {
      if is_only_late(series, all, schedule, first, end, criteria) returns is_late { not is_late }
    }
  }
}

spec fn is_plainly_missing(series: Series, first: Size, end: Size, criteria: Criteria) -> Bool {
  is_gap(series, first, end, criteria) and is_taken_for_lost(series, first, end, criteria)
}

// Likewise for returns that are only large enough together.
spec fn is_plainly_silent(series: Series, first: Size, end: Size, criteria: Criteria) -> Bool {
  is_one_group(series, first, end, criteria)
    and usual_sum(series, first, end) * (100 - criteria.variation) >= 18 * 100
    and is_unexplained(series, first, end, criteria)
    and is_taken_for_lost(series, first, end, criteria)
}

spec fn calls_any_missing(finding: Finding, series: Series, first: Int, end: Int) -> Bool {
  finding.comparison.check == :missing_return
    and finding.comparison.subject is :registered(event, months)
    and event == series.event
    and series.period.position(months.first) < end
    and first <= series.period.position(months.last)
}

spec fn misses_no_silence(findings: [Finding], series: Series, criteria: Criteria) -> Bool {
  every end in 0..=series.months.size {
    every first in 0..end {
      if is_plainly_silent(series, first, end, criteria) {
        any finding in findings { calls_any_missing(finding, series, first, end) }
      }
    }
  }
}

spec fn misses_no_gap(findings: [Finding], series: Series, criteria: Criteria) -> Bool {
  every end in 0..=series.months.size {
    every first in 0..end {
      if is_plainly_missing(series, first, end, criteria) {
        any finding in findings { calls_missing(finding, series, first, end - 1) }
      }
    }
  }
}

pub spec fn misses_none(findings: [Finding], series: Series, criteria: Criteria) -> Bool {
  misses_no_gap(findings, series, criteria) and misses_no_silence(findings, series, criteria)
}

// Thin returns in a row, each of which is usually of the minimum size.
fn thin_runs(series: Series, all: [Return], criteria: Criteria) -> List<Finding> {
  proved require identical(all, returns(series)) and are_returns_of(all, series)
  claim spares_small_groups(result, criteria.min_size)
  claim every finding in result { is_justified(finding, series, criteria) }
  claim misses_no_gap(result, series, criteria)

  prove every at in 0..all.size {
    if is_empty(series, at, criteria) { all[at].is_thin(criteria) }
  }

  prove every at in 0..all.size {
    if is_sound(series, at, criteria) { not all[at].is_thin(criteria) }
  }

  schedule = main_returns(series, all)
  var found = List<Finding>(), first = 0
  for end in 0..all.size + 1 {
    invariant 0 <= first <= end
      and every at in first..end { at < all.size and all[at].is_thin(criteria) }
    invariant first == 0 or first > all.size or not all[first - 1].is_thin(criteria)
    invariant every finding in found { is_justified(finding, series, criteria) }
    invariant every done in 0..end {
      every start in 0..done {
        if is_plainly_missing(series, start, done, criteria) {
          any finding in found { calls_missing(finding, series, start, done - 1) }
        }
      }
    }

    if end < all.size and all[end].is_thin(criteria) { continue }
    if first < end
        and not fits_usual_delay(series, first, end, criteria)
        and not is_only_late(series, all, schedule, first, end, criteria) {
      found.push(describe(series, first, end, all[first..end], criteria))
    }

    first = end + 1
  }

  found
}

// The positions of the first and last returns that a finding of this module names.
fn named_returns(finding: Finding, series: Series) -> (Int, Int) {
  :registered(_, months) = finding.comparison.subject else panic("it's about returns")
  (series.period.position(months.first), series.period.position(months.last))
}

fn is_reported(found: [Finding], series: Series, first: Size, end: Size) -> Bool {
  found.any(finding => {
    (earliest, latest) = named_returns(finding, series)
    earliest < end and first <= latest
  })
}

// These empty returns as if they were one.
fn as_one(series: Series, all: [Return], first: Size, end: Size) -> Return {
  proved require first < end <= all.size
  proved require are_returns_of(all, series)
  claim result.usual == usual_sum(series, first, end)
  claim result.registered == all[end - 1].registered

  Return { ..all[end - 1], usual: all[first..end].sum(each => each.usual) }
}

// Empty returns in a row, of which some are too small to judge alone. Each run is taken at its full
// length, as one group.
fn empty_runs(
  series: Series,
  all: [Return],
  reported: [Finding],
  criteria: Criteria,
) -> List<Finding> {
  proved require identical(all, returns(series)) and are_returns_of(all, series)
  proved require every finding in reported { calls_any_missing(finding, series, 0, all.size) }
  claim spares_small_groups(result, criteria.min_size)
  claim every finding in result { is_justified(finding, series, criteria) }
  claim misses_no_silence(reported + result, series, criteria)

  if not series.has_history(criteria.min_size) { return [] }

  schedule = main_returns(series, all)
  var found = List<Finding>(), first = 0
  for end in 0..all.size + 1 {
    invariant 0 <= first <= end and every at in first..end { has_nothing(series, at) }
    invariant not has_nothing(series, first - 1)
    invariant every finding in found { is_justified(finding, series, criteria) }
    invariant every done in 0..end {
      every start in 0..done {
        if is_plainly_silent(series, start, done, criteria) {
          any finding in reported + found { calls_any_missing(finding, series, start, done) }
        }
      }
    }

    if end < all.size and all[end].registered == 0 { continue }
    if all[first..end].any(each => each.usual < criteria.min_size) {
      group = as_one(series, all, first, end)
      if group.is_thin(criteria)
          and not is_reported(reported, series, first, end)
          and not fits_usual_delay(series, first, end, criteria)
          and not is_only_late(series, all, schedule, first, end, criteria) {
        found.push(describe(series, first, end, [group], criteria))
      }
    }

    // Of the runs that end here, only the one at its full length can be a group.
    prove every start in 0..end {
      if is_one_group(series, start, end, criteria) { start == first }
    }

    prove if is_plainly_silent(series, first, end, criteria) {
      any finding in reported + found { calls_any_missing(finding, series, first, end) }
    }

    first = end + 1
  }

  found
}

pub fn check(series: Series, criteria: Criteria) -> List<Finding> {
  claim spares_small_groups(result, criteria.min_size)
  claim every finding in result { is_justified(finding, series, criteria) }
  claim misses_none(result, series, criteria)

  all = returns(series)
  thin = thin_runs(series, all, criteria)
  found = thin + empty_runs(series, all, thin, criteria)

  // Sorting keeps what's true of every finding.
  prove every finding in found { is_justified(finding, series, criteria) }
  found.sorted_by(finding => named_returns(finding, series).0)
}
