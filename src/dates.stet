// Finds dates that are wrong on their face. No odds are involved, so any size of group is checked.
import time { YearMonth }
import ./calendar { Period, WrittenMonth }
import ./counts { Counts, Event, Registration }
import ./findings { Check, Comparison, Figure, Finding, Range }

pub table Fault          | check: Check      | reason: Str {
  occurrence_placeholder | :placeholder_date | "The month of occurrence is a placeholder."
  registered_placeholder | :placeholder_date | "The month of registration is a placeholder."
  occurred_in_future     | :impossible_date  | "They occurred after the cut-off."
  registered_in_future   | :impossible_date  | "They were registered after the cut-off."
  registered_too_early   | :impossible_date  | "They were registered before they occurred."
}

// Both months are real, and the event was registered after it occurred and by the cut-off.
spec fn is_sound(row: Registration, period: Period) -> Bool {
  row.occurred.is_real()
    and not period.is_stock_month(row.occurred)
    and row.registered.is_real()
    and not period.is_stock_month(row.registered)
    and period.position_of(row.occurred)
      <= period.position_of(row.registered)
      <= period.position(period.last)
}

// Returns the first thing that's wrong with a row's dates.
pub fn fault(row: Registration, period: Period) -> Fault? {
  claim (result is none) == is_sound(row, period)

  // An event that passes could be of someone who lived to see the period.
  claim result is not none or period.first.year - row.occurred.year <= 120

  :month(occurred) = period.dating(row.occurred) else return :occurrence_placeholder
  if occurred > period.last { return :occurred_in_future }
  :month(registered) = period.dating(row.registered) else return :registered_placeholder
  if registered > period.last { return :registered_in_future }
  if registered < occurred { :registered_too_early } else { none }
}

// Returns the months of occurrence and registration, unless there's something wrong with them.
pub fn sound_months(row: Registration, period: Period) -> (YearMonth, YearMonth)? {
  if fault(row, period) is not none { return none }
  (:month(occurred), :month(registered)) = (
    period.dating(row.occurred),
    period.dating(row.registered),
  ) else panic("a placeholder is a fault")
  (occurred, registered)
}

spec fn calls_misdated(finding: Finding, event: Event, occurred: WrittenMonth) -> Bool {
  finding.comparison.check is :placeholder_date | :impossible_date
    and finding.comparison.subject == :dated(event, occurred)
}

spec fn has_misdated(counts: Counts, event: Event, occurred: WrittenMonth, period: Period) -> Bool {
  any cell, count in counts.cells {
    cell is :registration(row)
      and row.event == event
      and row.occurred == occurred
      and count > 0
      and not is_sound(row, period)
  }
}

pub spec fn is_justified(finding: Finding, counts: Counts, period: Period) -> Bool {
  finding.comparison.subject is :dated(event, occurred)
    and calls_misdated(finding, event, occurred)
    and has_misdated(counts, event, occurred, period)
}

pub spec fn misses_none(findings: [Finding], counts: Counts, event: Event, period: Period) -> Bool {
  every occurred: WrittenMonth {
    if has_misdated(counts, event, occurred, period) {
      any finding in findings { calls_misdated(finding, event, occurred) }
    }
  }
}

// The faulty events, by month of occurrence and fault, and then by month of registration.
type Faulty = Map<(WrittenMonth, Fault), Map<WrittenMonth, Size>>

fn faulty_events(counts: Counts, event: Event, period: Period) -> Faulty {
  claim every key, by_registration in result {
    has_misdated(counts, event, key.0, period) and by_registration.values().sum() > 0
  }

  claim every cell, count in counts.cells {
    if cell is :registration(row)
        and row.event == event
        and count > 0
        and not is_sound(row, period) {
      any key, _ in result { key.0 == row.occurred }
    }
  }

  var faulty = Faulty()
  for cell, count in counts.cells {
    :registration(row) = cell else continue
    if row.event != event or count == 0 { continue }
    found = fault(row, period) else continue
    faulty.get_or_insert((row.occurred, found), Map()).get_or_insert(row.registered, 0) += count
  }

  faulty
}

// Gives one finding for each month of occurrence and fault.
pub fn check(counts: Counts, event: Event, period: Period) -> List<Finding> {
  claim every finding in result { not finding.comparison.check.is_statistical }
  claim every finding in result { is_justified(finding, counts, period) }
  claim misses_none(result, counts, event, period)

  faulty_events(counts, event, period)
    .entry_list()
    .sorted_by(entry => (entry.key.0, Int(entry.key.1)))
    .map(entry => describe(event, entry.key.0, entry.key.1, entry.value))
}

fn describe(
  event: Event,
  occurred: WrittenMonth,
  found: Fault,
  by_registration: Map<WrittenMonth, Size>,
) -> Finding {
  proved require by_registration.values().sum() > 0
  claim calls_misdated(result, event, occurred)

  cells = by_registration.entry_list().sorted_by(entry => entry.key).map(entry => Figure {
    what: event.plural,
    occurred: "{occurred}",
    registered: "{entry.key}",
    count: entry.value,
  })

  Finding(Comparison {
    check: found.check,
    subject: :dated(event, occurred),
    cells,
    observed: by_registration.values().sum(),
    expected: Range.exactly(0),
    reason: found.reason,
  })
}
