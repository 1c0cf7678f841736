// Finds dates that are wrong on their face. No odds are involved, so any size of group is checked.
import time { YearMonth }
import ./calendar { Period, WrittenMonth }
import ./counts { Counts, Event, Registration }
import ./findings { Check, Comparison, Figure, Finding, Range }

pub table Fault          | check: Check      | reason: Str {
  occurrence_placeholder | :placeholder_date | "The month of occurrence is a placeholder."
  registered_placeholder | :placeholder_date | "The month of registration is a placeholder."
  occurred_in_future     | :impossible_date  | "They occurred after the cut-off."
  registered_in_future   | :impossible_date  | "They were registered after the cut-off."
  registered_too_early   | :impossible_date  | "They were registered before they occurred."
}

// Returns the first thing that's wrong with a row's dates.
pub fn fault(row: Registration, period: Period) -> Fault? {
  :month(occurred) = period.dating(row.occurred) else return :occurrence_placeholder
  if occurred > period.last { return :occurred_in_future }
  :month(registered) = period.dating(row.registered) else return :registered_placeholder
  if registered > period.last { return :registered_in_future }
  if registered < occurred { :registered_too_early } else { none }
}

// Returns the months of occurrence and registration, unless there's something wrong with them.
pub fn sound_months(row: Registration, period: Period) -> (YearMonth, YearMonth)? {
  if fault(row, period) is not none { return none }
  (:month(occurred), :month(registered)) = (
    period.dating(row.occurred),
    period.dating(row.registered),
  ) else panic("a placeholder is a fault")
  (occurred, registered)
}

// Gives one finding for each month of occurrence and fault.
pub fn check(counts: Counts, event: Event, period: Period) -> List<Finding> {
  claim every finding in result { not finding.comparison.check.is_statistical }

  var faulty = Map<(WrittenMonth, Fault), Map<WrittenMonth, Int>>()
  for (row, count) in counts.registrations(event) {
    found = fault(row, period) else continue
    faulty.get_or_insert((row.occurred, found), Map()).get_or_insert(row.registered, 0) += count
  }

  faulty.entry_list()
    .sorted_by(entry => (entry.key.0, Int(entry.key.1)))
    .filter_map(entry => describe(event, entry.key.0, entry.key.1, entry.value))
}

fn describe(
  event: Event,
  occurred: WrittenMonth,
  found: Fault,
  by_registration: Map<WrittenMonth, Int>,
) -> Finding? {
  cells = by_registration.keys().sorted().map(registered => Figure {
    what: event.plural,
    occurred: "{occurred}",
    registered: "{registered}",
    count: by_registration[registered],
  })

  observed = cells.sum(cell => cell.count)
  if observed == 0 { return none }
  Finding(Comparison {
    check: found.check,
    subject: :dated(event, occurred),
    cells,
    observed,
    expected: Range.exactly(0),
    reason: found.reason,
  })
}
