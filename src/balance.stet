// Checks that each population follows from the one before: as a whole, and in each age group. It's
// arithmetic, so a group of any size is checked.
import time { Year, YearMonth }
import ./ages { Ages, unstated }
import ./books { Books, Tally }
import ./calendar { Period }
import ./chance
import ./cohorts { Cohorts, Entry }
import ./criteria { Criteria }
import ./findings { Comparison, Figure, Finding, Range }
import ./ledger { Flows, Late, Line, Source, Span, weigh_lines }
import ./truth { Truth }

// The span leads from one population to the next, and the period has all of its months.
pub spec fn is_due(span: Span, population_years: [Year], period: Period) -> Bool {
  period.has_january(span.start)
    and (span.end - 1 < period.last.year
      or (span.end - 1 == period.last.year and period.last.month == 12))
    and any at in 1..population_years.size {
      population_years[at - 1] == span.start and population_years[at] == span.end
    }
}

// The spans between one population and the next, if the period has all of their events. The rest
// are added to `uncovered`.
pub fn spans(population_years: [Year], period: Period, edit uncovered: Set<Span>) -> List<Span> {
  claim every span: Span { result.has(span) == is_due(span, population_years, period) }

  var covered = List<Span>()
  for at in 1..population_years.size {
    span = Span { start: population_years[at - 1], end: population_years[at] }
    if period.first <= YearMonth { year: span.start, month: 1 }
        and YearMonth { year: span.end - 1, month: 12 } <= period.last {
      covered.push(span)
    } else {
      uncovered.add(span)
    }
  }

  covered
}

// Each age group of the closing population, and any people of a stated age for whom it has no row.
fn age_groups(lines: [Line]) -> List<Cohorts> {
  claim every line in lines {
    if line.is_closing_group() { result.has(line.entry.born) }
  }

  var groups = List<Cohorts>()
  for source in [Source.closing, :opening, :births] {
    for line in lines {
      born = line.entry.born
      is_unstated = line.figure.ages == unstated
      if line.source != source or is_unstated or not line.entry.is_certain { continue }
      if source == :closing or not groups.any(group => group.overlaps(born)) { groups.push(born) }
    }
  }

  groups.sorted_by(group => (-group.last, -group.first))
}

// Adds up the cells of each kind and year, over all ages.
fn all_ages(figures: [Figure]) -> List<Figure> {
  figures.group_by(figure => (figure.what, figure.occurred)).map((key, same) => Figure {
    what: key.0,
    occurred: key.1,
    count: same.sum(figure => figure.count),
  })
}

fn counted_in(lines: [Line], source: Source, group: Cohorts) -> Size {
  claim if source == :opening { result == weigh_lines(lines, Tally { group, sum: :opening }) }
  claim if source == :closing { result == weigh_lines(lines, Tally { group, sum: :closing }) }

  lines.sum(line => if line.source == source and line.entry.is_surely_in(group) {
    line.entry.count
  } else {
    0
  })
}

// The most people that a group may have gained or lost by moves that nobody recorded.
fn room_for_moves(lines: [Line], span: Span, group: Cohorts, criteria: Criteria) -> Size {
  if criteria.unrecorded_moves == 0 { return 0 }
  people = max(counted_in(lines, :opening, group), counted_in(lines, :closing, group))
  moves: Size = (people * criteria.unrecorded_moves).ceil_div(100) * (span.end - span.start)
  Size(chance.highest(moves))
}

spec fn calls_unbalanced(finding: Finding, span: Span, group: Cohorts) -> Bool {
  finding.comparison.check is :population_total | :age_group
    and finding.comparison.subject == :population(span, group)
}

fn check_group(
  lines: [Line],
  entries: [Entry],
  span: Span,
  group: Cohorts,
  room: Size,
) -> Finding? {
  claim (result is none)
    == (cohorts.imbalance(entries, group).low <= room
      and -room <= cohorts.imbalance(entries, group).high)
  claim if result is some(finding) { not finding.comparison.check.is_statistical }
  claim if result is some(finding) { calls_unbalanced(finding, span, group) }

  imbalance = cohorts.imbalance(entries, group).plus(Range { low: -room, high: room })
  if imbalance.has(0) { return none }
  observed = counted_in(lines, :closing, group)
  is_whole = group == span.everybody()
  var cells = lines.filter(line => line.entry.born.overlaps(group)).map(line => line.figure)
  if is_whole { cells = all_ages(cells) }
  if not lines.any(line => line.source == :closing and line.entry.born.overlaps(group))
      or cells.is_empty() {
    cells.push(Figure { what: "population", occurred: "{span.end}", count: 0 })
  }

  // A range that's wholly below 0 is kept, to show how many more people left than were there.
  var expected = imbalance.plus(Range.exactly(observed))
  if expected.low < 0 <= expected.high { expected.low = 0 }
  Finding(Comparison {
    check: if is_whole { :population_total } else { :age_group },
    subject: :population(span, group),
    cells,
    observed,
    expected,
    reason: "It doesn't follow from that of {span.start} and the births, deaths and moves since.",
  })
}

fn judge(
  lines: [Line],
  entries: [Entry],
  span: Span,
  group: Cohorts,
  criteria: Criteria,
  area: ProofOnly<Books>,
) -> Finding? {
  proved require area.span == span and entries == lines.map(line => line.entry)
  proved require every tally: Tally { weigh_lines(lines, tally) == area.total(tally) }
  claim (result is not none) == area.is_unbalanced(group, criteria)
  claim if result is some(finding) { calls_unbalanced(finding, span, group) }
  claim if result is some(finding) { is_justified(finding, area, criteria) }

  prove every way: Truth {
    not area.is_unbalanced(group, criteria) or not way.explains(area, group, criteria)
  } by {
    if way.explains(area, group, criteria) {
      truth.true_figures_balance(area, group, criteria, way)
    }
  }

  prove entries.sum(entry => entry.effect(group).low)
    == weigh_lines(lines, Tally { group, sum: :least })
  prove entries.sum(entry => entry.effect(group).high)
    == weigh_lines(lines, Tally { group, sum: :most })
  check_group(lines, entries, span, group, room_for_moves(lines, span, group, criteria))
}

// However things really were, the figures for the finding's group can't all be true.
pub spec fn is_justified(finding: Finding, area: Books, criteria: Criteria) -> Bool {
  finding.comparison.subject is :population(_, group)
    and calls_unbalanced(finding, area.span, group)
    and area.is_unbalanced(group, criteria)
    and every way: Truth { not way.explains(area, group, criteria) }
}

spec fn is_reported(findings: [Finding], area: Books, group: Cohorts, criteria: Criteria) -> Bool {
  not area.is_unbalanced(group, criteria)
    or any finding in findings { calls_unbalanced(finding, area.span, group) }
}

spec fn has_finding(findings: [Finding], span: Span) -> Bool {
  any finding in findings {
    finding.comparison.subject is :population(_, group) and calls_unbalanced(finding, span, group)
  }
}

// That's the whole population, and each age group of the later one if there's an earlier one too.
// Nor does a span pass if the people of one of those groups and all who are older can't balance.
pub spec fn misses_none(findings: [Finding], area: Books, criteria: Criteria) -> Bool {
  is_reported(findings, area, area.span.everybody(), criteria) and every ages: Ages {
    if ages != unstated
        and area.counts.cells.has(:population(area.span.end, ages))
        and area.counts.has_population(area.span.start) {
      group = cohorts.on_new_year(area.span.end, ages)
      is_reported(findings, area, group, criteria)
        and (not area.is_unbalanced(group.and_older(), criteria)
          or has_finding(findings, area.span))
    }
  }
}

pub fn check(flows: Flows, span: Span, late: Late, criteria: Criteria) -> List<Finding> {
  claim every finding in result { not finding.comparison.check.is_statistical }
  claim every finding in result { is_justified(finding, flows.books(span, late), criteria) }
  claim misses_none(result, flows.books(span, late), criteria)

  // If a whole population is missing, that's one finding, and not one for each age.
  lines = flows.lines(span, late)
  var groups: List<Cohorts> = [span.everybody()]
  if lines.any(line => line.source == :opening) and lines.any(line => line.source == :closing) {
    groups.append(age_groups(lines))
  }

  spec area = flows.books(span, late)
  entries = lines.map(line => line.entry)
  var found = List<Finding>()
  for done, group in groups {
    invariant every finding in found { is_justified(finding, area, criteria) }
    invariant every each in groups[..done] { is_reported(found, area, each, criteria) }

    finding = judge(lines, entries, span, group, criteria, proof_only(area)) else continue
    found.push(finding)
  }

  if not found.is_empty() { return found }

  // A band may hold anyone from two earlier ones, so each may balance alone though people have
  // grown younger. That shows in everyone above some age. Only the widest gap is reported.
  var worst: Finding? = none
  for done, each in groups {
    invariant if worst is some(finding) {
      is_justified(finding, area, criteria)
    } else {
      every passed in groups[..done] { not area.is_unbalanced(passed.and_older(), criteria) }
    }

    finding =
      judge(lines, entries, span, each.and_older(), criteria, proof_only(area)) else continue
    if finding.discrepancy().abs() > (worst?.discrepancy().abs() else 0) { worst = finding }
  }

  if worst is some(finding) { [finding] } else { [] }
}
