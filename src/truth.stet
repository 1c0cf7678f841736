// What it means for an area's figures to be true. Only claims use this. It speaks of people and
// their years of birth, and knows nothing of the ranges that the check works with.
import ./ages { Ages }
import ./books { Books, Tally, has_sure_year, latest_year, weigh, weigh_cells }
import ./calendar { Period }
import ./cohorts { Cohorts, has_age, long_ago }
import ./counts { Cell, Counted }
import ./criteria { Criteria }
import ./ledger { Span }

// One way that things may really have been, for one group in one span.
pub spec data Truth {
  people: List<List<Int>>,  // for each cell, the years of birth of its people who count in the span
  unregistered_births: Int,
  unregistered_deaths: Int,
  unrecorded_moves: Int,  // arrivals less departures
}

// Whether all of a cell's people count in the span.
spec fn is_in_span(cell: Cell, period: Period, span: Span) -> Bool {
  match cell {
    :population(year, _) => year == span.start or year == span.end
    :arrivals(year, _) | :departures(year, _) => span.has(year)
    :registration(row) => has_sure_year(row, period) and span.has(row.occurred.year)
    :stated_total(..) => false
  }
}

// Whether any number of them may.
spec fn is_in_doubt(cell: Cell, period: Period, span: Span) -> Bool {
  cell is :registration(row)
    and not has_sure_year(row, period)
    and latest_year(row, period) >= span.start
}

spec fn may_have_age(ages: Ages, year: Int, born: Int) -> Bool {
  has_age(ages, year - born - 1) or has_age(ages, year - born)
}

spec fn may_be_born(cell: Cell, born: Int, period: Period, span: Span) -> Bool {
  long_ago <= born < span.end and match cell {
    :population(year, ages) => has_age(ages, year - born - 1)
    :arrivals(year, ages) | :departures(year, ages) => may_have_age(ages, year, born)
    :registration(row) if has_sure_year(row, period) => match row.event {
      :birth => born == row.occurred.year
      :death => may_have_age(row.ages, row.occurred.year, born)
    }
    :registration(row) => row.event == :death or span.has(born)
    :stated_total(..) => false
  }
}

spec fn describes(cell: Counted, people: [Int], period: Period, span: Span) -> Bool {
  fewest = if is_in_span(cell.key, period, span) { cell.value } else { 0 }
  most = if is_in_doubt(cell.key, period, span) { cell.value } else { fewest }
  fewest <= people.size <= most
    and every born in people { may_be_born(cell.key, born, period, span) }
}

// What a cell's people add to the group's gains less its losses.
spec fn effect(cell: Cell, people: [Int], span: Span, group: Cohorts) -> Int {
  members = people.count(born => group.has(born))
  match cell {
    :population(year, _) if year == span.start => members
    :registration(row) if row.event == :birth => members
    :arrivals(..) => members
    else => -members
  }
}

spec fn effects(
  cells: [Counted],
  people: [List<Int>],
  span: Span,
  group: Cohorts,
  size: Int,
) -> Int {
  if not (0 < size <= min(cells.size, people.size)) { return 0 }
  effects(cells, people, span, group, size - 1)
    + effect(cells[size - 1].key, people[size - 1], span, group)
}

spec fn describe(cells: [Counted], people: [List<Int>], period: Period, span: Span) -> Bool {
  people.size == cells.size
    and every at in 0..cells.size { describes(cells[at], people[at], period, span) }
}

// Every cell is right, no more is unrecorded than is allowed for, and the group balances.
pub spec fn Truth.explains(self, area: Books, group: Cohorts, criteria: Criteria) -> Bool {
  cells = area.counts.entries()
  span = area.span
  most_moves = area.size(group) * criteria.unrecorded_moves * (span.end - span.start)
  describe(cells, @people, area.period, span)
    and 0 <= @unregistered_births <= area.late.births
    and (@unregistered_births == 0 or (group.first < span.end and span.start <= group.last))
    and 0 <= @unregistered_deaths <= area.late.deaths
    and (@unregistered_deaths == 0 or (group.first < span.end and long_ago <= group.last))
    and -most_moves <= @unrecorded_moves * 100 <= most_moves
    and effects(cells, @people, span, group, cells.size)
        + @unregistered_births
        - @unregistered_deaths
        + @unrecorded_moves
      == 0
}

proof fn one_cell_is_bounded(
  cell: Counted,
  people: [Int],
  period: Period,
  span: Span,
  group: Cohorts,
) {
  require describes(cell, people, period, span)
  claim weigh(books.role(cell.key, period, span), cell.value, Tally { group, sum: :least })
    <= effect(cell.key, people, span, group)
    <= weigh(books.role(cell.key, period, span), cell.value, Tally { group, sum: :most })
}

proof fn cells_are_bounded(
  cells: [Counted],
  people: [List<Int>],
  period: Period,
  span: Span,
  group: Cohorts,
  size: Int,
) {
  require describe(cells, people, period, span) and 0 <= size <= cells.size
  claim weigh_cells(cells[..size], period, span, Tally { group, sum: :least })
    <= effects(cells, people, span, group, size)
    <= weigh_cells(cells[..size], period, span, Tally { group, sum: :most })

  if size > 0 {
    cells_are_bounded(cells, people, period, span, group, size - 1)
    one_cell_is_bounded(cells[size - 1], people[size - 1], period, span, group)
  }
}

pub proof fn true_figures_balance(area: Books, group: Cohorts, criteria: Criteria, truth: Truth) {
  require truth.explains(area, group, criteria)
  claim not area.is_unbalanced(group, criteria)

  cells = area.counts.entries()
  cells_are_bounded(cells, truth.people, area.period, area.span, group, cells.size)
}
