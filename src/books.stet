// What an area's cells say about the people in one span. Only claims use this: it states the
// population arithmetic cell by cell, apart from the code that does it.
import ./calendar { Period }
import ./chance
import ./cohorts { Cohorts, has_age, long_ago }
import ./counts { Cell, Counted, Counts, Registration }
import ./criteria { Criteria }
import ./ledger { Late, Source, Span }

pub spec data Books { counts: Counts, period: Period, span: Span, late: Late }

// An event's year is believed unless it's a placeholder, or its date is after the cut-off or after
// its own registration.
pub spec fn has_sure_year(row: Registration, period: Period) -> Bool {
  period.has_year(row.occurred)
    and not row.occurred.is_after(period.last.year, period.last.month)
    and not (period.has_year(row.registered)
      and row.occurred.is_after(row.registered.year, row.registered.month))
}

// The last year in which an event may have occurred, if its year is in doubt.
pub spec fn latest_year(row: Registration, period: Period) -> Int {
  if period.has_year(row.occurred) { return row.occurred.year }
  if period.has_year(row.registered) { row.registered.year } else { period.last.year }
}

// The part that a cell's people play in a span. Unless it's certain, any number of them may.
pub spec data Role { source: Source, born: Cohorts, is_certain: Bool }

pub spec fn sure_role(source: Source, born: Cohorts) -> Role {
  Role { source, born, is_certain: true }
}

pub spec fn doubtful_role(source: Source, span: Span) -> Role {
  first = if source == :births { span.start } else { long_ago }
  Role { source, born: Cohorts { first, last: span.end - 1 }, is_certain: false }
}

pub spec fn role(cell: Cell, period: Period, span: Span) -> Role? {
  match cell {
    :population(year, ages) if year == span.start =>
      sure_role(:opening, cohorts.on_new_year(year, ages))
    :population(year, ages) if year == span.end =>
      sure_role(:closing, cohorts.on_new_year(year, ages))
    :arrivals(year, ages) if span.has(year) => sure_role(:arrivals, cohorts.during(year, ages))
    :departures(year, ages) if span.has(year) => sure_role(:departures, cohorts.during(year, ages))
    :registration(row) if has_sure_year(row, period) => {
      year = row.occurred.year
      if not span.has(year) { return none }
      match row.event {
        :birth => sure_role(:births, Cohorts { first: year, last: year })
        :death => sure_role(:deaths, cohorts.during(year, row.ages))
      }
    }
    :registration(row) if latest_year(row, period) >= span.start =>
      doubtful_role(if row.event == :birth { :births } else { :deaths }, span)
    else => none
  }
}

// The sums that a group is judged by: the least and the most that its gains less its losses may be,
// and the people who are surely in it at each end of the span.
pub type Sum = least | most | opening | closing

pub data Tally { group: Cohorts, sum: Sum }

pub spec fn weigh(role: Role?, count: Int, tally: Tally) -> Int {
  part = role else return 0
  group = tally.group
  surely = if part.is_certain and group.first <= part.born.first and part.born.last <= group.last {
    count
  } else {
    0
  }

  maybe = if part.born.first <= group.last and group.first <= part.born.last { count } else { 0 }
  is_gain = part.source is :opening | :births | :arrivals
  match tally.sum {
    :least => if is_gain { surely } else { -maybe }
    :most => if is_gain { maybe } else { -surely }
    :opening => if part.source == :opening { surely } else { 0 }
    :closing => if part.source == :closing { surely } else { 0 }
  }
}

pub spec fn weigh_cells(cells: [Counted], period: Period, span: Span, tally: Tally) -> Int {
  cells.sum(cell => weigh(role(cell.key, period, span), cell.value, tally))
}

pub spec fn Books.total(self, tally: Tally) -> Int {
  weigh_cells(@counts.entries(), @period, @span, tally)
    + weigh(doubtful_role(:births, @span), @late.births, tally)
    + weigh(doubtful_role(:deaths, @span), @late.deaths, tally)
}

// The people who are surely in a group at whichever end of the span it's larger.
pub spec fn Books.size(self, group: Cohorts) -> Int {
  max(@total(Tally { group, sum: :opening }), @total(Tally { group, sum: :closing }))
}

// Even at best the group's gains and losses differ, and by more than unrecorded moves explain.
pub spec fn Books.is_unbalanced(self, group: Cohorts, criteria: Criteria) -> Bool {
  gap = max(@total(Tally { group, sum: :least }), -@total(Tally { group, sum: :most }))
  moves = (@size(group) * criteria.unrecorded_moves + 99) / 100 * (@span.end - @span.start)
  if criteria.unrecorded_moves == 0 { gap > 0 } else { chance.is_beyond_luck(gap, moves) }
}
