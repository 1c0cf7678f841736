// Gathers what adds to an area's population and takes from it, between two counts of it.
import time { Year }
import ./ages { Ages, unstated }
import ./books { Books, Role, Tally, doubtful_role, sure_role, weigh, weigh_cells }
import ./calendar { Period }
import ./cohorts { Cohorts, Entry, Side, long_ago }
import ./counts { Cell, Counts, Registration }
import ./dates
import ./findings { Figure }

pub table Source | side: Side | what: Str {
  opening        | :gain      | "population"
  births         | :gain      | "births"
  arrivals       | :gain      | "arrivals"
  deaths         | :loss      | "deaths"
  departures     | :loss      | "departures"
  closing        | :loss      | "population"
}

// From 1 January of one year to 1 January of a later one.
pub data Span { start: Year, end: Year } where start < end

pub spec fn Span.has(self, year: Int) -> Bool { @start <= year < @end }

// The most events of a span that may not be registered yet.
pub data Late { births: Size = 0, deaths: Size = 0 }

pub fn Span.everybody(self) -> Cohorts { Cohorts { first: long_ago, last: @end - 1 } }

// An event whose year is in doubt may belong to any span that starts by `latest`.
type When = in_year(Year) | in_doubt(latest: Int)

type Key { source: Source, when: When, ages: Ages }

spec fn Key.role(self, span: Span) -> Role? {
  match @when {
    :in_doubt(latest) if latest >= span.start => doubtful_role(@source, span)
    :in_year(year) if @source == :opening => {
      born = cohorts.on_new_year(year, @ages)
      if year == span.start {
        sure_role(:opening, born)
      } else if year == span.end {
        sure_role(:closing, born)
      } else {
        none
      }
    }
    :in_year(year) if span.has(year) => sure_role(@source, years_of_birth(@source, year, @ages))
    else => none
  }
}

spec fn weigh_keys(sums: [MapEntry<Key, Size>], span: Span, tally: Tally) -> Int {
  sums.sum(sum => weigh(sum.key.role(span), sum.value, tally))
}

// An area's counts with only the detail that the arithmetic needs.
pub type Flows { sums: Map<Key, Size>, period: Period, counts: ProofOnly<Counts> }
  claim every query: (Span, Tally) {
    weigh_keys(@sums.entry_list(), query.0, query.1)
      == weigh_cells(@counts.entries(), @period, query.0, query.1)
  }
  claim every cell, _ in @counts.cells {
    if cell is :population(year, ages) {
      @sums.has(Key { source: :opening, when: :in_year(year), ages })
    }
  }

pub spec fn Flows.books(self, span: Span, late: Late) -> Books {
  Books { counts: @counts, period: @period, span, late }
}

fn when(row: Registration, period: Period) -> When {
  claim result
    == if books.has_sure_year(row, period) {
      :in_year(row.occurred.year)
    } else {
      :in_doubt(books.latest_year(row, period))
    }

  is_registration_dated = period.dating(row.registered) is not :unknown
  if period.dating(row.occurred) is :unknown {
    return :in_doubt(if is_registration_dated { row.registered.year } else { period.last.year })
  }

  // The years are compared too, since a placeholder for a month hides any other fault.
  year = row.occurred.year
  is_impossible = dates.fault(row, period) is some(:occurred_in_future | :registered_too_early)
    or year > period.last.year
    or (is_registration_dated and year > row.registered.year)
  if is_impossible { :in_doubt(year) } else { :in_year(year) }
}

fn key_of(cell: Cell, period: Period) -> Key? {
  claim every span: Span {
    books.role(cell, period, span) == if result is some(key) { key.role(span) } else { none }
  }

  match cell {
    // A birth's ages are the mother's, which play no part here.
    :registration(row) if row.event == :birth => Key {
      source: :births,
      when: when(row, period),
      ages: unstated,
    }
    :registration(row) => Key { source: :deaths, when: when(row, period), ages: row.ages }
    :population(year, ages) => Key { source: :opening, when: :in_year(year), ages }
    :arrivals(year, ages) => Key { source: :arrivals, when: :in_year(year), ages }
    :departures(year, ages) => Key { source: :departures, when: :in_year(year), ages }
    :stated_total(..) => none
  }
}

pub fn Flows.of(counts: Counts, period: Period) -> Flows {
  var sums = Map<Key, Size>()
  for cell, count in counts.cells {
    invariant every query: (Span, Tally) {
      weigh_keys(sums.entry_list(), query.0, query.1)
          + weigh_cells(_rest.entry_list(), period, query.0, query.1)
        == weigh_cells(counts.entries(), period, query.0, query.1)
    }

    key = key_of(cell, period) else continue
    sums.get_or_insert(key, 0) += count
  }

  Flows { sums, period, counts: proof_only(counts) }
}

pub fn Flows.has_population(self) -> Bool { @sums.any((key, _) => key.source == :opening) }

// An entry, and the cell that it's reported as.
pub data Line { source: Source, entry: Entry, figure: Figure } where entry.side == source.side

pub spec fn Line.is_closing_group(self) -> Bool {
  @source == :closing and @entry.is_certain and @figure.ages != unstated
}

// A population cell from either end of the span has its own line.
spec fn has_line(lines: [Line], span: Span, year: Year, ages: Ages) -> Bool {
  (year != span.start or any line in lines { line.source == :opening })
    and (year != span.end or ages == unstated or any line in lines {
      line.is_closing_group() and line.entry.born == cohorts.on_new_year(year, ages)
    })
}

pub spec fn weigh_lines(lines: [Line], tally: Tally) -> Int {
  lines.sum(
    line => weigh(
      Role { source: line.source, born: line.entry.born, is_certain: line.entry.is_certain },
      line.entry.count,
      tally,
    )
  )
}

fn years_of_birth(source: Source, year: Year, ages: Ages) -> Cohorts {
  match source {
    :opening | :closing => cohorts.on_new_year(year, ages)
    :births => Cohorts { first: year, last: year }
    :deaths | :arrivals | :departures => cohorts.during(year, ages)
  }
}

fn dated_line(source: Source, year: Year, ages: Ages, count: Size) -> Line {
  Line {
    source,
    entry: Entry { side: source.side, born: years_of_birth(source, year, ages), count },
    figure: Figure {
      what: source.what,
      ages: if source == :births { none } else { ages },
      occurred: "{year}",
      count,
    },
  }
}

// Up to `count` people, who may have been born in any year that suits the source.
fn doubtful_line(source: Source, span: Span, count: Size, why: Str) -> Line {
  born = if source == :births {
    Cohorts { first: span.start, last: span.end - 1 }
  } else {
    span.everybody()
  }

  Line {
    source,
    entry: Entry { side: source.side, born, count, is_certain: false },
    figure: Figure { what: "{source.what} {why}", count },
  }
}

spec fn weigh_doubtful(counts: [MapEntry<Source, Size>], span: Span, tally: Tally) -> Int {
  counts.sum(count => weigh(doubtful_role(count.key, span), count.value, tally))
}

fn Flows.recorded_lines(self, span: Span) -> List<Line> {
  claim every tally: Tally {
    weigh_lines(result, tally) == weigh_keys(@sums.entry_list(), span, tally)
  }

  claim every key, _ in @sums {
    if key.source == :opening and key.when is :in_year(year) {
      has_line(result, span, year, key.ages)
    }
  }

  var lines = List<Line>(), doubtful = Map<Source, Size>()
  for key, count in @sums {
    invariant every tally: Tally {
      weigh_lines(lines, tally)
          + weigh_doubtful(doubtful.entry_list(), span, tally)
          + weigh_keys(_rest.entry_list(), span, tally)
        == weigh_keys(@sums.entry_list(), span, tally)
    }

    match key.when {
      :in_doubt(latest) => if latest >= span.start {
        doubtful.get_or_insert(key.source, 0) += count
      }
      :in_year(year) if key.source == :opening => {
        if year == span.start { lines.push(dated_line(:opening, year, key.ages, count)) }
        if year == span.end { lines.push(dated_line(:closing, year, key.ages, count)) }
      }
      :in_year(year) => if span.start <= year < span.end {
        lines.push(dated_line(key.source, year, key.ages, count))
      }
    }
  }

  for source, count in doubtful {
    invariant every tally: Tally {
      weigh_lines(lines, tally) + weigh_doubtful(_rest.entry_list(), span, tally)
        == weigh_keys(@sums.entry_list(), span, tally)
    }

    lines.push(doubtful_line(source, span, count, "whose year is in doubt"))
  }

  lines
}

pub fn Flows.lines(self, span: Span, late: Late) -> List<Line> {
  // Every cell that bears on the span is in its lines, once and on the right side.
  claim every tally: Tally {
    weigh_lines(result, tally) == @books(span, late).total(tally)
  }

  claim every cell, _ in @counts.cells {
    if cell is :population(year, ages) { has_line(result, span, year, ages) }
  }

  var lines = @recorded_lines(span)
  lines.sort_by(
    line => (Int(line.source), line.figure.occurred else "", line.figure.ages else unstated)
  )

  why = "that may not be registered yet"
  if late.births > 0 { lines.push(doubtful_line(:births, span, late.births, why)) }
  if late.deaths > 0 { lines.push(doubtful_line(:deaths, span, late.deaths, why)) }
  lines
}
