// Gathers what adds to an area's population and takes from it, between two counts of it.
import time { Year }
import ./ages { Ages, unstated }
import ./calendar { Period }
import ./cohorts { Cohorts, Entry, Side, long_ago }
import ./counts { Counts, Event, Registration }
import ./dates
import ./findings { Figure }

pub table Source | side: Side | what: Str {
  opening        | :gain      | "population"
  births         | :gain      | "births"
  arrivals       | :gain      | "arrivals"
  deaths         | :loss      | "deaths"
  departures     | :loss      | "departures"
  closing        | :loss      | "population"
}

// From 1 January of one year to 1 January of a later one.
pub data Span { start: Year, end: Year } where start < end

pub fn Span.everybody(self) -> Cohorts { Cohorts { first: long_ago, last: @end - 1 } }

// An event whose year is in doubt may belong to any span that starts by `latest`.
type When = in_year(Year) | in_doubt(latest: Int)

type Key { source: Source, when: When, ages: Ages }

// An area's counts with only the detail that the arithmetic needs.
pub type Flows { sums: Map<Key, Size> }

fn when(row: Registration, period: Period) -> When {
  is_registration_dated = period.dating(row.registered) is not :unknown
  if period.dating(row.occurred) is :unknown {
    return :in_doubt(if is_registration_dated { row.registered.year } else { period.last.year })
  }

  // The years are compared too, since a placeholder for a month hides any other fault.
  year = row.occurred.year
  is_impossible = dates.fault(row, period) is some(:occurred_in_future | :registered_too_early)
    or year > period.last.year
    or (is_registration_dated and year > row.registered.year)
  if is_impossible { :in_doubt(year) } else { :in_year(year) }
}

pub fn Flows.of(counts: Counts, period: Period) -> Flows {
  var sums = Map<Key, Size>()
  for cell, count in counts.cells {
    key = match cell {
      // A birth's ages are the mother's, which play no part here.
      :registration(row) if row.event == :birth => Key {
        source: :births,
        when: when(row, period),
        ages: unstated,
      }
      :registration(row) => Key { source: :deaths, when: when(row, period), ages: row.ages }
      :population(year, ages) => Key { source: :opening, when: :in_year(year), ages }
      :arrivals(year, ages) => Key { source: :arrivals, when: :in_year(year), ages }
      :departures(year, ages) => Key { source: :departures, when: :in_year(year), ages }
      :stated_total(..) => continue
    }

    sums.get_or_insert(key, 0) += count
  }

  Flows { sums }
}

pub fn Flows.has_population(self) -> Bool { @sums.any((key, _) => key.source == :opening) }

// An entry, and the cell that it's reported as.
pub data Line { source: Source, entry: Entry, figure: Figure }

fn dated_line(source: Source, year: Year, ages: Ages, count: Size) -> Line {
  born = match source {
    :opening | :closing => cohorts.on_new_year(year, ages)
    :births => Cohorts { first: year, last: year }
    :deaths | :arrivals | :departures => cohorts.during(year, ages)
  }

  Line {
    source,
    entry: Entry { side: source.side, born, count },
    figure: Figure {
      what: source.what,
      ages: if source == :births { none } else { ages },
      occurred: "{year}",
      count,
    },
  }
}

// Up to `count` people, who may have been born in any year that suits the source.
fn doubtful_line(source: Source, span: Span, count: Size, why: Str) -> Line {
  born = if source == :births {
    Cohorts { first: span.start, last: span.end - 1 }
  } else {
    span.everybody()
  }

  Line {
    source,
    entry: Entry { side: source.side, born, count, is_certain: false },
    figure: Figure { what: "{source.what} {why}", count },
  }
}

pub fn unregistered_line(event: Event, span: Span, count: Size) -> Line {
  source: Source = match event {
    :birth => :births
    :death => :deaths
  }

  doubtful_line(source, span, count, "that may not be registered yet")
}

pub fn Flows.lines(self, span: Span) -> List<Line> {
  var lines = List<Line>(), doubtful = Map<Source, Size>()
  for key, count in @sums {
    match key.when {
      :in_doubt(latest) => if latest >= span.start {
        doubtful.get_or_insert(key.source, 0) += count
      }
      :in_year(year) if key.source == :opening => {
        if year == span.start { lines.push(dated_line(:opening, year, key.ages, count)) }
        if year == span.end { lines.push(dated_line(:closing, year, key.ages, count)) }
      }
      :in_year(year) => if span.start <= year < span.end {
        lines.push(dated_line(key.source, year, key.ages, count))
      }
    }
  }

  for source, count in doubtful {
    lines.push(doubtful_line(source, span, count, "whose year is in doubt"))
  }

  lines.sort_by(
    line => (Int(line.source), line.figure.occurred else "", line.figure.ages else unstated)
  )
  lines
}
