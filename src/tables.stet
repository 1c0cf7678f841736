// Reads the CSV tables. Columns are found by name, and any others are ignored. Rows for the same
// cell are added up, so a table may be broken down further, as by sex.
import csv
import time { Year, YearMonth }
import ./ages { Ages }
import ./calendar { WrittenMonth, parse_year }
import ./counts { BoundaryChange, Cell, Count, Event, Measure, Registration, Registry }

pub data BadTable { line: Int, problem: Text }

type Table { reader: csv.Reader, total: Count = 0 }

fn malformed(e: csv.ParseError) -> BadTable {
  BadTable { line: e.line, problem: "{e.kind.message()}" }
}

fn Table.open(text: Str, columns: [Str]) -> Table {
  var reader = csv.named_reader(text, ',') catch e { fail malformed(e) }
  reader.rename_columns(name => name.trim().lower_ascii()) catch e { fail malformed(e) }
  for column in columns {
    if not reader.names.any(name => name == column) {
      fail BadTable { line: 1, problem: "there's no column named {column}" }
    }
  }

  Table { reader }
}

fn Table.next(edit self) -> Bool {
  @reader.next() catch e { fail malformed(e) }
}

// Reads one field of the current row. `wanted` says what `parse` accepts.
fn Table.field<T: Owned>(self, column: Str, wanted: Str, parse: fn(Str) -> T?) -> T {
  text = (@reader.get(column) else panic("the columns were checked on opening")).trim()
  parse(text) else fail BadTable {
    line: @reader.line,
    problem: "{column} is \"{text}\", but must be {wanted}",
  }
}

fn Table.district(self, column: Str) -> Text {
  @field<Text>(column, "a name or a code", text => if text.is_empty() { none } else { text })
}

fn Table.ages(self) -> Ages {
  @field("age", "like 42, 40-44, 85+ or unknown", text => Ages.parse(text))
}

fn Table.written_month(self, column: Str) -> WrittenMonth {
  @field(column, "like 2021-03", text => WrittenMonth.parse(text))
}

fn Table.year(self) -> Year { @field("year", "like 2021", text => parse_year(text)) }

fn Table.count(edit self, column: Str) -> Count {
  count = @field(
    column,
    "a whole number from 0 to a trillion",
    text => Count.of(try text.parse_digits(10)),
  )
  @total = Count.of(@total + count)
    else fail BadTable { line: @reader.line, problem: "the counts add up to more than a trillion" }
  count
}

pub fn read_events(edit registry: Registry, text: Str) {
  var rows = Table.open(text, ["event", "district", "age", "occurred", "registered", "count"])
  while rows.next() {
    registration = Registration {
      event: rows.field("event", "birth or death", name => Event.from_name(name)),
      ages: rows.ages(),
      occurred: rows.written_month("occurred"),
      registered: rows.written_month("registered"),
    }

    registry.add(rows.district("district"), :registration(registration), rows.count("count"))
  }
}

pub fn read_boundaries(edit registry: Registry, text: Str) {
  var rows = Table.open(text, ["month", "from", "to"])
  while rows.next() {
    registry.changes.push(BoundaryChange {
      month: rows.field("month", "like 2021-03", month => YearMonth.parse(month)),
      from: rows.district("from"),
      to: rows.district("to"),
    })
  }
}

pub fn read_population(edit registry: Registry, text: Str) {
  var rows = Table.open(text, ["district", "year", "age", "count"])
  while rows.next() {
    registry.add(
      rows.district("district"),
      :population(rows.year(), rows.ages()),
      rows.count("count"),
    )
  }
}

pub fn read_migration(edit registry: Registry, text: Str) {
  var rows = Table.open(text, ["district", "year", "age", "arrivals", "departures"])
  while rows.next() {
    (district, year, ages) = (rows.district("district"), rows.year(), rows.ages())
    registry.add(district, :arrivals(year, ages), rows.count("arrivals"))
    registry.add(district, :departures(year, ages), rows.count("departures"))
  }
}

// The district * stands for the whole country.
pub fn read_totals(edit registry: Registry, text: Str) {
  var rows = Table.open(text, ["district", "year", "measure", "total"])
  while rows.next() {
    measure = rows.field("measure", "birth, death or population", name => Measure.from_name(name))
    cell = Cell.stated_total(measure, rows.year())
    district = rows.district("district")
    if district == "*" {
      registry.national_totals.add(cell, rows.count("total"))
    } else {
      registry.add(district, cell, rows.count("total"))
    }
  }
}
