// Short ways to write a test's tables, and to read its findings.
import time { YearMonth }
import ./calendar { Period }
import ./counts { Counts, Registry }
import ./delay { Delay }
import ./findings { Finding }
import ./series { Series }
import ./tables
import ./triangle { Triangle }

pub fn month(text: Str) -> YearMonth { YearMonth.parse(text) else panic("that's a month") }

pub fn period(first: Str, last: Str) -> Period { Period { first: month(first), last: month(last) } }

pub table TableKind | header: Str {
  events            | "event,district,age,occurred,registered,count"
  boundaries        | "month,from,to"
  population        | "district,year,age,count"
  migration         | "district,year,age,arrivals,departures"
  totals            | "district,year,measure,total"
}

pub fn TableKind.csv(self, rows: Str) -> Text { "{@header}\n{rows}" }

pub fn TableKind.read(self, edit registry: Registry, text: Str) {
  match self {
    :events => tables.read_events(edit registry, text)
    :boundaries => tables.read_boundaries(edit registry, text)
    :population => tables.read_population(edit registry, text)
    :migration => tables.read_migration(edit registry, text)
    :totals => tables.read_totals(edit registry, text)
  }
}

// The rows of each table, one to a line and without the header.
pub data Tables {
  events: Text = "",
  boundaries: Text = "",
  population: Text = "",
  migration: Text = "",
  totals: Text = "",
}

pub fn Tables.rows(self, kind: TableKind) -> Str {
  match kind {
    :events => @events
    :boundaries => @boundaries
    :population => @population
    :migration => @migration
    :totals => @totals
  }
}

pub fn Tables.registry(self) -> Registry {
  var registry = Registry {}
  for kind in TableKind.all { kind.read(edit registry, kind.csv(@rows(kind))) }
  registry
}

// A registry that has only an events table.
pub fn events(rows: [Str]) -> Registry { Tables { events: rows.join("\n") }.registry() }

pub fn only_district(registry: Registry) -> Counts {
  [counts] = registry.districts.values() else panic("there's one district")
  counts
}

// How exactly a table gives an age.
pub type Detail = single | band | open | unknown

pub fn age_text(age: Int, detail: Detail) -> Text {
  match detail {
    :single => "{age}"
    :band => "{age - age % 3}-{age - age % 3 + 2}"
    :open => "{min(age, 5)}+"
    :unknown => "unknown"
  }
}

// The months are counted from January 2018.
fn death_row(district: Str, occurred: Int, registered: Int, count: Int) -> Text {
  start = first_months(1)
  "death,{district},,{start.month(occurred)},{start.month(registered)},{count}"
}

// Rows for a district's deaths from January 2018, up to a cut-off after this many months. `by_lag`
// says how many of a month's deaths are registered in that month, in the next and so on. Each of
// those counts gets a row, even if it's zero.
pub fn monthly_rows(district: Str, months: Int, by_lag: fn(Int) -> List<Int>) -> Text {
  var rows = List<Text>()
  for at in 0..months {
    for lag, count in by_lag(at).first_items(months - at) {
      rows.push(death_row(district, at, at + lag, count))
    }
  }

  rows.join("\n")
}

// Likewise for an office that sends a return every few months. `by_wait` says how many of a month's
// deaths are ready after each wait, and `moved` when a return's really arrive, if they do. A count
// of zero gets no row.
pub fn office_rows(
  district: Str,
  months: Int,
  every: Int,
  by_wait: fn(Int) -> List<Int>,
  moved: fn(Int) -> Int?,
) -> Text {
  var rows = List<Text>()
  for at in 0..months {
    for wait, count in by_wait(at) {
      arrives = moved((at + wait + 1).round_up(every) - 1) else continue
      if count > 0 and arrives < months { rows.push(death_row(district, at, arrives, count)) }
    }
  }

  rows.join("\n")
}

// A row for each month from `first` to `last`. They're registered `lag` months later, or all in
// the month `sent`.
pub fn steady(
  event_and_district: Str,
  first: Str,
  last: Str,
  count: Int,
  lag: Int = 0,
  sent: Str? = none,
) -> Text {
  months = period(first, last)
  rows = List.filled_by(months.size(), at => {
    registered = sent else "{months.month(at + lag)}"
    "{event_and_district},unknown,{months.month(at)},{registered},{count}"
  })

  rows.join("\n")
}

// Rows for this many deaths a day in 2021 and 2022, all registered at once. The months in `others`
// have the counts that are given there.
pub fn daily_deaths(district: Str, a_day: Int, others: [(Str, Int)]) -> Text {
  rows = List.filled_by(24, at => {
    when = period("2021-01", "2022-12").month(at)
    count =
      others.first_where(other => month(other.0) == when)?.1 else (a_day * when.last_day().day)
    "death,{district},unknown,{when},{when},{count}"
  })

  rows.join("\n")
}

pub fn first_months(count: Int) -> Period {
  first = month("2018-01")
  Period { first, last: first.plus_months(count - 1) else panic("that's a month") }
}

// The days in the month that's this long after January 2018.
pub fn days(at: Int) -> Int { first_months(1).month(at).last_day().day }

pub fn monthly(months: Int, by_lag: fn(Int) -> List<Int>) -> (Counts, Period) {
  registry = events([monthly_rows("A", months, by_lag)])

  // If `by_lag` gives no counts, the district has no rows, and isn't in the registry.
  (registry.districts.get("A") else Counts.new(), first_months(months))
}

pub fn deaths_series(counts: Counts, covered: Period) -> Series {
  triangle = Triangle.of(counts, :death, covered)
  Series(counts, :death, covered, triangle, Delay.learn(triangle))
}

pub fn monthly_series(months: Int, by_lag: fn(Int) -> List<Int>) -> Series {
  (counts, covered) = monthly(months, by_lag)
  deaths_series(counts, covered)
}

pub fn titles(findings: [Finding]) -> List<Text> {
  findings.map(finding => "{finding.comparison.check.name}: {finding.comparison.subject}")
}

pub fn summaries(findings: [Finding]) -> List<Text> {
  findings.map(finding => {
    found = finding.comparison
    "{found.check.name}: {found.subject}: {found.observed} not {found.expected.low}..{found.expected.high}"
  })
}
