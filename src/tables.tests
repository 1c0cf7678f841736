const events_header = "event,district,age,occurred,registered,count\n"

fn events(text: Str) -> Registry {
  var registry = Registry {}
  read_events(edit registry, text)
  registry
}

test "columns are found by name, and rows for the same cell are added up" {
  registry = events(
    "\u{feff}Count,sex,District,event,age,occurred,registered\r\n"
      + "2,f,\"Ash, Upper\",death,80,2021-01,2021-02\r\n"
      + " 3 ,m,\"Ash, Upper\",death,80,2021-01,2021-02\r\n"
  )

  expect registry.districts.keys() == ["Ash, Upper"]
  expect registry.districts["Ash, Upper"].cells.values() == [5]
}

table BadRow | row: Str                                  | problem: Str {
  event      | "wedding,A,1,2021-01,2021-01,1"           | "event is \"wedding\""
  district   | "birth,,1,2021-01,2021-01,1"              | "district is \"\""
  age        | "birth,A,old,2021-01,2021-01,1"           | "age is \"old\""
  month      | "birth,A,1,Jan 21,2021-01,1"              | "occurred is \"Jan 21\""
  negative   | "birth,A,1,2021-01,2021-01,-1"            | "count is \"-1\""
  blank      | "birth,A,1,2021-01,2021-01,"              | "count is \"\""
  too_large  | "birth,A,1,2021-01,2021-01,1000000000001" | "count is \"1000000000001\""
  sum        | "birth,A,1,2021-01,2021-01,1000000000000" | "more than a trillion"
  short      | "birth,A,1"                               | "cells"
}

test "a row that can't be read fails, with its line" {
  bad = each(BadRow.all)
  _ = events("{events_header}birth,A,1,2021-01,2021-01,1\n{bad.row}\n") catch e {
    expect e.line == 3
    expect e.problem.contains(bad.problem)
    return
  }

  expect false
}

// Each table has one sound row, whose fields are spoiled in turn.
table Sample | header: Str                                    | row: Str {
  events     | "event,district,age,occurred,registered,count" | "birth,A,1,2021-01,2021-01,1"
  boundaries | "month,from,to"                                | "2021-01,A,B"
  population | "district,year,age,count"                      | "A,2021,1,1"
  migration  | "district,year,age,arrivals,departures"        | "A,2021,1,1,1"
  totals     | "district,year,measure,total"                  | "A,2021,birth,1"
  national   | "district,year,measure,total"                  | "*,2021,birth,1"
}

fn Sample.read(self, text: Str) -> Registry {
  var registry = Registry {}
  match self {
    :events => read_events(edit registry, text)
    :boundaries => read_boundaries(edit registry, text)
    :population => read_population(edit registry, text)
    :migration => read_migration(edit registry, text)
    :totals | :national => read_totals(edit registry, text)
  }

  registry
}

test "no field of any table is guessed at" {
  sample = each(Sample.all)
  columns = sample.header.split(',').list()
  at = each(0..columns.size)
  var fields = sample.row.split(',').list()
  fields[at] = if columns[at] is "district" | "from" | "to" { " " } else { each("x", "-1", "1.5") }
  expect sample.read("{sample.header}\n{sample.row}\n{sample.row}") succeeds
  expect sample.read(
    "{sample.header}\n{sample.row}\n{fields.join(",")}\n{sample.row}"
  ) fails BadTable { line: 3, .. }
}

test "no row of the wrong shape is skipped, even the last" {
  sample = each(Sample.all)
  bad = each("{sample.row},000", "{sample.row.cut_last(',').0}", "\"{sample.row}")
  expect sample.read("{sample.header}\n{sample.row}\n{bad}") fails BadTable { line: 3, .. }
}

test "each column is needed, and only once" {
  sample = each(Sample.all)
  column = each(sample.header.split(',').list())
  others = sample.header.split(',').filter(name => name != column).join(",")
  header = each(others, "{sample.header},{column}", "{sample.header},{column.upper_ascii()}")
  expect sample.read("{header}\n") fails BadTable { line: 1, .. }
}

test "a missing column fails, even if there are no rows" {
  expect events(each("", "district,age\n")) fails BadTable {
    line: 1,
    problem: "there's no column named event",
  }
}
