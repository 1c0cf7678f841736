import ./fixtures { TableKind }

fn TableKind.registry(self, text: Str) -> Registry {
  var registry = Registry {}
  @read(edit registry, text)
  registry
}

fn events(text: Str) -> Registry { TableKind.events.registry(text) }

test "columns are found by name, and rows for the same cell are added up" {
  registry = events(
    "\u{feff}Count,sex,District,event,age,occurred,registered\r\n"
      + "2,f,\"Ash, Upper\",death,80,2021-01,2021-02\r\n"
      + " 3 ,m,\"Ash, Upper\",death,80,2021-01,2021-02\r\n"
  )

  expect registry.districts.keys() == ["Ash, Upper"]
  expect registry.districts["Ash, Upper"].cells.values() == [5]
}

table BadRow | row: Str                                  | problem: Str {
  event      | "wedding,A,1,2021-01,2021-01,1"           | "event is \"wedding\""
  district   | "birth,,1,2021-01,2021-01,1"              | "district is \"\""
  age        | "birth,A,old,2021-01,2021-01,1"           | "age is \"old\""
  month      | "birth,A,1,Jan 21,2021-01,1"              | "occurred is \"Jan 21\""
  negative   | "birth,A,1,2021-01,2021-01,-1"            | "count is \"-1\""
  blank      | "birth,A,1,2021-01,2021-01,"              | "count is \"\""
  too_large  | "birth,A,1,2021-01,2021-01,1000000000001" | "count is \"1000000000001\""
  sum        | "birth,A,1,2021-01,2021-01,1000000000000" | "more than a trillion"
  short      | "birth,A,1"                               | "cells"
}

test "a row that can't be read fails, with its line" {
  bad = each(BadRow.all)
  _ = events(TableKind.events.csv("birth,A,1,2021-01,2021-01,1\n{bad.row}\n")) catch e {
    expect e.line == 3
    expect e.problem.contains(bad.problem)
    return
  }

  expect false
}

// Each table has one sound row, whose fields are spoiled in turn.
table Sample | kind: TableKind | row: Str {
  events     | :events         | "birth,A,1,2021-01,2021-01,1"
  boundaries | :boundaries     | "2021-01,A,B"
  population | :population     | "A,2021,1,1"
  migration  | :migration      | "A,2021,1,1,1"
  totals     | :totals         | "A,2021,birth,1"
  national   | :totals         | "*,2021,birth,1"
}

fn Sample.read(self, text: Str) -> Registry { @kind.registry(text) }

test "no field of any table is guessed at" {
  sample = each(Sample.all)
  columns = sample.kind.header.split(',').list()
  at = each(0..columns.size)
  var fields = sample.row.split(',').list()
  fields[at] = if columns[at] is "district" | "from" | "to" { " " } else { each("x", "-1", "1.5") }
  expect sample.read("{sample.kind.header}\n{sample.row}\n{sample.row}") succeeds
  expect sample.read(
    "{sample.kind.header}\n{sample.row}\n{fields.join(",")}\n{sample.row}"
  ) fails BadTable { line: 3, .. }
}

test "no row of the wrong shape is skipped, even the last" {
  sample = each(Sample.all)
  bad = each("{sample.row},000", "{sample.row.cut_last(',').0}", "\"{sample.row}")
  expect sample.read("{sample.kind.header}\n{sample.row}\n{bad}") fails BadTable { line: 3, .. }
}

test "each column is needed, and only once" {
  sample = each(Sample.all)
  column = each(sample.kind.header.split(',').list())
  others = sample.kind.header.split(',').filter(name => name != column).join(",")
  header =
    each(others, "{sample.kind.header},{column}", "{sample.kind.header},{column.upper_ascii()}")
  expect sample.read("{header}\n") fails BadTable { line: 1, .. }
}

test "a missing column fails, even if there are no rows" {
  expect events(each("", "district,age\n")) fails BadTable {
    line: 1,
    problem: "there's no column named event",
  }
}
