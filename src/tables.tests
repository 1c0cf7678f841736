const events_header = "event,district,age,occurred,registered,count\n"

fn events(text: Str) -> Registry {
  var registry = Registry {}
  read_events(edit registry, text)
  registry
}

test "columns are found by name, and rows for the same cell are added up" {
  registry = events(
    "\u{feff}Count,sex,District,event,age,occurred,registered\r\n"
      + "2,f,\"Ash, Upper\",death,80,2021-01,2021-02\r\n"
      + " 3 ,m,\"Ash, Upper\",death,80,2021-01,2021-02\r\n"
  )

  expect registry.districts.keys() == ["Ash, Upper"]
  expect registry.districts["Ash, Upper"].cells.values() == [5]
}

table BadRow | row: Str                                  | problem: Str {
  event      | "wedding,A,1,2021-01,2021-01,1"           | "event is \"wedding\""
  district   | "birth,,1,2021-01,2021-01,1"              | "district is \"\""
  age        | "birth,A,old,2021-01,2021-01,1"           | "age is \"old\""
  month      | "birth,A,1,Jan 21,2021-01,1"              | "occurred is \"Jan 21\""
  negative   | "birth,A,1,2021-01,2021-01,-1"            | "count is \"-1\""
  blank      | "birth,A,1,2021-01,2021-01,"              | "count is \"\""
  too_large  | "birth,A,1,2021-01,2021-01,1000000000001" | "count is \"1000000000001\""
  sum        | "birth,A,1,2021-01,2021-01,1000000000000" | "more than a trillion"
  short      | "birth,A,1"                               | "cells"
}

test "a row that can't be read fails, with its line" {
  bad = each(BadRow.all)
  _ = events("{events_header}birth,A,1,2021-01,2021-01,1\n{bad.row}\n") catch e {
    expect e.line == 3
    expect e.problem.contains(bad.problem)
    return
  }

  expect false
}

test "a missing column fails, even if there are no rows" {
  expect events(each("", "district,age\n")) fails BadTable {
    line: 1,
    problem: "there's no column named event",
  }
}
