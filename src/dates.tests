import ./fixtures { events, only_district, period, summaries }

table Case      | dates: Str        | fault: Fault? {
  same_month    | "2021-12,2021-12" | none
  decades_late  | "1964-07,2021-03" | none
  no_month      | "2021-00,2021-03" | :occurrence_placeholder
  month_13      | "2021-13,2021-03" | :occurrence_placeholder
  nines         | "9999-12,2021-03" | :occurrence_placeholder
  blank         | ",2021-03"        | :occurrence_placeholder
  spreadsheet   | "1900-01,2021-03" | :occurrence_placeholder
  epoch         | "2021-03,1970-01" | :registered_placeholder
  not_yet       | "2022-01,2021-03" | :occurred_in_future
  after_cut_off | "2021-03,2022-01" | :registered_in_future
  backward      | "2021-03,2021-02" | :registered_too_early
}

test "a single event is judged by its dates" {
  case = each(Case.all)
  counts = only_district(events(["birth,A,30,{case.dates},1"]))
  [:registration(row)] = counts.cells.keys() else panic("there's one row")
  expect fault(row, period("2021-01", "2021-12")) == case.fault
}

test "a database's earliest date is a placeholder, and a birth registered in old age isn't" {
  ancient = each("0001-01", "0021-03", "1111-11", "1753-01", "1900-12")
  counts = only_district(events(["birth,A,30,{ancient},2021-03,5", "birth,A,30,1901-01,2021-03,1"]))

  expect summaries(check(counts, :birth, period("2021-01", "2021-12")))
    == ["placeholder_date: births dated {ancient}: 5 not 0..0"]
}

test "January 1970 is a real month in a review of 1970" {
  counts = only_district(events(["birth,A,30,1970-01,1970-01,1"]))
  expect check(counts, :birth, period("1970-01", "1970-12")).is_empty()
}

test "ages are added up, and a cell of nobody is no fault" {
  counts = only_district(events([
    "death,A,80,2021-99,2021-05,2",
    "death,A,81,2021-99,2021-05,1",
    "death,A,81,2021-99,2021-04,4",
    "death,A,81,2021-06,2021-04,0",
    "death,A,81,2021-05,2021-04,1",
  ]))

  found = check(counts, :death, period("2021-01", "2021-12"))
  expect summaries(found) == [
    "impossible_date: deaths dated 2021-05: 1 not 0..0",
    "placeholder_date: deaths dated 2021-99: 7 not 0..0",
  ]
  expect found[1].comparison.cells.map(cell => cell.count) == [4, 3]
}
