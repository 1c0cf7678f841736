import ./fixtures { events, only_district, period, summaries }
import ./tables

fn check_totals(rows: Str, edit skipped: Skipped) -> List<Text> {
  var registry = events([
    "birth,A,30,2021-12,2022-02,4",
    "birth,A,31,2021-00,2021-05,1",
    "birth,A,31,2022-01,2022-01,9",
    "death,A,31,2021-03,2021-03,2",
  ])

  tables.read_population(edit registry, "district,year,age,count\nA,2021,0-49,60\nA,2021,50+,40")
  tables.read_totals(edit registry, "district,year,measure,total\n{rows}")
  counts = only_district(registry)
  summaries(check(counts, Sums.of(counts), period("2021-01", "2022-03"), [2021], edit skipped))
}

test "a total counts late registrations and unknown months in their year of occurrence" {
  var skipped = Skipped()
  rows = "A,2021,birth,5\nA,2022,birth,9\nA,2021,death,2\nA,2022,death,0\nA,2021,population,100"
  expect check_totals(rows, edit skipped).is_empty()
  expect skipped.is_empty()
}

test "a total that's off by one is found, however small" {
  var skipped = Skipped()
  expect check_totals("A,2022,death,1\nA,2021,population,99\nA,2021,birth,0", edit skipped) == [
    "stated_total: births in 2021: 0 not 5..5",
    "stated_total: population in 2021: 99 not 100..100",
    "stated_total: deaths in 2022: 1 not 0..0",
  ]
}

test "a total for a year that the tables don't cover is counted as unchecked" {
  var skipped = Skipped()
  rows = "A,2020,birth,5\nA,2023,birth,5\nA,2022,population,5"
  expect check_totals(rows, edit skipped).is_empty()
  expect skipped[:uncovered_total] == 3
}
