import ./fixtures { days, monthly_series, summaries }

fn bunched(deaths_a_day: fn(Int) -> Int) -> List<Text> {
  series = monthly_series(36, month => [deaths_a_day(month) * days(month)])
  summaries(check(series, Criteria {}))
}

test "a January that swells every year is found every year" {
  expect bunched(month => if month % 12 == 0 { 20 } else { 10 }) == [
    "bunched_month: deaths in 2018-01: 620 not 172..469",
    "bunched_month: deaths in 2019-01: 620 not 172..469",
    "bunched_month: deaths in 2020-01: 620 not 172..469",
  ]
}

test "so is one that holds all of its year, with the range of a real month" {
  found = bunched(month => if month % 12 == 0 { 120 } else { 0 })
  expect found.size == 3 and found[2] == "bunched_month: deaths in 2020-01: 3720 not 175..476"
}

test "only the start, middle and end of a year are taken for placeholders" {
  swollen = each(0..12)
  found = bunched(month => if month == 12 + swollen { 30 } else { 10 })
  expect found.size == if swollen is 0 | 5 | 6 | 11 { 1 } else { 0 }
}

test "a hard winter isn't a placeholder" {
  winter = [(11, 13000), (12, 16000), (13, 12000)]
  expect bunched(month => winter.first_where(pair => pair.0 == month)?.1 else 10000).is_empty()
}

test "a small district is never accused, however large its January" {
  series = monthly_series(36, month => if month == 12 { [5000] } else { [28] })
  expect check(series, Criteria {}).is_empty()
}
