import ./fixtures {
  deaths_series, events, first_months, monthly_series, office_rows, only_district, period,
}
import ./ledger { Late }

const year_2019 = Span { start: 2019, end: 2020 }
const year_2020 = Span { start: 2020, end: 2021 }

test "only recent months leave room, and only as much as their delay needs" {
  series = monthly_series(36, _ => [80, 20])
  expect at_most(series, year_2019, series.delay, Criteria {}) == 0

  // About 20 of December's are still to come.
  expect 20 < at_most(series, year_2020, series.delay, Criteria {}) < 50
}

test "an area that's always prompt leaves none" {
  series = monthly_series(36, _ => [100])
  expect at_most(series, year_2020, series.delay, Criteria {}) == 0
}

test "a tiny area borrows the nation's delay" {
  national = monthly_series(36, _ => [50, 50]).delay
  series = monthly_series(36, month => if month == 3 { [each(0, 1)] } else { [] })
  expect at_most(series, year_2019, national, Criteria {}) == 0
  expect 1 <= at_most(series, year_2020, national, Criteria {}) <= 6
}

test "a few stragglers leave room for a few more, and not for some in every month" {
  series = monthly_series(72, month => if month % 10 == 0 {
    [980] + List.filled(35, 0) + [20]
  } else {
    [1000]
  })

  expect 24 < at_most(series, Span { start: 2021, end: 2022 }, series.delay, Criteria {}) < 70
}

test "every year of a longer span is given room" {
  series = monthly_series(36, _ => [80, 20])
  expect at_most(series, Span { start: 2018, end: 2021 }, series.delay, Criteria {}) > 20
}

test "a month that's usually slow gets room for that, though the typical one is prompt" {
  // Each September has 8% come half a year late, so 800 of the last one's are still out.
  series =
    monthly_series(36, month => if month % 12 == 8 { [9200, 0, 0, 0, 0, 0, 800] } else { [10000] })
  expect at_most(series, year_2020, series.delay, Criteria {}) > 3000
}

test "so does an old month, while the slowest usual one wouldn't be settled" {
  // Each December's return comes after 18 months, so all 1,000 of 2019's are still out.
  series =
    monthly_series(36, month => if month % 12 == 11 { List.filled(18, 0) + [1000] } else { [1000] })
  expect at_most(series, year_2019, series.delay, Criteria {}) >= 1000
}

test "an office that reports each year leaves none for a year that it has sent" {
  series = monthly_series(47, month => List.filled(11 - month % 12, 0) + [1000])
  expect at_most(series, year_2020, series.delay, Criteria {}) == 0
}

test "one prompt death leaves the room as it was, even if the next batch is overdue" {
  (every, overdue) = (each(3, 6, 12), each(-1, 0, 1))
  months = 48 + overdue
  rows = office_rows(
    "A",
    months,
    every,
    _ => [950] + List.filled(11, 0) + [50],
    at => if at < 47 { at } else { none },
  )
  covered = first_months(months)
  rooms = [0, 1].map(count => {
    counts = only_district(events([rows, "death,A,,{covered.last},{covered.last},{count}"]))
    series = deaths_series(counts, covered)
    at_most(series, year_2020, series.delay, Criteria {})
  })

  expect rooms[0] >= 50 * every and rooms[1] == rooms[0]
}

test "the room fits in a count, over the longest period and with the longest wait" {
  counts = only_district(events(["death,A,,0002-01,9998-12,{max_count}"]))
  series = deaths_series(counts, period("0002-01", "9998-12"))
  room = at_most(series, Span { start: 2, end: 9998 }, series.delay, Criteria {})
  expect Late { deaths: room }.deaths >= max_count
}

test "an area with no usual month goes by its busiest" {
  series = monthly_series(12, month => if month == 0 { [500, 500] } else { [] })
  expect at_most(series, Span { start: 2018, end: 2019 }, series.delay, Criteria {}) >= 500
}
