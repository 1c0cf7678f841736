import ./bunched_months
import ./criteria { Criteria }
import ./findings { Skipped }
import ./fixtures { deaths_series, events, first_months, monthly_rows, only_district }
import ./returns
import ./series { Series }
import ./short_months

// The period is this many months from January 2022, and the office has reported since 2018.
fn since_2022(months: Int, extra_rows: Str, by_lag: fn(Int) -> List<Int>) -> Series {
  rows = monthly_rows("A", 48 + months, at => by_lag(at - 48))
  covered = first_months(48 + months).part(48, 47 + months)
  deaths_series(only_district(events([rows, extra_rows])), covered)
}

fn deficient(series: Series) -> List<Text> {
  var skipped = Skipped()
  found = short_months.check(series, Criteria {}, edit skipped) + returns.check(series, Criteria {})
  found.map(finding => "{finding.comparison.subject}")
}

// Each of these waits some months, and then goes in the next December's batch.
fn yearly(month: Int, waits: [(Int, Int)]) -> List<Int> {
  var sent = List.filled(60, 0)
  for (wait, count) in waits { sent[wait + (11 - month - wait).floor_mod(12)] += count }
  sent
}

const half_late = [(0, 1000), (16, 1000)]

test "a month is given as long as older ones took, and no longer" {
  series = since_2022(35, "", month => yearly(month, half_late))
  expect deficient(series).is_empty()
  expect series.delay.slowest_share(26) == 5_000 and series.delay.slowest_share(27) == 10_000
}

test "that doesn't excuse a month that lacks more, or that has had its time" {
  (month, waits, name) = each((9, [(0, 500)], "2022-10"), (3, [(0, 1000)], "2022-04"))
  series = since_2022(35, "", at => yearly(at, if at == month { waits } else { half_late }))
  expect deficient(series) == ["deaths in {name}"]
}

test "a January may be as far ahead of February as late events explain, and no further" {
  // Only January's late events were in time for the second batch.
  prompt = each(1000, 3000)
  series =
    since_2022(35, "", at => yearly(at, [(0, if at == 0 { prompt } else { 1000 }), (23, 1000)]))
  expect bunched_months.check(series, Criteria {}).size == if prompt == 1000 { 0 } else { 1 }
}

test "a December is waited for if the old ones were as late, even beyond the period's length" {
  wait = each(18, 30)
  series = since_2022(each(24..=30), "", month => {
    List.filled(if month.floor_mod(12) == 11 { wait } else { 0 }, 0) + [1000]
  })

  expect deficient(series).is_empty()
}

test "events that every month still lacks excuse nothing" {
  series = since_2022(24, "", month => {
    [if month == 14 { 300 } else { 1000 }] + List.filled(39, 0) + [3000]
  })

  expect series.delay.slowest_share(0) == 10_000
  expect deficient(series) == ["deaths in 2023-03", "deaths registered in 2023-03"]
}

test "old events that waited no longer than the period's own change nothing" {
  series = since_2022(36, "", month => [if month == 5 { 0 } else { 500 }, 300, 0, 0, 200])
  own = since_2022(36, "", month => {
    if month < 0 {
      []
    } else {
      [if month == 5 { 0 } else { 500 }, 300, 0, 0, 200]
    }
  })

  for lag in 0..6 {
    expect series.delay.slowest_share(lag) == own.delay.slowest_share(lag)
  }
}

test "two old months show a wait, unless they have too few events" {
  count = each(19, 20)
  rows = "death,A,,2020-01,2022-06,{count}\ndeath,A,,2020-02,2022-07,{count}"
  share = since_2022(36, rows, _ => [1000]).delay.slowest_share(28)
  expect share == if count == 19 { 10_000 } else { 9_800 }
}

test "in a long period, it takes more than 3% of the months" {
  rows = "death,A,,2020-01,2022-06,1000\ndeath,A,,2020-02,2022-07,1000"
  months = each(66, 67)
  expect since_2022(months, rows, _ => [1000]).delay.slowest_share(28)
    == if months == 66 { 0 } else { 10_000 }
}

type Position = Int where 0 <= it <= 35
type MonthsBefore = Int where 1 <= it <= 1440
type Amount = Int where 1 <= it <= 100_000
type Lags = Int where 1 <= it <= 3

test "one stray old date doesn't excuse a lost month, however many events have it" (
  before: MonthsBefore,
  strays: List<(Position, Amount)>,
  lost: Position,
  lags: Lags,
) {
  month = first_months(1).month(48 - before)
  rows = strays.map(((at, count)) => "death,A,,{month},{first_months(1).month(48 + at)},{count}")
  series =
    since_2022(36, rows.join("\n"), at => List.filled(lags, if at == lost { 0 } else { 500 }))
  expect deficient(series).has("deaths in {series.period.month(lost)}")
}
