import random
import ./fixtures {
  deaths_series, events, first_months, monthly_rows, monthly_series, only_district, summaries,
}

fn short(series: Series, criteria: Criteria = Criteria {}) -> List<Text> {
  var skipped = Skipped()
  check(series, criteria, edit skipped).map(finding => "{finding.comparison.subject}")
}

test "an empty month is found, with its range" {
  series = monthly_series(36, month => if month == 14 { [] } else { [150, 50] })
  var skipped = Skipped()
  expect summaries(check(series, Criteria {}, edit skipped))
    == ["short_month: deaths in 2019-03: 0 not 102..316"]
}

test "the same recent count is deficient in a fast district, and not in a slow one" {
  expect short(monthly_series(36, month => if month == 35 { [20] } else { [190, 10] }))
    == ["deaths in 2020-12"]
  expect short(monthly_series(36, _ => [20, 30, 50, 100])).is_empty()
}

test "a slow district's recent month is deficient once it's past the usual delay" {
  expect short(monthly_series(36, month => if month == 33 { [] } else { [20, 30, 50, 100] }))
    == ["deaths in 2020-10"]
}

test "a district that stops reporting gets one finding, however long ago that was" {
  expect short(monthly_series(96, month => if month < 12 { [200] } else { [] }))
    == ["deaths in 2019-01 to 2025-12"]
}

test "so does one that stops after a few months" {
  months = each(2..=6)
  expect short(monthly_series(12, month => if month < months { [200] } else { [] }))
    == ["deaths in 2018-0{months + 1} to 2018-12"]
}

test "an office that reports in batches is never short while it waits" {
  every = each(2, 3, 6, 12)
  series =
    monthly_series(each(25..=36), month => List.filled(every - 1 - month % every, 0) + [5000])
  expect short(series).is_empty()
}

test "an office that reports each July isn't short before its second return is due" {
  series =
    monthly_series(each(14..=18), month => List.filled((6 - month).floor_mod(12), 0) + [1000])
  expect short(series).is_empty()
}

test "one death that's registered at once doesn't count as its second" {
  months = each(14..=18)
  series = monthly_series(months, month => {
    if month == months - 1 { [1] } else { List.filled((6 - month).floor_mod(12), 0) + [1000] }
  })

  expect short(series).is_empty()
}

test "it is short once that return is overdue" {
  series =
    monthly_series(19, month => if month <= 6 { List.filled(6 - month, 0) + [1000] } else { [] })
  expect short(series) == ["deaths in 2018-08 to 2019-01"]
}

test "a month below the minimum size is counted as unchecked, even if it's empty" {
  series = monthly_series(36, month => if month == 14 { [] } else { [200] })
  var skipped = Skipped()
  expect check(series, Criteria { min_size: 300 }, edit skipped).is_empty()
  expect skipped[:small_month] == 36
}

test "the allowance for seasons can be narrowed" {
  series = monthly_series(36, month => if month == 14 { [8000] } else { [10000] })
  expect short(series).is_empty()
  expect short(series, Criteria { variation: 10 }) == ["deaths in 2019-03"]
}

test "events with no month of registration still count for their month" {
  rows = monthly_rows("A", 36, month => if month == 14 { [] } else { [200] })
  counts = only_district(events([rows, "death,A,,2019-03,,200"]))
  expect short(deaths_series(counts, first_months(36))).is_empty()
}

type Months = Int where 1 <= it <= 48

test "no month is short if every event is drawn from one delay" (
  weights: [u8; 8],
  months: Months,
  seed: u32,
) {
  var rng = random.new(seed)
  chances = weights.map(weight => F64(weight) + 0.01)
  series = monthly_series(months, _ => {
    var by_lag = List.filled(8, 0)
    for _ in 0..rng.between(90, 110) {
      by_lag[rng.weighted(chances) else panic("they're positive")] += 1
    }

    by_lag
  })

  expect short(series).is_empty()
}
