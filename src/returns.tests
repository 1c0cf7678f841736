import random
import ./fixtures {
  days, deaths_series, events, first_months, monthly_rows, monthly_series, office_rows,
  only_district, summaries,
}
import ./findings { Skipped }
import ./short_months

// Five years in a district that registers 100 of a month's deaths at each of six lags. `moved` says
// when those of one return really arrive, if they do.
fn slow_district(moved: fn(Int) -> Int?) -> Series {
  monthly_series(60, month => {
    var by_lag = List.filled(20, 0)
    for lag in 0..6 { by_lag[(moved(month + lag) else continue) - month] += 100 }
    by_lag
  })
}

fn subjects(series: Series) -> List<Text> {
  check(series, Criteria {}).map(finding => "{finding.comparison.subject}")
}

test "a lost return is found, though no month of occurrence looks short" {
  series = slow_district(month => if month == 27 { none } else { month })
  var skipped = Skipped()
  expect short_months.check(series, Criteria {}, edit skipped).is_empty()
  expect subjects(series) == ["deaths registered in 2020-04"]
  found = check(series, Criteria {})[0].comparison
  expect found.observed == 0 and found.expected.has(600)
}

test "so is one of the period's first" {
  expect subjects(slow_district(month => if month == 3 { none } else { month }))
    == ["deaths registered in 2018-04"]
}

test "the last return is called missing in a fast district, but may yet come in a slow one" {
  expect subjects(monthly_series(36, month => if month == 35 { [] } else { [190, 10] }))
    == ["deaths registered in 2020-12"]
  expect subjects(slow_district(month => if month == 59 { none } else { month })).is_empty()
}

test "several in a row make one finding" {
  expect subjects(slow_district(month => if 27 <= month <= 29 { none } else { month }))
    == ["deaths registered in 2020-04 to 2020-06"]
}

test "a return that came late isn't missing" {
  late_by = each(1, 9)
  expect subjects(slow_district(month => if month == 27 { month + late_by } else { month }))
    .is_empty()
}

// A prompt office of 32 deaths a day lacks a return of 992, and later ones have more than usual.
// The extra deaths are either that return's own, or of the months in which they're registered.
fn is_missed_despite(extra: [(Int, Int)], are_own: Bool) -> Bool {
  var by_lag = List.filled(15, 0)
  for (after, count) in extra { by_lag[after] = count }
  series = monthly_series(60, month => if month == 24 {
    if are_own { by_lag } else { [] }
  } else {
    [32 * days(month) + if are_own { 0 } else { by_lag.get(month - 24) else 0 }]
  })

  not subjects(series).is_empty()
}

test "half of a return's own events have to come, however late and in however many returns" {
  expect not is_missed_despite([(each(2, 12), 520)], true)
  expect not is_missed_despite([(6, 260), (7, 260)], true)
  expect is_missed_despite([(2, 400)], true)
  expect not is_missed_despite([(14, 1000)], true)
  expect not is_missed_despite([(2, 300), (7, 300)], true)
}

test "other months' events don't make up for it, however many there are" {
  expect is_missed_despite([(each(1, 2, 12, 14), each(400, 520, 1000))], false)
  expect is_missed_despite([(6, 260), (7, 260)], false)
  expect is_missed_despite([(2, 300), (7, 300)], false)
}

test "one hard winter doesn't hide a slow office's lost return" {
  series = monthly_series(60, month => List.filled_by(6, lag => {
    if month + lag == 25 { 0 } else if 22 <= month <= 27 { 125 } else { 100 }
  }))

  expect subjects(series) == ["deaths registered in 2020-02"]
}

test "nor does the return that follows each August's closing" {
  series = slow_district(month => if month == 28 {
    none
  } else {
    month + if month % 12 == 7 { 1 } else { 0 }
  })

  expect subjects(series) == ["deaths registered in 2020-05"]
}

test "a slow quarterly office's batch may come after the next two" {
  at = each(5, 14, 32)
  rows = office_rows(
    "A",
    60,
    3,
    _ => List.filled(12, 100),
    sent => sent + if sent == at { 7 } else { 0 },
  )
  expect subjects(deaths_series(only_district(events([rows])), first_months(60))).is_empty()
}

test "a yearly office's lost batch is missing once the next has come without it" {
  rows = office_rows("A", 62, 12, _ => [1000], sent => if sent == 47 { none } else { sent })
  expect subjects(deaths_series(only_district(events([rows])), first_months(62)))
    == ["deaths registered in 2021-01 to 2022-11"]
}

test "so are its first two of four, or its last two" {
  (first, name) = each((0, "2018-01 to 2020-11"), (24, "2020-01 to 2021-12"))
  rows = office_rows(
    "A",
    48,
    12,
    _ => [20],
    sent => if first <= sent < first + 24 { none } else { sent },
  )
  expect subjects(deaths_series(only_district(events([rows])), first_months(48)))
    == ["deaths registered in {name}"]
}

test "an office that sends some events at once, and the rest in batches, has lost none" {
  (every, prompt) = (each(2, 3, 6, 12), each(10, 400, 600, 700))
  series = monthly_series(each(24, 47), month => {
    wait = every - 1 - month % every
    if wait == 0 { [1000] } else { [prompt] + List.filled(wait - 1, 0) + [1000 - prompt] }
  })

  expect subjects(series).is_empty()
}

test "nor has a slow office whose returns all take longer from its first year on" {
  (change, longer) = (each(1..12), each(1, 3))
  expect subjects(slow_district(month => month + if month < change { 0 } else { longer }))
    .is_empty()
}

test "an office that reports in batches isn't missing the months between" {
  every = each(2, 3, 6, 12)
  series =
    monthly_series(each(25..=36), month => List.filled(every - 1 - month % every, 0) + [5000])
  expect subjects(series).is_empty()
}

test "nor is it if its latest batch is from a quiet season" {
  series =
    monthly_series(32, month => List.filled(1 - month % 2, 0) + [if month < 30 { 40 } else { 29 }])
  expect subjects(series).is_empty()
}

test "but a batch that never came is missing" {
  every = each(2, 3, 6)
  series = monthly_series(48, month => {
    if 24 <= month < 24 + every { [] } else { List.filled(every - 1 - month % every, 0) + [500] }
  })

  expect subjects(series).size == 1
}

test "a slow office that reports every other month has lost nothing in its first year" {
  series = monthly_series(12, month => List.filled_by(7, lag => if (month + lag) % 2 == 1 {
    40
  } else {
    0
  }))

  expect subjects(series).is_empty()
}

test "an office that becomes slower for good has lost nothing" {
  change = each(12, 30, 50)
  series = monthly_series(60, month => if month < change { [1000] } else { [0, 0, 1000] })
  expect subjects(series).is_empty()
}

test "an office that closes every August isn't missing this August's" {
  series = monthly_series(each(32, 33), month => match month % 12 {
    6 => [300, 0, 200]
    7 => [0, 500]
    else => [300, 200]
  })

  expect subjects(series).is_empty()
}

test "a last return that's only as thin as every December's isn't missing, however settled" {
  // Each December has 92% in at once, which is enough to count as settled.
  series = monthly_series(48, month => if month % 12 == 11 { [27600, 2400] } else { [30000] })
  expect check(series, Criteria { variation: each(0, 3, 25) }).is_empty()
}

test "one that's thinner than any December's is" {
  series = monthly_series(48, month => match month {
    47 => [24000]
    11 | 23 | 35 => [27600, 2400]
    else => [30000]
  })

  expect check(series, Criteria { variation: 3 }).size == 1
}

test "a return that came isn't missing, whatever is wrong with its months of occurrence" {
  rows = monthly_rows("A", 36, month => if month == 14 { [] } else { [200] })
  occurred = each("2019-00", "", "1900-01", "2019-04", "2091-03")
  counts = only_district(events([rows, "death,A,,{occurred},2019-03,200"]))
  expect subjects(deaths_series(counts, first_months(36))).is_empty()
}

test "nor do such dates in every return hide a lost one, or make a slower office lose any" {
  is_lost = each(true, false)
  rows = monthly_rows("A", 36, month => {
    if is_lost and month == 14 { [] } else if is_lost or month < 14 { [200] } else { [0, 200] }
  })

  misdated = List.filled_by(36, month => {
    "death,A,,,{first_months(36).month(month)},{if month == 14 { 0 } else { 100 }}"
  })

  counts = only_district(events([rows, misdated.join("\n")]))
  expect subjects(deaths_series(counts, first_months(36)))
    == if is_lost { ["deaths registered in 2019-03"] } else { [] }
}

test "a small district's empty return isn't a finding" {
  series = monthly_series(36, month => if month == 14 { [] } else { [29] })
  expect check(series, Criteria { min_size: 31 }).is_empty()
  expect summaries(check(series, Criteria { min_size: 20 })).size == 1
}

// A prompt office with this many deaths a day, whose returns are lost in some months.
fn losing(a_day: Int, is_lost: fn(Int) -> Bool) -> Series {
  monthly_series(48, month => if is_lost(month) { [] } else { [a_day * days(month)] })
}

test "empty returns that are too small alone are judged on their sum, if that's large enough" {
  series = losing(1, month => 14 <= month <= 16)
  expect summaries(check(series, Criteria { min_size: each(32, 92) }))
    == ["missing_return: deaths registered in 2019-03 to 2019-05: 0 not 36..160"]
  expect check(series, Criteria { min_size: 93 }).is_empty()
}

test "nor are they missing if variation and luck could leave them empty" {
  series = losing(1, month => 14 <= month <= 16)
  expect check(series, Criteria { min_size: 40, variation: 81 }).size == 1
  expect check(series, Criteria { min_size: 40, variation: 82 }).is_empty()
}

test "one event ends a run, so a small area's thin returns pass" {
  series = monthly_series(48, month => if 14 <= month <= 24 { [month % 2] } else { [20] })
  expect subjects(series).is_empty()
}

test "a run adds nothing if one of its returns is already reported" {
  // January and March reach the minimum size of 30, and February doesn't.
  expect subjects(losing(1, month => 12 <= month <= 14))
    == ["deaths registered in 2019-01", "deaths registered in 2019-03"]
}

test "small runs are listed by month among the others" {
  // The district is twice as large in the middle three of its nine years.
  series = monthly_series(108, month => match month {
    12..=14 | 54 | 96..=98 => []
    36..=71 => [40]
    else => [20]
  })

  expect subjects(series) == [
    "deaths registered in 2019-01 to 2019-03",
    "deaths registered in 2022-07",
    "deaths registered in 2026-01 to 2026-03",
  ]
}

test "an area with too little history has no run judged" {
  // Its 61 deaths came in two months, which makes about 3 usual in each of the other 46.
  series = losing(1, month => month is not 2 | 3)
  expect check(series, Criteria { min_size: 61 }).size == 1
  expect check(series, Criteria { min_size: 62 }).is_empty()
}

type Months = Int where 1 <= it <= 48
type Batch = Int where 1 <= it <= 6

test "no return is missing if every event is drawn from one delay, and sent in batches" (
  weights: [u8; 6],
  months: Months,
  every: Batch,
  seed: u32,
) {
  var rng = random.new(seed)
  chances = weights.map(weight => F64(weight) + 0.01)
  series = monthly_series(months, month => {
    var by_lag = List.filled(12, 0)
    for _ in 0..rng.between(90, 110) {
      registered = month + (rng.weighted(chances) else panic("they're positive"))
      by_lag[(registered + 1).round_up(every) - 1 - month] += 1
    }

    by_lag
  })

  var skipped = Skipped()
  expect subjects(series).is_empty()
  expect short_months.check(series, Criteria {}, edit skipped).is_empty()
}

type Position = Int where 0 <= it <= 29
type Lags = Int where 1 <= it <= 6

test "a lost return is found wherever it is, and an office that slows down there has lost none" (
  lags: Lags,
  at: Position,
) {
  lost = monthly_series(48, month => {
    List.filled_by(lags, lag => if month + lag == at { 0 } else { 10 * days(month) })
  })

  expect subjects(lost) == ["deaths registered in {lost.period.month(at)}"]
  slower = monthly_series(48, month => {
    List.filled(if month < at { 0 } else { lags }, 0) + [10 * days(month)]
  })

  expect subjects(slower).is_empty()
}

type Weight = Int where 1 <= it <= 9
type Swing = Int where 0 <= it <= 20
type CalendarMonth = Int where 0 <= it <= 11
type Cycle = Int where it is 1 | 2 | 3 | 4 | 6
type MidPeriod = Int where 12 <= it <= 41

// About 2,000 deaths a month, which `swing` percent of seasons raise around the month `busiest`.
data Office { waits: [Weight; 6], lags: Lags, every: Cycle, swing: Swing, busiest: CalendarMonth }

// Five years of it, in which the return at one position arrives at another, or never.
fn Office.moving(self, at: Int, arrives: Int?) -> Series {
  waits = @waits[..@lags]
  rows = office_rows(
    "A",
    60,
    @every,
    month => {
      season = [100, 87, 50, 0, -50, -87, -100][((month - @busiest).floor_mod(12) - 6).abs()]
      waits.map(weight => (2000 - season * @swing / 5) * weight / waits.sum())
    },
    sent => if sent == at { arrives } else { sent },
  )

  deaths_series(only_district(events([rows])), first_months(60))
}

test "a return is missing just if its own events never come, whatever the office and the season" (
  office: Office,
  near: MidPeriod,
  late_by: Lags,
) {
  at = (near + 1).round_up(office.every) - 1
  lost = office.moving(at, none)
  expect subjects(lost).size == 1
  (first, last) = named_returns(check(lost, Criteria {})[0], lost)
  expect at - office.every < first <= at <= last < at + office.every
  expect subjects(office.moving(at, at + late_by)).is_empty()
  expect subjects(office.moving(at, at)).is_empty()
}

// A month of this size may be 35% short by season and luck together.
type Usual = Int where 30 <= it <= 500
type Season = Int where 65 <= it <= 125

test "an office that sends every batch on time is missing none, whatever the season" (
  usual: Usual,
  every: Batch,
  months: Months,
  percent: Season,
) {
  last_batch = (24 + months) / every * every - every
  series = monthly_series(24 + months, month => {
    count = if month < last_batch { usual } else { usual * percent / 100 }
    List.filled(every - 1 - month % every, 0) + [count]
  })

  expect subjects(series).is_empty()
}

// A month of this size is always below the minimum.
type Small = Int where 3 <= it <= 25
type Gap = Int where 1 <= it <= 12

test "a small area's lost run is found if it's large enough, and never if it was only late" (
  usual: Small,
  at: Position,
  gap: Gap,
) {
  is_out = List.filled_by(48, month => at <= month < at + gap)
  lost = monthly_series(48, month => if is_out[month] { [] } else { [usual] })
  sum = lost.months[at..at + gap].sum(month => month.usual else panic("there's history"))
  expect subjects(lost)
    == if sum < 30 {
      []
    } else {
      ["deaths registered in {lost.period.month(at)} to {lost.period.month(at + gap - 1)}"]
    }

  late = monthly_series(48, month => {
    List.filled(if is_out[month] { at + gap - month } else { 0 }, 0) + [usual]
  })

  slower = monthly_series(48, month => List.filled(if month < at { 0 } else { gap }, 0) + [usual])
  expect subjects(late).is_empty() and subjects(slower).is_empty()
}

type LongBatch = Int where 1 <= it <= 12

test "a small office that sends every batch on time is missing none" (
  usual: Small,
  every: LongBatch,
  first_return: Position,
  months: Months,
) {
  series = monthly_series(months, month => {
    List.filled((first_return - month).floor_mod(every), 0) + [usual]
  })

  expect subjects(series).is_empty()
}
