import ./ages { Ages, unstated }
import ./calendar { WrittenMonth }
import ./counts { BoundaryChange, Cell, Count, Registration, max_count }
import ./criteria { Percent }
import ./fixtures { Tables, events, first_months, month, monthly_rows, office_rows, period, titles }
import ./report

fn all_findings(reviewed: Review) -> List<Finding> {
  reviewed.areas.flat_map(area => area.findings)
}

fn checks_found(reviewed: Review) -> List<Text> {
  all_findings(reviewed).map(finding => "{finding.comparison.check.name}")
}

// For three years Ash is prompt and Elm is slow. Then Elm's office takes over both.
fn merged_into_slow_office(months: Int) -> Tables {
  rows = [
    monthly_rows("Ash", months, at => if at < 36 { [900] } else { [] }),
    monthly_rows("Elm", months, at => if at < 36 { [0, 0, 100] } else { [0, 0, 1000] }),
  ]

  Tables { events: rows.join("\n") }
}

const merger = "2021-01,Ash,Elm"

test "a merger looks like missing events until it's declared, and then its new delay is usual" {
  months = each(37..=44)
  tables = merged_into_slow_office(months)
  expect checks_found(review(tables.registry(), first_months(months), Criteria {}))
    .has("short_month")
  declared = Tables { ..tables, boundaries: merger }
  expect checks_found(review(declared.registry(), first_months(months), Criteria {})) == []
}

test "after a merger into an office that reports each quarter, its next return is waited for" {
  months = each(37..=42)
  rows = [
    monthly_rows("Ash", months, at => if at < 36 { [900] } else { [] }),
    monthly_rows(
      "Elm",
      months,
      at => List.filled(2 - at % 3, 0) + [if at < 36 { 100 } else { 1000 }],
    ),
  ]

  registry = Tables { events: rows.join("\n"), boundaries: merger }.registry()
  expect checks_found(review(registry, first_months(months), Criteria {})) == []
}

type Batch = Int where 1 <= it <= 12
type Since = Int where 1 <= it <= 14

test "nothing is missing after a merger, whatever the habits of the office that takes over" (
  every: Batch,
  lag: Lag,
  since: Since,
) {
  rows = [
    monthly_rows("Ash", 36 + since, at => if at < 36 { [9000] } else { [] }),
    monthly_rows("Elm", 36 + since, at => {
      List.filled((at + lag + 1).round_up(every) - 1 - at, 0) + [if at < 36 { 100 } else { 9100 }]
    }),
  ]

  registry = Tables { events: rows.join("\n"), boundaries: merger }.registry()
  expect checks_found(review(registry, first_months(36 + since), Criteria {})) == []
}

type Months = Int where 1 <= it <= 40

test "nothing is missing from an office that reports in batches, wherever the period cuts them" (
  every: Batch,
  first_return: InPeriod,
  by_lag: [u8; 4],
  months: Months,
) {
  rows = monthly_rows("A", months, at => {
    var sent = List.filled(16, 0)
    for lag, count in by_lag {
      sent[lag + (first_return - at - lag).floor_mod(every)] += 10 * Int(count)
    }

    sent
  })

  expect checks_found(review(events([rows]), first_months(months), Criteria {})) == []
}

type Wait = Int where 0 <= it <= 47
type Tail = List<(Wait, u8)> where it.size <= 4
type Extra = Int where 0 <= it <= 23

// The tables go back four years before the period, so they show every wait.
fn review_true_tables(tail: Tail, every: Batch, extra: Extra) -> Review {
  waits = tail.map(((wait, count)) => (wait, Int(count))) + [(0, 1000)]
  rows = monthly_rows("A", 60 + extra, at => {
    var sent = List.filled(60, 0)
    for (wait, count) in waits { sent[(at + wait + 1).round_up(every) - 1 - at] += count }
    sent
  })

  deaths = 12 * waits.sum(((_, count)) => count)
  registry = Tables { events: rows, population: "A,2022,,{deaths}\nA,2023,,0" }.registry()
  review(registry, first_months(60 + extra).part(48, 59 + extra), Criteria {})
}

test "a true population balances, however long its events take and however short the period is" (
  tail: Tail,
  every: Batch,
  extra: Extra,
) {
  expect checks_found(review_true_tables(tail, every, extra)) == []
}

type HeldOver = Int where 0 <= it <= 400
type VillageSize = Int where 0 <= it <= 2000

// `prompt` is the office's own deaths in each month of the year that are registered at once.
test "a true population balances, whatever is registered between an office's batches" (
  every: Batch,
  late: HeldOver,
  extra: Extra,
  prompt: [Few; 12],
  village: VillageSize,
) {
  months = 60 + extra
  rows = [
    office_rows("A", months, every, _ => [1000] + List.filled(11, 0) + [late], at => at),
    monthly_rows("A", months, at => [prompt[at % 12]]),
    monthly_rows("Village", months, _ => [village]),
  ]

  deaths = 12 * (1000 + late + village) + prompt.sum()
  people = List.filled_by(5, at => "A,{2019 + at},,{deaths * (4 - at)}")
  tables = Tables {
    events: rows.join("\n"),
    boundaries: "2019-06,A,Village",
    population: people.join("\n"),
  }

  covered = first_months(months).part(12, months - 1)
  expect checks_found(review(tables.registry(), covered, Criteria {})) == []
}

test "no true month is accused if events wait longer than any of the period's own have yet" {
  expect checks_found(review_true_tables([(15, 243), (15, 248), (15, 23)], 12, 21)) == []
  expect checks_found(review_true_tables([(7, 200), (7, 239)], 7, 1)) == []
}

test "nor is a January whose late events were just in time for the only batch" {
  expect checks_found(review_true_tables([(11, 255), (11, 255)], 12, each(0..12))) == []
  expect checks_found(review_true_tables([(7, 255), (39, 255), (7, 255), (22, 255)], 8, 2)) == []
}

test "one very late event in a village doesn't excuse the lost year of a city that it's joined to" {
  rows = [
    monthly_rows("City", 60, at => if 36 <= at < 48 { [] } else { [1000] }),
    monthly_rows("Village", 60, at => if at == 0 { List.filled(59, 0) + [1] } else { [1] }),
  ]

  tables = Tables {
    events: rows.join("\n"),
    boundaries: "2019-01,City,Village",
    population: "City,2021,,90000\nCity,2022,,77988",
  }

  expect checks_found(review(tables.registry(), first_months(60), Criteria {}))
    == ["short_month", "missing_return", "population_total"]
}

type Start = Int where 0 <= it <= 36
type Length = Int where 1 <= it <= 24
type Lags = Int where 1 <= it <= 6
type Stragglers = Int where 0 <= it <= 3

// Each finding's title and range.
fn ranges(registry: Registry, months: Int) -> List<Text> {
  review(registry, first_months(months), Criteria {}).areas[0].findings.map(finding => {
    found = finding.comparison
    "{found.check.name}: {found.subject}: {found.expected.low}..{found.expected.high}"
  })
}

test "stragglers from lost months change no finding, wherever those months are" (
  start: Start,
  length: Length,
  lags: Lags,
  stragglers: [(Stragglers, InPeriod); 24],
) {
  a_lag = each(20, 400)
  end = start + length
  rows = office_rows(
    "A",
    84,
    1,
    _ => List.filled(lags, a_lag),
    at => {
      if start <= at < end { none } else { at }
    },
  )

  // They come half a year after the returns resume, or later.
  late = monthly_rows("A", 84, at => {
    if not (start <= at <= end - lags) { return [] }
    (count, wait) = stragglers[at - start]
    List.filled(end + 6 + wait - at, 0) + [count]
  })

  without = ranges(events([rows]), 84)
  expect ranges(events([rows, late]), 84) == without
  expect length == 1 or without.any(found => found.starts_with("missing_return"))
}

test "a district of 20 deaths a year is only accused of its lost year, however odd it is" {
  // They're all 60, they're all in January, and one year has none.
  rows = [2018, 2019, 2021, 2022, 2023, 2024, 2025, 2026].map(
    year => "death,A,60,{year}-01,{year}-01,20"
  )
  registry = Tables { events: rows.join("\n"), totals: "A,2019,death,21" }.registry()
  expect titles(all_findings(review(registry, first_months(108), Criteria {})))
    == ["missing_return: deaths registered in 2019-02 to 2020-12", "stated_total: deaths in 2019"]

  // Those 23 returns usually hold 46 between them.
  expect checks_found(review(registry, first_months(108), Criteria { min_size: 47 }))
    == ["stated_total"]
}

test "one of 10 deaths a month that dates them all January only lacks its last returns" {
  rows = monthly_rows("A", 96, at => if at % 12 == 0 { [120] } else { [] })
  expect titles(all_findings(review(events([rows]), first_months(96), Criteria {})))
    == ["missing_return: deaths registered in 2025-02 to 2025-12"]
}

type Years = Int where 1 <= it <= 10
type PlaceholderMonth = Int where it == 1 or it == 6 or it == 7 or it == 12

test "a small district's months are spared and a large one's found, whatever the placeholders" (
  written: [PlaceholderMonth; 4],
  years: Years,
) {
  for a_quarter in [30, 3000] {
    rows = monthly_rows("A", 12 * years, at => [
      a_quarter * written.count(month => month == at % 12 + 1),
    ])

    reviewed = review(events([rows]), first_months(12 * years), Criteria {})
    if a_quarter == 30 {
      // It registers nothing in the other months, and a run of those may be large enough to judge.
      for finding in reviewed.areas[0].findings {
        found = finding.comparison
        expect found.check == :missing_return and found.observed == 0
        expect found.cells.size > 1 and found.group_size >= 30
      }
    } else if years > 1 {
      expect checks_found(reviewed).has("short_month")
    }
  }
}

// One kind of event is registered late, in Ash and in tiny Elm, and the other kind never is.
test "births and deaths each get room for their own late registrations" {
  (slow, prompt, sign) = each(("birth", "death", 1), ("death", "birth", -1))
  (in_ash, in_elm) = each((20, 1), (-20, 0), (0, -1))
  rows = [
    monthly_rows("Ash", 36, _ => [80, 20]).replace("death", slow),
    monthly_rows("Ash", 36, _ => [100]).replace("death", prompt),
  ]

  // Ash has as many births as deaths, but 20 of the slow kind are still out.
  population = """
    Ash,2020,,9000
    Ash,2021,,{9000 + sign * (in_ash - 20)}
    Elm,2020,,10
    Elm,2021,,{10 + sign * in_elm}
    """
  registry = Tables { events: rows.join("\n"), population }.registry()
  reviewed = review(registry, first_months(36), Criteria {})
  expect checks_found(reviewed) == if in_ash == 20 { [] } else { ["population_total"] }
  expect reviewed.areas[0].delays.map(((event, delay)) => (event.name, delay.is_settled(0)))
    == [("birth", slow != "birth"), ("death", slow != "death")]
}

type Few = Int where 0 <= it <= 60
type InPeriod = Int where 0 <= it <= 11
type Lag = Int where 0 <= it <= 2
type RoundAge = Int where it == 25 or it == 40

test "an area with fewer events than the minimum size is accused of nothing statistical" (
  rows: List<(Event, RoundAge, InPeriod, Lag, Few)>,
  variation: Percent,
) {
  at = first_months(14)
  registry = events([
    rows
      .map(((event, age, occurred, lag, count)) => {
        "{event.name},A,{age},{at.month(occurred)},{at.month(occurred + lag)},{count}"
      })
      .join("\n"),
  ])

  criteria = Criteria { min_size: rows.sum(row => row.4) + 1, variation }
  expect checks_found(review(registry, at, criteria)) == []
}

test "the largest count fits in every check, over the longest period" {
  rows = monthly_rows("A", 8, _ => [max_count / 16, max_count / 16])
  half = max_count / 2
  registry = Tables { events: rows, population: "A,0001,40,{half}\nA,9999,998,{half}" }.registry()
  criteria = Criteria { min_size: 1, variation: each(0, 100), unrecorded_moves: 100 }
  expect review(registry, period("0001-01", "9999-12"), criteria).finding_count() > 0
}

type Small = Int where 0 <= it <= 3
type Position = Int where -2 <= it <= 27
type Amount = Int where 0 <= it <= 1_000_000

type Row =
  | event(Event, Ages, occurred: Position, registered: Position)
  | odd_event(Registration)
  | people(Small, Ages)
  | arrivals(Small, Ages)
  | boundary(Small)

fn written(position: Int) -> WrittenMonth {
  at = first_months(1).month(position)
  WrittenMonth { year: u16(at.year), month: u8(at.month) }
}

test "any tables can be reviewed, and the order of their rows doesn't matter" (
  rows: List<(Small, Row, Amount)>,
  criteria: Criteria,
) {
  reports = [rows, rows.reversed()].map(ordered => {
    var registry = Registry {}
    for (district, row, count) in ordered {
      cell: Cell = match row {
        :event(event, ages, occurred, registered) => :registration(Registration {
          event,
          ages,
          occurred: written(occurred),
          registered: written(registered),
        })
        :odd_event(registration) => :registration(registration)
        :people(year, ages) => :population(2018 + year, ages)
        :arrivals(year, ages) => :arrivals(2018 + year, ages)
        :boundary(to) => {
          registry.changes.push(BoundaryChange {
            month: month("2019-01"),
            from: "{district}",
            to: "{to}",
          })

          continue
        }
      }

      registry.add("{district}", cell, count)
    }

    report.text(review(registry, first_months(26), criteria), true)
  })

  expect reports[0] == reports[1]
}
