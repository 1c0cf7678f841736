import ./criteria { Percent }
import ./fixtures { Tables, first_months, monthly_rows, period, summaries }
import ./review
import ./triangle { Triangle }

// This check's findings, for each area.
fn too_few(tables: Tables, covered: Period, criteria: Criteria) -> List<List<Text>> {
  review.review(tables.registry(), covered, criteria).areas.map(area => {
    summaries(area.findings.filter(finding => finding.comparison.check == :too_few))
  })
}

// In 2019, A has 1,200 deaths among 100,000 people, and B has these rows.
fn found_in_b(deaths: Str, people: Str, criteria: Criteria = Criteria {}) -> List<Text> {
  tables = Tables { events: "death,A,,2019-05,2019-05,1200\n{deaths}", population: people }
  too_few(tables, period("2019-01", "2019-12"), criteria)[1]
}

const norm_of_600 = "too_few: deaths in 2019: 0 not 127..862"

test "the nearest population counts, and the earlier of two" {
  people = "A,2018,,100000\nA,2020,,100000\nB,2018,,50000\nB,2020,,100000"
  expect found_in_b("", people) == [norm_of_600]
  expect found_in_b("", people.replace("2018", "2017"))
    == ["too_few: deaths in 2019: 0 not 285..1657"]
}

test "an area takes no part if its nearest population is zero, though another isn't" {
  expect found_in_b("", "A,2019,,100000\nA,2020,,1\nB,2019,,0\nB,2020,,50000") == []
  expect found_in_b("", "A,2019,,0\nA,2020,,1\nB,2019,,50000\nB,2020,,50000") == []
}

test "a norm has to reach the minimum size" {
  people = "A,2019,,100000\nB,2019,,50000"
  expect found_in_b("", people, Criteria { min_size: 600 }) == [norm_of_600]
  expect found_in_b("", people, Criteria { min_size: 601 }) == []
}

test "events count for their year, whatever else is wrong with their dates" {
  people = "A,2019,,100000\nB,2019,,50000"
  expect found_in_b("death,B,,{each("2019-00,2019-05", "2019-05,2030-01")},127", people) == []
  expect found_in_b("death,B,,{each("9999-99", "2018-12")},2019-05,127", people) == [norm_of_600]
}

test "an area with no delay of its own has the whole country's" {
  // Only half of the second year's deaths are due, so that year's low end is for half of 600.
  rows = [monthly_rows("A", 24, _ => List.filled(6, 0) + [100]), each("", "death,B,,,2019-01,5")]
  tables = Tables { events: rows.join("\n"), population: "A,2018,,100000\nB,2018,,100000" }
  expect too_few(tables, first_months(24), Criteria {})[1]
    == ["too_few: deaths in 2018: 0 not 285..1657", "too_few: deaths in 2019: 0 not 53..862"]
}

test "an area isn't short of the events that its old months show to take longer than the period" {
  // Both have 1,000 deaths a month. Few or none of B's are prompt, and the rest take 30 months.
  (prompt, people) = (each(0, 100), each(100_000, 1_000_000))
  rows = [
    monthly_rows("A", 60, _ => [1000]),
    monthly_rows("B", 60, _ => [prompt] + List.filled(29, 0) + [1000 - prompt]),
  ]

  // With ten times the people, even B's prompt ones are too few.
  tables = Tables { events: rows.join("\n"), population: "A,2022,,100000\nB,2022,,{people}" }
  expect too_few(tables, period("2022-01", "2022-12"), Criteria {})[1]
    == if prompt > 0 and people > 100_000 {
      ["too_few: deaths in 2022: 1200 not 3360..151552"]
    } else {
      []
    }
}

test "one stray old date doesn't excuse a year with none" {
  stray = "death,B,,{each("1911-11", "2018-06")},2019-12,5000"
  expect found_in_b(stray, "A,2019,,100000\nB,2019,,50000") == [norm_of_600]
}

test "these findings come last in an area" {
  tables = Tables {
    events: "death,A,,2019-05,2019-05,1200\nbirth,B,,,2019-05,1",
    population: "A,2019,,100000\nB,2019,40,50000",
  }

  reviewed = review.review(tables.registry(), period("2019-01", "2019-12"), Criteria {})
  expect reviewed.areas[1].findings.map(finding => finding.comparison.check)
    == [:placeholder_date, :rounded_ages, :too_few]
}

type People = Int where 0 <= it <= 3
type Lag = Int where 0 <= it <= 3
type Edge = Int where 0 <= it <= 2

table Level | a_month: Int {
  silent    | 0
  thin      | 7
  full      | 100
}

// January 2018 is before the period if that starts late. Otherwise the change combines nothing, as
// the other side of it has no counts.
table Change | month: Str | year: Int {
  long_ago   | "2016-12"  | 2016
  before     | "2017-07"  | 2017
  in_january | "2018-01"  | 2018
}

// `people` is for 2017 to 2021, and `deaths` for 2018 to 2020. Half of them wait for `lag` months.
// It gained or lost territory in each of `changes`.
data Town { people: [People?; 5], deaths: [Level; 3], lag: Lag, changes: [(Change, Bool)?; 2] }

const counted_years = [2017, 2018, 2019, 2020, 2021]

fn Town.row(self, year: Int) -> Int? { @people[year - 2017].map(size => 10_007 * size) }

fn Town.by_lag(self, month: Int) -> List<Int> {
  count = @deaths.get(month / 12)?.a_month else 0
  List.filled_by(@lag + 1, lag => if lag == 0 or lag == @lag { count } else { 0 })
}

fn Town.deaths_in(self, year: Int, months: Int) -> Int {
  var count = 0
  for month in 12 * (year - 2018)..12 * (year - 2017) {
    count += @by_lag(month).first_items(months - month).sum()
  }

  count
}

fn Town.is_out_of_date(self, counted: Int, starts_late: Bool) -> Bool {
  @changes.any(each => {
    each is some((change, _)) and counted <= change.year and (change != :in_january or starts_late)
  })
}

fn Town.people_in(self, year: Int, towns: [Town], starts_late: Bool) -> Int {
  populated = towns.count(town => town.people.any(row => row is not none))
  for distance in 0..5 {
    for counted in [year - distance, year + distance] {
      if not counted_years.has(counted) or @is_out_of_date(counted, starts_late) { continue }
      is_general = 2 * towns.count(town => town.row(counted) is not none) > populated
      if is_general or @row(counted) is not none { return @row(counted) else 0 }
    }
  }

  0
}

test "the findings are those of a plain model, which only takes the delays on trust" (
  towns: [Town; 3],
  starts_late: Bool,
  edge: Edge,
  lowest_rate: Percent,
) {
  months = 35 + edge
  covered = first_months(months).part(if starts_late { 1 } else { 0 }, months - 1)
  var rows = List<Text>(), people = "", changes = ""
  for code, town in towns {
    rows.push(monthly_rows("{code}", months, month => town.by_lag(month)))
    for year in counted_years {
      if town.row(year) is some(count) { people.add("{code},{year},,{count}\n") }
    }

    for (change, has_gained) in town.changes.filter_map(each => each) {
      changes.add("{change.month},{if has_gained { "X{code},{code}" } else { "{code},X{code}" }}\n")
    }
  }

  tables = Tables { events: rows.join("\n"), boundaries: changes, population: people }
  registry = tables.registry()
  var national = Triangle.new(covered)
  for _, counts in registry.districts { national.add_all(counts, :death, covered) }

  found = too_few(tables, covered, Criteria { lowest_rate })
  for code, town in towns {
    own = Triangle.of(registry.districts["{code}"], :death, covered)
    delay = Delay.learn(if own.total() > 0 { own } else { national })
    var wanted = List<Text>()
    for year in [2018, 2019, 2020] {
      if (year == 2018 and starts_late) or (year == 2020 and months < 36) { continue }
      others = (towns[..code] + towns[code + 1..]).filter(
        each => each.people_in(year, towns, starts_late) > 0
      )
      if others.is_empty() { continue }
      norm = town.people_in(year, towns, starts_late)
        * others.sum(each => each.deaths_in(year, months))
        / others.sum(each => each.people_in(year, towns, starts_late))
      shares = List.filled_by(12, at => delay.slowest_share(months - 1 - 12 * (year - 2018) - at))
      least = norm * shares.sum() / 120_000 * lowest_rate / 100
      most = (norm * 5).ceil_div(4)
      (low, high) = (least - (16 * least).isqrt(), most + (16 * most).isqrt() + 3)
      count = town.deaths_in(year, months)
      if norm >= 30 and count < low {
        wanted.push("too_few: deaths in {year}: {count} not {low}..{high}")
      }
    }

    expect found[code] == wanted
  }
}

type Code = Int where 0 <= it <= 3
type ChangeYear = Int where 2016 <= it <= 2019

test "an out-of-date population changes no norm, whatever it is" (
  changes: List<(ChangeYear, Code, Code)>,
  people: [[(People, People); 4]; 4],
) {
  // The period is 2019, so that year's changes combine districts and the others are from before it.
  rows = changes.map(((year, from, to)) => "{year}-07,{from},{to}")
  reports = [false, true].map(is_altered => {
    var counted = ""
    for code, by_year in people {
      for at, (one, other) in by_year {
        year = [2016, 2017, 2018, 2023][at]
        is_out_of_date = changes.any(((changed, from, to)) => {
          year <= changed < 2019 and (code == from or code == to)
        })

        size = if is_altered and is_out_of_date { other } else { one }
        counted.add("{code},{year},,{50_000 * size}\n")
      }
    }

    deaths = "death,0,,2019-05,2019-05,1200\ndeath,1,,2019-05,2019-05,700"
    tables = Tables { events: deaths, boundaries: rows.join("\n"), population: counted }
    too_few(tables, period("2019-01", "2019-12"), Criteria {})
  })

  expect reports[0] == reports[1]
}
