import ./areas { LastChange }
import ./fixtures { Tables, events, only_district, period, summaries }

// Checks 2021 in an area of one district.
fn check_alone(counts: Counts, criteria: Criteria, edit skipped: Skipped) -> List<Finding> {
  area = Area { districts: [District { name: "A", counts }], last_change: LastChange {} }
  check(area, counts, period("2021-01", "2021-12"), criteria, edit skipped)
}

// Checks a year in which `count` gives the events at each age from 0 to 99.
fn check_ages(event: Str, min_size: Int, extra_row: Str, count: fn(Int) -> Int) -> List<Finding> {
  rows = List.filled_by(100, age => "{event},A,{age},2021-03,2021-04,{count(age)}")
  counts = only_district(events([rows.join("\n"), extra_row]))
  var skipped = Skipped()
  check_alone(counts, Criteria { min_size }, edit skipped)
}

fn whole(x: F64) -> Int { x.round().to_int() else panic("it's finite") }

test "deaths bunched on round ages are found, with each of those cells" {
  found = check_ages("death", 30, "", age => if age % 5 == 0 { 20 } else { 5 })
  expect summaries(found) == ["rounded_ages: deaths in 2021: 300 not 67..180"]
  expect found[0].comparison.cells.size == 15
  expect found[0].comparison.group_size == 600
}

test "smooth curves pass, however steep and however large" {
  scale = each(1.0, 100.0, 100000.0)
  expect check_ages("death", 30, "", age => whole(scale * (F64(age) * 0.1).exp())).is_empty()
  peak = each(25.0, 27.5, 30.0)
  expect check_ages("birth", 30, "", age => {
    whole(scale * 100.0 * (-((F64(age) - peak) / 5.0).powi(2) / 2.0).exp())
  }).is_empty()
}

test "a group is accused at the minimum size, and not below it" {
  expect check_ages("birth", 30, "", age => if age == 20 { 29 } else { 0 }).is_empty()
  expect summaries(check_ages("birth", 30, "", age => if age == 20 { 30 } else { 0 }))
    == ["rounded_ages: births in 2021: 30 not 0..20"]
  expect check_ages("birth", 1001, "", age => if age == 20 { 1000 } else { 0 }).is_empty()
}

test "single ages that end at a round one aren't taken for bunching" {
  row = "death,A,86+,2021-03,2021-04,90000"
  expect check_ages("death", 30, row, age => if 78 <= age <= 85 { 10000 } else { 0 }).is_empty()
}

test "a stray band, or unknown ages, don't hide bunching" {
  row = each("death,A,20+,2021-03,2021-04,1", "death,A,unknown,2021-03,2021-04,500")
  expect check_ages("death", 30, row, age => if age % 5 == 0 { 20 } else { 5 }).size == 1
}

test "a round age is left out once its bands hold more than a tenth of its single ages" {
  banded = each(10, 11)
  row = "death,A,58-62,2021-03,2021-04,{banded}"
  found = check_ages("death", 30, row, age => if age == 60 { 100 } else { 0 })
  expect found.size == if banded == 10 { 1 } else { 0 }
}

test "a population's ages are tested too, and bands are counted as unchecked" {
  var skipped = Skipped()
  rows = "A,2021,39,10\nA,2021,40,80\nA,2021,41,10\nA,2022,40-44,100"
  registry = Tables { population: rows }.registry()
  found = check_alone(only_district(registry), Criteria {}, edit skipped)
  expect summaries(found) == ["rounded_ages: population in 2021: 80 not 2..43"]
  expect skipped[:small_age_group] == 1
}

// The one area of these districts, which each have some deaths in 2021, by age.
fn area_of(districts: [(Str, List<(Str, Int)>)]) -> Area {
  Area {
    districts: districts.map(((name, cells)) => {
      rows = cells.map(((age, count)) => "death,A,{age},2021-03,2021-04,{count}")
      District { name, counts: only_district(events([rows.join("\n")])) }
    }),
    last_change: LastChange { since_from: 2021 },
  }
}

fn worst_in(area: Area, criteria: Criteria = Criteria {}) -> List<Rounding?> {
  var skipped = Skipped()
  found = check(area, area.combined(), period("2021-01", "2021-12"), criteria, edit skipped)
  found.map(finding => finding.comparison.worst)
}

test "shares that differ by less than a float can tell are told apart" {
  many = 200_000_000_000
  area = area_of([("Ash", [("60", many), ("61", 1)]), ("Elm", [("60", many + 1), ("61", 1)])])
  expect worst_in(area) == [Rounding { district: "Elm", round: many + 1, tested: many + 2 }]
}

test "a district with no tested ages has no share, and one with a single age needs a minimum of 1" {
  area = area_of([
    ("Ash", [("20", 50), ("60", 0)]),
    ("Elm", [("60", 90), ("61", 10)]),
    ("Oak", [("65", 1)]),
  ])

  expect worst_in(area, Criteria { min_size: 1 })
    == [Rounding { district: "Oak", round: 1, tested: 1 }]
  expect worst_in(area, Criteria { min_size: each(2, 100) })
    == [Rounding { district: "Elm", round: 90, tested: 100 }]
  expect worst_in(area, Criteria { min_size: 101 }) == [none]
}

test "the area's bands decide which ages count, and not the district's own" {
  // Elm's band would hide its 60s if it stood alone, but is under a tenth of the area's.
  area = area_of([("Ash", [("60", 500), ("61", 500)]), ("Elm", [("60", 20), ("58-62", 50)])])
  expect worst_in(area, Criteria { min_size: 20 })
    == [Rounding { district: "Elm", round: 20, tested: 20 }]
}

type Few = Int where 0 <= it <= 4
type Least = Int where 1 <= it <= 9

test "the district that's named is the first with the highest share, of those that are large enough" (
  cells: [(Few, Few); 4],
  min_size: Least,
) {
  // The last district makes sure of a finding.
  all: List<(Int, Int)> = cells.map(((round, other)) => (Int(round), Int(other))) + [(600, 400)]
  names = ["A", "B", "C", "D", "E"]
  area = area_of(List.filled_by(5, at => (names[at], [("60", all[at].0), ("62", all[at].1)])))

  // Every size of district divides this, so the shares are whole numbers.
  scale = 21_000
  shares = all.map(((round, other)) => if round + other < min_size {
    -1
  } else {
    round * scale / (round + other)
  })

  at = shares.find(shares.max() else panic("there are five")) else panic("it's one of them")
  expect worst_in(area, Criteria { min_size })
    == [Rounding { district: names[at], round: all[at].0, tested: all[at].0 + all[at].1 }]
}
