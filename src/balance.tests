import ./fixtures { Detail, Tables, age_text, only_district, period, summaries }

const sound_events = [
  "birth,A,30,2021-05,2021-06,5",
  "death,A,0,2021-08,2021-08,1",
  "death,A,9,2021-12,2022-03,2",
]

const opening = "A,2021,0,10\nA,2021,1,20\nA,2021,2+,70\n"

fn balance(
  rows: [Str],
  population: Str,
  migration: Str = "",
  criteria: Criteria = Criteria {},
) -> List<Finding> {
  registry = Tables { events: rows.join("\n"), population, migration }.registry()
  var uncovered = Set<Span>()
  covered = period("2021-01", "2024-12")
  counts = only_district(registry)
  flows = Flows.of(counts, covered)
  spans(counts.population_years().keys().sorted(), covered, edit uncovered)
    .flat_map(span => check(flows, span, Late {}, criteria))
}

fn closing(infants: Int, toddlers: Int, others: Int) -> Text {
  "{opening}A,2022,0,{infants}\nA,2022,1,{toddlers}\nA,2022,2+,{others}"
}

test "an infant's death may come from either year of birth" {
  expect balance(sound_events, each(closing(4, 10, 88), closing(5, 9, 88))).is_empty()
}

test "one person too many is found, in the total and in the age group" {
  found = balance(sound_events, closing(4, 10, 89))
  expect summaries(found) == [
    "population_total: population on 1 January 2022: 103 not 102..102",
    "age_group: population aged 2+ on 1 January 2022: 89 not 88..88",
  ]
  expect found[0].comparison.cells.map(cell => cell.count) == [100, 5, 3, 103]
  expect found[1].comparison.cells.map(cell => cell.count) == [20, 70, 2, 89]
}

test "people in the wrong age group are found, though the total is right" {
  expect summaries(balance(sound_events, closing(4, 13, 85))) == [
    "age_group: population aged 1 on 1 January 2022: 13 not 9..10",
    "age_group: population aged 2+ on 1 January 2022: 85 not 88..88",
  ]
}

// Rows for bands of five years from age 0.
fn bands(year: Int, counts: [Int]) -> Text {
  List.filled_by(counts.size, at => "A,{year},{5 * at}-{5 * at + 4},{counts[at]}\n").join("")
}

const no_events = ["birth,A,30,2021-01,2021-01,0"]

test "people who grow younger are found, though each band could balance alone" {
  population = bands(2021, [1000, 1000, 1000, 1000, 0]) + bands(2022, [800, 1900, 800, 400, 100])
  expect summaries(balance(no_events, population))
    == ["age_group: population aged 10+ on 1 January 2022: 1300 not 2000..3000"]
}

test "an age group that has lost its row is found" {
  expect summaries(balance(sound_events, "{opening}A,2022,0,4\nA,2022,2+,88"))[1]
    == "age_group: population aged 1 on 1 January 2022: 0 not 9..10"
}

test "moves are counted" {
  expect balance(sound_events, closing(4, 10, 91), "A,2021,40,5,2\nA,2022,40,9,0").is_empty()
}

test "unrecorded moves can be allowed for, in both directions" {
  criteria = Criteria { unrecorded_moves: 2 }
  start = "A,2021,,100000\nA,2022,,"
  expect balance(sound_events, "{start}{each(98000, 102000)}", criteria: criteria).is_empty()
  expect balance(sound_events, "{start}{each(97000, 103000)}", criteria: criteria).size == 1
}

test "a death whose year is in doubt may or may not be this year's" {
  rows = sound_events[..] + [each("death,A,,9999-99,2022-01,1", "death,A,50,2022-05,2021-05,1")]
  expect balance(rows, closing(4, 10, each(87, 88))).is_empty()
  expect balance(rows, closing(4, 10, 86)).size == 2
}

test "a year that can't be right is in doubt, even if a month is a placeholder" {
  dates = each("8888-88,2021-06", "2031-00,", "2022-00,2021-06", "2022-05,2021-00")
  rows = sound_events[..] + ["death,A,50,{dates},1"]
  expect balance(rows, closing(4, 10, each(87, 88))).is_empty()
}

test "an undated death may be from any year up to the one in which it was registered" {
  undated = "death,A,,9999-99"
  expect balance(sound_events[..] + ["{undated},2021-06,1"], closing(4, 10, each(87, 88)))
    .is_empty()
  expect balance(sound_events[..] + ["{undated},2020-12,1"], closing(4, 10, 87)).size == 2
}

test "the room for unrecorded moves grows with the years between two populations" {
  criteria = Criteria { unrecorded_moves: 2 }
  start = "A,2021,,100000\nA,2024,,"
  expect balance(sound_events, "{start}{each(94200, 106000)}", criteria: criteria).is_empty()
  expect balance(sound_events, "{start}{each(93000, 107000)}", criteria: criteria).size == 1
}

test "populations may be several years apart" {
  later = "{opening}A,2024,2,4\nA,2024,3,{each(10, 11)}\nA,2024,4+,88"
  expect balance(sound_events, later).size == if later.contains("11") { 2 } else { 0 }
}

test "a span is skipped unless the period has all of its events" {
  var uncovered = Set<Span>()
  expect spans([2020, 2021, 2022, 2023], period("2020-02", "2022-11"), edit uncovered)
    == [Span { start: 2021, end: 2022 }]
  expect uncovered.keys() == [Span { start: 2020, end: 2021 }, Span { start: 2022, end: 2023 }]
}

type Fate = stays | dies(had_birthday: Bool) | leaves(had_birthday: Bool)
type Origin = resident | arrives(had_birthday: Bool)
type BirthYear = Int where 2012 <= it <= 2021

data Person {
  born: BirthYear,
  origin: Origin,
  fate: Fate,
  first_detail: Detail,
  last_detail: Detail,
}

fn Person.age(self, had_birthday: Bool) -> Int {
  if had_birthday or @born == 2021 { 2021 - @born } else { 2020 - @born }
}

// The model writes down each life, with each age given as exactly or as loosely as it likes.
test "real people always balance, and one who's added to the end never does" (
  people: List<Person>,
) {
  var rows = "birth,A,30,2021-01,2021-01,0\n", moves = "", population = "A,2021,0,0\nA,2022,0,0\n"
  for person in people {
    if person.origin is :arrives(had_birthday) {
      moves.add("A,2021,{age_text(person.age(had_birthday), person.first_detail)},1,0\n")
    } else if person.born == 2021 {
      rows.add("birth,A,30,2021-02,2021-03,1\n")
    } else {
      population.add("A,2021,{age_text(2020 - person.born, person.first_detail)},1\n")
    }

    match person.fate {
      :stays => population.add("A,2022,{age_text(2021 - person.born, person.last_detail)},1\n")
      :dies(had_birthday) => rows.add(
        "death,A,{age_text(person.age(had_birthday), person.last_detail)},2021-00,2022-01,1\n"
      )
      :leaves(had_birthday) =>
        moves.add("A,2021,{age_text(person.age(had_birthday), person.last_detail)},0,1\n")
    }
  }

  expect balance([rows], population, moves).is_empty()
  expect balance([rows], "{population}A,2022,3,1", moves)[0].discrepancy() == 1
}

type Band = Int where 0 <= it <= 4

test "with no events, bands balance just if some of each could have moved up to the next" (
  before: [u8; 4],
  moves: List<(Band, Band)>,
) {
  opened = List.filled_by(5, at => Int(before.get(at) else 0))
  var closed = copy opened
  for (from, to) in moves {
    moved = closed[from].ceil_div(2)
    closed[from] -= moved
    closed[to] += moved
  }

  is_possible = [0, 1, 2, 3].all(at => {
    moved_up = opened[..at + 1].sum() - closed[..at + 1].sum()
    0 <= moved_up <= opened[at]
  })

  expect balance(no_events, bands(2021, opened) + bands(2022, closed)).is_empty() == is_possible
}
