import ./criteria { Criteria }
import ./findings { Skip }
import ./fixtures { Tables, period, titles }
import ./review { Review }

fn review_2020_to_2022(tables: Tables) -> Review {
  review.review(tables.registry(), period("2020-01", "2022-12"), Criteria {})
}

fn Review.unchecked(self, skip: Skip) -> Int {
  @areas.sum(area => area.skipped.get(skip) else 0) + (@nation.skipped.get(skip) else 0)
}

test "an area's own extra year is balanced by age too" {
  population = """
    Ash,2020,11,9000
    Ash,2021,11,9000
    Ash,2022,12,9000
    Elm,2020,11,9000
    Elm,2022,13,9000
    """
  reviewed = review_2020_to_2022(Tables { population })
  expect titles(reviewed.areas[0].findings) == [
    "age_group: population aged 11 on 1 January 2021",
    "age_group: population aged 12 on 1 January 2021",
  ]
  expect reviewed.finding_count() == 2
}

test "an extra year is tested for rounded ages, even if it isn't the area's own" {
  population = """
    Ash,2020,,900
    Ash,2021,40,900
    Birch,2020,,5
    Elm,2020,,5
    """
  reviewed = review_2020_to_2022(Tables { boundaries: "2021-06,Ash,Birch", population })
  expect titles(reviewed.areas[0].findings) == ["rounded_ages: population in 2021"]
  expect reviewed.unchecked(:no_population) == 2 and reviewed.unchecked(:lacked_extra_year) == 2
}

const drawn_years = [2019, 2020, 2021, 2022, 2023, 2024]

// In millions, so that no room for late registrations hides a gap.
type People = Int where 0 <= it <= 2

// Five districts in which nobody is born, dies or moves. Each may have a row for each year, and
// they and the country all state a population of 1, which is never right.
data Country { rows: [[People?; 6]; 5], joins_first_two: Bool, joins_last_two: Bool }

fn Country.row(self, code: Int, year: Int) -> People? { @rows[code][year - 2019] }

fn Country.areas(self) -> List<List<Int>> {
  first: List<List<Int>> = if @joins_first_two { [[0, 1]] } else { [[0], [1]] }
  last: List<List<Int>> = if @joins_last_two { [[3, 4]] } else { [[3], [4]] }
  first + [[2]] + last
}

fn Country.tables(self) -> Tables {
  var people = "", stated = "", changes = ""
  for year in drawn_years.reversed() {
    stated.add("*,{year},population,1\n")
    for code in 0..5 {
      stated.add("{code},{year},population,1\n")
      if @row(code, year) is some(count) { people.add("{code},{year},,{1_000_000 * count}\n") }
    }
  }

  for area in @areas() {
    if area is [from, to] { changes.add("2030-01,{from},{to}\n") }
  }

  Tables { boundaries: changes, population: people, totals: stated }
}

fn Country.has_row(self, area: [Int], year: Int) -> Bool {
  area.any(code => @row(code, year) is not none)
}

fn Country.has_any_row(self, area: [Int]) -> Bool { drawn_years.any(year => @has_row(area, year)) }

fn Country.is_general(self, year: Int) -> Bool {
  counted = @areas().filter(area => @has_any_row(area))
  counted.count(area => @has_row(area, year)) > counted.count(area => not @has_row(area, year))
}

fn Country.is_extra(self, year: Int) -> Bool {
  not @is_general(year) and @areas().any(area => @has_row(area, year))
}

fn Country.is_own(self, area: [Int], year: Int) -> Bool {
  @is_extra(year) and area.all(code => @row(code, year) is not none)
}

fn Country.people(self, area: [Int], year: Int) -> Int { area.sum(code => @row(code, year) else 0) }

fn wrong_totals(years: [Int]) -> List<Text> {
  years.map(year => "stated_total: population in {year}")
}

test "each area is judged by the general years and its own, whichever years the districts have" (
  country: Country,
) {
  reviewed = review_2020_to_2022(country.tables())
  general = drawn_years.filter(year => country.is_general(year))
  expect titles(reviewed.nation.findings) == wrong_totals(general)

  var uncovered_totals = drawn_years.size - general.size, uncovered_spans = Set<(Int, Int)>()
  var unbalanced_areas = 0, lacked_years = 0
  for at, area in country.areas() {
    years = drawn_years.filter(year => country.is_general(year) or country.is_own(area, year))
    uncovered_totals += drawn_years.size - years.size
    var expected = wrong_totals(years), has_span = false
    if country.has_any_row(area) {
      lacked_years += drawn_years.count(
        year => country.is_extra(year) and not country.is_own(area, year)
      )
      for next in 1..years.size {
        (start, end) = (years[next - 1], years[next])
        if start < 2020 or end > 2023 {
          uncovered_spans.add((start, end))
          continue
        }

        has_span = true
        if country.people(area, start) != country.people(area, end) {
          expected.push("population_total: population on 1 January {end}")
        }
      }
    }

    if not has_span { unbalanced_areas += 1 }
    expect titles(reviewed.areas[at].findings) == expected
  }

  expect reviewed.unchecked(:uncovered_total) == uncovered_totals
  expect reviewed.unchecked(:uncovered_population) == uncovered_spans.size
  expect reviewed.unchecked(:no_population) == unbalanced_areas
  expect reviewed.unchecked(:lacked_extra_year) == lacked_years
}
