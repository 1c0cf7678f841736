import ./counts { Registry }
import ./criteria { Criteria }
import ./fixtures { Tables, only_district, period, summaries }
import ./review

// Checks these totals, which have no district, both as district A's and as those of a country that
// has only A.
fn check_totals(totals: [Str], edit skipped: Skipped) -> List<Text> {
  events = """
    birth,A,30,2021-12,2022-02,4
    birth,A,31,2021-00,2021-05,1
    birth,A,31,2022-01,2022-01,9
    death,A,31,2021-03,2021-03,2
    """
  whose = each("A", "*")
  registry = Tables {
    events,
    population: "A,2021,0-49,60\nA,2021,50+,40",
    totals: totals.map(total => "{whose},{total}").join("\n"),
  }.registry()

  (counts, covered) = (only_district(registry), period("2021-01", "2022-03"))
  summaries(
    if whose == "*" {
      check_nation(registry.national_totals, Sums.of(counts), covered, [2021], edit skipped)
    } else {
      check_area(areas.group(registry, covered)[0], counts, covered, [2021], edit skipped)
    }
  )
}

test "a total counts late registrations and unknown months in their year of occurrence" {
  var skipped = Skipped()
  rows = ["2021,birth,5", "2022,birth,9", "2021,death,2", "2022,death,0", "2021,population,100"]
  expect check_totals(rows, edit skipped).is_empty()
  expect skipped.is_empty()
}

test "a total that's off by one is found, however small" {
  var skipped = Skipped()
  expect check_totals(["2022,death,1", "2021,population,99", "2021,birth,0"], edit skipped) == [
    "stated_total: births in 2021: 0 not 5..5",
    "stated_total: population in 2021: 99 not 100..100",
    "stated_total: deaths in 2022: 1 not 0..0",
  ]
}

test "a total for a year that the tables don't cover is counted as unchecked" {
  var skipped = Skipped()
  rows = ["2020,birth,5", "2023,birth,5", "2022,population,5"]
  expect check_totals(rows, edit skipped).is_empty()
  expect skipped[:uncovered_total] == 3
}

test "such a total is counted once for an area, however many of its districts state one" {
  totals = "A,2023,birth,5\nB,2023,birth,5\nC,2023,birth,5"
  registry = Tables { boundaries: "2021-06,A,B", totals }.registry()
  reviewed = review.review(registry, period("2021-01", "2022-03"), Criteria {})
  expect reviewed.finding_count() == 0
  expect reviewed.areas.map(area => area.skipped[:uncovered_total]) == [1, 1]
}

type Code = Int where 0 <= it <= 5
type ChangeYear = Int where 2019 <= it <= 2024
type Error = Int where -1 <= it <= 1

data Change { year: ChangeYear, is_in_january: Bool, from: Code, to: Code }

const drawn_years = [2020, 2021, 2022]

// Codes above 3 have no counts.
const counted_codes = [0, 1, 2, 3]

fn cells_of(code: Int, year: Int, measure: Measure) -> Int {
  100 * (code + 1) + 10 * (year - 2020) + Int(measure)
}

// A country that's reviewed from 2020 to 2022. Each total is either left out, or off by its error.
data Yearbook { changes: List<Change>, errors: [[[Error?; 3]; 3]; 4] }

fn Yearbook.stated(self, code: Int, year: Int, measure: Measure) -> Int? {
  cells_of(code, year, measure) + try @errors[code][year - 2020][Int(measure)]
}

fn Yearbook.registry(self) -> Registry {
  var rows = "", people = "", stated = "", changes = ""
  for code in counted_codes.reversed() {
    for year in drawn_years.reversed() {
      for measure in Measure.all {
        count = cells_of(code, year, measure)
        if measure == :population {
          people.add("{code},{year},,{count}\n")
        } else {
          rows.add("{measure.name},{code},,{year}-03,{year}-03,{count}\n")
        }

        if @stated(code, year, measure) is some(total) {
          stated.add("{code},{year},{measure.name},{total}\n")
        }
      }
    }
  }

  for change in @changes {
    month = if change.is_in_january { "01" } else { "12" }
    changes.add("{change.year}-{month},{change.from},{change.to}\n")
  }

  Tables { events: rows, boundaries: changes, population: people, totals: stated }.registry()
}

// The year of the last change that a chain of them leads to from this district.
fn Yearbook.last_change(self, code: Int) -> Int {
  var linked = Set.of([code]), last = 0
  for _ in 0..6 {
    for change in @changes {
      if change.year >= 2020 and (linked.has(change.from) or linked.has(change.to)) {
        linked.extend([change.from, change.to])
        last = max(last, change.year)
      }
    }
  }

  last
}

// The model of one area's findings about one year and measure.
fn Yearbook.wrong_totals(self, codes: [Int], year: Int, measure: Measure) -> List<Text> {
  title = "stated_total: {measure.plural} in {year}"
  each_wrong = codes.filter_map(code => {
    (total, sum) = (try @stated(code, year, measure), cells_of(code, year, measure))
    if total == sum { none } else { "{title} ({code}): {total} not {sum}..{sum}" }
  })

  if each_wrong.is_empty() { return [] }
  if codes.size > 1 and year > @last_change(codes[0]) { return each_wrong }
  total = codes.sum(code => @stated(code, year, measure) else 0)
  sum = codes.sum(code => cells_of(code, year, measure))
  if total == sum { [] } else { ["{title}: {total} not {sum}..{sum}"] }
}

test "each total is judged by its own district's cells, unless it may have been restated" (
  yearbook: Yearbook,
) {
  reviewed = review.review(yearbook.registry(), period("2020-01", "2022-12"), Criteria {})
  for area in reviewed.areas {
    codes = area.districts.map(name => name.to_int() else panic("that's a code"))
    expect summaries(area.findings.filter(finding => finding.comparison.check == :stated_total))
      == drawn_years.flat_map(
        year => Measure.all.flat_map(measure => yearbook.wrong_totals(codes, year, measure))
      )
  }
}
