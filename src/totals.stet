// Checks the totals that the yearbook is going to print against the cells that they sum up.
import time { Year, YearMonth }
import ./calendar { Period }
import ./counts { Counts, Measure }
import ./findings { Comparison, Figure, Finding, Range, Skip, Skipped }

// What the cells add up to. Events go by the year in which they occurred.
pub type Sums { by_year: Map<(Measure, Year), Int> = Map() }

pub fn Sums.new() -> Sums { Sums {} }

pub fn Sums.add(edit self, counts: Counts) {
  for cell, count in counts.cells {
    key: (Measure, Year) = match cell {
      :registration(row) => (row.event.measure, row.occurred.year)
      :population(year, _) => (:population, year)
      :arrivals(..) | :departures(..) | :stated_total(..) => continue
    }

    @by_year.get_or_insert(key, 0) += count
  }
}

fn is_covered(measure: Measure, year: Year, period: Period, population_years: [Year]) -> Bool {
  if measure == :population { return population_years.has(year) }
  period.first <= YearMonth { year, month: 1 } <= period.last
}

pub fn check(
  stated: Counts,
  sums: Sums,
  period: Period,
  population_years: [Year],
  edit skipped: Skipped,
) -> List<Finding> {
  claim every finding in result { not finding.comparison.check.is_statistical }

  var totals = stated.cells.filter_map((cell, total) => {
    if cell is :stated_total(measure, year) { (year, measure, total) } else { none }
  })

  totals.sort_by(((year, measure, _)) => (year, Int(measure)))
  totals.filter_map(((year, measure, total)) => {
    if not is_covered(measure, year, period, population_years) {
      skipped.increment(Skip.uncovered_total)
      return none
    }

    compare(measure, year, total, sums.by_year.get((measure, year)) else 0)
  })
}

fn compare(measure: Measure, year: Year, total: Int, sum: Int) -> Finding? {
  claim (result is none) == (total == sum)
  claim if result is some(found) { found.discrepancy() == total - sum }

  if total == sum { return none }
  Finding(Comparison {
    check: :stated_total,
    subject: :year(measure, year),
    cells: [
      Figure { what: "stated total of {measure.plural}", occurred: "{year}", count: total },
      Figure { what: measure.plural, occurred: "{year}", count: sum },
    ],
    observed: total,
    expected: Range.exactly(sum),
    reason: "The stated total isn't the sum of its cells.",
  })
}
