// Checks the totals that the yearbook is going to print against the cells that they sum up.
import time { Year, YearMonth }
import ./calendar { Period }
import ./counts { Cell, Counted, Counts, Measure }
import ./findings { Comparison, Figure, Finding, Range, Skip, Skipped }

// Events go by the year in which they occurred.
spec fn counts_toward(cell: Cell, measure: Measure, year: Year) -> Bool {
  match cell {
    :registration(row) => row.event.measure == measure and row.occurred.year == year
    :population(counted, _) => measure == :population and counted == year
    else => false
  }
}

pub spec fn true_total(cells: [Counted], measure: Measure, year: Year) -> Int {
  cells.sum(cell => if counts_toward(cell.key, measure, year) { cell.value } else { 0 })
}

// What the cells add up to.
pub type Sums { by_year: Map<(Measure, Year), Size> = Map() }

pub fn Sums.new() -> Sums { Sums {} }

pub fn Sums.of(counts: Counts) -> Sums {
  claim every key: (Measure, Year) {
    result.get(key.0, key.1) == true_total(counts.entries(), key.0, key.1)
  }

  var sums = Sums.new()
  sums.add(counts)
  sums
}

pub fn Sums.get(self, measure: Measure, year: Year) -> Size { @by_year.get((measure, year)) else 0 }

pub fn Sums.add(edit self, counts: Counts) {
  claim every key: (Measure, Year) {
    @get(key.0, key.1) == (old self).get(key.0, key.1) + true_total(counts.entries(), key.0, key.1)
  }

  for cell, count in counts.cells {
    invariant every each: (Measure, Year) {
      @get(each.0, each.1) + true_total(_rest.entry_list(), each.0, each.1)
        == (old self).get(each.0, each.1) + true_total(counts.entries(), each.0, each.1)
    }

    key: (Measure, Year) = match cell {
      :registration(row) => (row.event.measure, row.occurred.year)
      :population(year, _) => (:population, year)
      :arrivals(..) | :departures(..) | :stated_total(..) => continue
    }

    @by_year.get_or_insert(key, 0) += count
  }
}

fn is_covered(measure: Measure, year: Year, period: Period, population_years: [Year]) -> Bool {
  if measure == :population { return population_years.has(year) }
  period.first <= YearMonth { year, month: 1 } <= period.last
}

spec fn calls_wrong(finding: Finding, measure: Measure, year: Year) -> Bool {
  finding.comparison.check == :stated_total and finding.comparison.subject == :year(measure, year)
}

// The finding sets a total that was stated beside the sum of its cells.
pub spec fn is_justified(finding: Finding, stated: Counts, sums: Sums) -> Bool {
  finding.comparison.subject is :year(measure, year)
    and finding.comparison.check == :stated_total
    and stated.cells.get(:stated_total(measure, year)) is some(total)
    and finding.comparison.observed == total
    and finding.comparison.expected == Range.exactly(sums.get(measure, year))
}

pub spec fn misses_none(
  findings: [Finding],
  stated: Counts,
  sums: Sums,
  period: Period,
  population_years: [Year],
) -> Bool {
  every cell, total in stated.cells {
    if cell is :stated_total(measure, year)
        and (if measure == :population {
          population_years.has(year)
        } else {
          period.has_january(year)
        })
        and total != sums.get(measure, year) {
      any finding in findings { calls_wrong(finding, measure, year) }
    }
  }
}

pub fn check(
  stated: Counts,
  sums: Sums,
  period: Period,
  population_years: [Year],
  edit skipped: Skipped,
) -> List<Finding> {
  claim every finding in result { not finding.comparison.check.is_statistical }
  claim every finding in result { is_justified(finding, stated, sums) }
  claim misses_none(result, stated, sums, period, population_years)

  var totals = stated.cells.filter_map((cell, total) => {
    if cell is :stated_total(measure, year) { (year, measure, total) } else { none }
  })

  totals.sort_by(((year, measure, _)) => (year, Int(measure)))
  prove every cell, total in stated.cells {
    if cell is :stated_total(measure, year) { totals.has((year, measure, total)) }
  }

  var found = List<Finding>()
  for done, (year, measure, total) in totals {
    invariant every each in totals[..done] {
      if is_covered(each.1, each.0, period, population_years)
          and each.2 != sums.get(each.1, each.0) {
        any finding in found { calls_wrong(finding, each.1, each.0) }
      }
    }

    if is_covered(measure, year, period, population_years) {
      found.push(compare(measure, year, total, sums.get(measure, year)) else continue)
    } else {
      skipped.increment(Skip.uncovered_total)
    }
  }

  found
}

fn compare(measure: Measure, year: Year, total: Size, sum: Size) -> Finding? {
  claim (result is none) == (total == sum)
  claim if result is some(found) { found.discrepancy() == total - sum }

  if total == sum { return none }
  Finding(Comparison {
    check: :stated_total,
    subject: :year(measure, year),
    cells: [
      Figure { what: "stated total of {measure.plural}", occurred: "{year}", count: total },
      Figure { what: measure.plural, occurred: "{year}", count: sum },
    ],
    observed: total,
    expected: Range.exactly(sum),
    reason: "The stated total isn't the sum of its cells.",
  })
}
