// Checks the totals that the yearbook is going to print against the cells that they sum up.
import time { Year, YearMonth }
import ./areas { Area, District }
import ./calendar { Period }
import ./counts { Cell, Counted, Counts, Measure }
import ./findings { Comparison, Figure, Finding, Range, Skip, Skipped }
import ./subjects { Subject }

// Events go by the year in which they occurred.
spec fn counts_toward(cell: Cell, measure: Measure, year: Year) -> Bool {
  match cell {
    :registration(row) => row.event.measure == measure and row.occurred.year == year
    :population(counted, _) => measure == :population and counted == year
    else => false
  }
}

pub spec fn true_total(cells: [Counted], measure: Measure, year: Year) -> Int {
  cells.sum(cell => if counts_toward(cell.key, measure, year) { cell.value } else { 0 })
}

// What the cells add up to.
pub type Sums { by_year: Map<(Measure, Year), Size> = Map() }

pub fn Sums.new() -> Sums { Sums {} }

pub fn Sums.of(counts: Counts) -> Sums {
  claim every key: (Measure, Year) {
    result.get(key.0, key.1) == true_total(counts.entries(), key.0, key.1)
  }

  var sums = Sums.new()
  sums.add(counts)
  sums
}

pub fn Sums.get(self, measure: Measure, year: Year) -> Size { @by_year.get((measure, year)) else 0 }

pub fn Sums.add(edit self, counts: Counts) {
  claim every key: (Measure, Year) {
    @get(key.0, key.1) == (old self).get(key.0, key.1) + true_total(counts.entries(), key.0, key.1)
  }

  for cell, count in counts.cells {
    invariant every each: (Measure, Year) {
      @get(each.0, each.1) + true_total(_rest.entry_list(), each.0, each.1)
        == (old self).get(each.0, each.1) + true_total(counts.entries(), each.0, each.1)
    }

    key: (Measure, Year) = match cell {
      :registration(row) => (row.event.measure, row.occurred.year)
      :population(year, _) => (:population, year)
      :arrivals(..) | :departures(..) | :stated_total(..) => continue
    }

    @by_year.get_or_insert(key, 0) += count
  }
}

pub spec fn is_covered(
  measure: Measure,
  year: Year,
  period: Period,
  population_years: [Year],
) -> Bool {
  if measure == :population { population_years.has(year) } else { period.has_january(year) }
}

pub spec fn is_about(finding: Finding, measure: Measure, year: Year) -> Bool {
  finding.comparison.check == :stated_total
    and finding.comparison.subject is :year(what, when) | :district_year(_, what, when)
    and (what, when) == (measure, year)
}

pub spec fn is_about_covered(finding: Finding, period: Period, population_years: [Year]) -> Bool {
  finding.comparison.subject is :year(measure, year) | :district_year(_, measure, year)
    and is_covered(measure, year, period, population_years)
}

data Total { year: Year, measure: Measure, stated: Size }

// The totals that can be checked, by year and then by measure.
fn covered_totals(
  stated: Counts,
  period: Period,
  population_years: [Year],
  edit skipped: Skipped,
) -> List<Total> {
  claim every total: Total {
    result.has(total)
      == (stated.cells.get(:stated_total(total.measure, total.year)) == total.stated
        and is_covered(total.measure, total.year, period, population_years))
  }

  var totals = List<Total>()
  for cell, count in stated.cells {
    invariant every each: Total {
      totals.has(each)
        == (stated.cells.get(:stated_total(each.measure, each.year)) == each.stated
          and not _rest.has(:stated_total(each.measure, each.year))
          and is_covered(each.measure, each.year, period, population_years))
    }

    :stated_total(measure, year) = cell else continue
    has_cells = if measure == :population {
      population_years.has(year)
    } else {
      period.first <= YearMonth { year, month: 1 } <= period.last
    }

    if has_cells {
      totals.push(Total { year, measure, stated: count })
    } else {
      skipped.increment(Skip.uncovered_total)
    }
  }

  totals.sort_by(total => (total.year, Int(total.measure)))
  totals
}

spec fn calls_wrong(finding: Finding, subject: Subject) -> Bool {
  finding.comparison.check == :stated_total and finding.comparison.subject == subject
}

spec fn sets_beside(finding: Finding, stated: Int, sum: Int) -> Bool {
  finding.comparison.check == :stated_total
    and finding.comparison.observed == stated
    and finding.comparison.expected.low == sum
    and finding.comparison.expected.high == sum
}

fn compare(subject: Subject, total: Total, sum: Size) -> Finding? {
  claim (result is none) == (total.stated == sum)
  claim if result is some(found) { found.discrepancy() == total.stated - sum }

  if total.stated == sum { return none }
  (what, year) = (total.measure.plural, "{total.year}")
  Finding(Comparison {
    check: :stated_total,
    subject,
    cells: [
      Figure { what: "stated total of {what}", occurred: year, count: total.stated },
      Figure { what, occurred: year, count: sum },
    ],
    observed: total.stated,
    expected: Range.exactly(sum),
    reason: "The stated total isn't the sum of its cells.",
  })
}

// The finding sets a total that was stated beside the sum of its cells.
pub spec fn is_justified_in_nation(finding: Finding, stated: Counts, sums: Sums) -> Bool {
  finding.comparison.subject is :year(measure, year)
    and stated.cells.get(:stated_total(measure, year)) is some(total)
    and sets_beside(finding, total, sums.get(measure, year))
}

pub spec fn misses_none_in_nation(
  findings: [Finding],
  stated: Counts,
  sums: Sums,
  period: Period,
  population_years: [Year],
) -> Bool {
  every cell, total in stated.cells {
    if cell is :stated_total(measure, year)
        and is_covered(measure, year, period, population_years)
        and total != sums.get(measure, year) {
      any finding in findings { calls_wrong(finding, :year(measure, year)) }
    }
  }
}

// `sums` are those of every district's cells.
pub fn check_nation(
  stated: Counts,
  sums: Sums,
  period: Period,
  population_years: [Year],
  edit skipped: Skipped,
) -> List<Finding> {
  claim every finding in result { not finding.comparison.check.is_statistical }
  claim every finding in result { is_justified_in_nation(finding, stated, sums) }
  claim every finding in result { is_about_covered(finding, period, population_years) }
  claim misses_none_in_nation(result, stated, sums, period, population_years)

  totals = covered_totals(stated, period, population_years, edit skipped)
  prove every cell, count in stated.cells {
    if cell is :stated_total(measure, year)
        and is_covered(measure, year, period, population_years) {
      totals.has(Total { year, measure, stated: count })
    }
  }

  totals.filter_map(total => {
    compare(:year(total.measure, total.year), total, sums.get(total.measure, total.year))
  })
}

// The district states a total, and it isn't the sum of the district's own cells.
pub spec fn is_wrong(district: District, measure: Measure, year: Year) -> Bool {
  district.counts.cells.get(:stated_total(measure, year)) is some(total)
    and total != true_total(district.counts.entries(), measure, year)
}

pub spec fn true_area_total(area: Area, measure: Measure, year: Year) -> Int {
  area.districts.sum(district => true_total(district.counts.entries(), measure, year))
}

// Until its last boundary change, a combined area's totals may have been restated.
spec fn is_judged_whole(area: Area, year: Year) -> Bool {
  area.districts.size == 1 or area.has_changed_since(year)
}

spec fn accuses(finding: Finding, district: District, measure: Measure, year: Year) -> Bool {
  is_wrong(district, measure, year)
    and calls_wrong(finding, :district_year(district.name, measure, year))
    and sets_beside(
      finding,
      district.counts.get(:stated_total(measure, year)),
      true_total(district.counts.entries(), measure, year),
    )
}

// Some district's total is wrong, and the finding has either its figures or the whole area's.
pub spec fn is_justified_in_area(finding: Finding, area: Area) -> Bool {
  match finding.comparison.subject {
    :year(measure, year) => is_judged_whole(area, year)
      and (any district in area.districts { is_wrong(district, measure, year) })
      and sets_beside(
        finding,
        areas.total(area.districts, :stated_total(measure, year)),
        true_area_total(area, measure, year),
      )
    :district_year(_, measure, year) => not is_judged_whole(area, year)
      and any district in area.districts { accuses(finding, district, measure, year) }
    else => false
  }
}

// A district that stands alone is only named in its heading.
pub spec fn accuses_district(
  finding: Finding,
  area: Area,
  district: District,
  measure: Measure,
  year: Year,
) -> Bool {
  if area.districts.size == 1 { return calls_wrong(finding, :year(measure, year)) }
  calls_wrong(finding, :district_year(district.name, measure, year))
}

spec fn reports_wrong(findings: [Finding], area: Area, measure: Measure, year: Year) -> Bool {
  every district in area.districts {
    if is_wrong(district, measure, year) {
      if is_judged_whole(area, year) {
        areas.total(area.districts, :stated_total(measure, year))
            == true_area_total(area, measure, year)
          or any finding in findings { calls_wrong(finding, :year(measure, year)) }
      } else {
        any finding in findings {
          calls_wrong(finding, :district_year(district.name, measure, year))
        }
      }
    }
  }
}

pub spec fn misses_none_in_area(
  findings: [Finding],
  area: Area,
  period: Period,
  population_years: [Year],
) -> Bool {
  every key: (Measure, Year) {
    if is_covered(key.0, key.1, period, population_years) {
      reports_wrong(findings, area, key.0, key.1)
    }
  }
}

spec fn has_sums_of(sums: [Sums], area: Area) -> Bool {
  sums.size == area.districts.size and every at, district in area.districts {
    every key: (Measure, Year) {
      sums[at].get(key.0, key.1) == true_total(district.counts.entries(), key.0, key.1)
    }
  }
}

// `total` is what the area's districts state between them, and `sums` has each one's own cells.
fn check_districts(area: Area, sums: [Sums], total: Total) -> List<Finding> {
  proved require has_sums_of(sums, area)
  proved require total.stated
    == areas.total(area.districts, :stated_total(total.measure, total.year))
  claim every finding in result { is_justified_in_area(finding, area) }
  claim every finding in result { is_about(finding, total.measure, total.year) }
  claim reports_wrong(result, area, total.measure, total.year)

  (measure, year) = (total.measure, total.year)
  var found = List<Finding>()
  for at, district in area.districts {
    invariant every finding in found {
      any each in area.districts { accuses(finding, each, measure, year) }
    }

    invariant every each in area.districts[..at] {
      if is_wrong(each, measure, year) {
        any finding in found { accuses(finding, each, measure, year) }
      }
    }

    stated = district.counts.cells.get(:stated_total(measure, year)) else continue
    subject = Subject.district_year(district.name, measure, year)
    found.push(
      compare(subject, Total { year, measure, stated }, sums[at].get(measure, year)) else continue
    )
  }

  if found.is_empty() or (area.districts.size > 1 and not area.has_changed_since(year)) {
    return found
  }

  // Totals may have been restated for new boundaries, so it's only their sum that has to be right.
  whole = compare(:year(measure, year), total, sums.sum(each => each.get(measure, year)))
  if whole is some(finding) { [finding] } else { [] }
}

pub fn check_area(
  area: Area,
  combined: Counts,
  period: Period,
  population_years: [Year],
  edit skipped: Skipped,
) -> List<Finding> {
  proved require area.adds_up_to(combined)
  claim every finding in result { not finding.comparison.check.is_statistical }
  claim every finding in result { is_justified_in_area(finding, area) }
  claim every finding in result { is_about_covered(finding, period, population_years) }
  claim misses_none_in_area(result, area, period, population_years)

  sums = area.districts.map(district => Sums.of(district.counts))
  totals = covered_totals(combined, period, population_years, edit skipped)
  prove every key: (Measure, Year) {
    every district in area.districts {
      if is_covered(key.0, key.1, period, population_years) and is_wrong(district, key.0, key.1) {
        totals.has(Total {
          year: key.1,
          measure: key.0,
          stated: combined.cells.get(:stated_total(key.0, key.1)) else 0,
        })
      }
    }
  }

  var found = List<Finding>()
  for done, total in totals {
    invariant every finding in found { is_justified_in_area(finding, area) }
    invariant every finding in found { is_about_covered(finding, period, population_years) }
    invariant every each in totals[..done] { reports_wrong(found, area, each.measure, each.year) }

    found.append(check_districts(area, sums, total))
  }

  found
}
