// Runs every check on every area. It uses no ports.
import time { Year }
import ./areas { Area }
import ./calendar { Period }
import ./counts { Counts, Event, Registry }
import ./dates
import ./findings { Finding, Skipped }
import ./totals { Sums }

pub data Section { districts: List<Text>, findings: List<Finding>, skipped: Skipped }

// `nation` has the findings about national totals, and lists no districts.
pub data Review { period: Period, areas: List<Section>, nation: Section }

pub fn Review.finding_count(self) -> Int {
  @areas.sum(area => area.findings.size) + @nation.findings.size
}

// What the check of one area needs to know about the whole country.
type Country { period: Period, population_years: List<Year> }

fn Country.check_area(self, area: Area) -> Section {
  counts = area.combined()
  var found = List<Finding>(), skipped = Skipped(), sums = Sums.new()
  for event in Event.all { found.append(dates.check(counts, event, @period)) }
  sums.add(counts)
  found.append(totals.check(counts, sums, @period, @population_years, edit skipped))
  Section { districts: area.districts.map(district => district.name), findings: found, skipped }
}

fn Country.check_nation(self, registry: Registry) -> Section {
  var skipped = Skipped(), sums = Sums.new()
  for _, counts in registry.districts { sums.add(counts) }
  found = totals.check(registry.national_totals, sums, @period, @population_years, edit skipped)
  Section { districts: [], findings: found, skipped }
}

pub fn review(take registry: Registry, period: Period) -> Review {
  country = Country { period, population_years: registry.population_years() }
  nation = country.check_nation(registry)
  Review {
    period,
    areas: areas.group(registry, period).map(area => country.check_area(area)),
    nation,
  }
}
