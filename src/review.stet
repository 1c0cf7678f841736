// Runs every check on every area. It uses no ports.
import time { Year }
import ./areas { Area }
import ./bunched_months
import ./calendar { Period }
import ./counts { Counts, Event, Registry }
import ./criteria { Criteria }
import ./dates
import ./delay { Delay }
import ./findings { Finding, Skipped, spares_small_groups }
import ./heaping
import ./returns
import ./series { Series }
import ./short_months
import ./totals { Sums }
import ./triangle { Triangle }

pub data Section {
  districts: List<Text>,
  findings: List<Finding>,
  skipped: Skipped,
  delays: List<(Event, Delay)> = [],
}

// `nation` has the findings about national totals, and lists no districts.
pub data Review { period: Period, areas: List<Section>, nation: Section }

pub fn Review.finding_count(self) -> Int {
  @areas.sum(area => area.findings.size) + @nation.findings.size
}

// What the check of one area needs to know about the whole country.
type Country { period: Period, criteria: Criteria, population_years: List<Year> }

fn Country.learn_delay(self, area: Area, event: Event, triangle: Triangle) -> Delay {
  var delay = Delay.learn(triangle)
  if area.districts.size == 1 { return delay }

  // After a merger, the slowest district's office may be the one that registers everything.
  for district in area.districts {
    own = Triangle.of(district.counts, event, @period)
    if own.total() >= @criteria.min_size { delay.allow_for(Delay.learn(own)) }
  }

  delay
}

fn Country.check_area(self, area: Area) -> Section {
  claim spares_small_groups(result.findings, @criteria.min_size)

  counts = area.combined()
  var found = List<Finding>(), skipped = Skipped(), sums = Sums.new()
  var delays = List<(Event, Delay)>()
  for event in Event.all {
    found.append(dates.check(counts, event, @period))
    triangle = Triangle.of(counts, event, @period)
    delay = @learn_delay(area, event, triangle)
    if triangle.total() > 0 { delays.push((event, delay)) }
    series = Series(counts, event, @period, triangle, delay)
    found.append(short_months.check(series, @criteria, edit skipped))
    found.append(returns.check(series, @criteria))
    found.append(bunched_months.check(series, @criteria))
  }

  sums.add(counts)
  found.append(totals.check(counts, sums, @period, @population_years, edit skipped))
  found.append(heaping.check(counts, @period, @criteria, edit skipped))
  Section {
    districts: area.districts.map(district => district.name),
    findings: found,
    skipped,
    delays,
  }
}

fn Country.check_nation(self, registry: Registry) -> Section {
  claim spares_small_groups(result.findings, @criteria.min_size)

  var skipped = Skipped(), sums = Sums.new()
  for _, counts in registry.districts { sums.add(counts) }
  found = totals.check(registry.national_totals, sums, @period, @population_years, edit skipped)
  Section { districts: [], findings: found, skipped }
}

pub fn review(take registry: Registry, period: Period, criteria: Criteria) -> Review {
  // Groups below the minimum size are never accused of statistical oddities.
  claim every area in result.areas { spares_small_groups(area.findings, criteria.min_size) }
  claim spares_small_groups(result.nation.findings, criteria.min_size)

  country = Country { period, criteria, population_years: registry.population_years() }
  nation = country.check_nation(registry)
  Review {
    period,
    areas: areas.group(registry, period).map(area => country.check_area(area)),
    nation,
  }
}
