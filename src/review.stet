// Runs every check on every area. It uses no ports.
import time { Year }
import ./areas { Area }
import ./balance
import ./bunched_months
import ./calendar { Period }
import ./counts { Counts, Event, Registry }
import ./criteria { Criteria }
import ./dates
import ./delay { Delay }
import ./findings { Finding, Skip, Skipped, spares_small_groups }
import ./heaping
import ./ledger { Flows, Span }
import ./returns
import ./series { Series }
import ./short_months
import ./totals { Sums }
import ./triangle { Triangle }

pub data Section {
  districts: List<Text>,
  findings: List<Finding>,
  skipped: Skipped,
  delays: List<(Event, Delay)> = [],
}

// `nation` has the findings about national totals, and lists no districts.
pub data Review { period: Period, areas: List<Section>, nation: Section }

pub fn Review.finding_count(self) -> Int {
  @areas.sum(area => area.findings.size) + @nation.findings.size
}

// What the check of one area needs to know about the whole country.
type Country { period: Period, criteria: Criteria, population_years: List<Year>, spans: List<Span> }

fn Country.learn_delay(self, area: Area, event: Event, triangle: Triangle) -> Delay {
  var delay = Delay.learn(triangle)
  if area.districts.size == 1 { return delay }

  // After a merger, the slowest district's office may be the one that registers everything.
  for district in area.districts {
    own = Triangle.of(district.counts, event, @period)
    if own.total() >= @criteria.min_size { delay.allow_for(Delay.learn(own)) }
  }

  delay
}

fn Country.check_balance(self, counts: Counts, edit skipped: Skipped) -> List<Finding> {
  claim spares_small_groups(result, @criteria.min_size)

  flows = Flows.of(counts, @period)
  if @spans.is_empty() or not flows.has_population() {
    skipped.increment(Skip.no_population)
    return []
  }

  var found = List<Finding>()
  for span in @spans { found.append(balance.check(flows.lines(span), span)) }
  found
}

fn Country.check_area(self, area: Area) -> Section {
  claim spares_small_groups(result.findings, @criteria.min_size)

  counts = area.combined()
  var found = List<Finding>(), skipped = Skipped(), sums = Sums.new()
  var delays = List<(Event, Delay)>()
  for event in Event.all {
    found.append(dates.check(counts, event, @period))
    triangle = Triangle.of(counts, event, @period)
    delay = @learn_delay(area, event, triangle)
    if triangle.total() > 0 { delays.push((event, delay)) }
    series = Series(counts, event, @period, triangle, delay)
    found.append(short_months.check(series, @criteria, edit skipped))
    found.append(returns.check(series, @criteria))
    found.append(bunched_months.check(series, @criteria))
  }

  sums.add(counts)
  found.append(totals.check(counts, sums, @period, @population_years, edit skipped))
  found.append(@check_balance(counts, edit skipped))
  found.append(heaping.check(counts, @period, @criteria, edit skipped))
  Section {
    districts: area.districts.map(district => district.name),
    findings: found,
    skipped,
    delays,
  }
}

fn Country.check_nation(self, registry: Registry, take skipped: Skipped) -> Section {
  claim spares_small_groups(result.findings, @criteria.min_size)

  var sums = Sums.new()
  for _, counts in registry.districts { sums.add(counts) }
  found = totals.check(registry.national_totals, sums, @period, @population_years, edit skipped)
  Section { districts: [], findings: found, skipped }
}

pub fn review(take registry: Registry, period: Period, criteria: Criteria) -> Review {
  // Groups below the minimum size are never accused of statistical oddities.
  claim every area in result.areas { spares_small_groups(area.findings, criteria.min_size) }
  claim spares_small_groups(result.nation.findings, criteria.min_size)

  var skipped = Skipped()
  population_years = registry.population_years()
  spans = balance.spans(population_years, period, edit skipped)
  country = Country { period, criteria, population_years, spans }
  nation = country.check_nation(registry, skipped)
  Review {
    period,
    areas: areas.group(registry, period).map(area => country.check_area(area)),
    nation,
  }
}
