// Runs every check on every area. It uses no ports.
import time { Year }
import ./areas { Area }
import ./balance
import ./bunched_months
import ./calendar { Period }
import ./counts { Counts, Event, Registry }
import ./criteria { Criteria }
import ./dates
import ./delay { Delay }
import ./findings { Finding, Skip, Skipped, spares_small_groups }
import ./heaping
import ./ledger { Flows, Late, Span }
import ./outstanding
import ./returns
import ./series { Series }
import ./short_months
import ./totals { Sums }
import ./triangle { Triangle }

pub data Section {
  districts: List<Text>,
  findings: List<Finding>,
  skipped: Skipped,
  delays: List<(Event, Delay)> = [],
}

// `nation` has the findings about national totals, and lists no districts.
pub data Review { period: Period, areas: List<Section>, nation: Section }

pub fn Review.finding_count(self) -> Int {
  @areas.sum(area => area.findings.size) + @nation.findings.size
}

// What the check of one area needs to know about the whole country.
type Country {
  period: Period,
  criteria: Criteria,
  population_years: List<Year>,
  spans: List<Span>,
  delays: Map<Event, Delay>,
}

fn national_delay(registry: Registry, event: Event, period: Period) -> Delay {
  var triangle = Triangle.new(period)
  for _, counts in registry.districts { triangle.add_all(counts, event, period) }
  Delay.learn(triangle)
}

fn Country.learn_delay(self, area: Area, event: Event, triangle: Triangle) -> Delay {
  var delay = Delay.learn(triangle)
  if area.districts.size == 1 { return delay }

  // After a merger, the slowest district's office may be the one that registers everything.
  for district in area.districts {
    own = Triangle.of(district.counts, event, @period)
    if own.total() >= @criteria.min_size { delay.allow_for(Delay.learn(own)) }
  }

  delay
}

fn Country.series(self, area: Area, counts: Counts, event: Event) -> Series {
  triangle = Triangle.of(counts, event, @period)
  Series(counts, event, @period, triangle, @learn_delay(area, event, triangle))
}

fn Country.late(self, all_series: [Series], span: Span) -> Late {
  [births, deaths] = all_series else panic("there's a series for each event")
  Late {
    births: outstanding.at_most(births, span, @delays[:birth], @criteria),
    deaths: outstanding.at_most(deaths, span, @delays[:death], @criteria),
  }
}

fn Country.check_balance(
  self,
  counts: Counts,
  all_series: [Series],
  edit skipped: Skipped,
) -> List<Finding> {
  claim spares_small_groups(result, @criteria.min_size)

  flows = Flows.of(counts, @period)
  if @spans.is_empty() or not flows.has_population() {
    skipped.increment(Skip.no_population)
    return []
  }

  var found = List<Finding>()
  for span in @spans {
    found.append(balance.check(flows, span, @late(all_series, span), @criteria))
  }

  found
}

fn Country.check_area(self, area: Area) -> Section {
  claim spares_small_groups(result.findings, @criteria.min_size)

  counts = area.combined()
  var found = List<Finding>(), skipped = Skipped(), sums = Sums.new()
  all_series = Event.all.map(event => @series(area, counts, event))
  for series in all_series {
    found.append(dates.check(counts, series.event, @period))
    found.append(short_months.check(series, @criteria, edit skipped))
    found.append(returns.check(series, @criteria))
    found.append(bunched_months.check(series, @criteria))
  }

  sums.add(counts)
  found.append(totals.check(counts, sums, @period, @population_years, edit skipped))
  found.append(@check_balance(counts, all_series, edit skipped))
  found.append(heaping.check(counts, @period, @criteria, edit skipped))
  Section {
    districts: area.districts.map(district => district.name),
    findings: found,
    skipped,
    delays: all_series.filter_map(series => if series.triangle.total() == 0 {
      none
    } else {
      (series.event, series.delay)
    }),
  }
}

fn Country.check_nation(self, registry: Registry, take skipped: Skipped) -> Section {
  claim spares_small_groups(result.findings, @criteria.min_size)

  var sums = Sums.new()
  for _, counts in registry.districts { sums.add(counts) }
  found = totals.check(registry.national_totals, sums, @period, @population_years, edit skipped)
  Section { districts: [], findings: found, skipped }
}

pub fn review(take registry: Registry, period: Period, criteria: Criteria) -> Review {
  // Groups below the minimum size are never accused of statistical oddities.
  claim every area in result.areas { spares_small_groups(area.findings, criteria.min_size) }
  claim spares_small_groups(result.nation.findings, criteria.min_size)

  var skipped = Skipped()
  population_years = registry.population_years()
  spans = balance.spans(population_years, period, edit skipped)
  delays = Map.of(Event.all, event => (event, national_delay(registry, event, period)))
  country = Country { period, criteria, population_years, spans, delays }
  nation = country.check_nation(registry, skipped)
  Review {
    period,
    areas: areas.group(registry, period).map(area => country.check_area(area)),
    nation,
  }
}
