// Runs every check on every area. It uses no ports.
part review_rules

import time { Year }
import ./areas { Area }
import ./balance
import ./books { Books }
import ./bunched_months
import ./calendar { Period }
import ./census { Census }
import ./counts { Counts, Event, Measure, Registry }
import ./criteria { Criteria }
import ./dates
import ./delay { Delay }
import ./findings { Finding, Skip, Skipped, spares_small_groups }
import ./heaping
import ./ledger { Flows, Late, Span }
import ./norms { Annals, Norms }
import ./outstanding
import ./returns
import ./series { Series, no_events_no_history }
import ./short_months
import ./totals { Sums, true_total }
import ./triangle { Triangle }

pub data Section {
  districts: List<Text>,
  findings: List<Finding>,
  skipped: Skipped,
  delays: List<(Event, Delay)> = [],
  short_history: List<Event> = [],  // those of which it has too few to tell if a return is missing
}

// `nation` has the findings about national totals, and lists no districts. `absent` has the kinds
// of event that no district has, for which no area is said to have a short history.
pub data Review { period: Period, areas: List<Section>, nation: Section, absent: List<Event> }

pub fn Review.finding_count(self) -> Int {
  @areas.sum(area => area.findings.size) + @nation.findings.size
}

// What the check of one area needs to know about the whole country.
type Country {
  period: Period,
  criteria: Criteria,
  census: Census,
  delays: Map<Event, Delay>,
  norms: Norms,
  absent: List<Event>,
}
  claim identical(@norms.census, @census) and @norms.period == @period

fn national_delay(registry: Registry, event: Event, period: Period) -> Delay {
  var triangle = Triangle.new(period)
  for _, counts in registry.districts { triangle.add_all(counts, event, period) }
  Delay.learn(triangle)
}

fn Country.of(registry: Registry, all: [Area], period: Period, criteria: Criteria) -> Country {
  claim result.period == period and result.criteria == criteria
  claim every year: Year {
    result.census.general.has(year) == census.is_general(year, all)
      and result.census.extra.has(year) == census.is_extra(year, all)
  }

  claim identical(result.norms.country, all)
  claim every event: Event { result.absent.has(event) == nobody_has(event, registry) }

  delays = Map.of(Event.all, event => (event, national_delay(registry, event, period)))
  absent = Event.all.filter(event => {
    not registry.districts.any((_, counts) => counts.has_events(event))
  })

  years = Census.of(all)
  Country { period, criteria, census: years, delays, norms: Norms.of(all, years, period), absent }
}

spec fn Country.allows_for(self, delay: Delay, district: Counts, event: Event) -> Bool {
  own = Triangle.of(district, event, @period)
  every lag: Size {
    (own.total() < @criteria.min_size
        or delay.slowest_share(lag) <= Delay.learn(own).typical_share(lag))
      and (not own.has_months_of(@criteria.min_size)
        or delay.slowest_share(lag) <= Delay.learn(own).slowest_share(lag))
  }
}

fn Country.allow_for(self, edit delay: Delay, district: Counts, event: Event) {
  claim @allows_for(delay, district, event)
  claim every lag: Size { delay.slowest_share(lag) <= (old delay).slowest_share(lag) }

  own = Triangle.of(district, event, @period)
  if own.has_months_of(@criteria.min_size) {
    delay.allow_for(Delay.learn(own))
  } else if own.total() >= @criteria.min_size {
    delay.allow_for(Delay.learn(own).steady())
  }
}

fn Country.learn_delay(self, area: Area, event: Event, triangle: Triangle) -> Delay {
  // An area is allowed its own slowest usual delay, and that of each district whose months are of
  // the minimum size. A smaller district's slowest is mostly luck, so its typical one is allowed.
  claim every lag: Size {
    result.slowest_share(lag) <= Delay.learn(triangle).slowest_share(lag)
  }

  claim every district in area.districts {
    area.districts.size == 1 or @allows_for(result, district.counts, event)
  }

  var delay = Delay.learn(triangle)
  if area.districts.size == 1 { return delay }

  // After a merger, the slowest district's office may be the one that registers everything.
  for district in area.districts { @allow_for(edit delay, district.counts, event) }

  delay
}

fn Country.series(self, area: Area, counts: Counts, event: Event) -> Series {
  claim result.event == event and result.period == @period and result.is_true_to(counts)
  claim result.delay == @learn_delay(area, event, Triangle.of(counts, event, @period))

  triangle = Triangle.of(counts, event, @period)
  Series(counts, event, @period, triangle, @learn_delay(area, event, triangle))
}

fn Country.late(self, births: Series, deaths: Series, span: Span) -> Late {
  Late {
    births: outstanding.at_most(births, span, @delays[:birth], @criteria),
    deaths: outstanding.at_most(deaths, span, @delays[:death], @criteria),
  }
}

// An area's combined counts, its births and deaths month by month, and the years of population that
// it's judged by.
type Figures { counts: Counts, births: Series, deaths: Series, population_years: List<Year> }

fn Country.figures(self, area: Area) -> Figures {
  claim identical(result.counts, area.combined()) and area.adds_up_to(result.counts)
  claim identical(result.births, @series(area, result.counts, :birth))
  claim identical(result.deaths, @series(area, result.counts, :death))
  claim result.population_years == @census.years_of(area)

  counts = area.combined()
  births = @series(area, counts, :birth)
  deaths = @series(area, counts, :death)
  Figures { counts, births, deaths, population_years: @census.years_of(area) }
}

fn Country.check_months(
  self,
  counts: Counts,
  series: Series,
  edit skipped: Skipped,
) -> List<Finding> {
  claim spares_small_groups(result, @criteria.min_size)
  claim every finding in result { @justifies_monthly(finding, counts, series) }
  claim @misses_no_month(result, counts, series)

  dates.check(counts, series.event, @period)
    + short_months.check(series, @criteria, edit skipped)
    + returns.check(series, @criteria)
    + bunched_months.check(series, @criteria)
}

fn Country.check_balance(
  self,
  figures: Figures,
  edit skipped: Skipped,
  edit uncovered: Set<Span>,
) -> List<Finding> {
  claim spares_small_groups(result, @criteria.min_size)
  claim every finding in result { @justifies_balance(finding, figures) }
  claim @misses_no_span(result, figures)

  flows = Flows.of(figures.counts, @period)
  if not flows.has_population() {
    skipped.increment(Skip.no_population)
    return []
  }

  skipped[:lacked_extra_year] = @census.lacking(figures.population_years)
  spans = balance.spans(figures.population_years, @period, edit uncovered)
  if spans.is_empty() { skipped.increment(Skip.no_population) }

  var found = List<Finding>()
  for done, span in spans {
    invariant every finding in found { @justifies_balance(finding, figures) }
    invariant every each in spans[..done] {
      balance.misses_none(found, @books(figures, each), @criteria)
    }

    found.append(balance.check(flows, span, @late(figures.births, figures.deaths, span), @criteria))
  }

  found
}

// An area that has no events of the period to learn a delay from is also given the whole country's.
fn Country.delay_for_norm(self, series: Series) -> Delay {
  var delay = series.delay.of_all_events(@period.size())
  if series.triangle.total() == 0 { delay.allow_for(@delays[series.event]) }
  delay
}

fn Country.check_norms(self, area: Area, figures: Figures) -> List<Finding> {
  claim spares_small_groups(result, @criteria.min_size)
  claim every finding in result { @justifies_too_few(finding, area, figures) }
  claim @misses_no_year(result, area, figures)

  annals = Annals.of(area, @census)
  @norms.check(annals, :birth, @delay_for_norm(figures.births), @criteria)
    + @norms.check(annals, :death, @delay_for_norm(figures.deaths), @criteria)
}

fn Country.check_figures(
  self,
  area: Area,
  figures: Figures,
  edit skipped: Skipped,
  edit uncovered: Set<Span>,
) -> List<Finding> {
  proved require area.adds_up_to(figures.counts)
  claim spares_small_groups(result, @criteria.min_size)
  claim every finding in result { @justifies(finding, area, figures) }
  claim @misses_none(result, area, figures)

  counts = figures.counts
  births = @check_months(counts, figures.births, edit skipped)
  deaths = @check_months(counts, figures.deaths, edit skipped)
  stated = totals.check_area(area, counts, @period, figures.population_years, edit skipped)
  unbalanced = @check_balance(figures, edit skipped, edit uncovered)
  rounded = heaping.check(area, counts, @period, @criteria, edit skipped)
  too_few = @check_norms(area, figures)

  // Whatever one check found is still there once they're all put together.
  spec all = births + deaths + stated + unbalanced + rounded + too_few
  prove includes(all, births) and includes(all, deaths) and includes(all, stated)
  prove includes(all, unbalanced) and includes(all, rounded) and includes(all, too_few)
  proof still_no_month(self, all, births, counts, figures.births)
  proof still_no_month(self, all, deaths, counts, figures.deaths)
  proof still_no_span(self, all, unbalanced, figures)
  proof still_no_year(self, all, too_few, area, figures)
  births + deaths + stated + unbalanced + rounded + too_few
}

fn Country.short_history(self, area: ProofOnly<Area>, figures: Figures) -> List<Event> {
  proved require area.adds_up_to(figures.counts)
  proved require figures.births.event == :birth and figures.births.is_true_to(figures.counts)
  proved require figures.deaths.event == :death and figures.deaths.is_true_to(figures.counts)
  claim @names_the_silent(result, area)

  // What all of its districts lack, the area lacks.
  prove every event: Event {
    if (every district in area.districts { district.counts.lacks(event) }) {
      figures.counts.lacks(event)
    }
  }

  // A series that has no events is below any minimum size.
  proof no_events_no_history(figures.births, figures.counts, @criteria.min_size)
  proof no_events_no_history(figures.deaths, figures.counts, @criteria.min_size)
  Event.all.filter(event => {
    series = if event == :birth { figures.births } else { figures.deaths }
    not @absent.has(event) and not series.has_history(@criteria.min_size)
  })
}

// The spans that the period doesn't cover are added to `uncovered`, as each is only counted once.
fn Country.check_area(self, area: Area, edit uncovered: Set<Span>) -> Section {
  claim spares_small_groups(result.findings, @criteria.min_size)
  claim result.districts == area.districts.map(district => district.name)
  claim @accuses_fairly(result.findings, area) and @overlooks_nothing(result.findings, area)
  claim spares_right_totals(result.findings, area)
  claim @reports_wrong_totals(result.findings, area)
  claim @spares_lacked_years(result.findings, area)
  claim @spares_lowest_rate(result.findings, area)
  claim @names_the_silent(result.short_history, area)

  figures = @figures(area)
  var skipped = Skipped()
  found = @check_figures(area, figures, edit skipped, edit uncovered)
  var delays = List<(Event, Delay)>()
  for event in Event.all {
    series = if event == :birth { figures.births } else { figures.deaths }
    if series.triangle.total() > 0 { delays.push((event, series.delay)) }
  }

  Section {
    districts: area.districts.map(district => district.name),
    findings: found,
    skipped,
    delays,
    short_history: @short_history(proof_only(area), figures),
  }
}

fn national_sums(registry: Registry) -> Sums {
  claim every key: (Measure, Year) {
    result.get(key.0, key.1)
      == registry.districts.values().sum(counts => true_total(counts.entries(), key.0, key.1))
  }

  var sums = Sums.new()
  for _, counts in registry.districts { sums.add(counts) }
  sums
}

fn Country.check_nation(self, registry: Registry) -> Section {
  claim spares_small_groups(result.findings, @criteria.min_size)
  claim @judges_nation(result.findings, registry)

  var skipped = Skipped()
  sums = national_sums(registry)
  found =
    totals.check_nation(registry.national_totals, sums, @period, @census.general, edit skipped)
  Section { districts: [], findings: found, skipped }
}

pub fn review(take registry: Registry, period: Period, criteria: Criteria) -> Review {
  spec grouped = areas.group(old registry, period)
  spec country = Country.of(old registry, grouped, period, criteria)

  // Groups below the minimum size are never accused of statistical oddities.
  claim every area in result.areas { spares_small_groups(area.findings, criteria.min_size) }
  claim spares_small_groups(result.nation.findings, criteria.min_size)

  // Each area has its own section.
  claim result.areas.size == grouped.size
  claim every at, area in grouped {
    result.areas[at].districts == area.districts.map(district => district.name)
  }

  // No finding goes against the usual delay, the minimum size or figures that could all be true.
  claim every at, area in grouped { country.accuses_fairly(result.areas[at].findings, area) }

  // Whatever each check is bound to find is in the review.
  claim every at, area in grouped { country.overlooks_nothing(result.areas[at].findings, area) }
  claim country.judges_nation(result.nation.findings, old registry)

  // If each total that an area's districts state is right, none is called wrong. After the year of
  // its last boundary change, each wrong one is.
  claim every at, area in grouped { spares_right_totals(result.areas[at].findings, area) }
  claim every at, area in grouped {
    country.reports_wrong_totals(result.areas[at].findings, area)
  }

  // No area is accused for lacking an extra year of population.
  claim every at, area in grouped { country.spares_lacked_years(result.areas[at].findings, area) }

  // An area that has `lowest_rate` percent of its norm is never said to have too few. The norm is
  // worked out from all the other areas.
  claim every at, area in grouped { country.spares_lowest_rate(result.areas[at].findings, area) }
  claim identical(country.norms.country, grouped)

  // If some district has births, or deaths, every area that has none is named.
  claim every event: Event { result.absent.has(event) == nobody_has(event, old registry) }
  claim result.absent == country.absent
  claim every at, area in grouped {
    country.names_the_silent(result.areas[at].short_history, area)
  }

  all = areas.group(registry, period)
  checker = Country.of(registry, all, period, criteria)
  var nation = checker.check_nation(registry)
  drop(registry)  // The areas have their own copy of its counts.
  prove identical(checker, country) and identical(all, grouped)
  var sections = List<Section>(), uncovered = Set<Span>()
  for done, area in all {
    // Each section so far is fair to its area, and overlooks nothing in it.
    invariant sections.size == done
    invariant every at in 0..done { country.accuses_fairly(sections[at].findings, grouped[at]) }
    invariant every at in 0..done {
      country.overlooks_nothing(sections[at].findings, grouped[at])
    }

    // The other promises are only here to make the proof quicker.
    invariant every at in 0..done {
      country.reports_wrong_totals(sections[at].findings, grouped[at])
        and spares_right_totals(sections[at].findings, grouped[at])
        and country.spares_lacked_years(sections[at].findings, grouped[at])
        and country.spares_lowest_rate(sections[at].findings, grouped[at])
        and country.names_the_silent(sections[at].short_history, grouped[at])
    }

    sections.push(checker.check_area(area, edit uncovered))
  }

  nation.skipped[:uncovered_population] = uncovered.size
  Review { period, areas: sections, nation, absent: checker.absent }
}
