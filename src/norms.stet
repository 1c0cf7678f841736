// Finds years with far fewer births or deaths than the other areas have for as many people. It
// needs no history, so it can judge an area that has never sent a return.
import time { Year, YearMonth }
import ./areas { Area }
import ./calendar { Period }
import ./census { Census }
import ./chance
import ./counts { Event, Mean, Measure }
import ./criteria { Criteria }
import ./delay { Delay, whole }
import ./findings { Comparison, Figure, Finding, Range, spares_small_groups }
import ./totals { Sums, true_area_total }

// The period covers the year from January to December.
pub spec fn is_full(year: Int, period: Period) -> Bool {
  period.has_january(year) and (year < period.last.year or period.last.month == 12)
}

spec fn is_preferred(one: Int, other: Int, year: Int) -> Bool {
  (distance, rival) = (max(one - year, year - one), max(other - year, year - other))
  distance < rival or (distance == rival and one <= other)
}

// A general year of population, or one of the area's own, that isn't out of date.
spec fn serves(counted: Year, area: Area, census: Census) -> Bool {
  census.binds(area, counted) and not area.is_out_of_date(counted)
}

spec fn is_nearest(counted: Year, year: Int, area: Area, census: Census) -> Bool {
  serves(counted, area, census) and every other: Year {
    if serves(other, area, census) { is_preferred(counted, other, year) }
  }
}

spec fn people_of(area: Area, census: Census, year: Year) -> Int {
  counted = (census.general + census.extra).first_where(
    each => is_nearest(each, year, area, census)
  ) else return 0
  true_area_total(area, :population, counted)
}

spec fn events_of(area: Area, census: Census, event: Event, year: Year) -> Int {
  if people_of(area, census, year) == 0 { 0 } else { true_area_total(area, event.measure, year) }
}

fn full_years(period: Period) -> List<Year> {
  claim every year: Year { result.has(year) == is_full(year, period) }

  var years = List<Year>()
  for year in period.first.year..period.last.year + 1 {
    if period.first <= YearMonth { year, month: 1 }
        and YearMonth { year, month: 12 } <= period.last {
      years.push(year)
    }
  }

  years
}

// One area's totals by year, and the years of population that may serve for a norm.
pub type Annals {
  sums: Sums,
  population_years: List<Year>,
  pub readonly area: ProofOnly<Area>,
  pub readonly census: ProofOnly<Census>,
}
  claim every year: Year { @population_years.has(year) == serves(year, @area, @census) }
  claim every key: (Measure, Year) {
    @sums.get(key.0, key.1) == true_area_total(@area, key.0, key.1)
  }

pub fn Annals.of(area: Area, census: Census) -> Annals {
  claim identical(result.area, area) and identical(result.census, census)

  var sums = Sums.new()
  for district in area.districts { sums.add(district.counts) }
  Annals {
    sums,
    population_years: census.years_of(area).filter(year => not area.is_out_of_date(year)),
    area: proof_only(area),
    census: proof_only(census),
  }
}

// The nearest year of population, and the earlier of two that are equally near.
fn Annals.counted_in(self, year: Year) -> Year? {
  claim (result is none) == @population_years.is_empty()
  claim if result is some(counted) {
    @population_years.has(counted)
      and every other in @population_years { is_preferred(counted, other, year) }
  }

  @population_years.min_by(
    counted => 2 * (counted - year).abs() + if counted > year { 1 } else { 0 }
  )
}

// A year's births or deaths, and the people among whom they occurred.
data Rate { events: Size = 0, people: Size = 0 }

// An area that has no people takes no part, and neither do its events.
fn Annals.rate(self, event: Event, year: Year) -> Rate {
  claim result.people == people_of(@area, @census, year)
  claim result.events == events_of(@area, @census, event, year)

  counted = @counted_in(year) else return Rate {}
  people = @sums.get(:population, counted)
  if people == 0 { Rate {} } else { Rate { events: @sums.get(event.measure, year), people } }
}

fn total_rate(
  all: [Annals],
  event: Event,
  year: Year,
  country: ProofOnly<List<Area>>,
  census: ProofOnly<Census>,
) -> Rate {
  proved require all.size == country.size and every at, annals in all {
    identical(annals.area, country[at]) and identical(annals.census, census)
  }

  claim result.people == country.sum(area => people_of(area, census, year))
  claim result.events == country.sum(area => events_of(area, census, event, year))

  var total = Rate {}
  for annals in all {
    rate = annals.rate(event, year)
    total = Rate { events: total.events + rate.events, people: total.people + rate.people }
  }

  total
}

// The rates of all the areas together, in each full year.
pub type Norms {
  rates: Map<(Event, Year), Rate>,
  pub readonly period: Period,
  pub readonly country: ProofOnly<List<Area>>,
  pub readonly census: ProofOnly<Census>,
}
  claim every key, all in @rates {
    all.people == @country.sum(area => people_of(area, @census, key.1))
      and all.events == @country.sum(area => events_of(area, @census, key.0, key.1))
  }

pub fn Norms.of(country: [Area], census: Census, period: Period) -> Norms {
  claim identical(result.country, country) and identical(result.census, census)
  claim result.period == period

  var all = List<Annals>()
  for area in country { all.push(Annals.of(area, census)) }

  var rates = Map<(Event, Year), Rate>()
  for year in full_years(period) {
    for event in Event.all {
      rates[(event, year)] = total_rate(all, event, year, proof_only(country), proof_only(census))
    }
  }

  Norms { rates, period, country: proof_only(country), census: proof_only(census) }
}

// The area's people, times the other areas' events, divided by their people.
pub spec fn Norms.norm(self, area: Area, event: Event, year: Year) -> Int {
  people = people_of(area, @census, year)
  other_people = @country.sum(each => people_of(each, @census, year)) - people
  other_events = @country.sum(each => events_of(each, @census, event, year))
    - events_of(area, @census, event, year)
  if other_people <= 0 { 0 } else { people * other_events / other_people }
}

fn Norms.others(self, own: Rate, event: Event, year: Year) -> Rate {
  all = @rates[(event, year)]
  Rate { events: all.events - own.events, people: all.people - own.people }
}

spec fn true_shares(delay: Delay, year: Year, period: Period) -> Int {
  since_january = (period.last.year - year) * 12 + period.last.month - 1
  range_list(since_january - 11, since_january + 1)
    .sum(lag => if lag < 0 { 0 } else { delay.slowest_share(lag) })
}

// The shares of the year's twelve months that the slowest usual delay has in, added up.
fn shares_due(delay: Delay, year: Year, period: Period) -> Size {
  proved require is_full(year, period)
  claim result == true_shares(delay, year, period) and result <= 12 * whole

  since_december = YearMonth { year, month: 12 }.months_until(period.last)
  var shares = 0
  for lag in since_december..since_december + 12 { shares += delay.slowest_share(lag) }
  shares
}

// The norm is of the minimum size, and the count is below `lowest_rate` percent of the part that's
// due, beyond luck.
spec fn is_too_few(count: Int, norm: Int, shares: Int, criteria: Criteria) -> Bool {
  norm >= criteria.min_size
    and chance.is_below_luck(count, norm * shares / (12 * whole) * criteria.lowest_rate / 100)
}

// Such a count is below `lowest_rate` percent of the whole norm, and doesn't fit the usual delay.
spec fn is_past_excuse(count: Int, norm: Int, shares: Int, criteria: Criteria) -> Bool {
  count * 100 < norm * criteria.lowest_rate and count * 12 * whole < norm * shares
}

fn expected(norm: Mean, shares: Size, criteria: Criteria) -> Range {
  proved require shares <= 12 * whole
  claim every count: Size {
    norm < criteria.min_size or (count < result.low) == is_too_few(count, norm, shares, criteria)
  }

  claim every count: Size {
    count >= result.low or is_past_excuse(count, norm, shares, criteria)
  }

  due = norm * shares / (12 * whole)
  Range {
    low: chance.lowest(due * criteria.lowest_rate / 100),
    high: chance.highest(criteria.raised(norm)),
  }
}

spec fn calls_too_few(finding: Finding, event: Event, year: Year) -> Bool {
  finding.comparison.check == :too_few and finding.comparison.subject == :year(event.measure, year)
}

spec fn Norms.falls_short(
  self,
  area: Area,
  event: Event,
  year: Year,
  delay: Delay,
  criteria: Criteria,
) -> Bool {
  is_full(year, @period)
    and is_too_few(
      true_area_total(area, event.measure, year),
      @norm(area, event, year),
      true_shares(delay, year, @period),
      criteria,
    )
}

// The finding has the area's own count for a year that falls short.
pub spec fn Norms.justifies(
  self,
  finding: Finding,
  area: Area,
  event: Event,
  delay: Delay,
  criteria: Criteria,
) -> Bool {
  :year(_, year) = finding.comparison.subject else return false
  count = true_area_total(area, event.measure, year)
  calls_too_few(finding, event, year)
    and finding.comparison.observed == count
    and @falls_short(area, event, year, delay, criteria)
    and is_past_excuse(count, @norm(area, event, year), true_shares(delay, year, @period), criteria)
}

pub spec fn Norms.misses_none(
  self,
  findings: [Finding],
  area: Area,
  event: Event,
  delay: Delay,
  criteria: Criteria,
) -> Bool {
  every year: Year {
    if @falls_short(area, event, year, delay, criteria) {
      any finding in findings { calls_too_few(finding, event, year) }
    }
  }
}

fn Norms.check_year(
  self,
  annals: Annals,
  event: Event,
  year: Year,
  delay: Delay,
  criteria: Criteria,
) -> Finding? {
  proved require identical(annals.census, @census) and is_full(year, @period)
  claim (result is not none) == @falls_short(annals.area, event, year, delay, criteria)
  claim if result is some(finding) {
    calls_too_few(finding, event, year)
      and finding.spares_small_group(criteria.min_size)
      and @justifies(finding, annals.area, event, delay, criteria)
  }

  counted = try annals.counted_in(year)
  own = annals.rate(event, year)
  others = @others(own, event, year)
  if others.people == 0 { return none }
  norm = i128(own.people) * others.events / others.people
  if norm < criteria.min_size { return none }
  range = expected(norm, shares_due(delay, year, @period), criteria)
  if own.events >= range.low { return none }
  Finding(Comparison {
    check: :too_few,
    subject: :year(event.measure, year),
    cells: [
      Figure { what: event.plural, occurred: "{year}", count: own.events },
      Figure { what: "population", occurred: "{counted}", count: own.people },
    ],
    observed: own.events,
    expected: range,
    group_size: norm,
    reason: "The other areas have {others.events.with_commas()} among {others.people.with_commas()} people, which would make about {norm.text().with_commas()} here.",
  })
}

pub fn Norms.check(
  self,
  annals: Annals,
  event: Event,
  delay: Delay,
  criteria: Criteria,
) -> List<Finding> {
  proved require identical(annals.census, @census)
  claim spares_small_groups(result, criteria.min_size)
  claim every finding in result { @justifies(finding, annals.area, event, delay, criteria) }
  claim @misses_none(result, annals.area, event, delay, criteria)

  full_years(@period).filter_map(year => @check_year(annals, event, year, delay, criteria))
}
