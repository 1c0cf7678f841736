// Finds years with far fewer births or deaths than the other areas have for as many people. It
// needs no history, so it can judge an area that has never sent a return.
import time { Year, YearMonth }
import ./areas { Area }
import ./calendar { Period }
import ./census { Census }
import ./chance
import ./counts { Event, Mean }
import ./criteria { Criteria }
import ./delay { Delay, whole }
import ./findings { Comparison, Figure, Finding, Range }
import ./totals { Sums }

// The years that the period covers from January to December.
fn full_years(period: Period) -> List<Year> {
  var years = List<Year>()
  for year in period.first.year..period.last.year + 1 {
    if period.first <= YearMonth { year, month: 1 }
        and YearMonth { year, month: 12 } <= period.last {
      years.push(year)
    }
  }

  years
}

// One area's totals by year, and the years of population that it's judged by.
pub type Annals { sums: Sums, population_years: List<Year> }

pub fn Annals.of(area: Area, census: Census) -> Annals {
  var sums = Sums.new()
  for district in area.districts { sums.add(district.counts) }
  Annals { sums, population_years: census.years_of(area) }
}

// The nearest year of population, and the earlier of two that are equally near.
fn Annals.counted_in(self, year: Year) -> Year? {
  @population_years.min_by(
    counted => 2 * (counted - year).abs() + if counted > year { 1 } else { 0 }
  )
}

// A year's births or deaths, and the people among whom they occurred.
data Rate { events: Size = 0, people: Size = 0 }

// An area that has no people takes no part, and neither do its events.
fn Annals.rate(self, event: Event, year: Year) -> Rate {
  counted = @counted_in(year) else return Rate {}
  people = @sums.get(:population, counted)
  if people == 0 { Rate {} } else { Rate { events: @sums.get(event.measure, year), people } }
}

// The rates of all the areas together, in each full year.
pub type Norms { rates: Map<(Event, Year), Rate> }

pub fn Norms.of(country: [Area], census: Census, period: Period) -> Norms {
  all = country.map(area => Annals.of(area, census))
  var rates = Map<(Event, Year), Rate>()
  for event in Event.all {
    for year in full_years(period) {
      each = all.map(annals => annals.rate(event, year))
      rates[(event, year)] = Rate {
        events: each.sum(rate => rate.events),
        people: each.sum(rate => rate.people),
      }
    }
  }

  Norms { rates }
}

fn Norms.others(self, own: Rate, event: Event, year: Year) -> Rate {
  all = @rates[(event, year)]
  Rate { events: all.events - own.events, people: all.people - own.people }
}

// The shares of the year's twelve months that the slowest usual delay has in, added up.
fn shares_due(delay: Delay, year: Year, period: Period) -> Size {
  since_december = YearMonth { year, month: 12 }.months_until(period.last)
  var shares = 0
  for earlier in 0..12 { shares += delay.slowest_share(since_december + earlier) }
  shares
}

fn expected(norm: Mean, shares: Size, criteria: Criteria) -> Range {
  due = norm * shares / (12 * whole)
  Range {
    low: chance.lowest(due * criteria.lowest_rate / 100),
    high: chance.highest(criteria.raised(norm)),
  }
}

fn Norms.check_year(
  self,
  annals: Annals,
  event: Event,
  year: Year,
  shares: Size,
  criteria: Criteria,
) -> Finding? {
  counted = try annals.counted_in(year)
  own = annals.rate(event, year)
  others = @others(own, event, year)
  if others.people == 0 { return none }
  norm = i128(own.people) * others.events / others.people
  if norm < criteria.min_size { return none }
  range = expected(norm, shares, criteria)
  if own.events >= range.low { return none }
  Finding(Comparison {
    check: :too_few,
    subject: :year(event.measure, year),
    cells: [
      Figure { what: event.plural, occurred: "{year}", count: own.events },
      Figure { what: "population", occurred: "{counted}", count: own.people },
    ],
    observed: own.events,
    expected: range,
    group_size: norm,
    reason: "The other areas have {others.events.with_commas()} among {others.people.with_commas()} people, which would make about {norm.text().with_commas()} here.",
  })
}

pub fn Norms.check(
  self,
  annals: Annals,
  event: Event,
  delay: Delay,
  period: Period,
  criteria: Criteria,
) -> List<Finding> {
  full_years(period).filter_map(year => {
    @check_year(annals, event, year, shares_due(delay, year, period), criteria)
  })
}
