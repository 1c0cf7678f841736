// Decides which years of population each area is judged by. A year is general if most areas have
// it, so one that doesn't has lost it. Any other is extra, and only binds those that have it in
// full.
import time { Year }
import ./areas { Area }

spec fn has_row(area: Area, year: Year) -> Bool {
  any district in area.districts { district.counts.has_population(year) }
}

spec fn has_any_row(area: Area) -> Bool {
  any year: Year { has_row(area, year) }
}

// More than half of the areas that have any population have a row for the year.
pub spec fn is_general(year: Year, country: [Area]) -> Bool {
  2 * country.count(area => has_row(area, year)) > country.count(area => has_any_row(area))
}

pub spec fn is_extra(year: Year, country: [Area]) -> Bool {
  not is_general(year, country) and any area in country { has_row(area, year) }
}

spec fn has_in_full(area: Area, year: Year) -> Bool {
  every district in area.districts { district.counts.has_population(year) }
}

// The years for which any district has a population.
pub type Census { pub readonly general: List<Year>, pub readonly extra: List<Year> }

fn years_with_row(area: Area) -> Set<Year> {
  claim every year: Year { result.has(year) == has_row(area, year) }

  var years = Set<Year>()
  for district in area.districts { years.add_all(district.counts.population_years()) }
  years
}

pub fn Census.of(country: [Area]) -> Census {
  claim every year: Year { result.general.has(year) == is_general(year, country) }
  claim every year: Year { result.extra.has(year) == is_extra(year, country) }

  var areas_by_year = Map<Year, Int>(), populated = 0
  for done, area in country {
    invariant populated == country[..done].count(each => has_any_row(each))
    invariant every year: Year {
      (areas_by_year.get(year) else 0) == country[..done].count(each => has_row(each, year))
        and areas_by_year.has(year) == any each in country[..done] { has_row(each, year) }
    }

    years = years_with_row(area)
    if not years.is_empty() { populated += 1 }
    spec before = areas_by_year
    for year in years {
      invariant every each: Year {
        is_done = years.has(each) and not _rest.has(each)
        areas_by_year.get(each)
          == if is_done { (before.get(each) else 0) + 1 } else { before.get(each) }
      }

      areas_by_year.increment(year)
    }
  }

  years = areas_by_year.keys().sorted()
  Census {
    general: years.filter(year => 2 * areas_by_year[year] > populated),
    extra: years.filter(year => 2 * areas_by_year[year] <= populated),
  }
}

pub spec fn Census.binds(self, area: Area, year: Year) -> Bool {
  @general.has(year) or (@extra.has(year) and has_in_full(area, year))
}

// The general years and the area's own extra ones, in order.
pub fn Census.years_of(self, area: Area) -> List<Year> {
  claim result.is_sorted()
  claim every year: Year { result.has(year) == @binds(area, year) }

  var own = copy @extra
  for done, district in area.districts {
    invariant every year: Year {
      own.has(year)
        == (@extra.has(year)
          and every each in area.districts[..done] { each.counts.has_population(year) })
    }

    if own.is_empty() { break }
    years = district.counts.population_years()
    own.retain(year => years.has(year))
  }

  (@general + own).sorted()
}

// How many extra years aren't an area's own, given its `years_of`.
pub fn Census.lacking(self, years: [Year]) -> Int { @general.size + @extra.size - years.size }
