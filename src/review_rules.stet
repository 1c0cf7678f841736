// What a review claims of its findings. Each check's module says which findings it's justified in
// making and which it mustn't miss, and this gathers those for a whole area.
part of review

spec fn Country.books(self, figures: Figures, span: Span) -> Books {
  Books {
    counts: figures.counts,
    period: @period,
    span,
    late: @late(figures.births, figures.deaths, span),
  }
}

spec fn Country.justifies_monthly(self, finding: Finding, counts: Counts, series: Series) -> Bool {
  dates.is_justified(finding, counts, @period)
    or short_months.is_justified(finding, series, @criteria)
    or returns.is_justified(finding, series, @criteria)
    or bunched_months.is_justified(finding, series, @criteria)
}

spec fn Country.justifies_balance(self, finding: Finding, figures: Figures) -> Bool {
  finding.comparison.subject is :population(span, _)
    and balance.is_due(span, figures.population_years, @period)
    and balance.is_justified(finding, @books(figures, span), @criteria)
}

spec fn Country.justifies_too_few(self, finding: Finding, area: Area, figures: Figures) -> Bool {
  @norms.justifies(finding, area, :birth, @delay_for_norm(figures.births), @criteria)
    or @norms.justifies(finding, area, :death, @delay_for_norm(figures.deaths), @criteria)
}

// Each of these names its own kinds of finding, so one kind can't pass as another.
spec fn Country.justifies(self, finding: Finding, area: Area, figures: Figures) -> Bool {
  @justifies_monthly(finding, figures.counts, figures.births)
    or @justifies_monthly(finding, figures.counts, figures.deaths)
    or (totals.is_justified_in_area(finding, area)
      and totals.is_about_covered(finding, @period, figures.population_years))
    or @justifies_balance(finding, figures)
    or (heaping.is_justified(finding, figures.counts, @criteria)
      and heaping.names_fairly(finding, area, figures.counts))
    or @justifies_too_few(finding, area, figures)
}

spec fn Country.misses_no_month(self, found: [Finding], counts: Counts, series: Series) -> Bool {
  dates.misses_none(found, counts, series.event, @period)
    and short_months.misses_none(found, series, @criteria)
    and returns.misses_none(found, series, @criteria)
    and bunched_months.misses_none(found, series, @criteria)
}

// An area with no population at all is listed as not checked.
spec fn Country.misses_no_span(self, found: [Finding], figures: Figures) -> Bool {
  (every year: Year { not figures.counts.has_population(year) }) or every span: Span {
    if balance.is_due(span, figures.population_years, @period) {
      balance.misses_none(found, @books(figures, span), @criteria)
    }
  }
}

spec fn Country.misses_no_year(self, found: [Finding], area: Area, figures: Figures) -> Bool {
  @norms.misses_none(found, area, :birth, @delay_for_norm(figures.births), @criteria)
    and @norms.misses_none(found, area, :death, @delay_for_norm(figures.deaths), @criteria)
}

spec fn Country.misses_none(self, found: [Finding], area: Area, figures: Figures) -> Bool {
  @misses_no_month(found, figures.counts, figures.births)
    and @misses_no_month(found, figures.counts, figures.deaths)
    and totals.misses_none_in_area(found, area, @period, figures.population_years)
    and @misses_no_span(found, figures)
    and heaping.misses_none(found, figures.counts, @period, @criteria)
    and @misses_no_year(found, area, figures)
}

spec fn Country.accuses_fairly(self, found: [Finding], area: Area) -> Bool {
  opaque
  every finding in found { @justifies(finding, area, @figures(area)) }
}

spec fn Country.overlooks_nothing(self, found: [Finding], area: Area) -> Bool {
  opaque
  @misses_none(found, area, @figures(area))
}

// The next five say what must never happen to an area, without going by how it's checked.
spec fn spares_right_totals(found: [Finding], area: Area) -> Bool {
  opaque
  (every finding in found { finding.comparison.check != :stated_total })
    or any district in area.districts {
      any key: (Measure, Year) { totals.is_wrong(district, key.0, key.1) }
    }
}

spec fn Country.reports_wrong_totals(self, found: [Finding], area: Area) -> Bool {
  opaque
  every district in area.districts {
    every key: (Measure, Year) {
      (measure, year) = key
      is_covered = if measure == :population {
        @census.binds(area, year)
      } else {
        @period.has_january(year)
      }

      if is_covered
          and not area.has_changed_since(year)
          and totals.is_wrong(district, measure, year) {
        any finding in found {
          totals.accuses_district(finding, area, district, measure, year)
        }
      }
    }
  }
}

spec fn Country.spares_lacked_years(self, found: [Finding], area: Area) -> Bool {
  opaque
  every finding in found {
    match finding.comparison.subject {
      :population(span, _) => @census.binds(area, span.start) and @census.binds(area, span.end)
      :year(:population, year) | :district_year(_, :population, year) =>
        finding.comparison.check == :rounded_ages or @census.binds(area, year)
      else => true
    }
  }
}

spec fn Country.spares_lowest_rate(self, found: [Finding], area: Area) -> Bool {
  opaque
  every finding in found {
    every event: Event {
      if finding.comparison.check == :too_few
          and finding.comparison.subject is :year(measure, year)
          and measure == event.measure {
        totals.true_area_total(area, measure, year) * 100
          < @norms.norm(area, event, year) * @criteria.lowest_rate
      }
    }
  }
}

spec fn Country.names_the_silent(self, named: [Event], area: Area) -> Bool {
  opaque
  every event: Event {
    if not @absent.has(event)
        and every district in area.districts { district.counts.lacks(event) } {
      named.has(event)
    }
  }
}

spec fn nobody_has(event: Event, registry: Registry) -> Bool {
  every _, counts in registry.districts { counts.lacks(event) }
}

// The findings are just the national totals that aren't the sum of every district's cells.
spec fn Country.judges_nation(self, found: [Finding], registry: Registry) -> Bool {
  stated = registry.national_totals
  totals.misses_none_in_nation(found, stated, national_sums(registry), @period, @census.general)
    and every finding in found {
      totals.is_justified_in_nation(finding, stated, national_sums(registry))
        and totals.is_about_covered(finding, @period, @census.general)
    }
}

spec fn includes(found: [Finding], part: [Finding]) -> Bool {
  every finding in part { found.has(finding) }
}

// More findings never miss what fewer didn't.
proof fn still_no_month(
  country: Country,
  found: [Finding],
  part: [Finding],
  counts: Counts,
  series: Series,
) {
  require includes(found, part) and country.misses_no_month(part, counts, series)
  claim country.misses_no_month(found, counts, series)
}

proof fn still_no_span(country: Country, found: [Finding], part: [Finding], figures: Figures) {
  require includes(found, part) and country.misses_no_span(part, figures)
  claim country.misses_no_span(found, figures)
}

proof fn still_no_year(
  country: Country,
  found: [Finding],
  part: [Finding],
  area: Area,
  figures: Figures,
) {
  require includes(found, part) and country.misses_no_year(part, area, figures)
  claim country.misses_no_year(found, area, figures)
}
