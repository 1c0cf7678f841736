// Runs every check on every district. It uses no ports.
import ./calendar { Period }
import ./counts { Counts, Event, Registry }
import ./dates
import ./findings { Finding }

pub data Section { districts: List<Text>, findings: List<Finding> }

pub data Review { period: Period, areas: List<Section> }

pub fn Review.finding_count(self) -> Int { @areas.sum(area => area.findings.size) }

fn check_area(counts: Counts, period: Period) -> List<Finding> {
  Event.all.flat_map(event => dates.check(counts, event, period))
}

pub fn review(registry: Registry, period: Period) -> Review {
  areas = registry.districts.keys().sorted().map(name => Section {
    districts: [name],
    findings: check_area(registry.districts[name], period),
  })

  Review { period, areas }
}
