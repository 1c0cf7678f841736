// Runs every check on every area. It uses no ports.
import ./areas { Area }
import ./calendar { Period }
import ./counts { Event, Registry }
import ./dates
import ./findings { Finding }

pub data Section { districts: List<Text>, findings: List<Finding> }

pub data Review { period: Period, areas: List<Section> }

pub fn Review.finding_count(self) -> Int { @areas.sum(area => area.findings.size) }

fn check_area(area: Area, period: Period) -> Section {
  counts = area.combined()
  Section {
    districts: area.districts.map(district => district.name),
    findings: Event.all.flat_map(event => dates.check(counts, event, period)),
  }
}

pub fn review(take registry: Registry, period: Period) -> Review {
  Review { period, areas: areas.group(registry, period).map(area => check_area(area, period)) }
}
