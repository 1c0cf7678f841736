// Short ways to write a test's tables.
import time { YearMonth }
import ./calendar { Period }
import ./counts { Counts, Registry }
import ./findings { Finding }
import ./tables

pub fn month(text: Str) -> YearMonth { YearMonth.parse(text) else panic("that's a month") }

pub fn period(first: Str, last: Str) -> Period { Period { first: month(first), last: month(last) } }

// Each row is event,district,age,occurred,registered,count.
pub fn events(rows: [Str]) -> Registry {
  var registry = Registry {}
  text = "event,district,age,occurred,registered,count\n{rows.join("\n")}"
  tables.read_events(edit registry, text)
  registry
}

pub fn only_district(registry: Registry) -> Counts {
  [counts] = registry.districts.values() else panic("there's one district")
  counts
}

pub fn summaries(findings: [Finding]) -> List<Text> {
  findings.map(finding => {
    found = finding.comparison
    "{found.check.name}: {found.subject}: {found.observed} not {found.expected.low}..{found.expected.high}"
  })
}
