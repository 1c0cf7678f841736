// What a finding is about. The heading that's printed is made from this, so a claim about a subject
// is about what the user reads.
import time { Year }
import ./calendar { Period, WrittenMonth }
import ./cohorts { Cohorts, long_ago }
import ./counts { Event, Measure }
import ./ledger { Span }

pub type Subject =
  | dated(Event, WrittenMonth)
  | year(Measure, Year)
  | district_year(Text, Measure, Year)  // for one district of a combined area
  | occurred(Event, Period)
  | registered(Event, Period)
  | population(Span, Cohorts)  // at the span's end

fn ages_text(group: Cohorts, year: Year) -> Text {
  youngest = year - 1 - group.last
  oldest = year - 1 - group.first
  if group.first == long_ago {
    "{youngest}+"
  } else if oldest == youngest {
    "{youngest}"
  } else {
    "{youngest}-{oldest}"
  }
}

fn months_text(months: Period) -> Text {
  if months.first == months.last { "{months.first}" } else { "{months.first} to {months.last}" }
}

pub Subject is Shown {
  fn text(self) -> Text {
    match self {
      :dated(event, month) => "{event.plural} dated {month}"
      :year(measure, year) => "{measure.plural} in {year}"
      :district_year(district, measure, year) => "{measure.plural} in {year} ({district})"
      :occurred(event, months) => "{event.plural} in {months_text(months)}"
      :registered(event, months) => "{event.plural} registered in {months_text(months)}"
      :population(span, group) if group == span.everybody() => "population on 1 January {span.end}"
      :population(span, group) =>
        "population aged {ages_text(group, span.end)} on 1 January {span.end}"
    }
  }
}

test "a band of ages is named by both of its ends" {
  subject = Subject.population(Span { start: 2021, end: 2022 }, Cohorts { first: 1977, last: 1981 })
  expect "{subject}" == "population aged 40-44 on 1 January 2022"
}
