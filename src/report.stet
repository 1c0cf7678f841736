// Writes a review for people to read.
import printf
import unicode
import ./delay { percent_text }
import ./findings { Figure, Finding, Range, Rounding, Skip }
import ./review { Review, Section }

fn range_text(range: Range) -> Text {
  if range.low == range.high { return range.low.text().with_commas() }
  "{range.low.text().with_commas()} to {range.high.text().with_commas()}"
}

fn figure_text(figure: Figure) -> Text {
  var label = copy figure.what
  if figure.occurred is some(occurred) { label.add(" {occurred}") }
  if figure.registered is some(registered) { label.add(" registered {registered}") }
  if figure.ages is some(ages) { label.add(" age {ages}") }
  "{label}: {figure.count.with_commas()}"
}

fn worst_text(worst: Rounding) -> Text {
  district = printf.replace_control_chars(worst.district)
  share = "{worst.round.with_commas()} of {worst.tested.with_commas()}"
  "The share is highest in {district}: {share}, or {worst.round * 100 / worst.tested}%."
}

fn finding_text(finding: Finding) -> Text {
  found = finding.comparison
  discrepancy = finding.discrepancy()
  size =
    "{discrepancy.abs().text().with_commas()} too {if discrepancy < 0 { "few" } else { "many" }}"
  subject = printf.replace_control_chars("{found.subject}")  // It may name a district.
  var text = "  {found.check.title}: {subject}\n"
  text.add(
    "    Found {found.observed.with_commas()}, expected {range_text(found.expected)}: {size}.\n"
  )
  text.add("    {found.reason}\n")
  if found.worst is some(worst) { text.add("    {worst_text(worst)}\n") }
  for cell in found.cells { text.add("      {figure_text(cell)}\n") }
  text
}

// District names come from the tables, so they mustn't be able to drive the terminal.
fn area_name(area: Section) -> Text { printf.replace_control_chars(area.districts.join(" + ")) }

fn section_text(heading: Str, section: Section) -> Text {
  if section.findings.is_empty() { return "" }
  "\n{heading}\n{section.findings.map(finding => finding_text(finding)).join("")}"
}

fn short_history_line(area: Section) -> Text? {
  if area.short_history.is_empty() { return none }
  events = area.short_history.map(event => event.plural).join(" and ")
  "  {area_name(area)}: too little history of {events} to tell if a return is missing\n"
}

fn skipped_text(reviewed: Review) -> Text {
  counts = Skip.all.filter_map(skip => {
    count = reviewed.areas.sum(area => area.skipped.get(skip) else 0)
      + (reviewed.nation.skipped.get(skip) else 0)
    if count == 0 { none } else { "  {skip.text}: {count.with_commas()}\n" }
  })

  lines = counts
    + reviewed.absent.map(event => "  the events table has no {event.plural}\n")
    + reviewed.areas.filter_map(area => short_history_line(area))
  if lines.is_empty() { "" } else { "\nNot checked\n{lines.join("")}" }
}

const shown_lags = [0, 1, 2, 3, 6, 12]

fn delays_text(reviewed: Review) -> Text {
  var rows: List<List<Text>> = [["", ""] + shown_lags.map(lag => "+{lag}")]
  for area in reviewed.areas {
    for (event, delay) in area.delays {
      rows.push(
        [area_name(area), event.plural] + shown_lags.map(lag => {
          "{percent_text(delay.typical_share(lag))} ({percent_text(delay.slowest_share(lag))})"
        })
      )
    }
  }

  "\nShare registered, by months after the event: typical (and slowest that's usual)\n"
    + unicode.format_table(rows, [])
}

pub fn text(reviewed: Review, shows_delays: Bool) -> Text {
  districts = reviewed.areas.sum(area => area.districts.size).with_noun("district", "districts")
  var output = "Checked {districts}, from {reviewed.period.first} to {reviewed.period.last}.\n"
  for area in reviewed.areas {
    if area.districts.size > 1 {
      output.add("Combined for boundary changes: {area_name(area)}\n")
    }
  }

  if shows_delays { output.add(delays_text(reviewed)) }
  for area in reviewed.areas { output.add(section_text(area_name(area), area)) }
  output.add(section_text("Whole country", reviewed.nation))
  output.add(skipped_text(reviewed))
  output + "\n{reviewed.finding_count().with_noun("finding", "findings")}.\n"
}
