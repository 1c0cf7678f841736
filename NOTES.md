# Notes

## Open questions
None.

## Rules that must always hold
1. Combining districts preserves every count exactly.
2. Nothing is called deficient when its shortfall fits the district's usual delay, whether it's a
   recent month, a run of empty returns or a year with too few for the population.
3. Where events from before `--from` show longer waits, a month is given that long. But one stray
   old date doesn't excuse a lost month.
4. Groups below the minimum size get arithmetic checks only, and are never accused of statistical
   oddities. That covers a run of empty returns, a year's norm, and the ages of a district that's
   named for rounding.
5. Figures that could all be true are never said to break the population arithmetic, unless more
   events are still unregistered than the delays in the tables suggest.
6. Every finding gives the cells involved, the expected range and the size of the discrepancy, and
   its count really is outside that range.
7. A row that can't be read stops the run. It's never skipped or guessed at.
8. If every stated total of an area's districts equals that district's own cells, none of them is
   called wrong. After the year of the area's last boundary change, every covered total that differs
   from its district's cells is reported.
9. No area is accused for lacking an extra year of population. One that has some population and
   lacks a general year is balanced as if that year's were zero.
10. An area that has at least `--lowest-rate` percent of its norm is never said to have too few for
    its population, and an out-of-date population changes no norm.
11. If some area has births, or deaths, every area that has none is named in the report.
12. The line that says where an area's rounding is worst has the named district's own figures. It
    makes no finding of rounded ages come or go, and changes no count, range or cell.

## Other rules that a user would notice
These are the ones that neither SPEC.md nor README.md gives.

### Tables and dates
- A cell with no row counts as zero, and so does migration if there's no table of it.
- An age of 999, or a blank one, is unknown.
- A table's counts may add up to a trillion at most, and none may be negative.
- A month is a placeholder if it's blank, its year is 0000 or 9999, or its month isn't 01 to 12.
  So are 1899-12, 1900-01 and 1970-01, if they're before `--from`, and so is any year more than
  120 before `--from`'s.
- Any other old date, such as 1901-01 or 1911-11, is believed and isn't reported, as a birth may be
  registered in old age.

### Boundaries and totals
- A boundary change combines districts even if it's after the cut-off, since totals may be restated
  for it. An area's last change is the latest that a chain of them links to it, even if that's after
  the cut-off or between districts that have no counts.
- Stated totals and a norm's events go by year of occurrence, so a faulty month doesn't take an
  event out of its year.
- Where a combined area's totals are added up, a district that states none counts as zero. One
  that's restated for a change before `--from`, as an earlier population's may be, is called wrong.

### Delays and usual sizes
- A month's usual size is the median of the 24 nearest settled months that aren't empty, adjusted
  for its days. Each one's events are first spread over the empty months that are nearest to it.
- A month is settled once 90% of it is typically in, unless it's empty and none of it is due yet. An
  area's months and returns aren't tested until 7 are settled, and 2 of those have events.
- In learning the typical delay, a late event counts as one of 30 at least, however few events are
  old enough to compare it with. In a district that has had fewer, it's one of them all.
- The slowest usual delay is that of the slowest months, leaving out those that hold 3% of events.
  No month counts for more than twice the median one there.
- Old events lower the slowest usual delay, and never the typical one, if they waited longer than
  the slowest allows, beyond luck. They have to have been registered in the period, from the
  office's first batch of 20 or more to its last.
- An old month's late events are taken as a share of an average month's registrations. If they're
  within luck of that, they're taken to be the whole month.
- Late events that every month of the period lacks alike excuse no short month or missing return.
  They do lower the part of a norm that's due.
- An office that has sent just one batch is given a year for its next. One that has sent two is
  given as many more months as the first lost to the start of the period, until a third is due.
- A combined area may be as slow as the slowest usual delay of any district in it whose months
  average the minimum size. A smaller district lends it its typical delay.

### Months and returns
- A return's count has the events whose month of occurrence is faulty, but not those from before
  `--from`.
- An office that reports in batches is never missing a return during its median pause between them.
  Once a later batch has come, a longer run needs half of what was due in it: the run less that
  pause, and one batch at least.
- A run's own late events count if they came in two returns in a row within a year, or in all of
  them, beyond the year before's backlog. Early in the period, the lead that the first returns had
  on the typical delay may count instead.
- Short months in a row make one finding, and so do missing returns in a row.
- Empty returns that are judged as one group are taken at the run's full length. Variation and luck
  are allowed once, on the sum of their usual sizes. The run adds nothing if one of them is already
  reported.
- A swollen month's later neighbor counts with the events that old ones show may still be out for
  it, or were a month ago, up to the size of an average month.

### Rounded ages
- Rounding is tested at ages 23 to 97, and 18 to 47 for mothers. Up to 22% may end in 0 or 5 before
  luck is allowed for. Ages in bands aren't tested for it.
- A round age that a combined area's bands hide is left out for all of its districts, and so are the
  two ages on either side.

### Populations
- A row of zero counts as a row for its year.
- If a population and each of its age groups balance, so must everyone from each group's age up.
  Only the widest such gap is reported.
- The room for late registrations goes by the longest waits in the tables, so any old event that was
  registered since `--from` widens it.
- An office has stopped once it has sent no batch for twice as long as its slowest usual month takes
  to be half in. Its room then counts from its last registration.
- An event whose year is in doubt may or may not count toward a population, and widens its range.
  Its year is in doubt if it's a placeholder, or is after the cut-off or the event's registration.
- Unrecorded moves are a percent of the people who are surely in a group, at whichever end of the
  span it's larger, for each year of the span. Luck is allowed on top.

### Norms
- A district that has no counts still puts the populations of the area that it's linked to out of
  date.
- The low end of a norm's range is the part of it that the area's slowest usual delay has in by the
  cut-off, with the twelve months weighed equally, then `--lowest-rate` percent of that, and then
  less luck. Each step rounds down. The high end is as for a month, but a count above it passes.
- An area that has no births, or no deaths, is given the whole country's delay for its norm. So is
  one whose own are all misdated or from before `--from`, and it keeps any longer waits of its own.

### The report
- An area's wrong totals are listed by year, then measure, then district as in its heading. Its
  years with too few for the population come last, births first, and then by year.
- "Not checked" has its counts first, then any line that the events table has no births or no
  deaths, and then the areas with too little history, in the report's order. For that line, events
  of any date count, and a row of zero doesn't.
- An area with no population at all, or with no span that the period covers, is one of the "areas
  with no population to balance". The first kind has no spans, and lacks no extra years.
- A span that the period doesn't cover is counted once, however many areas have it. A stated total
  that isn't covered is counted once for each area, and once for the country.
