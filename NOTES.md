# Notes

## Open questions
None.

## Rules that must always hold
1. Combining districts preserves every count exactly.
2. A recent month is never called deficient when its shortfall fits the district's usual delay.
3. Groups below the minimum size get arithmetic checks only, and are never accused of statistical
   oddities.
4. Figures that could all be true are never said to break the population arithmetic, unless more
   events are still unregistered than the delays in the tables suggest.
5. Every finding gives the cells involved, the expected range and the size of the discrepancy, and
   its count really is outside that range.
6. A row that can't be read stops the run. It's never skipped or guessed at.
7. If every stated total of an area's districts equals that district's own cells, none of them is
   called wrong.
8. After the year of an area's last boundary change, every covered total that differs from its
   district's cells is reported.
9. No area is accused for lacking an extra year of population. One that has some population and
   lacks a general year is balanced as if that year's were zero.
10. An area that has at least `--lowest-rate` percent of its norm is never said to have too few for
    its population.
11. No run of empty returns, and no year with too few for the population, is reported if it's a
    group below the minimum size, or if its shortfall fits the usual delay.
12. If some area has births, or deaths, every area that has none is named in the report.
13. The figures in the line that says where an area's rounding is worst are the named district's own.
14. That line makes no finding of rounded ages come or go, and changes no count, range or cell.
15. Where events from before `--from` show longer waits, a month is given that long. But one stray
    old date doesn't excuse a lost month.
16. No district is named for rounding on fewer ages than the minimum size.
17. An out-of-date population changes no norm.

## Other rules that a user would notice
- A month is a placeholder if it's blank, its year is 0000 or 9999, or its month isn't 01 to 12.
  So are 1899-12, 1900-01 and 1970-01, if they're before `--from`, and so is any year more than
  120 before `--from`'s.
- Any other old date, such as 1901-01 or 1911-11, is believed, as a birth may be registered in old
  age. Such rows aren't reported. They widen the room for late registrations, and may show a
  wait.
- A date such as 9999-99 is an arithmetic matter, so it's reported in a group of any size.
- A group is whatever one test looks at: a month's usual events, those of a run of empty returns, a
  year's norm, or a year's people in the ages that are tested. So a district with 10 deaths a month
  is never told that a month is short, but may be told that four returns in a row are missing.
- Without a migration table, migration is taken to be zero.
- An age of 999, or a blank one, is unknown. A cell with no row counts as zero.
- A table's counts may add up to a trillion at most, and none may be negative.
- A boundary change from before `--from` combines nothing. Every later one does, even after the
  cut-off, since totals may be restated for it.
- An area's last boundary change is the latest that a chain of them links to it, even if that's
  after the cut-off or between districts that have no counts.
- Stated totals go by year of occurrence. Where a combined area's are added up, a district that
  states none counts as zero. One that's restated for a change before `--from`, as an earlier
  population's may be, is called wrong.
- An area's wrong totals are listed by year, then measure, then district as in its heading.
- A month's usual size is the median of the 24 nearest settled months that aren't empty, adjusted
  for its days. Each one's events are first spread over the empty months that are nearest to it.
- A month is settled once 90% of it is typically in, unless it's empty and none of it is due yet. An
  area's months and returns aren't tested until 7 are settled, and 2 of those have events.
- In learning the typical delay, a late event counts as one of 30 at least, however few events are
  old enough to compare it with. In a district that has had fewer, it's one of them all.
- The slowest usual delay is that of the slowest months, leaving out those that hold 3% of events.
  No month counts for more than twice the median one there.
- Old events, from before `--from`, lower the slowest usual delay if they waited longer than it
  allows, beyond luck. They never change the typical delay or a month's events. Only those that were
  registered in the period count, from the office's first real return to its last.
- At each lag, the old month with the most events still out is put down to accident, or as many as
  3% of the period's months if that's more. An old month with fewer than 20 events shows no wait.
- An old month's late events are taken as a share of an average month's registrations. If they're
  within luck of that, they're taken to be the whole month.
- Late events that every month of the period lacks alike excuse no short month or missing return.
  They do lower the part of a norm that's due.
- An office that has sent just one batch is given a year for its next. One that has sent two is
  given as many more months as the first lost to the start of the period, until a third is due.
- A combined area may be as slow as the slowest usual delay of any district in it whose months
  average the minimum size. A smaller district lends it its typical delay.
- A return's count has the events whose month of occurrence is faulty, but not those from before
  `--from`.
- A thin return isn't missing if half of what it lacks has come since, or may still come. So a slow
  district's latest returns aren't judged until later. Nor is it missing if it has what's typical,
  less all that the slowest usual delay may still have out.
- An office that reports in batches is never missing a return during its median pause between them.
  Once a later batch has come, a longer run needs half of what was due in it: the run less that
  pause, and one batch at least.
- The events that have come since are the run's own that were registered later than is typical,
  either in two returns in a row within a year, or in all of them, beyond the year before's backlog.
  Early in the period, the lead that the first returns had on the typical delay may count instead.
- Where most months of occurrence are empty, events of any month can make up for a return, since
  they may bear the wrong date.
- A return that's thin because its events were registered early is reported, though none is lost.
- A doubtful return is excused. So a slow district's lost return can pass if it's one of the
  period's first few, or if a fifth of the district's events take years and as many as it lacks may
  still come.
- Short months in a row make one finding, and so do missing returns in a row.
- An unbroken run of empty returns, of which some are usually below the minimum size, is judged as
  one group at its full length. Variation and luck are allowed once, on the sum of their usual
  sizes, and every excuse above applies. It adds nothing if one of them is already reported.
- A swollen June and July hide each other, as do a December and January, since each is compared with
  its neighbors to spare a hard winter.
- Where old events show longer waits, a swollen month's later neighbor counts with the events that
  may still be out for it, or were a month ago, up to the size of an average month.
- Rounding is tested at ages 23 to 97, and 18 to 47 for mothers. Up to 22% may end in 0 or 5 before
  luck is allowed for. Ages in bands aren't tested for it.
- A round age that a combined area's bands hide is left out for all of its districts, and so are the
  two ages on either side.
- The district that's named for rounding has the highest share of those that are large enough. That
  share may be an ordinary one, if the rounding is all in smaller districts.
- A population is balanced against the area's previous general or own year, however long ago that
  is. A row of zero counts as a row for its year.
- A district that was abolished, or doesn't exist yet, still needs a row for an extra year to be its
  area's own. So after a merger into a new name, the area's extra census is never balanced.
- One district's row makes its whole area count toward a general year. So if the tables hold just
  Ash + Birch, Birch's extra census is general, and the area gets findings for lacking Ash's people.
- An area with no population at all, or with no span that the period covers, is one of the "areas
  with no population to balance". The first kind has no spans, and lacks no extra years.
- A span that the period doesn't cover is counted once, however many areas have it. A stated total
  that isn't covered is counted once for each area, and once for the country.
- If a population and each of its age groups balance, so must everyone from each group's age up.
  Only the widest such gap is reported.
- The room for late registrations is an estimate, which errs toward too much: an office that reports
  yearly gets about a year's events even just after its return. But it can't allow for delays longer
  than any in the tables, and then true figures get a finding.
- That room goes by the longest waits in the tables, so rows that occurred before `--from` and were
  registered since then widen it.
- That room counts from an office's last batch until it has been silent for twice as long as its
  slowest usual month takes to be half in. Then it has stopped, and its last registration counts.
- An event whose year is in doubt may or may not count toward a population, and widens its range.
  Its year is in doubt if it's a placeholder, or is after the cut-off or the event's registration.
- Unrecorded moves are a percent of the people who are surely in a group, at whichever end of the
  span it's larger, for each year of the span. Luck is allowed on top.
- The discrepancy is the distance to the nearest end of the expected range.
- For a norm, an area's population is that of its nearest general or own year that isn't out of
  date, the earlier on a tie. If it has none, or that's zero, it takes no part, and neither do its
  events. Nearness goes by the years' numbers, so 2020 and 2022 are equally near to 2021.
- A district that has no counts still puts the populations of the area that it's linked to out of
  date. Such populations still count toward a general year, and are still balanced.
- A norm's events count as for a stated total, so a faulty month doesn't take one out of its year.
- The other areas' figures are believed. So if a large one's population is far too low, it raises
  the norms of the rest, and sound areas can be said to have too few.
- The low end of a norm's range is the part of it that the area's slowest usual delay has in by the
  cut-off, with the twelve months weighed equally, then `--lowest-rate` percent of that, and then
  less luck. Each step rounds down. The high end is as for a month, but a count above it passes.
- An area that has no births, or no deaths, is given the whole country's delay for its norm. So is
  one whose own are all misdated or from before `--from`, and it keeps any longer waits of its own.
- Years with too few for the population come last in an area, births first, and then by year.
- An area has too little history of births, or of deaths, if its months have no usual size, or
  together hold fewer events than the minimum size. Its empty returns then aren't added up, and it's
  named after the counts in "Not checked", in the report's order.
- If the events table counts no births, or no deaths, one line before those names says so, and no
  area is named for them. Events of any date count there, and a row of zero doesn't.
