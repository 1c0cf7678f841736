# stray

Checks a registry's district birth and death counts before they go into the yearbook. It finds
rounded ages, placeholder dates, missing returns and totals that can't be reconciled, and allows
for late registration and redrawn boundaries.

## Try it

Build it with `stet release -o out/stray`. Then make up a country with a few planted faults, and
check it:

    python3 demo/make_country.py tmp/country
    cd tmp/country
    ../../out/stray events.csv --from 2019-01 --as-of 2024-02 --boundaries boundaries.csv \
        --population population.csv --migration migration.csv --totals totals.csv

Each finding gives the count, the expected range, the discrepancy and the cells:

    Cliff
      wrong total: deaths in 2020
        Found 1,719, expected 1,710: 9 too many.
        The stated total isn't the sum of its cells.
          stated total of deaths 2020: 1,719
          deaths 2020: 1,710

The report ends with what couldn't be checked. The exit code is 0 for no findings, 1 for some, 2 for
a bad option or table, and 3 if the output was lost. A thousand districts in 3.3 million rows take
a few seconds and about 450 MB.

## Tables

They're CSV files in UTF-8, and only the first is needed. Other columns, such as sex, are ignored,
and rows for the same cell are added up.

| Table | Columns | |
|-|-|-|
| events | `event,district,age,occurred,registered,count` | `event` is `birth` or `death`. A birth has the mother's age. Months are like `2021-03`. |
| `--boundaries` | `month,from,to` | A row for each pair of districts between which territory passed. |
| `--population` | `district,year,age,count` | On 1 January. |
| `--migration` | `district,year,age,arrivals,departures` | By age at the move. |
| `--totals` | `district,year,measure,total` | What the yearbook will print. `measure` is `birth`, `death` or `population`, and the district `*` is the whole country. |

An age is like `42`, `40-44`, `85+` or `unknown`.

| Option | |
|-|-|
| `--from`, `--as-of` | The first month that the tables cover in full, and the last month of registration in them. Both are needed. Keep older events that were registered since `--from` in the table, as they show the longest delays. |
| `--min-size 30` | A smaller group gets arithmetic checks only. |
| `--variation 25` | The percent by which seasons and trends may really move a month. Lower it to find smaller gaps. |
| `--unrecorded-moves 0` | The percent of people who may move in a year without being in the migration table. |
| `--lowest-rate 30` | The least percent of the other areas' birth or death rate that an area may really have. With 0, no area has too few for its population. |
| `--delays` | Also prints the reporting delays that were learned. |

## Findings

Districts that are linked by boundary changes are checked as one area. One fault may show up in
several findings, as when a lost return also breaks the population arithmetic.

A combined area's finding of rounded ages also says which office to write to, as in `The share is
highest in Birch: 96 of 120, or 80%.` That goes by the rows that bear each district's name, for the
finding's year and the ages that it tests. Only a district with `--min-size` of those ages can be
named, and if there's none, the line is left out. A tie goes to the first in the heading.

A stated total is first compared with its own district's cells, and if all of an area's agree for a
year and measure, there's no finding. Otherwise, after the year of the area's last boundary change,
each wrong one is a finding, as in `wrong total: births in 2022 (Ash)`. Up to and in that year they
may have been restated, so they're added up and compared for the whole area. Errors can still cancel
there.

A year of population is *general* if more than half of the areas that have any population have a row
for it. Otherwise it's *extra*, as one city's census is, and it's an area's *own* if every one of its
districts has a row for it. An area's populations are balanced, and their stated totals compared,
for the general years and its own. The country's totals are compared for the general years. So a
year that half of the areas or more have lost is taken for an extra one, and is only counted under
"Not checked". Every population is tested for rounded ages.

| Arithmetic, for any group | |
|-|-|
| placeholder date, impossible date | A month such as `2021-00` or `9999-99`, a registration before its event, or a date after the cut-off. |
| wrong total | A stated total isn't the sum of its cells. |
| population doesn't add up | It isn't the last one, plus births and arrivals, less deaths and departures. There's room for events that may not be registered yet. |
| age group doesn't add up | The same, following each age group as it grows older, or everyone above an age. |

| Statistical, from the minimum size up | |
|-|-|
| rounded ages | Too many of a year's mothers, deaths or population have an age that ends in 0 or 5. |
| missing events | A month of occurrence has fewer events than even the district's slowest usual delay explains. |
| missing return | Too little was registered in a month, and it hasn't come in since. Empty returns in a row are judged as one group, if some are too small to judge alone. |
| likely placeholder month | A January, June, July or December is far above both the usual month and its neighbors. |
| too few for the population | A year's births or deaths are below `--lowest-rate` percent of the area's norm, after allowing for its slowest usual delay. |

A statistical range also allows four standard deviations for luck.

Only a return's own events make up for it: those that had occurred by then, and were registered
later than is typical for months of their size. Half of what it lacks is enough. A month's size is a
guess, from its own count and from the same month in other years. That has limits:

- Where events wait many months, a loss can pass if the season is busier than in other years, or if
  the period has no other year to compare. A late return can likewise be accused in a quiet one.
- Luck blurs it. In a slow district of 100 a month, about 2 in 1,000 lost returns pass, and more do
  in a smaller one.
- An office that sends most events at once, and the rest in batches, has no pause to learn. Its next
  batch can then pass for the events of a lost return. So can any later surplus, where most months
  of occurrence are empty and their events may bear the wrong date.
- Events that may still come count too. So in an office whose events wait up to a year, a return
  that's lost in the last year can pass, and so can a batch that's lost in the first half-year.

A month that has only *stragglers*, and under half of the other months' median, counts as empty in
learning the delay and the usual size. Those are events that waited beyond the first lag by which
90% are in, and after which the next adds under 1%. So a long gap can still lower the usual size if
such events are over a tenth of the area's, or if its months have a few that came on time.

Where events from before `--from` waited longer than the period's own have, a month is given that
long. That has limits:

- The wait has to show in events that were registered since `--from`, and in two months of
  occurrence with 20 events each, or more than 3% of the months in a period of 67 or more. So one
  stray date excuses nothing, however many events have it. But true figures can get a finding if
  only one old month shows their wait, or none.
- Two large stray dates, or an old backlog that was cleared once, are believed. A lost month can
  then pass until it's as old as they were.
- An old month's size isn't known, so it's taken to be average. If the district has grown a lot, or
  its slow months are its quiet ones, too little may be allowed.
- A month's usual size may already lack some of the late events. Then too much is allowed, and a
  month that has lost some of its events can pass, or rarely one that has lost all.

An office's last batch is its latest return that holds half of an average month's events. Less than
that in between doesn't shrink a population's room for late registrations, and nor does another
district in the area, if the office's own months average the minimum size. More is taken for a
batch, and true figures can then get a finding.

An area's *norm* is its population, times the other areas' events that year, divided by their
population. Each population is that of the area's nearest general or own year, and only years that
the period covers from January to December are judged. Ages aren't allowed for, so only a gross
shortfall shows. A small area's thin returns pass unless they're empty.

If a district is on either side of a boundary change from before `--from`, its area's populations up
to and in that year are *out of date*. They count toward no norm, and the nearest of its later years
serves instead. With none, or if that population is zero, the area takes no part, and "Not checked"
doesn't say so.

An area has too little history of births, or of deaths, if its months have no usual size, or
together hold fewer events than the minimum size. Its empty returns then can't be judged together,
so it's named under "Not checked", though it's still compared with its norm. If the events table has
no births at all, or no deaths, one line says so instead.

## What's proved

These hold of the review that's made from any tables, once they've been read. The claims are on
`review` in src/review.stet and on the functions that it names, and src/review_rules.stet gathers
them.

Four things are estimated from the tables, and those estimates are only tested: an area's delay,
with the waits from before `--from`; a month's usual size; whether a thin return is only late; and
the room that a population is given for late registrations. The rules below take them as given. So
a poor estimate can still hide a fault or accuse true figures, as the limits above say.

- **Combining districts preserves every count.** For every cell, the areas add up to what the
  districts did, and an area's count is the sum of its districts'. Two districts share an area just
  if a chain of boundary changes, from `--from` on, links them.
- **Nothing is called deficient if it fits the delay that was learned.** A short month has fewer
  events than the slowest usual delay would have brought. Missing returns hold fewer than is
  typical, even after taking off all that this delay may still have out. Those counts are the
  tables' own, less any events from before `--from`. A year with too few for its population has
  fewer than the slowest usual delay would have brought of its norm. Sparing the pause between an
  office's batches is only tested, and so is giving the country's delay to an area that has none.
- **No statistical finding is about a group below the minimum size.** For rounded ages, that's the
  people whom the tables give a single age in the tested range. For a month or a return it's the
  usual size, for a run of empty returns it's the sum of theirs, and for a year with too few it's
  the norm. A district that's named for the worst rounding has that many tested ages itself.
- **Where a finding of rounded ages names a district, the figures are that district's own,** for the
  finding's year and just the ages that it counts. An area of one district names none. Naming it
  adds or drops no finding, and changes nothing else in one. That one is named if any is large
  enough, and that its share is the highest of those, are only tested.
- **An area that has `--lowest-rate` percent of its norm is never said to have too few for its
  population.** The norm is the one that's defined above, rounded down, from the tables' own counts.
  So it uses no out-of-date population, of that area or another.
- **If some area has births, or deaths, every area that has none is listed as having too little
  history of them.** Which other areas are listed is only tested, and so is printing the list.
- **Figures that could all be true are never said to break the population arithmetic, if the events
  that are still unregistered fit the room that's left for them.** That holds whichever years of
  birth the people in the cells have, whichever events of a doubtful year belong between the two
  populations, and with unrecorded moves up to `--unrecorded-moves` a year. The room can be too
  small even where no more is still to come than usual, as for an office that sends half of its
  events at once and the rest in batches. src/truth.stet defines true figures.
- **A finding of impossible or placeholder dates is for a month that really has one.** NOTES.md
  lists the placeholders. The number of such events that it gives is only tested.
- **If every total that an area's districts state for a year and measure is the sum of that
  district's own cells, none is called wrong.** A finding that names a district has that district's
  figures, and is for a year after the area's last boundary change. The country's total is only
  reported if it isn't the sum of all the cells.
- **No area is accused for lacking an extra year.** Its populations are only balanced, and their
  totals compared, for the general years and its own, and the country's for the general years.
- **These are always reported:**
  - a month of occurrence that has an event with a placeholder or impossible date
  - a stated total that isn't the sum of its cells, if the year's January is in the period or, for a
    population, if it's a general year or the area's own. Up to and in the year of a combined area's
    last boundary change, that's only if the area's totals don't add up either
  - a population that doesn't follow from the one before, even with the room for late registrations
    and unrecorded moves. That's from one of the area's general or own years to the next, if the
    area has any population and the period covers all the months between
  - likewise, an age group that the later population has a row for, if the earlier one has any rows.
    If everyone from that group's age up doesn't balance, there's a finding for those years too
  - an empty month whose usual size reaches the minimum, if 18 events were due after allowing for
    the slowest usual delay and seasons
  - empty returns like that between sound ones, unless they're taken to be only late. A return
    that's wholly lost can be taken for a late one, above all in a slow district
  - a run of empty returns that only reaches the minimum size together, or at least one of them, if
    18 events were usual and due after allowing for seasons. The area has to have enough history,
    and the run mustn't be taken to be only late
  - a full year whose norm is of the minimum size, and whose count is below `--lowest-rate` percent
    of the part that's due, beyond luck
  - a year of the minimum size, if more than 22% of its ages are round, beyond luck, and no district
    of the area has a band that takes in a tested age. So `100+` is covered, but with `85+` a
    population's rounding is only tested
  - a January, June, July or December of the minimum size that's above the usual month and both its
    neighbors, beyond seasons and luck. The later neighbor counts with what old waits may still add
    to it
- **Every finding has cells, and a count that's outside its range** by just the discrepancy that's
  given. Which cells are listed, and the range that's printed, are otherwise only tested.

Also only tested: reading the tables and stopping at a bad row, the options, the odds behind "luck",
months and returns that are thin but not empty being found, the order of the findings, that no
return is reported twice, the counts of what wasn't checked, and printing. The tests use examples,
generated tables and lives, and the made-up country, where every planted fault has to be found and
nothing else. Overflow and indexes are checked at run time, and would stop the program. None of it
has been tried on a real registry's data.
