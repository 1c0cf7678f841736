# stray

Stray checks a registry's birth and death counts before they go into the yearbook. It reads tables
of counts by district, age, month of occurrence and month of registration. It finds rounded ages,
placeholder dates, missing returns and totals that can't be reconciled. A *return* is all that a
district's office registered in one month.

It allows for late registration, by learning each district's usual delay. It also allows for redrawn
boundaries, by checking the districts that they link as one *area*.

## Check a country

These commands build the program, make up a country with a few planted faults, and check it. Run
them from the top of this project. They need Stet and Python 3.

    stet release -o out/stray
    python3 demo/make_country.py tmp/country
    cd tmp/country
    ../../out/stray events.csv --from 2019-01 --as-of 2024-02 --boundaries boundaries.csv \
        --population population.csv --migration migration.csv --totals totals.csv

The *period* under review runs from `--from` to the cut-off, `--as-of`. Those two options and the
events table are all that's needed. [Tables and options](#tables-and-options) says how to prepare
your own.

### Read a finding

The report lists its findings by area. This is one of the example's twelve:

    Cliff
      wrong total: deaths in 2020
        Found 1,719, expected 1,710: 9 too many.
        The stated total isn't the sum of its cells.
          stated total of deaths 2020: 1,719
          deaths 2020: 1,710

Under the area's name, the first line says which check failed, and for what. The second gives the
count that was found, the range that was expected, and the distance to its nearest end. The third
gives the reason, and the rest are the cells to look up in your tables. One fault may show up in
several findings, as when a lost return also breaks the population arithmetic.

The report ends with what couldn't be checked, under "Not checked". Read that too, since an area
with no findings may have been too small to judge.

The exit code is 0 if there are no findings, 1 if there are some, 2 for a bad option or table, and 3
if the output was lost.

## What's proved, and what's only tested

None of this has been tried on a real registry's data, and there are known [limits](#limits).

### Proved

These hold for any tables, once they've been read. The words in italics are defined under
[The checks](#the-checks).

- **Combining districts preserves every count.** For every cell, an area's count is the sum of its
  districts', and the areas add up to what the districts did. Two districts share an area just if a
  chain of boundary changes, from `--from` on, links them.
- **Nothing is called deficient if it fits the delay that was learned.** A month that's called short
  has fewer events than the slowest usual delay would have brought. Returns that are called missing
  hold fewer than is typical, even after taking off all that this delay may still have out. Those
  counts are the tables' own, less any events from before `--from`. A year with too few for its
  population has fewer than that delay would have brought of its *norm*.
- **No statistical finding is about a *group* below the minimum size,** and no district is named for
  rounding on fewer tested ages than that.
- **Figures that could all be true are never said to break the population arithmetic,** provided
  that the events that are still unregistered fit the *room* that's left for them. That holds
  whichever years of birth the people in the cells have, whichever events of a doubtful year belong
  between the two populations, and with unrecorded moves up to `--unrecorded-moves` a year.
- **If every total that an area's districts state for a year and measure is the sum of that
  district's own cells, none is called wrong.** A wrong total that names a district has that
  district's figures, and is for a year after the area's last boundary change. The country's total
  is only reported if it isn't the sum of all the cells.
- **A finding of impossible or placeholder dates is for a month that really has one.**
- **Where a finding of rounded ages names a district, the figures are that district's own,** for the
  finding's year and just the ages that it counts. An area of one district names none. Naming it
  adds or drops no finding, and changes nothing else in one.
- **An area that has `--lowest-rate` percent of its norm is never said to have too few for its
  population.** The norm is worked out from the tables' own counts, and uses no population that's
  *out of date*, of that area or another.
- **No area is accused for lacking an *extra* year of population.** Its populations are only
  balanced, and their totals compared, for the *general* years and its *own*. The country's are only
  compared for the general years.
- **If some area has births, or deaths, every area that has none is listed** as having *too little
  history* of them.
- **Every finding has cells, and a count that's outside its range** by just the amount that's given.
- **Each check reports the plain cases of its fault,** under the conditions in
  [What's always reported](#whats-always-reported).

The claims are on `review` in src/review.stet and on the functions that it names.
src/review_rules.stet gathers them, and src/truth.stet defines true figures.

### Only tested

Four things are estimated from the tables: an area's delay, a month's usual size, whether a thin
return is only late, and the room that a population is given for late registrations. The proofs take
those as given, so a poor estimate can still hide a fault or accuse true figures.

These are only tested too:

- The tables and options are read correctly, and a bad row stops the run.
- The odds that are allowed for luck are right.
- Months and returns that are thin, but not empty, are found, and no return is reported twice.
- The pause between an office's batches is spared, and an area with no delay gets the country's.
- A district is named for rounding if any is large enough, and its share is the highest of those.
- A finding lists the right cells, range and number of misdated events, beyond what's said above.
- The findings are in order, "Not checked" is right, and the report is printed correctly.

The tests use examples, generated tables and lives, and the made-up country, where every planted
fault has to be found and nothing else. Overflow and indexes are checked at run time, and would stop
the program. To run the proofs and tests, use `stet prove --thorough` and
`stet test --thorough --scripts`.

## Tables and options

The tables are CSV files in UTF-8. Other columns, such as sex, are ignored, and rows for the same
cell are added up. An age is written like `42`, `40-44`, `85+` or `unknown`, and a month like
`2021-03`. A thousand districts in 3.3 million rows take a few seconds and about 450 MB.

| Table | Columns | What it holds |
|-|-|-|
| events | `event,district,age,occurred,registered,count` | `event` is `birth` or `death`. A birth has the mother's age. |
| `--boundaries` | `month,from,to` | There's a row for each pair of districts between which territory passed. |
| `--population` | `district,year,age,count` | People are counted on 1 January. |
| `--migration` | `district,year,age,arrivals,departures` | People go by their age at the move. |
| `--totals` | `district,year,measure,total` | These are what the yearbook will print. `measure` is `birth`, `death` or `population`, and the district `*` is the whole country. |

| Option and default | What it does |
|-|-|
| `--from` | This is the first month that the tables cover in full. Keep older events that were registered since then in the table, as they show the longest delays. |
| `--as-of` | This is the last month of registration in the tables. |
| `--min-size 30` | A smaller group gets arithmetic checks only. |
| `--variation 25` | Seasons and trends may really move a month by this percent. Lower it to find smaller gaps. |
| `--unrecorded-moves 0` | This percent of people may move in a year without being in the migration table. |
| `--lowest-rate 30` | An area may really have as little as this percent of the other areas' birth or death rate. With 0, no area has too few for its population. |
| `--delays` | The report also gives the delays that were learned. |

## The checks

The arithmetic checks apply to a group of any size.

| Finding | What it means |
|-|-|
| placeholder date, impossible date | An event has a month such as `2021-00` or `9999-99`, was registered before it occurred, or has a date after the cut-off. |
| wrong total | A stated total isn't the sum of its cells. |
| population doesn't add up | It isn't the last one, plus births and arrivals, less deaths and departures. *Room* is left for events that may not be registered yet. |
| age group doesn't add up | The same is true of an age group as it grows older, or of everyone above an age. |

The statistical checks apply from the minimum size up, and allow four standard deviations for luck.

| Finding | What it means |
|-|-|
| rounded ages | Too many of a year's mothers, deaths or population have an age that ends in 0 or 5. |
| missing events | A month of occurrence has fewer events than even the district's slowest usual delay explains. |
| missing return | Too little was registered in a month, and it hasn't come in since. Empty returns in a row are judged as one group, if some are too small to judge alone. |
| likely placeholder month | A January, June, July or December is far above both the usual month and its neighbors. |
| too few for the population | A year's births or deaths are below `--lowest-rate` percent of the area's norm, after allowing for its slowest usual delay. |

A *group* is whatever one check looks at. For rounded ages, it's the people whom the tables give a
single age in the tested range. For a month or a return it's the usual size, for a run of empty
returns it's the sum of theirs, and for a year with too few it's the norm. So a district with 10
deaths a month is never told that a month is short, but may be told that four returns are missing.

NOTES.md has the finer rules, such as which months are placeholders and which ages are tested.

### Totals and populations

A stated total is first compared with its own district's cells, and if all of an area's agree for a
year and measure, there's no finding. Otherwise, after the year of the area's last boundary change,
each wrong one is a finding, as in `wrong total: births in 2022 (Ash)`. Up to and in that year they
may have been restated, so they're added up and compared for the whole area.

A year of population is *general* if more than half of the areas that have any population have a row
for it. Otherwise it's *extra*, as one city's census is, and it's an area's *own* if every one of
its districts has a row for it. An area is balanced from each of its general or own years to the
next. Every population is tested for rounded ages.

A population's room counts from the office's last batch, which is its latest return that holds half
of an average month's events. Less than that in between doesn't shrink the room. Nor does another
district in the area, if the office's own months average the minimum size.

### Rounded ages

A combined area's finding also says which office to write to, as in `The share is highest in Birch:
96 of 120, or 80%.` That goes by the rows that bear each district's name. Only a district with
`--min-size` of the tested ages can be named, and if there's none, the line is left out. A tie goes
to the first in the heading.

### Months and returns

A thin return is only late if half of what it lacks has come since, or may still come. Only its own
events count, which are those that had occurred by then, and were registered later than is typical
for months of their size. But where most months of occurrence are empty, events of any month count,
since they may bear the wrong date.

*Stragglers* are events that waited beyond the first month of delay by which 90% are in, and after
which the next adds under 1%. A month that has only stragglers, and under half of the other months'
median, counts as empty in learning the delay and the usual size.

Where *old events*, from before `--from`, waited longer than the period's own have, a month is given
that long.

An area has *too little history* of births, or of deaths, if its months have no usual size, or
together hold fewer events than the minimum size. Its empty returns then can't be judged together,
so it's named under "Not checked", though it's still compared with its norm. If the events table has
no births at all, or no deaths, one line says so instead.

### Norms

An area's *norm* is its population, times the other areas' events that year, divided by their
population, and rounded down. Only years that the period covers from January to December are judged.

Each population is that of the area's nearest general or own year that isn't out of date. Nearness
goes by the years' numbers, and a tie goes to the earlier. If there's none, or it's zero, the area
takes no part, and neither do its events. An area's populations are *out of date* up to and in the
year of a boundary change from before `--from`, if one of its districts is on either side of it.

### What's always reported

It's proved that each of these gets a finding:

- A month of occurrence has an event with a placeholder or impossible date.
- A stated total isn't the sum of its cells, and the year's January is in the period or, for a
  population, it's a general year or the area's own. Up to and in the year of a combined area's last
  boundary change, the area's totals must fail to add up too.
- A population doesn't follow from the one before, even with the room for late registrations and
  unrecorded moves. That's from one of the area's general or own years to the next, if the area has
  any population and the period covers all the months between.
- An age group that the later population has a row for doesn't follow either, and the earlier one
  has some rows. If everyone from that group's age up doesn't balance, there's a finding for those
  years too.
- A month is empty, its usual size reaches the minimum, and 18 events were due after allowing for
  the slowest usual delay and seasons.
- Returns like that are empty between sound ones, and aren't taken to be only late.
- A run of empty returns only reaches the minimum size together, and 18 events were usual and due
  after allowing for seasons. At least one of them is then reported, if the area has enough history
  and the run isn't taken to be only late.
- A full year's norm is of the minimum size, and its count is below `--lowest-rate` percent of the
  part that's due, beyond luck.
- A year is of the minimum size, more than 22% of its ages are round, beyond luck, and no district
  of the area has a band that takes in a tested age. So `100+` is covered, but with `85+` a
  population's rounding is only tested.
- A January, June, July or December of the minimum size is above the usual month and both its
  neighbors, beyond seasons and luck. The later neighbor counts with what the waits of old events
  may still add to it.

## Limits

Each of these can hide a fault, or get true figures a finding.

### Options

- A table's option that's given twice takes its last value, and the first file is never read.

### Combined districts and age bands

- Combining districts can hide one that goes silent, even just after a renaming.
- One district's age bands can hide another's rounding, and a `65+` row hides rounding above that
  age.
- The district that's named for rounding may have an ordinary share, if the rounding is all in
  smaller districts.
- Wrong totals can cancel, up to and in the year of an area's last boundary change.

### A month's usual size

- A lasting drop can become the usual size, and pass.
- A long gap can lower the usual size if stragglers are over a tenth of the area's events, or if the
  gap's months have a few that came on time.
- A few very late events from the first month can turn off a district's monthly checks. It's then
  named for too little history.
- A hard winter at the cut-off can be called a placeholder month.
- A swollen June and July hide each other, as do a December and January.
- A hamlet can be told of missing returns after one disaster.
- A small area's thin returns pass unless they're empty.

### Telling a lost return from a late one

A doubtful return is excused, so one that's wholly lost can pass, above all in a slow district.

- A month's size is a guess, from its own count and from the same month in other years. So where
  events wait many months, a loss can pass if the season is busier than in other years, or if the
  period has no other year to compare. A late return can likewise be accused in a quiet season.
- Luck blurs it. In a slow district of 100 a month, about 2 in 1,000 lost returns pass, and more do
  in a smaller one.
- An office that sends most events at once, and the rest in batches, has no pause to learn. Its next
  batch can then pass for the events of a lost return. So can any later surplus, where most months
  of occurrence are empty.
- Events that may still come count too, so a slow district's latest returns aren't judged until
  later. In an office whose events wait up to a year, a return that's lost in the last year can
  pass, and so can a batch that's lost in the first half-year. Any lost return can pass if a fifth
  of the events take years, and as many as it lacks may still come.
- A slow district's lost return can pass if it's one of the period's first few.
- A return that's thin because its events were registered early is reported, though none is lost.

### The waits of old events

- A wait has to show in events that were registered since `--from`, and in two months of occurrence
  with 20 events each. From a period of 67 months up, those have to be more than 3% of the period's
  months. So one stray date excuses no month, however many events have it. But true figures can get
  a finding if only one old month shows their wait, or none.
- Two large stray dates, or an old backlog that was cleared once, are believed. A lost month can
  then pass until it's as old as they were.
- An old month's size isn't known, so it's taken to be average. If the district has grown a lot, or
  its slow months are its quiet ones, too little may be allowed.
- A month's usual size may already lack some of the late events. Then too much is allowed, and a
  month that has lost some of its events can pass, or rarely one that has lost all.

### Populations

- The room for late registrations errs toward too much. An office that reports yearly gets about a
  year's events, even just after its return.
- The room can be too small even where no more is still to come than usual, as for an office that
  sends half of its events at once and the rest in batches. It can also be too small if a return
  between batches is large enough to be taken for one, or if delays are longer than any in the
  tables.
- A year that half of the areas or more have lost is taken for an extra one, and is only counted
  under "Not checked".
- A district that was abolished, or doesn't exist yet, needs a row too for an extra year to be its
  area's own. So after a merger into a new name, the area's extra census is never balanced.
- One district's row makes its whole area count toward a general year. So if the tables hold just
  Ash + Birch, Birch's extra census is general, and the area gets findings for lacking Ash's people.

### Too few for the population

- Ages aren't allowed for, so only a gross shortfall shows.
- The other areas' figures are believed. So if a large one's population is far too low, it raises
  the norms of the rest, and sound areas can be said to have too few.
- If an area takes no part for lack of a population, "Not checked" doesn't say so.
