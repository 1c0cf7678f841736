# stray

Checks a registry's district birth and death counts before they go into the yearbook. It finds
rounded ages, placeholder dates, missing returns and totals that can't be reconciled, and allows
for late registration and redrawn boundaries.

## Try it

Build it with `stet release -o out/stray`. Then make up a country with a few planted faults, and
check it:

    python3 demo/make_country.py tmp/country
    cd tmp/country
    ../../out/stray events.csv --from 2019-01 --as-of 2024-02 --boundaries boundaries.csv \
        --population population.csv --migration migration.csv --totals totals.csv

Each finding gives the count, the expected range, the discrepancy and the cells:

    Cliff
      wrong total: deaths in 2020
        Found 1,719, expected 1,710: 9 too many.
        The stated total isn't the sum of its cells.
          stated total of deaths 2020: 1,719
          deaths 2020: 1,710

The report ends with what couldn't be checked. The exit code is 0 for no findings, 1 for some, 2 for
a bad option or table, and 3 if the output was lost. A thousand districts in 3.3 million rows take
under 2 seconds and about 450 MB.

## Tables

They're CSV files in UTF-8, and only the first is needed. Other columns, such as sex, are ignored,
and rows for the same cell are added up.

| Table | Columns | |
|-|-|-|
| events | `event,district,age,occurred,registered,count` | `event` is `birth` or `death`. A birth has the mother's age. Months are like `2021-03`. |
| `--boundaries` | `month,from,to` | A row for each pair of districts between which territory passed. |
| `--population` | `district,year,age,count` | On 1 January. |
| `--migration` | `district,year,age,arrivals,departures` | By age at the move. |
| `--totals` | `district,year,measure,total` | What the yearbook will print. `measure` is `birth`, `death` or `population`, and the district `*` is the whole country. |

An age is like `42`, `40-44`, `85+` or `unknown`.

| Option | |
|-|-|
| `--from`, `--as-of` | The first month that the tables cover in full, and the last month of registration in them. Both are needed. |
| `--min-size 30` | A smaller group gets arithmetic checks only. |
| `--variation 25` | The percent by which seasons and trends may really move a month. Lower it to find smaller gaps. |
| `--unrecorded-moves 0` | The percent of people who may move in a year without being in the migration table. |
| `--delays` | Also prints the reporting delays that were learned. |

## Findings

Districts that are linked by boundary changes are checked as one area. One fault may show up in
several findings, as when a lost return also breaks the population arithmetic.

| Arithmetic, for any group | |
|-|-|
| placeholder date, impossible date | A month such as `2021-00` or `9999-99`, a registration before its event, or a date after the cut-off. |
| wrong total | A stated total isn't the sum of its cells. |
| population doesn't add up | It isn't the last one, plus births and arrivals, less deaths and departures. There's room for events that may not be registered yet. |
| age group doesn't add up | The same, following each age group as it grows older. |

| Statistical, from the minimum size up | |
|-|-|
| rounded ages | Too many of a year's mothers, deaths or population have an age that ends in 0 or 5. |
| missing events | A month of occurrence has fewer events than even the district's slowest usual delay explains. |
| missing return | Too little was registered in a month, and it hasn't come in since. |
| likely placeholder month | A January, June, July or December is far above both the usual month and its neighbors. |

A statistical range also allows four standard deviations for luck.

## What's proved

- **Combining districts preserves every count.** For every cell, the areas add up to what the
  districts did, and an area's count is the sum of its districts'. Which districts are put together
  is only tested.
- **A month of occurrence is never judged short if it has what the usual delay would have brought.**
  An empty one is always judged short if it's of the minimum size and at least 18 events were due
  after allowing for seasons. Learning the delay and the usual size is only tested, and so is the
  allowance for delay in missing returns.
- **No statistical finding is about a group below the minimum size.** Counting the group is only
  tested.
- **A population or an age group that really balances gets no finding,** whichever years of birth
  the people in its cells have. If each cell is surely in the group, it has to balance exactly, apart
  from the room for unrecorded moves. Picking the groups and cells from the tables, and the room for
  late registrations and unrecorded moves, are only tested.
- **Every finding has cells, and a count that's outside its range** by just the discrepancy that's
  given. That they're the right cells is only tested.

Reading the tables, the statistical ranges, and carrying each judgment into the report are only
tested: on examples, on generated tables, and on the made-up country, where every planted fault has
to be found and nothing else. None of it has been tried on a real registry's data.
