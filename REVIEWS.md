# Reviews

## 2027-01-09, of 6d611f4

Three bugs were found. Nothing was changed in the program, and no real data was tried.

Tried:
- About 50,000 simulated true districts and pairs, of many sizes, seasons, delays, batches and
  yearly closures. Besides bug 2, a few in 1,000 got a finding, mostly in periods under two years or
  with seasons at the very limit of `--variation`. Two had a return called missing that was only
  late.
- Thousands with one return lost, and 15,000 with and without one stray old date. That date never
  changed the exit code.
- 30,000 junk tables with extreme counts and options. None caused a panic.
- Odd CSV: a BOM, CRs, ragged rows, stray quotes, control characters, a repeated header and a pipe.
- 1,000 districts, which took 2 s, or 19 s with `--from` mistyped by 1,000 years.

This writes the bugs' tables. Each is run with `--from 2019-01`.

```python
def month(m): return f"{2019 + m // 12}-{m % 12 + 1:02}"
def write(name, rows):  # occurred, registered, count, with months counted from 2019-01
    with open(name, "w") as file:
        print("event,district,age,occurred,registered,count", file=file)
        for o, r, n in rows: print(f"death,Ash,,{month(o)},{month(r)},{n}", file=file)

sizes = [2300, 2260, 2150, 2000, 1850, 1740, 1700, 1740, 1850, 2000, 2150, 2260]
write("1a.csv", [(o, o + lag, sizes[o % 12] * percent // 100) for o in range(-5, 62)
                 for lag, percent in enumerate([10, 25, 30, 20, 10, 5])
                 if 0 <= o + lag <= 61 and o + lag != 37])
rows = [(o, (o + lag) // 3 * 3 + 2, 100) for o in range(-11, 62) for lag in range(12)]
write("1b.csv", [row for row in rows if 0 <= row[1] <= 61 and row[1] != 47])

rows = [(o, (o + lag) // 12 * 12 + 11, n)
        for o in range(-12, 59) for lag, n in [(0, 950), (12, 50)]]
write("2.csv", [row for row in rows if 0 <= row[1] <= 58] + [(58, 58, 1)])
with open("2-population.csv", "w") as file:
    print("district,year,age,count", file=file)
    for y in range(5): print(f"Ash,{2019 + y},,{1_000_000 - 12_000 * y}", file=file)

write("3.csv", [(m, m, 40) for m in range(60) if not 24 <= m < 36] + [(0, 59, 5)])
```

### Bug 1. A wholly lost return passes, with no warning

- **Input:** `1a.csv --as-of 2024-02`. A monthly office has about 2,000 deaths a month, with the
  made-up country's own slow delay and 15% seasons, and no noise. Its return for 2022-02 is lost,
  and the 2,201 deaths in it never come.
- **Right:** `missing return: deaths registered in 2022-02`, as there is if 2022-01 or 2022-03 is
  lost instead. Nothing has come since. It isn't one of the first three returns and no event takes
  over five months, so neither exception in NOTES.md applies.
- **Got:** `0 findings.` and exit code 0. "Not checked" doesn't name Ash. `--variation 10` is the
  same.
- It isn't a narrow case. With that delay and 1,200 a month, each year's February passes, and with
  seasons of 25%, so do 30 of the first 50 returns. With noise, 100 deaths a month and 80% in within
  a month, 4 of 25 lost returns passed.
- It needs no seasons either. In `1b.csv --as-of 2024-02`, a quarterly office has 1,200 deaths every
  month, which wait 0 to 11 months. Its batch of 3,600 for 2022-12 is lost, and there's no finding.

### Bug 2. One registration between an office's batches gets a true population accused

- **Input:** `2.csv --as-of 2023-11 --population 2-population.csv`. An office reports each December.
  Of each month's 1,000 deaths, 950 go in that year's batch and 50 in the next year's. One more
  death occurred in 2023-11, and was registered at once. Every figure is true.
- **Right:** no finding, by rule 4 in NOTES.md. Just 600 of 2022's deaths are still out, and every
  earlier year in the table had 600 out at that age. Without the one row there is no finding, and
  that row has nothing to do with 2022.
- **Got:** `population doesn't add up: population on 1 January 2023`, with `Found 952,000, expected
  952,118 to 952,600` and `deaths that may not be registered yet: 482`.
- The same happens without that row if a boundary change joins Ash to a village that registers 10
  deaths a month at once. Quarterly and half-yearly offices get it too, at some cut-offs.

### Bug 3. Five late deaths turn off five years of monthly checks

- **Input:** `3.csv --as-of 2023-12`. A district has 40 deaths a month, each registered at once, and
  all of 2021 is lost. Five more, dated 2019-01, were registered in 2023-12.
- **Right:** `missing events` and `missing return` for 2021-01 to 2021-12, as there are without that
  row. 1,920 of the 1,925 deaths were registered in their own month, so that's the usual delay.
- **Got:** `0 findings.` and exit code 0. `--delays` says that 89% are typically in after a year.
  "Not checked" does name Ash, but for "too little history", though it has 48 full months.
- The row also hides a population that's 60 too low in 2022 (with 2021's deaths put back), and
  nothing warns of that. A district of 1,000 a month loses its monthly checks to 150 such deaths.

### For the owner to decide

README.md or NOTES.md allows each of these, and each was seen. The first six give no finding and no
warning. The periods are about five years.

1. A city of 10,000 deaths a month sends nothing for the last 11 months. That passes if a boundary
   change, four years before, joined it to a village of 30 a month that reports yearly.
2. A district of 250 a month sends nothing for two years. That passes if it was ever joined to one
   of 1,000, though its rows bore its own name until then.
3. Two stray dates, 1901-01 and 1911-11, with just 20 deaths each, excuse six lost months in a
   district of 40 a month. Neither date is reported.
4. One row of 1,000 deaths dated 1901-01 hides a population that's 200 too low, in a district of
   1,000 a month. So one stray date excuses no month, but it does excuse wrong arithmetic.
5. A June and July that are both four times the usual size pass. So does a March return that's in
   the table twice.
6. A slow district's lost first return passes, even with no seasons. So do two totals that are 1,000
   too high and 1,000 too low, in the year of their area's boundary change.
7. 71% of a city's 21,000 ages are round. That passes if it's joined to a district of 2,000 people
   in five-year bands, and only adds one to "years with too few single ages".
8. If that city is joined to a district that has one person, aged 40, the report says `The share is
   highest in Birch: 1 of 1, or 100%.` The ticket asks for that, but it names the wrong office, and
   SPEC.md says that a group below the minimum size is never accused.
9. Sound figures can get findings: a return whose events came a month early; an area whose only
   neighbor's population is ten times too low; recent months whose wait only one old month shows;
   and Ash + Birch, if it's the only area and Birch has an extra census.
10. Where one of two areas has lost a year's population, that's only counted as an extra year.

## 2027-01-09, second review, of 2de4f8a

Two more bugs were found, and the numbers go on from the review above. The program is as it was
then, so bugs 1 to 3 still stand. No real data was tried.

Tried:
- Outages of 6 to 36 months, whole or partial, at the period's start, middle and end.
- 200 cuts of the sound made-up country, with other periods, mixed age bands, missing years of
  population, more boundary changes and unrecorded moves. They gave bug 5 and gap 16.
- About 1,700 true areas with irregular batches, offices on different cycles, a drive for late
  registrations, or a trend. Four had a finding, all with batches 11 to 13 months apart.
- 3,570 printed cells, against sums taken from the tables. All agreed.
- A link, a pipe, its own report as input, closed output, and files that were empty, cut short or
  not UTF-8. None did harm, though a cut inside the last count can't be seen.
- 36,000 districts, apart or all in one area, and 200 over 50 years. Each took under 3 s.

This writes the bugs' tables. Each is run with `--from 2019-01`.

```python
def month(m): return f"{2019 + m // 12}-{m % 12 + 1:02}"
def write(name, rows):  # district, occurred, registered, count, with months counted from 2019-01
    with open(name, "w") as file:
        print("event,district,age,occurred,registered,count", file=file)
        for d, o, r, n in rows: print(f"death,{d},,{month(o)},{month(r)},{n}", file=file)

def office(by_lag, lost):  # a month's deaths by lag, and the returns that never came
    return [("Ash", o, o + lag, n) for o in range(-36, 62) for lag, n in by_lag.items()
            if 0 <= o + lag <= 61 and o + lag not in lost]
write("4a.csv", office({0: 100, 1: 250, 2: 300, 3: 200, 4: 100, 5: 50, 24: 1}, range(24)))
write("4b.csv", office({0: 2000, 24: 1}, range(18, 42)))

write("5.csv", [(d, m, m, n) for m in range(60) for d, n in [("Ash", 100), ("Daleby", 200)]])
with open("5-population.csv", "w") as file:
    print("district,year,age,count", file=file)
    for d in ["Ash", "Dale", "Ely"]: print(f"{d},2018,,100000", file=file)
with open("5-boundaries.csv", "w") as file:
    print("month,from,to\n2018-07,Dale,Daleby\n2018-07,Ely,Daleby", file=file)
```

### Bug 4. One late death a month hides two years of lost returns

- **Input:** `4a.csv --as-of 2024-02`. A monthly office has 1,000 deaths a month with the made-up
  country's slow delay, and one more that waits two years. Every return of 2019 and 2020 is lost,
  and the 24,024 deaths in them never come.
- **Right:** `missing return: deaths registered in 2019-01 to 2020-12`, and `missing events` for
  those years, as there are without `24: 1`. Nothing at all was registered for 24 months, and the
  next 38 show what's usual.
- **Got:** `0 findings.` and exit code 0. "Not checked" doesn't name Ash, and only counts 19 months
  "below the minimum size". With the made-up country's own noise, seasons and 0.3% of stragglers,
  42 of 100 such districts passed. A yearly population does show the loss, if there is one.
- A gap in the middle is found, but with the wrong cells and size. In `4b.csv --as-of 2024-02`, the
  24 returns from 2020-07 to 2022-06 are lost, with 48,024 deaths. The report names only 2020-07 and
  2022-05 to 2022-06, as 641 and 1,036 too few. It says nothing of the 21 empty returns between.

### Bug 5. A district that was merged before `--from` is accused of having no deaths

- **Input:** `5.csv --as-of 2023-12 --population 5-population.csv --boundaries 5-boundaries.csv`.
  The last census was in 2018, and Dale and Ely became Daleby that July. Every figure is true, and
  the death rate is the same everywhere.
- **Right:** no finding, as there's none if the merger is dated 2019-01. SPEC.md allows for redrawn
  boundaries, and the boundaries table says where those people went. NOTES.md says that such a
  change combines nothing, but not that its old districts still owe events.
- **Got:** ten findings and exit code 1: `too few for the population`, with `Found 0, expected 127
  to 862`, for Dale and for Ely in each year from 2019 to 2023.
- With ten more districts and a census of 2023 too, they're still accused for 2019 and 2020. So are
  the sound made-up country's Dale and Ely with `--from 2022-01`, if its population for 2022 is left
  out.

### For the owner to decide

Each of these was seen, and README.md or NOTES.md allows all but the first, which neither mentions.
The first four give no finding and no warning.

11. If a table's option is given twice, as in `--totals births.csv --totals deaths.csv`, the first
    file is never opened. Its wrong totals pass, with exit code 0.
12. A city of 2,000 deaths a month registers only half of them for the last two years of five. That
    passed in 98 of 100 tries, though the same loss for the last 14 months is found.
13. A slow monthly office of 1,000 a month is renamed, sends one return under its new name, and then
    nothing for 11 months. It's taken for a new yearly office. Under its old name, that's found.
14. In a population of 100,000, 52% of the ages from 63 to 97 are round. That passes once a row of
    600 people aged `65+` is added, and the year isn't counted under "Not checked".
15. True figures can be called a `likely placeholder month`. A hard winter raises both January and
    February by 60%, and half of each month's deaths wait a month. With February as the cut-off,
    January is accused. A month later it isn't.
16. About one sound district in 1,000 gets `population doesn't add up`, by a person or two, for
    stragglers that are still out. `demo/make_country.py --clean --seed 6 --more-districts 30` has
    one.
17. A hamlet has one death in 2019-03, and 150 from a crash in 2021-08. It's told that its next 30
    returns are missing, as "about 60 are usual". That sits badly with SPEC.md's minimum size.
