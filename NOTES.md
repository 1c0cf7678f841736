# Notes

## Open questions
- **Is a date such as 9999-99 an arithmetic matter or a statistical one?** It's taken as arithmetic,
  since it's wrong whatever the odds, so it's reported in a group of any size.
- **What is a "group", and what is the minimum size?** A group is whatever one test looks at: a
  month's usual events, or a year's people in the ages that are tested. The minimum is 30 unless
  the user sets another. So a district with 10 deaths a month is never told that a month is short.
- **The spec doesn't mention migration,** but no district's population adds up without it. It's an
  optional table, and without that table it's taken to be zero.

## Rules that must always hold
1. Combining districts preserves every count exactly.
2. A recent month is never called deficient when its shortfall fits the district's usual delay.
3. Groups below the minimum size get arithmetic checks only, and are never accused of statistical
   oddities.
4. Figures that could all be true are never said to break the population arithmetic.
5. Every finding gives the cells involved, the expected range and the size of the discrepancy, and
   its count really is outside that range.
6. A row that can't be read stops the run. It's never skipped or guessed at.
