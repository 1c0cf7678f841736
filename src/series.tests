import ./fixtures { days, monthly_series }

test "a usual month is the same each day, whatever is still to come" {
  // No month of the last 18 is whole yet, though each is settled.
  series = monthly_series(48, month => [92 * days(month)] + List.filled(17, 0) + [8 * days(month)])
  for at, month in series.months { expect (month.usual else 0) - 100 * days(at) is -1..=1 }
}

test "seven settled months show what's usual, and six don't" {
  expect monthly_series(7, _ => [100]).months.all(month => month.usual is not none)
  expect monthly_series(6, _ => [100]).months.all(month => month.usual is none)
  expect monthly_series(7, _ => [50, 50]).months.all(month => month.usual is none)
}
