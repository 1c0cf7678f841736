// Runs the command on months and returns that are short, late or lost.
import server/scenarios { CommandResult }
import ./fixtures { Tables, daily_deaths, days, monthly_rows, office_rows, period, steady }
import ./main { run_on, three_years }

const five_years = "--from 2019-01 --as-of 2024-02"

// Ash is a slow monthly office with seasons of 15%. This moves its return for 2022-02.
fn slow_ash(arrives: Int?) -> Text {
  sizes = [2300, 2260, 2150, 2000, 1850, 1740, 1700, 1740, 1850, 2000, 2150, 2260]
  office_rows(
    "Ash",
    74,
    1,
    at => [10, 25, 30, 20, 10, 5].map(percent => sizes[at % 12] * percent / 100),
    at => if at == 49 { arrives } else { at },
  )
}

// Birch is a quarterly office whose deaths wait up to a year. This moves its batch for 2022-12.
fn quarterly_birch(arrives: Int?) -> Text {
  office_rows("Birch", 74, 3, _ => List.filled(12, 100), at => if at == 59 { arrives } else { at })
}

// Ash has 60 deaths a day, and loses every return of 2021 and 2022. One death from each of those
// months is registered two years later.
fn two_lost_years() -> Text {
  monthly_rows("Ash", 108, at => {
    if 36 <= at < 60 { List.filled(24, 0) + [1] } else { [60 * days(at)] }
  })
}

test "a yearly office's months are given as long as those before --from took" with scenarios {
  // Half of each month's deaths wait 16 months, and then go in the next December's batch.
  rows = monthly_rows("Ash", 83, at => {
    var sent = List.filled(28, 0)
    for wait in [0, 16] { sent[(at + wait + 1).round_up(12) - 1 - at] = 1000 }
    sent
  })

  result = run_on(Tables { events: rows }, "--from 2022-01 --as-of 2024-11")
  expect result.exit_code == 0 and result.stdout.ends_with("\n0 findings.\n")
}

test "a small area's empty returns are missing, unless they're too few or came late"
    with scenarios {
  rows = [
    steady("birth,Ash", "2021-01", "2022-02", 10),
    steady("birth,Ash", "2022-07", "2023-02", 10),
    steady("birth,Ash", "2023-05", "2023-12", 10),
    steady("birth,Birch", "2021-01", "2022-02", 10),
    steady("birth,Birch", "2022-03", "2022-06", 10, sent: "2022-07"),
    steady("birth,Birch", "2022-07", "2023-12", 10),
  ]

  expect run_on(Tables { events: rows.join("\n") }, three_years) == CommandResult {
    exit_code: 1,
    stdout: """
      Checked 2 districts, from 2021-01 to 2023-12.

      Ash
        missing return: births registered in 2022-03 to 2022-06
          Found 0, expected 9 to 81: 9 too few.
          About 40 are usual, and later returns don't make up for it.
            births registered 2022-03: 0
            births registered 2022-04: 0
            births registered 2022-05: 0
            births registered 2022-06: 0

      Not checked
        areas with no population to balance: 2
        years with too few single ages to test for rounding: 6
        months of births or deaths below the minimum size: 72
        months of births or deaths with too little history to compare: 72
        the events table has no deaths

      1 finding.

      """,
  }
}

test "an area that stops is found, unless it's between batches or had barely begun" with scenarios {
  rows = [
    steady("death,Ash", "2021-01", "2022-08", 12),
    steady("death,Birch", "2021-01", "2021-06", 12, sent: "2021-06"),
    steady("death,Birch", "2021-07", "2021-12", 12, sent: "2021-12"),
    steady("death,Birch", "2022-01", "2022-06", 12, sent: "2022-06"),
    steady("death,Cedar", "2021-01", "2021-02", 14),
  ]

  expect run_on(Tables { events: rows.join("\n") }, "--from 2021-01 --as-of 2022-11")
    == CommandResult {
      exit_code: 1,
      stdout: """
        Checked 3 districts, from 2021-01 to 2022-11.

        Ash
          missing return: deaths registered in 2022-09 to 2022-11
            Found 0, expected 7 to 74: 7 too few.
            About 36 are usual, and later returns don't make up for it.
              deaths registered 2022-09: 0
              deaths registered 2022-10: 0
              deaths registered 2022-11: 0

        Not checked
          areas with no population to balance: 3
          years with too few single ages to test for rounding: 5
          months of births or deaths below the minimum size: 69
          months of births or deaths with too little history to compare: 69
          the events table has no births
          Cedar: too little history of deaths to tell if a return is missing

        1 finding.

        """,
    }
}

test "a busy season doesn't make up for a slow office's lost return" with scenarios {
  expect run_on(Tables { events: slow_ash(none) }, five_years) == CommandResult {
    exit_code: 1,
    stdout: """
      Checked 1 district, from 2019-01 to 2024-02.

      Ash
        missing return: deaths registered in 2022-02
          Found 0, expected 1,234 to 2,499: 1,234 too few.
          About 1,843 are usual, and later returns don't make up for it.
            deaths registered 2022-02: 0

      Not checked
        areas with no population to balance: 1
        years with too few single ages to test for rounding: 6
        months of births or deaths with too little history to compare: 62
        the events table has no births

      1 finding.

      """,
  }
}

test "nor does an office's ordinary next batch make up for a lost one" with scenarios {
  tables = Tables { events: quarterly_birch(none) }
  output = run_on(tables, five_years).stdout
  expect output.contains("missing return: deaths registered in 2022-10 to 2023-02\n")
  expect output.ends_with("\n1 finding.\n")
}

test "their own events do, by coming late" with scenarios {
  tables = Tables { events: "{slow_ash(50)}\n{quarterly_birch(62)}" }
  expect run_on(tables, five_years) == CommandResult {
    exit_code: 0,
    stdout: """
      Checked 2 districts, from 2019-01 to 2024-02.

      Not checked
        areas with no population to balance: 2
        years with too few single ages to test for rounding: 11
        months of births or deaths with too little history to compare: 124
        the events table has no births

      0 findings.

      """,
  }
}

test "a few very late deaths don't hide two lost years" with scenarios {
  (from, years, months) = each(("2019-01", 8, 96), ("2021-01", 6, 72))
  lost = List.filled_by(24, at => period("2021-01", "2022-12").month(at))
  expect run_on(Tables { events: two_lost_years() }, "--from {from} --as-of 2026-12")
    == CommandResult {
      exit_code: 1,
      stdout: """
        Checked 1 district, from {from} to 2026-12.

        Ash
          missing events: deaths in 2021-01 to 2022-12
            Found 24, expected 29,314 to 59,388: 29,290 too few.
            Such a month has about 1,860, and by now at least 100% of them are usually in.
        {lost.map(month => "      deaths {month}: 1").join("\n")}
          missing return: deaths registered in 2021-01 to 2022-12
            Found 0, expected 29,314 to 59,388: 29,314 too few.
            About 43,800 are usual, and later returns don't make up for it.
        {lost.map(month => "      deaths registered {month}: 0").join("\n")}

        Not checked
          areas with no population to balance: 1
          years with too few single ages to test for rounding: {years}
          months of births or deaths with too little history to compare: {months}
          the events table has no births

        2 findings.

        """,
    }
}

test "nor does one a month hide a slow office's first two years" with scenarios {
  by_wait: List<Int> = [100, 250, 300, 200, 100, 50] + List.filled(18, 0) + [1]
  rows = office_rows("Ash", 74, 1, _ => by_wait, at => if 12 <= at < 36 { none } else { at })
  output = run_on(Tables { events: rows }, five_years).stdout
  expect output.contains("missing events: deaths in 2019-01 to 2020-10\n")
  expect output.contains("missing return: deaths registered in 2019-01 to 2020-12\n")
  expect output.ends_with("\n2 findings.\n")
}

test "a month at the low end of its range passes, and one below it doesn't" with scenarios {
  events = daily_deaths("Ash", 300, [("2022-03", 8004), ("2022-08", 8005)])
  expect run_on(Tables { events }, "--from 2021-01 --as-of 2022-12 --variation 10")
    == CommandResult {
      exit_code: 1,
      stdout: """
        Checked 1 district, from 2021-01 to 2022-12.

        Ash
          missing events: deaths in 2022-03
            Found 8,004, expected 8,005 to 10,637: 1 too few.
            Such a month has about 9,300, and by now at least 100% of them are usually in.
              deaths 2022-03: 8,004
          missing return: deaths registered in 2022-03
            Found 8,004, expected 8,005 to 10,637: 1 too few.
            About 9,300 are usual, and later returns don't make up for it.
              deaths registered 2022-03: 8,004

        Not checked
          areas with no population to balance: 1
          years with too few single ages to test for rounding: 2
          months of births or deaths with too little history to compare: 24
          the events table has no births

        2 findings.

        """,
    }
}
