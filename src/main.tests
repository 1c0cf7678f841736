// These tests run the real main on a simulated machine.
import server/scenarios { CommandResult, run_command, write_file }
import ./fixtures { TableKind, Tables, days, monthly_rows, office_rows, period }

// Runs the command on a new machine. Each table that has rows is saved under its own name, as in
// population.csv, and given by its option.
fn run_on(tables: Tables, options: Str) -> CommandResult {
  var result = CommandResult {}
  scenarios.run(main, autostart: false, () => {
    var arguments = "events.csv {options}"
    for kind in TableKind.all {
      rows = tables.rows(kind)
      if kind != :events {
        if rows.is_empty() { continue }
        arguments.add(" --{kind.name} {kind.name}.csv")
      }

      write_file("{kind.name}.csv", kind.csv(rows))
    }

    result = run_command(arguments)
  })

  result
}

const year_2021 = "--from 2021-01 --as-of 2021-12"

test "a finding gives its cells, its range and its size" with scenarios {
  tables = Tables { events: "birth,Ash,30,2021-00,2021-02,4\nbirth,Elm,30,2021-01,2021-02,1" }
  expect run_on(tables, year_2021) == CommandResult {
    exit_code: 1,
    stdout: """
      Checked 2 districts, from 2021-01 to 2021-12.

      Ash
        placeholder date: births dated 2021-00
          Found 4, expected 0: 4 too many.
          The month of occurrence is a placeholder.
            births 2021-00 registered 2021-02: 4

      Not checked
        areas with no population to balance: 2
        years with too few single ages to test for rounding: 2
        months of births or deaths with too little history to compare: 48
        the events table has no deaths
        Ash: too little history of births to tell if a return is missing
        Elm: too little history of births to tell if a return is missing

      1 finding.

      """,
  }
}

test "sound tables exit with 0" with scenarios {
  tables = Tables { events: "birth,Ash,30,2021-01,2021-02,4" }
  result = run_on(tables, year_2021)
  expect result.exit_code == 0 and result.stdout.ends_with("\n0 findings.\n")
}

test "districts whose boundary moved are reported together" with scenarios {
  tables = Tables {
    events: "birth,Ash,30,2021-00,2021-02,4\nbirth,Elm,30,2021-00,2021-02,1",
    boundaries: "2021-06,Ash,Elm",
  }

  output = run_on(tables, year_2021).stdout
  expect output.contains("Combined for boundary changes: Ash + Elm\n")
  expect output.contains("Found 5, expected 0")
}

test "totals may be restated for new boundaries, and the nation's is checked too" with scenarios {
  tables = Tables {
    events: "birth,Ash,30,2021-01,2021-02,4\nbirth,Elm,30,2021-01,2021-02,1",
    boundaries: "2022-01,Ash,New\n2022-01,Elm,New",
    totals: "New,2021,birth,5\n*,2021,birth,3\n*,2020,birth,3",
  }

  output = run_on(tables, year_2021).stdout
  expect output.contains(
    "Whole country\n  wrong total: births in 2021\n    Found 3, expected 5: 2 too few."
  )
  expect output.contains("stated totals for years that the tables don't cover: 1\n")
  expect output.ends_with("\n1 finding.\n")
}

const births_2021 = "birth,Ash,unknown,2021-03,2021-03,10\nbirth,Birch,unknown,2021-04,2021-04,20"
const births_2022 = "birth,Ash,unknown,2022-03,2022-03,11\nbirth,Birch,unknown,2022-04,2022-04,21"

const changed_in_july = "2021-07,Ash,Birch"

test "a district's right total passes, though its neighbor states none" with scenarios {
  tables = Tables { events: births_2021, boundaries: changed_in_july, totals: "Ash,2021,birth,10" }
  expect run_on(tables, year_2021) == CommandResult {
    exit_code: 0,
    stdout: """
      Checked 2 districts, from 2021-01 to 2021-12.
      Combined for boundary changes: Ash + Birch

      Not checked
        areas with no population to balance: 1
        years with too few single ages to test for rounding: 1
        months of births or deaths below the minimum size: 12
        months of births or deaths with too little history to compare: 12
        the events table has no deaths

      0 findings.

      """,
  }
}

test "wrong totals don't cancel after the year of the last boundary change" with scenarios {
  totals = """
    Birch,2022,birth,19
    Ash,2022,birth,13
    Ash,2021,birth,12
    Birch,2021,birth,18
    *,2022,birth,32
    """
  tables = Tables { events: "{births_2021}\n{births_2022}", boundaries: changed_in_july, totals }
  expect run_on(tables, "--from 2021-01 --as-of 2022-12") == CommandResult {
    exit_code: 1,
    stdout: """
      Checked 2 districts, from 2021-01 to 2022-12.
      Combined for boundary changes: Ash + Birch

      Ash + Birch
        wrong total: births in 2022 (Ash)
          Found 13, expected 11: 2 too many.
          The stated total isn't the sum of its cells.
            stated total of births 2022: 13
            births 2022: 11
        wrong total: births in 2022 (Birch)
          Found 19, expected 21: 2 too few.
          The stated total isn't the sum of its cells.
            stated total of births 2022: 19
            births 2022: 21

      Not checked
        areas with no population to balance: 1
        years with too few single ages to test for rounding: 2
        months of births or deaths below the minimum size: 24
        months of births or deaths with too little history to compare: 24
        the events table has no deaths

      2 findings.

      """,
  }
}

test "a wrong total is the area's until that year ends, and then its district's" with scenarios {
  totals = """
    Ash,2021,birth,12
    Birch,2021,birth,20
    Ash,2022,birth,11
    Birch,2022,birth,25
    """
  tables = Tables { events: "{births_2021}\n{births_2022}", boundaries: changed_in_july, totals }
  expect run_on(tables, "--from 2021-01 --as-of 2022-12") == CommandResult {
    exit_code: 1,
    stdout: """
      Checked 2 districts, from 2021-01 to 2022-12.
      Combined for boundary changes: Ash + Birch

      Ash + Birch
        wrong total: births in 2021
          Found 32, expected 30: 2 too many.
          The stated total isn't the sum of its cells.
            stated total of births 2021: 32
            births 2021: 30
        wrong total: births in 2022 (Birch)
          Found 25, expected 21: 4 too many.
          The stated total isn't the sum of its cells.
            stated total of births 2022: 25
            births 2022: 21

      Not checked
        areas with no population to balance: 1
        years with too few single ages to test for rounding: 2
        months of births or deaths below the minimum size: 24
        months of births or deaths with too little history to compare: 24
        the events table has no deaths

      2 findings.

      """,
  }
}

test "--min-size spares a group, and the report says that it wasn't checked" with scenarios {
  tables = Tables { events: "death,Ash,60,2021-01,2021-02,50" }
  expect run_on(tables, year_2021).stdout.contains("rounded ages: deaths in 2021")
  result = run_on(tables, "{year_2021} --min-size 51")
  expect result.exit_code == 0
  expect result.stdout.contains("too few single ages to test for rounding: 1\n")
}

test "--delays shows what was learned, and an area may be as slow as its slowest district"
    with scenarios {
  rows = [monthly_rows("Ash", 24, _ => [30]), monthly_rows("Elm", 24, _ => [0, 5, 5])]
  tables = Tables { events: rows.join("\n"), boundaries: "2019-12,Ash,Elm" }
  result = run_on(tables, "--from 2018-01 --as-of 2019-12 --delays")
  expect result.stdout.contains("Ash + Elm  deaths  75% (0%)  88% (50%)  100% (100%)")
}

test "a transfer of territory balances only once the districts are combined" with scenarios {
  tables = Tables {
    events: "death,Ash,50,2021-03,2021-03,1",
    population: "Ash,2021,,90\nElm,2021,,10\nAsh,2022,,60\nElm,2022,,41",
    migration: "Elm,2021,,2,0",
  }

  apart = run_on(tables, year_2021).stdout
  expect apart.contains("Found 60, expected 89: 29 too few.")
  expect apart.contains("Found 41, expected 12: 29 too many.")
  expect run_on(Tables { ..tables, boundaries: "2021-06,Ash,Elm" }, year_2021).exit_code == 0
}

test "a population that's ahead of late registrations still balances" with scenarios {
  // Each year has 1,200 deaths, but 20 of the last year's aren't registered yet.
  (events, options) = (monthly_rows("Ash", 36, _ => [80, 20]), "--from 2018-01 --as-of 2020-12")
  ahead = Tables { events, population: "Ash,2019,,9000\nAsh,2020,,7800\nAsh,2021,,6600" }
  expect run_on(ahead, options).exit_code == 0

  // The same gap in a settled year is a finding.
  wrong = Tables { events, population: "Ash,2019,,9020\nAsh,2020,,7800" }
  expect run_on(wrong, options).stdout.contains("Found 7,800, expected 7,820: 20 too few.")
}

test "so does one whose latest events take longer than the period, as its older ones show"
    with scenarios {
  // Of each month's 1,000 deaths, 20 take two years. So 240 of 2021's are still out.
  events = monthly_rows("Ash", 48, _ => [980] + List.filled(23, 0) + [20])
  ahead = Tables { events, population: "Ash,2021,,900000\nAsh,2022,,888000" }
  expect run_on(ahead, year_2021).exit_code == 0

  wrong = Tables { events, population: "Ash,2021,,900000\nAsh,2022,,887800" }
  expect run_on(wrong, year_2021).exit_code == 1
}

test "a yearly office's months are given as long as those before --from took" with scenarios {
  // Half of each month's deaths wait 16 months, and then go in the next December's batch.
  rows = monthly_rows("Ash", 83, at => {
    var sent = List.filled(28, 0)
    for wait in [0, 16] { sent[(at + wait + 1).round_up(12) - 1 - at] = 1000 }
    sent
  })

  result = run_on(Tables { events: rows }, "--from 2022-01 --as-of 2024-11")
  expect result.exit_code == 0 and result.stdout.ends_with("\n0 findings.\n")
}

// Ash has 1,000 deaths a month up to 2023-11, and sends a batch every few months. It leaves 50
// of each month's for a year. Its population on 1 January 2023 is this many too low.
fn between_batches(every: Int, prompt: Str, too_low: Int) -> CommandResult {
  rows = office_rows("Ash", 71, every, _ => [950] + List.filled(11, 0) + [50], at => at)
  a_year = if prompt.contains("Village") { 12_120 } else { 12_000 }
  people = List.filled_by(5, at => {
    "Ash,{2019 + at},,{1_000_000 - a_year * at - if at == 4 { too_low } else { 0 }}"
  })

  tables = Tables {
    events: "{rows}\n{prompt}",
    boundaries: "2019-06,Ash,Village",
    population: people.join("\n"),
  }

  run_on(tables, "--from 2019-01 --as-of 2023-11")
}

const prompt_death = "death,Ash,,2023-11,2023-11,1"

test "one prompt registration between batches doesn't get a true population accused"
    with scenarios {
  expect between_batches(each(12, 6), prompt_death, 0) == CommandResult {
    exit_code: 0,
    stdout: """
      Checked 1 district, from 2019-01 to 2023-11.

      Not checked
        years with too few single ages to test for rounding: 10
        months of births or deaths with too little history to compare: 59
        the events table has no births

      0 findings.

      """,
  }
}

test "nor does a prompt village that's combined with the office" with scenarios {
  village = steady("death,Village", "2019-01", "2023-11", 10)
  result = between_batches(each(12, 6), village, 0)
  expect result.exit_code == 0 and result.stdout.ends_with("\n0 findings.\n")
}

test "a population that's 5,000 too low there is still reported" with scenarios {
  prompt = if each(true, false) {
    copy prompt_death
  } else {
    steady("death,Village", "2019-01", "2023-11", 10)
  }

  result = between_batches(each(12, 6), prompt, 5000)
  expect result.stdout.contains("population doesn't add up: population on 1 January 2023\n")
  expect result.stdout.ends_with("\n1 finding.\n")
}

test "a district whose population is missing for a year gets one finding" with scenarios {
  people = "Ash,2021,1,9\nAsh,2021,2,9\nElm,2021,1,5\nElm,2022,2,5"
  output = run_on(Tables { population: "{people}\nOak,2021,1,5\nOak,2022,2,5" }, year_2021).stdout
  expect output.contains("Found 0, expected 18") and output.ends_with("\n1 finding.\n")

  // A year that half of the areas have lost is taken for an extra one.
  expect run_on(Tables { population: people }, year_2021).stdout.ends_with("""
      extra years of population that an area lacks: 1
      the events table has no births
      the events table has no deaths

    0 findings.

    """)
}

const births_with_cedar = "{births_2021}\nbirth,Cedar,unknown,2021-05,2021-05,5"

const three_years = "--from 2021-01 --as-of 2023-12"

test "one city's extra census accuses nobody else, nor any total for that year" with scenarios {
  totals = """
    Ash,2022,population,110
    Birch,2022,population,220
    *,2022,population,330
    """
  population = """
    Ash,2021,unknown,100
    Ash,2023,unknown,110
    Birch,2021,unknown,200
    Birch,2022,unknown,220
    Birch,2023,unknown,220
    """
  tables = Tables { events: births_2021, population, totals }
  expect run_on(tables, three_years) == CommandResult {
    exit_code: 0,
    stdout: """
      Checked 2 districts, from 2021-01 to 2023-12.

      Not checked
        stated totals for years that the tables don't cover: 2
        years with too few single ages to test for rounding: 7
        months of births or deaths with too little history to compare: 144
        extra years of population that an area lacks: 1
        the events table has no deaths
        Ash: too little history of births to tell if a return is missing
        Birch: too little history of births to tell if a return is missing

      0 findings.

      """,
  }
}

test "an area is balanced over its own extra year, and the others across it" with scenarios {
  population = """
    Ash,2021,unknown,100
    Ash,2023,unknown,90
    Birch,2021,unknown,200
    Birch,2022,unknown,210
    Birch,2023,unknown,210
    """
  tables = Tables { events: births_2021, population }
  expect run_on(tables, three_years) == CommandResult {
    exit_code: 1,
    stdout: """
      Checked 2 districts, from 2021-01 to 2023-12.

      Ash
        population doesn't add up: population on 1 January 2023
          Found 90, expected 110: 20 too few.
          It doesn't follow from that of 2021 and the births, deaths and moves since.
            population 2021: 100
            births 2021: 10
            population 2023: 90

      Birch
        population doesn't add up: population on 1 January 2022
          Found 210, expected 220: 10 too few.
          It doesn't follow from that of 2021 and the births, deaths and moves since.
            population 2021: 200
            births 2021: 20
            population 2022: 210

      Not checked
        years with too few single ages to test for rounding: 7
        months of births or deaths with too little history to compare: 144
        extra years of population that an area lacks: 1
        the events table has no deaths
        Ash: too little history of births to tell if a return is missing
        Birch: too little history of births to tell if a return is missing

      2 findings.

      """,
  }
}

test "an area that lacks a year which most areas have gets a finding" with scenarios {
  population = """
    Ash,2021,unknown,100
    Birch,2021,unknown,200
    Birch,2022,unknown,220
    Cedar,2021,unknown,50
    Cedar,2022,unknown,55
    """
  tables = Tables { events: births_with_cedar, population }
  expect run_on(tables, three_years) == CommandResult {
    exit_code: 1,
    stdout: """
      Checked 3 districts, from 2021-01 to 2023-12.

      Ash
        population doesn't add up: population on 1 January 2022
          Found 0, expected 110: 110 too few.
          It doesn't follow from that of 2021 and the births, deaths and moves since.
            population 2021: 100
            births 2021: 10
            population 2022: 0

      Not checked
        years with too few single ages to test for rounding: 8
        months of births or deaths with too little history to compare: 216
        the events table has no deaths
        Ash: too little history of births to tell if a return is missing
        Birch: too little history of births to tell if a return is missing
        Cedar: too little history of births to tell if a return is missing

      1 finding.

      """,
  }
}

test "an extra year isn't an area's own unless all of its districts have it" with scenarios {
  population = """
    Ash,2021,unknown,100
    Ash,2023,unknown,105
    Birch,2021,unknown,200
    Birch,2022,unknown,225
    Birch,2023,unknown,225
    Cedar,2021,unknown,50
    Cedar,2023,unknown,55
    """
  tables = Tables { events: births_with_cedar, boundaries: "2021-07,Ash,Birch", population }

  // The populations balance. The finding is for the births that stopped after two months.
  silent = period("2021-05", "2023-12")
  cells = List.filled_by(32, at => "      births registered {silent.month(at)}: 0")
  expect run_on(tables, three_years) == CommandResult {
    exit_code: 1,
    stdout: """
      Checked 3 districts, from 2021-01 to 2023-12.
      Combined for boundary changes: Ash + Birch

      Ash + Birch
        missing return: births registered in 2021-05 to 2023-12
          Found 0, expected 21 to 118: 21 too few.
          About 64 are usual, and later returns don't make up for it.
      {cells.join("\n")}

      Not checked
        years with too few single ages to test for rounding: 7
        months of births or deaths below the minimum size: 36
        months of births or deaths with too little history to compare: 108
        extra years of population that an area lacks: 2
        the events table has no deaths
        Cedar: too little history of births to tell if a return is missing

      1 finding.

      """,
  }
}

// A row for each month from `first` to `last`. They're registered `lag` months later, or all in
// the month `sent`.
fn steady(
  event_and_district: Str,
  first: Str,
  last: Str,
  count: Int,
  lag: Int = 0,
  sent: Str? = none,
) -> Text {
  months = period(first, last)
  rows = List.filled_by(months.size(), at => {
    registered = sent else "{months.month(at + lag)}"
    "{event_and_district},unknown,{months.month(at)},{registered},{count}"
  })

  rows.join("\n")
}

test "a small area's empty returns are missing, unless they're too few or came late"
    with scenarios {
  rows = [
    steady("birth,Ash", "2021-01", "2022-02", 10),
    steady("birth,Ash", "2022-07", "2023-02", 10),
    steady("birth,Ash", "2023-05", "2023-12", 10),
    steady("birth,Birch", "2021-01", "2022-02", 10),
    steady("birth,Birch", "2022-03", "2022-06", 10, sent: "2022-07"),
    steady("birth,Birch", "2022-07", "2023-12", 10),
  ]

  expect run_on(Tables { events: rows.join("\n") }, three_years) == CommandResult {
    exit_code: 1,
    stdout: """
      Checked 2 districts, from 2021-01 to 2023-12.

      Ash
        missing return: births registered in 2022-03 to 2022-06
          Found 0, expected 9 to 81: 9 too few.
          About 40 are usual, and later returns don't make up for it.
            births registered 2022-03: 0
            births registered 2022-04: 0
            births registered 2022-05: 0
            births registered 2022-06: 0

      Not checked
        areas with no population to balance: 2
        years with too few single ages to test for rounding: 6
        months of births or deaths below the minimum size: 72
        months of births or deaths with too little history to compare: 72
        the events table has no deaths

      1 finding.

      """,
  }
}

test "an area that stops is found, unless it's between batches or had barely begun" with scenarios {
  rows = [
    steady("death,Ash", "2021-01", "2022-08", 12),
    steady("death,Birch", "2021-01", "2021-06", 12, sent: "2021-06"),
    steady("death,Birch", "2021-07", "2021-12", 12, sent: "2021-12"),
    steady("death,Birch", "2022-01", "2022-06", 12, sent: "2022-06"),
    steady("death,Cedar", "2021-01", "2021-02", 14),
  ]

  expect run_on(Tables { events: rows.join("\n") }, "--from 2021-01 --as-of 2022-11")
    == CommandResult {
      exit_code: 1,
      stdout: """
        Checked 3 districts, from 2021-01 to 2022-11.

        Ash
          missing return: deaths registered in 2022-09 to 2022-11
            Found 0, expected 7 to 74: 7 too few.
            About 36 are usual, and later returns don't make up for it.
              deaths registered 2022-09: 0
              deaths registered 2022-10: 0
              deaths registered 2022-11: 0

        Not checked
          areas with no population to balance: 3
          years with too few single ages to test for rounding: 5
          months of births or deaths below the minimum size: 69
          months of births or deaths with too little history to compare: 69
          the events table has no births
          Cedar: too little history of deaths to tell if a return is missing

        1 finding.

        """,
    }
}

// Ash is a slow monthly office with seasons of 15%. This moves its return for 2022-02.
fn slow_ash(arrives: Int?) -> Text {
  sizes = [2300, 2260, 2150, 2000, 1850, 1740, 1700, 1740, 1850, 2000, 2150, 2260]
  office_rows(
    "Ash",
    74,
    1,
    at => [10, 25, 30, 20, 10, 5].map(percent => sizes[at % 12] * percent / 100),
    at => if at == 49 { arrives } else { at },
  )
}

// Birch is a quarterly office whose deaths wait up to a year. This moves its batch for 2022-12.
fn quarterly_birch(arrives: Int?) -> Text {
  office_rows("Birch", 74, 3, _ => List.filled(12, 100), at => if at == 59 { arrives } else { at })
}

const five_years = "--from 2019-01 --as-of 2024-02"

test "a busy season doesn't make up for a slow office's lost return" with scenarios {
  expect run_on(Tables { events: slow_ash(none) }, five_years) == CommandResult {
    exit_code: 1,
    stdout: """
      Checked 1 district, from 2019-01 to 2024-02.

      Ash
        missing return: deaths registered in 2022-02
          Found 0, expected 1,234 to 2,499: 1,234 too few.
          About 1,843 are usual, and later returns don't make up for it.
            deaths registered 2022-02: 0

      Not checked
        areas with no population to balance: 1
        years with too few single ages to test for rounding: 6
        months of births or deaths with too little history to compare: 62
        the events table has no births

      1 finding.

      """,
  }
}

test "nor does an office's ordinary next batch make up for a lost one" with scenarios {
  tables = Tables { events: quarterly_birch(none) }
  output = run_on(tables, five_years).stdout
  expect output.contains("missing return: deaths registered in 2022-10 to 2023-02\n")
  expect output.ends_with("\n1 finding.\n")
}

test "their own events do, by coming late" with scenarios {
  tables = Tables { events: "{slow_ash(50)}\n{quarterly_birch(62)}" }
  expect run_on(tables, five_years) == CommandResult {
    exit_code: 0,
    stdout: """
      Checked 2 districts, from 2019-01 to 2024-02.

      Not checked
        areas with no population to balance: 2
        years with too few single ages to test for rounding: 11
        months of births or deaths with too little history to compare: 124
        the events table has no births

      0 findings.

      """,
  }
}

// Ash has 60 deaths a day, and loses every return of 2021 and 2022. One death from each of those
// months is registered two years later.
fn two_lost_years() -> Text {
  monthly_rows("Ash", 108, at => {
    if 36 <= at < 60 { List.filled(24, 0) + [1] } else { [60 * days(at)] }
  })
}

test "a few very late deaths don't hide two lost years" with scenarios {
  (from, years, months) = each(("2019-01", 8, 96), ("2021-01", 6, 72))
  lost = List.filled_by(24, at => period("2021-01", "2022-12").month(at))
  expect run_on(Tables { events: two_lost_years() }, "--from {from} --as-of 2026-12")
    == CommandResult {
      exit_code: 1,
      stdout: """
        Checked 1 district, from {from} to 2026-12.

        Ash
          missing events: deaths in 2021-01 to 2022-12
            Found 24, expected 29,314 to 59,388: 29,290 too few.
            Such a month has about 1,860, and by now at least 100% of them are usually in.
        {lost.map(month => "      deaths {month}: 1").join("\n")}
          missing return: deaths registered in 2021-01 to 2022-12
            Found 0, expected 29,314 to 59,388: 29,314 too few.
            About 43,800 are usual, and later returns don't make up for it.
        {lost.map(month => "      deaths registered {month}: 0").join("\n")}

        Not checked
          areas with no population to balance: 1
          years with too few single ages to test for rounding: {years}
          months of births or deaths with too little history to compare: {months}
          the events table has no births

        2 findings.

        """,
    }
}

test "nor does one a month hide a slow office's first two years" with scenarios {
  by_wait: List<Int> = [100, 250, 300, 200, 100, 50] + List.filled(18, 0) + [1]
  rows = office_rows("Ash", 74, 1, _ => by_wait, at => if 12 <= at < 36 { none } else { at })
  output = run_on(Tables { events: rows }, five_years).stdout
  expect output.contains("missing events: deaths in 2019-01 to 2020-10\n")
  expect output.contains("missing return: deaths registered in 2019-01 to 2020-12\n")
  expect output.ends_with("\n2 findings.\n")
}

test "an area with people and no deaths is found, unless --lowest-rate is 0" with scenarios {
  rows = [
    steady("birth,Ash", "2021-01", "2021-12", 100),
    steady("death,Ash", "2021-01", "2021-12", 80),
    steady("birth,Birch", "2021-01", "2021-12", 50),
  ]

  tables = Tables {
    events: rows.join("\n"),
    population: "Ash,2021,unknown,98000\nBirch,2021,unknown,50000\nCedar,2021,unknown,2000",
  }

  expect run_on(tables, year_2021) == CommandResult {
    exit_code: 1,
    stdout: """
      Checked 3 districts, from 2021-01 to 2021-12.

      Birch
        too few for the population: deaths in 2021
          Found 0, expected 96 to 700: 96 too few.
          The other areas have 960 among 100,000 people, which would make about 480 here.
            deaths 2021: 0
            population 2021: 50,000

      Not checked
        areas with no population to balance: 3
        years with too few single ages to test for rounding: 6
        months of births or deaths with too little history to compare: 36
        Birch: too little history of deaths to tell if a return is missing
        Cedar: too little history of births and deaths to tell if a return is missing

      1 finding.

      """,
  }

  expect run_on(tables, "{year_2021} --lowest-rate 0") == CommandResult {
    exit_code: 0,
    stdout: """
      Checked 3 districts, from 2021-01 to 2021-12.

      Not checked
        areas with no population to balance: 3
        years with too few single ages to test for rounding: 6
        months of births or deaths with too little history to compare: 36
        Birch: too little history of deaths to tell if a return is missing
        Cedar: too little history of births and deaths to tell if a return is missing

      0 findings.

      """,
  }
}

test "a year at the low end of its range passes, and one below it doesn't" with scenarios {
  rows = [
    steady("birth,Ash", "2021-01", "2021-12", 100),
    steady("death,Ash", "2021-01", "2021-12", 100),
    steady("birth,Birch", "2021-01", "2021-03", 20),
    steady("birth,Birch", "2021-04", "2021-12", 19),
    steady("death,Birch", "2021-01", "2021-02", 20),
    steady("death,Birch", "2021-03", "2021-12", 19),
  ]

  tables = Tables {
    events: rows.join("\n"),
    population: "Ash,2022,unknown,100000\nBirch,2022,unknown,50000",
  }

  expect run_on(tables, "{year_2021} --lowest-rate 50") == CommandResult {
    exit_code: 1,
    stdout: """
      Checked 2 districts, from 2021-01 to 2021-12.

      Birch
        too few for the population: deaths in 2021
          Found 230, expected 231 to 862: 1 too few.
          The other areas have 1,200 among 100,000 people, which would make about 600 here.
            deaths 2021: 230
            population 2022: 50,000

      Not checked
        areas with no population to balance: 2
        years with too few single ages to test for rounding: 6
        months of births or deaths below the minimum size: 24

      1 finding.

      """,
  }
}

test "a slow area only needs the part of its norm that's due" with scenarios {
  rows = [
    steady("birth,Ash", "2021-01", "2022-12", 100),
    steady("death,Ash", "2021-01", "2022-12", 100),
    steady("birth,Birch", "2021-01", "2022-06", 22, lag: 6),
    steady("death,Birch", "2021-01", "2022-06", 10, lag: 6),
  ]

  tables = Tables {
    events: rows.join("\n"),
    population: "Ash,2021,unknown,100000\nBirch,2021,unknown,100000",
  }

  expect run_on(tables, "--from 2021-01 --as-of 2022-12") == CommandResult {
    exit_code: 1,
    stdout: """
      Checked 2 districts, from 2021-01 to 2022-12.

      Birch
        too few for the population: births in 2021
          Found 264, expected 285 to 1,657: 21 too few.
          The other areas have 1,200 among 100,000 people, which would make about 1,200 here.
            births 2021: 264
            population 2021: 100,000
        too few for the population: deaths in 2021
          Found 120, expected 285 to 1,657: 165 too few.
          The other areas have 1,200 among 100,000 people, which would make about 1,200 here.
            deaths 2021: 120
            population 2021: 100,000
        too few for the population: deaths in 2022
          Found 60, expected 127 to 1,657: 67 too few.
          The other areas have 1,200 among 100,000 people, which would make about 1,200 here.
            deaths 2022: 60
            population 2021: 100,000

      Not checked
        areas with no population to balance: 2
        years with too few single ages to test for rounding: 10
        months of births or deaths below the minimum size: 48

      3 findings.

      """,
  }
}

test "a norm is for full years, and leaves out an area with no population" with scenarios {
  rows = [
    steady("birth,Ash", "2021-01", "2021-06", 10),
    steady("birth,Birch", "2021-01", "2021-06", 10),
    steady("birth,Birch", "2021-07", "2022-02", 20),
    steady("birth,Cedar", "2021-01", "2022-02", 500),
  ]

  tables = Tables {
    events: rows.join("\n"),
    boundaries: "2021-07,Ash,Birch",
    population: "Ash,2021,unknown,10000\nBirch,2021,unknown,10000\nDale,2021,unknown,20000",
  }

  expect run_on(tables, "--from 2021-01 --as-of 2022-02") == CommandResult {
    exit_code: 1,
    stdout: """
      Checked 4 districts, from 2021-01 to 2022-02.
      Combined for boundary changes: Ash + Birch

      Dale
        too few for the population: births in 2021
          Found 0, expected 39 to 372: 39 too few.
          The other areas have 240 among 20,000 people, which would make about 240 here.
            births 2021: 0
            population 2021: 20,000

      Not checked
        areas with no population to balance: 3
        years with too few single ages to test for rounding: 6
        months of births or deaths below the minimum size: 14
        months of births or deaths with too little history to compare: 56
        the events table has no deaths
        Dale: too little history of births to tell if a return is missing

      1 finding.

      """,
  }
}

// Dale and Ely became Daleby in 2018-07, before the period.
fn after_merger(as_of: Str, people: [Str]) -> CommandResult {
  rows = [steady("death,Ash", "2019-01", as_of, 100), steady("death,Daleby", "2019-01", as_of, 200)]
  tables = Tables {
    events: rows.join("\n"),
    boundaries: "2018-07,Dale,Daleby\n2018-07,Ely,Daleby",
    population: people.join("\n"),
  }

  run_on(tables, "--from 2019-01 --as-of {as_of}")
}

test "districts that were abolished before --from owe no events" with scenarios {
  people = ["Ash,2018,,100000", "Dale,2018,,100000", "Ely,2018,,100000"]
  expect after_merger("2023-12", people) == CommandResult {
    exit_code: 0,
    stdout: """
      Checked 4 districts, from 2019-01 to 2023-12.

      Not checked
        areas with no population to balance: 4
        years with too few single ages to test for rounding: 13
        months of births or deaths with too little history to compare: 360
        the events table has no births
        Dale: too little history of deaths to tell if a return is missing
        Ely: too little history of deaths to tell if a return is missing

      0 findings.

      """,
  }
}

test "a later population serves in place of one that's out of date" with scenarios {
  people = [
    "Ash,2018,,100000", "Dale,2018,,100000", "Ely,2018,,100000", "Birch,2018,,50000",
    "Daleby,2018,,500", "Ash,2023,,100000", "Birch,2023,,50000", "Daleby,2023,,200000",
  ]
  expect after_merger("2019-12", people) == CommandResult {
    exit_code: 1,
    stdout: """
      Checked 5 districts, from 2019-01 to 2019-12.

      Birch
        too few for the population: deaths in 2019
          Found 0, expected 127 to 862: 127 too few.
          The other areas have 3,600 among 300,000 people, which would make about 600 here.
            deaths 2019: 0
            population 2018: 50,000

      Not checked
        years whose population follows from events outside the period: 1
        areas with no population to balance: 5
        years with too few single ages to test for rounding: 10
        months of births or deaths with too little history to compare: 96
        the events table has no births
        Birch: too little history of deaths to tell if a return is missing
        Dale: too little history of deaths to tell if a return is missing
        Ely: too little history of deaths to tell if a return is missing

      1 finding.

      """,
  }
}

test "each year's rounding names the district where its share is highest" with scenarios {
  rows = """
    death,Ash,68,2021-12,2021-12,100
    death,Ash,69,2021-12,2021-12,100
    death,Ash,70,2021-12,2021-12,200
    death,Ash,71,2021-12,2021-12,100
    death,Ash,72,2021-12,2021-12,100
    death,Birch,69,2021-12,2021-12,12
    death,Birch,70,2021-12,2021-12,60
    death,Birch,71,2021-12,2021-12,12
    death,Birch,75,2021-12,2021-12,36
    death,Ash,69,2022-01,2022-01,100
    death,Ash,70,2022-01,2022-01,400
    death,Ash,71,2022-01,2022-01,100
    death,Birch,68,2022-01,2022-01,24
    death,Birch,69,2022-01,2022-01,24
    death,Birch,70,2022-01,2022-01,24
    death,Birch,71,2022-01,2022-01,24
    death,Birch,72,2022-01,2022-01,24
    """
  tables = Tables { events: rows, boundaries: "2021-12,Ash,Birch" }
  expect run_on(tables, "--from 2021-12 --as-of 2022-01") == CommandResult {
    exit_code: 1,
    stdout: """
      Checked 2 districts, from 2021-12 to 2022-01.
      Combined for boundary changes: Ash + Birch

      Ash + Birch
        rounded ages: deaths in 2021
          Found 296, expected 84 to 212: 84 too many.
          Of 720 ages, 41% end in 0 or 5, where about 20% should.
          The share is highest in Birch: 96 of 120, or 80%.
            deaths 2021 age 70: 260
            deaths 2021 age 75: 36
        rounded ages: deaths in 2022
          Found 424, expected 84 to 212: 212 too many.
          Of 720 ages, 58% end in 0 or 5, where about 20% should.
          The share is highest in Ash: 400 of 600, or 66%.
            deaths 2022 age 70: 424

      Not checked
        areas with no population to balance: 1
        months of births or deaths with too little history to compare: 4
        the events table has no births
        Ash + Birch: too little history of deaths to tell if a return is missing

      2 findings.

      """,
  }
}

test "shares are compared exactly, and a tie goes to the first in the heading" with scenarios {
  rows = """
    death,Birch,60,2021-12,2021-12,120
    death,Birch,61,2021-12,2021-12,80
    death,Ash,60,2021-12,2021-12,60
    death,Ash,61,2021-12,2021-12,40
    death,Birch,60,2022-01,2022-01,200
    death,Birch,61,2022-01,2022-01,100
    death,Ash,60,2022-01,2022-01,66
    death,Ash,61,2022-01,2022-01,34
    """
  tables = Tables { events: rows, boundaries: "2021-12,Ash,Birch" }
  expect run_on(tables, "--from 2021-12 --as-of 2022-01") == CommandResult {
    exit_code: 1,
    stdout: """
      Checked 2 districts, from 2021-12 to 2022-01.
      Combined for boundary changes: Ash + Birch

      Ash + Birch
        rounded ages: deaths in 2021
          Found 180, expected 25 to 101: 79 too many.
          Of 300 ages, 60% end in 0 or 5, where about 20% should.
          The share is highest in Ash: 60 of 100, or 60%.
            deaths 2021 age 60: 180
        rounded ages: deaths in 2022
          Found 266, expected 39 to 128: 138 too many.
          Of 400 ages, 66% end in 0 or 5, where about 20% should.
          The share is highest in Birch: 200 of 300, or 66%.
            deaths 2022 age 60: 266

      Not checked
        areas with no population to balance: 1
        months of births or deaths with too little history to compare: 4
        the events table has no births
        Ash + Birch: too little history of deaths to tell if a return is missing

      2 findings.

      """,
  }
}

test "a district's share goes by the mothers' ages that are tested" with scenarios {
  rows = """
    birth,Ash,15,2021-12,2021-12,40
    birth,Ash,24,2021-12,2021-12,50
    birth,Ash,25,2021-12,2021-12,50
    birth,Ash,50,2021-12,2021-12,90
    birth,Birch,17,2021-12,2021-12,60
    birth,Birch,18,2021-12,2021-12,10
    birth,Birch,30,2021-12,2021-12,70
    birth,Birch,47,2021-12,2021-12,20
    birth,Birch,unknown,2021-12,2021-12,200
    """
  tables = Tables { events: rows, boundaries: "2021-12,Ash,Birch" }
  expect run_on(tables, "--from 2021-12 --as-of 2021-12") == CommandResult {
    exit_code: 1,
    stdout: """
      Checked 2 districts, from 2021-12 to 2021-12.
      Combined for boundary changes: Ash + Birch

      Ash + Birch
        rounded ages: births in 2021
          Found 120, expected 12 to 73: 47 too many.
          Of 200 mothers' ages, 60% end in 0 or 5, where about 20% should.
          The share is highest in Birch: 70 of 100, or 70%.
            births 2021 age 25: 50
            births 2021 age 30: 70

      Not checked
        areas with no population to balance: 1
        months of births or deaths with too little history to compare: 2
        the events table has no deaths
        Ash + Birch: too little history of births to tell if a return is missing

      1 finding.

      """,
  }
}

test "a district's share leaves out the ages that another's band hides" with scenarios {
  rows = "birth,Ash,27,2021-12,2021-12,1"
  population = """
    Ash,2021,39,1000
    Ash,2021,40,1500
    Ash,2021,41,1000
    Ash,2021,85+,9000
    Birch,2021,39,700
    Birch,2021,40,600
    Birch,2021,41,700
    Birch,2021,85,2000
    Birch,2021,90,2000
    Cedar,2021,unknown,800
    """
  tables = Tables { events: rows, boundaries: "2021-12,Ash,Birch\n2022-03,Birch,Cedar", population }
  expect run_on(tables, "--from 2021-12 --as-of 2021-12") == CommandResult {
    exit_code: 1,
    stdout: """
      Checked 3 districts, from 2021-12 to 2021-12.
      Combined for boundary changes: Ash + Birch + Cedar

      Ash + Birch + Cedar
        rounded ages: population in 2021
          Found 2,100, expected 865 to 1,352: 748 too many.
          Of 5,500 ages, 38% end in 0 or 5, where about 20% should.
          The share is highest in Ash: 1,500 of 3,500, or 42%.
            population 2021 age 40: 2,100

      Not checked
        areas with no population to balance: 1
        years with too few single ages to test for rounding: 1
        months of births or deaths with too little history to compare: 2
        the events table has no deaths
        Ash + Birch + Cedar: too little history of births to tell if a return is missing

      1 finding.

      """,
  }
}

test "an area of one district names none" with scenarios {
  rows = """
    death,Ash,69,2021-12,2021-12,50
    death,Ash,70,2021-12,2021-12,100
    death,Ash,71,2021-12,2021-12,50
    death,Birch,69,2021-12,2021-12,12
    death,Birch,70,2021-12,2021-12,96
    death,Birch,71,2021-12,2021-12,12
    """
  tables = Tables { events: rows, boundaries: "2020-07,Ash,Birch" }
  expect run_on(tables, "--from 2021-12 --as-of 2021-12") == CommandResult {
    exit_code: 1,
    stdout: """
      Checked 2 districts, from 2021-12 to 2021-12.

      Ash
        rounded ages: deaths in 2021
          Found 100, expected 12 to 73: 27 too many.
          Of 200 ages, 50% end in 0 or 5, where about 20% should.
            deaths 2021 age 70: 100

      Birch
        rounded ages: deaths in 2021
          Found 96, expected 3 to 50: 46 too many.
          Of 120 ages, 80% end in 0 or 5, where about 20% should.
            deaths 2021 age 70: 96

      Not checked
        areas with no population to balance: 2
        months of births or deaths with too little history to compare: 4
        the events table has no births
        Ash: too little history of deaths to tell if a return is missing
        Birch: too little history of deaths to tell if a return is missing

      2 findings.

      """,
  }
}

test "a district that's new after a merger can be named" with scenarios {
  rows = """
    death,Ash,68,2021-12,2021-12,20
    death,Ash,69,2021-12,2021-12,20
    death,Ash,70,2021-12,2021-12,20
    death,Ash,71,2021-12,2021-12,20
    death,Ash,72,2021-12,2021-12,20
    death,Birch,68,2021-12,2021-12,10
    death,Birch,69,2021-12,2021-12,10
    death,Birch,70,2021-12,2021-12,20
    death,Birch,71,2021-12,2021-12,10
    death,Birch,72,2021-12,2021-12,10
    death,Cedar,69,2022-01,2022-01,40
    death,Cedar,70,2022-01,2022-01,90
    death,Cedar,71,2022-01,2022-01,40
    """
  tables = Tables { events: rows, boundaries: "2022-01,Ash,Cedar\n2022-01,Birch,Cedar" }
  expect run_on(tables, "--from 2021-12 --as-of 2022-01") == CommandResult {
    exit_code: 1,
    stdout: """
      Checked 3 districts, from 2021-12 to 2022-01.
      Combined for boundary changes: Ash + Birch + Cedar

      Ash + Birch + Cedar
        rounded ages: deaths in 2022
          Found 90, expected 9 to 65: 25 too many.
          Of 170 ages, 52% end in 0 or 5, where about 20% should.
          The share is highest in Cedar: 90 of 170, or 52%.
            deaths 2022 age 70: 90

      Not checked
        areas with no population to balance: 1
        months of births or deaths with too little history to compare: 4
        the events table has no births
        Ash + Birch + Cedar: too little history of deaths to tell if a return is missing

      1 finding.

      """,
  }
}

test "a district isn't blamed for rounding on one death" with scenarios {
  rows = """
    death,Ash,69,2021-03,2021-03,10
    death,Ash,70,2021-03,2021-03,90
    death,Ash,71,2021-03,2021-03,10
    death,Ash,72,2021-03,2021-03,10
    death,Birch,80,2021-03,2021-03,1
    """
  tables = Tables { events: rows, boundaries: "2021-06,Ash,Birch" }
  expect run_on(tables, "--from 2021-01 --as-of 2021-12") == CommandResult {
    exit_code: 1,
    stdout: """
      Checked 2 districts, from 2021-01 to 2021-12.
      Combined for boundary changes: Ash + Birch

      Ash + Birch
        rounded ages: deaths in 2021
          Found 91, expected 3 to 50: 41 too many.
          Of 121 ages, 75% end in 0 or 5, where about 20% should.
          The share is highest in Ash: 90 of 120, or 75%.
            deaths 2021 age 70: 90
            deaths 2021 age 80: 1

      Not checked
        areas with no population to balance: 1
        months of births or deaths with too little history to compare: 24
        the events table has no births
        Ash + Birch: too little history of deaths to tell if a return is missing

      1 finding.

      """,
  }
}

test "if no district has enough ages, the finding names none" with scenarios {
  rows = """
    death,Ash,70,2021-12,2021-12,29
    death,Birch,70,2021-12,2021-12,28
    death,Birch,71,2021-12,2021-12,1
    death,Birch,unknown,2021-12,2021-12,40
    death,Ash,70,2022-01,2022-01,29
    death,Birch,70,2022-01,2022-01,27
    death,Birch,71,2022-01,2022-01,3
    """
  tables = Tables { events: rows, boundaries: "2021-12,Ash,Birch" }
  expect run_on(tables, "--from 2021-12 --as-of 2022-01") == CommandResult {
    exit_code: 1,
    stdout: """
      Checked 2 districts, from 2021-12 to 2022-01.
      Combined for boundary changes: Ash + Birch

      Ash + Birch
        rounded ages: deaths in 2021
          Found 57, expected 0 to 30: 27 too many.
          Of 58 ages, 98% end in 0 or 5, where about 20% should.
            deaths 2021 age 70: 57
        rounded ages: deaths in 2022
          Found 56, expected 0 to 30: 26 too many.
          Of 59 ages, 94% end in 0 or 5, where about 20% should.
          The share is highest in Birch: 27 of 30, or 90%.
            deaths 2022 age 70: 56

      Not checked
        areas with no population to balance: 1
        months of births or deaths with too little history to compare: 4
        the events table has no births
        Ash + Birch: too little history of deaths to tell if a return is missing

      2 findings.

      """,
  }
}

test "--lowest-rate is a percent" with scenarios {
  tables = Tables { events: "birth,Ash,unknown,2021-01,2021-01,10" }
  result = run_on(tables, "{year_2021} --lowest-rate {each(101, -1)}")
  expect result.exit_code == 2 and result.stdout == ""
  expect result.stderr.contains("--lowest-rate must be 0 to 100")
}

test "a period that runs backward is refused" with scenarios {
  result = run_on(Tables {}, "--from 2021-02 --as-of 2021-01")
  expect result.exit_code == 2 and result.stderr.contains("--from is after --as-of")
}

test "input that can't be read stops the run" with scenarios {
  scenarios.run(main, autostart: false, () => {
    expect run_command("x {year_2021}")
      == CommandResult { exit_code: 2, stderr: "stray: \"x\": no such file or folder\n" }
  })

  expect run_on(Tables { events: "birth,Ash,30,2021-01,2021-02,four" }, year_2021)
    == CommandResult {
      exit_code: 2,
      stderr: "stray: events.csv, line 2: count is \"four\", but must be a whole number from 0 to a trillion\n",
    }
}

test "a bad row in any table stops the run, and nothing is reported" with scenarios {
  events = "birth,Ash,30,2021-00,2021-02,4"
  (file, tables) = each(
    ("boundaries.csv", Tables { events, boundaries: "2021-13,Ash,Elm" }),
    ("population.csv", Tables { events, population: "Ash,21,1,9" }),
    ("migration.csv", Tables { events, migration: "Ash,2021,1,9," }),
    ("totals.csv", Tables { events, totals: "Ash,2021,births,9" }),
  )

  result = run_on(tables, year_2021)
  expect result.exit_code == 2 and result.stdout == ""
  expect result.stderr.starts_with("stray: {file}, line 2: ")
}

test "--variation and --unrecorded-moves reach the checks" with scenarios {
  events = monthly_rows("Ash", 24, at => if at == 14 { [8500] } else { [10000] })
  options = "--from 2018-01 --as-of 2019-12"
  expect run_on(Tables { events }, options).exit_code == 0
  strict = run_on(Tables { events }, "{options} --variation 10").stdout
  expect strict.contains("missing events: deaths in 2019-03")
  expect strict.contains("missing return: deaths registered in 2019-03")

  with_people = Tables { events, population: "Ash,2018,,500000\nAsh,2019,,384000" }
  expect run_on(with_people, options).exit_code == 1
  expect run_on(with_people, "{options} --unrecorded-moves 1").exit_code == 0
}
