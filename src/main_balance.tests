// Runs the command on populations, which have to follow from one another.
import server/scenarios { CommandResult }
import ./fixtures { Tables, monthly_rows, office_rows, period, steady }
import ./main { births_2021, run_on, three_years, year_2021 }

const prompt_death = "death,Ash,,2023-11,2023-11,1"
const births_with_cedar = "{births_2021}\nbirth,Cedar,unknown,2021-05,2021-05,5"

// Ash has 1,000 deaths a month up to 2023-11, and sends a batch every few months. It leaves 50
// of each month's for a year. Its population on 1 January 2023 is this many too low.
fn between_batches(every: Int, prompt: Str, too_low: Int) -> CommandResult {
  rows = office_rows("Ash", 71, every, _ => [950] + List.filled(11, 0) + [50], at => at)
  a_year = if prompt.contains("Village") { 12_120 } else { 12_000 }
  people = List.filled_by(5, at => {
    "Ash,{2019 + at},,{1_000_000 - a_year * at - if at == 4 { too_low } else { 0 }}"
  })

  tables = Tables {
    events: "{rows}\n{prompt}",
    boundaries: "2019-06,Ash,Village",
    population: people.join("\n"),
  }

  run_on(tables, "--from 2019-01 --as-of 2023-11")
}

test "a transfer of territory balances only once the districts are combined" with scenarios {
  tables = Tables {
    events: "death,Ash,50,2021-03,2021-03,1",
    population: "Ash,2021,,90\nElm,2021,,10\nAsh,2022,,60\nElm,2022,,41",
    migration: "Elm,2021,,2,0",
  }

  apart = run_on(tables, year_2021).stdout
  expect apart.contains("Found 60, expected 89: 29 too few.")
  expect apart.contains("Found 41, expected 12: 29 too many.")
  expect run_on(Tables { ..tables, boundaries: "2021-06,Ash,Elm" }, year_2021).exit_code == 0
}

test "a population that's ahead of late registrations still balances" with scenarios {
  // Each year has 1,200 deaths, but 20 of the last year's aren't registered yet.
  (events, options) = (monthly_rows("Ash", 36, _ => [80, 20]), "--from 2018-01 --as-of 2020-12")
  ahead = Tables { events, population: "Ash,2019,,9000\nAsh,2020,,7800\nAsh,2021,,6600" }
  expect run_on(ahead, options).exit_code == 0

  // The same gap in a settled year is a finding.
  wrong = Tables { events, population: "Ash,2019,,9020\nAsh,2020,,7800" }
  expect run_on(wrong, options).stdout.contains("Found 7,800, expected 7,820: 20 too few.")
}

test "so does one whose latest events take longer than the period, as its older ones show"
    with scenarios {
  // Of each month's 1,000 deaths, 20 take two years. So 240 of 2021's are still out.
  events = monthly_rows("Ash", 48, _ => [980] + List.filled(23, 0) + [20])
  ahead = Tables { events, population: "Ash,2021,,900000\nAsh,2022,,888000" }
  expect run_on(ahead, year_2021).exit_code == 0

  wrong = Tables { events, population: "Ash,2021,,900000\nAsh,2022,,887800" }
  expect run_on(wrong, year_2021).exit_code == 1
}

test "one prompt registration between batches doesn't get a true population accused"
    with scenarios {
  expect between_batches(each(12, 6), prompt_death, 0) == CommandResult {
    exit_code: 0,
    stdout: """
      Checked 1 district, from 2019-01 to 2023-11.

      Not checked
        years with too few single ages to test for rounding: 10
        months of births or deaths with too little history to compare: 59
        the events table has no births

      0 findings.

      """,
  }
}

test "nor does a prompt village that's combined with the office" with scenarios {
  village = steady("death,Village", "2019-01", "2023-11", 10)
  result = between_batches(each(12, 6), village, 0)
  expect result.exit_code == 0 and result.stdout.ends_with("\n0 findings.\n")
}

test "a population that's 5,000 too low there is still reported" with scenarios {
  prompt = if each(true, false) {
    copy prompt_death
  } else {
    steady("death,Village", "2019-01", "2023-11", 10)
  }

  result = between_batches(each(12, 6), prompt, 5000)
  expect result.stdout.contains("population doesn't add up: population on 1 January 2023\n")
  expect result.stdout.ends_with("\n1 finding.\n")
}

test "a district whose population is missing for a year gets one finding" with scenarios {
  people = "Ash,2021,1,9\nAsh,2021,2,9\nElm,2021,1,5\nElm,2022,2,5"
  output = run_on(Tables { population: "{people}\nOak,2021,1,5\nOak,2022,2,5" }, year_2021).stdout
  expect output.contains("Found 0, expected 18") and output.ends_with("\n1 finding.\n")

  // A year that half of the areas have lost is taken for an extra one.
  expect run_on(Tables { population: people }, year_2021).stdout.ends_with("""
      extra years of population that an area lacks: 1
      the events table has no births
      the events table has no deaths

    0 findings.

    """)
}

test "one city's extra census accuses nobody else, nor any total for that year" with scenarios {
  totals = """
    Ash,2022,population,110
    Birch,2022,population,220
    *,2022,population,330
    """
  population = """
    Ash,2021,unknown,100
    Ash,2023,unknown,110
    Birch,2021,unknown,200
    Birch,2022,unknown,220
    Birch,2023,unknown,220
    """
  tables = Tables { events: births_2021, population, totals }
  expect run_on(tables, three_years) == CommandResult {
    exit_code: 0,
    stdout: """
      Checked 2 districts, from 2021-01 to 2023-12.

      Not checked
        stated totals for years that the tables don't cover: 2
        years with too few single ages to test for rounding: 7
        months of births or deaths with too little history to compare: 144
        extra years of population that an area lacks: 1
        the events table has no deaths
        Ash: too little history of births to tell if a return is missing
        Birch: too little history of births to tell if a return is missing

      0 findings.

      """,
  }
}

test "an area is balanced over its own extra year, and the others across it" with scenarios {
  population = """
    Ash,2021,unknown,100
    Ash,2023,unknown,90
    Birch,2021,unknown,200
    Birch,2022,unknown,210
    Birch,2023,unknown,210
    """
  tables = Tables { events: births_2021, population }
  expect run_on(tables, three_years) == CommandResult {
    exit_code: 1,
    stdout: """
      Checked 2 districts, from 2021-01 to 2023-12.

      Ash
        population doesn't add up: population on 1 January 2023
          Found 90, expected 110: 20 too few.
          It doesn't follow from that of 2021 and the births, deaths and moves since.
            population 2021: 100
            births 2021: 10
            population 2023: 90

      Birch
        population doesn't add up: population on 1 January 2022
          Found 210, expected 220: 10 too few.
          It doesn't follow from that of 2021 and the births, deaths and moves since.
            population 2021: 200
            births 2021: 20
            population 2022: 210

      Not checked
        years with too few single ages to test for rounding: 7
        months of births or deaths with too little history to compare: 144
        extra years of population that an area lacks: 1
        the events table has no deaths
        Ash: too little history of births to tell if a return is missing
        Birch: too little history of births to tell if a return is missing

      2 findings.

      """,
  }
}

test "an area that lacks a year which most areas have gets a finding" with scenarios {
  population = """
    Ash,2021,unknown,100
    Birch,2021,unknown,200
    Birch,2022,unknown,220
    Cedar,2021,unknown,50
    Cedar,2022,unknown,55
    """
  tables = Tables { events: births_with_cedar, population }
  expect run_on(tables, three_years) == CommandResult {
    exit_code: 1,
    stdout: """
      Checked 3 districts, from 2021-01 to 2023-12.

      Ash
        population doesn't add up: population on 1 January 2022
          Found 0, expected 110: 110 too few.
          It doesn't follow from that of 2021 and the births, deaths and moves since.
            population 2021: 100
            births 2021: 10
            population 2022: 0

      Not checked
        years with too few single ages to test for rounding: 8
        months of births or deaths with too little history to compare: 216
        the events table has no deaths
        Ash: too little history of births to tell if a return is missing
        Birch: too little history of births to tell if a return is missing
        Cedar: too little history of births to tell if a return is missing

      1 finding.

      """,
  }
}

test "an extra year isn't an area's own unless all of its districts have it" with scenarios {
  population = """
    Ash,2021,unknown,100
    Ash,2023,unknown,105
    Birch,2021,unknown,200
    Birch,2022,unknown,225
    Birch,2023,unknown,225
    Cedar,2021,unknown,50
    Cedar,2023,unknown,55
    """
  tables = Tables { events: births_with_cedar, boundaries: "2021-07,Ash,Birch", population }

  // The populations balance. The finding is for the births that stopped after two months.
  silent = period("2021-05", "2023-12")
  cells = List.filled_by(32, at => "      births registered {silent.month(at)}: 0")
  expect run_on(tables, three_years) == CommandResult {
    exit_code: 1,
    stdout: """
      Checked 3 districts, from 2021-01 to 2023-12.
      Combined for boundary changes: Ash + Birch

      Ash + Birch
        missing return: births registered in 2021-05 to 2023-12
          Found 0, expected 21 to 118: 21 too few.
          About 64 are usual, and later returns don't make up for it.
      {cells.join("\n")}

      Not checked
        years with too few single ages to test for rounding: 7
        months of births or deaths below the minimum size: 36
        months of births or deaths with too little history to compare: 108
        extra years of population that an area lacks: 2
        the events table has no deaths
        Cedar: too little history of births to tell if a return is missing

      1 finding.

      """,
  }
}

test "age groups are followed through births, deaths and moves, though the total is right"
    with scenarios {
  events = """
    birth,Ash,30,2021-05,2021-05,5
    death,Ash,0,2021-08,2021-08,1
    death,Ash,9,2021-12,2021-12,2
    """
  population = """
    Ash,2021,0,10
    Ash,2021,1,20
    Ash,2021,2+,70
    Ash,2022,0,4
    Ash,2022,1,13
    Ash,2022,2+,88
    """
  tables = Tables { events, population, migration: "Ash,2021,40,5,2" }
  expect run_on(tables, year_2021) == CommandResult {
    exit_code: 1,
    stdout: """
      Checked 1 district, from 2021-01 to 2021-12.

      Ash
        age group doesn't add up: population aged 1 on 1 January 2022
          Found 13, expected 9 to 10: 3 too many.
          It doesn't follow from that of 2021 and the births, deaths and moves since.
            population 2021 age 0: 10
            deaths 2021 age 0: 1
            population 2022 age 1: 13
        age group doesn't add up: population aged 2+ on 1 January 2022
          Found 88, expected 91: 3 too few.
          It doesn't follow from that of 2021 and the births, deaths and moves since.
            population 2021 age 1: 20
            population 2021 age 2+: 70
            arrivals 2021 age 40: 5
            deaths 2021 age 9: 2
            departures 2021 age 40: 2
            population 2022 age 2+: 88

      Not checked
        years with too few single ages to test for rounding: 4
        months of births or deaths below the minimum size: 12
        months of births or deaths with too little history to compare: 12
        Ash: too little history of births and deaths to tell if a return is missing

      2 findings.

      """,
  }
}

test "--unrecorded-moves leaves room for its percent and luck, and not one person more"
    with scenarios {
  population = """
    Ash,2021,unknown,100000
    Ash,2022,unknown,97819
    Birch,2021,unknown,100000
    Birch,2022,unknown,97818
    """
  expect run_on(Tables { population }, "{year_2021} --unrecorded-moves 2") == CommandResult {
    exit_code: 1,
    stdout: """
      Checked 2 districts, from 2021-01 to 2021-12.

      Birch
        population doesn't add up: population on 1 January 2022
          Found 97,818, expected 97,819 to 102,181: 1 too few.
          It doesn't follow from that of 2021 and the births, deaths and moves since.
            population 2021: 100,000
            population 2022: 97,818

      Not checked
        years with too few single ages to test for rounding: 4
        months of births or deaths with too little history to compare: 48
        the events table has no births
        the events table has no deaths

      1 finding.

      """,
  }
}
