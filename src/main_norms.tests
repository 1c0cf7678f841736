// Runs the command on areas that may have too few events for their population.
import server/scenarios { CommandResult }
import ./fixtures { Tables, steady }
import ./main { run_on, year_2021 }

// Dale and Ely became Daleby in 2018-07, before the period.
fn after_merger(as_of: Str, people: [Str]) -> CommandResult {
  rows = [steady("death,Ash", "2019-01", as_of, 100), steady("death,Daleby", "2019-01", as_of, 200)]
  tables = Tables {
    events: rows.join("\n"),
    boundaries: "2018-07,Dale,Daleby\n2018-07,Ely,Daleby",
    population: people.join("\n"),
  }

  run_on(tables, "--from 2019-01 --as-of {as_of}")
}

test "an area with people and no deaths is found, unless --lowest-rate is 0" with scenarios {
  rows = [
    steady("birth,Ash", "2021-01", "2021-12", 100),
    steady("death,Ash", "2021-01", "2021-12", 80),
    steady("birth,Birch", "2021-01", "2021-12", 50),
  ]

  tables = Tables {
    events: rows.join("\n"),
    population: "Ash,2021,unknown,98000\nBirch,2021,unknown,50000\nCedar,2021,unknown,2000",
  }

  expect run_on(tables, year_2021) == CommandResult {
    exit_code: 1,
    stdout: """
      Checked 3 districts, from 2021-01 to 2021-12.

      Birch
        too few for the population: deaths in 2021
          Found 0, expected 96 to 700: 96 too few.
          The other areas have 960 among 100,000 people, which would make about 480 here.
            deaths 2021: 0
            population 2021: 50,000

      Not checked
        areas with no population to balance: 3
        years with too few single ages to test for rounding: 6
        months of births or deaths with too little history to compare: 36
        Birch: too little history of deaths to tell if a return is missing
        Cedar: too little history of births and deaths to tell if a return is missing

      1 finding.

      """,
  }

  expect run_on(tables, "{year_2021} --lowest-rate 0") == CommandResult {
    exit_code: 0,
    stdout: """
      Checked 3 districts, from 2021-01 to 2021-12.

      Not checked
        areas with no population to balance: 3
        years with too few single ages to test for rounding: 6
        months of births or deaths with too little history to compare: 36
        Birch: too little history of deaths to tell if a return is missing
        Cedar: too little history of births and deaths to tell if a return is missing

      0 findings.

      """,
  }
}

test "a year at the low end of its range passes, and one below it doesn't" with scenarios {
  rows = [
    steady("birth,Ash", "2021-01", "2021-12", 100),
    steady("death,Ash", "2021-01", "2021-12", 100),
    steady("birth,Birch", "2021-01", "2021-03", 20),
    steady("birth,Birch", "2021-04", "2021-12", 19),
    steady("death,Birch", "2021-01", "2021-02", 20),
    steady("death,Birch", "2021-03", "2021-12", 19),
  ]

  tables = Tables {
    events: rows.join("\n"),
    population: "Ash,2022,unknown,100000\nBirch,2022,unknown,50000",
  }

  expect run_on(tables, "{year_2021} --lowest-rate 50") == CommandResult {
    exit_code: 1,
    stdout: """
      Checked 2 districts, from 2021-01 to 2021-12.

      Birch
        too few for the population: deaths in 2021
          Found 230, expected 231 to 862: 1 too few.
          The other areas have 1,200 among 100,000 people, which would make about 600 here.
            deaths 2021: 230
            population 2022: 50,000

      Not checked
        areas with no population to balance: 2
        years with too few single ages to test for rounding: 6
        months of births or deaths below the minimum size: 24

      1 finding.

      """,
  }
}

test "a slow area only needs the part of its norm that's due" with scenarios {
  rows = [
    steady("birth,Ash", "2021-01", "2022-12", 100),
    steady("death,Ash", "2021-01", "2022-12", 100),
    steady("birth,Birch", "2021-01", "2022-06", 22, lag: 6),
    steady("death,Birch", "2021-01", "2022-06", 10, lag: 6),
  ]

  tables = Tables {
    events: rows.join("\n"),
    population: "Ash,2021,unknown,100000\nBirch,2021,unknown,100000",
  }

  expect run_on(tables, "--from 2021-01 --as-of 2022-12") == CommandResult {
    exit_code: 1,
    stdout: """
      Checked 2 districts, from 2021-01 to 2022-12.

      Birch
        too few for the population: births in 2021
          Found 264, expected 285 to 1,657: 21 too few.
          The other areas have 1,200 among 100,000 people, which would make about 1,200 here.
            births 2021: 264
            population 2021: 100,000
        too few for the population: deaths in 2021
          Found 120, expected 285 to 1,657: 165 too few.
          The other areas have 1,200 among 100,000 people, which would make about 1,200 here.
            deaths 2021: 120
            population 2021: 100,000
        too few for the population: deaths in 2022
          Found 60, expected 127 to 1,657: 67 too few.
          The other areas have 1,200 among 100,000 people, which would make about 1,200 here.
            deaths 2022: 60
            population 2021: 100,000

      Not checked
        areas with no population to balance: 2
        years with too few single ages to test for rounding: 10
        months of births or deaths below the minimum size: 48

      3 findings.

      """,
  }
}

test "a norm is for full years, and leaves out an area with no population" with scenarios {
  rows = [
    steady("birth,Ash", "2021-01", "2021-06", 10),
    steady("birth,Birch", "2021-01", "2021-06", 10),
    steady("birth,Birch", "2021-07", "2022-02", 20),
    steady("birth,Cedar", "2021-01", "2022-02", 500),
  ]

  tables = Tables {
    events: rows.join("\n"),
    boundaries: "2021-07,Ash,Birch",
    population: "Ash,2021,unknown,10000\nBirch,2021,unknown,10000\nDale,2021,unknown,20000",
  }

  expect run_on(tables, "--from 2021-01 --as-of 2022-02") == CommandResult {
    exit_code: 1,
    stdout: """
      Checked 4 districts, from 2021-01 to 2022-02.
      Combined for boundary changes: Ash + Birch

      Dale
        too few for the population: births in 2021
          Found 0, expected 39 to 372: 39 too few.
          The other areas have 240 among 20,000 people, which would make about 240 here.
            births 2021: 0
            population 2021: 20,000

      Not checked
        areas with no population to balance: 3
        years with too few single ages to test for rounding: 6
        months of births or deaths below the minimum size: 14
        months of births or deaths with too little history to compare: 56
        the events table has no deaths
        Dale: too little history of births to tell if a return is missing

      1 finding.

      """,
  }
}

test "districts that were abolished before --from owe no events" with scenarios {
  people = ["Ash,2018,,100000", "Dale,2018,,100000", "Ely,2018,,100000"]
  expect after_merger("2023-12", people) == CommandResult {
    exit_code: 0,
    stdout: """
      Checked 4 districts, from 2019-01 to 2023-12.

      Not checked
        areas with no population to balance: 4
        years with too few single ages to test for rounding: 13
        months of births or deaths with too little history to compare: 360
        the events table has no births
        Dale: too little history of deaths to tell if a return is missing
        Ely: too little history of deaths to tell if a return is missing

      0 findings.

      """,
  }
}

test "a later population serves in place of one that's out of date" with scenarios {
  people = [
    "Ash,2018,,100000", "Dale,2018,,100000", "Ely,2018,,100000", "Birch,2018,,50000",
    "Daleby,2018,,500", "Ash,2023,,100000", "Birch,2023,,50000", "Daleby,2023,,200000",
  ]
  expect after_merger("2019-12", people) == CommandResult {
    exit_code: 1,
    stdout: """
      Checked 5 districts, from 2019-01 to 2019-12.

      Birch
        too few for the population: deaths in 2019
          Found 0, expected 127 to 862: 127 too few.
          The other areas have 3,600 among 300,000 people, which would make about 600 here.
            deaths 2019: 0
            population 2018: 50,000

      Not checked
        years whose population follows from events outside the period: 1
        areas with no population to balance: 5
        years with too few single ages to test for rounding: 10
        months of births or deaths with too little history to compare: 96
        the events table has no births
        Birch: too little history of deaths to tell if a return is missing
        Dale: too little history of deaths to tell if a return is missing
        Ely: too little history of deaths to tell if a return is missing

      1 finding.

      """,
  }
}
