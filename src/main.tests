// These tests run the real main on a simulated machine. This file has those of the options, the
// exit codes and bad input, and the files beside it whose names begin with main_ have each check's.
import server/scenarios { CommandResult, run_command, write_file }
import ./fixtures { TableKind, Tables, monthly_rows, steady }

pub const year_2021 = "--from 2021-01 --as-of 2021-12"

pub const three_years = "--from 2021-01 --as-of 2023-12"

pub const births_2021 =
  "birth,Ash,unknown,2021-03,2021-03,10\nbirth,Birch,unknown,2021-04,2021-04,20"

// Runs the command on a new machine. Each table that has rows is saved under its own name, as in
// population.csv, and given by its option.
pub fn run_on(tables: Tables, options: Str) -> CommandResult {
  var result = CommandResult {}
  scenarios.run(main, autostart: false, () => {
    var arguments = "events.csv {options}"
    for kind in TableKind.all {
      rows = tables.rows(kind)
      if kind != :events {
        if rows.is_empty() { continue }
        arguments.add(" --{kind.name} {kind.name}.csv")
      }

      write_file("{kind.name}.csv", kind.csv(rows))
    }

    result = run_command(arguments)
  })

  result
}

test "a finding gives its cells, its range and its size" with scenarios {
  tables = Tables { events: "birth,Ash,30,2021-00,2021-02,4\nbirth,Elm,30,2021-01,2021-02,1" }
  expect run_on(tables, year_2021) == CommandResult {
    exit_code: 1,
    stdout: """
      Checked 2 districts, from 2021-01 to 2021-12.

      Ash
        placeholder date: births dated 2021-00
          Found 4, expected 0: 4 too many.
          The month of occurrence is a placeholder.
            births 2021-00 registered 2021-02: 4

      Not checked
        areas with no population to balance: 2
        years with too few single ages to test for rounding: 2
        months of births or deaths with too little history to compare: 48
        the events table has no deaths
        Ash: too little history of births to tell if a return is missing
        Elm: too little history of births to tell if a return is missing

      1 finding.

      """,
  }
}

test "sound tables exit with 0" with scenarios {
  tables = Tables { events: "birth,Ash,30,2021-01,2021-02,4" }
  result = run_on(tables, year_2021)
  expect result.exit_code == 0 and result.stdout.ends_with("\n0 findings.\n")
}

test "districts whose boundary moved are reported together" with scenarios {
  tables = Tables {
    events: "birth,Ash,30,2021-00,2021-02,4\nbirth,Elm,30,2021-00,2021-02,1",
    boundaries: "2021-06,Ash,Elm",
  }

  output = run_on(tables, year_2021).stdout
  expect output.contains("Combined for boundary changes: Ash + Elm\n")
  expect output.contains("Found 5, expected 0")
}

test "--min-size spares a group, and the report says that it wasn't checked" with scenarios {
  tables = Tables { events: "death,Ash,60,2021-01,2021-02,50" }
  expect run_on(tables, year_2021).stdout.contains("rounded ages: deaths in 2021")
  result = run_on(tables, "{year_2021} --min-size 51")
  expect result.exit_code == 0
  expect result.stdout.contains("too few single ages to test for rounding: 1\n")
}

test "a group of just --min-size is judged, and the country's total is checked beside it"
    with scenarios {
  tables = Tables {
    events: "death,Ash,60,2021-01,2021-01,50\ndeath,Birch,60,2021-01,2021-01,51",
    totals: "Ash,2021,death,50\nBirch,2021,death,51\n*,2021,death,100",
  }

  expect run_on(tables, "--from 2021-01 --as-of 2021-03 --min-size 51") == CommandResult {
    exit_code: 1,
    stdout: """
      Checked 2 districts, from 2021-01 to 2021-03.

      Birch
        rounded ages: deaths in 2021
          Found 51, expected 0 to 28: 23 too many.
          Of 51 ages, 100% end in 0 or 5, where about 20% should.
            deaths 2021 age 60: 51

      Whole country
        wrong total: deaths in 2021
          Found 100, expected 101: 1 too few.
          The stated total isn't the sum of its cells.
            stated total of deaths 2021: 100
            deaths 2021: 101

      Not checked
        areas with no population to balance: 2
        years with too few single ages to test for rounding: 1
        months of births or deaths with too little history to compare: 12
        the events table has no births
        Ash: too little history of deaths to tell if a return is missing
        Birch: too little history of deaths to tell if a return is missing

      2 findings.

      """,
  }
}

test "--delays shows what was learned, and an area may be as slow as its slowest district"
    with scenarios {
  rows = [monthly_rows("Ash", 24, _ => [30]), monthly_rows("Elm", 24, _ => [0, 5, 5])]
  tables = Tables { events: rows.join("\n"), boundaries: "2019-12,Ash,Elm" }
  result = run_on(tables, "--from 2018-01 --as-of 2019-12 --delays")
  expect result.stdout.contains("Ash + Elm  deaths  75% (0%)  88% (50%)  100% (100%)")
}

test "--delays tells a monthly office from a quarterly one" with scenarios {
  rows = [
    steady("birth,Ash", "2021-01", "2022-02", 60),
    steady("birth,Ash", "2021-01", "2022-01", 30, lag: 1),
    steady("birth,Ash", "2021-01", "2021-12", 10, lag: 2),
    steady("birth,Birch", "2021-01", "2021-03", 100, sent: "2021-03"),
    steady("birth,Birch", "2021-04", "2021-06", 100, sent: "2021-06"),
    steady("birth,Birch", "2021-07", "2021-09", 100, sent: "2021-09"),
    steady("birth,Birch", "2021-10", "2021-12", 100, sent: "2021-12"),
  ]

  tables = Tables { events: rows.join("\n") }
  expect run_on(tables, "--from 2021-01 --as-of 2022-02 --delays") == CommandResult {
    exit_code: 0,
    stdout: """
      Checked 2 districts, from 2021-01 to 2022-02.

      Share registered, by months after the event: typical (and slowest that's usual)
                     +0         +1         +2           +3           +6           +12
      Ash    births  60% (60%)  90% (90%)  100% (100%)  100% (100%)  100% (100%)  100% (100%)
      Birch  births  33% (0%)   67% (0%)   100% (100%)  100% (100%)  100% (100%)  100% (100%)

      Not checked
        areas with no population to balance: 2
        years with too few single ages to test for rounding: 3
        months of births or deaths with too little history to compare: 28
        the events table has no deaths

      0 findings.

      """,
  }
}

test "--lowest-rate is a percent" with scenarios {
  tables = Tables { events: "birth,Ash,unknown,2021-01,2021-01,10" }
  result = run_on(tables, "{year_2021} --lowest-rate {each(101, -1)}")
  expect result.exit_code == 2 and result.stdout == ""
  expect result.stderr.contains("--lowest-rate must be 0 to 100")
}

test "a period that runs backward is refused" with scenarios {
  result = run_on(Tables {}, "--from 2021-02 --as-of 2021-01")
  expect result.exit_code == 2 and result.stderr.contains("--from is after --as-of")
}

test "input that can't be read stops the run" with scenarios {
  scenarios.run(main, autostart: false, () => {
    expect run_command("x {year_2021}")
      == CommandResult { exit_code: 2, stderr: "stray: \"x\": no such file or folder\n" }
  })

  expect run_on(Tables { events: "birth,Ash,30,2021-01,2021-02,four" }, year_2021)
    == CommandResult {
      exit_code: 2,
      stderr: "stray: events.csv, line 2: count is \"four\", but must be a whole number from 0 to a trillion\n",
    }
}

test "a bad row in any table stops the run, and nothing is reported" with scenarios {
  events = "birth,Ash,30,2021-00,2021-02,4"
  (file, tables) = each(
    ("boundaries.csv", Tables { events, boundaries: "2021-13,Ash,Elm" }),
    ("population.csv", Tables { events, population: "Ash,21,1,9" }),
    ("migration.csv", Tables { events, migration: "Ash,2021,1,9," }),
    ("totals.csv", Tables { events, totals: "Ash,2021,births,9" }),
  )

  result = run_on(tables, year_2021)
  expect result.exit_code == 2 and result.stdout == ""
  expect result.stderr.starts_with("stray: {file}, line 2: ")
}

test "so does a negative count after a sound row" with scenarios {
  tables = Tables {
    events: "birth,Ash,30,2021-00,2021-02,4",
    population: "Ash,2021,0-49,60\nAsh,2021,50+,-40",
  }

  result = run_on(tables, year_2021)
  expect result.exit_code == 2 and result.stdout == ""
  expect result.stderr.contains("population.csv, line 3")
}

test "--variation and --unrecorded-moves reach the checks" with scenarios {
  events = monthly_rows("Ash", 24, at => if at == 14 { [8500] } else { [10000] })
  options = "--from 2018-01 --as-of 2019-12"
  expect run_on(Tables { events }, options).exit_code == 0
  strict = run_on(Tables { events }, "{options} --variation 10").stdout
  expect strict.contains("missing events: deaths in 2019-03")
  expect strict.contains("missing return: deaths registered in 2019-03")

  with_people = Tables { events, population: "Ash,2018,,500000\nAsh,2019,,384000" }
  expect run_on(with_people, options).exit_code == 1
  expect run_on(with_people, "{options} --unrecorded-moves 1").exit_code == 0
}
