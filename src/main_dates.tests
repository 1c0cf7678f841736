// Runs the command on dates that are impossible or placeholders.
import server/scenarios { CommandResult }
import ./fixtures { Tables, daily_deaths }
import ./main { run_on }

test "each faulty month is a finding, with its cells and its reason" with scenarios {
  events = """
    death,Ash,80,2021-00,2021-02,2
    death,Ash,81,2021-00,2021-03,1
    death,Ash,70,1900-01,2021-03,4
    birth,Ash,30,2021-03,2021-02,5
    birth,Ash,31,2021-02,2021-04,6
    birth,Ash,29,2021-01,2021-01,7
    """
  expect run_on(Tables { events }, "--from 2021-01 --as-of 2021-03") == CommandResult {
    exit_code: 1,
    stdout: """
      Checked 1 district, from 2021-01 to 2021-03.

      Ash
        impossible date: births dated 2021-02
          Found 6, expected 0: 6 too many.
          They were registered after the cut-off.
            births 2021-02 registered 2021-04: 6
        impossible date: births dated 2021-03
          Found 5, expected 0: 5 too many.
          They were registered before they occurred.
            births 2021-03 registered 2021-02: 5
        placeholder date: deaths dated 1900-01
          Found 4, expected 0: 4 too many.
          The month of occurrence is a placeholder.
            deaths 1900-01 registered 2021-03: 4
        placeholder date: deaths dated 2021-00
          Found 3, expected 0: 3 too many.
          The month of occurrence is a placeholder.
            deaths 2021-00 registered 2021-02: 2
            deaths 2021-00 registered 2021-03: 1

      Not checked
        areas with no population to balance: 1
        years with too few single ages to test for rounding: 2
        months of births or deaths with too little history to compare: 6
        Ash: too little history of births and deaths to tell if a return is missing

      4 findings.

      """,
  }
}

test "a doubled January is a likely placeholder, and a doubled March isn't" with scenarios {
  rows = [
    daily_deaths("Ash", 10, [("2022-01", 620)]),
    daily_deaths("Birch", 10, [("2022-03", 620)]),
  ]
  events = rows.join("\n")
  expect run_on(Tables { events }, "--from 2021-01 --as-of 2022-12") == CommandResult {
    exit_code: 1,
    stdout: """
      Checked 2 districts, from 2021-01 to 2022-12.

      Ash
        likely placeholder month: deaths in 2022-01
          Found 620, expected 172 to 469: 151 too many.
          Such a month has about 310. Unless the surge was real, it was written for unknown dates.
            deaths 2022-01: 620

      Not checked
        areas with no population to balance: 2
        years with too few single ages to test for rounding: 4
        months of births or deaths with too little history to compare: 48
        the events table has no births

      1 finding.

      """,
  }
}
