// Runs the command on stated totals.
import server/scenarios { CommandResult }
import ./fixtures { Tables }
import ./main { births_2021, run_on, year_2021 }

const births_2022 = "birth,Ash,unknown,2022-03,2022-03,11\nbirth,Birch,unknown,2022-04,2022-04,21"
const changed_in_july = "2021-07,Ash,Birch"

test "totals may be restated for new boundaries, and the nation's is checked too" with scenarios {
  tables = Tables {
    events: "birth,Ash,30,2021-01,2021-02,4\nbirth,Elm,30,2021-01,2021-02,1",
    boundaries: "2022-01,Ash,New\n2022-01,Elm,New",
    totals: "New,2021,birth,5\n*,2021,birth,3\n*,2020,birth,3",
  }

  output = run_on(tables, year_2021).stdout
  expect output.contains(
    "Whole country\n  wrong total: births in 2021\n    Found 3, expected 5: 2 too few."
  )
  expect output.contains("stated totals for years that the tables don't cover: 1\n")
  expect output.ends_with("\n1 finding.\n")
}

test "a district's right total passes, though its neighbor states none" with scenarios {
  tables = Tables { events: births_2021, boundaries: changed_in_july, totals: "Ash,2021,birth,10" }
  expect run_on(tables, year_2021) == CommandResult {
    exit_code: 0,
    stdout: """
      Checked 2 districts, from 2021-01 to 2021-12.
      Combined for boundary changes: Ash + Birch

      Not checked
        areas with no population to balance: 1
        years with too few single ages to test for rounding: 1
        months of births or deaths below the minimum size: 12
        months of births or deaths with too little history to compare: 12
        the events table has no deaths

      0 findings.

      """,
  }
}

test "wrong totals don't cancel after the year of the last boundary change" with scenarios {
  totals = """
    Birch,2022,birth,19
    Ash,2022,birth,13
    Ash,2021,birth,12
    Birch,2021,birth,18
    *,2022,birth,32
    """
  tables = Tables { events: "{births_2021}\n{births_2022}", boundaries: changed_in_july, totals }
  expect run_on(tables, "--from 2021-01 --as-of 2022-12") == CommandResult {
    exit_code: 1,
    stdout: """
      Checked 2 districts, from 2021-01 to 2022-12.
      Combined for boundary changes: Ash + Birch

      Ash + Birch
        wrong total: births in 2022 (Ash)
          Found 13, expected 11: 2 too many.
          The stated total isn't the sum of its cells.
            stated total of births 2022: 13
            births 2022: 11
        wrong total: births in 2022 (Birch)
          Found 19, expected 21: 2 too few.
          The stated total isn't the sum of its cells.
            stated total of births 2022: 19
            births 2022: 21

      Not checked
        areas with no population to balance: 1
        years with too few single ages to test for rounding: 2
        months of births or deaths below the minimum size: 24
        months of births or deaths with too little history to compare: 24
        the events table has no deaths

      2 findings.

      """,
  }
}

test "a wrong total is the area's until that year ends, and then its district's" with scenarios {
  totals = """
    Ash,2021,birth,12
    Birch,2021,birth,20
    Ash,2022,birth,11
    Birch,2022,birth,25
    """
  tables = Tables { events: "{births_2021}\n{births_2022}", boundaries: changed_in_july, totals }
  expect run_on(tables, "--from 2021-01 --as-of 2022-12") == CommandResult {
    exit_code: 1,
    stdout: """
      Checked 2 districts, from 2021-01 to 2022-12.
      Combined for boundary changes: Ash + Birch

      Ash + Birch
        wrong total: births in 2021
          Found 32, expected 30: 2 too many.
          The stated total isn't the sum of its cells.
            stated total of births 2021: 32
            births 2021: 30
        wrong total: births in 2022 (Birch)
          Found 25, expected 21: 4 too many.
          The stated total isn't the sum of its cells.
            stated total of births 2022: 25
            births 2022: 21

      Not checked
        areas with no population to balance: 1
        years with too few single ages to test for rounding: 2
        months of births or deaths below the minimum size: 24
        months of births or deaths with too little history to compare: 24
        the events table has no deaths

      2 findings.

      """,
  }
}
