// Runs the command on rounded ages, to see which district is named.
import server/scenarios { CommandResult }
import ./fixtures { Tables }
import ./main { run_on }

test "each year's rounding names the district where its share is highest" with scenarios {
  rows = """
    death,Ash,68,2021-12,2021-12,100
    death,Ash,69,2021-12,2021-12,100
    death,Ash,70,2021-12,2021-12,200
    death,Ash,71,2021-12,2021-12,100
    death,Ash,72,2021-12,2021-12,100
    death,Birch,69,2021-12,2021-12,12
    death,Birch,70,2021-12,2021-12,60
    death,Birch,71,2021-12,2021-12,12
    death,Birch,75,2021-12,2021-12,36
    death,Ash,69,2022-01,2022-01,100
    death,Ash,70,2022-01,2022-01,400
    death,Ash,71,2022-01,2022-01,100
    death,Birch,68,2022-01,2022-01,24
    death,Birch,69,2022-01,2022-01,24
    death,Birch,70,2022-01,2022-01,24
    death,Birch,71,2022-01,2022-01,24
    death,Birch,72,2022-01,2022-01,24
    """
  tables = Tables { events: rows, boundaries: "2021-12,Ash,Birch" }
  expect run_on(tables, "--from 2021-12 --as-of 2022-01") == CommandResult {
    exit_code: 1,
    stdout: """
      Checked 2 districts, from 2021-12 to 2022-01.
      Combined for boundary changes: Ash + Birch

      Ash + Birch
        rounded ages: deaths in 2021
          Found 296, expected 84 to 212: 84 too many.
          Of 720 ages, 41% end in 0 or 5, where about 20% should.
          The share is highest in Birch: 96 of 120, or 80%.
            deaths 2021 age 70: 260
            deaths 2021 age 75: 36
        rounded ages: deaths in 2022
          Found 424, expected 84 to 212: 212 too many.
          Of 720 ages, 58% end in 0 or 5, where about 20% should.
          The share is highest in Ash: 400 of 600, or 66%.
            deaths 2022 age 70: 424

      Not checked
        areas with no population to balance: 1
        months of births or deaths with too little history to compare: 4
        the events table has no births
        Ash + Birch: too little history of deaths to tell if a return is missing

      2 findings.

      """,
  }
}

test "shares are compared exactly, and a tie goes to the first in the heading" with scenarios {
  rows = """
    death,Birch,60,2021-12,2021-12,120
    death,Birch,61,2021-12,2021-12,80
    death,Ash,60,2021-12,2021-12,60
    death,Ash,61,2021-12,2021-12,40
    death,Birch,60,2022-01,2022-01,200
    death,Birch,61,2022-01,2022-01,100
    death,Ash,60,2022-01,2022-01,66
    death,Ash,61,2022-01,2022-01,34
    """
  tables = Tables { events: rows, boundaries: "2021-12,Ash,Birch" }
  expect run_on(tables, "--from 2021-12 --as-of 2022-01") == CommandResult {
    exit_code: 1,
    stdout: """
      Checked 2 districts, from 2021-12 to 2022-01.
      Combined for boundary changes: Ash + Birch

      Ash + Birch
        rounded ages: deaths in 2021
          Found 180, expected 25 to 101: 79 too many.
          Of 300 ages, 60% end in 0 or 5, where about 20% should.
          The share is highest in Ash: 60 of 100, or 60%.
            deaths 2021 age 60: 180
        rounded ages: deaths in 2022
          Found 266, expected 39 to 128: 138 too many.
          Of 400 ages, 66% end in 0 or 5, where about 20% should.
          The share is highest in Birch: 200 of 300, or 66%.
            deaths 2022 age 60: 266

      Not checked
        areas with no population to balance: 1
        months of births or deaths with too little history to compare: 4
        the events table has no births
        Ash + Birch: too little history of deaths to tell if a return is missing

      2 findings.

      """,
  }
}

test "a district's share goes by the mothers' ages that are tested" with scenarios {
  rows = """
    birth,Ash,15,2021-12,2021-12,40
    birth,Ash,24,2021-12,2021-12,50
    birth,Ash,25,2021-12,2021-12,50
    birth,Ash,50,2021-12,2021-12,90
    birth,Birch,17,2021-12,2021-12,60
    birth,Birch,18,2021-12,2021-12,10
    birth,Birch,30,2021-12,2021-12,70
    birth,Birch,47,2021-12,2021-12,20
    birth,Birch,unknown,2021-12,2021-12,200
    """
  tables = Tables { events: rows, boundaries: "2021-12,Ash,Birch" }
  expect run_on(tables, "--from 2021-12 --as-of 2021-12") == CommandResult {
    exit_code: 1,
    stdout: """
      Checked 2 districts, from 2021-12 to 2021-12.
      Combined for boundary changes: Ash + Birch

      Ash + Birch
        rounded ages: births in 2021
          Found 120, expected 12 to 73: 47 too many.
          Of 200 mothers' ages, 60% end in 0 or 5, where about 20% should.
          The share is highest in Birch: 70 of 100, or 70%.
            births 2021 age 25: 50
            births 2021 age 30: 70

      Not checked
        areas with no population to balance: 1
        months of births or deaths with too little history to compare: 2
        the events table has no deaths
        Ash + Birch: too little history of births to tell if a return is missing

      1 finding.

      """,
  }
}

test "a district's share leaves out the ages that another's band hides" with scenarios {
  rows = "birth,Ash,27,2021-12,2021-12,1"
  population = """
    Ash,2021,39,1000
    Ash,2021,40,1500
    Ash,2021,41,1000
    Ash,2021,85+,9000
    Birch,2021,39,700
    Birch,2021,40,600
    Birch,2021,41,700
    Birch,2021,85,2000
    Birch,2021,90,2000
    Cedar,2021,unknown,800
    """
  tables = Tables { events: rows, boundaries: "2021-12,Ash,Birch\n2022-03,Birch,Cedar", population }
  expect run_on(tables, "--from 2021-12 --as-of 2021-12") == CommandResult {
    exit_code: 1,
    stdout: """
      Checked 3 districts, from 2021-12 to 2021-12.
      Combined for boundary changes: Ash + Birch + Cedar

      Ash + Birch + Cedar
        rounded ages: population in 2021
          Found 2,100, expected 865 to 1,352: 748 too many.
          Of 5,500 ages, 38% end in 0 or 5, where about 20% should.
          The share is highest in Ash: 1,500 of 3,500, or 42%.
            population 2021 age 40: 2,100

      Not checked
        areas with no population to balance: 1
        years with too few single ages to test for rounding: 1
        months of births or deaths with too little history to compare: 2
        the events table has no deaths
        Ash + Birch + Cedar: too little history of births to tell if a return is missing

      1 finding.

      """,
  }
}

test "an area of one district names none" with scenarios {
  rows = """
    death,Ash,69,2021-12,2021-12,50
    death,Ash,70,2021-12,2021-12,100
    death,Ash,71,2021-12,2021-12,50
    death,Birch,69,2021-12,2021-12,12
    death,Birch,70,2021-12,2021-12,96
    death,Birch,71,2021-12,2021-12,12
    """
  tables = Tables { events: rows, boundaries: "2020-07,Ash,Birch" }
  expect run_on(tables, "--from 2021-12 --as-of 2021-12") == CommandResult {
    exit_code: 1,
    stdout: """
      Checked 2 districts, from 2021-12 to 2021-12.

      Ash
        rounded ages: deaths in 2021
          Found 100, expected 12 to 73: 27 too many.
          Of 200 ages, 50% end in 0 or 5, where about 20% should.
            deaths 2021 age 70: 100

      Birch
        rounded ages: deaths in 2021
          Found 96, expected 3 to 50: 46 too many.
          Of 120 ages, 80% end in 0 or 5, where about 20% should.
            deaths 2021 age 70: 96

      Not checked
        areas with no population to balance: 2
        months of births or deaths with too little history to compare: 4
        the events table has no births
        Ash: too little history of deaths to tell if a return is missing
        Birch: too little history of deaths to tell if a return is missing

      2 findings.

      """,
  }
}

test "a district that's new after a merger can be named" with scenarios {
  rows = """
    death,Ash,68,2021-12,2021-12,20
    death,Ash,69,2021-12,2021-12,20
    death,Ash,70,2021-12,2021-12,20
    death,Ash,71,2021-12,2021-12,20
    death,Ash,72,2021-12,2021-12,20
    death,Birch,68,2021-12,2021-12,10
    death,Birch,69,2021-12,2021-12,10
    death,Birch,70,2021-12,2021-12,20
    death,Birch,71,2021-12,2021-12,10
    death,Birch,72,2021-12,2021-12,10
    death,Cedar,69,2022-01,2022-01,40
    death,Cedar,70,2022-01,2022-01,90
    death,Cedar,71,2022-01,2022-01,40
    """
  tables = Tables { events: rows, boundaries: "2022-01,Ash,Cedar\n2022-01,Birch,Cedar" }
  expect run_on(tables, "--from 2021-12 --as-of 2022-01") == CommandResult {
    exit_code: 1,
    stdout: """
      Checked 3 districts, from 2021-12 to 2022-01.
      Combined for boundary changes: Ash + Birch + Cedar

      Ash + Birch + Cedar
        rounded ages: deaths in 2022
          Found 90, expected 9 to 65: 25 too many.
          Of 170 ages, 52% end in 0 or 5, where about 20% should.
          The share is highest in Cedar: 90 of 170, or 52%.
            deaths 2022 age 70: 90

      Not checked
        areas with no population to balance: 1
        months of births or deaths with too little history to compare: 4
        the events table has no births
        Ash + Birch + Cedar: too little history of deaths to tell if a return is missing

      1 finding.

      """,
  }
}

test "a district isn't blamed for rounding on one death" with scenarios {
  rows = """
    death,Ash,69,2021-03,2021-03,10
    death,Ash,70,2021-03,2021-03,90
    death,Ash,71,2021-03,2021-03,10
    death,Ash,72,2021-03,2021-03,10
    death,Birch,80,2021-03,2021-03,1
    """
  tables = Tables { events: rows, boundaries: "2021-06,Ash,Birch" }
  expect run_on(tables, "--from 2021-01 --as-of 2021-12") == CommandResult {
    exit_code: 1,
    stdout: """
      Checked 2 districts, from 2021-01 to 2021-12.
      Combined for boundary changes: Ash + Birch

      Ash + Birch
        rounded ages: deaths in 2021
          Found 91, expected 3 to 50: 41 too many.
          Of 121 ages, 75% end in 0 or 5, where about 20% should.
          The share is highest in Ash: 90 of 120, or 75%.
            deaths 2021 age 70: 90
            deaths 2021 age 80: 1

      Not checked
        areas with no population to balance: 1
        months of births or deaths with too little history to compare: 24
        the events table has no births
        Ash + Birch: too little history of deaths to tell if a return is missing

      1 finding.

      """,
  }
}

test "if no district has enough ages, the finding names none" with scenarios {
  rows = """
    death,Ash,70,2021-12,2021-12,29
    death,Birch,70,2021-12,2021-12,28
    death,Birch,71,2021-12,2021-12,1
    death,Birch,unknown,2021-12,2021-12,40
    death,Ash,70,2022-01,2022-01,29
    death,Birch,70,2022-01,2022-01,27
    death,Birch,71,2022-01,2022-01,3
    """
  tables = Tables { events: rows, boundaries: "2021-12,Ash,Birch" }
  expect run_on(tables, "--from 2021-12 --as-of 2022-01") == CommandResult {
    exit_code: 1,
    stdout: """
      Checked 2 districts, from 2021-12 to 2022-01.
      Combined for boundary changes: Ash + Birch

      Ash + Birch
        rounded ages: deaths in 2021
          Found 57, expected 0 to 30: 27 too many.
          Of 58 ages, 98% end in 0 or 5, where about 20% should.
            deaths 2021 age 70: 57
        rounded ages: deaths in 2022
          Found 56, expected 0 to 30: 26 too many.
          Of 59 ages, 94% end in 0 or 5, where about 20% should.
          The share is highest in Birch: 27 of 30, or 90%.
            deaths 2022 age 70: 56

      Not checked
        areas with no population to balance: 1
        months of births or deaths with too little history to compare: 4
        the events table has no births
        Ash + Birch: too little history of deaths to tell if a return is missing

      2 findings.

      """,
  }
}
