import ./criteria { Criteria }
import ./fixtures { Tables, first_months, monthly_rows }

fn whole_report(tables: Tables, criteria: Criteria = Criteria {}) -> Text {
  text(review.review(tables.registry(), first_months(36), criteria), false)
}

// What's printed between the first line and the list of what wasn't checked.
fn printed(rows: [Str], population: Str = "") -> Text {
  whole = whole_report(Tables { events: rows.join("\n"), population })
  (whole.cut_text("\n\n").1 else panic("there's a first line")).cut_text("\n\nNot checked").0
}

test "short months and missing returns list each of their months" {
  rows = monthly_rows("A", 36, month => match month {
    14 => [10]
    15 => [20]
    else => [2000]
  })

  expect printed([rows]) == """
    A
      missing events: deaths in 2019-03 to 2019-04
        Found 30, expected 2,645 to 5,321: 2,615 too few.
        Such a month has about 1,935, and by now at least 100% of them are usually in.
          deaths 2019-03: 10
          deaths 2019-04: 20
      missing return: deaths registered in 2019-03 to 2019-04
        Found 30, expected 2,645 to 5,321: 2,615 too few.
        About 3,935 are usual, and later returns don't make up for it.
          deaths registered 2019-03: 10
          deaths registered 2019-04: 20
    """
}

test "a swollen month gives its own cell" {
  expect printed([monthly_rows("A", 36, month => if month == 12 { [300] } else { [100] })]) == """
    A
      likely placeholder month: deaths in 2019-01
        Found 300, expected 41 to 172: 128 too many.
        Such a month has about 100. Unless the surge was real, it was written for unknown dates.
          deaths 2019-01: 300
    """
}

test "rounded ages list the round ages that have a row" {
  rows = ["60,2018-03,2018-03,40", "61,2018-03,2018-03,5", "70,2018-03,2018-03,30"]
  expect printed([rows.map(row => "death,A,{row}").join("\n")]) == """
    A
      rounded ages: deaths in 2018
        Found 70, expected 0 to 36: 34 too many.
        Of 75 ages, 93% end in 0 or 5, where about 20% should.
          deaths 2018 age 60: 40
          deaths 2018 age 70: 30
    """
}

test "a population lists its ledger, and shows how many more died than were there" {
  rows = ["death,A,50,2018-03,2018-03,7", "birth,A,30,2018-03,2018-03,2"]
  expect printed(rows, "A,2018,50,3\nA,2019,51,1") == """
    A
      population doesn't add up: population on 1 January 2019
        Found 1, expected -2: 3 too many.
        It doesn't follow from that of 2018 and the births, deaths and moves since.
          population 2018: 3
          births 2018: 2
          deaths 2018: 7
          population 2019: 1
      age group doesn't add up: population aged 0 on 1 January 2019
        Found 0, expected 2: 2 too few.
        It doesn't follow from that of 2018 and the births, deaths and moves since.
          births 2018: 2
          population 2019: 0
    """
}

test "a district's name can't drive the terminal" {
  expect not printed(["birth,A\u{1b}[2J,30,2018-00,2018-03,1"]).contains("\u{1b}")
}

test "nor can it in the title of its own wrong total" {
  whole = whole_report(Tables {
    events: "birth,B,30,2019-03,2019-03,1",
    boundaries: "2018-06,A\u{1b}[2J,B",
    totals: "A\u{1b}[2J,2019,birth,1",
  })

  expect whole.contains("  wrong total: births in 2019 (A\u{fffd}[2J)\n")
  expect not whole.contains("\u{1b}")
}

// The lines of "Not checked" that aren't counts.
fn unjudged(rows: [Str], criteria: Criteria = Criteria {}) -> List<Text> {
  whole = whole_report(Tables { events: rows.join("\n") }, criteria)
  listed = whole.cut_text("\nNot checked\n").1 else ""
  listed.lines().filter_map(line => {
    if line.contains("events table") or line.ends_with("missing") { "{line.trim()}" } else { none }
  })
}

fn named(area: Str, kinds: Str) -> Text {
  "{area}: too little history of {kinds} to tell if a return is missing"
}

test "areas with too little history are named in order, each for what it lacks" {
  rows = [
    "birth,D,,2018-01,2018-01,0",
    monthly_rows("C", 36, _ => [1]),
    monthly_rows("B", 36, _ => [1]).replace("death", "birth"),
    monthly_rows("A", 36, _ => [1]),
    monthly_rows("A", 36, _ => [1]).replace("death", "birth"),
  ]

  expect unjudged(rows)
    == [named("B", "deaths"), named("C", "births"), named("D", "births and deaths")]
}

test "a history needs the minimum size in all, and months that have a usual size" {
  no_births = "the events table has no births"
  rows = monthly_rows("A", 36, _ => [1])
  expect unjudged([rows], Criteria { min_size: 36 }) == [no_births]
  expect unjudged([rows], Criteria { min_size: 37 }) == [no_births, named("A", "deaths")]
  expect unjudged(["death,A,,2018-01,2018-01,5000"]) == [no_births, named("A", "deaths")]
}

test "a table with no events says so, and names nobody" {
  neither: List<Text> = ["the events table has no births", "the events table has no deaths"]
  expect unjudged([]) == neither
  expect unjudged(["birth,A,,2018-01,2018-01,0", "death,A,,2018-01,2018-01,0"]) == neither
}

test "one death of any date is enough for the areas without deaths to be named" {
  dates = each("2018-01,2018-01", "9999-99,", "2001-01,2001-01", "2030-01,2030-01")
  expect unjudged(["death,A,,{dates},1", "death,B,,{dates},0"])
    == ["the events table has no births", named("A", "deaths"), named("B", "deaths")]
}

test "the largest norm is printed exactly" {
  rows = ["death,A,,2018-01,2018-01,1000000000000"]
  expect printed(rows, "A,2018,,1\nB,2018,,999999999999") == """
    B
      too few for the population: deaths in 2018
        Found 0, expected 299,999,999,997,509,109,769,981 to 1,250,000,000,003,222,135,955,000: 299,999,999,997,509,109,769,981 too few.
        The other areas have 1,000,000,000,000 among 1 people, which would make about 999,999,999,999,000,000,000,000 here.
          deaths 2018: 0
          population 2018: 999,999,999,999
    """
}

test "the name of the district with the worst rounding can't drive the terminal" {
  whole = whole_report(Tables {
    events: "death,A\u{1b}[2J,60,2018-03,2018-03,40\ndeath,B,61,2018-03,2018-03,5",
    boundaries: "2018-06,A\u{1b}[2J,B",
  })

  expect whole.contains("[2J: 40 of 40, or 100%.\n") and not whole.contains("\u{1b}")
}
