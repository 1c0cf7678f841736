import ./fixtures { Tables, period }

fn areas_after(changes: Str, rows: [Str]) -> List<Area> {
  registry = Tables { events: rows.join("\n"), boundaries: changes }.registry()
  group(registry, period("2021-01", "2021-12"))
}

fn names_after(changes: Str) -> List<Text> {
  rows = ["D", "C", "B", "A"].map(name => "birth,{name},30,2021-01,2021-01,1")
  areas_after(changes, rows.map(row => row[..]))
    .map(area => area.districts.map(district => district.name).join("+"))
}

expect names_after("") == ["A", "B", "C", "D"]

test "a merger, a split and a transfer each make one area" {
  expect names_after("2021-06,A,C\n2021-06,B,C") == ["A+B+C", "D"]
  expect names_after("2021-06,D,A\n2021-06,D,C") == ["A+C+D", "B"]
  expect names_after("2021-06,D,B\n2021-06,C,A") == ["A+C", "B+D"]
}

test "a chain may pass through a district that has no counts" {
  expect names_after("2021-03,D,X\n2021-04,X,Y\n2021-05,Y,B\n2021-05,P,Q") == ["A", "B+D", "C"]
}

test "only a change from before the period is left out" {
  expect names_after("2020-12,A,B") == ["A", "B", "C", "D"]
  expect names_after("{each("2021-01", "2030-01")},A,B") == ["A+B", "C", "D"]
}

fn last_changes_after(changes: Str) -> List<Year?> {
  rows = ["A", "B", "C"].map(name => "birth,{name},30,2021-01,2021-01,1")
  areas_after(changes, rows.map(row => row[..])).map(area => area.last_change.since_from)
}

test "an area's last change is its latest, even after the cut-off or among districts with no counts" {
  expect last_changes_after("2030-01,B,A\n2021-06,A,B\n2020-12,C,X") == [2030, none]
  expect last_changes_after("2023-01,X,Y\n2021-06,B,C\n2021-07,C,Y\n2024-01,P,Q") == [none, 2023]
}

test "a change from before the period dates the areas on both of its sides, and no others" {
  rows = ["A", "B", "C", "D", "E"].map(name => "birth,{name},30,2021-01,2021-01,1")
  changes = "2020-12,A,B\n2015-01,B,A\n2018-07,B,C\n2017-03,P,X\n2021-01,X,D\n2021-01,E,Y"
  expect areas_after(changes, rows.map(row => row[..])).map(area => area.last_change.before_from)
    == [2020, 2020, 2018, 2017, none]
}

test "the same cell is added up, and the others are kept" {
  [area] = areas_after("2021-06,A,B", [
    "birth,A,30,2021-01,2021-01,2",
    "birth,B,30,2021-01,2021-01,3",
    "birth,B,30,2021-01,2021-02,7",
  ]) else panic("there's one area")
  expect area.combined().cells.values() == [5, 7]
}

type Code = Int where 0 <= it <= 6

test "districts share an area just if a chain of changes links them" (links: List<(Code, Code)>) {
  // The model spreads the lowest code along the links. Codes above 4 have no counts.
  var lowest = List.filled_by(7, code => code)
  for _ in 0..7 {
    for (a, b) in links {
      lower = min(lowest[a], lowest[b])
      (lowest[a], lowest[b]) = (lower, lower)
    }
  }

  rows = List.filled_by(5, code => "birth,{code},30,2021-01,2021-01,1")
  changes = links.map(link => "2021-06,{link.0},{link.1}").join("\n")
  found = areas_after(changes, rows.map(row => row[..]))
  expected = List.filled_by(5, code => code).group_by(code => lowest[code]).values()
  expect found.map(area => area.districts.map(district => district.name))
    == expected.map(codes => codes.map(code => "{code}"))
}
