// The registry's tables in memory: a count for each cell, in each district.
import time { Year, YearMonth }
import ./ages { Ages }
import ./calendar { WrittenMonth }

// The most that a table's counts may add up to. It's a century of the world's population, and keeps
// every sum and product in the checks from overflowing.
pub const max_count = 1_000_000_000_000

pub type Count = Int where 0 <= it <= max_count

// An expected count. A norm is one count times another, so it may not fit in an Int.
pub type Mean = i128 where 0 <= it <= 2 * max_count * max_count

pub table Measure | plural: Str {
  birth           | "births"
  death           | "deaths"
  population      | "population"
}

pub table Event | measure: Measure | plural: Str {
  birth         | :birth           | "births"
  death         | :death           | "deaths"
}

// For a birth, `ages` is the mother's age.
pub data Registration { event: Event, ages: Ages, occurred: WrittenMonth, registered: WrittenMonth }

pub type Cell =
  | registration(Registration)
  | population(Year, Ages)  // on 1 January
  | arrivals(Year, Ages)
  | departures(Year, Ages)
  | stated_total(Measure, Year)

pub type Counts { pub readonly cells: Map<Cell, Size> = Map() }

// A cell and its count.
pub type Counted = MapEntry<Cell, Size>

pub spec fn Counts.entries(self) -> [Counted] { @cells.entry_list() }

pub spec fn Counts.has_population(self, year: Int) -> Bool {
  any cell, _ in @cells { cell is :population(counted, _) and counted == year }
}

pub fn Counts.new() -> Counts { Counts {} }

// A cell that has no row counts as zero.
pub fn Counts.get(self, cell: Cell) -> Int { @cells.get(cell) else 0 }

pub fn Counts.add(edit self, cell: Cell, count: Size) {
  claim @get(cell) == (old self).get(cell) + count
  claim every other: Cell { other == cell or @get(other) == (old self).get(other) }

  @cells.get_or_insert(cell, 0) += count
}

pub fn Counts.add_all(edit self, other: Counts) {
  claim every cell: Cell { @get(cell) == (old self).get(cell) + other.get(cell) }
  claim every cell: Cell {
    @cells.has(cell) == ((old @cells).has(cell) or other.cells.has(cell))
  }

  for cell, count in other.cells { @add(cell, count) }
}

// The years that have a row of population, even if it's zero.
pub fn Counts.population_years(self) -> Set<Year> {
  claim every year: Year { result.has(year) == @has_population(year) }

  var years = Set<Year>()
  for cell, _ in @cells {
    invariant every year: Year {
      years.has(year) == any done, _ in @cells {
        not _rest.has(done) and done is :population(counted, _) and counted == year
      }
    }

    if cell is :population(year, _) { _ = years.add(year) }
  }

  years
}

pub spec fn Counts.lacks(self, event: Event) -> Bool {
  every row: Registration { row.event != event or @get(:registration(row)) == 0 }
}

// Events of any date count, and a row of zero doesn't.
pub fn Counts.has_events(self, event: Event) -> Bool {
  claim result == not @lacks(event)

  @cells.any((cell, count) => cell is :registration(row) and row.event == event and count > 0)
}

// Some or all of one district's territory passed to another, from the start of this month.
pub data BoundaryChange { month: YearMonth, from: Text, to: Text }

pub data Registry {
  districts: Map<Text, Counts> = Map(),
  national_totals: Counts = Counts.new(),
  changes: List<BoundaryChange> = [],
}

pub fn Registry.add(edit self, district: Str, cell: Cell, count: Count) {
  @districts.get_or_insert(district, Counts.new()).add(cell, count)
}
