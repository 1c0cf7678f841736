// Combines districts into areas whose outer boundary never moved, so that their counts can be
// compared from year to year. Nothing is apportioned: an area's count is the sum of its districts'.
import graph { UnionFind }
import ./calendar { Period }
import ./counts { BoundaryChange, Cell, Counts, Registry }

pub data District { name: Text, counts: Counts }

pub data Area { districts: List<District> }

pub spec fn total(districts: [District], cell: Cell) -> Int {
  districts.sum(district => district.counts.get(cell))
}

pub fn Area.combined(self) -> Counts {
  claim every cell: Cell { result.get(cell) == total(@districts, cell) }

  var sum = Counts.new()
  for district in @districts { sum.add_all(district.counts) }

  sum
}

// Gives each district the position of the first one that it's linked to by any chain of changes.
// The chain may pass through a district that has no counts.
fn first_linked(districts: [District], changes: [BoundaryChange]) -> List<Size> {
  var numbers = Map<Text, Size>(), linked = UnionFind.new()
  for number, district in districts { numbers[district.name] = number }
  for change in changes {
    from = numbers.get_or_insert(change.from, numbers.size)
    to = numbers.get_or_insert(change.to, numbers.size)
    _ = linked.union(from, to)
  }

  linked.labels(districts.size)
}

// Returns the areas in the order of their names.
pub fn group(take registry: Registry, period: Period) -> List<Area> {
  // No count is lost or counted twice, whatever the changes are.
  claim every cell: Cell {
    result.sum(area => total(area.districts, cell))
      == (old registry).districts.values().sum(counts => counts.get(cell))
  }

  // A change from before the period is already in all of its counts. One from after it may not be,
  // since a yearbook often restates its totals for the newest boundaries.
  changes = registry.changes.filter(change => change.month >= period.first)
  var districts = registry.districts.map((name, counts) => District { name, counts })
  districts.sort_by(district => district.name[..])
  gather(districts, first_linked(districts, changes))
}

fn gather(take districts: List<District>, firsts: [Size]) -> List<Area> {
  claim every cell: Cell {
    result.sum(area => total(area.districts, cell)) == total(old districts, cell)
  }

  var areas = List.filled(districts.size, Area { districts: [] })
  for at, district in take districts {
    invariant every cell: Cell {
      areas.sum(area => total(area.districts, cell)) == total((old districts)[..at], cell)
    }

    areas[firsts[at]].districts.push(district)
  }

  areas.retain(area => not area.districts.is_empty())
  areas
}
