// Combines districts into areas whose outer boundary never moved, so that their counts can be
// compared from year to year. Nothing is apportioned: an area's count is the sum of its districts'.
import graph { UnionFind }
import ./calendar { Period }
import ./counts { BoundaryChange, Cell, Counts, Registry }

pub data District { name: Text, counts: Counts }

pub data Area { districts: List<District> }

pub spec fn total(districts: [District], cell: Cell) -> Int {
  districts.sum(district => district.counts.get(cell))
}

pub fn Area.combined(self) -> Counts {
  claim every cell: Cell { result.get(cell) == total(@districts, cell) }

  // A row of zero is kept too, since a stated total or a population of 0 is still checked.
  claim every cell: Cell {
    result.cells.has(cell) == any district in @districts { district.counts.cells.has(cell) }
  }

  var sum = Counts.new()
  for district in @districts { sum.add_all(district.counts) }

  sum
}

// Whether a chain of changes leads from one district to the other, crossing each in either
// direction. It's either a chain without the last change, or one to each end of it.
spec fn is_linked(changes: [BoundaryChange], period: Period, a: Text, b: Text) -> Bool {
  last = changes.last() else return a == b
  rest = changes[..changes.size - 1]
  is_linked(rest, period, a, b)
    or (last.month >= period.first
      and ((is_linked(rest, period, a, last.from) and is_linked(rest, period, last.to, b))
        or (is_linked(rest, period, a, last.to) and is_linked(rest, period, last.from, b))))
}

// Numbers districts by name, and merges their sets.
type Links { numbers: Map<Text, Size> = Map(), sets: UnionFind = UnionFind.new() }
  claim every _, number in @numbers {
    number < @numbers.size and @sets.smallest_in_set(number) < @numbers.size
  }
  claim every a, number in @numbers {
    every b, other in @numbers { a == b or number != other }
  }
  claim every unused: Size {
    unused < @numbers.size or @sets.smallest_in_set(unused) == unused
  }

spec fn Links.joins(self, a: Text, b: Text) -> Bool {
  a == b
    or (@numbers.get(a) is some(one)
      and @numbers.get(b) is some(other)
      and @sets.smallest_in_set(one) == @sets.smallest_in_set(other))
}

fn Links.number(edit self, name: Text) -> Size {
  claim @numbers.get(name) == result
  claim (old @numbers).has(name) or (result == old @numbers.size and @numbers.size == result + 1)
  claim every other: Text {
    other == name or @numbers.get(other) == (old @numbers).get(other)
  }

  claim if (old @numbers).get(name) is some(number) { result == number }
  claim every a: Text {
    every b: Text { @joins(a, b) == (old self).joins(a, b) }
  }

  @numbers.get_or_insert(name, @numbers.size)
}

fn Links.add(edit self, change: BoundaryChange) {
  claim every name, number in old @numbers { @numbers.get(name) == number }
  claim every a: Text {
    every b: Text {
      @joins(a, b)
        == ((old self).joins(a, b)
          or ((old self).joins(a, change.from) and (old self).joins(change.to, b))
          or ((old self).joins(a, change.to) and (old self).joins(change.from, b)))
    }
  }

  from = @number(change.from)
  to = @number(change.to)
  _ = @sets.union(from, to)
}

// Gives each district the position of the first one that it's linked to by any chain of changes.
// The chain may pass through a district that has no counts.
fn first_linked(districts: [District], changes: [BoundaryChange], period: Period) -> List<Size> {
  proved require every j in 0..districts.size {
    every i in 0..j { districts[i].name != districts[j].name }
  }

  claim result.size == districts.size
  claim every i, a in districts {
    every j, b in districts {
      (result[i] == result[j]) == is_linked(changes, period, a.name, b.name)
    }
  }

  var links = Links {}
  for done, district in districts {
    invariant links.numbers.size == done
    invariant every at in 0..done { links.numbers.get(districts[at].name) == at }
    invariant every at in done..districts.size { not links.numbers.has(districts[at].name) }
    invariant every a: Text {
      every b: Text { links.joins(a, b) == (a == b) }
    }

    _ = links.number(district.name)
  }

  for done, change in changes {
    invariant every at, district in districts { links.numbers.get(district.name) == at }
    invariant every a: Text {
      every b: Text {
        links.joins(a, b) == is_linked(changes[..done], period, a, b)
      }
    }

    // A change from before the period is already in all of its counts. One from after it may not
    // be, since a yearbook often restates its totals for the newest boundaries.
    if change.month >= period.first { links.add(change) }
  }

  links.sets.labels(districts.size)
}

// Each district is in an area with its own counts, and shares it with just those it's linked to.
pub spec fn are_areas_of(areas: [Area], registry: Registry, period: Period) -> Bool {
  (every name, _ in registry.districts {
    any area in areas {
      any district in area.districts { district.name == name }
    }
  })
    and (every area in areas {
      every district in area.districts {
        registry.districts.get(district.name) is some(counts) and identical(counts, district.counts)
      }
    })
    and every i, one in areas {
      every j, other in areas {
        every a in one.districts {
          every b in other.districts {
            (i == j) == is_linked(registry.changes, period, a.name, b.name)
          }
        }
      }
    }
}

// Returns the areas in the order of their names.
pub fn group(take registry: Registry, period: Period) -> List<Area> {
  // No count is lost or counted twice, whatever the changes are.
  claim every cell: Cell {
    result.sum(area => total(area.districts, cell))
      == (old registry).districts.values().sum(counts => counts.get(cell))
  }

  claim are_areas_of(result, old registry, period)

  var districts = registry.districts.map((name, counts) => District { name, counts })
  districts.sort_by(district => district.name[..])
  gather(
    districts,
    first_linked(districts, registry.changes, period),
    proof_only(registry.changes),
    proof_only(period),
  )
}

fn gather(
  take districts: List<District>,
  firsts: [Size],
  changes: ProofOnly<List<BoundaryChange>>,
  period: ProofOnly<Period>,
) -> List<Area> {
  proved require firsts.size == districts.size
  proved require every i, a in districts {
    every j, b in districts {
      (firsts[i] == firsts[j]) == is_linked(changes, period, a.name, b.name)
    }
  }

  claim every district in old districts {
    any area in result {
      any each in area.districts { each.name == district.name }
    }
  }

  claim every area in result {
    every district in area.districts {
      any each in old districts { identical(each, district) }
    }
  }

  claim every i, one in result {
    every j, other in result {
      every a in one.districts {
        every b in other.districts { (i == j) == is_linked(changes, period, a.name, b.name) }
      }
    }
  }

  claim every cell: Cell {
    result.sum(area => total(area.districts, cell)) == total(old districts, cell)
  }

  var areas = List.filled(districts.size, Area { districts: [] })
  for at, district in take districts {
    invariant every cell: Cell {
      areas.sum(area => total(area.districts, cell)) == total((old districts)[..at], cell)
    }

    invariant areas.size == firsts.size
    invariant every first, area in areas {
      every each in area.districts {
        any i in 0..at { firsts[i] == first and identical((old districts)[i], each) }
      }
    }

    invariant every i in 0..at {
      firsts[i] < areas.size
        and any each in areas[firsts[i]].districts { each.name == (old districts)[i].name }
    }

    areas[firsts[at]].districts.push(district)
  }

  areas.retain(area => not area.districts.is_empty())
  areas
}
