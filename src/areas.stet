// Combines districts into areas whose outer boundary never moved, so that their counts can be
// compared from year to year. Nothing is apportioned: an area's count is the sum of its districts'.
import graph { UnionFind }
import time { Year }
import ./calendar { Period }
import ./counts { BoundaryChange, Cell, Counts, Registry }

pub data District { name: Text, counts: Counts }

// `--from` divides the boundary changes. Those since then link districts into areas. Those before
// it link nothing, and only put populations out of date.
pub type Era = before_from | since_from

// The year of the latest change in each era that has a side among some linked districts.
pub data LastChange { before_from: Year? = none, since_from: Year? = none }

fn LastChange.is_since(self, era: Era, year: Int) -> Bool {
  last = match era {
    :before_from => @before_from
    :since_from => @since_from
  }

  last is some(changed) and changed >= year
}

fn LastChange.add(edit self, change: BoundaryChange, period: Period) {
  year = change.month.year
  edit last = if change.month < period.first { @before_from } else { @since_from }
  last = max(last else year, year)
}

pub data Area { districts: List<District>, last_change: LastChange }

// Whether its districts were redrawn among themselves in this year or a later one.
pub fn Area.has_changed_since(self, year: Int) -> Bool { @last_change.is_since(:since_from, year) }

// Whether this year's population was counted within boundaries that had moved by the period's
// start.
pub fn Area.is_out_of_date(self, year: Int) -> Bool { @last_change.is_since(:before_from, year) }

pub spec fn total(districts: [District], cell: Cell) -> Int {
  districts.sum(district => district.counts.get(cell))
}

// A row of zero is kept too, since a stated total or a population of 0 is still checked.
pub spec fn Area.adds_up_to(self, sum: Counts) -> Bool {
  every cell: Cell {
    sum.get(cell) == total(@districts, cell)
      and sum.cells.has(cell) == any district in @districts { district.counts.cells.has(cell) }
  }
}

pub fn Area.combined(self) -> Counts {
  claim @adds_up_to(result)

  var sum = Counts.new()
  for district in @districts { sum.add_all(district.counts) }

  sum
}

// Whether a chain of changes leads from one district to the other, crossing each in either
// direction. It's either a chain without the last change, or one to each end of it.
spec fn is_linked(changes: [BoundaryChange], period: Period, a: Text, b: Text) -> Bool {
  last = changes.last() else return a == b
  rest = changes[..changes.size - 1]
  is_linked(rest, period, a, b)
    or (last.month >= period.first
      and ((is_linked(rest, period, a, last.from) and is_linked(rest, period, last.to, b))
        or (is_linked(rest, period, a, last.to) and is_linked(rest, period, last.from, b))))
}

// Whether the change is of this era, and was made in this year or a later one.
spec fn is_dated(change: BoundaryChange, period: Period, era: Era, year: Int) -> Bool {
  (change.month < period.first) == (era == :before_from) and change.month.year >= year
}

// Whether a chain leads from the district to either side of such a change.
pub spec fn is_redrawn(
  changes: [BoundaryChange],
  period: Period,
  district: Text,
  era: Era,
  year: Int,
) -> Bool {
  any change in changes {
    is_dated(change, period, era, year)
      and (is_linked(changes, period, district, change.from)
        or is_linked(changes, period, district, change.to))
  }
}

// Numbers districts by name, and merges their sets.
type Links { numbers: Map<Text, Size> = Map(), sets: UnionFind = UnionFind.new() }
  claim every _, number in @numbers {
    number < @numbers.size and @sets.smallest_in_set(number) < @numbers.size
  }
  claim every a, number in @numbers {
    every b, other in @numbers { a == b or number != other }
  }
  claim every unused: Size {
    unused < @numbers.size or @sets.smallest_in_set(unused) == unused
  }

spec fn Links.joins(self, a: Text, b: Text) -> Bool {
  a == b
    or (@numbers.get(a) is some(one)
      and @numbers.get(b) is some(other)
      and @sets.smallest_in_set(one) == @sets.smallest_in_set(other))
}

fn Links.number(edit self, name: Text) -> Size {
  claim @numbers.get(name) == result
  claim (old @numbers).has(name) or (result == old @numbers.size and @numbers.size == result + 1)
  claim every other: Text {
    other == name or @numbers.get(other) == (old @numbers).get(other)
  }

  claim if (old @numbers).get(name) is some(number) { result == number }
  claim every a: Text {
    every b: Text { @joins(a, b) == (old self).joins(a, b) }
  }

  @numbers.get_or_insert(name, @numbers.size)
}

fn Links.add(edit self, change: BoundaryChange) {
  claim every name, number in old @numbers { @numbers.get(name) == number }
  claim every a: Text {
    every b: Text {
      @joins(a, b)
        == ((old self).joins(a, b)
          or ((old self).joins(a, change.from) and (old self).joins(change.to, b))
          or ((old self).joins(a, change.to) and (old self).joins(change.from, b)))
    }
  }

  from = @number(change.from)
  to = @number(change.to)
  _ = @sets.union(from, to)
}

// Numbers the districts by their positions, and joins those that any chain of changes links. The
// chain may pass through a district that has no counts.
fn Links.of(districts: [District], changes: [BoundaryChange], period: Period) -> Links {
  proved require every j in 0..districts.size {
    every i in 0..j { districts[i].name != districts[j].name }
  }

  claim every at, district in districts { result.numbers.get(district.name) == at }
  claim every a: Text {
    every b: Text { result.joins(a, b) == is_linked(changes, period, a, b) }
  }

  var links = Links {}
  for done, district in districts {
    invariant links.numbers.size == done
    invariant every at in 0..done { links.numbers.get(districts[at].name) == at }
    invariant every at in done..districts.size { not links.numbers.has(districts[at].name) }

    _ = links.number(district.name)
  }

  for done, change in changes {
    invariant every a: Text {
      every b: Text {
        links.joins(a, b) == is_linked(changes[..done], period, a, b)
      }
    }

    // A change from before the period is already in all of its counts. One from after it may not
    // be, since a yearbook often restates its totals for the newest boundaries.
    if change.month >= period.first { links.add(change) }
  }

  links
}

spec fn Links.joins_change(
  self,
  changes: [BoundaryChange],
  period: Period,
  name: Text,
  era: Era,
  year: Int,
) -> Bool {
  any change in changes {
    is_dated(change, period, era, year) and (@joins(name, change.from) or @joins(name, change.to))
  }
}

// Each set's last change, at the position of the set's smallest number.
fn Links.last_changes(self, changes: [BoundaryChange], period: Period) -> List<LastChange> {
  claim result.size == @numbers.size
  claim every name, number in @numbers {
    every era: Era {
      every year: Year {
        result[@sets.smallest_in_set(number)].is_since(era, year)
          == @joins_change(changes, period, name, era, year)
      }
    }
  }

  firsts = @sets.labels(@numbers.size)
  var by_set = List.filled(@numbers.size, LastChange {})
  for done, change in changes {
    invariant every name, number in @numbers {
      every era: Era {
        every year: Year {
          by_set[@sets.smallest_in_set(number)].is_since(era, year)
            == @joins_change(changes[..done], period, name, era, year)
        }
      }
    }

    // The two sides of a change from before the period may be in different sets, or in none.
    if @numbers.get(change.from) is some(number) { by_set[firsts[number]].add(change, period) }
    if @numbers.get(change.to) is some(number) { by_set[firsts[number]].add(change, period) }
  }

  by_set
}

// Each district is in an area with its own counts, and shares it with just those it's linked to.
pub spec fn are_areas_of(areas: [Area], registry: Registry, period: Period) -> Bool {
  (every name, _ in registry.districts {
    any area in areas {
      any district in area.districts { district.name == name }
    }
  })
    and (every area in areas {
      every district in area.districts {
        registry.districts.get(district.name) is some(counts) and identical(counts, district.counts)
      }
    })
    and every i, one in areas {
      every j, other in areas {
        every a in one.districts {
          every b in other.districts {
            (i == j) == is_linked(registry.changes, period, a.name, b.name)
          }
        }
      }
    }
}

pub spec fn knows_last_change(area: Area, changes: [BoundaryChange], period: Period) -> Bool {
  every district in area.districts {
    every year: Year {
      area.has_changed_since(year) == is_redrawn(changes, period, district.name, :since_from, year)
        and area.is_out_of_date(year)
          == is_redrawn(changes, period, district.name, :before_from, year)
    }
  }
}

// Returns the areas in the order of their names.
pub fn group(registry: Registry, period: Period) -> List<Area> {
  // No count is lost or counted twice, whatever the changes are.
  claim every cell: Cell {
    result.sum(area => total(area.districts, cell))
      == registry.districts.values().sum(counts => counts.get(cell))
  }

  claim are_areas_of(result, registry, period)
  claim every area in result { knows_last_change(area, registry.changes, period) }

  var districts = registry.districts.map((name, counts) => District { name, counts })
  districts.sort_by(district => district.name[..])
  links = Links.of(districts, registry.changes, period)
  gather(
    districts,
    links.sets.labels(districts.size),
    links.last_changes(registry.changes, period),
    proof_only(registry.changes),
    proof_only(period),
  )
}

// `firsts` gives each district the position of the first one that it's linked to, and
// `last_changes` goes by that position too.
fn gather(
  take districts: List<District>,
  firsts: [Size],
  last_changes: [LastChange],
  changes: ProofOnly<List<BoundaryChange>>,
  period: ProofOnly<Period>,
) -> List<Area> {
  proved require firsts.size == districts.size and districts.size <= last_changes.size
  proved require every i, a in districts {
    every j, b in districts {
      (firsts[i] == firsts[j]) == is_linked(changes, period, a.name, b.name)
    }
  }

  claim every district in old districts {
    any area in result {
      any each in area.districts { each.name == district.name }
    }
  }

  claim every area in result {
    every district in area.districts {
      any at, each in old districts {
        identical(each, district) and last_changes.get(firsts[at]) == area.last_change
      }
    }
  }

  claim every i, one in result {
    every j, other in result {
      every a in one.districts {
        every b in other.districts { (i == j) == is_linked(changes, period, a.name, b.name) }
      }
    }
  }

  claim every cell: Cell {
    result.sum(area => total(area.districts, cell)) == total(old districts, cell)
  }

  var areas = List.filled_by(districts.size, first => Area {
    districts: [],
    last_change: last_changes[first],
  })

  for at, district in take districts {
    invariant every cell: Cell {
      areas.sum(area => total(area.districts, cell)) == total((old districts)[..at], cell)
    }

    invariant every first, area in areas { area.last_change == last_changes[first] }

    invariant every first, area in areas {
      every each in area.districts {
        any i in 0..at { firsts[i] == first and identical((old districts)[i], each) }
      }
    }

    areas[firsts[at]].districts.push(district)
  }

  // Dropping the empty areas leaves the others as far apart as they were.
  prove every i, one in areas {
    every j, other in areas {
      every a in one.districts {
        every b in other.districts { (i == j) == is_linked(changes, period, a.name, b.name) }
      }
    }
  }

  areas.retain(area => not area.districts.is_empty())
  areas
}
