// The units of a population, and which of them are neighbors.
//
// Being neighbors is always mutual. The estimate depends on that, since it supposes that hitting
// any unit of a patch uncovers all of it.

import ./sharing { Held, most_pairs_to_copy }

// Units are numbered from 0.
pub type Unit = Int

// What two cells of a grid have to share to be neighbors.
pub type Contact = sides | sides_or_corners

// Lines and grids work out their neighbors when asked, so their size costs no memory.
type Shape = line(reach: Size) | grid(Grid) | paired(Held<PairList, Map<Unit, Set<Unit>>>)

type Grid { columns: Size, rows: Size, contact: Contact }

// Has each pair both ways round, in the order of their first units. One list is far quicker to copy
// than a set of neighbors for each unit, though it's slower to search.
type PairList { both_ways: List<(Unit, Unit)> }
  claim @both_ways.size <= 2 * most_pairs_to_copy
  claim every j in 0..@both_ways.size {
    every i in 0..j { @both_ways[i].0 <= @both_ways[j].0 }
  }

pub type Layout { pub readonly unit_count: Size, shape: Shape }
  claim if @shape is :grid(grid) { @unit_count == grid.columns * grid.rows }

  // A unit's neighbors are other units of the layout, and it's a neighbor of each of them.
  claim every unit: Unit {
    every other: Unit {
      if @has(unit) and @borders(unit, other) {
        @has(other) and other != unit and @borders(other, unit)
      }
    }
  }

pub type LayoutError = no_such_unit(Unit) | one_way(from: Unit, to: Unit) | too_many_cells

pub LayoutError is Shown {
  fn text(self) -> Text {
    match self {
      :no_such_unit(unit) => "the layout has no unit {unit}"
      :one_way(from, to) => "unit {from} lists {to} as a neighbor, but {to} doesn't list {from}"
      :too_many_cells => "a grid can have at most 2^56 cells"
    }
  }
}

// Units in a row, such as the records of a file. Those at most `reach` apart are neighbors. A
// survey keeps every neighbor of a hit, whatever its budget, so a long reach costs time and memory.
pub fn Layout.line(unit_count: Size, reach: Size = 1) -> Layout {
  claim result.unit_count == unit_count
  claim every a in 0..unit_count {
    every b in 0..unit_count {
      result.borders(a, b) == (a != b and a - reach <= b <= a + reach)
    }
  }

  Layout { unit_count, shape: :line(reach) }
}

// A rectangle of cells, each of which is the unit `row * columns + column`.
pub fn Layout.grid(columns: Size, rows: Size, contact: Contact = :sides) -> Layout
    fails LayoutError {
  claim succeeds == (columns * rows <= 1 << 56)
  claim if succeeds { result.unit_count == columns * rows }
  claim if succeeds {
    every a in 0..result.unit_count {
      every b in 0..result.unit_count {
        result.borders(a, b) == touch(a / columns - b / columns, a % columns - b % columns, contact)
      }
    }
  }

  cells = columns.checked_mul(rows) else fail :too_many_cells
  unit_count = Size.of(cells) else fail :too_many_cells
  Layout { unit_count, shape: :grid(Grid { columns, rows, contact }) }
}

// Any layout, from its pairs of neighbors. A pair only has to be given one way round.
pub fn Layout.from_pairs(unit_count: Size, pairs: [(Unit, Unit)]) -> Layout fails LayoutError {
  claim succeeds == every (a, b) in pairs { 0 <= a < unit_count and 0 <= b < unit_count }
  claim if succeeds { result.unit_count == unit_count }
  claim if succeeds {
    every a: Unit {
      every b: Unit { result.borders(a, b) == are_paired(pairs, a, b) }
    }
  }

  var by_unit = Map<Unit, Set<Unit>>()
  for at, (a, b) in pairs {
    invariant every unit: Unit {
      every other: Unit {
        (by_unit.get(unit) is some(others) and others.has(other))
          == are_paired(pairs[..at], unit, other)
      }
    }

    if not (0 <= a < unit_count) { fail :no_such_unit(a) }
    if not (0 <= b < unit_count) { fail :no_such_unit(b) }
    if a == b { continue }
    by_unit.get_or_insert(a, Set()).add(b)
    by_unit.get_or_insert(b, Set()).add(a)
  }

  if PairList.of(by_unit) is some(list) {
    return Layout { unit_count, shape: :paired(:copied(list)) }
  }

  Layout { unit_count, shape: :paired(:shared(Frozen.of(by_unit))) }
}

// Returns none if there are too many pairs to copy.
fn PairList.of(by_unit: Map<Unit, Set<Unit>>) -> PairList? {
  claim if result is some(list) {
    every unit: Unit {
      every other: Unit {
        list.both_ways.has((unit, other))
          == (by_unit.get(unit) is some(others) and others.has(other))
      }
    }
  }

  var both_ways = List<(Unit, Unit)>()
  for unit, others in by_unit {
    invariant every a: Unit {
      every b: Unit {
        both_ways.has((a, b)) == (not _rest.has(a) and by_unit.get(a) is some(own) and own.has(b))
      }
    }

    if both_ways.size + others.size > 2 * most_pairs_to_copy { return none }
    both_ways.append(others.map(other => (unit, other)))
  }

  // The sort is stable, so a unit's neighbors are requested in the same order, copied or shared.
  both_ways.sort_by_int(pair => pair.0)
  PairList { both_ways }
}

fn PairList.neighbors(self, unit: Unit) -> List<Unit> {
  claim every other: Unit { result.has(other) == @both_ways.has((unit, other)) }

  first = @both_ways.partition_point(pair => pair.0 < unit)
  end = @both_ways.partition_point(pair => pair.0 <= unit)
  @both_ways[first..end].map(pair => pair.1)
}

// Any layout, from a list of neighbors for each unit. A neighbor that doesn't list the unit back is
// refused, since there's no telling which of the two lists is wrong.
pub fn Layout.from_lists(neighbors: [List<Unit>]) -> Layout fails LayoutError {
  claim succeeds == every unit, others in neighbors {
    every other in others { lists(neighbors, other, unit) }
  }

  claim if succeeds { result.unit_count == neighbors.size }
  claim if succeeds {
    every a: Unit {
      every b: Unit { result.borders(a, b) == (a != b and lists(neighbors, a, b)) }
    }
  }

  var pairs = Set<(Unit, Unit)>()
  for unit, others in neighbors {
    invariant every a: Unit {
      every b: Unit { pairs.has((a, b)) == (a < unit and lists(neighbors, a, b)) }
    }

    for at, other in others {
      invariant every a: Unit {
        every b: Unit {
          pairs.has((a, b))
            == ((a < unit and lists(neighbors, a, b)) or (a == unit and others[..at].has(b)))
        }
      }

      pairs.add((unit, other))
    }
  }

  layout = Layout.from_pairs(neighbors.size, pairs.keys())
  for (from, to) in pairs {
    if not pairs.has((to, from)) { fail :one_way(from, to) }
  }

  layout
}

pub fn Layout.has(self, unit: Unit) -> Bool { 0 <= unit < @unit_count }

pub fn Layout.neighbors(self, unit: Unit) -> List<Unit> {
  require @has(unit)

  claim every other: Unit { result.has(other) == @borders(unit, other) }

  match @shape {
    :line(reach) => {
      var found = List<Unit>()
      for other in max(unit - reach, 0)..min(unit + reach + 1, @unit_count) {
        if other != unit { found.push(other) }
      }

      found
    }
    :grid(grid) => grid.neighbors(unit)
    :paired(:shared(by_unit)) => if by_unit.get(unit) is some(others) { others.keys() } else { [] }
    :paired(:copied(list)) => list.neighbors(unit)
  }
}

fn Grid.neighbors(self, cell: Unit) -> List<Unit> {
  require cell >= 0
  proved require cell < @columns * @rows <= 1 << 56

  claim never panics
  claim every other: Unit { result.has(other) == @borders(cell, other) }

  own_row = cell / @columns
  own_column = cell % @columns
  var found = List<Unit>()
  for row in max(own_row - 1, 0)..min(own_row + 2, @rows) {
    for column in max(own_column - 1, 0)..min(own_column + 2, @columns) {
      invariant every other: Unit {
        found.has(other)
          == (@borders(cell, other)
            and (other / @columns < row or (other / @columns == row and other % @columns < column)))
      }

      candidate = row * @columns + column
      steps = (row - own_row).abs() + (column - own_column).abs()
      if steps == 1 or (steps == 2 and @contact is :sides_or_corners) { found.push(candidate) }
    }
  }

  found
}

// Whether `other` is a neighbor of `unit`.
pub spec fn Layout.borders(self, unit: Unit, other: Unit) -> Bool {
  opaque

  match @shape {
    :line(reach) => 0 <= other < @unit_count and 1 <= (other - unit).abs() <= reach
    :grid(grid) => grid.borders(unit, other)
    :paired(:shared(by_unit)) => by_unit.get(unit) is some(others) and others.has(other)
    :paired(:copied(list)) => list.both_ways.has((unit, other))
  }
}

spec fn Grid.borders(self, cell: Unit, other: Unit) -> Bool {
  if @columns == 0 or other < 0 or other / @columns >= @rows { return false }
  down = (other / @columns - cell / @columns).abs()
  across = (other % @columns - cell % @columns).abs()
  if @contact is :sides { down + across == 1 } else { max(down, across) == 1 }
}

// Whether two cells are in contact, if they are this many rows and columns apart.
spec fn touch(down: Int, across: Int, contact: Contact) -> Bool {
  match (down.abs(), across.abs()) {
    (0, 1) | (1, 0) => true
    (1, 1) => contact is :sides_or_corners
    else => false
  }
}

spec fn are_paired(pairs: [(Unit, Unit)], a: Unit, b: Unit) -> Bool {
  a != b and (pairs.has((a, b)) or pairs.has((b, a)))
}

spec fn lists(neighbors: [List<Unit>], unit: Unit, other: Unit) -> Bool {
  0 <= unit < neighbors.size and neighbors[unit].has(other)
}
