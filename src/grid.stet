// The six-sided grid: its cells, how far apart they are, and what a wall of them encloses.
//
// Rows of 13 and 12 cells alternate, and cells are numbered in reading order. A cell's `x` counts
// half cells from the left, so the next cell in a row is at x + 2, and those above and below are at
// x - 1 and x + 1.

pub const row_count = 11
pub const x_count = 25
pub const cell_count = (row_count * x_count + 1) / 2

pub type Cell = Int where 0 <= it < cell_count

pub table Direction | dx: Int | dy: Int {
  east              | 2       | 0
  south_east        | 1       | 1
  south_west        | -1      | 1
  west              | -2      | 0
  north_west        | -1      | -1
  north_east        | 1       | -1
}

pub const all_cells: List<Cell> = List.filled_by(cell_count, number => Cell(number))

pub fn row_of(cell: Cell) -> Int { 2 * cell / x_count }

pub fn x_of(cell: Cell) -> Int { 2 * cell % x_count }

// Returns none for a place that's off the plain, or between two cells.
pub fn cell_at(x: Int, row: Int) -> Cell? {
  if not (0 <= x < x_count and 0 <= row < row_count) or (x + row) % 2 != 0 { return none }
  Cell((row * x_count + x) / 2)
}

// Returns none if the step would leave the plain.
pub fn step(cell: Cell, direction: Direction) -> Cell? {
  cell_at(x_of(cell) + direction.dx, row_of(cell) + direction.dy)
}

const adjacent_cells: List<List<Cell>> =
  all_cells.map(cell => Direction.all.filter_map(direction => step(cell, direction)))

// The build works this out, since the prover doesn't look inside the table.
const adjacent_cells_are_right: Bool = lists_just_the_next_cells(adjacent_cells)

fn lists_just_the_next_cells(lists: [List<Cell>]) -> Bool {
  lists.size == cell_count and every cell in 0..cell_count {
    every other in 0..cell_count {
      lists[cell].count(next => next == other) == if distance(cell, other) == 1 { 1 } else { 0 }
    }
  }
}

pub fn adjacent(cell: Cell) -> [Cell] {
  claim every other: Cell { result.has(other) == touches(cell, other) }
  claim has_no_repeats(result)

  prove adjacent_cells_are_right
  adjacent_cells[cell]
}

pub spec fn touches(cell: Cell, other: Cell) -> Bool {
  opaque
  distance(cell, other) == 1
}

pub proof fn touching_is_mutual(cell: Cell, other: Cell) {
  about touches(cell, other)
  claim touches(cell, other) == touches(other, cell)
  claim not touches(cell, cell)
}

// Each cell touches the one before it and the one after it, and the last touches the first. No
// other two touch, and none comes twice.
pub spec fn is_ring(cells: [Cell]) -> Bool {
  cells.size >= 3 and every later in 0..cells.size {
    every earlier in 0..later {
      cells[earlier] != cells[later]
        and touches(cells[earlier], cells[later])
          == (later == earlier + 1 or (earlier == 0 and later == cells.size - 1))
    }
  }
}

// Returns the fewest steps from one cell to the other.
pub fn distance(from: Cell, to: Cell) -> Int {
  rows = (row_of(from) - row_of(to)).abs()
  half_cells = (x_of(from) - x_of(to)).abs()
  max(rows, (rows + half_cells) / 2)
}

// A wall of cells, and the cells that it cuts off from the edge of the plain.
pub type Enclosure { pub readonly wall: List<Cell>, pub readonly inside: List<Cell> }
  claim every cell in @inside { not @wall.has(cell) }
  claim has_no_repeats(@inside)

  // There's no way out: any step from inside stays inside or meets the wall.
  claim every cell in @inside {
    every direction: Direction {
      step(cell, direction) is some(next) and (@wall.has(next) or @inside.has(next))
    }
  }

pub spec fn same_cells(cells: [Cell], others: [Cell]) -> Bool {
  every cell: Cell { cells.has(cell) == others.has(cell) }
}

pub spec fn has_no_repeats(cells: [Cell]) -> Bool {
  every cell: Cell { cells.count(other => other == cell) <= 1 }
}

type Zone = wall | inside | outside

fn is_sheltered(cell: Cell, zones: [Zone; cell_count]) -> Bool {
  Direction.all.all(direction => step(cell, direction) is some(next) and zones[next] != :outside)
}

// The edge of the plain is no wall, so a bay that's open to it isn't enclosed.
pub fn Enclosure.new(wall: [Cell]) -> Enclosure {
  claim result.wall == wall

  // It misses nothing that this wall cuts off, or that a part of it does.
  claim every other: Enclosure {
    if other.wall.all(cell => wall.has(cell)) {
      every cell in other.inside { wall.has(cell) or result.inside.has(cell) }
    }
  }

  var zones: [Zone; cell_count] = [:inside; cell_count]
  for at, cell in wall {
    invariant every other: Cell { (zones[other] == :wall) == wall[..at].has(other) }

    zones[cell] = :wall
  }

  // The outside floods in from the edge, until a pass finds nothing more.
  loop {
    invariant every cell: Cell { (zones[cell] == :wall) == wall.has(cell) }

    // The flood never gets into anything that the wall, or a part of it, cuts off.
    invariant every other: Enclosure {
      if other.wall.all(part => wall.has(part)) {
        every inner in other.inside { zones[inner] != :outside }
      }
    }

    var inside = List<Cell>(), has_spread = false
    for cell in 0..cell_count {
      invariant every other: Enclosure {
        if other.wall.all(part => wall.has(part)) {
          every inner in other.inside { zones[inner] != :outside }
        }
      }

      invariant every other: Cell {
        inside.has(other) == (other < cell and zones[other] == :inside)
      }

      invariant has_no_repeats(inside)
      invariant has_spread or every other in inside { is_sheltered(other, zones) }

      if zones[cell] != :inside { continue }
      if is_sheltered(cell, zones) {
        inside.push(cell)
      } else {
        zones[cell] = :outside
        has_spread = true
      }
    }

    if not has_spread { return Enclosure { wall, inside } }
  }
}

// Returns whether a step in this direction ends neither on the wall nor inside it.
pub fn Enclosure.leads_out(self, cell: Cell, direction: Direction) -> Bool {
  next = step(cell, direction) else return true
  not @wall.has(next) and not @inside.has(next)
}
