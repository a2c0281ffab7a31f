import ./helpers/positions { at }

// Returns every cell that a walk from `start` can reach without stepping on the wall.
fn reachable(start: Cell, wall: [Cell]) -> Set<Cell> {
  var seen = Set.of([start]), waiting: List<Cell> = [start]
  while waiting.pop() is some(cell) {
    for next in adjacent(cell) {
      if not wall.has(next) and not seen.has(next) {
        seen.add(next)
        waiting.push(next)
      }
    }
  }

  seen
}

test "a cell is found at its own place" {
  expect all_cells.all(cell => cell_at(x_of(cell), row_of(cell)) == cell)
  expect cell_at(1, 0) is none and cell_at(-1, 1) is none and cell_at(25, 1) is none
}

test "a cell has six cells around it, and fewer at the edge" {
  expect adjacent(at(11, 5)).size == 6
  expect adjacent(at(0, 0)) == [at(2, 0), at(1, 1)]
  expect adjacent(at(23, 1)).size == 5
}

test "the distance is the length of the shortest walk" {
  for from in all_cells {
    for to in all_cells {
      nearest = adjacent(from).map(next => distance(next, to)).min() else panic("no neighbors")
      expect distance(from, to) == if from == to { 0 } else { nearest + 1 }
    }
  }
}

test "six cells enclose the one between them, and five don't" {
  wall = adjacent(at(11, 5))
  expect Enclosure(wall).inside == [at(11, 5)]
  expect Enclosure(wall[1..]).inside.is_empty()
}

test "a corner that's walled off isn't enclosed" {
  expect Enclosure(adjacent(at(0, 0))).inside.is_empty()
}

// The gaps are drawn, and not the wall, because a few cells would seldom enclose anything.
test "a cell is enclosed if no walk from it reaches the edge" (gaps: List<Cell>, stride: u8) {
  wall = all_cells.filter(cell => not gaps.has(cell) and cell % (stride % 5 + 2) != 0)
  enclosed = all_cells.filter(cell => {
    not wall.has(cell) and reachable(cell, wall).all(found => adjacent(found).size == 6)
  })

  expect Enclosure(wall).inside == enclosed
}
