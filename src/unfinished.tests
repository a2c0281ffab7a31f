import random
import ./helpers/positions { at, board_of }

// Returns the number of huts in each ring that lacks this many.
fn sizes_lacking(missing: Int, board: Board, huts_left: Size = 40) -> List<Int> {
  households(board, :you, huts_left)
    .filter(household => household.huts().count(cell => board.is_open(cell)) == missing)
    .map(household => Int(household.huts().size))
    .sorted()
}

test "an empty plain has a ring of six around each inner cell, and no other" {
  yards = households(Board.new(), :you, 40).map(household => household.yard)
  inner = grid.all_cells.filter(cell => grid.adjacent(cell).size == 6)
  expect yards.size == inner.size and yards.flat_map(yard => copy yard).sorted() == inner
}

const five_of_six = """
  . . . . .
   . . . . .
  . . . . .
   . . o o .
  . . o . o
   . . . o .
  """

test "a ring lacks at most four huts, unless it's a ring of six" {
  board = board_of(five_of_six)
  expect sizes_lacking(1, board) == [6] and sizes_lacking(3, board).has(8)
  expect sizes_lacking(4, board).count(size => size == 8) >= 5
  expect Set.of(sizes_lacking(each(5, 6), board)) == Set.of([6])
}

test "a ring lacks no more huts than its owner has left" {
  board = board_of(five_of_six)
  (missing, huts_left) = (each(1..7), each(0..7))
  expect sizes_lacking(missing, board, huts_left)
    == if missing <= huts_left { sizes_lacking(missing, board) } else { [] }
}

test "the rival's hut spoils a ring, on its fence or on all of its yard" {
  var board = board_of(five_of_six)
  board.build_hut(:rival, each(at(5, 5), at(6, 4)))
  expect sizes_lacking(1, board).is_empty()
}

test "no ring is found twice, even among thousands" {
  set_time_limit(120s)
  patch = grid.all_cells.filter(cell => grid.distance(cell, at(11, 5)) <= 4)
  var rng = random.new(1), total = 0
  for _ in 0..8 {
    var board = Board.new()
    for cell in rng.sample(patch, 24) { board.build_hut(:you, cell) }
    found = households(board, :you, 16).map(household => household.huts().sorted())
    expect Set.of(found).size == found.size
    total += found.size
  }

  expect total >= 2000
}
