import ./grid
import ./helpers/positions { add_household, at, with_households }
import ./rings

test "a sprawling household scores more for each hut, and only for its owner" {
  var board = Board.new()
  add_household(edit board, :you, [at(3, 1)])
  add_household(edit board, :rival, grid.adjacent(at(12, 6)) + [at(12, 6)])
  expect total(board, :you) == 6 + 1 and total(board, :rival) == 12 + 7
}

test "the smallest village scores 66, on top of its households' 21" {
  var board = with_households([at(3, 1), at(9, 1), at(6, 4)])
  expect total(board, :you) == 21
  board.fuse_village(rings.villages_closed_by_newest(board)[0])
  expect total(board, :you) == 21 + 66 and total(board, :rival) == 0
}
