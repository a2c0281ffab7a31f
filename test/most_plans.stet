// The position with the most plans that anyone has found, which README.md gives the cost of.
//
// The built program can't be given a position, so this calls its search directly.
import /src/board { Board }
import /src/game
import /src/grid
import /src/plans

// An o is a hut of yours, and the x is the rival's. There's a character for each half cell.
const horseshoe = """
  x . . . . . . . . . . . .
   . . . . . o o o o . . .
  . . . . o o o o o o o . .
   . . . o o . . . . o o .
  . . . o o . . . . . o o .
   . . . o . . . . . o o .
  . . . o o . . . . o o . .
   . . . o o . . o o o . .
  . . . . o . o o o . . . .
   . . . . . o . . . . . .
  . . . . . . . . . . . . .
  """

fn main() {
  var board = Board.new()
  rows = horseshoe.lines()
  for cell in grid.all_cells {
    mark = rows[grid.row_of(cell)][grid.x_of(cell)]
    if mark != '.' and board.is_open(cell) {
      board.build_hut(if mark == 'o' { :you } else { :rival }, cell)
    }
  }

  count = plans.all(board, :you, game.huts_each - horseshoe.count("o")).size
  if count != 480_536 { panic("it listed {count} plans") }
}
