// Ways to set up a position.
import random { Rng }
import ../board { Board }
import ../game { Game }
import ../grid { Cell }
import ../pieces { Player }
import ../rings
import ../rival

pub fn at(x: Int, row: Int) -> Cell { grid.cell_at(x, row) else panic("no cell at {x}, {row}") }

// Returns the cells that have this mark. A picture has a character for each half cell, and starts
// at the plain's top left.
pub fn marked(picture: Str, mark: u8) -> List<Cell> {
  var cells = List<Cell>()
  for row, line in picture.lines() {
    for x, byte in line.bytes {
      if byte == mark { cells.push(at(x, row)) }
    }
  }

  cells
}

// An o is a hut of yours, and an x is one of the rival's. Nothing is fused.
pub fn board_of(picture: Str) -> Board {
  var board = Board.new()
  for cell in marked(picture, 'o') { board.build_hut(:you, cell) }
  for cell in marked(picture, 'x') { board.build_hut(:rival, cell) }
  board
}

// Builds huts all around these cells, and fuses them.
pub fn add_household(edit board: Board, owner: Player, yard: [Cell]) {
  huts = huts_around(yard)
  for cell in huts { board.build_hut(owner, cell) }
  board.fuse_household(rings.households_closed_by(board, owner, huts[0])[0])
}

pub fn huts_around(yard: [Cell]) -> List<Cell> {
  grid.all_cells.filter(cell => yard.map(inner => grid.distance(inner, cell)).min() == 1)
}

// Returns the huts of one ring of six after another, around each of these cells.
pub fn rings_of_six(yards: [Cell]) -> List<Cell> { yards.flat_map(yard => huts_around([yard])) }

// Returns a board on which you have a household of six around each of these cells.
pub fn with_households(yards: [Cell]) -> Board {
  var board = Board.new()
  for yard in yards { add_household(edit board, :you, [yard]) }
  board
}

// Draws a yard of `center` and some cells beside it, with one of these sizes. Returns none if
// there's no room for a fence around it.
pub fn random_yard(board: Board, center: Cell, sizes: [Size], edit rng: Rng) -> List<Cell>? {
  yard = grid.adjacent(center).first_items(sizes[rng.below(sizes.size)] - 1) + [center]
  fits = yard.all(cell => grid.adjacent(cell).count(next => board.is_open(next)) == 6)
  if fits { yard } else { none }
}

// Returns a game in which the rival has built on these cells, and you've built in the last rows.
pub fn after_rival_builds(cells: [Cell]) -> Game {
  var current = Game.new(:rival), elsewhere = grid.cell_count - 1
  for cell in cells {
    if current.turn == :you {
      current.build(elsewhere)
      elsewhere -= 1
    }

    current.build(cell)
  }

  current
}

// Returns a game in which the rival has built on these cells, and you've passed at every turn.
pub fn after_only_rival_builds(cells: [Cell]) -> Game {
  var current = Game.new(:you)
  for cell in cells {
    current.pass()
    current.build(cell)
  }

  current
}

// Returns the last cell on which the rival can build without touching any of these.
pub fn reply_clear_of(cells: [Cell], current: Game) -> Cell? {
  grid.all_cells.last_where(reply => {
    game.may_build(current.board, :rival, reply)
      and cells.all(cell => grid.distance(cell, reply) > 1)
  })
}

// Returns a game in which you've built on these cells, and the rival has filled the last rows.
pub fn after_building(cells: [Cell]) -> Game {
  var current = Game.new(:you)
  for cell in cells {
    current.build(cell)
    current.build(reply_clear_of(cells, current) else panic("the rival has no room"))
  }

  current
}

// Returns a game in which both players have built on just these cells, and it's your turn.
pub fn after_both_build(yours: [Cell], rivals: [Cell]) -> Game {
  var current = Game.new(:you)
  for move, cell in yours {
    current.build(cell)
    current.build(rivals[move])
  }

  current
}

// The bottom row and the right edge.
pub const out_of_the_way =
  grid.all_cells.filter(cell => grid.row_of(cell) == 10 or grid.x_of(cell) == 24)

// These are on the ring of six around (13, 5).
pub const three_huts: List<Cell> = [at(11, 5), at(12, 4), at(14, 4)]
pub const five_huts: List<Cell> = three_huts + [at(15, 5), at(14, 6)]

// These come one household after another, and make no village.
pub const six_households: List<Cell> =
  rings_of_six([at(3, 1), at(9, 1), at(15, 1), at(21, 1), at(3, 9), at(21, 9)])

// A hut on the star, at (2, 2), closes three rings: one around each yard, and one around both.
pub const two_yards = """
  . o o . .
   o . o . .
  . * o o .
   o . . o .
  . o o o .
  """

// The first household stands amid the other three, which can fuse with it or without it.
pub const four_households = huts_around([at(13, 5)])
  + huts_around([at(18, 6)])
  + huts_around(grid.adjacent(at(7, 3)) + [at(7, 3)])
  + huts_around([at(13, 1), at(15, 1)])

// Builds on these cells until there's a ring to choose. Returns none if there never is, or if the
// rival gets in the way.
pub fn until_a_choice(cells: [Cell]) -> Game? {
  var current = Game.new(:you)
  for cell in cells {
    if not game.may_build(current.board, :you, cell) { return none }
    current.build(cell)
    if current.offer_count() > 0 { return current }
    current.build(try reply_clear_of(cells, current))
  }

  none
}

// Returns a finished game, in which the players' only rings are around these yards.
pub fn finished_with(yours: [Cell], rivals: [Cell]) -> Game {
  // The other huts fill the first and last rows in order, so they enclose nothing.
  var wanted = [
    huts_around(yours) + grid.all_cells,
    huts_around(rivals) + grid.all_cells.reversed(),
  ]
  var current = Game.new(:you)
  while current.phase is not :over {
    cell = wanted[Int(current.turn)].remove(0)
    if game.may_build(current.board, current.turn, cell) { current.build(cell) }
  }

  current
}

// Returns one of your last turns to build, in a game in which you often pass.
pub fn near_the_end(edit rng: Rng) -> Game {
  var current = after_only_rival_builds(six_households.first_items(6 * (3 + rng.below(4))))
  var turns = List<Game>()
  while current.phase is not :over {
    is_yours = current.turn == :you and current.phase is :building
    if is_yours { turns.push(current) }
    if is_yours and rng.below(2) == 0 {
      current.pass()
    } else {
      rival.act(edit current, :gentle, edit rng)
    }
  }

  rng.choice(turns.last_items(4)) else panic("you had the first turn")
}
