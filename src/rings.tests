import random
import ./helpers { at, board_of, marked }

// Returns what you'd close by building on the star.
fn closed_in(picture: Str) -> List<Household> {
  households_closed_by(board_of(picture), :you, marked(picture, '*')[0])
}

// Returns the number of huts and of yard cells in each ring.
fn sizes_in(picture: Str) -> List<(Int, Int)> {
  closed_in(picture).map(household => (household.huts().size, household.yard.size))
}

const small_ring = """
  . o o .
   o . * .
  . o o o
  """

test "six huts close around one cell, and a spare hut stays out of the ring" {
  [household] = closed_in(small_ring) else panic("expected one ring")
  expect household.huts().sorted() == grid.adjacent(at(3, 1)).sorted()
  expect household.yard == [at(3, 1)]
}

test "a ring needs empty ground inside" {
  expect sizes_in(". o o\n o o *\n. o o").is_empty()
  expect sizes_in(". o o\n o x *\n. o o").is_empty()
  expect sizes_in(". o o\n . * .").is_empty()
}

test "a hut inside a ring is no part of its yard" {
  expect sizes_in(". o o o\n o x . *\n. o o o") == [(8, 1)]
}

test "neither the rival's hut nor the edge of the plain closes a ring" {
  expect sizes_in(". o x\n o . *\n. o o").is_empty()
  expect sizes_in(". o . o\n . o * .").is_empty()
}

test "one hut can close two small rings and the large one around both" {
  picture = """
    . o o . .
     o . o . .
    . * o o .
     o . . o .
    . o o o .
    """
  expect sizes_in(picture) == [(6, 1), (8, 2), (11, 3)]  // The last leaves out the middle hut.
}

test "huts that have fused aren't used again" {
  var board = board_of("""
    . o o o o
     o . o . .
    . o o o o
    """)
  board.fuse_household(households_closed_by(board, :you, at(1, 1))[0])
  expect board.ground[at(3, 1)] == :yard(:you) and board.ground[at(5, 1)] == :fence(:you)
  expect households_closed_by(board, :you, at(9, 1)).is_empty()
}

// A slow model, which tries every set of huts in a patch of the plain.

fn is_one_loop(huts: [Cell]) -> Bool {
  if not huts.all(hut => huts.count(other => grid.distance(hut, other) == 1) == 2) { return false }
  var joined: List<Cell> = [huts[0]]
  for _ in huts {
    joined = huts.filter(hut => joined.any(other => grid.distance(hut, other) <= 1))
  }

  joined.size == huts.size
}

fn rings_by_trying_all(board: Board, huts: [Cell], newest: Cell) -> List<List<Cell>> {
  others = huts.filter(hut => hut != newest)
  var rings = List<List<Cell>>()
  for choice in 0..(1 << others.size) {
    var ring: List<Cell> = [newest]
    for bit, hut in others {
      if (choice >> bit) % 2 == 1 { ring.push(hut) }
    }

    if is_one_loop(ring) and grid.Enclosure(ring).inside.any(cell => board.is_open(cell)) {
      rings.push(ring.sorted())
    }
  }

  rings.sorted()
}

test "the rings that are found are those that trying every set of huts finds" {
  set_time_limit(120s)
  patch = grid.all_cells.filter(cell => grid.distance(cell, at(11, 5)) <= 2)
  var rng = random.new(1), moves_with_a_choice = 0
  for _ in 0..150 {
    taken = rng.sample(patch, 15)
    var board = Board.new()
    for cell in taken[..14] { board.build_hut(:you, cell) }
    board.build_hut(:rival, taken[14])

    found = households_closed_by(board, :you, taken[0]).map(ring => ring.huts().sorted())
    expect found.sorted() == rings_by_trying_all(board, taken[..14], taken[0])
    if found.size > 1 { moves_with_a_choice += 1 }
  }

  expect moves_with_a_choice >= 10
}
