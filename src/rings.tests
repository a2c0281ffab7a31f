import random
import ./helpers/positions {
  add_household, at, board_of, huts_around, marked, random_yard, two_yards, with_households,
}
import ./village_model

// Returns what you'd close by building on the star.
fn closed_in(picture: Str) -> List<Household> {
  households_closed_by(board_of(picture), :you, marked(picture, '*')[0])
}

// Returns the number of huts and of yard cells in each ring.
fn sizes_in(picture: Str) -> List<(Int, Int)> {
  closed_in(picture).map(household => (household.huts().size, household.yard.size))
}

const small_ring = """
  . o o .
   o . * .
  . o o o
  """

test "six huts close around one cell, and a spare hut stays out of the ring" {
  [household] = closed_in(small_ring) else panic("expected one ring")
  expect household.huts().sorted() == grid.adjacent(at(3, 1)).sorted()
  expect household.yard == [at(3, 1)]
}

test "a ring needs empty ground inside" {
  expect sizes_in(". o o\n o o *\n. o o").is_empty()
  expect sizes_in(". o o\n o x *\n. o o").is_empty()
  expect sizes_in(". o o\n . * .").is_empty()
}

test "a hut inside a ring is no part of its yard" {
  expect sizes_in(". o o o\n o x . *\n. o o o") == [(8, 1)]
}

test "another ring's yard isn't empty ground" {
  var board = Board.new()
  add_household(edit board, :rival, [at(11, 5)])
  huts = huts_around(grid.adjacent(at(11, 5)) + [at(11, 5)])
  for cell in huts { board.build_hut(:you, cell) }
  expect households_closed_by(board, :you, huts[0]).is_empty()
}

test "neither the rival's hut nor the edge of the plain closes a ring" {
  expect sizes_in(". o x\n o . *\n. o o").is_empty()
  expect sizes_in(". o . o\n . o * .").is_empty()
}

test "one hut can close two small rings and the large one around both" {
  expect sizes_in(two_yards) == [(11, 3), (8, 2), (6, 1)]  // The first leaves out the middle hut.
}

test "two rings of six that share two huts are two offers, and not three" {
  picture = """
    . o o .
     o . o .
    . * o .
     o . o .
    . o o .
    """
  expect sizes_in(picture) == [(6, 1), (6, 1)]
}

test "huts that have fused aren't used again" {
  var board = board_of("""
    . o o o o
     o . o . .
    . o o o o
    """)
  board.fuse_household(households_closed_by(board, :you, at(1, 1))[0])
  expect board.ground[at(3, 1)] == :yard(:you) and board.ground[at(5, 1)] == :fence(:you)
  expect households_closed_by(board, :you, at(9, 1)).is_empty()
}

// Returns the members, and the size of the green, of each village that's closed.
fn villages_in(board: Board) -> List<(List<Size>, Int)> {
  villages_closed_by_newest(board).map(village => (village.members.sorted(), village.green.size))
}

test "three households that touch close a village around the cell between them" {
  [village] = villages_closed_by_newest(with_households([at(3, 1), at(9, 1), at(6, 4)])) else {
    panic("expected one village")
  }

  expect village.green == [at(6, 2)] and village.owner == :you
}

test "a small household reaches across one cell, and not across two" {
  expect villages_in(with_households([at(3, 1), at(11, 1), at(7, 5)])) == [([0, 1, 2], 3)]
  expect villages_in(with_households([at(3, 1), at(13, 1), at(8, 6)])).is_empty()
}

test "a sprawling household reaches one that a small one can't" {
  var small = with_households([at(3, 1), at(11, 1)]), sprawling = copy small
  add_household(edit small, :you, [at(8, 6)])
  add_household(edit sprawling, :you, [at(8, 6), at(9, 7)])
  expect villages_in(small).is_empty() and villages_in(sprawling).size == 1
}

test "wide lanes don't cover the ground between three households" {
  var board = with_households([at(14, 2), at(12, 6)])
  add_household(edit board, :you, [at(3, 3), at(5, 3)])
  [village] = villages_closed_by_newest(board) else panic("expected one village")
  expect village.green.has(at(9, 3)) and village.green.has(at(10, 4))
}

test "households in a line aren't a ring" {
  expect villages_in(with_households([at(3, 1), at(15, 1), at(9, 1)])).is_empty()
}

test "a village needs empty ground besides its yards" {
  var board = with_households([at(3, 1), at(9, 1), at(6, 4)])
  board.build_hut(:rival, at(6, 2))
  expect villages_in(board).is_empty()
}

test "the rival's household is no part of your village" {
  var board = with_households([at(3, 1)])
  add_household(edit board, :rival, [at(9, 1)])
  add_household(edit board, :you, [at(6, 4)])
  expect villages_in(board).is_empty()
}

test "one household can close two villages and the one around both" {
  // The last two households each touch all of the others.
  var board = with_households([at(3, 1), at(12, 4), at(9, 1)])
  add_household(edit board, :you, [at(6, 4)])
  expect villages_in(board) == [([0, 1, 2, 3], 2), ([0, 2, 3], 1), ([1, 2, 3], 1)]
}

test "the same households are offered once for each green that they can enclose" {
  var board = with_households([at(19, 7)])
  add_household(edit board, :you, [at(14, 4), at(16, 4), at(15, 5)])
  add_household(edit board, :you, grid.adjacent(at(5, 7)) + [at(5, 7)])
  add_household(edit board, :you, [at(13, 9), at(15, 9)])
  expect villages_in(board).filter(((members, _)) => members.size == 4)
    == [([0, 1, 2, 3], 8), ([0, 1, 2, 3], 6), ([0, 1, 2, 3], 2)]
}

test "households that have fused aren't used again" {
  var board = with_households([at(3, 1), at(9, 1), at(6, 4)])
  board.fuse_village(villages_closed_by_newest(board)[0])
  expect board.ground[at(6, 2)] == :green(:you)
  add_household(edit board, :you, [at(12, 4)])
  expect villages_in(board).is_empty()
}

// A slow model, which tries every set of huts in a patch of the plain.

fn is_one_loop(huts: [Cell]) -> Bool {
  if not huts.all(hut => huts.count(other => grid.distance(hut, other) == 1) == 2) { return false }
  var joined: List<Cell> = [huts[0]]
  for _ in huts {
    joined = huts.filter(hut => joined.any(other => grid.distance(hut, other) <= 1))
  }

  joined.size == huts.size
}

fn rings_by_trying_all(board: Board, huts: [Cell], newest: Cell) -> List<List<Cell>> {
  others = huts.filter(hut => hut != newest)
  var rings = List<List<Cell>>()
  for choice in 0..(1 << others.size) {
    var ring: List<Cell> = [newest]
    for bit, hut in others {
      if (choice >> bit) % 2 == 1 { ring.push(hut) }
    }

    if is_one_loop(ring) and grid.Enclosure(ring).inside.any(cell => board.is_open(cell)) {
      rings.push(ring.sorted())
    }
  }

  rings.sorted()
}

test "the rings that are found are those that trying every set of huts finds" {
  set_time_limit(120s)
  patch = grid.all_cells.filter(cell => grid.distance(cell, at(11, 5)) <= 2)
  var rng = random.new(1), moves_with_a_choice = 0
  for _ in 0..150 {
    taken = rng.sample(patch, 15)
    var board = Board.new()
    for cell in taken[..14] { board.build_hut(:you, cell) }
    board.build_hut(:rival, taken[14])

    found = households_closed_by(board, :you, taken[0]).map(ring => ring.huts().sorted())
    expect found.sorted() == rings_by_trying_all(board, taken[..14], taken[0])
    if found.size > 1 { moves_with_a_choice += 1 }
  }

  expect moves_with_a_choice >= 10
}

// Returns a board with up to six households of yours, of every size, and some things in their way.
fn scattered_households(edit rng: random.Rng) -> Board {
  var board = Board.new()
  for center in rng.sample(grid.all_cells, 90) {
    yard = random_yard(board, center, [1, 1, 1, 2, 3, 7], edit rng) else continue
    if board.households.size < 6 {
      add_household(edit board, if rng.below(8) == 0 { :rival } else { :you }, yard)
    }
  }

  for cell in rng.sample(grid.all_cells, 10) {
    if board.is_open(cell) { board.build_hut(Player.all[rng.below(2)], cell) }
  }

  board
}

test "the villages and lanes that are found are those of a slow model" {
  set_time_limit(120s)
  var rng = random.new(1), moves_with_a_choice = 0, choices_of_green = 0
  for _ in 0..300 {
    board = scattered_households(edit rng)
    for at, household in board.households {
      for other in board.households[..at] {
        expect household.lane_to(other).sorted()
          == village_model.lane_between(household.huts(), other.huts())
      }
    }

    offers = villages_closed_by_newest(board)
    found = offers.map(village => (village.members.sorted(), village.green))
    expect found.sorted() == village_model.villages_through(board, board.households.size - 1)
    expect offers
      .map(offer => (-score.of_village(board, offer), offer.members.size, offer.green.size))
      .is_sorted()
    if found.size > 1 { moves_with_a_choice += 1 }
    if Set.of(found.map(((members, _)) => members)).size < found.size { choices_of_green += 1 }
  }

  expect moves_with_a_choice >= 50 and choices_of_green >= 5
}
