import random { Rng }
import ./helpers/positions {
  add_household, at, five_huts, huts_around, random_yard, three_huts, with_households,
}
import ./plan_model
import ./rings

fn with_huts(yours: [Cell], rivals: [Cell] = []) -> Board {
  var board = Board.new()
  for cell in yours { board.build_hut(:you, cell) }
  for cell in rivals { board.build_hut(:rival, cell) }
  board
}

// Returns how many huts it lacks, its points and its yard.
fn Plan.gist(self) -> (Int, Int, List<Cell>) { (@missing.size, @outcome.points, @household.yard) }

test "one hut has no plans, and three in a curve have three" {
  expect all(with_huts([at(11, 5)]), :you, 39).is_empty()

  gists: List<(Int, Int, List<Cell>)> = [
    (3, 7, [at(13, 5)]),
    (4, 7, [at(13, 3)]),
    (4, 7, [at(10, 4)]),
  ]
  (huts_left, count) = each((37, 3), (4, 3), (3, 1), (2, 0), (0, 0))
  expect all(with_huts(three_huts), :you, huts_left).map(plan => plan.gist()) == gists[..count]
}

test "a hut that would close another ring can't come first" {
  found = all(with_huts(five_huts), :you, 35)
  expect found.map(plan => (Int(plan.missing.size), plan.outcome.points))
    == [(1, 7), (3, 10)] + List.filled(5, (4, 9)) + List.filled(5, (4, 7))
  expect found[1].missing == [at(10, 6), at(11, 7), at(13, 7)]

  ready: List<Cell> = [at(10, 4), at(9, 5), at(10, 6)]
  expect found.any(plan => plan.ready == ready and plan.missing == ready + [at(12, 6)])
}

test "a ring of six that closes a village may lack all of its huts" {
  board = with_households([at(9, 3), at(17, 3)])
  expect all(board, :you, each(28, 6)).map(plan => plan.gist())
    == [(6, 79, [at(13, 7)]), (6, 76, [at(12, 6)]), (6, 76, [at(14, 6)])]
  expect all(board, :you, 5).is_empty() and all(board, :rival, 28).is_empty()
}

test "a hut where you're outnumbered for now can't come first" {
  plan = all(with_huts(three_huts, [at(15, 7)]), :you, 37)[0]
  expect plan.missing == [at(15, 5), at(12, 6), at(14, 6)] and plan.ready == plan.missing[..2]
}

// Returns a board with huts of both players in the patch, and some of `owner`'s households near it.
fn crowded(patch: [Cell], owner: Player, edit rng: Rng) -> Board {
  var board = Board.new()
  household_count = [0, 2, 3, 4][rng.below(4)]
  for center in rng.sample(grid.all_cells, grid.cell_count) {
    yard = random_yard(board, center, [1, 2], edit rng) else continue
    borders_patch = 1 <= huts_around(yard).count(hut => patch.has(hut)) <= 2
    if borders_patch and board.households.size < household_count {
      add_household(edit board, if rng.below(6) == 0 { owner.other() } else { owner }, yard)
    }
  }

  // As in a game, no closed ring is left standing.
  for cell in rng.sample(patch, rng.below(20)) {
    builder = if rng.below(6) == 0 { owner.other() } else { owner }
    if board.is_open(cell) and rings.households_closed_by(board, builder, cell).is_empty() {
      board.build_hut(builder, cell)
    }
  }

  board
}

test "the plans that are found are those that building in every order finds" {
  set_time_limit(120s)
  var rng = random.new(1), seen = List<Plan>()
  for _ in 0..300 {
    center = grid.all_cells[rng.below(grid.cell_count)]
    patch = grid.all_cells.sorted_by(cell => grid.distance(cell, center))[..21]
    owner = Player.all[rng.below(2)]
    huts_left = [2, 3, 4, 5, 6, 20, 20][rng.below(7)]
    board = crowded(patch, owner, edit rng)

    listed = all(board, owner, huts_left)
    expect listed
      .map(plan => (plan.outcome.village is none, plan.missing.size, -plan.outcome.points))
      .is_sorted()

    found = listed.filter(plan => plan.missing.all(cell => patch.has(cell)))
    summaries = found.map(plan => {
      (plan.household.huts().sorted(), plan.ready, plan.outcome.points, plan.closes_village())
    })

    expect summaries.sorted() == plan_model.plans_within(board, owner, huts_left, patch)
    seen += found
  }

  expect seen.count(plan => plan.ready != plan.missing) >= 30
  expect seen.count(plan => plan.missing.size > 4) >= 10
  expect seen.count(plan => plan.closes_village() and plan.household.huts().size > 6) >= 10
}
