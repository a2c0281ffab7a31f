// The computer player. It only proposes moves, and the Game decides whether they're allowed.
//
// It looks at every ring of a few compact shapes that each player could still finish. A cell is
// worth building on if it advances a valuable ring of its own, or spoils one of its opponent's.
import random { Rng }
import ./board { Board }
import ./game { Game }
import ./grid { Cell, Direction, cell_count }
import ./outcome
import ./pieces { Household, Player }
import ./plans
import ./rings
import ./score

// `spite` is how much it cares about its opponent's rings, compared with its own. `ambition` is how
// much it cares about villages, and `whim` is how far chance can sway its judgment of a cell.
pub table Skill | spite: F64 | ambition: F64 | whim: F64 {
  gentle        | 0.0        | 0.0           | 0.9
  keen          | 0.2        | 1.0           | 0.3
  ruthless      | 0.7        | 1.0           | 0.1
}

// What's left of a ring's worth for each hut that it lacks, and for each of those that can't be
// built yet.
const missing_hut_discount = 0.6
const outnumbered_discount = 0.4

// How much the other rings through a cell count, beside the best one.
const fallback_weight = 0.05

// With more huts left than this, it never passes.
pub const most_huts_held_back = 4

// Each shape is a yard: one cell, and the cells in these directions from it.
const yard_shapes: List<List<Direction>> = [
  [],
  [:east],
  [:south_east],
  [:south_west],
  [:east, :south_east],
  [:south_east, :south_west],
  [:east, :south_east, :south_west],
  [:south_east, :south_west, :west],
  [:north_east, :east, :south_east],
  [:east, :south_east, :south_west, :west, :north_west, :north_east],
]

// Returns the household that this shape would make on an empty plain, or none if it doesn't fit.
fn ring_at(cell: Cell, shape: [Direction]) -> Household? {
  var yard: List<Cell> = [cell], board = Board.new()
  for direction in shape { yard.push(try grid.step(cell, direction)) }
  for inner in yard {
    for direction in Direction.all {
      next = try grid.step(inner, direction)
      if not yard.has(next) and board.is_open(next) { board.build_hut(:rival, next) }
    }
  }

  hut = grid.all_cells.first_where(built => not board.is_open(built)) else panic("a ring has huts")
  rings.households_closed_by(board, :rival, hut)[0]
}

const compact_rings: List<Household> =
  grid.all_cells.flat_map(cell => yard_shapes.filter_map(shape => ring_at(cell, shape)))

// Returns the points for a household, and for the village that it would close or lead toward.
// `spare_huts` is how many its owner would have left.
fn worth(board: Board, household: Household, spare_huts: Int, skill: Skill) -> F64 {
  proved require board.has_room_for(household)

  points = score.of_household(household)
  partners = outcome.partners_of(board, household)
  var bonus = outcome.with_partners(board, household, partners).points - points
  if spare_huts >= 6 {
    for at in partners {
      bonus = max(bonus, points + score.of_household(board.households[at]))
    }
  }

  F64(points) + skill.ambition * F64(bonus)
}

// For each cell, the promise of the rings that need a hut there, and of those that need it empty.
data Prospects { as_hut: [F64; cell_count], as_yard: [F64; cell_count] }

fn prospects(current: Game, player: Player, skill: Skill) -> Prospects {
  board = current.board
  is_allowed = grid.all_cells.map(cell => game.may_build(board, player, cell))
  var best = [0.0; cell_count], sum = [0.0; cell_count], as_yard = [0.0; cell_count]
  for ring in compact_rings {
    if not ring.huts().all(cell => board.is_open(cell) or board.has_loose_hut(player, cell)) {
      continue
    }

    missing = ring.huts().filter(cell => board.is_open(cell))
    spare_huts = current.side(player).huts_left - missing.size
    if spare_huts < 0 { continue }
    household = Household.around(player, ring.huts(), cell => board.is_open(cell)) else continue

    promise = worth(board, household, spare_huts, skill) * missing_hut_discount.powi(missing.size)
      * outnumbered_discount.powi(missing.count(cell => not is_allowed[cell]))
    for cell in missing {
      best[cell] = max(best[cell], promise)
      sum[cell] += promise
    }

    if household.yard is [cell] { as_yard[cell] = max(as_yard[cell], promise) }
  }

  for cell in 0..cell_count { best[cell] += fallback_weight * sum[cell] }
  Prospects { as_hut: best, as_yard }
}

fn best_cell(current: Game, skill: Skill, edit rng: Rng) -> Cell {
  claim game.may_build(current.board, current.turn, result)

  own = prospects(current, current.turn, skill)
  theirs = prospects(current, current.turn.other(), skill)
  var rated = List<(Cell, F64)>()
  for cell in grid.all_cells {
    invariant every pair in rated { game.may_build(current.board, current.turn, pair.0) }

    if not game.may_build(current.board, current.turn, cell) { continue }
    spoiled = max(theirs.as_hut[cell], theirs.as_yard[cell])
    value = own.as_hut[cell] - own.as_yard[cell] + skill.spite * spoiled
    rated.push((cell, value * (1.0 - skill.whim * rng.float())))
  }

  rng.shuffle(edit rated)  // Otherwise huts with nothing to do would pile up in the first row.
  (rated.max_by(((_, value)) => value) else panic("a player who can't build is skipped")).0
}

// This player has at most four huts left, and neither player has a plan.
pub spec fn wants_to_pass_spec(current: Game, player: Player) -> Bool {
  current.side(player).huts_left <= 4 and every owner: Player {
    plans.all(current.board, owner, current.side(owner).huts_left).is_empty()
  }
}

// Returns whether it would pass as this player, if it were their turn to build.
pub fn wants_to_pass(current: Game, player: Player) -> Bool {
  claim result == wants_to_pass_spec(current, player)

  current.side(player).huts_left <= most_huts_held_back
    and not has_plan(current, player)
    and not has_plan(current, player.other())
}

fn has_plan(current: Game, player: Player) -> Bool {
  not plans.all(current.board, player, current.side(player).huts_left).is_empty()
}

// Makes the next decision for the player whose turn it is.
pub fn act(edit current: Game, skill: Skill, edit rng: Rng) {
  require current.phase is not :over

  // It's never refused, and it doesn't spend its opponent's huts.
  claim succeeds and current.decisions_left() < (old current).decisions_left()
  claim current.side((old current.turn).other()).huts_left
    == (old current).side((old current.turn).other()).huts_left

  // It passes just when it has at most four huts left and neither player has a plan.
  claim if (old current.phase) is :building {
    current.side(old current.turn).has_passed == wants_to_pass_spec(old current, old current.turn)
  }

  // It never passes for its opponent.
  claim current.side((old current.turn).other()).has_passed
    == (old current).side((old current.turn).other()).has_passed

  // No village on offer scores more than the one that it takes.
  claim if (old current.phase) is :choosing_village(offers) {
    current.board.villages.last() is some(taken) and every offer in offers {
      score.village_points(current.board.households, offer)
        <= score.village_points(current.board.households, taken)
    }
  }

  spare_huts = current.side(current.turn).huts_left
  choice = match current.phase {
    :choosing_household(offers) => offers.find_max_by(
      offer => (worth(current.board, offer, spare_huts, skill), -offer.huts().size)
    )
    :choosing_village(offers) => offers.find_max_by(offer => score.of_village(current.board, offer))
    :building | :over => none
  }

  if choice is some(offer) {
    current.choose(offer)
  } else if wants_to_pass(current, current.turn) {
    current.pass()
  } else {
    current.build(best_cell(current, skill, edit rng))
  }
}
