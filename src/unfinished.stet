// Finds the households that lack only a few huts. Whether those can be built is left to plans.
import ./board { Board }
import ./grid { Cell, cell_count }
import ./pieces { Household, Player }

pub const max_missing = 4

// A ring of this size may lack all of its huts.
const smallest_ring = 6

fn lacks_few_enough(size: Int, missing: Int, huts_left: Size) -> Bool {
  missing <= huts_left and (missing <= max_missing or size <= smallest_ring)
}

// Returns the household on this ring, if it's one of those that `households` would find.
pub fn household_on(board: Board, owner: Player, huts_left: Size, ring: [Cell]) -> Household? {
  proved require grid.is_ring(ring)

  if not ring.all(cell => board.is_open(cell) or board.has_loose_hut(owner, cell)) { return none }
  missing = ring.count(cell => board.is_open(cell))
  if missing == 0 or not lacks_few_enough(ring.size, missing, huts_left) { return none }
  Household.around(owner, ring, cell => board.is_open(cell))
}

// Returns every household of `owner`'s loose huts and open cells that lacks some huts, but few
// enough. Each ring starts at its first open cell, and goes on to the earlier of that cell's two
// neighbors, so none is met twice.
pub fn households(board: Board, owner: Player, huts_left: Size) -> List<Household> {
  var found = List<Household>()
  for start in 0..cell_count {
    if not board.is_open(start) { continue }
    var is_free = [false; cell_count]
    for cell in 0..cell_count {
      is_free[cell] = board.has_loose_hut(owner, cell) or (board.is_open(cell) and cell > start)
    }

    var chain: List<Cell> = [start]
    extend_chain(board, owner, huts_left, is_free, edit chain, edit found)
  }

  found
}

// `is_free` marks the cells that the rest of the ring may still use.
fn extend_chain(
  board: Board,
  owner: Player,
  huts_left: Size,
  is_free: [Bool; cell_count],
  edit chain: List<Cell>,
  edit found: List<Household>,
) {
  // Most chains soon block their own way back, and would otherwise wander all through a clump.
  ends = grid.adjacent(chain[0])
  if not ends.any(end => is_free[end]) { return }

  missing = chain.count(cell => board.is_open(cell))
  steps = grid.adjacent(chain[chain.size - 1])
  for next in steps {
    if not is_free[next] { continue }
    cost = if board.is_open(next) { 1 } else { 0 }
    if not lacks_few_enough(chain.size + 1, missing + cost, huts_left) { continue }

    chain.push(next)
    if chain.size == 2 {
      beyond = without(is_free, ends.filter(end => end <= next))
      extend_chain(board, owner, huts_left, beyond, edit chain, edit found)
    } else if not ends.has(next) {
      // Coming back to any of these steps would make a shortcut.
      extend_chain(board, owner, huts_left, without(is_free, steps), edit chain, edit found)
    } else if Household.around(owner, chain, cell => board.is_open(cell)) is some(household) {
      found.push(household)
    }

    _ = chain.pop()
  }
}

fn without(is_free: [Bool; cell_count], cells: [Cell]) -> [Bool; cell_count] {
  var rest = is_free
  for cell in cells { rest[cell] = false }
  rest
}
