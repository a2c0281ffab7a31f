// Finds the households that lack only a few huts. Whether those can be built is left to plans.
part proofs/unfinished

import ./board { Board }
import ./grid { Cell, cell_count }
import ./pieces { Household, Player }
import ./rings

pub const max_missing = 4

// A ring of this size may lack all of its huts.
const smallest_ring = 6

fn lacks_few_enough(size: Int, missing: Int, huts_left: Size) -> Bool {
  missing <= huts_left and (missing <= max_missing or size <= smallest_ring)
}

// The same limits, as README.md gives them, for claims to use.
pub spec fn lacks_a_few(board: Board, huts_left: Size, ring: [Cell]) -> Bool {
  missing = ring.count(cell => board.is_open(cell))
  1 <= missing <= huts_left and (missing <= 4 or ring.size <= 6)
}

// With a few more huts, these would be a ring of `owner`'s loose huts around some open ground.
pub spec fn is_unfinished_ring(board: Board, owner: Player, huts_left: Size, ring: [Cell]) -> Bool {
  grid.is_ring(ring)
    and ring.all(cell => board.has_room_for_hut(owner, cell))
    and lacks_a_few(board, huts_left, ring)
    and rings.surrounds_open_ground(board, ring)
}

pub spec fn is_unfinished(
  board: Board,
  owner: Player,
  huts_left: Size,
  household: Household,
) -> Bool {
  household.owner == owner
    and board.has_room_for(household)
    and lacks_a_few(board, huts_left, household.huts())
}

pub spec fn have_different_rings(found: [Household]) -> Bool {
  every later in 0..found.size {
    every earlier in 0..later {
      not grid.same_cells(found[earlier].huts(), found[later].huts())
    }
  }
}

// Returns the household on this ring, if it's one of those that `households` would find.
pub fn household_on(board: Board, owner: Player, huts_left: Size, ring: [Cell]) -> Household? {
  proved require grid.is_ring(ring)
  claim if result is some(household) {
    household.huts() == ring and is_unfinished(board, owner, huts_left, household)
  } else {
    not is_unfinished_ring(board, owner, huts_left, ring)
  }

  if not ring.all(cell => board.has_room_for_hut(owner, cell)) { return none }
  missing = ring.count(cell => board.is_open(cell))
  if missing == 0 or not lacks_few_enough(ring.size, missing, huts_left) { return none }
  Household.around(owner, ring, cell => board.is_open(cell))
}

// Returns every household of `owner`'s loose huts and open cells that lacks some huts, but few
// enough. Each ring starts at its first open cell, and goes on to the earlier of that cell's two
// neighbors, so none is met twice.
pub fn households(board: Board, owner: Player, huts_left: Size) -> List<Household> {
  claim every household in result { is_unfinished(board, owner, huts_left, household) }
  claim have_different_rings(result)

  // No ring is left out, wherever its list starts and whichever way it runs.
  claim every ring: List<Cell> {
    if is_unfinished_ring(board, owner, huts_left, ring) {
      result.any(household => grid.same_cells(household.huts(), ring))
    }
  }

  var found = List<Household>()
  for start in 0..cell_count {
    invariant every household in found {
      household.huts().any(cell => cell < start and board.is_open(cell))
    }

    invariant every ring: List<Cell> {
      if is_unfinished_ring(board, owner, huts_left, ring)
          and ring.any(cell => cell < start and board.is_open(cell)) {
        found.any(household => grid.same_cells(household.huts(), ring))
      }
    }

    if not board.is_open(start) { continue }
    var is_free = [false; cell_count]
    for cell in 0..cell_count {
      is_free[cell] = board.has_loose_hut(owner, cell) or (board.is_open(cell) and cell > start)
    }

    var chain: List<Cell> = [start]
    extend_chain(board, owner, huts_left, is_free, edit chain, edit found)

    // The search lists each ring in just one way, and any other list of it has the same cells.
    prove every ring: List<Cell> {
      if is_unfinished_ring(board, owner, huts_left, ring)
          and ring.has(start)
          and ring.all(cell => cell == start or is_free[cell]) {
        found.any(household => grid.same_cells(household.huts(), ring))
      }
    } by {
      listed = rings.as_searched(ring, start)
      prove is_unfinished_ring(board, owner, huts_left, listed)
      prove continues(chain, is_free, listed)
    }
  }

  found
}

// `is_free` marks the cells that the rest of the ring may still use.
fn extend_chain(
  board: Board,
  owner: Player,
  huts_left: Size,
  is_free: [Bool; cell_count],
  edit chain: List<Cell>,
  edit found: List<Household>,
) {
  proved require can_grow(board, owner, chain, is_free)
  proved require every household in found { is_unfinished(board, owner, huts_left, household) }
  proved require have_different_rings(found)
  proved require every household in found { not grows_from(chain, is_free, household.huts()) }
  claim chain == old chain
  claim have_different_rings(found)
  claim every new in (old found).size..found.size { grows_from(chain, is_free, found[new].huts()) }
  claim every household in found { is_unfinished(board, owner, huts_left, household) }
  claim (old found).is_prefix_of(found)
  claim every ring: List<Cell> {
    if is_unfinished_ring(board, owner, huts_left, ring) and continues(chain, is_free, ring) {
      rings.is_found(ring, found)
    }
  }

  // Most chains soon block their own way back, and would otherwise wander all through a clump.
  ends = grid.adjacent(chain[0])
  if not ends.any(end => is_free[end]) { return }

  missing = chain.count(cell => board.is_open(cell))
  steps = grid.adjacent(chain[chain.size - 1])
  prove every ring: List<Cell> {
    if grid.is_ring(ring) and continues(chain, is_free, ring) {
      chain.size < ring.size and steps.has(ring[chain.size])
    }
  }

  for at, next in steps {
    invariant chain == old chain and (old found).is_prefix_of(found)
    invariant have_different_rings(found)
    invariant every new in (old found).size..found.size {
      grows_from(old chain, is_free, found[new].huts())
        and steps[..at].any(step => takes(step, steps, is_free, found[new].huts()))
    }

    invariant every household in found { is_unfinished(board, owner, huts_left, household) }
    invariant every ring: List<Cell> {
      if is_unfinished_ring(board, owner, huts_left, ring)
          and continues(old chain, is_free, ring)
          and steps[..at].has(ring[(old chain).size]) {
        rings.is_found(ring, found)
      }
    }

    if not is_free[next] { continue }
    cost = if board.is_open(next) { 1 } else { 0 }
    if not lacks_few_enough(chain.size + 1, missing + cost, huts_left) { continue }

    prove not steps[..at].has(next) by { prove steps == steps[..at] + [next] + steps[at + 1..] }
    prove every household in found {
      not (grows_from(chain, is_free, household.huts())
        and takes(next, steps, is_free, household.huts()))
    }

    spec earlier = found
    chain.push(next)
    if chain.size == 2 {
      beyond = without(is_free, ends.filter(end => end <= next))
      extend_chain(board, owner, huts_left, beyond, edit chain, edit found)
    } else if not ends.has(next) {
      // Coming back to any of these steps would make a shortcut.
      extend_chain(board, owner, huts_left, without(is_free, steps), edit chain, edit found)
    } else if Household.around(owner, chain, cell => board.is_open(cell)) is some(household) {
      found.push(household)
    }

    _ = chain.pop()
    prove earlier.is_prefix_of(found)
    prove every new in earlier.size..found.size {
      grows_from(chain, is_free, found[new].huts())
        and takes(next, steps, is_free, found[new].huts())
    }
  }
}

fn without(is_free: [Bool; cell_count], cells: [Cell]) -> [Bool; cell_count] {
  claim every cell: Cell { result[cell] == (is_free[cell] and not cells.has(cell)) }

  var rest = is_free
  for cell in cells { rest[cell] = false }
  rest
}
