// Finds the rings that a new piece closes.
part proofs/rings

import ./board { Board }
import ./grid { Cell }
import ./pieces { Household, Player, Village }
import ./score

// Returns every household that a hut of `owner` on `cell` closes, best first. It doesn't matter
// whether that hut has been built yet.
//
// Each hut of a ring touches exactly two others of it, so a loop with a shortcut isn't a ring.
pub fn households_closed_by(board: Board, owner: Player, cell: Cell) -> List<Household> {
  claim every household in result { is_closed_by(board, owner, cell, household) }

  // No ring is left out, wherever its list starts and whichever way it runs.
  claim every ring: List<Cell> {
    if is_ring_through(board, owner, cell, ring) {
      result.any(household => grid.same_cells(household.huts(), ring))
    }
  }

  // Most points come first, and then fewest huts.
  claim every later in 0..result.size {
    every earlier in 0..later {
      lead = score.household_points(result[earlier]) - score.household_points(result[later])
      lead > 0 or (lead == 0 and result[earlier].huts().size <= result[later].huts().size)
    }
  }

  var chain: List<Cell> = [cell], found = List<Household>()
  extend_hut_chain(board, owner, edit chain, edit found)

  // The search lists each ring in just one way, and any other list of it has the same cells.
  prove every ring: List<Cell> {
    if is_ring_through(board, owner, cell, ring) {
      found.any(household => grid.same_cells(household.huts(), ring))
    }
  } by {
    listed = as_searched(ring, cell)
    prove is_ring_through(board, owner, cell, listed)
  }

  found.sorted_by(household => (-score.of_household(household), household.huts().size))
}

// The household's ring starts at `cell` and goes on through loose huts, and its yard is open.
pub spec fn is_closed_by(board: Board, owner: Player, cell: Cell, household: Household) -> Bool {
  household.owner == owner
    and household.huts()[0] == cell
    and household.huts().all(hut => hut == cell or board.has_loose_hut(owner, hut))
    and household.yard.all(inner => board.is_open(inner))
}

// With a hut on `cell`, these would be a ring of `owner`'s loose huts around some open ground.
pub spec fn is_ring_through(board: Board, owner: Player, cell: Cell, ring: [Cell]) -> Bool {
  grid.is_ring(ring)
    and ring.has(cell)
    and ring.all(hut => hut == cell or board.has_loose_hut(owner, hut))
    and surrounds_open_ground(board, ring)
}

// These are a ring of `owner`'s loose huts around some open ground.
pub spec fn is_loose_ring(board: Board, owner: Player, ring: [Cell]) -> Bool {
  grid.is_ring(ring)
    and ring.all(hut => board.has_loose_hut(owner, hut))
    and surrounds_open_ground(board, ring)
}

pub spec fn surrounds_open_ground(board: Board, wall: [Cell]) -> Bool {
  any enclosure: grid.Enclosure {
    grid.same_cells(enclosure.wall, wall) and enclosure.inside.any(inner => board.is_open(inner))
  }
}

fn extend_hut_chain(
  board: Board,
  owner: Player,
  edit chain: List<Cell>,
  edit found: List<Household>,
) {
  proved require is_hut_chain(chain)
  proved require every hut in chain { hut == chain[0] or board.has_loose_hut(owner, hut) }
  proved require every household in found { is_closed_by(board, owner, chain[0], household) }
  claim chain == old chain
  claim every household in found { is_closed_by(board, owner, chain[0], household) }
  claim (old found).is_prefix_of(found)
  claim every ring: List<Cell> {
    if continues(board, owner, chain, ring) { is_found(ring, found) }
  }

  last = chain.size - 1
  steps = grid.adjacent(chain[last])
  prove every ring: List<Cell> {
    if continues(board, owner, chain, ring) {
      chain.size < ring.size and steps.has(ring[chain.size])
    }
  }

  for at, next in steps {
    invariant chain == old chain

    // All that have been found are closed, and they include every ring through the steps so far.
    invariant every household in found { is_closed_by(board, owner, chain[0], household) }
    invariant every ring: List<Cell> {
      if continues(board, owner, old chain, ring) and steps[..at].has(ring[last + 1]) {
        is_found(ring, found)
      }
    }

    if not board.has_loose_hut(owner, next) or chain.has(next) { continue }
    around = grid.adjacent(next)
    if last > 0 and chain[1..last].any(hut => around.has(hut)) { continue }

    chain.push(next)
    if last == 0 or not around.has(chain[0]) {
      extend_hut_chain(board, owner, edit chain, edit found)
    } else if chain[1] < next {  // Each ring is met once in each direction, and this keeps one.
      if Household.around(owner, chain, cell => board.is_open(cell)) is some(household) {
        found.push(household)
      }
    }

    _ = chain.pop()
  }
}

// Returns every village that the newest household closes, best first.
pub fn villages_closed_by_newest(board: Board) -> List<Village> {
  require not board.households.is_empty()
  proved require not board.villages.any(village => village.members.has(board.households.size - 1))
  claim every village in result { is_closed_by_newest(board, village) }

  // No ring of households is left out, and nor is any green that some order of them has.
  claim every ring: List<Size> {
    if is_ring_from_newest(board, ring) and village_of(board, ring) returns some(village) {
      has_village(result, village)
    }
  }

  // Most points come first, and then fewest households.
  claim every later in 0..result.size {
    every earlier in 0..later {
      lead = score.village_points(board.households, result[earlier])
        - score.village_points(board.households, result[later])
      lead > 0 or (lead == 0 and result[earlier].members.size <= result[later].members.size)
    }
  }

  var chain: List<Size> = [board.households.size - 1], found = List<Village>()
  extend_household_chain(board, edit chain, edit found)
  found.sorted_by(
    village => (-score.of_village(board, village), village.members.size, village.green.size)
  )
}

pub spec fn is_closed_by_newest(board: Board, village: Village) -> Bool {
  village.members.first() == board.households.size - 1 and board.can_fuse_village(village)
}

spec fn is_ring_from_newest(board: Board, ring: [Size]) -> Bool {
  is_chain_from_newest(board, ring) and pieces.is_household_ring(board.households, ring)
}

spec fn has_village(villages: [Village], village: Village) -> Bool {
  villages.any(
    other => is_permutation(other.members, village.members) and other.green == village.green
  )
}

fn village_of(board: Board, ring: [Size]) -> Village? {
  Village.around(board.households, ring, cell => board.is_open(cell))
}

// It starts at the newest household, and goes on through loose ones of the same owner.
spec fn is_chain_from_newest(board: Board, chain: [Size]) -> Bool {
  pieces.is_household_chain(board.households, chain)
    and chain.first() == board.households.size - 1
    and chain.all(member => board.has_loose_household(board.households[chain[0]].owner, member))
}

// Unlike huts, households may have shortcuts between them, since their reach makes those common.
fn extend_household_chain(board: Board, edit chain: List<Size>, edit found: List<Village>) {
  proved require is_chain_from_newest(board, chain)
  proved require every village in found { is_closed_by_newest(board, village) }
  claim chain == old chain
  claim every village in found { is_closed_by_newest(board, village) }
  claim (old found).is_prefix_of(found)
  claim every ring: List<Size> {
    if chain.is_prefix_of(ring)
        and is_ring_from_newest(board, ring)
        and village_of(board, ring) returns some(village) {
      has_village(found, village)
    }
  }

  first = board.households[chain[0]]
  last = board.households[chain[chain.size - 1]]
  if chain.size >= 3
      and last.is_neighbor_of(first)
      and village_of(board, chain) is some(village)
      and not found.any(other => is_same_village(other, village)) {
    found.push(village)
  }

  for next, household in board.households {
    invariant chain == old chain
    invariant every ring: List<Size> {
      if (old chain).is_prefix_of(ring)
          and (ring.size == (old chain).size or ring[(old chain).size] < next)
          and is_ring_from_newest(board, ring)
          and village_of(board, ring) returns some(village) {
        has_village(found, village)
      }
    }

    if board.has_loose_household(first.owner, next)
        and not chain.has(next)
        and last.is_neighbor_of(household) {
      chain.push(next)
      extend_household_chain(board, edit chain, edit found)
      _ = chain.pop()
    }
  }
}

// The order around the ring makes no difference to a player, unless it changes the green.
fn is_same_village(a: Village, b: Village) -> Bool {
  claim if result { is_permutation(a.members, b.members) and a.green == b.green }

  a.members.sorted() == b.members.sorted() and a.green == b.green
}
