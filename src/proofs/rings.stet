// Terms that only the proofs of the searches use.
part of rings

// The search has to reach this ring from this chain.
spec fn continues(board: Board, owner: Player, chain: [Cell], ring: [Cell]) -> Bool {
  chain.size >= 1
    and chain.is_prefix_of(ring)
    and is_ring_through(board, owner, chain[0], ring)
    and ring[1] < ring[ring.size - 1]
}

pub spec fn is_found(ring: [Cell], found: [Household]) -> Bool {
  found.any(household => household.huts() == ring)
}

spec fn starting_at(ring: [Cell], start: Int) -> [Cell] {
  opaque

  require grid.is_ring(ring) and 0 <= start < ring.size
  claim result.size == ring.size and result[0] == ring[start]
  claim is_permutation(result, ring) and grid.same_cells(result, ring)
  claim grid.is_ring(result)

  ring[start..] + ring[..start]
}

// The same ring from the same cell, the other way around.
spec fn backward(ring: [Cell]) -> [Cell] {
  opaque

  require grid.is_ring(ring)
  claim result.size == ring.size and result[0] == ring[0]
  claim result[1] == ring[ring.size - 1] and result[ring.size - 1] == ring[1]
  claim is_permutation(result, ring) and grid.same_cells(result, ring)
  claim grid.is_ring(result)

  ring[..1] + ring[1..].reversed()
}

// The same ring, listed as the search would list it.
pub spec fn as_searched(ring: [Cell], cell: Cell) -> [Cell] {
  opaque

  require grid.is_ring(ring) and ring.has(cell)
  claim result.size == ring.size and result[0] == cell and result[1] < result[ring.size - 1]
  claim is_permutation(result, ring) and grid.same_cells(result, ring) and grid.is_ring(result)

  turned = starting_at(ring, ring.find(cell) else 0)
  if turned[1] < turned[ring.size - 1] { turned } else { backward(turned) }
}

// Each cell touches the one before it and no earlier one, and none comes twice.
pub spec fn is_hut_chain(cells: [Cell]) -> Bool {
  cells.size >= 1 and every later in 0..cells.size {
    every earlier in 0..later {
      cells[earlier] != cells[later]
        and grid.touches(cells[earlier], cells[later]) == (later == earlier + 1)
    }
  }
}
