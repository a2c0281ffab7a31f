// Terms that only the proof of the search for unfinished households uses.
part of unfinished

// Every free cell could join the chain later, without making a shortcut.
spec fn can_grow(board: Board, owner: Player, chain: [Cell], is_free: [Bool; cell_count]) -> Bool {
  rings.is_hut_chain(chain)
    and board.is_open(chain[0])
    and chain.all(cell => board.has_room_for_hut(owner, cell))
    and every cell: Cell {
      if is_free[cell] {
        board.has_room_for_hut(owner, cell)
          and not chain.has(cell)
          and every at in 1..chain.size - 1 { not grid.touches(chain[at], cell) }
      }
    }
}

// The search has to reach this ring from this chain, if it's unfinished.
spec fn continues(chain: [Cell], is_free: [Bool; cell_count], ring: [Cell]) -> Bool {
  ring.size >= 3
    and chain.is_prefix_of(ring)
    and ring[1] < ring[ring.size - 1]
    and every at in chain.size..ring.size { is_free[ring[at]] }
}

// The ring has all of the chain's cells, and its others are free.
spec fn grows_from(chain: [Cell], is_free: [Bool; cell_count], ring: [Cell]) -> Bool {
  every cell: Cell {
    if chain.has(cell) { ring.has(cell) } else { is_free[cell] or not ring.has(cell) }
  }
}

// Of the free steps that the ring has, this is the earliest. So no ring takes two steps.
spec fn takes(step: Cell, steps: [Cell], is_free: [Bool; cell_count], ring: [Cell]) -> Bool {
  is_free[step]
    and ring.has(step)
    and every other in steps { not (other < step and is_free[other] and ring.has(other)) }
}
