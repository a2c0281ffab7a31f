// Finds the rings that a new piece closes.
import ./board { Board }
import ./grid { Cell }
import ./pieces { Household, Player }

// Returns every household that a hut of `owner` on `cell` closes, smallest first. It doesn't matter
// whether that hut has been built yet.
//
// Each hut of a ring touches exactly two others of it, so a loop with a shortcut isn't a ring.
pub fn households_closed_by(board: Board, owner: Player, cell: Cell) -> List<Household> {
  var chain: List<Cell> = [cell], found = List<Household>()
  extend_hut_chain(board, owner, edit chain, edit found)
  found.sorted_by(household => household.huts().size)
}

fn extend_hut_chain(
  board: Board,
  owner: Player,
  edit chain: List<Cell>,
  edit found: List<Household>,
) {
  last = chain.size - 1
  for next in grid.adjacent(chain[last]) {
    if not board.has_loose_hut(owner, next) or chain.has(next) { continue }
    around = grid.adjacent(next)
    if last > 0 and chain[1..last].any(hut => around.has(hut)) { continue }

    chain.push(next)
    if last == 0 or not around.has(chain[0]) {
      extend_hut_chain(board, owner, edit chain, edit found)
    } else if chain[1] < next {  // Each ring is met once in each direction, and this keeps one.
      if Household.around(owner, chain, cell => board.is_open(cell)) is some(household) {
        found.push(household)
      }
    }

    _ = chain.pop()
  }
}
