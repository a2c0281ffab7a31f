// What a household would bring its owner, if it fused.
import ./board { Board }
import ./pieces { Household, Village }
import ./rings
import ./score

// `village` is the one that would be offered first, and `points` are its and the household's.
pub data Outcome { village: Village?, points: Int }

// It doesn't matter whether all of the household's huts have been built yet.
pub fn of(board: Board, household: Household) -> Outcome {
  proved require board.has_room_for(household)

  points = score.of_household(household)
  if has_two_partners(board, household) {
    after = board.with_finished(household)
    if rings.villages_closed_by_newest(after).first() is some(village) {
      return Outcome { village, points: points + score.of_village(after, village) }
    }
  }

  Outcome { village: none, points }
}

// A village needs a neighbor on each side. This spares most households the search for one.
fn has_two_partners(board: Board, household: Household) -> Bool {
  var has_one = false
  for at, other in board.households {
    if board.has_loose_household(household.owner, at) and household.is_neighbor_of(other) {
      if has_one { return true }
      has_one = true
    }
  }

  false
}
