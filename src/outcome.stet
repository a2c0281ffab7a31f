// What a household would bring its owner, if it fused.
import ./board { Board }
import ./pieces { Household, Village }
import ./rings
import ./score

// `village` is the one that would be offered first, and `points` are its and the household's.
pub data Outcome { village: Village?, points: Int }

// It doesn't matter whether all of the household's huts have been built yet.
pub fn of(board: Board, household: Household) -> Outcome {
  proved require board.has_room_for(household)
  claim if board.with_finished(household) returns finished
      and rings.villages_closed_by_newest(finished) returns offers {
    result.village == offers.first()
  }

  claim result.points
    == score.household_points(household)
      + if result.village is some(village) {
        score.village_points(board.households + [household], village)
      } else {
        0
      }

  with_partners(board, household, partners_of(board, household))
}

// The same, for a caller that has already found the household's partners.
pub fn with_partners(board: Board, household: Household, partners: [Size]) -> Outcome {
  proved require board.has_room_for(household) and partners == partners_of(board, household)

  points = score.of_household(household)

  // A village needs a partner on each side. This spares most households the search for one.
  if partners.size < 2 {
    proof closes_no_village(board, household)
    return Outcome { village: none, points }
  }

  after = board.with_finished(household)
  [best, ..] = rings.villages_closed_by_newest(after) else return Outcome { village: none, points }
  Outcome { village: best, points: points + score.of_village(after, best) }
}

// Returns the positions of the households that could be next to this one in a village.
pub fn partners_of(board: Board, household: Household) -> List<Size> {
  claim every at: Size { result.has(at) == is_partner(board, household, at) }

  var partners = List<Size>()
  for next in 0..board.households.size {
    invariant every at: Size {
      partners.has(at) == (at < next and is_partner(board, household, at))
    }

    if is_partner(board, household, next) { partners.push(next) }
  }

  partners
}

fn is_partner(board: Board, household: Household, at: Size) -> Bool {
  board.has_loose_household(household.owner, at) and household.is_neighbor_of(board.households[at])
}

proof fn closes_no_village(board: Board, household: Household) {
  require board.has_room_for(household) and partners_of(board, household).size < 2
  claim if board.with_finished(household) returns finished
      and rings.villages_closed_by_newest(finished) returns offers {
    offers.is_empty()
  }

  // The members on either side of it would be two partners.
  after = board.with_finished(household)
  if rings.villages_closed_by_newest(after) is [village, ..] {
    prove rings.is_closed_by_newest(after, village)
    prove is_partner(board, household, village.members[1])
    prove is_partner(board, household, village.members[village.members.size - 1])
  }
}
