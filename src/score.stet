// What rings are worth.
import ./board { Board }
import ./pieces { Household, Player, Village }

pub const village_factor = 3

// A point for each hut, and for each cell of the yard.
pub fn of_household(household: Household) -> Int {
  claim result > household.huts().size

  household.huts().size + household.yard.size
}

// This comes on top of what its households have already scored.
pub fn of_village(board: Board, village: Village) -> Int {
  claim result > 3 * village.members.sum(member => of_household(board.households[member]))

  households = village.members.sum(member => of_household(board.households[member]))
  village_factor * (households + village.green.size)
}

pub fn total(board: Board, player: Player) -> Int {
  households = board.households.filter(household => household.owner == player)
  villages = board.villages.filter(village => village.owner == player)
  households.sum(household => of_household(household))
    + villages.sum(village => of_village(board, village))
}
