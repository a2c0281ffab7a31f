// What rings are worth.
import ./board { Board }
import ./pieces { Household, Player, Village }

pub const village_factor = 3

// A point for each hut, and for each cell of the yard.
pub fn of_household(household: Household) -> Int {
  claim result == household_points(household)

  household.huts().size + household.yard.size
}

// This comes on top of what its households have already scored.
pub fn of_village(board: Board, village: Village) -> Int {
  claim result > 3 * village.members.sum(member => of_household(board.households[member]))
  claim result == village_points(board.households, village)

  households = village.members.sum(member => of_household(board.households[member]))
  village_factor * (households + village.green.size)
}

pub fn total(board: Board, player: Player) -> Int {
  claim result == points(board, player)

  households = board.households.filter(household => household.owner == player)
  villages = board.villages.filter(village => village.owner == player)
  households.sum(household => of_household(household))
    + villages.sum(village => of_village(board, village))
}

// The scores as README.md gives them, for claims to use.

pub spec fn household_points(household: Household) -> Int {
  household.huts().size + household.yard.size
}

pub spec fn village_points(households: [Household], village: Village) -> Int {
  claim result >= 0

  3 * village.members.sum(member => member_points(households, member)) + 3 * village.green.size
}

spec fn member_points(households: [Household], member: Size) -> Int {
  if member < households.size { household_points(households[member]) } else { 0 }
}

pub spec fn points(board: Board, player: Player) -> Int {
  opaque
  board.households
      .filter(household => household.owner == player)
      .sum(household => household_points(household))
    + board.villages
      .filter(village => village.owner == player)
      .sum(village => village_points(board.households, village))
}

pub proof fn never_falls(before: Board, after: Board, player: Player) {
  about points(before, player), points(after, player)
  claim if after.keeps_rings_of(before) { points(after, player) >= points(before, player) }

  if not after.keeps_rings_of(before) { return }
  new_households = after.households[before.households.size..]
  new_villages = after.villages[before.villages.size..]
  prove after.households == before.households + new_households
  prove after.villages == before.villages + new_villages

  kept = before.villages.filter(village => village.owner == player)
  sum_same(
    kept,
    village => village_points(after.households, village),
    village => village_points(before.households, village),
  )
  prove after.households
      .filter(household => household.owner == player)
      .sum(household => household_points(household))
    >= before.households
      .filter(household => household.owner == player)
      .sum(household => household_points(household))
}
