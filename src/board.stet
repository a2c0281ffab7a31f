// What stands on the plain. This module keeps the pieces consistent with the ground under them, and
// knows nothing about turns.
import ./grid { Cell, cell_count }
import ./pieces { Household, Player }

pub type Ground =
  | open
  | hut(Player)    // a hut that's in no ring
  | fence(Player)  // a hut that's part of a household
  | yard(Player)

pub type Board {
  pub readonly ground: [Ground; cell_count] = [:open; cell_count],
  pub readonly households: List<Household> = [],
}
  // No hut is in two households.
  claim every later in 0..@households.size {
    every earlier in 0..later {
      every cell in @households[later].huts() { not @households[earlier].huts().has(cell) }
    }
  }

  // A household is made of its owner's huts, and its yard stays empty.
  claim every household in @households {
    every cell in household.huts() { @ground[cell] == :fence(household.owner) }
  }
  claim every household in @households {
    every cell in household.yard { @ground[cell] == :yard(household.owner) }
  }

pub fn Board.new() -> Board { Board {} }

pub fn Board.is_open(self, cell: Cell) -> Bool { @ground[cell] == :open }

pub fn Board.has_loose_hut(self, owner: Player, cell: Cell) -> Bool { @ground[cell] == :hut(owner) }

// Returns whose hut stands here, whether or not it's in a ring.
pub fn Board.hut_owner(self, cell: Cell) -> Player? {
  if @ground[cell] is :hut(owner) | :fence(owner) { owner } else { none }
}

pub fn Board.build_hut(edit self, owner: Player, cell: Cell) {
  require @is_open(cell)

  @ground[cell] = :hut(owner)
}

pub fn Board.fuse_household(edit self, household: Household) {
  require household.huts().all(cell => @has_loose_hut(household.owner, cell))
  require household.yard.all(cell => @is_open(cell))

  for cell in 0..cell_count {
    if household.huts().has(cell) { @ground[cell] = :fence(household.owner) }
    if household.yard.has(cell) { @ground[cell] = :yard(household.owner) }
  }

  @households.push(household)
}
