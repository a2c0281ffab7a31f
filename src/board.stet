// What stands on the plain. This module keeps the pieces consistent with the ground under them, and
// knows nothing about turns.
import ./grid { Cell, cell_count }
import ./pieces { Household, Player, Village }

pub type Ground =
  | open
  | hut(Player)    // a hut that's in no ring
  | fence(Player)  // a hut that's part of a household
  | yard(Player)
  | green(Player)

pub type Board {
  pub readonly ground: [Ground; cell_count] = [:open; cell_count],
  pub readonly households: List<Household> = [],
  pub readonly villages: List<Village> = [],
}
  // No hut is in two households.
  claim every later in 0..@households.size {
    every earlier in 0..later {
      every cell in @households[later].huts() { not @households[earlier].huts().has(cell) }
    }
  }

  // Nor is any cell in two yards.
  claim every later in 0..@households.size {
    every earlier in 0..later {
      every cell in @households[later].yard { not @households[earlier].yard.has(cell) }
    }
  }

  // A household is made of its owner's huts, and its yard stays empty.
  claim every household in @households {
    every cell in household.huts() { @ground[cell] == :fence(household.owner) }
  }
  claim every household in @households {
    every cell in household.yard { @ground[cell] == :yard(household.owner) }
  }

  // No household is in two villages.
  claim every later in 0..@villages.size {
    every earlier in 0..later {
      every member in @villages[later].members { not @villages[earlier].members.has(member) }
    }
  }

  // A village has three or more different households, each a neighbor of the next.
  claim every village in @villages { pieces.is_household_ring(@households, village.members) }

  // A village is made of its owner's households, and its green stays empty.
  claim every village in @villages {
    every member in village.members {
      member < @households.size and @households[member].owner == village.owner
    }
  }
  claim every village in @villages {
    every cell in village.green { @ground[cell] == :green(village.owner) }
  }

  // No hut or ground is tied up unless a ring has it.
  claim every cell: Cell {
    match @ground[cell] {
      :fence(_) => @households.any(household => household.huts().has(cell))
      :yard(_) => @households.any(household => household.yard.has(cell))
      :green(_) => @villages.any(village => village.green.has(cell))
      :open | :hut(_) => true
    }
  }

pub fn Board.new() -> Board { Board {} }

pub fn Board.is_open(self, cell: Cell) -> Bool { @ground[cell] == :open }

pub fn Board.has_loose_hut(self, owner: Player, cell: Cell) -> Bool { @ground[cell] == :hut(owner) }

// Returns whether this cell could be on the ring of a new household of `owner`'s.
pub fn Board.has_room_for_hut(self, owner: Player, cell: Cell) -> Bool {
  @is_open(cell) or @has_loose_hut(owner, cell)
}

// Returns whether the household at this position is `owner`'s, and is in no village.
pub fn Board.has_loose_household(self, owner: Player, at: Size) -> Bool {
  // The proof that no village is overlooked relies on this, to leave out no household.
  claim if at < @households.size and @households[at].owner == owner and not result {
    any village in @villages { village.members.has(at) }
  }

  at < @households.size
    and @households[at].owner == owner
    and not @villages.any(village => village.members.has(at))
}

// Returns whether this cell is the fence or the yard of a village's member. Where an outline runs
// makes no difference.
pub fn Board.has_village_member(self, cell: Cell) -> Bool {
  claim every at in 0..@households.size {
    if @households[at].huts().has(cell) or @households[at].yard.has(cell) {
      result == any village in @villages { village.members.has(at) }
    }
  }

  @villages.any(village => village.members.any(member => @households[member].covers(cell)))
}

// Returns whose hut stands here, whether or not it's in a ring.
pub fn Board.hut_owner(self, cell: Cell) -> Player? {
  if @ground[cell] is :hut(owner) | :fence(owner) { owner } else { none }
}

// Returns the household that this cell's hut or yard belongs to.
pub fn Board.household_at(self, cell: Cell) -> read Household? {
  @households.first_where(household => household.covers(cell))
}

// Returns the village whose green this cell is.
pub fn Board.village_at(self, cell: Cell) -> read Village? {
  @villages.first_where(village => village.green.has(cell))
}

// Every ring that had fused on the earlier board is still there, just as it was.
pub spec fn Board.keeps_rings_of(self, earlier: Board) -> Bool {
  earlier.households.is_prefix_of(@households) and earlier.villages.is_prefix_of(@villages)
}

// This is the earlier board, but for this one village.
pub spec fn Board.adds_village(self, earlier: Board, village: Village) -> Bool {
  @households == earlier.households
    and @villages == earlier.villages + [village]
    and every cell: Cell {
      earlier.is_open(cell) == (@is_open(cell) or village.green.has(cell))
    }
}

pub fn Board.build_hut(edit self, owner: Player, cell: Cell) {
  require @is_open(cell)  // This is for tests, which aren't proved.
  proved require @is_open(cell)

  @ground[cell] = :hut(owner)
}

pub spec fn Board.can_fuse_household(self, household: Household) -> Bool {
  household.huts().all(cell => @has_loose_hut(household.owner, cell))
    and household.yard.all(cell => @is_open(cell))
}

pub spec fn Board.can_fuse_village(self, village: Village) -> Bool {
  pieces.is_household_ring(@households, village.members)
    and village.members.all(member => @has_loose_household(village.owner, member))
    and village.green.all(cell => @is_open(cell))
}

pub fn Board.fuse_household(edit self, household: Household) {
  proved require @can_fuse_household(household)
  claim every cell: Cell { @hut_owner(cell) == (old self).hut_owner(cell) }
  claim @households == old @households + [household] and @villages == old @villages

  for cell in 0..cell_count {
    if household.huts().has(cell) { @ground[cell] = :fence(household.owner) }
    if household.yard.has(cell) { @ground[cell] = :yard(household.owner) }
  }

  @households.push(household)
}

// Returns the board as it would be if this household fused.
pub fn Board.with_household(self, household: Household) -> Board {
  proved require @can_fuse_household(household)

  var after = copy self
  after.fuse_household(household)
  after
}

// The household could fuse once the huts that it lacks were built.
pub spec fn Board.has_room_for(self, household: Household) -> Bool {
  household.huts().all(cell => @has_room_for_hut(household.owner, cell))
    and household.yard.all(cell => @is_open(cell))
}

// Returns the board as it would be if the huts that this household lacks were built, and it fused.
pub fn Board.with_finished(self, household: Household) -> Board {
  proved require @has_room_for(household)
  claim result.households == @households + [household] and result.villages == @villages

  var after = copy self
  for at, cell in household.huts() {
    // The prover can find these by itself, but only by a long search.
    invariant after.households == @households and after.villages == @villages
    invariant every other: Cell {
      after.ground[other]
        == if household.huts()[..at].has(other) { :hut(household.owner) } else { @ground[other] }
    }

    if after.is_open(cell) { after.build_hut(household.owner, cell) }
  }

  after.fuse_household(household)
  after
}

pub fn Board.fuse_village(edit self, village: Village) {
  proved require @can_fuse_village(village)
  claim every cell: Cell { @hut_owner(cell) == (old self).hut_owner(cell) }
  claim @adds_village(old self, village)

  for cell in 0..cell_count {
    if village.green.has(cell) { @ground[cell] = :green(village.owner) }
  }

  @villages.push(village)
}
