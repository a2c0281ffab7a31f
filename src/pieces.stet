// The players, and the pieces that rings fuse into.
import ./grid { Cell, Direction, Enclosure }

pub type Player = you | rival

pub table Player.other(self) -> Player {
  :you   => :rival
  :rival => :you
}

// A ring of huts. Its fence runs through them, and its yard is the ground inside that was
// open when it closed.
pub type Household {
  pub readonly owner: Player,
  pub readonly fence: Enclosure,
  pub readonly yard: List<Cell>,
}
  claim grid.is_ring(@fence.wall)
  claim not @yard.is_empty() and grid.has_no_repeats(@yard)
  claim every cell in @yard { @fence.inside.has(cell) }

// Returns none if the huts enclose no open ground.
pub fn Household.around(owner: Player, huts: [Cell], is_open: fn(Cell) -> Bool) -> Household? {
  proved require grid.is_ring(huts)
  claim if result is some(household) {
    household.owner == owner
      and household.huts() == huts
      and household.yard.all(cell => is_open(cell))
  }

  // The yard has all the open ground that the huts cut off.
  claim every other: Enclosure {
    if grid.same_cells(other.wall, huts) {
      every cell in other.inside {
        if is_open(cell) { result is some(household) and household.yard.has(cell) }
      }
    }
  }

  fence = Enclosure(huts)
  yard = fence.inside.filter(cell => is_open(cell))
  if yard.is_empty() { none } else { Household { owner, fence, yard } }
}

pub fn Household.huts(self) -> [Cell] { @fence.wall }

pub fn Household.covers(self, cell: Cell) -> Bool { @huts().has(cell) or @yard.has(cell) }

// How many steps from its fence a household of this many huts counts as a neighbor.
table reach_of(hut_count: Size) -> Int {
  0..=7  => 2
  8..=11 => 3
  else   => 4
}

pub fn Household.reach(self) -> Int {
  claim result == if @huts().size >= 12 { 4 } else if @huts().size >= 8 { 3 } else { 2 }

  reach_of(@huts().size)
}

pub fn Household.distance_to(self, cell: Cell) -> Int {
  @huts().map(hut => grid.distance(hut, cell)).min() else panic("a ring has huts")
}

pub fn Household.reaches(self, cell: Cell) -> Bool {
  @huts().any(hut => grid.distance(hut, cell) <= @reach())
}

// It's enough that one of the two reaches the other's fence.
pub fn Household.is_neighbor_of(self, other: Household) -> Bool {
  claim result == are_neighbors(self, other)

  reach = max(@reach(), other.reach())
  @huts().any(hut => other.huts().any(theirs => grid.distance(hut, theirs) <= reach))
}

pub spec fn are_neighbors(household: Household, other: Household) -> Bool {
  opaque
  other.huts().any(hut => household.reaches(hut)) or household.huts().any(hut => other.reaches(hut))
}

pub proof fn neighboring_is_mutual(household: Household, other: Household) {
  about are_neighbors(household, other)
  claim are_neighbors(household, other) == are_neighbors(other, household)
}

// The members are different households, and each is a neighbor of the next.
pub spec fn is_household_chain(households: [Household], members: [Size]) -> Bool {
  members.all(member => member < households.size)
    and (every later in 0..members.size {
      every earlier in 0..later { members[earlier] != members[later] }
    })
    and every at in 1..members.size {
      are_neighbors(households[members[at - 1]], households[members[at]])
    }
}

// A chain of three or more, whose last household is a neighbor of its first.
pub spec fn is_household_ring(households: [Household], members: [Size]) -> Bool {
  members.size >= 3
    and is_household_chain(households, members)
    and are_neighbors(households[members[members.size - 1]], households[members[0]])
}

// Returns the cells between two fences where they're closest. It has every shortest way across, so
// that no direction is favored.
pub fn Household.lane_to(self, other: Household) -> List<Cell> {
  gap = @huts().map(hut => other.distance_to(hut)).min() else panic("a ring has huts")
  var lane = List<Cell>()
  for from in @huts() {
    for to in other.huts() {
      if grid.distance(from, to) != gap { continue }
      for cell in grid.all_cells {
        steps = grid.distance(from, cell)
        if 0 < steps < gap and steps + grid.distance(cell, to) == gap { lane.push_unique(cell) }
      }
    }
  }

  lane
}

// A ring of households. Its members are their positions in the board's list. Its boundary is their
// fences and the outer edges of their lanes, and its green is the ground inside that was open when
// it closed.
pub type Village {
  pub readonly owner: Player,
  pub readonly members: List<Size>,
  pub readonly boundary: Enclosure,
  pub readonly green: List<Cell>,
}
  claim not @green.is_empty() and grid.has_no_repeats(@green)
  claim every cell in @green { @boundary.inside.has(cell) }

// Returns none if the ring encloses no open ground. `members` picks from `households`, in order
// around the ring.
pub fn Village.around(
  households: [Household],
  members: [Size],
  is_open: fn(Cell) -> Bool,
) -> Village? {
  require members.size >= 3

  var fences = List<Cell>(), lanes = List<Cell>()
  for at, member in members {
    next = members[(at + 1) % members.size]
    fences.extend(households[member].huts())
    lanes.extend(households[member].lane_to(households[next]))
  }

  // Only a lane's outer edge is wall. Wide lanes would otherwise cover the ground between them.
  whole = Enclosure(fences + lanes)
  edges = lanes.filter(cell => Direction.all.any(direction => whole.leads_out(cell, direction)))
  boundary = Enclosure(fences + edges)
  green = boundary.inside.filter(cell => is_open(cell))
  if green.is_empty() { return none }
  Village { owner: households[members[0]].owner, members, boundary, green }
}
