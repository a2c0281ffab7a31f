// A plan is a household that a player could close if the other stood still.
import ./board { Board }
import ./game
import ./grid { Cell, Enclosure }
import ./outcome { Outcome }
import ./pieces { Household, Player }
import ./rings
import ./unfinished

pub type Plan {
  pub readonly household: Household,
  pub readonly missing: List<Cell>,  // the huts that it lacks, in reading order
  pub readonly ready: List<Cell>,    // those of them that can come first
  pub readonly outcome: Outcome,
}
  claim not @ready.is_empty() and @ready.all(cell => @missing.has(cell))
  claim @missing.size <= 4 or @outcome.village is not none

// The plan's ring has room on this board, and lacks just its missing huts. A ready one is accepted,
// and closes no ring unless it's the last.
pub spec fn Plan.holds_on(self, board: Board, owner: Player, huts_left: Size) -> Bool {
  unfinished.is_unfinished(board, owner, huts_left, @household)
    and is_permutation(@missing, @household.huts().filter(cell => board.is_open(cell)))
    and @ready.all(cell => is_good_start(board, owner, @missing, cell))
}

spec fn is_good_start(board: Board, owner: Player, missing: [Cell], first: Cell) -> Bool {
  game.may_build(board, owner, first)
    and (missing.all(cell => cell == first)
      or every ring: List<Cell> { not rings.is_ring_through(board, owner, first, ring) })
}

pub fn Plan.closes_village(self) -> Bool { @outcome.village is not none }

pub fn Plan.has_ring_of(self, household: Household) -> Bool {
  @household.huts().sorted() == household.huts().sorted()
}

// It lacks too many huts for a ring that closes no village, or none of them can come first.
spec fn is_ruled_out(board: Board, household: Household) -> Bool {
  opaque
  missing = missing_huts(board, household)
  board.has_room_for(household)
    and ((missing.size > 4 and outcome.of(board, household).village is none)
      or ready_huts(board, household.owner, missing).is_empty())
}

spec fn Plan.may_precede(self, other: Plan) -> Bool {
  if @closes_village() != other.closes_village() { return @closes_village() }
  if @missing.size != other.missing.size { return @missing.size < other.missing.size }
  @outcome.points >= other.outcome.points
}

// Returns every plan of `owner`'s, best first.
pub fn all(board: Board, owner: Player, huts_left: Size) -> List<Plan> {
  claim every plan in result { plan.holds_on(board, owner, huts_left) }
  claim every plan in result { plan.outcome == outcome.of(board, plan.household) }

  // No ring is left out without cause, or listed twice.
  claim every household in unfinished.households(board, owner, huts_left) {
    result.any(plan => plan.household == household) or is_ruled_out(board, household)
  }

  claim every ring: List<Cell> {
    result.count(plan => grid.same_cells(plan.household.huts(), ring)) <= 1
  }

  // Villages come first, then fewest missing huts, and then most points.
  claim every later in 0..result.size {
    every earlier in 0..later { result[earlier].may_precede(result[later]) }
  }

  var found = List<Plan>(), known = ReadyHuts()
  households = unfinished.households(board, owner, huts_left)
  spec searched = households
  for at, household in take households {
    invariant is_right(known, board, owner)
    invariant every plan in found { plan.holds_on(board, owner, huts_left) }
    invariant every plan in found { plan.outcome == outcome.of(board, plan.household) }
    invariant every plan in found { searched[..at].has(plan.household) }
    invariant every seen in searched[..at] {
      found.any(plan => plan.household == seen) or is_ruled_out(board, seen)
    }

    invariant every ring: List<Cell> {
      found.count(plan => grid.same_cells(plan.household.huts(), ring)) <= 1
    }

    prove every plan in found { not grid.same_cells(plan.household.huts(), household.huts()) }
    prove every ring: List<Cell> {
      if grid.same_cells(household.huts(), ring) {
        found.count(plan => grid.same_cells(plan.household.huts(), ring)) == 0
      }
    } by {
      prove every plan in found { not grid.same_cells(plan.household.huts(), ring) }
    }

    if take plan_for(board, household, edit known) is some(plan) { found.push(plan) }
  }

  found.sort_by(plan => (not plan.closes_village(), plan.missing.size, -plan.outcome.points))
  found
}

// Returns the same ring's plan on a later board, or none if it's no longer one.
pub fn Plan.updated(self, board: Board, huts_left: Size) -> Plan? {
  claim if result is some(plan) {
    plan.household.huts() == @household.huts() and plan.holds_on(board, @household.owner, huts_left)
  }

  household = try unfinished.household_on(board, @household.owner, huts_left, @household.huts())
  var known = ReadyHuts()
  plan_for(board, household, edit known)
}

// The huts that can come first, for each list of missing ones. Thousands of rings through one clump
// may lack the same few huts.
type ReadyHuts = Map<List<Cell>, List<Cell>>

spec fn is_right(known: ReadyHuts, board: Board, owner: Player) -> Bool {
  every missing, ready in known { ready == ready_huts(board, owner, missing) }
}

fn plan_for(board: Board, take household: Household, edit known: ReadyHuts) -> Plan? {
  proved require board.has_room_for(household) and is_right(known, board, household.owner)
  claim is_right(known, board, household.owner)
  claim if result is some(plan) {
    plan.household == household
      and plan.outcome == outcome.of(board, household)
      and is_permutation(plan.missing, household.huts().filter(cell => board.is_open(cell)))
      and plan.ready.all(cell => is_good_start(board, household.owner, plan.missing, cell))
  } else {
    is_ruled_out(board, household)
  }

  missing = missing_huts(board, household)
  promised = outcome.of(board, household)
  if missing.size > unfinished.max_missing and promised.village is none { return none }

  ready = known.get_or_insert_by(missing, () => ready_huts(board, household.owner, missing))
  if ready.is_empty() { none } else { Plan { household, missing, ready, outcome: promised } }
}

fn missing_huts(board: Board, household: Household) -> List<Cell> {
  household.huts().filter(cell => board.is_open(cell)).sorted()
}

fn ready_huts(board: Board, owner: Player, missing: [Cell]) -> List<Cell> {
  claim result.all(cell => missing.has(cell) and is_good_start(board, owner, missing, cell))

  missing.filter(first => can_come_first(board, owner, missing, first))
}

// Returns whether the missing huts can be built in some order that starts with `first`, so that
// none is refused, and none but the last closes a ring.
fn can_come_first(board: Board, owner: Player, missing: [Cell], first: Cell) -> Bool {
  claim if result { is_good_start(board, owner, missing, first) }

  if not game.may_build(board, owner, first) { return false }
  rest = missing.filter(cell => cell != first)
  if rest.is_empty() { return true }

  var after = copy board
  after.build_hut(owner, first)
  not has_loose_ring(after, owner) and rest.any(next => can_come_first(after, owner, rest, next))
}

// Huts that cut off open ground have a ring among them. Asking this way lists no rings, of which
// one hut can close thousands.
fn has_loose_ring(board: Board, owner: Player) -> Bool {
  claim result or every ring: List<Cell> { not rings.is_loose_ring(board, owner, ring) }

  huts = grid.all_cells.filter(cell => board.has_loose_hut(owner, cell))
  prove every cell: Cell { grid.all_cells[cell] == cell }
  prove every cell: Cell { huts.has(cell) == board.has_loose_hut(owner, cell) }
  Enclosure(huts).inside.any(cell => board.is_open(cell))
}
