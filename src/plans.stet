// A plan is a household that a player could close if the other stood still.
import ./board { Board }
import ./game
import ./grid { Cell, Enclosure }
import ./outcome { Outcome }
import ./pieces { Household, Player }
import ./unfinished

pub type Plan {
  pub readonly household: Household,
  pub readonly missing: List<Cell>,  // the huts that it lacks, in reading order
  pub readonly ready: List<Cell>,    // those of them that can come first
  pub readonly outcome: Outcome,
}

pub fn Plan.closes_village(self) -> Bool { @outcome.village is not none }

pub fn Plan.has_ring_of(self, household: Household) -> Bool {
  @household.huts().sorted() == household.huts().sorted()
}

// Returns every plan of `owner`'s, best first.
pub fn all(board: Board, owner: Player, huts_left: Size) -> List<Plan> {
  var found = List<Plan>(), known = ReadyHuts()
  for household in take unfinished.households(board, owner, huts_left) {
    if take plan_for(board, household, edit known) is some(plan) { found.push(plan) }
  }

  found.sort_by(plan => (not plan.closes_village(), plan.missing.size, -plan.outcome.points))
  found
}

// Returns the same ring's plan on a later board, or none if it's no longer one.
pub fn Plan.updated(self, board: Board, huts_left: Size) -> Plan? {
  household = try unfinished.household_on(board, @household.owner, huts_left, @household.huts())
  var known = ReadyHuts()
  plan_for(board, household, edit known)
}

// The huts that can come first, for each list of missing ones. Thousands of rings through one clump
// may lack the same few huts.
type ReadyHuts = Map<List<Cell>, List<Cell>>

fn plan_for(board: Board, take household: Household, edit known: ReadyHuts) -> Plan? {
  missing = household.huts().filter(cell => board.is_open(cell)).sorted()
  promised = outcome.of(board, household)
  if missing.size > unfinished.max_missing and promised.village is none { return none }

  ready = known.get_or_insert_by(missing, () => ready_huts(board, household.owner, missing))
  if ready.is_empty() { none } else { Plan { household, missing, ready, outcome: promised } }
}

fn ready_huts(board: Board, owner: Player, missing: [Cell]) -> List<Cell> {
  missing.filter(first => can_come_first(board, owner, missing, first))
}

// Returns whether the missing huts can be built in some order that starts with `first`, so that
// none is refused, and none but the last closes a ring.
fn can_come_first(board: Board, owner: Player, missing: [Cell], first: Cell) -> Bool {
  if not game.may_build(board, owner, first) { return false }
  rest = missing.filter(cell => cell != first)
  if rest.is_empty() { return true }

  var after = copy board
  after.build_hut(owner, first)
  not has_loose_ring(after, owner) and rest.any(next => can_come_first(after, owner, rest, next))
}

// Huts that cut off open ground have a ring among them. Asking this way lists no rings, of which
// one hut can close thousands.
fn has_loose_ring(board: Board, owner: Player) -> Bool {
  huts = grid.all_cells.filter(cell => board.has_loose_hut(owner, cell))
  Enclosure(huts).inside.any(cell => board.is_open(cell))
}
