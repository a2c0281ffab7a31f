// A slow model of plans, written from README.md. It builds huts in every order, under the game's
// rules, and sees what they close. It shares nothing with unfinished, outcome or plans.
import ./board { Board }
import ./game
import ./grid { Cell }
import ./pieces { Household, Player }
import ./rings
import ./score

// A plan's ring, the huts that can come first, its points, and whether it closes a village.
pub type Summary = (List<Cell>, List<Cell>, Int, Bool)

fn summary_of(board: Board, household: Household, firsts: Set<Cell>) -> Summary {
  after = board.with_household(household)
  best =
    rings.villages_closed_by_newest(after).map(village => score.of_village(after, village)).max()
  points = score.of_household(household) + (best else 0)
  (household.huts().sorted(), firsts.keys().sorted(), points, best is not none)
}

// Returns each household that can be closed by building just its missing huts, if there are at most
// `max_huts` of those, and they're all among `cells`.
fn closed_by_building(board: Board, owner: Player, cells: [Cell], max_huts: Int) -> List<Summary> {
  // For each set of huts that can be built, the huts that such an order can start with.
  var orders = Map.of_pairs([(List<Cell>(), Set<Cell>())])
  var closed = Map<List<Cell>, (Board, Household, Set<Cell>)>()
  for _ in 0..max_huts {
    for built, earlier_firsts in replace(edit orders, Map()) {
      var before = copy board
      for cell in built { before.build_hut(owner, cell) }
      for next in cells.filter(cell => game.may_build(before, owner, cell)) {
        var after = copy before
        after.build_hut(owner, next)
        huts = (built + [next]).sorted()
        firsts = if built.is_empty() { Set.of([next]) } else { earlier_firsts }

        offers = rings.households_closed_by(after, owner, next)
        if offers.is_empty() { orders.get_or_insert(huts, Set()).add_all(firsts) }
        for offer in offers.filter(offer => huts.all(hut => offer.huts().has(hut))) {
          closed.get_or_insert(offer.huts().sorted(), (after, offer, Set())).2.add_all(firsts)
        }
      }
    }
  }

  closed.values().map(((after, offer, firsts)) => summary_of(after, offer, firsts))
}

// Returns the plans whose missing huts are all in this patch.
pub fn plans_within(board: Board, owner: Player, huts_left: Size, patch: [Cell]) -> List<Summary> {
  var found = closed_by_building(board, owner, patch, min(huts_left, 4))
  for yard in grid.all_cells {
    six = grid.adjacent(yard).filter(cell => patch.has(cell) and board.is_open(cell))
    if six.size <= 4 { continue }
    for plan in closed_by_building(board, owner, six, min(huts_left, 6)) {
      (ring, _, _, closes_village) = plan
      if ring.size == 6 and closes_village { found.push_unique(plan) }
    }
  }

  found.sorted()
}
