// A slow model of villages, written from README.md and NOTES.md. All that it takes from the code is
// where the huts and the open ground are, and the grid's steps and distances.
import ./board { Board }
import ./grid { Cell }
import ./pieces { Player }

// A village's members, in rising order, and its green.
pub type Outline = (List<Size>, List<Cell>)

fn steps_to(fence: [Cell], cell: Cell) -> Int {
  fence.map(hut => grid.distance(hut, cell)).min() else panic("a fence has huts")
}

fn gap_between(fence: [Cell], other: [Cell]) -> Int {
  fence.map(hut => steps_to(other, hut)).min() else panic("a fence has huts")
}

fn reaches(fence: [Cell], other: [Cell]) -> Bool {
  reach = if fence.size >= 12 { 4 } else if fence.size >= 8 { 3 } else { 2 }
  gap_between(fence, other) <= reach
}

// Walks from one fence to the other in every way that gets a step nearer each time.
pub fn lane_between(fence: [Cell], other: [Cell]) -> List<Cell> {
  gap = gap_between(fence, other)
  var walkers = fence.filter(hut => steps_to(other, hut) == gap), lane = List<Cell>()
  for left in reverse 1..gap {
    walkers =
      walkers.flat_map(cell => grid.adjacent(cell).filter(next => steps_to(other, next) == left))
    for cell in walkers { lane.push_unique(cell) }
  }

  lane.sorted()
}

// A stranger walks in from the edge of the plain, and stays off the fences and lanes. The green is
// the open ground that the stranger can't get next to.
fn green_within(board: Board, fences_and_lanes: Set<Cell>) -> List<Cell> {
  edge = grid.all_cells.filter(cell => grid.adjacent(cell).size < 6)
  var walked = Set<Cell>(), exposed = Set.of(edge), waiting = copy edge
  while waiting.pop() is some(cell) {
    if fences_and_lanes.has(cell) or walked.has(cell) { continue }
    walked.add(cell)
    exposed.extend(grid.adjacent(cell))
    waiting.extend(grid.adjacent(cell))
  }

  grid.all_cells.filter(cell => board.ground[cell] == :open and not exposed.has(cell))
}

// Returns none unless the households are a ring in this order, with some green inside.
fn outline_of(board: Board, order: [Size]) -> Outline? {
  if order.size < 3 { return none }
  fences = order.map(member => board.households[member].fence.wall)
  links = List.filled_by(order.size, at => (fences[at], fences[(at + 1) % order.size]))
  if not links.all(((from, to)) => reaches(from, to) or reaches(to, from)) { return none }

  fences_and_lanes = links.flat_map(((from, to)) => from + lane_between(from, to))
  green = green_within(board, Set.of(fences_and_lanes))
  if green.is_empty() { none } else { (order.sorted(), green) }
}

pub fn loose_households(board: Board, owner: Player) -> List<Size> {
  fused = board.villages.flat_map(village => village.members)
  List
    .filled_by(board.households.size, at => Size(at))
    .filter(at => board.households[at].owner == owner and not fused.has(at))
}

// Tries every order of every set of loose households that has this one.
pub fn villages_through(board: Board, member: Size) -> List<Outline> {
  loose = loose_households(board, board.households[member].owner)
  var orders: List<List<Size>> = [[member]], outlines = List<Outline>()
  while orders.pop() is some(order) {
    for next in loose {
      if not order.has(next) { orders.push(order + [next]) }
    }

    if outline_of(board, order) is some(outline) { outlines.push_unique(outline) }
  }

  outlines.sorted()
}
