// The players, and the pieces that rings fuse into.
import ./grid { Cell, Enclosure }

pub type Player = you | rival

pub table Player.other(self) -> Player {
  :you   => :rival
  :rival => :you
}

// A ring of huts. Its fence runs through them in order, and its yard is the ground inside that was
// open when it closed.
pub type Household {
  pub readonly owner: Player,
  pub readonly fence: Enclosure,
  pub readonly yard: List<Cell>,
}
  claim not @yard.is_empty()
  claim every cell in @yard { @fence.inside.has(cell) }

// Returns none if the huts enclose no open ground.
pub fn Household.around(owner: Player, huts: [Cell], is_open: fn(Cell) -> Bool) -> Household? {
  fence = Enclosure(huts)
  yard = fence.inside.filter(cell => is_open(cell))
  if yard.is_empty() { none } else { Household { owner, fence, yard } }
}

pub fn Household.huts(self) -> [Cell] { @fence.wall }
