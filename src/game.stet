// The turns of one game. Both players act only through `Game.build`, `Game.choose` and `Game.pass`.
import ./board { Board }
import ./grid { Cell }
import ./pieces { Household, Player, Village }
import ./rings
import ./score

pub const huts_each = 40

pub type Phase =
  | building
  | choosing_household(List<Household>)
  | choosing_village(List<Village>)
  | over

pub type Refusal = not_now | taken | outnumbered | no_such_offer

// The hut that a player built in one turn, and the rings that it closed.
pub data Move { cell: Cell, household: Household? = none, village: Village? = none }

pub data Side {
  huts_left: Size = huts_each,
  last_move: Move? = none,
  has_passed: Bool = false,  // since they last built
}

pub type Game {
  pub readonly board: Board,
  pub readonly turn: Player,
  pub readonly phase: Phase = :building,
  pub readonly sides: [Side; 2] = [Side {}, Side {}],
}
  // Every ring on offer is the chooser's, and is made of loose pieces around open ground.
  claim if @phase is :choosing_household(offers) {
    every offer in offers { offer.owner == @turn and @board.can_fuse_household(offer) }
  }
  claim if @phase is :choosing_village(offers) {
    every offer in offers { offer.owner == @turn and @board.can_fuse_village(offer) }
  }

  // No ring of huts is overlooked. Any that's closed is on offer, and it shares the new hut with
  // every other offer, so none is left once one has fused.
  claim every owner: Player {
    every ring: List<Cell> {
      if rings.is_loose_ring(@board, owner, ring) {
        @phase is :choosing_household(offers)
          and offers.any(offer => grid.same_cells(offer.huts(), ring))
          and offers.all(offer => ring.has(offer.huts()[0]))
      }
    }
  }

  // No village is overlooked. After a new household, one has fused or all of them are on offer.
  claim every method {
    if @board.households.size > (old @board).households.size
        and @board.villages.size == (old @board).villages.size {
      if @phase is :choosing_village(offers) {
        offers == rings.villages_closed_by_newest(@board)
      } else {
        rings.villages_closed_by_newest(@board).is_empty()
      }
    }
  }

  // A village fuses without asking only if the new household closes no other.
  claim every method {
    if @board.households.size > (old @board).households.size
        and @board.villages.size > (old @board).villages.size {
      any unfused: Board { fuses_only_village(unfused, @board) }
    }
  }

  // Whoever has the turn has something to do, and the game is over only when each player has passed
  // or can't build.
  claim if @phase is :choosing_household(offers) { not offers.is_empty() }
  claim if @phase is :choosing_village(offers) { not offers.is_empty() }
  claim if @phase is :building { can_move(@board, @sides, @turn) }
  claim if @phase is :over {
    every player: Player {
      @sides[Int(player)].has_passed or not can_move(@board, @sides, player)
    }
  }

  // Nothing undoes a ring that has fused, or lowers a score.
  claim every method { @board.keeps_rings_of(old @board) }
  claim every method {
    every player: Player {
      score.points(@board, player) >= score.points(old @board, player)
    }
  }

pub fn Game.new(first: Player) -> Game { Game { board: Board.new(), turn: first } }

pub fn Game.side(self, player: Player) -> read Side { @sides[Int(player)] }

// A bound on the decisions that are still to come. Each hut is built, and may then need a choice
// of household and a choice of village. At most two passes follow it, and a second ends the game.
pub spec fn Game.decisions_left(self) -> Int {
  claim result >= 0

  without_building = match @phase {
    :choosing_household(_) => 4
    :choosing_village(_) => 3
    :building => if @side(@turn.other()).has_passed { 1 } else { 2 }
    :over => 0
  }

  4 * (@side(:you).huts_left + @side(:rival).huts_left) + without_building
}

// The mover keeps the turn while there's a ring to choose, or if the other player can't build. A
// hut ends the game only if nobody can build, whoever has passed before.
spec fn Game.follows_move_by(self, mover: Player) -> Bool {
  (@turn == mover) == (@offer_count() > 0 or not can_move(@board, @sides, mover.other()))
    and (@phase is not :over or every player: Player { not can_move(@board, @sides, player) })
}

// The newest household closes just one village on the first board, and it has fused on the second.
spec fn fuses_only_village(unfused: Board, fused: Board) -> Bool {
  opaque
  not unfused.households.is_empty()
    and not unfused.villages.any(village => village.members.has(unfused.households.size - 1))
    and rings.villages_closed_by_newest(unfused) returns _
    and rings.villages_closed_by_newest(unfused) is [only]
    and fused.adds_village(unfused, only)
}

// Counts a player's pieces that are neighbors of a cell. A household is one piece, however many of
// its huts are near.
pub fn neighbor_count(board: Board, player: Player, cell: Cell) -> Int {
  huts = grid.adjacent(cell).count(next => board.has_loose_hut(player, next))
  huts + board.households.count(household => household.owner == player and household.reaches(cell))
}

// The same count, as README.md gives it, for claims to use.
pub spec fn pieces_near(board: Board, player: Player, cell: Cell) -> Int {
  opaque
  grid.adjacent(cell).count(next => board.ground[next] == :hut(player))
    + board.households.count(household => {
      household.owner == player
        and household.huts().any(hut => grid.distance(hut, cell) <= household.reach())
    })
}

pub fn is_outnumbered(board: Board, player: Player, cell: Cell) -> Bool {
  neighbor_count(board, player, cell) < neighbor_count(board, player.other(), cell)
}

pub fn may_build(board: Board, player: Player, cell: Cell) -> Bool {
  claim result
    == (board.ground[cell] == :open
      and pieces_near(board, player, cell) >= pieces_near(board, player.other(), cell))

  board.is_open(cell) and not is_outnumbered(board, player, cell)
}

fn can_move(board: Board, sides: [Side; 2], player: Player) -> Bool {
  claim result
    == (sides[Int(player)].huts_left > 0 and any cell: Cell { may_build(board, player, cell) })

  sides[Int(player)].huts_left > 0 and grid.all_cells.any(cell => may_build(board, player, cell))
}

// Builds a hut for the player whose turn it is. If that closes just one ring, it fuses at once.
pub fn Game.build(edit self, cell: Cell) {
  claim succeeds == ((old @phase) is :building and may_build(old @board, old @turn, cell))
  claim if fails { identical(self, old self) }

  // The hut goes on empty ground, and no other hut appears, vanishes or changes hands.
  claim if succeeds {
    (old @board).hut_owner(cell) is none and @board.hut_owner(cell) == old @turn
  }

  claim every other: Cell {
    other == cell or @board.hut_owner(other) == (old @board).hut_owner(other)
  }

  // It costs the builder one hut, so a game can't go on forever.
  claim if succeeds {
    @side(old @turn).huts_left == (old self).side(old @turn).huts_left - 1
  }

  claim @side((old @turn).other()).huts_left == (old self).side((old @turn).other()).huts_left

  // A pass stands until that player next builds.
  claim if succeeds { not @side(old @turn).has_passed }
  claim @side((old @turn).other()).has_passed == (old self).side((old @turn).other()).has_passed

  claim if succeeds { @decisions_left() < (old self).decisions_left() }
  claim if succeeds { @follows_move_by(old @turn) }

  // A ring fuses without asking only if the hut closes no other, and one ring is never a choice.
  claim if @board.households.size > (old @board).households.size {
    every ring: List<Cell> {
      if rings.is_ring_through(old @board, old @turn, cell, ring) {
        @board.households.last() is some(fused) and grid.same_cells(fused.huts(), ring)
      }
    }
  }

  claim if succeeds { @offer_count() != 1 }

  if @phase is not :building { fail Refusal.not_now }
  if not @board.is_open(cell) { fail Refusal.taken }
  if is_outnumbered(@board, @turn, cell) { fail Refusal.outnumbered }

  @sides[Int(@turn)] = Side { huts_left: @side(@turn).huts_left - 1, last_move: Move { cell } }
  @board.build_hut(@turn, cell)

  offers = rings.households_closed_by(@board, @turn, cell)
  if offers.is_empty() {
    (@turn, @phase) = next_turn(@board, @sides, @turn)
  } else {
    @phase = :choosing_household(offers)
    if @phase is :choosing_household([only]) { @fuse_household(only) }
  }
}

// Fuses one of the rings that are on offer.
pub fn Game.choose(edit self, offer: Size) {
  claim succeeds == (offer < (old self).offer_count())
  claim if fails { identical(self, old self) }
  claim every cell: Cell { @board.hut_owner(cell) == (old @board).hut_owner(cell) }
  claim every player: Player { @side(player).huts_left == (old self).side(player).huts_left }
  claim every player: Player {
    @side(player).has_passed == (old self).side(player).has_passed
  }

  claim if succeeds { @decisions_left() < (old self).decisions_left() }
  claim if succeeds { @follows_move_by(old @turn) }

  // The ring that's chosen fuses, and no other of its size does.
  claim if succeeds and (old @phase) is :choosing_household(offers) {
    @board.households == (old @board).households + [offers[offer]]
  }

  claim if succeeds and (old @phase) is :choosing_village(offers) {
    @board.villages == (old @board).villages + [offers[offer]]
  }

  match @phase {
    :choosing_household(offers) =>
      @fuse_household(offers.get(offer) else fail Refusal.no_such_offer)
    :choosing_village(offers) => @fuse_village(offers.get(offer) else fail Refusal.no_such_offer)
    :building | :over => fail Refusal.not_now
  }
}

// Passes for the player whose turn it is. That ends the game if the other has passed too, or can't
// build, since it could otherwise go on forever.
pub fn Game.pass(edit self) {
  claim succeeds == ((old @phase) is :building)
  claim if fails { identical(self, old self) }

  // It changes no cell, no score and nobody's huts.
  claim identical(@board, old @board)
  claim every player: Player {
    score.points(@board, player) == score.points(old @board, player)
      and @side(player).huts_left == (old self).side(player).huts_left
      and @side(player).last_move == (old self).side(player).last_move
  }

  // Only the player whose turn it is passes.
  claim if succeeds { @side(old @turn).has_passed }
  claim @side((old @turn).other()) == (old self).side((old @turn).other())

  // The other player is next, unless they've passed too or can't build.
  claim if succeeds {
    if @side((old @turn).other()).has_passed or not can_move(@board, @sides, (old @turn).other()) {
      @phase is :over
    } else {
      @phase is :building and @turn == (old @turn).other()
    }
  }

  claim if succeeds { @decisions_left() < (old self).decisions_left() }

  if @phase is not :building { fail Refusal.not_now }

  is_last = @has_opponent_stopped()
  @sides[Int(@turn)].has_passed = true
  if is_last { @phase = :over } else { @turn = @turn.other() }
}

// Returns whether the player who doesn't have the turn has passed, or can't build.
pub fn Game.has_opponent_stopped(self) -> Bool {
  @side(@turn.other()).has_passed or not can_move(@board, @sides, @turn.other())
}

pub fn Game.offer_count(self) -> Size {
  match @phase {
    :choosing_household(offers) => offers.size
    :choosing_village(offers) => offers.size
    :building | :over => 0
  }
}

fn Game.fuse_household(edit self, household: Household) {
  proved require @phase is :choosing_household(offered) and offered.has(household)
  claim @board.households == old @board.households + [household]
  claim every cell: Cell { @board.hut_owner(cell) == (old @board).hut_owner(cell) }
  claim every player: Player { @side(player).huts_left == (old self).side(player).huts_left }
  claim @phase is not :choosing_household(_) and @offer_count() != 1
  claim @follows_move_by(old @turn)

  // A village fuses without asking only if the household closes no other.
  claim if @board.villages != old @board.villages {
    rings.villages_closed_by_newest((old @board).with_household(household)) is [only]
      and @board.villages == old @board.villages + [only]
  }

  @board.fuse_household(household)
  if edit @sides[Int(@turn)].last_move is some(move) { move.household = household }

  offers = rings.villages_closed_by_newest(@board)
  if offers.is_empty() {
    (@turn, @phase) = next_turn(@board, @sides, @turn)
  } else {
    @phase = :choosing_village(offers)
    if @phase is :choosing_village([only]) {
      spec unfused = @board
      @fuse_village(only)
      prove fuses_only_village(unfused, @board)
    }
  }
}

fn Game.fuse_village(edit self, village: Village) {
  proved require @phase is :choosing_village(offered) and offered.has(village)
  claim @board.adds_village(old @board, village) and @phase is :building | :over
  claim every cell: Cell { @board.hut_owner(cell) == (old @board).hut_owner(cell) }

  @board.fuse_village(village)
  if edit @sides[Int(@turn)].last_move is some(move) { move.village = village }
  (@turn, @phase) = next_turn(@board, @sides, @turn)
}

// A player who can't build is skipped. This isn't a method, since the Game's claims don't hold
// until it has the answer.
fn next_turn(board: Board, sides: [Side; 2], mover: Player) -> (Player, Phase) {
  if can_move(board, sides, mover.other()) { return (mover.other(), :building) }
  (mover, if can_move(board, sides, mover) { :building } else { :over })
}

// Returns none for a tie.
pub fn Game.leader(self) -> Player? {
  claim every player: Player {
    (result == player) == (score.points(@board, player) > score.points(@board, player.other()))
  }

  lead = score.total(@board, :you) - score.total(@board, :rival)
  if lead > 0 { :you } else if lead < 0 { :rival } else { none }
}
