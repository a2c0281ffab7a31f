// The state of the interface, and what the user can do to it. This module knows nothing about the
// screen.
import random { Rng }
import ./game { Game, Refusal }
import ./grid { Cell }
import ./pieces { Household, Player, Village }
import ./plans { Plan }
import ./rival { Skill }

pub type Arrow = left | right | up | down

// One player's plans, as the panel lists them. They're frozen since every key copies the App.
pub data PlanList {
  owner: Player,
  plans: Frozen<List<Plan>>,
  selected: Size = 0,
  failed_to_block: Bool = false,  // whether you've just tried to, and can't build on that ring
}

// Returns none if the list is empty.
pub fn PlanList.selection(self) -> read Plan? { @plans.get(@selected) }

// What you're asked about before it's done, since it would end your game.
pub type Question = quit | new_game(Skill) | pass

pub type Page =
  | welcome  // the rules, before any game has been on screen
  | rules
  | plain
  | plans(PlanList)
  | question(Question)

// What the arrows and Enter act on. The plain, the panel and the help line all go by it.
pub type Focus =
  | cursor
  | household_offer(read Household)  // the one that's selected
  | village_offer(read Village)
  | plans(read PlanList)

// `spoiled` lasts until you next build, pass or follow a plan.
pub type Following = nothing | plan(Plan) | spoiled

const middle: Cell = grid.cell_count / 2

pub type App {
  pub readonly page: Page = :welcome,
  pub readonly game: Game,
  pub readonly skill: Skill = :keen,
  pub readonly cursor: Cell = middle,
  pub readonly offer: Size = 0,           // the ring that's selected, while several are on offer
  pub readonly refusal: Refusal? = none,  // why the last key did nothing
  pub readonly following: Following = :nothing,
  anchor: Cell = middle,  // where anything but up and down last moved the cursor to
  first_player: Player = :you,
  rng: Rng,
}
  claim @offer == 0 or (@game.turn == :you and @offer < @game.offer_count())

  // The cursor is at the anchor's x on every row that's as long, and half a cell away on the
  // others.
  claim (grid.x_of(@cursor) - grid.x_of(@anchor)).abs()
    == (grid.row_of(@cursor) - grid.row_of(@anchor)).abs() % 2

  // Plans are listed only while it's your turn to build, and the list is never out of date.
  claim if @page is :plans(list) {
    @game.turn == :you
      and @game.phase is :building
      and list.plans.value == plans.all(@game.board, list.owner, @game.side(list.owner).huts_left)
  }

  // You're asked about a pass only if it would end the game.
  claim if @page is :question(:pass) { @would_pass_end_game_spec() }

  // Once a move is complete, the marks of the plan that you follow hold for the new board.
  claim if @following is :plan(plan) {
    plan.household.owner == :you
      and (@game.offer_count() > 0 or plan.holds_on(@game.board, :you, @game.side(:you).huts_left))
  }

  // An unfinished game is never lost unless a question is up.
  claim every method {
    if (old self).is_under_way() and (old @page) is not :question(_) {
      @skill == old @skill and @first_player == old @first_player and every cell: Cell {
        (old @game).board.hut_owner(cell) is none
          or @game.board.hut_owner(cell) == (old @game).board.hut_owner(cell)
      }
    }
  }

  // Unless a question is up, your pass never ends the game, at once or by the rival's pass in
  // reply.
  claim every method {
    if (old self).is_building() and (old @page) is not :question(_) {
      not @game.side(:you).has_passed
        or @is_building()
        or (@is_rivals_turn() and not rival.wants_to_pass_spec(@game, :rival))
    }
  }

  // Nothing changes behind the rules, a list of plans or a question.
  claim every method {
    if @page is not :plain { identical(self, App { ..old self, page: @page }) }
  }

pub fn App.new(take first_game: Game, seed: u64) -> App {
  App { game: first_game, rng: random.new(seed) }
}

pub fn App.turn_to(edit self, page: Page) {
  proved require page is not :welcome | :plans(_)
  proved require page is not :question(:pass) or @would_pass_end_game_spec()

  // The game, its rival, the cursor, the offer and who goes first next time all stay as they are.
  claim identical(self, App { ..old self, page })

  @page = page
}

// The players take turns going first, and a game in which nobody has built doesn't count.
pub fn App.start_game(edit self, skill: Skill) {
  proved require not @is_under_way() or @page == :question(:new_game(skill))

  first_player = if @has_begun() { @first_player.other() } else { @first_player }
  self = App { page: :plain, game: Game.new(first_player), skill, first_player, rng: @rng }
}

pub fn App.has_begun(self) -> Bool {
  Player.all.any(player => @game.side(player).last_move is not none)
}

pub fn App.is_under_way(self) -> Bool { @has_begun() and @game.phase is not :over }

pub fn App.is_rivals_turn(self) -> Bool { @game.turn == :rival and @game.phase is not :over }

pub fn App.is_choosing(self) -> Bool { @game.turn == :you and @game.offer_count() > 0 }

pub fn App.is_building(self) -> Bool { @game.turn == :you and @game.phase is :building }

pub fn App.focus(self) -> Focus {
  if @page is :plans(list) { return :plans(list) }
  match @game.phase {
    :choosing_household(offers) if @game.turn == :you => :household_offer(offers[@offer])
    :choosing_village(offers) if @game.turn == :you => :village_offer(offers[@offer])
    else => :cursor
  }
}

// Does nothing unless it's your turn to build.
pub fn App.list_plans(edit self, owner: Player) {
  claim identical(self, App { ..old self, page: @page })

  if not @is_building() { return }
  found = plans.all(@game.board, owner, @game.side(owner).huts_left)
  @page = :plans(PlanList { owner, plans: Frozen.of(found) })
}

// No cell is straight above another, so up and down have to lean half a cell east or west.
//
// From the anchor's x, they lean east out of a long row and west out of a short one. That keeps the
// cursor as many cells from the start of its row. A long row's last cell has to lean west, since a
// short row has one cell fewer. From any other x they lean back, so that the cursor doesn't drift.
fn moved(cell: Cell, arrow: Arrow, anchor: Cell) -> Cell? {
  is_long_row = grid.row_of(cell) % 2 == 0
  leans_east = if grid.x_of(cell) == grid.x_of(anchor) {
    is_long_row and grid.step(cell, :east) is not none
  } else {
    grid.x_of(cell) < grid.x_of(anchor)
  }

  grid.step(cell, match arrow {
    :left => :west
    :right => :east
    :up => if leans_east { :north_east } else { :north_west }
    :down => if leans_east { :south_east } else { :south_west }
  })
}

// Up and down then start afresh, unless the cursor was already there.
fn App.move_cursor(edit self, cell: Cell) {
  proved require @page is :plain

  if cell != @cursor { (@cursor, @anchor) = (cell, cell) }
}

// Returns the item that an arrow selects, in a list that wraps around.
fn shifted(selected: Size, count: Size, arrow: Arrow) -> Size {
  shift = if arrow is :left | :up { -1 } else { 1 }
  (selected + shift).floor_mod(count)
}

pub fn App.select_plan(edit self, arrow: Arrow) {
  claim identical(self, App { ..old self, page: @page })

  if edit @page is :plans(list) and not list.plans.is_empty() {
    list.selected = shifted(list.selected, list.plans.size, arrow)
    list.failed_to_block = false
  }
}

// Follows your selected plan, or goes to where you could block the rival's.
pub fn App.follow_or_block(edit self) {
  claim identical(self, App {
    ..old self,
    page: @page,
    cursor: @cursor,
    anchor: @anchor,
    refusal: @refusal,
    following: @following,
  })

  claim @anchor == if @cursor == old @cursor { old @anchor } else { @cursor }

  :plans(list) = @page else return
  plan = list.selection() else return
  target = if list.owner == :you {
    @following = :plan(plan)
    plan.ready[0]
  } else if plan.missing.first_where(hut => game.may_build(@game.board, :you, hut)) is some(cell) {
    cell
  } else {
    @page = :plans(PlanList { ..list, failed_to_block: true })
    return
  }

  @refusal = none
  @page = :plain
  @move_cursor(target)
}

// Does nothing while offers are listed.
pub fn App.stop_following(edit self) {
  proved require @page is :plain
  claim identical(self, App { ..old self, following: @following })

  if @following is :plan(_) and not @is_choosing() { @following = :nothing }
}

// Returns what's left of it after a decision by either player.
fn Following.after_decision(self, current: Game) -> Following {
  :plan(plan) = self else return self
  if current.board.households.any(fused => plan.has_ring_of(fused)) { return :nothing }

  // The ring that's yet to be chosen decides which huts stay loose, and who is outnumbered.
  if current.offer_count() > 0 { return self }
  :plan(plan.updated(current.board, current.side(:you).huts_left) else return :spoiled)
}

// Returns none unless the followed plan's ring is among your offers.
fn Following.find_offer(self, current: Game) -> Size? {
  :plan(plan) = self else return none
  :choosing_household(offers) = current.phase else return none
  offers.find_where(offer => plan.has_ring_of(offer))
}

pub fn App.press_arrow(edit self, arrow: Arrow) {
  proved require @page is :plain
  claim @anchor
    == if arrow is :up | :down or @cursor == old @cursor { old @anchor } else { @cursor }

  @refusal = none
  if @is_choosing() {
    @offer = shifted(@offer, @game.offer_count(), arrow)
  } else if moved(@cursor, arrow, @anchor) is some(cell) {
    // `move_cursor` would move the anchor too, which the next up or down has to lean back to.
    if arrow is :up | :down { @cursor = cell } else { @move_cursor(cell) }
  }
}

// Builds at the cursor, or fuses the ring that's selected.
pub fn App.build_or_fuse(edit self) {
  proved require @page is :plain

  // You can't make the rival's move for it.
  claim if (old @game).turn == :rival { identical(@game, old @game) }

  claim @cursor == old @cursor and @anchor == old @anchor

  // The hut goes at the cursor, and the ring that fuses is the one that's selected.
  claim if (old @game.turn) == :you {
    match old @game.phase {
      :building => if game.may_build(old @game.board, :you, old @cursor) {
        @game.board.hut_owner(old @cursor) == :you
      } else {
        identical(@game, old @game) and @refusal is not none
      }
      :choosing_household(offers) =>
        @game.board.households == (old @game).board.households + [offers[old @offer]]
      :choosing_village(offers) =>
        @game.board.villages == (old @game).board.villages + [offers[old @offer]]
      :over => identical(@game, old @game)
    }
  }

  if @game.turn == :rival { return }
  @refusal = none
  (if @is_choosing() { @game.choose(@offer) } else { @game.build(@cursor) }) catch refusal {
    @refusal = refusal
    return
  }

  @following = if @following is :spoiled { :nothing } else { @following.after_decision(@game) }
  @offer = @following.find_offer(@game) else 0
}

// It's your turn to build, and no more huts would be built if you passed: the rival has stopped
// already, or would pass in reply.
pub spec fn App.would_pass_end_game_spec(self) -> Bool {
  @is_building() and (@game.has_opponent_stopped() or rival.wants_to_pass_spec(@game, :rival))
}

// This may search for plans, which is too slow to do for every frame.
pub fn App.would_pass_end_game(self) -> Bool {
  claim result == @would_pass_end_game_spec()

  @is_building() and (@game.has_opponent_stopped() or rival.wants_to_pass(@game, :rival))
}

// Does nothing unless it's your turn to build.
pub fn App.pass(edit self) {
  proved require @page is :question(:pass) or (@page is :plain and not @would_pass_end_game_spec())

  // You can pass on any turn of your own, and never for the rival.
  claim if (old @game).turn == :you and (old @game).phase is :building {
    @game.side(:you).has_passed and (@game.turn == :rival or @game.phase is :over)
  } else {
    identical(self, old self)
  }

  claim @game.side(:rival) == (old @game).side(:rival)

  // The plain, your huts and the cursor stay as they are, and so does your plan if play goes on.
  claim identical(@game.board, (old @game).board)
  claim @game.side(:you).huts_left == (old @game).side(:you).huts_left
  claim identical(self, App {
    ..old self,
    page: :plain,
    game: @game,
    refusal: @refusal,
    following: @following,
  })

  claim if (old @following) is :plan(_) and @game.phase is not :over {
    identical(@following, old @following)
  }

  if not @is_building() { return }
  @game.pass() catch refusal { panic("your pass was refused: {refusal.name}") }
  @page = :plain
  @refusal = none
  if @following is :spoiled or @game.phase is :over { @following = :nothing }
}

pub fn App.let_rival_act(edit self) {
  require @is_rivals_turn()
  proved require @page is :plain
  claim @cursor == old @cursor and @anchor == old @anchor

  skill = @skill
  @apply_rivals_decision((edit current, edit rng) => {
    rival.act(edit current, skill, edit rng) catch refusal {
      panic("the rival's move was refused: {refusal.name}")
    }
  })
}

// `decide` is a parameter so that a test can say where the rival builds.
fn App.apply_rivals_decision(edit self, decide: fn(edit Game, edit Rng)) {
  proved require @page is :plain and @is_rivals_turn()

  decide(edit @game, edit @rng)
  @following = @following.after_decision(@game)
}
