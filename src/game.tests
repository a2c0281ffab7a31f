import random
import ./app { App }
import ./helpers/positions {
  add_household, at, board_of, huts_around, marked, three_huts, two_yards, with_households,
}
import ./hints
import ./plans { Plan }
import ./village_model

fn your_turn_on(board: Board) -> Game { Game { board, turn: :you } }

test "the players take turns, and each hut comes from its builder's supply" {
  var game = Game.new(:rival)
  game.build(at(0, 0))
  expect game.turn == :you and game.board.hut_owner(at(0, 0)) == :rival
  expect game.side(:rival).huts_left == 39 and game.side(:you).huts_left == 40
  expect game.build(at(0, 0)) fails :taken
  expect game.choose(0) fails :not_now
}

test "you can build where the neighbors are even, but not where you're outnumbered" {
  var game = your_turn_on(board_of(". x . o"))
  expect game.build(at(0, 0)) fails :outnumbered
  game.build(at(4, 0))
}

test "a household counts as one neighbor, as far as it reaches" {
  var board = Board.new()
  add_household(edit board, :rival, [at(3, 1)])
  expect [7, 9, 11].map(x => neighbor_count(board, :rival, at(x, 1))) == [1, 1, 0]
  expect neighbor_count(board, :rival, at(6, 2)) == 1  // This touches two of its huts.
  expect not may_build(board, :rival, at(3, 1))
}

test "a household reaches 2 steps, or 3 if it has 8 huts, or 4 if it has 12" {
  (yard_length, hut_count, reach) = each((1, 6, 2), (2, 8, 3), (3, 10, 3), (4, 12, 4), (5, 14, 4))
  var board = Board.new()
  add_household(edit board, :rival, List.filled_by(yard_length, n => at(3 + 2 * n, 5)))
  expect board.households[0].huts().size == hut_count

  east_end = 3 + 2 * yard_length
  expect is_outnumbered(board, :you, at(east_end + 2 * reach, 5))
  expect not is_outnumbered(board, :you, at(east_end + 2 * reach + 2, 5))
}

test "a household in a village keeps its reach, and the village adds none" {
  var board = with_households([at(3, 1), at(9, 1), at(6, 4)])
  before = grid.all_cells.map(cell => neighbor_count(board, :you, cell))
  board.fuse_village(rings.villages_closed_by_newest(board)[0])
  expect grid.all_cells.map(cell => neighbor_count(board, :you, cell)) == before
}

test "a village's lane can be built on, and its green can't" {
  var board = with_households([at(3, 1), at(11, 1), at(7, 5)])
  board.fuse_village(rings.villages_closed_by_newest(board)[0])
  var game = your_turn_on(board)
  expect game.build(at(7, 3)) fails :taken
  game.build(at(7, 1))
  expect game.board.villages == board.villages
}

test "a move that closes one ring fuses it at once" {
  var game = your_turn_on(board_of(". o o\n o . .\n. o o"))
  game.build(at(5, 1))
  expect game.board.households.size == 1 and game.turn == :rival and game.leader() == :you
}

test "a move that closes several rings waits for a choice" {
  var game = your_turn_on(board_of(two_yards))
  game.build(at(2, 2))
  :choosing_household(offers) = copy game.phase else panic("nothing was offered")
  expect offers.size == 3 and game.turn == :you and game.board.households.is_empty()
  expect game.build(at(20, 8)) fails :not_now
  expect game.pass() fails :not_now
  expect game.choose(3) fails :no_such_offer

  choice = each(0..3)
  game.choose(choice)
  expect game.board.households == [offers[choice]] and game.turn == :rival
}

// These boards are set up by hand, since in a game the ring around both yards would fuse earlier.
test "households are listed by their points and then by fewest huts, and the first is selected" {
  (theirs, second) = each((0, "6 huts, reach 2: +7"), (2, "9 huts, reach 3: +10"))
  inside = [at(6, 4), at(7, 5)][..theirs]
  var board = Board.new()
  for cell in inside { board.build_hut(:rival, cell) }
  for cell in huts_around(inside + [at(8, 4), at(12, 4), at(14, 4)]) {
    if cell != at(10, 4) { board.build_hut(:you, cell) }
  }

  var game = your_turn_on(board)
  game.build(at(10, 4))
  expect List.filled_by(game.offer_count(), offer => hints.about_offer(game, offer))
    == ["8 huts, reach 3: +10", second]

  var state = App.new(game, 1)
  state.turn_to(:plain)
  state.build_or_fuse()
  expect state.game.board.households.map(household => household.yard) == [[at(12, 4), at(14, 4)]]
}

test "a household that closes one village fuses it at once" {
  var board = with_households([at(3, 1), at(9, 1)])
  huts = huts_around([at(6, 4)])
  for cell in huts[1..] { board.build_hut(:you, cell) }
  var game = your_turn_on(board)
  game.build(huts[0])
  expect game.board.villages.map(village => village.green) == [[at(6, 2)]]
  expect game.turn == :rival and score.total(game.board, :you) == 21 + 66
}

test "a household that closes several villages waits for another choice" {
  var board = with_households([at(3, 1), at(12, 4), at(9, 1)])
  huts = huts_around([at(6, 4)])
  for cell in huts[1..] { board.build_hut(:you, cell) }
  var game = your_turn_on(board)
  game.build(huts[0])
  :choosing_village(offers) = copy game.phase else panic("nothing was offered")
  expect offers.size == 3 and game.turn == :you
  expect game.choose(3) fails :no_such_offer

  choice = each(0..3)
  game.choose(choice)
  expect game.board.villages == [offers[choice]] and game.turn == :rival
}

test "a player with no huts is skipped, and the game ends when neither has any" {
  var game = Game {
    board: Board.new(),
    turn: :you,
    sides: [Side { huts_left: 2 }, Side { huts_left: 0 }],
  }

  game.build(at(0, 0))
  expect game.turn == :you and game.phase is :building
  game.build(at(2, 0))
  expect game.phase is :over and game.leader() is none
  expect game.build(at(4, 0)) fails :not_now
}

test "a player who is outnumbered everywhere is skipped" {
  var board = Board.new()
  for cell in grid.all_cells {
    if may_build(board, :rival, cell) {
      board.build_hut(:you, grid.step(cell, :south_east) else cell)
    }
  }

  var game = your_turn_on(board)
  game.build(0)
  expect game.turn == :you and game.phase is :building

  // Nobody would be left to move.
  game.pass()
  expect game.phase is :over and not game.side(:rival).has_passed
}

test "a player may pass on one turn after another, while the other builds" {
  passer = each(Player.all)
  var game = Game.new(passer)
  for cell in grid.all_cells[..3] {
    game.pass()
    expect game.turn == passer.other() and game.phase is :building
    game.build(cell)
    expect game.side(passer) == Side { has_passed: true }
  }

  game.build(at(12, 6))
  expect not game.side(passer).has_passed
}

test "two passes in a row end the game, but not if there's a hut between them" {
  var game = Game.new(each(Player.all))
  game.pass()
  game.build(at(0, 0))
  game.build(at(12, 6))
  game.pass()
  expect game.phase is :building
  game.pass()
  expect game.phase is :over and game.leader() is none
  expect game.pass() fails :not_now
}

test "a player who has passed gets a turn after the other's last hut, and a pass then ends the game" {
  var game = Game { board: Board.new(), turn: :you, sides: [Side {}, Side { huts_left: 1 }] }
  game.pass()
  game.build(at(0, 0))
  expect game.turn == :you and game.phase is :building
  game.pass()
  expect game.phase is :over and game.leader() is none
}

// The search for rings is exponential in the size of a clump, so `huts_each` is what bounds it.
test "a move beside a clump of all of a player's huts doesn't hang" {
  by_distance = grid.all_cells.sorted_by(cell => grid.distance(cell, at(11, 5)))
  var board = Board.new()
  for cell in by_distance[2..=huts_each] { board.build_hut(:you, cell) }
  var game = your_turn_on(board)
  game.build(by_distance[1])
  expect game.offer_count() > 100
}

// A search of positions found none in which 40 huts close more rings.
test "a hut that closes thousands of rings offers each of them once" {
  set_time_limit(120s)
  picture = """
    . . . . . . . . .
     . . . . o o o .
    . . . o * o o o .
     . . o o . . o o
    . . o o . . . o o
     . o o o . . o o o
    . . o o o o o o o
     . . o o o o o o
    . . . o o o o o .
    """
  var game = your_turn_on(board_of(picture))
  game.build(marked(picture, '*')[0])
  :choosing_household(offers) = game.phase else panic("nothing was offered")
  expect offers.size == 20_412
  expect Set.of(offers.map(offer => offer.huts().sorted())).size == offers.size
}

const favorite_spots = [
  [at(3, 1), at(9, 1), at(6, 4), at(12, 4), at(3, 7)],
  [at(21, 9), at(15, 9), at(18, 6), at(21, 3), at(9, 9)],
]

// Plays at random, but mostly around a few spots, since scattered huts would close nothing.
fn play_loosely(edit game: Game, edit rng: random.Rng, spots: [Cell]) {
  if game.offer_count() > 0 { return game.choose(rng.below(game.offer_count())) }
  var allowed = grid.all_cells.filter(cell => may_build(game.board, game.turn, cell))
  rng.shuffle(edit allowed)
  wanted = spots.flat_map(spot => grid.adjacent(spot)).first_where(cell => allowed.has(cell))
  game.build(if rng.below(4) > 0 and wanted is some(cell) { cell } else { allowed[0] })
}

fn has_overlooked_ring(board: Board, player: Player) -> Bool {
  loose = grid.all_cells.filter(cell => board.has_loose_hut(player, cell))
  grid.Enclosure(loose).inside.any(cell => board.is_open(cell))
}

fn has_overlooked_village(board: Board, player: Player) -> Bool {
  village_model.loose_households(board, player)
    .any(member => not village_model.villages_through(board, member).is_empty())
}

test "in whole games, no ring is overlooked, no hut is lost, and no score falls" {
  set_time_limit(120s)
  var rng = random.new(2), village_count = 0
  for _ in 0..40 {
    var game = Game.new(:you)
    while game.phase is not :over {
      before = copy game
      play_loosely(edit game, edit rng, favorite_spots[Int(game.turn)])
      for player in Player.all {
        huts = grid.all_cells.filter(cell => game.board.hut_owner(cell) == player)
        expect huts.size + game.side(player).huts_left == 40
        expect grid.all_cells.all(cell => before.board.hut_owner(cell) != player or huts.has(cell))
        expect score.total(game.board, player) >= score.total(before.board, player)
        expect game.phase is :choosing_household(_) or not has_overlooked_ring(game.board, player)
        expect game.phase is :choosing_village(_) or not has_overlooked_village(game.board, player)
      }
    }

    village_count += game.board.villages.size
  }

  expect village_count >= 10
}

test "a game ends just when everyone who can build has passed since the last hut" {
  set_time_limit(120s)
  var rng = random.new(4), endings = Set<Int>()
  for _ in 0..60 {
    var game = Game.new(:you), passers = List<Player>()
    while game.phase is not :over {
      if game.phase is :building and rng.below(8) == 0 {
        passers.push(game.turn)
        game.pass()
      } else {
        passers.clear()
        play_loosely(edit game, edit rng, favorite_spots[Int(game.turn)])
      }

      if game.offer_count() > 0 { continue }
      able = Player.all.filter(player => {
        game.side(player).huts_left > 0
          and grid.all_cells.any(cell => may_build(game.board, player, cell))
      })

      expect (game.phase is :over) == able.all(player => passers.has(player))
    }

    endings.add(passers.size)
  }

  expect endings == Set.of([0, 1, 2])
}

// Builds on any hut that can come first, each time, while the other player stands still. Then it
// chooses the plan's ring and the first village, and returns the points that this scored.
fn carry_out(plan: Plan, board: Board, huts_left: Size, edit rng: random.Rng) -> Int {
  owner = plan.household.owner
  ring = plan.household.huts().sorted()
  var sides = [Side { huts_left: 0 }, Side { huts_left: 0 }]
  sides[Int(owner)].huts_left = huts_left
  var game = Game { board, turn: owner, sides }
  for _ in plan.missing {
    expect game.board.households == board.households
    [listed] = plans.all(game.board, owner, game.side(owner).huts_left)
        .filter(other => other.household.huts().sorted() == ring)
      else panic("it isn't listed once")
    game.build(listed.ready[rng.below(listed.ready.size)])
  }

  if game.phase is :choosing_household(offers) {
    game.choose(offers.find_where(offer => offer.huts().sorted() == ring) else panic("not offered"))
  }

  if game.phase is :choosing_village(_) { game.choose(0) }
  expect game.board.households[board.households.size..].map(fused => fused.huts().sorted())
    == [ring]
  expect game.board.villages.get(board.villages.size)?.green == plan.outcome.village?.green
  expect game.board.villages.get(board.villages.size)?.members == plan.outcome.village?.members
  score.total(game.board, owner) - score.total(board, owner)
}

test "in whole games, either player's plans close their rings and score just their points" {
  set_time_limit(120s)
  var rng = random.new(3), tried = List<Plan>()
  for _ in 0..12 {
    var game = Game.new(:you)
    while game.phase is not :over {
      play_loosely(edit game, edit rng, favorite_spots[Int(game.turn)])
      if game.phase is not :building { continue }

      owner = Player.all[rng.below(2)]
      huts_left = game.side(owner).huts_left
      listed = plans.all(game.board, owner, huts_left)
      plan = rng.choice(listed) else continue
      expect carry_out(plan, game.board, huts_left, edit rng) == plan.outcome.points
      tried.push(plan)
    }
  }

  expect tried.count(plan => plan.closes_village()) >= 50
  expect tried.count(plan => plan.ready != plan.missing) >= 50
  expect Set.of(tried.map(plan => plan.missing.size)).size == 6
}

test "each player's plans are limited by the huts that they have left" {
  owner = each(Player.all)
  var board = Board.new(), sides = [Side {}, Side {}]
  for cell in three_huts { board.build_hut(owner, cell) }
  sides[Int(owner)].huts_left = 3

  var state = App.new(Game { board, turn: :you, sides }, 1)
  state.list_plans(owner)
  :plans(list) = state.page else panic("nothing is listed")
  expect list.plans.map(plan => hints.about_plan(plan)) == ["3 more: +7"]
}
