// How the plain shows households and villages: their reach, lanes, members, fences and outlines.
import random { Rng }
import extra/tui { Style }
import ../game { Game }
import ../grid
import ../helpers/glyphs { Spot, spot_toward }
import ../helpers/positions {
  after_both_build, after_building, at, four_households, huts_around, random_yard, rings_of_six,
}
import ../helpers/seats { Seat, down, seat_with_five_offers }
import ../picture
import ../pieces { Household, Player, Village }
import ../rival
import ../score

const rising = '\u{2571}'
const falling = '\u{2572}'
const fence_style = Style { color: :yellow }
const outline_style = Style { color: :magenta, bold: true }
const lit_style = Style { ..outline_style, reverse: true }

// Returns a game that the rival has played to its end, on both sides.
fn played_out(edit rng: Rng) -> Game {
  var current = Game.new(:you)
  while current.phase is not :over { rival.act(edit current, :keen, edit rng) }
  current
}

fn fence_lines(household: Household) -> List<(Spot, Char)> {
  household.huts().flat_map(hut => grid.Direction.all.filter_map(direction => {
    next = try grid.step(hut, direction)
    if not household.huts().has(next) { return none }
    (spot_toward(hut, direction), [rising, '─', falling][1 + direction.dx * direction.dy])
  }))
}

fn outline_lines(village: Village) -> List<(Spot, Char)> {
  village.boundary.wall.flat_map(cell => grid.Direction.all.filter_map(direction => {
    if not village.boundary.leads_out(cell, direction) { return none }
    (spot_toward(cell, direction), [falling, '│', rising][1 + direction.dx * direction.dy])
  }))
}

// Expects the highlighted outline to be whole, each fence wherever that leaves room, and the other
// outlines everywhere else. `unfused` is a household that's shown on offer or as a plan.
fn Seat.expect_lines(edit self, highlighted: Village? = none, unfused: Household? = none) {
  board = @state.game.board
  var wanted = Map<Spot, (Char, tui.Color)>()
  for (place, char) in board.villages.flat_map(outline_lines) { wanted[place] = (char, :magenta) }
  for (place, char) in board.households.flat_map(fence_lines) { wanted[place] = (char, :yellow) }
  if unfused is some(household) {
    for (place, char) in fence_lines(household) { wanted[place] = (char, :yellow) }
  }

  if highlighted is some(village) {
    for (place, char) in outline_lines(village) { wanted[place] = (char, :magenta) }
  }

  drawn = @glyphs()
  for place, look in wanted {
    (char, style) = drawn.drawn_at(place)
    expect (char, style.color) == look
  }
}

// Checks the plain as it is, with the cursor on each green, and with some offers or plans selected.
fn expect_lines_in(current: Game) {
  var seat = Seat(current)
  if seat.state.is_choosing() {
    for offer in 0..min(current.offer_count(), 5) {
      if current.phase is :choosing_village(offers) {
        seat.expect_lines(highlighted: offers[offer])
      }

      if current.phase is :choosing_household(offers) { seat.expect_lines(unfused: offers[offer]) }
      _ = seat.press(down)
    }

    return
  }

  seat.go_to(at(0, 10))
  seat.expect_lines()
  for village in current.board.villages {
    seat.go_to(village.green[0])
    seat.expect_lines(highlighted: village)
  }

  for keys in ["p", "k", "\t", "k"] {
    _ = seat.press(keys)
    if seat.state.page is :plans(list) and list.selection() is some(plan) {
      seat.expect_lines(plan.outcome.village, plan.household)
    }
  }
}

// Returns some positions of a game in which the players build rings close together: one hut short
// of each ring, at each choice, and at the end.
fn crowded_game(edit rng: Rng) -> List<Game> {
  usual = Player.all[rng.below(2)]
  var current = Game.new(usual), positions = List<Game>()
  for center in rng.sample(grid.all_cells, grid.cell_count) {
    builder = if rng.below(3) == 0 { usual.other() } else { usual }
    yard = random_yard(current.board, center, [1, 2, 3], edit rng) else continue
    var huts = huts_around(yard)
    if current.side(builder).huts_left <= huts.size { continue }

    while huts.find_where(hut => game.may_build(current.board, builder, hut)) is some(next) {
      if current.turn != builder { current.pass() }
      if huts.size == 1 { positions.push(current) }
      current.build(huts.remove(next))
      while current.offer_count() > 0 {
        positions.push(current)
        current.choose(rng.below(current.offer_count()))
      }
    }
  }

  positions + [current]
}

// For each fence that an outline falls on: whose it is, whose the village is, and if it's the
// newer.
fn crossings(current: Game) -> List<(Player, Player, Bool)> {
  var found = List<(Player, Player, Bool)>()
  for village in current.board.villages {
    outline = outline_lines(village).map(line => line.0)
    for position, household in current.board.households {
      if fence_lines(household).any(line => outline.has(line.0)) {
        is_newer = village.members.all(member => member < position)
        found.push((household.owner, village.owner, is_newer))
      }
    }
  }

  found
}

test "the cursor on a household highlights the ground that it reaches" {
  (yard_length, reach) = each((1, 2), (2, 3), (4, 4))
  yard = List.filled_by(yard_length, n => at(3 + 2 * n, 1))
  huts = huts_around(yard)
  var seat = Seat(after_building(huts))
  seat.go_to(yard[0])
  expect seat.glyphs().highlighted(picture.held_mark) == grid.all_cells.filter(cell => {
    seat.state.game.board.is_open(cell) and huts.any(hut => grid.distance(hut, cell) <= reach)
  })
}

test "a lane shows between households that are neighbors" {
  (x, has_lane) = each((11, true), (13, false))
  var seat = Seat(after_building(huts_around([at(3, 1), at(x, 1)])))
  expect seat.press("").contains(":•:") == has_lane
}

test "households that are in a village show no lanes" {
  // The last household is a neighbor of two in the village.
  huts = rings_of_six([at(3, 1), at(9, 1), at(6, 4), at(14, 4)])
  expect not Seat(after_building(huts)).plain().text().contains(picture.lane_mark)

  // And here the first is a neighbor of one.
  others = rings_of_six([at(17, 1), at(3, 1), at(9, 1), at(6, 4)])
  expect not Seat(after_building(others)).plain().text().contains(picture.lane_mark)
}

test "a loose household inside a village's outline doesn't look like a member" {
  var seat = seat_with_five_offers()
  _ = seat.press("jj")
  expect seat.glyphs().showing('"', :yellow).size == 11

  _ = seat.press("\r")
  expect score.total(seat.state.game.board, :you) == 160
  members = grid.adjacent(at(7, 3)) + [at(7, 3), at(18, 6), at(13, 1), at(15, 1)]
  expect seat.glyphs().showing('"', :yellow) == [at(13, 5)]
  expect seat.glyphs().showing('=', :magenta) == members.sorted()

  seat.go_to(at(13, 5))
  expect seat.panel().has("In no village.")
  for cell in members {
    seat.go_to(cell)
    expect seat.panel().has("In a village.")
  }
}

test "the cursor on a green highlights its village as it was on offer" {
  var seat = seat_with_five_offers()
  _ = seat.press("jj")
  on_offer = seat.glyphs().highlights().map(((spot, _)) => spot)
  _ = seat.press("\r")
  seat.go_to(at(15, 3))

  expect seat.glyphs().highlighted("*") == [at(13, 3), at(15, 3), at(16, 4)]
  expect seat.glyphs().highlighted_fences() == four_households[6..].sorted()
  expect seat.glyphs().highlighted("=").size == 10 and seat.glyphs().highlighted("\"").is_empty()
  without_cursor = seat.glyphs().highlights().filter(((_, char)) => char is not '[' | ']')
  expect without_cursor.map(((spot, _)) => spot) == on_offer
}

test "a household is shown as in a village just when it's a member of one" {
  set_time_limit(120s)
  var rng = random.new(1), kinds = Set<(Player, Bool)>()
  for _ in 0..8 {
    var seat = Seat(played_out(edit rng))
    board = copy seat.state.game.board
    members = board.villages.flat_map(village => village.members)
    joined = members.flat_map(member => board.households[member].yard).sorted()
    loose = grid.all_cells.filter(cell => board.ground[cell] is :yard(_) and not joined.has(cell))

    // The cursor on a household redraws the yards that it reaches.
    for position, household in board.households {
      is_member = members.has(position)
      kinds.add((household.owner, is_member))
      for cells in [household.fence.wall, household.yard] {
        seat.go_to(cells[rng.below(cells.size)])
        expect seat.glyphs().showing('=', :magenta) == joined
          and seat.glyphs().showing('"', :yellow) == loose
        expect seat.panel().has("In a village.") == is_member
        expect seat.panel().has("In no village.") != is_member
      }
    }
  }

  expect kinds.size == 4
}

test "the cursor on either player's green highlights just that village's members and green" {
  set_time_limit(120s)
  var rng = random.new(1), owners = Set<Player>()
  for _ in 0..8 {
    var seat = Seat(played_out(edit rng))
    board = copy seat.state.game.board
    for village in board.villages {
      seat.go_to(village.green[rng.below(village.green.size)])
      members = village.members.map(member => board.households[member])
      expect seat.glyphs().highlighted_fences()
        == members.flat_map(piece => copy piece.huts()).sorted()
      expect seat.glyphs().highlighted("=") == members.flat_map(piece => piece.yard).sorted()
      expect seat.glyphs().highlighted("*") == village.green
        and seat.glyphs().highlighted("\"").is_empty()
      if board.villages.size > 1 { owners.add(village.owner) }
    }
  }

  expect owners.size == 2
}

test "a village's outline gives way to a fence, except while it's highlighted" {
  huts = rings_of_six([at(6, 4), at(12, 6), at(6, 8), at(2, 6)])
  var seat = Seat(after_both_build(huts, grid.all_cells.filter(cell => grid.x_of(cell) >= 20)))
  expect score.total(seat.state.game.board, :you) == 103

  spots = [
    spot_toward(at(4, 6), :north_west),
    spot_toward(at(4, 6), :south_west),
    spot_toward(at(4, 6), :west),
  ]
  for _ in 0..2 {
    seat.go_to(at(13, 5))
    expect spots.map(spot => seat.glyphs().drawn_at(spot))
      == [(falling, fence_style), (rising, fence_style), ('│', outline_style)]
    seat.go_to(at(6, 6))
    expect spots.map(spot => seat.glyphs().drawn_at(spot))
      == [(rising, lit_style), (falling, lit_style), ('│', lit_style)]
  }
}

test "every fence is whole, except under the outline of a village that's highlighted" {
  set_time_limit(120s)
  var rng = random.new(1), kinds = Set<(Player, Player, Bool)>()
  for _ in 0..300 {
    positions = crowded_game(edit rng)
    found = crossings(positions[positions.size - 1])
    if found.is_empty() { continue }
    kinds.extend(found)
    for current in positions { expect_lines_in(current) }
  }

  expect Set.of(kinds.map(((fence, village, _)) => (fence, village))).size == 4
  expect Set.of(kinds.map(((fence, village, is_newer)) => (fence == village, is_newer))).size == 4
}
