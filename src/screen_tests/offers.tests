// Choosing among the rings that a move closes.
import random { Rng }
import ../board { Board }
import ../grid { Cell }
import ../helpers/positions {
  add_household, after_building, at, huts_around, marked, random_yard, rings_of_six, two_yards,
  until_a_choice,
}
import ../helpers/seats { Seat, down, right, seat_choosing_a_village, seat_with_five_offers, up }
import ../picture
import ../score

// Returns the huts of several households of any size, one household after another.
fn huts_of_households(edit rng: Rng) -> List<Cell> {
  var board = Board.new(), huts = List<Cell>()
  for center in rng.sample(grid.all_cells[..75], 75) {
    yard = random_yard(board, center, [1, 1, 2, 3, 7], edit rng) else continue
    fence = huts_around(yard)
    if huts.size + fence.size <= 36 {
      add_household(edit board, :you, yard)
      huts += fence
    }
  }

  huts
}

// Returns most of the cells of a patch, in any order.
fn huts_in_a_patch(edit rng: Rng) -> List<Cell> {
  rng.sample(grid.all_cells.filter(cell => grid.distance(cell, at(11, 3)) <= 3), 30)
}

test "every household is offered, and Enter fuses the one that's selected" {
  var seat = Seat(after_building(marked(two_yards, 'o')))
  screen = seat.build(at(2, 2))
  expect screen.contains("Choose a household") and screen.contains("1 of 3")
  expect ["6 huts, reach 2: +7", "8 huts, reach 3: +10", "11 huts, reach 3: +14"].all(
    line => screen.contains(line)
  )

  (keys, hut_count) =
    each(("", 11), ("j", 8), ("ll", 6), ("k", 6), ("jjj", 11), (down, 8), (up, 6), (right, 8))
  _ = seat.press("{keys}\r")
  expect seat.state.game.board.households.map(household => household.huts().size) == [hut_count]
}

test "the household that's highlighted and listed is the one that fuses" {
  var seat = Seat(after_building(marked(two_yards, 'o')))
  _ = seat.build(at(2, 2))
  screen = seat.press("j".repeat(each(0..3)))
  yard = seat.glyphs().highlighted(picture.yard_mark)
  _ = seat.press("\r")
  [fused] = seat.state.game.board.households else panic("expected one household")
  expect fused.yard == yard and screen.contains("> {fused.huts().size} huts")
}

test "offers that don't fit on one page can all be reached" {
  // There are many ways around a wall that's two huts thick.
  picture = """
    . o o o o o o o
     o o o o o o o o
    o o . . . . . . *
     o o o o o o o o
    . o o o o o o o
    """
  var seat = Seat(after_building(marked(picture, 'o')))
  _ = seat.build(marked(picture, '*')[0])
  count = seat.state.game.offer_count()
  expect count > 10
  for number in 2..=count {
    screen = seat.press(down)
    expect screen.contains("{number} of {count}") and screen.count("> ") == 1
  }
}

test "an offer says whether it leads to a village" {
  // The smallest ring doesn't reach these households.
  others = huts_around([at(14, 2), at(12, 6)])
  var seat = Seat(after_building(others + marked(two_yards, 'o')))
  expect seat.build(at(2, 2)).contains("closes a village")
  expect seat.press("j").contains("closes a village")
  expect not seat.press("j").contains("closes a village")
}

test "every village is offered too" {
  var seat = seat_choosing_a_village()
  screen = seat.press("")
  expect screen.contains("Choose a village")
    and screen.contains("1 of 3")
    and screen.contains("4 households: +90")
  _ = seat.press("\r")
  expect score.total(seat.state.game.board, :you) == 28 + 90
}

test "choosing a household that closes several villages leads to another choice" {
  others = rings_of_six([at(12, 4), at(9, 7), at(11, 1)])
  var seat = Seat(after_building(others + marked(two_yards, 'o')))
  expect seat.build(at(2, 2)).contains("Choose a household")
  screen = seat.press("\r")
  expect screen.contains("Choose a village") and screen.contains("1 of ")
  expect seat.state.game.board.villages.is_empty()
}

test "the village that's highlighted and listed is the one that fuses" {
  var seat = seat_choosing_a_village()
  screen = seat.press("j".repeat(each(0..3)))
  green = seat.glyphs().highlighted(picture.green_mark)
  _ = seat.press("\r")
  [fused] = seat.state.game.board.villages else panic("expected one village")
  expect fused.green == green and screen.contains("> {fused.members.size} households")
}

test "villages are listed by their points, and the first is selected" {
  var seat = seat_with_five_offers()
  expect seat.panel().filter(line => line.contains("households")) == [
    "> 4 households: +138",
    "4 households: +132",
    "3 households: +117",
    "3 households: +111",
    "3 households: +81",
  ]
}

test "an offer shows whether a household inside its outline would join the village" {
  var seat = seat_with_five_offers()
  expect seat.press("jj").contains("> 3 households: +117")
  without_it = seat.plain().runs()
  expect seat.press("kk").contains("> 4 households: +138")
  expect seat.plain().runs() != without_it
}

test "the plain highlights just the pieces and the ground that an offer would fuse" {
  set_time_limit(120s)
  var rng = random.new(1), households = 0, villages = 0
  for round in 0..120 {
    cells = if round % 4 == 0 { huts_in_a_patch(edit rng) } else { huts_of_households(edit rng) }
    var seat = Seat(until_a_choice(cells) else continue)
    for _ in 0..seat.state.game.offer_count() {
      var chosen = copy seat.state
      chosen.build_or_fuse()
      board = chosen.game.board

      var fused = copy board.households.last_items(1), green = List<Cell>()
      if seat.state.game.phase is :choosing_village(_) {
        village = board.villages.last() else panic("no village fused")
        fused = village.members.map(member => board.households[member])
        green = village.green
        villages += 1
      } else {
        households += 1
      }

      expect seat.glyphs().highlighted_fences()
        == fused.flat_map(piece => copy piece.huts()).sorted()
      expect seat.glyphs().highlighted(picture.yard_mark)
        == fused.flat_map(piece => piece.yard).sorted()
      expect seat.glyphs().highlighted(picture.green_mark) == green
      _ = seat.press(down)
    }
  }

  expect households >= 30 and villages >= 30
}
