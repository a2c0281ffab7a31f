// Listing either player's plans, and blocking the rival's.
import extra/tui
import ../game { Game }
import ../grid { Cell }
import ../helpers/positions {
  after_both_build, after_building, at, finished_with, five_huts, huts_around, marked, rings_of_six,
  three_huts, two_yards, until_a_choice,
}
import ../helpers/seats { Seat, down, escape, left, seat_with_three_huts_each }
import ../picture
import ../plans

const rivals_three: List<Cell> = [at(2, 2), at(4, 2), at(5, 3)]

// Returns the plans on this page of the list.
fn Seat.listed_plans(edit self) -> List<Text> { @panel().filter(line => line.contains(" more: ")) }

test "with one hut there are no plans, and Enter does nothing" {
  var seat = Seat(after_building([at(11, 5)]))
  screen = seat.press("p")
  expect screen.contains("You have no plans.") and seat.press("\r jl") == screen
  expect seat.press("\t").contains("The rival has no plans.") and seat.press("\r\t") == screen
}

test "p lists your plans, and the plain highlights the one that's selected" {
  var seat = Seat(after_building(three_huts))
  before = seat.press("")
  expect before.contains("p: plans") and seat.press("p").contains("Your plans: 1 of 3")
  expect seat.listed_plans() == ["> 3 more: +7", "4 more: +7", "4 more: +7"]

  (keys, number, yard) = each(
    ("", 1, at(13, 5)),
    (down, 2, at(13, 3)),
    ("ll", 3, at(10, 4)),
    (left, 3, at(10, 4)),
    ("jjj", 1, at(13, 5)),
  )
  expect seat.press(keys).contains("Your plans: {number} of 3")
  expect seat.glyphs().highlighted("\"") == [yard]
    and seat.glyphs().highlighted_fences() == huts_around([yard])
  expect seat.marks(:you) == (huts_around([yard]).filter(hut => not three_huts.has(hut)), [])
  expect seat.press(each(escape, "p")) == before
}

test "p does nothing unless it's your turn to build" {
  var seat = Seat(
    each(
      Game.new(:rival),
      until_a_choice(marked(two_yards, 'o') + [at(2, 2)]) else panic("nothing was offered"),
      finished_with([at(3, 5)], [at(21, 5)]),
    )
  )
  before = seat.press("")
  expect seat.press("p") == before and seat.state.page is :plain
}

test "?, n and q close the list of plans, and then act as usual" {
  var seat = Seat(after_building(three_huts))
  before = seat.press("")
  (key, words) = each(("?", "Pick a rival"), ("n", "Pick a rival"), ("q", "Leave this game"))
  screen = seat.press("p{key}")
  expect screen.contains(words) and not screen.contains("Your plans")
  expect seat.press(escape) == before
}

test "plans are listed ten to a page, and a hut that has to wait is marked apart" {
  var seat = Seat(after_building(five_huts))
  expect seat.press("p").contains("Your plans: 1 of 12") and not seat.press("").contains("…")
  expect seat.listed_plans().join(",")
    == "> 1 more: +7,3 more: +10" + ",4 more: +9".repeat(5) + ",4 more: +7".repeat(3)

  var marks = List<(List<Cell>, List<Cell>)>()
  for _ in 0..11 {
    _ = seat.press(down)
    marks.push(seat.marks(:you))
  }

  expect seat.listed_plans() == ["4 more: +7", "> 4 more: +7"]
  expect marks[0] == ([at(10, 6), at(11, 7), at(13, 7)], [])
  expect marks[1..6].has(([at(10, 4), at(9, 5), at(10, 6)], [at(12, 6)]))
}

test "a plan that closes a village highlights its households and its green" {
  var seat = Seat(after_building(rings_of_six([at(9, 3), at(17, 3)])))
  seat.go_to(at(9, 3))
  _ = seat.press("p")
  expect seat.listed_plans()
    == ["> 6 more: +79 village", "6 more: +76 village", "6 more: +76 village"]
  expect seat.glyphs().highlighted_fences() == huts_around([at(9, 3), at(17, 3), at(13, 7)])
  expect seat.glyphs().highlighted("*") == [at(12, 4), at(14, 4), at(13, 5)]
  expect seat.glyphs().highlighted(picture.held_mark).is_empty()
  for yard in [at(13, 7), at(12, 6), at(14, 6)] {
    expect seat.glyphs().highlighted("\"") == [at(9, 3), at(17, 3), yard]
    _ = seat.press(down)
  }
}

test "hundreds of plans are all listed, and the last can be followed" {
  var seat =
    Seat(after_building(grid.all_cells.filter(cell => grid.distance(cell, at(11, 3)) <= 2)))
  count = plans.all(seat.state.game.board, :you, 21).size
  screen = seat.press("pk")
  expect count > 200 and screen.contains("Your plans: {count} of {count}")
  expect screen.count("> ") == 1 and not screen.contains("…")
  marks = seat.marks(:you)
  expect seat.press("\r").contains("Your turn.") and seat.marks(:you) == marks
}

test "under a list of plans, the panel explains the marks in their owner's color" {
  var seat = seat_with_three_huts_each()
  (keys, color) = each(("p", tui.Color.cyan), ("p\t", tui.Color.red))
  _ = seat.press(keys)
  legend: List<Text> = ["○ can come first", "◌ has to wait"]
  expect seat.panel().filter(line => not line.is_empty()).last_items(2) == legend

  runs = seat.frame().runs().flat_map(line => line.filter(run => run.style.color == color))
  expect legend.all(words => runs.any(run => run.text.contains(words)))
}

test "Tab switches between your plans and the rival's, and selects the first" {
  var seat = Seat(after_both_build(three_huts, rivals_three))
  expect seat.press("pj").contains("tab: rival's plans")
  expect seat.press("\t").contains("Rival's plans: 1 of 3")
  expect seat.listed_plans()[0] == "> 3 more: +7" and seat.glyphs().highlighted("\"") == [at(3, 3)]
  expect seat.marks(:rival) == ([at(1, 3), at(2, 4), at(4, 4)], []) and seat.marks(:you) == ([], [])
  expect seat.press("j\t").contains("Your plans: 1 of 3")
}

// The first missing hut is at (1, 3), but the rival's hut at (2, 2) outnumbers you there.
test "Enter on the rival's plan goes to where you could block it, and you keep your own" {
  var seat = Seat(after_both_build(three_huts, rivals_three))
  expect seat.press("p\rp\t").contains("enter: block")
  expect seat.press(each("\r", " ")).contains("Your turn.") and seat.state.cursor == at(2, 4)
  expect seat.marks(:you) == ([at(15, 5), at(12, 6), at(14, 6)], [])
    and seat.marks(:rival) == ([], [])
}

test "blocking goes to the first missing hut where you may build" {
  (yours, blocked) = each((at(14, 4), at(2, 4)), (at(0, 4), at(1, 3)))
  var seat = Seat(after_both_build(three_huts[..2] + [yours], rivals_three))
  _ = seat.press("p\t\r\r")
  expect seat.state.game.board.hut_owner(blocked) == :you
}

test "the list stays up if you can't build on the rival's ring" {
  var seat = Seat(after_both_build(five_huts, rivals_three + [at(4, 4), at(2, 4)]))
  listed = seat.press("p\rp\t")
  expect listed.contains("Rival's plans: 1 of 10") and seat.listed_plans()[0] == "> 1 more: +7"

  expect seat.press("\r").contains("Rival's plans: 1 of 10") and seat.listed_plans().size == 10
  expect seat.panel().join(" ").contains("You can't build on that ring.")
  expect seat.press(each("jk", "\t\t")) == listed
  _ = seat.press(escape)
  expect seat.marks(:you) == ([at(12, 6)], []) and seat.state.cursor == at(12, 6)
}
