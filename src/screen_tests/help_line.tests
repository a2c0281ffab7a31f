// The line of help at the bottom of the screen.
import ../grid
import ../helpers/positions {
  after_both_build, after_building, after_only_rival_builds, at, marked, six_households, three_huts,
  two_yards,
}
import ../helpers/seats { Seat, rival_delay, seat_with_three_huts_each }

test "the help line offers s wherever it offers to build, and isn't cut off" {
  var seat = Seat(after_building(three_huts))
  (keys, can_build) = each(("", true), ("s", true), ("p\r", true), ("p\rs", true), ("p", false))
  _ = seat.press(keys)
  help = seat.help_line()
  expect ["enter: build", "s: pass", "q: quit"].all(words => help.contains(words) == can_build)
}

test "the help line on the plain, under either list of plans, and while you follow one" {
  var seat = seat_with_three_huts_each()
  (keys, help) = each(
    ("", " arrows: move  enter: build  s: pass  p: plans  ?: rules  n: new game  q: quit"),
    ("p", " arrows: select   enter: follow   tab: rival's plans   esc: close   ?: rules"),
    ("p\t", " arrows: select   enter: block   tab: your plans   esc: close   ?: rules"),
    ("p\t\t\r", " arrows: move  enter: build  s: pass  p: plans  esc: unfollow  ?: rules  q: quit"),
  )
  _ = seat.press(keys)
  expect seat.help_line() == help
}

test "the help line while you choose a ring" {
  var seat =
    Seat(after_both_build(marked(two_yards, 'o'), grid.all_cells.last_items(11).reversed()))
  seat.go_to(at(2, 2))
  expect seat.panel().join(" ").contains("A hut here closes 3 rings, and you choose one.")
  _ = seat.press("\r")
  expect seat.help_line()
    == " arrows: another ring   enter: fuse it   ?: rules   n: new game   q: quit"
}

test "the help line once the game is over, when the cursor still moves" {
  var seat = Seat(after_only_rival_builds(six_households + [at(0, 6), at(24, 6), at(10, 10)]))
  expect seat.panel().filter(line => line.ends_with(" left")) == ["40 huts left", "1 hut left"]
  _ = seat.press("sy")
  seat.wait(rival_delay)
  expect seat.panel().has("The rival passed.") and seat.panel().has("Game over. The rival wins.")

  expect seat.state.cursor == at(13, 5)
  _ = seat.press("h")
  expect seat.state.cursor == at(11, 5)
  expect seat.help_line() == " arrows: look around   ?: rules   n: new game   q: quit"
}
