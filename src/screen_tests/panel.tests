// What the side panel says about the last moves and the cell at the cursor.
import ../game { Game }
import ../grid
import ../helpers/positions {
  after_both_build, after_building, at, huts_around, marked, rings_of_six, two_yards,
}
import ../helpers/seats { Seat, seat_with_three_huts_each }
import ../hints
import ../score

test "the panel counts the neighbors of open ground, and says whose a hut is" {
  var seat = seat_with_three_huts_each()
  (cell, words) = each(
    (at(13, 5), "Neighbors here: 3 yours, 0 the rival's."),
    (at(3, 3), "Neighbors here: 0 yours, 2 the rival's."),
    (at(11, 5), "Your hut."),
    (at(15, 7), "The rival's hut."),
  )
  seat.go_to(cell)
  expect seat.panel().join(" ").contains(words)
}

test "the panel says what a hut would close, and then what it closed" {
  huts = huts_around([at(3, 1)])
  var seat = Seat(after_building(huts[1..]))
  seat.go_to(huts[0])
  expect seat.press("").contains("A hut here closes a ring")
  screen = seat.press("\r")
  expect screen.contains("You closed a household") and screen.contains("Your household")
}

test "the panel says the most that a hut can score, where it closes a village" {
  // The hut closes three households, and this tries every choice that follows.
  others = rings_of_six([at(12, 4), at(9, 7), at(11, 1)])
  var seat = Seat(after_building(others + marked(two_yards, 'o')))
  seat.go_to(at(2, 2))

  var waiting: List<Game> = [seat.state.game], gains = List<Int>()
  waiting[0].build(at(2, 2))
  while waiting.pop() is some(current) {
    if current.offer_count() == 0 { gains.push(score.total(current.board, :you) - 21) }
    for offer in 0..current.offer_count() {
      var chosen = current
      chosen.choose(offer)
      waiting.push(chosen)
    }
  }

  most = gains.max() else panic("the move never ended")
  expect Set.of(gains).size > 3
  expect seat.panel().join(" ").contains("A hut here closes a village: up to +{most}.")
}

test "the panel says what a village scored, and whose green it is" {
  huts = huts_around([at(3, 1), at(9, 1), at(6, 4)])
  var seat = Seat(after_building(huts[1..]))
  _ = seat.build(huts[0])
  seat.go_to(at(6, 2))
  screen = seat.press("")
  expect screen.contains("You closed a village!") and screen.contains("+73.")
  expect screen.contains("Your village green")
}

test "nothing in the panel is cut off, even when both last moves closed rings" {
  set_time_limit(120s)
  (count, news) = each((1, "closed a household: +7."), (3, "closed a village! +73."))
  yours = rings_of_six([at(3, 1), at(9, 1), at(6, 4)][..count])
  theirs = rings_of_six([at(21, 9), at(15, 9), at(18, 6)][..count])
  current = after_both_build(yours, theirs)

  var seat = Seat(current)
  for cell in grid.all_cells {
    seat.go_to(cell)
    var status = "Your turn."
    if not game.may_build(current.board, :you, cell) {
      _ = seat.press("\r")
      status = if current.board.is_open(cell) {
        "The rival has more neighbors there than you."
      } else {
        "That ground is taken."
      }
    }

    panel = seat.panel().join(" ")
    expect panel.contains(status) and not panel.contains("…")
    expect panel.contains("You {news}") and panel.contains("The rival {news}")
    expect panel.contains(hints.about_cell(current, cell).replace("\n", " "))
    expect seat.panel().last_items(6) == [
      "─ household \" yard : lane",
      "│ village   * green",
      "= yard in a village",
      "× you're outnumbered",
      "• the rival is outnumbered",
      "(▲) the rival's last hut",
    ]
  }
}
