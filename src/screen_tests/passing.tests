// Passes by either player. The question before your last one is in questions.tests.
import ../app
import ../game { Game }
import ../grid
import ../helpers/positions {
  after_building, after_only_rival_builds, after_rival_builds, at, finished_with, huts_around,
  marked, reply_clear_of, six_households, three_huts, two_yards, until_a_choice,
}
import ../helpers/seats { Seat, escape, rival_delay, seat_choosing_a_village }
import ../rival { Skill }
import ../score

test "you can pass on your first turn and the next, and the panel says so until you build" {
  var seat = Seat()
  screen = seat.press("s")
  expect screen.contains("The rival is thinking.") and screen.contains("You passed.")
  expect seat.press("s") == screen and seat.huts_left() == (40, 40)

  seat.wait_for_rival()
  expect seat.panel().has("Your turn.") and seat.panel().has("You passed.")
  expect seat.huts_left() == (40, 39) and seat.state.cursor == at(13, 5)

  _ = seat.press("s")
  seat.wait_for_rival()
  expect seat.huts_left() == (40, 38)
  expect not seat.build(at(0, 0)).contains("You passed.") and seat.huts_left() == (39, 38)
}

test "after your pass, the rival moves after its usual pause" {
  var seat = Seat()
  _ = seat.build(at(0, 0))
  seat.wait_for_rival()
  seat.session.advance(5s)
  _ = seat.press(each("s", "ps", "p\ts"))

  seat.session.advance(rival_delay - 1ms)
  expect seat.press("s").contains("The rival is thinking.")
  seat.session.advance(1ms)
  expect seat.press("").contains("Your turn.") and seat.huts_left() == (39, 38)
}

test "s does nothing on the rules page, and on the plain it replaces your news and a refusal" {
  var seat = Seat(after_building(huts_around([at(13, 5)])))
  before = seat.press("\r")
  expect before.contains("That ground is taken.") and before.contains("You closed a household")
  rules = seat.press("?")
  expect seat.press("s") == rules and seat.press(escape) == before

  screen = seat.press("s")
  expect screen.contains("You passed.") and not screen.contains("You closed")
  seat.wait_for_rival()
  expect seat.panel().has("Your turn.") and score.total(seat.state.game.board, :you) == 7
}

test "s does nothing unless it's your turn to build" {
  var seat = Seat(
    each(
      Game.new(:rival),
      after_rival_builds(marked(two_yards, 'o') + [at(2, 2)]),
      until_a_choice(marked(two_yards, 'o') + [at(2, 2)]) else panic("nothing was offered"),
      seat_choosing_a_village().state.game,
      finished_with([at(3, 5)], [at(21, 5)]),
    )
  )
  before = copy seat.state.game
  screen = seat.press("")
  expect seat.press("s") == screen and seat.state.game == before and seat.state.refusal is none
}

test "the rival passes after its usual pause, and that replaces the news of its household" {
  var seat = Seat(after_only_rival_builds(six_households))
  screen = seat.build(at(12, 6))
  expect screen.contains("The rival is thinking.") and screen.contains("The rival closed")

  seat.session.advance(rival_delay)
  expect seat.panel().has("The rival passed.") and seat.panel().has("Your turn.")
  expect not seat.press("").contains("The rival closed")
}

test "every rival holds back its last four huts, for as long as neither player has a plan" {
  var seat = Seat(after_only_rival_builds(six_households))
  app.set_skill(edit seat.state, each(Skill.all))
  last_huts_line = copy seat.build(at(12, 6)).lines()[21]
  seat.wait(rival_delay)

  screen = seat.press("")
  expect screen.contains("The rival passed.") and screen.contains("Your turn.")
  expect score.total(seat.state.game.board, :rival) == 42
    and seat.state.game.side(:rival).huts_left == 4
  expect last_huts_line.contains("(▲)") and screen.lines()[21] == last_huts_line

  (cell, passes, huts_left) = each((at(14, 6), false, 3), (at(12, 10), true, 4))
  expect seat.build(cell).contains("The rival passed.")
  seat.wait(rival_delay)
  expect seat.press("").contains("The rival passed.") == passes and seat.state.is_building()
  expect seat.state.game.side(:rival).huts_left == huts_left
}

test "your pass ends the game if the rival has no huts, and you stop following your plan" {
  var current = after_building(three_huts)
  while current.side(:rival).huts_left > 0 {
    current.pass()
    current.build(reply_clear_of(three_huts, current) else panic("the rival has no room"))
  }

  var seat = Seat(current)
  expect seat.press("p\r").contains("esc: unfollow")
  screen = seat.press("sy")
  expect screen.contains("Game over. It's a tie.") and screen.contains("You passed.")
  expect screen.contains("arrows: look around") and seat.marks(:you) == ([], [])
}

test "the game ends when you both pass, in either order" {
  var seat = Seat(after_only_rival_builds(six_households))
  for keys in each(["sy", ""], ["\r", "sy"]) {
    _ = seat.press(keys)
    seat.wait_for_rival()
  }

  panel = seat.panel()
  expect panel.has("Game over. The rival wins.")
  expect panel.has("You passed.") and panel.has("The rival passed.")
  expect seat.scores() == [0, 42]
}

test "the rival's pass ends the game if you have no huts" {
  var current = after_only_rival_builds(six_households)
  while current.side(:you).huts_left > 0 {
    if current.turn == :rival { current.pass() }
    cell = grid.all_cells.first_where(open => game.may_build(current.board, :you, open))
    current.build(cell else panic("you have no room"))
  }

  var seat = Seat(current)
  expect seat.panel().has("The rival is thinking.")
  seat.session.advance(rival_delay)
  screen = seat.press("")
  expect screen.contains("Game over.") and screen.contains("The rival passed.")
  expect seat.huts_left() == (0, 4)
}
