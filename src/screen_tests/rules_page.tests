// The page of rules, and picking a rival there.
import random
import ../helpers/positions { at }
import ../helpers/seats { Seat, any_seat, escape, first_screen, has_question }
import ../pieces { Player }

test "the rules fit on the screen, and a digit picks the rival" {
  var seat = first_screen()
  screen = seat.press("")
  expect screen.contains("you choose one") and screen.contains("3: ruthless")
  expect screen.words().list().join(" ").contains("a household in a village is drawn as =")
  expect screen.contains("Plans. p lists") and not screen.contains("…")
  expect seat.press("3").contains("Rival (ruthless)")
}

test "the rules explain passing, and how it ends a game" {
  var seat = Seat()
  rules = seat.press("?").words().list().join(" ")
  expect rules.contains("Press s to pass") and not rules.contains("…")
  expect rules.contains("The rival passes if it has at most 4 huts left and nobody has a plan.")
  expect rules.contains("The game ends once each of you has just passed or can't build.")
  expect rules.contains("after your pass, s asks whether to end the game.")
}

test "on the first screen, Esc, ? and Enter start a game against the keen rival" {
  var seat = first_screen()
  screen = seat.press(each(escape, "?", "\r"))
  expect screen.contains("Rival (keen)") and screen.contains("Your turn.")
}

test "the players take turns starting a new game" {
  var seat = Seat()
  expect seat.press("n1").contains("Your turn")
  _ = seat.build(at(0, 0))
  expect seat.press("n2y").contains("thinking") and not seat.state.has_begun()
  expect seat.press("n2").contains("thinking")
  seat.wait_for_rival()
  expect seat.press("n3y").contains("Your turn")
}

test "reading the rules doesn't disturb the game" {
  var seat = Seat()
  _ = seat.build(at(0, 0))
  before = copy seat.state.game
  expect seat.press("?").contains("back to your game")
  expect seat.press(each("\x1b", "?", "\r")).contains("39 huts left") and seat.state.game == before
}

test "reading the rules before your first hut doesn't give the rival the first move" {
  var seat = first_screen()
  expect seat.press(each("2", "\r")).contains("Your turn")
  _ = seat.press("?")
  expect seat.press(each("\x1b", "?", "\r", "3")).contains("Your turn")
}

test "reading the rules before the first move keeps the cursor, and a digit starts afresh" {
  var seat = first_screen()
  expect seat.help_line() == " q: quit"
  (there, back) = each(("?", escape), ("?", "?"), ("n", "\r"))
  _ = seat.press("2hhhkk{there}")
  expect seat.help_line() == " esc: back to your game   q: quit"
  expect seat.press(back).contains("Your turn.") and seat.state.cursor == at(7, 3)

  screen = seat.press("?3")
  expect screen.contains("Rival (ruthless)") and screen.contains("Your turn.")
  expect not has_question(screen) and seat.state.cursor == at(13, 5)
}

test "reading the rules before the rival's first hut keeps the cursor, and the rival goes first" {
  var seat = Seat()
  _ = seat.build(at(0, 0))
  expect seat.press("n2yhh?{escape}").contains("The rival is thinking.")
  expect seat.state.cursor == at(9, 5)
  seat.wait_for_rival()
  expect seat.huts_left() == (40, 39)
}

test "reading the rules doesn't undo a pass before the first hut" {
  var seat = Seat()
  before = seat.press("ks")
  expect seat.press("?").contains("back to your game")
  expect seat.press(each(escape, "?", "\r")) == before
}

test "whenever a game is on screen, going to the rules and back changes nothing" {
  set_time_limit(120s)
  var rng = random.new(4), before_any_hut = Set<Player>()
  for round in 0..60 {
    var seat = if round % 2 == 0 { first_screen() } else { any_seat(edit rng) }
    for _ in 0..60 {
      _ = seat.do_anything(edit rng)
      if seat.session.has_quit() { break }
      if seat.state.page is not :plain { continue }

      var reader = Seat.of(seat.state)
      screen = reader.press("")
      expect reader.press(["?", "n"][rng.below(2)]).contains("esc: back to your game")
      expect reader.press([escape, "?", "\r"][rng.below(3)]) == screen
      (before, after) = (seat.state, reader.state)
      expect after.game == before.game and after.skill == before.skill
      expect after.cursor == before.cursor and after.offer == before.offer
      expect after.following == before.following and after.refusal == before.refusal
      if not seat.state.has_begun() and seat.state.cursor != at(13, 5) {
        before_any_hut.add(seat.state.game.turn)
      }
    }
  }

  expect before_any_hut.size == 2
}
