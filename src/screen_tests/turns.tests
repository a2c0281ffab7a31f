// Taking turns with the rival, from the first hut to the last screen, in a window of any size.
import random
import extra/tui { Frame }
import ../game { Game }
import ../grid
import ../helpers/positions {
  after_building, after_rival_builds, at, finished_with, marked, two_yards,
}
import ../helpers/seats { Seat, rival_delay, seat_with_three_huts_each }
import ../picture
import ../pieces { Player }
import ../rival { Skill }

test "you build, and the rival replies after a moment" {
  var seat = Seat()
  screen = seat.press(" ")
  expect screen.contains("[●]") and screen.contains("39 huts left") and screen.contains("thinking")

  _ = seat.press("l\r")
  expect seat.state.game.side(:rival).huts_left == 40

  seat.wait_for_rival()
  expect seat.press("hh").contains("Your turn") and seat.plain().text().contains("(▲)")
}

test "a refusal is explained, and costs no turn" {
  var seat = Seat()
  _ = seat.build(at(0, 0))
  expect seat.build(at(0, 0)).contains("That ground is taken")
  theirs = seat.state.game.side(:rival).last_move else panic("the rival hasn't moved")
  expect seat.build(grid.adjacent(theirs.cell)[0]).contains("The rival has more")
  expect seat.state.game.side(:you).huts_left == 39
}

test "the rival makes its own choice of ring, and the panel says that it's the rival's" {
  var seat = Seat(after_rival_builds(marked(two_yards, 'o') + [at(2, 2)]))
  expect seat.press("j\r").contains("thinking") and seat.state.game.offer_count() == 3

  seat.session.advance(rival_delay)
  seat.go_to(at(3, 1))
  screen = seat.press("")
  expect screen.contains("Your turn") and screen.contains("The rival closed a")
  expect screen.contains("The rival's household")
}

test "the last screen has the scores, and names the player with more points" {
  (yours, rivals, your_points, rival_points, words) =
    each((2, 1, 10, 7, "You win!"), (1, 2, 7, 10, "The rival wins."), (1, 1, 7, 7, "It's a tie."))
  ended = finished_with([at(3, 5), at(5, 5)][..yours], [at(21, 5), at(19, 5)][..rivals])
  var seat = Seat(ended)
  screen = seat.press("").words().list().join(" ")
  expect screen.contains("You {your_points} ") and screen.contains("Rival (keen) {rival_points} ")
  expect screen.contains("Game over. {words}")

  _ = seat.press("\rq")
  expect seat.state.game == ended and seat.session.has_quit()
}

test "a window that's too small says so, and takes no moves" {
  var seat = Seat()
  seat.session.resize(each((79, 24), (80, 23)))
  expect seat.press("\r").contains("80 by 24") and seat.state.game.side(:you).huts_left == 40
}

test "the rival waits while the window is too small" {
  var seat = seat_with_three_huts_each()
  _ = seat.press("s")
  seat.session.resize((79, 24))
  expect seat.press("").trim()
    == "The plain needs a window of 80 by 24. Enlarge this one, or press q to quit."

  seat.wait(3s)
  seat.session.resize((80, 24))
  expect seat.panel().has("The rival is thinking.") and seat.huts_left() == (37, 37)
  seat.wait(rival_delay)
  expect seat.huts_left() == (37, 36)
}

test "a larger window has the same screen in its middle" {
  var seat = seat_with_three_huts_each(), expected = Frame.new((120, 40))
  expected.put_frame(20, 8, seat.frame())
  seat.session.resize((120, 40))
  expect seat.frame().runs() == expected.runs()
}

test "on the plain, Tab, the digits and y do nothing" {
  var seat = seat_with_three_huts_each()
  before = seat.frame().runs()
  _ = seat.press(each("\t", "1", "2", "3", "y"))
  expect seat.frame().runs() == before
}

test "no keys make the view panic" (choices: List<u8>, is_choosing: Bool) {
  var seat = Seat(after_building(marked(two_yards, 'o')))
  _ = if is_choosing { seat.build(at(2, 2)) } else { seat.press("") }
  for choice in choices.first_items(30) {
    if seat.session.has_quit() { return }
    events = seat.session.active_events()
    seat.session.send_event(events[choice % events.size])
    seat.session.advance(100ms)
    expect not seat.press("").is_empty()
  }
}

test "a whole game on the screen is against the rival that you picked, and hides nothing" {
  set_time_limit(120s)
  (key, skill) = each(("1", Skill.gentle), ("2", Skill.keen), ("3", Skill.ruthless))
  var seat = Seat()
  _ = seat.press("n{key}")

  // The same game is played beside it with no screen. Its rival has the Seat's seed.
  var twin = Game.new(:you), rivals_rng = random.new(1), your_rng = random.new(2)
  while twin.phase is not :over {
    if twin.turn == :rival {
      rival.act(edit twin, skill, edit rivals_rng)
      seat.session.advance(rival_delay)
    } else if twin.offer_count() > 0 {
      twin.choose(1)
      _ = seat.press("j\r")
    } else {
      rival.act(edit twin, :keen, edit your_rng)
      last_hut = (twin.side(:you).last_move else panic("you haven't moved")).cell
      if twin.side(:you).has_passed { seat.pass() } else { _ = seat.build(last_hut) }
    }

    expect not seat.press("").contains("…") and seat.state.game == twin
    plain = seat.plain().text()
    for player in Player.all {
      expect plain.count(picture.hut_mark(player)) == 40 - twin.side(player).huts_left
    }
  }

  expect seat.press("").contains("Game over")
}
