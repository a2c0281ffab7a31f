// The questions that are asked before quitting, a new game, and a pass that would end the game.
import random
import ../app
import ../game { Game }
import ../grid { Cell }
import ../helpers/positions {
  after_only_rival_builds, at, finished_with, near_the_end, six_households,
}
import ../helpers/seats {
  Seat, any_seat, end_by_passing, escape, first_screen, give_up, has_question, rival_delay,
  seat_with_five_offers,
}
import ../plans
import ../rival { Skill }
import ../score

// The rival builds on these cells. You build on yours and then pass, and nothing is asked.
fn after_passing(rivals: [Cell], yours: [Cell] = []) -> Seat {
  var seat = Seat()
  for move, cell in rivals {
    screen = if move < yours.size { seat.build(yours[move]) } else { seat.press("s") }
    expect not screen.contains(end_by_passing)
    _ = seat.reply(cell)
  }

  seat
}

type Sequel = more_huts | rival_had_passed | rival_cant_build | rival_passes_too

// Plays out your pass and the rival's reply.
fn sequel_of_pass(before: Game) -> Sequel {
  var after = copy before, rng = random.new(1)
  after.pass()
  if after.phase is :over {
    return if after.side(:rival).has_passed { :rival_had_passed } else { :rival_cant_build }
  }

  rival.act(edit after, :keen, edit rng)
  if after.board == before.board { :rival_passes_too } else { :more_huts }
}

// Any question.

test "the rival waits while a question is up, and goes on once you're back" {
  var seat = Seat()
  _ = seat.build(at(0, 0))
  _ = seat.press(each("q", "?2"))
  seat.session.advance(5s)
  expect has_question(seat.press("")) and seat.state.game.side(:rival).huts_left == 40

  expect seat.press("n").contains("The rival is thinking")
  seat.session.advance(rival_delay)
  expect seat.press("").contains("Your turn") and seat.state.game.side(:rival).huts_left == 39
}

test "a question takes only y, n and Esc, and nothing changes behind it" {
  set_time_limit(120s)
  var rng = random.new(2), rival_waits = 0, passes_declined = 0
  for round in 0..130 {
    var seat = if round < 100 { any_seat(edit rng) } else { Seat(near_the_end(edit rng)) }
    for _ in 0..80 {
      if seat.session.has_quit() { break }
      was_asked = has_question(seat.press(""))
      var expected = copy seat.state
      sent = seat.do_anything(edit rng)
      if not was_asked or sent is some(:key(:char('y'), :plain)) { continue }

      if sent is some(:key(:char('n') | :escape, :plain)) {
        if expected.page is :question(:pass) { passes_declined += 1 }
        expected.turn_to(:plain)
      }

      state = seat.state
      expect state.page == expected.page and not seat.session.has_quit()
      expect state.game == expected.game and state.skill == expected.skill
      expect state.cursor == expected.cursor and state.offer == expected.offer
      if sent is none and expected.is_rivals_turn() { rival_waits += 1 }
    }
  }

  expect rival_waits >= 20 and passes_declined >= 5
}

test "an unfinished game is lost just when you answer y to a question" {
  set_time_limit(120s)
  var rng = random.new(1), quit = 0, given_up = 0
  for _ in 0..100 {
    var seat = any_seat(edit rng)
    for _ in 0..80 {
      before = copy seat.state.game.board
      was_asked = has_question(seat.press(""))
      said_yes = seat.do_anything(edit rng) is some(:key(:char('y'), :plain)) and was_asked

      huts = grid.all_cells.filter(cell => before.hut_owner(cell) is not none)
      is_lost = huts.any(cell => {
        seat.session.has_quit() or seat.state.game.board.hut_owner(cell) != before.hut_owner(cell)
      })

      expect is_lost == said_yes

      if seat.session.has_quit() {
        quit += 1
        break
      }

      if is_lost { given_up += 1 }
    }
  }

  expect quit >= 20 and given_up >= 20
}

test "a game with only a pass doesn't count, and is left without a question" {
  var seat = Seat()
  screen = seat.press("sn3")
  expect screen.contains("Rival (ruthless)") and screen.contains("Your turn.")
  expect not screen.contains("You passed.")
  _ = seat.press("sq")
  expect seat.session.has_quit()
}

// Quitting.

test "quitting an unfinished game asks first" {
  var seat = Seat()
  _ = seat.build(at(0, 0))
  expect seat.press("q").contains("Leave this game") and not seat.session.has_quit()
  expect not seat.press("n").contains("Leave this game") and seat.state.page is :plain
  _ = seat.press("qy")
  expect seat.session.has_quit()
}

test "quitting asks first in a window that's too small, too" {
  var seat = Seat()
  _ = seat.build(at(0, 0))
  seat.session.resize(each((60, 20), (30, 6)))
  expect seat.press("q").contains("Leave this game") and not seat.session.has_quit()
  expect not seat.press("n").contains("Leave this game") and not seat.session.has_quit()
  _ = seat.press("qy")
  expect seat.session.has_quit()
}

test "quitting doesn't ask if nobody has built" {
  var seat = Seat()
  seat.session.resize(each((80, 24), (60, 20)))
  _ = seat.press("q")
  expect seat.session.has_quit()
}

// A new game.

test "picking a rival asks before it gives up an unfinished game" {
  var seat = first_screen()
  _ = seat.press("1")
  _ = seat.build(at(4, 2))
  seat.wait_for_rival()
  expect seat.press("?3").contains(give_up)
  for key in ["\r", " ", "1", "q"] { expect seat.press(key).contains(give_up) }

  kept = seat.press("n")
  expect kept.contains("Rival (gentle)") and kept.count("39 huts left") == 2
  expect not kept.contains(give_up) and seat.state.cursor == at(4, 2)

  expect not seat.press("n3\x1b").contains(give_up)
  next = seat.press("n2y")
  expect next.contains("Rival (keen)") and next.count("40 huts left") == 2
  expect next.contains("The rival is thinking")
}

test "keeping a game keeps the offer that was selected" {
  var seat = seat_with_five_offers()
  expect seat.press("jj?1n").contains("3 of 5")
  _ = seat.press("\r")
  expect score.total(seat.state.game.board, :you) == 43 + 117
}

test "picking a rival doesn't ask if nobody has built, or if the game is over" {
  var seat = Seat(each(Game.new(:you), finished_with([at(3, 5)], [at(21, 5)])))
  (keys, name) = each(("n2", "Rival (keen)"), ("n3", "Rival (ruthless)"))
  screen = seat.press(keys)
  expect not screen.contains(give_up)
    and screen.contains(name)
    and screen.count("40 huts left") == 2
}

// A pass that would end the game.

test "s asks first if the rival would pass in reply" {
  var seat = after_passing(six_households)
  app.set_skill(edit seat.state, each(Skill.all))
  expect seat.press("s").contains(end_by_passing)
  expect seat.press("y").contains("The rival is thinking.")

  seat.wait(rival_delay)
  screen = seat.press("")
  expect screen.contains("The rival passed.") and screen.contains("Game over. The rival wins.")
}

test "s asks first if the rival has just passed, and no pass is made until you answer y" {
  var seat = after_passing(six_households)
  expect seat.press("s").contains(end_by_passing)
  expect seat.press("n").contains("Your turn.")
  _ = seat.build(at(12, 6))
  seat.wait(rival_delay)

  asked = seat.press("s")
  expect asked.contains(end_by_passing)
  for key in ["s", "\r", " ", "q", "p"] { expect seat.press(key) == asked }

  screen = seat.press(escape)
  expect screen.contains("Your turn.") and screen.contains("The rival passed.")
  expect not screen.contains("You passed.") and seat.state.cursor == at(12, 6)
  expect seat.press("sy").contains("Game over.") and seat.scores() == [0, 42]
  expect seat.state.game.side(:you).huts_left == 39
}

test "s closes the list of plans and asks if the rival can't build, and you keep your plan" {
  rivals = six_households + [at(0, 6), at(24, 6), at(10, 10), at(16, 10)]
  var seat = after_passing(rivals, yours: [at(11, 5), at(13, 5), at(14, 6)])
  expect seat.press("p").contains("> 3 more: +7")
  screen = seat.press("\rps")
  expect screen.contains(end_by_passing) and not screen.contains("Your plans")

  expect seat.press(escape).contains("esc: unfollow") and seat.state.cursor == at(10, 6)
  expect seat.marks() == ([at(10, 6), at(11, 7), at(13, 7)], [])
  expect seat.press("sy").contains("Game over.") and seat.scores() == [0, 42]
}

test "s asks with just one hut left, too" {
  var current = after_only_rival_builds(six_households)
  while current.side(:you).huts_left > 1 {
    cell = grid.all_cells.first_where(open => game.may_build(current.board, :you, open))
    current.build(cell else panic("you have no room"))
    current.pass()
  }

  var seat = Seat(current)
  expect seat.press("s").contains(end_by_passing) and seat.huts_left() == (1, 4)
}

test "s asks nothing if the rival has four huts left and a plan" {
  loose = [at(0, 6), at(24, 6), at(10, 10), at(16, 10), at(18, 10), at(24, 10)]
  var seat = after_passing(six_households[..30] + loose)
  expect plans.all(seat.state.game.board, :rival, 4).size == 1
  screen = seat.press("s")
  expect screen.contains("The rival is thinking.") and not screen.contains(end_by_passing)

  seat.wait(rival_delay)
  expect seat.state.game.side(:rival).huts_left == 3
}

test "declining to pass keeps a refusal in the panel, and y starts the rival's usual pause" {
  var seat = Seat(after_only_rival_builds(six_households))
  seat.go_to(at(3, 1))
  before = seat.press("\r")
  expect before.contains("That ground is taken.")
  expect seat.press(each("s", "ps", "p\ts")).contains("y pass")
  expect seat.press(each("n", escape)) == before

  _ = seat.press("s")
  seat.session.advance(5s)
  _ = seat.press("y")
  seat.session.advance(rival_delay - 1ms)
  expect seat.panel().has("The rival is thinking.")
  seat.session.advance(1ms)
  expect seat.panel().has("The rival passed.") and seat.panel().has("Game over. The rival wins.")
}

test "s asks just when no more huts would be built, and only y then makes the pass" {
  set_time_limit(120s)
  var rng = random.new(3), passes = List<Sequel>()
  for _ in 0..60 {
    var seat = Seat(near_the_end(edit rng))
    for _ in 0..80 {
      if seat.session.has_quit() or not seat.state.is_under_way() { break }
      before = copy seat.state
      screen = seat.press("")
      was_asked = screen.contains(end_by_passing)
      sent = seat.do_anything(edit rng, favored: "sy".repeat(10))
      is_asked = seat.press("").contains(end_by_passing)
      if not before.is_building() {
        expect not is_asked
        continue
      }

      pressed_s = sent is some(:key(:char('s'), :plain))
        and before.page is :plain | :plans(_)
        and not screen.contains("Enlarge")
      said_yes = sent is some(:key(:char('y'), :plain)) and was_asked
      has_passed = seat.state.game.side(:you).has_passed and not seat.state.is_building()
      if not pressed_s and not said_yes {
        expect not has_passed and (was_asked or not is_asked)
        continue
      }

      sequel = sequel_of_pass(before.game)
      expect is_asked == (pressed_s and sequel != :more_huts) and has_passed != is_asked
      if has_passed { passes.push(sequel) }
    }
  }

  expect Sequel.all.all(sequel => passes.count(seen => seen == sequel) >= 3)
}
