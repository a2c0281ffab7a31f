// Following a plan, until it fuses, is spoiled or is dropped.
import random { Rng }
import ../game { Game }
import ../grid { Cell }
import ../helpers/positions {
  after_both_build, after_building, at, five_huts, huts_around, out_of_the_way, three_huts,
}
import ../helpers/seats { Seat, escape, rival_delay }
import ../plans
import ../rival
import ../score

const plan_is_spoiled = "Your plan is spoiled."

// Follows the plan for the ring of six around this cell.
fn following(take current: Game, yard: Cell) -> Seat {
  var seat = Seat(current)
  _ = seat.press("p")
  :plans(list) = seat.state.page else panic("nothing is listed")
  place =
    list.plans.find_where(plan => plan.household.fence.inside == [yard]) else panic("no such plan")
  _ = seat.press("j".repeat(place) + "\r")
  seat
}

fn following_beside_a_rival() -> Seat {
  following(after_both_build(three_huts, [at(24, 10), at(24, 0), at(15, 7)]), at(13, 5))
}

// Presses some keys in the list of plans, and then leaves it.
fn Seat.browse(edit self, edit rng: Rng) {
  _ = @press("p")
  while @state.page is :plans(_) {
    expect not @press(["j", "j", "k", "\t", "\r", " ", "p", escape][rng.below(8)]).contains("…")
  }
}

test "following a plan replaces any other, and its marks are hidden while plans are listed" {
  var seat = Seat(after_building(three_huts))
  expect seat.press("p").contains("enter: follow")
  _ = seat.press("\rpk")
  second: (List<Cell>, List<Cell>) = ([at(9, 3), at(11, 3), at(8, 4), at(9, 5)], [])
  expect seat.marks(:you) == second
  expect seat.press(each("\r", " ")).contains("Your turn.")
  expect seat.marks(:you) == second and seat.state.cursor == at(9, 3)
  _ = seat.press("p\t")
  expect seat.marks(:you) == ([], [])
}

test "following ends quietly at Esc on the plain, or at a new game" {
  var seat = Seat(after_building(three_huts))
  screen = seat.press(each("p\r", "p\r\r"))
  expect screen.contains("esc: unfollow") and screen.contains("q: quit")
  _ = seat.press(each(escape, "n2y"))
  seat.wait_for_rival()
  expect seat.marks(:you) == ([], []) and seat.press("").contains("Your turn.")
}

test "following a village's plan outlasts the rules and a question, and scores its points" {
  var seat =
    following(after_both_build(huts_around([at(9, 3), at(17, 3)]), out_of_the_way), at(13, 7))
  expect seat.state.cursor == at(12, 6) and seat.state.game.side(:you).huts_left == 28
  for cell in huts_around([at(13, 7)])[..5] {
    _ = seat.build(cell)
    _ = seat.reply()
  }

  for keys in ["?", "q", "n1", "p"] {
    _ = seat.press(keys)
    _ = seat.press(escape)
    expect seat.marks() == ([at(14, 8)], [])
  }

  screen = seat.press("l")
  expect screen.contains("[○]") and screen.contains("village: up to +79.")
  expect score.total(seat.state.game.board, :you) == 14
  _ = seat.press("\r")
  expect score.total(seat.state.game.board, :you) == 93 and seat.reply().contains("Your turn.")
}

test "a hut that had to wait is marked as ready once it can come first" {
  var seat = following_beside_a_rival()
  expect seat.marks() == ([at(15, 5), at(12, 6)], [at(14, 6)])
  _ = seat.press("\r")
  expect seat.marks() == ([at(12, 6), at(14, 6)], [])
}

test "your plan's ring starts selected among the offers, and choosing another spoils it" {
  var seat = following(after_building(five_huts), at(13, 5))
  expect seat.state.cursor == at(12, 6)
  for cell in [at(10, 4), at(9, 5), at(10, 6)] {
    _ = seat.build(cell)
    _ = seat.reply()
    expect seat.marks() == ([at(12, 6)], [])
  }

  screen = seat.build(at(12, 6))
  expect screen.contains("2 of 2") and seat.press(escape) == screen
  expect screen.contains("  8 huts, reach 3: +9") and screen.contains("> 6 huts, reach 2: +7")

  (keys, points, status) = each(("\r", 7, "Your turn."), ("k\r", 9, plan_is_spoiled))
  expect seat.press(keys).contains("thinking")
    and score.total(seat.state.game.board, :you) == points
  expect seat.reply().contains(status) and seat.marks() == ([], [])
}

test "your plan's marks are hidden while other rings are offered, and then come back" {
  elsewhere = huts_around([at(3, 1), at(3, 3)]).filter(hut => hut != at(2, 2))
  var seat = following(after_building(three_huts + elsewhere), at(13, 5))
  expect seat.build(at(2, 2)).contains("1 of 2") and seat.marks() == ([], [])
  _ = seat.press("\r")
  expect seat.marks() == ([at(15, 5), at(12, 6), at(14, 6)], [])
}

test "the panel says that the rival spoiled your plan, until you build or follow another" {
  var seat = following_beside_a_rival()
  _ = seat.build(at(0, 0))
  expect seat.reply(at(14, 6)).contains(plan_is_spoiled) and seat.marks() == ([], [])
  expect seat.press("\r").contains("That ground is taken.")
  expect seat.press("lp").contains("Your plans: 1 of 2")
  for keys in [escape, escape, "??", "qn"] { expect seat.press(keys).contains(plan_is_spoiled) }

  _ = seat.press(each("\r", "p "))
  expect (if seat.state.is_rivals_turn() { seat.reply() } else { seat.press("") }).contains(
    "Your turn."
  )
}

test "a plan that loses its village goes on only if it lacks at most four huts" {
  // The only green of this plan's village is at (6, 2).
  var seat = following(after_building(huts_around([at(3, 1), at(9, 1)])), at(6, 4))
  (built, status) = each((1, plan_is_spoiled), (2, "Your turn."))
  for cell in huts_around([at(6, 4)])[..built] + [at(6, 2)] {
    _ = seat.build(cell)
    _ = seat.reply()
  }

  expect seat.press("").contains(status) and seat.marks().0.is_empty() == (built == 1)
}

test "a plan is judged only once the rival has chosen its ring" {
  // Until one of its two rings has fused, the rival's huts outnumber yours at (6, 2).
  rivals = huts_around([at(3, 1), at(3, 3)])
    .filter(hut => hut != at(4, 2))
    .sorted_by(hut => grid.x_of(hut))
  yours = huts_around([at(8, 2)]).filter(hut => hut != at(6, 2)) + grid.all_cells.last_items(4)
  var seat = following(after_both_build(yours, rivals), at(8, 2))
  _ = seat.build(at(0, 10))
  _ = seat.reply(at(4, 2))
  expect seat.state.game.offer_count() == 2
    and game.is_outnumbered(seat.state.game.board, :you, at(6, 2))

  seat.wait(rival_delay)
  expect seat.press("").contains("Your turn.") and seat.marks() == ([at(6, 2)], [])
}

test "you go on following your plan after a pass, and another pass clears its spoiling" {
  var seat = following(after_building(three_huts), at(13, 5))
  screen = seat.press(each("s", "ps", "p\ts"))
  expect screen.contains("The rival is thinking.") and screen.contains("You passed.")
  expect seat.reply().contains("Your turn.")
  expect seat.marks() == ([at(15, 5), at(12, 6), at(14, 6)], [])
  expect seat.state.cursor == at(15, 5) and seat.state.game.side(:you).huts_left == 37

  _ = seat.press("s")
  expect seat.reply(at(14, 6)).contains(plan_is_spoiled)
  _ = seat.press("s")
  expect seat.reply().contains("Your turn.")
}

test "in whole games, plans change nothing, and one is followed for as long as it's a plan" {
  set_time_limit(120s)
  var rng = random.new(1), fused = 0, spoiled = 0
  for _ in 0..6 {
    // The same game is played beside it with no plans. Its rival has the Seat's seed.
    var seat = Seat(), twin = Game.new(:you), rivals_rng = random.new(1)
    while twin.phase is not :over {
      if seat.state.is_building() and rng.below(2) == 0 { seat.browse(edit rng) }
      followed = copy seat.state.following
      if twin.turn == :rival {
        while twin.turn == :rival and twin.phase is not :over {
          rival.act(edit twin, :keen, edit rivals_rng)
        }

        seat.wait_for_rival()
      } else {
        var tried = copy twin
        rival.act(edit tried, :gentle, edit rng)
        if tried.side(:you).has_passed {
          twin.pass()
          seat.pass()
          expect seat.state.game == twin and followed is not :plan(_)
          continue
        }

        elsewhere = (tried.side(:you).last_move else panic("you haven't moved")).cell
        var wanted = seat.marks(:you).0 + [elsewhere]
        if followed is :plan(plan) and rng.below(3) == 0 {
          wanted += plan.household.yard.filter(inner => game.may_build(twin.board, :you, inner))
        }

        cell = wanted[rng.below(wanted.size)]
        twin.build(cell)
        _ = seat.build(cell)
        while twin.offer_count() > 0 {
          twin.choose(seat.state.offer)
          _ = seat.press("\r")
        }
      }

      expect seat.state.game == twin
      :plan(before) = followed else continue
      listed = plans.all(twin.board, :you, twin.side(:you).huts_left)
      if listed.first_where(plan => plan.has_ring_of(before.household)) is some(plan) {
        expect seat.marks(:you) == (plan.ready, plan.missing.filter(hut => not plan.ready.has(hut)))
      } else {
        has_fused = twin.board.households.any(household => before.has_ring_of(household))
        expect seat.marks(:you) == ([], []) and (seat.state.following is :spoiled) != has_fused
        if has_fused { fused += 1 } else { spoiled += 1 }
      }
    }
  }

  expect fused >= 10 and spoiled >= 5
}
