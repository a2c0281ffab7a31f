// Following a plan and passing, against a rival whose moves or skill the test picks in the middle
// of a game. Only this module's tests can do that.
import extra/term_ui as ui
import extra/tui
import ./helpers/glyphs { Glyphs }
import ./helpers/positions {
  after_both_build, after_building, after_only_rival_builds, at, five_huts, huts_around,
  six_households, three_huts,
}
import ./score
import ./view

const escape = "\x1b"
const spoiled = "Your plan is spoiled."

// The bottom row and the right edge.
const out_of_the_way =
  grid.all_cells.filter(cell => grid.row_of(cell) == 10 or grid.x_of(cell) == 24)

fn App.frame_after(edit self, keys: Str) -> tui.Frame {
  var session = ui.Session.new((80, 24))
  session.send_keys(keys)
  session.render((edit provider) => with ui.View = edit provider { view.show(edit self) })
}

// Returns the text on the screen after these keys.
fn App.press(edit self, keys: Str) -> Text { @frame_after(keys).text() }

// Returns the cells that show ○, and those that show ◌.
fn App.marks(edit self) -> (List<Cell>, List<Cell>) {
  drawn = Glyphs(@frame_after(""))
  (drawn.showing('○'), drawn.showing('◌'))
}

fn App.build(edit self, cell: Cell) -> Text {
  @move_cursor(cell)
  @press("\r")
}

// Unless it's given a cell, the rival builds out of the way.
fn App.reply(edit self, wanted: Cell? = none) -> Text {
  expect @is_rivals_turn()
  cell = wanted else out_of_the_way.first_where(spare => game.may_build(@game.board, :rival, spare))
  @game.build(cell else panic("the rival has no room"))
  @following = @following.after_decision(@game)
  @press("")
}

// Follows the plan for the ring of six around this cell.
fn following(take current: Game, yard: Cell) -> App {
  var state = App.new(current, 1)
  state.list_plans(:you)
  :plans(list) = state.page else panic("nothing is listed")
  place =
    list.plans.find_where(plan => plan.household.fence.inside == [yard]) else panic("no such plan")
  _ = state.press("j".repeat(place) + "\r")
  state
}

test "your plan's ring starts selected among the offers, and choosing another spoils it" {
  var state = following(after_building(five_huts), at(13, 5))
  expect state.cursor == at(12, 6)
  for cell in [at(10, 4), at(9, 5), at(10, 6)] {
    _ = state.build(cell)
    _ = state.reply()
    expect state.marks() == ([at(12, 6)], [])
  }

  screen = state.build(at(12, 6))
  expect screen.contains("2 of 2") and state.press(escape) == screen
  expect screen.contains("  8 huts, reach 3: +9") and screen.contains("> 6 huts, reach 2: +7")

  (keys, points, status) = each(("\r", 7, "Your turn."), ("k\r", 9, spoiled))
  expect state.press(keys).contains("thinking") and score.total(state.game.board, :you) == points
  expect state.reply().contains(status) and state.marks() == ([], [])
}

test "following a village's plan outlasts the rules and a question, and scores its points" {
  var state =
    following(after_both_build(huts_around([at(9, 3), at(17, 3)]), out_of_the_way), at(13, 7))
  expect state.cursor == at(12, 6) and state.game.side(:you).huts_left == 28
  for cell in huts_around([at(13, 7)])[..5] {
    _ = state.build(cell)
    _ = state.reply()
  }

  for keys in ["?", "q", "n1", "p"] {
    _ = state.press(keys)
    _ = state.press(escape)
    expect state.marks() == ([at(14, 8)], [])
  }

  screen = state.press("l")
  expect screen.contains("[○]") and screen.contains("village: up to +79.")
  expect score.total(state.game.board, :you) == 14
  _ = state.press("\r")
  expect score.total(state.game.board, :you) == 93 and state.reply().contains("Your turn.")
}

fn following_beside_a_rival() -> App {
  following(after_both_build(three_huts, [at(24, 10), at(24, 0), at(15, 7)]), at(13, 5))
}

test "a hut that had to wait is marked as ready once it can come first" {
  var state = following_beside_a_rival()
  expect state.marks() == ([at(15, 5), at(12, 6)], [at(14, 6)])
  _ = state.press("\r")
  expect state.marks() == ([at(12, 6), at(14, 6)], [])
}

test "the panel says that the rival spoiled your plan, until you build or follow another" {
  var state = following_beside_a_rival()
  _ = state.build(at(0, 0))
  expect state.reply(at(14, 6)).contains(spoiled) and state.marks() == ([], [])
  expect state.press("\r").contains("That ground is taken.")
  expect state.press("lp").contains("Your plans: 1 of 2")
  for keys in [escape, escape, "??", "qn"] { expect state.press(keys).contains(spoiled) }

  _ = state.press(each("\r", "p "))
  expect (if state.is_rivals_turn() { state.reply() } else { state.press("") }).contains(
    "Your turn."
  )
}

test "a plan that loses its village goes on only if it lacks at most four huts" {
  // The only green of this plan's village is at (6, 2).
  var state = following(after_building(huts_around([at(3, 1), at(9, 1)])), at(6, 4))
  (built, status) = each((1, spoiled), (2, "Your turn."))
  for cell in huts_around([at(6, 4)])[..built] + [at(6, 2)] {
    _ = state.build(cell)
    _ = state.reply()
  }

  expect state.press("").contains(status) and state.marks().0.is_empty() == (built == 1)
}

test "your plan's marks are hidden while other rings are offered, and then come back" {
  elsewhere = huts_around([at(3, 1), at(3, 3)]).filter(hut => hut != at(2, 2))
  var state = following(after_building(three_huts + elsewhere), at(13, 5))
  expect state.build(at(2, 2)).contains("1 of 2") and state.marks() == ([], [])
  _ = state.press("\r")
  expect state.marks() == ([at(15, 5), at(12, 6), at(14, 6)], [])
}

test "a plan is judged only once the rival has chosen its ring" {
  // Until one of its two rings has fused, the rival's huts outnumber yours at (6, 2).
  rivals = huts_around([at(3, 1), at(3, 3)])
    .filter(hut => hut != at(4, 2))
    .sorted_by(hut => grid.x_of(hut))
  yours = huts_around([at(8, 2)]).filter(hut => hut != at(6, 2)) + grid.all_cells.last_items(4)
  var state = following(after_both_build(yours, rivals), at(8, 2))
  _ = state.build(at(0, 10))
  _ = state.reply(at(4, 2))
  expect state.game.offer_count() == 2 and game.is_outnumbered(state.game.board, :you, at(6, 2))

  state.let_rival_act()
  expect state.press("").contains("Your turn.") and state.marks() == ([at(6, 2)], [])
}

test "you go on following your plan after a pass, and another pass clears its spoiling" {
  var state = following(after_building(three_huts), at(13, 5))
  screen = state.press(each("s", "ps", "p\ts"))
  expect screen.contains("The rival is thinking.") and screen.contains("You passed.")
  expect state.reply().contains("Your turn.")
  expect state.marks() == ([at(15, 5), at(12, 6), at(14, 6)], [])
  expect state.cursor == at(15, 5) and state.game.side(:you).huts_left == 37

  _ = state.press("s")
  expect state.reply(at(14, 6)).contains(spoiled)
  _ = state.press("s")
  expect state.reply().contains("Your turn.")
}

test "every rival holds back its last four huts, for as long as neither player has a plan" {
  var state = App.new(after_only_rival_builds(six_households), 1)
  state.turn_to(:plain)
  state.skill = each(Skill.all)
  last_huts_line = copy state.build(at(12, 6)).lines()[21]
  state.let_rival_act()

  screen = state.press("")
  expect screen.contains("The rival passed.") and screen.contains("Your turn.")
  expect score.total(state.game.board, :rival) == 42 and state.game.side(:rival).huts_left == 4
  expect last_huts_line.contains("(▲)") and screen.lines()[21] == last_huts_line

  (cell, passes, huts_left) = each((at(14, 6), false, 3), (at(12, 10), true, 4))
  expect state.build(cell).contains("The rival passed.")
  state.let_rival_act()
  expect state.press("").contains("The rival passed.") == passes and state.is_building()
  expect state.game.side(:rival).huts_left == huts_left
}

const end_by_passing = "Pass and end the game?"

// The rival builds on these cells. You build on yours and then pass, and nothing is asked.
fn after_passing(rivals: [Cell], yours: [Cell] = []) -> App {
  var state = App.new(Game.new(:you), 1)
  state.turn_to(:plain)
  for move, cell in rivals {
    screen = if move < yours.size { state.build(yours[move]) } else { state.press("s") }
    expect not screen.contains(end_by_passing)
    _ = state.reply(cell)
  }

  state
}

fn App.scores(self) -> List<Int> { Player.all.map(player => score.total(@game.board, player)) }

test "s asks first if the rival would pass in reply" {
  var state = after_passing(six_households)
  state.skill = each(Skill.all)
  expect state.press("s").contains(end_by_passing)
  expect state.press("y").contains("The rival is thinking.")

  state.let_rival_act()
  screen = state.press("")
  expect screen.contains("The rival passed.") and screen.contains("Game over. The rival wins.")
}

test "s asks first if the rival has just passed, and no pass is made until you answer y" {
  var state = after_passing(six_households)
  expect state.press("s").contains(end_by_passing)
  expect state.press("n").contains("Your turn.")
  _ = state.build(at(12, 6))
  state.let_rival_act()

  asked = state.press("s")
  expect asked.contains(end_by_passing)
  for key in ["s", "\r", " ", "q", "p"] { expect state.press(key) == asked }

  screen = state.press(escape)
  expect screen.contains("Your turn.") and screen.contains("The rival passed.")
  expect not screen.contains("You passed.") and state.cursor == at(12, 6)
  expect state.press("sy").contains("Game over.") and state.scores() == [0, 42]
  expect state.game.side(:you).huts_left == 39
}

test "s closes the list of plans and asks if the rival can't build, and you keep your plan" {
  rivals = six_households + [at(0, 6), at(24, 6), at(10, 10), at(16, 10)]
  var state = after_passing(rivals, yours: [at(11, 5), at(13, 5), at(14, 6)])
  expect state.press("p").contains("> 3 more: +7")
  screen = state.press("\rps")
  expect screen.contains(end_by_passing) and not screen.contains("Your plans")

  expect state.press(escape).contains("esc: unfollow") and state.cursor == at(10, 6)
  expect state.marks() == ([at(10, 6), at(11, 7), at(13, 7)], [])
  expect state.press("sy").contains("Game over.") and state.scores() == [0, 42]
}

test "s asks nothing if the rival has four huts left and a plan" {
  loose = [at(0, 6), at(24, 6), at(10, 10), at(16, 10), at(18, 10), at(24, 10)]
  var state = after_passing(six_households[..30] + loose)
  expect plans.all(state.game.board, :rival, 4).size == 1
  screen = state.press("s")
  expect screen.contains("The rival is thinking.") and not screen.contains(end_by_passing)

  state.let_rival_act()
  expect state.game.side(:rival).huts_left == 3
}
