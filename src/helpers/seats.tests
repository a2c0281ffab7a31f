// Drives the screen by its keys, with no terminal.
import random { Rng }
import extra/term_ui as ui
import extra/tui { Frame, Style }
import ../app { App }
import ../game { Game }
import ../grid { Cell }
import ../picture
import ../pieces { Player }
import ../score
import ../view
import ./glyphs { Glyphs }
import ./positions {
  after_both_build, after_building, after_rival_builds, at, four_households, marked, out_of_the_way,
  rings_of_six, three_huts, two_yards, until_a_choice,
}

pub const up = "\x1b[A"
pub const down = "\x1b[B"
pub const right = "\x1b[C"
pub const left = "\x1b[D"
pub const escape = "\x1b"

// How long the rival is expected to wait before each decision.
pub const rival_delay = 400ms

pub const give_up = "Give up this game and start another?"
pub const end_by_passing = "Pass and end the game?"

pub fn has_question(screen: Str) -> Bool {
  [give_up, "Leave this game unfinished?", end_by_passing].any(title => screen.contains(title))
}

// Your place at a window of 80 by 24.
pub data Seat { state: App, session: ui.Session }

pub fn Seat.of(take state: App) -> Seat { Seat { state, session: ui.Session.new((80, 24)) } }

// Starts with this game on the screen.
pub fn Seat.new(take current: Game = Game.new(:you)) -> Seat {
  var state = App.new(current, 1)
  state.turn_to(:plain)
  Seat.of(state)
}

// Returns the program as it starts.
pub fn first_screen() -> Seat { Seat.of(App.new(Game.new(:you), 1)) }

// It's your turn, and both players have plans.
pub fn seat_with_three_huts_each() -> Seat {
  Seat(after_both_build(three_huts, [at(2, 2), at(4, 2), at(15, 7)]))
}

pub fn seat_choosing_a_village() -> Seat {
  huts = rings_of_six([at(3, 1), at(12, 4), at(9, 1), at(6, 4)])
  var seat = Seat(after_building(huts[..23]))
  _ = seat.build(huts[23])
  seat
}

pub fn seat_with_five_offers() -> Seat {
  var seat = Seat(after_building(four_households[..31]))
  _ = seat.build(four_households[31])
  seat
}

// Returns a new game, one with a hut each, or one in which either player has a ring to choose.
pub fn any_seat(edit rng: Rng) -> Seat {
  huts = marked(two_yards, 'o') + [at(2, 2)]
  Seat(match rng.below(4) {
    0 => Game.new(:you)
    1 => after_building([at(0, 0)])
    2 => after_rival_builds(huts)
    else => until_a_choice(huts) else panic("nothing was offered")
  })
}

// Pressing keys, and waiting.

// Returns the text on the screen after these keys.
pub fn Seat.press(edit self, keys: Str) -> Text {
  @session.send_keys(keys)
  @frame().text()
}

pub fn Seat.wait(edit self, time: Duration) {
  @session.advance(time)
  _ = @frame()
}

pub fn Seat.wait_for_rival(edit self) {
  while @state.is_rivals_turn() { @wait(rival_delay) }
}

// Builds for the rival, out of the way unless it's given a cell, and returns the screen.
pub fn Seat.reply(edit self, wanted: Cell? = none) -> Text {
  spare = out_of_the_way.first_where(cell => game.may_build(@state.game.board, :rival, cell))
  app.build_for_rival(edit @state, wanted else spare else panic("the rival has no room"))
  @press("")
}

pub fn Seat.go_to(edit self, cell: Cell) {
  _ = @press("k".repeat(grid.row_count) + "j".repeat(grid.row_of(cell)))
  _ = @press("h".repeat(13) + "l".repeat(grid.x_of(cell) / 2))
  expect @state.cursor == cell
}

// Returns the screen as it is before the rival's reply.
pub fn Seat.build(edit self, cell: Cell) -> Text {
  @wait_for_rival()
  @go_to(cell)
  @press("\r")
}

// Answers y if it's asked.
pub fn Seat.pass(edit self) {
  if @press("s").contains(end_by_passing) { _ = @press("y") }
}

// Waits, resizes the window or presses a key, whether or not the screen listens for it. Returns the
// key, if there was one. Each letter of `favored` makes that key more likely.
pub fn Seat.do_anything(edit self, edit rng: Rng, favored: Str = "") -> tui.Event? {
  letters = "123ynqs? {favored}".char_list()
  keys: List<tui.Key> = letters.map(char => tui.Key.char(char)) + [:enter, :escape]
  events = @session.active_events() + keys.map(key => tui.Event.key(key, :plain))
  var sent: tui.Event? = none
  match rng.below(8) {
    0 => @session.resize(if rng.below(3) == 0 { (60, 20) } else { (80, 24) })
    1 | 2 => @session.advance(300ms)
    else => sent = events[rng.below(events.size)]
  }

  if sent is some(event) { @session.send_event(event) }
  _ = @frame()
  sent
}

// Looking at the screen.

pub fn Seat.frame(edit self) -> Frame {
  @session.render((edit provider) => with ui.View = edit provider { view.show(edit @state) })
}

// Returns the part of the screen that has the plain.
pub fn Seat.plain(edit self) -> Frame {
  var plain = Frame.new((picture.width, picture.height))
  plain.put_frame(0, 0, @frame())
  plain
}

pub fn Seat.glyphs(edit self) -> Glyphs { Glyphs(@plain()) }

// Returns the cells that show ○, and those that show ◌, in this player's color if there is one.
pub fn Seat.marks(edit self, owner: Player? = none) -> (List<Cell>, List<Cell>) {
  (drawn, color) = (@glyphs(), owner.map(picture.player_color))
  (drawn.showing('○', color), drawn.showing('◌', color))
}

// Returns the lines of the side panel.
pub fn Seat.panel(edit self) -> List<Text> {
  var frame = @frame()
  for line in 0..picture.height { frame.put(0, line, " ".repeat(picture.width), Style {}) }
  frame.text().lines()[..picture.height].map(line => "{line.trim()}")
}

pub fn Seat.help_line(edit self) -> Text { copy @press("").lines()[23] }

// Looking at the game.

// Returns how many huts you have left, and how many the rival has.
pub fn Seat.huts_left(self) -> (Int, Int) {
  (@state.game.side(:you).huts_left, @state.game.side(:rival).huts_left)
}

pub fn Seat.scores(self) -> List<Int> {
  Player.all.map(player => score.total(@state.game.board, player))
}
