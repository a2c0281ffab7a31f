// The screen and its keys: the plain, a side panel with the scores, and a line of help.
import extra/term_ui as ui
import extra/tui { Style }
import ./app { App, Arrow }
import ./highlights
import ./panel
import ./picture
import ./pieces { Player }
import ./questions
import ./rival { Skill }
import ./rules_page

const min_columns = 80
const min_rows = picture.height + 1

// Long enough to see your own move before the reply.
const rival_delay = 400ms

const bold = Style { bold: true }

// This runs again after every key or timer, so the state changes only inside handlers.
pub fn show(edit state: App) {
  ui.with_size((columns, rows) => {
    if columns < min_columns or rows < min_rows {
      ui.text(
        "The plain needs a window of {min_columns} by {min_rows}. Enlarge this one, or press q to quit."
      )
      if ui.is_pressed(:char('q')) { questions.ask_to_quit(edit state) }
    } else {
      padding = ((columns - min_columns) / 2, (rows - min_rows) / 2)
      ui.column(height: :fill, padding: padding, () => {
        if state.page is :welcome | :rules { rules_and_menu(edit state) } else { play(edit state) }
      })
    }
  })

  questions.show(edit state)
}

fn rules_and_menu(edit state: App) {
  ui.column(height: :fill, gap: 1, padding: (1, 0), () => {
    rules_page.show()
    choices = Skill.all.map(skill => "{skill_key(skill)}: {skill.name}").join("   ")
    ui.label("Pick a rival for a new game.   {choices}", style: bold, align: :center)
  })

  show_help_line(state)

  for skill in Skill.all {
    if ui.is_pressed(:char(skill_key(skill))) { questions.ask_to_start(edit state, skill) }
  }

  if ui.is_pressed(:escape) or ui.is_pressed(:char('?')) or ui.is_pressed(:enter) {
    if state.page is :welcome {
      questions.ask_to_start(edit state, state.skill)
    } else {
      state.turn_to(:plain)
    }
  }

  if ui.is_pressed(:char('q')) { questions.ask_to_quit(edit state) }
}

table skill_key(skill: Skill) -> Char {
  :gentle   => '1'
  :keen     => '2'
  :ruthless => '3'
}

fn play(edit state: App) {
  ui.row(height: :fill, gap: 1, () => {
    ui.canvas(width: :fixed(picture.width), (edit frame) => {
      picture.draw_board(edit frame, state.game.board)
      highlights.draw(edit frame, state)
    })

    ui.column(width: :fill, gap: 1, () => panel.show(state))
  })

  show_help_line(state)

  match state.page {
    :plain => take_turns(edit state)
    :plans(list) => browse_plans(edit state, list.owner)

    // The plain is drawn behind a question too, but the game waits.
    :welcome | :rules | :question(_) => return
  }

  if ui.is_pressed(:char('?')) or ui.is_pressed(:char('n')) { state.turn_to(:rules) }
  if ui.is_pressed(:char('q')) { questions.ask_to_quit(edit state) }
}

fn take_turns(edit state: App) {
  proved require state.page is :plain

  if pressed_arrow() is some(arrow) { state.press_arrow(arrow) }
  if is_enter_or_space_pressed() { state.build_or_fuse() }
  if ui.is_pressed(:escape) { state.stop_following() }
  if state.is_rivals_turn() and ui.every("rival", rival_delay) { state.let_rival_act() }
  if ui.is_pressed(:char('s')) { questions.ask_to_pass(edit state) }
  if ui.is_pressed(:char('p')) { state.list_plans(:you) }
}

fn browse_plans(edit state: App, owner: Player) {
  if pressed_arrow() is some(arrow) { state.select_plan(arrow) }
  if is_enter_or_space_pressed() { state.follow_or_block() }
  if ui.is_pressed(:tab) { state.list_plans(owner.other()) }
  if ui.is_pressed(:escape) or ui.is_pressed(:char('p')) { state.turn_to(:plain) }
  if ui.is_pressed(:char('s')) {
    state.turn_to(:plain)
    questions.ask_to_pass(edit state)
  }
}

fn is_enter_or_space_pressed() -> Bool { ui.is_pressed(:enter) or ui.is_pressed(:char(' ')) }

fn pressed_arrow() -> Arrow? {
  for arrow in Arrow.all {
    (key, letter) = keys_for(arrow)
    if ui.is_pressed(key) or ui.is_pressed(:char(letter)) { return arrow }
  }

  none
}

table keys_for(arrow: Arrow) -> (tui.Key, Char) {
  :left  => (:left, 'h')
  :down  => (:down, 'j')
  :up    => (:up, 'k')
  :right => (:right, 'l')
}

// The last two have less space between their keys, to fit in 80 columns.
fn help_line(state: App) -> Str {
  match (state.page, state.focus()) {
    (:welcome, _) => "q: quit"
    (:rules, _) => "esc: back to your game   q: quit"
    (_, :plans(list)) => match list.owner {
      :you => "arrows: select   enter: follow   tab: rival's plans   esc: close   ?: rules"
      :rival => "arrows: select   enter: block   tab: your plans   esc: close   ?: rules"
    }
    (_, :household_offer(_) | :village_offer(_)) =>
      "arrows: another ring   enter: fuse it   ?: rules   n: new game   q: quit"
    (_, :cursor) if state.game.phase is :over =>
      "arrows: look around   ?: rules   n: new game   q: quit"
    (_, :cursor) if state.following is :plan(_) =>
      "arrows: move  enter: build  s: pass  p: plans  esc: unfollow  ?: rules  q: quit"
    (_, :cursor) => "arrows: move  enter: build  s: pass  p: plans  ?: rules  n: new game  q: quit"
  }
}

fn show_help_line(state: App) { ui.label(" {help_line(state)}", style: Style { dim: true }) }
