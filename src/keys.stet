// What each key does, and the line of help that says so. A question has its own keys.
import extra/term_ui as ui
import extra/tui
import ./app { App, Arrow }
import ./pieces { Player }
import ./questions
import ./rival { Skill }

// Long enough to see your own move before the reply.
const rival_delay = 400ms

// The last two have less space between their keys, to fit in 80 columns.
pub fn help_line(state: App) -> Str {
  match (state.page, state.focus()) {
    (:welcome, _) => "q: quit"
    (:rules, _) => "esc: back to your game   q: quit"
    (_, :plans(list)) => match list.owner {
      :you => "arrows: select   enter: follow   tab: rival's plans   esc: close   ?: rules"
      :rival => "arrows: select   enter: block   tab: your plans   esc: close   ?: rules"
    }
    (_, :household_offer(_) | :village_offer(_)) =>
      "arrows: another ring   enter: fuse it   ?: rules   n: new game   q: quit"
    (_, :cursor) if state.game.phase is :over =>
      "arrows: look around   ?: rules   n: new game   q: quit"
    (_, :cursor) if state.following is :plan(_) =>
      "arrows: move  enter: build  s: pass  p: plans  esc: unfollow  ?: rules  q: quit"
    (_, :cursor) => "arrows: move  enter: build  s: pass  p: plans  ?: rules  n: new game  q: quit"
  }
}

pub fn on_rules_page(edit state: App) {
  for skill in Skill.all {
    if ui.is_pressed(:char(skill_key(skill))) { questions.ask_to_start(edit state, skill) }
  }

  if ui.is_pressed(:escape) or ui.is_pressed(:char('?')) or ui.is_pressed(:enter) {
    if state.page is :welcome {
      questions.ask_to_start(edit state, state.skill)
    } else {
      state.turn_to(:plain)
    }
  }

  quit_at_q(edit state)
}

pub table skill_key(skill: Skill) -> Char {
  :gentle   => '1'
  :keen     => '2'
  :ruthless => '3'
}

pub fn in_game(edit state: App) {
  match state.page {
    :plain => take_turns(edit state)
    :plans(list) => browse_plans(edit state, list.owner)

    // The plain is drawn behind a question too, but the game waits.
    :welcome | :rules | :question(_) => return
  }

  if ui.is_pressed(:char('?')) or ui.is_pressed(:char('n')) { state.turn_to(:rules) }
  quit_at_q(edit state)
}

pub fn quit_at_q(edit state: App) {
  if ui.is_pressed(:char('q')) { questions.ask_to_quit(edit state) }
}

// The rival's timer runs only here, so it waits whenever these keys do.
fn take_turns(edit state: App) {
  proved require state.page is :plain

  if pressed_arrow() is some(arrow) { state.press_arrow(arrow) }
  if is_enter_or_space_pressed() { state.build_or_fuse() }
  if ui.is_pressed(:escape) { state.stop_following() }
  if state.is_rivals_turn() and ui.every("rival", rival_delay) { state.let_rival_act() }
  if ui.is_pressed(:char('s')) { questions.ask_to_pass(edit state) }
  if ui.is_pressed(:char('p')) { state.list_plans(:you) }
}

fn browse_plans(edit state: App, owner: Player) {
  if pressed_arrow() is some(arrow) { state.select_plan(arrow) }
  if is_enter_or_space_pressed() { state.follow_or_block() }
  if ui.is_pressed(:tab) { state.list_plans(owner.other()) }
  if ui.is_pressed(:escape) or ui.is_pressed(:char('p')) { state.turn_to(:plain) }
  if ui.is_pressed(:char('s')) {
    state.turn_to(:plain)
    questions.ask_to_pass(edit state)
  }
}

fn is_enter_or_space_pressed() -> Bool { ui.is_pressed(:enter) or ui.is_pressed(:char(' ')) }

fn pressed_arrow() -> Arrow? {
  for arrow in Arrow.all {
    (key, letter) = keys_for(arrow)
    if ui.is_pressed(key) or ui.is_pressed(:char(letter)) { return arrow }
  }

  none
}

table keys_for(arrow: Arrow) -> (tui.Key, Char) {
  :left  => (:left, 'h')
  :down  => (:down, 'j')
  :up    => (:up, 'k')
  :right => (:right, 'l')
}
