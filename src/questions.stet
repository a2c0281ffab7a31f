// When each question is asked, what it says, and what its answers do.
import extra/term_ui as ui
import ./app { App }
import ./rival { Skill }

type Answer = yes | no

pub fn ask_to_quit(edit state: App) {
  if state.is_under_way() { state.turn_to(:question(:quit)) } else { ui.quit() }
}

pub fn ask_to_start(edit state: App, skill: Skill) {
  if state.is_under_way() {
    state.turn_to(:question(:new_game(skill)))
  } else {
    state.start_game(skill)
  }
}

pub fn ask_to_pass(edit state: App) {
  proved require state.page is :plain

  if state.would_pass_end_game() { state.turn_to(:question(:pass)) } else { state.pass() }
}

// Does nothing unless a question is up.
pub fn show(edit state: App) {
  :question(question) = state.page else return
  match question {
    :quit => if is_answered_yes(edit state, "Leave this game unfinished?", "quit") { ui.quit() }
    :new_game(skill) => if is_answered_yes(
      edit state,
      "Give up this game and start another?",
      "new game",
    ) {
      state.start_game(skill)
    }
    :pass => if is_answered_yes(edit state, "Pass and end the game?", "pass") { state.pass() }
  }
}

// Shows the question's dialog, and goes back to the plain if the answer is no.
fn is_answered_yes(edit state: App, title: Str, yes_help: Str) -> Bool {
  var answer: Answer? = none
  ui.dialog("question", title, () => {
    if ui.is_pressed(:char('y'), help: yes_help) { answer = :yes }
    if ui.is_pressed(:char('n'), help: "keep playing") or ui.is_pressed(:escape) { answer = :no }
    ui.key_help()
  })

  if answer == :no { state.turn_to(:plain) }
  answer == :yes
}
