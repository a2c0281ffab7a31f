// The screen and its keys: the plain, a side panel with the scores, and a line of help.
import extra/term_ui as ui
import extra/tui { Frame, Run, Style }
import ./app { App, Arrow, PlanList }
import ./game { Refusal }
import ./hints
import ./picture
import ./pieces { Player }
import ./questions
import ./rival { Skill }
import ./rules_page
import ./score

const min_columns = 80
const min_rows = picture.height + 1
const lines_per_page = 10

// Long enough to see your own move before the reply.
const rival_delay = 400ms

const bold = Style { bold: true }

// This runs again after every key or timer, so the state changes only inside handlers.
pub fn show(edit state: App) {
  ui.with_size((columns, rows) => {
    if columns < min_columns or rows < min_rows {
      ui.text(
        "The plain needs a window of {min_columns} by {min_rows}. Enlarge this one, or press q to quit."
      )
      if ui.is_pressed(:char('q')) { questions.ask_to_quit(edit state) }
    } else {
      padding = ((columns - min_columns) / 2, (rows - min_rows) / 2)
      ui.column(height: :fill, padding: padding, () => {
        if state.page is :welcome | :rules { rules_and_menu(edit state) } else { play(edit state) }
      })
    }
  })

  questions.show(edit state)
}

fn rules_and_menu(edit state: App) {
  ui.column(height: :fill, gap: 1, padding: (1, 0), () => {
    rules_page.show()
    choices = Skill.all.map(skill => "{skill_key(skill)}: {skill.name}").join("   ")
    ui.label("Pick a rival for a new game.   {choices}", style: bold, align: :center)
  })

  show_help_line(state)

  for skill in Skill.all {
    if ui.is_pressed(:char(skill_key(skill))) { questions.ask_to_start(edit state, skill) }
  }

  if ui.is_pressed(:escape) or ui.is_pressed(:char('?')) or ui.is_pressed(:enter) {
    if state.page is :welcome {
      questions.ask_to_start(edit state, state.skill)
    } else {
      state.turn_to(:plain)
    }
  }

  if ui.is_pressed(:char('q')) { questions.ask_to_quit(edit state) }
}

table skill_key(skill: Skill) -> Char {
  :gentle   => '1'
  :keen     => '2'
  :ruthless => '3'
}

fn play(edit state: App) {
  ui.row(height: :fill, gap: 1, () => {
    ui.canvas(width: :fixed(picture.width), (edit frame) => draw_plain(edit frame, state))
    ui.column(width: :fill, gap: 1, () => side_panel(state))
  })

  show_help_line(state)

  match state.page {
    :plain => take_turns(edit state)
    :plans(list) => browse_plans(edit state, list.owner)

    // The plain is drawn behind a question too, but the game waits.
    :welcome | :rules | :question(_) => return
  }

  if ui.is_pressed(:char('?')) or ui.is_pressed(:char('n')) { state.turn_to(:rules) }
  if ui.is_pressed(:char('q')) { questions.ask_to_quit(edit state) }
}

fn take_turns(edit state: App) {
  proved require state.page is :plain

  if pressed_arrow() is some(arrow) { state.press_arrow(arrow) }
  if is_enter_or_space_pressed() { state.build_or_fuse() }
  if ui.is_pressed(:escape) { state.stop_following() }
  if state.is_rivals_turn() and ui.every("rival", rival_delay) { state.let_rival_act() }
  if ui.is_pressed(:char('s')) { questions.ask_to_pass(edit state) }
  if ui.is_pressed(:char('p')) { state.list_plans(:you) }
}

fn browse_plans(edit state: App, owner: Player) {
  if pressed_arrow() is some(arrow) { state.select_plan(arrow) }
  if is_enter_or_space_pressed() { state.follow_or_block() }
  if ui.is_pressed(:tab) { state.list_plans(owner.other()) }
  if ui.is_pressed(:escape) or ui.is_pressed(:char('p')) { state.turn_to(:plain) }
  if ui.is_pressed(:char('s')) {
    state.turn_to(:plain)
    questions.ask_to_pass(edit state)
  }
}

fn is_enter_or_space_pressed() -> Bool { ui.is_pressed(:enter) or ui.is_pressed(:char(' ')) }

fn pressed_arrow() -> Arrow? {
  for arrow in Arrow.all {
    (key, letter) = keys_for(arrow)
    if ui.is_pressed(key) or ui.is_pressed(:char(letter)) { return arrow }
  }

  none
}

table keys_for(arrow: Arrow) -> (tui.Key, Char) {
  :left  => (:left, 'h')
  :down  => (:down, 'j')
  :up    => (:up, 'k')
  :right => (:right, 'l')
}

// The last two have less space between their keys, to fit in 80 columns.
fn help_line(state: App) -> Str {
  match (state.page, state.focus()) {
    (:welcome, _) => "q: quit"
    (:rules, _) => "esc: back to your game   q: quit"
    (_, :plans(list)) => match list.owner {
      :you => "arrows: select   enter: follow   tab: rival's plans   esc: close   ?: rules"
      :rival => "arrows: select   enter: block   tab: your plans   esc: close   ?: rules"
    }
    (_, :household_offer(_) | :village_offer(_)) =>
      "arrows: another ring   enter: fuse it   ?: rules   n: new game   q: quit"
    (_, :cursor) if state.game.phase is :over =>
      "arrows: look around   ?: rules   n: new game   q: quit"
    (_, :cursor) if state.following is :plan(_) =>
      "arrows: move  enter: build  s: pass  p: plans  esc: unfollow  ?: rules  q: quit"
    (_, :cursor) => "arrows: move  enter: build  s: pass  p: plans  ?: rules  n: new game  q: quit"
  }
}

fn show_help_line(state: App) { ui.label(" {help_line(state)}", style: Style { dim: true }) }

fn draw_plain(edit frame: Frame, state: App) {
  board = state.game.board
  picture.draw_board(edit frame, board)
  mark_rivals_last_hut(edit frame, state)
  match state.focus() {
    :cursor => draw_cursor(edit frame, state)
    :household_offer(household) =>
      picture.draw_household(edit frame, board, household, is_highlighted: true)
    :village_offer(village) => picture.highlight_village(edit frame, board, village)
    :plans(list) => if list.selection() is some(plan) {
      picture.highlight_plan(edit frame, board, plan)
    }
  }
}

// Also highlights what the cursor is on, and marks the plan that you follow.
fn draw_cursor(edit frame: Frame, state: App) {
  board = state.game.board
  if hints.household_at(board, state.cursor) is some(household) {
    picture.draw_reach(edit frame, board, household)
  } else if hints.village_at(board, state.cursor) is some(village) {
    picture.highlight_village(edit frame, board, village)
    mark_rivals_last_hut(edit frame, state)  // The village's fences may have covered it.
  }

  if state.following is :plan(plan) { picture.draw_missing_huts(edit frame, board, plan) }
  picture.draw_brackets(edit frame, state.cursor, "[", "]", Style { bold: true, reverse: true })
}

fn mark_rivals_last_hut(edit frame: Frame, state: App) {
  move = state.game.side(:rival).last_move else return
  picture.draw_brackets(edit frame, move.cell, "(", ")", player_style(:rival))
}

fn player_style(player: Player) -> Style {
  Style { color: picture.player_color(player), bold: true }
}

fn side_panel(state: App) {
  ui.label("Rings Made of Rings", style: bold)
  ui.column(() => {
    for player in Player.all { standing(state, player) }
  })

  match state.focus() {
    :cursor => status_and_news(state)
    :household_offer(household) => {
      offer_list(state, "household")
      if hints.leads_to_village(state.game.board, household) {
        ui.text("This one closes a village!", style: picture.village_style)
      }
    }
    :village_offer(_) => offer_list(state, "village")
    :plans(list) => plan_list(list)
  }
}

fn status_and_news(state: App) {
  ui.text(status(state), style: bold)

  // At their longest, these leave no room for gaps between them.
  ui.column(height: :fill, () => {
    for player in Player.all {
      if hints.about_last_move(state.game, player) is some(news) {
        ui.text(news, style: player_style(player))
      }
    }

    ui.text(hints.about_cell(state.game, state.cursor))
  })

  ui.column(legend)
}

fn status(state: App) -> Str {
  if state.game.phase is :over { return verdict(state.game.leader()) }
  if state.is_rivals_turn() { return "The rival is thinking." }
  if state.refusal is some(refusal) { return explain(refusal) }
  if state.following is :spoiled { "Your plan is spoiled." } else { "Your turn." }
}

fn legend() {
  ui.styled_text([
    Run { text: "─ household {picture.yard_mark} yard ", style: picture.household_style },
    Run { text: "{picture.lane_mark} lane", style: picture.lane_style(:you) },
  ])
  ui.label("│ village   {picture.green_mark} green", style: picture.village_style)
  ui.label("{picture.member_mark} yard in a village", style: picture.village_style)
  ui.label("{picture.outnumbered_mark} you're outnumbered", style: picture.outnumbered_style)
  ui.label("{picture.held_mark} the rival is outnumbered", style: picture.held_style)
  ui.label("({picture.hut_mark(:rival)}) the rival's last hut", style: player_style(:rival))
}

fn standing(state: App, player: Player) {
  name = if player == :you { "You" } else { "Rival ({state.skill.name})" }
  points = "{score.total(state.game.board, player)}"
  ui.label(
    "{picture.hut_mark(player)} {name.pad_end(18)}{points.pad_start(4)}",
    style: player_style(player),
  )
  ui.label("  {state.game.side(player).huts_left.with_noun("hut", "huts")} left")
}

table verdict(winner: Player?) -> Str {
  some(:you)   => "Game over. You win!"
  some(:rival) => "Game over. The rival wins."
  none         => "Game over. It's a tie."
}

table explain(refusal: Refusal) -> Str {
  :taken                     => "That ground is taken."
  :outnumbered               => "The rival has more neighbors there than you."
  :not_now or :no_such_offer => panic("in an unfinished game, only a hut can be refused")
}

fn offer_list(state: App, level: Str) {
  count = state.game.offer_count()
  ui.text("Choose a {level}:\n{state.offer + 1} of {count}", style: bold)
  paged_list(count, state.offer, offer => hints.about_offer(state.game, offer))
}

fn plan_list(list: PlanList) {
  if list.plans.is_empty() { return ui.text(no_plans(list.owner), style: bold) }

  ui.text("{plans_title(list.owner)}: {list.selected + 1} of {list.plans.size}", style: bold)
  paged_list(list.plans.size, list.selected, at => hints.about_plan(list.plans[at]))

  // A full page leaves room for just two more lines.
  if list.failed_to_block { return ui.text("You can't build on that ring.", style: bold) }
  ui.column(() => {
    ui.label("{picture.ready_mark} can come first", style: player_style(list.owner))
    ui.label("{picture.later_mark} has to wait", style: player_style(list.owner))
  })
}

table plans_title(owner: Player) -> Str {
  :you   => "Your plans"
  :rival => "Rival's plans"
}

table no_plans(owner: Player) -> Str {
  :you   => "You have no plans."
  :rival => "The rival has no plans."
}

// These are plain labels, because a `ui.list` would keep the up and down arrows for itself.
fn paged_list(count: Size, selected: Size, describe: fn(Size) -> Text) {
  first = selected - selected % lines_per_page
  ui.column(() => {
    for at in first..min(first + lines_per_page, count) {
      pointer = if at == selected { ">" } else { " " }
      ui.label("{pointer} {describe(at)}", style: Style { reverse: at == selected })
    }
  })
}
