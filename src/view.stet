// The screen and its keys: the plain, a side panel with the scores, and a line of help.
import extra/term_ui as ui
import extra/tui { Frame, Style }
import ./app { App, Arrow }
import ./game { Refusal }
import ./picture
import ./pieces { Player }
import ./score

const min_columns = 80
const min_rows = picture.height + 1

// Long enough to see your own move before the reply.
const rival_delay = 400ms

const bold = Style { bold: true }

// This runs again after every key or timer, so the state changes only inside handlers.
pub fn show(edit state: App) {
  ui.with_size((columns, rows) => {
    if columns < min_columns or rows < min_rows {
      ui.text(
        "The plain needs a window of {min_columns} by {min_rows}. Enlarge this one, or press q to quit."
      )
      if ui.is_pressed(:char('q')) { ui.quit() }
    } else {
      ui.column(
        height: :fill,
        padding: ((columns - min_columns) / 2, (rows - min_rows) / 2),
        () => play(edit state),
      )
    }
  })
}

fn play(edit state: App) {
  ui.row(height: :fill, gap: 1, () => {
    ui.canvas(width: :fixed(picture.width), (edit frame) => draw_plain(edit frame, state))
    ui.column(width: :fill, gap: 1, () => side_panel(state))
  })

  ui.label(key_help(state), style: Style { dim: true })

  for arrow in Arrow.all {
    (key, letter) = keys_for(arrow)
    if ui.is_pressed(key) or ui.is_pressed(:char(letter)) { state.press_arrow(arrow) }
  }

  if ui.is_pressed(:enter) or ui.is_pressed(:char(' ')) { state.confirm() }
  if ui.is_pressed(:char('q')) { ui.quit() }
  if state.is_rivals_turn() and ui.every("rival", rival_delay) { state.let_rival_act() }
}

table keys_for(arrow: Arrow) -> (tui.Key, Char) {
  :left  => (:left, 'h')
  :down  => (:down, 'j')
  :up    => (:up, 'k')
  :right => (:right, 'l')
}

fn key_help(state: App) -> Text {
  actions = if state.is_choosing() {
    "arrows: another ring   enter: fuse it   "
  } else if state.game.phase is :over {
    "arrows: look around   "
  } else {
    "arrows: move   enter: build   "
  }

  " {actions}q: quit"
}

fn draw_plain(edit frame: Frame, state: App) {
  picture.draw_board(edit frame, state.game.board)
  if state.game.side(:rival).last_move is some(move) {
    picture.draw_brackets(edit frame, move.cell, "(", ")", player_style(:rival))
  }

  match state.game.phase {
    :choosing_household(offers) if state.is_choosing() =>
      picture.draw_household(edit frame, offers[state.offer], is_offer: true)
    :choosing_village(offers) if state.is_choosing() =>
      picture.draw_village(edit frame, offers[state.offer], is_offer: true)
    else =>
      picture.draw_brackets(edit frame, state.cursor, "[", "]", Style { bold: true, reverse: true })
  }
}

fn player_style(player: Player) -> Style {
  Style { color: picture.player_color(player), bold: true }
}

fn side_panel(state: App) {
  ui.label("Rings Made of Rings", style: bold)
  ui.column(() => {
    for player in Player.all { standing(state, player) }
  })

  if state.game.phase is :over {
    ui.text(verdict(state.game.leader()), style: bold)
  } else if state.is_rivals_turn() {
    ui.text("The rival is thinking.")
  } else if state.is_choosing() {
    offer_list(state)
  } else {
    ui.text(
      if state.refusal is some(refusal) { explain(refusal) } else { "Your turn." },
      style: bold,
    )
  }
}

fn standing(state: App, player: Player) {
  name = if player == :you { "You" } else { "Rival ({state.skill.name})" }
  points = "{score.total(state.game.board, player)}"
  ui.label(
    "{picture.hut_mark(player)} {name.pad_end(18)}{points.pad_start(4)}",
    style: player_style(player),
  )
  ui.label("  {state.game.side(player).huts_left.with_noun("hut", "huts")} left")
}

table verdict(winner: Player?) -> Str {
  some(:you)   => "Game over. You win!"
  some(:rival) => "Game over. The rival wins."
  none         => "Game over. It's a tie."
}

table explain(refusal: Refusal) -> Str {
  :taken                     => "That ground is taken."
  :outnumbered               => "The rival has more neighbors there than you."
  :not_now or :no_such_offer => "You can't do that now."
}

fn offer_list(state: App) {
  count = state.game.offer_count()
  level = if state.game.phase is :choosing_village(_) { "village" } else { "household" }
  ui.text("Choose a {level}: {state.offer + 1} of {count}", style: bold)
  _ = ui.list(
    "offers",
    count,
    state.offer,
    takes_focus: false,
    offer => ui.label(describe_offer(state, offer)),
  )
}

fn describe_offer(state: App, offer: Size) -> Text {
  match state.game.phase {
    :choosing_household(offers) => {
      household = offers[offer]
      "{household.huts().size} huts, reach {household.reach()}: +{score.of_household(household)}"
    }
    :choosing_village(offers) => {
      village = offers[offer]
      "{village.members.size} households: +{score.of_village(state.game.board, village)}"
    }
    :building | :over => panic("nothing is on offer")
  }
}
