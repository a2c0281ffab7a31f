// The side panel: the scores, and below them the news, the offers or a list of plans.
import extra/term_ui as ui
import extra/tui { Run, Style }
import ./app { App, PlanList }
import ./game { Refusal }
import ./hints
import ./outcome
import ./picture { player_style }
import ./pieces { Player }
import ./score

const lines_per_page = 10
const bold = Style { bold: true }

pub fn show(state: App) {
  ui.label("Rings Made of Rings", style: bold)
  ui.column(() => {
    for player in Player.all { standing(state, player) }
  })

  match state.focus() {
    :cursor => status_and_news(state)
    :household_offer(household) => {
      offer_list(state, "household")
      if outcome.of(state.game.board, household).village is not none {
        ui.text("This one closes a village!", style: picture.village_style)
      }
    }
    :village_offer(_) => offer_list(state, "village")
    :plans(list) => plan_list(list)
  }
}

fn standing(state: App, player: Player) {
  name = if player == :you { "You" } else { "Rival ({state.skill.name})" }
  points = "{score.total(state.game.board, player)}"
  ui.label(
    "{picture.hut_mark(player)} {name.pad_end(18)}{points.pad_start(4)}",
    style: player_style(player),
  )
  ui.label("  {state.game.side(player).huts_left.with_noun("hut", "huts")} left")
}

fn status_and_news(state: App) {
  ui.text(status(state), style: bold)

  // At their longest, these leave no room for gaps between them.
  ui.column(height: :fill, () => {
    for player in Player.all {
      if hints.about_last_move(state.game, player) is some(news) {
        ui.text(news, style: player_style(player))
      }
    }

    ui.text(hints.about_cell(state.game, state.cursor))
  })

  ui.column(legend)
}

fn status(state: App) -> Str {
  if state.game.phase is :over { return verdict(state.game.leader()) }
  if state.is_rivals_turn() { return "The rival is thinking." }
  if state.refusal is some(refusal) { return explain(refusal) }
  if state.following is :spoiled { "Your plan is spoiled." } else { "Your turn." }
}

table verdict(winner: Player?) -> Str {
  some(:you)   => "Game over. You win!"
  some(:rival) => "Game over. The rival wins."
  none         => "Game over. It's a tie."
}

table explain(refusal: Refusal) -> Str {
  :taken                     => "That ground is taken."
  :outnumbered               => "The rival has more neighbors there than you."
  :not_now or :no_such_offer => panic("in an unfinished game, only a hut can be refused")
}

fn legend() {
  ui.styled_text([
    Run { text: "─ household {picture.yard_mark} yard ", style: picture.household_style },
    Run { text: "{picture.lane_mark} lane", style: picture.lane_style(:you) },
  ])
  ui.label("│ village   {picture.green_mark} green", style: picture.village_style)
  ui.label("{picture.member_mark} yard in a village", style: picture.village_style)
  ui.label("{picture.outnumbered_mark} you're outnumbered", style: picture.outnumbered_style)
  ui.label("{picture.held_mark} the rival is outnumbered", style: picture.held_style)
  ui.label("({picture.hut_mark(:rival)}) the rival's last hut", style: player_style(:rival))
}

fn offer_list(state: App, level: Str) {
  count = state.game.offer_count()
  ui.text("Choose a {level}:\n{state.offer + 1} of {count}", style: bold)
  paged_list(count, state.offer, offer => hints.about_offer(state.game, offer))
}

fn plan_list(list: PlanList) {
  if list.plans.is_empty() { return ui.text(no_plans(list.owner), style: bold) }

  ui.text("{plans_title(list.owner)}: {list.selected + 1} of {list.plans.size}", style: bold)
  paged_list(list.plans.size, list.selected, at => hints.about_plan(list.plans[at]))

  // A full page leaves room for just two more lines.
  if list.failed_to_block { return ui.text("You can't build on that ring.", style: bold) }
  ui.column(() => {
    ui.label("{picture.ready_mark} can come first", style: player_style(list.owner))
    ui.label("{picture.later_mark} has to wait", style: player_style(list.owner))
  })
}

table plans_title(owner: Player) -> Str {
  :you   => "Your plans"
  :rival => "Rival's plans"
}

table no_plans(owner: Player) -> Str {
  :you   => "You have no plans."
  :rival => "The rival has no plans."
}

// These are plain labels, because a `ui.list` would keep the up and down arrows for itself.
fn paged_list(count: Size, selected: Size, describe: fn(Size) -> Text) {
  first = selected - selected % lines_per_page
  ui.column(() => {
    for at in first..min(first + lines_per_page, count) {
      pointer = if at == selected { ">" } else { " " }
      ui.label("{pointer} {describe(at)}", style: Style { reverse: at == selected })
    }
  })
}
