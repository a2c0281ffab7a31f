// What's highlighted on the plain: the cursor, an offer or a plan, and the rival's last hut.
import extra/tui { Frame, Style }
import ./app { App }
import ./picture { player_style }

// The frame already has the board on it.
pub fn draw(edit frame: Frame, state: App) {
  board = state.game.board
  mark_rivals_last_hut(edit frame, state)
  match state.focus() {
    :cursor => draw_cursor(edit frame, state)
    :household_offer(household) =>
      picture.draw_household(edit frame, board, household, is_highlighted: true)
    :village_offer(village) => picture.highlight_village(edit frame, board, village)
    :plans(list) => if list.selection() is some(plan) {
      picture.highlight_plan(edit frame, board, plan)
    }
  }
}

// Also highlights what the cursor is on, and marks the plan that you follow.
fn draw_cursor(edit frame: Frame, state: App) {
  board = state.game.board
  if board.household_at(state.cursor) is some(household) {
    picture.draw_reach(edit frame, board, household)
  } else if board.village_at(state.cursor) is some(village) {
    picture.highlight_village(edit frame, board, village)
    mark_rivals_last_hut(edit frame, state)  // The village's fences may have covered it.
  }

  if state.following is :plan(plan) { picture.draw_missing_huts(edit frame, board, plan) }
  picture.draw_brackets(edit frame, state.cursor, "[", "]", Style { bold: true, reverse: true })
}

fn mark_rivals_last_hut(edit frame: Frame, state: App) {
  move = state.game.side(:rival).last_move else return
  picture.draw_brackets(edit frame, move.cell, "(", ")", player_style(:rival))
}
