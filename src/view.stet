// Lays out the screen: the rules, or the plain and its side panel, above a line of help.
import extra/term_ui as ui
import extra/tui { Style }
import ./app { App }
import ./highlights
import ./keys
import ./panel
import ./picture
import ./questions
import ./rival { Skill }
import ./rules_page

const min_columns = 80
const min_rows = picture.height + 1

const bold = Style { bold: true }

// This runs again after every key or timer, so the state changes only inside handlers.
pub fn show(edit state: App) {
  ui.with_size((columns, rows) => {
    if columns < min_columns or rows < min_rows {
      ui.text(
        "The plain needs a window of {min_columns} by {min_rows}. Enlarge this one, or press q to quit."
      )
      keys.quit_at_q(edit state)
    } else {
      padding = ((columns - min_columns) / 2, (rows - min_rows) / 2)
      ui.column(height: :fill, padding: padding, () => {
        if state.page is :welcome | :rules {
          rules_and_menu(edit state)
        } else {
          plain_and_panel(edit state)
        }
      })
    }
  })

  questions.show(edit state)
}

fn rules_and_menu(edit state: App) {
  ui.column(height: :fill, gap: 1, padding: (1, 0), () => {
    rules_page.show()
    choices = Skill.all.map(skill => "{keys.skill_key(skill)}: {skill.name}").join("   ")
    ui.label("Pick a rival for a new game.   {choices}", style: bold, align: :center)
  })

  show_help_line(state)
  keys.on_rules_page(edit state)
}

fn plain_and_panel(edit state: App) {
  ui.row(height: :fill, gap: 1, () => {
    ui.canvas(width: :fixed(picture.width), (edit frame) => {
      picture.draw_board(edit frame, state.game.board)
      highlights.draw(edit frame, state)
    })

    ui.column(width: :fill, gap: 1, () => panel.show(state))
  })

  show_help_line(state)
  keys.in_game(edit state)
}

fn show_help_line(state: App) {
  ui.label(" {keys.help_line(state)}", style: Style { dim: true })
}
