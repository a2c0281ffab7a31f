// The rules, on one screen.
import extra/term_ui as ui
import extra/tui { Run, Style }
import ./game
import ./picture { household_style, village_style }
import ./rival
import ./score

const bold = Style { bold: true }

fn section(title: Str, style: Style, body: Str) {
  ui.styled_text([Run { text: title, style }, Run { text: " {body}".replace("\n", " ") }])
}

pub fn show() {
  // At 80 by 24, there's no room for a gap below the title.
  ui.column(() => {
    ui.label("Rings Made of Rings", style: bold, align: :center)
    section("Huts.", bold, """
      You ({picture.hut_mark(:you)}) and the rival ({picture.hut_mark(:rival)}) take turns building {game.huts_each} huts each.
      You can't build where the rival has more neighbors than you ({picture.outnumbered_mark}), nor the
      rival where you have more ({picture.held_mark}). Press s to pass instead. The rival passes if it
      has at most {rival.most_huts_held_back} huts left and nobody has a plan. The game ends once each of you
      has just passed or can't build. The higher score wins. Leftover huts score nothing.
      If no more huts would be built after your pass, s asks whether to end the game.
      """)
  })

  section("Households.", Style { ..household_style, bold: true }, """
    A ring of your huts around empty ground fuses into one piece. It scores a point
    for each hut and each cell of its yard ({picture.yard_mark}). It's a neighbor of everything within
    2 steps of its fence, or 3 if it has 8 huts, or 4 if 12.
    """)
  section("Villages.", village_style, """
    Lanes join your neighboring households. A ring of three or more around empty
    ground fuses into a village. It adds {score.village_factor} times its households' points,
    and {score.village_factor} for each cell of its green ({picture.green_mark}). The yard of a household in a
    village is drawn as {picture.member_mark}, not {picture.yard_mark}.
    A piece joins only one ring, and nobody builds on a yard or a green. If your move closes several
    rings, you choose one.
    """)
  section("Plans.", bold, """
    p lists the rings that you could soon close if the rival stood still, with their points. Enter
    follows one: build on any {picture.ready_mark} each turn, while a {picture.later_mark} has to wait.
    Tab lists the rival's, and Enter then finds where to block one.
    """)
}
