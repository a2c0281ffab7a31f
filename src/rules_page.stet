// The rules, on one screen.
import extra/term_ui as ui
import extra/tui { Run, Style }
import ./game
import ./picture { household_style, village_style }
import ./score

const bold = Style { bold: true }

fn section(title: Str, style: Style, body: Str) {
  ui.styled_text([Run { text: title, style }, Run { text: " {body}".replace("\n", " ") }])
}

pub fn show() {
  ui.label("Rings Made of Rings", style: bold, align: :center)
  section("Huts.", bold, """
    You ({picture.hut_mark(:you)}) and the rival ({picture.hut_mark(:rival)}) take turns building {game.huts_each} huts each.
    You can't build where the rival has more neighbors than you ({picture.outnumbered_mark}), nor the
    rival where you have more ({picture.held_mark}). The higher score at the end wins.
    """)
  section("Households.", Style { ..household_style, bold: true }, """
    Close a ring of your huts around empty ground, and they fuse into one piece. It scores a point
    for each hut and each cell of its yard ({picture.yard_mark}). It's a neighbor of everything within
    2 steps of its fence, or 3 steps if it has 8 huts, or 4 if it has 12.
    """)
  section("Villages.", village_style, """
    Neighboring households of yours are joined by lanes. Close a ring of three or more around empty
    ground, and they fuse into a village. It adds {score.village_factor} times its households' points,
    and {score.village_factor} for each cell of its green ({picture.green_mark}). The yard of a household in a
    village is drawn as {picture.member_mark}, and a loose one keeps {picture.yard_mark}.
    A piece joins only one ring, and nobody builds on a yard or a green. If your move closes several
    rings, you choose one.
    """)
  section("Plans.", bold, """
    p lists the rings that you could soon close if the rival stood still, with their points. Enter
    follows one: build on any {picture.ready_mark} each turn, while a {picture.later_mark} has to wait.
    Tab lists the rival's, and Enter then finds where to block one.
    """)
}
