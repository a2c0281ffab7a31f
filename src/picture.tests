import ./helpers/glyphs { Glyphs, spot_of }
import ./helpers/positions { add_household, at, with_households }
import ./rings

fn village_frame() -> Frame {
  var board = with_households([at(3, 1), at(9, 1), at(6, 4)])
  board.fuse_village(rings.villages_closed_by_newest(board)[0])
  board.build_hut(:rival, at(12, 4))
  var frame = Frame.new((30, 13))
  draw_board(edit frame, board)
  frame
}

test "a village is outlined around its households" {
  text = village_frame().text().replace(rising_line, "/").replace(falling_line, `\`)
  expect text.lines() == [
    `     / \ / \     / \ / \`,
    `  • │ ●───● │ • │ ●───● │ •`,
    `   / /     \ \ / /     \ \`,
    `  │ ●   =   ●   ●   =   ● │ •`,
    `   \ \     /     \     / /`,
    `  • │ ●───●   *   ●───● │ •`,
    `     \ / \         / \ /`,
    `    •   • │ ●───● │ •   •   ·`,
    `         / /     \ \`,
    `  •   • │ ●   =   ● │ •   ▲`,
    `         \ \     / /`,
    `    •   • │ ●───● │ •   ·   ×`,
    `           \ / \ /`,
  ]
}

test "each level has its own color" {
  runs = village_frame().runs().flat_map(line => copy line)
  expect runs.filter(run => run.text.contains("─")).all(run => run.style.color == :yellow)
  expect runs.filter(run => run.text.contains("│")).all(run => run.style.color == :magenta)
}

// Returns the color of the lane's mark beside this cell, if there is one.
fn lane_color(board: Board, cell: Cell) -> Color? {
  var frame = Frame.new((width, height))
  draw_board(edit frame, board)
  (column, line) = spot_of(cell)
  (char, style) = Glyphs(frame).drawn_at((column - 1, line))
  if "{char}" == lane_mark { style.color } else { none }
}

test "a lane has its owner's color, and yours where both run" {
  across = each(Player.all)
  var board = Board.new()
  for yard in [[at(5, 5), at(7, 5)], [at(17, 5), at(19, 5)]] {
    add_household(edit board, across, yard)
  }

  expect lane_color(board, at(11, 5)) == player_color(across)

  add_household(edit board, across.other(), [at(12, 2), at(11, 1), at(13, 1), at(15, 1), at(17, 1)])
  add_household(edit board, across.other(), [at(12, 8)])
  expect lane_color(board, at(12, 4)) == player_color(across.other())
  expect lane_color(board, at(11, 5)) == :cyan
}
