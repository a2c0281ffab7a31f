import ./helpers { add_household, at }
import ./rings

fn village_frame() -> Frame {
  var board = Board.new()
  for yard in [at(3, 1), at(9, 1), at(6, 4)] { add_household(edit board, :you, [yard]) }
  board.fuse_village(rings.villages_closed_by_newest(board)[0])
  board.build_hut(:rival, at(12, 4))
  var frame = Frame.new((30, 13))
  draw_board(edit frame, board)
  frame
}

test "a village is outlined around its households" {
  text = village_frame().text().replace(rising_line, "/").replace(falling_line, `\`)
  expect text.lines() == [
    `     / \ / \     / \ / \`,
    `  • │ ●───● │ • │ ●───● │ •`,
    `   / /     \ \ / /     \ \`,
    `  │ ●   =   ●   ●   =   ● │ •`,
    `   \ \     /     \     / /`,
    `  • │ ●───●   *   ●───● │ •`,
    `     \ / \         / \ /`,
    `    •   • │ ●───● │ •   •   ·`,
    `         / /     \ \`,
    `  •   • │ ●   =   ● │ •   ▲`,
    `         \ \     / /`,
    `    •   • │ ●───● │ •   ·   ×`,
    `           \ / \ /`,
  ]
}

test "each level has its own color" {
  runs = village_frame().runs().flat_map(line => copy line)
  expect runs.filter(run => run.text.contains("─")).all(run => run.style.color == :yellow)
  expect runs.filter(run => run.text.contains("│")).all(run => run.style.color == :magenta)
}
