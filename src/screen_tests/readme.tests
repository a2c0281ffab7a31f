// The example that README.md starts with.
import ../game
import ../grid
import ../helpers/seats { Seat, first_screen }

test "README.md's example runs as shown, wherever the rival builds" {
  var seat = first_screen()
  lines = seat.press("2kkkkhhhhh").lines().map(line => "{line}")
  for at, corner in ["  ·   ·   ·   ·", "", "    ·  [·]  ·", "", "  ·   ·   ·   ·"] {
    expect lines[1 + at].starts_with(corner)
  }

  _ = seat.press("\r")
  for cell in grid.all_cells.filter(reply => game.may_build(seat.state.game.board, :rival, reply)) {
    var replied = Seat.of(seat.state)
    expect replied.reply(cell).contains("[●]") and replied.plain().text().contains("(▲)")
    expect replied.panel()[2..10] == [
      "● You                  0",
      "39 huts left",
      "▲ Rival (keen)         0",
      "39 huts left",
      "",
      "Your turn.",
      "",
      "Your hut.",
    ]
  }
}
