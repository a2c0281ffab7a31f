// Moving the cursor.
import random
import ../grid { Cell }
import ../helpers/positions { after_both_build, at, huts_around }
import ../helpers/seats { Seat, down, left, right, up }

// Returns where the cursor is after each of these keys.
fn Seat.walk(edit self, keys: Str) -> List<Cell> {
  var path = List<Cell>()
  for key in keys.chars {
    _ = @press("{key}")
    path.push(@state.cursor)
  }

  path
}

// Following your first plan puts the cursor on (23, 3), and blocking the rival's on (23, 7).
fn seat_with_plans_at_the_edge() -> Seat {
  yours = huts_around([at(22, 2)]).filter(hut => hut != at(23, 3))
  Seat(after_both_build(yours, [at(20, 8), at(21, 9), at(23, 9), at(0, 0), at(0, 10)]))
}

test "the keys reach every cell" {
  var seat = Seat()
  for cell in grid.all_cells { seat.go_to(cell) }
}

test "opposite arrows undo each other" {
  var seat = Seat()
  start = seat.state.cursor
  _ = seat.press(up + left + up)
  expect seat.state.cursor != start
  _ = seat.press(down + right + down)
  expect seat.state.cursor == start
}

test "up and down keep to the last column, until left or right moves the cursor" {
  var seat = Seat()
  expect seat.walk("kllllll").last() == at(24, 4)
  match each(0..3) {
    0 => expect seat.walk("kj") == [at(23, 3), at(24, 4)]
    1 => expect seat.walk("jjjjjj")
      == [at(23, 5), at(24, 6), at(23, 7), at(24, 8), at(23, 9), at(24, 10)]
    else => expect seat.walk("khlj") == [at(23, 3), at(21, 3), at(23, 3), at(22, 4)]
  }
}

test "from the end of a short row, up leans to the left" {
  var seat = Seat()
  expect seat.walk("lllllk")[4..] == [at(23, 5), at(22, 4)]
}

test "up and down keep to the column where anything else last moved the cursor" {
  set_time_limit(120s)
  others = ["h", "l", "p\r", "p\t\r", "\r", "s", "??", "qn", "n2y"]
  var rng = random.new(1), seen = Set<(Text, Bool)>()
  for first in grid.all_cells + List.filled(100, at(24, 4)) {
    var seat = seat_with_plans_at_the_edge(), start = first
    seat.go_to(first)
    for _ in 0..12 {
      from = seat.state.cursor
      if rng.below(3) == 0 {
        keys = others[rng.below(others.size)]
        _ = seat.press(keys)
        if seat.session.has_quit() or seat.state.page is not :plain or seat.state.is_choosing() {
          break
        }

        has_moved = seat.state.cursor != from
        if grid.x_of(start) == 24 and grid.x_of(from) == 23 { seen.add((keys, has_moved)) }
        if has_moved { start = seat.state.cursor }
        continue
      }

      (key, rows) = [("k", -1), ("j", 1)][rng.below(2)]
      row = grid.row_of(from) + rows
      x = grid.x_of(start)
      beside = if x % 2 == 0 and x < 24 { x + 1 } else { x - 1 }
      expected = grid.cell_at(if (row - grid.row_of(start)) % 2 == 0 { x } else { beside }, row)
      expect seat.walk(key) == [expected else from]
    }
  }

  // Beside the last column, each kind of key has moved the cursor, and has left it where it was.
  expect ["h", "p\r", "p\t\r", "n2y"].all(keys => seen.has((keys, true)))
  expect ["l", "p\r", "\r", "s", "??", "qn"].all(keys => seen.has((keys, false)))
}
