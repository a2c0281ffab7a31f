// The line of help at the bottom of the screen.
import ../helpers/positions { after_building, three_huts }
import ../helpers/seats { Seat }

test "the help line offers s wherever it offers to build, and isn't cut off" {
  var seat = Seat(after_building(three_huts))
  (keys, can_build) = each(("", true), ("s", true), ("p\r", true), ("p\rs", true), ("p", false))
  help = copy seat.press(keys).lines()[23]
  expect ["enter: build", "s: pass", "q: quit"].all(words => help.contains(words) == can_build)
}
