// These tests run the real main on a fake terminal. Time is simulated, so waiting takes no time.
import sockets { FakeSignals }
import system { FakeEnv, FakeLog, FakeStdin, FakeStdout }
import unix { FakeTerminal }
import extra/tui

with Env = FakeEnv.new(),
  Log = FakeLog.new(),
  Signals = FakeSignals.new(),
  Stdin = FakeStdin { input: [], stays_open: true },
  Stdout, Console = FakeStdout.new(),
  Terminal = FakeTerminal.new()

// Returns what was on the screen just before the program put the terminal back.
fn last_screen() -> Text {
  output = Stdout.out
  var pane = tui.Pane.new(80, 24, 0)
  _ = pane.push(output.cut_bytes("\x1b[?1049l").0)
  pane.frame(0).text()
}

test "q quits, and the terminal is put back" {
  // If the q were lost, the program would rightly keep running.
  run_as_written()
  Stdin.after(1s, "2 ")
  Stdin.after(2s, "qy")
  expect main() == 0 and Terminal.mode is :normal
  expect Stdout.out.contains("39 huts left")
}

test "Ctrl-C quits at once on every page, and isn't a success" {
  set_time_limit(120s)
  run_as_written()

  // At each comma, you wait for the rival. It has too few huts to outlast 41 passes.
  (keys, words) = each(
    ("", "Pick a rival"),
    ("2 ", "Your hut."),
    ("2 ?", "esc: back to your game"),
    ("2 ,p", "You have no plans."),
    ("2 q", "Leave this game unfinished?"),
    ("2 ?1", "Give up this game and start another?"),
    ("2" + ",s".repeat(41), "Pass and end the game?"),
  )
  var delay = 0s
  for burst in keys.split(',') {
    delay += 1s
    if not burst.is_empty() { Stdin.after(delay, burst) }
  }

  Stdin.after(delay + 100ms, "\x03")
  expect main() == 130 and last_screen().contains(words)
}

test "the terminal is put back after SIGTERM" {
  run_as_written()  // If the signal were lost, the program would rightly keep running.
  Signals.after(1s, :term)
  _ = main()
  expect Terminal.mode is :normal and Signals.exit_signal == :term
}

test "it says so if there's no terminal" {
  Terminal.attached = false
  expect main() == 1 and Log.lines.any(line => line.contains("can't use the terminal"))
}
