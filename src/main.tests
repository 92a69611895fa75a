// These tests run the real main on a fake terminal. Time is simulated, so waiting takes no time.
import sockets { FakeSignals }
import system { FakeEnv, FakeLog, FakeStdin, FakeStdout }
import unix { FakeTerminal }
import extra/tui

with Env = FakeEnv.new(),
  Log = FakeLog.new(),
  Signals = FakeSignals.new(),
  Stdin = FakeStdin { input: [], stays_open: true },
  Stdout, Console = FakeStdout.new(),
  Terminal = FakeTerminal.new()

test "q quits in either case, and the terminal is put back" {
  // If the q were lost, the program would rightly keep running.
  run_as_written()
  Stdin.after(1s, "r")
  Stdin.after(2s, each("q", "Q"))
  expect main() == 0 and Terminal.mode is :normal
  expect Stdout.out.contains("Pattern")
}

// Runs the game, types these keys and then q, and returns all that it drew.
fn drawn_in_a_run(keys: Str) -> Text {
  start = Stdout.out.size
  Stdin.after(1s, keys)
  Stdin.after(2s, "q")
  expect main() == 0
  Stdout.out[start..].utf8_lossy()
}

test "each run starts at level 1, and deals its own puzzles" {
  run_as_written()

  // Level 1 has so few puzzles that two runs could share one by chance.
  (first, second) = (drawn_in_a_run("7"), drawn_in_a_run("7"))
  expect first != second
  expect second.contains("Level 1")
}

// Wherever the cube is, at least two of these roll it.
const arrows = "\x1b[A\x1b[C\x1b[B\x1b[D"

const leave_screen = "\x1b[?1049l"

// Runs the game for a minute, and returns what's on the screen when q is pressed.
fn last_screen() -> Text {
  Stdin.after(1m, "q")
  expect main() == 0

  var screen = tui.Pane.new(80, 24, 0)
  _ = screen.push(Stdout.out.cut_bytes(leave_screen).0)
  screen.frame(0).text()
}

test "arrows that arrive with a deal don't roll a cube that doesn't fit" {
  run_as_written()
  Terminal.rows = 12
  Stdin.after(1s, "9" + arrows + "pp" + arrows)
  screen = last_screen()
  expect screen.contains("Enlarge the window") and screen.contains("Level 9   Moves 0")
}

test "arrows that were pressed behind the message aren't played once it's gone" {
  run_as_written()
  Terminal.after(1s, 30, 8)
  Signals.after(1s, :winch)
  Stdin.after(2s, arrows)
  Terminal.after(3s, 80, 24)
  Signals.after(3s, :winch)
  screen = last_screen()
  expect screen.contains("Pattern") and screen.contains("Level 1   Moves 0")
}

// A terminal's signal and its keys come by different ways, so a key can overtake the signal.
test "an arrow is judged by the window as it is, even before the signal of a resize comes" {
  run_as_written()
  Terminal.after(1s, 30, 8)
  Stdin.after(2s, each("\x1b[A", "\x1b[B"))  // At most one of these bumps the edge.
  Signals.after(3s, :winch)
  Terminal.after(4s, 80, 24)
  Signals.after(4s, :winch)
  expect last_screen().contains("Level 1   Moves 0")
}

test "restart does nothing in a window that has grown, until the pictures have been drawn there" {
  run_as_written()
  Stdin.after(1s, arrows)
  Terminal.after(2s, 30, 8)
  Signals.after(2s, :winch)
  Terminal.after(3s, 80, 24)
  Stdin.after(4s, "r")
  Signals.after(5s, :winch)
  screen = last_screen()
  expect screen.contains("Pattern") and not screen.contains("Moves 0")
}

test "Tab reaches the game through the real event loop, unless it's pressed behind the message" {
  run_as_written()
  rows = each(24, 8)
  Stdin.after(1s, "h")
  Terminal.after(2s, 80, rows)
  Signals.after(2s, :winch)
  Stdin.after(3s, "\t")
  Terminal.after(4s, 80, 24)
  Signals.after(4s, :winch)
  expect last_screen().contains("Hint:") == (rows == 8)
}

test "Ctrl-C isn't a success" {
  run_as_written()
  Terminal.rows = each(24, 8)  // It works behind the message too.
  Stdin.after(1s, "\x03")
  expect main() == 130
}

test "Ctrl-C and Q put the terminal back while an open route is behind the message" {
  run_as_written()
  (key, exit_code) = each(("\x03", 130), ("Q", 0))
  Stdin.after(1s, "s ")
  Terminal.after(2s, 30, 8)
  Signals.after(2s, :winch)
  Stdin.after(3s, key)
  expect main() == exit_code and Terminal.mode is :normal
  expect Stdout.out.contains("Enlarge the window") and Stdout.out.contains(leave_screen)
}

test "the terminal is put back after SIGTERM" {
  run_as_written()  // If the signal were lost, the program would rightly keep running.
  Signals.after(1s, :term)
  _ = main()
  expect Terminal.mode is :normal and Signals.exit_signal == :term
}

test "with no terminal, the program says so and exits with 1" {
  Terminal.attached = false
  expect main() == 1 and Log.lines.any(line => line.contains("can't use the terminal"))
}
