import ./driver { Window }
import ./sketch { one_paint, three_paints }

test "each arrow rolls the cube its own way" {
  var window = Window.playing(one_paint())
  _ = window.press("↓→←↑")
  expect window.state.game.moves == [:south, :east, :west, :north]
}

test "u undoes a move and r restarts, in either case" {
  var window = Window.playing(three_paints())
  dealt = window.text()
  rolled = window.press("→")
  expect window.press("↓" + each("u", "U", "\x7f")) == rolled
  expect window.press("↓" + each("r", "R", "uuu")) == dealt
}

test "Backspace undoes a move on a terminal that sends it as Ctrl-H" {
  var window = Window.playing(three_paints())
  rolled = window.press("→")
  expect window.press("↓\x08") == rolled
}

test "no other key changes the game or ends it" {
  var window = Window()
  _ = window.press("n")
  _ = window.roll()
  (before, line) = (window.state.game, window.state.line)

  _ = window.press("abcdefgijklmotvwxyzABCDEFGIJKLMOTVWXYZ0 :/?é\t\x1b[H\x1b[3~\x1b")
  expect window.state.game == before and window.state.level == :one and not window.has_quit()
  expect window.state.line == line
}
