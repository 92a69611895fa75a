// Hints and the route as a player meets them, and how they count against a win.
import ./driver { Window, has_board, status_line }
import ./sketch { four_ways }

test "h names the next roll, and stays through a bump but not a move" {
  var window = Window.playing(four_ways())
  hinted = window.press("h")
  expect status_line(hinted) == "Hint: roll ←. 5 moves to go." and hinted.contains("Moves 0")
  expect window.press("H↓") == hinted
  expect not window.press("←").contains("Hint")
  expect window.status_after("↑↑→h") == "Hint: roll ↓. 1 move to go."

  won = window.press("↓")
  expect status_line(won) == "Solved in 5 moves, which is par, with 2 hints."
  expect window.press("h") == won
  expect window.status_after("u↓") == "Solved in 5 moves, which is par, with 2 hints."
}

test "h follows whichever par route I'm on, or says how far back one is" {
  var window = Window.playing(four_ways())
  expect window.status_after("↑←↓" + each("h", "H")) == "Hint: roll →. 2 moves to go."

  lost = window.press("r↑→↓←h")
  expect status_line(lost) == "Hint: undo 3 moves to get back on a par route."
  expect lost.contains("Moves 4")
  expect window.status_after("uuuh") == "Hint: roll ←. 4 moves to go."
}

test "a hint stays through each key that takes no move back and keeps the puzzle in hand" {
  var window = Window.playing(four_ways())
  hinted = window.press("h")
  expect window.press(each("u", "\x08", "r", "p", "\r", " ")) == hinted
}

test "a hint goes when a move is taken back, the puzzle leaves my hand or the route opens" {
  var window = Window.playing(four_ways())
  expect window.press("np←h").contains("Hint")
  expect not window.press(each("u", "\x08", "r", "n", "np", "3p", "p", "pp", "ss")).contains("Hint")
}

test "a hint counts against its puzzle through restart and the line, and against no other" {
  var window = Window.playing(four_ways())
  expect window.status_after("←→h") == "Hint: undo 1 move to get back on a par route."
  expect window.status_after("←↑↑→↓") == "Solved in 7 moves, 2 over par, with 1 hint."
  expect window.status_after("rnp↑←↓→↑") == "Solved in 5 moves, which is par, with 1 hint."

  _ = window.press(each("n", "\r", "p"))
  expect window.status_after(window.solution()).starts_with("Perfect!")
}

test "s opens the route to step through, and then returns me to my own game" {
  var window = Window.playing(four_ways())
  own = window.press("→")
  opened = window.press(each("s", "S"))
  expect status_line(opened) == "Par route: move 0 of 5" and opened.contains("Moves 1")
  expect has_board(window.screen(), "..r/r../..r", (1, 2), none)
  for key in "u←↑↓→h".chars { expect window.press("{key}") == opened }

  expect window.status_after("  ") == "Par route: move 2 of 5"
  expect has_board(window.screen(), "..r/.../..r", (0, 1), :red)

  last = window.press("    ")
  expect status_line(last) == "Par route: move 5 of 5" and not last.contains("Solved")
  expect has_board(window.screen(), "..r/.r./..r", (1, 1), none)
  expect window.press("\r") == last
  expect window.status_after(each("\x7f", "\x08", "u")) == "Par route: move 4 of 5"
  expect window.press("r") == opened

  expect window.press("s") == own
  expect has_board(window.screen(), "..r/r../...", (2, 2), :red)
  expect window.status_after("u←↑↑→↓") == "Solved in 5 moves, which is par, route shown."
}

test "a stray s costs nothing, and watching after a win counts only for a later one" {
  var window = Window.playing(four_ways())
  perfect = "Perfect! Solved in 5 moves, which is par."
  expect window.status_after("ss ↑←↑→↓") == perfect
  expect window.status_after("s s") == perfect
  expect window.status_after("np") == perfect
  expect window.status_after(each("u↓", "r↑←↑→↓"))
    == "Solved in 5 moves, which is par, route shown."
}

test "a deal closes the route, and my own game goes into the line" {
  var window = Window.playing(four_ways())
  dealt = window.press("←→hs 3")
  expect dealt.contains("Level 3   Moves 0") and not dealt.contains("Par route:")
  expect window.status_after(window.solution()).starts_with("Perfect!")

  back = window.press("p")
  expect back.contains("Moves 2") and status_line(back) == "2 tiles to go"
  expect window.status_after("←↑↑→↓") == "Solved in 7 moves, 2 over par, route shown."
}

test "Enter, and p with an empty line, leave the route open, and it always opens at move 0" {
  var window = Window.playing(four_ways())
  stepped = window.press("←↑↑→↓s  ")
  expect window.press(each("\r", "p")) == stepped
  expect window.status_after(each("ss", "nps", "npsp ps")) == "Par route: move 0 of 5"
}
