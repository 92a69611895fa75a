import ./driver { Window }
import ./sketch { puzzle_of, three_paints }

test "the status line says what the last roll did" {
  var window = Window.playing(three_paints())
  expect window.status_after("→") == "Lifted  ▲    1 tile to go"
  expect window.status_after("←→") == "Laid  ▲    2 tiles to go"

  window = Window.playing(puzzle_of(".rb/.../y..", 0, 0, "..r/.../..."))
  expect window.status_after("→↓→↑").starts_with("Swapped  ▲  for  ≈ ")
}

test "a finished floor compares the moves with par" {
  (route, expected) = each(
    ("→↓→↑", "Perfect! Solved in 4 moves, which is par."),
    ("↓↑↓↑→↓→↑", "Solved in 8 moves, 4 over the par of 4."),
  )

  var window = Window.playing(three_paints())
  expect window.status_after(route) == expected
}

test "only a win in par is perfect, and any other says how far over it was" {
  (route, expected) = each(
    ("→↓", "Perfect! Solved in 2 moves, which is par."),
    ("↓→↑", "Solved in 3 moves, 1 over the par of 2."),
    ("↓↑→↓", "Solved in 4 moves, 2 over the par of 2."),
    ("↓↑↓→↑", "Solved in 5 moves, 3 over the par of 2."),
    ("↓↑".repeat(60) + "→↓", "Solved in 122 moves, 120 over the par of 2."),
    // Neither a bump nor a move that was taken back counts against the player.
    ("↑←↓u→↓", "Perfect! Solved in 2 moves, which is par."),
    ("↓→↑r→↓", "Perfect! Solved in 2 moves, which is par."),
  )

  var window = Window.playing(puzzle_of(".r./.r.", 0, 0, ".../..."))
  expect window.status_after(route) == expected
}

test "a win has one move in the singular, and a thousand as the header does" {
  var window = Window.playing(puzzle_of(".r./.../...", 0, 0, ".../.../..."))
  (keys, expected) = each(
    ("→", "Perfect! Solved in 1 move, which is par."),
    ("h→", "Solved in 1 move, which is par, with 1 hint."),
    ("↓↑".repeat(500) + "→", "Solved in 1001 moves, 1000 over the par of 1."),
  )
  expect window.status_after(keys) == expected
}
