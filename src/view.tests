import ./driver { Window }
import ./sketch { three_paints }

test "the screen has the floor, the pattern and the unfolded cube" {
  var window = Window.playing(three_paints())
  window.resize((72, 22))
  expect window.press("→↓") == """
     Rolling Paint Cube                           Level 1   Moves 2   Par 4
     h hint  s par route
     Floor                                  Pattern
    ┌───────────┬───────────┬───────────┐  ┌───┬───┬───┐
    │           │           │           │  │   │   │ ▲ │
    │           │           │           │  ├───┼───┼───┤
    │           │           │           │  │ ≈ │   │   │
    │           │           │           │  ├───┼───┼───┤
    ├───────────┼───────────┼───────────┤  │   │   │ ● │
    │ ≈ ≈ ≈ ≈ ≈ │  ╔▲▲▲▲▲╗  │           │  └───┴───┴───┘
    │ ≈ ≈ ≈ ≈ ≈ │  ║     ║  │           │
    │ ≈ ≈ ≈ ≈ ≈ │  ║     ║  │           │   Cube, unfolded
    │ ≈ ≈ ≈ ≈ ≈ │  ╚═════╝  │           │          ┌───────┐
    ├───────────┼───────────┼───────────┤          │↑    ▲ │
    │           │           │ ● ● ● ● ● │  ┌───────┼───────┼───────┬───────┐
    │           │           │ ● ● ● ● ● │  │←      │base   │→      │top    │
    │           │           │ ● ● ● ● ● │  └───────┼───────┼───────┴───────┘
    │           │           │ ● ● ● ● ● │          │↓      │
    └───────────┴───────────┴───────────┘          └───────┘

                                  1 tile to go
             ←↑↓→ roll  u undo  r restart  n new  1-9 level  q quit
    """
}

test "the first game in README.md goes as it says, whatever the deal" (seed: Int) {
  var window = Window(seed)
  for _ in 0..4 {
    advice = window.status_after("h")
    ["Hint:", "roll", arrow, ..] = advice.words().list() else panic("there's no arrow in {advice}")
    _ = window.press(arrow.trim_suffix("."))
  }

  expect window.status_after("") == "Solved in 4 moves, which is par, with 4 hints."
  expect window.press("\r").contains("Level 2   Moves 0")
}
