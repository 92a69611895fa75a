import ./driver { Window }
import ./sketch { three_paints }

test "the screen has the floor, the pattern and the unfolded cube" {
  var window = Window.playing(three_paints())
  window.resize((72, 22))
  expect window.press("→↓") == """
     Rolling Paint Cube                           Level 1   Moves 2   Par 4
     h hint  s par route
     Floor                                  Pattern
    ┌───────────┬───────────┬───────────┐  ┌───┬───┬───┐
    │           │           │           │  │   │   │ ▲ │
    │           │           │           │  ├───┼───┼───┤
    │           │           │           │  │ ≈ │   │   │
    │           │           │           │  ├───┼───┼───┤
    ├───────────┼───────────┼───────────┤  │   │   │ ● │
    │ ≈ ≈ ≈ ≈ ≈ │  ╔▲▲▲▲▲╗  │           │  └───┴───┴───┘
    │ ≈ ≈ ≈ ≈ ≈ │  ║     ║  │           │
    │ ≈ ≈ ≈ ≈ ≈ │  ║     ║  │           │   Cube, unfolded
    │ ≈ ≈ ≈ ≈ ≈ │  ╚═════╝  │           │          ┌───────┐
    ├───────────┼───────────┼───────────┤          │↑    ▲ │
    │           │           │ ● ● ● ● ● │  ┌───────┼───────┼───────┬───────┐
    │           │           │ ● ● ● ● ● │  │←      │base   │→      │top    │
    │           │           │ ● ● ● ● ● │  └───────┼───────┼───────┴───────┘
    │           │           │ ● ● ● ● ● │          │↓      │
    └───────────┴───────────┴───────────┘          └───────┘

                                  1 tile to go
             ←↑↓→ roll  u undo  r restart  n new  1-9 level  q quit
    """
}
