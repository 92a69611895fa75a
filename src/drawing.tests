import ./sketch { board_of, floor_of }

fn picture(draw: fn(edit Frame)) -> Text {
  var frame = Frame.new((40, 12))
  draw(edit frame)
  frame.text().lines().map(line => line.trim_end()).join("\n").trim_end()
}

test "the paints can be told apart without color" {
  grid = Grid { tile_width: 3, tile_height: 1 }
  expect picture((edit frame) => draw_floor(edit frame, grid, floor_of("rby/..r"))) == """
    ┌───┬───┬───┐
    │ ▲ │ ≈ │ ● │
    ├───┼───┼───┤
    │   │   │ ▲ │
    └───┴───┴───┘
    """
}

test "the cube shows its top and its sides, and doesn't hide its tile's paint" {
  shown = board_of(".r/..", 1, 0, Cube { top: :yellow, north: :blue, west: :yellow })
  expect picture(
    (edit frame) => draw_board(edit frame, Grid { tile_width: 9, tile_height: 3 }, shown)
  ) == """
    ┌─────────┬─────────┐
    │         │ ▲╔≈≈≈╗▲ │
    │         │ ▲● ● ║▲ │
    │         │ ▲╚═══╝▲ │
    ├─────────┼─────────┤
    │         │         │
    │         │         │
    │         │         │
    └─────────┴─────────┘
    """
}

test "so it does on the smallest tiles" {
  shown = board_of("../b.", 0, 1, Cube { top: :red, south: :red, east: :yellow })
  expect picture(
    (edit frame) => draw_board(edit frame, Grid { tile_width: 7, tile_height: 1 }, shown)
  ) == """
    ┌───────┬───────┐
    │       │       │
    ├──╔═╗──┼───────┤
    │ ≈║▲●≈ │       │
    └──╚▲╝──┴───────┘
    """
}

fn net_picture(shown: Cube, tile_width: Int) -> Text {
  picture((edit frame) => draw_net(edit frame, Grid { tile_width, tile_height: 1 }, shown))
}

test "the unfolded cube has each of the six faces in its place" {
  expect net_picture(Cube { north: :red, west: :blue, top: :yellow }, 7) == """
            ┌───────┐
            │↑    ▲ │
    ┌───────┼───────┼───────┬───────┐
    │←    ≈ │base   │→      │top  ● │
    └───────┼───────┼───────┴───────┘
            │↓      │
            └───────┘
    """
  expect net_picture(Cube { south: :red, east: :blue, bottom: :yellow }, 5) == """
          ┌─────┐
          │↑    │
    ┌─────┼─────┼─────┬─────┐
    │←    │base●│→   ≈│top  │
    └─────┼─────┼─────┴─────┘
          │↓   ▲│
          └─────┘
    """
}

test "each paint covers its tile with a color of its own" {
  var frame = Frame.new((13, 5))
  draw_floor(edit frame, Grid { tile_width: 3, tile_height: 1 }, floor_of("rby/..."))
  painted = frame.runs()[1].filter(run => run.style.background != :usual)
  expect painted.map(run => run.text) == [" ▲ ", " ≈ ", " ● "]
  expect Set.of(painted.map(run => run.style.background)).size == 3
}
