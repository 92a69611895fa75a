import ./model
import ./reader { Screen }
import ./sketch { board_of, floor_of }

fn picture(draw: fn(edit Frame)) -> Text {
  var frame = Frame.new((40, 12))
  draw(edit frame)
  frame.text().lines().map(line => line.trim_end()).join("\n").trim_end()
}

test "the paints can be told apart without color" {
  grid = Grid { tile_width: 3, tile_height: 1 }
  expect picture((edit frame) => draw_floor(edit frame, grid, floor_of("rby/..r"))) == """
    ┌───┬───┬───┐
    │ ▲ │ ≈ │ ● │
    ├───┼───┼───┤
    │   │   │ ▲ │
    └───┴───┴───┘
    """
}

test "the cube shows its top and its sides, and doesn't hide its tile's paint" {
  shown = board_of(".r/..", 1, 0, Cube { top: :yellow, north: :blue, west: :yellow })
  expect picture(
    (edit frame) => draw_board(edit frame, Grid { tile_width: 9, tile_height: 3 }, shown)
  ) == """
    ┌─────────┬─────────┐
    │         │ ▲╔≈≈≈╗▲ │
    │         │ ▲● ● ║▲ │
    │         │ ▲╚═══╝▲ │
    ├─────────┼─────────┤
    │         │         │
    │         │         │
    │         │         │
    └─────────┴─────────┘
    """
}

test "on the smallest tiles, the cube still shows its top, its sides and its tile's paint" {
  shown = board_of("../b.", 0, 1, Cube { top: :red, south: :red, east: :yellow })
  expect picture(
    (edit frame) => draw_board(edit frame, Grid { tile_width: 7, tile_height: 1 }, shown)
  ) == """
    ┌───────┬───────┐
    │       │       │
    ├──╔═╗──┼───────┤
    │ ≈║▲●≈ │       │
    └──╚▲╝──┴───────┘
    """
}

fn net_picture(shown: Cube, tile_width: Int) -> Text {
  picture((edit frame) => draw_net(edit frame, Grid { tile_width, tile_height: 1 }, shown))
}

test "the unfolded cube has each of the six faces in its place" {
  expect net_picture(Cube { north: :red, west: :blue, top: :yellow }, 7) == """
            ┌───────┐
            │↑    ▲ │
    ┌───────┼───────┼───────┬───────┐
    │←    ≈ │base   │→      │top  ● │
    └───────┼───────┼───────┴───────┘
            │↓      │
            └───────┘
    """
  expect net_picture(Cube { south: :red, east: :blue, bottom: :yellow }, 5) == """
          ┌─────┐
          │↑    │
    ┌─────┼─────┼─────┬─────┐
    │←    │base●│→   ≈│top  │
    └─────┼─────┼─────┴─────┘
          │↓   ▲│
          └─────┘
    """
}

test "each paint covers its tile with a color of its own" {
  var frame = Frame.new((13, 5))
  draw_floor(edit frame, Grid { tile_width: 3, tile_height: 1 }, floor_of("rby/..."))
  painted = frame.runs()[1].filter(run => run.style.background != :usual)
  expect painted.map(run => run.text) == [" ▲ ", " ≈ ", " ● "]
  expect Set.of(painted.map(run => run.style.background)).size == 3
}

fn expect_to_read_back(shown: Board, grid: Grid) {
  var frame = Frame.new((4 * grid.tile_width + 5, 4 * grid.tile_height + 5))
  draw_board(edit frame, grid, shown)

  screen = Screen(frame)
  expect screen.cube_tile((0, 0)) == (shown.spot.column, shown.spot.row)
  expect screen.cube_from_above() == Cube { ..shown.cube, bottom: none }
  expect screen.tiles((0, 0)) == model.grid_of(shown.floor)
}

// Each of the 4,096 ways to paint a cube has a number, with a digit in base 4 for each face.
fn numbered_cube(number: Int) -> Cube {
  paints: List<Paint?> = [none, :red, :blue, :yellow]
  faces = List.filled_by(6, at => paints[(number >> (2 * at)) % 4])
  Cube {
    top: faces[0],
    north: faces[1],
    east: faces[2],
    south: faces[3],
    west: faces[4],
    bottom: faces[5],
  }
}

test "every cube on every tile is drawn where it stands, with the faces that it has" {
  (column, row) = (each(0..4), each(0..4))
  for number in 0..4096 {
    shown = board_of("r.by/.yr./b..r/yb.b", column, row, numbered_cube(number))
    expect_to_read_back(shown, Grid { tile_width: 7, tile_height: 1 })
  }
}

// Between them, these give each face each paint, and no two faces always match.
const assorted_cubes = [
  Cube { north: :red, east: :blue, south: :yellow, bottom: :red },
  Cube { top: :red, north: :blue, east: :yellow, west: :blue, bottom: :yellow },
  Cube { top: :blue, north: :yellow, south: :red, west: :yellow },
  Cube { top: :yellow, east: :red, south: :blue, west: :red, bottom: :blue },
]

test "on larger tiles of any paint, a cube is drawn where it stands, with the faces that it has" {
  tile_height = each(3, 4, 5, 6, 7, 12)
  tiles = "xxxx/xxxx/xxxx/xxxx".replace("x", each(".", "r", "b", "y"))
  for column in 0..4 {
    for row in 0..4 {
      for faces in assorted_cubes {
        shown = board_of(tiles, column, row, faces)
        expect_to_read_back(shown, Grid { tile_width: 2 * tile_height + 3, tile_height })
      }
    }
  }
}

test "every cube is unfolded with the faces that it has" {
  (tile_width, tile_height) = each((5, 1), (7, 1), (9, 2))
  for number in 0..4096 {
    var frame = Frame.new((4 * tile_width + 5, 3 * tile_height + 4))
    draw_net(edit frame, Grid { tile_width, tile_height }, numbered_cube(number))
    expect Screen(frame).cube_unfolded() == numbered_cube(number)
  }
}
