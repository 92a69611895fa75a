// A Session runs the view with no terminal.
import ./floor { Spot }
import ./puzzle { Puzzle }
import ./sketch { board_of, floor_of }

const up = "\x1b[A"
const down = "\x1b[B"
const right = "\x1b[C"
const left = "\x1b[D"

// Types these keys, and returns the text on the screen.
fn type_keys(edit state: App, keys: Str, size: (Int, Int) = (80, 24)) -> Text {
  var session = ui.Session.new(size)
  session.send_keys(keys)
  frame = session.render((edit provider) => with ui.View = edit provider { show(edit state) })
  frame.text().lines().map(line => line.trim_end()).join("\n")
}

fn app_with(start: Str, pattern: Str) -> App {
  var state = App(0)
  state.game = Game(
    Puzzle.solved_within(board_of(start, 0, 0), floor_of(pattern), 9) else panic("no solution")
  )
  state
}

// Par is 4: right, down, right, up.
fn screen_after(keys: Str, size: (Int, Int) = (80, 24)) -> Text {
  var state = app_with(".r./b../..y", "..r/b../..y")
  type_keys(edit state, keys, size)
}

test "the screen has the floor, the pattern and the unfolded cube" {
  expect screen_after(right + down, (72, 22)) == """
     Rolling Paint Cube                           Level 1   Moves 2   Par 4

     Floor                                  Pattern
    ┌───────────┬───────────┬───────────┐  ┌───┬───┬───┐
    │           │           │           │  │   │   │ ▲ │
    │           │           │           │  ├───┼───┼───┤
    │           │           │           │  │ ≈ │   │   │
    │           │           │           │  ├───┼───┼───┤
    ├───────────┼───────────┼───────────┤  │   │   │ ● │
    │ ≈ ≈ ≈ ≈ ≈ │  ╔▲▲▲▲▲╗  │           │  └───┴───┴───┘
    │ ≈ ≈ ≈ ≈ ≈ │  ║     ║  │           │
    │ ≈ ≈ ≈ ≈ ≈ │  ║     ║  │           │   Cube, unfolded
    │ ≈ ≈ ≈ ≈ ≈ │  ╚═════╝  │           │          ┌───────┐
    ├───────────┼───────────┼───────────┤          │↑    ▲ │
    │           │           │ ● ● ● ● ● │  ┌───────┼───────┼───────┬───────┐
    │           │           │ ● ● ● ● ● │  │←      │base   │→      │top    │
    │           │           │ ● ● ● ● ● │  └───────┼───────┼───────┴───────┘
    │           │           │ ● ● ● ● ● │          │↓      │
    └───────────┴───────────┴───────────┘          └───────┘

                                  1 tile to go
             ←↑↓→ roll  u undo  r restart  n new  1-9 level  q quit
    """
}

test "each arrow rolls the cube its own way" {
  var state = app_with(".r./.../...", "..r/.../...")
  _ = type_keys(edit state, down + right + left + up)
  expect state.game.moves == [:south, :east, :west, :north]
}

test "the status line says what the last roll did" {
  expect screen_after(right).contains("Lifted  ▲    1 tile to go")
  expect screen_after(right + left + right).contains("Laid  ▲    2 tiles to go")

  var state = app_with(".rb/.../y..", "..r/.../...")
  expect type_keys(edit state, right + down + right + up).contains("Swapped  ▲  for  ≈ ")
}

test "a finished floor compares the moves with par" {
  route = right + down + right + up
  expect screen_after(route).contains("Perfect! Solved in 4 moves, which is par.")
  expect screen_after(down + up + down + up + route)
    .contains("Solved in 8 moves, 4 over the par of 4.")
}

fn status_line(screen: Str) -> Text {
  lines = screen.lines()
  lines[lines.size - 2].trim()
}

test "only a win in par is perfect, and any other says how far over it was" {
  (route, expected) = each(
    (right + down, "Perfect! Solved in 2 moves, which is par."),
    (down + right + up, "Solved in 3 moves, 1 over the par of 2."),
    (down + up + right + down, "Solved in 4 moves, 2 over the par of 2."),
    (down + up + down + right + up, "Solved in 5 moves, 3 over the par of 2."),
    ((down + up).repeat(60) + right + down, "Solved in 122 moves, 120 over the par of 2."),
    // Neither a bump nor a move that was taken back counts against the player.
    (up + left + down + "u" + right + down, "Perfect! Solved in 2 moves, which is par."),
    (down + right + up + "r" + right + down, "Perfect! Solved in 2 moves, which is par."),
  )

  var state = app_with(".r./.r.", ".../...")
  expect status_line(type_keys(edit state, route)) == expected
}

test "u undoes a move and r restarts, in either case" {
  expect screen_after(right + down + each("u", "U", "\x7f")) == screen_after(right)
  expect screen_after(right + down + each("r", "R", "uuu")) == screen_after("")
}

test "a window that's too small says so, and the game is still there afterward" {
  var state = app_with(".r./.../...", "..r/.../...")
  expect type_keys(edit state, right, (30, 8)).contains("Enlarge the window")
  expect type_keys(edit state, "").contains("Moves 1")
}

fn keys_for(route: [Direction]) -> Text {
  route.map(direction => [up, right, down, left][Int(direction)]).join("")
}

test "the pictures fit the smallest windows that README.md names, before a win and after it" {
  size = each((80, 14), (54, 22), (61, 22), (62, 22))
  var state = App(0)
  expect type_keys(edit state, "{each(1..=9)}", size).contains("Cube, unfolded")

  won = type_keys(edit state, keys_for(state.game.puzzle.solution), size)
  expect won.contains("Cube, unfolded") and won.contains("Perfect!")
  help = won.lines().last() else ""
  expect help.trim().starts_with("Enter next") and help.ends_with("q quit")
}

test "no size of window is a problem" (columns: u8, rows: u8) {
  expect not screen_after(right, (columns, rows)).contains("?")
}

test "Enter goes to the next level, but only from a finished floor" {
  var state = app_with(".r./.../...", "..r/.../...")
  expect type_keys(edit state, right + "\r").contains("Level 1   Moves 1")
  expect type_keys(edit state, down + right + up).contains("Enter next level")
  expect type_keys(edit state, "\r").contains("Level 2   Moves 0")
}

test "a digit chooses a level, and n deals another puzzle there" {
  var state = App(0)
  number = each(1..=9)
  expect type_keys(edit state, "{number}").contains("Level {number}   Moves 0")

  before = state.game.puzzle
  expect type_keys(edit state, right + left + "n").contains("Level {number}   Moves 0")
  expect state.game.puzzle != before
}

test "n never deals the puzzle that it replaces" {
  var state = App(0)
  for _ in 0..2000 {
    before = state.game.puzzle
    state.deal_at(:one)
    expect state.game.puzzle != before
  }
}

// The paint whose mark is on the first row of this area, between these of its columns.
fn paint_shown(cells: [List<Char>], area: drawing.Area, from: Int, to: Int) -> Paint? {
  glyphs = cells[area.top][area.left + from..area.left + to]
  [('▲', Paint.red), ('≈', :blue), ('●', :yellow)].filter(pair => glyphs.has(pair.0)).first()?.1
}

type Keystroke = arrow(Direction) | undo | restart | another
type Keystrokes = List<Keystroke> where it.size <= 40

test "after any keys, the marks on the screen are the game's paints" (
  seed: Int,
  keystrokes: Keystrokes,
) {
  (columns, rows) = each((80, 24), (80, 14), (54, 24), (132, 43))
  var keys = Text(each("3", "5", "8")), state = App(seed)
  for keystroke in keystrokes {
    keys.add(match keystroke {
      :arrow(direction) => [up, right, down, left][Int(direction)]
      :undo => "u"
      :restart => "r"
      :another => "n"
    })
  }

  screen = type_keys(edit state, keys, (columns, rows))
  cells = screen.lines()[2..].map(line => line.pad_end(columns).char_list())
  (tiled, pattern, faces) =
    (state.game.board.floor, state.game.puzzle.pattern, state.game.board.cube)
  places = layout.fit(tiled.columns, tiled.rows, columns, rows - 4) else panic("no layout")
  for spot in tiled.spots() {
    expect paint_shown(cells, places.floor.tile(spot), 0, 2) == tiled.paint_at(spot)
    expect paint_shown(cells, places.pattern.tile(spot), 0, 2) == pattern.paint_at(spot)
  }

  net = [(1, 0), (0, 1), (1, 1), (2, 1), (3, 1), (1, 2)].map(((column, row)) => {
    paint_shown(cells, places.net.tile(Spot { column, row }), 0, places.net.tile_width)
  })

  expect net == [faces.north, faces.west, faces.bottom, faces.east, faces.top, faces.south]
}
