// A Session runs the view with no terminal.
import ./cube { Cube }
import ./driver { Window, asks_for_room, has_pictures, status_line }
import ./sketch { five_starts, floor_of, four_ways, puzzle_of }

const up = "\x1b[A"
const down = "\x1b[B"
const right = "\x1b[C"
const left = "\x1b[D"

fn render_after(edit state: App, keys: Str, size: (Int, Int)) -> Frame {
  var session = ui.Session.new(size)
  session.send_keys(keys)
  session.render((edit provider) => with ui.View = edit provider { show(edit state, size) })
}

// Types these keys, and returns the text on the screen.
fn type_keys(edit state: App, keys: Str, size: (Int, Int) = (80, 24)) -> Text {
  render_after(edit state, keys, size).text().lines().map(line => line.trim_end()).join("\n")
}

fn app_with(start: Str, pattern: Str) -> App {
  var state = App(0)
  state.game = Game(puzzle_of(start, 0, 0, pattern))
  state
}

// Par is 4: right, down, right, up.
fn screen_after(keys: Str, size: (Int, Int) = (80, 24)) -> Text {
  var state = app_with(".r./b../..y", "..r/b../..y")
  type_keys(edit state, keys, size)
}

test "the screen has the floor, the pattern and the unfolded cube" {
  expect screen_after(right + down, (72, 22)) == """
     Rolling Paint Cube                           Level 1   Moves 2   Par 4
     h hint  s par route
     Floor                                  Pattern
    ┌───────────┬───────────┬───────────┐  ┌───┬───┬───┐
    │           │           │           │  │   │   │ ▲ │
    │           │           │           │  ├───┼───┼───┤
    │           │           │           │  │ ≈ │   │   │
    │           │           │           │  ├───┼───┼───┤
    ├───────────┼───────────┼───────────┤  │   │   │ ● │
    │ ≈ ≈ ≈ ≈ ≈ │  ╔▲▲▲▲▲╗  │           │  └───┴───┴───┘
    │ ≈ ≈ ≈ ≈ ≈ │  ║     ║  │           │
    │ ≈ ≈ ≈ ≈ ≈ │  ║     ║  │           │   Cube, unfolded
    │ ≈ ≈ ≈ ≈ ≈ │  ╚═════╝  │           │          ┌───────┐
    ├───────────┼───────────┼───────────┤          │↑    ▲ │
    │           │           │ ● ● ● ● ● │  ┌───────┼───────┼───────┬───────┐
    │           │           │ ● ● ● ● ● │  │←      │base   │→      │top    │
    │           │           │ ● ● ● ● ● │  └───────┼───────┼───────┴───────┘
    │           │           │ ● ● ● ● ● │          │↓      │
    └───────────┴───────────┴───────────┘          └───────┘

                                  1 tile to go
             ←↑↓→ roll  u undo  r restart  n new  1-9 level  q quit
    """
}

test "each arrow rolls the cube its own way" {
  var state = app_with(".r./.../...", "..r/.../...")
  _ = type_keys(edit state, down + right + left + up)
  expect state.game.moves == [:south, :east, :west, :north]
}

test "the status line says what the last roll did" {
  expect screen_after(right).contains("Lifted  ▲    1 tile to go")
  expect screen_after(right + left + right).contains("Laid  ▲    2 tiles to go")

  var state = app_with(".rb/.../y..", "..r/.../...")
  expect type_keys(edit state, right + down + right + up).contains("Swapped  ▲  for  ≈ ")
}

test "a finished floor compares the moves with par" {
  route = right + down + right + up
  expect screen_after(route).contains("Perfect! Solved in 4 moves, which is par.")
  expect screen_after(down + up + down + up + route)
    .contains("Solved in 8 moves, 4 over the par of 4.")
}

test "only a win in par is perfect, and any other says how far over it was" {
  (route, expected) = each(
    (right + down, "Perfect! Solved in 2 moves, which is par."),
    (down + right + up, "Solved in 3 moves, 1 over the par of 2."),
    (down + up + right + down, "Solved in 4 moves, 2 over the par of 2."),
    (down + up + down + right + up, "Solved in 5 moves, 3 over the par of 2."),
    ((down + up).repeat(60) + right + down, "Solved in 122 moves, 120 over the par of 2."),
    // Neither a bump nor a move that was taken back counts against the player.
    (up + left + down + "u" + right + down, "Perfect! Solved in 2 moves, which is par."),
    (down + right + up + "r" + right + down, "Perfect! Solved in 2 moves, which is par."),
  )

  var state = app_with(".r./.r.", ".../...")
  expect status_line(type_keys(edit state, route)) == expected
}

test "u undoes a move and r restarts, in either case" {
  expect screen_after(right + down + each("u", "U", "\x7f")) == screen_after(right)
  expect screen_after(right + down + each("r", "R", "uuu")) == screen_after("")
}

test "Backspace undoes a move on a terminal that sends it as Ctrl-H" {
  expect screen_after(right + down + "\x08") == screen_after(right)
}

test "no other key changes the game or ends it" {
  var state = App(0)
  _ = type_keys(edit state, "n")
  _ = roll(edit state)
  (before, line) = (state.game, state.line)

  var session = ui.Session.new((80, 24))
  session.send_keys("abcdefgijklmotvwxyzABCDEFGIJKLMOTVWXYZ0 :/?é\t\x1b[H\x1b[3~\x1b")
  _ = session.render((edit provider) => with ui.View = edit provider { show(edit state, (80, 24)) })
  expect state.game == before and state.level == :one and not session.has_quit()
  expect state.line == line
}

fn keys_for(route: [Direction]) -> Text {
  route.map(direction => [up, right, down, left][Int(direction)]).join("")
}

// Types the next arrows of the solution, which can't bump the edge.
fn roll(edit state: App, times: Size = 1, size: (Int, Int) = (80, 24)) -> Text {
  done = state.game.moves.size
  type_keys(edit state, keys_for(state.game.puzzle.solution[done..done + times]), size)
}

test "Tab is named just while it works, and cuts off no picture and no other key" {
  var fresh = App(0)
  fresh.deal_at(each(Level.one, :four, :nine))
  var moved = copy fresh, watching = copy fresh
  _ = roll(edit moved)
  _ = type_keys(edit watching, "s")

  // Pictures first fit somewhere in these ranges, at every level.
  for columns in 36..=80 {
    for rows in 10..=24 {
      screen = type_keys(edit fresh, "", (columns, rows))
      after_move = type_keys(edit moved, "", (columns, rows))
      expect has_pictures(screen) == has_pictures(after_move)
      expect screen.count("Tab") == Int(has_pictures(screen)) and not after_move.contains("Tab")
      expect not type_keys(edit watching, "", (columns, rows)).contains("Tab")
      if not has_pictures(screen) { continue }

      expect screen.contains("Tab move start") and screen.contains("h hint  s par route")
      expect screen.contains("  p previous puzzle") == after_move.contains("  p previous puzzle")
      expect screen.words().list().join(" ").contains(own_keys)
      expect status_row(screen, "The face") == status_row(after_move, "to go")
    }
  }
}

fn status_row(screen: Str, words: Str) -> Int {
  screen.lines().find_where(line => line.contains(words)) else panic("there's no {words}")
}

const own_keys = "←↑↓→ roll u undo r restart n new 1-9 level q quit"
const route_keys = "Space forward u back r rewind s my game q quit"

test "a win has one move in the singular, and a thousand as the header does" {
  var state = app_with(".r./.../...", ".../.../...")
  (keys, expected) = each(
    (right, "Perfect! Solved in 1 move, which is par."),
    ("h" + right, "Solved in 1 move, which is par, with 1 hint."),
    ((down + up).repeat(500) + right, "Solved in 1001 moves, 1000 over the par of 1."),
  )
  expect status_line(type_keys(edit state, keys)) == expected
}
