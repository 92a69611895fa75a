// A Session runs the view with no terminal.
import ./cube { Cube }
import ./driver { Window, asks_for_room, has_pictures, status_line }
import ./model
import ./puzzle { Puzzle }
import ./reader { Screen }
import ./sketch { five_starts, floor_of, four_ways, puzzle_of }

const up = "\x1b[A"
const down = "\x1b[B"
const right = "\x1b[C"
const left = "\x1b[D"

fn render_after(edit state: App, keys: Str, size: (Int, Int)) -> Frame {
  var session = ui.Session.new(size)
  session.send_keys(keys)
  session.render((edit provider) => with ui.View = edit provider { show(edit state, size) })
}

// Types these keys, and returns the text on the screen.
fn type_keys(edit state: App, keys: Str, size: (Int, Int) = (80, 24)) -> Text {
  render_after(edit state, keys, size).text().lines().map(line => line.trim_end()).join("\n")
}

fn app_with(start: Str, pattern: Str) -> App {
  var state = App(0)
  state.game = Game(puzzle_of(start, 0, 0, pattern))
  state
}

// Par is 4: right, down, right, up.
fn screen_after(keys: Str, size: (Int, Int) = (80, 24)) -> Text {
  var state = app_with(".r./b../..y", "..r/b../..y")
  type_keys(edit state, keys, size)
}

test "the screen has the floor, the pattern and the unfolded cube" {
  expect screen_after(right + down, (72, 22)) == """
     Rolling Paint Cube                           Level 1   Moves 2   Par 4
     h hint  s par route
     Floor                                  Pattern
    ┌───────────┬───────────┬───────────┐  ┌───┬───┬───┐
    │           │           │           │  │   │   │ ▲ │
    │           │           │           │  ├───┼───┼───┤
    │           │           │           │  │ ≈ │   │   │
    │           │           │           │  ├───┼───┼───┤
    ├───────────┼───────────┼───────────┤  │   │   │ ● │
    │ ≈ ≈ ≈ ≈ ≈ │  ╔▲▲▲▲▲╗  │           │  └───┴───┴───┘
    │ ≈ ≈ ≈ ≈ ≈ │  ║     ║  │           │
    │ ≈ ≈ ≈ ≈ ≈ │  ║     ║  │           │   Cube, unfolded
    │ ≈ ≈ ≈ ≈ ≈ │  ╚═════╝  │           │          ┌───────┐
    ├───────────┼───────────┼───────────┤          │↑    ▲ │
    │           │           │ ● ● ● ● ● │  ┌───────┼───────┼───────┬───────┐
    │           │           │ ● ● ● ● ● │  │←      │base   │→      │top    │
    │           │           │ ● ● ● ● ● │  └───────┼───────┼───────┴───────┘
    │           │           │ ● ● ● ● ● │          │↓      │
    └───────────┴───────────┴───────────┘          └───────┘

                                  1 tile to go
             ←↑↓→ roll  u undo  r restart  n new  1-9 level  q quit
    """
}

test "each arrow rolls the cube its own way" {
  var state = app_with(".r./.../...", "..r/.../...")
  _ = type_keys(edit state, down + right + left + up)
  expect state.game.moves == [:south, :east, :west, :north]
}

test "the status line says what the last roll did" {
  expect screen_after(right).contains("Lifted  ▲    1 tile to go")
  expect screen_after(right + left + right).contains("Laid  ▲    2 tiles to go")

  var state = app_with(".rb/.../y..", "..r/.../...")
  expect type_keys(edit state, right + down + right + up).contains("Swapped  ▲  for  ≈ ")
}

test "a finished floor compares the moves with par" {
  route = right + down + right + up
  expect screen_after(route).contains("Perfect! Solved in 4 moves, which is par.")
  expect screen_after(down + up + down + up + route)
    .contains("Solved in 8 moves, 4 over the par of 4.")
}

test "only a win in par is perfect, and any other says how far over it was" {
  (route, expected) = each(
    (right + down, "Perfect! Solved in 2 moves, which is par."),
    (down + right + up, "Solved in 3 moves, 1 over the par of 2."),
    (down + up + right + down, "Solved in 4 moves, 2 over the par of 2."),
    (down + up + down + right + up, "Solved in 5 moves, 3 over the par of 2."),
    ((down + up).repeat(60) + right + down, "Solved in 122 moves, 120 over the par of 2."),
    // Neither a bump nor a move that was taken back counts against the player.
    (up + left + down + "u" + right + down, "Perfect! Solved in 2 moves, which is par."),
    (down + right + up + "r" + right + down, "Perfect! Solved in 2 moves, which is par."),
  )

  var state = app_with(".r./.r.", ".../...")
  expect status_line(type_keys(edit state, route)) == expected
}

test "u undoes a move and r restarts, in either case" {
  expect screen_after(right + down + each("u", "U", "\x7f")) == screen_after(right)
  expect screen_after(right + down + each("r", "R", "uuu")) == screen_after("")
}

test "Backspace undoes a move on a terminal that sends it as Ctrl-H" {
  expect screen_after(right + down + "\x08") == screen_after(right)
}

test "no other key changes the game or ends it" {
  var state = App(0)
  _ = type_keys(edit state, "n")
  _ = roll(edit state)
  (before, line) = (state.game, state.line)

  var session = ui.Session.new((80, 24))
  session.send_keys("abcdefgijklmotvwxyzABCDEFGIJKLMOTVWXYZ0 :/?é\t\x1b[H\x1b[3~\x1b")
  _ = session.render((edit provider) => with ui.View = edit provider { show(edit state, (80, 24)) })
  expect state.game == before and state.level == :one and not session.has_quit()
  expect state.line == line
}

fn keys_for(route: [Direction]) -> Text {
  route.map(direction => [up, right, down, left][Int(direction)]).join("")
}

// Types the next arrows of the solution, which can't bump the edge.
fn roll(edit state: App, times: Size = 1, size: (Int, Int) = (80, 24)) -> Text {
  done = state.game.moves.size
  type_keys(edit state, keys_for(state.game.puzzle.solution[done..done + times]), size)
}

test "Tab is named just while it works, and cuts off no picture and no other key" {
  var fresh = App(0)
  fresh.deal_at(each(Level.one, :four, :nine))
  var moved = copy fresh, watching = copy fresh
  _ = roll(edit moved)
  _ = type_keys(edit watching, "s")

  // Pictures first fit somewhere in these ranges, at every level.
  for columns in 36..=80 {
    for rows in 10..=24 {
      screen = type_keys(edit fresh, "", (columns, rows))
      after_move = type_keys(edit moved, "", (columns, rows))
      expect has_pictures(screen) == has_pictures(after_move)
      expect screen.count("Tab") == Int(has_pictures(screen)) and not after_move.contains("Tab")
      expect not type_keys(edit watching, "", (columns, rows)).contains("Tab")
      if not has_pictures(screen) { continue }

      expect screen.contains("Tab move start") and screen.contains("h hint  s par route")
      expect screen.contains("  p previous puzzle") == after_move.contains("  p previous puzzle")
      expect screen.words().list().join(" ").contains(own_keys)
      expect status_row(screen, "The face") == status_row(after_move, "to go")
    }
  }
}

fn status_row(screen: Str, words: Str) -> Int {
  screen.lines().find_where(line => line.contains(words)) else panic("there's no {words}")
}

const own_keys = "←↑↓→ roll u undo r restart n new 1-9 level q quit"
const route_keys = "Space forward u back r rewind s my game q quit"

test "h names the next roll, and stays through a bump but not a move" {
  var window = Window.playing(four_ways())
  hinted = window.press("h")
  expect status_line(hinted) == "Hint: roll ←. 5 moves to go." and hinted.contains("Moves 0")
  expect window.press("H↓") == hinted
  expect not window.press("←").contains("Hint")
  expect window.status_after("↑↑→h") == "Hint: roll ↓. 1 move to go."

  won = window.press("↓")
  expect status_line(won) == "Solved in 5 moves, which is par, with 2 hints."
  expect window.press("h") == won
  expect window.status_after("u↓") == "Solved in 5 moves, which is par, with 2 hints."
}

test "h follows whichever par route I'm on, or says how far back one is" {
  var window = Window.playing(four_ways())
  expect window.status_after("↑←↓" + each("h", "H")) == "Hint: roll →. 2 moves to go."

  lost = window.press("r↑→↓←h")
  expect status_line(lost) == "Hint: undo 3 moves to get back on a par route."
  expect lost.contains("Moves 4")
  expect window.status_after("uuuh") == "Hint: roll ←. 4 moves to go."
}

test "a hint stays through each key that takes no move back and keeps the puzzle in hand" {
  var window = Window.playing(four_ways())
  hinted = window.press("h")
  expect window.press(each("u", "\x08", "r", "p", "\r", " ")) == hinted
}

test "a hint goes when a move is taken back, the puzzle leaves my hand or the route opens" {
  var window = Window.playing(four_ways())
  expect window.press("np←h").contains("Hint")
  expect not window.press(each("u", "\x08", "r", "n", "np", "3p", "p", "pp", "ss")).contains("Hint")
}

test "a hint counts against its puzzle through restart and the line, and against no other" {
  var window = Window.playing(four_ways())
  expect window.status_after("←→h") == "Hint: undo 1 move to get back on a par route."
  expect window.status_after("←↑↑→↓") == "Solved in 7 moves, 2 over par, with 1 hint."
  expect window.status_after("rnp↑←↓→↑") == "Solved in 5 moves, which is par, with 1 hint."

  _ = window.press(each("n", "\r", "p"))
  expect window.status_after(window.solution()).starts_with("Perfect!")
}

test "a win has one move in the singular, and a thousand as the header does" {
  var state = app_with(".r./.../...", ".../.../...")
  (keys, expected) = each(
    (right, "Perfect! Solved in 1 move, which is par."),
    ("h" + right, "Solved in 1 move, which is par, with 1 hint."),
    ((down + up).repeat(500) + right, "Solved in 1001 moves, 1000 over the par of 1."),
  )
  expect status_line(type_keys(edit state, keys)) == expected
}

// Whether the screen has this floor, with the cube on this tile and this paint on its base.
fn has_board(screen: Screen, picture: Str, tile: (Int, Int), base: Paint?) -> Bool {
  corner = screen.corner_under("Floor")
  screen.tiles(corner) == model.grid_of(floor_of(picture))
    and screen.cube_tile(corner) == tile
    and screen.cube_unfolded().bottom == base
}

test "s opens the route to step through, and then returns me to my own game" {
  var window = Window.playing(four_ways())
  own = window.press("→")
  opened = window.press(each("s", "S"))
  expect status_line(opened) == "Par route: move 0 of 5" and opened.contains("Moves 1")
  expect has_board(window.screen(), "..r/r../..r", (1, 2), none)
  for key in "u←↑↓→h".chars { expect window.press("{key}") == opened }

  expect window.status_after("  ") == "Par route: move 2 of 5"
  expect has_board(window.screen(), "..r/.../..r", (0, 1), :red)

  last = window.press("    ")
  expect status_line(last) == "Par route: move 5 of 5" and not last.contains("Solved")
  expect has_board(window.screen(), "..r/.r./..r", (1, 1), none)
  expect window.press("\r") == last
  expect window.status_after(each("\x7f", "\x08", "u")) == "Par route: move 4 of 5"
  expect window.press("r") == opened

  expect window.press("s") == own
  expect has_board(window.screen(), "..r/r../...", (2, 2), :red)
  expect window.status_after("u←↑↑→↓") == "Solved in 5 moves, which is par, route shown."
}

test "a stray s costs nothing, and watching after a win counts only for a later one" {
  var window = Window.playing(four_ways())
  perfect = "Perfect! Solved in 5 moves, which is par."
  expect window.status_after("ss ↑←↑→↓") == perfect
  expect window.status_after("s s") == perfect
  expect window.status_after("np") == perfect
  expect window.status_after(each("u↓", "r↑←↑→↓"))
    == "Solved in 5 moves, which is par, route shown."
}

test "a deal closes the route, and my own game goes into the line" {
  var window = Window.playing(four_ways())
  dealt = window.press("←→hs 3")
  expect dealt.contains("Level 3   Moves 0") and not dealt.contains("Par route:")
  expect window.status_after(window.solution()).starts_with("Perfect!")

  back = window.press("p")
  expect back.contains("Moves 2") and status_line(back) == "2 tiles to go"
  expect window.status_after("←↑↑→↓") == "Solved in 7 moves, 2 over par, route shown."
}

test "Enter, and p with an empty line, leave the route open, and it always opens at move 0" {
  var window = Window.playing(four_ways())
  stepped = window.press("←↑↑→↓s  ")
  expect window.press(each("\r", "p")) == stepped
  expect window.status_after(each("ss", "nps", "npsp ps")) == "Par route: move 0 of 5"
}

// Whether the floor of `five_starts` is as it was dealt, with a clean cube on this tile and no
// moves.
fn starts_at(screen: Screen, tile: (Int, Int)) -> Bool {
  has_board(screen, ".r./.rr/..r", tile, none)
    and screen.cube_unfolded() == Cube {}
    and screen.words(0).contains("Level 1 Moves 0")
}

test "Tab sets the cube down on each bare tile in turn, and then where it was" {
  var window = Window.playing(five_starts())
  dealt = window.text()
  for tile in [(0, 0), (2, 0), (0, 1), (0, 2), (1, 2)] {
    _ = window.press("\t")
    expect starts_at(window.screen(), tile)
  }

  expect window.text() == dealt
  expect window.press("\x1b[Z") == dealt  // Shift-Tab isn't Tab.
}

test "Tab does nothing after a move, and undo and restart return to the tile that I chose" {
  var window = Window.playing(five_starts())
  rolled = window.press("\t→")
  expect has_board(window.screen(), ".../.rr/..r", (1, 0), :red)
  expect not rolled.contains("Tab") and window.press("\t") == rolled

  expect window.press("u").contains("Tab move start")
  expect starts_at(window.screen(), (0, 0))
  _ = window.press("\t←↓r")
  expect starts_at(window.screen(), (2, 0))
}

test "a win in par from the tile that I chose is perfect, and Tab then does nothing" {
  var window = Window.playing(five_starts())
  won = window.press("\t→↓→←→↑")
  expect status_line(won) == "Perfect! Solved in 6 moves, which is par."
  expect window.press("\t") == won
}

test "par, the hint and the route are those of the tile that I chose" {
  var window = Window.playing(five_starts())
  _ = window.press("\t".repeat(each(1..=4)))
  Puzzle { start, pattern, .. } = window.state.game.puzzle
  par = model.fewest_moves(start, pattern, 12) else panic("no solution")
  route = model.winning_routes(model.model_of(start), model.grid_of(pattern), par)[0]
  expect window.screen().words(0).ends_with("Par {par}")
  expect window.status_after("h") == "Hint: roll {arrow_mark(route[0])}. {par} moves to go."
  expect window.status_after("s") == "Par route: move 0 of {par}"
  expect starts_at(window.screen(), (start.spot.column, start.spot.row))
  expect window.status_after("s" + keys_for(route))
    == "Solved in {par} moves, which is par, with 1 hint."
}

test "Tab takes a hint off the screen, but the help that I've had still counts" {
  var window = Window.playing(five_starts())
  expect window.status_after("h") == "Hint: roll ↑. 6 moves to go."
  expect not window.press("\t").contains("Hint")
  expect window.status_after("→↓→←→↑") == "Solved in 6 moves, which is par, with 1 hint."

  window = Window.playing(five_starts())
  expect window.status_after("s s\t→↓→←→↑") == "Solved in 6 moves, which is par, route shown."
}

test "the tile that I chose stays with its puzzle in the line" {
  var window = Window.playing(five_starts())
  _ = window.press("\t\tnp")
  expect starts_at(window.screen(), (2, 0))
  expect window.press("↓").contains("Moves 1")
  _ = window.press("r")
  expect starts_at(window.screen(), (2, 0))
}

test "Tab does nothing with the route open or behind the message, but works after a bump" {
  var window = Window.playing(five_starts())
  _ = window.press("s\ts")
  expect starts_at(window.screen(), (1, 2))

  window.resize((30, 8))
  _ = window.press("\t")
  window.resize((80, 24))
  _ = window.text()
  expect starts_at(window.screen(), (1, 2))

  _ = window.press("↓\t")
  expect starts_at(window.screen(), (0, 0))
}
