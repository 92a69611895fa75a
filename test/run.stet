// Plays the built program, PROGRAM, on a terminal of its own. Like a person, it knows only what's
// on the screen.
import exec
import net
import settings
import tasks
import extra/tui
import /src/board { Board }
import /src/cube { Cube, Direction, Paint }
import /src/deal { Level }
import /src/drawing { Grid }
import /src/floor { Floor }
import /src/layout
import /src/search

const puzzles = 50
const toured_puzzles = 10
const columns = 80
const rows = 24

// A wait that a player would notice. The average is judged, so that one stall on a busy machine
// doesn't fail the test.
const max_average_wait = 250ms

// Above the pictures are the header and a row of keys, and below them the status and more keys.
const rows_above = 2
const rows_below = 2

table arrow(direction: Direction) -> Str {
  :north => "\x1b[A"
  :south => "\x1b[B"
  :east  => "\x1b[C"
  :west  => "\x1b[D"
}

// Plays the program's output on `screen`, which is a terminal emulator, until that shows `text`.
fn wait_for(terminal: net.Conn, edit screen: tui.Pane, text: Str) {
  while not screen.frame(0).text().contains(text) {
    output = tasks.limit_waits(10s, () => terminal.next()) catch _ { none }
    _ = screen.push(output else panic("it didn't show {text}, but {screen.frame(0).text()}"))
  }
}

fn read_floor(cells: [List<Char>], grid: Grid, level: Level) -> Floor {
  var seen = Floor.bare(level.columns, level.rows)
  for spot in seen.spots() {
    tile = grid.tile(spot)
    glyph = "{cells[tile.top][tile.left + 1]}"
    seen = seen.painted(spot, Paint.all.filter(paint => drawing.mark(paint) == glyph).first())
  }

  seen
}

// Reads the start and the pattern of a fresh puzzle.
fn read_puzzle(screen: tui.Pane, level: Level) -> (Board, Floor) {
  text = screen.frame(0).text()
  cells = text.lines()[rows_above..].map(line => line.pad_end(columns).char_list())
  places = layout.fit(level.columns, level.rows, columns, rows - rows_above - rows_below)
    else panic("no layout")

  tiled = read_floor(cells, places.floor, level)
  under_cube = tiled.spots().filter(spot => {
    tile = places.floor.tile(spot)
    cells[tile.top][tile.left + 2] == '╔'
  })

  [spot] = under_cube else panic("there isn't one cube in {text}")

  (Board { floor: tiled, cube: Cube {}, spot }, read_floor(cells, places.pattern, level))
}

// Solves the puzzle on the screen in the par that the screen gives.
fn solve(terminal: net.Conn, edit screen: tui.Pane, level: Level, max_par: Size) {
  (start, pattern) = read_puzzle(screen, level)
  route = search.shortest_route(start, pattern, max_par)
    else panic("there's no way to solve {screen.frame(0).text()}")
  wait_for(terminal, edit screen, "Level {level.number()}   Moves 0   Par {route.size}")
  for direction in route { terminal.add(arrow(direction).bytes) }
  wait_for(terminal, edit screen, "Perfect!")
}

fn status_line(screen: tui.Pane) -> Text {
  screen.frame(0).text().lines()[rows - rows_below].trim()
}

// Types these keys, and then opens and closes the route, to see that they've all been handled.
fn play_keys(terminal: net.Conn, edit screen: tui.Pane, keys: Str) {
  terminal.add((keys + "s").bytes)
  wait_for(terminal, edit screen, "my game")
  terminal.add("s".bytes)
  wait_for(terminal, edit screen, "r restart")
}

// Paces up and down the puzzle for over 1,000 moves, and then does as each hint says.
fn follow_hints(terminal: net.Conn, edit screen: tui.Pane) {
  for _ in 0..11 {
    play_keys(terminal, edit screen, (arrow(:south) + arrow(:north)).repeat(50))
  }

  var hints = 0, waiting = 0s
  while not status_line(screen).starts_with("Solved") {
    asked = Clock.monotonic()
    terminal.add("h".bytes)
    wait_for(terminal, edit screen, if hints == 0 { "a par route." } else { "to go." })
    waiting += Clock.monotonic() - asked
    hints += 1

    keys = match status_line(screen).words().list() {
      ["Hint:", "undo", count, ..] => "u".repeat(count.to_int() else panic("{count} is no number"))
      ["Hint:", "roll", "←.", ..] => arrow(:west)
      ["Hint:", "roll", "↑.", ..] => arrow(:north)
      ["Hint:", "roll", "↓.", ..] => arrow(:south)
      ["Hint:", "roll", "→.", ..] => arrow(:east)
      else => panic("{status_line(screen)} is no hint")
    }

    play_keys(terminal, edit screen, keys)
  }

  wait_for(terminal, edit screen, "which is par, with {hints} hints.")
  if waiting / hints > max_average_wait { panic("a hint took {waiting / hints} on average") }
}

// Takes the cube around all the bare tiles of some level 9 puzzles, and wins from the last.
fn try_every_start(terminal: net.Conn, edit screen: tui.Pane) {
  var tabs = 0, waiting = 0s
  for _ in 0..toured_puzzles {
    play_keys(terminal, edit screen, "9")
    (dealt, pattern) = read_puzzle(screen, :nine)
    bare = dealt.floor.spots().filter(spot => dealt.floor.paint_at(spot) is none)
    first = bare.find(dealt.spot) else panic("the cube is on a painted tile")
    for step in 1..bare.size {
      asked = Clock.monotonic()
      play_keys(terminal, edit screen, "\t")
      waiting += Clock.monotonic() - asked
      tabs += 1

      expected = Board { ..dealt, spot: bare[(first + step) % bare.size] }
      if read_puzzle(screen, :nine) != (expected, pattern) {
        panic("Tab went wrong in {screen.frame(0).text()}")
      }
    }

    // The dealt start is at most six tiles away, and each costs at most two moves.
    solve(terminal, edit screen, :nine, Level.nine.max_par + 12)
  }

  if waiting / tabs > max_average_wait { panic("Tab took {waiting / tabs} on average") }
}

fn main() {
  program = settings.program("PROGRAM") else panic("PROGRAM isn't set")
  options = exec.Start {
    input: :terminal,
    output: :terminal,
    rows,
    columns,
    input_permit: exec.any_input(),
  }

  :started(child) = exec.start(program, options) else panic("it didn't start")
  terminal = Exec.stream(child, :input) else panic("it has no terminal")
  var screen = tui.Pane.new(columns, rows, 0)

  // Go up through every level, and then stay on the last, whose deals take longest.
  var level = Level.one, dealing = 0s
  for _ in 0..puzzles {
    // This line is drawn after the pictures, so they're complete once it's there.
    asked = Clock.monotonic()
    wait_for(terminal, edit screen, "The face that lands")
    dealing += Clock.monotonic() - asked

    solve(terminal, edit screen, level, level.max_par)
    terminal.add("\r".bytes)
    level = level.next()
  }

  // The last puzzle comes back finished, from behind the deals that stray keys make.
  terminal.add("862".bytes)
  wait_for(terminal, edit screen, "Level 2   Moves 0")
  for shown in ["Level 6   Moves 0", "Level 8   Moves 0", "Level 9   Moves 0", "Perfect!"] {
    terminal.add("p".bytes)
    wait_for(terminal, edit screen, shown)
  }

  terminal.add("9".bytes)
  follow_hints(terminal, edit screen)
  try_every_start(terminal, edit screen)

  terminal.add("q".bytes)

  // Read to the end, since it can't end while the terminal's buffer is full.
  while tasks.limit_waits(10s, () => terminal.next()) is not none {}
  if not exec.wait_for_end(child) is :exited(0) { panic("it didn't end cleanly") }
  if dealing / puzzles > max_average_wait { panic("a deal took {dealing / puzzles} on average") }
}
