// What the screen shows, and what each key does.
import extra/term_ui as ui
import extra/tui { Frame, Run, Style }
import ./app { App }
import ./drawing { Grid, muted, strong }
import ./floor { Side }
import ./game { Game }
import ./keys
import ./layout { Layout }
import ./status

// `window` is the terminal's columns and rows right now. `ui.with_size` wouldn't do, as it gives
// the size that was last drawn, and a key can arrive between a resize and the next drawing.
pub fn show(edit state: App, window: (Size, Size)) {
  // The cube stays where it is unless places have just been found for the pictures.
  claim before Game.roll(_, _) { last picture_places(_, window) returned some(_) }
  claim before Game.undo(_) { last picture_places(_, window) returned some(_) }
  claim before Game.restart(_) { last picture_places(_, window) returned some(_) }
  claim before Game.move_start(_) { last picture_places(_, window) returned some(_) }

  // Nor is any help given or counted.
  claim before Game.ask_for_hint(_) { last picture_places(_, window) returned some(_) }
  claim before Game.step_forward(_) { last picture_places(_, window) returned some(_) }

  // The view runs again for each key, so one right behind a deal is judged by the new puzzle.
  if picture_places(floor_size(state.game), window) is not none {
    keys.handle_puzzle_keys(edit state.game)
  }

  // These work in a window of any size, so that the player can go to a level that fits.
  keys.handle_leaving_keys(edit state)

  // Where the help has wrapped, its second row has room for Tab, and the row on top may not.
  places = picture_places(floor_size(state.game), window)
  does_tab_work = places is not none and state.game.can_move_start()
  is_wrapped = does_play_help_wrap(window.0)
  var help = key_help(state, window.0)
  if does_tab_work and is_wrapped { help += [Run { text: "  " }] + key_runs([tab_key]) }

  header(state)
  top_help(state, window.0, has_tab: does_tab_work and not is_wrapped)
  pictures(state.game, places)
  ui.styled_text(status.line(state.game), wraps: false, align: :center)
  ui.styled_text(help, align: :center)
}

const tab_key = ("Tab", "move start")

// The header, the row of help under it, and the status line.
const fixed_rows = 3

fn floor_size(current: Game) -> (Side, Side) {
  (current.puzzle.pattern.columns, current.puzzle.pattern.rows)
}

// Returns none if the window is too small to show a floor of this size. It isn't given the game, so
// that nothing the player does with a puzzle can make its pictures come or go.
fn picture_places(tiles: (Side, Side), window: (Size, Size)) -> Layout? {
  (columns, rows) = window

  // No help takes more rows than the one during play, and that wraps at most once in a window
  // that's wide enough for any pictures.
  help_rows = if does_play_help_wrap(columns) { 2 } else { 1 }
  rows_left = try Size.of(rows - fixed_rows - help_rows)
  layout.fit(tiles.0, tiles.1, columns, rows_left)
}

fn header(state: App) {
  ui.row(gap: 3, padding: (1, 0), style: Style { reverse: true }, () => {
    ui.label("Rolling Paint Cube", style: strong, width: :fill)
    ui.label("Level {state.level.number()}")
    ui.label("Moves {state.game.moves.size}")
    ui.label("Par {state.game.puzzle.par()}")
  })
}

fn pictures(current: Game, places: Layout?) {
  if places is some(found) {
    ui.canvas((edit frame) => draw_pictures(edit frame, found, current))
  } else {
    ui.spacer()

    // This floats over the screen, since the header and the help may have left no room for it.
    ui.overlay(:center, width: :fill, () => {
      ui.text("Enlarge the window to play.", style: strong, align: :center)
    })
  }
}

fn draw_pictures(edit frame: Frame, places: Layout, current: Game) {
  shown = current.shown_board()
  draw_title(edit frame, places.floor, "Floor")
  drawing.draw_board(edit frame, places.floor, shown)
  draw_title(edit frame, places.pattern, "Pattern")
  drawing.draw_floor(edit frame, places.pattern, current.puzzle.pattern)
  draw_title(edit frame, places.net, "Cube, unfolded")
  drawing.draw_net(edit frame, places.net, shown.cube)
}

fn draw_title(edit frame: Frame, grid: Grid, title: Str) {
  frame.put(grid.left + 1, grid.top - 1, title, strong)
}

// This row is there even while it's blank, so naming these keys never takes a row from the
// pictures. In the help at the bottom it would, by making that wrap in a narrow window.
fn top_help(state: App, columns: Size, has_tab: Bool) {
  var aids = List<(Str, Str)>()
  if not state.game.is_route_open() {
    if not state.game.is_won() { aids.push(("h", "hint")) }
    aids.push(("s", "par route"))
  }

  if has_tab { aids.push(tab_key) }
  previous = if state.line.is_empty() { List<Run>() } else { key_runs([("p", "previous puzzle")]) }

  // At 54 columns, all four names and the gap before the last leave no room for margins.
  runs = key_runs(aids)
  margin = if has_tab and width_of(runs) + width_of(previous) + 4 > columns { 0 } else { 1 }
  ui.row(height: :fixed(1), padding: (margin, 0), () => {
    ui.styled_text(runs, wraps: false)
    ui.styled_text(previous, wraps: false, align: :right, width: :fill)
  })
}

// This is no wider than any other help, so opening the route never takes a row from the pictures.
fn route_help() -> List<Run> {
  key_runs([("Space", "forward"), ("u", "back"), ("r", "rewind"), ("s", "my game"), ("q", "quit")])
}

fn key_help(state: App, columns: Size) -> List<Run> {
  if state.game.is_route_open() { return route_help() }
  if not state.game.is_won() { return play_help() }

  // The help is longer on a finished floor. If that made it wrap, it would take a row from the
  // pictures, which may have none to spare.
  onward = ("Enter", if state.level.next() == state.level { "next puzzle" } else { "next level" })
  runs = help_runs(onward, has_levels: true)
  if width_of(runs) > columns { return help_runs(onward, has_levels: false) }
  runs
}

fn play_help() -> List<Run> { help_runs(("←↑↓→", "roll"), has_levels: true) }

fn does_play_help_wrap(columns: Size) -> Bool { width_of(play_help()) > columns }

fn width_of(runs: [Run]) -> Int { runs.sum(run => run.text.char_count()) }

fn help_runs(first_key: (Str, Str), has_levels: Bool) -> List<Run> {
  keys = [first_key, ("u", "undo"), ("r", "restart"), ("n", "new"), ("1-9", "level"), ("q", "quit")]

  key_runs(keys.filter(((key, _)) => has_levels or key != "1-9"))
}

fn key_runs(keys: [(Str, Str)]) -> List<Run> {
  var runs = List<Run>()
  for (key, action) in keys {
    if not runs.is_empty() { runs.push(Run { text: "  " }) }
    runs.append([Run { text: key, style: strong }, Run { text: " {action}", style: muted }])
  }

  runs
}
