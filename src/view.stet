// Puts the screen together, and pauses play while the window is too small for the pictures.
import extra/term_ui as ui
import extra/tui { Frame, Style }
import ./app { App }
import ./drawing { Grid, muted, strong }
import ./floor { Side }
import ./game { Game }
import ./key_names { KeyNames }
import ./keys
import ./layout { Layout }
import ./status

// The header, the key names under it, and the status line.
const fixed_rows = 3

// `window` is the terminal's columns and rows right now. `ui.with_size` wouldn't do, as it gives
// the size that was last drawn, and a key can arrive between a resize and the next drawing.
pub fn show(edit state: App, window: (Size, Size)) {
  // The cube stays where it is unless places have just been found for the pictures.
  claim before Game.roll(_, _) { last picture_places(_, window) returned some(_) }
  claim before Game.undo(_) { last picture_places(_, window) returned some(_) }
  claim before Game.restart(_) { last picture_places(_, window) returned some(_) }
  claim before Game.move_start(_) { last picture_places(_, window) returned some(_) }

  // Nor is any help given or counted.
  claim before Game.ask_for_hint(_) { last picture_places(_, window) returned some(_) }
  claim before Game.step_forward(_) { last picture_places(_, window) returned some(_) }

  // The view runs again for each key, so one right behind a deal is judged by the new puzzle.
  if picture_places(floor_size(state.game), window) is not none {
    keys.handle_puzzle_keys(edit state.game)
  }

  // These work in a window of any size, so that the player can go to a level that fits.
  keys.handle_leaving_keys(edit state)

  places = picture_places(floor_size(state.game), window)
  names = KeyNames(state, window.0, has_pictures: places is not none)
  header(state)
  names.show_top()
  pictures(state.game, places)
  ui.styled_text(status.line(state.game), wraps: false, align: :center)
  names.show_bottom()
}

fn floor_size(current: Game) -> (Side, Side) {
  (current.puzzle.pattern.columns, current.puzzle.pattern.rows)
}

// Returns none if the window is too small to show a floor of this size. It isn't given the game, so
// that nothing the player does with a puzzle can make its pictures come or go.
fn picture_places(tiles: (Side, Side), window: (Size, Size)) -> Layout? {
  (columns, rows) = window
  rows_left = try Size.of(rows - fixed_rows - key_names.bottom_rows(columns))
  layout.fit(tiles.0, tiles.1, columns, rows_left)
}

fn header(state: App) {
  ui.row(gap: 3, padding: (1, 0), style: Style { reverse: true }, () => {
    ui.label("Rolling Paint Cube", style: strong, width: :fill)
    ui.label("Level {state.level.number()}")
    ui.label("Moves {state.game.moves.size}")
    ui.label("Par {state.game.puzzle.par()}")
  })
}

fn pictures(current: Game, places: Layout?) {
  if places is some(found) {
    ui.canvas((edit frame) => draw_pictures(edit frame, found, current))
  } else {
    ui.spacer()

    // This floats over the screen, since the header and the key names may have left it no room.
    ui.overlay(:center, width: :fill, () => {
      ui.text("Enlarge the window to play.", style: strong, align: :center)
    })
  }
}

fn draw_pictures(edit frame: Frame, places: Layout, current: Game) {
  shown = current.shown_board()
  draw_title(edit frame, places.floor, "Floor")
  drawing.draw_board(edit frame, places.floor, shown)
  draw_title(edit frame, places.pattern, "Pattern")
  drawing.draw_floor(edit frame, places.pattern, current.puzzle.pattern)
  draw_title(edit frame, places.net, "Cube, unfolded")
  drawing.draw_net(edit frame, places.net, shown.cube)
}

fn draw_title(edit frame: Frame, grid: Grid, title: Str) {
  frame.put(grid.left + 1, grid.top - 1, title, strong)
}
