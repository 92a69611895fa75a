// Lets tests play the game with no terminal: they press keys, and read the screen that results.
import extra/term_ui as ui
import extra/tui { Frame }
import ./app { App }
import ./cube { Paint }
import ./deal { Level }
import ./game { Game }
import ./model
import ./puzzle { Puzzle }
import ./reader { Screen }
import ./sketch { arrows_of, floor_of }
import ./view

// These have the three sizes of floor.
pub const levels_by_floor = [Level.one, :four, :nine]

// A window that stays open from one key to the next, as a real one does.
pub type Window { pub readonly state: App, session: ui.Session, size: (Int, Int) }

pub fn Window.new(seed: Int = 0, size: (Int, Int) = (80, 24)) -> Window {
  Window { state: App(seed), session: ui.Session.new(size), size }
}

// A window with this puzzle in place of the first deal.
pub fn Window.playing(take chosen: Puzzle) -> Window {
  var window = Window()
  window.state.game = Game(chosen)
  window
}

// A window in which this level has been chosen, so the first deal is in the line.
pub fn Window.at_level(level: Level) -> Window {
  var window = Window()
  window.state.deal_at(level)
  window
}

// Another window, which has always had this size, with its own copy of the game.
pub fn Window.copy_at(self, size: (Int, Int)) -> Window {
  Window { state: @state, session: ui.Session.new(size), size }
}

// This draws nothing, so the next keys come before the new size has been drawn.
pub fn Window.resize(edit self, size: (Int, Int)) {
  @session.resize(size)
  @size = size
}

// Presses these keys together, and returns the text on the screen. An arrow is written as it's
// drawn, as in "→↓u".
pub fn Window.press(edit self, keys: Str) -> Text { @frame_after(keys).text() }

pub fn Window.text(edit self) -> Text { @press("") }

// What a window of this size would show of the game.
pub fn Window.text_at(self, size: (Int, Int)) -> Text {
  var other = @copy_at(size)
  other.text()
}

pub fn Window.status_after(edit self, keys: Str) -> Text { status_line(@press(keys)) }

pub fn Window.screen_after(edit self, keys: Str) -> Screen { Screen(@frame_after(keys)) }

pub fn Window.screen(edit self) -> Screen { @screen_after("") }

// The arrows that win the puzzle in hand in par, from its start.
pub fn Window.solution(self) -> Text { arrows_of(@state.game.puzzle.solution) }

pub fn Window.win(edit self) -> Text { @press(@solution()) }

// Presses the next arrows of the solution, which can't bump the edge.
pub fn Window.roll(edit self, times: Size = 1) -> Text {
  done = @state.game.moves.size
  @press(arrows_of(@state.game.puzzle.solution[done..done + times]))
}

pub fn Window.has_quit(self) -> Bool { @session.has_quit() }

fn Window.frame_after(edit self, keys: Str) -> Frame {
  @session.send_keys(as_sent(keys))
  @session.render((edit provider) => with ui.View = edit provider { view.show(edit @state, @size) })
}

// Replaces each arrow with what a terminal sends for it.
pub fn as_sent(keys: Str, before_arrow: Str = "\x1b[") -> Text {
  keys
    .replace("↑", "{before_arrow}A")
    .replace("↓", "{before_arrow}B")
    .replace("→", "{before_arrow}C")
    .replace("←", "{before_arrow}D")
}

pub fn status_line(screen: Str) -> Text {
  lines = screen.lines()
  lines[lines.size - 2].trim()
}

pub fn has_pictures(screen: Str) -> Bool {
  ["Floor", "Pattern", "Cube, unfolded"].all(title => screen.contains(title))
}

pub fn asks_for_room(screen: Str) -> Bool {
  ["Enlarge", "window", "play."].all(word => screen.contains(word))
}

// Whether the screen has this floor, with the cube on this tile and this paint on its base.
pub fn has_board(screen: Screen, picture: Str, tile: (Int, Int), base: Paint?) -> Bool {
  corner = screen.corner_under("Floor")
  screen.tiles(corner) == model.grid_of(floor_of(picture))
    and screen.cube_tile(corner) == tile
    and screen.cube_unfolded().bottom == base
}
