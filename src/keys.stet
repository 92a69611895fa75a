// What each key does.
import extra/term_ui as ui
import extra/tui { Key }
import ./app { App }
import ./cube { Direction }
import ./deal { Level }
import ./game { Game }

table arrow_key(direction: Direction) -> Key {
  :north => :up
  :east  => :right
  :south => :down
  :west  => :left
}

// The keys that leave the puzzle in hand, for another one or to quit.
pub fn handle_leaving_keys(edit state: App) {
  if is_letter_pressed('n') { state.deal_at(state.level) }
  if is_letter_pressed('p') { state.bring_back() }
  if ui.is_pressed(:enter) { state.advance() }
  for level in Level.all {
    if ui.is_pressed(:char(Char(u8('0' + level.number())))) { state.deal_at(level) }
  }

  if is_letter_pressed('q') { ui.quit() }
}

// The keys that act on the puzzle in hand.
pub fn handle_puzzle_keys(edit current: Game) {
  if current.is_route_open() {
    handle_route_keys(edit current)
  } else {
    handle_play_keys(edit current)
  }
}

fn handle_play_keys(edit current: Game) {
  for direction in Direction.all {
    if ui.is_pressed(arrow_key(direction)) { current.roll(direction) }
  }

  if is_undo_pressed() { current.undo() }
  if is_letter_pressed('r') { current.restart() }
  if ui.is_pressed(:tab) { current.move_start() }
  if is_letter_pressed('h') { current.ask_for_hint() }
  if is_letter_pressed('s') { current.open_route() }
}

fn handle_route_keys(edit current: Game) {
  // No key of the route's touches the player's own game.
  claim current.is_played_as(old current)

  if ui.is_pressed(:char(' ')) { current.step_forward() }
  if is_undo_pressed() { current.step_back() }
  if is_letter_pressed('r') { current.open_route() }
  if is_letter_pressed('s') { current.close_aid() }
}

// Caps Lock makes no difference.
fn is_letter_pressed(letter: Char) -> Bool {
  ui.is_pressed(:char(letter)) or ui.is_pressed(:char(letter.upper_ascii()))
}

// Some terminals send Backspace as Ctrl-H.
fn is_undo_pressed() -> Bool {
  is_letter_pressed('u') or ui.is_pressed(:backspace) or ui.is_pressed(:char('h'), mods: :ctrl)
}
