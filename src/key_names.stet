// Which keys the screen names, and where. They get one row under the header, and one or two at the
// bottom. That room depends only on the window's width, so no name takes a row from the pictures.
import extra/term_ui as ui
import extra/tui { Run }
import ./app { App }
import ./deal { Level }
import ./drawing { muted, strong }

table KeyName | key: Str | action: Str {
  roll        | "←↑↓→"   | "roll"
  undo        | "u"      | "undo"
  restart     | "r"      | "restart"
  move_start  | "Tab"    | "move start"
  hint        | "h"      | "hint"
  par_route   | "s"      | "par route"
  forward     | "Space"  | "forward"
  back        | "u"      | "back"
  rewind      | "r"      | "rewind"
  my_game     | "s"      | "my game"
  next_level  | "Enter"  | "next level"
  next_puzzle | "Enter"  | "next puzzle"
  new_puzzle  | "n"      | "new"
  previous    | "p"      | "previous puzzle"
  levels      | "1-9"    | "level"
  quit        | "q"      | "quit"
}

const bottom_in_play: List<KeyName> = [:roll, :undo, :restart, :new_puzzle, :levels, :quit]

// This has to be no wider than `bottom_in_play`.
const bottom_on_route: List<KeyName> = [:forward, :back, :rewind, :my_game, :quit]

// This is wider than `bottom_in_play`, so it leaves out the levels where it would wrap.
fn bottom_after_win(level: Level, columns: Size) -> List<KeyName> {
  onward: KeyName = if level.next() == level { :next_puzzle } else { :next_level }
  whole: List<KeyName> = [onward, :undo, :restart, :new_puzzle, :levels, :quit]
  if width_of(whole) <= columns { whole } else { [onward, :undo, :restart, :new_puzzle, :quit] }
}

// The rows to keep for the names at the bottom. None take more than those during play, which wrap
// at most once in a window that's wide enough for any pictures.
pub fn bottom_rows(columns: Size) -> Size {
  if width_of(bottom_in_play) <= columns { 1 } else { 2 }
}

pub type KeyNames {
  top_left: List<KeyName>,
  top_right: List<KeyName>,
  has_top_margins: Bool = true,  // a blank column at each end of that row
  bottom: List<KeyName>,
}

pub fn KeyNames.new(state: App, columns: Size, has_pictures: Bool) -> KeyNames {
  top_right: List<KeyName> = if state.line.is_empty() { [] } else { [:previous] }
  var names = if state.game.is_route_open() {
    KeyNames { top_left: [], top_right, bottom: bottom_on_route }
  } else if state.game.is_won() {
    KeyNames { top_left: [:par_route], top_right, bottom: bottom_after_win(state.level, columns) }
  } else {
    KeyNames { top_left: [:hint, :par_route], top_right, bottom: bottom_in_play }
  }

  if has_pictures and state.game.can_move_start() { names.add_tab(columns) }
  names
}

// Where the bottom has wrapped, its second row has room for Tab. In any wider window the top row
// does, though it may have to give up its margins.
fn KeyNames.add_tab(edit self, columns: Size) {
  if bottom_rows(columns) > 1 {
    @bottom.push(:move_start)
  } else {
    @top_left.push(:move_start)
    @has_top_margins = width_of(@top_left + @top_right) + 2 <= columns
  }
}

// This takes its row even while it's blank.
pub fn KeyNames.show_top(self) {
  ui.row(height: :fixed(1), padding: (if @has_top_margins { 1 } else { 0 }, 0), () => {
    ui.styled_text(runs_of(@top_left), wraps: false)
    ui.styled_text(runs_of(@top_right), wraps: false, align: :right, width: :fill)
  })
}

pub fn KeyNames.show_bottom(self) { ui.styled_text(runs_of(@bottom), align: :center) }

fn runs_of(names: [KeyName]) -> List<Run> {
  var runs = List<Run>()
  for name in names {
    if not runs.is_empty() { runs.push(Run { text: "  " }) }
    runs.push(Run { text: name.key, style: strong })
    runs.push(Run { text: " {name.action}", style: muted })
  }

  runs
}

fn width_of(names: [KeyName]) -> Int { runs_of(names).sum(run => run.text.char_count()) }
