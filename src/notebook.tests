// A plain model of a game, and of what the screen should say about it. play_along.tests compares
// the real game with it.
import ./cube { Cube, Direction }
import ./floor { Spot }
import ./hint
import ./model { Model }
import ./puzzle { Puzzle }
import ./reader { Screen }
import ./sketch

// What a player who followed the rules on paper would have: the plain model of the puzzle as it was
// dealt, and after each move since, and the help that they've had. What a hint advises is taken
// from the real code, as the plain search is too slow for the high levels. hint.tests compares the
// two.
pub type Notebook {
  pub readonly level: Int,
  pub readonly dealt: Puzzle,
  boards: List<Model>,
  pub readonly rolls: List<Direction> = [],
  is_hint_showing: Bool = false,
  route_move: Int? = none,
  hints: Int = 0,
  was_route_shown: Bool = false,
  was_route_shown_before_win: Bool = false,
}

pub fn Notebook.new(level: Int, take dealt: Puzzle) -> Notebook {
  Notebook { level, boards: [model.model_of(dealt.start)], dealt }
}

pub fn Notebook.moves(self) -> Int { @boards.size - 1 }

pub fn Notebook.tiles_to_go(self) -> Int {
  goal = model.grid_of(@dealt.pattern).flat_map(row => row)
  tiles = @boards[@moves()].tiles.flat_map(row => row)
  List.filled_by(goal.size, at => tiles[at] != goal[at]).count(is_wrong => is_wrong)
}

// This mustn't use Direction's own columns and rows, which it checks.
table step_of(direction: Direction) -> (Int, Int) {
  :north => (0, -1)
  :east  => (1, 0)
  :south => (0, 1)
  :west  => (-1, 0)
}

pub fn Notebook.roll(edit self, direction: Direction) {
  if @route_move is not none { return }
  (dx, dy) = step_of(direction)
  var next = copy @boards[@moves()]
  if @tiles_to_go() == 0 or not next.roll(dx, dy) { return }
  @boards.push(next)
  @rolls.push(direction)
  @is_hint_showing = false
  if @tiles_to_go() == 0 { @was_route_shown_before_win = @was_route_shown }
}

pub fn Notebook.undo(edit self) {
  if @route_move is some(move) {
    @route_move = max(move - 1, 0)
  } else if @rolls.pop() is not none {
    _ = @boards.pop()
    @is_hint_showing = false
  }
}

pub fn Notebook.restart(edit self) {
  for _ in 0..(@route_move else @moves()) { @undo() }
}

pub fn Notebook.press_h(edit self) {
  if @is_hint_showing or @tiles_to_go() == 0 or @route_move is not none { return }
  @is_hint_showing = true
  @hints += 1
}

pub fn Notebook.press_s(edit self) {
  @is_hint_showing = false
  @route_move = if @route_move is none { 0 } else { none }
}

pub fn Notebook.press_space(edit self) {
  move = @route_move else return
  @route_move = min(move + 1, @dealt.solution.size)
  @was_route_shown = true
}

// The new par is taken from the real code, like a hint. deal.tests compares it with the plain
// search.
pub fn Notebook.press_tab(edit self) {
  if @moves() > 0 or @route_move is not none { return }
  edit now = @boards[0]
  loop {
    now.x += 1
    if now.x == now.tiles[0].size { (now.x, now.y) = (0, (now.y + 1) % now.tiles.size) }
    if now.tiles[now.y][now.x] is none { break }
  }

  @dealt = @dealt.started_at(Spot { column: now.x, row: now.y })
  @is_hint_showing = false
}

pub fn Notebook.set_aside(self) -> Notebook {
  Notebook { ..self, is_hint_showing: false, route_move: none }
}

// The first of these ten has just been set aside, so it stays.
pub fn place_to_drop(line: [Notebook]) -> Int {
  for at in reverse 1..10 {
    if line[at].moves() == 0 or line[at].tiles_to_go() == 0 { return at }
  }

  9
}

fn Notebook.pictured(self) -> Model {
  move = @route_move else return @boards[@moves()]
  var route = Notebook(@level, @dealt)
  for direction in @dealt.solution[..move] { route.roll(direction) }
  route.boards[move]
}

pub fn expect_screen_to_show(screen: Screen, notes: Notebook) {
  (moves, par) = (notes.moves(), notes.dealt.solution.size)
  expect screen.words(0) == "Rolling Paint Cube Level {notes.level} Moves {moves} Par {par}"

  now = notes.pictured()
  [top, north, east, west, south, bottom] = now.pointing()
  corner = screen.corner_under("Floor")
  expect screen.tiles(corner) == now.tiles
  expect screen.cube_tile(corner) == (now.x, now.y)
  expect screen.cube_from_above() == Cube { top, north, east, west, south }
  expect screen.cube_unfolded() == Cube { top, north, east, west, south, bottom }
  expect screen.tiles(screen.corner_under("Pattern")) == model.grid_of(notes.dealt.pattern)

  expect screen.words(-2) == expected_status(notes)
  if notes.route_move is none {
    expect screen.words(-1).starts_with("{expected_first_key(notes)} u undo r restart n new")
  } else {
    expect screen.words(-1) == "Space forward u back r rewind s my game q quit"
  }

  expect screen.marks_match_colors()
}

pub fn expected_top_row(notes: Notebook, has_line: Bool) -> Text {
  var names = List<Text>()
  if notes.route_move is none and notes.tiles_to_go() > 0 { names.push("h hint") }
  if notes.route_move is none { names.push("s par route") }
  if notes.route_move is none and notes.moves() == 0 { names.push("Tab move start") }
  if has_line { names.push("p previous puzzle") }
  names.join(" ")
}

fn expected_first_key(notes: Notebook) -> Text {
  if notes.tiles_to_go() > 0 { return "←↑↓→ roll" }
  if notes.level < 9 { "Enter next level" } else { "Enter next puzzle" }
}

fn expected_status(notes: Notebook) -> Text {
  (moves, par, to_go) = (notes.moves(), notes.dealt.solution.size, notes.tiles_to_go())
  if notes.route_move is some(move) { return "Par route: move {move} of {par}" }
  if notes.is_hint_showing { return expected_hint(notes) }
  if to_go == 0 and expected_ending(notes) is some(ending) {
    if moves == par { return "Solved in {par} moves, which is par, {ending}" }
    return "Solved in {moves} moves, {moves - par} over par, {ending}"
  }

  if to_go == 0 and moves == par { return "Perfect! Solved in {par} moves, which is par." }
  if to_go == 0 {
    return "Solved in {moves} moves, {moves - par} over the par of {par}."
  }

  if moves == 0 { return "The face that lands swaps paint with its tile." }

  (before, now) = (notes.boards[moves - 1], notes.boards[moves])
  change = match (before.tiles[now.y][now.x], now.tiles[now.y][now.x]) {
    (none, none) => ""
    (some(was), none) => "Lifted {reader.mark_of(was)} "
    (none, some(laid)) => "Laid {reader.mark_of(laid)} "
    (some(was), some(laid)) => "Swapped {reader.mark_of(laid)} for {reader.mark_of(was)} "
  }

  change + if to_go == 1 { "1 tile to go" } else { "{to_go} tiles to go" }
}

fn expected_hint(notes: Notebook) -> Text {
  match hint.after(notes.dealt, notes.rolls) {
    :undo(1) => "Hint: undo 1 move to get back on a par route."
    :undo(count) => "Hint: undo {count} moves to get back on a par route."
    :roll(direction, to_go) => {
      arrow = sketch.arrow_of(direction)
      "Hint: roll {arrow}. " + if to_go == 1 { "1 move to go." } else { "{to_go} moves to go." }
    }
  }
}

fn expected_ending(notes: Notebook) -> Text? {
  if notes.was_route_shown_before_win { return "route shown." }
  match notes.hints {
    0 => none
    1 => "with 1 hint."
    else => "with {notes.hints} hints."
  }
}
