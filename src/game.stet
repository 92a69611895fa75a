// One puzzle being played.
import ./board { Board }
import ./cube { Direction }
import ./hint { Hint }
import ./puzzle { Puzzle }

// What the player has asked to see. The route is the puzzle's solution, after `step` of its moves.
pub type Aid = nothing | hint(Hint) | route(step: Size)

// The help that the player has had with a puzzle.
pub data Help { hints: Int = 0, was_route_shown: Bool = false }

pub type Game {
  pub readonly puzzle: Puzzle,
  pub readonly moves: List<Direction>,
  pub readonly board: Board,
  pub readonly aid: Aid = :nothing,
  pub readonly help: Help = Help {},

  // A win is judged by this, so watching the route afterward doesn't change it.
  pub readonly help_at_last_roll: Help = Help {},
}
  // The board is always just what the counted moves make of the puzzle.
  claim @puzzle.start.after(@moves) == @board

pub fn Game.new(take dealt: Puzzle) -> Game {
  claim result.puzzle == dealt and result.moves.is_empty() and result.board == dealt.start

  Game { board: dealt.start, puzzle: dealt, moves: [] }
}

pub fn Game.is_won(self) -> Bool {
  // Any route that makes the pattern wins, and no win is under par.
  claim result == @puzzle.start.is_won_by(@moves, @puzzle.pattern)
  claim if result { @moves.size >= @puzzle.par() }

  @board.floor == @puzzle.pattern
}

// Does nothing at the floor's edge, or once the puzzle is won, so that a stray key can't spoil it.
pub fn Game.roll(edit self, direction: Direction) {
  claim never panics
  claim @puzzle == old @puzzle
  claim if not (old self).is_won() and (old @board).rolled(direction) is some(next) {
    @board == next and @moves == old @moves + [direction]
  } else {
    self == old self
  }

  if @is_won() { return }
  next = @board.rolled(direction) else return
  proof board.one_more_roll(@puzzle.start, @moves, direction)
  @board = next
  @moves.push(direction)
  @aid = :nothing
  @help_at_last_roll = @help
}

// Takes back the last move, if there is one. Rolling back wouldn't do, as that swaps paint too.
pub fn Game.undo(edit self) {
  claim never panics
  claim @puzzle == old @puzzle
  claim @moves == (old @moves)[..max((old @moves).size - 1, 0)]

  last = @moves.pop() else return
  proof board.one_more_roll(@puzzle.start, @moves, last)
  @board = replay(@puzzle.start, @moves) else panic("these moves have been played before")
  @aid = :nothing
}

pub fn Game.restart(edit self) {
  claim never panics
  claim @puzzle == old @puzzle and @moves.is_empty() and @board == @puzzle.start

  // With no move to take back, a hint stays.
  if @moves.is_empty() { return }
  self = Game { ..Game.new(@puzzle), help: @help }
}

// Does nothing while a hint or the route is showing, or once the puzzle is won.
pub fn Game.ask_for_hint(edit self) {
  if @aid is not :nothing or @is_won() { return }
  @aid = :hint(hint.after(@puzzle, @moves))
  @help.hints += 1
}

pub fn Game.is_route_open(self) -> Bool { @aid is :route(_) }

// Shows the route at move 0, which gives nothing away.
pub fn Game.open_route(edit self) { @aid = :route(0) }

pub fn Game.step_forward(edit self) {
  if @aid is :route(step) and step < @puzzle.par() {
    @aid = :route(step + 1)
    @help.was_route_shown = true
  }
}

pub fn Game.step_back(edit self) {
  if @aid is :route(step) and step > 0 { @aid = :route(step - 1) }
}

pub fn Game.close_aid(edit self) { @aid = :nothing }

// The board for the pictures, which is the player's own unless the route is open.
pub fn Game.shown_board(self) -> Board {
  :route(step) = @aid else return @board
  replay(@puzzle.start, @puzzle.solution[..step]) else panic("a solution stays on the floor")
}

fn replay(start: Board, moves: [Direction]) -> Board? {
  claim result == start.after(moves)

  var current = start
  for done, direction in moves {
    invariant current.after(moves[done..]) == start.after(moves)

    current = try current.rolled(direction)
  }

  current
}
