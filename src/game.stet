// One puzzle being played.
import ./board { Board }
import ./cube { Direction }
import ./hint { Hint }
import ./puzzle { Puzzle }

// What the player has asked to see. The route is the puzzle's solution, after `step` of its moves.
pub type Aid = nothing | hint(Hint) | route(step: Size)

// The help that the player has had with a puzzle.
pub data Help { hints: Size = 0, was_route_shown: Bool = false }

pub type Game {
  pub readonly puzzle: Puzzle,
  pub readonly moves: List<Direction>,
  pub readonly board: Board,
  pub readonly aid: Aid = :nothing,
  pub readonly help: Help = Help {},

  // A win is judged by this, so watching the route afterward doesn't change it.
  pub readonly help_at_last_roll: Help = Help {},
}
  // The board is always just what the counted moves make of the puzzle.
  claim @puzzle.start.after(@moves) == @board

  // Play stops at a win, so only the last move can have made the pattern.
  claim every done in 0..@moves.size {
    not @puzzle.start.is_won_by(@moves[..done], @puzzle.pattern)
  }

  // The puzzle keeps its paint for good, and its start for as long as a move stands.
  claim every method {
    @puzzle.start.floor == (old @puzzle).start.floor
      and @puzzle.pattern == (old @puzzle).pattern
      and ((old @moves).is_empty() or @puzzle == old @puzzle)
  }

  // A hint that's showing is never out of date.
  claim if @aid is :hint(advice) {
    advice.is_right(@puzzle, @moves) and @board.floor != @puzzle.pattern
  }

  // Nothing is given away without being counted.
  claim if @aid is :hint(_) { @help.hints > 0 }
  claim if @aid is :route(step) {
    step <= @puzzle.par() and (step == 0 or @help.was_route_shown)
  }

  // A win is judged by all the help that came before it, and by none that came after.
  claim every method {
    if @is_won() {
      @help_at_last_roll == if (old self).is_won() { old @help_at_last_roll } else { old @help }
    }
  }

// The same game, with no hint showing and the route closed.
pub spec fn Game.without_aid(self) -> Game { Game { ..self, aid: :nothing } }

// Whether the puzzle, the floor, the cube and the moves are all as they were.
pub spec fn Game.is_played_as(self, before: Game) -> Bool {
  @puzzle == before.puzzle and @board == before.board and @moves == before.moves
}

pub fn Game.new(take dealt: Puzzle) -> Game {
  claim result.puzzle == dealt and result.moves.is_empty() and result.board == dealt.start
  claim result.help == Help {} and result.aid is :nothing

  Game { board: dealt.start, puzzle: dealt, moves: [] }
}

// A new game of this puzzle, in which the help that the player has had still counts.
fn begun_again(take dealt: Puzzle, help: Help) -> Game { Game { ..Game.new(dealt), help } }

pub fn Game.is_won(self) -> Bool {
  // Any route that makes the pattern wins, and no win is under par.
  claim result == @puzzle.start.is_won_by(@moves, @puzzle.pattern)
  claim if result { @moves.size >= @puzzle.par() }

  @board.floor == @puzzle.pattern
}

pub fn Game.is_in_progress(self) -> Bool {
  // Only the player's own moves and floor count, and not the route, the help or the start.
  claim result == (@moves.size > 0 and not @puzzle.start.is_won_by(@moves, @puzzle.pattern))

  not @moves.is_empty() and not @is_won()
}

// Does nothing at the floor's edge, or once the puzzle is won, so that a stray key can't spoil it.
pub fn Game.roll(edit self, direction: Direction) {
  claim never panics
  claim @puzzle == old @puzzle and @help == old @help
  claim if not (old self).is_won() and (old @board).rolled(direction) is some(next) {
    @board == next and @moves == old @moves + [direction] and @aid is :nothing
  } else {
    self == old self
  }

  if @is_won() { return }
  next = @board.rolled(direction) else return
  proof board.one_more_roll(@puzzle.start, @moves, direction)
  @board = next
  @moves.push(direction)
  @aid = :nothing
  @help_at_last_roll = @help
}

// Takes back the last move, if there is one. Rolling back wouldn't do, as that swaps paint too.
pub fn Game.undo(edit self) {
  claim never panics
  claim @puzzle == old @puzzle and @help == old @help
  claim @moves == (old @moves)[..max((old @moves).size - 1, 0)]
  claim @aid == if (old @moves).is_empty() { old @aid } else { :nothing }

  last = @moves.pop() else return
  proof board.one_more_roll(@puzzle.start, @moves, last)
  @board = replay(@puzzle.start, @moves) else panic("these moves have been played before")
  @aid = :nothing
}

pub fn Game.restart(edit self) {
  claim never panics
  claim @puzzle == old @puzzle and @moves.is_empty() and @board == @puzzle.start
  claim @help == old @help and @aid == if (old @moves).is_empty() { old @aid } else { :nothing }

  // With no move to take back, a hint stays.
  if @moves.is_empty() { return }
  self = begun_again(@puzzle, @help)
}

pub fn Game.can_move_start(self) -> Bool { @moves.is_empty() and not @is_route_open() }

// Sets the cube down on the next bare tile, which becomes the puzzle's start and has its own par.
pub fn Game.move_start(edit self) {
  claim if (old @moves).is_empty() and (old @aid) is not :route(_) {
    @board.spot == (old @board).floor.next_bare((old @board).spot) and @puzzle.start == @board
  } else {
    self == old self
  }

  claim if @board.spot == (old @board).spot { self == old self } else { @aid is :nothing }

  // No paint changes, and it's neither a move nor help.
  claim @board.floor == (old @board).floor and @board.cube == (old @board).cube
  claim @puzzle.pattern == (old @puzzle).pattern and @moves == old @moves and @help == old @help

  if not @can_move_start() { return }
  spot = @board.floor.next_bare(@board.spot)
  if spot == @board.spot { return }
  self = begun_again(@puzzle.started_at(spot), @help)
}

// Does nothing while a hint or the route is showing, or once the puzzle is won.
pub fn Game.ask_for_hint(edit self) {
  claim @is_played_as(old self)
  claim if (old @aid) is :nothing and not (old self).is_won() {
    @aid is :hint(_)
      and @help.hints == (old @help).hints + 1
      and @help.was_route_shown == (old @help).was_route_shown
  } else {
    self == old self
  }

  if @aid is not :nothing or @is_won() { return }
  @aid = :hint(hint.after(@puzzle, @moves))
  @help.hints += 1
}

pub fn Game.is_route_open(self) -> Bool { @aid is :route(_) }

// Shows the route at move 0, which gives nothing away.
pub fn Game.open_route(edit self) {
  claim @is_played_as(old self) and @help == old @help and @aid == :route(0)

  @aid = :route(0)
}

pub fn Game.step_forward(edit self) {
  claim @is_played_as(old self)
  claim if (old @aid) is :route(step) {
    @aid is :route(now)
      and now == min(step + 1, @puzzle.par())
      and @help == Help { ..old @help, was_route_shown: true }
  } else {
    self == old self
  }

  if @aid is :route(step) and step < @puzzle.par() {
    @aid = :route(step + 1)
    @help.was_route_shown = true
  }
}

pub fn Game.step_back(edit self) {
  claim @is_played_as(old self) and @help == old @help
  claim @aid == if (old @aid) is :route(step) { :route(max(step - 1, 0)) } else { old @aid }

  if @aid is :route(step) and step > 0 { @aid = :route(step - 1) }
}

pub fn Game.close_aid(edit self) {
  claim self == (old self).without_aid()

  @aid = :nothing
}

// The board for the pictures, which is the player's own unless the route is open.
pub fn Game.shown_board(self) -> Board {
  claim never panics
  claim @puzzle.start.after(if @aid is :route(step) { @puzzle.solution[..step] } else { @moves })
    == result

  :route(step) = @aid else return @board
  proof board.in_two_legs(@puzzle.start, @puzzle.solution[..step], @puzzle.solution[step..])
  replay(@puzzle.start, @puzzle.solution[..step]) else panic("a solution stays on the floor")
}

fn replay(start: Board, moves: [Direction]) -> Board? {
  claim result == start.after(moves)

  var current = start
  for done, direction in moves {
    invariant current.after(moves[done..]) == start.after(moves)

    current = try current.rolled(direction)
  }

  current
}
