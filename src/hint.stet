// What to do next to win in par. A par route is any route that wins in par from the puzzle's start.
import ./board { Board }
import ./cube { Direction }
import ./puzzle { Puzzle }
import ./search

pub type Hint = roll(direction: Direction, moves_to_go: Size) | undo(moves: Size)

pub spec fn begins_par_route(dealt: Puzzle, moves: [Direction]) -> Bool {
  any rest: List<Direction> {
    moves.size + rest.size == dealt.par() and dealt.start.is_won_by(moves + rest, dealt.pattern)
  }
}

// Whether this is the hint to give after these moves.
pub spec fn Hint.is_right(self, dealt: Puzzle, moves: [Direction]) -> Bool {
  match self {
    :roll(direction, to_go) => to_go == dealt.par() - moves.size
      and begins_par_route(dealt, moves + [direction])
      and every other: Direction {
        if search.rank(other) < search.rank(direction) {
          not begins_par_route(dealt, moves + [other])
        }
      }
    :undo(count) => 1 <= count <= moves.size
      and begins_par_route(dealt, moves[..moves.size - count])
      and every kept in moves.size - count + 1..=moves.size {
        not begins_par_route(dealt, moves[..kept])
      }
  }
}

// Whether these moves stay on the floor, and haven't made the pattern at any point.
pub spec fn is_unfinished(dealt: Puzzle, moves: [Direction]) -> Bool {
  dealt.start.after(moves) is not none
    and every done in 0..=moves.size { not dealt.start.is_won_by(moves[..done], dealt.pattern) }
}

// Follows the moves for as long as they begin a par route. That's never further than par, so the
// time doesn't grow with the number of moves.
pub fn after(dealt: Puzzle, moves: [Direction]) -> Hint {
  proved require is_unfinished(dealt, moves)

  claim result.is_right(dealt, moves)

  // Following the hints from the start gives the solution, which is the route that's shown.
  claim if moves.size < dealt.par() and moves == dealt.solution[..moves.size] {
    result is :roll(direction, _) and direction == dealt.solution[moves.size]
  }

  var current = dealt.start, rest = dealt.solution
  for kept, direction in moves {
    // `current` is the board after the kept moves, and `rest` is the first way to win in par from
    // it.
    invariant dealt.start.after(moves[..kept]) == current
    invariant kept + rest.size == dealt.par() and current.is_won_by(rest, dealt.pattern)
    invariant search.takes_first_arrows(current, dealt.pattern, rest)
    invariant if moves[..kept] == dealt.solution[..kept] { rest == dealt.solution[kept..] }

    proof board.one_more_roll(dealt.start, moves[..kept], direction)
    prove moves[..kept] + [direction] == moves[..kept + 1]
    proof goes_on_from(dealt, moves[..kept], current, rest)
    current = current.rolled(direction) else panic("these moves have been played before")

    // Only a move that leaves this way needs a search for another.
    rest = if direction == rest[0] {
      copy rest[1..]
    } else {
      search.route_within(current, dealt.pattern, rest.size - 1) else {
        prove every longer in kept + 1..=moves.size {
          not begins_par_route(dealt, moves[..longer])
        } by {
          is_out_of_reach(dealt, moves[..kept + 1], current, moves[kept + 1..longer])
        }

        return :undo(moves.size - kept)
      }
    }

    proof goes_on_from(dealt, moves[..kept + 1], current, rest)
  }

  proof first_roll_is_right(dealt, moves, current, rest)
  :roll(rest[0], rest.size)
}

// The moves after doing as each of these hints says, or none if one of them isn't right.
spec fn followed(dealt: Puzzle, moves: [Direction], hints: [Hint]) -> [Direction]? {
  first = hints.first() else return moves
  if not first.is_right(dealt, moves) { return none }
  followed(dealt, first.applied_to(moves), hints[1..])
}

spec fn Hint.applied_to(self, moves: [Direction]) -> [Direction] {
  match self {
    :roll(direction, _) => moves + [direction]
    :undo(count) => moves.first_items(max(moves.size - count, 0))
  }
}

// Hints never lead around in a circle, past par or to a win that's over par. Only the first can be
// an undo, each of the others adds a move, and the floor is finished just when they reach par.
pub proof fn hints_win_in_par(dealt: Puzzle, moves: [Direction], hints: [Hint]) {
  require hints.size > 0
  claim if followed(dealt, moves, hints) is some(end) {
    hints.size - 1 <= end.size <= dealt.par()
      and dealt.start.is_won_by(end, dealt.pattern) == (end.size == dealt.par())
  }

  if hints[0].is_right(dealt, moves) {
    hints_keep_to_par_route(dealt, hints[0].applied_to(moves), hints[1..])
  }
}

proof fn hints_keep_to_par_route(dealt: Puzzle, moves: [Direction], hints: [Hint]) {
  require begins_par_route(dealt, moves)
  claim if followed(dealt, moves, hints) is some(end) {
    begins_par_route(dealt, end) and end.size == moves.size + hints.size
  }

  if hints.first() is some(first) and first.is_right(dealt, moves) {
    hints_keep_to_par_route(dealt, first.applied_to(moves), hints[1..])
  }
}

// No way to go on from here beats par, and one that meets it makes a par route.
proof fn goes_on_from(dealt: Puzzle, moves: [Direction], here: Board, rest: [Direction]) {
  require dealt.start.after(moves) == here, here.is_won_by(rest, dealt.pattern)
  claim moves.size + rest.size >= dealt.par()
  claim if moves.size + rest.size == dealt.par() { begins_par_route(dealt, moves) }

  board.in_two_legs(dealt.start, moves, rest)
}

// Once par is out of reach, no more moves bring it back.
proof fn is_out_of_reach(dealt: Puzzle, moves: [Direction], here: Board, more: [Direction]) {
  require dealt.start.after(moves) == here
  require search.needs_at_least(here, dealt.pattern, dealt.par() - moves.size + 1)
  claim not begins_par_route(dealt, moves + more)

  prove every rest: List<Direction> {
    if dealt.start.is_won_by(moves + more + rest, dealt.pattern) {
      moves.size + more.size + rest.size > dealt.par()
    }
  } by {
    board.in_two_legs(dealt.start, moves, more + rest)
  }
}

proof fn first_roll_is_right(dealt: Puzzle, moves: [Direction], here: Board, rest: [Direction]) {
  require dealt.start.after(moves) == here, here.is_won_by(rest, dealt.pattern)
  require rest.size > 0, moves.size + rest.size == dealt.par()
  require search.takes_first_arrows(here, dealt.pattern, rest)
  claim begins_par_route(dealt, moves + [rest[0]])
  claim every other: Direction {
    if search.rank(other) < search.rank(rest[0]) { not begins_par_route(dealt, moves + [other]) }
  } by {
    board.one_more_roll(dealt.start, moves, other)
    if search.rank(other) < search.rank(rest[0]) {
      if here.rolled(other) is some(next) {
        is_out_of_reach(dealt, moves + [other], next, [])
      } else {
        prove every more: List<Direction> { dealt.start.after(moves + [other] + more) is none } by {
          board.in_two_legs(dealt.start, moves + [other], more)
        }
      }
    }
  }

  if here.rolled(rest[0]) is some(next) { goes_on_from(dealt, moves + [rest[0]], next, rest[1..]) }
}
