// What to do next to win in par. A par route is any route that wins the dealt puzzle in par.
import ./cube { Direction }
import ./puzzle { Puzzle }
import ./search

pub type Hint = roll(direction: Direction, moves_to_go: Size) | undo(moves: Size)

// Follows the moves for as long as they begin a par route. That's never further than par, so the
// time doesn't grow with the number of moves.
pub fn after(dealt: Puzzle, moves: [Direction]) -> Hint {
  var current = dealt.start, rest = dealt.solution
  for kept, direction in moves {
    current = current.rolled(direction) else panic("these moves have been played before")
    rest = if direction == rest[0] {
      copy rest[1..]
    } else {
      search.route_within(current, dealt.pattern, rest.size - 1)
        else return :undo(moves.size - kept)
    }
  }

  :roll(rest[0], rest.size)
}
