// A puzzle with its par. The fields are read-only, so the only way to get one is through the
// search.
import ./board { Board }
import ./cube { Direction }
import ./floor { Floor }
import ./search

pub type Puzzle {
  pub readonly start: Board,
  pub readonly pattern: Floor,
  pub readonly solution: List<Direction>,
}
  // It can be solved in par, it can't be solved in less, and it isn't solved already.
  claim @start.is_won_by(@solution, @pattern)
  claim search.needs_at_least(@start, @pattern, @solution.size)
  claim @start.floor != @pattern

  // Where several arrows would do, the solution takes the first of ← ↑ ↓ →.
  claim search.takes_first_arrows(@start, @pattern, @solution)

// Returns none if the floor matches already, or can't be made to in `max_par` moves.
pub fn Puzzle.solved_within(start: Board, pattern: Floor, max_par: Size) -> Puzzle? {
  claim (result is none)
    == (start.floor == pattern or search.needs_at_least(start, pattern, max_par + 1))
  claim if result is some(found) {
    found.start == start and found.pattern == pattern and found.par() <= max_par
  }

  if start.floor == pattern { return none }
  Puzzle { start, pattern, solution: try search.shortest_route(start, pattern, max_par) }
}

pub fn Puzzle.par(self) -> Size {
  // This very number, which is the one on the screen, can be reached and can't be beaten.
  claim any route: List<Direction> { route.size == result and @start.is_won_by(route, @pattern) }
  claim search.needs_at_least(@start, @pattern, result)

  @solution.size
}
