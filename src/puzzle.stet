// A puzzle with its par. The fields are read-only, so the only way to get one is through the
// search.
import ./board { Board }
import ./cube { Direction }
import ./floor { Floor, Spot }
import ./search
import ./walk
import ./renaming { Renaming, renamings }

pub type Puzzle {
  pub readonly start: Board,
  pub readonly pattern: Floor,
  pub readonly solution: List<Direction>,
}
  // It can be solved in par, it can't be solved in less, and it isn't solved already.
  claim @start.is_won_by(@solution, @pattern)
  claim search.needs_at_least(@start, @pattern, @solution.size)
  claim @start.floor != @pattern

  // The cube always starts clean on a bare tile.
  claim @start.is_clean_start()

  // Where several arrows would do, the solution takes the first of ← ↑ ↓ →.
  claim search.takes_first_arrows(@start, @pattern, @solution)

// Returns none if the floor matches already, or can't be made to in `max_par` moves.
pub fn Puzzle.solved_within(start: Board, pattern: Floor, max_par: Size) -> Puzzle? {
  proved require start.is_clean_start()

  claim (result is none)
    == (start.floor == pattern or search.needs_at_least(start, pattern, max_par + 1))
  claim if result is some(found) {
    found.start == start and found.pattern == pattern and found.par() <= max_par
  }

  if start.floor == pattern { return none }
  Puzzle { start, pattern, solution: try search.shortest_route(start, pattern, max_par) }
}

// The same floor and pattern, with the cube on another bare tile, and the par from there.
pub fn Puzzle.started_at(self, spot: Spot) -> Puzzle {
  proved require @start.floor.has(spot) and @start.floor.paint_at(spot) is none

  claim result.start == Board { ..@start, spot } and result.pattern == @pattern

  claim terminates

  Puzzle.solved_within(Board { ..@start, spot }, @pattern, @max_par_from(spot))
    else panic("every bare tile is a start that can win")
}

// The cube could roll back to the old start and leave every paint in place, at two moves a tile.
fn Puzzle.max_par_from(self, spot: Spot) -> Size { @par() + 2 * spot.steps_to(@start.spot) }

// A puzzle can be solved from each of its bare tiles, so the search above always finds a par.
pub proof fn can_win_from(dealt: Puzzle, spot: Spot) {
  require dealt.start.floor.has(spot) and dealt.start.floor.paint_at(spot) is none
  require dealt.par() <= Size.max_items() - 12  // Or the route wouldn't fit in a list.

  spec start = Board { ..dealt.start, spot }
  claim if Puzzle.solved_within(start, dealt.pattern, dealt.max_par_from(spot)) returns found {
    found is not none
  }

  way_back = walk.tidy_walk(dealt.start.floor, spot, dealt.start.spot, false)
  walk.tidy_walk_leaves_paint(dealt.start.floor, spot, dealt.start.spot, false)
  board.in_two_legs(start, way_back, dealt.solution)

  // Walking back to the old start, and then playing its solution, wins.
  prove start.is_won_by(way_back + dealt.solution, dealt.pattern)
}

// Whether they're the same puzzle, apart from where the cube starts and which paint is which.
pub fn Puzzle.is_like(self, other: Puzzle) -> Bool {
  claim result == any renaming: Renaming {
    @start.floor == other.start.floor.renamed(renaming)
      and @pattern == other.pattern.renamed(renaming)
  }

  renamings.any(renaming => {
    @start.floor == other.start.floor.renamed(renaming)
      and @pattern == other.pattern.renamed(renaming)
  })
}

pub fn Puzzle.par(self) -> Size {
  // This very number, which is the one on the screen, can be reached and can't be beaten.
  claim any route: List<Direction> { route.size == result and @start.is_won_by(route, @pattern) }
  claim search.needs_at_least(@start, @pattern, result)

  @solution.size
}
