// Finds the fewest moves that turn a floor into a pattern.
//
// The search is depth first, with a budget of moves that grows by one until a route fits it. Many
// routes lead to the same board, so it remembers the boards that it has given up on.
import ./board { Board }
import ./cube { Direction }
import ./floor { Floor }

// ← ↑ ↓ →. Where several arrows would do, a route takes the first of them.
const arrow_order: [Direction; 4] = [:west, :north, :south, :east]

// With fewer moves left than this, it's quicker to search again than to look a board up.
const min_budget_to_remember = 8

// `dead_ends` has the largest budget that has failed from each board.
type Search { pattern: Floor, dead_ends: Map<Board, Int> = Map() }
  claim every from, budget in @dead_ends { needs_at_least(from, @pattern, budget + 1) }

// Returns a shortest route that makes the pattern, or none if that takes more than `max_moves`.
pub fn shortest_route(start: Board, pattern: Floor, max_moves: Size) -> List<Direction>? {
  claim if result is some(route) {
    start.is_won_by(route, pattern)
      and route.size <= max_moves
      and needs_at_least(start, pattern, route.size)
      and takes_first_arrows(start, pattern, route)
  }

  claim if result is none { needs_at_least(start, pattern, max_moves + 1) }

  var search = Search { pattern }, budget = 0
  while budget <= max_moves {
    // Every smaller budget has failed, so the first route that's found is a shortest one.
    invariant needs_at_least(start, pattern, budget)

    if search.explore(start, budget) is some(route) { return route }
    budget += 1
  }

  none
}

// Whether every route that makes the pattern has at least this many moves.
pub spec fn needs_at_least(start: Board, pattern: Floor, moves: Int) -> Bool {
  every route: List<Direction> {
    if start.is_won_by(route, pattern) { route.size >= moves }
  }
}

// Whether no arrow that comes before this one in ← ↑ ↓ → starts a win in `moves` moves or fewer.
pub spec fn is_first_arrow(start: Board, pattern: Floor, chosen: Direction, moves: Int) -> Bool {
  every other: Direction {
    if rank(other) < rank(chosen) and start.rolled(other) is some(next) {
      needs_at_least(next, pattern, moves)
    }
  }
}

// This mustn't use `arrow_order`, which it checks.
pub spec fn rank(direction: Direction) -> Int {
  match direction {
    :west => 0
    :north => 1
    :south => 2
    :east => 3
  }
}

// Whether that's so of each move of a route.
pub spec fn takes_first_arrows(start: Board, pattern: Floor, route: [Direction]) -> Bool {
  first = route.first() else return true
  is_first_arrow(start, pattern, first, route.size)
    and start.rolled(first) is some(next)
    and takes_first_arrows(next, pattern, route[1..])
}

// Returns the first route in the arrows' order that makes the pattern in `budget` moves or fewer.
pub fn route_within(start: Board, pattern: Floor, budget: Int) -> List<Direction>? {
  require budget >= 0

  claim if result is some(route) { start.is_won_by(route, pattern) and route.size <= budget }
  claim if result is some(route) { takes_first_arrows(start, pattern, route) }
  claim if result is none { needs_at_least(start, pattern, budget + 1) }

  var search = Search { pattern }
  search.explore(start, budget)
}

fn Search.explore(edit self, start: Board, budget: Int) -> List<Direction>? {
  require budget >= 0

  claim @pattern == old @pattern
  claim if result is some(route) { start.is_won_by(route, @pattern) and route.size <= budget }
  claim if result is some(route) { takes_first_arrows(start, @pattern, route) }
  claim if result is none { needs_at_least(start, @pattern, budget + 1) }

  if start.floor.min_moves(@pattern, start.spot) > budget {
    prove every route: List<Direction> {
      if start.is_won_by(route, @pattern) {
        route.size >= start.floor.landings_needed(@pattern, start.spot)
      }
    } by {
      each_landing_takes_a_move(start, route, @pattern)
    }

    return none
  }

  if start.floor == @pattern { return [] }
  if budget == 0 { return none }

  is_remembered = budget >= min_budget_to_remember
  if is_remembered and @dead_ends.get(start) is some(failed) and failed >= budget { return none }

  for at, direction in arrow_order {
    invariant every tried in arrow_order[..at] {
      if start.rolled(tried) is some(next) { needs_at_least(next, @pattern, budget) }
    }

    next = start.rolled(direction) else continue
    if @explore(next, budget - 1) is some(rest) { return [direction] + rest }
  }

  if is_remembered { @dead_ends[start] = budget }
  none
}

proof fn each_landing_takes_a_move(start: Board, route: [Direction], pattern: Floor) {
  claim if start.is_won_by(route, pattern) {
    route.size >= start.floor.landings_needed(pattern, start.spot)
  }

  if route.first() is some(first) and start.rolled(first) is some(next) {
    floor.one_roll_is_one_landing(
      start.floor,
      start.spot,
      first,
      start.cube.tipped(first).bottom,
      pattern,
    )
    each_landing_takes_a_move(next, route[1..], pattern)
  }
}
