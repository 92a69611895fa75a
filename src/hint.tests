import ./deal { Level, dealt_at }
import ./game { Game }
import ./model
import ./sketch { four_ways, puzzle_of, route_of }

fn par_routes(dealt: Puzzle) -> List<List<Direction>> {
  model.winning_routes(model.model_of(dealt.start), model.grid_of(dealt.pattern), dealt.par())
}

test "a hint keeps to any par route, and names the first arrow that does" {
  expect par_routes(four_ways()) == ["←↑↑→↓", "←↑↓→↑", "↑←↑→↓", "↑←↓→↑"].map(each => route_of(each))

  (moves, expected) = each(
    ("", Hint.roll(:west, 5)),
    ("←↑", :roll(:north, 3)),
    ("↑", :roll(:west, 4)),
    ("↑←↓", :roll(:east, 2)),
    ("←↑↑→", :roll(:south, 1)),
    ("→", :undo(1)),
    ("↑→↓←", :undo(3)),
    ("←→", :undo(1)),  // The board is as it was dealt, but two moves have been spent.
    ("←↑↑→→←←", :undo(3)),
  )
  expect after(four_ways(), route_of(moves)) == expected
}

// Random moves soon leave every par route, so these start along one.
test "a hint agrees with a list of all the par routes" (
  seed: Int,
  pick: u8,
  along: u8,
  walk: List<Direction>,
) {
  var played = Game(dealt_at(each(Level.one, :two, :three, :four), seed))
  routes = par_routes(played.puzzle)
  for direction in routes[pick % routes.size][..along % played.puzzle.par()] + walk {
    if played.is_won() { return }
    expect after(played.puzzle, played.moves) == model.hint_from(routes, played.moves)
    played.roll(direction)
  }
}

fn expect_hints_to_win_in_par(edit played: Game) {
  if after(played.puzzle, played.moves) is :undo(count) {
    for _ in 0..count { played.undo() }
  }

  for left in reverse 1..=played.puzzle.par() - played.moves.size {
    :roll(direction, to_go) = after(played.puzzle, played.moves) else panic("it went back again")
    expect to_go == left
    played.roll(direction)
  }

  expect played.is_won() and played.moves.size == played.puzzle.par()
}

test "doing as each hint says wins in par, at every level" (seed: Int, walk: List<Direction>) {
  var played = Game(dealt_at(each(Level.all), seed))
  for direction in walk { played.roll(direction) }
  if played.is_won() { played.undo() }
  expect_hints_to_win_in_par(edit played)
}

test "the hints win in par from the start with the highest par in 15,000 deals" {
  set_time_limit(120s)
  var played = Game(puzzle_of(".rb./by../ybb./.r..", 0, 3, "..../..../ybby/brrb"))
  expect played.puzzle.par() == 22
  played.roll(each(:north, :east))
  expect_hints_to_win_in_par(edit played)
}
