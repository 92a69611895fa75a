import ./cube { Cube }
import ./sketch { five_starts, one_paint, puzzle_of }

fn played(take chosen: Puzzle, route: [Direction]) -> Game {
  var current = Game(chosen)
  for direction in route { current.roll(direction) }
  current
}

fn moving_red(route: [Direction]) -> Game { played(one_paint(), route) }

test "the shortest route wins in par" {
  expect not moving_red([:east, :south, :east]).is_won()
  won = moving_red([:east, :south, :east, :north])
  expect won.is_won() and won.moves.size == 4 and won.puzzle.par() == 4
}

test "a longer route wins too" {
  won = moving_red([:south, :north, :east, :south, :east, :north])
  expect won.is_won() and won.moves.size == 6
}

test "a route wins wherever the cube ends, and whatever it carries" {
  two_to_lift = puzzle_of("r.r/.../...", 1, 0, ".../.../...")
  west_first = played(two_to_lift, [:west, :east, :east])
  east_first = played(two_to_lift, [:east, :west, :west])
  expect west_first.is_won() and east_first.is_won()
  expect west_first.board.spot != east_first.board.spot and west_first.board.cube != Cube {}
}

test "a bump against the edge isn't a move" { expect moving_red([:north, :west]) == moving_red([]) }

test "a finished floor can't be rolled on, but its last move can be undone" {
  var won = moving_red([:east, :south, :east, :north, :south])
  expect won.is_won() and won.moves.size == 4
  won.undo()
  expect won == moving_red([:east, :south, :east])
}

test "the start moves through the bare tiles in reading order, and comes around" {
  var current = Game(five_starts())
  dealt = current
  for (column, row) in [(0, 0), (2, 0), (0, 1), (0, 2), (1, 2)] {
    current.move_start()
    expect current == Game(puzzle_of(".r./.rr/..r", column, row, "..r/.rr/..r"))
  }

  expect current == dealt
}

test "the start stays once a move has been made, even if the cube has rolled back to it" {
  var current = moving_red([:south, :north])
  current.move_start()
  expect current == moving_red([:south, :north])
}

test "on the only bare tile the cube stays, and so does a hint" {
  var current = Game(puzzle_of(".r/rr", 0, 0, "../rr"))
  current.ask_for_hint()
  before = current
  current.move_start()
  expect current == before and current.aid is :hint(_)
}

type Step = roll(Direction) | undo | restart

test "undo and restart agree with a stack of saved games" (steps: List<Step>) {
  var current = moving_red([]), saved = List<Game>()
  for step in steps {
    before = current
    match step {
      :roll(direction) => {
        current.roll(direction)
        if current != before { saved.push(before) }
      }
      :undo => {
        current.undo()
        expect current == (saved.pop() else before)
      }
      :restart => {
        current.restart()
        saved.clear()
        expect current == moving_red([])
      }
    }

    expect current.moves.size == saved.size
  }
}
