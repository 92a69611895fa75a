import ./model
import ./sketch { board_of, floor_of }

test "a clean face lifts a color" {
  expect board_of(".r./...", 0, 0).rolled(:east) == board_of(".../...", 1, 0, Cube { bottom: :red })
}

test "a painted face leaves its color on bare floor" {
  expect board_of(".../...", 2, 0, Cube { south: :blue }).rolled(:south)
    == board_of(".../..b", 2, 1)
}

test "a painted face and a painted tile trade colors" {
  before = board_of("y../...", 1, 0, Cube { west: :red })
  expect before.rolled(:west) == board_of("r../...", 0, 0, Cube { bottom: :yellow })
}

test "the other faces ride along, and the tile that the cube leaves keeps its paint" {
  before = board_of(".../y..", 0, 1, Cube { bottom: :red, east: :blue })
  expect before.rolled(:north) == board_of(".../y..", 0, 0, Cube { south: :red, east: :blue })
}

test "the cube can't roll off any edge" {
  expect board_of(".../...", 0, 0).rolled(each(Direction.north, :west)) is none
  expect board_of(".../...", 2, 1).rolled(each(Direction.south, :east)) is none
}

test "a mismatch is a missing paint, an extra one or the wrong one" {
  expect floor_of("r.b/y..").mismatches(floor_of("r.b/y..")) == 0
  expect floor_of("r.b/y..").mismatches(floor_of(".ry/y..")) == 3
}

test "any route agrees with a numbered die" (faces: Cube, route: List<Direction>) {
  var real = board_of("r..b/.y../b.r.", 1, 1, faces), plain = model.model_of(real)
  for direction in route {
    next = real.rolled(direction)
    expect plain.roll(direction.columns, direction.rows) == (next is not none)
    real = next else real

    seen = model.model_of(real)
    expect (seen.tiles, seen.pointing(), seen.x, seen.y)
      == (plain.tiles, plain.pointing(), plain.x, plain.y)
  }
}
