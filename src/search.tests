import ./cube { Cube }
import ./model
import ./sketch { board_of, floor_of }

test "a floor that matches already needs no moves" {
  expect shortest_route(board_of("r../...", 1, 1), floor_of("r../..."), 5) == []
}

test "paint may stay on the cube" {
  expect shortest_route(board_of("..r/...", 0, 0), floor_of(".../..."), 5) == [:east, :east]
}

test "moving one paint takes four moves, and a budget of three finds nothing" {
  start = board_of(".r./.../...", 0, 0)
  expect shortest_route(start, floor_of(".../.../..."), 4) == [:east]
  expect shortest_route(start, floor_of("..r/.../..."), 4) == [:east, :south, :east, :north]
  expect shortest_route(start, floor_of("..r/.../..."), 3) is none
}

test "a pattern that needs paint which isn't there has no route" {
  expect shortest_route(board_of(".r./...", 0, 0), floor_of(".b./..."), 8) is none
}

type Walk = List<Direction> where it.size <= 7

test "the search agrees with a breadth-first one" (faces: Cube, walk: Walk) {
  start = board_of(each("rb./..y/r..", "r..b/.y../..../b.r."), 1, 1, faces)
  var end = start
  for direction in walk { end = end.rolled(direction) else end }

  route = shortest_route(start, end.floor, walk.size) else panic("the walk itself is a route")
  expect route.size == model.fewest_moves(start, end.floor, walk.size)

  var played = model.model_of(start)
  for direction in route { expect played.roll(direction.columns, direction.rows) }
  expect played.tiles == model.grid_of(end.floor)
}

test "of several shortest routes, it takes the first of ← ↑ ↓ → at each move" (walk: Walk) {
  start = board_of(each("r.r/.../r.r", "rb./..y/r.."), 1, 1)
  var end = start
  for direction in walk { end = end.rolled(direction) else end }

  route = shortest_route(start, end.floor, walk.size) else panic("the walk itself is a route")
  all = model.winning_routes(model.model_of(start), model.grid_of(end.floor), route.size)
  expect route == all[0]
}
