import ./cube { Cube }
import ./model
import ./sketch { board_of, floor_of }

test "a floor that matches already needs no moves" {
  expect shortest_route(board_of("r../...", 1, 1), floor_of("r../..."), 5) == []
}

test "paint may stay on the cube" {
  expect shortest_route(board_of("..r/...", 0, 0), floor_of(".../..."), 5) == [:east, :east]
}

test "moving one paint takes four moves, and a budget of three finds nothing" {
  start = board_of(".r./.../...", 0, 0)
  expect shortest_route(start, floor_of(".../.../..."), 4) == [:east]
  expect shortest_route(start, floor_of("..r/.../..."), 4) == [:east, :south, :east, :north]
  expect shortest_route(start, floor_of("..r/.../..."), 3) is none
}

test "a pattern that needs paint which isn't there has no route" {
  expect shortest_route(board_of(".r./...", 0, 0), floor_of(".b./..."), 8) is none
}

type Walk = List<Direction> where it.size <= 7

test "the search agrees with a breadth-first one" (faces: Cube, walk: Walk) {
  start = board_of(each("rb./..y/r..", "r..b/.y../..../b.r."), 1, 1, faces)
  var end = start
  for direction in walk { end = end.rolled(direction) else end }

  route = shortest_route(start, end.floor, walk.size) else panic("the walk itself is a route")
  expect route.size == model.fewest_moves(start, end.floor, walk.size)

  var played = model.model_of(start)
  for direction in route { expect played.roll(direction.columns, direction.rows) }
  expect played.tiles == model.grid_of(end.floor)
}

test "of several shortest routes, the search takes the first of ← ↑ ↓ → at each move" (walk: Walk) {
  start = board_of(each("r.r/.../r.r", "rb./..y/r.."), 1, 1)
  var end = start
  for direction in walk { end = end.rolled(direction) else end }

  route = shortest_route(start, end.floor, walk.size) else panic("the walk itself is a route")
  all = model.winning_routes(model.model_of(start), model.grid_of(end.floor), route.size)
  expect route == all[0]
}

// The walks above are too short for the search to remember any boards.
test "the search agrees with a breadth-first one on a long route, and finds it with moves to spare" {
  (picture, goal, column, row) = each(
    ("r.b/.../b.r", "b.r/.../r.b", 1, 1),
    ("rb./..y/r..", ".yr/.../.br", 0, 1),
    ("rb../..../....", "..../..../..br", 3, 2),
  )

  (start, pattern) = (board_of(picture, column, row), floor_of(goal))
  route = shortest_route(start, pattern, 20) else panic("no route")
  expect route.size > min_budget_to_remember + 2
  expect route.size == model.fewest_moves(start, pattern, route.size)
  expect route_within(start, pattern, route.size - 1) is none
  expect route_within(start, pattern, route.size) == route
  expect route_within(start, pattern, route.size + 2) is not none
}

test "wrong tiles of one shade take two moves each, or one less if the cube is on the other shade" {
  (corners, bare) = (board_of("r.r/.../r.r", 1, 1), floor_of(".../.../..."))
  expect corners.floor.min_moves(bare, corners.spot) == 8
  expect corners.floor.min_moves(bare, corners.spot.toward(:north)) == 7
  expect bare.min_moves(bare, corners.spot) == 0
}
