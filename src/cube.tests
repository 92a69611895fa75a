fn tipped_along(cube: Cube, route: [Direction]) -> Cube {
  var turned_cube = cube
  for direction in route { turned_cube = turned_cube.tipped(direction) }
  turned_cube
}

test "rolling east, the top goes to the east, the bottom, the west and back" {
  cube = Cube { top: :red }
  expect tipped_along(cube, [:east]) == Cube { east: :red }
  expect tipped_along(cube, [:east, :east]) == Cube { bottom: :red }
  expect tipped_along(cube, [:east, :east, :east]) == Cube { west: :red }
}

test "the faces beside the roll stay where they are" {
  cube = Cube { east: :red, west: :blue }
  expect cube.tipped(:north) == cube and cube.tipped(:south) == cube
}

test "four rolls one way, or one there and one back, turn nothing" (cube: Cube, way: Direction) {
  expect tipped_along(cube, [way, way, way, way]) == cube
  expect tipped_along(cube, [:north, :south]) == cube
  expect tipped_along(cube, [:west, :east]) == cube
}

test "a lap of four tiles turns the cube about a corner, so three laps undo it" (cube: Cube) {
  lap: List<Direction> = [:east, :south, :west, :north]
  expect tipped_along(Cube { bottom: :red }, lap).bottom is none
  expect tipped_along(cube, lap + lap + lap) == cube
}
