// The cube, and how its faces turn. A face is named for the way that it points now, so a roll moves
// paint from one name to another.

pub type Paint = red | blue | yellow

// A way to roll, and the step that it takes on the floor. North is up the screen.
pub table Direction | columns: Int | rows: Int {
  north             | 0            | -1
  east              | 1            | 0
  south             | 0            | 1
  west              | -1           | 0
}

// The paint on each face, or none if it's clean.
pub data Cube {
  top: Paint? = none,
  bottom: Paint? = none,
  north: Paint? = none,
  east: Paint? = none,
  south: Paint? = none,
  west: Paint? = none,
}

pub fn Cube.is_clean(self) -> Bool { self == Cube {} }

// Returns the cube after a quarter turn over one of its bottom edges.
pub fn Cube.tipped(self, direction: Direction) -> Cube {
  // Each face's paint goes where a rigid turn in space takes that face.
  claim every normal in normals { result.facing(turned(normal, direction)) == @facing(normal) }
  claim every paint: Paint { result.amount(paint) == @amount(paint) }

  match direction {
    :north => Cube { ..self, bottom: @north, south: @bottom, top: @south, north: @top }
    :east => Cube { ..self, bottom: @east, west: @bottom, top: @west, east: @top }
    :south => Cube { ..self, bottom: @south, north: @bottom, top: @north, south: @top }
    :west => Cube { ..self, bottom: @west, east: @bottom, top: @east, west: @top }
  }
}

// Counts the faces that have this paint.
pub spec fn Cube.amount(self, paint: Paint) -> Int {
  one_if(@top == paint)
    + one_if(@bottom == paint)
    + one_if(@north == paint)
    + one_if(@east == paint)
    + one_if(@south == paint)
    + one_if(@west == paint)
}

pub spec fn one_if(holds: Bool) -> Int {
  if holds { 1 } else { 0 }
}

// A real cube, in vectors, for the claim on `tipped`. x points east, y south and z up.
const normals = [(0, 0, 1), (0, 0, -1), (0, -1, 0), (1, 0, 0), (0, 1, 0), (-1, 0, 0)]

// The paint on the face that points along this vector.
spec fn Cube.facing(self, normal: (Int, Int, Int)) -> Paint? {
  match normal {
    (0, 0, 1) => @top
    (0, 0, -1) => @bottom
    (0, -1, 0) => @north
    (1, 0, 0) => @east
    (0, 1, 0) => @south
    else => @west
  }
}

// Turns a vector as a roll does: what pointed up now points ahead, what pointed ahead points down,
// and the part along the edge that the cube tips over stays as it is.
spec fn turned(vector: (Int, Int, Int), direction: Direction) -> (Int, Int, Int) {
  (x, y, z) = vector
  ahead = x * direction.columns + y * direction.rows
  (x + (z - ahead) * direction.columns, y + (z - ahead) * direction.rows, -ahead)
}
