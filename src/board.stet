// The cube on its floor, and what a roll does to both.
import ./cube { Cube, Direction, Paint }
import ./floor { Floor, Spot }

pub data Board { floor: Floor, cube: Cube, spot: Spot } where floor.has(spot)

pub spec fn Board.is_clean_start(self) -> Bool {
  @cube == Cube {} and @floor.paint_at(@spot) is none
}

// Returns the board after one roll, or none if the cube would fall off the floor.
pub fn Board.rolled(self, direction: Direction) -> Board? {
  claim never panics
  claim (result is not none) == @floor.has(@spot.toward(direction))

  // The face that lands trades paint with its tile. The other faces and tiles keep theirs.
  claim if result is some(next) {
    next.spot == @spot.toward(direction)
      and next.cube == Cube { ..@cube.tipped(direction), bottom: @floor.paint_at(next.spot) }
      and next.floor.paint_at(next.spot) == @cube.tipped(direction).bottom
      and (next.floor.columns, next.floor.rows) == (@floor.columns, @floor.rows)
      and every other: Spot {
        if @floor.has(other) and other != next.spot {
          next.floor.paint_at(other) == @floor.paint_at(other)
        }
      }
  }

  // No paint is made or lost.
  claim if result is some(next) {
    every paint: Paint { next.amount(paint) == @amount(paint) }
  }

  spot = @spot.toward(direction)
  if not @floor.has(spot) { return none }

  tipped = @cube.tipped(direction)
  Board {
    floor: @floor.painted(spot, tipped.bottom),
    cube: Cube { ..tipped, bottom: @floor.paint_at(spot) },
    spot,
  }
}

// The board after a route's rolls, or none if the route leaves the floor.
pub spec fn Board.after(self, route: [Direction]) -> Board? {
  first = route.first() else return self
  (try @rolled(first)).after(route[1..])
}

// Whether a route stays on the floor and leaves the pattern there.
pub spec fn Board.is_won_by(self, route: [Direction], pattern: Floor) -> Bool {
  @after(route) is some(end) and end.floor == pattern
}

// Counts the tiles and the faces that have this paint.
pub spec fn Board.amount(self, paint: Paint) -> Int { @floor.amount(paint) + @cube.amount(paint) }

pub proof fn one_more_roll(start: Board, route: [Direction], last: Direction) {
  claim start.after(route + [last])
    == if start.after(route) is some(end) { end.rolled(last) } else { none }

  if route.first() is some(first) and start.rolled(first) is some(next) {
    one_more_roll(next, route[1..], last)
  }
}

pub proof fn in_two_legs(start: Board, first: [Direction], second: [Direction]) {
  claim start.after(first + second)
    == if start.after(first) is some(middle) { middle.after(second) } else { none }

  if first.first() is some(direction) and start.rolled(direction) is some(next) {
    in_two_legs(next, first[1..], second)
  }
}
