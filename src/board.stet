// The cube on its floor, and what a roll does to both.
import ./cube { Cube, Direction, Paint, one_if }
import ./floor { Floor, Spot }

pub data Board { floor: Floor, cube: Cube, spot: Spot } where floor.has(spot)

pub spec fn Board.is_clean_start(self) -> Bool {
  @cube == Cube {} and @floor.paint_at(@spot) is none
}

// Returns the board after one roll, or none if the cube would fall off the floor.
pub fn Board.rolled(self, direction: Direction) -> Board? {
  claim never panics
  claim (result is not none) == @floor.has(@spot.toward(direction))

  // The face that lands trades paint with its tile. The other faces and tiles keep theirs.
  claim if result is some(next) {
    next.spot == @spot.toward(direction)
      and next.cube == Cube { ..@cube.tipped(direction), bottom: @floor.paint_at(next.spot) }
      and next.floor.paint_at(next.spot) == @cube.tipped(direction).bottom
      and (next.floor.columns, next.floor.rows) == (@floor.columns, @floor.rows)
      and every other: Spot {
        if @floor.has(other) and other != next.spot {
          next.floor.paint_at(other) == @floor.paint_at(other)
        }
      }
  }

  // No paint is made or lost.
  claim if result is some(next) {
    every paint: Paint { next.amount(paint) == @amount(paint) }
  }

  spot = @spot.toward(direction)
  if not @floor.has(spot) { return none }

  tipped = @cube.tipped(direction)
  Board {
    floor: @floor.painted(spot, tipped.bottom),
    cube: Cube { ..tipped, bottom: @floor.paint_at(spot) },
    spot,
  }
}

// The board after a route's rolls, or none if the route leaves the floor.
pub spec fn Board.after(self, route: [Direction]) -> Board? {
  first = route.first() else return self
  (try @rolled(first)).after(route[1..])
}

// Whether a route stays on the floor and leaves the pattern there.
pub spec fn Board.is_won_by(self, route: [Direction], pattern: Floor) -> Bool {
  @after(route) is some(end) and end.floor == pattern
}

// Counts the tiles and the faces that have this paint.
pub spec fn Board.amount(self, paint: Paint) -> Int { @floor.amount(paint) + @cube.amount(paint) }

pub proof fn one_more_roll(start: Board, route: [Direction], last: Direction) {
  claim start.after(route + [last])
    == if start.after(route) is some(end) { end.rolled(last) } else { none }

  if route.first() is some(first) and start.rolled(first) is some(next) {
    one_more_roll(next, route[1..], last)
  }
}

pub proof fn in_two_legs(start: Board, first: [Direction], second: [Direction]) {
  claim start.after(first + second)
    == if start.after(first) is some(middle) { middle.after(second) } else { none }

  if first.first() is some(direction) and start.rolled(direction) is some(next) {
    in_two_legs(next, first[1..], second)
  }
}

// The clean cube on this tile, or the cube that has just lifted that tile's paint.
pub spec fn standing(tiled: Floor, spot: Spot, has_lifted: Bool) -> Board? {
  if not tiled.has(spot) { return none }
  if not has_lifted { return Board { floor: tiled, cube: Cube {}, spot } }
  Board { floor: tiled.painted(spot, none), cube: Cube { bottom: tiled.paint_at(spot) }, spot }
}

// A way across the floor that leaves its paint as it was. One roll lifts a tile's paint. Going on,
// back and on again then lays it down, and lands twice on the next tile, which changes nothing.
pub spec fn tidy_walk(tiled: Floor, from: Spot, to: Spot, has_lifted: Bool) -> [Direction] {
  decreases (from.column - to.column).abs() + (from.row - to.row).abs()

  if from == to or not tiled.has(from) or not tiled.has(to) { return [] }
  on = heading(from, to)
  stride(on, has_lifted) + tidy_walk(tiled, from.toward(on), to, not has_lifted)
}

spec fn heading(from: Spot, to: Spot) -> Direction {
  if from.column < to.column { return :east }
  if from.column > to.column { return :west }
  if from.row < to.row { :south } else { :north }
}

spec fn stride(on: Direction, has_lifted: Bool) -> [Direction] {
  back: Direction = match on {
    :north => :south
    :east => :west
    :south => :north
    :west => :east
  }

  if has_lifted { [on, back, on] } else { [on] }
}

pub proof fn tidy_walk_leaves_paint(tiled: Floor, from: Spot, to: Spot, has_lifted: Bool) {
  require tiled.has(from), tiled.has(to), tiled.paint_at(to) is none
  decreases from.steps_to(to)
  claim standing(tiled, from, has_lifted) is some(start)
    and start.after(tidy_walk(tiled, from, to, has_lifted)) == standing(tiled, to, false)
  claim tidy_walk(tiled, from, to, has_lifted).size <= 2 * from.steps_to(to) + one_if(has_lifted)

  if from != to and standing(tiled, from, has_lifted) is some(start) {
    on = heading(from, to)
    one_stride(tiled, from, on, has_lifted)
    tidy_walk_leaves_paint(tiled, from.toward(on), to, not has_lifted)
    in_two_legs(
      start,
      stride(on, has_lifted),
      tidy_walk(tiled, from.toward(on), to, not has_lifted),
    )
  }
}

proof fn one_stride(tiled: Floor, from: Spot, on: Direction, has_lifted: Bool) {
  require tiled.has(from), tiled.has(from.toward(on))
  claim standing(tiled, from, has_lifted) is some(start)
    and start.after(stride(on, has_lifted)) == standing(tiled, from.toward(on), not has_lifted)

  some(start) = standing(tiled, from, has_lifted) else return
  some(lifted) = start.rolled(on) else return
  if not has_lifted { return }

  back = stride(on, true)[1]
  prove lifted.spot.toward(back) == from
  some(laid) = lifted.rolled(back) else return
  prove laid.floor.paint_at(from) == tiled.paint_at(from)
  prove laid.cube.tipped(on) == Cube { bottom: tiled.paint_at(lifted.spot) } by { cases on }
  some(end) = laid.rolled(on) else return
  prove end.cube == Cube {}
  floor.floors_that_look_alike_are_equal(end.floor, tiled)
  prove start.after([on, back, on]) == end by { unfold start.after([on, back, on]) 4 }
}
