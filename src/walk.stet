// The proof that a clean cube can roll to any bare tile and leave every paint as it was. That's why
// a puzzle can be solved from each of its starts. Nothing here runs.
import ./board { Board }
import ./cube { Cube, Direction, one_if }
import ./floor { Floor, Spot }

// The clean cube on this tile, or the cube that has just lifted that tile's paint.
pub spec fn standing(tiled: Floor, spot: Spot, has_lifted: Bool) -> Board? {
  if not tiled.has(spot) { return none }
  if not has_lifted { return Board { floor: tiled, cube: Cube {}, spot } }
  Board { floor: tiled.painted(spot, none), cube: Cube { bottom: tiled.paint_at(spot) }, spot }
}

// A way across the floor that leaves its paint as it was. One roll lifts a tile's paint. Going on,
// back and on again then lays it down, and lands twice on the next tile, which changes nothing.
pub spec fn tidy_walk(tiled: Floor, from: Spot, to: Spot, has_lifted: Bool) -> [Direction] {
  decreases (from.column - to.column).abs() + (from.row - to.row).abs()

  if from == to or not tiled.has(from) or not tiled.has(to) { return [] }
  on = heading(from, to)
  stride(on, has_lifted) + tidy_walk(tiled, from.toward(on), to, not has_lifted)
}

spec fn heading(from: Spot, to: Spot) -> Direction {
  if from.column < to.column { return :east }
  if from.column > to.column { return :west }
  if from.row < to.row { :south } else { :north }
}

spec fn stride(on: Direction, has_lifted: Bool) -> [Direction] {
  back: Direction = match on {
    :north => :south
    :east => :west
    :south => :north
    :west => :east
  }

  if has_lifted { [on, back, on] } else { [on] }
}

pub proof fn tidy_walk_leaves_paint(tiled: Floor, from: Spot, to: Spot, has_lifted: Bool) {
  require tiled.has(from), tiled.has(to), tiled.paint_at(to) is none
  decreases from.steps_to(to)
  claim standing(tiled, from, has_lifted) is some(start)
    and start.after(tidy_walk(tiled, from, to, has_lifted)) == standing(tiled, to, false)
  claim tidy_walk(tiled, from, to, has_lifted).size <= 2 * from.steps_to(to) + one_if(has_lifted)

  if from != to and standing(tiled, from, has_lifted) is some(start) {
    on = heading(from, to)
    one_stride(tiled, from, on, has_lifted)
    tidy_walk_leaves_paint(tiled, from.toward(on), to, not has_lifted)
    board.in_two_legs(
      start,
      stride(on, has_lifted),
      tidy_walk(tiled, from.toward(on), to, not has_lifted),
    )
  }
}

proof fn one_stride(tiled: Floor, from: Spot, on: Direction, has_lifted: Bool) {
  require tiled.has(from), tiled.has(from.toward(on))
  claim standing(tiled, from, has_lifted) is some(start)
    and start.after(stride(on, has_lifted)) == standing(tiled, from.toward(on), not has_lifted)

  some(start) = standing(tiled, from, has_lifted) else return
  some(lifted) = start.rolled(on) else return
  if not has_lifted { return }

  back = stride(on, true)[1]
  prove lifted.spot.toward(back) == from
  some(laid) = lifted.rolled(back) else return
  prove laid.floor.paint_at(from) == tiled.paint_at(from)
  prove laid.cube.tipped(on) == Cube { bottom: tiled.paint_at(lifted.spot) } by { cases on }
  some(end) = laid.rolled(on) else return
  prove end.cube == Cube {}
  floor.floors_that_look_alike_are_equal(end.floor, tiled)
  prove start.after([on, back, on]) == end by { unfold start.after([on, back, on]) 4 }
}
