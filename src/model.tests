// A slow, plain version of the game, written from the spec's words. It shares no logic with the
// real one: its cube is a die with numbered faces, and its search is breadth first.
import ./board { Board }
import ./cube { Direction, Paint }
import ./floor { Floor }
import ./hint { Hint }

// `die` has the numbers of the faces that point up, north and east. Opposite faces add up to 5.
pub data Model {
  tiles: List<List<Paint?>>,
  faces: [Paint?; 6],
  die: (Int, Int, Int),
  x: Int,
  y: Int,
}

pub fn grid_of(tiled: Floor) -> List<List<Paint?>> {
  tiled.spots().map(spot => tiled.paint_at(spot)).chunks(tiled.columns).map(line => copy line)
}

pub fn model_of(real: Board) -> Model {
  c = real.cube
  faces = [c.top, c.north, c.east, c.west, c.south, c.bottom]
  Model { tiles: grid_of(real.floor), faces, die: (0, 1, 2), x: real.spot.column, y: real.spot.row }
}

// The paint that points up, north, east, west, south and down.
pub fn Model.pointing(self) -> [Paint?; 6] {
  (up, north, east) = @die
  [@faces[up], @faces[north], @faces[east], @faces[5 - east], @faces[5 - north], @faces[5 - up]]
}

// Returns false, and changes nothing, at the floor's edge.
pub fn Model.roll(edit self, dx: Int, dy: Int) -> Bool {
  if not (0 <= @y + dy < @tiles.size and 0 <= @x + dx < @tiles[0].size) { return false }
  @x += dx
  @y += dy
  (up, north, east) = @die
  @die = match (dx, dy) {
    (0, -1) => (5 - north, up, east)
    (0, 1) => (north, 5 - up, east)
    (1, 0) => (5 - east, north, up)
    else => (east, north, 5 - up)
  }

  swap(edit @faces[5 - @die.0], edit @tiles[@y][@x])
  true
}

pub fn fewest_moves(start: Board, pattern: Floor, max_moves: Int) -> Int? {
  goal = grid_of(pattern)
  var frontier: List<Model> = [model_of(start)]
  for moves in 0..=max_moves {
    if frontier.any(state => state.tiles == goal) { return moves }
    if moves == max_moves { break }
    var reached = Set<Model>()
    for state in frontier {
      for (dx, dy) in [(0, -1), (0, 1), (1, 0), (-1, 0)] {
        var next = copy state
        if next.roll(dx, dy) { reached.add(next) }
      }
    }

    frontier = reached.keys()
  }

  none
}

// Every route that makes the pattern in just this many moves, found by trying them all. They're in
// dictionary order, where the alphabet is ← ↑ ↓ →.
pub fn winning_routes(from: Model, goal: List<List<Paint?>>, moves: Int) -> List<List<Direction>> {
  var routes = List<List<Direction>>()
  if moves == 0 {
    if from.tiles == goal { routes.push([]) }
    return routes
  }

  arrows = [(Direction.west, -1, 0), (:north, 0, -1), (:south, 0, 1), (:east, 1, 0)]
  for (direction, dx, dy) in arrows {
    var next = copy from
    if not next.roll(dx, dy) { continue }
    for rest in winning_routes(next, goal, moves - 1) { routes.push([direction] + rest) }
  }

  routes
}

// The hint after these moves, given all the par routes in that order.
pub fn hint_from(par_routes: [List<Direction>], moves: [Direction]) -> Hint {
  for undos in 0..=moves.size {
    kept = moves[..moves.size - undos]
    route = par_routes.first_where(each => each.first_items(kept.size) == kept) else continue
    return if undos > 0 { :undo(undos) } else { :roll(route[kept.size], route.size - kept.size) }
  }

  panic("there's no par route")
}
