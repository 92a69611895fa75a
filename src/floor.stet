// A small tiled floor. The pattern that a player has to match is a Floor too.
import ./cube { Direction, Paint, one_if }
import ./renaming { Renaming }

part search_bound

const max_side = 4
const max_tiles = max_side * max_side

pub type Side = Int where 2 <= it <= max_side

// A tile's place, counted from the top left. It may be off the floor.
pub data Spot { column: Int, row: Int }

pub fn Spot.toward(self, direction: Direction) -> Spot {
  claim match direction {
    :north => result.column == @column and result.row == @row - 1
    :east => result.column == @column + 1 and result.row == @row
    :south => result.column == @column and result.row == @row + 1
    :west => result.column == @column - 1 and result.row == @row
  }

  Spot { column: @column + direction.columns, row: @row + direction.rows }
}

// How many rolls it takes to get there.
pub fn Spot.steps_to(self, other: Spot) -> Int {
  (other.column - @column).abs() + (other.row - @row).abs()
}

// The tiles are in an array, so that the search can copy a floor without allocating. A floor that's
// smaller than the array leaves the rest of it unused.
pub type Floor { pub readonly columns: Side, pub readonly rows: Side, tiles: [Paint?; max_tiles] }
  // There's no paint out of sight, so two floors that look alike are equal.
  claim every at in 0..max_tiles {
    if at % max_side >= @columns or at / max_side >= @rows { @tiles[at] is none }
  }

pub fn Floor.bare(columns: Side, rows: Side) -> Floor {
  Floor { columns, rows, tiles: [none; max_tiles] }
}

pub fn Floor.has(self, spot: Spot) -> Bool {
  // The claims on a roll call this to say where the edge is, so it needs its own.
  claim result
    == not (spot.column < 0 or spot.row < 0 or spot.column >= @columns or spot.row >= @rows)

  0 <= spot.column < @columns and 0 <= spot.row < @rows
}

// Lists the tiles in reading order.
pub fn Floor.spots(self) -> List<Spot> {
  // The floor that's drawn is the one that the cube can roll on.
  claim result.size == @columns * @rows
  claim every spot in result { @has(spot) }
  claim every spot: Spot {
    if 0 <= spot.column < @columns and 0 <= spot.row < @rows {
      result[spot.row * @columns + spot.column] == spot
    }
  }

  List.filled_by(@columns * @rows, at => Spot { column: at % @columns, row: at / @columns })
}

pub fn Floor.paint_at(self, spot: Spot) -> Paint? {
  require @has(spot)

  @tiles[spot.row * max_side + spot.column]
}

// Returns the next bare tile in reading order, where the first follows the last. If no other is
// bare, that's the same tile.
pub fn Floor.next_bare(self, from: Spot) -> Spot {
  require @has(from)

  claim @has(result) and (result == from or @paint_at(result) is none)
  claim every other: Spot {
    if @has(other) and is_between(from, other, result) { @paint_at(other) is not none }
  }

  here = from.row * max_side + from.column
  for step in 1..max_tiles {
    at = (here + step) % max_tiles
    spot = Spot { column: at % max_side, row: at / max_side }
    if @has(spot) and @paint_at(spot) is none { return spot }
  }

  from
}

// Whether a reader who starts after `from`, and goes back to the top from the end, comes to `spot`
// before `to`.
pub spec fn is_between(from: Spot, spot: Spot, to: Spot) -> Bool {
  if is_read_before(from, to) {
    is_read_before(from, spot) and is_read_before(spot, to)
  } else {
    is_read_before(from, spot) or is_read_before(spot, to)
  }
}

spec fn is_read_before(a: Spot, b: Spot) -> Bool {
  a.row < b.row or (a.row == b.row and a.column < b.column)
}

// Returns this floor with one tile changed.
pub fn Floor.painted(self, spot: Spot, paint: Paint?) -> Floor {
  require @has(spot)

  claim (result.columns, result.rows) == (@columns, @rows)
  claim every other: Spot {
    if @has(other) {
      result.paint_at(other) == if other == spot { paint } else { @paint_at(other) }
    }
  }

  claim every color: Paint {
    result.amount(color) + one_if(@paint_at(spot) == color)
      == @amount(color) + one_if(paint == color)
  }

  var tiles = @tiles
  tiles[spot.row * max_side + spot.column] = paint
  Floor { ..self, tiles }
}

// Returns this floor with its paints renamed. Bare tiles stay bare.
pub fn Floor.renamed(self, renaming: Renaming) -> Floor {
  claim (result.columns, result.rows) == (@columns, @rows)
  claim every spot: Spot {
    if @has(spot) {
      result.paint_at(spot) == @paint_at(spot).map(paint => renaming.apply(paint))
    }
  }

  var tiles = @tiles
  for edit tile in tiles { tile = tile.map(paint => renaming.apply(paint)) }

  Floor { ..self, tiles }
}

// A win compares whole floors, so nothing that the player can't see may keep two of them apart.
pub proof fn floors_that_look_alike_are_equal(a: Floor, b: Floor) {
  require (a.columns, a.rows) == (b.columns, b.rows)
  require every spot: Spot {
    if a.has(spot) { a.paint_at(spot) == b.paint_at(spot) }
  }

  claim a == b

  prove every at in 0..max_tiles { a.tiles[at] == b.tiles[at] } by {
    spot = Spot { column: at % max_side, row: at / max_side }
    prove if a.has(spot) { a.paint_at(spot) == b.paint_at(spot) }
  }
}

// Counts the tiles that don't match the pattern.
pub fn Floor.mismatches(self, pattern: Floor) -> Int {
  claim result == differences(@tiles, pattern.tiles, max_tiles)

  var count = 0
  for at in 0..max_tiles {
    if @tiles[at] != pattern.tiles[at] { count += 1 }
  }

  count
}

// Counts the positions before `end` at which two lists differ.
spec fn differences(a: [Paint?], b: [Paint?], end: Int) -> Int {
  if end <= 0 {
    0
  } else {
    differences(a, b, end - 1) + one_if(a.get(end - 1) != b.get(end - 1))
  }
}

// Counts the tiles that have this paint.
pub spec fn Floor.amount(self, paint: Paint) -> Int { @tiles.count(tile => tile == paint) }
