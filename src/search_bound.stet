// The search's lower bound on the moves that a floor still needs. It's a part of floor so that it
// can read the tiles directly, while they stay private.
part of floor

// No route from this tile makes the pattern in fewer moves. The cube has to land on each wrong
// tile, and if the floor were a checkerboard, it would land on the two shades by turns.
pub fn Floor.min_moves(self, pattern: Floor, from: Spot) -> Int {
  require @has(from)

  claim result == @landings_needed(pattern, from)

  var wrong = [0, 0]
  for at in 0..max_tiles { wrong[shade_at(at)] += Int(@tiles[at] != pattern.tiles[at]) }

  shade = shade_at(from.row * max_side + from.column)
  max(2 * wrong[shade], 2 * wrong[1 - shade] - 1)
}

fn shade_at(at: Size) -> Int { (at / max_side + at % max_side) % 2 }

pub spec fn Floor.landings_needed(self, pattern: Floor, from: Spot) -> Int {
  shade = (from.column + from.row) % 2
  max(2 * @wrong_tiles(pattern, shade), 2 * @wrong_tiles(pattern, 1 - shade) - 1)
}

spec fn Floor.wrong_tiles(self, pattern: Floor, shade: Int) -> Int {
  range_list(0, max_tiles).count(at => shade_at(at) == shade and @tiles[at] != pattern.tiles[at])
}

// This is why the search may give up on a floor that needs more landings than it has moves left.
pub proof fn one_roll_is_one_landing(
  floor: Floor,
  from: Spot,
  direction: Direction,
  paint: Paint?,
  pattern: Floor,
) {
  require floor.has(from), floor.has(from.toward(direction))
  claim floor.landings_needed(pattern, from)
    <= floor.painted(from.toward(direction), paint).landings_needed(pattern, from.toward(direction))
      + 1
}
