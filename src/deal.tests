import ./model

pub fn dealt_at(level: Level, seed: Int) -> Puzzle {
  var rng = random.new(seed)
  deal(level, none, edit rng)
}

fn paints_on(tiled: Floor) -> List<Int> {
  Paint.all.map(paint => tiled.spots().count(spot => tiled.paint_at(spot) == paint))
}

test "a puzzle starts with a clean cube on a bare tile, and has its level's size and colors" (
  seed: Int,
) {
  level = each(Level.all)
  Puzzle { start, pattern, .. } = dealt_at(level, seed)
  expect start.cube == Cube {} and start.floor.paint_at(start.spot) is none
  expect (pattern.columns, pattern.rows) == (level.columns, level.rows)
  expect paints_on(start.floor) == paints_on(pattern)
  expect paints_on(pattern).count(tiles => tiles > 0) == level.colors
}

test "a pattern looks the same in a mirror or upside down" (seed: Int, level: Level) {
  var rng = random.new(seed)
  rows = model.grid_of(random_pattern(level, edit rng))
  in_mirror = rows.map(row => row.reversed())
  expect rows == in_mirror or rows == rows.reversed() or rows == in_mirror.reversed()
}

test "at least a third of each level's patterns give a new puzzle, so a deal doesn't run out" {
  level = each(Level.all)
  var rng = random.new(1), puzzles = List<Puzzle>()
  for _ in 0..60 {
    if attempt(level, edit rng) is some(found) { puzzles.push(found) }
  }

  expect puzzles.size >= 20
  for replaced in puzzles {
    expect puzzles.count(found => not found.is_like(replaced)) >= 20
  }
}

test "par is what a breadth-first search finds" (seed: Int) {
  found = dealt_at(each(Level.one, :two, :three, :four), seed)
  expect model.fewest_moves(found.start, found.pattern, found.par()) == found.par()
}

test "from every start, par is what a breadth-first search finds" {
  found = dealt_at(each(Level.one, :two, :three, :four), each(0..5))
  tiled = found.start.floor
  for spot in tiled.spots().filter(each => tiled.paint_at(each) is none) {
    moved = found.started_at(spot)
    expect model.fewest_moves(moved.start, found.pattern, moved.par()) == moved.par()
  }
}

test "the same seed deals the same puzzle, and other seeds deal others" {
  expect dealt_at(:five, 1).start == dealt_at(:five, 1).start
  expect Set.of(range_of(20).map(seed => dealt_at(:five, seed).start)).size == 20
}

fn range_of(count: Size) -> List<Int> { List.filled_by(count, at => at) }

test "each level is at least as long as the one before, and the last repeats" {
  for level in Level.all { expect level.next().min_par >= level.min_par }
  expect Level.one.next() == :two and Level.nine.next() == :nine
}
