// The levels, and how a puzzle is made up for one. Nothing here has to be right for a puzzle to be
// fair: this module only proposes floors, and the search accepts one and sets its par.
import random { Rng }
import ./board { Board }
import ./cube { Cube, Direction, Paint }
import ./floor { Floor, Side, Spot }
import ./puzzle { Puzzle }
import ./renaming { Renaming }

// The search takes exponential time. Much past this par, a deal would seem to hang, and so would
// giving up on one.
type Par = Int where 1 <= it <= 16

// A stroke paints a tile of the pattern and its mirror image, which may be the same tile.
pub table Level | columns: Side | rows: Side | colors: Size | strokes: Size | min_par: Par
    | max_par: Par {
  one   | 3 | 3 | 1 | 1 | 4  | 4
  two   | 3 | 3 | 1 | 2 | 5  | 6
  three | 3 | 3 | 2 | 2 | 6  | 7
  four  | 4 | 3 | 2 | 2 | 7  | 8
  five  | 4 | 3 | 3 | 3 | 8  | 9
  six   | 4 | 4 | 2 | 2 | 9  | 10
  seven | 4 | 4 | 2 | 3 | 10 | 11
  eight | 4 | 4 | 3 | 3 | 11 | 12
  nine  | 4 | 4 | 3 | 4 | 13 | 14
}

pub fn Level.number(self) -> Int { Int(self) + 1 }

// The last level goes on for as long as the player likes.
pub fn Level.next(self) -> Level { Level.all.get(Int(self) + 1) else self }

// Whether a puzzle has this level's size and par, and starts as every puzzle should.
pub spec fn Level.is_met_by(self, dealt: Puzzle) -> Bool {
  (start, pattern) = (dealt.start, dealt.pattern)
  @min_par <= dealt.par() <= @max_par
    and (pattern.columns, pattern.rows) == (@columns, @rows)
    and is_fresh_start(start, pattern)
    and is_symmetric(pattern)
}

// The cube is clean and on a bare tile, and the floor has just the paints that the pattern needs.
spec fn is_fresh_start(start: Board, pattern: Floor) -> Bool {
  start.is_clean_start()
    and (start.floor.columns, start.floor.rows) == (pattern.columns, pattern.rows)
    and every paint: Paint { start.floor.amount(paint) == pattern.amount(paint) }
}

spec fn is_symmetric(pattern: Floor) -> Bool {
  any symmetry: Symmetry { has_symmetry(pattern, symmetry) }
}

spec fn has_symmetry(pattern: Floor, symmetry: Symmetry) -> Bool {
  every a: Spot {
    every b: Spot {
      if pattern.has(a) and pattern.has(b) and are_opposite(a, b, symmetry, pattern) {
        pattern.paint_at(a) == pattern.paint_at(b)
      }
    }
  }
}

// Opposite tiles are equally far from opposite edges. This mustn't use `mirrored`, which it checks.
spec fn are_opposite(a: Spot, b: Spot, symmetry: Symmetry, within: Floor) -> Bool {
  (across, down) = (a.column + b.column + 1 == within.columns, a.row + b.row + 1 == within.rows)
  match symmetry {
    :left_right => across and a.row == b.row
    :top_bottom => down and a.column == b.column
    :half_turn => across and down
  }
}

type Symmetry = left_right | top_bottom | half_turn

// Returns a puzzle of this level, other than the one that it replaces, in any paints and wherever
// the cube starts. The first level has only a few dozen, so one could otherwise come up twice
// running.
pub fn deal(level: Level, replaced: Puzzle?, edit rng: Rng) -> Puzzle {
  claim terminates
  claim level.is_met_by(result)
  claim if replaced is some(last) {
    every renaming: Renaming {
      result.start.floor != last.start.floor.renamed(renaming)
        or result.pattern != last.pattern.renamed(renaming)
    }
  }

  for _ in 0..patterns_per_deal {
    found = attempt(level, edit rng) else continue
    if not (replaced is some(last) and found.is_like(last)) { return found }
  }

  panic("this level has no puzzle with its par, so check its row in the table")
}

// A test checks that at least a third of each level's patterns give a new puzzle, so such a level
// runs out of these less than once in 10^10 deals.
const patterns_per_deal = 60

// The pattern stays the same for a while, or those that are easy to scramble would crowd out the
// rest. It can't stay for good, since it may have no scramble with this level's par.
const scrambles_per_pattern = 1000

// Makes up one pattern, and looks for a floor that's the level's par away from it.
fn attempt(level: Level, edit rng: Rng) -> Puzzle? {
  claim if result is some(found) { level.is_met_by(found) }

  pattern = random_pattern(level, edit rng)
  for _ in 0..scrambles_per_pattern {
    start = scramble(pattern, level.max_par, edit rng) else continue
    found = Puzzle.solved_within(start, pattern, level.max_par) else continue
    if found.par() >= level.min_par { return found }
  }

  none
}

// A symmetric pattern looks as if it was meant, and is easy to keep in mind.
fn random_pattern(level: Level, edit rng: Rng) -> Floor {
  claim is_symmetric(result)
  claim (result.columns, result.rows) == (level.columns, level.rows)

  symmetry = pick(Symmetry.all, edit rng)
  paints = rng.sample(Paint.all, level.colors)
  var pattern = Floor.bare(level.columns, level.rows)
  for stroke in 0..level.strokes {
    // A bare floor is symmetric, and each stroke keeps it so.
    invariant has_symmetry(pattern, symmetry)

    spot = pick(pattern.spots().filter(each => pattern.paint_at(each) is none), edit rng)
    pattern = with_stroke(pattern, spot, symmetry, paints[stroke % paints.size])
  }

  pattern
}

fn with_stroke(pattern: Floor, spot: Spot, symmetry: Symmetry, paint: Paint) -> Floor {
  claim if has_symmetry(pattern, symmetry) { has_symmetry(result, symmetry) }

  pattern.painted(spot, paint).painted(mirrored(spot, symmetry, pattern), paint)
}

fn mirrored(spot: Spot, symmetry: Symmetry, within: Floor) -> Spot {
  claim are_opposite(spot, result, symmetry, within)

  (column, row) = (within.columns - 1 - spot.column, within.rows - 1 - spot.row)
  match symmetry {
    :left_right => Spot { ..spot, column }
    :top_bottom => Spot { ..spot, row }
    :half_turn => Spot { column, row }
  }
}

// Spoils the pattern by rolling a clean cube over it. If the cube ends up clean, landing on the
// same tiles in the opposite order puts the paint back, so one more step leaves it where that route
// starts. Returns none unless the cube is then clean and on a bare tile, as a puzzle starts.
fn scramble(pattern: Floor, moves: Size, edit rng: Rng) -> Board? {
  claim if result is some(start) { is_fresh_start(start, pattern) }

  var walked = Board { floor: pattern, cube: Cube {}, spot: pick(pattern.spots(), edit rng) }
  for _ in 0..moves {
    invariant every paint: Paint { walked.amount(paint) == pattern.amount(paint) }
    invariant (walked.floor.columns, walked.floor.rows) == (pattern.columns, pattern.rows)

    walked = random_roll(walked, edit rng)
  }

  spot = random_roll(walked, edit rng).spot
  if not walked.cube.is_clean() or walked.floor.paint_at(spot) is not none { return none }
  Board { ..walked, spot }
}

fn random_roll(from: Board, edit rng: Rng) -> Board {
  claim any direction: Direction { from.rolled(direction) == result }

  pick(Direction.all.filter_map(direction => from.rolled(direction)), edit rng)
}

fn pick<T: Copy>(choices: [T], edit rng: Rng) -> T {
  rng.choice(choices) else panic("a level leaves nothing to choose from")
}
