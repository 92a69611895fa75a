// Lets tests write a floor as a picture, such as "r../.b./..y", and a route as its arrows.
import ./board { Board }
import ./cube { Cube, Direction, Paint }
import ./floor { Floor, Spot }
import ./puzzle { Puzzle }

table paint_of(letter: u8) -> Paint? {
  'r'  => :red
  'b'  => :blue
  'y'  => :yellow
  else => none
}

pub fn floor_of(picture: Str) -> Floor {
  lines = picture.split('/').list()
  var drawn = Floor.bare(lines[0].size, lines.size)
  for row, line in lines {
    for column, letter in line.bytes {
      drawn = drawn.painted(Spot { column, row }, paint_of(letter))
    }
  }

  drawn
}

pub fn board_of(picture: Str, column: Int, row: Int, faces: Cube = Cube {}) -> Board {
  Board { floor: floor_of(picture), cube: faces, spot: Spot { column, row } }
}

// No puzzle that a test sketches has a higher par.
const max_par = 22

// The cube starts at this column and row.
pub fn puzzle_of(start: Str, column: Int, row: Int, pattern: Str) -> Puzzle {
  Puzzle.solved_within(board_of(start, column, row), floor_of(pattern), max_par)
    else panic("no solution")
}

// Par is 4, by →↓→↑.
pub fn one_paint() -> Puzzle { puzzle_of(".r./.../...", 0, 0, "..r/.../...") }

// The same, with two more paints that are in place already.
pub fn three_paints() -> Puzzle { puzzle_of(".r./b../..y", 0, 0, "..r/b../..y") }

// Par is 5, by ←↑↑→↓, ←↑↓→↑, ↑←↑→↓ or ↑←↓→↑.
pub fn four_ways() -> Puzzle { puzzle_of("..r/r../..r", 1, 2, "..r/.r./..r") }

// Par is 6 from the middle of the bottom row, where the cube is, and from the top left.
pub fn five_starts() -> Puzzle { puzzle_of(".r./.rr/..r", 1, 2, "..r/.rr/..r") }

pub table arrow_of(direction: Direction) -> Str {
  :west  => "←"
  :north => "↑"
  :south => "↓"
  :east  => "→"
}

pub fn arrows_of(route: [Direction]) -> Text {
  route.map(direction => arrow_of(direction)).join("")
}

pub fn direction_of(arrow: Str) -> Direction {
  Direction.all.first_where(direction => arrow_of(direction) == arrow)
    else panic("{arrow} is no arrow")
}

pub fn route_of(arrows: Str) -> List<Direction> {
  arrows.char_list().map(arrow => direction_of("{arrow}"))
}
