// Lets tests write a floor as a picture, such as "r../.b./..y".
import ./board { Board }
import ./cube { Cube, Paint }
import ./floor { Floor, Spot }

table paint_of(letter: u8) -> Paint? {
  'r'  => :red
  'b'  => :blue
  'y'  => :yellow
  else => none
}

pub fn floor_of(picture: Str) -> Floor {
  lines = picture.split('/').list()
  var drawn = Floor.bare(lines[0].size, lines.size)
  for row, line in lines {
    for column, letter in line.bytes {
      drawn = drawn.painted(Spot { column, row }, paint_of(letter))
    }
  }

  drawn
}

pub fn board_of(picture: Str, column: Int, row: Int, faces: Cube = Cube {}) -> Board {
  Board { floor: floor_of(picture), cube: faces, spot: Spot { column, row } }
}
