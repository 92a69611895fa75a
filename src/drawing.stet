// Pictures of a floor, of the cube standing on it, and of the cube unfolded.
import extra/tui { Color, Frame, Style }
import ./board { Board }
import ./cube { Cube, Paint }
import ./floor { Floor, Spot }

// Each paint has a mark as well as a color: a flame, a wave and a sun.
pub table mark(paint: Paint) -> Str {
  :red    => "▲"
  :blue   => "≈"
  :yellow => "●"
}

table color(paint: Paint) -> Color {
  :red    => :numbered(203)
  :blue   => :numbered(75)
  :yellow => :numbered(220)
}

pub fn paint_style(paint: Paint) -> Style {
  Style { color: :numbered(16), background: color(paint) }
}

pub const muted = Style { dim: true }
pub const strong = Style { bold: true }

// A block of the terminal's cells.
pub data Area { left: Int, top: Int, width: Int, height: Int }

fn Area.inset(self, columns: Int, rows: Int) -> Area {
  Area {
    left: @left + columns,
    top: @top + rows,
    width: @width - 2 * columns,
    height: @height - 2 * rows,
  }
}

// Tiles with a line around each. `left` and `top` are the outer corner, and a tile's size leaves
// out the lines.
pub data Grid { left: Int = 0, top: Int = 0, tile_width: Int, tile_height: Int }

pub fn Grid.tile(self, spot: Spot) -> Area {
  Area {
    left: @left + 1 + spot.column * (@tile_width + 1),
    top: @top + 1 + spot.row * (@tile_height + 1),
    width: @tile_width,
    height: @tile_height,
  }
}

pub fn draw_floor(edit frame: Frame, grid: Grid, tiled: Floor) {
  draw_lines(edit frame, grid, tiled.spots())
  for spot in tiled.spots() { fill(edit frame, grid.tile(spot), tiled.paint_at(spot)) }
}

// The cube is seen from above, with the paint of each side along that edge. It's narrower than its
// tile, since the paint under it counts toward the pattern too.
pub fn draw_board(edit frame: Frame, grid: Grid, shown: Board) {
  draw_floor(edit frame, grid, shown.floor)

  // On a tile that's too low to hold it, the cube covers the lines above and below.
  margin = grid.tile_height / 6
  body = grid.tile(shown.spot).inset(2 + 2 * margin, if grid.tile_height < 3 { -1 } else { margin })
  (right, bottom) = (body.left + body.width - 1, body.top + body.height - 1)
  top_face = body.inset(1, 1)

  fill(edit frame, top_face, shown.cube.top)
  draw_side(edit frame, Area { ..top_face, top: body.top, height: 1 }, shown.cube.north, "═")
  draw_side(edit frame, Area { ..top_face, top: bottom, height: 1 }, shown.cube.south, "═")
  draw_side(edit frame, Area { ..top_face, left: body.left, width: 1 }, shown.cube.west, "║")
  draw_side(edit frame, Area { ..top_face, left: right, width: 1 }, shown.cube.east, "║")
  frame.put(body.left, body.top, "╔", strong)
  frame.put(right, body.top, "╗", strong)
  frame.put(body.left, bottom, "╚", strong)
  frame.put(right, bottom, "╝", strong)
}

fn draw_side(edit frame: Frame, area: Area, paint: Paint?, line: Str) {
  if paint is some(shown) {
    repeat(edit frame, area, mark(shown), paint_style(shown))
  } else {
    repeat(edit frame, area, line, strong)
  }
}

pub const net_columns = 4
pub const net_rows = 3

// The cube is opened like a box, around its base. So each face lies just where it would land, and
// has the arrow of the key that brings it down.
pub fn draw_net(edit frame: Frame, grid: Grid, shown: Cube) {
  faces = [
    (Spot { column: 1, row: 0 }, "↑", shown.north),
    (Spot { column: 0, row: 1 }, "←", shown.west),
    (Spot { column: 1, row: 1 }, "base", shown.bottom),
    (Spot { column: 2, row: 1 }, "→", shown.east),
    (Spot { column: 3, row: 1 }, "top", shown.top),
    (Spot { column: 1, row: 2 }, "↓", shown.south),
  ]

  draw_lines(edit frame, grid, faces.map(face => face.0))
  for (spot, label, paint) in faces {
    area = grid.tile(spot)
    fill(edit frame, area, paint)
    if paint is some(on_face) {
      caption = label.pad_end(max(area.width - 2, "base".size)) + mark(on_face)
      frame.put(area.left, area.top, caption, paint_style(on_face))
    } else {
      frame.put(area.left, area.top, label, muted)
    }
  }
}

// Covers an area with a paint's color and its marks, or blanks it if there's no paint.
fn fill(edit frame: Frame, area: Area, paint: Paint?) {
  shown = paint else return repeat(edit frame, area, " ", Style {})
  line = if area.width == 1 {
    Text(mark(shown))
  } else {
    " {mark(shown)}".repeat(area.width / 2) + " "
  }

  for row in 0..area.height {
    frame.put(area.left, area.top + row, line, paint_style(shown))
  }
}

fn repeat(edit frame: Frame, area: Area, glyph: Str, style: Style) {
  for row in 0..area.height {
    frame.put(area.left, area.top + row, glyph.repeat(area.width), style)
  }
}

fn draw_lines(edit frame: Frame, grid: Grid, spots: [Spot]) {
  for spot in spots {
    area = grid.tile(spot)
    for side in 0..2 {
      (x, y) = (area.left - 1 + side * (area.width + 1), area.top - 1 + side * (area.height + 1))
      repeat(edit frame, Area { ..area, top: y, height: 1 }, "─", muted)
      repeat(edit frame, Area { ..area, left: x, width: 1 }, "│", muted)
    }

    for (right, down) in [(0, 0), (1, 0), (0, 1), (1, 1)] {
      corner = Spot { column: spot.column + right, row: spot.row + down }
      next_tile = grid.tile(corner)
      frame.put(next_tile.left - 1, next_tile.top - 1, junction_at(corner, spots), muted)
    }
  }
}

// The glyph for the top left corner of this spot, where up to four tiles meet.
fn junction_at(corner: Spot, spots: [Spot]) -> Str {
  (above, before) = (corner.toward(:north), corner.toward(:west))
  junction(spots.has(above.toward(:west)), spots.has(above), spots.has(before), spots.has(corner))
}

table junction(top_left: Bool, top_right: Bool, bottom_left: Bool, bottom_right: Bool) -> Str {
  false | false | false | true  => "┌"
  false | false | true  | false => "┐"
  false | true  | false | false => "└"
  true  | false | false | false => "┘"
  false | false | true  | true  => "┬"
  true  | true  | false | false => "┴"
  false | true  | false | true  => "├"
  true  | false | true  | false => "┤"
  _     | _     | _     | _     => "┼"
}
