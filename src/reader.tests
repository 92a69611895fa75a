// Reads the screen as a player does: by its titles, lines, marks and colors. It knows nothing of
// the layout or the drawing code, and it panics at a tile or a face that could be read two ways.
import extra/tui { Color, Frame, Style }
import ./cube { Cube, Paint }

// What README.md tells the player.
table Legend | paint: Paint | mark: Char | color: Color {
  flame      | :red         | '▲'        | :numbered(203)
  wave       | :blue        | '≈'        | :numbered(75)
  sun        | :yellow      | '●'        | :numbered(220)
}

pub fn mark_of(paint: Paint) -> Char {
  Legend.all.first_where(entry => entry.paint == paint)?.mark else panic("{paint} has no mark")
}

data Cell { glyph: Char, style: Style }

// A block of cells, which includes all four of its edges.
data Block { left: Int, top: Int, right: Int, bottom: Int }

fn Block.has(self, x: Int, y: Int) -> Bool { @left <= x <= @right and @top <= y <= @bottom }

fn Block.inside(self) -> Block {
  Block { left: @left + 1, top: @top + 1, right: @right - 1, bottom: @bottom - 1 }
}

pub type Screen { cells: List<List<Cell>>, lines: List<Text> }

pub fn Screen.new(frame: Frame) -> Screen {
  cells = frame.runs().map(runs => {
    var row = List<Cell>()
    for run in runs {
      for glyph in run.text.chars { row.push(Cell { glyph, style: run.style }) }
    }

    row
  })

  Screen { cells, lines: frame.text().lines().map(line => Text(line)) }
}

// The words on a row, with one space between them. A negative row counts from the bottom.
pub fn Screen.words(self, row: Int) -> Text {
  @lines[row.floor_mod(@lines.size)].words().list().join(" ")
}

// Whether every mark, wherever it is, is on its own paint's color.
pub fn Screen.marks_match_colors(self) -> Bool {
  @cells.all(row => row.all(cell => {
    Legend.all.all(entry => cell.glyph != entry.mark or cell.style.background == entry.color)
  }))
}

// The column and row of some text that's on the screen just once.
pub fn Screen.place_of(self, text: Str) -> (Int, Int) {
  if @lines.sum(line => line.count(text)) != 1 { panic("there isn't exactly one {text}") }
  y = @lines.find_where(line => line.contains(text)) else panic("it was counted")
  (@lines[y].cut_text(text).0.char_count(), y)
}

// The top left corner of the picture that has this title.
pub fn Screen.corner_under(self, title: Str) -> (Int, Int) {
  (x, y) = @place_of(title)
  (x - 1, y + 1)
}

// The paint on each tile of the floor with this corner, a row at a time.
pub fn Screen.tiles(self, corner: (Int, Int)) -> List<List<Paint?>> {
  (xs, ys) = @grid_lines(corner)
  body = if @lines.any(line => line.contains("╔")) { @cube_body() } else { none }
  List.filled_by(ys.size - 1, row => List.filled_by(xs.size - 1, column => {
    tile = Block { left: xs[column], top: ys[row], right: xs[column + 1], bottom: ys[row + 1] }
    @paint_in(tile.inside(), except: body)
  }))
}

// The column and row of the tile that the cube stands in the middle of.
pub fn Screen.cube_tile(self, corner: (Int, Int)) -> (Int, Int) {
  (xs, ys) = @grid_lines(corner)
  body = @cube_body()
  (centered_between(xs, body.left, body.right), centered_between(ys, body.top, body.bottom))
}

// The cube on the floor. Its base is out of sight, so that's given as clean.
pub fn Screen.cube_from_above(self) -> Cube {
  body = @cube_body()
  top = body.inside()
  Cube {
    top: @paint_in(top),
    north: @side(Block { ..top, top: body.top, bottom: body.top }, '═'),
    south: @side(Block { ..top, top: body.bottom, bottom: body.bottom }, '═'),
    west: @side(Block { ..top, left: body.left, right: body.left }, '║'),
    east: @side(Block { ..top, left: body.right, right: body.right }, '║'),
  }
}

pub fn Screen.cube_unfolded(self) -> Cube {
  Cube {
    top: @face("top"),
    bottom: @face("base"),
    north: @face("↑"),
    east: @face("→"),
    south: @face("↓"),
    west: @face("←"),
  }
}

// The columns of a floor's upright lines, and the rows of its level ones.
fn Screen.grid_lines(self, corner: (Int, Int)) -> (List<Int>, List<Int>) {
  (left, top) = corner
  if @cells[top][left].glyph != '┌' { panic("there's no floor at {corner}") }

  var xs: List<Int> = [left], ys: List<Int> = [top], x = left, y = top
  while @cells[top][x].glyph != '┐' {
    x += 1
    if @cells[top][x].glyph is '┬' | '┐' { xs.push(x) }
  }

  while @cells[y][left].glyph != '└' {
    y += 1
    if @cells[y][left].glyph is '├' | '└' { ys.push(y) }
  }

  (xs, ys)
}

fn centered_between(lines: [Int], from: Int, to: Int) -> Int {
  for at in 0..lines.size - 1 {
    if from >= lines[at] and from - lines[at] == lines[at + 1] - to { return at }
  }

  panic("the cube isn't in the middle of a tile")
}

fn Screen.cube_body(self) -> Block {
  ((left, top), (right, bottom)) = (@place_of("╔"), @place_of("╝"))
  if @cells[top][right].glyph != '╗' or @cells[bottom][left].glyph != '╚' {
    panic("the cube lacks a corner")
  }

  Block { left, top, right, bottom }
}

// A side is either a double line or marks, from end to end.
fn Screen.side(self, edge: Block, line: Char) -> Paint? {
  cells = @cells_in(edge, none)
  if cells.any(cell => cell != cells[0] or cell.glyph == ' ') { panic("a side is broken") }
  paint_of(if cells[0].glyph == line { Cell { ..cells[0], glyph: ' ' } } else { cells[0] })
}

fn Screen.face(self, label: Str) -> Paint? {
  (edge, top) = @place_of("│{label}")
  var right = edge + 1, bottom = top
  while @cells[top][right + 1].glyph != '│' { right += 1 }
  while @cells[bottom + 1][right].glyph != '─' { bottom += 1 }

  caption = Block { left: edge + 1, top, right: edge + label.char_count(), bottom: top }
  @paint_in(Block { ..caption, right, bottom }, except: caption)
}

// Every cell has to show the same paint, and a paint needs a mark as well as its color.
fn Screen.paint_in(self, block: Block, except: Block? = none) -> Paint? {
  cells = @cells_in(block, except)
  paint = paint_of(cells[0])
  if cells.any(cell => paint_of(cell) != paint) { panic("{block} has two paints") }
  if paint is not none and cells.all(cell => cell.glyph == ' ') { panic("{block} has no mark") }
  paint
}

fn Screen.cells_in(self, block: Block, except: Block?) -> List<Cell> {
  var found = List<Cell>()
  for y in block.top..=block.bottom {
    for x in block.left..=block.right {
      if not (except is some(hidden) and hidden.has(x, y)) { found.push(@cells[y][x]) }
    }
  }

  found
}

fn paint_of(cell: Cell) -> Paint? {
  if cell.glyph == ' ' and cell.style.background is :usual { return none }
  for entry in Legend.all {
    is_legible = cell.glyph == ' ' or (cell.glyph == entry.mark and cell.style.color != entry.color)
    if cell.style.background == entry.color and is_legible { return entry.paint }
  }

  panic("{cell.glyph} on {cell.style.background} is no paint")
}
