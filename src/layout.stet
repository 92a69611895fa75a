// Fits the floor, the pattern and the unfolded cube into the terminal, as large as they'll go.
import ./drawing { Grid, net_columns, net_rows }
import ./floor { Side }

// Each picture has one free row above it, for its title.
pub data Layout { floor: Grid, pattern: Grid, net: Grid }

// Where the unfolded cube goes, the best place first. The pattern is always beside the floor.
type NetPlace = under_pattern | beside_pattern | under_both

const min_gap = 2

// Returns none if even the smallest pictures don't fit.
pub fn fit(columns: Side, rows: Side, width: Size, height: Size) -> Layout? {
  claim if result is some(found) { found.is_clear(columns, rows, width, height) }

  for floor_height in reverse 1..=height / rows {
    // The cube would be lopsided on a tile of two rows.
    if floor_height == 2 { continue }

    // The other two pictures are from a third to two thirds as large as the floor.
    for side_height in reverse max(floor_height / 3, 1)..=max(floor_height * 2 / 3, 1) {
      for place in NetPlace.all {
        sizes = Layout {
          floor: Grid { tile_width: max(2 * floor_height + 3, 7), tile_height: floor_height },
          pattern: Grid { tile_width: 2 * side_height + 1, tile_height: side_height },
          net: Grid {
            tile_width: 2 * side_height + if place is :beside_pattern { 3 } else { 5 },
            tile_height: side_height,
          },
        }

        if arrange(sizes, place, columns, rows, width, height) is some(found) { return found }
      }
    }
  }

  none
}

// Moves pictures of these sizes to the middle of the space, or returns none if they overflow it.
fn arrange(
  sizes: Layout,
  place: NetPlace,
  columns: Side,
  rows: Side,
  width: Size,
  height: Size,
) -> Layout? {
  proved require every grid in [sizes.floor, sizes.pattern, sizes.net] {
    grid.tile_width >= 1 and grid.tile_height >= 1
  }

  proved require sizes.pattern.tile_height <= sizes.floor.tile_height

  claim if result is some(found) { found.is_clear(columns, rows, width, height) }

  (floor_width, floor_height) = extent(sizes.floor, columns, rows)
  (pattern_width, pattern_height) = extent(sizes.pattern, columns, rows)
  (net_width, net_height) = extent(sizes.net, net_columns, net_rows)

  gap = max(min_gap, width / 25 - 1)
  pattern_left = floor_width + gap
  (net_left, net_top) = match place {
    :under_pattern => (pattern_left, max(pattern_height, floor_height - net_height))
    :beside_pattern => (pattern_left + pattern_width + gap, 0)
    :under_both => (0, floor_height)
  }

  spare_columns = width - max(pattern_left + pattern_width, net_left + net_width)
  spare_rows = height - max(floor_height, net_top + net_height)
  if spare_columns < 0 or spare_rows < 0 { return none }

  (left, top) = (spare_columns / 2, spare_rows / 2 + 1)
  Layout {
    floor: Grid { ..sizes.floor, left, top },
    pattern: Grid { ..sizes.pattern, left: left + pattern_left, top },
    net: Grid { ..sizes.net, left: left + net_left, top: top + net_top },
  }
}

// The width and height of a picture, with its lines and its title.
fn extent(grid: Grid, columns: Int, rows: Int) -> (Int, Int) {
  (columns * (grid.tile_width + 1) + 1, rows * (grid.tile_height + 1) + 2)
}

// Whether the three pictures and their titles are all inside the space, and none covers another.
spec fn Layout.is_clear(self, columns: Int, rows: Int, width: Int, height: Int) -> Bool {
  (tiles, pattern) = (edges(@floor, columns, rows), edges(@pattern, columns, rows))
  net = edges(@net, net_columns, net_rows)
  tiles.are_within(width, height)
    and pattern.are_within(width, height)
    and net.are_within(width, height)
    and tiles.are_apart_from(pattern)
    and tiles.are_apart_from(net)
    and pattern.are_apart_from(net)
}

// The outermost columns and rows that a picture and its title use.
spec data Edges { left: Int, top: Int, right: Int, bottom: Int }

spec fn edges(grid: Grid, columns: Int, rows: Int) -> Edges {
  Edges {
    left: grid.left,
    top: grid.top - 1,
    right: grid.left + columns * (grid.tile_width + 1),
    bottom: grid.top + rows * (grid.tile_height + 1),
  }
}

spec fn Edges.are_within(self, width: Int, height: Int) -> Bool {
  0 <= @left and @right < width and 0 <= @top and @bottom < height
}

spec fn Edges.are_apart_from(self, other: Edges) -> Bool {
  @right < other.left or other.right < @left or @bottom < other.top or other.bottom < @top
}
