import ./drawing { Area }
import ./floor { Spot }

// The cells that a picture and its title cover.
fn covered(grid: Grid, columns: Int, rows: Int) -> Area {
  last = grid.tile(Spot { column: columns - 1, row: rows - 1 })
  Area {
    left: grid.left,
    top: grid.top - 1,
    width: last.left + last.width + 1 - grid.left,
    height: last.top + last.height + 2 - grid.top,
  }
}

fn are_apart(a: Area, b: Area) -> Bool {
  a.left + a.width <= b.left
    or b.left + b.width <= a.left
    or a.top + a.height <= b.top
    or b.top + b.height <= a.top
}

test "at any size the pictures are whole and apart, and there's a layout for all but the tiniest" {
  (columns, rows) = each((3, 3), (4, 3), (4, 4))
  for width in 0..=200 {
    for height in 0..=60 {
      found = fit(columns, rows, width, height) else {
        expect not (width >= 79 and height >= 10) and not (width >= 52 and height >= 18)
        continue
      }

      areas = [
        covered(found.floor, columns, rows),
        covered(found.pattern, columns, rows),
        covered(found.net, net_columns, net_rows),
      ]
      for at, area in areas {
        expect area.left >= 0 and area.left + area.width <= width
        expect area.top >= 0 and area.top + area.height <= height
        expect areas[..at].all(other => are_apart(area, other))
      }
    }
  }
}

test "the floor grows with the terminal" {
  expect fit(4, 4, 80, 10)?.floor.tile_height == 1
  expect fit(4, 4, 80, 20)?.floor.tile_height == 3
  expect fit(3, 3, 80, 20)?.floor.tile_height == 5
  expect fit(4, 4, 160, 44)?.floor.tile_height == 9
}
