// Rectangles of a grid, and which copies of one fall in another.
import ./tiling { Point, Tile, Tiling, carries, image }

part lemmas/area

// All four edges are included.
pub data Area { left: Int, top: Int, right: Int, bottom: Int }

pub fn Area.around(points: [Point]) -> Area {
  claim every point in points { result.has(point) }

  first = points.first() else panic("an area needs a point")
  var area = Area { left: first.x, top: first.y, right: first.x, bottom: first.y }
  for point in points {
    area.left = min(area.left, point.x)
    area.top = min(area.top, point.y)
    area.right = max(area.right, point.x)
    area.bottom = max(area.bottom, point.y)
  }

  area
}

pub fn Area.width(self) -> Int { @right - @left + 1 }
pub fn Area.height(self) -> Int { @bottom - @top + 1 }

pub fn Area.middle(self) -> Point {
  Point { x: (@left + @right).floor_div(2), y: (@top + @bottom).floor_div(2) }
}

pub fn Area.corners(self) -> List<Point> {
  [Point { x: @left, y: @top }, Point { x: @right, y: @bottom }]
}

pub fn Area.grown(self, margin: Int) -> Area {
  Area {
    left: @left - margin,
    top: @top - margin,
    right: @right + margin,
    bottom: @bottom + margin,
  }
}

pub fn Area.measured_from(self, origin: Point) -> Area {
  Area.around(@corners().map(corner => Point { x: corner.x - origin.x, y: corner.y - origin.y }))
}

pub fn Area.has(self, point: Point) -> Bool {
  @left <= point.x <= @right and @top <= point.y <= @bottom
}

pub fn Area.holds(self, other: Area) -> Bool {
  @left <= other.left and other.right <= @right and @top <= other.top and other.bottom <= @bottom
}

// The rectangle round both.
pub fn Area.joined(self, other: Area) -> Area {
  Area {
    left: min(@left, other.left),
    top: min(@top, other.top),
    right: max(@right, other.right),
    bottom: max(@bottom, other.bottom),
  }
}

pub fn Area.overlaps(self, other: Area) -> Bool {
  @left <= other.right and other.left <= @right and @top <= other.bottom and other.top <= @bottom
}

pub fn Area.placed(self, tiling: Tiling, tile: Tile) -> Area {
  claim ((result.left, result.right), (result.top, result.bottom))
    == spans_of(self, tiling, (tile.column, tile.row))

  Area.around(@corners().map(corner => tiling.place(tile, corner)))
}

// The least and greatest x, and then y, of one copy of an area.
spec fn spans_of(area: Area, tiling: Tiling, tile: (Int, Int)) -> ((Int, Int), (Int, Int)) {
  a = image(tiling, tile, (area.left, area.top))
  b = image(tiling, tile, (area.right, area.bottom))
  ((min(a.0, b.0), max(a.0, b.0)), (min(a.1, b.1), max(a.1, b.1)))
}

spec fn reaches(area: Area, tiling: Tiling, tile: Tile, window: Area) -> Bool {
  opaque
  (xs, ys) = spans_of(area, tiling, (tile.column, tile.row))
  xs.0 <= window.right and window.left <= xs.1 and ys.0 <= window.bottom and window.top <= ys.1
}

// The copies of this area that overlap `window`.
pub fn Area.copies_in(self, window: Area, tiling: Tiling) -> List<Tile> {
  // Each of them is listed once, and no other is.
  claim every tile: Tile {
    result.count(listed => listed == tile)
      == if reaches(self, tiling, tile, window) { 1 } else { 0 }
  }

  // So nothing that should show in the window is left out.
  claim every tile: Tile {
    every from: Point {
      every to: Point {
        if @has(from) and window.has(to) and carries(tiling, tile, from, to) { result.has(tile) }
      }
    }
  }

  var tiles = List<Tile>()

  // Every copy is a plain shift of the one in column 0 or the one in column 1.
  for column in 0..2 {
    invariant every tile: Tile {
      is_due = reaches(self, tiling, tile, window) and tile.column.floor_mod(2) < column
      tiles.count(listed => listed == tile) == if is_due { 1 } else { 0 }
    }

    first = @placed(tiling, Tile { column, row: 0 })
    (first_pair, pairs_end) =
      steps_into((first.left, first.right), 2 * tiling.side(), (window.left, window.right))
    (first_row, rows_end) =
      steps_into((first.top, first.bottom), tiling.side(), (window.top, window.bottom))
    prove every tile: Tile {
      if tile.column.floor_mod(2) == column {
        reaches(self, tiling, tile, window)
          == (first_pair <= tile.column.floor_div(2) < pairs_end
            and first_row <= tile.row < rows_end)
      }
    } by {
      a_copy_is_a_shift_of_the_first(self, tiling, tile, window)
    }

    for pair in first_pair..pairs_end {
      invariant are_listed_up_to(self, window, tiling, tiles, (column, pair, first_row))

      for row in first_row..rows_end {
        invariant are_listed_up_to(self, window, tiling, tiles, (column, pair, row))

        tiles.push(Tile { column: column + 2 * pair, row })
      }
    }
  }

  tiles
}

// The range of how many steps a span can be moved on, and then overlap the window's.
fn steps_into(span: (Int, Int), step: Int, window: (Int, Int)) -> (Int, Int) {
  require step > 0
  claim every count: Int {
    lands_in(span, count, step, window) == (result.0 <= count < result.1)
  }

  ((window.0 - span.1).ceil_div(step), (window.1 - span.0).floor_div(step) + 1)
}

// The cells that this area touches, on a grid that's `size` times coarser.
pub fn Area.in_cells(self, size: Int) -> Area {
  Area.around(@corners()
    .map(corner => Point { x: corner.x.floor_div(size), y: corner.y.floor_div(size) }))
}
