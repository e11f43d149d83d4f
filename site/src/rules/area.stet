// Rectangles of a grid, and which copies of one fall in another.
import ./tiling { Point, Tile, Tiling }

// All four edges are included.
pub data Area { left: Int, top: Int, right: Int, bottom: Int }

pub fn Area.around(points: [Point]) -> Area {
  first = points.first() else panic("an area needs a point")
  var area = Area { left: first.x, top: first.y, right: first.x, bottom: first.y }
  for point in points {
    area.left = min(area.left, point.x)
    area.top = min(area.top, point.y)
    area.right = max(area.right, point.x)
    area.bottom = max(area.bottom, point.y)
  }

  area
}

pub fn Area.width(self) -> Int { @right - @left + 1 }
pub fn Area.height(self) -> Int { @bottom - @top + 1 }

pub fn Area.middle(self) -> Point {
  Point { x: (@left + @right).floor_div(2), y: (@top + @bottom).floor_div(2) }
}

pub fn Area.corners(self) -> List<Point> {
  [Point { x: @left, y: @top }, Point { x: @right, y: @bottom }]
}

pub fn Area.grown(self, margin: Int) -> Area {
  Area {
    left: @left - margin,
    top: @top - margin,
    right: @right + margin,
    bottom: @bottom + margin,
  }
}

pub fn Area.measured_from(self, origin: Point) -> Area {
  Area.around(@corners().map(corner => Point { x: corner.x - origin.x, y: corner.y - origin.y }))
}

pub fn Area.has(self, point: Point) -> Bool {
  @left <= point.x <= @right and @top <= point.y <= @bottom
}

pub fn Area.overlaps(self, other: Area) -> Bool {
  @left <= other.right and other.left <= @right and @top <= other.bottom and other.top <= @bottom
}

pub fn Area.placed(self, tiling: Tiling, tile: Tile) -> Area {
  Area.around(@corners().map(corner => tiling.place(tile, corner)))
}

// The copies of this area that overlap `window`.
pub fn Area.copies_in(self, window: Area, tiling: Tiling) -> List<Tile> {
  (across, down) = (2 * tiling.side(), tiling.side())
  var tiles = List<Tile>()

  // Every copy is a plain shift of the one in column 0 or the one in column 1.
  for column in 0..2 {
    first = @placed(tiling, Tile { column, row: 0 })
    (first_pair, last_pair) =
      ((window.left - first.right).ceil_div(across), (window.right - first.left).floor_div(across))
    (first_row, last_row) =
      ((window.top - first.bottom).ceil_div(down), (window.bottom - first.top).floor_div(down))
    for pair in first_pair..=last_pair {
      for row in first_row..=last_row { tiles.push(Tile { column: column + 2 * pair, row }) }
    }
  }

  tiles
}

// The cells that this area touches, on a grid that's `size` times coarser.
pub fn Area.in_cells(self, size: Int) -> Area {
  Area.around(@corners()
    .map(corner => Point { x: corner.x.floor_div(size), y: corner.y.floor_div(size) }))
}
