import ./support/drawings { hooks, raised_trunk, scribbles }
import ./tiling { Repeat }

// Counts the pairs of neighboring inked cells that are printed by different copies of the block,
// over two tiles of cloth. It knows nothing of bands or routes.
fn ink_split_by(shape: Block, found: Ink) -> Int {
  var count = 0
  for y in 0..side {
    for x in 0..2 * side {
      cell = Point { x, y }
      for next in [Point { x: x + 1, y }, Point { x, y: y + 1 }] {
        if not found.is_at(cell) or not found.is_at(next) { continue }
        if shape.tile_over(cell) != shape.tile_over(next) { count += 1 }
      }
    }
  }

  count
}

// The least ink on any path of corners from one of `starts` to one of `ends`, within a band's
// cells. It floods the cloth itself, and shares nothing with the real search.
fn least_ink(found: Ink, band: Area, starts: [Point], ends: [Point]) -> Int {
  corners = Area { ..band, right: band.right + 1, bottom: band.bottom + 1 }
  goals = Set.of(ends)
  var is_reached = List.filled(corners.width() * corners.height(), false)
  var free: List<Point> = copy starts, across_ink = List<Point>(), crossed = 0
  while not free.is_empty() {
    while free.pop() is some(corner) {
      if not corners.has(corner) { continue }
      if goals.has(corner) { return crossed }
      (x, y) = (corner.x, corner.y)
      index = (y - corners.top) * corners.width() + x - corners.left
      if replace(edit is_reached[index], true) { continue }
      is_inked = cells_around(corner).map(cell => found.is_at(cell))
      for i, next in [(x, y - 1), (x + 1, y), (x, y + 1), (x - 1, y)] {
        edit waiting = if is_inked[i] and is_inked[(i + 1) % 4] { across_ink } else { free }
        waiting.push(Point { x: next.0, y: next.1 })
      }
    }

    free = replace(edit across_ink, [])
    crossed += 1
  }

  panic("the band holds none of the ends")
}

// Clockwise from the top left.
fn cells_around(corner: Point) -> List<Point> {
  [(-1, -1), (0, -1), (0, 0), (-1, 0)].map(((x, y)) => Point { x: corner.x + x, y: corner.y + y })
}

// A side may stray a whole tile above and below the home tile here.
fn least_for_side(found: Ink, shaded: Area) -> Int {
  band = Area { ..shaded, top: -120, bottom: 119 }
  middle = band.left + 20
  match found.repeat {
    :straight | :half_drop => {
      starts = List.filled_by(41, lane => Point { x: band.left + lane, y: -40 })
      starts.map(start => least_ink(found, band, [start], [Point { ..start, y: 40 }])).min()
        else panic("a band has lanes")
    }
    :rotated =>
      2 * least_ink(found, band, [Point { x: middle, y: -40 }], [Point { x: middle, y: 0 }])
    :mirrored => List.filled_by(80, y => Point { x: middle, y }).count(cell => found.is_at(cell))
  }
}

// The corners in a band at which the block's own column of copies meets another column.
fn corners_beside(shape: Block, column: Int, band: Area) -> List<Point> {
  var corners = List<Point>()
  for y in band.top..=band.bottom + 1 {
    for x in band.left..=band.right + 1 {
      columns = cells_around(Point { x, y }).map(cell => shape.tile_over(cell).column)
      if columns.has(0) and columns.has(column) { corners.push(Point { x, y }) }
    }
  }

  corners
}

fn expect_least_ink(found: Ink) {
  chosen = Boundary.around(found)
  [top, _, left, right] = chosen.bands() else panic("a block has four bands")
  (starts, ends) = (corners_beside(chosen.block, -1, top), corners_beside(chosen.block, 1, top))
  sides = least_for_side(found, left) + least_for_side(found, right)
  expect (top.height(), left.width(), right.width()) == (40, 40, 40)
  expect ink_split_by(chosen.block, found) == sides + 2 * least_ink(found, top, starts, ends)
}

test "the finished block splits just as much ink as the best routes in its bands cross" {
  set_time_limit(120s)

  // The later ones are so crowded that every route crosses ink.
  seed = each(1..=10)
  expect_least_ink(Ink.of(scribbles(each(Repeat.all), seed, count: 10 * seed)))
}

test "the block splits the least ink among hooks, where the best routes double back" {
  set_time_limit(120s)
  expect_least_ink(Ink.of(hooks(each(Repeat.all), each(0..15))))
}

test "the block splits the least ink at any height of a trunk that the side has to wind round" {
  set_time_limit(120s)
  drawing = raised_trunk(each(Repeat.straight, Repeat.half_drop), lower_by: 80 * each(0..8))
  expect_least_ink(Ink.of(drawing))
}
