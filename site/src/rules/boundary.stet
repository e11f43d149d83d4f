// Chooses a block's boundary. Its sides are routed first, which parts the cloth into columns. Its
// top is then routed from side to side, and its bottom is the same line one tile lower.
import ./area { Area }
import ./block { Block, cell_right_of, grid, half, side }
import ./enclosure { block_within, is_edged_by, is_one_piece }
import ./ink { Ink }
import ./seam { Center, Seam, Strip, Terrain, is_best_between, is_best_lap, reach }
import ./tiling { Point, Tile, carries }

pub data Boundary { sides: Sides, top: Seam, block: Block }

// The corners along one tile's length of each side. The left one's band is centered on x = center,
// and the right one's a tile further on.
pub data Sides { center: Center, left: List<Point>, right: List<Point> }

// A band that's free to slide tries these offsets from the tile's edge, so that it finds the gap
// wherever the animal was drawn.
const offsets = [0, -16, 16, -32, 32]

const next_column = Tile { column: 1, row: 0 }

// Every edge of the block is on a side or the top, and each of those crosses the least ink.
pub spec fn crosses_least_ink(chosen: Boundary, found: Ink) -> Bool {
  (sides, top) = (chosen.sides, chosen.top)
  chosen.block.repeat == found.repeat
    and is_edged_by(chosen.block, [sides.left, sides.right, top.corners])
    and are_best_sides(found, sides)
    and is_best_top(found, sides, top)
}

spec fn are_best_sides(found: Ink, sides: Sides) -> Bool {
  (left, right) = (sides.left, sides.right)
  match found.repeat {
    :straight | :half_drop => is_best_lap(found, Strip.upright(sides.center), left)
      and right.size == left.size
      and every i in 0..left.size { carries(grid(found.repeat), next_column, left[i], right[i]) }
    :mirrored => sides.center == -half
      and (every corner in left { corner.x == -half })
      and every corner in right { corner.x == half }
    :rotated => sides.center == -half
      and is_best_turned(found, -half, left)
      and is_best_turned(found, half, right)
  }
}

// Its second half is the best way from one turning point to another, and its first is that turned.
spec fn is_best_turned(found: Ink, x: Center, line: [Point]) -> Bool {
  (middle, last) = (line.size / 2, line.size - 1)
  (from, to) = ([Point { x, y: -half }], [Point { x, y: 0 }])
  is_best_between(found, Strip.upright(x), from, to, line[middle..]) and every i in 0..line.size {
    line[i].x + line[last - i].x == 2 * line[middle].x
      and line[i].y + line[last - i].y == 2 * line[middle].y
  }
}

spec fn is_best_top(found: Ink, sides: Sides, top: Seam) -> Bool {
  band = Strip.level(top.strip.center, sides.center)
  is_best_between(found, band, sides.left, sides.right, top.corners)
}

pub fn Boundary.around(found: Ink) -> Boundary {
  claim crosses_least_ink(result, found)
  claim is_one_piece(result.block.cells)

  terrain = Terrain(found)
  sides = route_sides(terrain)
  top = route_top(terrain, sides)
  lines = [sides.left, sides.right, top.corners]
  under_top = cell_right_of(top.corners[0], top.corners[1])
  Boundary { block: block_within(lines, found.repeat, under_top), sides, top }
}

// The bands that the block's top, bottom, left and right edges lie in. A side's band has no ends,
// so this is the stretch of it that's beside the block.
pub fn Boundary.bands(self) -> List<Area> {
  (x, y, extent) = (@sides.center, @top.strip.center, Area.around(@block.cells))
  top = Area { left: x - reach, top: y - reach, right: x + side + reach - 1, bottom: y + reach - 1 }
  left = Area {
    left: x - reach,
    top: min(y, extent.top),
    right: x + reach - 1,
    bottom: max(y + side - 1, extent.bottom),
  }

  [
    top,
    Area { ..top, top: top.top + side, bottom: top.bottom + side },
    left,
    Area { ..left, left: left.left + side, right: left.right + side },
  ]
}

fn route_sides(terrain: Terrain) -> Sides {
  claim are_best_sides(terrain.ink, result)

  match terrain.ink.repeat {
    :straight | :half_drop => shifted_sides(terrain)
    :mirrored => Sides { center: -half, left: mirror_line(-half), right: mirror_line(half) }
    :rotated => Sides {
      center: -half,
      left: turned_side(terrain, -half),
      right: turned_side(terrain, half),
    }
  }
}

// The right side is the next column's copy of the left.
fn shifted_sides(terrain: Terrain) -> Sides {
  left = cheapest(center => Strip.upright(center).best_lap(terrain))
  right = left.corners.map(corner => grid(terrain.ink.repeat).place(next_column, corner))
  Sides { center: left.strip.center, left: left.corners, right }
}

// A block that crossed a mirror line would overlap its own reflection, so the sides lie on them.
fn mirror_line(x: Int) -> List<Point> { List.filled_by(side + 1, y => Point { x, y }) }

// It has to pass through the points that the pattern turns about, since no block can contain one.
// It's routed from one to the next, and the rest is that half turned about its start.
fn turned_side(terrain: Terrain, x: Center) -> List<Point> {
  claim is_best_turned(terrain.ink, x, result)

  routed =
    Strip.upright(x).best_between([Point { x, y: -half }], [Point { x, y: 0 }], terrain).corners
  (start, last) = (routed[0], routed.size - 1)
  turned = List.filled_by(last, i => {
    Point { x: 2 * start.x - routed[last - i].x, y: 2 * start.y - routed[last - i].y }
  })

  turned + routed
}

// It may leave the left side and meet the right one wherever they pass through its band.
fn route_top(terrain: Terrain, sides: Sides) -> Seam {
  claim is_best_top(terrain.ink, sides, result)

  cheapest(
    center => Strip.level(center, sides.center).best_between(sides.left, sides.right, terrain)
  )
}

// `search` finds the best route in the band that has a given center line.
fn cheapest(search: fn(Center) -> Seam) -> Seam {
  tried = offsets.map(offset => search(offset - half))
  tried.min_by(found => (found.cost.ink, found.cost.crowding)) else panic("there are no offsets")
}
