// Chooses a block's boundary. Its sides are routed first, which parts the cloth into columns. Its
// top is then routed from side to side, and its bottom is the same line one tile lower.
import ./area { Area }
import ./block { Block, NearbyTile, grid, half, side }
import ./ink { Ink }
import ./route { Cost, Route }
import ./seam { Seam, Strip, Terrain }
import ./slivers { in_one_piece }
import ./tiling { Point, Repeat, Tile }

pub data Boundary { block: Block, bands: List<Area> }

type Sides =
  // The right side is the next column's copy of the left.
  | shifted(left: Seam)
  // A block that crossed a mirror line would overlap its own reflection, so the sides lie on them.
  | mirror_lines
  // Each side is routed for half of its length, and the rest is that half turned about its end.
  | turned(left: Seam, right: Seam)

// A band that's free to slide tries these offsets from the tile's edge, so that it finds the gap
// wherever the animal was drawn.
const offsets = [0, -16, 16, -32, 32]

pub fn Boundary.around(found: Ink) -> Boundary {
  (repeat, terrain) = (found.repeat, Terrain(found))
  sides = route_sides(terrain)
  top = route_top(terrain, sides)
  cut_out = Block(repeat, cell => copy_inside(cell, repeat, sides, top))
  Boundary {
    block: in_one_piece(cut_out, cell => sides.enclose(cell, repeat)),
    bands: bands_around(sides.left_center(), top.strip),
  }
}

fn route_sides(terrain: Terrain) -> Sides {
  match terrain.ink.repeat {
    :straight | :half_drop => :shifted(route_whole_side(terrain))
    :mirrored => :mirror_lines
    :rotated => :turned(route_turned_side(terrain, -half), route_turned_side(terrain, half))
  }
}

fn route_whole_side(terrain: Terrain) -> Seam {
  strips = offsets.map(offset => Strip {
    is_upright: true,
    center: offset - half,
    start: -half,
    length: side,
  })

  (strip, found) = cheapest(strips, candidate => {
    candidate.band((a, b) => terrain.cost_between(a, b)).best_lap()
  })

  Seam(strip, found.corners)
}

// It has to pass through the points that the pattern turns about, since no block can contain one.
fn route_turned_side(terrain: Terrain, center: Int) -> Seam {
  strip = Strip { is_upright: true, center, start: -half, length: side }
  band = strip.band((a, b) => terrain.cost_between(a, b))
  corners = band.best_route([seam.reach], [half * seam.lanes + seam.reach]).corners
  Seam(strip, corners[1..].reversed().map(corner => 2 * seam.reach - corner) + corners)
}

// The band overhangs the column at both ends. A step out there cuts nothing, so the route can meet
// the sides wherever it likes, whichever lane it starts in.
fn route_top(terrain: Terrain, sides: Sides) -> Seam {
  repeat = terrain.ink.repeat
  overhang = seam.reach + 1
  left = sides.left_center()
  strips = offsets.map(offset => {
    Strip {
      is_upright: false,
      center: offset - half,
      start: left - overhang,
      length: side + 2 * overhang,
    }
  })

  (strip, found) = cheapest(strips, candidate => {
    band = candidate.band((a, b) => {
      is_inside = sides.enclose(a, repeat) and sides.enclose(b, repeat)
      if is_inside { terrain.cost_between(a, b) } else { Cost { crowding: 1 } }
    })

    band.best_route([seam.reach], [candidate.length * seam.lanes + seam.reach])
  })

  Seam(strip, found.corners)
}

fn cheapest(strips: [Strip], search: fn(Strip) -> Route) -> (Strip, Route) {
  tried = strips.map(strip => (strip, search(strip)))
  tried.min_by(((_, found)) => (found.cost.ink, found.cost.crowding))
    else panic("there are no strips")
}

// Which copy of a cell of the home tile lies between the sides, and is the first below the top.
fn copy_inside(cell: Point, repeat: Repeat, sides: Sides, top: Seam) -> NearbyTile {
  for column in [0, -1, 1] {
    if not sides.enclose(grid(repeat).place(Tile { column, row: 0 }, cell), repeat) { continue }
    for row in -2..=2 {
      tile = Tile { column, row }
      if top.is_before(grid(repeat).place(tile, cell)) { return tile }
    }
  }

  panic("the columns cover the cloth")
}

// The bands that the block's top, bottom, left and right edges lie in.
fn bands_around(left_center: Int, top: Strip) -> List<Area> {
  left = Strip { is_upright: true, center: left_center, start: top.center, length: side }
  strips = [
    top,
    Strip { ..top, center: top.center + side },
    left,
    Strip { ..left, center: left_center + side },
  ]
  strips.map(strip => strip.area())
}

fn Sides.left_center(self) -> Int {
  if self is :shifted(left) { left.strip.center } else { -half }
}

fn Sides.enclose(self, cell: Point, repeat: Repeat) -> Bool {
  match self {
    :shifted(left) => {
      seen_from_next = grid(repeat).unplace(Tile { column: 1, row: 0 }, cell)
      left.is_before(in_home_row(cell)) and not left.is_before(in_home_row(seen_from_next))
    }
    :mirror_lines => -half <= cell.x < half
    :turned(left, right) =>
      left.is_before(in_home_row(cell)) and not right.is_before(in_home_row(cell))
  }
}

fn in_home_row(cell: Point) -> Point {
  Point { x: cell.x, y: (cell.y + half).floor_mod(side) - half }
}
