// Lays a band on the cloth, prices its steps, and finds the best route along it.
// A corner has the same coordinates as the cell whose top left corner it is.
import ./block
import ./ink { Ink, holds_ink }
import ./route { Band, Cost, Route, StepCost }
import ./tiling { Point, are_neighbors }

part lemmas/seam

// A band reaches this many cells to each side of its center line.
pub const reach = block.side / 4
const lanes = 2 * reach + 1

// A band stays close to the home tile, and saying so rules out overflow.
pub type Center = Int where -block.side <= it <= block.side

// Where a band lies. Its rows of corners are counted along it from `start`.
pub data Strip { is_upright: Bool, center: Center, start: Int }
  where -2 * block.side <= start <= 2 * block.side

// It runs down the line x = center. The cloth repeats that way, so it has no ends.
pub fn Strip.upright(center: Center) -> Strip {
  Strip { is_upright: true, center, start: -block.half }
}

// It runs along the line y = center, right across the bands of a block's two sides.
pub fn Strip.level(center: Center, left_center: Center) -> Strip {
  Strip { is_upright: false, center, start: left_center - reach }
}

spec fn is_in(strip: Strip, corner: Point) -> Bool {
  if strip.is_upright { return (corner.x - strip.center).abs() <= reach }
  (corner.y - strip.center).abs() <= reach and 0 <= corner.x - strip.start <= block.side + 2 * reach
}

// A path is any unbroken line of corners. This one stays in the band.
pub spec fn keeps_to(strip: Strip, path: [Point]) -> Bool {
  path.size > 0
    and (every i in 0..path.size { is_in(strip, path[i]) })
    and every i in 1..path.size { are_neighbors(path[i - 1], path[i]) }
}

// How many of a path's steps have ink on both sides.
pub spec fn ink_crossed(found: Ink, path: [Point]) -> Int {
  if path.size < 2 { return 0 }
  last = path.size - 1
  ink_crossed(found, path[..last]) + ink_on_step(found, path[last - 1], path[last])
}

spec fn ink_on_step(found: Ink, from: Point, to: Point) -> Int {
  ink_on_edge(found, min(from.x, to.x), min(from.y, to.y), from.x == to.x)
}

// The edge is a cell's left one if it's upright, and otherwise its top.
spec fn ink_on_edge(found: Ink, x: Int, y: Int, is_upright: Bool) -> Int {
  is_beyond = if is_upright { holds_ink(found, x - 1, y) } else { holds_ink(found, x, y - 1) }
  if holds_ink(found, x, y) and is_beyond { 1 } else { 0 }
}

// A corner that's near enough to be numbered, which is within a billion kilometers.
type Corner = Point where -1_000_000_000_000_000 <= it.y <= 1_000_000_000_000_000

spec fn is_lap(strip: Strip, path: [Point]) -> Bool {
  keeps_to(strip, path)
    and path[path.size - 1].x == path[0].x
    and path[path.size - 1].y == path[0].y + block.side
}

pub spec fn is_best_lap(found: Ink, strip: Strip, path: [Point]) -> Bool {
  is_lap(strip, path) and every other: List<Corner> {
    if is_lap(strip, other) { ink_crossed(found, other) >= ink_crossed(found, path) }
  }
}

spec fn is_on(line: [Point], corner: Point) -> Bool {
  any point in line { is_in_line_with(point, corner) }
}

// One is a whole number of tiles straight below the other.
spec fn is_in_line_with(a: Point, b: Point) -> Bool {
  a.x == b.x and (a.y - b.y).floor_mod(block.side) == 0
}

spec fn joins(strip: Strip, from: [Point], to: [Point], path: [Point]) -> Bool {
  keeps_to(strip, path) and is_on(from, path[0]) and is_on(to, path[path.size - 1])
}

pub spec fn is_best_between(
  found: Ink,
  strip: Strip,
  from: [Point],
  to: [Point],
  path: [Point],
) -> Bool {
  joins(strip, from, to, path) and every other: List<Corner> {
    if joins(strip, from, to, other) { ink_crossed(found, other) >= ink_crossed(found, path) }
  }
}

// A route on the cloth.
pub data Seam { strip: Strip, corners: List<Point>, cost: Cost }

// The best route that ends a tile below where it began.
pub fn Strip.best_lap(self, terrain: Terrain) -> Seam {
  claim result.strip == self and is_best_lap(terrain.ink, self, result.corners)

  band = @band(terrain)
  found = @seam_of(band.best_lap(), proof_only(band), proof_only(terrain.ink))
  prove every other: List<Corner> {
    if is_lap(self, other) { ink_crossed(terrain.ink, other) >= found.cost.ink }
  } by {
    numbers = other.map(corner => number_at(self, corner))
    a_path_is_a_route(band, self, terrain.ink, other, numbers)
    prove route.is_lap(band, numbers)
  }

  found
}

// The best route from a corner of `from` to one of `to`, both of which repeat down the cloth.
pub fn Strip.best_between(self, from: [Point], to: [Point], terrain: Terrain) -> Seam {
  claim result.strip == self and is_best_between(terrain.ink, self, from, to, result.corners)

  // On bare cloth, this order keeps to the center line.
  entries = @slots_of(from).sorted_by(slot => (slot % lanes - reach).abs())
  (band, exits) = (@band(terrain), @slots_of(to))
  found = @seam_of(band.best_route(entries, exits), proof_only(band), proof_only(terrain.ink))
  prove every other: List<Corner> {
    if joins(self, from, to, other) { ink_crossed(terrain.ink, other) >= found.cost.ink }
  } by {
    numbers = other.map(corner => number_at(self, corner))
    a_path_is_a_route(band, self, terrain.ink, other, numbers)
    prove route.leads(band, numbers, entries, exits)
  }

  found
}

fn Strip.rows(self) -> Int {
  if @is_upright { block.side } else { block.side + lanes }
}

fn Strip.band(self, terrain: Terrain) -> Band {
  claim is_laid_on(result, self, terrain.ink)

  var down = List<StepCost>(), right = List<StepCost>()
  for slot in 0..@rows() * lanes {
    cell = @corner(slot)
    upright = terrain.cost_between(Point { ..cell, x: cell.x - 1 }, cell)
    level = terrain.cost_between(Point { ..cell, y: cell.y - 1 }, cell)
    down.push(if @is_upright { upright } else { level })
    right.push(if @is_upright { level } else { upright })
  }

  Band { lanes, down, right, is_endless: @is_upright }
}

fn Strip.seam_of(self, found: Route, band: ProofOnly<Band>, inked: ProofOnly<Ink>) -> Seam {
  proved require is_laid_on(band, self, inked)
  proved require route.is_route(band, found.corners)
    and route.costs(band, found.corners, found.cost)
  claim result.strip == self and is_numbered(self, result.corners, found.corners)
  claim keeps_to(self, result.corners) and ink_crossed(inked, result.corners) == found.cost.ink

  corners = found.corners.map(number => @corner(number))
  proof a_route_is_a_path(band, self, inked, corners, found.corners)
  proof a_path_is_a_route(band, self, inked, corners, found.corners)
  Seam { strip: self, corners, cost: found.cost }
}

fn Strip.corner(self, number: Int) -> Point {
  claim (result.x, result.y) == position_of(self, number)

  (along, across) = (@start + number.floor_div(lanes), @center - reach + number.floor_mod(lanes))
  if @is_upright { Point { x: across, y: along } } else { Point { x: along, y: across } }
}

fn Strip.slots_of(self, corners: [Point]) -> List<Int> {
  claim every corner: Point {
    if is_in(self, corner) { result.has(slot_at(self, corner)) == is_on(corners, corner) }
  }

  corners.filter_map(corner => @slot_of(corner))
}

// Where a corner falls in the band, if it or a copy that's straight above or below it does.
fn Strip.slot_of(self, corner: Point) -> Int? {
  claim every other: Point {
    if is_in(self, other) {
      (result == slot_at(self, other)) == is_in_line_with(corner, other)
    }
  }

  edge = @center - reach
  (row, lane) = if @is_upright {
    ((corner.y - @start).floor_mod(block.side), corner.x - edge)
  } else {
    (corner.x - @start, (corner.y - edge).floor_mod(block.side))
  }

  if 0 <= row < @rows() and 0 <= lane < lanes { row * lanes + lane } else { none }
}

// The ink, and how far every cell is from it.
pub type Terrain { pub readonly ink: Ink, clearances: List<Int> }
  claim ink.is_zero_on_ink(@ink, @clearances)

pub fn Terrain.new(take found: Ink) -> Terrain {
  Terrain { clearances: found.clearances(block.half), ink: found }
}

// A step crosses ink if there's some on both sides of it.
fn Terrain.cost_between(self, a: Point, b: Point) -> StepCost {
  claim result.ink == if holds_ink(@ink, a.x, a.y) and holds_ink(@ink, b.x, b.y) { 1 } else { 0 }

  room = @clearance(a) + @clearance(b)
  Cost { ink: if room == 0 { 1 } else { 0 }, crowding: crowdings[room] }
}

// Crowding falls so steeply with the room on both sides that a route will go well out of its way to
// stay in the middle of a gap.
const crowdings: List<Int> =
  List.filled_by(2 * block.half + 1, room => 1 + 1_000_000_000 / (room + 4).pow(4))

fn Terrain.clearance(self, cell: Point) -> Int { @clearances[block.index_of(@ink.repeat, cell)] }
