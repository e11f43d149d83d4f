// Lays a band on the cloth, prices its steps, and finds the best route along it.
// A corner has the same coordinates as the cell whose top left corner it is.
import ./block
import ./ink { Ink }
import ./route { Band, Cost, Route, StepCost }
import ./tiling { Point }

// A band reaches this many cells to each side of its center line.
pub const reach = block.side / 4
const lanes = 2 * reach + 1

// Where a band lies, with its `rows` of corners counted along it from `start`.
pub type Strip { is_upright: Bool, pub readonly center: Int, start: Int, rows: Int }

// It runs down the line x = center. The cloth repeats that way, so it has no ends.
pub fn Strip.upright(center: Int) -> Strip {
  Strip { is_upright: true, center, start: -block.half, rows: block.side }
}

// It runs along the line y = center, right across the bands of a block's two sides.
pub fn Strip.level(center: Int, left_center: Int) -> Strip {
  Strip { is_upright: false, center, start: left_center - reach, rows: block.side + lanes }
}

// A route on the cloth.
pub data Seam { strip: Strip, corners: List<Point>, cost: Cost }

// The best route that ends a tile below where it began.
pub fn Strip.best_lap(self, terrain: Terrain) -> Seam { @seam_of(@band(terrain).best_lap()) }

// The best route from a corner of `from` to one of `to`, both of which repeat down the cloth.
pub fn Strip.best_between(self, from: [Point], to: [Point], terrain: Terrain) -> Seam {
  // On bare cloth, this keeps to the center line.
  entries = @slots_of(from).sorted_by(slot => (slot % lanes - reach).abs())
  @seam_of(@band(terrain).best_route(entries, @slots_of(to)))
}

fn Strip.band(self, terrain: Terrain) -> Band {
  var down = List<StepCost>(), right = List<StepCost>()
  for slot in 0..@rows * lanes {
    cell = @corner(slot)
    upright = terrain.cost_between(Point { ..cell, x: cell.x - 1 }, cell)
    level = terrain.cost_between(Point { ..cell, y: cell.y - 1 }, cell)
    down.push(if @is_upright { upright } else { level })
    right.push(if @is_upright { level } else { upright })
  }

  Band { lanes, down, right, is_endless: @is_upright }
}

fn Strip.seam_of(self, found: Route) -> Seam {
  Seam { strip: self, corners: found.corners.map(number => @corner(number)), cost: found.cost }
}

fn Strip.corner(self, number: Int) -> Point {
  (along, across) = (@start + number.floor_div(lanes), @center - reach + number.floor_mod(lanes))
  if @is_upright { Point { x: across, y: along } } else { Point { x: along, y: across } }
}

fn Strip.slots_of(self, corners: [Point]) -> List<Int> {
  corners.filter_map(corner => @slot_of(corner))
}

// Where a corner falls in the band, if it or a copy that's straight above or below it does.
fn Strip.slot_of(self, corner: Point) -> Int? {
  edge = @center - reach
  (row, lane) = if @is_upright {
    ((corner.y - @start).floor_mod(block.side), corner.x - edge)
  } else {
    (corner.x - @start, (corner.y - edge).floor_mod(block.side))
  }

  if 0 <= row < @rows and 0 <= lane < lanes { row * lanes + lane } else { none }
}

// The ink, and how far every cell is from it.
pub type Terrain { pub readonly ink: Ink, clearances: List<Int> }

pub fn Terrain.new(take found: Ink) -> Terrain {
  Terrain { clearances: found.clearances(block.half), ink: found }
}

// A step crosses ink if there's some on both sides of it.
fn Terrain.cost_between(self, a: Point, b: Point) -> StepCost {
  room = @clearance(a) + @clearance(b)
  Cost { ink: if room == 0 { 1 } else { 0 }, crowding: crowding(room) }
}

// It falls so steeply with the room on both sides that a route will go well out of its way to stay
// in the middle of a gap.
fn crowding(room: Int) -> Int { 1 + 1_000_000_000 / (room + 4).pow(4) }

fn Terrain.clearance(self, cell: Point) -> Int { @clearances[block.index_of(@ink.repeat, cell)] }
