// Lays a band on the cloth, prices its steps, and tells which side of its route a cell is on.
// A corner has the same coordinates as the cell whose top left corner it is.
import ./area { Area }
import ./block
import ./ink { Ink }
import ./route { Band, Cost, StepCost }
import ./tiling { Point }

// A band reaches this many cells to each side of its center line.
pub const reach = block.side / 4
pub const lanes = 2 * reach + 1

// Where a band lies. An upright one runs down the line x = center, from y = start. The cloth
// repeats that way, so it has no ends, and `length` is that of one lap.
pub data Strip { is_upright: Bool, center: Int, start: Int, length: Int }

// `price` gives the cost of passing between two neighboring cells.
pub fn Strip.band(self, price: fn(Point, Point) -> StepCost) -> Band {
  var down = List<StepCost>(), right = List<StepCost>()
  rows = if @is_upright { @length } else { @length + 1 }
  for row in 0..rows {
    for lane in 0..lanes {
      down.push(price(@cell(row, lane - 1), @cell(row, lane)))
      right.push(price(@cell(row - 1, lane), @cell(row, lane)))
    }
  }

  Band { lanes, down, right, is_endless: @is_upright }
}

pub fn Strip.area(self) -> Area { Area.around([@cell(0, 0), @cell(@length - 1, lanes - 2)]) }

fn Strip.cell(self, row: Int, lane: Int) -> Point {
  (along, across) = (@start + row, @center - reach + lane)
  if @is_upright { Point { x: across, y: along } } else { Point { x: along, y: across } }
}

// A route on the cloth. For each row of cells, it has the lanes in which the route passes that row.
pub type Seam { pub readonly strip: Strip, passes: List<List<Int>> }

pub fn Seam.new(strip: Strip, corners: [Int]) -> Seam {
  var passes = List.filled(strip.length, List<Int>())
  for i in 1..corners.size {
    (from, to) = (corners[i - 1], corners[i])
    row = min(from, to).floor_div(lanes).floor_mod(strip.length)
    if (from - to).abs() == lanes { passes[row].push(from.floor_mod(lanes)) }
  }

  Seam { strip, passes }
}

// Whether a cell is to the right of an upright seam, or below a level one.
pub fn Seam.is_before(self, cell: Point) -> Bool {
  (along, across) = if @strip.is_upright { (cell.y, cell.x) } else { (cell.x, cell.y) }
  own_lane = across - @strip.center + reach
  @passes[along - @strip.start].count(lane => lane <= own_lane) % 2 == 1
}

// The ink, and how far every cell is from it.
pub type Terrain { pub readonly ink: Ink, clearances: List<Int> }

pub fn Terrain.new(take found: Ink) -> Terrain {
  Terrain { clearances: found.clearances(block.half), ink: found }
}

// A step crosses ink if there's some on both sides of it.
pub fn Terrain.cost_between(self, a: Point, b: Point) -> StepCost {
  room = @clearance(a) + @clearance(b)
  Cost { ink: if room == 0 { 1 } else { 0 }, crowding: crowding(room) }
}

// It falls so steeply with the room on both sides that a route will go well out of its way to stay
// in the middle of a gap.
fn crowding(room: Int) -> Int { 1 + 1_000_000_000 / (room + 4).pow(4) }

fn Terrain.clearance(self, cell: Point) -> Int { @clearances[block.index_of(@ink.repeat, cell)] }
