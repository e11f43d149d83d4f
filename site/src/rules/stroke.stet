// One line, shape or row of dots. Its points are on a grid of quarter millimeters, which are called
// units.
import json { Json }
import ./area { Area }
import ./tiling { Point }

pub const units_per_mm = 4
pub const units_per_cm = 10 * units_per_mm

// A point names a square of the grid, so a stroke is painted this much further on, through the
// square's middle.
pub const half_unit = 0.5

// Bare cotton is carved away from every block, so it has none of its own.
pub table Dye | label: Str    | color: Literal {
  indigo      | "Indigo"      | "#27406e"
  madder      | "Madder red"  | "#b23a2e"
  turmeric    | "Turmeric"    | "#e2a526"
  leaf        | "Leaf green"  | "#56794a"
  iron        | "Iron black"  | "#2a2523"
  bare        | "Bare cotton" | "#f4ecda"
}

Dye is Json

// A line joins its points, a shape also fills what they enclose, and dots put one on each.
pub type Kind = line | shape | dots
Kind is Json

pub type Width = Int where 1 <= it <= 100

pub data Stroke { kind: Kind, dye: Dye, width: Width, points: List<Point> } where points.size > 0
Stroke is Json

pub data Segment { from: Point, to: Point }

pub fn Stroke.bounds(self) -> Area { Area.around(@points).grown(@width.ceil_div(2)) }

pub fn Stroke.radius(self) -> F64 { F64(@width) / 2.0 }

// A single point is a dot, whatever drew it.
pub fn Stroke.is_dotted(self) -> Bool { @kind == :dots or @points.size == 1 }

pub fn Stroke.is_filled(self) -> Bool { @kind == :shape and not @is_dotted() }

pub fn Stroke.moved(self, move: fn(Point) -> Point) -> Stroke {
  Stroke { ..self, points: @points.map(point => move(point)) }
}

pub fn Stroke.segments(self) -> List<Segment> {
  List.filled_by(@points.size, i => {
    next = match @kind {
      :line => min(i + 1, @points.size - 1)
      :shape => (i + 1) % @points.size
      :dots => i
    }

    Segment { from: @points[i], to: @points[next] }
  })
}

pub fn Segment.distance_to(self, x: F64, y: F64) -> F64 {
  (run, rise) = (F64(@to.x - @from.x), F64(@to.y - @from.y))
  (across, down) = (x - F64(@from.x), y - F64(@from.y))
  along = if @from == @to { 0.0 } else { (across * run + down * rise) / (run * run + rise * rise) }
  share = along.clamp(0.0, 1.0)
  (across - share * run).hypot(down - share * rise)
}

// A point is inside a shape if the windings to its left don't cancel out, as on a canvas.
pub data Crossing { x: F64, winding: Int }

// Where a segment of an outline crosses a level line.
pub fn Segment.crossing(self, y: Int) -> Crossing? {
  if (@from.y <= y) == (@to.y <= y) { return none }
  share = F64(y - @from.y) / F64(@to.y - @from.y)
  Crossing {
    x: F64(@from.x) + share * F64(@to.x - @from.x),
    winding: if @from.y < @to.y { 1 } else { -1 },
  }
}

pub fn squared_distance(a: Point, b: Point) -> Int {
  (across, down) = (a.x - b.x, a.y - b.y)
  across * across + down * down
}

pub fn distance(a: Point, b: Point) -> F64 { F64(a.x - b.x).hypot(F64(a.y - b.y)) }
