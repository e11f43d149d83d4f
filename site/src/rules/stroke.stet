// One mark on the cloth. Its points are on a grid of quarter millimeters, which are called units.
import json { Json }
import ./area { Area }
import ./tiling { Point, Tile, Tiling, is_copy }

pub const units_per_mm = 4
pub const units_per_cm = 10 * units_per_mm

// Bare cotton is carved away from every block, so it has none of its own.
pub table Dye | label: Str    | color: Literal {
  indigo      | "Indigo"      | "#27406e"
  madder      | "Madder red"  | "#b23a2e"
  turmeric    | "Turmeric"    | "#e2a526"
  leaf        | "Leaf green"  | "#56794a"
  iron        | "Iron black"  | "#2a2523"
  bare        | "Bare cotton" | "#f4ecda"
}

Dye is Json

// A line joins its points, a shape also fills what they enclose, and dots mark each one.
pub type Kind = line | shape | dots
Kind is Json

pub type Width = Int where 1 <= it <= 100

pub data Stroke { kind: Kind, dye: Dye, width: Width, points: List<Point> } where points.size > 0
Stroke is Json

pub data Segment { from: Point, to: Point }

pub fn Stroke.bounds(self) -> Area { Area.around(@points).grown(@width.ceil_div(2)) }

pub fn Stroke.radius(self) -> F64 { F64(@width) / 2.0 }

// A single point is a dot, whatever drew it.
pub fn Stroke.is_dotted(self) -> Bool { @kind == :dots or @points.size == 1 }

pub fn Stroke.is_filled(self) -> Bool { @kind == :shape and not @is_dotted() }

pub fn Stroke.moved(self, move: fn(Point) -> Point) -> Stroke {
  Stroke { ..self, points: @points.map(point => move(point)) }
}

pub fn Stroke.segments(self) -> List<Segment> {
  List.filled_by(@points.size, i => {
    next = match @kind {
      :line => min(i + 1, @points.size - 1)
      :shape => (i + 1) % @points.size
      :dots => i
    }

    Segment { from: @points[i], to: @points[next] }
  })
}

// Whether any copy of the stroke has ink within `reach` of the point.
pub spec fn shows_near(drawn: Stroke, point: Point, reach: Int, tiling: Tiling) -> Bool {
  any source: Point {
    is_copy(tiling, source, point) and is_touched(drawn, source, reach)
  }
}

spec fn is_touched(drawn: Stroke, point: Point, reach: Int) -> Bool {
  drawn.bounds().grown(reach).has(point) and drawn.is_near(point, reach)
}

// The point is within `reach` of the round dab that the brush left at one of the stroke's points.
pub spec fn is_by_a_dab(drawn: Stroke, point: Point, reach: Int) -> Bool {
  reach >= 0 and any dab in drawn.points { is_in_circle(point, dab, drawn.width + 2 * reach) }
}

spec fn is_in_circle(point: Point, center: Point, diameter: Int) -> Bool {
  (across, down) = (2 * (point.x - center.x), 2 * (point.y - center.y))
  across * across + down * down <= diameter * diameter
}

proof fn a_circle_fits_its_square(point: Point, center: Point, diameter: Int) {
  require diameter >= 0 and is_in_circle(point, center, diameter)
  claim 2 * (point.x - center.x).abs() <= diameter and 2 * (point.y - center.y).abs() <= diameter
}

pub fn Stroke.has_copy_near(self, point: Point, reach: Int, tiling: Tiling) -> Bool {
  claim result == shows_near(self, point, reach, tiling)
  claim every source: Point {
    if is_copy(tiling, source, point) and is_by_a_dab(self, source, reach) { result }
  }

  around = @bounds().grown(reach)
  prove every source: Point {
    every dab in @points {
      if reach >= 0 and is_in_circle(source, dab, @width + 2 * reach) { around.has(source) }
    }
  } by {
    a_circle_fits_its_square(source, dab, @width + 2 * reach)
  }

  around.copies_in(Area.around([point]), tiling).any(tile => {
    source = tiling.unplace(tile, point)
    around.has(source) and @is_near(source, reach)
  })
}

// The copies of the stroke that cover a point.
pub fn Stroke.copies_over(self, point: Point, tiling: Tiling) -> List<Tile> {
  nearby = @bounds().copies_in(Area.around([point]), tiling)
  nearby.filter(tile => @is_near(tiling.unplace(tile, point), 0))
}

fn Stroke.is_near(self, point: Point, reach: Int) -> Bool {
  claim if is_by_a_dab(self, point, reach) { result }

  // Most hits are on a dab, which takes only whole numbers to find.
  diameter = @width + 2 * reach
  if @points.any(dab => 4 * squared_distance(point, dab) <= diameter * diameter) { return true }
  segments = @segments()
  if segments.any(
    segment => segment.distance_to(F64(point.x), F64(point.y)) <= @radius() + F64(reach)
  ) {
    return true
  }

  crossings = segments.filter_map(segment => segment.crossing(point.y))
  to_the_left = crossings.filter(crossing => crossing.x < F64(point.x))
  @kind == :shape and to_the_left.sum(crossing => crossing.winding) != 0
}

pub fn Segment.distance_to(self, x: F64, y: F64) -> F64 {
  (run, rise) = (F64(@to.x - @from.x), F64(@to.y - @from.y))
  (across, down) = (x - F64(@from.x), y - F64(@from.y))
  along = if @from == @to { 0.0 } else { (across * run + down * rise) / (run * run + rise * rise) }
  share = along.clamp(0.0, 1.0)
  (across - share * run).hypot(down - share * rise)
}

// A point is inside a shape if the windings to its left don't cancel out, as on a canvas.
pub data Crossing { x: F64, winding: Int }

// Where a segment of an outline crosses a level line.
pub fn Segment.crossing(self, y: Int) -> Crossing? {
  if (@from.y <= y) == (@to.y <= y) { return none }
  share = F64(y - @from.y) / F64(@to.y - @from.y)
  Crossing {
    x: F64(@from.x) + share * F64(@to.x - @from.x),
    winding: if @from.y < @to.y { 1 } else { -1 },
  }
}

pub fn squared_distance(a: Point, b: Point) -> Int {
  (across, down) = (a.x - b.x, a.y - b.y)
  across * across + down * down
}

pub fn distance(a: Point, b: Point) -> F64 { F64(a.x - b.x).hypot(F64(a.y - b.y)) }
