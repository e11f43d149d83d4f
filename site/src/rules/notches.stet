// Where a guide line first and last meets a saw line. That's seldom at the corner of a cell.
import ./area { Area }
import ./block { half }
import ./design { CellSize }
import ./guides { Guides, across, along }
import ./stroke { Segment }
import ./tiling { Point }

// A place along a guide line, in cells.
pub data Fraction { over: Int, under: Int } where under > 0

pub data Notches { crossing: Point, top: Fraction, bottom: Fraction, left: Fraction, right: Fraction }

// It's none if a line's notches would be less than half a repeat apart.
pub fn Notches.of(guides: Guides, cuts: [Segment]) -> Notches? {
  crossing = guides.crossing()
  (top, bottom) = try outermost(cuts, crossing.x, true)
  (left, right) = try outermost(cuts, crossing.y, false)
  if gap_is_under_half(top, bottom) or gap_is_under_half(left, right) { return none }
  Notches { crossing, top, bottom, left, right }
}

// A place on a template, in units.
pub data Place { x: F64, y: F64 }

// The top, bottom, left and right notches.
pub fn Notches.places(self, cell_size: CellSize) -> List<Place> {
  (x, y) = (F64(@crossing.x * cell_size), F64(@crossing.y * cell_size))
  [
    Place { x, y: @top.in_units(cell_size) },
    Place { x, y: @bottom.in_units(cell_size) },
    Place { x: @left.in_units(cell_size), y },
    Place { x: @right.in_units(cell_size), y },
  ]
}

// The four guide marks. Each runs from the edge of the page to its notch.
pub fn Notches.marks(self, page: Area, cell_size: CellSize) -> List<(Place, Place)> {
  [top, bottom, left, right] = @places(cell_size) else panic("there are four notches")
  [
    (Place { ..top, y: F64(page.top) }, top),
    (Place { ..bottom, y: F64(page.bottom + 1) }, bottom),
    (Place { ..left, x: F64(page.left) }, left),
    (Place { ..right, x: F64(page.right + 1) }, right),
  ]
}

fn Fraction.in_units(self, cell_size: CellSize) -> F64 { F64(@over * cell_size) / F64(@under) }

fn gap_is_under_half(first: Fraction, last: Fraction) -> Bool {
  last.over * first.under - first.over * last.under < half * first.under * last.under
}

fn outermost(cuts: [Segment], place: Int, is_upright: Bool) -> (Fraction, Fraction)? {
  met = cuts.flat_map(cut => meetings(cut, place, is_upright))
  first = try met.first_where(one => met.all(other => is_at_most(one, other)))
  last = try met.first_where(one => met.all(other => is_at_most(other, one)))
  (first, last)
}

// A cut that lies along the line meets it at both its ends, and everywhere in between.
fn meetings(cut: Segment, place: Int, is_upright: Bool) -> List<Fraction> {
  (start, end) = (across(cut.from, is_upright) - place, across(cut.to, is_upright) - place)
  (from, to) = (along(cut.from, is_upright), along(cut.to, is_upright))
  if min(start, end) > 0 or max(start, end) < 0 { return [] }
  if start == end {
    return [Fraction { over: from, under: 1 }, Fraction { over: to, under: 1 }]
  }

  [Fraction { over: from * end.abs() + to * start.abs(), under: start.abs() + end.abs() }]
}

fn is_at_most(a: Fraction, b: Fraction) -> Bool { a.over * b.under <= b.over * a.under }
