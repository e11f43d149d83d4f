// Where a stroke has ink. Its segments are kept in nested boxes, so that a question about one place
// looks only at those nearby, however long the stroke is.
import ./area { Area }
import ./stroke { Segment, Stroke, squared_distance }
import ./tiling { Point, Tile, Tiling, is_copy }

// A span that has more segments than this is halved.
const span_length = 8

// A run of segments, which has either its own or two halves. `chord` joins its ends.
data Span { box: Area, chord: Segment, segments: List<Segment>, halves: List<Span> }

pub type Footprint { pub readonly drawn: Stroke, whole: Span }
  claim every dab in @drawn.points { leads_to(@whole, dab) }

// A segment starts at this point, which is in every box on the way down to it.
spec fn leads_to(span: Span, dab: Point) -> Bool {
  span.box.has(dab)
    and (span.segments.any(segment => segment.from == dab)
      or span.halves.count(half => leads_to(half, dab)) > 0)
}

pub fn Footprint.of(drawn: Stroke) -> Footprint {
  claim result.drawn == drawn

  Footprint { drawn, whole: span_of(drawn.segments()) }
}

fn span_of(segments: [Segment]) -> Span {
  require segments.size > 0
  claim every segment in segments { leads_to(result, segment.from) }

  chord = Segment { from: segments[0].from, to: segments[segments.size - 1].to }
  if segments.size <= span_length {
    box = Area.around(segments.map(segment => segment.from) + [chord.to])
    return Span { box, chord, segments, halves: [] }
  }

  middle = segments.size / 2
  (first, second) = (span_of(segments[..middle]), span_of(segments[middle..]))
  Span { box: first.box.joined(second.box), chord, segments: [], halves: [first, second] }
}

// Whether any copy of the stroke has ink within `reach` of the point.
pub spec fn shows_near(footprint: Footprint, point: Point, reach: Int, tiling: Tiling) -> Bool {
  any source: Point {
    is_copy(tiling, source, point) and is_touched(footprint, source, reach)
  }
}

spec fn is_touched(footprint: Footprint, point: Point, reach: Int) -> Bool {
  footprint.bounds().grown(reach).has(point) and footprint.is_near(point, reach)
}

// The point is within `reach` of the round dab that the brush left at one of the stroke's points.
pub spec fn is_by_a_dab(drawn: Stroke, point: Point, reach: Int) -> Bool {
  reach >= 0 and any dab in drawn.points { is_in_circle(point, dab, drawn.width + 2 * reach) }
}

spec fn is_in_circle(point: Point, center: Point, diameter: Int) -> Bool {
  (across, down) = (2 * (point.x - center.x), 2 * (point.y - center.y))
  across * across + down * down <= diameter * diameter
}

proof fn a_circle_fits_its_square(point: Point, center: Point, diameter: Int) {
  require diameter >= 0 and is_in_circle(point, center, diameter)
  claim 2 * (point.x - center.x).abs() <= diameter and 2 * (point.y - center.y).abs() <= diameter
}

pub fn Footprint.has_copy_near(self, point: Point, reach: Int, tiling: Tiling) -> Bool {
  claim result == shows_near(self, point, reach, tiling)
  claim every source: Point {
    if is_copy(tiling, source, point) and is_by_a_dab(@drawn, source, reach) { result }
  }

  around = @bounds().grown(reach)
  prove every source: Point {
    every dab in @drawn.points {
      if reach >= 0 and is_in_circle(source, dab, @drawn.width + 2 * reach) { around.has(source) }
    }
  } by {
    a_circle_fits_its_square(source, dab, @drawn.width + 2 * reach)
  }

  around.copies_in(Area.around([point]), tiling).any(tile => {
    source = tiling.unplace(tile, point)
    around.has(source) and @is_near(source, reach)
  })
}

// The copies of the stroke that cover a point.
pub fn Footprint.copies_over(self, point: Point, tiling: Tiling) -> List<Tile> {
  nearby = @bounds().copies_in(Area.around([point]), tiling)
  nearby.filter(tile => @is_near(tiling.unplace(tile, point), 0))
}

// The stroke, with a short cut wherever it's out of the window. It looks just the same there.
pub fn Footprint.trimmed_to(self, window: Area) -> Stroke {
  var points = List<Point>()
  @whole.add_points_in(window.grown(@drawn.width), edit points)
  Stroke { ..@drawn, points }
}

fn Footprint.bounds(self) -> Area { @whole.box.grown(@drawn.width.ceil_div(2)) }

fn Footprint.is_near(self, point: Point, reach: Int) -> Bool {
  claim if is_by_a_dab(@drawn, point, reach) { result }

  @whole.is_swept_over(point, @drawn.width + 2 * reach)
    or (@drawn.kind == :shape and @whole.winding(point) != 0)
}

// Whether a brush of this diameter touches the point on its way along the span.
fn Span.is_swept_over(self, point: Point, diameter: Int) -> Bool {
  claim every dab: Point {
    if diameter >= 0 and leads_to(self, dab) and is_in_circle(point, dab, diameter) { result }
  }

  across = max(@box.left - point.x, point.x - @box.right)
  down = max(@box.top - point.y, point.y - @box.bottom)
  if 2 * max(across, down) > diameter {
    prove every dab: Point {
      if diameter >= 0 and @box.has(dab) { not is_in_circle(point, dab, diameter) }
    } by {
      if is_in_circle(point, dab, diameter) { a_circle_fits_its_square(point, dab, diameter) }
    }

    return false
  }

  for half in @halves {
    if half.is_swept_over(point, diameter) { return true }
  }

  for segment in @segments {
    // Most hits are on a dab, which takes only whole numbers to find.
    if 4 * squared_distance(point, segment.from) <= diameter * diameter { return true }
    if segment.distance_to(F64(point.x), F64(point.y)) <= F64(diameter) / 2.0 { return true }
  }

  false
}

// A span and its chord wind alike round any point that's outside its box.
fn Span.winding(self, point: Point) -> Int {
  if not @box.has(point) { return winding_left_of(point, @chord) }
  @segments.sum(segment => winding_left_of(point, segment))
    + @halves.sum(half => half.winding(point))
}

fn winding_left_of(point: Point, segment: Segment) -> Int {
  crossing = segment.crossing(point.y) else return 0
  if crossing.x < F64(point.x) { crossing.winding } else { 0 }
}

fn Span.add_points_in(self, window: Area, edit points: List<Point>) {
  if not @box.overlaps(window) { return points.push(@chord.from) }
  for segment in @segments { points.push(segment.from) }
  for half in @halves { half.add_points_in(window, edit points) }
}
