// Turns the few points that a pointer reports into a smooth stroke.
import ./numbers { rounded }
import ./stroke { Dye, Kind, Stroke, Width, distance }
import ./tiling { Point }

// A curve is drawn as straight pieces of about this many units.
const piece_length = 6.0

// Dots are this many of their own widths apart.
const dot_spacing = 1.9

pub fn stroke_through(trail: [Point], kind: Kind, dye: Dye, width: Width) -> Stroke {
  curve = smoothed(trail)
  points = if kind == :dots { spaced(curve, F64(width) * dot_spacing) } else { curve }
  Stroke { kind, dye, width, points }
}

// The curve passes through every point. One that's given twice makes a sharp corner.
fn smoothed(trail: [Point]) -> List<Point> {
  var curve: List<Point> = [trail[0]]
  for i in 1..trail.size {
    (from, to) = (trail[i - 1], trail[i])
    (leaving, arriving) = (tangent(trail, i - 1), tangent(trail, i))
    pieces = rounded((distance(from, to) / piece_length).ceil())
    for piece in 1..=pieces {
      t = F64(piece) / F64(pieces)
      curve.push(Point {
        x: hermite(from.x, leaving.0, to.x, arriving.0, t),
        y: hermite(from.y, leaving.1, to.y, arriving.1, t),
      })
    }
  }

  curve
}

// It's no longer than the shorter of the gaps beside the point, so the curve doesn't overshoot.
fn tangent(trail: [Point], i: Int) -> (F64, F64) {
  (before, after) = (trail[max(i - 1, 0)], trail[min(i + 1, trail.size - 1)])
  if before == after { return (0.0, 0.0) }
  scale = min(distance(before, trail[i]), distance(trail[i], after)) / distance(before, after)
  (F64(after.x - before.x) * scale, F64(after.y - before.y) * scale)
}

fn hermite(from: Int, leaving: F64, to: Int, arriving: F64, t: F64) -> Int {
  rest = 1.0 - t
  from
    + rounded(F64(to - from) * t * t * (3.0 - 2.0 * t) + (leaving * rest - arriving * t) * t * rest)
}

fn spaced(curve: [Point], gap: F64) -> List<Point> {
  var dots: List<Point> = [curve[0]], next = gap
  for i in 1..curve.size {
    length = distance(curve[i - 1], curve[i])
    while next <= length {
      dots.push(between(curve[i - 1], curve[i], next / length))
      next += gap
    }

    next -= length
  }

  dots
}

pub fn between(from: Point, to: Point, share: F64) -> Point {
  Point {
    x: from.x + rounded(F64(to.x - from.x) * share),
    y: from.y + rounded(F64(to.y - from.y) * share),
  }
}
