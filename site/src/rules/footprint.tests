import random
import ./curve { stroke_through }
import ./stroke { Kind }
import ./support/plain_cover { covers }

// It loops back over itself, and has up to several hundred points.
fn tangle(edit rng: random.Rng, kind: Kind) -> Stroke {
  trail = List.filled_by(rng.between(1, 9), _ => Point { x: rng.below(600), y: rng.below(600) })
  stroke_through(trail, kind, :indigo, rng.between(1, 64))
}

// It's close to the stroke, where the answers change.
fn point_by(edit rng: random.Rng, drawn: Stroke, spread: Int) -> Point {
  dab = drawn.points[rng.below(drawn.points.size)]
  Point { x: dab.x + rng.between(-spread, spread), y: dab.y + rng.between(-spread, spread) }
}

// It looks at every segment.
fn is_plainly_near(drawn: Stroke, point: Point, reach: Int) -> Bool {
  (x, y) = (F64(point.x), F64(point.y))
  segments = drawn.segments()
  crossings = segments.filter_map(segment => segment.crossing(point.y))
  drawn.points.any(dab => 4 * squared_distance(point, dab) <= (drawn.width + 2 * reach).pow(2))
    or segments.any(segment => segment.distance_to(x, y) <= drawn.radius() + F64(reach))
    or (drawn.kind == :shape and crossings.filter(at => at.x < x).sum(at => at.winding) != 0)
}

test "the boxes hide nothing that a look at every segment would find" (kind: Kind, seed: u16) {
  var rng = random.new(seed)
  drawn = tangle(edit rng, kind)
  footprint = Footprint.of(drawn)
  for _ in 0..200 {
    reach = rng.below(2) * rng.between(3, 40)
    point = point_by(edit rng, drawn, drawn.width + reach)
    expect footprint.is_near(point, reach) == is_plainly_near(drawn, point, reach)
  }
}

test "a stroke that's trimmed to a window covers just what it did there" (kind: Kind, seed: u16) {
  var rng = random.new(seed)
  drawn = tangle(edit rng, kind)
  window = Area.around([point_by(edit rng, drawn, 60)]).grown(rng.below(80))
  part = Footprint.of(drawn).trimmed_to(window)
  for _ in 0..200 {
    point = Point {
      x: rng.between(window.left, window.right),
      y: rng.between(window.top, window.bottom),
    }

    expect covers(part, point) == covers(drawn, point)
  }
}
