// The points that a stroke covers, a row at a time.
import ./curve { whole }
import ./stroke { Segment, Stroke, crossings }

// Both ends are included. It's empty if `right` is less than `left`.
pub data Run { y: Int, left: Int, right: Int }

// A point that's exactly on a stroke's edge is covered, however its sums round.
const rounding = 1e-9

// The runs may overlap.
pub fn runs_under(drawn: Stroke) -> List<Run> {
  var runs = if drawn.kind == :shape { runs_inside(drawn) } else { List<Run>() }
  for segment in drawn.segments() { add_sweep(edit runs, segment, drawn.width) }
  runs
}

// The brush leaves a round dab at each end of a segment, and two straight sides join the dabs. A
// row is covered from the first of those edges that it meets to the last.
fn add_sweep(edit runs: List<Run>, segment: Segment, width: Int) {
  (from, to, radius) = (segment.from, segment.to, F64(width) / 2.0)
  (across, down) = (F64(to.x - from.x), F64(to.y - from.y))
  scale = radius / across.hypot(down)
  for y in min(from.y, to.y) - width / 2..=max(from.y, to.y) + width / 2 {
    var left = F64.max_value(), right = -F64.max_value()
    for dab in [from, to] {
      squared = radius * radius - F64((y - dab.y) * (y - dab.y))
      if squared < 0.0 { continue }
      left = min(left, F64(dab.x) - squared.sqrt())
      right = max(right, F64(dab.x) + squared.sqrt())
    }

    if from.y != to.y {
      for aside in [-scale, scale] {
        share = (F64(y - from.y) - aside * across) / down
        if share < 0.0 or share > 1.0 { continue }
        x = F64(from.x) + share * across - aside * down
        left = min(left, x)
        right = max(right, x)
      }
    }

    runs.push(run_between(y, left, right))
  }
}

fn runs_inside(shape: Stroke) -> List<Run> {
  (outline, around) = (shape.segments(), shape.bounds())
  var runs = List<Run>()
  for y in around.top..=around.bottom {
    edges = crossings(outline, F64(y)).sorted_by(edge => edge.x)
    var winding = 0
    for i, edge in edges {
      winding += edge.winding
      if winding != 0 { runs.push(run_between(y, edge.x, edges[i + 1].x)) }
    }
  }

  runs
}

fn run_between(y: Int, left: F64, right: F64) -> Run {
  Run { y, left: whole((left - rounding).ceil()), right: whole((right + rounding).floor()) }
}
