// The points that a stroke covers, a row at a time.
import ./curve
import ./numbers { rounded }
import ./stroke { Crossing, Segment, Stroke }
import ./tiling { Point, Tiling }

// Both ends are included. It's empty if `right` is less than `left`.
pub data Run { y: Int, left: Int, right: Int }

// A point that's exactly on a stroke's edge is covered, however its sums round.
const rounding = 1e-9

// The runs may overlap.
pub fn runs_under(drawn: Stroke) -> List<Run> {
  var runs = if drawn.kind == :shape { runs_inside(drawn) } else { List<Run>() }
  for segment in drawn.segments() { add_sweep(edit runs, segment, drawn.width) }
  runs
}

// Folds a run onto the home tile, whose points are numbered row by row. There's a piece for each
// tile that it crosses, and `visit` gets the piece's left end, and its first and last numbers.
pub fn Run.fold(self, grid: Tiling, visit: fn(Int, Int, Int)) {
  var x = @left
  while x <= @right {
    tile = grid.tile_at(Point { x, y: @y })
    end = min(@right, tile.column * grid.side() + grid.half - 1)
    a = grid.unplace(tile, Point { x, y: @y })
    b = grid.unplace(tile, Point { x: end, y: @y })
    middle = (a.y + grid.half) * grid.side() + grid.half
    visit(x, middle + min(a.x, b.x), middle + max(a.x, b.x))
    x = end + 1
  }
}

// The brush leaves a round dab at each end of a segment, and two straight sides join the dabs. A
// row is covered from the first of those edges that it meets to the last.
fn add_sweep(edit runs: List<Run>, segment: Segment, width: Int) {
  (from, to, radius) = (segment.from, segment.to, F64(width) / 2.0)
  (across, down) = (F64(to.x - from.x), F64(to.y - from.y))
  scale = radius / across.hypot(down)
  for y in min(from.y, to.y) - width / 2..=max(from.y, to.y) + width / 2 {
    var left = F64.max_value(), right = -F64.max_value()
    for dab in [from, to] {
      squared = radius * radius - F64((y - dab.y) * (y - dab.y))
      if squared < 0.0 { continue }
      left = min(left, F64(dab.x) - squared.sqrt())
      right = max(right, F64(dab.x) + squared.sqrt())
    }

    if from.y != to.y {
      for aside in [-scale, scale] {
        share = (F64(y - from.y) - aside * across) / down
        if share < 0.0 or share > 1.0 { continue }
        x = F64(from.x) + share * across - aside * down
        left = min(left, x)
        right = max(right, x)
      }
    }

    runs.push(run_between(y, left, right))
  }
}

fn runs_inside(shape: Stroke) -> List<Run> {
  around = shape.bounds()
  var rows = List.filled(around.height(), List<Crossing>()), runs = List<Run>()
  for segment in shape.segments() {
    for y in min(segment.from.y, segment.to.y)..=max(segment.from.y, segment.to.y) {
      if segment.crossing(y) is some(edge) { rows[y - around.top].push(edge) }
    }
  }

  for y in around.top..=around.bottom {
    edges = rows[y - around.top].sorted_by(edge => edge.x)
    var winding = 0
    for i, edge in edges {
      winding += edge.winding
      if winding != 0 { runs.push(run_between(y, edge.x, edges[i + 1].x)) }
    }
  }

  runs
}

fn run_between(y: Int, left: F64, right: F64) -> Run {
  Run { y, left: rounded((left - rounding).ceil()), right: rounded((right + rounding).floor()) }
}
