// Exact questions about straight lines between the corners of cells.
import ./stroke { Segment, squared_distance }
import ./tiling { Point }

part lemmas/geometry

// A point of a line, as a blend of its two ends in these proportions.
pub spec data Share { from: Int, to: Int }

pub spec fn is_share(share: Share) -> Bool {
  share.from >= 0 and share.to >= 0 and share.from + share.to > 0
}

// The way from a point of one line to a point of another, times the parts of both their shares.
spec fn way_between(a: Segment, on_a: Share, b: Segment, on_b: Share) -> (Int, Int) {
  (a_parts, b_parts) = (on_a.from + on_a.to, on_b.from + on_b.to)
  (
    (on_a.from * a.from.x + on_a.to * a.to.x) * b_parts
      - (on_b.from * b.from.x + on_b.to * b.to.x) * a_parts,
    (on_a.from * a.from.y + on_a.to * a.to.y) * b_parts
      - (on_b.from * b.from.y + on_b.to * b.to.y) * a_parts,
  )
}

pub spec fn are_a_step_apart_at_most(a: Segment, on_a: Share, b: Segment, on_b: Share) -> Bool {
  opaque
  step = (on_a.from + on_a.to) * (on_b.from + on_b.to)
  squared(way_between(a, on_a, b, on_b)) <= step * step
}

// This point of the cut is within a step of some point of the line that runs through `steps`.
pub spec fn is_near_a_step(cut: Segment, on_cut: Share, steps: [Point]) -> Bool {
  any i in 0..steps.size - 1 {
    any on_step: Share {
      is_share(on_step)
        and are_a_step_apart_at_most(
          Segment { from: steps[i], to: steps[i + 1] },
          on_step,
          cut,
          on_cut,
        )
    }
  }
}

// Each corner in the run is within a step of the cut between its ends.
pub spec fn is_followed(run: (Int, Int), steps: [Point]) -> Bool {
  0 <= run.0 < run.1 < steps.size and every i in run.0..=run.1 {
    is_by_its_foot(steps[i], Segment { from: steps[run.0], to: steps[run.1] })
  }
}

// Whether some part of the line is within a step of the point, or within a step divided by `parts`.
pub fn is_near(point: Point, line: Segment, parts: Int = 1) -> Bool {
  claim if parts == 1 and result { is_by_its_foot(point, line) }

  proof what_is_near_is_by_its_foot(point, line)
  (from, to) = (line.from, line.to)
  (along, length) = (dot(line, point), squared_distance(from, to))
  if along <= 0 { return parts * parts * squared_distance(point, from) <= 1 }
  if along >= length { return parts * parts * squared_distance(point, to) <= 1 }
  aside = parts * turn(line, point)
  aside * aside <= length
}

// A run is two places in `steps`.
pub fn cut_for(run: (Int, Int), steps: [Point]) -> Segment {
  Segment { from: steps[run.0], to: steps[run.1] }
}

pub fn stays_near(run: (Int, Int), steps: [Point]) -> Bool {
  claim if result { is_followed(run, steps) }

  cut = cut_for(run, steps)
  run.0 < run.1 and steps[run.0..=run.1].all(point => is_near(point, cut))
}

// Each has its ends on opposite sides of the other, so lines that only touch don't cross.
pub fn cross(a: Segment, b: Segment) -> Bool {
  turn(a, b.from) * turn(a, b.to) < 0 and turn(b, a.from) * turn(b, a.to) < 0
}

// The cells on the two sides of each stretch of a line. Where it runs through a cell, and not
// between two, they're both that cell.
pub fn cells_beside(line: Segment) -> List<(Point, Point)> {
  (run, rise) = (line.to.x - line.from.x, line.to.y - line.from.y)
  (columns, rows) = (max(run.abs(), 1), max(rise.abs(), 1))

  // In these parts of its length, it meets the grid only at even numbers. Look just past each.
  parts = 2 * columns * rows
  meetings = List.filled_by(columns, i => 2 * i * rows) + List.filled_by(rows, i => 2 * i * columns)
  meetings.map(at => {
    (x, y) = (line.from.x * parts + run * (at + 1), line.from.y * parts + rise * (at + 1))
    (
      Point { x: x.ceil_div(parts) - 1, y: y.ceil_div(parts) - 1 },
      Point { x: x.floor_div(parts), y: y.floor_div(parts) },
    )
  })
}

// It's positive for a point on the line's right hand, and zero for one that's in line with it.
pub fn turn(line: Segment, point: Point) -> Int {
  (from, to) = (line.from, line.to)
  (to.x - from.x) * (point.y - from.y) - (to.y - from.y) * (point.x - from.x)
}

fn dot(line: Segment, point: Point) -> Int {
  (from, to) = (line.from, line.to)
  (to.x - from.x) * (point.x - from.x) + (to.y - from.y) * (point.y - from.y)
}
