// Exact questions about straight lines between the corners of cells.
import ./stroke { Segment, squared_distance }
import ./tiling { Point }

// Whether some part of the line is within a step of the point, or within a step divided by `parts`.
pub fn is_near(point: Point, line: Segment, parts: Int = 1) -> Bool {
  (from, to) = (line.from, line.to)
  (along, length) = (dot(line, point), squared_distance(from, to))
  if along <= 0 { return parts * parts * squared_distance(point, from) <= 1 }
  if along >= length { return parts * parts * squared_distance(point, to) <= 1 }
  aside = parts * turn(line, point)
  aside * aside <= length
}

// A run is two places in `steps`.
pub fn cut_for(run: (Int, Int), steps: [Point]) -> Segment {
  Segment { from: steps[run.0], to: steps[run.1] }
}

pub fn stays_near(run: (Int, Int), steps: [Point]) -> Bool {
  cut = cut_for(run, steps)
  run.0 < run.1 and steps[run.0..=run.1].all(point => is_near(point, cut))
}

// Each has its ends on opposite sides of the other, so lines that only touch don't cross.
pub fn cross(a: Segment, b: Segment) -> Bool {
  turn(a, b.from) * turn(a, b.to) < 0 and turn(b, a.from) * turn(b, a.to) < 0
}

// The cells on the two sides of each stretch of a line. Where it runs through a cell, and not
// between two, they're both that cell.
pub fn cells_beside(line: Segment) -> List<(Point, Point)> {
  (run, rise) = (line.to.x - line.from.x, line.to.y - line.from.y)
  (columns, rows) = (max(run.abs(), 1), max(rise.abs(), 1))

  // In these parts of its length, it meets the grid only at even numbers. Look just past each.
  parts = 2 * columns * rows
  meetings = List.filled_by(columns, i => 2 * i * rows) + List.filled_by(rows, i => 2 * i * columns)
  meetings.map(at => {
    (x, y) = (line.from.x * parts + run * (at + 1), line.from.y * parts + rise * (at + 1))
    (
      Point { x: x.ceil_div(parts) - 1, y: y.ceil_div(parts) - 1 },
      Point { x: x.floor_div(parts), y: y.floor_div(parts) },
    )
  })
}

// It's positive for a point on the line's right hand, and zero for one that's in line with it.
pub fn turn(line: Segment, point: Point) -> Int {
  (from, to) = (line.from, line.to)
  (to.x - from.x) * (point.y - from.y) - (to.y - from.y) * (point.x - from.x)
}

fn dot(line: Segment, point: Point) -> Int {
  (from, to) = (line.from, line.to)
  (to.x - from.x) * (point.x - from.x) + (to.y - from.y) * (point.y - from.y)
}
