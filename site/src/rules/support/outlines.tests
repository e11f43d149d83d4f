// Measures closed lines as a ruler would, with none of the code that makes them. Each ends with its
// first spot.
import ../carving { Carving }
import ../tiling { Point }
import ./sheet { Spot, distance_to }

pub fn closed(points: [Point], scale: Int = 1) -> List<Spot> {
  (points + [points[0]]).map(point => Spot { x: F64(scale * point.x), y: F64(scale * point.y) })
}

// The boundary as it would be on a template. A front's `x_scale` is -1.
pub fn staircase_of(carved: Carving, x_scale: Int) -> List<Spot> {
  closed(carved.outline, scale: carved.design.cell_size)
    .map(spot => Spot { ..spot, x: F64(x_scale) * spot.x })
}

// Where the line changes direction.
pub fn corners_of(line: [Spot]) -> List<Spot> {
  count = line.size - 1
  List
    .filled_by(count, i => i)
    .filter(i => side_of(line[(i + count - 1) % count], line[i], line[i + 1]) != 0.0)
    .map(i => line[i])
}

// The furthest that any part of either line is from the other, tried at every `gap` along them.
pub fn furthest_apart(a: [Spot], b: [Spot], gap: F64) -> F64 {
  distances = spots_along(a, gap).map(spot => distance_to(b, spot))
    + spots_along(b, gap).map(spot => distance_to(a, spot))
  distances.max() else panic("a line has spots")
}

pub fn spots_along(line: [Spot], gap: F64) -> List<Spot> {
  var spots = List<Spot>()
  for i in 1..line.size {
    (from, run, rise) = (line[i - 1], line[i].x - line[i - 1].x, line[i].y - line[i - 1].y)
    pieces = (run.hypot(rise) / gap).ceil()
    for piece in 0..(pieces.to_int() else panic("it's finite")) {
      share = F64(piece) / pieces
      spots.push(Spot { x: from.x + share * run, y: from.y + share * rise })
    }
  }

  spots
}

// How near the line comes to itself, other than where one piece leads on to the next.
pub fn narrowest(line: [Spot]) -> F64 {
  var gaps = List<F64>()
  for i in 1..line.size {
    for j in 1..line.size {
      (a, b, c, d) = (line[i - 1], line[i], line[j - 1], line[j])
      if side_of(a, b, c) * side_of(a, b, d) < 0.0 and side_of(c, d, a) * side_of(c, d, b) < 0.0 {
        return 0.0
      }

      if j != i and j % (line.size - 1) != i - 1 { gaps.push(distance_to([a, b], d)) }
    }
  }

  gaps.min() else panic("a closed line has three pieces")
}

// Whether a level or upright mark ends on the line, and doesn't touch it any sooner.
pub fn first_meets(line: [Spot], start: Spot, end: Spot) -> Bool {
  short = Spot { x: end.x + (start.x - end.x) * 1e-6, y: end.y + (start.y - end.y) * 1e-6 }
  distance_to(line, end) < 1e-9 and List.filled_by(line.size - 1, i => i).all(i => {
    (a, b) = (line[i], line[i + 1])
    is_crossed = side_of(a, b, start) * side_of(a, b, short) < 0.0
      and side_of(start, short, a) * side_of(start, short, b) < 0.0
    not is_crossed and distance_to([start, short], a) > 1e-9
  })
}

pub fn area_inside(line: [Spot]) -> F64 {
  List.filled_by(line.size - 1, i => line[i].x * line[i + 1].y - line[i + 1].x * line[i].y).sum()
    / 2.0
}

fn side_of(from: Spot, to: Spot, spot: Spot) -> F64 {
  (to.x - from.x) * (spot.y - from.y) - (to.y - from.y) * (spot.x - from.x)
}
