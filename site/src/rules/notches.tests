import ./carving { Carving }
import ./design { Design }
import ./tiling { Point }

// The top, bottom, left and right notches of a line through these corners, for guides on the axes.
fn notches_on(corners: [(Int, Int)]) -> List<F64>? {
  points = corners.map(((x, y)) => Point { x, y })
  cuts =
    List.filled_by(points.size, i => Segment { from: points[i], to: points[(i + 1) % points.size] })
  found = try Notches.of(Guides.of(Carving.of(Design { repeat: :mirrored })), cuts)
  [found.top, found.bottom, found.left, found.right].map(at => F64(at.over) / F64(at.under))
}

test "a notch is part way along a slanting cut" {
  expect notches_on([(-10, -40), (30, -43), (41, 12), (-39, 36), (-42, -12)])
    == [-40.75, 24.3, -41.25, 38.6]
}

test "a notch is on the first of the cuts that its line meets" {
  hooked = [(-40, -40), (40, -40), (40, 40), (-56, 40), (-51, -10), (-50, 30), (-40, 30)]
  expect notches_on(hooked) == [-40.0, 40.0, -52.0, 40.0]
}

test "a line that brushes a corner, or runs along a cut, has its notch where it first touches" {
  expect notches_on([
    (-40, -40), (9, -40), (0, -50), (40, -40), (40, 30), (0, 30), (0, 45), (-40, 20),
  ]) == [-50.0, 45.0, -40.0, 40.0]
}

test "notches are at least half a repeat apart" {
  expect notches_on([(-20, -20), (20, -20), (20, 20), (-20, 20)]) == [-20.0, 20.0, -20.0, 20.0]
  expect notches_on([(-20, -20), (20, -19), (20, 20), (-20, 20)]) is none
  expect notches_on([(-20, -20), (20, -20), (19, 20), (-20, 20)]) is none
  expect notches_on([(1, -40), (80, -40), (80, 40), (1, 40)]) is none
}
