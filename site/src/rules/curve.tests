fn trail_of(pairs: [(Int, Int)]) -> List<Point> { pairs.map(((x, y)) => Point { x, y }) }

test "a line passes through every point of its trail, in short pieces" (
  first: (i8, i8),
  rest: List<(i8, i8)>,
) {
  trail = ([first] + rest).map(((x, y)) => Point { x, y })
  drawn = stroke_through(trail, :line, :indigo, 8)
  expect trail.all(point => drawn.points.has(point))
  expect drawn.segments().all(piece => distance(piece.from, piece.to) < 14.0)
}

test "dots are evenly spaced, however fast the pointer went" {
  dots = stroke_through(trail_of([(0, 0), (3, 0), (60, 0)]), :dots, :indigo, 10)
  expect dots.points == trail_of([(0, 0), (19, 0), (38, 0), (57, 0)])
}
