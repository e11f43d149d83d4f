fn line(x1: Int, y1: Int, x2: Int, y2: Int) -> Segment {
  Segment { from: Point { x: x1, y: y1 }, to: Point { x: x2, y: y2 } }
}

test "a point is near a line just when a ruler says so, even at exactly a step" {
  cut = line(0, 0, each(-4..=4), each(-4..=4))
  for parts in [1, 4] {
    for i in 0..169 {
      (x, y) = (i % 13 - 6, i / 13 - 6)
      is_in_reach = F64(parts) * cut.distance_to(F64(x), F64(y)) <= 1.0 + 1e-9
      expect is_near(Point { x, y }, cut, parts: parts) == is_in_reach
    }
  }
}

test cross {
  line(0, 0, 4, 4), line(0, 4, 4, 0) => true
  line(0, 0, 4, 4), line(0, 4, 2, 2) => false
  line(0, 0, 4, 4), line(0, 4, 1, 3) => false
  line(0, 0, 1, 1), line(0, 4, 4, 0) => false
}

test "a line's cells are those that it runs through, and not those whose corners it brushes" {
  cut = line(-2, 1, -2 + each(-6, -4, -1, 2, 3), 1 + each(-4, -3, 1, 6))
  listed = cells_beside(cut)
  expect listed.all(((a, b)) => a == b)
  for i in 0..400 {
    cell = Point { x: i % 20 - 10, y: i / 20 - 10 }
    is_entered = List.filled_by(499, n => F64(n + 1) / 500.0).any(share => {
      x = F64(cut.from.x - cell.x) + share * F64(cut.to.x - cut.from.x)
      y = F64(cut.from.y - cell.y) + share * F64(cut.to.y - cut.from.y)
      0.001 < x < 0.999 and 0.001 < y < 0.999
    })

    expect listed.has((cell, cell)) == is_entered
  }
}

test "a line along the grid has a cell on each side" {
  (level, upright) = (cells_beside(line(1, 0, -1, 0)), cells_beside(line(3, 0, 3, 1)))
  expect Set.of(level.map(((a, b)) => (a.x, a.y, b.x, b.y)))
    == Set.of([(0, -1, 0, 0), (-1, -1, -1, 0)])
  expect Set.of(upright.map(((a, b)) => (a.x, a.y, b.x, b.y))) == Set.of([(2, 0, 3, 0)])
}
