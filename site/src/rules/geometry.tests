fn line(x1: Int, y1: Int, x2: Int, y2: Int) -> Segment {
  Segment { from: Point { x: x1, y: y1 }, to: Point { x: x2, y: y2 } }
}

test "a point is near a line just when a ruler says so, even at exactly a step" {
  cut = line(0, 0, each(-4..=4), each(-4..=4))
  for parts in [1, 4] {
    for i in 0..169 {
      (x, y) = (i % 13 - 6, i / 13 - 6)
      is_in_reach = F64(parts) * cut.distance_to(F64(x), F64(y)) <= 1.0 + 1e-9
      expect is_near(Point { x, y }, cut, parts: parts) == is_in_reach
    }
  }
}

test cross {
  line(0, 0, 4, 4), line(0, 4, 4, 0) => true
  line(0, 0, 4, 4), line(0, 4, 2, 2) => false
  line(0, 0, 4, 4), line(0, 4, 1, 3) => false
  line(0, 0, 1, 1), line(0, 4, 4, 0) => false
}
