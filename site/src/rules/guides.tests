import ./design { Design }
import ./support/carvings { winding_drawings }

// Only the outline matters to the guides. It runs through these corners, a cell at a time.
fn outlined(repeat: Repeat, turns: [(Int, Int)]) -> Carving {
  var corners = List<Point>()
  for i, (x, y) in turns {
    (to_x, to_y) = turns[(i + 1) % turns.size]
    steps = (to_x - x).abs() + (to_y - y).abs()
    for step in 0..steps {
      corners.push(Point { x: x + (to_x - x) * step / steps, y: y + (to_y - y) * step / steps })
    }
  }

  Carving { ..Carving.of(Design { repeat }), outline: corners }
}

test "the lines go through the block's middle, unless it has to be flipped about them" {
  square = [(-30, -70), (50, -70), (50, 10), (-30, 10)]
  crossings = Repeat.all.map(repeat => Guides.of(outlined(repeat, square)).crossing)
  expect crossings.map(point => (point.x, point.y)) == [(10, -30), (10, -30), (0, -30), (0, -40)]
}

test "a line keeps clear of a waist that's less than half a tile across" {
  waisted = [(-40, -40), (-2, -40), (-2, 1), (5, 1), (5, -40), (40, -40), (40, 40), (-40, 40)]
  carved = outlined(:straight, waisted)
  line = Guides.of(carved).upright()
  expect line.place == -2 and line.span_in(carved.outline) == (-40, 40)
}

test "a line's span runs from the first edge that it meets to the last" {
  hooked = [(-40, -40), (40, -40), (40, 40), (-55, 40), (-55, -9), (-50, -9), (-50, 30), (-40, 30)]
  carved = outlined(:straight, hooked)
  line = Guides.of(carved).level()
  expect line.place == 0 and line.span_in(carved.outline) == (-55, 40)
}

test "however a block winds, both guide lines of every press land on chalk lines" {
  set_time_limit(120s)
  (repeat, seed) = (each(Repeat.all), each(0..6))
  guides = Guides.of(each(winding_drawings(seed)).carved_in(repeat))
  (x, y) = (guides.upright().place, guides.level().place)
  (start, gap) = (guides.crossing, if repeat == :half_drop { 40 } else { 80 })
  for column in -1..3 {
    pose = grid(repeat).pose(guides.tile_pressed(column, seed - 3))
    expect pose.shift.x + (if pose.flips_x { -x } else { x }) == start.x + 80 * column
    expect (pose.shift.y + (if pose.flips_y { -y } else { y }) - start.y) % gap == 0
  }
}
