import ./marks { mark, patch, scribbles }

fn ink_of(strokes: [Stroke]) -> Ink { Ink.of(Design { repeat: :half_drop, strokes }) }

test "a patch inks its own cells and those of its copies" {
  found = ink_of([patch(4, 4, 76, 76)])
  expect every x in -3..13 { found.is_at(Point { x, y: 5 }) == (0 <= x < 10) }
  expect found.is_at(Point { x: 85, y: 45 }) and not found.is_at(Point { x: 85, y: 5 })
}

test "bare cotton takes ink away, and a dye that's buried needs no block" {
  found = ink_of([
    mark(:dots, [(0, 0)], dye: :leaf),
    patch(-99, -99, 99, 99, dye: :madder),
    patch(20, 20, 70, 70, dye: :bare),
  ])
  expect found.dyes_used() == [Dye.madder]
  expect not found.is_at(Point { x: 5, y: 5 })
}

test "clearance is measured across the edge of a tile" {
  steps = ink_of([patch(300, 4, 316, 76)]).clearances(9)
  expect [39, 40, 43, 60].map(x => steps[block.index_of(:half_drop, Point { x, y: 5 })])
    == [0, 1, 4, 9]
}

test "wherever a dye shows, its cell holds ink" {
  drawing = scribbles(each(Repeat.all), each(0..4))
  found = Ink.of(drawing)
  for step in 0..1500 {
    point = Point { x: step * 37 % 1999 - 1000, y: step * 101 % 1201 - 600 }
    top = drawing.stroke_at(point, 0) else continue
    cell = Point {
      x: point.x.floor_div(drawing.cell_size),
      y: point.y.floor_div(drawing.cell_size),
    }

    expect top.dye == :bare or (found.is_at(cell) and found.dyes_used().has(top.dye))
  }
}

// The least-ink claims take this map as given, so it's compared here with what the eraser finds.
test "a cell holds ink if a stroke touches any point of it, and not if it's a cell away" {
  set_time_limit(120s)
  star = [(3, -100), (62, 81), (-92, -31), (98, -35), (-56, 84)]
  size: design.CellSize = each(5, 14)
  drawn = mark(each(stroke.Kind.all), star, width: each(3, 22))
  drawing = Design { cell_size: size, strokes: [drawn] }
  (found, around) = (Ink.of(drawing), drawn.bounds().in_cells(size).grown(2))
  for y in around.top..=around.bottom {
    for x in around.left..=around.right {
      points =
        List.filled_by(size * size, i => Point { x: x * size + i % size, y: y * size + i / size })
      if found.is_at(Point { x, y }) {
        expect drawing.stroke_at(Area.around(points).middle(), size) == drawn
      } else {
        expect points.all(point => drawing.stroke_at(point, 0) is none)
      }
    }
  }
}
