import random
import ./area { Area }
import ./stroke { Stroke }
import ./support/drawings { patch, scribbles, stroke_at, stroke_of }
import ./support/plain_cover { covers }

fn ink_of(strokes: [Stroke]) -> Ink { Ink.of(Design { repeat: :half_drop, strokes }) }

test "a patch inks its own cells and those of its copies" {
  found = ink_of([patch(4, 4, 76, 76)])
  expect every x in -3..13 { found.is_at(Point { x, y: 5 }) == (0 <= x < 10) }
  expect found.is_at(Point { x: 85, y: 45 }) and not found.is_at(Point { x: 85, y: 5 })
}

test "bare cotton takes ink away, and a dye that's buried needs no block" {
  found = ink_of([
    stroke_of(:dots, [(0, 0)], dye: :leaf),
    patch(-99, -99, 99, 99, dye: :madder),
    patch(20, 20, 70, 70, dye: :bare),
  ])
  expect found.dyes_used() == [Dye.madder]
  expect not found.is_at(Point { x: 5, y: 5 })
}

test "clearance is measured across the edge of a tile" {
  steps = ink_of([patch(300, 4, 316, 76)]).clearances(9)
  expect [39, 40, 43, 60].map(x => steps[block.index_of(:half_drop, Point { x, y: 5 })])
    == [0, 1, 4, 9]
}

test "wherever a dye shows, its cell holds ink" {
  drawing = scribbles(each(Repeat.all), each(0..4))
  found = Ink.of(drawing)
  for step in 0..1500 {
    point = Point { x: step * 37 % 1999 - 1000, y: step * 101 % 1201 - 600 }
    top = stroke_at(drawing, point, 0) else continue
    cell = Point {
      x: point.x.floor_div(drawing.cell_size),
      y: point.y.floor_div(drawing.cell_size),
    }

    expect top.dye == :bare or (found.is_at(cell) and found.dyes_used().has(top.dye))
  }
}

// The least-ink claims take this map as given, so it's compared here with what the eraser finds.
test "a cell holds ink if a stroke touches any point of it, and not if it's a cell away" {
  set_time_limit(120s)
  star = [(3, -100), (62, 81), (-92, -31), (98, -35), (-56, 84)]
  size: design.CellSize = each(5, 14)
  drawn = stroke_of(each(stroke.Kind.all), star, width: each(3, 22))
  drawing = Design { cell_size: size, strokes: [drawn] }
  (found, around) = (Ink.of(drawing), drawn.bounds().in_cells(size).grown(2))
  for y in around.top..=around.bottom {
    for x in around.left..=around.right {
      points =
        List.filled_by(size * size, i => Point { x: x * size + i % size, y: y * size + i / size })
      if found.is_at(Point { x, y }) {
        expect stroke_at(drawing, Area.around(points).middle(), size) == drawn
      } else {
        expect points.all(point => stroke_at(drawing, point, 0) is none)
      }
    }
  }
}

// Strokes in one small spot. Some are gone over again in another dye, and then part of the spot is
// hatched with thin lines. Each may be drawn on any copy.
fn overpainted(repeat: Repeat, cell_size: design.CellSize, seed: Int) -> Design {
  var rng = random.new(seed), strokes = List<Stroke>()
  for _ in 0..4 {
    points = List.filled_by(rng.between(1, 6), _ => (rng.below(70), rng.below(70)))
    kind = stroke.Kind.all[rng.below(3)]
    width = rng.between(3, 24)
    for _ in 0..=rng.below(2) {
      strokes.push(stroke_of(kind, points, dye: Dye.all[rng.below(6)], width: width))
    }
  }

  dye = [Dye.bare, :iron][rng.below(2)]
  for y in -30..rng.below(100) by 6 {
    strokes.push(stroke_of(:line, [(-15, y), (85, y + 12)], dye: dye, width: 8))
  }

  drawing = Design { repeat, cell_size }
  grid = drawing.tiling()

  // The spot is in the middle of the tile, on an edge or on a corner.
  (x, y) = (grid.half * rng.below(2) - 30, grid.half * rng.below(2) - 30)
  for edit drawn in strokes {
    tile = tiling.Tile { column: rng.between(-2, 2), row: rng.between(-2, 2) }
    drawn = drawn.moved(point => grid.place(tile, Point { x: x + point.x, y: y + point.y }))
  }

  Design { ..drawing, strokes }
}

test "cells hold ink, and dyes get blocks, just where dye is left showing" (
  repeat: Repeat,
  size: design.CellSize,
  seed: u16,
) {
  set_time_limit(120s)
  drawing = overpainted(repeat, size, seed)
  var showing = Map<Point, Dye>()
  for drawn in drawing.strokes {
    around = Area.around(drawn.points).grown(drawn.width)
    for y in around.top..=around.bottom {
      for x in around.left..=around.right {
        if covers(drawn, Point { x, y }) {
          showing[drawing.tiling().fold(Point { x, y })] = drawn.dye
        }
      }
    }
  }

  showing.retain((_, dye) => dye != :bare)
  inked = Set.of(showing.map((point, _) => Point {
    x: point.x.floor_div(size),
    y: point.y.floor_div(size),
  }))

  found = Ink.of(drawing)
  cells = List.filled_by(block.cell_count, index => block.home_cell(index))
  expect cells.count(cell => found.is_at(cell) != inked.has(cell)) == 0
  expect Set.of(found.dyes_used()) == Set.of(showing.values())
}
