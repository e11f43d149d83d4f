import random
import ./curve { stroke_through }
import ./design { Design }
import ./elephant
import ./stroke { Dye, Kind }
import ./support/drawings { dye_at, patch, scribbles, stroke_at, stroke_of }
import ./tiling { Repeat }

test "the eraser finds the topmost stroke, a shape's inside, and nothing between dots" {
  design = Design {
    strokes: [
      patch(0, 0, 100, 100),
      stroke_of(:line, [(0, 50), (100, 50)], dye: :madder),
      stroke_of(:dots, [(0, 200), (100, 200)], dye: :leaf),
    ],
  }

  expect dye_at(design, 50, 50) == :madder and dye_at(design, 50, 25) == :indigo
  expect dye_at(design, 100, 200) == :leaf and dye_at(design, 50, 200) is none
}

test "the top stroke is found on every copy" (repeat: Repeat, seed: u16, column: i8, row: i8) {
  design = scribbles(repeat, seed)
  top = design.strokes[design.strokes.size - 1]
  for point in top.points {
    expect stroke_at(design, design.tiling().place(Tile { column, row }, point), 0) == top
  }
}

test "the eraser reaches just as far as it's told, from a line's side and its tip, on any copy" (
  repeat: Repeat,
  column: i8,
  row: i8,
) {
  // The line slopes by 3 in 4, and runs on into the next tile. With the reach, its radius is 25.
  design = Design { repeat, strokes: [stroke_of(:line, [(100, 0), (500, 300)], width: 30)] }
  spots = [(155, 10), (125, 50), (520, 315), (80, -15), (156, 10), (125, 51), (521, 315), (80, -16)]
  is_found = spots.map(((x, y)) => {
    stroke_at(design, design.tiling().place(Tile { column, row }, Point { x, y }), 10) is not none
  })

  expect is_found == [true, true, true, true, false, false, false, false]
}

test "the eraser finds a shape where it winds twice, but not in its bay, nor inside a bent line" {
  star = [(0, -100), (59, 81), (-95, -31), (95, -31), (-59, 81)]
  (filled, bent) =
    (Design { strokes: [stroke_of(:shape, star)] }, Design { strokes: [stroke_of(:line, star)] })
  expect dye_at(filled, 0, 0) == :indigo and dye_at(filled, 0, -60) == :indigo
  expect dye_at(filled, 0, 70) is none and dye_at(bent, 0, 0) is none
}

// The eraser's reach in units, from the closest zoom to the furthest.
type Reach = Int where 3 <= it <= 40

// Thin strokes that crowd round the origin.
fn thicket(repeat: Repeat, seed: Int) -> Design {
  var rng = random.new(seed)
  strokes = List.filled_by(12, _ => {
    points = List.filled_by(rng.between(1, 4), _ => (rng.between(-70, 70), rng.between(-70, 70)))
    stroke_of(Kind.all[rng.below(3)], points, dye: Dye.all[rng.below(6)], width: rng.between(3, 8))
  })

  Design { repeat, strokes }
}

test "a swipe takes just what clicks at all the points on its way would, on any copy" (
  repeat: Repeat,
  seed: u16,
  reach: Reach,
  tile: (i8, i8),
  start: (i8, i8),
  end: (i8, i8),
) {
  design = thicket(repeat, seed)
  copy_at = Tile { column: tile.0, row: tile.1 }
  from = design.tiling().place(copy_at, Point { x: start.0, y: start.1 })
  to = each(from, design.tiling().place(copy_at, Point { x: end.0, y: end.1 }))
  length = max((to.x - from.x).abs(), (to.y - from.y).abs())
  way = List.filled_by(length, i => between(from, to, F64(i) / F64(length))) + [to]
  layers = design.layers()
  clicked = way.filter_map(spot => layers.to_erase(spot, reach)).map(layer => design.strokes[layer])
  rubbed = layers.rubbed(from, to, reach)
  expect design.strokes.map(drawn => rubbed.has(drawn))
    == design.strokes.map(drawn => clicked.has(drawn))
}

test "after a long zigzag, a swipe takes it and the two strokes that show in its gaps" {
  var design = elephant.sample()
  corners = [(-500, -380), (500, -300), (-500, -100), (500, 100), (-500, 300), (500, 380)]
  design.add(
    stroke_through(corners.map(((x, y)) => Point { x: 8 * x, y: 8 * y }), :line, :madder, 12)
  )
  way = List.filled_by(21, i => design.from_cloth(Point { x: 120 * i - 1200, y: 8 * i }))
  layers = design.layers()
  rubbed = List.filled_by(20, i => i).flat_map(i => layers.rubbed(way[i], way[i + 1], 40))
  expect List.filled_by(48, layer => layer).filter(layer => rubbed.has(design.strokes[layer]))
    == [5, 33, 47]
}
