import random
import ./curve { between, stroke_through }
import ./elephant
import ./marks { copies_covering, mark, patch, scribbles }
import ./stroke { Dye, Kind }

// The dye at a point that's measured from the cloth's own origin.
fn dye_at(design: Design, x: Int, y: Int) -> Dye? {
  design.stroke_at(design.from_cloth(Point { x, y }), 0)?.dye
}

fn draw(edit design: Design, drawn: Stroke) {
  design.add(drawn.moved(point => design.from_cloth(point)))
}

test "a stroke stays where it was drawn as more are added" (repeat: Repeat, x: i16, y: i16) {
  var design = Design { repeat }
  draw(edit design, mark(:dots, [(Int(x), Int(y))]))
  draw(edit design, mark(:dots, [(700, -90)]))
  expect dye_at(design, x, y) == :indigo and dye_at(design, 700, -90) == :indigo
}

test "a drawing stays just as it was drawn, wherever it's begun and whatever the repeat becomes" (
  before: (Repeat, CellSize),
  after: (Repeat, CellSize),
  origin: (i16, i16),
  x: i16,
  y: i16,
) {
  var design = Design {
    repeat: before.0,
    cell_size: before.1,
    origin: Point { x: origin.0, y: origin.1 },
  }

  // They start from one spot, so there's no doubt which copy they're drawn on.
  spokes = [(-40, -30, Dye.indigo), (90, 10, Dye.madder), (20, 70, Dye.leaf)]
  for (across, down, dye) in spokes {
    draw(edit design, mark(:line, [(Int(x), Int(y)), (across + x, down + y)], dye: dye))
  }

  design.repeat = after.0
  design.cell_size = after.1
  for (across, down, dye) in spokes {
    // A flipped copy of a later spoke may lie over this one's tip.
    alone = Design { ..design, strokes: design.strokes.filter(drawn => drawn.dye == dye) }
    expect dye_at(alone, across + x, down + y) == dye
  }
}

test "an eye that's drawn on the next elephant stays on its head when the repeat changes" {
  var design = Design { repeat: :half_drop }
  draw(edit design, patch(-100, -100, 100, 100))
  draw(edit design, mark(:dots, [(640 + 50, 320 - 50)], dye: :madder))
  design.repeat = each(Repeat.all)
  design.cell_size = 11

  // The copy that was drawn on last is the one that stays put.
  expect dye_at(design, 690, 270) == :madder and dye_at(design, 640, 320) == :indigo
}

test "it stays on that head even if a flower has been drawn between the elephants" {
  var design = Design { repeat: :half_drop }
  draw(edit design, patch(-200, -200, 200, 200))
  draw(edit design, mark(:dots, [(560, 0)], dye: :leaf))
  draw(edit design, mark(:dots, [(490, 170)], dye: :madder))
  design.repeat = :straight
  design.cell_size = 14
  expect dye_at(design, 490, 170) == :madder and dye_at(design, 500, 170) == :indigo
}

test "a detail stays on what it was painted on, whatever the drawing and the copy" (
  before: Repeat,
  after: (Repeat, CellSize),
  seed: u16,
) {
  var design = scribbles(before, seed)
  under = design.strokes.first_where(drawn => drawn.dye != :bare) else return
  tile = Tile { column: each(-1..=1), row: each(-1..=1) }
  spot = design.tiling().place(tile, under.points[0])
  design.add(mark(:dots, [(spot.x, spot.y)]))
  detail = design.strokes.pop() else panic("it was just added")

  design.repeat = after.0
  design.cell_size = after.1
  design.strokes.retain(drawn => drawn.dye != :bare)
  expect design.stroke_at(detail.points[0], 0) is not none
}

// The layer and the copy of the dye that shows at a point, if it's one copy's alone.
fn host_at(design: Design, point: Point) -> (Int, Tile)? {
  for layer, drawn in reverse design.strokes {
    tiles = copies_covering(drawn, point, design.tiling())
    if tiles.is_empty() { continue }
    return if drawn.dye == :bare or tiles.size > 1 { none } else { some((layer, tiles[0])) }
  }

  none
}

test "an end that's drawn on one copy's visible dye keeps its place on that dye" (
  repeat: Repeat,
  seed: u16,
  has_ground: Bool,
) {
  set_time_limit(120s)
  var rng = random.new(seed), design = scribbles(repeat, seed)
  if has_ground { design.strokes.insert(0, patch(-800, -600, 800, 600)) }
  for _ in 0..6 {
    // Each end is on some copy of a stroke, or a little way off it.
    ends = List.filled_by(rng.between(1, 2), _ => {
      aim = design.strokes[rng.below(design.strokes.size)].points[0]
      tile = Tile { column: rng.between(-1, 1), row: rng.between(-1, 1) }
      design.tiling().place(tile, Point { ..aim, x: aim.x + rng.below(2) * rng.between(-90, 90) })
    })

    before = copy design
    design.add(Stroke { kind: Kind.all[rng.below(3)], dye: :madder, width: 12, points: ends })
    hosts = ends.map(end => host_at(before, end))
    if Set.of(hosts.filter_map(host => host?.1)).size > 1 { continue }

    // A repeat or a size only chooses where whole copies of these strokes go.
    for i, host in hosts {
      (layer, tile) = host else continue
      as_drawn = before.tiling().unplace(tile, ends[i])
      as_kept = design.strokes[design.strokes.size - 1].points[i]
      expect way_from(design.strokes[layer], as_kept) == way_from(before.strokes[layer], as_drawn)
    }
  }
}

fn way_from(drawn: Stroke, point: Point) -> (Int, Int) {
  (point.x - drawn.points[0].x, point.y - drawn.points[0].y)
}

test "a trunk that runs from one elephant onto the next belongs to the one that's being drawn" {
  var design = Design { repeat: :straight }
  draw(edit design, patch(-200, -200, 200, 200))
  ends = [(150, 0), (600, 0)]
  draw(
    edit design,
    mark(:line, if each(true, false) { ends } else { ends.reversed() }, dye: :madder),
  )
  design.cell_size = 14
  expect dye_at(design, 150, 0) == :madder and dye_at(design, 150, 10) == :indigo
}

test "a tail that's drawn far from the trunk belongs to the same elephant" {
  var design = Design { repeat: :straight }
  draw(edit design, mark(:dots, [(250, 0)]))
  draw(edit design, mark(:dots, [(-250, 0)], dye: :madder))
  design.cell_size = 14
  expect dye_at(design, 250, 0) == :indigo and dye_at(design, -250, 0) == :madder
}

test "a drawing that straddles a tile's edge is mirrored beside itself, and not through itself" {
  var design = Design { repeat: :straight }
  draw(edit design, patch(220, -50, 420, 50))
  draw(edit design, mark(:dots, [(400, 0)], dye: :madder))
  design.repeat = :mirrored
  expect dye_at(design, 240, 0) == :indigo and dye_at(design, 880, 0) == :madder
}

test "the eraser finds the topmost stroke, a shape's inside, and nothing between dots" {
  design = Design {
    strokes: [
      patch(0, 0, 100, 100),
      mark(:line, [(0, 50), (100, 50)], dye: :madder),
      mark(:dots, [(0, 200), (100, 200)], dye: :leaf),
    ],
  }

  expect dye_at(design, 50, 50) == :madder and dye_at(design, 50, 25) == :indigo
  expect dye_at(design, 100, 200) == :leaf and dye_at(design, 50, 200) is none
}

test "the top stroke is found on every copy" (repeat: Repeat, seed: u16, column: i8, row: i8) {
  design = scribbles(repeat, seed)
  top = design.strokes[design.strokes.size - 1]
  for point in top.points {
    expect design.stroke_at(design.tiling().place(Tile { column, row }, point), 0) == top
  }
}

test "the eraser reaches just as far as it's told, from a line's side and its tip, on any copy" (
  repeat: Repeat,
  column: i8,
  row: i8,
) {
  // The line slopes by 3 in 4, and runs on into the next tile. With the reach, its radius is 25.
  design = Design { repeat, strokes: [mark(:line, [(100, 0), (500, 300)], width: 30)] }
  spots = [(155, 10), (125, 50), (520, 315), (80, -15), (156, 10), (125, 51), (521, 315), (80, -16)]
  is_found = spots.map(((x, y)) => {
    design.stroke_at(design.tiling().place(Tile { column, row }, Point { x, y }), 10) is not none
  })

  expect is_found == [true, true, true, true, false, false, false, false]
}

test "the eraser finds a shape where it winds twice, but not in its bay, nor inside a bent line" {
  star = [(0, -100), (59, 81), (-95, -31), (95, -31), (-59, 81)]
  (filled, bent) =
    (Design { strokes: [mark(:shape, star)] }, Design { strokes: [mark(:line, star)] })
  expect dye_at(filled, 0, 0) == :indigo and dye_at(filled, 0, -60) == :indigo
  expect dye_at(filled, 0, 70) is none and dye_at(bent, 0, 0) is none
}

// The eraser's reach in units, from the closest zoom to the furthest.
type Reach = Int where 3 <= it <= 40

// Thin strokes that crowd round the origin.
fn thicket(repeat: Repeat, seed: Int) -> Design {
  var rng = random.new(seed)
  strokes = List.filled_by(12, _ => {
    points = List.filled_by(rng.between(1, 4), _ => (rng.between(-70, 70), rng.between(-70, 70)))
    mark(Kind.all[rng.below(3)], points, dye: Dye.all[rng.below(6)], width: rng.between(3, 8))
  })

  Design { repeat, strokes }
}

test "a swipe takes just what clicks at all the points on its way would, on any copy" (
  repeat: Repeat,
  seed: u16,
  reach: Reach,
  tile: (i8, i8),
  start: (i8, i8),
  end: (i8, i8),
) {
  design = thicket(repeat, seed)
  copy_at = Tile { column: tile.0, row: tile.1 }
  from = design.tiling().place(copy_at, Point { x: start.0, y: start.1 })
  to = each(from, design.tiling().place(copy_at, Point { x: end.0, y: end.1 }))
  length = max((to.x - from.x).abs(), (to.y - from.y).abs())
  way = List.filled_by(length, i => between(from, to, F64(i) / F64(length))) + [to]
  layers = design.layers()
  clicked = way.filter_map(spot => layers.to_erase(spot, reach)).map(layer => design.strokes[layer])
  rubbed = layers.rubbed(from, to, reach)
  expect design.strokes.map(drawn => rubbed.has(drawn))
    == design.strokes.map(drawn => clicked.has(drawn))
}

test "after a long zigzag, a swipe takes it and the two strokes that show in its gaps" {
  var design = elephant.sample()
  corners = [(-500, -380), (500, -300), (-500, -100), (500, 100), (-500, 300), (500, 380)]
  design.add(
    stroke_through(corners.map(((x, y)) => Point { x: 8 * x, y: 8 * y }), :line, :madder, 12)
  )
  way = List.filled_by(21, i => design.from_cloth(Point { x: 120 * i - 1200, y: 8 * i }))
  layers = design.layers()
  rubbed = List.filled_by(20, i => i).flat_map(i => layers.rubbed(way[i], way[i + 1], 40))
  expect List.filled_by(48, layer => layer).filter(layer => rubbed.has(design.strokes[layer]))
    == [5, 33, 47]
}
