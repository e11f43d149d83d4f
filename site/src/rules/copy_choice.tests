import random
import ./design { CellSize, Design }
import ./stroke { Kind }
import ./support/drawings { draw, dye_at, patch, scribbles, stroke_at, stroke_of }
import ./support/plain_cover { copies_covering }
import ./tiling { Repeat }

test "an eye that's drawn on the next elephant stays on its head when the repeat changes" {
  var design = Design { repeat: :half_drop }
  draw(edit design, patch(-100, -100, 100, 100))
  draw(edit design, stroke_of(:dots, [(640 + 50, 320 - 50)], dye: :madder))
  design.repeat = each(Repeat.all)
  design.cell_size = 11

  // The copy that was drawn on last is the one that stays put.
  expect dye_at(design, 690, 270) == :madder and dye_at(design, 640, 320) == :indigo
}

test "an eye stays on the next elephant's head even after a flower is drawn between the two" {
  var design = Design { repeat: :half_drop }
  draw(edit design, patch(-200, -200, 200, 200))
  draw(edit design, stroke_of(:dots, [(560, 0)], dye: :leaf))
  draw(edit design, stroke_of(:dots, [(490, 170)], dye: :madder))
  design.repeat = :straight
  design.cell_size = 14
  expect dye_at(design, 490, 170) == :madder and dye_at(design, 500, 170) == :indigo
}

test "a detail stays on what it was painted on, whatever the drawing and the copy" (
  before: Repeat,
  after: (Repeat, CellSize),
  seed: u16,
) {
  var design = scribbles(before, seed)
  under = design.strokes.first_where(drawn => drawn.dye != :bare) else return
  tile = Tile { column: each(-1..=1), row: each(-1..=1) }
  spot = design.tiling().place(tile, under.points[0])
  design.add(stroke_of(:dots, [(spot.x, spot.y)]))
  detail = design.strokes.pop() else panic("it was just added")

  design.repeat = after.0
  design.cell_size = after.1
  design.strokes.retain(drawn => drawn.dye != :bare)
  expect stroke_at(design, detail.points[0], 0) is not none
}

// The layer and the copy of the dye that shows at a point, if it's one copy's alone.
fn host_at(design: Design, point: Point) -> (Int, Tile)? {
  for layer, drawn in reverse design.strokes {
    tiles = copies_covering(drawn, point, design.tiling())
    if tiles.is_empty() { continue }
    return if drawn.dye == :bare or tiles.size > 1 { none } else { some((layer, tiles[0])) }
  }

  none
}

test "an end that's drawn on one copy's visible dye keeps its place on that dye" (
  repeat: Repeat,
  seed: u16,
  has_ground: Bool,
) {
  set_time_limit(120s)
  var rng = random.new(seed), design = scribbles(repeat, seed)
  if has_ground { design.strokes.insert(0, patch(-800, -600, 800, 600)) }
  for _ in 0..6 {
    // Each end is on some copy of a stroke, or a little way off it.
    ends = List.filled_by(rng.between(1, 2), _ => {
      aim = design.strokes[rng.below(design.strokes.size)].points[0]
      tile = Tile { column: rng.between(-1, 1), row: rng.between(-1, 1) }
      design.tiling().place(tile, Point { ..aim, x: aim.x + rng.below(2) * rng.between(-90, 90) })
    })

    before = copy design
    design.add(Stroke { kind: Kind.all[rng.below(3)], dye: :madder, width: 12, points: ends })
    hosts = ends.map(end => host_at(before, end))
    if Set.of(hosts.filter_map(host => host?.1)).size > 1 { continue }

    // A repeat or a size only chooses where whole copies of these strokes go.
    for i, host in hosts {
      (layer, tile) = host else continue
      as_drawn = before.tiling().unplace(tile, ends[i])
      as_kept = design.strokes[design.strokes.size - 1].points[i]
      expect way_from(design.strokes[layer], as_kept) == way_from(before.strokes[layer], as_drawn)
    }
  }
}

fn way_from(drawn: Stroke, point: Point) -> (Int, Int) {
  (point.x - drawn.points[0].x, point.y - drawn.points[0].y)
}

test "a trunk that runs from one elephant onto the next belongs to the one that's being drawn" {
  var design = Design { repeat: :straight }
  draw(edit design, patch(-200, -200, 200, 200))
  ends = [(150, 0), (600, 0)]
  draw(
    edit design,
    stroke_of(:line, if each(true, false) { ends } else { ends.reversed() }, dye: :madder),
  )
  design.cell_size = 14
  expect dye_at(design, 150, 0) == :madder and dye_at(design, 150, 10) == :indigo
}

test "a tail that's drawn far from the trunk belongs to the same elephant" {
  var design = Design { repeat: :straight }
  draw(edit design, stroke_of(:dots, [(250, 0)]))
  draw(edit design, stroke_of(:dots, [(-250, 0)], dye: :madder))
  design.cell_size = 14
  expect dye_at(design, 250, 0) == :indigo and dye_at(design, -250, 0) == :madder
}
