// Strokes and designs for other tests to use, and a plain model of what they cover.
import random
import ./area { Area }
import ./design { Design }
import ./stroke { Dye, Kind, Stroke, Width }
import ./tiling { Point, Repeat, Tile, Tiling }

pub fn mark(kind: Kind, points: [(Int, Int)], dye: Dye = :indigo, width: Width = 4) -> Stroke {
  Stroke { kind, dye, width, points: points.map(((x, y)) => Point { x, y }) }
}

pub fn patch(left: Int, top: Int, right: Int, bottom: Int, dye: Dye = :indigo) -> Stroke {
  mark(:shape, [(left, top), (right, top), (right, bottom), (left, bottom)], dye: dye, width: 1)
}

// The dye at a point that's measured from the cloth's own origin.
pub fn dye_at(design: Design, x: Int, y: Int) -> Dye? {
  design.stroke_at(design.from_cloth(Point { x, y }), 0)?.dye
}

pub fn draw(edit design: Design, drawn: Stroke) {
  design.add(drawn.moved(point => design.from_cloth(point)))
}

pub fn scribbles(repeat: Repeat, seed: Int, count: Int = 6) -> Design {
  var rng = random.new(seed), design = Design { repeat, cell_size: rng.between(5, 14) }
  for _ in 0..count {
    (x, y) = (rng.between(-2000, 2000), rng.between(-2000, 2000))
    points = List.filled_by(rng.between(1, 5), _ => (x + rng.below(400), y + rng.below(400)))
    dye = Dye.all[rng.below(Dye.all.size)]
    design.add(mark(Kind.all[rng.below(3)], points, dye: dye, width: rng.between(3, 40)))
  }

  design
}

// Thin lines with square bends, which leave winding corridors between them.
pub fn hooks(repeat: Repeat, seed: Int) -> Design {
  var rng = random.new(seed), design = Design { repeat }
  for _ in 0..rng.between(1, 6) {
    var x = rng.between(-320, 320), y = rng.between(-320, 320), points = List<(Int, Int)>()
    for bend in rng.below(2)..rng.between(4, 7) {
      points.push((x, y))
      if bend % 2 == 0 { x += rng.between(-450, 450) } else { y += rng.between(-550, 550) }
    }

    design.strokes.push(mark(:line, points, width: rng.between(3, 30)))
  }

  design
}

// Solid ink with three grooves. The first runs down the cloth and doubles back, as if round a
// trunk. The second crosses the tile from behind that trunk, and the third, from its foot, stops
// just short.
pub fn raised_trunk(repeat: Repeat, lower_by: Int = 0) -> Design {
  grooves: List<List<(Int, Int)>> = [
    [(-224, -304), (-224, 80), (-352, 80), (-352, -240), (-448, -240), (-448, 336), (-224, 336)],
    [(-224, 48), (192, 48)],
    [(-448, 160), (160, 160)],
  ]

  strokes = [patch(-330, -330, 330, 330)]
    + grooves.map(points => mark(:line, points, dye: :bare, width: 24))
  Design {
    repeat,
    strokes: strokes.map(drawn => drawn.moved(point => Point { ..point, y: point.y + lower_by })),
  }
}

// Whether a stroke covers a point. It's worked out in whole numbers.
pub fn covers(drawn: Stroke, point: Point) -> Bool {
  var winding = 0
  for i, from in drawn.points {
    (x, y) = (point.x - from.x, point.y - from.y)
    if 4 * (x * x + y * y) <= drawn.width.pow(2) { return true }
    if drawn.kind == :dots or (drawn.kind == :line and i == drawn.points.size - 1) { continue }
    to = drawn.points[(i + 1) % drawn.points.size]
    (run, rise) = (to.x - from.x, to.y - from.y)
    (along, aside, squared) = (x * run + y * rise, x * rise - y * run, run * run + rise * rise)
    if 0 < along < squared and 4 * aside * aside <= drawn.width.pow(2) * squared { return true }
    if 0 <= y < rise and aside > 0 { winding += 1 }
    if rise <= y < 0 and aside < 0 { winding -= 1 }
  }

  drawn.kind == :shape and winding != 0
}

// It tries every copy that's within a tile of reaching the point.
pub fn copies_covering(drawn: Stroke, point: Point, grid: Tiling) -> List<Tile> {
  nearby = drawn.bounds().grown(grid.side()).copies_in(Area.around([point]), grid)
  nearby.filter(tile => covers(drawn, grid.unplace(tile, point)))
}
