// Strokes and designs for tests to use.
import random
import ../design { Design }
import ../stroke { Dye, Kind, Stroke, Width }
import ../tiling { Point, Repeat }

pub fn stroke_of(kind: Kind, points: [(Int, Int)], dye: Dye = :indigo, width: Width = 4) -> Stroke {
  Stroke { kind, dye, width, points: points.map(((x, y)) => Point { x, y }) }
}

pub fn patch(left: Int, top: Int, right: Int, bottom: Int, dye: Dye = :indigo) -> Stroke {
  stroke_of(
    :shape,
    [(left, top), (right, top), (right, bottom), (left, bottom)],
    dye: dye,
    width: 1,
  )
}

// The topmost stroke that has a copy within `reach` of the point.
pub fn stroke_at(design: Design, point: Point, reach: Int) -> Stroke? {
  design.strokes[try design.layers().top_at(point, reach)]
}

// The dye at a point that's measured from the cloth's own origin.
pub fn dye_at(design: Design, x: Int, y: Int) -> Dye? {
  stroke_at(design, design.from_cloth(Point { x, y }), 0)?.dye
}

pub fn draw(edit design: Design, drawn: Stroke) {
  design.add(drawn.moved(point => design.from_cloth(point)))
}

pub fn scribbles(repeat: Repeat, seed: Int, count: Int = 6) -> Design {
  var rng = random.new(seed), design = Design { repeat, cell_size: rng.between(5, 14) }
  for _ in 0..count {
    (x, y) = (rng.between(-2000, 2000), rng.between(-2000, 2000))
    points = List.filled_by(rng.between(1, 5), _ => (x + rng.below(400), y + rng.below(400)))
    dye = Dye.all[rng.below(Dye.all.size)]
    design.add(stroke_of(Kind.all[rng.below(3)], points, dye: dye, width: rng.between(3, 40)))
  }

  design
}

// Thin lines with square bends, which leave winding corridors between them.
pub fn hooks(repeat: Repeat, seed: Int) -> Design {
  var rng = random.new(seed), design = Design { repeat }
  for _ in 0..rng.between(1, 6) {
    var x = rng.between(-320, 320), y = rng.between(-320, 320), points = List<(Int, Int)>()
    for bend in rng.below(2)..rng.between(4, 7) {
      points.push((x, y))
      if bend % 2 == 0 { x += rng.between(-450, 450) } else { y += rng.between(-550, 550) }
    }

    design.strokes.push(stroke_of(:line, points, width: rng.between(3, 30)))
  }

  design
}

// Solid ink with three grooves. The first runs down the cloth and doubles back, as if round a
// trunk. The second crosses the tile from behind that trunk, and the third, from its foot, stops
// just short.
pub fn raised_trunk(repeat: Repeat, lower_by: Int = 0) -> Design {
  grooves: List<List<(Int, Int)>> = [
    [(-224, -304), (-224, 80), (-352, 80), (-352, -240), (-448, -240), (-448, 336), (-224, 336)],
    [(-224, 48), (192, 48)],
    [(-448, 160), (160, 160)],
  ]

  strokes = [patch(-330, -330, 330, 330)]
    + grooves.map(points => stroke_of(:line, points, dye: :bare, width: 24))
  Design {
    repeat,
    strokes: strokes.map(drawn => drawn.moved(point => Point { ..point, y: point.y + lower_by })),
  }
}
