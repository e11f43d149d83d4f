// A design is mirrored and turned half a tile from its origin, so these tests look at where that
// is.
import random
import ./design { CellSize, Design }
import ./stroke { Dye, Kind }
import ./support/drawings { draw, dye_at, patch, stroke_at, stroke_of }
import ./support/plain_cover { covers }
import ./tiling { Repeat, Tile }

// It's small, and somewhere in the home tile or the next.
fn stray(edit rng: random.Rng, dye: Dye) -> Stroke {
  (x, y) = (rng.between(-500, 500), rng.between(-500, 500))
  points = List.filled_by(rng.between(1, 4), _ => (x + rng.below(50), y + rng.below(50)))
  stroke_of(Kind.all[rng.below(3)], points, dye: dye, width: rng.between(3, 16))
}

fn points_under(drawn: Stroke) -> List<Point> {
  box = Area.around(drawn.points).grown(drawn.width)
  every_point = List.filled_by(box.width() * box.height(), i => Point {
    x: box.left + i % box.width(),
    y: box.top + i / box.width(),
  })

  every_point.filter(point => covers(drawn, point))
}

// The points of the home copy whose dye no copy of a later stroke hides.
fn dye_that_shows(design: Design) -> List<Point> {
  var hidden = Set<Point>(), showing = List<Point>()
  for drawn in reverse design.strokes {
    own = points_under(drawn)
    if drawn.dye != :bare {
      showing.append(own.filter(point => not hidden.has(design.tiling().fold(point))))
    }

    for point in own { hidden.add(design.tiling().fold(point)) }
  }

  showing
}

type Step = draw | erase | cover | cover_part | cover_next_copy | pick(Repeat) | resize(CellSize)

test "drawing or erasing centers the lines on the dye that shows, unless the repeat is flipped" (
  seed: u16,
  steps: [Step; 8],
) {
  set_time_limit(120s)
  var rng = random.new(seed), design = Design {}
  design.add(stray(edit rng, :indigo))
  for step in steps {
    (before, dye) = (copy design, [Dye.bare, :madder][rng.below(2)])
    if design.strokes.is_empty() { break }
    chosen = design.strokes[rng.below(design.strokes.size)]
    match step {
      :draw => design.add(stray(edit rng, dye))
      :erase => design.erase([chosen])
      :cover => design.add(Stroke { ..chosen, dye, width: min(chosen.width + 2, 24) })
      :cover_part => design.add(Stroke { kind: :dots, dye, width: 24, points: chosen.points[..1] })
      :cover_next_copy => design.add(
        Stroke { ..chosen, dye }.moved(
          point => before.tiling().place(Tile { column: -1, row: 1 }, point)
        )
      )
      :pick(repeat) => design = design.with_repeat(repeat)
      :resize(cell_size) => design = design.with_cell_size(cell_size)
    }

    showing = dye_that_shows(design)
    if design.repeat.flips_x or step is :pick(_) | :resize(_) {
      expect design.origin == before.origin
    } else if showing.is_empty() {
      expect design.origin == Design {}.origin
    } else {
      middle = Area.around(showing).middle()
      expect 2 * max(middle.x.abs(), middle.y.abs()) <= design.cell_size
    }
  }
}

test "a stroke that's erased or scrubbed out leaves the drawing as if it had never been drawn" (
  is_dropped: Bool,
  cell_size: CellSize,
  seed: u16,
  is_scrubbed: Bool,
) {
  var rng = random.new(seed)
  var clean = Design { repeat: if is_dropped { :half_drop } else { :straight }, cell_size }
  for _ in 0..3 { clean.add(stray(edit rng, :indigo)) }

  // It goes underneath, so that nothing else is covered, and it may be on any copy.
  var spoiled = copy clean
  spoiled.add(stray(edit rng, :madder))
  line = spoiled.strokes.remove(3)
  spoiled.strokes.insert(0, line)
  if is_scrubbed {
    spoiled.strokes.insert(1, Stroke { ..line, dye: :bare })
    spoiled.add(spoiled.strokes[4])
    clean.add(clean.strokes[2])
  } else {
    spoiled.erase([line])
  }

  expect spoiled.strokes.filter(drawn => drawn.dye == :indigo) == clean.strokes
}

test "bare cotton doesn't move the lines, but carves what it lies on once it's mirrored" {
  var design = Design { repeat: :straight }
  design.add(patch(-100, -100, 100, 100))
  design.add(stroke_of(:line, [(0, 200), (600, 200), (600, 50), (400, 50)], dye: :bare))
  expect design.origin == Point { x: 0, y: 0 }
  expect stroke_at(design, Point { x: 39, y: 80 }, 0)?.dye == :indigo
  design.repeat = :mirrored
  expect stroke_at(design, Point { x: 39, y: 80 }, 0)?.dye == :bare
  expect stroke_at(design, Point { x: -40, y: 80 }, 0)?.dye == :indigo
}

test "a drawing that straddles a tile's edge is mirrored beside itself, and not through itself" {
  var design = Design { repeat: :straight }
  draw(edit design, patch(220, -50, 420, 50))
  draw(edit design, stroke_of(:dots, [(400, 0)], dye: :madder))
  design.repeat = :mirrored
  expect dye_at(design, 240, 0) == :indigo and dye_at(design, 880, 0) == :madder
}
