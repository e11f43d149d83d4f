import ./area { Area }
import ./block { Block }
import ./design { Design }
import ./ink { Ink }
import ./numbers { rounded }
import ./stroke { squared_distance }
import ./support/carvings {
  Awkward, bare_block_of, ragged, sample_in, winding_blocks, winding_drawings,
}
import ./support/drawings { patch, stroke_at }
import ./support/outlines {
  area_inside, closed, corners_of, furthest_apart, narrowest, spots_along,
}
import ./support/sheet { Spot, encloses }
import ./tiling { Repeat }

fn sawn(carved: Carving) -> List<Spot> { closed(SawLine.of(carved).cuts().map(cut => cut.from)) }

test "a square block keeps its four corners" {
  carved = Carving.of(Design { repeat: each(Repeat.all) })
  expect corners_of(sawn(carved)).size == 4
  expect furthest_apart(sawn(carved), closed(carved.outline), 0.5) < 1e-9
}

test "the saw line stays within a step, in the rectangle, clear of itself and with fewer corners" {
  set_time_limit(120s)
  carved = each(winding_blocks(each(0..3))).carved_in(each(Repeat.all))
  (line, stairs) = (sawn(carved), closed(carved.outline))
  expect furthest_apart(line, stairs, 0.25) <= 1.0 + 1e-9
  expect corners_of(line).size <= corners_of(stairs).size
  expect narrowest(line) > 0.25
  box = Area.around(carved.outline)
  expect line.all(spot => {
    F64(box.left) <= spot.x <= F64(box.right) and F64(box.top) <= spot.y <= F64(box.bottom)
  })
}

test "a cut isn't taken if it would pass within a quarter of a step of the rest of the line" {
  // One of this block's shortcuts would pass within a fifth of a step.
  expect narrowest(sawn(ragged(:straight, 8))) > 0.25
}

// How many copies of what's inside the line cover a spot of the cloth.
fn copies_over(spot: Spot, line: [Spot], repeat: Repeat) -> Int {
  var count = 0
  for column in -2..=2 {
    for row in -2..=2 {
      (x, y) = (spot.x - F64(80 * column), spot.y - F64(80 * row))
      source = match if column % 2 == 0 { Repeat.straight } else { repeat } {
        :straight => Spot { x, y }
        :half_drop => Spot { x, y: y - 40.0 }
        :mirrored => Spot { x: -x, y }
        :rotated => Spot { x: -x, y: -y }
      }

      if encloses(line, source) { count += 1 }
    }
  }

  count
}

test "sawn blocks fit together, with no gap or overlap on either side of any cut" {
  set_time_limit(120s)
  repeat = each(Repeat.all)
  line = sawn(each(winding_blocks(each(0..3))).carved_in(repeat))
  expect area_inside(line) == 80.0 * 80.0
  for spot in spots_along(line, 2.0) {
    for way in [-1.0, 1.0] {
      beside = Spot { x: spot.x + way * 0.00317, y: spot.y + way * 0.00141 }
      expect copies_over(beside, line, repeat) == 1
    }
  }
}

test "each side of a mirrored block is one upright cut" {
  set_time_limit(120s)
  cuts = SawLine.of(each(winding_blocks(each(0..3))).carved_in(:mirrored)).cuts()
  for x in [-40, 40] {
    sides = cuts.filter(cut => cut.from.x == x and cut.to.x == x)
    expect sides.map(cut => (cut.to.y - cut.from.y).abs()) == [80]
  }
}

// The spots where the line saws through dye, though it's far from any edge that Draw marks in pink.
fn unmarked_cuts(carved: Carving) -> List<Spot> {
  (line, size) = (sawn(carved), F64(carved.design.cell_size))
  pink = carved.inked_edges.flat_map(edge => [edge.from, edge.to])
  spots_along(line, 0.2).filter(spot => {
    if pink.any(end => max((F64(end.x) - spot.x).abs(), (F64(end.y) - spot.y).abs()) <= 1.0) {
      return false
    }

    [-0.01, 0.01].all(nudge => {
      point = Point {
        x: rounded((spot.x * size + nudge).floor()),
        y: rounded((spot.y * size + nudge).floor()),
      }

      (stroke_at(carved.design, point, 0)?.dye else :bare) != :bare
    })
  })
}

test "the saw goes through dye only beside the boundary's own inked edges" {
  set_time_limit(120s)
  expect unmarked_cuts(each(winding_drawings(each(0..4))).carved_in(each(Repeat.all))) == []
}

test "a cut doesn't shave an elephant that the boundary only just gets past" {
  expect unmarked_cuts(sample_in(each(Repeat.half_drop, :rotated), 14)) == []
}

test "steps that go through dye are straightened like any others" {
  bare = ragged(each(Repeat.all), 1)
  solid = Carving.of(Design { ..bare.design, strokes: [patch(-330, -330, 330, 330)] })
  corners = bare.outline + [bare.outline[0]]
  edges = List.filled_by(corners.size - 1, i => Segment { from: corners[i], to: corners[i + 1] })
  expect sawn(Carving { ..bare, ink: solid.ink, inked_edges: edges }) == sawn(bare)
}

fn is_meeting_point(corner: Point, shape: Block) -> Bool {
  cells =
    [(0, 0), (1, 0), (0, 1), (1, 1)].map(((x, y)) => Point { x: corner.x - x, y: corner.y - y })
  Set.of(cells.map(cell => shape.tile_over(cell))).size > 2
}

// A rotated side is left out, since a cut past its turning point would have to be its own twin.
test "with no ink in the way, every corner is a meeting point or keeps the line within a step" {
  set_time_limit(120s)
  (repeat, seed) = (each(Repeat.straight, :half_drop, :mirrored), each(0..4))
  drawing = each(Awkward.sample(10 + 2 * seed), :hooks(seed))
  carved = Carving { ..drawing.carved_in(repeat), ink: Ink.of(Design { repeat }) }
  (cuts, twice_round) = (SawLine.of(carved).cuts(), carved.outline + carved.outline)
  for i, cut in cuts {
    if is_meeting_point(cut.to, carved.block) { continue }
    instead = Segment { ..cut, to: cuts[(i + 1) % cuts.size].to }
    onward = twice_round[twice_round.find(instead.from) else panic("it's on the outline")..]
    run = onward[..onward.find(instead.to) else panic("it's on the outline")]
    expect run.any(point => instead.distance_to(F64(point.x), F64(point.y)) > 1.0 + 1e-9)
  }
}

// The left side of a half-drop block with a waist of 39 cells, and a bump there that makes it 40.
fn waisted_side(y: Int) -> Int {
  row = (y + 40).floor_mod(80) - 40
  if -6 <= row < -4 { -20 } else if -20 <= row < 20 { -19 } else { -60 }
}

test "a bump is kept if the notches would be too close without it" {
  cells = List.filled_by(80, row => row - 40).flat_map(y => {
    (left, right) = (waisted_side(y), waisted_side(y - 40) + 80)
    List.filled_by(right - left, i => Point { x: left + i, y })
  })

  // A tab on top lifts the block's middle to the bump, and off the points where presses meet.
  tabbed = cells.map(cell => {
    if 0 <= cell.x < 10 and cell.y >= 30 { Point { ..cell, y: cell.y - 80 } } else { cell }
  })

  carved = bare_block_of(:half_drop, tabbed)
  (guides, cuts) = (Guides.of(carved), SawLine.of(carved).cuts())
  expect guides.crossing.y == -5 and guides.level().span_in(carved.outline) == (-20, 20)
  expect Notches.of(guides, cuts) is not none
  expect cuts.size < corners_of(closed(carved.outline)).size
}

test "no lone step is left between two of the sample's long cuts" {
  (repeat, size) = each((Repeat.half_drop, 16), (:rotated, 16), (:half_drop, 28), (:mirrored, 18))
  cuts = SawLine.of(sample_in(repeat, size)).cuts()
  expect cuts.all(cut => squared_distance(cut.from, cut.to) > 4)
}
