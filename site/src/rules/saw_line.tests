import ./area { Area }
import ./carving { ragged }
import ./design { Design }
import ./elephant
import ./marks { hooks, raised_trunk, scribbles }
import ./outlines { area_inside, closed, corners_of, furthest_apart, narrowest, spots_along }
import ./sheet { Spot, encloses }
import ./tiling { Repeat }

fn sawn(carved: Carving) -> List<Spot> { closed(SawLine.of(carved).cuts().map(cut => cut.from)) }

fn winding_block(repeat: Repeat, kind: Int, seed: Int) -> Carving {
  match kind {
    0 => Carving.of(Design { ..elephant.sample(), repeat, cell_size: 5 + seed.floor_mod(10) })
    1 => Carving.of(hooks(repeat, seed))
    2 => Carving.of(scribbles(repeat, seed, count: 30))
    3 => Carving.of(raised_trunk(repeat, lower_by: 110 * seed))
    else => ragged(repeat, seed)
  }
}

test "a square block keeps its four corners" {
  carved = Carving.of(Design { repeat: each(Repeat.all) })
  expect corners_of(sawn(carved)).size == 4
  expect furthest_apart(sawn(carved), closed(carved.outline[0]), 0.5) < 1e-9
}

test "the saw line stays within a step, in the rectangle, clear of itself and with fewer corners" {
  set_time_limit(120s)
  carved = winding_block(each(Repeat.all), each(0..5), each(0..3))
  (line, stairs) = (sawn(carved), closed(carved.outline[0]))
  expect furthest_apart(line, stairs, 0.25) <= 1.0 + 1e-9
  expect corners_of(line).size <= corners_of(stairs).size
  expect narrowest(line) > 0.25
  box = Area.around(carved.outline[0])
  expect line.all(spot => {
    F64(box.left) <= spot.x <= F64(box.right) and F64(box.top) <= spot.y <= F64(box.bottom)
  })
}

// How many copies of what's inside the line cover a spot of the cloth.
fn copies_over(spot: Spot, line: [Spot], repeat: Repeat) -> Int {
  var count = 0
  for column in -2..=2 {
    for row in -2..=2 {
      (x, y) = (spot.x - F64(80 * column), spot.y - F64(80 * row))
      source = match if column % 2 == 0 { Repeat.straight } else { repeat } {
        :straight => Spot { x, y }
        :half_drop => Spot { x, y: y - 40.0 }
        :mirrored => Spot { x: -x, y }
        :rotated => Spot { x: -x, y: -y }
      }

      if encloses(line, source) { count += 1 }
    }
  }

  count
}

test "sawn blocks fit together, with no gap or overlap on either side of any cut" {
  set_time_limit(120s)
  repeat = each(Repeat.all)
  line = sawn(winding_block(repeat, each(0..5), each(0..3)))
  expect area_inside(line) == 80.0 * 80.0
  for spot in spots_along(line, 2.0) {
    for way in [-1.0, 1.0] {
      beside = Spot { x: spot.x + way * 0.00317, y: spot.y + way * 0.00141 }
      expect copies_over(beside, line, repeat) == 1
    }
  }
}

test "each side of a mirrored block is one upright cut" {
  cuts = SawLine.of(winding_block(:mirrored, each(0..5), each(0..3))).cuts()
  for x in [-40, 40] {
    sides = cuts.filter(cut => cut.from.x == x and cut.to.x == x)
    expect sides.map(cut => (cut.to.y - cut.from.y).abs()) == [80]
  }
}
