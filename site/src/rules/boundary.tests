import ./marks { scribbles }

// Counts the pairs of neighboring inked cells that are printed by different copies of the block,
// over two tiles of cloth. It knows nothing of bands or routes.
fn ink_split_by(shape: Block, found: Ink) -> Int {
  var count = 0
  for y in 0..side {
    for x in 0..2 * side {
      cell = Point { x, y }
      for next in [Point { x: x + 1, y }, Point { x, y: y + 1 }] {
        if not found.is_at(cell) or not found.is_at(next) { continue }
        if shape.tile_over(cell) != shape.tile_over(next) { count += 1 }
      }
    }
  }

  count
}

fn plain_cost(is_cut: Bool) -> route.StepCost {
  Cost { ink: if is_cut { 1 } else { 0 }, crowding: 1 }
}

fn plain_band(routed: Seam, found: Ink) -> route.Band {
  routed.strip.band((a, b) => plain_cost(found.is_at(a) and found.is_at(b)))
}

// The least ink that the sides of two blocks could cross.
fn least_for_sides(sides: Sides, found: Ink) -> Int {
  match sides {
    :shifted(left) => 2 * plain_band(left, found).best_route().cost.ink
    :turned(left, right) =>
      2 * [left, right].sum(routed => plain_band(routed, found).best_route_from([20]).cost.ink)
    :mirror_lines =>
      [-40, 39].sum(x => List.filled_by(80, y => Point { x, y }).count(cell => found.is_at(cell)))
  }
}

test "the finished block splits just as much ink as the best routes in its bands cross" {
  set_time_limit(120s)
  repeat = each(Repeat.all)

  // The later ones are so crowded that every route crosses ink.
  seed = each(1..=10)
  found = Ink.of(scribbles(repeat, seed, count: 10 * seed))
  sides = route_sides(Terrain(found))
  across = route_top(Terrain(found), sides).strip.band((a, b) => {
    plain_cost([a, b].all(cell => found.is_at(cell) and sides.enclose(cell, repeat)))
  })

  least = least_for_sides(sides, found) + 2 * across.best_route().cost.ink
  expect ink_split_by(Boundary.around(found).block, found) == least
}
