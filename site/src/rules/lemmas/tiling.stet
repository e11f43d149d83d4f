// Why the copies of a point all fold to the same place. Tiles and points are pairs here, since a
// proof's numbers have no limit and a record's do.
part of tiling

spec fn combined(tiling: Tiling, outer: (Int, Int), inner: (Int, Int)) -> (Int, Int) {
  if outer.0.floor_mod(2) == 0 { return (outer.0 + inner.0, outer.1 + inner.1) }
  match tiling.repeat {
    :straight => (outer.0 + inner.0, outer.1 + inner.1)
    :half_drop => (outer.0 + inner.0, outer.1 + inner.1 + inner.0.floor_mod(2))
    :mirrored => (outer.0 - inner.0, outer.1 + inner.1)
    :rotated => (outer.0 - inner.0, outer.1 - inner.1)
  }
}

proof fn a_copy_of_a_copy_is_a_copy(
  tiling: Tiling,
  outer: (Int, Int),
  inner: (Int, Int),
  point: (Int, Int),
) {
  spec twice = image(tiling, outer, image(tiling, inner, point))
  claim twice == image(tiling, combined(tiling, outer, inner), point)
}

proof fn home_tiles_never_overlap(
  tiling: Tiling,
  tile_a: (Int, Int),
  a: (Int, Int),
  tile_b: (Int, Int),
  b: (Int, Int),
) {
  require -tiling.half <= a.0 < tiling.half and -tiling.half <= a.1 < tiling.half
  require -tiling.half <= b.0 < tiling.half and -tiling.half <= b.1 < tiling.half
  claim if image(tiling, tile_a, a) == image(tiling, tile_b, b) { a == b }
}

proof fn a_copy_leads_back(tiling: Tiling, tile: (Int, Int), point: (Int, Int)) {
  claim image(tiling, reversed(tiling, tile), image(tiling, tile, point)) == point
}

spec fn reversed(tiling: Tiling, tile: (Int, Int)) -> (Int, Int) {
  if tile.0.floor_mod(2) == 0 { return (-tile.0, -tile.1) }
  match tiling.repeat {
    :straight => (-tile.0, -tile.1)
    :half_drop => (-tile.0, -tile.1 - 1)
    :mirrored => (tile.0, -tile.1)
    :rotated => tile
  }
}

// There are fewer tiles than points, so the numbers fit in a Tile.
proof fn a_tile_has_a_name(tiling: Tiling, tile: (Int, Int), from: Point, to: Point) {
  require tiling.half >= 2 and image(tiling, tile, (from.x, from.y)) == (to.x, to.y)
  claim is_copy(tiling, from, to)

  prove carries(tiling, Tile { column: tile.0, row: tile.1 }, from, to)
}
