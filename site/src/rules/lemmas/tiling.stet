// Why the copies of a point all fold to the same place. Tiles and points are pairs here, since a
// proof's numbers have no limit and a record's do.
part of tiling

spec fn combined(tiling: Tiling, outer: (Int, Int), inner: (Int, Int)) -> (Int, Int) {
  if outer.0.floor_mod(2) == 0 { return (outer.0 + inner.0, outer.1 + inner.1) }
  match tiling.repeat {
    :straight => (outer.0 + inner.0, outer.1 + inner.1)
    :half_drop => (outer.0 + inner.0, outer.1 + inner.1 + inner.0.floor_mod(2))
    :mirrored => (outer.0 - inner.0, outer.1 + inner.1)
    :rotated => (outer.0 - inner.0, outer.1 - inner.1)
  }
}

proof fn a_copy_of_a_copy_is_a_copy(
  tiling: Tiling,
  outer: (Int, Int),
  inner: (Int, Int),
  point: (Int, Int),
) {
  spec twice = image(tiling, outer, image(tiling, inner, point))
  claim twice == image(tiling, combined(tiling, outer, inner), point)
}

proof fn home_tiles_never_overlap(
  tiling: Tiling,
  tile_a: (Int, Int),
  a: (Int, Int),
  tile_b: (Int, Int),
  b: (Int, Int),
) {
  require -tiling.half <= a.0 < tiling.half and -tiling.half <= a.1 < tiling.half
  require -tiling.half <= b.0 < tiling.half and -tiling.half <= b.1 < tiling.half
  claim if image(tiling, tile_a, a) == image(tiling, tile_b, b) { a == b }
}
