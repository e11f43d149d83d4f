import ./tiling { Repeat }

type Nearby = Int where -20 <= it <= 20

fn spanning(a: (Nearby, Nearby), b: (Nearby, Nearby)) -> Area {
  Area.around([Point { x: a.0, y: a.1 }, Point { x: b.0, y: b.1 }])
}

test "the copies in a window are just those that overlap it" (
  repeat: Repeat,
  a: (Nearby, Nearby),
  b: (Nearby, Nearby),
  c: (Nearby, Nearby),
  d: (Nearby, Nearby),
) {
  grid = Tiling { repeat, half: 4 }
  (area, window) = (spanning(a, b), spanning(c, d))
  var expected = List<Tile>()
  for column in -7..=7 {
    for row in -7..=7 {
      tile = Tile { column, row }
      if area.placed(grid, tile).overlaps(window) { expected.push(tile) }
    }
  }

  expect area.copies_in(window, grid).sorted_by(tile => (tile.column, tile.row)) == expected
}
