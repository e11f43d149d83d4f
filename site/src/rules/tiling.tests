fn copy_in(repeat: Repeat, column: Int, row: Int) -> (Int, Int) {
  placed = Tiling { repeat, half: 5 }.place(Tile { column, row }, Point { x: 1, y: 2 })
  (placed.x, placed.y)
}

test "each repeat treats the next column in its own way" {
  expect copy_in(:straight, 1, 0) == (11, 2)
  expect copy_in(:half_drop, 1, 0) == (11, 7)
  expect copy_in(:mirrored, 1, 0) == (8, 2)
  expect copy_in(:rotated, 1, 0) == (8, -3)
  expect copy_in(:rotated, -1, -1) == (-12, -13)
}

test "every repeat is back in step after two columns" (repeat: Repeat) {
  expect copy_in(repeat, -2, 3) == (-19, 32)
}

test "a point of the home tile folds to itself" (repeat: Repeat) {
  point = Point { x: each(-5, 0, 4), y: each(-5, 0, 4) }
  expect Tiling { repeat, half: 5 }.fold(point) == point
}
