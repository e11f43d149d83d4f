// Why a range of columns and a range of rows hold all the copies that reach a window.
part of area

// Copies are listed by whether their column is odd, then by column, and then by row.
spec fn place_in_order(tile: Tile) -> (Int, Int, Int) {
  (tile.column.floor_mod(2), tile.column.floor_div(2), tile.row)
}

// A span that's moved on by `count` steps overlaps the window's.
spec fn lands_in(span: (Int, Int), count: Int, step: Int, window: (Int, Int)) -> Bool {
  span.0 + count * step <= window.1 and window.0 <= span.1 + count * step
}

spec fn are_listed_up_to(
  area: Area,
  window: Area,
  tiling: Tiling,
  tiles: [Tile],
  end: (Int, Int, Int),
) -> Bool {
  every tile: Tile {
    is_due = reaches(area, tiling, tile, window) and place_in_order(tile) < end
    tiles.count(listed => listed == tile) == if is_due { 1 } else { 0 }
  }
}

proof fn a_copy_is_a_shift_of_the_first(area: Area, tiling: Tiling, tile: Tile, window: Area) {
  spec first = spans_of(area, tiling, (tile.column.floor_mod(2), 0))
  spec across =
    lands_in(first.0, tile.column.floor_div(2), 4 * tiling.half, (window.left, window.right))
  spec down = lands_in(first.1, tile.row, 2 * tiling.half, (window.top, window.bottom))
  claim reaches(area, tiling, tile, window) == (across and down)
}
