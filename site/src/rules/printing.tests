import ./support/carvings { sample_in }
import ./tiling { Point, Repeat }

test "each dye is pressed once on every copy of the block that's on the cotton, and nowhere else" {
  carved = sample_in(each(Repeat.all), each(14, 26))
  cells = cotton.in_cells(carved.design.cell_size)
  var needed = Set<Tile>()
  for y in cells.top..=cells.bottom {
    for x in cells.left..=cells.right { needed.add(carved.block.tile_over(Point { x, y })) }
  }

  for dye in carved.dyes {
    pressed =
      impressions_of(carved, 50, 1).filter(press => press.dye == dye).map(press => press.tile)
    expect pressed.size == needed.size and Set.of(pressed) == needed
  }
}

test "pressure varies, but only slightly, and not at all in a perfectly steady hand" {
  carved = sample_in(:half_drop, 16)
  shaky = impressions_of(carved, 100, 1)
  expect shaky.all(press => 0.55 < press.lightest <= press.firmest <= 1.0)
  expect shaky.all(press => press.slip.0.hypot(press.slip.1) <= 4.0)
  expect shaky.any(press => press.firmest < 0.85) and shaky.any(press => press.firmest > 0.95)
  expect impressions_of(carved, 0, 1)
    .all(press => press.lightest == 1.0 and press.slip == (0.0, 0.0))
}
