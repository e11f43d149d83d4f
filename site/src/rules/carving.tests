import codec
import sha256
import ./stroke { Stroke }
import ./support/carvings { sample_in, winding_drawings }
import ./support/drawings { patch, raised_trunk, scribbles, stroke_of }
import ./tiling { Repeat }

fn carve(repeat: Repeat, strokes: [Stroke]) -> Carving { Carving.of(Design { repeat, strokes }) }

// Each corner is a step from the one before, all the way round, and none comes twice.
fn is_one_loop(corners: [Point]) -> Bool {
  Set.of(corners).size == corners.size
    and List
      .filled_by(corners.size, i => i)
      .all(i => corners[i].neighbors().has(corners[(i + 1) % corners.size]))
}

test "bare cloth has a square block and no dyes" {
  carved = carve(each(Repeat.all), [])
  expect (carved.bounds().width(), carved.bounds().height()) == (640, 640)
  expect carved.dyes.is_empty() and carved.inked_edges.is_empty()
}

test "the joins avoid a large animal wherever it's drawn" {
  offset = each(0, 130, 320, 450)
  carved = carve(each(Repeat.straight, Repeat.half_drop), [
    patch(offset, offset, offset + 590, offset + 590),
  ])
  expect carved.inked_edges.is_empty() and is_one_loop(carved.outline)
}

test "a narrow gap is found wherever it falls in the tile" {
  offset = 40 * each(0..16)
  expect carve(:straight, [patch(offset + 4, offset + 4, offset + 620, offset + 620)]).inked_edges
    .is_empty()
}

test "of the gaps that are free of ink, a side runs down the middle of the widest" {
  // The gaps are from cell -50 to -46, and from -40 to -24.
  carved = carve(:straight, [patch(-364, -330, -324, 330), patch(-188, -330, 236, 330)])
  expect (carved.bounds().left.floor_mod(640), carved.bounds().width()) == (640 - 32 * 8, 640)
}

test "the boundary winds between slanting bars that no straight join could miss" {
  carved = carve(:straight, [stroke_of(:line, [(-360, -150), (360, 150)], width: 60)])
  expect carved.inked_edges.is_empty() and carved.bounds().width() > 780
}

test "a rotated block bulges round a trunk that pokes out of its tile" {
  x = each(-400, 400)
  y = each(-160, 160)
  expect carve(:rotated, [stroke_of(:line, [(0, 0), (x, y)], width: 30)]).inked_edges.is_empty()
}

test "a rotated side doubles back past its turning point to get round a hook" {
  (x, y) = (each(-1, 1), each(-1, 1))
  hook = stroke_of(:line, [(0, -80 * y), (360 * x, -80 * y), (360 * x, 30 * y)], width: 12)
  expect carve(:rotated, [hook]).inked_edges.is_empty()
}

test "a stripe that can't be avoided is cut at its neck" {
  carved = carve(:straight, [patch(-320, 3, 319, 20), patch(-200, -100, 380, 100)])

  // The neck is three cells of 2 mm, and is on both of the block's sides.
  expect carved.inked_edge_mm() == 12
}

test "ink on a mirror line is cut there" {
  carved = carve(:mirrored, [patch(280, 3, 330, 36)])
  expect carved.inked_edge_mm() == 10 and carved.inked_edges.all(edge => edge.from.x == 40)
}

test "the outline encloses exactly one tile's worth of cells" {
  carved = Carving.of(scribbles(each(Repeat.all), each(0..2), count: 20))
  var enclosed = 0
  for i, from in carved.outline {
    enclosed += from.x * (carved.outline[(i + 1) % carved.outline.size].y - from.y)
  }

  expect enclosed == 80 * 80
}

test "a block is in one piece even if its top slices through a bulge in its side" {
  expect is_one_loop(Carving.of(scribbles(:straight, 130, count: 18)).outline)
}

test "a top starts behind a raised trunk, rather than cut ink to get round it" {
  expect Carving.of(raised_trunk(:straight)).inked_edges.is_empty()
}

test "a block has one unbroken outline, which stays in the shaded bands" {
  set_time_limit(120s)
  carved = each(winding_drawings(each(0..8))).carved_in(each(Repeat.all))
  expect is_one_loop(carved.outline)
  expect carved.outline.all(corner => carved.bands.any(band => {
    band.left <= corner.x <= band.right + 1 and band.top <= corner.y <= band.bottom + 1
  }))
}

// If you mean to move the boundary, look at the new one, and then put its hash here.
test "the sample's boundary is this path, corner for corner" {
  expect codec.hex(sha256.sha256(sample_in(:half_drop, 16).outline_as_svg()))
    == "09f436fec089344e0c8938547ddd02732420979088e9dc6d97d2dae47ba67394"
}

test "a block carries the copy of a stroke that falls on it" {
  carved = carve(:half_drop, [stroke_of(:dots, [(640, 320)], width: 40)])
  expect carved.strokes() == [stroke_of(:dots, [(0, 0)], width: 40)]
}
