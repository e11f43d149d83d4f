// Paints the endless cloth. The dry strokes go on a backdrop that's kept between frames, so the
// brush is as quick on a crowded drawing as on an empty one.
import browser
import ../rules/area { Area }
import ../rules/camera { Camera }
import ../rules/carving { Carving }
import ../rules/design { Design }
import ../rules/footprint { Footprint }
import ../rules/stroke { Dye, Stroke }
import ../rules/tiling { Tiling }
import ./boundary { paint_bands, paint_highlight, paint_joins }
import ./pen { Pen, fresh_pen, on_copy, paint_path, path_of, pattern_of, scratch_pen }

// What goes over the backdrop.
pub data Overlay { wet: Stroke?, carved: Carving?, shows_joins: Bool, shows_bands: Bool }

pub fn backdrop_of(drawing: Design, faded: [Stroke], lens: Camera) -> HTMLCanvasElement {
  pen = pen_for_cloth(document.create_element("canvas"), lens)
  repeat_across(pen, drawing, lens, (brush, showing) => {
    brush.fill_style = Dye.bare.color
    brush.fill_rect(showing.left, showing.top, showing.width(), showing.height())

    // All the copies of a stroke go on before the next one, so that they overlap alike everywhere.
    for drawn in drawing.strokes {
      brush.global_alpha = if faded.has(drawn) { 0.3 } else { 1.0 }
      paint_copies(brush, drawn, drawing.tiling(), showing)
    }
  })

  pen.canvas
}

pub fn paint(
  canvas: HTMLCanvasElement,
  backdrop: HTMLCanvasElement,
  drawing: Design,
  lens: Camera,
  overlay: Overlay,
) {
  pen = pen_for_cloth(canvas, lens)
  pen.save()
  pen.reset_transform()
  pen.draw_image(backdrop, 0, 0)
  pen.restore()
  if overlay.wet is some(wet) {
    repeat_across(
      pen,
      drawing,
      lens,
      (brush, showing) => paint_copies(brush, wet, drawing.tiling(), showing),
    )
  }

  // Just after the repeat has changed, the latest boundary is still the old repeat's.
  if overlay.carved is some(carved) and carved.design.tiling() == drawing.tiling() {
    paint_boundary(pen, carved, lens, overlay)
  }
}

fn paint_copies(pen: Pen, drawn: Stroke, grid: Tiling, showing: Area) {
  box = drawn.bounds()
  tiles = box.copies_in(showing, grid)
  if max(box.width(), box.height()) <= 2 * grid.side() {
    path = path_of(drawn)
    for tile in tiles { on_copy(pen, grid, tile, () => paint_path(pen, path, drawn)) }
    return
  }

  // A stroke that sprawls may have hundreds of copies in view, and little of each one shows.
  footprint = Footprint.of(drawn)
  for tile in tiles {
    part =
      footprint.trimmed_to(Area.around(showing.corners().map(corner => grid.unplace(tile, corner))))
    on_copy(pen, grid, tile, () => paint_path(pen, path_of(part), part))
  }
}

fn paint_boundary(pen: Pen, carved: Carving, lens: Camera, overlay: Overlay) {
  (drawing, pixel) = (carved.design, 1.0 / lens.zoom)
  middle = lens.area().measured_from(drawing.origin).in_cells(drawing.cell_size).middle()
  pen.save()
  pen.translate(drawing.origin.x, drawing.origin.y)
  on_copy(pen, drawing.tiling(), carved.block.tile_over(middle), () => {
    if overlay.shows_joins { paint_highlight(pen, carved, pixel) }
    if overlay.shows_bands { paint_bands(pen, carved) }
  })

  pen.restore()
  if overlay.shows_joins {
    repeat_across(
      pen,
      drawing,
      lens,
      (brush, showing) => paint_joins(brush, carved, showing, pixel),
    )
  }
}

// Fills the view with what `draw` paints in an area, measured from the design's origin. If many
// tiles are in view, it's much quicker to paint two and have the browser repeat them.
fn repeat_across(pen: Pen, drawing: Design, lens: Camera, draw: fn(Pen, Area)) {
  side = drawing.tiling().side()
  showing = lens.area().measured_from(drawing.origin)
  pen.save()
  pen.translate(drawing.origin.x, drawing.origin.y)
  if showing.width() * showing.height() < 3 * side * side {
    draw(pen, showing)
  } else {
    pen.fill_style = two_tiles(side, lens.zoom * lens.density, draw)
    pen.fill_rect(showing.left, showing.top, showing.width(), showing.height())
  }

  pen.restore()
}

fn two_tiles(side: Int, pixels_per_unit: F64, draw: fn(Pen, Area)) -> CanvasPattern {
  pixels = (F64(side) * pixels_per_unit).ceil()
  pen = scratch_pen(2.0 * pixels, pixels)
  pen.scale(pixels / F64(side), pixels / F64(side))
  draw(pen, Area { left: -1, top: -1, right: 2 * side, bottom: side })
  pattern = pattern_of(pen)
  pattern.set_transform(a: F64(side) / pixels, d: F64(side) / pixels)
  pattern
}

fn pen_for_cloth(canvas: HTMLCanvasElement, lens: Camera) -> Pen {
  pen = fresh_pen(canvas, lens.width * lens.density, lens.height * lens.density)
  pen.scale(lens.density, lens.density)
  pen.translate(lens.width / 2.0, lens.height / 2.0)
  pen.scale(lens.zoom, lens.zoom)
  pen.translate(-lens.x, -lens.y)
  pen
}
