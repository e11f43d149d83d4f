// Paints the endless cloth.
import browser
import ../rules/area { Area }
import ../rules/camera { Camera }
import ../rules/carving { Carving }
import ../rules/design { Design }
import ../rules/stroke { Dye, Stroke }
import ./boundary { paint_bands, paint_highlight, paint_joins }
import ./pen { Pen, fresh_pen, on_copy, paint_path, path_of, pattern_of, scratch_pen }

pub data Scene {
  design: Design,
  camera: Camera,
  faded: List<Stroke>,
  carved: Carving?,
  shows_joins: Bool,
  shows_bands: Bool,
}

pub fn paint(canvas: HTMLCanvasElement, scene: Scene) {
  (view, density) = (scene.camera, window.device_pixel_ratio)
  pen = fresh_pen(canvas, view.width * density, view.height * density)
  pen.scale(density, density)
  pen.translate(view.width / 2.0, view.height / 2.0)
  pen.scale(view.zoom, view.zoom)
  pen.translate(-view.x, -view.y)
  paint_pattern(pen, scene, view.zoom * density)
  if scene.carved is some(carved) { paint_middle_block(pen, scene, carved) }
}

fn paint_middle_block(pen: Pen, scene: Scene, carved: Carving) {
  drawing = carved.design
  middle = scene.camera.area().measured_from(drawing.origin).in_cells(drawing.cell_size).middle()
  pen.translate(drawing.origin.x, drawing.origin.y)
  on_copy(pen, drawing.tiling(), carved.block.tile_over(middle), () => {
    if scene.shows_joins { paint_highlight(pen, carved, 1.0 / scene.camera.zoom) }
    if scene.shows_bands { paint_bands(pen, carved) }
  })
}

fn paint_pattern(pen: Pen, scene: Scene, pixels_per_unit: F64) {
  side = scene.design.tiling().side()
  showing = scene.camera.area().measured_from(scene.design.origin)
  pen.save()
  pen.translate(scene.design.origin.x, scene.design.origin.y)
  if showing.width() * showing.height() < 3 * side * side {
    paint_copies(pen, scene, showing)
  } else {
    pen.fill_style = swatch(scene, pixels_per_unit)
    pen.fill_rect(showing.left, showing.top, showing.width(), showing.height())
  }

  pen.restore()
}

// Two tiles, for the browser to repeat. That's much quicker than painting each of many copies.
fn swatch(scene: Scene, pixels_per_unit: F64) -> CanvasPattern {
  side = scene.design.tiling().side()
  pixels = (F64(side) * pixels_per_unit).ceil()
  pen = scratch_pen(2.0 * pixels, pixels)
  pen.scale(pixels / F64(side), pixels / F64(side))
  paint_copies(pen, scene, Area { left: -1, top: -1, right: 2 * side, bottom: side })
  pattern = pattern_of(pen)
  pattern.set_transform(a: F64(side) / pixels, d: F64(side) / pixels)
  pattern
}

// All the copies of a stroke go on before the next one, so that they overlap alike everywhere.
fn paint_copies(pen: Pen, scene: Scene, showing: Area) {
  grid = scene.design.tiling()
  pen.fill_style = Dye.bare.color
  pen.fill_rect(showing.left, showing.top, showing.width(), showing.height())
  for drawn in scene.design.strokes {
    path = path_of(drawn)
    pen.global_alpha = if scene.faded.has(drawn) { 0.3 } else { 1.0 }
    for tile in drawn.bounds().copies_in(showing, grid) {
      on_copy(pen, grid, tile, () => paint_path(pen, path, drawn))
    }
  }

  pen.global_alpha = 1
  if scene.shows_joins and scene.carved is some(carved) {
    // The boundary may be from a moment ago, when the design had another origin.
    shift = scene.design.from_cloth(carved.design.origin)
    pen.translate(shift.x, shift.y)
    paint_joins(pen, carved, showing.measured_from(shift), 1.0 / scene.camera.zoom)
  }
}
