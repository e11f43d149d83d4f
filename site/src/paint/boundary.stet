// Paints a block's boundary. The pen is in units, from the design's origin.
import browser
import ../rules/area { Area }
import ../rules/carving { Carving }
import ./pen { Pen, on_copy }

const chalk = "#9a6b3c"
const warning = "#ff1f8f"

// The outline with its steps sanded off. It's for show, and ink is never clipped by it.
pub fn smooth_outline(carved: Carving) -> Path2D {
  weights = [1, 2, 3, 2, 1]
  scale = F64(carved.design.cell_size) / F64(weights.sum())
  (path, corners) = (Path2D(), carved.outline)
  for i in 0..corners.size {
    var x = 0.0, y = 0.0
    for ahead, weight in weights {
      corner = corners[(i + ahead) % corners.size]
      x += F64(corner.x * weight) * scale
      y += F64(corner.y * weight) * scale
    }

    if i == 0 { path.move_to(x, y) } else { path.line_to(x, y) }
  }

  path.close_path()
  path
}

// Every join in an area, in pink wherever one runs through ink. A pixel is `pixel` units wide.
pub fn paint_joins(pen: Pen, carved: Carving, showing: Area, pixel: F64) {
  grid = carved.design.tiling()
  tiles = carved.bounds().grown(20).copies_in(showing, grid)
  inked = path_of_inked_edges(carved)
  layers = [(smooth_outline(carved), chalk, 0.8), (inked, "white", 8.0), (inked, warning, 4.0)]
  for (path, color, width) in layers {
    pen.stroke_style = color
    pen.line_width = width * pixel
    for tile in tiles { on_copy(pen, grid, tile, () => pen.stroke(path)) }
  }
}

// Picks out one copy of the block, so that its shape is easy to read.
pub fn paint_highlight(pen: Pen, carved: Carving, pixel: F64) {
  outline = smooth_outline(carved)
  pen.save()
  pen.global_composite_operation = :darken
  pen.fill_style = "#ecdcb8"
  pen.fill(outline)
  pen.restore()
  pen.stroke_style = chalk
  pen.line_width = 1.6 * pixel
  pen.stroke(outline)
}

pub fn paint_bands(pen: Pen, carved: Carving) {
  size = carved.design.cell_size
  pen.fill_style = "rgb(0 160 170 / 0.2)"
  pen.begin_path()
  for band in carved.bands {
    pen.rect(band.left * size, band.top * size, band.width() * size, band.height() * size)
  }

  pen.fill()
}

fn path_of_inked_edges(carved: Carving) -> Path2D {
  (path, size) = (Path2D(), carved.design.cell_size)
  for edge in carved.inked_edges {
    path.move_to(edge.from.x * size, edge.from.y * size)
    path.line_to(edge.to.x * size, edge.to.y * size)
  }

  path
}
