// Paints the block in the printer's hand, on a clear canvas that lies over the cotton.
import browser
import math { pi }
import ../rules/carving { Carving }
import ../rules/curve { between }
import ../rules/printing { Impression }
import ./blocks { paint_wood }
import ./pen { Pen, on_copy }
import ./printer { pen_for_cotton }

// It's always on the move, so it needn't be as sharp as the print.
const pixels_per_unit = 0.25

// How high the block rises between two presses, in units.
const lift = 120.0

// `share` is how far the block has come from one press to the next.
pub fn paint_held_block(
  canvas: HTMLCanvasElement,
  carved: Carving,
  from: Impression,
  to: Impression,
  share: F64,
) {
  (grid, middle) = (carved.design.tiling(), carved.bounds().middle())
  (start, end) = (grid.place(from.tile, middle), grid.place(to.tile, middle))

  // It arrives early, and rests on the cloth for the remainder.
  travel = min(1.4 * share, 1.0)
  now = between(start, end, travel * travel * (3.0 - 2.0 * travel))
  pen = pen_for_cotton(canvas, pixels_per_unit)
  pen.translate(now.x - end.x, F64(now.y - end.y) - lift * (pi * travel).sin())
  on_copy(pen, grid, to.tile, () => {
    paint_wood(pen, carved, Int(to.dye))
    paint_handle(pen, carved, to.dye.color)
  })
}

fn paint_handle(pen: Pen, carved: Carving, color: Str) {
  (middle, side) = (carved.bounds().middle(), carved.design.tiling().side())
  for (drop, shade) in [(side / 25, "#6b4423"), (0, color)] {
    pen.stroke_style = shade
    pen.line_width = side / 7
    pen.begin_path()
    pen.move_to(middle.x - side / 5, middle.y + drop)
    pen.line_to(middle.x + side / 5, middle.y + drop)
    pen.stroke()
  }
}
