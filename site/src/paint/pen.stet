// Small helpers for a canvas, which all of the page's pictures share.
import browser
import math { tau }
import ../rules/stroke { Stroke, half_unit }
import ../rules/tiling { Point, Tile, Tiling }

pub type Pen = CanvasRenderingContext2D

// Sizes a canvas, which also wipes it.
pub fn fresh_pen(canvas: HTMLCanvasElement, width: F64, height: F64) -> Pen {
  canvas.width = max(width.round(), 1.0)
  canvas.height = max(height.round(), 1.0)
  pen = canvas.get_context("2d") else panic("this browser can't draw on a canvas")
  pen.line_cap = :round
  pen.line_join = :round
  pen
}

// A pen on a canvas that isn't shown.
pub fn scratch_pen(width: F64, height: F64) -> Pen {
  fresh_pen(document.create_element("canvas"), width, height)
}

pub fn pattern_of(pen: Pen) -> CanvasPattern {
  pen.create_pattern(pen.canvas, "repeat") else panic("a canvas is always ready to repeat")
}

// Runs `draw` with the pen moved onto one copy of the pattern.
pub fn on_copy(pen: Pen, grid: Tiling, tile: Tile, draw: fn()) {
  pose = grid.pose(tile)
  pen.save()
  pen.translate(pose.shift.x, pose.shift.y)
  pen.scale(if pose.flips_x { -1 } else { 1 }, if pose.flips_y { -1 } else { 1 })
  draw()
  pen.restore()
}

pub fn path_of(drawn: Stroke) -> Path2D {
  path = Path2D()
  for point in drawn.points {
    (x, y) = (F64(point.x) + half_unit, F64(point.y) + half_unit)
    if drawn.is_dotted() {
      path.move_to(x + drawn.radius(), y)
      path.arc(x, y, drawn.radius(), 0, tau)
    } else {
      path.line_to(x, y)
    }
  }

  if drawn.kind == :shape { path.close_path() }
  path
}

pub fn paint_path(pen: Pen, path: Path2D, drawn: Stroke) {
  pen.fill_style = drawn.dye.color
  pen.stroke_style = drawn.dye.color
  pen.line_width = drawn.width
  if drawn.is_dotted() or drawn.kind == :shape { pen.fill(path) }
  if not drawn.is_dotted() { pen.stroke(path) }
}
