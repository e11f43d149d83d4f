// Paints the printing blocks.
import browser
import random
import ../rules/carving { Carving, Grain }
import ../rules/stroke { Dye }
import ./boundary { smooth_outline }
import ./pen { Pen, fresh_pen, paint_path, path_of, scratch_pen }

const picture_pixels = 720.0

// How thick a block looks, as a share of its tile's side.
const thickness = 0.05

// What one dye's block prints, on a clear canvas that covers the block's bounds.
pub fn face_of(
  carved: Carving,
  dye: Dye,
  pixels_per_unit: F64,
  grain: Grain = 1,
) -> HTMLCanvasElement {
  box = carved.bounds(grain: grain)
  (width, height) = (F64(box.width()), F64(box.height()))
  pen = scratch_pen(width * pixels_per_unit, height * pixels_per_unit)
  pen.scale(F64(pen.canvas.width) / width, F64(pen.canvas.height) / height)
  pen.translate(-box.left, -box.top)

  // Where another color lies on top, this one is carved away.
  for drawn in carved.strokes() {
    pen.global_composite_operation = if drawn.dye == dye { :source_over } else { :destination_out }
    paint_path(pen, path_of(drawn), drawn)
  }

  pen.global_composite_operation = :destination_in
  pen.fill(Path2D(carved.outline_as_svg(grain: grain)))
  pen.canvas
}

// A block that's lying face up, and so is the mirror image of what it prints.
pub fn paint_block(canvas: HTMLCanvasElement, carved: Carving, dye: Dye) {
  pen = pen_for_picture(canvas, carved, is_reversed: true)
  paint_wood(pen, carved, Int(dye))

  // A pile of hard shadows makes the sides of the relief.
  face = face_of(carved, dye, scale_of_picture(carved))
  for depth in reverse 1..=7 {
    pen.shadow_color = if depth == 7 { "rgb(60 30 5 / 0.6)" } else { "#94653a" }
    pen.shadow_blur = if depth == 7 { 6 } else { 0 }
    pen.shadow_offset_y = depth
    lay(pen, carved, face)
  }
}

// What all the blocks print together.
pub fn paint_proof(canvas: HTMLCanvasElement, carved: Carving) {
  pen = pen_for_picture(canvas, carved)
  pen.fill_style = Dye.bare.color
  pen.fill(smooth_outline(carved))
  for dye in carved.dyes {
    lay(pen, carved, face_of(carved, dye, scale_of_picture(carved)))
  }
}

// A slab in the block's shape. Each seed gives another grain.
pub fn paint_wood(pen: Pen, carved: Carving, seed: Int) {
  outline = smooth_outline(carved)
  layers = 16
  for layer in reverse 0..=layers {
    depth = F64(layer) / F64(layers)
    pen.save()
    pen.translate(0, depth * thickness * F64(carved.design.tiling().side()))
    pen.fill_style = if layer == 0 { "#dfbf8f" } else { "hsl(27 48% {42.0 - 16.0 * depth}%)" }
    pen.fill(outline)
    pen.restore()
  }

  pen.save()
  pen.clip(outline)
  paint_grain(pen, carved, seed)
  pen.restore()
}

fn paint_grain(pen: Pen, carved: Carving, seed: Int) {
  box = carved.bounds().grown(30)
  var rng = random.new(seed)
  phase = 6.0 * rng.float()
  for y in box.top..box.bottom by 6 {
    pen.stroke_style = "rgb(130 80 30 / {0.22 * rng.float()})"
    pen.line_width = 1.0 + 4.0 * rng.float()
    pen.begin_path()
    for x in box.left..box.right by 20 {
      pen.line_to(x, F64(y) + 12.0 * (phase + F64(x) / 130.0 + F64(y) / 170.0).sin())
    }

    pen.stroke()
  }
}

fn lay(pen: Pen, carved: Carving, face: HTMLCanvasElement) {
  box = carved.bounds()
  pen.draw_image(face, box.left, box.top, box.width(), box.height())
}

fn scale_of_picture(carved: Carving) -> F64 {
  0.88 * picture_pixels / F64(max(carved.bounds().width(), carved.bounds().height()))
}

fn pen_for_picture(canvas: HTMLCanvasElement, carved: Carving, is_reversed: Bool = false) -> Pen {
  (scale, middle) = (scale_of_picture(carved), carved.bounds().middle())
  pen = fresh_pen(canvas, picture_pixels, picture_pixels)
  pen.translate(picture_pixels / 2.0, picture_pixels / 2.0)
  pen.scale(if is_reversed { -scale } else { scale }, scale)
  pen.translate(-middle.x, -middle.y)
  pen
}
