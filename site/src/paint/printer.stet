// Stamps a length of cotton, one impression at a time.
import browser
import math { tau }
import random
import ../rules/carving { Carving }
import ../rules/printing { Impression, cotton }
import ../rules/stroke { Dye }
import ./blocks { face_of }
import ./pen { Pen, fresh_pen, on_copy, pattern_of, scratch_pen }

// A pixel is this many units wide. A join that ran through one would leave it pale.
const grain = 2
const pixels_per_unit = 1.0 / F64(grain)

const speckle_pixels = 256.0

pub type Printer {
  pen: Pen,
  carved: Carving,
  faces: Map<Dye, HTMLCanvasElement>,
  speckle: CanvasPattern,
  pad: HTMLCanvasElement,  // Each impression is inked here before it goes on the cloth.
}

// Lays out bare cotton on the canvas.
pub fn Printer.new(canvas: HTMLCanvasElement, carved: Carving) -> Printer {
  pen = pen_for_cotton(canvas, pixels_per_unit)
  weave(pen)
  Printer {
    pen,
    carved,
    faces: Map.of(carved.dyes, dye => (dye, face_of(carved, dye, pixels_per_unit, grain: grain))),
    speckle: make_speckle(),
    pad: scratch_pen(1.0, 1.0).canvas,
  }
}

pub fn Printer.stamp(self, press: Impression) {
  @ink_pad(press)
  box = @carved.bounds(grain: grain)
  (left, top) = (F64(box.left) + press.slip.0, F64(box.top) + press.slip.1)
  on_copy(@pen, @carved.design.tiling(), press.tile, () => {
    @pen.draw_image(@pad, left, top, box.width(), box.height())
  })
}

// Where the block is pressed lightly, its dye is thinner, and misses the cloth in specks.
fn Printer.ink_pad(self, press: Impression) {
  face = @faces.get(press.dye) else panic("every dye that's stamped has a block")
  (width, height) = (F64(face.width), F64(face.height))
  pen = fresh_pen(@pad, width, height)
  pen.draw_image(face, 0, 0)

  radius = width.hypot(height) / 2.0
  pen.translate(width / 2.0, height / 2.0)
  pen.rotate(press.lean)
  pen.global_composite_operation = :destination_out
  fade = pen.create_linear_gradient(-width / 2.0, 0, width / 2.0, 0)
  fade.add_color_stop(0, "rgb(0 0 0 / {1.0 - press.firmest})")
  fade.add_color_stop(1, "rgb(0 0 0 / {1.0 - press.lightest})")
  pen.fill_style = fade
  pen.fill_rect(-radius, -radius, 2.0 * radius, 2.0 * radius)

  pen.global_alpha = min(4.0 * (1.0 - press.lightest), 1.0)
  pen.fill_style = @speckle
  pen.fill_rect(-radius, -radius, 2.0 * radius, 2.0 * radius)
}

// The pen is in units, from the middle of the cotton.
pub fn pen_for_cotton(canvas: HTMLCanvasElement, scale: F64) -> Pen {
  pen = fresh_pen(canvas, F64(cotton.width()) * scale, F64(cotton.height()) * scale)
  pen.scale(scale, scale)
  pen.translate(-cotton.left, -cotton.top)
  pen
}

fn weave(pen: Pen) {
  var rng = random.new(1)
  pen.fill_style = Dye.bare.color
  pen.fill_rect(cotton.left, cotton.top, cotton.width(), cotton.height())
  for x in cotton.left..cotton.right by 6 {
    pen.fill_style = "rgb(140 110 60 / {0.05 * rng.float()})"
    pen.fill_rect(x, cotton.top, 2, cotton.height())
  }

  for y in cotton.top..cotton.bottom by 6 {
    pen.fill_style = "rgb(140 110 60 / {0.05 * rng.float()})"
    pen.fill_rect(cotton.left, y, cotton.width(), 2)
  }
}

fn make_speckle() -> CanvasPattern {
  var rng = random.new(2)
  pen = scratch_pen(speckle_pixels, speckle_pixels)
  for _ in 0..3000 {
    pen.global_alpha = rng.float()
    pen.begin_path()
    pen.arc(
      speckle_pixels * rng.float(),
      speckle_pixels * rng.float(),
      0.4 + 1.2 * rng.float(),
      0,
      tau,
    )
    pen.fill()
  }

  pattern_of(pen)
}
