// Which part of the cloth is in view.
import extra/gestures { Motion }
import ../rules/camera { Camera }
import ./studio

const zoom_step = 1.25
const narrow_screen = 600.0

pub var lens = Camera {}
pub var shows_joins = true
pub var shows_bands = false

pub fn show_joins(is_on: Bool) { @shows_joins = is_on }
pub fn show_bands(is_on: Bool) { @shows_bands = is_on }

pub fn resize(width: F64, height: F64) {
  is_first = @lens.width == 0.0
  @lens = Camera { ..@lens, width, height }
  if is_first { @lens.zoom = opening_zoom() }
}

pub fn set_density(density: F64) { @lens.density = density }

// A narrow screen starts further out, so that it shows more than one repeat.
fn opening_zoom() -> F64 {
  camera.usual_zoom * if @lens.width < narrow_screen { 0.6 } else { 1.0 }
}

pub fn follow(motion: Motion) {
  @lens.pan(motion.dx, motion.dy)
  @lens.zoom_about(motion.x, motion.y, motion.scale)
}

pub fn zoom_in() {
  @lens.zoom_about(@lens.width / 2.0, @lens.height / 2.0, zoom_step)
}

pub fn zoom_out() {
  @lens.zoom_about(@lens.width / 2.0, @lens.height / 2.0, 1.0 / zoom_step)
}

pub fn reset() {
  @lens.zoom = opening_zoom()
  center_on_home()
}

// When the repeat changes, the home copy stays put and distant ones fly about.
pub fn keep_home_in_view() {
  if not @lens.area().has(studio.current.origin) { center_on_home() }
}

fn center_on_home() {
  @lens = Camera { ..@lens, x: F64(studio.current.origin.x), y: F64(studio.current.origin.y) }
}
