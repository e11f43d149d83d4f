// Which part of the cloth the canvas shows.
import ./area { Area }
import ./curve
import ./numbers { rounded }
import ./tiling { Point }

pub const least_zoom = 0.125
pub const usual_zoom = 0.5
pub const most_zoom = 2.0

// The point (x, y) of the cloth is in the canvas's middle, and a unit is `zoom` pixels wide.
pub data Camera {
  x: F64 = 0.0,
  y: F64 = 0.0,
  zoom: F64 = usual_zoom,
  width: F64 = 0.0,
  height: F64 = 0.0,
  density: F64 = 1.0,  // This many of the screen's own pixels are across each of those.
}

pub fn Camera.point_under(self, x: F64, y: F64) -> Point {
  Point {
    x: rounded((@x + (x - @width / 2.0) / @zoom).floor()),
    y: rounded((@y + (y - @height / 2.0) / @zoom).floor()),
  }
}

pub fn Camera.area(self) -> Area {
  Area.around([@point_under(0.0, 0.0), @point_under(@width, @height)]).grown(4)
}

// Moves the cloth by this many pixels.
pub fn Camera.pan(edit self, across: F64, down: F64) {
  @x -= across / @zoom
  @y -= down / @zoom
}

// What's under the pixel (x, y) stays under it.
pub fn Camera.zoom_about(edit self, x: F64, y: F64, factor: F64) {
  (across, down) = (x - @width / 2.0, y - @height / 2.0)
  @pan(-across, -down)
  @zoom = (@zoom * factor).clamp(least_zoom, most_zoom)
  @pan(across, down)
}

pub fn Camera.percent(self) -> Int { rounded(100.0 * @zoom / usual_zoom) }
