// Which part of the cloth the canvas shows.
import ./area { Area }
import ./curve { whole }
import ./tiling { Point }

// The point (x, y) of the cloth is in the canvas's middle, and a unit is `zoom` pixels wide.
pub data Camera { x: F64 = 0.0, y: F64 = 0.0, zoom: F64 = 0.5, width: F64 = 0.0, height: F64 = 0.0 }

pub fn Camera.point_under(self, x: F64, y: F64) -> Point {
  Point {
    x: whole((@x + (x - @width / 2.0) / @zoom).floor()),
    y: whole((@y + (y - @height / 2.0) / @zoom).floor()),
  }
}

pub fn Camera.area(self) -> Area {
  Area.around([@point_under(0.0, 0.0), @point_under(@width, @height)]).grown(4)
}
