// A plain model of the points that a stroke covers, with none of the code that works those out.
import ../area { Area }
import ../stroke { Stroke }
import ../tiling { Point, Tile, Tiling }

// Whether a stroke covers a point. It's worked out in whole numbers.
pub fn covers(drawn: Stroke, point: Point) -> Bool {
  var winding = 0
  for i, from in drawn.points {
    (x, y) = (point.x - from.x, point.y - from.y)
    if 4 * (x * x + y * y) <= drawn.width.pow(2) { return true }
    if drawn.kind == :dots or (drawn.kind == :line and i == drawn.points.size - 1) { continue }
    to = drawn.points[(i + 1) % drawn.points.size]
    (run, rise) = (to.x - from.x, to.y - from.y)
    (along, aside, squared) = (x * run + y * rise, x * rise - y * run, run * run + rise * rise)
    if 0 < along < squared and 4 * aside * aside <= drawn.width.pow(2) * squared { return true }
    if 0 <= y < rise and aside > 0 { winding += 1 }
    if rise <= y < 0 and aside < 0 { winding -= 1 }
  }

  drawn.kind == :shape and winding != 0
}

// It tries every copy that's within a tile of reaching the point.
pub fn copies_covering(drawn: Stroke, point: Point, grid: Tiling) -> List<Tile> {
  nearby = drawn.bounds().grown(grid.side()).copies_in(Area.around([point]), grid)
  nearby.filter(tile => covers(drawn, grid.unplace(tile, point)))
}
