// Where a drawing is mirrored or turned. Its mirror lines and turning points are half a tile from
// its origin, so they're placed by choosing that.
import ./area { Area }
import ./coverage { runs_under }
import ./stroke { Stroke }
import ./tiling { Point, Tiling }

// The middle of the dye that shows, so that the lines fall beside the animal. With no dye showing,
// they go back to where they began. The strokes are measured from `origin`, and the answer from the
// cloth's own. It's on the cloth's grid of cells, so that where the origin was before doesn't
// matter, and the cells hold still under the brush.
pub fn centered_origin(strokes: [Stroke], origin: Point, grid: Tiling, cell_size: Int) -> Point {
  middle = around_visible_dye(strokes, grid)?.middle() else return Point { x: 0, y: 0 }
  Point {
    x: nearest_multiple(origin.x + middle.x, cell_size),
    y: nearest_multiple(origin.y + middle.y, cell_size),
  }
}

fn nearest_multiple(number: Int, step: Int) -> Int { (number + step / 2).floor_div(step) * step }

// The rectangle round all of the home copy's dye that no copy of a later stroke covers. It works
// down from the top. Few strokes stick out of what's been found, so only those are looked at, and a
// later one isn't laid down until it may lie over one of them.
fn around_visible_dye(strokes: [Stroke], grid: Tiling) -> Area? {
  require not grid.repeat.flips_x

  boxes = strokes.map(drawn => drawn.bounds())
  var covered = List.filled(grid.side() * grid.side(), u8(0)), is_laid = strokes.map(_ => false)
  var found: Area? = none
  for layer, drawn in reverse strokes {
    if drawn.dye == :bare or (found is some(so_far) and so_far.holds(boxes[layer])) { continue }
    for later in layer + 1..strokes.size {
      if is_laid[later] or boxes[later].copies_in(boxes[layer], grid).is_empty() { continue }
      is_laid[later] = true
      for run in runs_under(strokes[later]) {
        run.fold(grid, (_, first, last) => covered[first..=last].fill(1))
      }
    }

    for run in runs_under(drawn) {
      run.fold(grid, (left, first, last) => {
        piece = covered[first..=last]
        (some(from), some(to)) = (piece.find(0), piece.find_last(0)) else return
        showing = Area { left: left + from, top: run.y, right: left + to, bottom: run.y }
        found = showing.joined(found else showing)
      })
    }
  }

  found
}
