// A block's top can slice through a bulge in its side, and so leave a sliver that isn't attached.
// The sliver is given to the block that it touches, which only takes away a join.
import ./block { Block, cell_count, grid, index_of }
import ./tiling { Point }

// `is_in_column` says whether a cell is between the block's sides.
pub fn in_one_piece(shape: Block, is_in_column: fn(Point) -> Bool) -> Block {
  var reached = List<Point?>.filled(cell_count, none), largest = List<Point>()
  for index, cell in shape.cells {
    if reached[index] is not none { continue }
    piece = spread(shape, [cell], edit reached, next => shape.has(next))
    if piece.size > largest.size { largest = piece }
  }

  if largest.size == cell_count { return shape }
  reached.fill(none)
  _ = spread(shape, largest, edit reached, is_in_column)
  Block(shape.repeat, cell => {
    index = index_of(shape.repeat, cell)
    grid(shape.repeat).tile_between(cell, reached[index] else shape.cells[index])
  })
}

// Floods outward from the seeds, and takes at most one copy of each cell of the home tile.
fn spread(
  shape: Block,
  seeds: [Point],
  edit reached: [Point?],
  may_enter: fn(Point) -> Bool,
) -> List<Point> {
  var cells: List<Point> = copy seeds, done = 0
  for seed in seeds { reached[index_of(shape.repeat, seed)] = seed }
  while done < cells.size {
    for (x, y) in [(1, 0), (-1, 0), (0, 1), (0, -1)] {
      next = Point { x: cells[done].x + x, y: cells[done].y + y }
      index = index_of(shape.repeat, next)
      if reached[index] is not none or not may_enter(next) { continue }
      reached[index] = next
      cells.push(next)
    }

    done += 1
  }

  cells
}
