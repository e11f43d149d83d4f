// The lines that a block is notched on, and how they set it down on a grid of chalk lines.
// Positions are the corners of cells.
import ./area { Area }
import ./block { Block, grid, half, side }
import ./carving { Carving }
import ./stroke { Segment }
import ./tiling { Point, Repeat, Tile, carries, image }

// Two lines through the block, each of which runs from one side of its outline to the other.
pub type Guides {
  pub readonly repeat: Repeat,
  pub readonly upright: Segment,
  pub readonly level: Segment,
}
  claim @upright.from.x == @upright.to.x and @upright.to.y - @upright.from.y >= half
  claim @level.from.y == @level.to.y and @level.to.x - @level.from.x >= half

  // A block is flipped about these lines, so they have to be ones that the pattern flips about.
  claim if @repeat.flips_x { @upright.from.x.floor_mod(side) == 0 }
  claim if @repeat.flips_y { @level.from.y.floor_mod(half) == 0 }

pub fn Guides.of(carved: Carving) -> Guides {
  spec outline = carved.outline
  claim result.repeat == carved.design.repeat

  // Each end is where its line first meets the outline, coming in from outside.
  claim are_outermost(result.upright, outline, true)
  claim are_outermost(result.level, outline, false)

  (repeat, corners) = (carved.design.repeat, carved.outline)
  Guides {
    repeat,
    upright: middle_line(corners, true, if repeat.flips_x { side } else { 1 }),
    level: middle_line(corners, false, if repeat.flips_y { half } else { 1 }),
  }
}

spec fn are_outermost(line: Segment, outline: [Point], is_upright: Bool) -> Bool {
  outline.has(line.from) and outline.has(line.to) and every corner in outline {
    if is_upright {
      if corner.x == line.from.x { line.from.y <= corner.y <= line.to.y }
    } else {
      if corner.y == line.from.y { line.from.x <= corner.x <= line.to.x }
    }
  }
}

// Of the lines at multiples of `step` whose ends are far enough apart, this is the nearest to
// the block's middle. There's always one, since the bands leave a square of half a tile uncut.
fn middle_line(corners: [Point], is_upright: Bool, step: Int) -> Segment {
  require step > 0
  claim are_outermost(result, corners, is_upright)
  claim across(result.from, is_upright) == across(result.to, is_upright)
  claim across(result.from, is_upright).floor_mod(step) == 0
  claim along(result.to, is_upright) - along(result.from, is_upright) >= half

  around = Area.around(corners)
  (first, last) = if is_upright { (around.left, around.right) } else { (around.top, around.bottom) }
  inside = List.filled_by(last - first - 1, i => first + 1 + i)
  for place in inside.sorted_by(place => (2 * place - first - last).abs()) {
    if place.floor_mod(step) != 0 { continue }
    met = corners.filter(corner => across(corner, is_upright) == place)
    from = met.min_by(corner => along(corner, is_upright)) else continue
    to = met.max_by(corner => along(corner, is_upright)) else continue
    if along(to, is_upright) - along(from, is_upright) >= half { return Segment { from, to } }
  }

  panic("a block is at least half a tile across its middle")
}

pub fn across(corner: Point, is_upright: Bool) -> Int {
  if is_upright { corner.x } else { corner.y }
}

pub fn along(corner: Point, is_upright: Bool) -> Int {
  if is_upright { corner.y } else { corner.x }
}

// How far apart the upright chalk lines are, and then the level ones.
pub fn chalk_spacing(repeat: Repeat) -> (Int, Int) {
  claim result == (side, if repeat == :half_drop { half } else { side })

  (side, if repeat.is_dropped { half } else { side })
}

// The first press has its lines on the chalk, so the grid is ruled through this point.
pub fn Guides.crossing(self) -> Point { Point { x: @upright.from.x, y: @level.from.y } }

// Where a press puts a cell of the block, in the plan's words. The block's two lines go on chalk
// lines. Every other column uses the level lines in between, the block's back, or a half turn.
spec fn stamped(guides: Guides, column: Int, row: Int, cell: Point) -> (Int, Int) {
  (x, y, spacing) = (guides.upright.from.x, guides.level.from.y, chalk_spacing(guides.repeat))
  line = if guides.repeat == :half_drop { 2 * row + column.floor_mod(2) } else { row }
  (chalk_x, chalk_y) = (x + column * spacing.0, y + line * spacing.1)
  (right, down, is_other) = (cell.x - x, cell.y - y, column.floor_mod(2) == 1)
  if is_other and guides.repeat == :mirrored { return (chalk_x - right - 1, chalk_y + down) }
  if is_other and guides.repeat == :rotated { return (chalk_x - right - 1, chalk_y - down - 1) }
  (chalk_x + right, chalk_y + down)
}

// The copy of the pattern that a press prints. Columns and rows count from the first press.
pub fn Guides.tile_pressed(self, column: Int, row: Int) -> Tile {
  claim every cell: Point {
    stamped(self, column, row, cell)
      == image(grid(@repeat), (result.column, result.row), (cell.x, cell.y))
  }

  claim press_of(self, result) == (column, row)

  if column.floor_mod(2) == 0 { return Tile { column, row } }
  Tile {
    column: if @repeat.flips_x { column + @crossing().x / half } else { column },
    row: if @repeat.flips_y { row + @crossing().y / half } else { row },
  }
}

// The press that prints a copy.
spec fn press_of(guides: Guides, tile: Tile) -> (Int, Int) {
  if tile.column.floor_mod(2) == 0 { return (tile.column, tile.row) }
  (
    tile.column - if guides.repeat.flips_x { guides.upright.from.x / half } else { 0 },
    tile.row - if guides.repeat.flips_y { guides.level.from.y / half } else { 0 },
  )
}

// Stamped as the plan says, the blocks leave no gap and no overlap, and print what was drawn.
pub proof fn stamping_prints_the_cloth(guides: Guides, shape: Block, cell: Point) {
  require guides.repeat == shape.repeat

  spec own = block.index_of(shape.repeat, cell)
  spec press = press_of(guides, shape.tile_over(cell))

  // One press covers this cell of the cloth, with the block's copy of that very cell.
  claim stamped(guides, press.0, press.1, shape.cells[own]) == (cell.x, cell.y)

  // No other press covers it, and no other cell of the block.
  claim every column: Int {
    every row: Int {
      every i in 0..block.cell_count {
        if stamped(guides, column, row, shape.cells[i]) == (cell.x, cell.y) {
          (column, row) == press and i == own
        }
      }
    }
  }

  prove every column: Int {
    every row: Int {
      every i in 0..block.cell_count {
        if stamped(guides, column, row, shape.cells[i]) == (cell.x, cell.y) {
          (column, row) == press and i == own
        }
      }
    }
  } by {
    tile = guides.tile_pressed(column, row)
    prove carries(grid(shape.repeat), tile, shape.cells[i], cell)
      == (stamped(guides, column, row, shape.cells[i]) == (cell.x, cell.y))
  }
}
