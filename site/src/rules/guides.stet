// Chooses a block's two guide lines, by its outline, and says how they set it down on a grid of
// chalk lines. notches.stet finds where they meet the saw line. Positions are the corners of cells.
import ./area { Area }
import ./block { Block, grid, half, side }
import ./carving { Carving }
import ./tiling { Point, Repeat, Tile, carries, image }

pub type Direction = upright | level

// It has no ends. `place` is an upright line's x, or a level one's y.
pub data GuideLine { direction: Direction, place: Int }

// How far a corner is to the right of the line, or below it.
pub fn GuideLine.aside(self, corner: Point) -> Int {
  (if @direction == :upright { corner.x } else { corner.y }) - @place
}

pub fn GuideLine.along(self, corner: Point) -> Int {
  if @direction == :upright { corner.y } else { corner.x }
}

// The first press has both lines on the chalk, so the grid is ruled through their crossing.
pub type Guides { pub readonly repeat: Repeat, pub readonly crossing: Point }
  // A block is flipped about these lines, so they have to be ones that the pattern flips about.
  claim if @repeat.flips_x { @crossing.x.floor_mod(side) == 0 }
  claim if @repeat.flips_y { @crossing.y.floor_mod(half) == 0 }

pub fn Guides.upright(self) -> GuideLine { GuideLine { direction: :upright, place: @crossing.x } }
pub fn Guides.level(self) -> GuideLine { GuideLine { direction: :level, place: @crossing.y } }

pub fn Guides.of(carved: Carving) -> Guides {
  claim result.repeat == carved.design.repeat
  claim spans_half_a_tile(
    GuideLine { direction: :upright, place: result.crossing.x },
    carved.outline,
  )
  claim spans_half_a_tile(GuideLine { direction: :level, place: result.crossing.y }, carved.outline)

  repeat = carved.design.repeat
  upright = middle_line(carved.outline, :upright, if repeat.flips_x { side } else { 1 })
  level = middle_line(carved.outline, :level, if repeat.flips_y { half } else { 1 })
  Guides { repeat, crossing: Point { x: upright.place, y: level.place } }
}

// The corner is on the line, and this far along it.
spec fn lies_at(corner: Point, line: GuideLine, how_far: Int) -> Bool {
  (corner.x, corner.y) == match line.direction {
    :upright => (line.place, how_far)
    :level => (how_far, line.place)
  }
}

// The line meets the outline at both ends of the span, and nowhere further out.
spec fn is_span_of(span: (Int, Int), line: GuideLine, outline: [Point]) -> Bool {
  (any corner in outline { lies_at(corner, line, span.0) })
    and (any corner in outline { lies_at(corner, line, span.1) })
    and every corner in outline {
      every how_far: Int {
        if lies_at(corner, line, how_far) { span.0 <= how_far <= span.1 }
      }
    }
}

spec fn spans_half_a_tile(line: GuideLine, outline: [Point]) -> Bool {
  any span: (Int, Int) { is_span_of(span, line, outline) and span.1 - span.0 >= half }
}

// Of the lines at multiples of `step` that span half a tile of the block, this is the nearest to
// its middle. There's always one, since the bands leave a square of half a tile uncut.
fn middle_line(outline: [Point], direction: Direction, step: Int) -> GuideLine {
  require step > 0
  claim result.direction == direction and result.place.floor_mod(step) == 0
  claim spans_half_a_tile(result, outline)

  box = Area.around(outline)
  (low, high) = if direction == :upright { (box.left, box.right) } else { (box.top, box.bottom) }
  inside = List.filled_by(high - low - 1, i => low + 1 + i)
  for place in inside.sorted_by(place => (2 * place - low - high).abs()) {
    if place.floor_mod(step) != 0 { continue }
    line = GuideLine { direction, place }
    if line.span_in(outline) is some(span) and span.1 - span.0 >= half { return line }
  }

  panic("a block is at least half a tile across its middle")
}

// How far along the line it first and last meets the outline. These aren't the notches, since the
// saw line cuts across the outline's steps.
pub fn GuideLine.span_in(self, outline: [Point]) -> (Int, Int)? {
  claim if result is some(span) { is_span_of(span, self, outline) }

  met = outline.filter(corner => @aside(corner) == 0)
  first = try met.min_by(corner => @along(corner))
  last = try met.max_by(corner => @along(corner))
  (@along(first), @along(last))
}

// How far apart the upright chalk lines are, and then the level ones.
pub fn chalk_spacing(repeat: Repeat) -> (Int, Int) {
  claim result == (side, if repeat == :half_drop { half } else { side })

  (side, if repeat.is_dropped { half } else { side })
}

// Where a press puts a cell of the block, in the plan's words. The block's two lines go on chalk
// lines. Every other column uses the level lines in between, the block's back, or a half turn.
spec fn stamped(guides: Guides, column: Int, row: Int, cell: Point) -> (Int, Int) {
  (x, y, spacing) = (guides.crossing.x, guides.crossing.y, chalk_spacing(guides.repeat))
  line = if guides.repeat == :half_drop { 2 * row + column.floor_mod(2) } else { row }
  (chalk_x, chalk_y) = (x + column * spacing.0, y + line * spacing.1)
  (right, down, is_other) = (cell.x - x, cell.y - y, column.floor_mod(2) == 1)
  if is_other and guides.repeat == :mirrored { return (chalk_x - right - 1, chalk_y + down) }
  if is_other and guides.repeat == :rotated { return (chalk_x - right - 1, chalk_y - down - 1) }
  (chalk_x + right, chalk_y + down)
}

// The copy of the pattern that a press prints. Columns and rows count from the first press.
pub fn Guides.tile_pressed(self, column: Int, row: Int) -> Tile {
  claim every cell: Point {
    stamped(self, column, row, cell)
      == image(grid(@repeat), (result.column, result.row), (cell.x, cell.y))
  }

  claim press_of(self, result) == (column, row)

  if column.floor_mod(2) == 0 { return Tile { column, row } }
  Tile {
    column: if @repeat.flips_x { column + @crossing.x / half } else { column },
    row: if @repeat.flips_y { row + @crossing.y / half } else { row },
  }
}

// The press that prints a copy.
spec fn press_of(guides: Guides, tile: Tile) -> (Int, Int) {
  if tile.column.floor_mod(2) == 0 { return (tile.column, tile.row) }
  (
    tile.column - if guides.repeat.flips_x { guides.crossing.x / half } else { 0 },
    tile.row - if guides.repeat.flips_y { guides.crossing.y / half } else { 0 },
  )
}

// Stamped as the plan says, the blocks leave no gap and no overlap, and print what was drawn.
pub proof fn stamping_prints_the_cloth(guides: Guides, shape: Block, cell: Point) {
  require guides.repeat == shape.repeat

  spec own = block.index_of(shape.repeat, cell)
  spec press = press_of(guides, shape.tile_over(cell))

  // One press covers this cell of the cloth, with the block's copy of that very cell.
  claim stamped(guides, press.0, press.1, shape.cells[own]) == (cell.x, cell.y)

  // No other press covers it, and no other cell of the block.
  claim every column: Int {
    every row: Int {
      every i in 0..block.cell_count {
        if stamped(guides, column, row, shape.cells[i]) == (cell.x, cell.y) {
          (column, row) == press and i == own
        }
      }
    }
  }

  prove every column: Int {
    every row: Int {
      every i in 0..block.cell_count {
        if stamped(guides, column, row, shape.cells[i]) == (cell.x, cell.y) {
          (column, row) == press and i == own
        }
      }
    }
  } by {
    tile = guides.tile_pressed(column, row)
    prove carries(grid(shape.repeat), tile, shape.cells[i], cell)
      == (stamped(guides, column, row, shape.cells[i]) == (cell.x, cell.y))
  }
}
