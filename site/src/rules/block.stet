// The shape of a printing block, as the cells of the cloth that it covers.
import ./tiling { Point, Repeat, Tile, Tiling, carries }

// A tile is this many cells wide and tall, whatever its size in centimeters.
pub const side = 80
pub const half = side / 2
pub const cell_count = side * side

// A block has one copy of each cell of the home tile. Whichever copies those are, it can neither
// overlap its neighbors nor leave a gap.
pub type Block { pub readonly repeat: Repeat, pub readonly cells: List<Point> }
  claim @cells.size == cell_count
  claim every i in 0..cell_count { number_of(@repeat, @cells[i].x, @cells[i].y) == i }

pub fn Block.new(repeat: Repeat, take cells: List<Point>) -> Block {
  proved require cells.size == cell_count
  proved require every i in 0..cell_count { number_of(repeat, cells[i].x, cells[i].y) == i }

  Block { repeat, cells }
}

pub fn Block.has(self, cell: Point) -> Bool {
  claim result == @cells.has(cell)

  @cells[index_of(@repeat, cell)] == cell
}

// The copy of the block that prints this cell of the cloth.
pub fn Block.tile_over(self, cell: Point) -> Tile {
  spec own = index_of(@repeat, cell)

  // Every cell of the cloth is covered.
  claim carries(grid(@repeat), result, @cells[own], cell)

  // No other copy covers it, and no other cell of the same copy.
  claim every tile: Tile {
    every i in 0..cell_count {
      if carries(grid(@repeat), tile, @cells[i], cell) { tile == result and i == own }
    }
  }

  found = grid(@repeat).tile_between(@cells[index_of(@repeat, cell)], cell)
  prove every tile: Tile {
    every i in 0..cell_count {
      if carries(grid(@repeat), tile, @cells[i], cell) { tile == found and i == own }
    }
  } by {
    // Only one of the block's cells has the same number as this one.
    copies_share_a_number(@repeat, tile, @cells[i], cell)

    // And only one copy carries that cell here.
    tiling.copies_never_coincide(grid(@repeat), tile, found, @cells[i], cell)
  }

  found
}

pub fn grid(repeat: Repeat) -> Tiling { Tiling { repeat, half } }

// Numbers the cells of the home tile row by row. Copies of a cell share its number.
pub fn index_of(repeat: Repeat, cell: Point) -> Int {
  claim 0 <= result < cell_count and home_cell(result) == grid(repeat).fold(cell)
  claim result == number_of(repeat, cell.x, cell.y)

  folded = grid(repeat).fold(cell)
  (folded.y + half) * side + folded.x + half
}

pub spec fn number_of(repeat: Repeat, x: Int, y: Int) -> Int {
  claim 0 <= result < cell_count

  (across, down) = ((x + half).floor_mod(side), (y + half).floor_mod(side))
  if (x + half).floor_div(side).floor_mod(2) == 0 { return down * side + across }
  match repeat {
    :straight => down * side + across
    :half_drop => y.floor_mod(side) * side + across
    :mirrored => down * side + side - 1 - across
    :rotated => cell_count - 1 - (down * side + across)
  }
}

proof fn copies_share_a_number(repeat: Repeat, tile: Tile, from: Point, to: Point) {
  require carries(grid(repeat), tile, from, to)
  claim number_of(repeat, from.x, from.y) == number_of(repeat, to.x, to.y)
}

pub fn home_cell(index: Int) -> Point { Point { x: index % side - half, y: index / side - half } }

// The cell that's on the right hand of a step from one corner to the next.
pub fn cell_right_of(from: Point, to: Point) -> Point {
  Point {
    x: (from.x + to.x + from.y - to.y).floor_div(2),
    y: (from.y + to.y + to.x - from.x).floor_div(2),
  }
}
