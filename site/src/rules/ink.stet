// Which cells of the cloth hold ink. The strokes are laid down point by point, since it may take
// several of them to cover what was in a cell.
import ./block
import ./coverage { runs_under }
import ./design { Design }
import ./stroke { Dye }
import ./tiling { Point, Repeat }

// For each cell of the home tile, there's a bit for each dye that shows in it.
pub type Ink { pub readonly repeat: Repeat, dyes: List<u8> }
  claim @dyes.size == block.cell_count

pub spec fn holds_ink(found: Ink, x: Int, y: Int) -> Bool {
  is_inked(found, block.number_of(found.repeat, x, y))
}

pub spec fn is_inked(found: Ink, index: Int) -> Bool { (found.dyes.get(index) else 0) != 0 }

pub proof fn repeats_down_the_cloth(found: Ink, x: Int, y: Int, other_y: Int) {
  require (y - other_y).floor_mod(block.side) == 0
  claim holds_ink(found, x, y) == holds_ink(found, x, other_y)
}

pub fn Ink.of(design: Design) -> Ink {
  (showing, side, size) = (dyes_showing(design), design.tiling().side(), design.cell_size)
  dyes = List.filled_by(block.cell_count, index => {
    (left, top) = (index % block.side * size, index / block.side * size)
    var bits: u8 = 0
    for y in top..top + size {
      for x in left..left + size { bits |= showing[y * side + x] }
    }

    bits
  })

  Ink { repeat: design.repeat, dyes }
}

pub fn Ink.is_at(self, cell: Point) -> Bool {
  claim result == holds_ink(self, cell.x, cell.y)

  @dyes[block.index_of(@repeat, cell)] != 0
}

// The dyes that show on the cloth, each of which needs a block.
pub fn Ink.dyes_used(self) -> List<Dye> {
  Dye.all.filter(dye => @dyes.any(showing => (showing & bit_of(dye)) != 0))
}

// For each cell of the home tile, how many steps it is from ink, up to `limit`.
pub fn Ink.clearances(self, limit: Int) -> List<Int> {
  require limit > 0
  claim is_zero_on_ink(self, result)

  var steps = @dyes.map(showing => if showing == 0 { limit } else { 0 })
  for distance in 0..limit - 1 {
    for index in 0..block.cell_count {
      if steps[index] != distance { continue }
      for cell in neighbors(block.home_cell(index), distance) {
        edit nearby = steps[block.index_of(@repeat, cell)]
        nearby = min(nearby, distance + 1)
      }
    }
  }

  steps
}

pub spec fn is_zero_on_ink(found: Ink, clearances: [Int]) -> Bool {
  clearances.size == block.cell_count
    and every i, steps in clearances { steps >= 0 and (steps == 0) == is_inked(found, i) }
}

// Allowing a diagonal at every other step makes clearances spread in octagons, and not in diamonds.
fn neighbors(cell: Point, distance: Int) -> List<Point> {
  moves = [(1, 0), (-1, 0), (0, 1), (0, -1), (1, 1), (1, -1), (-1, 1), (-1, -1)]
  allowed = if distance % 2 == 0 { 4 } else { 8 }
  moves[..allowed].map(((x, y)) => Point { x: cell.x + x, y: cell.y + y })
}

fn bit_of(dye: Dye) -> u8 {
  if dye == :bare { 0 } else { u8(1) << Int(dye) }
}

// The bit of the dye that's on top at each point of the home tile, row by row.
fn dyes_showing(design: Design) -> List<u8> {
  grid = design.tiling()
  var showing = List.filled(grid.side() * grid.side(), u8(0))
  for drawn in design.strokes {
    for run in runs_under(drawn) {
      run.fold(grid, (_, first, last) => showing[first..=last].fill(bit_of(drawn.dye)))
    }
  }

  showing
}
