// Which cells of the cloth hold ink. It errs toward ink: a cell counts if a stroke may touch any
// part of it, so a boundary that crosses no ink here crosses none on the cloth.
import ./area { Area }
import ./block
import ./design { Design }
import ./stroke { Dye, Stroke, crossings }
import ./tiling { Point, Repeat }

// For each cell of the home tile, there's a bit for each dye that may show in it.
pub type Ink { pub readonly repeat: Repeat, dyes: List<u8> }
  claim @dyes.size == block.cell_count

pub spec fn holds_ink(found: Ink, x: Int, y: Int) -> Bool {
  is_inked(found, block.number_of(found.repeat, x, y))
}

pub spec fn is_inked(found: Ink, index: Int) -> Bool { (found.dyes.get(index) else 0) != 0 }

pub proof fn repeats_down_the_cloth(found: Ink, x: Int, y: Int, other_y: Int) {
  require (y - other_y).floor_mod(block.side) == 0
  claim holds_ink(found, x, y) == holds_ink(found, x, other_y)
}

// This is just over the distance from a cell's middle to its corner, in cells.
const half_diagonal = 0.7072

pub fn Ink.of(design: Design) -> Ink {
  var dyes = List.filled(block.cell_count, u8(0))
  for drawn in design.strokes {
    for cell, is_whole in cells_under(drawn, design.cell_size) {
      edit showing = dyes[block.index_of(design.repeat, cell)]
      showing = if is_whole { bit_of(drawn.dye) } else { showing | bit_of(drawn.dye) }
    }
  }

  Ink { repeat: design.repeat, dyes }
}

pub fn Ink.is_at(self, cell: Point) -> Bool {
  claim result == holds_ink(self, cell.x, cell.y)

  @dyes[block.index_of(@repeat, cell)] != 0
}

// The dyes that show on the cloth, each of which needs a block.
pub fn Ink.dyes_used(self) -> List<Dye> {
  Dye.all.filter(dye => @dyes.any(showing => (showing & bit_of(dye)) != 0))
}

// For each cell of the home tile, how many steps it is from ink, up to `limit`.
pub fn Ink.clearances(self, limit: Int) -> List<Int> {
  require limit > 0
  claim is_zero_on_ink(self, result)

  var steps = @dyes.map(showing => if showing == 0 { limit } else { 0 })
  for distance in 0..limit - 1 {
    for index in 0..block.cell_count {
      if steps[index] != distance { continue }
      for cell in neighbors(block.home_cell(index), distance) {
        edit nearby = steps[block.index_of(@repeat, cell)]
        nearby = min(nearby, distance + 1)
      }
    }
  }

  steps
}

pub spec fn is_zero_on_ink(found: Ink, clearances: [Int]) -> Bool {
  clearances.size == block.cell_count
    and every i, steps in clearances { steps >= 0 and (steps == 0) == is_inked(found, i) }
}

// Allowing a diagonal at every other step makes clearances spread in octagons, and not in diamonds.
fn neighbors(cell: Point, distance: Int) -> List<Point> {
  moves = [(1, 0), (-1, 0), (0, 1), (0, -1), (1, 1), (1, -1), (-1, 1), (-1, -1)]
  allowed = if distance % 2 == 0 { 4 } else { 8 }
  moves[..allowed].map(((x, y)) => Point { x: cell.x + x, y: cell.y + y })
}

fn bit_of(dye: Dye) -> u8 {
  if dye == :bare { 0 } else { u8(1) << Int(dye) }
}

// The cells that a stroke may touch, and whether it surely covers the whole of each.
fn cells_under(drawn: Stroke, size: Int) -> Map<Point, Bool> {
  var cells = Map<Point, Bool>()
  slack = half_diagonal * F64(size)
  for segment in drawn.segments() {
    around = Area.around([segment.from, segment.to]).grown(drawn.width.ceil_div(2)).in_cells(size)
    for y in around.top..=around.bottom {
      for x in around.left..=around.right {
        depth = drawn.radius() - segment.distance_to(middle_of(x, size), middle_of(y, size))
        if depth < -slack { continue }
        edit is_whole = cells.get_or_insert(Point { x, y }, false)
        is_whole = is_whole or depth > slack
      }
    }
  }

  if drawn.kind == :shape { add_inside(edit cells, drawn, size) }
  cells
}

// A cell that the outline doesn't touch is wholly inside the shape if its middle is.
fn add_inside(edit cells: Map<Point, Bool>, shape: Stroke, size: Int) {
  outline = shape.segments()
  around = shape.bounds().in_cells(size)
  for y in around.top..=around.bottom {
    edges = crossings(outline, middle_of(y, size))
    for x in around.left..=around.right {
      winding = edges.sum(edge => if edge.x < middle_of(x, size) { edge.winding } else { 0 })
      if winding != 0 { _ = cells.get_or_insert(Point { x, y }, true) }
    }
  }
}

fn middle_of(cell: Int, size: Int) -> F64 { F64(cell * size) + F64(size - 1) / 2.0 }
