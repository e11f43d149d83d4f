// Carved blocks for tests to use.
import random
import ../block { Block }
import ../carving { Carving, edges_of, loop_of }
import ../design { Design }
import ../elephant
import ../tiling { Point, Repeat }

pub fn sample_in(repeat: Repeat, size_in_cm: Int) -> Carving {
  Carving.of(Design { ..elephant.sample(), repeat, cell_size: size_in_cm / 2 })
}

// Bare cloth's square, after its edges have traded cells at random. That leaves thinner fingers and
// necks than drawings often do.
pub fn ragged(repeat: Repeat, seed: Int) -> Carving {
  var rng = random.new(seed), cells = List.filled_by(block.cell_count, block.home_cell)
  for _ in 0..20_000 {
    gained = Point { x: rng.between(-50, 49), y: rng.between(-50, 49) }
    index = block.index_of(repeat, gained)
    lost = copy cells[index]
    if (gained.x - lost.x).abs() + (gained.y - lost.y).abs() < 5 { continue }
    if repeat == :mirrored and gained.x != lost.x { continue }
    if is_on_one_edge(gained, cells, repeat) and is_on_one_edge(lost, cells, repeat) {
      cells[index] = gained
    }
  }

  bare_block_of(repeat, cells)
}

pub fn bare_block_of(repeat: Repeat, cells: [Point]) -> Carving {
  shape = Block(repeat, cells.sorted_by(cell => block.index_of(repeat, cell)))
  outline = loop_of(edges_of(shape).map(edge => edge.along))
  Carving { ..Carving.of(Design { repeat }), block: shape, outline }
}

// Gaining or losing such a cell leaves a block in one piece, with no hole.
fn is_on_one_edge(cell: Point, cells: [Point], repeat: Repeat) -> Bool {
  ring = [(0, -1), (1, -1), (1, 0), (1, 1), (0, 1), (-1, 1), (-1, 0), (-1, -1)]
  around = ring.map(((x, y)) => Point { x: cell.x + x, y: cell.y + y })
  has = around.map(next => cells[block.index_of(repeat, next)] == next)
  sides = [0, 2, 4, 6].count(i => has[i])
  0 < sides < 4 and List.filled_by(8, i => has[i] != has[(i + 1) % 8]).count(it => it) == 2
}
