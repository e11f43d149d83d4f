// Carved blocks for tests to use.
import random
import ../block { Block }
import ../carving { Carving, edges_of, loop_of }
import ../design { Design }
import ../elephant
import ../tiling { Point, Repeat }
import ./drawings { hooks, raised_trunk, scribbles }

pub fn sample_in(repeat: Repeat, size_in_cm: Int) -> Carving {
  Carving.of(Design { ..elephant.sample(), repeat, cell_size: size_in_cm / 2 })
}

// A design whose block is lopsided, or winds. A test that fails names the one that it was trying.
pub type Awkward =
  | sample(size_in_cm: Int)
  | hooks(seed: Int)
  | scribbles(seed: Int, count: Int)
  | crowded  // Its ink runs over the block's edges.
  | crowded_at_26_cm
  | raised_trunk(lower_by: Int)
  | ragged(seed: Int)

pub fn Awkward.carved_in(self, repeat: Repeat) -> Carving {
  match self {
    :sample(size_in_cm) => sample_in(repeat, size_in_cm)
    :hooks(seed) => Carving.of(hooks(repeat, seed))
    :scribbles(seed, count) => Carving.of(scribbles(repeat, seed, count: count))
    :crowded => Carving.of(crowded(repeat))
    :crowded_at_26_cm => Carving.of(crowded(repeat).with_cell_size(13))
    :raised_trunk(lower_by) => Carving.of(raised_trunk(repeat, lower_by: lower_by))
    :ragged(seed) => ragged(repeat, seed)
  }
}

fn crowded(repeat: Repeat) -> Design { scribbles(repeat, 3, count: 40) }

// Drawings for the boundary to wind through. Each seed from 0 to 9 gives others.
pub fn winding_drawings(seed: Int) -> List<Awkward> {
  [
    :sample(10 + 2 * seed),
    :hooks(seed),
    :scribbles(seed, 18),
    :scribbles(seed, 30),
    :raised_trunk(80 * seed),
    :raised_trunk(110 * seed),
  ]
}

// The same, and a block that wasn't routed round any ink.
pub fn winding_blocks(seed: Int) -> List<Awkward> { winding_drawings(seed) + [:ragged(seed)] }

// Each has plenty of dye, and between them their templates take one sheet or several.
pub const drawings_to_print: List<Awkward> = [
  :sample(16), :sample(28), :crowded, :crowded_at_26_cm, :raised_trunk(0),
]

// Bare cloth's square, after its edges have traded cells at random. That leaves thinner fingers and
// necks than drawings often do.
pub fn ragged(repeat: Repeat, seed: Int) -> Carving {
  var rng = random.new(seed), cells = List.filled_by(block.cell_count, block.home_cell)
  for _ in 0..20_000 {
    gained = Point { x: rng.between(-50, 49), y: rng.between(-50, 49) }
    index = block.index_of(repeat, gained)
    lost = copy cells[index]
    if (gained.x - lost.x).abs() + (gained.y - lost.y).abs() < 5 { continue }
    if repeat == :mirrored and gained.x != lost.x { continue }
    if is_on_one_edge(gained, cells, repeat) and is_on_one_edge(lost, cells, repeat) {
      cells[index] = gained
    }
  }

  bare_block_of(repeat, cells)
}

pub fn bare_block_of(repeat: Repeat, cells: [Point]) -> Carving {
  shape = Block(repeat, cells.sorted_by(cell => block.index_of(repeat, cell)))
  outline = loop_of(edges_of(shape).map(edge => edge.along))
  Carving { ..Carving.of(Design { repeat }), block: shape, outline }
}

// Gaining or losing such a cell leaves a block in one piece, with no hole.
fn is_on_one_edge(cell: Point, cells: [Point], repeat: Repeat) -> Bool {
  ring = [(0, -1), (1, -1), (1, 0), (1, 1), (0, 1), (-1, 1), (-1, 0), (-1, -1)]
  around = ring.map(((x, y)) => Point { x: cell.x + x, y: cell.y + y })
  has = around.map(next => cells[block.index_of(repeat, next)] == next)
  sides = [0, 2, 4, 6].count(i => has[i])
  0 < sides < 4 and List.filled_by(8, i => has[i] != has[(i + 1) % 8]).count(it => it) == 2
}
