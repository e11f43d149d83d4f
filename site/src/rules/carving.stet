// All that a carver needs to know about a design. Positions here are in cells.
import ./area { Area }
import ./block { Block }
import ./boundary { Boundary, crosses_least_ink }
import ./design { Design }
import ./enclosure { is_one_piece }
import ./ink { Ink, holds_ink }
import ./stroke { Dye, Segment, Stroke, units_per_mm }
import ./tiling { Point, are_neighbors }

part lemmas/carving

pub data Carving {
  design: Design,
  block: Block,
  bands: List<Area>,
  outline: List<Point>,        // These corners go once round the block, clockwise and a step apart.
  inked_edges: List<Segment>,  // These are the edges of the block that have ink on both sides.
  dyes: List<Dye>,
  ink: Ink,
}

// The block is on this step's right hand, and not on its left.
spec fn is_edge_of(shape: Block, along: Segment) -> Bool {
  are_neighbors(along.from, along.to)
    and covers(shape, right_of(along.from, along.to))
    and not covers(shape, right_of(along.to, along.from))
}

spec fn right_of(from: Point, to: Point) -> (Int, Int) {
  if to.x > from.x { return (from.x, from.y) }
  if to.y > from.y { return (from.x - 1, from.y) }
  if to.x < from.x { (to.x, to.y - 1) } else { (to.x, to.y) }
}

spec fn covers(shape: Block, cell: (Int, Int)) -> Bool {
  own = shape.cells[block.number_of(shape.repeat, cell.0, cell.1)]
  (own.x, own.y) == cell
}

spec fn splits_ink(found: Ink, along: Segment) -> Bool {
  (right, left) = (right_of(along.from, along.to), right_of(along.to, along.from))
  holds_ink(found, right.0, right.1) and holds_ink(found, left.0, left.1)
}

spec fn is_step_of(outline: [Point], along: Segment) -> Bool {
  outline.size > 0 and is_step_toward(outline, outline[0], along)
}

pub fn Carving.of(drawing: Design) -> Carving {
  claim result.design == drawing and result.block.repeat == drawing.repeat
  claim is_one_piece(result.block.cells)
  claim any routed: Boundary {
    routed.block == result.block and crosses_least_ink(routed, Ink.of(drawing))
  }

  // The outline runs along all of the block's edge, and nowhere else.
  claim every along: Segment {
    is_step_of(result.outline, along) == is_edge_of(result.block, along)
  }

  // No edge that splits ink goes unreported, and none is a false alarm.
  claim every along: Segment {
    result.inked_edges.has(along)
      == (is_edge_of(result.block, along) and splits_ink(Ink.of(drawing), along))
  }

  found = Ink.of(drawing)
  chosen = Boundary.around(found)
  edges = edges_of(chosen.block)
  Carving {
    design: drawing,
    block: chosen.block,
    bands: chosen.bands(),
    outline: loop_of(edges.map(edge => edge.along)),
    inked_edges: inked_among(edges, found),
    dyes: found.dyes_used(),
    ink: found,
  }
}

// The rectangle round the block, in units.
pub fn Carving.bounds(self, grain: Grain = 1) -> Area {
  corners = Area.around(@outline)
  Area {
    left: @in_units(corners.left, grain),
    top: @in_units(corners.top, grain),
    right: @in_units(corners.right, grain) - 1,
    bottom: @in_units(corners.bottom, grain) - 1,
  }
}

// A block's edges can be rounded to multiples of this many units, to fall between pixels.
pub type Grain = Int where 1 <= it <= 2

// An odd unit goes to the nearest multiple of four, so flipped and shifted copies round alike, and
// still meet.
fn Carving.in_units(self, cells: Int, grain: Grain) -> Int {
  exact = cells * @design.cell_size
  if exact % grain == 0 { exact } else { (exact + 2).floor_div(4) * 4 }
}

// Every copy of a stroke that may reach the block, from bottom to top.
pub fn Carving.strokes(self) -> List<Stroke> {
  (grid, box) = (@design.tiling(), @bounds())
  @design.strokes.flat_map(drawn => {
    drawn.bounds().copies_in(box, grid).map(tile => drawn.moved(point => grid.place(tile, point)))
  })
}

// The outline in units, as the data of an SVG path. It's exact unless it's rounded to a `grain`.
pub fn Carving.outline_as_svg(self, grain: Grain = 1) -> Text {
  corners = @outline.map(corner => "{@in_units(corner.x, grain)},{@in_units(corner.y, grain)}")
  "M{corners.join(" ")}Z"
}

// How much of the block's edge runs through ink.
pub fn Carving.inked_edge_mm(self) -> Int {
  (@inked_edges.size * @design.cell_size).ceil_div(units_per_mm)
}

internal data Edge { along: Segment, inside: Point, outside: Point }

// Each edge runs clockwise round its cell.
internal fn edges_of(shape: Block) -> List<Edge> {
  claim every edge in result { is_true_edge(shape, edge) }
  claim every along: Segment { is_listed(result, along) == is_edge_of(shape, along) }

  corners = [(0, 0), (1, 0), (1, 1), (0, 1), (0, 0)]
  var edges = List<Edge>()
  for index, inside in shape.cells {
    for i, outside in inside.neighbors() {
      invariant are_listed_up_to(shape, edges, (index, i))

      if shape.has(outside) { continue }
      along = Segment { from: step(inside, corners[i]), to: step(inside, corners[i + 1]) }
      edges.push(Edge { along, inside, outside })
    }
  }

  edges
}

fn inked_among(edges: [Edge], found: Ink) -> List<Segment> {
  proved require every edge in edges { is_between_its_cells(edge) }
  claim every along: Segment {
    result.has(along) == (is_listed(edges, along) and splits_ink(found, along))
  }

  inked = edges.filter(edge => found.is_at(edge.inside) and found.is_at(edge.outside))
  prove every edge in inked {
    edges.has(edge) and is_between_its_cells(edge) and splits_ink(found, edge.along)
  }

  prove every edge in edges {
    if splits_ink(found, edge.along) { inked.has(edge) }
  }

  inked.map(edge => edge.along)
}

fn step(from: Point, by: (Int, Int)) -> Point { Point { x: from.x + by.0, y: from.y + by.1 } }

// A block is in one piece, and has no hole, since no copy of it would fit there. So one loop uses
// up all of its edges.
internal fn loop_of(take unused: List<Segment>) -> List<Point> {
  claim every along: Segment { is_step_of(result, along) == (old unused).has(along) }

  first = unused.pop() else panic("a block has edges")
  var corners: List<Point> = [first.from], corner = first.to
  while corner != first.from {
    invariant corners.size > 0 and corners[0] == first.from
    invariant every along: Segment {
      (old unused).has(along) == (unused.has(along) or is_step_toward(corners, corner, along))
    }

    corners.push(corner)
    next = unused.find_where(edge => edge.from == corner) else panic("an outline is closed")
    corner = unused.swap_remove(next).to
  }

  if not unused.is_empty() { panic("a block's outline is a single loop") }
  corners
}
