// All that a carver needs to know about a design. Positions here are in cells.
import ./area { Area }
import ./block { Block }
import ./boundary { Boundary }
import ./design { Design }
import ./ink { Ink }
import ./stroke { Dye, Segment, Stroke, units_per_mm }
import ./tiling { Point }

pub data Carving {
  design: Design,
  block: Block,
  bands: List<Area>,
  outline: List<List<Point>>,  // There's a loop of corners for each piece of the block.
  cuts: List<Segment>,         // These are the edges of the block that have ink on both sides.
  dyes: List<Dye>,
}

pub fn Carving.of(drawing: Design) -> Carving {
  found = Ink.of(drawing)
  chosen = Boundary.around(found)
  edges = edges_of(chosen.block)
  Carving {
    design: drawing,
    block: chosen.block,
    bands: chosen.bands(),
    outline: loops_of(edges.map(edge => edge.along)),
    cuts: edges
      .filter(edge => found.is_at(edge.inside) and found.is_at(edge.outside))
      .map(edge => edge.along),
    dyes: found.dyes_used(),
  }
}

// The rectangle round the block, in units.
pub fn Carving.bounds(self) -> Area {
  (corners, size) = (Area.around(@outline.flat_map(piece => piece)), @design.cell_size)
  Area {
    left: corners.left * size,
    top: corners.top * size,
    right: corners.right * size - 1,
    bottom: corners.bottom * size - 1,
  }
}

// Every copy of a stroke that may reach the block, from bottom to top.
pub fn Carving.marks(self) -> List<Stroke> {
  (grid, box) = (@design.tiling(), @bounds())
  @design.strokes.flat_map(drawn => {
    drawn.bounds().copies_in(box, grid).map(tile => drawn.moved(point => grid.place(tile, point)))
  })
}

// The exact outline in units, as the data of an SVG path.
pub fn Carving.outline_as_svg(self) -> Text {
  size = @design.cell_size
  pieces = @outline.map(piece => piece.map(corner => "{corner.x * size},{corner.y * size}"))
  pieces.map(corners => "M{corners.join(" ")}Z").join("")
}

// How much of the block's edge runs through ink.
pub fn Carving.cut_mm(self) -> Int { (@cuts.size * @design.cell_size).ceil_div(units_per_mm) }

data Edge { along: Segment, inside: Point, outside: Point }

// Each edge runs clockwise round its cell.
fn edges_of(shape: Block) -> List<Edge> {
  corners = [(0, 0), (1, 0), (1, 1), (0, 1), (0, 0)]
  var edges = List<Edge>()
  for inside in shape.cells {
    for i, outside in inside.neighbors() {
      if shape.has(outside) { continue }
      along = Segment { from: step(inside, corners[i]), to: step(inside, corners[i + 1]) }
      edges.push(Edge { along, inside, outside })
    }
  }

  edges
}

fn step(from: Point, by: (Int, Int)) -> Point { Point { x: from.x + by.0, y: from.y + by.1 } }

fn loops_of(take unused: List<Segment>) -> List<List<Point>> {
  var loops = List<List<Point>>()
  while unused.pop() is some(first) {
    var corners: List<Point> = [first.from], corner = first.to
    while corner != first.from {
      corners.push(corner)
      next = unused.find_where(edge => edge.from == corner) else panic("an outline is closed")
      corner = unused.swap_remove(next).to
    }

    loops.push(corners)
  }

  loops
}
