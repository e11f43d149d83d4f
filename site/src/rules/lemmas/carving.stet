// What the loops that trace an outline have done so far.
part of carving

spec fn is_true_edge(shape: Block, edge: Edge) -> Bool {
  is_edge_of(shape, edge.along) and is_between_its_cells(edge)
}

spec fn is_between_its_cells(edge: Edge) -> Bool {
  (from, to) = (edge.along.from, edge.along.to)
  (edge.inside.x, edge.inside.y) == right_of(from, to)
    and (edge.outside.x, edge.outside.y) == right_of(to, from)
}

spec fn is_listed(edges: [Edge], along: Segment) -> Bool {
  any edge in edges { edge.along == along }
}

// Edges are listed cell by cell, and then clockwise from the top.
spec fn place_in_order(shape: Block, along: Segment) -> (Int, Int) {
  (from, to) = (along.from, along.to)
  (x, y) = right_of(from, to)
  turn = if to.x > from.x { 0 } else if to.y > from.y { 1 } else if to.x < from.x { 2 } else { 3 }
  (block.number_of(shape.repeat, x, y), turn)
}

spec fn are_listed_up_to(shape: Block, edges: [Edge], end: (Int, Int)) -> Bool {
  (every edge in edges { is_true_edge(shape, edge) }) and every along: Segment {
    if is_edge_of(shape, along) and place_in_order(shape, along) < end { is_listed(edges, along) }
  }
}

// The steps of a loop that has got as far as `end`.
spec fn is_step_toward(corners: [Point], end: Point, along: Segment) -> Bool {
  any i in 0..corners.size {
    along.from == corners[i] and along.to == if i + 1 < corners.size { corners[i + 1] } else { end }
  }
}
