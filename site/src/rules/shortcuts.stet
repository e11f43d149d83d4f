// The straight cuts that could stand in for runs of an outline's steps.
import ./block { Block, cell_right_of, grid }
import ./carving { Carving }
import ./geometry { cells_beside, cut_for, stays_near, turn }
import ./stroke { Segment }
import ./tiling { Point, Tile }

// One cut for the steps between two places on the outline, and the same for the steps that lie
// against those on the cloth. Whatever one takes from the block, the other gives back.
pub data Shortcut { own: (Int, Int), twin: (Int, Int) }

fn Shortcut.length(self) -> Int { @own.1 - @own.0 }

// Goes round from a point where two neighbors meet. No cut passes one of those, so none wraps
// round.
pub fn from_a_meeting_point(outline: [Point], shape: Block) -> List<Point> {
  beyond = neighbors_along(outline + [outline[0]], shape)
  start = beyond.find_where(tile => tile != beyond[0]) else panic("a block has several neighbors")
  outline[start..] + outline[..=start]
}

pub fn shortcuts_to_try(steps: [Point], carved: Carving) -> List<Shortcut> {
  possible = shortcuts_along(steps, carved.block).filter(shortcut => {
    [shortcut.own, shortcut.twin].all(run => spares_ink(cut_for(run, steps), carved))
  })

  // Where one of the fewest can't be used, the longest of the rest fill in.
  fewest_among(possible, steps.size) + possible.sorted_by(shortcut => -shortcut.length())
}

// For each step, the copy of the block that's across it.
fn neighbors_along(steps: [Point], shape: Block) -> List<Tile> {
  List.filled_by(steps.size - 1, i => shape.tile_over(cell_right_of(steps[i + 1], steps[i])))
}

// Every run from corner to corner that lies against a single neighbor, and that one cut could
// follow. They're in the order that they start.
fn shortcuts_along(steps: [Point], shape: Block) -> List<Shortcut> {
  beyond = neighbors_along(steps, shape)
  ends = List.filled_by(steps.size, i => i).filter(i => {
    i == 0
      or i == beyond.size
      or beyond[i - 1] != beyond[i]
      or turn(Segment { from: steps[i - 1], to: steps[i] }, steps[i + 1]) != 0
  })

  var found = List<Shortcut>()
  for i, from in ends {
    for to in ends[i + 1..] {
      if beyond[to - 1] != beyond[from] { break }
      if not stays_near((from, to), steps) { continue }
      (a, b) =
        (twin_of(from, steps, shape, beyond[from]), twin_of(to - 1, steps, shape, beyond[from]))
      twin = (min(a, b), max(a, b) + 1)

      // A cut past a point that the pattern turns about has to be its own twin.
      if twin == (from, to) or twin.1 <= from or to <= twin.0 {
        found.push(Shortcut { own: (from, to), twin })
      }
    }
  }

  found
}

// The best way to a place on the outline. Of two with as many cuts, the more even is better.
data Way { count: Int, squared_lengths: Int, last: Shortcut? }

// The fewest shortcuts that go right round, in order.
fn fewest_among(shortcuts: [Shortcut], places: Int) -> List<Shortcut> {
  var ways = List<Way?>.filled(places, none)
  ways[0] = Way { count: 0, squared_lengths: 0, last: none }
  for shortcut in shortcuts {
    before = ways[shortcut.own.0] else panic("a straight run of steps is always a shortcut")
    (count, squared_lengths) = (before.count + 1, before.squared_lengths + shortcut.length().pow(2))
    if ways[shortcut.own.1] is some(best)
        and (best.count, best.squared_lengths) <= (count, squared_lengths) {
      continue
    }

    ways[shortcut.own.1] = Way { count, squared_lengths, last: shortcut }
  }

  var chosen = List<Shortcut>(), place = places - 1
  while ways[place]?.last is some(shortcut) {
    chosen.push(shortcut)
    place = shortcut.own.0
  }

  chosen.reversed()
}

// Which of the block's own steps a neighbor sets against this one.
fn twin_of(step: Int, steps: [Point], shape: Block, neighbor: Tile) -> Int {
  pose = grid(shape.repeat).pose(neighbor)
  (from, to) = (pose.corner_at(steps[step]), pose.corner_at(steps[step + 1]))

  // It runs the other way, unless that neighbor is a reflection.
  start = if pose.flips_x == pose.flips_y { to } else { from }
  steps.find(start) else panic("copies of a block fit together")
}

// The boundary went round the ink wherever it could, so a cut may go through only where that did.
fn spares_ink(cut: Segment, carved: Carving) -> Bool {
  cells_beside(cut).all(((a, b)) => {
    is_through_ink = carved.ink.is_at(a) and carved.ink.is_at(b)
    not is_through_ink or carved.inked_edges.any(edge => touches(edge, a) or touches(edge, b))
  })
}

fn touches(edge: Segment, cell: Point) -> Bool {
  [edge.from, edge.to].any(end => 0 <= end.x - cell.x <= 1 and 0 <= end.y - cell.y <= 1)
}
