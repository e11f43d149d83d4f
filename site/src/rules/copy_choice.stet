// Which copy of the drawing a new stroke goes with. There's one rule, and two guesses for the
// strokes that it doesn't settle.
import ./area { Area }
import ./layers { Layers }
import ./stroke { Stroke, distance, squared_distance }
import ./tiling { Point, Tile }

// `layers` is the drawing so far, which can't be empty. `in_hand` is the copy last drawn on.
pub fn copy_for(drawn: Stroke, layers: Layers, in_hand: Tile) -> Tile {
  ends = (drawn.points[0], drawn.points[drawn.points.size - 1])
  settled_by_visible_dye(ends, layers)
    else guessed_from_any_ink(ends, layers, in_hand)
    else guessed_from_nearness(drawn.bounds(), layers, in_hand)
}

// The rule: it's the copy whose dye shows under an end, unless the other end is on another's.
fn settled_by_visible_dye(ends: (Point, Point), layers: Layers) -> Tile? {
  (start, end) = (copy_showing_at(ends.0, layers), copy_showing_at(ends.1, layers))
  if start is none { return end }
  if end is none or end == start { start } else { none }
}

// It's none where no dye shows, and where copies of the top stroke overlap, as a dyed ground's do.
fn copy_showing_at(point: Point, layers: Layers) -> Tile? {
  top = layers.footprints[try layers.top_at(point, 0)]
  [only] = top.copies_over(point, layers.grid) else return none
  if top.drawn.dye == :bare { none } else { only }
}

// The first guess is a copy that has ink under both ends, even if that ink is covered. One end is
// enough for the copy that's in hand.
fn guessed_from_any_ink(ends: (Point, Point), layers: Layers, in_hand: Tile) -> Tile? {
  (start, end) = (copies_inked_at(ends.0, layers), copies_inked_at(ends.1, layers))
  if start.has(in_hand) or end.has(in_hand) { return in_hand }
  start.last_where(tile => end.has(tile))
}

// They run from bottom to top.
fn copies_inked_at(point: Point, layers: Layers) -> List<Tile> {
  layers.footprints
    .filter(footprint => footprint.drawn.dye != :bare)
    .flat_map(footprint => footprint.copies_over(point, layers.grid))
}

// The last guess is that people go on with the copy in hand, even where it has outgrown its tile.
// They've moved to another if the stroke is in that one's rectangle alone, or is over a tile away.
fn guessed_from_nearness(drawn: Area, layers: Layers, in_hand: Tile) -> Tile {
  grid = layers.grid
  drawing = Area.around(layers.footprints.flat_map(footprint => footprint.drawn.bounds().corners()))
  current = drawing.placed(grid, in_hand)
  if current.overlaps(drawn) { return in_hand }

  var candidates = drawing.copies_in(drawn, grid)
  if candidates.is_empty() {
    if distance(current.middle(), drawn.middle()) < F64(grid.side()) { return in_hand }
    candidates = drawing.copies_in(drawn.grown(grid.side()), grid)
  }

  candidates.min_by(tile => squared_distance(drawing.placed(grid, tile).middle(), drawn.middle()))
    else panic("there's a copy within a tile of every point")
}
