// A drawing and its repeat. Each stroke is kept once, and all its copies are worked out from that.
import json { Json }
import ./area { Area }
import ./block
import ./coverage { around_visible_dye }
import ./curve { between }
import ./stroke { Stroke, distance, is_by_a_dab, shows_near, squared_distance, units_per_cm }
import ./tiling { Point, Repeat, Tile, Tiling, carries, is_copy }

// The side of one of a block's cells, in units. These make repeats of 10 to 28 cm.
pub const smallest_cell = 5
pub const largest_cell = 14
pub type CellSize = Int where smallest_cell <= it <= largest_cell

// To keep up with the hand, a swipe sets distant strokes aside for this many points at a time.
const stretch_length = 32

pub data Design {
  repeat: Repeat = :half_drop,
  cell_size: CellSize = 8,
  strokes: List<Stroke> = [],  // These run from bottom to top, and are measured from `origin`.
  origin: Point = Point { x: 0, y: 0 },  // This is where the home tile's middle is on the cloth.
  drawn_on: Tile = tiling.home,  // This is the copy that the latest stroke was drawn on.
}

Design is Json

pub fn Design.tiling(self) -> Tiling { Tiling { repeat: @repeat, half: block.half * @cell_size } }

pub fn Design.side_in_cm(self) -> Int { @tiling().side() / units_per_cm }

// Measures a point of the cloth from the design's origin, as its strokes are.
pub fn Design.from_cloth(self, point: Point) -> Point {
  Point { x: point.x - @origin.x, y: point.y - @origin.y }
}

// Adds a stroke that was drawn on any copy. It's kept with the home copy, so that an eye that was
// drawn on the next elephant stays on its head when the repeat changes.
pub fn Design.add(edit self, drawn: Stroke) {
  grid = @tiling()
  if @strokes.is_empty() {
    // The tile where a drawing begins becomes home, so that no repeat flips it.
    @strokes.push(drawn)
    @drawn_on = tiling.home
    @slide_home_tile(grid.pose(grid.tile_at(drawn.bounds().middle())).shift)
  } else {
    tile = @copy_settled_by(drawn) else @copy_under(drawn) else @copy_meant_by(drawn.bounds())
    @strokes.push(drawn.moved(point => grid.unplace(tile, point)))
    @drawn_on = tile
  }

  if not @repeat.flips_x {
    @make_home_of_drawn_on()
    @center_on_visible_dye()
  }
}

pub fn Design.plus(self, extra: Stroke?) -> Design {
  var changed = copy self
  if extra is some(drawn) { changed.add(drawn) }
  changed
}

spec fn is_topmost(design: Design, point: Point, reach: Int, found: Stroke?) -> Bool {
  (strokes, grid) = (design.strokes, design.tiling())
  top = found else return every drawn in strokes { not shows_near(drawn, point, reach, grid) }
  shows_near(top, point, reach, grid) and any i in 0..strokes.size {
    strokes[i] == top
      and every later in i + 1..strokes.size { not shows_near(strokes[later], point, reach, grid) }
  }
}

spec fn is_by_any_dab(design: Design, point: Point, reach: Int) -> Bool {
  any drawn in design.strokes {
    any source: Point {
      is_copy(design.tiling(), source, point) and is_by_a_dab(drawn, source, reach)
    }
  }
}

// The topmost stroke that has a copy within `reach` of the point.
pub fn Design.stroke_at(self, point: Point, reach: Int) -> Stroke? {
  claim is_topmost(self, point, reach, result)
  claim if is_by_any_dab(self, point, reach) { result is not none }

  folded = @tiling().fold(point)
  prove every source: Point {
    is_copy(@tiling(), source, folded) == is_copy(@tiling(), source, point)
  } by {
    tiling.copies_show_the_same(@tiling(), folded, point, source)
  }

  @stroke_in_home_tile(folded, reach)
}

// A single click leaves a dot, whatever the tool.
spec fn is_line_or_dots(drawn: Stroke) -> Bool { drawn.kind != :shape or drawn.points.size == 1 }

// A copy of this layer's stroke covers the point, and no later stroke hides it there.
spec fn is_seen_at(design: Design, layer: Int, point: Point) -> Bool {
  (strokes, grid) = (design.strokes, design.tiling())
  shows_near(strokes[layer], point, 0, grid)
    and every later in layer + 1..strokes.size { not shows_near(strokes[later], point, 0, grid) }
}

// What the eraser takes at one spot.
pub fn Design.stroke_to_erase(self, point: Point, reach: Size) -> Stroke? {
  spec under = @stroke_at(point, 0)
  spec nearby = @stroke_at(point, reach)

  // A click on a line or a dot that can be seen takes that stroke, whatever lies beside it.
  claim every layer, drawn in @strokes {
    if is_line_or_dots(drawn) and is_seen_at(self, layer, point) { result == drawn }
  }

  // A filled shape gives way only to a line or dots that's the topmost stroke in reach.
  claim if under is some(shape) and not is_line_or_dots(shape) {
    result == if nearby is some(top) and is_line_or_dots(top) { top } else { shape }
  }

  // Where no stroke is under the point, it takes the topmost in reach.
  claim if under is none { is_topmost(self, point, reach, result) }

  // What it takes is under the point or in reach, and it takes nothing only if nothing is in reach.
  claim if result is some(taken) {
    @strokes.has(taken)
      and (shows_near(taken, point, 0, @tiling()) or shows_near(taken, point, reach, @tiling()))
  } else {
    every drawn in @strokes { not shows_near(drawn, point, reach, @tiling()) }
  }

  // It always finds something within its reach of a dab of the brush, on any copy.
  claim if is_by_any_dab(self, point, reach) { result is not none }

  pointed_at = @stroke_at(point, 0) else return @stroke_at(point, reach)
  if pointed_at.is_filled() and @stroke_at(point, reach) is some(top) and not top.is_filled() {
    return top
  }

  pointed_at
}

// What the eraser takes on its way. It tries every point, since a stroke may show at only one.
pub fn Design.strokes_rubbed(self, from: Point, to: Point, reach: Size) -> List<Stroke> {
  steps = max(1, max((to.x - from.x).abs(), (to.y - from.y).abs()))
  way = List.filled_by(steps + 1, step => between(from, to, F64(step) / F64(steps)))
  var found = List<Stroke>()
  for stretch in way.chunks(stretch_length) {
    nearby = @cropped_to(stretch[stretch.size / 2], reach + stretch.size)
    for spot in stretch {
      if nearby.strokes.all(drawn => found.has(drawn)) { break }
      taken = nearby.stroke_to_erase(spot, reach) else continue
      if not found.has(taken) { found.push(taken) }
    }
  }

  found
}

// Measured from their own origins, they're the same strokes in the same places on the cloth.
spec fn lie_alike(these: [Stroke], here: Point, those: [Stroke], there: Point) -> Bool {
  these.size == those.size and every layer, this in these {
    that = those[layer]
    (this.kind, this.dye, this.width) == (that.kind, that.dye, that.width)
      and this.points.size == that.points.size
      and every i, point in this.points {
        (here.x + point.x, here.y + point.y)
          == (there.x + that.points[i].x, there.y + that.points[i].y)
      }
  }
}

pub fn Design.erase(edit self, doomed: [Stroke]) {
  spec left = (old @strokes).filter(kept => not doomed.has(kept))
  claim lie_alike(@strokes, @origin, left, old @origin)
  claim identical(self, Design { ..old self, strokes: @strokes, origin: @origin })

  // The mirror lines don't move while they're in use, or when nothing is taken.
  claim if @repeat.flips_x or left == old @strokes { @origin == old @origin }

  count = @strokes.size
  @strokes.retain(kept => not doomed.has(kept))
  if @strokes.size < count and not @repeat.flips_x { @center_on_visible_dye() }
}

// The eraser finds the same stroke, whichever copy it's pointed at.
pub proof fn any_copy_finds_the_same_stroke(
  design: Design,
  tile: Tile,
  here: Point,
  there: Point,
  reach: Size,
) {
  require carries(design.tiling(), tile, here, there)
  claim design.stroke_to_erase(there, reach) == design.stroke_to_erase(here, reach)

  tiling.copies_fold_alike(design.tiling(), tile, here, there)
}

// Once a stroke has been erased, no copy of it can be found anywhere on the cloth.
pub proof fn no_copy_outlives_its_stroke(
  design: Design,
  erased: Stroke,
  anywhere: Point,
  reach: Size,
) {
  require not design.strokes.has(erased)
  claim design.stroke_to_erase(anywhere, reach) != erased
}

fn Design.stroke_in_home_tile(self, point: Point, reach: Int) -> Stroke? {
  claim if result is some(found) { @strokes.has(found) }
  claim if is_by_any_dab(self, point, reach) { result is not none }
  claim is_topmost(self, point, reach, result)

  @strokes.last_where(drawn => drawn.has_copy_near(point, reach, @tiling()))
}

// Leaves out the strokes that have no copy within `radius` of the point.
fn Design.cropped_to(self, point: Point, radius: Int) -> Design {
  Design {
    ..self,
    strokes: @strokes.filter(drawn => drawn.has_copy_near(point, radius, @tiling())),
  }
}

fn Design.bounds(self) -> Area {
  Area.around(@strokes.flat_map(drawn => drawn.bounds().corners()))
}

// The copy whose dye shows under an end of the stroke, unless the other end is on another's.
fn Design.copy_settled_by(self, drawn: Stroke) -> Tile? {
  start = @copy_showing_at(drawn.points[0])
  end = @copy_showing_at(drawn.points[drawn.points.size - 1])
  if start is none { return end }
  if end is none or end == start { start } else { none }
}

// It's none where no dye shows, and where copies of the top stroke overlap, as a dyed ground's do.
fn Design.copy_showing_at(self, point: Point) -> Tile? {
  top = try @stroke_at(point, 0)
  [only] = top.copies_over(point, @tiling()) else return none
  if top.dye == :bare { none } else { only }
}

// Failing that, it's a guess: a copy that has ink under both ends, even if that ink is covered. One
// end is enough for the copy that's in hand.
fn Design.copy_under(self, drawn: Stroke) -> Tile? {
  start = @copies_inked_at(drawn.points[0])
  end = @copies_inked_at(drawn.points[drawn.points.size - 1])
  if start.has(@drawn_on) or end.has(@drawn_on) { return @drawn_on }
  start.last_where(tile => end.has(tile))
}

// They run from bottom to top.
fn Design.copies_inked_at(self, point: Point) -> List<Tile> {
  var tiles = List<Tile>()
  for drawn in @strokes {
    if drawn.dye != :bare { tiles.append(drawn.copies_over(point, @tiling())) }
  }

  tiles
}

// People mostly go on with the copy that they were drawing on, even where it has outgrown its tile.
// They've moved to another if the stroke is in that one's rectangle alone, or is over a tile away.
fn Design.copy_meant_by(self, drawn: Area) -> Tile {
  grid = @tiling()
  drawing = @bounds()
  current = drawing.placed(grid, @drawn_on)
  if current.overlaps(drawn) { return @drawn_on }

  var candidates = drawing.copies_in(drawn, grid)
  if candidates.is_empty() {
    if distance(current.middle(), drawn.middle()) < F64(grid.side()) { return @drawn_on }
    candidates = drawing.copies_in(drawn.grown(grid.side()), grid)
  }

  candidates.min_by(tile => squared_distance(drawing.placed(grid, tile).middle(), drawn.middle()))
    else panic("there's a copy within a tile of every point")
}

// Neither of these changes anything on the cloth while no copy is flipped.
fn Design.make_home_of_drawn_on(edit self) {
  shift = @tiling().pose(@drawn_on).shift
  @origin = Point { x: @origin.x + shift.x, y: @origin.y + shift.y }
  @drawn_on = tiling.home
}

// If the drawing is mirrored or rotated later, the axes then fall beside the animal. With no dye
// showing, they go back to where they began. The origin stays on the cloth's own grid of cells, so
// that where it was before doesn't matter, and the cells hold still under the brush.
fn Design.center_on_visible_dye(edit self) {
  var cell = Point { x: 0, y: 0 }
  if around_visible_dye(@strokes, @tiling())?.middle() is some(middle) {
    cell.x = (@origin.x + middle.x + @cell_size / 2).floor_div(@cell_size)
    cell.y = (@origin.y + middle.y + @cell_size / 2).floor_div(@cell_size)
  }

  @slide_home_tile(@from_cloth(Point { x: cell.x * @cell_size, y: cell.y * @cell_size }))
}

// The home copy of the drawing stays where it is on the cloth.
fn Design.slide_home_tile(edit self, shift: Point) {
  Point { x, y } = shift
  @origin = Point { x: @origin.x + x, y: @origin.y + y }
  @strokes = @strokes.map(drawn => drawn.moved(point => Point { x: point.x - x, y: point.y - y }))
}
