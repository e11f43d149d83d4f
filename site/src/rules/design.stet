// A drawing and its repeat. Each stroke is kept once, and all its copies are worked out from that.
import json { Json }
import ./area { Area }
import ./block
import ./coverage { around_visible_dye }
import ./footprint { Footprint }
import ./layers { Layers }
import ./stroke { Stroke, distance, squared_distance, units_per_cm }
import ./tiling { Point, Repeat, Tile, Tiling }

// The side of one of a block's cells, in units. These make repeats of 10 to 28 cm.
pub const smallest_cell = 5
pub const largest_cell = 14
pub type CellSize = Int where smallest_cell <= it <= largest_cell

pub data Design {
  repeat: Repeat = :half_drop,
  cell_size: CellSize = 8,
  strokes: List<Stroke> = [],  // These run from bottom to top, and are measured from `origin`.
  origin: Point = Point { x: 0, y: 0 },  // This is where the home tile's middle is on the cloth.
  drawn_on: Tile = tiling.home,  // This is the copy that the latest stroke was drawn on.
}

Design is Json

pub fn Design.tiling(self) -> Tiling { Tiling { repeat: @repeat, half: block.half * @cell_size } }

pub fn Design.side_in_cm(self) -> Int { @tiling().side() / units_per_cm }

// Measures a point of the cloth from the design's origin, as its strokes are.
pub fn Design.from_cloth(self, point: Point) -> Point {
  Point { x: point.x - @origin.x, y: point.y - @origin.y }
}

// Adds a stroke that was drawn on any copy. It's kept with the home copy, so that an eye that was
// drawn on the next elephant stays on its head when the repeat changes.
pub fn Design.add(edit self, drawn: Stroke) {
  grid = @tiling()
  if @strokes.is_empty() {
    // The tile where a drawing begins becomes home, so that no repeat flips it.
    @strokes.push(drawn)
    @drawn_on = tiling.home
    @slide_home_tile(grid.pose(grid.tile_at(drawn.bounds().middle())).shift)
  } else {
    tile = @copy_settled_by(drawn) else @copy_under(drawn) else @copy_meant_by(drawn.bounds())
    @strokes.push(drawn.moved(point => grid.unplace(tile, point)))
    @drawn_on = tile
  }

  // While no copy is flipped, moving the home tile changes nothing on the cloth.
  if not @repeat.flips_x {
    @make_home_of_drawn_on()
    @center_on_visible_dye()
  }
}

pub fn Design.plus(self, extra: Stroke?) -> Design {
  var changed = copy self
  if extra is some(drawn) { changed.add(drawn) }
  changed
}

pub fn Design.layers(self) -> Layers { Layers.of(@strokes, @tiling()) }

// The topmost stroke that has a copy within `reach` of the point.
pub fn Design.stroke_at(self, point: Point, reach: Int) -> Stroke? {
  @strokes[try @layers().top_at(point, reach)]
}

// Measured from their own origins, they're the same strokes in the same places on the cloth.
spec fn lie_alike(these: [Stroke], here: Point, those: [Stroke], there: Point) -> Bool {
  these.size == those.size and every layer, this in these {
    that = those[layer]
    (this.kind, this.dye, this.width) == (that.kind, that.dye, that.width)
      and this.points.size == that.points.size
      and every i, point in this.points {
        (here.x + point.x, here.y + point.y)
          == (there.x + that.points[i].x, there.y + that.points[i].y)
      }
  }
}

pub fn Design.erase(edit self, doomed: [Stroke]) {
  spec left = (old @strokes).filter(kept => not doomed.has(kept))
  claim lie_alike(@strokes, @origin, left, old @origin)
  claim identical(self, Design { ..old self, strokes: @strokes, origin: @origin })

  // The mirror lines don't move while they're in use, or when nothing is taken.
  claim if @repeat.flips_x or left == old @strokes { @origin == old @origin }

  count = @strokes.size
  @strokes.retain(kept => not doomed.has(kept))
  if @strokes.size < count and not @repeat.flips_x { @center_on_visible_dye() }
}

// Once a stroke has been erased, no copy of it can be found anywhere on the cloth.
pub proof fn no_copy_outlives_its_stroke(
  design: Design,
  erased: Stroke,
  anywhere: Point,
  reach: Size,
) {
  require not design.strokes.has(erased)
  claim if design.layers().to_erase(anywhere, reach) is some(layer) {
    design.strokes[layer] != erased
  }
}

fn Design.bounds(self) -> Area {
  Area.around(@strokes.flat_map(drawn => drawn.bounds().corners()))
}

// The copy whose dye shows under an end of the stroke, unless the other end is on another's.
fn Design.copy_settled_by(self, drawn: Stroke) -> Tile? {
  start = @copy_showing_at(drawn.points[0])
  end = @copy_showing_at(drawn.points[drawn.points.size - 1])
  if start is none { return end }
  if end is none or end == start { start } else { none }
}

// It's none where no dye shows, and where copies of the top stroke overlap, as a dyed ground's do.
fn Design.copy_showing_at(self, point: Point) -> Tile? {
  top = try @stroke_at(point, 0)
  [only] = Footprint.of(top).copies_over(point, @tiling()) else return none
  if top.dye == :bare { none } else { only }
}

// Failing that, it's a guess: a copy that has ink under both ends, even if that ink is covered. One
// end is enough for the copy that's in hand.
fn Design.copy_under(self, drawn: Stroke) -> Tile? {
  start = @copies_inked_at(drawn.points[0])
  end = @copies_inked_at(drawn.points[drawn.points.size - 1])
  if start.has(@drawn_on) or end.has(@drawn_on) { return @drawn_on }
  start.last_where(tile => end.has(tile))
}

// They run from bottom to top.
fn Design.copies_inked_at(self, point: Point) -> List<Tile> {
  var tiles = List<Tile>()
  for drawn in @strokes {
    if drawn.dye != :bare {
      tiles.append(Footprint.of(drawn).copies_over(point, @tiling()))
    }
  }

  tiles
}

// People mostly go on with the copy that they were drawing on, even where it has outgrown its tile.
// They've moved to another if the stroke is in that one's rectangle alone, or is over a tile away.
fn Design.copy_meant_by(self, drawn: Area) -> Tile {
  grid = @tiling()
  drawing = @bounds()
  current = drawing.placed(grid, @drawn_on)
  if current.overlaps(drawn) { return @drawn_on }

  var candidates = drawing.copies_in(drawn, grid)
  if candidates.is_empty() {
    if distance(current.middle(), drawn.middle()) < F64(grid.side()) { return @drawn_on }
    candidates = drawing.copies_in(drawn.grown(grid.side()), grid)
  }

  candidates.min_by(tile => squared_distance(drawing.placed(grid, tile).middle(), drawn.middle()))
    else panic("there's a copy within a tile of every point")
}

fn Design.make_home_of_drawn_on(edit self) {
  shift = @tiling().pose(@drawn_on).shift
  @origin = Point { x: @origin.x + shift.x, y: @origin.y + shift.y }
  @drawn_on = tiling.home
}

// If the drawing is mirrored or rotated later, the axes then fall beside the animal. With no dye
// showing, they go back to where they began. The origin stays on the cloth's own grid of cells, so
// that where it was before doesn't matter, and the cells hold still under the brush.
fn Design.center_on_visible_dye(edit self) {
  var cell = Point { x: 0, y: 0 }
  if around_visible_dye(@strokes, @tiling())?.middle() is some(middle) {
    cell.x = (@origin.x + middle.x + @cell_size / 2).floor_div(@cell_size)
    cell.y = (@origin.y + middle.y + @cell_size / 2).floor_div(@cell_size)
  }

  @slide_home_tile(@from_cloth(Point { x: cell.x * @cell_size, y: cell.y * @cell_size }))
}

// The home copy of the drawing stays where it is on the cloth.
fn Design.slide_home_tile(edit self, shift: Point) {
  Point { x, y } = shift
  @origin = Point { x: @origin.x + x, y: @origin.y + y }
  @strokes = @strokes.map(drawn => drawn.moved(point => Point { x: point.x - x, y: point.y - y }))
}
