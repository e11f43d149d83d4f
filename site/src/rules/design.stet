// A drawing and its repeat. Each stroke is kept once, and all its copies are worked out from that.
import json { Json }
import ./block
import ./copy_choice { copy_for }
import ./layers { Layers }
import ./mirror_lines { centered_origin }
import ./stroke { Stroke, units_per_cm }
import ./tiling { Point, Repeat, Tile, Tiling }

// The side of one of a block's cells, in units. These make repeats of 10 to 28 cm.
pub const smallest_cell = 5
pub const largest_cell = 14
pub type CellSize = Int where smallest_cell <= it <= largest_cell

pub data Design {
  repeat: Repeat = :half_drop,
  cell_size: CellSize = 8,
  strokes: List<Stroke> = [],  // These run from bottom to top, and are measured from `origin`.
  origin: Point = Point { x: 0, y: 0 },  // This is where the home tile's middle is on the cloth.
  drawn_on: Tile = tiling.home,  // This is the copy that the latest stroke was drawn on.
}

Design is Json

pub fn Design.tiling(self) -> Tiling { Tiling { repeat: @repeat, half: block.half * @cell_size } }

pub fn Design.side_in_cm(self) -> Int { @tiling().side() / units_per_cm }

// Measures a point of the cloth from the design's origin, as its strokes are.
pub fn Design.from_cloth(self, point: Point) -> Point {
  Point { x: point.x - @origin.x, y: point.y - @origin.y }
}

pub fn Design.with_repeat(self, repeat: Repeat) -> Design { @retiled(repeat, @cell_size) }

pub fn Design.with_cell_size(self, cell_size: CellSize) -> Design { @retiled(@repeat, cell_size) }

// Only the home copy stays put when the tiles change. `drawn_on` would name a copy that has moved
// away from the hand, so the next stroke's guess starts from home instead.
fn Design.retiled(self, repeat: Repeat, cell_size: CellSize) -> Design {
  is_same = repeat == @repeat and cell_size == @cell_size
  Design { ..self, repeat, cell_size, drawn_on: if is_same { @drawn_on } else { tiling.home } }
}

// Adds a stroke that was drawn on any copy. It's kept with the home copy, so that an eye that was
// drawn on the next elephant stays on its head when the repeat changes.
pub fn Design.add(edit self, drawn: Stroke) {
  grid = @tiling()
  if @strokes.is_empty() {
    // The tile where a drawing begins becomes home, so that no repeat flips it.
    @strokes.push(drawn)
    @drawn_on = tiling.home
    @slide_home_tile(grid.pose(grid.tile_at(drawn.bounds().middle())).shift)
  } else {
    tile = copy_for(drawn, @layers(), @drawn_on)
    @strokes.push(drawn.moved(point => grid.unplace(tile, point)))
    @drawn_on = tile
  }

  // While no copy is flipped, moving the home tile changes nothing on the cloth.
  if not @repeat.flips_x {
    @make_home_of_drawn_on()
    @place_mirror_lines()
  }
}

pub fn Design.plus(self, extra: Stroke?) -> Design {
  var changed = copy self
  if extra is some(drawn) { changed.add(drawn) }
  changed
}

pub fn Design.layers(self) -> Layers { Layers.of(@strokes, @tiling()) }

// Measured from their own origins, they're the same strokes in the same places on the cloth.
spec fn lie_alike(these: [Stroke], here: Point, those: [Stroke], there: Point) -> Bool {
  these.size == those.size and every layer, this in these {
    that = those[layer]
    (this.kind, this.dye, this.width) == (that.kind, that.dye, that.width)
      and this.points.size == that.points.size
      and every i, point in this.points {
        (here.x + point.x, here.y + point.y)
          == (there.x + that.points[i].x, there.y + that.points[i].y)
      }
  }
}

pub fn Design.erase(edit self, doomed: [Stroke]) {
  spec left = (old @strokes).filter(kept => not doomed.has(kept))
  claim lie_alike(@strokes, @origin, left, old @origin)
  claim identical(self, Design { ..old self, strokes: @strokes, origin: @origin })

  // The mirror lines don't move while they're in use, or when nothing is taken.
  claim if @repeat.flips_x or left == old @strokes { @origin == old @origin }

  count = @strokes.size
  @strokes.retain(kept => not doomed.has(kept))
  if @strokes.size < count and not @repeat.flips_x { @place_mirror_lines() }
}

// Once a stroke has been erased, no copy of it can be found anywhere on the cloth.
pub proof fn no_copy_outlives_its_stroke(
  design: Design,
  erased: Stroke,
  anywhere: Point,
  reach: Size,
) {
  require not design.strokes.has(erased)
  claim if design.layers().to_erase(anywhere, reach) is some(layer) {
    design.strokes[layer] != erased
  }
}

fn Design.make_home_of_drawn_on(edit self) {
  shift = @tiling().pose(@drawn_on).shift
  @origin = Point { x: @origin.x + shift.x, y: @origin.y + shift.y }
  @drawn_on = tiling.home
}

fn Design.place_mirror_lines(edit self) {
  @slide_home_tile(@from_cloth(centered_origin(@strokes, @origin, @tiling(), @cell_size)))
}

// The home copy of the drawing stays where it is on the cloth.
fn Design.slide_home_tile(edit self, shift: Point) {
  Point { x, y } = shift
  @origin = Point { x: @origin.x + x, y: @origin.y + y }
  @strokes = @strokes.map(drawn => drawn.moved(point => Point { x: point.x - x, y: point.y - y }))
}
