// Which of a drawing's strokes is at a point of the cloth, and which the eraser takes.
import ./curve { between }
import ./footprint { Footprint, is_by_a_dab, shows_near }
import ./stroke { Stroke }
import ./tiling { Point, Tile, Tiling, carries, is_copy }

// To keep up with the hand, a swipe sets distant strokes aside for this many points at a time.
const stretch_length = 32

// They run from bottom to top, and a layer is a place in that list.
pub data Layers { footprints: List<Frozen<Footprint>>, grid: Tiling } where grid.half >= 2

pub fn Layers.of(strokes: [Stroke], grid: Tiling) -> Layers {
  require grid.half >= 2
  claim result.grid == grid and result.footprints.map(footprint => footprint.drawn) == strokes

  Layers { footprints: strokes.map(drawn => Frozen.of(Footprint.of(drawn))), grid }
}

spec fn is_in_reach(layers: Layers, layer: Int, point: Point, reach: Int) -> Bool {
  shows_near(layers.footprints[layer].value, point, reach, layers.grid)
}

spec fn is_topmost(layers: Layers, point: Point, reach: Int, found: Int?) -> Bool {
  count = layers.footprints.size
  top = found else return every layer in 0..count { not is_in_reach(layers, layer, point, reach) }
  0 <= top < count
    and is_in_reach(layers, top, point, reach)
    and every later in top + 1..count { not is_in_reach(layers, later, point, reach) }
}

spec fn is_by_any_dab(layers: Layers, point: Point, reach: Int) -> Bool {
  any footprint in layers.footprints {
    any source: Point {
      is_copy(layers.grid, source, point) and is_by_a_dab(footprint.drawn, source, reach)
    }
  }
}

// The topmost stroke that has a copy within `reach` of the point.
pub fn Layers.top_at(self, point: Point, reach: Int) -> Int? {
  claim is_topmost(self, point, reach, result)
  claim if is_by_any_dab(self, point, reach) { result is not none }

  folded = @grid.fold(point)
  prove every source: Point {
    is_copy(@grid, source, folded) == is_copy(@grid, source, point)
  } by {
    tiling.copies_show_the_same(@grid, folded, point, source)
  }

  @top_in_home_tile(folded, reach)
}

// A single click leaves a dot, whatever the tool.
spec fn is_line_or_dots(layers: Layers, layer: Int) -> Bool {
  drawn = layers.footprints[layer].drawn
  drawn.kind != :shape or drawn.points.size == 1
}

// What the eraser takes at one spot.
pub fn Layers.to_erase(self, point: Point, reach: Size) -> Int? {
  spec under = @top_at(point, 0)
  spec nearby = @top_at(point, reach)

  // A click on a line or a dot that can be seen takes that stroke, whatever lies beside it.
  claim every layer in 0..@footprints.size {
    if is_line_or_dots(self, layer) and is_topmost(self, point, 0, layer) { result == layer }
  }

  // A filled shape gives way only to a line or dots that's the topmost stroke in reach.
  claim if under is some(shape) and not is_line_or_dots(self, shape) {
    result == if nearby is some(top) and is_line_or_dots(self, top) { top } else { shape }
  }

  // Where no stroke is under the point, it takes the topmost in reach.
  claim if under is none { is_topmost(self, point, reach, result) }

  // What it takes is under the point or in reach, and it takes nothing only if nothing is in reach.
  claim if result is some(taken) {
    0 <= taken < @footprints.size
      and (is_in_reach(self, taken, point, 0) or is_in_reach(self, taken, point, reach))
  } else {
    every layer in 0..@footprints.size { not is_in_reach(self, layer, point, reach) }
  }

  // It always finds something within its reach of a dab of the brush, on any copy.
  claim if is_by_any_dab(self, point, reach) { result is not none }

  pointed_at = @top_at(point, 0) else return @top_at(point, reach)
  if @is_filled(pointed_at) and @top_at(point, reach) is some(top) and not @is_filled(top) {
    return top
  }

  pointed_at
}

// What the eraser takes on its way. It tries every point, since a stroke may show at only one.
pub fn Layers.rubbed(self, from: Point, to: Point, reach: Size) -> List<Stroke> {
  steps = max(1, max((to.x - from.x).abs(), (to.y - from.y).abs()))
  way = List.filled_by(steps + 1, step => between(from, to, F64(step) / F64(steps)))
  var found = List<Int>()
  for stretch in way.chunks(stretch_length) {
    kept = @all_near(stretch[stretch.size / 2], reach + stretch.size)
    nearby = Layers { footprints: kept.map(layer => @footprints[layer]), grid: @grid }
    for spot in stretch {
      if kept.all(layer => found.has(layer)) { break }
      place = nearby.to_erase(spot, reach) else continue
      if not found.has(kept[place]) { found.push(kept[place]) }
    }
  }

  found.map(layer => @footprints[layer].drawn)
}

// The eraser finds the same stroke, whichever copy it's pointed at.
pub proof fn any_copy_finds_the_same_stroke(
  layers: Layers,
  tile: Tile,
  here: Point,
  there: Point,
  reach: Size,
) {
  require carries(layers.grid, tile, here, there)
  claim layers.to_erase(there, reach) == layers.to_erase(here, reach)

  tiling.copies_fold_alike(layers.grid, tile, here, there)
}

fn Layers.top_in_home_tile(self, point: Point, reach: Int) -> Int? {
  claim if is_by_any_dab(self, point, reach) { result is not none }
  claim is_topmost(self, point, reach, result)

  @footprints.find_last_where(footprint => footprint.has_copy_near(point, reach, @grid))
}

// The layers that have a copy within `radius` of the point.
fn Layers.all_near(self, point: Point, radius: Int) -> List<Int> {
  List
    .filled_by(@footprints.size, layer => layer)
    .filter(layer => @footprints[layer].has_copy_near(point, radius, @grid))
}

fn Layers.is_filled(self, layer: Int) -> Bool { @footprints[layer].drawn.is_filled() }
