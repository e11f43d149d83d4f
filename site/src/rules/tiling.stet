// How one square tile repeats across an endless grid. The same rules serve the fine grid that
// strokes are drawn on and the coarser cells that a block is cut from.
import json { Json }

part lemmas/tiling

// A repeat says what happens to every other column of tiles.
pub table Repeat | label: Str  | is_dropped: Bool | flips_x: Bool | flips_y: Bool {
  straight       | "Straight"  | false            | false         | false
  half_drop      | "Half drop" | true             | false         | false
  mirrored       | "Mirrored"  | false            | true          | false
  rotated        | "Rotated"   | false            | true          | true
}

Repeat is Json

// One square of a grid, where y grows downward.
pub data Point { x: Int, y: Int }
Point is Json

pub spec fn are_neighbors(a: Point, b: Point) -> Bool { (a.x - b.x).abs() + (a.y - b.y).abs() == 1 }

// The squares above, to the right, below and to the left.
pub fn Point.neighbors(self) -> [Point; 4] {
  [
    Point { x: @x, y: @y - 1 },
    Point { x: @x + 1, y: @y },
    Point { x: @x, y: @y + 1 },
    Point { x: @x - 1, y: @y },
  ]
}

// Names one copy of the pattern. The home tile, in column 0 and row 0, is centered on the origin.
pub data Tile { column: Int, row: Int }
Tile is Json

pub const home = Tile { column: 0, row: 0 }

// `half` is half of a tile's side, so that a half drop is always a whole number of squares.
pub data Tiling { repeat: Repeat, half: Int } where half > 0

// How a copy lies: it's flipped about the origin, and then shifted.
pub data Pose { flips_x: Bool, flips_y: Bool, shift: Point }

// What each repeat means, in numbers that can't overflow.
pub spec fn image(tiling: Tiling, tile: (Int, Int), point: (Int, Int)) -> (Int, Int) {
  (x, y) = point
  (across, down) = (tile.0 * 2 * tiling.half, tile.1 * 2 * tiling.half)
  if tile.0.floor_mod(2) == 0 { return (across + x, down + y) }
  match tiling.repeat {
    :straight => (across + x, down + y)
    :half_drop => (across + x, down + y + tiling.half)
    :mirrored => (across - 1 - x, down + y)
    :rotated => (across - 1 - x, down - 1 - y)
  }
}

// Whether this copy of the pattern shows the point `from` at `to`.
pub spec fn carries(tiling: Tiling, tile: Tile, from: Point, to: Point) -> Bool {
  image(tiling, (tile.column, tile.row), (from.x, from.y)) == (to.x, to.y)
}

pub spec fn is_copy(tiling: Tiling, from: Point, to: Point) -> Bool {
  any tile: Tile { carries(tiling, tile, from, to) }
}

pub fn Tiling.side(self) -> Int { 2 * @half }

pub fn Tiling.pose(self, tile: Tile) -> Pose {
  Pose {
    flips_x: @repeat.flips_x and is_odd(tile.column),
    flips_y: @repeat.flips_y and is_odd(tile.column),
    shift: Point { x: tile.column * @side(), y: tile.row * @side() + @drop(tile.column) },
  }
}

// Where a point of the pattern appears in one of its copies.
pub fn Tiling.place(self, tile: Tile, point: Point) -> Point {
  claim carries(self, tile, point, result)

  pose = @pose(tile)
  Point {
    x: flip(point.x, pose.flips_x) + pose.shift.x,
    y: flip(point.y, pose.flips_y) + pose.shift.y,
  }
}

// Which point of the pattern one of its copies shows here.
pub fn Tiling.unplace(self, tile: Tile, point: Point) -> Point {
  claim carries(self, tile, result, point)

  pose = @pose(tile)
  Point {
    x: flip(point.x - pose.shift.x, pose.flips_x),
    y: flip(point.y - pose.shift.y, pose.flips_y),
  }
}

// The same for a corner, which has no width of its own to flip.
pub fn Pose.corner_at(self, corner: Point) -> Point {
  (x, y) = (corner.x - @shift.x, corner.y - @shift.y)
  Point { x: if @flips_x { -x } else { x }, y: if @flips_y { -y } else { y } }
}

pub fn Tiling.tile_at(self, point: Point) -> Tile {
  column = (point.x + @half).floor_div(@side())
  Tile { column, row: (point.y - @drop(column) + @half).floor_div(@side()) }
}

// The point of the home tile that this one is a copy of.
pub fn Tiling.fold(self, point: Point) -> Point {
  claim -@half <= result.x < @half and -@half <= result.y < @half
  claim is_copy(self, result, point)

  @unplace(@tile_at(point), point)
}

// The copy that carries a point to another that's a copy of it.
pub fn Tiling.tile_between(self, from: Point, to: Point) -> Tile {
  claim if @fold(from) == @fold(to) { carries(self, result, from, to) }

  (start, end) = (@tile_at(from), @tile_at(to))
  pose = @pose(Tile { column: end.column - start.column, row: 0 })
  column = if pose.flips_x { end.column + start.column } else { end.column - start.column }

  // Two half drops add up to a whole row.
  carry = if @drop(column) > 0 and @drop(start.column) > 0 { 1 } else { 0 }
  Tile { column, row: if pose.flips_y { end.row + start.row } else { end.row - start.row - carry } }
}

pub proof fn copies_fold_alike(tiling: Tiling, tile: Tile, from: Point, to: Point) {
  claim if carries(tiling, tile, from, to) { tiling.fold(to) == tiling.fold(from) }

  (first, second) = (tiling.tile_at(from), tiling.tile_at(to))
  (a, b) = (tiling.fold(from), tiling.fold(to))
  (outer, inner) = ((tile.column, tile.row), (first.column, first.row))
  a_copy_of_a_copy_is_a_copy(tiling, outer, inner, (a.x, a.y))
  home_tiles_never_overlap(
    tiling,
    combined(tiling, outer, inner),
    (a.x, a.y),
    (second.column, second.row),
    (b.x, b.y),
  )
}

// Two points that are copies of each other are copies of just the same points.
pub proof fn copies_show_the_same(tiling: Tiling, here: Point, there: Point, source: Point) {
  require tiling.half >= 2 and is_copy(tiling, here, there)
  claim is_copy(tiling, source, here) == is_copy(tiling, source, there)

  prove every tile: Tile {
    every other: Tile {
      if carries(tiling, tile, here, there) {
        (if carries(tiling, other, source, here) { is_copy(tiling, source, there) })
          and (if carries(tiling, other, source, there) { is_copy(tiling, source, here) })
      }
    }
  } by {
    (onward, inner) = ((tile.column, tile.row), (other.column, other.row))
    if carries(tiling, other, source, here) {
      a_copy_of_a_copy_is_a_copy(tiling, onward, inner, (source.x, source.y))
      a_tile_has_a_name(tiling, combined(tiling, onward, inner), source, there)
    }

    if carries(tiling, other, source, there) {
      back = reversed(tiling, onward)
      a_copy_leads_back(tiling, onward, (here.x, here.y))

      // Going there and then back is a copy of a copy too.
      a_copy_of_a_copy_is_a_copy(tiling, back, inner, (source.x, source.y))
      a_tile_has_a_name(tiling, combined(tiling, back, inner), source, here)
    }
  }
}

pub proof fn copies_never_coincide(tiling: Tiling, a: Tile, b: Tile, from: Point, to: Point) {
  claim if carries(tiling, a, from, to) and carries(tiling, b, from, to) { a == b }
}

fn Tiling.drop(self, column: Int) -> Int {
  if @repeat.is_dropped and is_odd(column) { @half } else { 0 }
}

fn is_odd(column: Int) -> Bool { column.floor_mod(2) == 1 }

// Square 0 reaches from 0 to 1, so its mirror image is square -1.
fn flip(position: Int, is_flipped: Bool) -> Int {
  if is_flipped { -1 - position } else { position }
}
