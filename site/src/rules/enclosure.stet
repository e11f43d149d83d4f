// Turns lines on the cloth into the block that they enclose. Each line repeats down its column.
import ./block { Block, cell_count, index_of, number_of, side }
import ./tiling { Point, Repeat, are_neighbors }

part lemmas/enclosure

// Wherever the block ends, one of the lines is there.
pub spec fn is_edged_by(shape: Block, lines: [List<Point>]) -> Bool {
  every inside in shape.cells {
    every outside: Point {
      if are_neighbors(inside, outside) and not shape.cells.has(outside) {
        any line in lines { runs_between(line, inside, outside) }
      }
    }
  }
}

// The middle of one of its steps is halfway between the cells' middles, give or take whole tiles.
spec fn runs_between(line: [Point], a: Point, b: Point) -> Bool {
  any i in 1..line.size {
    line[i - 1].x + line[i].x == a.x + b.x + 1
      and (line[i - 1].y + line[i].y).floor_mod(2 * side) == (a.y + b.y + 1).floor_mod(2 * side)
  }
}

// Nothing comes away without a cut, other than all of it or none.
pub spec fn is_one_piece(cells: [Point]) -> Bool {
  every piece: List<Point> {
    if comes_away(piece, cells) {
      (every cell in cells { piece.has(cell) }) or every cell in cells { not piece.has(cell) }
    }
  }
}

spec fn comes_away(piece: [Point], cells: [Point]) -> Bool {
  every a in cells {
    every b in cells {
      if are_neighbors(a, b) { piece.has(a) == piece.has(b) }
    }
  }
}

// Floods outward from `seed` until it meets the lines, which have to enclose one tile's worth.
pub fn block_within(lines: [List<Point>], repeat: Repeat, seed: Point) -> Block {
  claim result.repeat == repeat and is_edged_by(result, lines)
  claim is_one_piece(result.cells)

  walls = walls_along(lines)
  var reached = List<Point?>.filled(cell_count, none), flooded: List<Point> = [seed], done = 0
  reached[index_of(repeat, seed)] = seed
  while done < flooded.size {
    invariant 0 <= done <= flooded.size and flooded.size > 0
    invariant is_index_of(reached, flooded, repeat) and is_grown(flooded)
    invariant every i in 0..done { is_hemmed_in(flooded[i], flooded, lines) }

    cell = flooded[done]
    around = cell.neighbors()
    for tried, next in around {
      invariant done < flooded.size and flooded[done] == cell
      invariant is_index_of(reached, flooded, repeat) and is_grown(flooded)
      invariant every i in 0..done { is_hemmed_in(flooded[i], flooded, lines) }
      invariant every i in 0..tried { is_closed_off(cell, around[i], flooded, lines) }

      index = index_of(repeat, next)
      if reached[index] == next { continue }
      if walls.has(wall_at(cell.x + next.x + 1, cell.y + next.y + 1)) { continue }
      if reached[index] is not none { panic("the lines keep a cell apart from its copies") }
      reached[index] = next
      flooded.push(next)
    }

    done += 1
  }

  cells = reached.map(cell => cell else panic("the lines enclose a copy of every cell"))
  prove every i in 0..cell_count { reached[i] == cells[i] }
  proof what_is_grown_is_one_piece(flooded, cells)
  Block(repeat, cells)
}

fn walls_along(lines: [List<Point>]) -> Set<Int> {
  claim are_all_on(result, lines)

  var walls = Set<Int>()
  for line in lines {
    invariant are_all_on(walls, lines)

    for i in 1..line.size {
      walls.add(wall_at(line[i - 1].x + line[i].x, line[i - 1].y + line[i].y))
    }
  }

  walls
}

// Numbers a cell's edge by its middle, in half cells. Its copies down the column share the number.
fn wall_at(x: Int, y: Int) -> Int { x * 2 * side + y.floor_mod(2 * side) }
