// Why a flood makes one piece, and stops only at the lines.
part of enclosure

spec fn wall_between(a: Point, b: Point) -> Int { wall_number(a.x + b.x + 1, a.y + b.y + 1) }

spec fn wall_number(x: Int, y: Int) -> Int { x * 2 * side + y.floor_mod(2 * side) }

spec fn are_all_on(walls: Set<Int>, lines: [List<Point>]) -> Bool {
  every a: Point {
    every b: Point {
      if walls.has(wall_between(a, b)) {
        any line in lines { runs_between(line, a, b) }
      }
    }
  }
}

// `reached` has just the flooded cells, each under its own number.
spec fn is_index_of(reached: [Point?], flooded: [Point], repeat: Repeat) -> Bool {
  reached.size == cell_count
    and (every cell in flooded { reached[number_of(repeat, cell.x, cell.y)] == cell })
    and every index, entry in reached {
      if entry is some(cell) {
        flooded.has(cell) and number_of(repeat, cell.x, cell.y) == index
      }
    }
}

spec fn is_hemmed_in(cell: Point, flooded: [Point], lines: [List<Point>]) -> Bool {
  every next: Point {
    if are_neighbors(cell, next) { is_closed_off(cell, next, flooded, lines) }
  }
}

spec fn is_closed_off(cell: Point, next: Point, flooded: [Point], lines: [List<Point>]) -> Bool {
  flooded.has(next) or any line in lines { runs_between(line, cell, next) }
}

// Each cell after the first touches an earlier one.
spec fn is_grown(cells: [Point]) -> Bool {
  every i in 1..cells.size {
    any earlier in 0..i { are_neighbors(cells[earlier], cells[i]) }
  }
}

proof fn what_is_grown_is_one_piece(grown: [Point], cells: [Point]) {
  require is_grown(grown) and grown.size > 0
  require (every cell in grown { cells.has(cell) }) and every cell in cells { grown.has(cell) }
  claim is_one_piece(cells)

  prove every piece: List<Point> {
    if comes_away(piece, cells) {
      every cell in cells { piece.has(cell) == piece.has(grown[0]) }
    }
  } by {
    each_cell_goes_with_the_first(grown, cells, piece, grown.size)
  }
}

proof fn each_cell_goes_with_the_first(grown: [Point], cells: [Point], piece: [Point], count: Int) {
  require is_grown(grown) and comes_away(piece, cells) and 1 <= count <= grown.size
  require every cell in grown { cells.has(cell) }
  claim every i in 0..count { piece.has(grown[i]) == piece.has(grown[0]) }

  if count > 1 {
    each_cell_goes_with_the_first(grown, cells, piece, count - 1)
  }
}
