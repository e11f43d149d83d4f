// Turns lines on the cloth into the block that they enclose. Each line repeats down its column.
import ./block { Block, cell_count, index_of, side }
import ./tiling { Point, Repeat }

// Floods outward from `seed` until it meets the lines, which have to enclose one tile's worth.
pub fn block_within(lines: [List<Point>], repeat: Repeat, seed: Point) -> Block {
  walls = walls_along(lines)
  var reached = List<Point?>.filled(cell_count, none), flooded: List<Point> = [seed], done = 0
  reached[index_of(repeat, seed)] = seed
  while done < flooded.size {
    cell = flooded[done]
    for next in cell.neighbors() {
      if walls.has(wall_at(cell.x + next.x + 1, cell.y + next.y + 1)) { continue }
      index = index_of(repeat, next)
      if reached[index] == next { continue }
      if reached[index] is not none { panic("the lines keep a cell apart from its copies") }
      reached[index] = next
      flooded.push(next)
    }

    done += 1
  }

  Block(repeat, reached.map(cell => cell else panic("the lines enclose a copy of every cell")))
}

fn walls_along(lines: [List<Point>]) -> Set<Int> {
  var walls = Set<Int>()
  for line in lines {
    for i in 1..line.size {
      walls.add(wall_at(line[i - 1].x + line[i].x, line[i - 1].y + line[i].y))
    }
  }

  walls
}

// Numbers a cell's edge by its middle, in half cells. Its copies down the column share the number.
fn wall_at(x: Int, y: Int) -> Int { x * 2 * side + y.floor_mod(2 * side) }
