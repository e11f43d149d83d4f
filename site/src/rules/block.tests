import random

// The most ragged of blocks, whose cells are scattered over nine tiles.
fn scattered(repeat: Repeat) -> Block {
  var rng = random.new(7)
  cells = List.filled_by(cell_count, i => {
    grid(repeat).place(Tile { column: rng.between(-1, 1), row: rng.between(-1, 1) }, home_cell(i))
  })

  Block(repeat, cells)
}

test "one copy of even a scattered block covers each cell, and it's the one that's reported" {
  repeat = each(Repeat.all)
  shape = scattered(repeat)
  for step in -50..50 {
    cell = Point { x: step * 2, y: step * 37 % 100 }
    var covering = List<Tile>()
    for column in -4..=4 {
      for row in -4..=4 {
        tile = Tile { column, row }
        if shape.has(grid(repeat).unplace(tile, cell)) { covering.push(tile) }
      }
    }

    expect covering == [shape.tile_over(cell)]
  }
}
