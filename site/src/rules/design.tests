import ./stroke { Dye }
import ./support/drawings { draw, dye_at, stroke_of }

test "a stroke stays where it was drawn as more are added" (repeat: Repeat, x: i16, y: i16) {
  var design = Design { repeat }
  draw(edit design, stroke_of(:dots, [(Int(x), Int(y))]))
  draw(edit design, stroke_of(:dots, [(700, -90)]))
  expect dye_at(design, x, y) == :indigo and dye_at(design, 700, -90) == :indigo
}

test "a drawing stays just as it was drawn, wherever it's begun and whatever the repeat becomes" (
  before: (Repeat, CellSize),
  after: (Repeat, CellSize),
  origin: (i16, i16),
  x: i16,
  y: i16,
) {
  var design = Design {
    repeat: before.0,
    cell_size: before.1,
    origin: Point { x: origin.0, y: origin.1 },
  }

  // They start from one spot, so there's no doubt which copy they're drawn on.
  spokes = [(-40, -30, Dye.indigo), (90, 10, Dye.madder), (20, 70, Dye.leaf)]
  for (across, down, dye) in spokes {
    draw(edit design, stroke_of(:line, [(Int(x), Int(y)), (across + x, down + y)], dye: dye))
  }

  design.repeat = after.0
  design.cell_size = after.1
  for (across, down, dye) in spokes {
    // A flipped copy of a later spoke may lie over this one's tip.
    alone = Design { ..design, strokes: design.strokes.filter(drawn => drawn.dye == dye) }
    expect dye_at(alone, across + x, down + y) == dye
  }
}

test "a new repeat or size puts the home copy in hand, and the same one changes nothing" {
  design = Design { repeat: :mirrored, cell_size: 8, drawn_on: Tile { column: 1, row: 2 } }
  expect design.with_repeat(:rotated) == Design { repeat: :rotated, cell_size: 8 }
  expect design.with_cell_size(9) == Design { repeat: :mirrored, cell_size: 9 }
  expect design.with_repeat(:mirrored) == design and design.with_cell_size(8) == design
}
