// What's on each sheet of the carver's pack. The first is the plan, and the rest are templates.
import ./area { Area }
import ./carving { Carving }
import ./paper { Layout }
import ./stroke { Dye, Stroke }
import ./template { Face, faces_for, page_of }

// The piece of a template that's on one sheet. Sheets count from 1, and rows and columns from 0.
pub data Piece { key number: Int, dye: Dye, face: Face, layout: Layout, row: Int, column: Int }

pub fn pieces_of(carved: Carving) -> List<Piece> {
  var pieces = List<Piece>()
  for dye in carved.dyes {
    for face in faces_for(carved.design.repeat) {
      layout = Layout.of(page_of(carved, face))
      for row in 0..layout.rows {
        for column in 0..layout.columns {
          pieces.push(Piece { number: pieces.size + 2, dye, face, layout, row, column })
        }
      }
    }
  }

  pieces
}

pub fn sheet_count(carved: Carving) -> Int { 1 + pieces_of(carved).size }

pub fn Piece.window(self) -> Area { @layout.window(@row, @column) }

// Of the block's strokes, these are the dye's own that reach the window, and any that may cover
// them. The rest would be white on white, and make a large pack very slow to print.
pub fn Piece.strokes_among(self, strokes: [Stroke]) -> List<Stroke> {
  shown = @face.flip(@window())
  var kept = List<Stroke>(), inked = List<Area>()
  for drawn in strokes {
    around = drawn.bounds()
    if not around.overlaps(shown) { continue }
    if drawn.dye == @dye { inked.push(around) }
    if inked.any(area => area.overlaps(around)) { kept.push(drawn) }
  }

  kept
}
