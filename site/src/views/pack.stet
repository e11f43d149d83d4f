// The carver's pack, which is only seen on paper. Its pictures are drawn in units.
import ../rules/carving { Carving }
import ../rules/guides { Guides }
import ../rules/paper { long_side, short_side }
import ../rules/pieces { Piece, pieces_of, sheet_count }
import ../rules/saw_line { SawLine }
import ../rules/stroke { units_per_cm, units_per_mm }
import ../rules/template { Template, page_of }
import ./figures { Arrow, StrokePath }
import ./plan { Plan }

const tick_length = 3 * units_per_mm

pub view Pack(carved: Carving) {
  (guides, saw, size) = (Guides.of(carved), SawLine.of(carved), carved.design.cell_size)
  (strokes, saw_path, total) = (carved.strokes(), saw.as_svg(size), sheet_count(carved))
  guide_marks = saw.notches(guides).guide_marks(page_of(carved, :back), size)

  <div class="pack">
    <section class="sheet"><Plan carved={carved} guides={guides} saw={saw} total={total}/></section>
    for piece in pieces_of(carved) {
      <TemplateSheet piece={piece} total={total}>
        for i, (edge, notch) in guide_marks key i {
          <line x1={edge.x} y1={edge.y} x2={notch.x} y2={notch.y} stroke="blue" stroke-width="2"/>
        }
        <TemplateFigure
          shown={Template.of(piece.dye, piece.strokes_among(strokes), saw_path)}
          number={piece.number}
        />
      </TemplateSheet>
    }
  </div>
}

// It's measured from the frame's top left corner. Its children are drawn as they'd be on a back,
// and it reverses them for a front.
view TemplateSheet(piece: Piece, total: Int, children: view()) {
  shown = piece.window()
  angle = if piece.layout.is_turned { -90 } else { 0 }

  <svg class="sheet" width="197mm" height="266mm" viewBox="-14 -80 788 1064">
    <text class="title" x="0" y="-48">"{piece.dye.label}, {piece.face.name}"</text>
    <text x="0" y="-24">"Row {piece.row + 1}, column {piece.column + 1}"</text>
    <g class="arrow" transform="translate(340 -48) rotate({angle})"><Arrow/></g>
    <text x="374" y="-43">"Top of the block"</text>
    <text x={short_side} y="-48" text-anchor="end">"Sheet {piece.number} of {total}"</text>
    <g transform="translate(0 {if piece.layout.is_turned { long_side } else { 0 }}) rotate({angle})">
      <svg
        width={shown.width()}
        height={shown.height()}
        viewBox="{shown.left} {shown.top} {shown.width()} {shown.height()}"
      >
        <g transform="scale({piece.face.x_scale} 1)">children()</g>
      </svg>
      <Ticks piece={piece}/>
    </g>
    <rect
      class="frame"
      fill="none"
      x="-0.5"
      y="-0.5"
      width={short_side + 1}
      height={long_side + 1}
    />
    <rect class="bar" y={long_side + 26} width={10 * units_per_cm} height="6"/>
    <text x="0" y={long_side + 52}>"10 cm, if this was printed at 100%"</text>
    if piece.layout.size() > 1 {
      <text x={short_side} y={long_side + 34} text-anchor="end">
        "Trim a neighbor along its frame,"
      </text>
      <text x={short_side} y={long_side + 52} text-anchor="end">
        "lay its edge on the ticks, and tape it."
      </text>
    }
  </svg>
}

// There's one outside the frame at each end of a neighbor's edge.
view Ticks(piece: Piece) {
  (shown, (xs, ys)) = (piece.window(), piece.layout.joins(piece.row, piece.column))

  <g class="tick" transform="translate({-shown.left} {-shown.top})">
    for x in xs {
      <line x1={x} y1={shown.top - tick_length} x2={x} y2={shown.top}/>
      <line x1={x} y1={shown.bottom + 1} x2={x} y2={shown.bottom + 1 + tick_length}/>
    }
    for y in ys {
      <line x1={shown.left - tick_length} y1={y} x2={shown.left} y2={y}/>
      <line x1={shown.right + 1} y1={y} x2={shown.right + 1 + tick_length} y2={y}/>
    }
  </g>
}

// Each sheet has its own clip, which is named by the sheet's number.
view TemplateFigure(shown: Template, number: Int) {
  <clipPath id="block-{number}"><path d={shown.clip}/></clipPath>
  <g stroke-linecap="round" stroke-linejoin="round">
    <g clip-path="url(#block-{number})">
      <g transform="translate({shown.offset} {shown.offset})">
        for i, drawn in shown.strokes key i {
          <StrokePath drawn={drawn} color={shown.color_of(drawn)}/>
        }
      </g>
    </g>
    <path d={shown.line} fill="none" stroke={shown.line_color}/>
  </g>
}
