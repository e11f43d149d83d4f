// A block's face at its real size, to trace onto wood or lino. What's black is left standing, and
// the red line is where to saw.
import ./area { Area }
import ./carving { Carving }
import ./saw_line { SawLine }
import ./stroke { Dye, Stroke, half_unit, units_per_mm }
import ./tiling { Repeat }

// The front is the reverse of what it prints. The back prints a mirrored repeat's other columns.
pub table Face | x_scale: Int {
  front        | -1
  back         | 1
}

// Only a reflection needs a second face, since a half turn is made with the same one.
pub fn has_back(repeat: Repeat) -> Bool { repeat == :mirrored }

pub fn faces_for(repeat: Repeat) -> List<Face> {
  if has_back(repeat) { [:front, :back] } else { [:front] }
}

// What a template shows, as it would be on a back. A download and a sheet only write this out.
pub type Template {
  pub readonly strokes: List<Stroke>,  // These run from bottom to top.
  pub readonly offset: F64,            // They're painted this far right of and below their points.
  pub readonly clip: Text,             // None of them shows outside this SVG path.
  pub readonly line: Text,             // This path goes on top, and isn't clipped.
  pub readonly line_color: Literal,
  dye: Dye,
}

pub fn Template.of(dye: Dye, take strokes: List<Stroke>, saw_path: Str) -> Template {
  Template { strokes, offset: half_unit, clip: saw_path, line: saw_path, line_color: "red", dye }
}

pub fn Template.color_of(self, drawn: Stroke) -> Literal {
  if drawn.dye == @dye { "black" } else { "white" }
}

const margin = 5 * units_per_mm

// Where an area of the cloth is on this face's template, or the other way round.
pub fn Face.flip(self, area: Area) -> Area {
  if self == :front {
    Area { ..area, left: -area.right - 1, right: -area.left - 1 }
  } else {
    area
  }
}

// The whole of a template, with its margin.
pub fn page_of(carved: Carving, face: Face) -> Area { face.flip(carved.bounds().grown(margin)) }

// The file that's downloaded. Only numbers and fixed words go into it, so nothing needs escaping.
pub fn svg_for(carved: Carving, dye: Dye, face: Face) -> Text {
  box = page_of(carved, face)
  size = "width='{in_mm(box.width())}mm' height='{in_mm(box.height())}mm'"
  view_box = "{box.left} {box.top} {box.width()} {box.height()}"
  shown = Template.of(dye, carved.strokes(), SawLine.of(carved).as_svg(carved.design.cell_size))
  elements = shown.strokes.map(drawn => element(drawn, shown.color_of(drawn)))
  """
    <svg xmlns='http://www.w3.org/2000/svg' {size} viewBox='{view_box}'>
    <title>{dye.label} block, {face.name}</title>
    <clipPath id='block'><path d='{shown.clip}'/></clipPath>
    <g transform='scale({face.x_scale} 1)' stroke-linecap='round' stroke-linejoin='round'>
    <g clip-path='url(#block)'><g transform='translate({shown.offset} {shown.offset})'>
    {elements.join("\n")}
    </g></g>
    <path d='{shown.line}' fill='none' stroke='{shown.line_color}'/>
    </g>
    </svg>
    """
}

fn element(drawn: Stroke, color: Str) -> Text {
  if drawn.is_dotted() {
    circles =
      drawn.points.map(point => "<circle cx='{point.x}' cy='{point.y}' r='{drawn.radius()}'/>")
    return "<g fill='{color}'>{circles.join("")}</g>"
  }

  (tag, fill) = if drawn.is_filled() { ("polygon", color) } else { ("polyline", "none") }
  points = drawn.points.map(point => "{point.x},{point.y}").join(" ")
  "<{tag} points='{points}' fill='{fill}' stroke='{color}' stroke-width='{drawn.width}'/>"
}

pub fn blocks_to_cut(carved: Carving) -> Text {
  (count, (width, height)) = (carved.dyes.size.with_noun("block", "blocks"), wood_for(carved))
  "{count} of {in_cm(width)} × {in_cm(height)} cm"
}

// Its width and height, in millimeters.
fn wood_for(carved: Carving) -> (Int, Int) {
  // The wood is never smaller than the block: no two corners of the outline are further apart.
  claim every a in carved.outline {
    every b in carved.outline {
      (a.x - b.x) * carved.design.cell_size <= result.0 * units_per_mm
        and (a.y - b.y) * carved.design.cell_size <= result.1 * units_per_mm
    }
  }

  // It's less than a millimeter larger than the block's rectangle.
  claim (result.0 - 1) * units_per_mm < carved.bounds().width()
  claim (result.1 - 1) * units_per_mm < carved.bounds().height()

  box = carved.bounds()
  (box.width().ceil_div(units_per_mm), box.height().ceil_div(units_per_mm))
}

fn in_cm(mm: Int) -> Text { "{mm / 10}.{mm % 10}" }
fn in_mm(units: Int) -> Text { (F64(units) / F64(units_per_mm)).to_fixed(2) }
