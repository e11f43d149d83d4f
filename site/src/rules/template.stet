// A block's face as an SVG file at its real size, to trace onto wood or lino. What's black is left
// standing, and the red line is where to saw.
import ./area { Area }
import ./carving { Carving }
import ./saw_line { SawLine }
import ./stroke { Dye, Stroke, units_per_mm }

// The front is the reverse of what it prints. The back prints a mirrored repeat's other columns.
pub table Face | x_scale: Int {
  front        | -1
  back         | 1
}

const margin = 5 * units_per_mm

// Where an area of the cloth is on this face's template, or the other way round.
pub fn Face.flip(self, area: Area) -> Area {
  if self == :front {
    Area { ..area, left: -area.right - 1, right: -area.left - 1 }
  } else {
    area
  }
}

// The whole of a template, with its margin.
pub fn page_of(carved: Carving, face: Face) -> Area { face.flip(carved.bounds().grown(margin)) }

// Only numbers and fixed words go into the file, so nothing needs escaping.
pub fn svg_for(carved: Carving, dye: Dye, face: Face) -> Text {
  box = page_of(carved, face)
  size = "width='{in_mm(box.width())}mm' height='{in_mm(box.height())}mm'"
  view_box = "{box.left} {box.top} {box.width()} {box.height()}"
  outline = SawLine.of(carved).as_svg(carved.design.cell_size)
  marks = carved.marks().map(mark => element(mark, if mark.dye == dye { "black" } else { "white" }))
  """
    <svg xmlns='http://www.w3.org/2000/svg' {size} viewBox='{view_box}'>
    <title>{dye.label} block, {face.name}</title>
    <clipPath id='block'><path d='{outline}'/></clipPath>
    <g transform='scale({face.x_scale} 1)' stroke-linecap='round' stroke-linejoin='round'>
    <g clip-path='url(#block)'><g transform='translate(0.5 0.5)'>
    {marks.join("\n")}
    </g></g>
    <path d='{outline}' fill='none' stroke='red'/>
    </g>
    </svg>
    """
}

fn element(mark: Stroke, color: Str) -> Text {
  if mark.is_dotted() {
    circles =
      mark.points.map(point => "<circle cx='{point.x}' cy='{point.y}' r='{mark.radius()}'/>")
    return "<g fill='{color}'>{circles.join("")}</g>"
  }

  (tag, fill) = if mark.kind == :shape { ("polygon", color) } else { ("polyline", "none") }
  points = mark.points.map(point => "{point.x},{point.y}").join(" ")
  "<{tag} points='{points}' fill='{fill}' stroke='{color}' stroke-width='{mark.width}'/>"
}

pub fn blocks_to_cut(carved: Carving) -> Text {
  (count, (width, height)) = (carved.dyes.size.with_noun("block", "blocks"), wood_for(carved))
  "{count} of {in_cm(width)} × {in_cm(height)} cm"
}

// Its width and height, in millimeters.
fn wood_for(carved: Carving) -> (Int, Int) {
  // The wood is never smaller than the block: no two corners of the outline are further apart.
  spec corners = carved.outline.flat_map(piece => piece)
  claim every a in corners {
    every b in corners {
      (a.x - b.x) * carved.design.cell_size <= result.0 * units_per_mm
        and (a.y - b.y) * carved.design.cell_size <= result.1 * units_per_mm
    }
  }

  // It's less than a millimeter larger than the block's rectangle.
  claim (result.0 - 1) * units_per_mm < carved.bounds().width()
  claim (result.1 - 1) * units_per_mm < carved.bounds().height()

  box = carved.bounds()
  (box.width().ceil_div(units_per_mm), box.height().ceil_div(units_per_mm))
}

fn in_cm(mm: Int) -> Text { "{mm / 10}.{mm % 10}" }
fn in_mm(units: Int) -> Text { (F64(units) / F64(units_per_mm)).to_fixed(2) }
