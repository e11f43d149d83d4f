// The SVG figures that both the plan and the template sheets have.
import ../rules/stroke { Stroke }

// It points up, and is centered on the origin.
pub view Arrow() {
  <polygon points="0,-24 14,-2 4,-2 4,24 -4,24 -4,-2 -14,-2"/>
}

// Dots are tiny steps of a round pen, which print many times faster than a circle for each.
pub view StrokePath(drawn: Stroke, color: Literal) {
  points = drawn.points.map(point => "{point.x},{point.y}")
  route = if drawn.is_dotted() {
    points.map(point => "M{point}h0.01").join("")
  } else {
    "M{points.join(" ")}{if drawn.is_filled() { "Z" } else { "" }}"
  }

  <path
    d={route}
    fill={if drawn.is_filled() { color } else { "none" }}
    stroke={color}
    stroke-width={drawn.width}
  />
}
