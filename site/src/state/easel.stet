// What the pointer is doing on the cloth. Nothing reaches the design until a gesture ends well.
import ../rules/area { Area }
import ../rules/camera { Camera }
import ../rules/curve { between, stroke_through, whole }
import ../rules/design { Design }
import ../rules/stroke { Kind, Stroke, distance }
import ../rules/tiling { Point }
import ./studio
import ./toolbox

type Gesture =
  | idle
  | drawing(kind: Kind, trail: List<Point>)
  | erasing(last: Point, rubbed: List<Stroke>)

// A pointer has to move this many pixels to lengthen its trail, which hides a hand's tremor.
const trail_gap = 3.0

// The eraser finds a stroke that's within this many pixels.
const eraser_reach = 5.0

pub var lens = Camera {}
var gesture = Gesture.idle

// The press that began the gesture.
var owner = PointerEvent {}

// Where the pointer is while it's over the canvas.
var hover: PointerEvent? = none

// The strokes that the eraser is about to take.
pub live doomed: List<Stroke> = match (@gesture, @hover) {
  (:erasing(_, rubbed), _) => rubbed
  (:idle, some(event)) if toolbox.tool == :eraser => strokes_along(point_of(event), point_of(event))
  else => []
}

// The design, with the stroke that's still being drawn.
pub live draft = with_wet_stroke(studio.current, @gesture)

fn with_wet_stroke(take drawing: Design, current: Gesture) -> Design {
  if current is :drawing(kind, trail) {
    points = trail.map(point => drawing.from_cloth(point))
    drawing.add(stroke_through(points, kind, toolbox.dye, toolbox.width))
  }

  drawing
}

pub fn press(event: PointerEvent) {
  if @gesture is not :idle or event.button != 0 { return }
  @owner = event
  point = point_of(event)
  @gesture = match toolbox.tool.kind {
    some(kind) => :drawing(kind, [point])
    none => :erasing(point, strokes_along(point, point))
  }
}

pub fn move(event: PointerEvent) {
  @hover = event
  if event.id != @owner.id { return }
  point = point_of(event)
  match @gesture {
    :drawing(kind, trail) if distance(trail[trail.size - 1], point) * @lens.zoom >= trail_gap => {
      @gesture = :drawing(kind, trail + [point])
    }
    :erasing(last, rubbed) => {
      more = strokes_along(last, point).filter(found => not rubbed.has(found))
      @gesture = :erasing(point, rubbed + more)
    }
    else => {}
  }
}

pub fn lift(event: PointerEvent) {
  if event.id != @owner.id { return }
  if @gesture is :erasing(_, _) { studio.erase(@doomed) } else { studio.commit(@draft) }
  @gesture = :idle
  @hover = none
}

pub fn leave() { @hover = none }

pub fn abandon() { @gesture = :idle }

fn point_of(event: PointerEvent) -> Point { @lens.point_under(event.x, event.y) }

// The topmost stroke at each spot on the way, so that a quick swipe doesn't jump over a thin line.
fn strokes_along(from: Point, to: Point) -> List<Stroke> {
  reach = eraser_reach / @lens.zoom
  steps = 1 + whole(distance(from, to) / reach)
  var found = List<Stroke>()
  for step in 1..=steps {
    spot = studio.current.from_cloth(between(from, to, F64(step) / F64(steps)))
    top = studio.current.stroke_at(spot, whole(reach)) else continue
    if not found.has(top) { found.push(top) }
  }

  found
}

pub fn resize(width: F64, height: F64) { @lens = Camera { ..@lens, width, height } }

// When the repeat changes, the home copy stays put and distant ones fly about.
pub fn keep_home_in_view() {
  origin = studio.current.origin
  if @lens.area().overlaps(Area.around([origin])) { return }
  @lens = Camera { ..@lens, x: F64(origin.x), y: F64(origin.y) }
}
