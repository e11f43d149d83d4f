// What the pointer is doing on the cloth. Nothing reaches the design until a gesture ends well.
import ../rules/area { Area }
import ../rules/camera { Camera }
import ../rules/curve { stroke_through }
import ../rules/design { Design }
import ../rules/stroke { Kind, distance }
import ../rules/tiling { Point }
import ./studio
import ./toolbox

type Gesture = idle | drawing(kind: Kind, trail: List<Point>)

// A pointer has to move this many pixels to lengthen its trail, which hides a hand's tremor.
const trail_gap = 3.0

pub var lens = Camera {}
var gesture = Gesture.idle

// The press that began the gesture.
var owner = PointerEvent {}

// The design, with the stroke that's still being drawn.
pub live draft = with_wet_stroke(studio.current, @gesture)

fn with_wet_stroke(take drawing: Design, current: Gesture) -> Design {
  if current is :drawing(kind, trail) {
    points = trail.map(point => drawing.from_cloth(point))
    drawing.add(stroke_through(points, kind, toolbox.dye, toolbox.width))
  }

  drawing
}

pub fn press(event: PointerEvent) {
  if @gesture is not :idle or event.button != 0 { return }
  kind = toolbox.tool.kind else return
  @owner = event
  @gesture = :drawing(kind, [@lens.point_under(event.x, event.y)])
}

pub fn move(event: PointerEvent) {
  if event.id != @owner.id { return }
  point = @lens.point_under(event.x, event.y)
  gap = trail_gap / @lens.zoom
  if edit @gesture is :drawing(_, trail) and distance(trail[trail.size - 1], point) >= gap {
    trail.push(point)
  }
}

pub fn lift(event: PointerEvent) {
  if event.id != @owner.id { return }
  studio.commit(@draft)
  @gesture = :idle
}

pub fn abandon() { @gesture = :idle }

pub fn resize(width: F64, height: F64) { @lens = Camera { ..@lens, width, height } }

// When the repeat changes, the home copy stays put and distant ones fly about.
pub fn keep_home_in_view() {
  origin = studio.current.origin
  if @lens.area().overlaps(Area.around([origin])) { return }
  @lens = Camera { ..@lens, x: F64(origin.x), y: F64(origin.y) }
}
