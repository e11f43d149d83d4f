// What the pointer is doing on the cloth. Nothing reaches the design until a gesture ends well.
import extra/gestures
import ../rules/curve { stroke_through }
import ../rules/numbers { rounded }
import ../rules/second_pointer { Meaning, Progress, meaning_of }
import ../rules/stroke { Kind, Stroke, distance }
import ../rules/tiling { Point }
import ./studio
import ./toolbox
import ./viewport

type Gesture =
  | idle
  | drawing(kind: Kind, trail: List<Point>)
  | erasing(last: Point, rubbed: List<Stroke>)
  | panning

const main_button = 0
const middle_button = 1

// A pointer has to move this many pixels to lengthen its trail, which hides a hand's tremor.
const trail_gap = 3.0

// The eraser finds a stroke that's within this many pixels.
const eraser_reach = 5.0

var pointers = gestures.Pointers.new()
var gesture = Gesture.idle

// How the pointer that began the gesture landed.
var owner = PointerEvent {}

// Where the pointer is while it's over the canvas.
var hover: PointerEvent? = none

pub live is_idle = @gesture is :idle

// These take as long to work out as the strokes are long, so they're kept from move to move.
live layers = studio.current.layers()

// The strokes that the eraser is about to take.
pub live doomed: List<Stroke> = match (@gesture, @hover) {
  (:erasing(_, rubbed), _) => rubbed
  (:idle, some(event)) if toolbox.tool == :eraser => strokes_along(point_of(event), point_of(event))
  else => []
}

// The stroke that's still being drawn.
pub live wet = stroke_of(@gesture)

fn stroke_of(current: Gesture) -> Stroke? {
  :drawing(kind, trail) = current else return none
  points = trail.map(point => studio.current.from_cloth(point))
  stroke_through(points, kind, toolbox.dye, toolbox.width)
}

pub fn press(event: PointerEvent) {
  if event.button != main_button and event.button != middle_button { return }
  meaning = if @is_idle {
    Meaning.new_gesture
  } else {
    meaning_of(event, @owner, progress_at(event))
  }

  match meaning {
    :new_gesture => {
      @pointers = gestures.Pointers.new()
      @pointers.press(event)
      @owner = event
      @gesture = gesture_begun_by(event)
    }
    :pinch => {
      @pointers.press(event)
      @gesture = :panning
    }
    :stray => {}
  }
}

fn progress_at(event: PointerEvent) -> Progress {
  var furthest = 0.0
  if @gesture is :drawing(_, trail) {
    for point in trail { furthest = max(furthest, distance(trail[0], point)) }
  }

  Progress {
    ms: rounded(event.time_stamp - @owner.time_stamp),
    pixels: rounded(furthest * viewport.lens.zoom),
  }
}

fn gesture_begun_by(event: PointerEvent) -> Gesture {
  point = point_of(event)
  if event.button == middle_button or toolbox.tool == :move { return :panning }
  if toolbox.tool.kind is some(kind) { return :drawing(kind, [point]) }
  :erasing(point, strokes_along(point, point))
}

pub fn move(event: PointerEvent) {
  @hover = event
  if @pointers.move(event) is some(motion) and @gesture is :panning { viewport.follow(motion) }
  if event.id != @owner.id { return }
  point = point_of(event)
  match @gesture {
    :drawing(kind, trail)
        if distance(trail[trail.size - 1], point) * viewport.lens.zoom >= trail_gap => {
      @gesture = :drawing(kind, trail + [point])
    }
    :erasing(last, rubbed) => {
      more = strokes_along(last, point).filter(found => not rubbed.has(found))
      @gesture = :erasing(point, rubbed + more)
    }
    else => {}
  }
}

pub fn lift(event: PointerEvent) {
  if event.id == @owner.id {
    if @gesture is :erasing(_, _) {
      studio.erase(@doomed)
    } else if @wet is some(drawn) {
      studio.draw(drawn)
    }
  }

  release(event)
}

// The gesture ends when the last of its pointers has gone.
pub fn release(event: PointerEvent) {
  @hover = none
  @pointers.cancel(event)
  if @pointers.count() == 0 { @gesture = :idle }
}

// The cloth holds still under a stroke, which would otherwise be dragged across it.
pub fn scroll(motion: gestures.Motion) {
  if @is_idle { viewport.follow(motion) }
}

pub fn leave() { @hover = none }

pub fn abandon() { @gesture = :idle }

fn point_of(event: PointerEvent) -> Point { viewport.lens.point_under(event.x, event.y) }

fn strokes_along(from: Point, to: Point) -> List<Stroke> {
  reach = eraser_reach / viewport.lens.zoom
  drawing = studio.current
  @layers.rubbed(drawing.from_cloth(from), drawing.from_cloth(to), rounded(reach))
}
