import random
import test_tabs { BrowserTab, css, open_tab, wait }
import ./helpers {
  begin_drag, drag, dyes_at, land_finger, open_fresh_cloth, open_with_2_mm_brush, point_to,
  slide_finger, stroke_count,
}

with test_tabs

test "the cloth follows the hand and the wheel, and a stroke far from home lands under the pointer" {
  tab = open_fresh_cloth()
  drag(tab, [(0, 0)])
  tab.press("m")
  drag(tab, [(100, 100), (160, 130)])
  expect dyes_at(tab, [(60, 30), (0, 0)]) == ["madder", "cotton"] and stroke_count(tab) == 1
  tab.scroll_by(css("#cloth"), 64_000.0, 32_050.0)
  tab.click("Indigo")
  drag(tab, [(-70, 90)])
  expect dyes_at(tab, [(60, -20), (-70, 90)]) == ["madder", "indigo"]
}

test "zooming scales the cloth about its middle, and can be put back" {
  tab = open_fresh_cloth()
  drag(tab, [(80, 0)])
  tab.click("Zoom in")
  expect tab.is_visible("125%") and dyes_at(tab, [(100, 0), (80, 0)]) == ["madder", "cotton"]
  for _ in 0..6 { tab.click("Zoom in") }
  expect tab.is_disabled("Zoom in") and dyes_at(tab, [(320, 0)]) == ["madder"]
  drag(tab, [(0, 200)])
  for _ in 0..3 { tab.click("Zoom out") }
  expect dyes_at(tab, [(0, 102)]) == ["madder"]
  tab.click("205%")
  expect tab.is_visible("100%")
}

test "Escape or Undo in the middle of a stroke drops just that stroke" {
  tab = open_fresh_cloth()
  drag(tab, [(0, 0)])
  begin_drag(tab, [(20, 30), (80, 30)])
  tab.press(each("escape", "ctrl+z"))
  point_to(tab, 90, 90)
  tab.pointer_up()
  expect stroke_count(tab) == 1
  tab.press("ctrl+z")
  expect stroke_count(tab) == 0
}

test "the wheel doesn't move the cloth in the middle of a stroke" {
  tab = open_fresh_cloth()
  begin_drag(tab, [(-60, 0), (0, 0)])
  tab.scroll_by(css("#cloth"), 0.0, 100.0)
  tab.pointer_up()
  expect dyes_at(tab, [(-30, 0)]) == ["madder"]
}

test "two fingers zoom and leave no mark, and then one finger draws" {
  tab = open_fresh_cloth()
  tab.finger_down(css("#cloth"), 300, 300)
  tab.finger_down(css("#cloth"), 400, 300, finger: 2)
  tab.finger_move(css("#cloth"), 500, 300, finger: 2)
  tab.finger_up(finger: 2)
  tab.finger_move(css("#cloth"), 320, 320)
  tab.finger_up()
  expect tab.is_visible("200%") and stroke_count(tab) == 0
  tab.tap(css("#cloth"))
  expect stroke_count(tab) == 1
}

test "a pinch may begin with a finger that has just slid, or one that has long held still" {
  (slide, pause) = each((40.0, 0s), (4.0, 1s))
  tab = open_fresh_cloth()
  tab.finger_down(css("#cloth"), 300, 300)
  tab.finger_move(css("#cloth"), 300.0 - slide, 300)
  tab.finger_move(css("#cloth"), 300, 300)
  wait(pause)
  tab.finger_down(css("#cloth"), 400, 300, finger: 2)
  tab.finger_move(css("#cloth"), 500, 300, finger: 2)
  expect tab.is_visible("200%") and stroke_count(tab) == 0
}

test "a hand that brushes the screen doesn't wipe out the stroke that its finger is drawing" {
  tab = open_fresh_cloth()
  tab.finger_down(css("#cloth"), 300, 300)
  tab.finger_move(css("#cloth"), 500, 300)
  wait(1s)
  tab.finger_down(css("#cloth"), 600, 600, finger: 2)
  tab.finger_up(finger: 2)
  tab.finger_up()
  expect stroke_count(tab) == 1
}

test "a hand that slides on the screen doesn't drag the finger's stroke over to itself" {
  tab = open_with_2_mm_brush(repeat: "Straight")
  land_finger(tab, 1, -100, 0)
  slide_finger(tab, 1, 0, 0)
  wait(1s)
  land_finger(tab, 2, 60, 100)
  slide_finger(tab, 2, 80, 100)
  tab.finger_up(finger: 2)
  tab.finger_up()
  expect stroke_count(tab) == 1

  // A trail may stop a little short of its pointer, so this looks along the hand's way too.
  expect dyes_at(tab, [(-50, 0), (70, 100), (80, 100)]) == ["madder", "cotton", "cotton"]
}

type Pointer = finger | mouse

// Makes a gesture along a trail, and runs `meanwhile` before each move once it's well under way.
fn trace_with(tab: BrowserTab, pointer: Pointer, trail: [(Int, Int)], meanwhile: fn()) {
  for i, (x, y) in trail {
    if i == 2 { wait(400ms) }
    if i >= 2 { meanwhile() }
    match (pointer, i) {
      (:finger, 0) => land_finger(tab, 1, x, y)
      (:finger, _) => slide_finger(tab, 1, x, y)
      (:mouse, 0) => begin_drag(tab, [(x, y)])
      (:mouse, _) => point_to(tab, x, y)
    }
  }

  if pointer == :finger { tab.finger_up() } else { tab.pointer_up() }
}

test "whatever stray touches do, a gesture saves just the design that it would have without them" {
  set_time_limit(120s)
  (tool, pointer, seed) = each(
    ("Brush", Pointer.finger, 1),
    ("Shape", Pointer.finger, 2),
    ("Dots", Pointer.mouse, 3),
    ("Eraser", Pointer.mouse, 4),
  )
  var rng = random.new(seed)
  trail = [(-100, 0), (0, 0)] + List.filled_by(3, _ => (rng.between(-99, 99), rng.between(-99, 99)))
  tab = open_tab("/")
  tab.click(tool)
  trace_with(tab, pointer, trail, () => {})
  undisturbed = tab.stored(:unsent, "design")
  tab.click("Undo")
  expect tab.stored(:unsent, "design") != undisturbed

  // Each stray lands, slides, and lifts in its turn, and the last outlasts the gesture.
  var stray = 1
  trace_with(tab, pointer, trail, () => {
    stray += 1
    land_finger(tab, stray, rng.between(-200, 200), rng.between(-200, 200))
    slide_finger(tab, stray, rng.between(-200, 200), rng.between(-200, 200))
    if stray > 2 { tab.finger_up(finger: stray - 1) }
  })

  slide_finger(tab, stray, 0, 0)
  tab.finger_up(finger: stray)
  expect tab.stored(:unsent, "design") == undisturbed
}

test "an interrupted touch leaves no mark" {
  tab = open_fresh_cloth()
  tab.finger_down(css("#cloth"), 300, 300)
  tab.finger_move(css("#cloth"), 400, 300)
  expect stroke_count(tab) == 1
  tab.cancel_touch()
  expect stroke_count(tab) == 0
}
