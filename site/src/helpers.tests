// Steps and questions that the page tests share. A position on the cloth is in pixels from the
// canvas's middle. At first a tile is 320 pixels wide, and the home tile is centered there.
import math { tau }
import test_tabs { BrowserTab, TestColor, css, open_blank_tab, open_tab }
import ./rules/numbers { rounded }

with test_tabs

// The name of the dye that a color is close to.
pub fn name_of(color: TestColor) -> Text {
  known = [
    ("indigo", 39, 64, 110), ("madder", 178, 58, 46), ("turmeric", 226, 165, 38),
    ("cotton", 244, 236, 218),
    ("cotton", 236, 220, 184),  // The block in the middle of the view is tinted.
    ("cotton", 234, 224, 203),  // In the print, it is this dark where two threads cross.
  ]

  for (name, r, g, b) in known {
    if (color.r - r).abs() + (color.g - g).abs() + (color.b - b).abs() < 24 { return name }
  }

  "rgb({color.r} {color.g} {color.b})"
}

// A tab measures from the canvas's top left corner.
fn on_canvas(tab: BrowserTab, x: Int, y: Int) -> (F64, F64) {
  box = tab.bounding_box(css("#cloth"))
  (box.width / 2.0 + F64(x), box.height / 2.0 + F64(y))
}

pub fn dyes_at(tab: BrowserTab, spots: [(Int, Int)]) -> List<Text> {
  spots.map(((x, y)) => {
    (left, top) = on_canvas(tab, x, y)
    name_of(tab.color_at(css("#cloth"), left, top))
  })
}

pub fn open_fresh_cloth() -> BrowserTab {
  tab = open_tab("/")
  tab.click("Fresh cloth")
  tab
}

// There's room here for the next copy on every side.
pub fn open_wide_window(pixel_ratio: F64 = 1.0) -> BrowserTab {
  tab = open_blank_tab()
  tab.resize(1440, 900, pixel_ratio: pixel_ratio)
  tab.visit("/")
  tab
}

pub fn open_wide_fresh_cloth(repeat: Str = "Half drop") -> BrowserTab {
  tab = open_wide_window()
  for control in ["Fresh cloth", repeat] { tab.click(control) }
  tab
}

// At 100%, its lines are 4 pixels thick.
pub fn open_with_2_mm_brush(repeat: Str = "Half drop") -> BrowserTab {
  tab = open_fresh_cloth()
  tab.click(repeat)
  tab.type("Width", "8")
  tab
}

pub fn point_to(tab: BrowserTab, x: Int, y: Int) {
  (left, top) = on_canvas(tab, x, y)
  tab.point_at(css("#cloth"), left, top)
}

// Presses and drags, and keeps the button down.
pub fn begin_drag(tab: BrowserTab, trail: [(Int, Int)]) {
  point_to(tab, trail[0].0, trail[0].1)
  tab.pointer_down()
  for (x, y) in trail[1..] { point_to(tab, x, y) }
}

pub fn drag(tab: BrowserTab, trail: [(Int, Int)]) {
  begin_drag(tab, trail)
  tab.pointer_up()
}

// Leaves the madder brush in hand.
pub fn fill(tab: BrowserTab, dye: Str, outline: [(Int, Int)]) {
  for control in ["Shape", dye] { tab.click(control) }
  drag(tab, outline)
  for control in ["Brush", "Madder red"] { tab.click(control) }
}

// It's round the canvas's middle, and ends where it began.
pub fn oval(half_width: F64, half_height: F64) -> List<(Int, Int)> {
  List.filled_by(13, i => {
    angle = tau * F64(i) / 12.0
    (rounded(half_width * angle.cos()), rounded(half_height * angle.sin()))
  })
}

pub fn land_finger(tab: BrowserTab, finger: Int, x: Int, y: Int) {
  (left, top) = on_canvas(tab, x, y)
  tab.finger_down(css("#cloth"), left, top, finger: finger)
}

pub fn slide_finger(tab: BrowserTab, finger: Int, x: Int, y: Int) {
  (left, top) = on_canvas(tab, x, y)
  tab.finger_move(css("#cloth"), left, top, finger: finger)
}

pub fn stroke_count(tab: BrowserTab) -> Int? {
  tab.name_of(css("#cloth")).words().list().filter_map(word => word.to_int()).first()
}
