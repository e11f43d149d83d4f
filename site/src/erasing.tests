import test_tabs { BrowserTab, css, open_tab }
import ./helpers { drag, dyes_at, open_fresh_cloth, open_with_2_mm_brush, point_to, stroke_count }

with test_tabs

fn open_two_lines(repeat: Str) -> BrowserTab {
  tab = open_fresh_cloth()
  tab.click(repeat)
  drag(tab, [(20, 30), (80, 30)])
  drag(tab, [(20, 70), (80, 70)])
  tab.click("Eraser")
  tab
}

test "erasing another copy of a stroke erases them all, and nothing else" {
  set_time_limit(120s)
  (repeat, x, y) = each(
    ("Straight", 370, 30),
    ("Half drop", 370, 190),
    ("Mirrored", 270, 30),
    ("Rotated", 270, -30),
  )
  tab = open_two_lines(repeat)
  drag(tab, [(x, y)])
  expect dyes_at(tab, [(x, y), (50, 30), (50, -290), (50, 70)])
    == ["cotton", "cotton", "cotton", "madder"]
}

test "a quick swipe takes every line that it crosses, as one step" {
  tab = open_two_lines("Straight")
  drag(tab, [(50, 0), (50, 120)])
  expect stroke_count(tab) == 0
  tab.click("Undo")
  expect stroke_count(tab) == 2
}

test "rubbing bare cloth isn't a step to undo" {
  tab = open_two_lines("Straight")
  drag(tab, [(-80, -80)])
  tab.click("Undo")
  expect stroke_count(tab) == 1
}

test "the eraser fades every copy of what it's over, until it leaves" {
  tab = open_two_lines("Straight")
  point_to(tab, 50, 30)
  expect dyes_at(tab, [(370, 30)])[0].starts_with("rgb") and dyes_at(tab, [(370, 70)]) == ["madder"]
  tab.hover("Undo")
  expect dyes_at(tab, [(370, 30)]) == ["madder"]
}

test "erasing a detail leaves what's under it, and picking a dye puts the eraser down" {
  tab = open_two_lines("Straight")
  tab.click("Indigo")
  drag(tab, [(50, 30)])
  expect dyes_at(tab, [(50, 30)]) == ["indigo"]
  tab.click("Eraser")
  drag(tab, [(50, 30), (51, 30)])
  expect dyes_at(tab, [(50, 30)]) == ["madder"]
}

// A madder line, and a later one that's within the eraser's reach of its middle.
fn open_close_lines(repeat: Str = "Half drop", second_dye: Str = "Indigo") -> BrowserTab {
  tab = open_with_2_mm_brush(repeat: repeat)
  drag(tab, [(-50, 0), (50, 0)])
  tab.click(second_dye)
  drag(tab, [(-50, 6), (50, 6)])
  tab.click("Eraser")
  tab
}

test "of two close lines, the one that's pointed at fades and then goes" {
  tab = open_close_lines()
  point_to(tab, 0, 0)
  hovered = dyes_at(tab, [(30, 0), (30, 6)])
  expect hovered[0].starts_with("rgb") and hovered[1] == "indigo"
  drag(tab, [(0, 0)])
  expect dyes_at(tab, [(30, 0), (30, 6)]) == ["cotton", "indigo"]
}

test "the same one of two close lines goes when the next copy is pointed at" {
  set_time_limit(120s)
  (repeat, y) = each(("Half drop", 160), ("Straight", 0), ("Mirrored", 0), ("Rotated", 0))
  tab = open_close_lines(repeat: repeat)
  drag(tab, [(320, y)])
  expect dyes_at(tab, [(30, 0), (350, y), (-290, y), (30, 6)])
    == ["cotton", "cotton", "cotton", "indigo"]
  expect stroke_count(tab) == 1
}

test "a line of bare cotton doesn't take a click that's on the line beside it" {
  tab = open_close_lines(second_dye: "Bare cotton")
  drag(tab, [(0, 0)])
  expect dyes_at(tab, [(30, 0)]) == ["cotton"] and stroke_count(tab) == 1
}

test "a click on the lotus's turmeric petal takes it, and not the madder one above" {
  tab = open_tab("/")
  tab.click("Eraser")
  expect dyes_at(tab, [(104, -121), (102, -141)]) == ["turmeric", "madder"]
  drag(tab, [(104, -121)])
  expect dyes_at(tab, [(104, -121), (102, -141)]) == ["cotton", "madder"]
  expect stroke_count(tab) == 46
}

test "a swipe beside a line takes it off a shape, and a click further off takes the shape" {
  tab = open_with_2_mm_brush()
  tab.click("Indigo")
  tab.click("Shape")
  drag(tab, [
    (-60, -60), (0, -60), (60, -60), (60, 0), (60, 60), (0, 60), (-60, 60), (-60, 0), (-60, -60),
  ])
  tab.click("Turmeric")
  tab.click("Brush")
  drag(tab, [(-40, 0), (40, 0)])
  tab.click("Eraser")
  drag(tab, [(-20, 5), (20, -5)])
  expect dyes_at(tab, [(30, 0), (0, 30)]) == ["indigo", "indigo"] and stroke_count(tab) == 1
  tab.click("Undo")
  drag(tab, [(0, 30)])
  expect dyes_at(tab, [(30, 0), (0, 30)]) == ["turmeric", "cotton"] and stroke_count(tab) == 1
}

test "a click on bare cloth takes a line within five pixels, and otherwise isn't a step" {
  tab = open_close_lines()
  drag(tab, [(0, -9)])
  expect stroke_count(tab) == 2
  tab.click("Undo")
  expect stroke_count(tab) == 1
  tab.click("Redo")
  drag(tab, [(0, -4)])
  expect dyes_at(tab, [(30, 0), (30, 6)]) == ["cotton", "indigo"]
}

test "a single click with the shape tool is a dot, which a later line beside it doesn't outrank" {
  tab = open_with_2_mm_brush()
  tab.click("Shape")
  drag(tab, [(0, 0)])
  tab.click("Indigo")
  tab.click("Brush")
  drag(tab, [(-50, 6), (50, 6)])
  tab.click("Eraser")
  drag(tab, [(0, 0)])
  expect dyes_at(tab, [(0, 0), (0, 6)]) == ["cotton", "indigo"]
}

test "both dots of a double click go together, whichever tool made them" {
  set_time_limit(120s)
  tab = open_close_lines()
  for tool in ["Brush", "Shape", "Dots"] {
    tab.click(tool)
    for _ in 0..2 { drag(tab, [(340, 100)]) }
    expect stroke_count(tab) == 4
    tab.click("Eraser")
    drag(tab, [(340, 100)])
    expect stroke_count(tab) == 2
  }
}

test "a quick swipe takes a thin line that has a later one close beside it" {
  tab = open_fresh_cloth()
  tab.type("Width", "4")
  drag(tab, [(-50, 0), (50, 0)])
  tab.click("Indigo")
  drag(tab, [(-50, 3), (50, 3)])
  tab.click("Eraser")
  drag(tab, [(0, -20), (0, 25)])
  expect stroke_count(tab) == 0
}

test "at 400%, the eraser takes a line that's 3 pixels away, and not one that's 8 away" {
  tab = open_with_2_mm_brush(repeat: "Straight")
  drag(tab, [(-50, 0), (50, 0)])
  for _ in 0..7 { tab.click("Zoom in") }
  expect tab.is_visible("400%")
  tab.click("Eraser")
  drag(tab, [(0, 16)])
  expect stroke_count(tab) == 1
  drag(tab, [(0, 11)])
  expect stroke_count(tab) == 0
}

test "the eraser reaches five pixels past either edge of a line, at every step of the zoom" {
  set_time_limit(120s)
  side = each(-1.0, 1.0)
  tab = open_with_2_mm_brush(repeat: "Straight")
  drag(tab, [(-50, 0), (50, 0)])
  tab.click("Eraser")
  for _ in 0..7 { tab.click("Zoom out") }
  box = tab.bounding_box(css("#cloth"))
  for step in 0..=13 {
    if step > 0 { tab.click("Zoom in") }
    percent = min(25.0 * 1.25.pow(F64(step)), 400.0)
    expect tab.is_visible("{percent.to_fixed(0)}%")

    // The cloth is measured in quarter millimeters, so the reach may be out by one of those.
    unit = percent / 200.0
    edge = box.height / 2.0 + unit * (0.5 + 4.0 * side)
    for (gap, left) in [(5.1 + unit, 1), (4.9 - unit, 0)] {
      tab.point_at(css("#cloth"), box.width / 2.0, edge + gap * side)
      tab.pointer_down()
      tab.pointer_up()
      expect (step, stroke_count(tab)) == (step, some(left))
    }

    tab.click("Undo")
  }
}
