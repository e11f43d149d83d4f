import test_tabs { BrowserTab }
import ./helpers { drag, dyes_at, open_fresh_cloth, point_to, stroke_count }

with test_tabs

fn open_two_lines(repeat: Str) -> BrowserTab {
  tab = open_fresh_cloth()
  tab.click(repeat)
  drag(tab, [(20, 30), (80, 30)])
  drag(tab, [(20, 70), (80, 70)])
  tab.click("Eraser")
  tab
}

test "erasing another copy of a stroke erases them all, and nothing else" {
  set_time_limit(120s)
  (repeat, x, y) = each(
    ("Straight", 370, 30),
    ("Half drop", 370, 190),
    ("Mirrored", 270, 30),
    ("Rotated", 270, -30),
  )
  tab = open_two_lines(repeat)
  drag(tab, [(x, y)])
  expect dyes_at(tab, [(x, y), (50, 30), (50, -290), (50, 70)])
    == ["cotton", "cotton", "cotton", "madder"]
}

test "a quick swipe takes every line that it crosses, as one step" {
  tab = open_two_lines("Straight")
  drag(tab, [(50, 0), (50, 120)])
  expect stroke_count(tab) == 0
  tab.click("Undo")
  expect stroke_count(tab) == 2
}

test "rubbing bare cloth isn't a step to undo" {
  tab = open_two_lines("Straight")
  drag(tab, [(-80, -80)])
  tab.click("Undo")
  expect stroke_count(tab) == 1
}

test "the eraser fades every copy of what it's over, until it leaves" {
  tab = open_two_lines("Straight")
  point_to(tab, 50, 30)
  expect dyes_at(tab, [(370, 30)])[0].starts_with("rgb") and dyes_at(tab, [(370, 70)]) == ["madder"]
  tab.hover("Undo")
  expect dyes_at(tab, [(370, 30)]) == ["madder"]
}

test "erasing a detail leaves what's under it, and picking a dye puts the eraser down" {
  tab = open_two_lines("Straight")
  tab.click("Indigo")
  drag(tab, [(50, 30)])
  expect dyes_at(tab, [(50, 30)]) == ["indigo"]
  tab.click("Eraser")
  drag(tab, [(50, 30), (51, 30)])
  expect dyes_at(tab, [(50, 30)]) == ["madder"]
}
