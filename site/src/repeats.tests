import test_tabs { css }
import ./helpers {
  drag, dyes_at, fill, open_fresh_cloth, open_wide_fresh_cloth, open_wide_window, oval,
  stroke_count,
}

with test_tabs

test "each repeat puts the next column's copy in its own place" {
  tab = open_fresh_cloth()
  tab.click("Mirrored")
  drag(tab, [(50, 30)])
  spots = [(370, 30), (370, 190), (269, 30), (269, -31)]
  for i, repeat in ["Straight", "Half drop", "Mirrored", "Rotated"] {
    tab.click(repeat)
    expect dyes_at(tab, spots)
      == List<Text>.filled_by(4, spot => if spot == i { "madder" } else { "cotton" })
  }
}

test "a larger repeat spreads the copies, and sliding to it is one step to undo" {
  tab = open_fresh_cloth()
  drag(tab, [(0, 100)])
  tab.type("Size", "9")
  tab.type("Size", "10")
  expect tab.is_visible("20 cm")
  expect dyes_at(tab, [(0, 100), (0, -300), (0, -220)]) == ["madder", "madder", "cotton"]
  tab.click("Undo")
  expect tab.is_visible("16 cm") and dyes_at(tab, [(0, -220)]) == ["madder"]
  tab.type("Size", "5")
  expect tab.is_disabled("Redo")
  tab.click("Undo")
  expect tab.is_visible("16 cm") and dyes_at(tab, [(0, -220)]) == ["madder"]
}

test "a change of repeat or size brings the view back to the drawing only if that's out of view" {
  tab = open_wide_fresh_cloth(repeat: "Straight")
  drag(tab, [(0, 0)])
  tab.scroll_by(css("#cloth"), 3000.0, 0.0)
  expect dyes_at(tab, [(0, 0), (200, 0)]) == ["cotton", "madder"]
  tab.click("Half drop")
  expect dyes_at(tab, [(0, 0), (200, 0)]) == ["madder", "cotton"]
  tab.scroll_by(css("#cloth"), 100.0, 0.0)
  tab.type("Size", "10")
  expect tab.is_visible("20 cm") and dyes_at(tab, [(0, 0), (-100, 0)]) == ["cotton", "madder"]
}

test "a drawing that's begun in a turned column stays upright when the repeat changes" {
  tab = open_fresh_cloth()
  tab.click("Rotated")
  drag(tab, [(320, -60), (320, 60)])
  tab.click("Indigo")
  drag(tab, [(320, -60)])
  tab.click("Straight")
  expect dyes_at(tab, [(320, -60), (320, 60)]) == ["indigo", "madder"]
}

test "choosing the repeat that's already chosen doesn't lose a stroke that was undone" {
  tab = open_fresh_cloth()
  tab.click("Mirrored")
  for spot in [(0, 0), (0, 320), (20, 320)] { drag(tab, [spot]) }
  tab.click("Undo")
  tab.click("Mirrored")
  expect tab.is_enabled("Redo")
}

test "a tail that's brushed from the next elephant's rump, or up to it, stays on every rump" {
  set_time_limit(120s)
  tail: List<(Int, Int)> = [(210, -160), (145, -160)]

  // Each step leads from that elephant to the one in the column before.
  (trail, is_resized, step) =
    each((tail, true, (-560, 280)), (tail, false, (-320, 0)), (tail.reversed(), true, (-560, 280)))
  tab = open_wide_window()
  drag(tab, trail)
  tab.click("Joins")
  if is_resized { tab.type("Size", "14") } else { tab.click("Straight") }
  for (x, y) in [(0, 0), step] {
    expect dyes_at(tab, [(x + 217, y - 160), (x + 208, y - 160), (x + 147, y - 160)])
      == ["indigo", "madder", "madder"]
  }

  // Nothing floats beside the lotus.
  if is_resized { expect dyes_at(tab, [(320 + 180, -160 - 160)]) == ["cotton"] }
}

test "on a dyed ground, a dot in the middle of the next circle stays in the middle of every one" {
  set_time_limit(120s)
  tab = open_wide_fresh_cloth()
  tab.click("Joins")
  fill(tab, "Indigo", [(-400, -300), (400, -300), (400, 300), (-400, 300)])
  fill(tab, "Turmeric", oval(80.0, 80.0))
  drag(tab, [(320, 160)])
  is_resized = each(true, false)
  if is_resized { tab.type("Size", "10") } else { tab.click("Straight") }
  for (x, y) in [(320, 160), if is_resized { (-80, -40) } else { (0, 160) }] {
    expect dyes_at(tab, [(x, y), (x - 70, y), (x + 70, y), (x, y - 70), (x, y + 70)])
      == ["madder", "turmeric", "turmeric", "turmeric", "turmeric"]
  }
}

test "a line from one circle to the next stays with the circle that was drawn on last" {
  set_time_limit(120s)
  tab = open_wide_fresh_cloth(repeat: "Straight")
  tab.click("Joins")
  fill(tab, "Indigo", oval(80.0, 80.0))
  drag(tab, each([(60, 0), (260, 0)], [(260, 0), (60, 0)]))
  tab.type("Size", "14")
  expect dyes_at(tab, [(0, 0), (-70, 0), (60, 0), (260, 0), (-150, 0)])
    == ["indigo", "indigo", "madder", "madder", "cotton"]
}

test "a butterfly stays whole through a look at Straight, and drawing and erasing in Mirrored" {
  set_time_limit(120s)
  tab = open_wide_fresh_cloth(repeat: "Mirrored")
  tab.click("Joins")
  fill(tab, "Indigo", [(60, -60), (160, -60), (160, 60), (60, 60)])
  wings = [(100, 30), (155, 30), (165, 30), (220, 30)]
  expect dyes_at(tab, wings).all(dye => dye == "indigo")
  for control in ["Straight", "Mirrored"] { tab.click(control) }
  expect dyes_at(tab, wings).all(dye => dye == "indigo")
  for (control, count) in [("Turmeric", 2), ("Eraser", 1)] {
    tab.click(control)
    drag(tab, [(110, 0)])
    expect stroke_count(tab) == count and dyes_at(tab, wings).all(dye => dye == "indigo")
  }

  // An eraser that takes nothing is only another look.
  tab.click("Straight")
  drag(tab, [(-60, 100)])
  tab.click("Mirrored")
  expect dyes_at(tab, wings).all(dye => dye == "indigo")
}
