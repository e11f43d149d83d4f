import test_tabs { css, open_blank_tab, open_tab, role, wait }
import ./helpers {
  begin_drag, drag, dyes_at, open_fresh_cloth, open_wide_fresh_cloth, open_wide_window,
  stroke_count,
}

with test_tabs

test "a stroke shows in every repeat before the button is let go" {
  tab = open_fresh_cloth()
  begin_drag(tab, [(20, 30), (80, 30)])
  expect dyes_at(tab, [(50, 30), (50, -290), (370, 190), (-270, -130)]).all(dye => dye == "madder")
  expect dyes_at(tab, [(370, 30), (50, 40)]) == ["cotton", "cotton"]
  tab.pointer_up()
  expect stroke_count(tab) == 1 and dyes_at(tab, [(370, 190)]) == ["madder"]
}

test "a shape is filled, bare cotton carves into it, and dots leave gaps" {
  tab = open_fresh_cloth()
  tab.click("Shape")
  tab.click("Indigo")
  drag(tab, [(-80, -80), (80, -80), (80, 80), (-80, 80)])
  tab.click("Dots")
  tab.click("Bare cotton")
  tab.type("Width", "40")
  expect tab.is_visible("10 mm")
  drag(tab, [(-38, 0), (50, 0)])
  expect dyes_at(tab, [(0, 0), (0, 7), (19, 0), (38, 0), (0, 40)])
    == ["cotton", "cotton", "indigo", "cotton", "indigo"]
}

test "a click leaves a dot with any tool" {
  tab = open_fresh_cloth()
  for i, tool in ["Brush", "Shape", "Dots"] {
    tab.click(tool)
    drag(tab, [(i * 30, 0)])
    expect dyes_at(tab, [(i * 30, 0)]) == ["madder"]
  }
}

test "a stroke and a fresh cloth can each be undone and redone" {
  tab = open_fresh_cloth()
  drag(tab, [(0, 80), (9, 80)])
  tab.click("Undo")
  expect stroke_count(tab) == 0
  tab.click("Undo")
  expect dyes_at(tab, [(30, 60)]) == ["indigo"] and tab.is_disabled("Undo")
  tab.click("Redo")
  tab.click("Redo")
  expect dyes_at(tab, [(4, 80), (30, 60)]) == ["madder", "cotton"] and tab.is_disabled("Redo")
}

test "Undo holds 100 steps" {
  set_time_limit(240s)
  tab = open_wide_fresh_cloth()
  for i in 0..101 { drag(tab, [(i % 11 * 12 - 60, i / 11 * 12 - 60)]) }
  expect stroke_count(tab) == 101
  for _ in 0..100 { tab.click("Undo") }
  expect tab.is_disabled("Undo") and stroke_count(tab) == 1
}

test "nothing that leaves the cloth as it was is a step, or costs what could be redone" {
  set_time_limit(120s)
  repeat = each("Straight", "Half drop", "Mirrored", "Rotated")
  tab = open_fresh_cloth()
  tab.click(repeat)
  for spot in [(0, 0), (0, 320), (20, 320)] { drag(tab, [spot]) }
  tab.click("Undo")
  for control in [repeat, "Indigo", "Joins", "100%", "Blocks", "Draw"] { tab.click(control) }
  tab.type("Size", "8")
  for tool in ["Eraser", "Move"] {
    tab.click(tool)
    drag(tab, [(80, 80), (90, 90)])
  }

  tab.click("Redo")
  expect stroke_count(tab) == 3
  for _ in 0..2 { tab.click("Undo") }
  expect stroke_count(tab) == 1
}

test "the drawing outlasts a reload, and Undo can't erase another tab's work" {
  set_time_limit(120s)
  tab = open_fresh_cloth()
  drag(tab, [(0, 0)])
  other = open_tab("/")
  drag(other, [(60, 60)])
  wait(1s)
  expect stroke_count(tab) == 2 and tab.is_disabled("Undo")
  tab.reload()
  expect dyes_at(tab, [(0, 0), (60, 60), (30, 30)]) == ["madder", "madder", "cotton"]
}

test "Fresh cloth keeps the repeat, the size and the zoom, and Sample elephant puts them back" {
  tab = open_wide_window()
  chosen_repeat = css("[aria-pressed=true]:has(.diagram)")
  tab.click("Rotated")
  tab.type("Size", "11")
  tab.click("Zoom in")
  tab.click("Fresh cloth")
  expect stroke_count(tab) == 0 and tab.texts(chosen_repeat) == ["Rotated"]
  expect tab.is_visible("22 cm") and tab.is_visible("125%")
  tab.click("Sample elephant")
  expect stroke_count(tab) == 47 and tab.texts(chosen_repeat) == ["Half drop"]
  expect tab.is_visible("16 cm") and tab.is_visible("100%")
  expect dyes_at(tab, [(24, 60)]) == ["indigo"]
}

test "one click on the sample doesn't cost someone their drawing" {
  tab = open_fresh_cloth()
  drag(tab, [(0, 0)])
  tab.click("Sample elephant")
  tab.reload()
  expect stroke_count(tab) == 1
}

test "a drawing is kept or replaced as its owner answers, and replacing it can be undone" {
  (button, strokes) = each(("Fresh cloth", 0), ("Sample elephant", 47))
  tab = open_tab("/")
  drag(tab, [(0, 0)])
  for (answer, left) in [("Keep it", 48), ("Replace it", strokes)] {
    tab.click(button)
    tab.click(answer)
    expect stroke_count(tab) == left
  }

  tab.click("Undo")
  expect stroke_count(tab) == 48
}

// A test can't kill the browser, but it can see which area the drawing is in.
test "the drawing is saved where it outlasts a crash" {
  tab = open_fresh_cloth()
  drag(tab, [(0, 0)])
  expect tab.stored(:unsent, "design") is some(text) and text.contains("madder")
}

test "a drawing that's saved only in local storage is opened, and carried on with" {
  tab = open_blank_tab()
  dot = `{"kind": "dots", "dye": "indigo", "width": 20, "points": [{"x": 0, "y": 0}]}`
  tab.store(:local, "design", `{"strokes": [` + dot + "]}")
  tab.visit("/")
  drag(tab, [(60, 60)])
  tab.reload()
  expect dyes_at(tab, [(0, 0), (60, 60)]) == ["indigo", "madder"] and stroke_count(tab) == 2
  expect tab.browser_messages().is_empty()
}

test "drawing goes on when the browser can't save" {
  tab = open_fresh_cloth()
  tab.set_storage_full(true)
  drag(tab, [(0, 0)])
  drag(tab, [(60, 60)])
  expect dyes_at(tab, [(0, 0), (60, 60)]) == ["madder", "madder"]
  expect tab.has_text(role(:alert), "save")
}

test "a saved design that breaks its limits gives way to the sample" {
  tab = open_fresh_cloth()
  tab.store(:unsent, "design", `{"cell_size": 0}`)
  tab.reload()
  expect dyes_at(tab, [(24, 60)]) == ["indigo"]
}

test "a line that crosses many tiles shows whole in every repeat" {
  set_time_limit(120s)
  (repeat, x, y) = each(("Half drop", 200, 100), ("Mirrored", 200, 0), ("Rotated", 200, 0))
  tab = open_fresh_cloth()
  for control in [repeat, "Joins"] { tab.click(control) }
  tab.type("Size", "5")
  drag(tab, [(-400, -40), (400, 40)])

  // Its middle is at (0, 0), and (x, y) is the middle of a copy in the next column.
  slope = if repeat == "Mirrored" { -1 } else { 1 }
  for along in [-390, -150, 30, 240] {
    expect dyes_at(tab, [(along, along / 10), (x + along, y + slope * along / 10)])
      == ["madder", "madder"]
  }

  expect dyes_at(tab, [(0, 10), (0, 50)]) == ["cotton", "cotton"]
}
