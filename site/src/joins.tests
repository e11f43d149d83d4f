import test_tabs { BrowserTab, css, open_tab, role, wait }
import ./helpers {
  begin_drag, drag, dyes_at, open_fresh_cloth, open_wide_fresh_cloth, open_wide_window,
  stroke_count,
}

with test_tabs

fn verdict(tab: BrowserTab) -> List<Text> {
  wait(100ms)
  tab.texts(css(".verdict"))
}

test "the page says when there's no ink, and when the joins miss it" {
  tab = open_tab("/")
  expect verdict(tab) == ["Every join misses your drawing."]
  tab.click("Fresh cloth")
  expect verdict(tab) == ["There's no ink for the joins to avoid yet."]
}

test "a join backs away from a stroke while it's being drawn" {
  tab = open_fresh_cloth()
  tab.click("Mirrored")
  wait(100ms)
  expect dyes_at(tab, [(10, -160)]) != ["cotton"]
  begin_drag(tab, [(0, -190), (0, -130)])
  expect verdict(tab) == ["Every join misses your drawing."]
  expect dyes_at(tab, [(10, -160)]) == ["cotton"]
}

test "a cut that can't be avoided is measured and marked, and a larger size cures it" {
  tab = open_fresh_cloth()
  tab.click("Mirrored")
  tab.type("Width", "40")

  // A line of 10 mm that's centered between two rows of 2 mm cells touches six of them.
  drag(tab, [(100, 0), (170, 0)])
  expect verdict(tab) == ["12 mm of the block's edge cuts through ink. Try a larger size."]
  expect dyes_at(tab, [(160, 320)]) == ["rgb(255 31 143)"]
  tab.click("Joins")
  expect dyes_at(tab, [(160, 320)]) == ["madder"]
  tab.type("Size", "10")
  expect verdict(tab) == ["Every join misses your drawing."]
}

test "the largest size has no advice to try a larger, and only Mirrored says why its sides are cut" {
  tab = open_wide_fresh_cloth(repeat: "Mirrored")
  tab.type("Size", "13")
  tab.type("Width", "40")
  drag(tab, [(100, 0), (300, 0)])
  expect verdict(tab) == ["13 mm of the block's edge cuts through ink. Try a larger size."]
  tab.type("Size", "14")
  expect verdict(tab) == ["14 mm of the block's edge cuts through ink."]
  reason = "The sides have to lie on the mirror lines, so only the top and bottom can wind."
  expect tab.texts(css(".verdict + small")) == [reason]
  tab.click("Rotated")
  expect verdict(tab).size == 1 and not tab.is_visible(reason)
}

test "a band reaches a quarter of a tile to each side of its center" {
  tab = open_fresh_cloth()
  tab.click("Mirrored")
  tab.click("Allowed bands")
  wait(100ms)
  spots = [(0, -243), (0, -237), (0, -83), (0, -77)]
  expect dyes_at(tab, spots).map(dye => dye == "cotton") == [true, false, false, true]
}

test "the bands are explained to someone who tabs to their switch" {
  tab = open_tab("/")
  tab.press_in("Joins", "tab")
  wait(2s)
  expect tab.texts(role(:tooltip)) == ["The strips of cloth that the joins may wind through"]
}

test "a rotated block's side finds its way round a hook that reaches past a turning point" {
  tab = open_fresh_cloth()
  tab.click("Rotated")
  tab.type("Width", "12")
  drag(tab, [(0, -40), (174, -40), (180, -40), (180, -34), (180, 15)])
  expect verdict(tab) == ["Every join misses your drawing."]
}

test "a line that's been scrubbed out with bare cotton isn't cut" {
  tab = open_fresh_cloth()
  tab.click("Mirrored")
  drag(tab, [(140, 0), (170, 0)])
  tab.click("Bare cotton")
  for y in [-4, 0, 4] { drag(tab, [(120, y), (190, y)]) }
  expect verdict(tab) == ["There's no ink for the joins to avoid yet."]
}

test "a stray line that's been erased doesn't spoil the mirrored or rotated elephants" {
  set_time_limit(120s)
  tab = open_wide_window()
  tab.type("Size", "9")
  drag(tab, [(140, 60), (400, 60)])
  tab.click("Eraser")
  drag(tab, [(160, 60)])
  expect stroke_count(tab) == 47

  // These are on a front leg, and on the same leg in the next column.
  for (repeat, leg) in [("Mirrored", (336, 60)), ("Rotated", (336, -140))] {
    tab.click(repeat)
    expect verdict(tab) == ["Every join misses your drawing."]
    expect dyes_at(tab, [(24, 60), leg]) == ["indigo", "indigo"]
  }
}

test "a stray line that's been scrubbed out with bare cotton doesn't spoil the mirrored elephants" {
  set_time_limit(120s)
  tab = open_wide_window()
  tab.type("Size", "14")
  drag(tab, [(140, 88), (500, 88)])
  tab.click("Bare cotton")
  tab.type("Width", "24")
  drag(tab, [(140, 88), (500, 88)])
  tab.click("Mirrored")
  expect verdict(tab) == ["Every join misses your drawing."]
  expect dyes_at(tab, [(24, 60), (536, 60), (200, 88)]) == ["indigo", "indigo", "cotton"]
}
