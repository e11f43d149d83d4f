import test_tabs
import ./helpers { drag, dyes_at, open_fresh_cloth }

with test_tabs

test "each repeat puts the next column's copy in its own place" {
  tab = open_fresh_cloth()
  tab.click("Mirrored")
  drag(tab, [(50, 30)])
  spots = [(370, 30), (370, 190), (269, 30), (269, -31)]
  for i, repeat in ["Straight", "Half drop", "Mirrored", "Rotated"] {
    tab.click(repeat)
    expect dyes_at(tab, spots)
      == List<Text>.filled_by(4, spot => if spot == i { "madder" } else { "cotton" })
  }
}

test "a larger repeat spreads the copies, and sliding to it is one step to undo" {
  tab = open_fresh_cloth()
  drag(tab, [(0, 100)])
  tab.type("Size", "9")
  tab.type("Size", "10")
  expect tab.is_visible("20 cm")
  expect dyes_at(tab, [(0, 100), (0, -300), (0, -220)]) == ["madder", "madder", "cotton"]
  tab.click("Undo")
  expect tab.is_visible("16 cm") and dyes_at(tab, [(0, -220)]) == ["madder"]
  tab.type("Size", "5")
  expect tab.is_disabled("Redo")
  tab.click("Undo")
  expect tab.is_visible("16 cm") and dyes_at(tab, [(0, -220)]) == ["madder"]
}

test "a drawing that's begun in a turned column stays upright when the repeat changes" {
  tab = open_fresh_cloth()
  tab.click("Rotated")
  drag(tab, [(320, -60), (320, 60)])
  tab.click("Indigo")
  drag(tab, [(320, -60)])
  tab.click("Straight")
  expect dyes_at(tab, [(320, -60), (320, 60)]) == ["indigo", "madder"]
}

test "choosing the repeat that's already chosen doesn't lose a stroke that was undone" {
  tab = open_fresh_cloth()
  tab.click("Mirrored")
  for spot in [(0, 0), (0, 320), (20, 320)] { drag(tab, [spot]) }
  tab.click("Undo")
  tab.click("Mirrored")
  expect tab.is_enabled("Redo")
}
