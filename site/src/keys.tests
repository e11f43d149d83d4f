import test_tabs { BrowserTab, css }
import ./helpers { drag, dyes_at, open_wide_fresh_cloth, open_wide_window, stroke_count }
import ./rules/numbers { rounded }

with test_tabs

fn tool_in_hand(tab: BrowserTab) -> List<Text> {
  tab.texts(css("[aria-label=Tools] [aria-pressed=true]"))
}

// The sample has 47 strokes.
fn open_with_48_strokes() -> BrowserTab {
  tab = open_wide_window()
  drag(tab, [(0, 100)])
  expect stroke_count(tab) == 48
  tab
}

test "each tool is picked by its first letter" {
  tab = open_with_48_strokes()
  for (key, tool) in [
    ("s", "Shape"), ("d", "Dots"), ("e", "Eraser"), ("m", "Move"), ("b", "Brush"),
  ] {
    tab.press(key)
    expect tool_in_hand(tab) == [tool]
  }
}

test "Ctrl+Z undoes, and either Ctrl+Shift+Z or Ctrl+Y redoes" {
  tab = open_with_48_strokes()
  for redo in ["ctrl+shift+z", "ctrl+y"] {
    tab.press("ctrl+z")
    expect stroke_count(tab) == 47
    tab.press(redo)
    expect stroke_count(tab) == 48
  }
}

test "the keys do nothing on Blocks" {
  tab = open_with_48_strokes()
  tab.click("Blocks")
  for key in ["ctrl+z", "e"] { tab.press(key) }
  tab.click("Draw")
  expect stroke_count(tab) == 48 and tool_in_hand(tab) == ["Brush"]
}

test "with the focus on the cloth, an arrow moves it by a tenth of the view, and + and - zoom it" {
  tab = open_wide_fresh_cloth(repeat: "Straight")
  drag(tab, [(0, 0)])
  tab.focus(css("#cloth"))
  tab.press("down")
  y = -rounded(tab.bounding_box(css("#cloth")).height / 10.0)
  expect dyes_at(tab, [(0, y), (0, y - 5), (0, y + 5), (0, 0)])
    == ["madder", "cotton", "cotton", "cotton"]
  for (key, zoom) in [("+", "200%"), ("-", "100%")] {
    tab.press(key)
    expect tab.is_visible(zoom)
  }

  expect stroke_count(tab) == 1
}
