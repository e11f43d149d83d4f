import test_tabs { BrowserTab, css, open_tab, wait }
import ./helpers { drag, open_fresh_cloth }
import ./rules/support/carvings { sample_in }
import ./rules/support/outlines { corners_of }
import ./rules/support/sheet { Sheet, red_line_of }
import ./rules/template { svg_for }

with test_tabs

const sample_dyes = ["Indigo", "Madder red", "Turmeric", "Leaf green", "Iron black"]

fn go_to_blocks(tab: BrowserTab) {
  tab.click("Blocks")
  wait(100ms)
}

// The sample's pack, as the browser's own Print command shows it.
fn open_pack(repeat: Str, size_in_cm: Int) -> BrowserTab {
  tab = open_tab("/")
  tab.click(repeat)
  tab.type("Size", "{size_in_cm / 2}")
  go_to_blocks(tab)
  tab.set_printing(true)
  tab
}

fn titles(tab: BrowserTab) -> List<Text> { tab.texts(css(".sheet .title")) }

fn on_sheet(number: Int, selector: Str) -> Text { css(".sheet:nth-child({number}) {selector}") }

// A browser has 96 pixels to the inch.
fn size_in_mm(tab: BrowserTab, target: Str) -> Text {
  box = tab.bounding_box(target)
  [box.width, box.height].map(pixels => (pixels * 25.4 / 96.0).to_fixed(0)).join(" × ")
}

test "the sample's pack is a plan and a sheet for each dye, with none of the page" {
  tab = open_pack("Half drop", 16)
  expect tab.count(css(".sheet")) == 6
  expect titles(tab) == sample_dyes.map(dye => "{dye}, front")
  expect tab.texts(on_sheet(2, "text")) == [
    "Indigo, front",
    "Row 1, column 1",
    "Top of the block",
    "Sheet 2 of 6",
    "10 cm, if this was printed at 100%",
  ]
  expect size_in_mm(tab, css(".sheet:nth-child(2)")) == "197 × 266"
  expect size_in_mm(tab, on_sheet(2, ".frame")).starts_with("190 × 230")
  expect size_in_mm(tab, on_sheet(2, "[stroke=red]")) == "174 × 174"
  expect size_in_mm(tab, on_sheet(2, ".bar")).starts_with("100 × ")
  expect tab.texts(css("button, .masthead, .workshop")).is_empty()
  tab.set_printing(false)
  expect tab.texts(css("button"))[..4] == ["Draw", "Blocks", "Print", "Carver's pack"]
  expect tab.is_visible("6 sheets") and titles(tab).is_empty()
}

test "the README's first block comes out as it says, wherever the clicks are" {
  set_time_limit(120s)
  (dot, eye) = each(((0, 0), (0, 0)), ((157, -93), (-161, -92)))
  tab = open_fresh_cloth()
  tab.click("Straight")
  for (dye, mm, spot) in [("Indigo", 16, dot), ("Madder red", 6, eye)] {
    tab.click(dye)
    tab.type("Width", "{4 * mm}")
    expect tab.is_visible("{mm} mm")
    drag(tab, [spot])
  }

  wait(100ms)
  expect tab.is_visible("Every join misses your drawing.")
  go_to_blocks(tab)
  expect tab.is_visible("2 blocks of 16.0 × 16.0 cm") and tab.is_visible("3 sheets")
  tab.click("Carver's pack")
  tab.set_printing(true)
  expect tab.texts(on_sheet(1, "h2")) == ["The plan: Straight repeat, 16 cm"]
  expect titles(tab) == ["Indigo, front", "Madder red, front"]
}

test "the plan says what to cut, and how to rule and stamp the cloth" {
  tab = open_pack("Half drop", 16)
  expect tab.texts(on_sheet(1, ":is(h2, p, li)")) == [
    "The plan: Half drop repeat, 16 cm",
    "Sheet 1 of 6",
    "Cut 5 blocks of 17.4 × 17.4 cm.",
    "Print every sheet at 100%, and measure its 10 cm bar.",
    "Black is left standing, and prints. Carve the rest away.",
    "Red is the saw line.",
    "Blue is a guide mark. Notch the block's edge where each one meets the saw line.",
    "Trace each template as it is, and copy its arrow onto the block's edge.",
    "Upright lines are 16 cm apart.",
    "Level lines are 8 cm apart.",
    "Every press has all four notches on chalk lines: the top and bottom ones on an upright line, "
      + "and the side ones on a level line. Each upright line makes a column.",
    "Press on every second level line, with the arrow up.",
    "But in every other column (the second, the fourth and so on), use the level lines in between.",
    "Dyes, in order: Indigo, Madder red, Turmeric, Leaf green, Iron black.",
    "Finish one dye before the next, and set each block down just as you did the first.",
  ]
}

test "a large template's sheets run left to right and then downward" {
  tab = open_pack("Half drop", 28)
  expect titles(tab) == sample_dyes.flat_map(dye => List<Text>.filled(4, "{dye}, front"))
  labels = [2, 3, 4, 5, 6, 21].map(number => tab.texts(on_sheet(number, "text")))
  expect labels.map(words => "{words[3]}: {words[1]}") == [
    "Sheet 2 of 21: Row 1, column 1", "Sheet 3 of 21: Row 1, column 2",
    "Sheet 4 of 21: Row 2, column 1", "Sheet 5 of 21: Row 2, column 2",
    "Sheet 6 of 21: Row 1, column 1", "Sheet 21 of 21: Row 2, column 2",
  ]
  tab.set_printing(false)
  expect tab.is_visible("21 sheets")
}

test "in a mirrored repeat, each front is followed by its back" {
  (size, sheets_a_face, total) = each((18, 1, 11), (20, 2, 21))
  tab = open_pack("Mirrored", size)
  expect titles(tab) == sample_dyes.flat_map(dye => {
    List<Text>.filled(sheets_a_face, "{dye}, front")
      + List<Text>.filled(sheets_a_face, "{dye}, back")
  })

  tab.set_printing(false)
  expect tab.is_visible("{total} sheets")
}

test "the pack follows the design, and leaves out a dye that's covered" {
  tab = open_fresh_cloth()
  for (dye, width) in [("Madder red", "12"), ("Indigo", "24")] {
    tab.click(dye)
    tab.type("Width", width)
    drag(tab, [(-50, 0), (50, 15)])
  }

  go_to_blocks(tab)
  expect tab.is_visible("2 sheets")
  tab.set_printing(true)
  expect titles(tab) == ["Indigo, front"] and not tab.screen().lower_ascii().contains("madder")
  expect size_in_mm(tab, on_sheet(2, ".arrow")) == "12 × 7"  // It lies sideways.
  tab.set_printing(false)
  tab.click("Draw")
  tab.click("Undo")
  go_to_blocks(tab)
  tab.set_printing(true)
  expect titles(tab) == ["Madder red, front"] and not tab.screen().lower_ascii().contains("indigo")
}

test "the pack follows a change that's made in another tab" {
  set_time_limit(120s)
  tab = open_pack("Half drop", 16)
  open_tab("/").click("Mirrored")
  wait(1s)
  expect titles(tab)[..2] == ["Indigo, front", "Indigo, back"]
}

test "with nothing to carve, there's no pack and no button" {
  tab = open_fresh_cloth()
  if each(false, true) {
    tab.click("Bare cotton")
    drag(tab, [(-50, 0), (50, 15)])
  }

  go_to_blocks(tab)
  expect tab.is_visible("There's nothing to carve yet") and not tab.is_visible("Carver's pack")
  tab.set_printing(true)
  expect tab.is_visible("There's nothing to carve yet") and tab.count(css(".sheet")) == 0
}

test "on Draw and Print, the browser prints the page and not the pack" {
  tab = open_pack("Half drop", 16)
  tab.set_printing(false)
  (stage, picture) = each(("Draw", "#cloth"), ("Print", "#cotton"))
  tab.click(stage)
  tab.set_printing(true)
  expect tab.is_visible(css(picture)) and tab.count(css(".sheet")) == 0
}

test "printing the pack changes nothing, not even a downloaded template" {
  tab = open_tab("/")
  tab.resize(400, 600)
  go_to_blocks(tab)
  tab.click("Carver's pack")
  tab.scroll_by(css(".workshop"), 0.0, 300.0)
  wait(1s)
  (screen, boxes) = (tab.screen(), tab.bounding_boxes(css("canvas")))
  tab.set_printing(true)
  expect titles(tab).size == 5
  tab.set_printing(false)
  expect tab.screen() == screen and tab.bounding_boxes(css("canvas")) == boxes
  tab.click("Indigo template")
  expect tab.downloads()[0].text() == svg_for(sample_in(:half_drop, 16), :indigo, :front)
  tab.click("Draw")
  expect tab.is_disabled("Undo")
}

test "a downloaded template has few corners, and Blocks says how much wood and paper it takes" {
  (is_sample, dye, most, size, wood, sheets) = each(
    (true, "Indigo", 40, [184.0, 184.0], "5 blocks of 17.4 × 17.4 cm", "6 sheets"),
    (false, "Madder red", 30, [198.0, 170.0], "1 block of 18.8 × 16.0 cm", "2 sheets"),
  )

  tab = if is_sample { open_tab("/") } else { open_fresh_cloth() }
  if not is_sample {
    tab.click(dye)
    tab.type("Width", "12")
    drag(tab, [(-50, 0), (50, 15)])
  }

  go_to_blocks(tab)
  expect tab.is_visible(wood) and tab.is_visible(sheets)
  tab.click("{dye} template")
  file = Sheet.read(tab.downloads()[0].text())
  expect file.size_in_mm == size and corners_of(red_line_of(file)).size <= most
}

test "Blocks and the plan round the wood up to the millimeter, but a template's size isn't rounded" {
  set_time_limit(120s)
  (size, wood, page, sheets) = each(
    ("14", "5 blocks of 31.2 × 28.7 cm", [321.5, 297.0], "21 sheets"),
    ("5", "5 blocks of 11.7 × 15.0 cm", [126.25, 160.0], "6 sheets"),
  )

  tab = open_tab("/")
  tab.type("Size", size)
  go_to_blocks(tab)
  expect tab.texts(css("h2")) == [wood] and tab.is_visible(sheets)
  tab.click("Indigo template")
  expect Sheet.read(tab.downloads()[0].text()).size_in_mm == page
  tab.set_printing(true)
  expect tab.texts(on_sheet(1, "li"))[0] == "Cut {wood}."
}
