import json
import test_tabs { BrowserTab, TestColor, becomes_true, css, open_tab, wait }
import ./helpers { drag, name_of, open_fresh_cloth }
import ./rules/carving { Carving }
import ./rules/design { CellSize, Design }
import ./rules/support/drawings { patch, stroke_at, stroke_of }
import ./rules/tiling { Point, Repeat }

with test_tabs

// There's a red dot 25 mm right of the tile's middle and 15 mm down, and a blue one at the middle.
fn start_printing(repeat: Str) -> BrowserTab {
  tab = open_fresh_cloth()
  tab.set_frame_rate(4)
  tab.click("Mirrored")
  tab.type("Width", "64")
  drag(tab, [(50, 30)])
  tab.click("Indigo")
  drag(tab, [(0, 0)])
  tab.click(repeat)
  tab.click("Print")
  wait(300ms)
  tab
}

// A position on the cotton is in millimeters from its middle.
fn color_at(tab: BrowserTab, x: Int, y: Int) -> TestColor {
  scale = tab.bounding_box(css("#cotton")).width / 1200.0
  tab.color_at(css("#cotton"), F64(600 + x) * scale, F64(300 + y) * scale)
}

fn blue_dots(tab: BrowserTab) -> List<TestColor> { [-320, 0, 320].map(x => color_at(tab, x, 0)) }

test "an even print has each dye just where the repeat puts it" {
  set_time_limit(120s)
  (repeat, x, y) = each(("Half drop", 185, 95), ("Mirrored", 135, 15), ("Rotated", 135, -15))
  tab = start_printing(repeat)
  tab.type("Unevenness", "0")
  wait(1s)
  for (across, down) in [(25, 15), (x, y), (x - 640, y - 160)] {
    expect name_of(color_at(tab, across, down)) == "madder"
  }

  expect blue_dots(tab).all(color => name_of(color) == "indigo")
  expect name_of(color_at(tab, 185, 15)) == "cotton"
}

// Indigo all over, but for two bare dots, which draw the joins off the tile's edges.
fn solid_cloth(repeat: Repeat, cell_size: CellSize) -> Design {
  holes = stroke_of(:dots, [(-170, -235), (60, -200)], dye: :bare, width: 40)
  Design { repeat, cell_size, strokes: [patch(-600, -600, 600, 600), holes] }
}

fn print_evenly(drawing: Design) -> BrowserTab {
  tab = open_tab("/")
  tab.store(:unsent, "design", json.encode(drawing))
  tab.click("Print")
  wait(100ms)
  tab.type("Unevenness", "0")
  wait(1s)
  tab
}

// The points, in units from the cotton's middle, whose pixels aren't indigo.
fn pale_among(tab: BrowserTab, points: [Point]) -> List<Point> {
  scale = tab.bounding_box(css("#cotton")).width / 4800.0
  points.filter(point => {
    (x, y) = (F64(point.x) + 2400.5, F64(point.y) + 1200.5)
    name_of(tab.color_at(css("#cotton"), x * scale, y * scale)) != "indigo"
  })
}

test "an even print of a 10 cm repeat has no pale line along a join" {
  tab = print_evenly(solid_cloth(:straight, 5))
  expect pale_among(tab, List.filled_by(40, i => Point { x: 150, y: 2 * i - 240 })) == []
}

test "an even print of solid dye is solid along the block's edge, and at each bend" {
  set_time_limit(120s)
  (repeat, size) = each(
    (Repeat.straight, 5),
    (Repeat.half_drop, 7),
    (Repeat.mirrored, 9),
    (Repeat.rotated, 13),
    (Repeat.half_drop, 8),
  )
  drawing = solid_cloth(repeat, size)
  carved = Carving.of(drawing)
  corners = carved.outline
  var around = List<Point>()
  for i, corner in corners {
    (before, after) = (corners[(i - 1).floor_mod(corners.size)], corners[(i + 1) % corners.size])
    is_bend = before.x != after.x and before.y != after.y
    if not is_bend and i % 40 != 20 { continue }
    spot = Point { x: corner.x * size, y: corner.y * size }
    if stroke_at(drawing, spot, 6)?.dye == :bare { continue }
    for (x, y) in [(-1, -1), (1, -1), (1, 1), (-1, 1)] {
      around.push(Point { x: spot.x + x, y: spot.y + y })
    }
  }

  expect around.size >= 16
  expect pale_among(print_evenly(drawing), around) == []
}

test "the dyes go on one after another, and then the picture can be saved" {
  set_time_limit(120s)
  tab = start_printing("Mirrored")

  // Nine columns and five rows of 16 cm tiles reach the cotton, and there are two dyes.
  expect tab.texts(css(".progress")) == ["Indigo: press 1 of 90"]
  wait(6s)
  expect color_at(tab, 0, 0).r < 120 and name_of(color_at(tab, 25, 15)) == "cotton"
  expect tab.is_disabled("Save picture")
  wait(8s)
  expect tab.texts(css(".progress")) == ["Printed in 90 presses."] and color_at(tab, 25, 15).g < 140
  tab.click("Save picture")
  expect becomes_true(5s, () => tab.downloads().size == 1)
  picture = tab.downloads()[0].body
  expect picture[1..].starts_with("PNG") and picture.be32(16) == 2400 and picture.be32(20) == 1200
}

test "each press differs from the next, and each length from the last" {
  set_time_limit(120s)
  tab = start_printing("Mirrored")
  tab.click("Finish now")
  wait(1s)
  first = blue_dots(tab)
  expect first[0] != first[1] and first[1] != first[2]
  tab.click("Print another")
  wait(300ms)
  expect name_of(color_at(tab, 0, 0)) == "cotton"
  tab.click("Finish now")
  wait(1s)
  expect blue_dots(tab) != first and blue_dots(tab).all(color => color.r < 160)
}

test "printing can be left halfway, and isn't animated for someone who prefers less motion" {
  tab = start_printing("Mirrored")
  tab.click("Draw")
  wait(1s)
  tab.set_reduced_motion(true)
  tab.click("Print")
  wait(1s)
  expect tab.is_visible("Printed in 90 presses.")
}
