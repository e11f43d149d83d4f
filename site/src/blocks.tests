import test_tabs { BrowserTab, css, open_tab, role, wait }
import ./helpers { drag, name_of, open_fresh_cloth }

with test_tabs

// An indigo stripe across the whole tile, with a red dot on its left half. The stripe is the same
// all along, so the block is the plain tile.
fn open_blocks_of_stripe() -> BrowserTab {
  tab = open_fresh_cloth()
  tab.click("Mirrored")
  tab.type("Width", "56")
  tab.click("Indigo")
  drag(tab, [(-170, 0), (170, 0)])
  tab.type("Width", "40")
  tab.click("Madder red")
  drag(tab, [(-80, 0)])
  tab.click("Blocks")
  wait(100ms)
  tab
}

// The colors a quarter and three quarters of the way across a picture of the block.
fn left_and_right(tab: BrowserTab, picture: Str) -> List<Text> {
  box = tab.bounding_box(role(:img, picture))
  [0.28, 0.72].map(
    share => name_of(tab.color_at(role(:img, picture), box.width * share, box.height / 2.0))
  )
}

test "each dye has its own reversed block, with the others carved away" {
  set_time_limit(120s)
  tab = open_blocks_of_stripe()
  expect tab.texts(css("h2")) == ["2 blocks of 16.0 × 16.0 cm"]
  expect tab.texts(css("h3")) == ["Indigo", "Madder red", "As printed"]
  expect left_and_right(tab, "What the blocks print") == ["madder", "indigo"]
  (blue, red) = (left_and_right(tab, "Indigo block"), left_and_right(tab, "Madder red block"))
  expect blue[0] == "indigo" and blue[1].starts_with("rgb")
  expect red[0].starts_with("rgb") and red[1] == "madder"
}

test "the blocks follow a change that's made in another tab" {
  set_time_limit(120s)
  tab = open_blocks_of_stripe()
  other = open_tab("/")
  other.click("Turmeric")
  other.type("Width", "40")
  drag(other, [(80, 0)])
  wait(1s)
  expect left_and_right(tab, "What the blocks print") == ["madder", "turmeric"]
}

test "bare cotton alone makes no block" {
  tab = open_fresh_cloth()
  tab.click("Bare cotton")
  drag(tab, [(0, 0)])
  tab.click("Blocks")
  wait(100ms)
  expect tab.is_visible("There's nothing to carve yet")
  tab.click("Start drawing")
  expect tab.is_visible("Brush")
}

test "a dye that's been painted over has no block" {
  tab = open_fresh_cloth()
  drag(tab, [(0, 0)])
  tab.click("Indigo")
  drag(tab, [(0, 0)])
  tab.click("Blocks")
  wait(100ms)
  expect tab.texts(css("h3")) == ["Indigo", "As printed"]
}

test "each block's template can be downloaded, and its back too if the repeat is mirrored" {
  tab = open_blocks_of_stripe()
  tab.click("Madder red template")
  tab.click("Indigo back")
  files = tab.downloads()
  expect files.map(file => file.name) == ["madder-block-front.svg", "indigo-block-back.svg"]
  expect files[0].text().contains("<g fill='black'><circle cx='-160'")
  expect files[1].text().contains("<g fill='white'><circle cx='-160'")
}

test "a block that winds round a long bar is wider than its tile, and has none of the next bar" {
  tab = open_fresh_cloth()
  tab.click("Straight")
  tab.type("Width", "60")
  drag(tab, [(-180, -75), (180, 75)])
  tab.click("Blocks")
  wait(100ms)
  [_, width, height] = tab.texts(css("h2"))[0].words().list().filter_map(word => word.to_float())
    else panic("the heading has a count and two lengths")
  expect width > 19.5 and height != width

  // The next bars' tips reach into the block's rectangle. A line down the left of the picture
  // would cross one of them as well as the block's own bar.
  picture = role(:img, "What the blocks print")
  box = tab.bounding_box(picture)
  is_red = List.filled_by(50, i => {
    name_of(tab.color_at(picture, box.width * 0.18, box.height * F64(i) / 50.0)) == "madder"
  })

  expect List.filled_by(49, i => is_red[i + 1] and not is_red[i]).count(starts => starts) == 1
}
