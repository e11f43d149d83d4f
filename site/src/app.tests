import test_tabs { css, open_blank_tab, open_tab, wait }
import ./helpers { begin_drag, dyes_at, open_wide_window, point_to }

with test_tabs

test "the page opens on elephants in a half drop" {
  tab = open_tab("/")
  expect dyes_at(tab, [(24, 60), (344, 220), (-296, -100), (-16, 80)])
    == ["indigo", "indigo", "indigo", "cotton"]
}

test "every stage fits a phone, which starts further out" {
  set_time_limit(120s)
  tab = open_blank_tab()
  tab.resize(360, 740, pixel_ratio: 2.0)
  tab.visit("/")
  expect tab.is_visible("60%") and not tab.overflows_horizontally(css(".bench"))
  expect dyes_at(tab, [(14, 36), (14, -156), (-10, 48)]) == ["indigo", "indigo", "cotton"]
  for name in ["Blocks", "Print"] {
    tab.click(name)
    wait(100ms)
    expect not tab.overflows_horizontally(css(".workshop"))
  }
}

test "every tip is on a control that a keyboard can reach" {
  tab = open_tab("/")
  expect tab.count(css("[data-tip]")) > 0
  for name in ["Draw", "Blocks", "Print"] {
    tab.click(name)
    wait(100ms)
    expect tab.count(css("[data-tip]:not(button, input, :has(input[data-tip]))")) == 0
  }
}

test "random use doesn't break the page" {
  set_time_limit(120s)
  tab = open_tab("/")
  tab.set_frame_rate(2)
  tab.run_random_steps(40)
}

test "the cloth keeps its place and scale under the next stroke when the pixel density changes" {
  set_time_limit(120s)
  (before, after) = each((1.0, 2.0), (2.0, 1.0))
  tab = open_wide_window(pixel_ratio: before)
  spots = [(-100, 20), (220, 180), (220, -140), (-420, 180)]
  expect dyes_at(tab, spots).all(dye => dye == "indigo")
  tab.resize(1440, 900, pixel_ratio: after)
  begin_drag(tab, [(0, 0), (100, 100)])
  expect dyes_at(tab, spots) == ["indigo", "indigo", "indigo", "indigo"]
}

test "whatever is painted after any change of density is in its place, and as sharp as the screen" {
  set_time_limit(120s)
  tab = open_wide_window()
  width = tab.bounding_box(css("#cloth")).width
  spots = [(-100, 20), (220, 180), (-420, 180), (-16, 80), (-336, -80)]

  // Between them, these paint nothing, the overlay alone, the wet stroke, and the dry ones.
  for step, density in [1.5, 3.0, 1.25, 2.0, 1.0] {
    tab.resize(1440, 900, pixel_ratio: density)
    match step {
      0 => wait(100ms)
      1 => tab.click("Joins")
      2 => begin_drag(tab, [(0, 0), (30, 30)])
      3 => point_to(tab, 60, 30)
      else => tab.pointer_up()
    }

    expect (step, dyes_at(tab, spots).join(" ")) == (step, "indigo indigo indigo cotton cotton")
    if step > 0 {
      expect tab.attribute(css("#cloth"), "width") == "{(width * density).to_fixed(0)}"
    }
  }
}
