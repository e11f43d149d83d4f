// These do with the pack's sheets what a carver would, going only by what's on the paper.
import ../rules/design { Design }
import ../rules/elephant
import ../rules/marks { raised_trunk, scribbles }
import ../rules/sheet { Figure, Sheet, Spot, encloses }
import ../rules/stroke { Dye }
import ../rules/template { Face, svg_for }
import ../rules/tiling { Repeat }

fn sample_in(repeat: Repeat, size_in_cm: Int) -> Carving {
  Carving.of(Design { ..elephant.sample(), repeat, cell_size: size_in_cm / 2 })
}

// All but the plan.
fn sheets_of(carved: Carving) -> List<Sheet> {
  start = `<svg class="sheet"`
  rests = Pack.html(carved).text().split_text(start).list()
  rests[1..].map(rest => Sheet.read(start + rest, is_file: false))
}

data Extent { left: F64, top: F64, right: F64, bottom: F64 }

fn extent_of(spots: [Spot]) -> Extent {
  (xs, ys) = (spots.map(spot => spot.x).sorted(), spots.map(spot => spot.y).sorted())
  Extent { left: xs[0], top: ys[0], right: xs[xs.size - 1], bottom: ys[ys.size - 1] }
}

// The inside of the frame's line.
fn window_of(page: Sheet) -> Extent {
  Extent { left, top, right, bottom } = extent_of(page.of_class("frame")[0].spots)
  Extent { left: left + 0.5, top: top + 0.5, right: right - 0.5, bottom: bottom - 0.5 }
}

fn Extent.has(self, spot: Spot) -> Bool { @left < spot.x < @right and @top < spot.y < @bottom }

// An arrow has just one corner at its tip, and two at its tail.
fn heading_of(arrow: Figure) -> Text {
  (corners, around) = (arrow.spots[1..], extent_of(arrow.spots))
  is_tall = around.bottom - around.top > around.right - around.left
  if is_tall {
    return if corners.count(at => at.y == around.top) == 1 { "up" } else { "down" }
  }

  if corners.count(at => at.x == around.left) == 1 { "left" } else { "right" }
}

// Turns a sheet until its arrow points up, and puts its window's top left corner at `corner`.
fn laid_at(page: Sheet, corner: Spot) -> Sheet {
  upright = match heading_of(page.of_class("arrow")[0]) {
    "up" => copy page
    "left" => page.moved(spot => Spot { x: -spot.y, y: spot.x })
    else => panic("no sheet is turned that way")
  }

  shown = window_of(upright)
  upright.moved(spot => Spot {
    x: spot.x - shown.left + corner.x,
    y: spot.y - shown.top + corner.y,
  })
}

fn Sheet.says(self, words: Str) -> Bool { @labels.any(label => label.text == words) }

// Lays each of a template's sheets on the last ticks of the one to its left, or else above it.
fn joined(pages: [Sheet], dye: Dye, face: Face, corner: Spot) -> List<Sheet> {
  var laid = List<Sheet>(), row = 1, column = 0
  for page in pages.filter(page => page.says("{dye.label}, {face.name}")) {
    if page.says("Row {row}, column {column + 1}") {
      next = laid.last().map(before => Spot { x: last_ticks(before).x, y: window_of(before).top })
      laid.push(laid_at(page, next else corner))
      column += 1
    } else {
      if not page.says("Row {row + 1}, column 1") { panic("a sheet is out of order") }
      laid.push(laid_at(page, Spot { x: corner.x, y: last_ticks(laid[laid.size - column]).y }))
      (row, column) = (row + 1, 1)
    }
  }

  laid
}

// The x of the last upright tick, and the y of the last level one.
fn last_ticks(page: Sheet) -> Spot {
  ticks = page.of_class("tick").map(tick => extent_of(tick.spots))
  Spot {
    x: ticks.filter(tick => tick.left == tick.right).map(tick => tick.left).max() else 0.0,
    y: ticks.filter(tick => tick.top == tick.bottom).map(tick => tick.top).max() else 0.0,
  }
}

// The file that Blocks downloads, and the sheets joined on top of it.
fn file_and_sheets(carved: Carving, pages: [Sheet], dye: Dye, face: Face) -> (Sheet, List<Sheet>) {
  file = Sheet.read(svg_for(carved, dye, face))
  (copy file, joined(pages, dye, face, Spot { x: file.view_box[0], y: file.view_box[1] }))
}

fn faces_in(repeat: Repeat) -> List<Face> {
  if repeat == :mirrored { [:front, :back] } else { [:front] }
}

test "joined at their ticks, a block's sheets are the template that's downloaded" {
  set_time_limit(120s)
  repeat = each(Repeat.all)
  carved = match each(0..4) {
    0 => sample_in(repeat, 16)
    1 => sample_in(repeat, 28)
    2 => Carving.of(Design { ..scribbles(repeat, 3, count: 40), cell_size: 13 })
    else => Carving.of(raised_trunk(repeat))
  }

  pages = sheets_of(carved)
  var black = 0
  for dye in carved.dyes {
    for face in faces_in(repeat) {
      (file, laid) = file_and_sheets(carved, pages, dye, face)
      saw = file.figures[file.figures.size - 1].spots
      expect laid.all(
        page => page.figures.filter(it => it.pen == "red").map(it => it.spots) == [saw]
      )

      // Every spot is in a window, and shows the same on each sheet that has it.
      [left, top, width, height] = file.view_box else panic("a view box has four numbers")
      windows = laid.map(window_of)
      for i in 0..900 {
        spot = Spot {
          x: left + 0.3 + (width - 0.6) * F64(i % 30) / 29.0,
          y: top + 0.3 + (height - 0.6) * F64(i / 30) / 29.0,
        }

        is_black = file.color_at(spot) == "black"
        if is_black { black += 1 }
        expect windows.any(shown => shown.has(spot))
        for at, page in laid {
          if windows[at].has(spot) { expect (page.color_at(spot) == "black") == is_black }
        }
      }
    }
  }

  expect black > 30
}

test "ticks show where each neighbor's edge goes, and there are none where there's no neighbor" {
  (repeat, size) = each((Repeat.half_drop, 16), (:mirrored, 20), (:half_drop, 28))
  laid = joined(sheets_of(sample_in(repeat, size)), :indigo, :front, Spot { x: 0.0, y: 0.0 })
  ticks = laid.map(
    page => page.of_class("tick")
      .map(tick => {
        around = extent_of(tick.spots)
        if around.left == around.right { "x {around.left / 4.0}" } else { "y {around.top / 4.0}" }
      })
      .join(", ")
  )

  corners = laid.map(window_of).map(shown => (shown.left / 4.0, shown.top / 4.0))
  match size {
    16 => expect ticks == [""]
    20 => expect ticks == ["x 180, x 180", "x 190, x 190"] and corners[1] == (180.0, 0.0)
    else => {
      expect corners == [(0.0, 0.0), (180.0, 0.0), (0.0, 220.0), (180.0, 220.0)]
      expect ticks == [
        "x 180, x 180, y 220, y 220", "x 190, x 190, y 220, y 220",
        "x 180, x 180, y 230, y 230", "x 190, x 190, y 230, y 230",
      ]
    }
  }
}

test "a sheet is at real size, with only the template in its frame and no words reversed" {
  (repeat, size, heading, count) =
    each((Repeat.half_drop, 28, "up", 20), (:mirrored, 18, "up", 10), (:rotated, 16, "left", 5))

  pages = sheets_of(sample_in(repeat, size))
  expect pages.size == count
  for page in pages {
    [left, top, width, height] = page.view_box else panic("a view box has four numbers")
    expect page.size_in_mm == [width / 4.0, height / 4.0]
    (paper, shown) =
      (Extent { left, top, right: left + width, bottom: top + height }, window_of(page))
    expect (shown.right - shown.left, shown.bottom - shown.top) == (4.0 * 190.0, 4.0 * 230.0)
    bar = extent_of(page.of_class("bar")[0].spots)
    expect bar.right - bar.left == 4.0 * 100.0
    expect heading_of(page.of_class("arrow")[0]) == heading
    expect page.labels.all(label => label.is_upright and not shown.has(label.start))
    for figure in page.figures {
      if figure.clips.first() is some(clip) {
        expect extent_of(clip) == shown
      } else {
        expect figure.spots.all(spot => paper.has(spot) and not shown.has(spot))
      }
    }
  }
}

test "the elephant faces left on a front, and right on a back" {
  (repeat, size) = each((Repeat.half_drop, 16), (:mirrored, 18))
  pages = sheets_of(sample_in(repeat, size))
  for i, face in faces_in(repeat) {
    // Its tail is the first of the indigo strokes, and its body is the second.
    on_block = pages[i].figures.filter(it => it.clips.all(clip => encloses(clip, it.spots[0])))
    [tail, body] = on_block.filter(it => it.pen == "black").map(it => extent_of(it.spots))
      else panic("the sample has two indigo strokes")
    expect (tail.right > body.right, tail.left < body.left) == (face == :front, face == :back)
  }
}
