// These do with the pack's sheets what a carver would, going only by what's on the paper.
import random
import ../rules/design { Design }
import ../rules/numbers { rounded }
import ../rules/stroke { Dye }
import ../rules/support/carvings { drawings_to_print, sample_in }
import ../rules/support/drawings { stroke_at, stroke_of }
import ../rules/support/outlines { first_meets }
import ../rules/support/sheet {
  Extent, Sheet, Spot, distance_to, encloses, extent_of, heading_of, red_line_of,
}
import ../rules/template { Face, svg_for }
import ../rules/tiling { Point, Repeat }

// All but the plan.
fn sheets_of(carved: Carving) -> List<Sheet> {
  start = `<svg class="sheet"`
  rests = Pack.html(carved).text().split_text(start).list()
  rests[1..].map(rest => Sheet.read(start + rest, is_file: false))
}

// The inside of the frame's line.
fn window_of(page: Sheet) -> Extent {
  Extent { left, top, right, bottom } = extent_of(page.of_class("frame")[0].spots)
  Extent { left: left + 0.5, top: top + 0.5, right: right - 0.5, bottom: bottom - 0.5 }
}

// Turns a sheet until its arrow points up, and puts its window's top left corner at `corner`.
fn laid_at(page: Sheet, corner: Spot) -> Sheet {
  upright = match heading_of(page.of_class("arrow")[0]) {
    "up" => copy page
    "left" => page.moved(spot => Spot { x: -spot.y, y: spot.x })
    else => panic("no sheet is turned that way")
  }

  shown = window_of(upright)
  upright.moved(spot => Spot {
    x: spot.x - shown.left + corner.x,
    y: spot.y - shown.top + corner.y,
  })
}

fn Sheet.says(self, words: Str) -> Bool { @labels.any(label => label.text == words) }

// Lays each of a template's sheets on the last ticks of the one to its left, or else above it.
fn joined(pages: [Sheet], dye: Dye, face: Face, corner: Spot) -> List<Sheet> {
  var laid = List<Sheet>(), row = 1, column = 0
  for page in pages.filter(page => page.says("{dye.label}, {face.name}")) {
    if page.says("Row {row}, column {column + 1}") {
      next = laid.last().map(before => Spot { x: last_ticks(before).x, y: window_of(before).top })
      laid.push(laid_at(page, next else corner))
      column += 1
    } else {
      if not page.says("Row {row + 1}, column 1") { panic("a sheet is out of order") }
      laid.push(laid_at(page, Spot { x: corner.x, y: last_ticks(laid[laid.size - column]).y }))
      (row, column) = (row + 1, 1)
    }
  }

  laid
}

// The x of the last upright tick, and the y of the last level one.
fn last_ticks(page: Sheet) -> Spot {
  ticks = page.of_class("tick").map(tick => extent_of(tick.spots))
  Spot {
    x: ticks.filter(tick => tick.left == tick.right).map(tick => tick.left).max() else 0.0,
    y: ticks.filter(tick => tick.top == tick.bottom).map(tick => tick.top).max() else 0.0,
  }
}

// The file that Blocks downloads, and the sheets joined on top of it.
fn file_and_sheets(carved: Carving, pages: [Sheet], dye: Dye, face: Face) -> (Sheet, List<Sheet>) {
  file = Sheet.read(svg_for(carved, dye, face))
  (copy file, joined(pages, dye, face, Spot { x: file.view_box.left, y: file.view_box.top }))
}

fn faces_in(repeat: Repeat) -> List<Face> {
  if repeat == :mirrored { [:front, :back] } else { [:front] }
}

// A template's size is in millimeters, and a pack's sheets include its plan.
test "the sample's templates and packs have the right sizes" {
  (repeat, size, width, height, sheets) = each(
    (Repeat.straight, 16, 192.0, 184.0, 6),
    (:half_drop, 16, 184.0, 184.0, 6),
    (:half_drop, 28, 321.5, 297.0, 21),
    (:mirrored, 18, 190.0, 203.5, 11),
    (:mirrored, 20, 210.0, 222.5, 21),
    (:rotated, 16, 196.0, 178.0, 6),
  )

  carved = sample_in(repeat, size)
  page = page_of(carved, :front)
  expect [F64(page.width()) / 4.0, F64(page.height()) / 4.0] == [width, height]
  expect Sheet.read(svg_for(carved, :indigo, :front)).size_in_mm == [width, height]
  expect sheet_count(carved) == sheets and sheets_of(carved).size + 1 == sheets
}

test "joined at their ticks, a block's sheets are the template that's downloaded" {
  set_time_limit(120s)
  repeat = each(Repeat.all)
  carved = each(drawings_to_print).carved_in(repeat)
  pages = sheets_of(carved)
  var black = 0
  for dye in carved.dyes {
    for face in faces_in(repeat) {
      (file, laid) = file_and_sheets(carved, pages, dye, face)
      saw = file.figures[file.figures.size - 1].spots
      expect laid.all(
        page => page.figures.filter(it => it.pen == "red").map(it => it.spots) == [saw]
      )

      // Every spot is in a window, and shows the same on each sheet that has it.
      (box, windows) = (file.view_box, laid.map(window_of))
      for i in 0..900 {
        spot = Spot {
          x: box.left + 0.3 + (box.width() - 0.6) * F64(i % 30) / 29.0,
          y: box.top + 0.3 + (box.height() - 0.6) * F64(i / 30) / 29.0,
        }

        is_black = file.color_at(spot) == "black"
        if is_black { black += 1 }
        expect windows.any(shown => shown.has(spot))
        for at, page in laid {
          if windows[at].has(spot) { expect (page.color_at(spot) == "black") == is_black }
        }
      }
    }
  }

  expect black > 30
}

test "ticks show where each neighbor's edge goes, and there are none where there's no neighbor" {
  (repeat, size) = each((Repeat.half_drop, 16), (:mirrored, 20), (:half_drop, 28))
  laid = joined(sheets_of(sample_in(repeat, size)), :indigo, :front, Spot { x: 0.0, y: 0.0 })
  ticks = laid.map(
    page => page.of_class("tick")
      .map(tick => {
        around = extent_of(tick.spots)
        if around.left == around.right { "x {around.left / 4.0}" } else { "y {around.top / 4.0}" }
      })
      .join(", ")
  )

  corners = laid.map(window_of).map(shown => (shown.left / 4.0, shown.top / 4.0))
  match size {
    16 => expect ticks == [""]
    20 => expect ticks == ["x 180, x 180", "x 190, x 190"] and corners[1] == (180.0, 0.0)
    else => {
      expect corners == [(0.0, 0.0), (180.0, 0.0), (0.0, 220.0), (180.0, 220.0)]
      expect ticks == [
        "x 180, x 180, y 220, y 220", "x 190, x 190, y 220, y 220",
        "x 180, x 180, y 230, y 230", "x 190, x 190, y 230, y 230",
      ]
    }
  }
}

test "a sheet is at real size, with only the template in its frame and no words reversed" {
  (repeat, size, heading, count) =
    each((Repeat.half_drop, 28, "up", 20), (:mirrored, 18, "up", 10), (:rotated, 16, "left", 5))

  pages = sheets_of(sample_in(repeat, size))
  expect pages.size == count
  for page in pages {
    (paper, shown) = (page.view_box, window_of(page))
    expect page.size_in_mm == [paper.width() / 4.0, paper.height() / 4.0]
    expect (shown.width(), shown.height()) == (4.0 * 190.0, 4.0 * 230.0)
    bar = extent_of(page.of_class("bar")[0].spots)
    expect bar.width() == 4.0 * 100.0
    expect heading_of(page.of_class("arrow")[0]) == heading
    expect page.labels.all(label => label.is_upright and not shown.has(label.start))
    for figure in page.figures {
      if figure.clips.first() is some(clip) {
        expect extent_of(clip) == shown
      } else {
        expect figure.spots.all(spot => paper.has(spot) and not shown.has(spot))
      }
    }
  }
}

test "the elephant faces left on a front, and right on a back" {
  (repeat, size) = each((Repeat.half_drop, 16), (:mirrored, 18))
  pages = sheets_of(sample_in(repeat, size))
  for i, face in faces_in(repeat) {
    // Its tail is the first of the indigo strokes, and its body is the second.
    on_block = pages[i].figures.filter(it => it.clips.all(clip => encloses(clip, it.spots[0])))
    [tail, body] = on_block.filter(it => it.pen == "black").map(it => extent_of(it.spots))
      else panic("the sample has two indigo strokes")
    expect (tail.right > body.right, tail.left < body.left) == (face == :front, face == :back)
  }
}

// The inner ends of the top, bottom, left and right guide marks, on sheets that are upright.
fn notches_of(laid: [Sheet]) -> List<Spot> {
  blue = laid[0].figures.filter(figure => figure.pen == "blue")
  upright = blue.filter(mark => mark.spots[0].x == mark.spots[1].x).map(mark => mark.spots[1])
  level = blue.filter(mark => mark.spots[0].y == mark.spots[1].y).map(mark => mark.spots[1])
  upright.sorted_by(notch => notch.y) + level.sorted_by(notch => notch.x)
}

// A notch is seldom at a whole unit, so moving its sheet rounds its last digit.
fn are_alike(a: [Spot], b: [Spot]) -> Bool {
  a.size == b.size and List.filled_by(a.size, i => distance_to([a[i]], b[i])).all(gap => gap < 1e-9)
}

test "guide marks run from the edge to the saw line, in the same places on every dye and face" {
  set_time_limit(120s)
  repeat = each(Repeat.all)
  carved = each(drawings_to_print + [:hooks(5)]).carved_in(repeat)
  (pages, half_repeat) = (sheets_of(carved), F64(carved.design.tiling().half))
  var places = List<List<Spot>>()
  for dye in carved.dyes {
    for face in faces_in(repeat) {
      (file, laid) = file_and_sheets(carved, pages, dye, face)
      [top, bottom, left, right] = notches_of(laid) else panic("there are four guide marks")
      expect top.x == bottom.x and bottom.y - top.y >= half_repeat
      expect left.y == right.y and right.x - left.x >= half_repeat
      expected = [
        (Spot { ..top, y: file.view_box.top }, top),
        (Spot { ..bottom, y: file.view_box.bottom }, bottom),
        (Spot { ..left, x: file.view_box.left }, left),
        (Spot { ..right, x: file.view_box.right }, right),
      ]

      saw = red_line_of(laid[0])
      for page in laid {
        blue = page.figures.filter(figure => figure.pen == "blue")
        expect blue.size == 4
        for (edge, notch) in expected {
          expect blue.any(mark => are_alike(mark.spots, [edge, notch]))
            and first_meets(saw, edge, notch)
        }
      }

      // Seen through the wood, the back's notches are the front's.
      seen = if face == :front {
        [top, bottom, left, right]
      } else {
        [top, bottom, right, left].map(notch => Spot { ..notch, x: -notch.x })
      }

      places.push(seen)
    }
  }

  expect places.size > 0 and places.all(notches => are_alike(notches, places[0]))
}

test "a mirrored block's upright guide marks are midway between its straight sides" {
  laid =
    joined(sheets_of(sample_in(:mirrored, 18)), :indigo, each(Face.all), Spot { x: 0.0, y: 0.0 })
  (saw, top) = (extent_of(red_line_of(laid[0])), notches_of(laid)[0])
  expect (top.x - saw.left, saw.right - top.x) == (4.0 * 90.0, 4.0 * 90.0)
}

// One carved face, and where its guide lines cross.
data Stamp { laid: List<Sheet>, saw: List<Spot>, crossing: Spot }

fn stamp_of(carved: Carving, pages: [Sheet], dye: Dye, face: Face) -> Stamp {
  (_, laid) = file_and_sheets(carved, pages, dye, face)
  notches = notches_of(laid)
  Stamp { saw: red_line_of(laid[0]), crossing: Spot { x: notches[0].x, y: notches[2].y }, laid }
}

// Its color this far from its crossing when it's face down, or none if it's not there.
fn Stamp.color_at(self, right: F64, down: F64) -> Text? {
  spot = Spot { x: @crossing.x - right, y: @crossing.y + down }
  if not encloses(@saw, spot) { return none }
  page = @laid.last_where(page => window_of(page).has(spot)) else panic("a sheet is missing")
  page.color_at(spot) else "white"
}

fn number_after(text: Str, words: Str) -> Int {
  rest = text.cut_text(words).1 else panic("the plan doesn't say")
  rest.cut(' ').0.to_int() else panic("it isn't a number")
}

test "stamped by their guide marks on the chalk grid, the blocks print the cloth that was drawn" {
  set_time_limit(120s)
  (repeat, size) = (each(Repeat.all), each(10, 16, 28))
  var drawing = Design { repeat, cell_size: size / 2 }
  drawing.add(stroke_of(:line, [(200, 200), (440, 440)], dye: :madder, width: 12))
  carved = if each(true, false) { sample_in(repeat, size) } else { Carving.of(drawing) }
  (pages, side) = (sheets_of(carved), 40 * size)
  plan = Pack.html(carved).text()
  (across, down) =
    (40 * number_after(plan, "Upright lines are "), 40 * number_after(plan, "Level lines are "))
  var rng = random.new(1), inked = 0
  for dye in carved.dyes {
    stamps = faces_in(repeat).map(face => stamp_of(carved, pages, dye, face))

    // The first press lies where its template's own picture does on the cloth.
    (start_x, start_y) = (rounded(-stamps[0].crossing.x), rounded(stamps[0].crossing.y))
    for _ in 0..4000 / carved.dyes.size {
      (x, y) = (rng.below(3 * side) - side / 2, rng.below(3 * side) - side / 2)
      var presses = List<Text>()
      for column in 0..3 {
        for row in 0..3 {
          is_other = column == 1
          line = if repeat == :half_drop { 2 * row + column % 2 } else { row }
          way = if is_other and repeat == :rotated { -1.0 } else { 1.0 }
          stamp = stamps[if is_other and repeat == :mirrored { 1 } else { 0 }]
          (right, lower) = (F64(x - column * across) + 0.5, F64(y - line * down) + 0.5)
          if stamp.color_at(way * right, way * lower) is some(color) { presses.push(color) }
        }
      }

      // There's no overlap anywhere, and no gap inside the outer presses.
      expect presses.size <= 1
      if side / 4 <= x < 7 * side / 4 and side / 2 <= y < 7 * side / 4 { expect presses.size == 1 }
      color = presses.first() else continue
      if color == "red" { continue }  // The saw line hides the outermost eighth of a millimeter.
      is_dyed = color == "black"
      expect is_dyed
        == (stroke_at(carved.design, Point { x: start_x + x, y: start_y + y }, 0)?.dye == dye)
      if is_dyed { inked += 1 }
    }
  }

  expect inked > 5
}

test "every sheet and download has the same saw line, and a back's is reversed" {
  (repeat, size) =
    each((Repeat.straight, 16), (:half_drop, 16), (:half_drop, 28), (:mirrored, 18), (:rotated, 16))
  carved = sample_in(repeat, size)
  (pages, saw) = (sheets_of(carved), red_line_of(Sheet.read(svg_for(carved, :indigo, :front))))
  for dye in carved.dyes {
    for face in faces_in(repeat) {
      (own, laid) = file_and_sheets(carved, pages, dye, face)
      expected = if face == :front { copy saw } else { saw.map(at => Spot { ..at, x: -at.x }) }
      expect (laid + [own]).all(page => red_line_of(page) == expected)
    }
  }
}

test "the sample's guide marks are on the lines through its block's middle, and end at the saw line" {
  carved = sample_in(:half_drop, 16)
  (file, laid) = file_and_sheets(carved, sheets_of(carved), :indigo, :front)
  [top, bottom, left, right] = notches_of(laid) else panic("there are four guide marks")
  expect [top.x, bottom.x, left.y, right.y] == [0.0, 0.0, -88.0, -88.0]
  expect [top, bottom, left, right].all(notch => distance_to(red_line_of(file), notch) < 1e-9)
}
