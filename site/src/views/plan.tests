import random
import ../rules/design { Design }
import ../rules/numbers { rounded }
import ../rules/printing
import ../rules/support/carvings { sample_in }
import ../rules/support/drawings { scribbles, stroke_at }
import ../rules/support/sheet {
  Sheet, Spot, distance_to, encloses, extent_of, heading_of, red_line_of,
}
import ../rules/template { svg_for }
import ../rules/tiling { Point }

fn plan_of(carved: Carving) -> Text {
  Plan.html(carved, Guides.of(carved), SawLine.of(carved), 6).text()
}

test "the plan gives its own repeat's grid and way of stamping, and no other's" {
  (repeat, size, level, told) = each(
    (Repeat.straight, 10, 10, ""),
    (:half_drop, 28, 14, "in between"),
    (:mirrored, 18, 18, "back"),
    (:rotated, 16, 16, "half turn"),
  )

  words = plan_of(sample_in(repeat, size))
  expect words.contains("{repeat.label} repeat, {size} cm")
  expect words.contains("Upright lines are {size} cm apart.")
  expect words.contains("Level lines are {level} cm apart.")
  expect ["in between", "back", "half turn"].filter(way => words.contains(way)).join(", ") == told
  expect words.contains("every other column") == (repeat != :straight)
}

test "the plan lists the dyes in the order that Print stamps them" {
  carved = Carving.of(scribbles(:straight, each(0..3)))
  var stamped = List<Text>()
  for press in printing.impressions_of(carved, 0, 1) {
    if stamped.last() != press.dye.label { stamped.push(press.dye.label) }
  }

  expect stamped.size > 1 and plan_of(carved).contains("in order: {stamped.join(", ")}.")
}

// The gaps between neighbors, each of which is listed once.
fn gaps_in(places: [F64]) -> List<F64> {
  var gaps = List<F64>()
  for i in 1..places.size {
    if not gaps.has(places[i] - places[i - 1]) { gaps.push(places[i] - places[i - 1]) }
  }

  gaps
}

test "the picture has six presses as they print, on their chalk lines, each with its arrow" {
  repeat = each(Repeat.all)
  carved = if each(true, false) {
    sample_in(repeat, 16)
  } else {
    Carving.of(Design { ..scribbles(repeat, 4, count: 20), cell_size: 8 })
  }

  drawn = plan_of(carved).cut_text("<svg").1 else panic("the plan has a picture")
  picture = Sheet.read("<svg{drawn}", is_file: false)
  turned = if repeat == :rotated { "down" } else { "up" }
  expect picture.of_class("arrow").map(heading_of) == ["up", "up", turned, turned, "up", "up"]

  chalk = picture.of_class("chalk").map(line => extent_of(line.spots))
  xs = chalk.filter(line => line.left == line.right).map(line => line.left)
  ys = chalk.filter(line => line.top == line.bottom).map(line => line.top)
  expect xs.size == 3 and gaps_in(xs) == [640.0]
  expect gaps_in(ys) == [if repeat == :half_drop { 320.0 } else { 640.0 }]

  edges = picture.of_class("edge").map(edge => edge.spots)
  notches = picture.of_class("notch").map(dot => dot.spots[0])
  expect edges.size == 6 and notches.size == 24
  saw = red_line_of(Sheet.read(svg_for(carved, :indigo, :back)))
  for i, own in notches.chunks(4) {
    // Each press has the template's saw line, moved and perhaps flipped.
    (x_way, y_way) = match if i / 2 == 1 { repeat } else { :straight } {
      :straight | :half_drop => (1.0, 1.0)
      :mirrored => (-1.0, 1.0)
      :rotated => (-1.0, -1.0)
    }

    expect edges[i] == saw.map(at => Spot {
      x: edges[i][0].x + x_way * (at.x - saw[0].x),
      y: edges[i][0].y + y_way * (at.y - saw[0].y),
    })

    expect own.all(notch => distance_to(edges[i], notch) < 1e-9)
    expect own[0].x == xs[i / 2]
      and own[1].x == xs[i / 2]
      and ys.has(own[2].y)
      and own[3].y == own[2].y
    if i % 2 == 1 { expect own[2].y - notches[4 * i - 2].y == 640.0 }
  }

  // Under its lines and arrows, it's the cloth that Draw shows.
  box = picture.view_box
  cloth = Sheet { figures: picture.of_class("") }
  var rng = random.new(1), inked = 0
  for _ in 0..1000 {
    point = Point {
      x: rounded(box.left + box.width() * rng.float()),
      y: rounded(box.top + box.height() * rng.float()),
    }

    spot = Spot { x: F64(point.x) + 0.5, y: F64(point.y) + 0.5 }
    if not edges.any(edge => encloses(edge, spot)) { continue }
    dye = stroke_at(carved.design, point, 0)?.dye else :bare
    expect cloth.color_at(spot) == dye.color
    if dye != :bare { inked += 1 }
  }

  expect inked > 50
}
