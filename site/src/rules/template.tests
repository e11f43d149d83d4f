import codec
import sha256
import ./block
import ./design { Design }
import ./numbers { rounded }
import ./support/carvings { Awkward, sample_in }
import ./support/drawings { patch, scribbles, stroke_at, stroke_of }
import ./support/outlines { corners_of, furthest_apart, spots_along, staircase_of }
import ./support/sheet { Sheet, Spot, encloses, extent_of, red_line_of }
import ./tiling { Point, Repeat, Tiling }

test "a template is at real size, with its own dye black and later ones white" {
  strokes = [
    patch(-330, -20, 330, 20),
    stroke_of(:line, [(0, 0), (9, 5)], dye: :bare),
    stroke_of(:dots, [(50, 1)], dye: :madder, width: 5),
  ]
  carved = Carving.of(Design { repeat: :mirrored, strokes })
  file = svg_for(carved, :indigo, :front)
  expect file.contains("width='170.00mm' height='170.00mm' viewBox='-340 -340 680 680'")
  expect file.contains("scale(-1 1)") and svg_for(carved, :indigo, :back).contains("scale(1 1)")
  expect file.contains("<polygon points='-330,-20 330,-20 330,20 -330,20' fill='black'")
  expect file.contains("<polyline points='0,0 9,5' fill='none' stroke='white' stroke-width='4'/>")
  expect file.contains("<g fill='white'><circle cx='50' cy='1' r='2.5'/>")
  expect svg_for(carved, :madder, :front).contains("<g fill='black'><circle cx='50'")
}

// If you mean to change the file, look at the new one, and then put its hash here.
test "the sample's indigo template is this file, byte for byte" {
  expect codec.hex(sha256.sha256(svg_for(sample_in(:half_drop, 16), :indigo, :front)))
    == "ddfa42be4772072aff09d6f88115981a302840c8855bc0525829dbca7989d908"
}

test "the page of a reversed template is reversed with it" {
  carved = Carving.of(Design { repeat: :straight, strokes: [patch(-100, -100, 400, 100)] })
  (left, right) = (carved.bounds().left - 20, carved.bounds().right + 21)
  expect left != -right
  expect svg_for(carved, :indigo, :front).contains("viewBox='{-right} ")
  expect svg_for(carved, :indigo, :back).contains("viewBox='{left} ")
}

const lopsided: List<Awkward> = [:crowded, :raised_trunk(0)]

// Where the middle of a point of the cloth is on a template.
fn on_paper(point: Point, face: Face) -> Spot {
  x = F64(point.x) + 0.5
  Spot { x: if face == :front { -x } else { x }, y: F64(point.y) + 0.5 }
}

test "copies of what's sawn out along the red line cover every cell exactly once" {
  set_time_limit(120s)
  (carved, face) = (each(lopsided).carved_in(each(Repeat.all)), each(Face.all))
  page = Sheet.read(svg_for(carved, :indigo, face))
  expect page.size_in_mm == [page.view_box.width() / 4.0, page.view_box.height() / 4.0]

  // It's the only red line, and it's closed, on top, unclipped and all on the page.
  saw = page.figures[page.figures.size - 1]
  expect page.figures.filter(figure => figure.pen == "red") == [saw]
  expect saw.spots.first() == saw.spots.last() and saw.clips.is_empty()
  expect saw.fill == "none" and saw.pen_width == 1.0
  expect saw.spots.all(spot => page.view_box.has(spot))

  // A cut may share a cell out between two presses, so each is tried near all four of its corners.
  // Those are points of a grid that's a thousand times finer, and any repeat flips one to another.
  (size, fine) = (carved.design.cell_size, Tiling { repeat: carved.design.repeat, half: 40_000 })
  around = carved.bounds().in_cells(size).grown(2)
  var covers = Map<Point, Int>()
  for y in around.top..=around.bottom {
    for x in around.left..=around.right {
      for (right, down) in [(61, 83), (938, 83), (61, 916), (938, 916)] {
        point = Point { x: 1000 * x + right, y: 1000 * y + down }
        (spot, scale) = (on_paper(point, face), F64(size) / 1000.0)
        if encloses(saw.spots, Spot { x: spot.x * scale, y: spot.y * scale }) {
          covers.get_or_insert(fine.fold(point), 0) += 1
        }
      }
    }
  }

  expect covers.size == 4 * block.cell_count and covers.all((_, count) => count == 1)
}

test "a template is black just where its dye shows on the cloth, and blank beyond the saw line" {
  set_time_limit(120s)
  (carved, face) = (each(lopsided).carved_in(each(Repeat.all)), each(Face.all))
  around = carved.bounds().grown(20)
  pages = carved.dyes.map(dye => (dye, Sheet.read(svg_for(carved, dye, face))))
  saw = red_line_of(pages[0].1)
  var standing = 0, sawn_off = 0
  for y in around.top..=around.bottom by 17 {
    for x in around.left..=around.right by 17 {
      point = Point { x, y }
      showing = stroke_at(carved.design, point, 0)?.dye
      is_on_block = encloses(saw, on_paper(point, face))
      for (dye, page) in pages {
        color = page.color_at(on_paper(point, face))
        if color == "red" { continue }
        expect if is_on_block { (color == "black") == (showing == dye) } else { color is none }
        if showing == dye and is_on_block { standing += 1 }
        if showing == dye and not is_on_block { sawn_off += 1 }
      }
    }
  }

  expect standing > 100 and sawn_off > 20
}

test "black runs right up to the saw line, even where that's outside the boundary" {
  set_time_limit(120s)
  (carved, face) = (Carving.of(scribbles(each(Repeat.all), 3, count: 90)), each(Face.all))
  pages = carved.dyes.map(dye => (dye, Sheet.read(svg_for(carved, dye, face))))
  (saw, stairs) = (red_line_of(pages[0].1), staircase_of(carved, face.x_scale))
  var gained = 0, lost = 0
  for spot in spots_along(saw, 3.0) {
    for point in (Point { x: face.x_scale * rounded(spot.x), y: rounded(spot.y) }).neighbors() {
      (at, showing) = (on_paper(point, face), stroke_at(carved.design, point, 0)?.dye)
      is_on_block = encloses(saw, at)
      for (dye, page) in pages {
        color = page.color_at(at)
        if color == "red" { continue }
        expect if is_on_block { (color == "black") == (showing == dye) } else { color is none }
        if showing == dye and is_on_block != encloses(stairs, at) {
          if is_on_block { gained += 1 } else { lost += 1 }
        }
      }
    }
  }

  expect gained > 0 and lost > 0
}

test "every dye has the same saw line, within a step of the boundary, and a back's is reversed" {
  carved = Awkward.crowded.carved_in(each(Repeat.all))
  front = red_line_of(Sheet.read(svg_for(carved, :indigo, :front)))
  expect furthest_apart(front, staircase_of(carved, -1), 2.0) <= F64(carved.design.cell_size) + 1e-9
  expect carved.dyes.size > 1
  for dye in carved.dyes {
    expect red_line_of(Sheet.read(svg_for(carved, dye, :front))) == front
    expect red_line_of(Sheet.read(svg_for(carved, dye, :back)))
      == front.map(spot => Spot { ..spot, x: -spot.x })
  }
}

test "the sample's saw lines have far fewer corners than its boundaries, and stay within a step" {
  (repeat, size, boundary_corners, most) = each(
    (Repeat.straight, 16, 122, 45),
    (:half_drop, 16, 104, 40),
    (:half_drop, 28, 84, 30),
    (:mirrored, 18, 36, 18),
    (:rotated, 16, 152, 45),
  )

  carved = sample_in(repeat, size)
  saw = red_line_of(Sheet.read(svg_for(carved, :indigo, :front)))
  stairs = staircase_of(carved, -1)
  expect corners_of(stairs).size == boundary_corners and corners_of(saw).size <= most
  expect furthest_apart(saw, stairs, 1.0) / 4.0 <= 10.0 * F64(size) / 80.0 + 1e-9
}

test "a mirrored template's sides are single upright cuts, a repeat apart" {
  saw = red_line_of(Sheet.read(svg_for(sample_in(:mirrored, 18), :indigo, each(Face.all))))
  around = extent_of(saw)
  expect around.width() == 4.0 * 180.0
  for x in [around.left, around.right] {
    [one, other] = saw[1..].filter(corner => corner.x == x) else panic("a side has two ends")
    expect (one.y - other.y).abs() == 4.0 * 180.0
  }
}

test "the wood that's asked for holds the saw line, and is within a millimeter of its template's" {
  set_time_limit(120s)
  (repeat, size) = (each(Repeat.all), each(5, 7, 9, 14))
  carved = Carving.of(Design { ..scribbles(repeat, size, count: 10), cell_size: size })
  [_, width, height] = blocks_to_cut(carved).words().list().filter_map(word => word.to_float())
    else panic("it gives a count and two lengths")
  wood = [width, height].map(cm => (10.0 * cm).round())
  page = Sheet.read(svg_for(carved, :indigo, :front))
  for a in red_line_of(page) {
    expect red_line_of(page).all(b => a.x - b.x <= 4.0 * wood[0] and a.y - b.y <= 4.0 * wood[1])
  }

  // A template has 5 mm to spare all round.
  expect wood == page.size_in_mm.map(mm => (mm - 10.0).ceil())
}
