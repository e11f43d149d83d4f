// The first sheet of the carver's pack, which says what to cut and how to stamp it.
import ../rules/area { Area }
import ../rules/carving { Carving }
import ../rules/guides { Guides, chalk_spacing }
import ../rules/saw_line { SawLine }
import ../rules/stroke { Dye, half_unit, units_per_cm }
import ../rules/template { blocks_to_cut, has_back }
import ../rules/tiling { Repeat }
import ./figures { Arrow, StrokePath }

// This is how the first column is stamped, and the third, and so on.
table first_column(repeat: Repeat) -> Str {
  :straight or :rotated => "Press wherever two lines cross, with the arrow up."
  :half_drop            => "Press on every second level line, with the arrow up."
  :mirrored             => "Press the block's front wherever two lines cross, with the arrow up."
}

table other_column(repeat: Repeat) -> Str? {
  :straight  => none
  :half_drop => "use the level lines in between"
  :mirrored  => "use the block's back, with the arrow still up"
  :rotated   => "give the block a half turn, so that the arrow points down"
}

pub view Plan(carved: Carving, guides: Guides, saw: SawLine, total: Int) {
  design = carved.design
  (across, down) = chalk_spacing(design.repeat)

  <header>
    <h2>"The plan: {design.repeat.label} repeat, {design.side_in_cm()} cm"</h2>
    <p>"Sheet 1 of {total}"</p>
  </header>
  <h3>"Carve"</h3>
  <ul>
    <li>"Cut {blocks_to_cut(carved)}."</li>
    <li>"Print every sheet at 100%, and measure its 10 cm bar."</li>
    <li>"Black is left standing, and prints. Carve the rest away."</li>
    <li>"Red is the saw line."</li>
    <li>"Blue is a guide mark. Notch the block's edge where each one meets the saw line."</li>
    <li>"Trace each template as it is, and copy its arrow onto the block's edge."</li>
    if has_back(design.repeat) {
      <li>
        "Turn each block over from side to side, and carve its back too. The same notches serve both faces."
      </li>
    }
  </ul>
  <h3>"Rule the cloth with chalk"</h3>
  <ul>
    <li>"Upright lines are {across * design.cell_size / units_per_cm} cm apart."</li>
    <li>"Level lines are {down * design.cell_size / units_per_cm} cm apart."</li>
  </ul>
  <h3>"Stamp"</h3>
  <ul>
    <li>
      "Every press has all four notches on chalk lines: the top and bottom ones on an upright line, "
      "and the side ones on a level line. Each upright line makes a column."
    </li>
    <li>{first_column(design.repeat)}</li>
    if other_column(design.repeat) is some(change) {
      <li>"But in every other column (the second, the fourth and so on), {change}."</li>
    }
    <li>"Dyes, in order: {carved.dyes.map(dye => dye.label).join(", ")}."</li>
    if carved.dyes.size > 1 {
      <li>"Finish one dye before the next, and set each block down just as you did the first."</li>
    }
  </ul>
  <Presses carved={carved} guides={guides} saw={saw}/>
}

// Three columns and two rows of presses, in units.
view Presses(carved: Carving, guides: Guides, saw: SawLine) {
  (grid, size, strokes) = (carved.design.tiling(), carved.design.cell_size, carved.strokes())
  tiles = List.filled_by(6, i => guides.tile_pressed(i / 2, i % 2))
  corners = tiles.flat_map(tile => carved.bounds().placed(grid, tile).corners())
  box = Area.around(corners).grown(4 * size)
  (across, down) = chalk_spacing(carved.design.repeat)
  (start, outline, notches) = (guides.crossing, saw.as_svg(size), saw.notches(guides).places(size))

  // An arrow goes just inside the block's top, beside the chalk.
  (top, _) = guides.upright().span_in(carved.outline) else panic("a guide line meets its block")
  (arrow_x, arrow_y) = ((start.x - 6) * size, (top + 12) * size)
  zoom = F64(size) / 4.0

  <svg
    width="190mm"
    height="125mm"
    viewBox="{box.left} {box.top} {box.width()} {box.height()}"
    role="img"
    aria-label="Six presses on their chalk lines"
  >
    <clipPath id="press"><path d={outline}/></clipPath>
    for i, tile in tiles key i {
      pose = grid.pose(tile)
      (x_scale, y_scale) = (if pose.flips_x { -1 } else { 1 }, if pose.flips_y { -1 } else { 1 })
      <g
        transform="translate({pose.shift.x} {pose.shift.y}) scale({x_scale} {y_scale})"
        stroke-linecap="round"
        stroke-linejoin="round"
      >
        <g clip-path="url(#press)">
          <path d={outline} fill={Dye.bare.color}/>
          <g transform="translate({half_unit} {half_unit})">
            for layer, drawn in strokes key layer {
              <StrokePath drawn={drawn} color={drawn.dye.color}/>
            }
          </g>
        </g>
        <path class="edge" d={outline} fill="none" stroke-width={zoom}/>
        <g class="notch" fill="blue">
          for at, notch in notches key at {
            <circle cx={notch.x} cy={notch.y} r={size}/>
          }
        </g>
        <g class="arrow" transform="translate({arrow_x} {arrow_y}) scale({zoom} {zoom})">
          <Arrow/>
        </g>
      </g>
    }
    <g class="chalk" stroke="blue" stroke-width={zoom}>
      for x in lines_between(box.left, box.right, start.x * size, across * size) {
        <line x1={x} y1={box.top} x2={x} y2={box.bottom + 1}/>
      }
      for y in lines_between(box.top, box.bottom, start.y * size, down * size) {
        <line x1={box.left} y1={y} x2={box.right + 1} y2={y}/>
      }
    </g>
  </svg>
}

fn lines_between(low: Int, high: Int, through: Int, gap: Int) -> List<Int> {
  first = low + (through - low).floor_mod(gap)
  List.filled_by((high - first) / gap + 1, i => first + i * gap)
}
