// Splits a template among sheets of ordinary paper, each of which shows it through a window.
// Lengths are in units, and run the template's way up, however a window lies on its sheet.
import ./area { Area }
import ./stroke { units_per_mm }
import ./tiling { Point }

pub const short_side = 190 * units_per_mm
pub const long_side = 230 * units_per_mm

// Neighbors share a strip this wide.
pub const strip = 10 * units_per_mm

pub data Layout { template: Area, is_turned: Bool, columns: Int, rows: Int }

// How far this many windows reach, if each is `side` millimeters and they overlap by ten.
spec fn reach_of(count: Int, side: Int) -> Int { (count * (side - 10) + 10) * units_per_mm }

spec fn is_enough(template: Area, is_turned: Bool, columns: Int, rows: Int) -> Bool {
  columns >= 1
    and rows >= 1
    and reach_of(columns, if is_turned { 230 } else { 190 }) > template.right - template.left
    and reach_of(rows, if is_turned { 190 } else { 230 }) > template.bottom - template.top
}

pub fn Layout.of(template: Area) -> Layout {
  claim result.template == template
  claim is_enough(template, result.is_turned, result.columns, result.rows)

  // No fewer sheets would do, either way round, and they aren't turned if as few would do unturned.
  claim every is_turned: Bool {
    every columns: Int {
      every rows: Int {
        if is_enough(template, is_turned, columns, rows) {
          columns * rows >= result.columns * result.rows
            and if result.is_turned and not is_turned {
              columns * rows > result.columns * result.rows
            }
        }
      }
    }
  }

  (unturned, turned) = (fewest(template, false), fewest(template, true))
  if turned.size() < unturned.size() { turned } else { unturned }
}

pub fn Layout.size(self) -> Int { @columns * @rows }

// The part of the template that one sheet shows. Rows and columns count from 0.
pub fn Layout.window(self, row: Int, column: Int) -> Area {
  claim (result.left, result.top, result.right + 1, result.bottom + 1)
    == edges_of(self, row, column)

  (width, height) = window_size(@is_turned)
  (left, top) = (@template.left + column * (width - strip), @template.top + row * (height - strip))
  Area { left, top, right: left + width - 1, bottom: top + height - 1 }
}

// Where its neighbors' edges fall in a window: the x of those beside it, and then the y of those
// above and below.
pub fn Layout.joins(self, row: Int, column: Int) -> (List<Int>, List<Int>) {
  claim every x: Int {
    result.0.has(x)
      == ((column > 0 and x == edges_of(self, row, column - 1).2)
        or (column + 1 < @columns and x == edges_of(self, row, column + 1).0))
  }

  claim every y: Int {
    result.1.has(y)
      == ((row > 0 and y == edges_of(self, row - 1, column).3)
        or (row + 1 < @rows and y == edges_of(self, row + 1, column).1))
  }

  shown = @window(row, column)
  var xs = List<Int>(), ys = List<Int>()
  if column > 0 { xs.push(shown.left + strip) }
  if column + 1 < @columns { xs.push(shown.right + 1 - strip) }
  if row > 0 { ys.push(shown.top + strip) }
  if row + 1 < @rows { ys.push(shown.bottom + 1 - strip) }
  (xs, ys)
}

// A window starts 10 mm before the earlier ones end.
spec fn edges_of(layout: Layout, row: Int, column: Int) -> (Int, Int, Int, Int) {
  (wide, tall) = if layout.is_turned { (230, 190) } else { (190, 230) }
  (
    layout.template.left + reach_of(column, wide) - 10 * units_per_mm,
    layout.template.top + reach_of(row, tall) - 10 * units_per_mm,
    layout.template.left + reach_of(column + 1, wide),
    layout.template.top + reach_of(row + 1, tall),
  )
}

fn window_size(is_turned: Bool) -> (Int, Int) {
  if is_turned { (long_side, short_side) } else { (short_side, long_side) }
}

fn fewest(template: Area, is_turned: Bool) -> Layout {
  (width, height) = window_size(is_turned)
  Layout {
    template,
    is_turned,
    columns: max(1, (template.width() - strip).ceil_div(width - strip)),
    rows: max(1, (template.height() - strip).ceil_div(height - strip)),
  }
}

// Once each sheet has been laid over the strips of those before it, this one shows at the point.
spec fn shows(layout: Layout, row: Int, column: Int, point: Point) -> Bool {
  (left, top, right, bottom) = edges_of(layout, row, column)
  (next_left, next_top, _, _) = edges_of(layout, row + 1, column + 1)
  0 <= row < layout.rows
    and 0 <= column < layout.columns
    and left <= point.x < right
    and top <= point.y < bottom
    and (column == layout.columns - 1 or point.x < next_left)
    and (row == layout.rows - 1 or point.y < next_top)
}

// Joined sheets show each point of the template on just one of them.
pub proof fn nothing_is_lost_or_doubled(template: Area, point: Point) {
  require template.has(point)

  spec layout = Layout.of(template)
  spec size = window_size(layout.is_turned)
  spec own_row = min((point.y - template.top).floor_div(size.1 - strip), layout.rows - 1)
  spec own_column = min((point.x - template.left).floor_div(size.0 - strip), layout.columns - 1)
  claim shows(layout, own_row, own_column, point)
  claim every row: Int {
    every column: Int {
      if shows(layout, row, column, point) { row == own_row and column == own_column }
    }
  }
}
