// Where to saw a block out: its outline, with straight cuts in place of runs of steps. Positions
// are the corners of cells.
import ./carving { Carving }
import ./design { CellSize }
import ./geometry { cross, cut_for, is_near, stays_near, turn }
import ./guides { Guides }
import ./notches { Notches }
import ./shortcuts { from_a_meeting_point, shortcuts_to_try }
import ./stroke { Segment }
import ./tiling { Point }

// Cuts that pass within a quarter of a step count as touching, since their red lines might on
// paper.
const touching_parts = 4

// `steps` goes right round the outline, and ends where it began. The cuts join those that are
// `kept`.
pub type SawLine { steps: List<Point>, kept: List<Int> }

pub fn SawLine.of(carved: Carving) -> SawLine {
  [outline] = carved.outline else panic("a block's outline is a single loop")
  steps = from_a_meeting_point(outline, carved.block)
  (shortcuts, guides) = (shortcuts_to_try(steps, carved), Guides.of(carved))
  var line = SawLine { steps, kept: List.filled_by(steps.size, i => i) }

  // One cut can get out of another's way, so this goes on until a round changes nothing.
  loop {
    before = line.kept.size
    for shortcut in shortcuts {
      halfway = line.with_cut(shortcut.own) else continue
      straighter = halfway.with_cut(shortcut.twin) else continue
      if straighter.kept.size < line.kept.size
          and straighter.corner_count() <= line.corner_count()
          and straighter.is_clear_of(shortcut.own)
          and straighter.is_clear_of(shortcut.twin)
          and Notches.of(guides, straighter.cuts()) is not none {
        line = straighter
      }
    }

    if line.kept.size == before { return line }
  }
}

// They run clockwise, and each starts where the one before it ends.
pub fn SawLine.cuts(self) -> List<Segment> {
  List.filled_by(@kept.size - 1, i => Segment { from: @steps[@kept[i]], to: @steps[@kept[i + 1]] })
}

// The line in units, as the data of an SVG path.
pub fn SawLine.as_svg(self, cell_size: CellSize) -> Text {
  corners = @cuts().map(cut => "{cut.from.x * cell_size},{cut.from.y * cell_size}")
  "M{corners.join(" ")}Z"
}

pub fn SawLine.notches(self, guides: Guides) -> Notches {
  Notches.of(guides, @cuts()) else panic("no cut brings the notches too close")
}

// It's none if an earlier cut has passed either end by, or if this one would stray.
fn SawLine.with_cut(self, run: (Int, Int)) -> SawLine? {
  (first, last) = (try @kept.find(run.0), try @kept.find(run.1))
  if not stays_near(run, @steps) { return none }
  SawLine { steps: @steps, kept: @kept[..=first] + @kept[last..] }
}

fn SawLine.corner_count(self) -> Int {
  cuts = @cuts()
  List.filled_by(cuts.size, i => turn(cuts[i], cuts[(i + 1) % cuts.size].to)).count(by => by != 0)
}

// Whether the rest of the line meets this cut only at its ends.
fn SawLine.is_clear_of(self, run: (Int, Int)) -> Bool {
  cut = cut_for(run, @steps)
  @cuts().all(other => {
    is_end = other.from == cut.from or other.from == cut.to
    not cross(cut, other) and (is_end or not is_near(other.from, cut, parts: touching_parts))
  })
}
