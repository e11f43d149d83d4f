// Where to saw a block out: its outline, with straight cuts in place of runs of steps. Positions
// are the corners of cells.
import ./carving { Carving }
import ./design { CellSize }
import ./geometry {
  Share, are_a_step_apart_at_most, cross, cut_for, is_followed, is_near, is_near_a_step, is_share,
  stays_near, turn,
}
import ./guides { Guides }
import ./notches { Notches, are_notches_of }
import ./shortcuts { from_a_meeting_point, shortcuts_to_try }
import ./stroke { Segment }
import ./tiling { Point }

part lemmas/saw_line

// Cuts that pass within a quarter of a step count as touching, since their red lines might on
// paper.
const touching_parts = 4

// `steps` goes right round the outline, and ends where it began. The cuts join those that are
// `kept`.
pub type SawLine { steps: List<Point>, kept: List<Int> }
  claim @kept.size >= 2 and @kept[0] == 0 and @kept[@kept.size - 1] == @steps.size - 1
  claim every i in 1..@kept.size { is_followed((@kept[i - 1], @kept[i]), @steps) }

pub fn SawLine.of(carved: Carving) -> SawLine {
  spec own = carved.outline
  claim any start in 0..own.size { result.steps == own[start..] + own[..=start] }

  // The line is closed, and turns only at points of the outline. So it stays in the same rectangle.
  claim every i, cut in result.cuts() {
    own.has(cut.from)
      and cut.to == result.cuts()[if i + 2 < result.kept.size { i + 1 } else { 0 }].from
  }

  steps = from_a_meeting_point(carved.outline, carved.block)
  (shortcuts, guides) = (shortcuts_to_try(steps, carved), Guides.of(carved))
  prove every i in 1..steps.size { is_followed((i - 1, i), steps) } by {
    geometry.a_step_follows_itself(steps, i)
  }

  spec all_steps = steps
  var line = SawLine { steps, kept: List.filled_by(steps.size, i => i) }

  // One cut can get out of another's way, so this goes on until a round changes nothing.
  loop {
    invariant line.steps == all_steps

    before = line.kept.size
    for shortcut in shortcuts {
      invariant line.steps == all_steps

      halfway = line.with_cut(shortcut.own) else continue
      straighter = halfway.with_cut(shortcut.twin) else continue
      if straighter.kept.size < line.kept.size
          and straighter.corner_count() <= line.corner_count()
          and straighter.is_clear_of(shortcut.own)
          and straighter.is_clear_of(shortcut.twin)
          and Notches.of(guides, straighter.cuts()) is not none {
        line = straighter
      }
    }

    if line.kept.size == before { return line }
  }
}

// They run clockwise, and each starts where the one before it ends.
pub fn SawLine.cuts(self) -> List<Segment> {
  claim result.size == @kept.size - 1 and every i, cut in result { cut == cut_at(self, i) }

  List.filled_by(@kept.size - 1, i => Segment { from: @steps[@kept[i]], to: @steps[@kept[i + 1]] })
}

// The line in units, as the data of an SVG path.
pub fn SawLine.as_svg(self, cell_size: CellSize) -> Text {
  corners = @cuts().map(cut => "{cut.from.x * cell_size},{cut.from.y * cell_size}")
  "M{corners.join(" ")}Z"
}

pub fn SawLine.notches(self, guides: Guides) -> Notches {
  claim are_notches_of(result, guides, @cuts())

  Notches.of(guides, @cuts()) else panic("no cut brings the notches too close")
}

// It's none if an earlier cut has passed either end by, or if this one would stray.
fn SawLine.with_cut(self, run: (Int, Int)) -> SawLine? {
  (first, last) = (try @kept.find(run.0), try @kept.find(run.1))
  if not stays_near(run, @steps) { return none }
  SawLine { steps: @steps, kept: @kept[..=first] + @kept[last..] }
}

fn SawLine.corner_count(self) -> Int {
  cuts = @cuts()
  List.filled_by(cuts.size, i => turn(cuts[i], cuts[(i + 1) % cuts.size].to)).count(by => by != 0)
}

// Whether the rest of the line meets this cut only at its ends.
fn SawLine.is_clear_of(self, run: (Int, Int)) -> Bool {
  cut = cut_for(run, @steps)
  @cuts().all(other => {
    is_end = other.from == cut.from or other.from == cut.to
    not cross(cut, other) and (is_end or not is_near(other.from, cut, parts: touching_parts))
  })
}

spec fn between(line: SawLine, from: Int, to: Int) -> Segment {
  Segment { from: line.steps[from], to: line.steps[to] }
}

spec fn cut_at(line: SawLine, i: Int) -> Segment { between(line, line.kept[i], line.kept[i + 1]) }

spec fn is_near_a_cut(line: SawLine, step: Int, on_step: Share) -> Bool {
  any i in 0..line.kept.size - 1 {
    any on_cut: Share {
      is_share(on_cut)
        and are_a_step_apart_at_most(
          between(line, step, step + 1),
          on_step,
          cut_at(line, i),
          on_cut,
        )
    }
  }
}

// No point of the saw line is more than a step from the outline.
pub proof fn never_strays(line: SawLine, i: Int, on_cut: Share) {
  require 0 <= i < line.kept.size - 1 and is_share(on_cut)
  claim is_near_a_step(cut_at(line, i), on_cut, line.steps)

  geometry.a_cut_is_near_its_steps(
    (line.kept[i], line.kept[i + 1]),
    line.steps,
    on_cut,
    line.kept[i],
  )
}

// And no point of the outline is more than a step from the saw line.
pub proof fn leaves_nothing_out(line: SawLine, step: Int, on_step: Share) {
  require 0 <= step < line.steps.size - 1 and is_share(on_step)
  claim is_near_a_cut(line, step, on_step)

  a_later_cut_is_near(line, step, on_step, 0)
}
