// Why every step belongs to one of the cuts.
part of saw_line

proof fn a_later_cut_is_near(line: SawLine, step: Int, on_step: Share, i: Int) {
  require 0 <= i < line.kept.size - 1 and line.kept[i] <= step < line.steps.size - 1
  require is_share(on_step)
  claim is_near_a_cut(line, step, on_step)

  if step < line.kept[i + 1] {
    geometry.a_step_is_near_its_cut(between(line, step, step + 1), on_step, cut_at(line, i))
  } else {
    a_later_cut_is_near(line, step, on_step, i + 1)
  }
}
