// Why it's enough to measure from the corners of a run of steps to its cut.
part of geometry

// A line is marked off in this many equal parts, and a point's foot is the mark that's nearest it.
spec fn scale_of(line: Segment) -> Int {
  claim result >= 1

  (run, rise) = (line.to.x - line.from.x, line.to.y - line.from.y)
  max(run * run + rise * rise, 1)
}

spec fn foot_of(point: Point, line: Segment) -> Int {
  claim 0 <= result <= scale_of(line)

  (run, rise) = (line.to.x - line.from.x, line.to.y - line.from.y)
  min(max(run * (point.x - line.from.x) + rise * (point.y - line.from.y), 0), scale_of(line))
}

// The way from its foot to a point, times the line's scale.
spec fn way_to(point: Point, line: Segment) -> (Int, Int) {
  (scale, foot) = (scale_of(line), foot_of(point, line))
  (
    scale * (point.x - line.from.x) - foot * (line.to.x - line.from.x),
    scale * (point.y - line.from.y) - foot * (line.to.y - line.from.y),
  )
}

spec fn squared(way: (Int, Int)) -> Int { way.0 * way.0 + way.1 * way.1 }

pub spec fn is_by_its_foot(point: Point, line: Segment) -> Bool {
  opaque
  squared(way_to(point, line)) <= scale_of(line) * scale_of(line)
}

proof fn scaling_keeps_order(small: Int, large: Int, by: Int) {
  require by >= 0
  claim if small <= large { by * small <= by * large }
  claim if by > 0 and by * small <= by * large { small <= large }
}

proof fn a_square_turn(way: (Int, Int), run: Int, rise: Int, by: Int, scale: Int) {
  require way == (-rise * by, run * by) and scale == run * run + rise * rise
  claim if by * by <= scale { squared(way) <= scale * scale }
}

// This is the test that `is_near` makes.
proof fn what_is_near_is_by_its_foot(point: Point, line: Segment) {
  spec run = line.to.x - line.from.x
  spec rise = line.to.y - line.from.y
  spec x = point.x - line.from.x
  spec y = point.y - line.from.y
  spec along = run * x + rise * y
  spec length = run * run + rise * rise
  spec aside = run * y - rise * x
  spec is_in_reach = if along <= 0 {
    squared((x, y)) <= 1
  } else if along >= length {
    squared((x - run, y - rise)) <= 1
  } else {
    aside * aside <= length
  }

  claim if is_in_reach { is_by_its_foot(point, line) }

  scale = scale_of(line)
  if along <= 0 {
    prove squared(way_to(point, line)) == scale * scale * squared((x, y))
    scaling_keeps_order(squared((x, y)), 1, scale * scale)
  } else if along >= length {
    prove foot_of(point, line) == scale
    prove squared(way_to(point, line)) == scale * scale * squared((x - run, y - rise))
    scaling_keeps_order(squared((x - run, y - rise)), 1, scale * scale)
  } else {
    prove scale == length and foot_of(point, line) == along
    prove way_to(point, line) == (-rise * aside, run * aside)
    a_square_turn(way_to(point, line), run, rise, aside, scale)
  }
}

pub proof fn a_step_follows_itself(steps: [Point], i: Int) {
  require 1 <= i < steps.size
  claim is_followed((i - 1, i), steps)

  step = Segment { from: steps[i - 1], to: steps[i] }

  // Both its ends are on it.
  what_is_near_is_by_its_foot(step.from, step)
  what_is_near_is_by_its_foot(step.to, step)
}

spec fn blend(a: (Int, Int), b: (Int, Int), by: Share) -> (Int, Int) {
  (by.from * a.0 + by.to * b.0, by.from * a.1 + by.to * b.1)
}

// A circle has all that's between any two of its points.
proof fn a_blend_is_no_longer(a: (Int, Int), b: (Int, Int), limit: Int, by: Share) {
  require squared(a) <= limit and squared(b) <= limit and is_share(by)
  claim squared(blend(a, b, by)) <= (by.from + by.to) * (by.from + by.to) * limit

  (parts, apart) = (by.from + by.to, squared((a.0 - b.0, a.1 - b.1)))
  prove squared(blend(a, b, by)) + by.from * by.to * apart
    == parts * (by.from * squared(a) + by.to * squared(b))
}

proof fn a_shorter_way_in_proportion(
  way: (Int, Int),
  known: (Int, Int),
  scale: Int,
  parts: Int,
  by: Int,
) {
  require scale > 0 and (scale * way.0, scale * way.1) == (by * known.0, by * known.1)
  require squared(known) <= parts * parts * (scale * scale)
  claim squared(way) <= (parts * by) * (parts * by)

  scaling_keeps_order(squared(known), parts * parts * (scale * scale), by * by)
}

// A point of a step is near the point of the cut that's as far between the feet of the step's ends.
proof fn blended_feet_are_near(step: Segment, on_step: Share, cut: Segment, on_cut: Share) {
  spec step_parts = on_step.from + on_step.to
  spec cut_parts = on_cut.from + on_cut.to
  spec foot = on_step.from * foot_of(step.from, cut) + on_step.to * foot_of(step.to, cut)

  require is_by_its_foot(step.from, cut) and is_by_its_foot(step.to, cut)
  require is_share(on_step) and is_share(on_cut)
  require foot * cut_parts == on_cut.to * step_parts * scale_of(cut)

  claim are_a_step_apart_at_most(step, on_step, cut, on_cut)

  (first, second, scale) = (way_to(step.from, cut), way_to(step.to, cut), scale_of(cut))
  a_blend_is_no_longer(first, second, scale * scale, on_step)
  (way, known) = (way_between(step, on_step, cut, on_cut), blend(first, second, on_step))
  a_shorter_way_in_proportion(way, known, scale, step_parts, cut_parts)
}

pub proof fn a_step_is_near_its_cut(step: Segment, on_step: Share, cut: Segment) {
  require is_by_its_foot(step.from, cut) and is_by_its_foot(step.to, cut) and is_share(on_step)
  claim any on_cut: Share {
    is_share(on_cut) and are_a_step_apart_at_most(step, on_step, cut, on_cut)
  }

  (first, second, scale) = (foot_of(step.from, cut), foot_of(step.to, cut), scale_of(cut))
  (foot, parts) = (on_step.from * first + on_step.to * second, (on_step.from + on_step.to) * scale)
  blended_feet_are_near(step, on_step, cut, Share { from: parts - foot, to: foot })
}

// The steps' feet go from one end of the cut to the other, so one of the steps passes this point.
pub proof fn a_cut_is_near_its_steps(run: (Int, Int), steps: [Point], on_cut: Share, at: Int) {
  require is_followed(run, steps) and is_share(on_cut) and run.0 <= at < run.1

  spec cut = Segment { from: steps[run.0], to: steps[run.1] }
  spec parts = on_cut.from + on_cut.to
  spec goal = on_cut.to * scale_of(cut)

  require at == run.0 or (cut.from != cut.to and foot_of(steps[at], cut) * parts < goal)

  claim is_near_a_step(cut, on_cut, steps)

  step = Segment { from: steps[at], to: steps[at + 1] }
  (before, after) = (foot_of(step.from, cut) * parts, foot_of(step.to, cut) * parts)
  if at == run.0 and (cut.from == cut.to or on_cut.to == 0) {
    prove way_between(step, Share { from: 1, to: 0 }, cut, on_cut) == (0, 0)
  } else if goal <= after {
    blended_feet_are_near(step, Share { from: after - goal, to: goal - before }, cut, on_cut)
  } else {
    scaling_keeps_order(on_cut.to, parts, scale_of(cut))
    prove at + 1 < run.1
    a_cut_is_near_its_steps(run, steps, on_cut, at + 1)
  }
}
