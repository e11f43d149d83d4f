// Finds the notches of the lines that guides.stet chose. They're where each first and last meets
// the saw line, which is seldom at the corner of a cell.
import ./area { Area }
import ./block { half }
import ./design { CellSize }
import ./geometry { Share, is_share }
import ./guides { GuideLine, Guides }
import ./stroke { Segment }
import ./tiling { Point }

part lemmas/notches

// A place along a guide line, in cells.
pub data Fraction { over: Int, under: Int } where under > 0

pub data Notches {
  crossing: Point,
  top: Fraction,
  bottom: Fraction,
  left: Fraction,
  right: Fraction,
}

// This point of the cut is on the guide line.
spec fn is_on_guide(cut: Segment, share: Share, line: GuideLine) -> Bool {
  (from, to) = if line.direction == :upright {
    (cut.from.x, cut.to.x)
  } else {
    (cut.from.y, cut.to.y)
  }

  is_share(share) and share.from * (from - line.place) + share.to * (to - line.place) == 0
}

// How far along the guide line it is, as a fraction.
spec fn how_far(cut: Segment, share: Share, line: GuideLine) -> (Int, Int) {
  (from, to) = if line.direction == :upright {
    (cut.from.y, cut.to.y)
  } else {
    (cut.from.x, cut.to.x)
  }

  (share.from * from + share.to * to, share.from + share.to)
}

spec fn is_met_at(cut: Segment, at: Fraction, line: GuideLine) -> Bool {
  opaque
  any share: Share {
    is_on_guide(cut, share, line) and how_far(cut, share, line) == exact(at)
  }
}

// The guide line meets the cuts at both of these, and nowhere further out.
spec fn are_first_and_last(
  first: Fraction,
  last: Fraction,
  cuts: [Segment],
  line: GuideLine,
) -> Bool {
  (any cut in cuts { is_met_at(cut, first, line) })
    and (any cut in cuts { is_met_at(cut, last, line) })
    and every cut in cuts { is_met_only_between(cut, first, last, line) }
}

spec fn is_met_only_between(
  cut: Segment,
  first: Fraction,
  last: Fraction,
  line: GuideLine,
) -> Bool {
  every share: Share {
    if is_on_guide(cut, share, line) {
      is_no_later(exact(first), how_far(cut, share, line))
        and is_no_later(how_far(cut, share, line), exact(last))
    }
  }
}

// Each notch is where its guide line first meets the cuts, coming in from outside.
pub spec fn are_notches_of(found: Notches, guides: Guides, cuts: [Segment]) -> Bool {
  upright = GuideLine { direction: :upright, place: guides.crossing.x }
  level = GuideLine { direction: :level, place: guides.crossing.y }
  found.crossing == guides.crossing
    and are_first_and_last(found.top, found.bottom, cuts, upright)
    and are_first_and_last(found.left, found.right, cuts, level)
    and is_no_later((found.top.over + half * found.top.under, found.top.under), exact(found.bottom))
    and is_no_later(
      (found.left.over + half * found.left.under, found.left.under),
      exact(found.right),
    )
}

// It's none if a line's notches would be less than half a repeat apart.
pub fn Notches.of(guides: Guides, cuts: [Segment]) -> Notches? {
  claim if result is some(found) { are_notches_of(found, guides, cuts) }

  (top, bottom) = try first_and_last(cuts, guides.upright())
  (left, right) = try first_and_last(cuts, guides.level())
  if gap_is_under_half(top, bottom) or gap_is_under_half(left, right) { return none }
  Notches { crossing: guides.crossing, top, bottom, left, right }
}

// A place on a template, in units.
pub data Place { x: F64, y: F64 }

// The top, bottom, left and right notches.
pub fn Notches.places(self, cell_size: CellSize) -> List<Place> {
  (x, y) = (F64(@crossing.x * cell_size), F64(@crossing.y * cell_size))
  [
    Place { x, y: @top.in_units(cell_size) },
    Place { x, y: @bottom.in_units(cell_size) },
    Place { x: @left.in_units(cell_size), y },
    Place { x: @right.in_units(cell_size), y },
  ]
}

// The four guide marks. Each runs from the edge of the page to its notch.
pub fn Notches.guide_marks(self, page: Area, cell_size: CellSize) -> List<(Place, Place)> {
  [top, bottom, left, right] = @places(cell_size) else panic("there are four notches")
  [
    (Place { ..top, y: F64(page.top) }, top),
    (Place { ..bottom, y: F64(page.bottom + 1) }, bottom),
    (Place { ..left, x: F64(page.left) }, left),
    (Place { ..right, x: F64(page.right + 1) }, right),
  ]
}

fn Fraction.in_units(self, cell_size: CellSize) -> F64 { F64(@over * cell_size) / F64(@under) }

fn gap_is_under_half(first: Fraction, last: Fraction) -> Bool {
  last.over * first.under - first.over * last.under < half * first.under * last.under
}

fn first_and_last(cuts: [Segment], line: GuideLine) -> (Fraction, Fraction)? {
  claim if result is some((first, last)) { are_first_and_last(first, last, cuts, line) }

  met = cuts.filter_map(cut => meetings(cut, line))
  (first, _) = try met.first_where(one => met.all(other => is_at_most(one.0, other.0)))
  (_, last) = try met.first_where(one => met.all(other => is_at_most(other.1, one.1)))
  prove every own in met {
    (any cut in cuts { is_met_at(cut, own.0, line) })
      and any cut in cuts { is_met_at(cut, own.1, line) }
  }

  prove every cut in cuts { is_met_only_between(cut, first, last, line) } by {
    if meetings(cut, line) is some(own) {
      prove met.has(own)
      wider_bounds_hold_too(cut, own, (first, last), line)
    }
  }

  (first, last)
}

// The first and last places where one cut meets the line. They differ only if it lies along it.
fn meetings(cut: Segment, line: GuideLine) -> (Fraction, Fraction)? {
  claim if result is some((first, last)) {
    is_met_at(cut, first, line)
      and is_met_at(cut, last, line)
      and is_met_only_between(cut, first, last, line)
  } else {
    every share: Share { not is_on_guide(cut, share, line) }
  }

  (start, end) = (line.aside(cut.from), line.aside(cut.to))
  (from, to) = (line.along(cut.from), line.along(cut.to))
  if min(start, end) > 0 or max(start, end) < 0 { return none }
  if start == end {
    prove is_on_guide(cut, Share { from: 1, to: 0 }, line)
    prove is_on_guide(cut, Share { from: 0, to: 1 }, line)
    return (Fraction { over: min(from, to), under: 1 }, Fraction { over: max(from, to), under: 1 })
  }

  // The nearer end counts for more.
  prove is_on_guide(cut, Share { from: end.abs(), to: start.abs() }, line)
  only = Fraction { over: from * end.abs() + to * start.abs(), under: start.abs() + end.abs() }
  prove every share: Share {
    if is_on_guide(cut, share, line) {
      is_no_later(exact(only), how_far(cut, share, line))
        and is_no_later(how_far(cut, share, line), exact(only))
    }
  } by {
    like_shares_agree(share, Share { from: end.abs(), to: start.abs() }, from, to)
  }

  (only, only)
}

fn is_at_most(a: Fraction, b: Fraction) -> Bool { a.over * b.under <= b.over * a.under }
