// The order of fractions, which are compared by multiplying out.
part of notches

spec fn exact(at: Fraction) -> (Int, Int) { (at.over, at.under) }

spec fn is_no_later(a: (Int, Int), b: (Int, Int)) -> Bool { a.0 * b.1 <= b.0 * a.1 }

proof fn order_carries_on(a: (Int, Int), b: (Int, Int), c: (Int, Int)) {
  require a.1 > 0 and b.1 > 0 and c.1 > 0
  claim if is_no_later(a, b) and is_no_later(b, c) { is_no_later(a, c) }

  scaling_keeps_order(a.0 * b.1, b.0 * a.1, c.1)
  scaling_keeps_order(b.0 * c.1, c.0 * b.1, a.1)
  scaling_keeps_order(a.0 * c.1, c.0 * a.1, b.1)
}

proof fn wider_bounds_hold_too(
  cut: Segment,
  own: (Fraction, Fraction),
  wider: (Fraction, Fraction),
  place: Int,
  is_upright: Bool,
) {
  require is_met_only_between(cut, own.0, own.1, place, is_upright)
  require is_no_later(exact(wider.0), exact(own.0)) and is_no_later(exact(own.1), exact(wider.1))
  claim is_met_only_between(cut, wider.0, wider.1, place, is_upright)

  prove every share: Share {
    if is_on_guide(cut, share, place, is_upright) {
      is_no_later(exact(wider.0), how_far(cut, share, is_upright))
        and is_no_later(how_far(cut, share, is_upright), exact(wider.1))
    }
  } by {
    order_carries_on(exact(wider.0), exact(own.0), how_far(cut, share, is_upright))
    order_carries_on(how_far(cut, share, is_upright), exact(own.1), exact(wider.1))
  }
}

// Shares in the same proportion are the same point.
proof fn like_shares_agree(a: Share, b: Share, from: Int, to: Int) {
  require a.from * b.to == a.to * b.from
  claim (a.from * from + a.to * to) * (b.from + b.to)
    == (b.from * from + b.to * to) * (a.from + a.to)
}
