// The order of fractions, which are compared by multiplying out.
part of notches

spec fn exact(at: Fraction) -> (Int, Int) { (at.over, at.under) }

spec fn is_no_later(a: (Int, Int), b: (Int, Int)) -> Bool { a.0 * b.1 <= b.0 * a.1 }

proof fn wider_bounds_hold_too(
  cut: Segment,
  own: (Fraction, Fraction),
  wider: (Fraction, Fraction),
  line: GuideLine,
) {
  require is_met_only_between(cut, own.0, own.1, line)
  require is_no_later(exact(wider.0), exact(own.0)) and is_no_later(exact(own.1), exact(wider.1))
  claim is_met_only_between(cut, wider.0, wider.1, line)
}

// Shares in the same proportion are the same point.
proof fn like_shares_agree(a: Share, b: Share, from: Int, to: Int) {
  require a.from * b.to == a.to * b.from
  claim (a.from * from + a.to * to) * (b.from + b.to)
    == (b.from * from + b.to * to) * (a.from + a.to)
}
