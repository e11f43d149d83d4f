// What a route is and what it costs, and why a settled table of costs proves one the cheapest.
part of route

pub spec fn leads(band: Band, corners: [Int], entries: [Int], exits: [Int]) -> Bool {
  is_route(band, corners)
    and entries.has(slot_of(band, corners[0]))
    and exits.has(slot_of(band, corners[corners.size - 1]))
}

pub spec fn is_lap(band: Band, corners: [Int]) -> Bool {
  is_route(band, corners) and corners[corners.size - 1] == corners[0] + band.down.size
}

pub spec fn costs(band: Band, corners: [Int], cost: Cost) -> Bool {
  ink_along(band, corners) == cost.ink and crowding_along(band, corners) == cost.crowding
}

pub spec fn is_no_better(band: Band, corners: [Int], cost: Cost) -> Bool {
  (ink_along(band, corners), crowding_along(band, corners)) >= (cost.ink, cost.crowding)
}

pub spec fn is_route(band: Band, corners: [Int]) -> Bool {
  corners.size > 0
    and is_corner(band, corners[0])
    and every i in 1..corners.size { are_joined(band, corners[i - 1], corners[i]) }
}

spec fn is_corner(band: Band, corner: Int) -> Bool {
  band.is_endless or 0 <= corner < band.down.size
}

spec fn slot_of(band: Band, corner: Int) -> Int { corner.floor_mod(band.down.size) }

spec fn ends_a_row(band: Band, slot: Int) -> Bool {
  slot + 1 == band.down.size or (slot + 1) % band.lanes == 0
}

pub spec fn are_joined(band: Band, a: Int, b: Int) -> Bool {
  (first, second) = (min(a, b), max(a, b))
  is_beside = second == first + 1 and not ends_a_row(band, slot_of(band, first))
  is_corner(band, a) and is_corner(band, b) and (second == first + band.lanes or is_beside)
}

pub spec fn step_between(band: Band, a: Int, b: Int) -> Cost {
  slot = slot_of(band, min(a, b))
  if max(a, b) == min(a, b) + band.lanes { band.down[slot] } else { band.right[slot] }
}

pub spec fn ink_along(band: Band, corners: [Int]) -> Int {
  if corners.size < 2 { return 0 }
  last = corners.size - 1
  ink_along(band, corners[..last]) + step_between(band, corners[last - 1], corners[last]).ink
}

spec fn crowding_along(band: Band, corners: [Int]) -> Int {
  if corners.size < 2 { return 0 }
  last = corners.size - 1
  crowding_along(band, corners[..last])
    + step_between(band, corners[last - 1], corners[last]).crowding
}

spec fn is_settled(band: Band, to_go: [Cost], refund: Cost) -> Bool {
  to_go.size == band.down.size
    and every slot in 0..to_go.size { is_settled_at(band, to_go, refund, slot) }
}

spec fn is_settled_at(band: Band, to_go: [Cost], refund: Cost, slot: Int) -> Bool {
  if not (0 <= slot < to_go.size and to_go.size == band.down.size) { return false }
  (here, below, down) = (refunded(to_go[slot], refund, 0), slot + band.lanes, band.down[slot])
  downward = if below < to_go.size {
    is_no_shortcut(down, here, refunded(to_go[below], refund, 0))
  } else {
    not band.is_endless
      or is_no_shortcut(down, here, refunded(to_go[below - to_go.size], refund, 1))
  }

  sideways = ends_a_row(band, slot)
    or is_no_shortcut(band.right[slot], here, refunded(to_go[slot + 1], refund, 0))
  downward and sideways
}

spec fn is_no_shortcut(step: Cost, a: (Int, Int), b: (Int, Int)) -> Bool {
  (step.ink, step.crowding) >= fall(a, b) and (step.ink, step.crowding) >= fall(b, a)
}

spec fn fall(from: (Int, Int), to: (Int, Int)) -> (Int, Int) { (from.0 - to.0, from.1 - to.1) }

spec fn refunded(cost: Cost, refund: Cost, laps: Int) -> (Int, Int) {
  (cost.ink - laps * refund.ink, cost.crowding - laps * refund.crowding)
}

// The table, carried on through every lap. Each is a refund lower than the one before.
spec fn height(band: Band, to_go: [Cost], refund: Cost, corner: Int) -> (Int, Int) {
  if to_go.size != band.down.size { return (0, 0) }
  refunded(to_go[slot_of(band, corner)], refund, corner.floor_div(band.down.size))
}

// A route costs at least as much as the table falls between its ends.
spec fn is_bounded(band: Band, corners: [Int], to_go: [Cost], refund: Cost) -> Bool {
  (first, last) = (corners[0], corners[corners.size - 1])
  (ink_along(band, corners), crowding_along(band, corners))
    >= fall(height(band, to_go, refund, first), height(band, to_go, refund, last))
}

proof fn settled_costs_bound_every_route(band: Band, to_go: [Cost], refund: Cost, corners: [Int]) {
  require is_settled(band, to_go, refund)
  claim if is_route(band, corners) { is_bounded(band, corners, to_go, refund) }

  if is_route(band, corners) and corners.size > 1 {
    last = corners.size - 1
    (a, b) = (corners[last - 1], corners[last])
    settled_costs_bound_every_route(band, to_go, refund, corners[..last])
    every_lap_is_settled(band, to_go, refund, min(a, b), max(a, b))
  }
}

proof fn every_lap_is_settled(band: Band, to_go: [Cost], refund: Cost, a: Int, b: Int) {
  require is_settled(band, to_go, refund) and a < b and are_joined(band, a, b)
  claim is_no_shortcut(
    step_between(band, a, b),
    height(band, to_go, refund, a),
    height(band, to_go, refund, b),
  )

  carries_into_the_next_lap(a, b, band.down.size)
}

proof fn carries_into_the_next_lap(a: Int, b: Int, size: Int) {
  require a < b <= a + size

  spec ahead = a.floor_mod(size) + b - a
  claim if ahead < size {
    b.floor_mod(size) == ahead and b.floor_div(size) == a.floor_div(size)
  } else {
    b.floor_mod(size) == ahead - size and b.floor_div(size) == a.floor_div(size) + 1
  }
}
