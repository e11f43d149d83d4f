// What a route is and what it costs, and why a settled table of costs proves one the cheapest.
part of route

// It enters in the first row, and leaves by the same lane of the last.
pub spec fn runs_through(band: Band, corners: [Int]) -> Bool {
  is_route(band, corners)
    and corners[0] < band.lanes
    and corners[corners.size - 1] == band.down.size - band.lanes + corners[0]
}

pub spec fn costs(band: Band, corners: [Int], cost: Cost) -> Bool {
  ink_along(band, corners) == cost.ink and crowding_along(band, corners) == cost.crowding
}

pub spec fn is_no_better(band: Band, corners: [Int], cost: Cost) -> Bool {
  (ink_along(band, corners), crowding_along(band, corners)) >= (cost.ink, cost.crowding)
}

spec fn is_route(band: Band, corners: [Int]) -> Bool {
  corners.size > 0
    and 0 <= corners[0] < band.down.size
    and every i in 1..corners.size { are_joined(band, corners[i - 1], corners[i]) }
}

spec fn are_joined(band: Band, a: Int, b: Int) -> Bool {
  (first, second) = (min(a, b), max(a, b))
  0 <= first
    and second < band.down.size
    and (second == first + band.lanes or (second == first + 1 and second % band.lanes != 0))
}

spec fn step_between(band: Band, a: Int, b: Int) -> Cost {
  if not are_joined(band, a, b) { return Cost {} }
  if max(a, b) == min(a, b) + band.lanes { band.down[min(a, b)] } else { band.right[min(a, b)] }
}

spec fn ink_along(band: Band, corners: [Int]) -> Int {
  if corners.size < 2 { return 0 }
  last = corners.size - 1
  ink_along(band, corners[..last]) + step_between(band, corners[last - 1], corners[last]).ink
}

spec fn crowding_along(band: Band, corners: [Int]) -> Int {
  if corners.size < 2 { return 0 }
  last = corners.size - 1
  crowding_along(band, corners[..last])
    + step_between(band, corners[last - 1], corners[last]).crowding
}

spec fn is_settled(band: Band, to_go: [Cost]) -> Bool {
  to_go.size == band.down.size
    and every corner in 0..to_go.size { is_settled_at(band, to_go, corner) }
}

spec fn is_settled_at(band: Band, to_go: [Cost], corner: Int) -> Bool {
  is_no_shortcut(band, to_go, corner, corner + 1)
    and is_no_shortcut(band, to_go, corner, corner + band.lanes)
}

spec fn is_no_shortcut(band: Band, to_go: [Cost], a: Int, b: Int) -> Bool {
  if not are_joined(band, a, b) { return true }
  step = step_between(band, a, b)
  (step.ink, step.crowding) >= fall(to_go[a], to_go[b])
    and (step.ink, step.crowding) >= fall(to_go[b], to_go[a])
}

spec fn fall(from: Cost, to: Cost) -> (Int, Int) {
  (from.ink - to.ink, from.crowding - to.crowding)
}

// A route costs at least as much as the table falls between its ends.
spec fn is_bounded(band: Band, corners: [Int], to_go: [Cost]) -> Bool {
  (ink_along(band, corners), crowding_along(band, corners))
    >= fall(to_go[corners[0]], to_go[corners[corners.size - 1]])
}

proof fn settled_costs_bound_every_route(band: Band, to_go: [Cost], corners: [Int]) {
  require is_settled(band, to_go)
  claim if is_route(band, corners) { is_bounded(band, corners, to_go) }

  if is_route(band, corners) and corners.size > 1 {
    last = corners.size - 1
    settled_costs_bound_every_route(band, to_go, corners[..last])
  }
}
