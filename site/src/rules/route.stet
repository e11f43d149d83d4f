// Finds the route along a band of cloth that crosses the least ink.
//
// A route runs between the cells, from corner to corner. It may step up, down, left or right, so it
// can double back to get round a trunk.
part lemmas/route

// Less ink always wins. Crowding only settles ties, in favor of the emptier cloth.
pub data Cost { ink: Int = 0, crowding: Int = 0 }

// No step is free, so that a route can't go round in circles.
pub type StepCost = Cost where it.ink >= 0 and it.crowding > 0

// A band's corners are numbered row by row, with `lanes` of them to a row. For each corner, it has
// the cost of the step to the corner below it, and of the step to the corner on its right.
pub data Band { lanes: Size, down: List<StepCost>, right: List<StepCost> }
  where 2 <= lanes <= down.size and right.size == down.size

pub data Route { corners: List<Int>, cost: Cost }

// This is more ink than any band holds.
const unreached = Cost { ink: 1_000_000_000 }

// The best route from the first row to the last, among those that begin in one of the `entries`.
// It ends in the lane where it began, so that it meets its own next copy.
pub fn Band.best_route_from(self, entries: [Int]) -> Route {
  require not entries.is_empty() and entries.all(lane => 0 <= lane < @lanes)
  claim runs_through(self, result.corners) and costs(self, result.corners, result.cost)
  claim every other: List<Int> {
    if runs_through(self, other) and entries.has(other[0]) {
      is_no_better(self, other, result.cost)
    }
  }

  var best = @best_route_in(entries[0])
  for i in 1..entries.size {
    route = @best_route_in(entries[i])
    if route.cost.is_below(best.cost) { best = route }
  }

  best
}

pub fn Band.best_route(self) -> Route {
  claim runs_through(self, result.corners) and costs(self, result.corners, result.cost)

  // No route through the band crosses less ink, and none that crosses as little is less crowded.
  claim every other: List<Int> {
    if runs_through(self, other) { is_no_better(self, other, result.cost) }
  }

  entries = List.filled_by(@lanes, lane => lane)
  prove every lane in 0..@lanes { entries[lane] == lane and entries.has(lane) }
  @best_route_from(entries)
}

fn Band.best_route_in(self, lane: Int) -> Route {
  require 0 <= lane < @lanes
  claim runs_through(self, result.corners) and costs(self, result.corners, result.cost)
  claim every other: List<Int> {
    if runs_through(self, other) and other[0] == lane { is_no_better(self, other, result.cost) }
  }

  exit = @down.size - @lanes + lane
  to_go = @costs_to_reach(exit)
  prove every other: List<Int> {
    if is_route(self, other) { is_bounded(self, other, to_go) }
  } by {
    settled_costs_bound_every_route(self, to_go, other)
  }

  var corners: List<Int> = [lane], corner = lane
  while corner != exit {
    invariant is_route(self, corners) and corners[0] == lane and corners[corners.size - 1] == corner
    invariant ink_along(self, corners) == to_go[lane].ink - to_go[corner].ink
    invariant crowding_along(self, corners) == to_go[lane].crowding - to_go[corner].crowding

    corner = @next_corner(corner, to_go)
    corners.push(corner)
  }

  Route { corners, cost: to_go[lane].minus(to_go[exit]) }
}

// The least cost from each corner to the exit. It sweeps to and fro until no step is a shortcut.
fn Band.costs_to_reach(self, exit: Int) -> List<Cost> {
  claim is_settled(self, result)

  var to_go = List.filled(@down.size, unreached)
  to_go[exit] = Cost {}
  loop {
    for corner in reverse 0..@down.size { _ = @improve_around(corner, edit to_go) }

    var has_improved = false
    for corner in 0..@down.size {
      invariant has_improved or every done in 0..corner { is_settled_at(self, to_go, done) }

      if @improve_around(corner, edit to_go) { has_improved = true }
    }

    if not has_improved { return to_go }
  }
}

fn Band.improve_around(self, corner: Int, edit to_go: [Cost]) -> Bool {
  claim result or (to_go == old to_go and is_settled_at(self, to_go, corner))

  (below, beside) = (corner + @lanes, corner + 1)
  downward = below < @down.size and improve(edit to_go, corner, below, @down[corner])
  sideways = @has_right(corner) and improve(edit to_go, corner, beside, @right[corner])
  downward or sideways
}

// Takes the step between two corners, in either direction, if it's a shortcut.
fn improve(edit to_go: [Cost], a: Int, b: Int, step: Cost) -> Bool {
  if to_go[b].plus(step).is_below(to_go[a]) {
    to_go[a] = to_go[b].plus(step)
  } else if to_go[a].plus(step).is_below(to_go[b]) {
    to_go[b] = to_go[a].plus(step)
  } else {
    return false
  }

  true
}

fn Band.next_corner(self, corner: Int, to_go: [Cost]) -> Int {
  claim are_joined(self, corner, result)
  claim to_go[corner].ink == to_go[result].ink + step_between(self, corner, result).ink
  claim to_go[corner].crowding
    == to_go[result].crowding + step_between(self, corner, result).crowding

  for next in [corner + @lanes, corner - 1, corner + 1, corner - @lanes] {
    step = @step(corner, next) else continue
    if to_go[next].plus(step) == to_go[corner] { return next }
  }

  panic("a corner's cost always comes from one of its neighbors")
}

fn Band.step(self, a: Int, b: Int) -> Cost? {
  (first, second) = (min(a, b), max(a, b))
  if first < 0 or second >= @down.size { return none }
  if second == first + @lanes { return @down[first] }
  if second == first + 1 and @has_right(first) { @right[first] } else { none }
}

fn Band.has_right(self, corner: Int) -> Bool {
  corner + 1 < @down.size and (corner + 1) % @lanes != 0
}

fn Cost.plus(self, other: Cost) -> Cost {
  Cost { ink: @ink + other.ink, crowding: @crowding + other.crowding }
}

fn Cost.minus(self, other: Cost) -> Cost {
  Cost { ink: @ink - other.ink, crowding: @crowding - other.crowding }
}

fn Cost.is_below(self, other: Cost) -> Bool {
  @ink < other.ink or (@ink == other.ink and @crowding < other.crowding)
}
