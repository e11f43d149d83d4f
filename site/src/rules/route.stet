// Finds the route along a band of cloth that crosses the least ink.
//
// A route runs between the cells, from corner to corner. It may step up, down, left or right, so it
// can double back to get round a trunk.
part lemmas/route

// Less ink always wins. Crowding only settles ties, in favor of the emptier cloth.
pub data Cost { ink: Int = 0, crowding: Int = 0 }

// No step is free, so that a route can't go round in circles.
pub type StepCost = Cost where it.ink >= 0 and it.crowding > 0

// A band's corners are numbered row by row, with `lanes` of them to a row. For each corner, it has
// the cost of the step to the corner below it, and of the step to the corner on its right.
//
// An endless band repeats those rows above and below, and the numbers go on both ways. Each repeat
// is a *lap*, and a corner shares its *slot* in the lists with its copies in the other laps.
pub data Band { lanes: Size, down: List<StepCost>, right: List<StepCost>, is_endless: Bool }
  where 2 <= lanes <= down.size and right.size == down.size

pub data Route { corners: List<Int>, cost: Cost }

// This is more ink than any band holds.
const unreached = Cost { ink: 1_000_000_000 }

// The best route from any of the slots in `entries` to any in `exits`. Earlier entries win ties.
pub fn Band.best_route(self, entries: [Int], exits: [Int]) -> Route {
  require not entries.is_empty() and not exits.is_empty()
  claim leads(self, result.corners, entries, exits) and costs(self, result.corners, result.cost)

  // No other crosses less ink, and none that crosses as little is less crowded.
  claim every other: List<Int> {
    if leads(self, other, entries, exits) { is_no_better(self, other, result.cost) }
  }

  to_go = @costs_to_reach(exits)
  entry = cheapest(entries, to_go)
  prove every other: List<Int> {
    if is_route(self, other) { is_bounded(self, other, to_go, Cost {}) }
  } by {
    settled_costs_bound_every_route(self, to_go, Cost {}, other)
  }

  var route = Route { corners: [entry], cost: Cost {} }, corner = entry
  while not exits.has(@slot(corner)) {
    invariant route.corners[0] == entry and route.corners[route.corners.size - 1] == corner
    invariant route.cost.ink == to_go[entry].ink - to_go[@slot(corner)].ink
    invariant route.cost.crowding == to_go[entry].crowding - to_go[@slot(corner)].crowding

    corner = @next_corner(corner, to_go)
    @extend(edit route, corner)
  }

  route
}

// The best route that ends a lap below where it began, and so meets its own next copy. It may begin
// anywhere, and stray into any other laps on its way. The straight one down the middle wins ties.
pub fn Band.best_lap(self) -> Route {
  require @is_endless and @down.size % @lanes == 0
  claim is_lap(self, result.corners) and costs(self, result.corners, result.cost)
  claim every other: List<Int> {
    if is_lap(self, other) { is_no_better(self, other, result.cost) }
  }

  // Finishing a lap pays back what the best one so far costs. If another is cheaper, going round it
  // is a shortcut every time, so the chart can't settle, and its moves come to point along it.
  var best = @lap_from(@lanes / 2, List.filled(@down.size, Int(@lanes)))
    else panic("going straight down makes a lap")
  var chart = Chart(@down.size, Cost {})
  while @sweep(edit chart, best.cost) {
    laps = List.filled_by(@lanes, lane => @lap_from(lane, chart.moves))
    for lap in take laps {
      if lap is some(found) and found.cost.is_below(best.cost) {
        best = found
        chart.moves.fill(0)
      }
    }
  }

  prove every other: List<Int> {
    if is_lap(self, other) { is_no_better(self, other, best.cost) }
  } by {
    settled_costs_bound_every_route(self, chart.to_go, best.cost, other)
  }

  best
}

// For each slot, the least cost found for the rest of the way, and what to add to a corner's number
// to set off that way. A move of 0 means that there isn't one yet.
type Chart { to_go: List<Cost>, moves: List<Int> }

fn Chart.new(size: Size, first_guess: Cost) -> Chart {
  Chart { to_go: List.filled(size, first_guess), moves: List.filled(size, 0) }
}

// The least cost from each slot to an exit.
fn Band.costs_to_reach(self, exits: [Int]) -> List<Cost> {
  claim is_settled(self, result, Cost {})
  claim every exit in exits { 0 <= exit < result.size and result[exit] == Cost {} }

  var chart = Chart(@down.size, unreached)
  loop {
    for exit in exits { chart.to_go[exit] = Cost {} }
    if not @sweep(edit chart, Cost {}) { return chart.to_go }
  }
}

// Goes to and fro over the band, taking every step that's a shortcut. Returns whether one was.
fn Band.sweep(self, edit chart: Chart, refund: Cost) -> Bool {
  require chart.to_go.size == @down.size
  claim result or (chart.to_go == old chart.to_go and is_settled(self, chart.to_go, refund))

  var has_improved = false
  for slot in 0..@down.size {
    invariant has_improved or chart.to_go == old chart.to_go
    invariant has_improved
      or every done in 0..slot { is_settled_at(self, chart.to_go, refund, done) }

    if @improve_around(slot, edit chart, refund) { has_improved = true }
  }

  if not has_improved { return false }
  for slot in reverse 0..@down.size { _ = @improve_around(slot, edit chart, refund) }
  true
}

fn Band.improve_around(self, slot: Int, edit chart: Chart, refund: Cost) -> Bool {
  require 0 <= slot < @down.size and chart.to_go.size == @down.size
  claim result
    or (chart.to_go == old chart.to_go and is_settled_at(self, chart.to_go, refund, slot))

  (below, down, right) = (slot + @lanes, @down[slot], @right[slot])
  downward = if below < @down.size {
    chart.improve_either(slot, below, down)
  } else if @is_endless {
    chart.improve(slot, below - @down.size, @lanes, down.minus(refund))
      or chart.improve(below - @down.size, slot, -@lanes, down.plus(refund))
  } else {
    false
  }

  sideways = @has_right(slot) and chart.improve_either(slot, slot + 1, right)
  downward or sideways
}

// Within a lap, a step can only be a shortcut from the costlier of its ends.
fn Chart.improve_either(edit self, a: Int, b: Int, step: StepCost) -> Bool {
  if @to_go[b].is_below(@to_go[a]) {
    @improve(a, b, b - a, step)
  } else {
    @improve(b, a, a - b, step)
  }
}

// Takes the step from one slot to another, if it's a shortcut.
fn Chart.improve(edit self, from: Int, to: Int, move: Int, step: Cost) -> Bool {
  total = @to_go[to].plus(step)
  if not total.is_below(@to_go[from]) { return false }
  @to_go[from] = total
  @moves[from] = move
  true
}

// Follows the moves from a corner, and returns the route if that comes to its next copy.
fn Band.lap_from(self, start: Int, moves: [Int]) -> Route? {
  require @is_endless
  claim if result is some(lap) {
    is_lap(self, lap.corners) and costs(self, lap.corners, lap.cost)
  }

  var route = Route { corners: [start], cost: Cost {} }, corner = start
  var is_visited = List.filled(@down.size, false)
  while not is_visited[@slot(corner)] and moves[@slot(corner)] != 0 {
    is_visited[@slot(corner)] = true
    corner += moves[@slot(corner)]
    @extend(edit route, corner)
  }

  if corner == start + @down.size { route } else { none }
}

fn Band.extend(self, edit route: Route, next: Int) {
  proved require is_route(self, route.corners) and costs(self, route.corners, route.cost)
  claim is_route(self, route.corners) and costs(self, route.corners, route.cost)
  claim route.corners == old route.corners + [next]

  step = @step(route.corners[route.corners.size - 1], next) else panic("a route has no jumps")
  route.corners.push(next)
  route.cost = route.cost.plus(step)
}

fn cheapest(slots: [Int], to_go: [Cost]) -> Int {
  claim slots.has(result)
  claim every slot in slots {
    0 <= slot < to_go.size and not to_go[slot].is_below(to_go[result])
  }

  var best = slots[0]
  for slot in slots {
    if to_go[slot].is_below(to_go[best]) { best = slot }
  }

  best
}

fn Band.next_corner(self, corner: Int, to_go: [Cost]) -> Int {
  spec taken = step_between(self, corner, result)
  claim to_go[@slot(corner)].ink == to_go[@slot(result)].ink + taken.ink
  claim to_go[@slot(corner)].crowding == to_go[@slot(result)].crowding + taken.crowding

  for next in [corner + @lanes, corner - 1, corner + 1, corner - @lanes] {
    step = @step(corner, next) else continue
    if to_go[@slot(next)].plus(step) == to_go[@slot(corner)] { return next }
  }

  panic("a corner's cost always comes from one of its neighbors")
}

fn Band.step(self, a: Int, b: Int) -> Cost? {
  claim result == if are_joined(self, a, b) { some(step_between(self, a, b)) } else { none }

  (first, second) = (min(a, b), max(a, b))
  if not @is_endless and (first < 0 or second >= @down.size) { return none }
  if second == first + @lanes { return @down[@slot(first)] }
  if second == first + 1 and @has_right(@slot(first)) { @right[@slot(first)] } else { none }
}

fn Band.slot(self, corner: Int) -> Int { corner.floor_mod(@down.size) }

fn Band.has_right(self, corner: Int) -> Bool {
  corner + 1 < @down.size and (corner + 1) % @lanes != 0
}

fn Cost.plus(self, other: Cost) -> Cost {
  Cost { ink: @ink + other.ink, crowding: @crowding + other.crowding }
}

fn Cost.minus(self, other: Cost) -> Cost {
  Cost { ink: @ink - other.ink, crowding: @crowding - other.crowding }
}

fn Cost.is_below(self, other: Cost) -> Bool {
  @ink < other.ink or (@ink == other.ink and @crowding < other.crowding)
}
