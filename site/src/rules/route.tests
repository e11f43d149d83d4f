import random

// Each character is a corner, and a step to or from a `#` crosses ink.
fn maze(rows: [Str]) -> Band {
  corners = rows.join("")
  lanes = rows[0].size
  Band {
    lanes,
    down: List.filled_by(corners.size, i => maze_step(corners, i, i + lanes)),
    right: List.filled_by(corners.size, i => maze_step(corners, i, i + 1)),
  }
}

fn maze_step(corners: [u8], a: Int, b: Int) -> StepCost {
  Cost { ink: if corners[a] == '#' or corners.get(b) == '#' { 1 } else { 0 }, crowding: 1 }
}

test "a route doubles back rather than cross ink" {
  route = maze([".####", ".#...", ".#.#.", "...#.", "####.", "....."]).best_route()
  expect route.cost == Cost { ink: 0, crowding: 17 }
  expect route.corners == [0, 5, 10, 15, 16, 17, 12, 7, 8, 9, 14, 19, 24, 29, 28, 27, 26, 25]
}

test "a route that has to cross ink does so where it's thinnest" {
  route = maze(["....", "##.#", "####", "##.#", "...."]).best_route()
  expect route.corners == [2, 6, 10, 14, 18] and route.cost.ink == 2
}

// Tries every route that doesn't touch itself.
fn cheapest_by_trial(band: Band, edit visited: List<Int>, corner: Int, exit: Int) -> (Int, Int)? {
  if corner == exit { return (0, 0) }
  if visited.has(corner) { return none }
  var steps = List<(Int, Cost)>(), totals = List<(Int, Int)>()
  if corner >= band.lanes {
    steps.push((corner - band.lanes, band.down[corner - band.lanes]))
  }

  if corner + band.lanes < band.down.size { steps.push((corner + band.lanes, band.down[corner])) }
  if corner % band.lanes > 0 { steps.push((corner - 1, band.right[corner - 1])) }
  if corner % band.lanes < band.lanes - 1 { steps.push((corner + 1, band.right[corner])) }

  visited.push(corner)
  for (next, step) in steps {
    (ink, crowding) = cheapest_by_trial(band, edit visited, next, exit) else continue
    totals.push((ink + step.ink, crowding + step.crowding))
  }

  _ = visited.pop()
  totals.min()
}

fn random_steps(edit rng: random.Rng) -> List<StepCost> {
  List.filled_by(12, _ => Cost { ink: rng.below(2), crowding: rng.between(1, 500) })
}

test "the search ends, and agrees with trying every route" (seed: u32) {
  var rng = random.new(seed), visited = List<Int>()
  band = Band { lanes: 3, down: random_steps(edit rng), right: random_steps(edit rng) }
  cost = band.best_route().cost
  cheapest =
    [0, 1, 2].filter_map(lane => cheapest_by_trial(band, edit visited, lane, 9 + lane)).min()
  expect cheapest == (cost.ink, cost.crowding)
}
