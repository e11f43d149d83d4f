import random

// Each character is a corner, and a step to or from a `#` crosses ink.
fn maze(rows: [Str], is_endless: Bool = false) -> Band {
  corners = rows.join("")
  lanes = rows[0].size
  Band {
    lanes,
    down: List.filled_by(corners.size, i => maze_step(corners, i, i + lanes)),
    right: List.filled_by(corners.size, i => maze_step(corners, i, i + 1)),
    is_endless,
  }
}

fn maze_step(corners: [u8], a: Int, b: Int) -> StepCost {
  Cost {
    ink: if corners[a] == '#' or corners[b % corners.size] == '#' { 1 } else { 0 },
    crowding: 1,
  }
}

test "a route doubles back rather than cross ink" {
  route = maze([".####", ".#...", ".#.#.", "...#.", "####.", "....."]).best_route([0], [25])
  expect route.cost == Cost { ink: 0, crowding: 17 }
  expect route.corners == [0, 5, 10, 15, 16, 17, 12, 7, 8, 9, 14, 19, 24, 29, 28, 27, 26, 25]
}

test "a route that has to cross ink does so where it's thinnest" {
  route = maze(["....", "##.#", "####", "##.#", "...."]).best_route([0, 1, 2, 3], [16, 17, 18, 19])
  expect route.corners == [2, 6, 10, 14, 18] and route.cost.ink == 2
}

test "a lap doubles back rather than cross ink, wherever the band's first row falls" {
  rows = ["..#...#", "#.#.#.#", "#...#.#", "#####.#", "......#", ".######"]
  turned_by = each(0..6)
  lap = maze(rows[turned_by..] + rows[..turned_by], is_endless: true).best_lap()
  expect lap.cost == Cost { ink: 0, crowding: 20 }
}

// Tries every route that touches neither itself nor its copies.
fn cheapest_by_trial(band: Band, edit visited: List<Int>, corner: Int, exit: Int) -> (Int, Int)? {
  if corner == exit { return (0, 0) }
  (size, lanes) = (band.down.size, band.lanes)
  slot = corner.floor_mod(size)
  if visited.has(slot) or (slot != corner and not band.is_endless) { return none }
  var steps = List<(Int, Cost)>(), totals = List<(Int, Int)>()
  steps.push((corner - lanes, band.down[(slot + size - lanes) % size]))
  steps.push((corner + lanes, band.down[slot]))
  if slot % lanes > 0 { steps.push((corner - 1, band.right[slot - 1])) }
  if slot % lanes < lanes - 1 { steps.push((corner + 1, band.right[slot])) }

  visited.push(slot)
  for (next, step) in steps {
    (ink, crowding) = cheapest_by_trial(band, edit visited, next, exit) else continue
    totals.push((ink + step.ink, crowding + step.crowding))
  }

  _ = visited.pop()
  totals.min()
}

fn random_steps(edit rng: random.Rng, count: Int) -> List<StepCost> {
  List.filled_by(count, _ => Cost { ink: rng.below(2), crowding: rng.between(1, 500) })
}

fn random_band(seed: Int, lanes: Size, rows: Int, is_endless: Bool) -> Band {
  var rng = random.new(seed)
  down = random_steps(edit rng, lanes * rows)
  Band { lanes, down, right: random_steps(edit rng, lanes * rows), is_endless }
}

test "the search ends, and agrees with trying every route" (seed: u32) {
  band = random_band(seed, 3, 4, false)
  var visited = List<Int>()
  cost = band.best_route([0, 2], [9, 10]).cost
  tried = [(0, 9), (0, 10), (2, 9), (2, 10)].filter_map(
    ((entry, exit)) => cheapest_by_trial(band, edit visited, entry, exit)
  )
  expect tried.min() == (cost.ink, cost.crowding)
}

test "the search for a lap ends, and agrees with trying every lap" (seed: u32) {
  band = random_band(seed, 4, 3, true)
  var visited = List<Int>()
  cost = band.best_lap().cost
  tried = [0, 1, 2, 3].filter_map(lane => cheapest_by_trial(band, edit visited, lane, 12 + lane))
  expect tried.min() == (cost.ink, cost.crowding)
}

test "the search for a lap ends on a larger band, wherever its first row falls" (seed: u32) {
  band = random_band(seed, 12, 10, true)
  turned = Band {
    ..band,
    down: band.down[36..] + band.down[..36],
    right: band.right[36..] + band.right[..36],
  }

  expect turned.best_lap().cost == band.best_lap().cost
}
