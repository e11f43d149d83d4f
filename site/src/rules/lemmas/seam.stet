// Why the best route among a band's numbered corners is the best path on the cloth.
part of seam

spec fn number_at(strip: Strip, corner: Point) -> Int {
  (along, across) = if strip.is_upright { (corner.y, corner.x) } else { (corner.x, corner.y) }
  (along - strip.start) * lanes + across - strip.center + reach
}

spec fn position_of(strip: Strip, number: Int) -> (Int, Int) {
  along = strip.start + number.floor_div(lanes)
  across = strip.center - reach + number.floor_mod(lanes)
  if strip.is_upright { (across, along) } else { (along, across) }
}

spec fn slot_at(strip: Strip, corner: Point) -> Int {
  number = number_at(strip, corner)
  if strip.is_upright { number.floor_mod(block.side * lanes) } else { number }
}

spec fn is_numbered(strip: Strip, path: [Point], numbers: [Int]) -> Bool {
  path.size == numbers.size
    and every i in 0..path.size { (path[i].x, path[i].y) == position_of(strip, numbers[i]) }
}

spec fn is_priced_at(strip: Strip, found: Ink, slot: Int, down: Cost, right: Cost) -> Bool {
  (x, y) = position_of(strip, slot)
  down.ink == ink_on_edge(found, x, y, strip.is_upright)
    and right.ink == ink_on_edge(found, x, y, not strip.is_upright)
}

spec fn is_laid_on(band: Band, strip: Strip, found: Ink) -> Bool {
  band.lanes == lanes
    and band.is_endless == strip.is_upright
    and band.down.size == strip.rows() * lanes
    and every slot in 0..band.down.size {
      is_priced_at(strip, found, slot, band.down[slot], band.right[slot])
    }
}

proof fn a_slot_is_in_line_with_its_corner(strip: Strip, corner: Point) {
  require is_in(strip, corner)

  spec position = position_of(strip, slot_at(strip, corner))
  claim position.0 == corner.x and (position.1 - corner.y).floor_mod(block.side) == 0

  if strip.is_upright {
    (row, lane) = ((corner.y - strip.start).floor_mod(block.side), corner.x - strip.center + reach)
    prove slot_at(strip, corner) == row * lanes + lane
  }
}

proof fn a_step_costs_its_ink(band: Band, strip: Strip, found: Ink, from: Point, to: Point) {
  require is_laid_on(band, strip, found)
  require is_in(strip, from) and is_in(strip, to) and are_neighbors(from, to)

  spec a = number_at(strip, from)
  spec b = number_at(strip, to)
  claim route.are_joined(band, a, b)
  claim route.step_between(band, a, b).ink == ink_on_step(found, from, to)

  first = if a < b { from } else { to }
  slot = slot_at(strip, first)
  (x, y) = position_of(strip, slot)
  a_slot_is_in_line_with_its_corner(strip, first)
  ink.repeats_down_the_cloth(found, x, y, first.y)
  ink.repeats_down_the_cloth(found, x - 1, y, first.y)
  ink.repeats_down_the_cloth(found, x, y - 1, first.y - 1)
}

proof fn a_route_is_a_path(band: Band, strip: Strip, found: Ink, path: [Point], numbers: [Int]) {
  require is_laid_on(band, strip, found) and is_numbered(strip, path, numbers)
  require route.is_route(band, numbers)
  claim keeps_to(strip, path)
}

proof fn a_path_is_a_route(band: Band, strip: Strip, found: Ink, path: [Point], numbers: [Int]) {
  require is_laid_on(band, strip, found) and keeps_to(strip, path) and path.size == numbers.size
  require every i in 0..path.size { numbers[i] == number_at(strip, path[i]) }
  claim route.is_route(band, numbers)
  claim route.ink_along(band, numbers) == ink_crossed(found, path)

  if path.size > 1 {
    last = path.size - 1
    a_path_is_a_route(band, strip, found, path[..last], numbers[..last])
    a_step_costs_its_ink(band, strip, found, path[last - 1], path[last])
  }
}
