fn horse(ring: Ring, place: Place) -> Seat { Seat { animal: :horse, ring, place } }

test "the rings turn at different speeds, and wrap around" {
  expect horse(:outer, 1).turned() == horse(:outer, 3)
  expect horse(:inner, 1).turned() == horse(:inner, 4)
  expect horse(:outer, 10).turned() == horse(:outer, 12)
  expect horse(:inner, 10).turned() == horse(:inner, 1)
}

test "steps wrap around" {
  expect Spot.on(:outer, 1).after(:left) == :on(:outer, 12)
  expect Spot.on(:inner, 12).after(:right) == :on(:inner, 1)
}

test "crossing and blocking need a gap" {
  expect Spot.on(:outer, 3).after(:cross) == :on(:inner, 3)
  expect Spot.on(:inner, 3).after(:cross) == :on(:outer, 3)
  expect Spot.on(:inner, 6).after(:block) == :in_gap(6)
  expect Spot.on(:outer, 4).after(each(Move.cross, :block, :step_in, :step_out)) is none
}

test "a blocker can only step out of the gap" {
  expect Spot.in_gap(9).after(:step_in) == :on(:inner, 9)
  expect Spot.in_gap(9).after(:step_out) == :on(:outer, 9)
  expect Spot.in_gap(9).after(each(Move.left, :right, :cross, :block)) is none
}

test "a blocker is one step from either ring" {
  expect Spot.in_gap(12).steps_to(horse(each(Ring.all), 2), [12]) == 3
}

// Finds a dash's length by spreading out from the start, one step at a time.
fn walked(ring: Ring, place: Int, seat: Seat, blocked: [Place]) -> Int {
  var arrivals: List<(Int, Ring, Int)> = [(0, ring, place)], seen = Set<(Ring, Int)>()
  loop {
    arrivals.sort_by(arrival => arrival.0)
    (steps, side, at) = arrivals.remove(0)
    if side == seat.ring and at == seat.place { return steps }
    if seen.has((side, at)) { continue }
    seen.add((side, at))
    arrivals.push((steps + 1, side, if at == 12 { 1 } else { at + 1 }))
    arrivals.push((steps + 1, side, if at == 1 { 12 } else { at - 1 }))
    crossing = if blocked.any(gap => gap == at) { 4 } else { 1 }
    if at % 3 == 0 { arrivals.push((steps + crossing, side.other(), at)) }
  }
}

test "a dash is the shortest walk" (ring: Ring, place: Place, seat: Seat, shut: [Bool; 4]) {
  blocked = gaps.filter(gap => shut[gap / 3 - 1])
  expect Spot.on(ring, place).steps_to(seat, blocked) == walked(ring, place, seat, blocked)
}
