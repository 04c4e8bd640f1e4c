import ./walks { walked }

fn horse(ring: Ring, place: Place) -> Seat { Seat { animal: :horse, ring, place } }

test "the rings turn at different speeds, and wrap around" {
  expect horse(:outer, 1).turned() == horse(:outer, 3)
  expect horse(:inner, 1).turned() == horse(:inner, 4)
  expect horse(:outer, 10).turned() == horse(:outer, 12)
  expect horse(:inner, 10).turned() == horse(:inner, 1)
}

test "steps wrap around" {
  expect Spot.on(:outer, 1).after(:left) == :on(:outer, 12)
  expect Spot.on(:inner, 12).after(:right) == :on(:inner, 1)
}

test "crossing and blocking need a gap" {
  expect Spot.on(:outer, 3).after(:cross) == :on(:inner, 3)
  expect Spot.on(:inner, 3).after(:cross) == :on(:outer, 3)
  expect Spot.on(:inner, 6).after(:block) == :in_gap(6)
  expect Spot.on(:outer, 4).after(each(Move.cross, :block, :step_in, :step_out)) is none
}

test "a blocker can only step out of the gap" {
  expect Spot.in_gap(9).after(:step_in) == :on(:inner, 9)
  expect Spot.in_gap(9).after(:step_out) == :on(:outer, 9)
  expect Spot.in_gap(9).after(each(Move.left, :right, :cross, :block)) is none
}

test "a blocker is one step from either ring" {
  expect Spot.in_gap(12).steps_to(horse(each(Ring.all), 2), [12]) == 3
}

test "every dash is the shortest walk, from a ring or a gap, whichever gaps are blocked" {
  expect Set.of(all_spots).size == 28
  for shut in 0..16 {
    blocked = gaps.filter(gap => ((shut >> (gap / 3 - 1)) & 1) == 1)
    for start in all_spots {
      lengths = walked(start, blocked)
      for ring in Ring.all {
        for place in 1..=12 {
          expect start.steps_to(horse(ring, place), blocked) == lengths[:on(ring, place)]
        }
      }
    }
  }
}
