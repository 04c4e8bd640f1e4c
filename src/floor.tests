import ./layouts { cast, laid_out }

test "a blocked gap can't be crossed or entered until the blocker leaves" {
  open = laid_out([:on(:outer, 3), :on(:inner, 3)], [(:outer, 4)])
  expect open.legal_moves(1) == [:left, :right, :cross, :block]

  blocked = open.after(0, :block)
  expect blocked.legal_moves(1) == [:left, :right]
  expect blocked.legal_moves(0) == [:step_in, :step_out]
  expect blocked.after(0, :step_in).legal_moves(1) == open.legal_moves(1)
}

test "a block lengthens a rival's dash" {
  open = laid_out([:on(:outer, 3), :on(:inner, 3)], [(:outer, 4)])
  expect (open.steps(0, 0), open.steps(1, 0)) == (1, 2)

  blocked = open.after(0, :block)
  expect (blocked.steps(0, 0), blocked.steps(1, 0)) == (2, 5)
}

test "between beats the animals pass the riders, and the first rider goes to the back" {
  floor = laid_out([:on(:outer, 1), :on(:inner, 1), :in_gap(3)], [(:outer, 1), (:inner, 1)])
  next = floor.next_beat()
  expect next.seats.map(seat => (seat.ring, seat.place)) == [(:outer, 3), (:inner, 4)]
  expect next.riders == [:ada, :bram, :you]
  expect next.spots == [:on(:inner, 1), :in_gap(3), :on(:outer, 1)]
}

test "animals start apart, and are shared evenly between the rings" (seed: u32) {
  for count in 2..=max_riders {
    var rng = random.new(seed)
    floor = scatter(cast[..count], edit rng)
    outer = floor.seats.count(seat => seat.ring == :outer)
    expect Set.of(floor.seats.map(seat => seat.place)).size == count - 1
    expect (2 * outer - floor.seats.size).abs() <= 1
    expect floor.blocked_gaps().is_empty()
  }
}

test "the animals' names are all different, and declared in alphabetical order" {
  titles = Animal.all.map(animal => "{animal.title}")
  expect titles.is_sorted() and Set.of(titles).size == titles.size
}
