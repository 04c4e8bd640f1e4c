// Proves that `Spot.steps_to` measures the shortest walk that the moves allow.
part of carousel

// A move counts as one step, and squeezing into or through a blocked gap as three more.
spec fn effort(from: Spot, move: Move, blocked: [Place]) -> Int {
  if move is :cross | :block and from is :on(_, place) and blocked.has(place) { 4 } else { 1 }
}

// Whether these moves can be made in turn, end on the seat, and take this many steps in all.
spec fn is_walk(from: Spot, moves: [Move], seat: Seat, blocked: [Place], steps: Int) -> Bool {
  move = moves.first() else return from == :on(seat.ring, seat.place) and steps == 0
  next = from.after(move) else return false
  is_walk(next, moves[1..], seat, blocked, steps - effort(from, move, blocked))
}

// Some walk to the seat takes this many steps, and none takes fewer.
pub spec fn is_shortest_walk(from: Spot, seat: Seat, blocked: [Place], steps: Int) -> Bool {
  opaque
  is_walk(from, route(from, seat, blocked), seat, blocked, steps) and every moves: List<Move> {
    every other: Int {
      if is_walk(from, moves, seat, blocked, other) { steps <= other }
    }
  }
}

pub proof fn dash_is_shortest_walk(from: Spot, seat: Seat, blocked: [Place]) {
  claim is_shortest_walk(from, seat, blocked, from.steps_to(seat, blocked))

  prove every moves: List<Move> {
    every steps: Int {
      if is_walk(from, moves, seat, blocked, steps) { from.steps_to(seat, blocked) <= steps }
    }
  } by {
    no_walk_is_shorter(from, moves, seat, blocked, steps)
  }
}

// No walk to a seat, however it wanders, is shorter than the dash.
proof fn no_walk_is_shorter(from: Spot, moves: [Move], seat: Seat, blocked: [Place], steps: Int) {
  require is_walk(from, moves, seat, blocked, steps)
  claim from.steps_to(seat, blocked) <= steps

  if moves.first() is some(move) and from.after(move) is some(next) {
    no_shortcut(from, move, seat, blocked)
    no_walk_is_shorter(next, moves[1..], seat, blocked, steps - effort(from, move, blocked))
  }
}

proof fn no_shortcut(from: Spot, move: Move, seat: Seat, blocked: [Place]) {
  claim if from.after(move) is some(next) {
    from.steps_to(seat, blocked) <= effort(from, move, blocked) + next.steps_to(seat, blocked)
  }
}

spec fn is_on_the_way(from: Spot, move: Move, seat: Seat, blocked: [Place]) -> Bool {
  from.after(move) is some(next)
    and from.steps_to(seat, blocked) == effort(from, move, blocked) + next.steps_to(seat, blocked)
}

spec fn first_move(from: Spot, seat: Seat, blocked: [Place]) -> Move {
  claim from == :on(seat.ring, seat.place) or is_on_the_way(from, result, seat, blocked)

  if from is :in_gap(_) {
    return if seat.ring is :inner { :step_in } else { :step_out }
  }

  if is_on_the_way(from, :left, seat, blocked) { return :left }
  if is_on_the_way(from, :right, seat, blocked) { :right } else { :cross }
}

// A walk that's exactly as long as the dash.
spec fn route(from: Spot, seat: Seat, blocked: [Place]) -> [Move] {
  claim is_walk(from, result, seat, blocked, from.steps_to(seat, blocked))
  decreases from.steps_to(seat, blocked)

  if from == :on(seat.ring, seat.place) { return [] }
  move = first_move(from, seat, blocked)
  next = from.after(move) else return []
  [move] + route(next, seat, blocked)
}
