// Who gets which animal when the music stops.
import ./floor { Floor }

// A rider, by rank, runs to a seat, by its index on the floor.
pub data Dash { steps: Int, rank: Size, seat: Size }

// The dashes that won a seat, in the order that they were settled, and the rank of the loser.
pub data Seating { dashes: List<Dash>, left_out: Size }

fn Dash.beats(self, other: Dash) -> Bool {
  (@steps, @rank, @seat) < (other.steps, other.rank, other.seat)
}

// Every animal has one rider, and every rider but the one who's left out has one animal.
pub spec fn seats_all_but_one(floor: Floor, seating: Seating) -> Bool {
  are_separate(floor, seating.dashes)
    and seating.dashes.size == floor.seats.size
    and seating.left_out < floor.riders.size
    and every rank in 0..floor.riders.size {
      is_seated(seating.dashes, rank) == (rank != seating.left_out)
    }
}

// When each dash was settled, no rider still on foot had a shorter one to a free animal, or an
// equal one and an earlier place in the order. Of two equal dashes, a rider took the earlier seat.
pub spec fn is_shortest_first(floor: Floor, dashes: [Dash]) -> Bool {
  every at in 0..dashes.size {
    every rank in 0..floor.spots.size {
      every seat in 0..floor.seats.size {
        (any earlier in 0..at { dashes[earlier].rank == rank or dashes[earlier].seat == seat })
          or is_no_later(dashes[at], floor.steps(rank, seat), rank, seat)
      }
    }
  }
}

spec fn is_no_later(dash: Dash, steps: Int, rank: Int, seat: Int) -> Bool {
  if dash.steps != steps { return dash.steps < steps }
  dash.rank < rank or (dash.rank == rank and dash.seat <= seat)
}

spec fn is_seated(dashes: [Dash], rank: Int) -> Bool {
  any dash in dashes { dash.rank == rank }
}

spec fn is_real(floor: Floor, dash: Dash) -> Bool {
  dash.rank < floor.spots.size
    and dash.seat < floor.seats.size
    and dash.steps == floor.steps(dash.rank, dash.seat)
}

spec fn are_separate(floor: Floor, dashes: [Dash]) -> Bool {
  (every dash in dashes { is_real(floor, dash) })
    and dashes.all_distinct(dash => dash.rank)
    and dashes.all_distinct(dash => dash.seat)
}

pub fn settle(floor: Floor) -> Seating {
  claim never panics
  claim seats_all_but_one(floor, result)
  claim is_shortest_first(floor, result.dashes)

  var on_foot = List.filled_by(floor.spots.size, rank => Size(rank))
  var free = List.filled_by(floor.seats.size, seat => Size(seat))
  var dashes = List<Dash>()
  while not free.is_empty() {
    invariant on_foot.size == free.size + 1 and dashes.size + free.size == floor.seats.size
    invariant every rank in on_foot { rank < floor.spots.size and not is_seated(dashes, rank) }
    invariant every seat in free {
      seat < floor.seats.size and every dash in dashes { dash.seat != seat }
    }

    invariant every rank in 0..floor.spots.size { on_foot.has(rank) or is_seated(dashes, rank) }
    invariant every seat in 0..floor.seats.size {
      free.has(seat) or any dash in dashes { dash.seat == seat }
    }

    invariant are_separate(floor, dashes)
    invariant is_shortest_first(floor, dashes)

    next = shortest(floor, on_foot, free)
    strike(edit on_foot, next.rank)
    strike(edit free, next.seat)
    dashes.push(next)
  }

  Seating { dashes, left_out: on_foot[0] }
}

fn strike(edit items: List<Size>, item: Size) {
  proved require items.has(item), items.all_distinct(each => each)
  claim never panics
  claim items.size == old items.size - 1 and items.all_distinct(each => each)
  claim every kept in items { kept != item and (old items).has(kept) }
  claim every had in old items { had == item or items.has(had) }

  _ = items.remove(items.find(item) else panic("the item is there"))
}

fn shortest(floor: Floor, ranks: [Size], seats: [Size]) -> Dash {
  proved require ranks.size > 0, every rank in ranks { rank < floor.spots.size }
  proved require seats.size > 0, every seat in seats { seat < floor.seats.size }
  claim never panics
  claim is_real(floor, result) and ranks.has(result.rank) and seats.has(result.seat)
  claim every rank in ranks {
    every seat in seats { is_no_later(result, floor.steps(rank, seat), rank, seat) }
  }

  var best = Dash { steps: floor.steps(ranks[0], seats[0]), rank: ranks[0], seat: seats[0] }
  for rank in ranks {
    for seat in seats {
      dash = Dash { steps: floor.steps(rank, seat), rank, seat }
      if dash.beats(best) { best = dash }
    }
  }

  best
}
