// Turns for tests to share, and slow models of what a rider can hope for or count on from one.
import random
import ./carousel { Move }
import ./dash
import ./floor { Floor }
import ./layouts { cast, crowded }

// Crowded floors of two to four riders, each with the rank of the one who's about to move.
pub fn crowded_turns() -> List<(Floor, Size)> {
  var rng = random.new(1)
  List.filled_by(1000, _ => {
    floor = crowded(cast[..rng.between(2, 4)], edit rng, blocks: [(6, 0.2), (3, 0.8)])
    (floor, Size(rng.below(floor.riders.size)))
  })
}

// The shortest dash that a rider who has just moved could have, if the music stopped on this beat,
// the next or the one after. It plays out every move that every rider could make.
pub fn best_dashes(floor: Floor, rank: Size) -> List<Int> {
  rider = floor.riders[rank]
  var floors: List<Floor> = [floor], best = List<Int>()
  for ahead in 0..3 {
    if ahead > 0 { floors = floors.map(each => each.next_beat()) }
    for mover in (if ahead == 0 { rank + 1 } else { 0 })..floor.riders.size {
      moved = floors.flat_map(each => each.legal_moves(mover).map(move => each.after(mover, move)))
      floors = Map.of(moved, each => (each.spots, each)).values()  // Drops the repeats.
    }

    at = floors[0].riders.find(rider) else panic("nobody leaves")
    dashes = floors.flat_map(each => List.filled_by(each.seats.size, seat => each.steps(at, seat)))
    best.push(dashes.min() else panic("no animal"))
  }

  best
}

// The moves that win a rider a seat however the beat ends, in the menu's order.
pub fn certain_moves(floor: Floor, rank: Size) -> List<Move> {
  floor.legal_moves(rank).filter(move => {
    var endings: List<Floor> = [floor.after(rank, move)]
    for mover in rank + 1..floor.riders.size {
      endings =
        endings.flat_map(each => each.legal_moves(mover).map(next => each.after(mover, next)))
    }

    endings.all(ending => dash.settle(ending).dashes.any(won => won.rank == rank))
  })
}
