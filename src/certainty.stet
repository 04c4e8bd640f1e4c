// Which moves are sure to win a seat, if the music stops on this beat. That depends only on what
// everyone can see.
import ./carousel { Move }
import ./dash
import ./floor { Floor }

// A move is certain if it gets a rider a seat whatever legal moves the riders after them make.
pub spec fn is_certain(floor: Floor, rank: Size, move: Move) -> Bool {
  rank < floor.spots.size
    and floor.destination(rank, move) is not none
    and cannot_lose(rank, floor.after(rank, move), rank + 1)
}

spec fn cannot_lose(rank: Int, floor: Floor, mover: Int) -> Bool {
  every moves: List<Move> {
    if played_out(floor, mover, moves) is some(ending) { dash.settle(ending).left_out != rank }
  }
}

// The floor as the beat ends, or none unless these are a legal move for each rider from `mover` on.
spec fn played_out(floor: Floor, mover: Int, moves: [Move]) -> Floor? {
  claim if result is not none { mover + moves.size == floor.spots.size }

  move = moves.first() else return if mover == floor.spots.size { floor } else { none }
  if not (0 <= mover < floor.spots.size) or floor.destination(mover, move) is none { return none }
  played_out(floor.after(mover, move), mover + 1, moves[1..])
}
