// Which moves are sure to win a seat, if the music stops on this beat. That depends only on what
// everyone can see. Each function is proved to agree with the `_spec` of the same name.
import ./carousel { Move }
import ./dash
import ./floor { Floor }

// A move is certain if it gets a rider a seat whatever legal moves the riders after them make.
pub spec fn is_certain_spec(floor: Floor, rank: Size, move: Move) -> Bool {
  rank < floor.spots.size
    and floor.destination(rank, move) is not none
    and is_certain_from_spec(floor.after(rank, move), rank, rank + 1)
}

// The rider at `rank` gets a seat however the riders from `mover` on finish the beat.
spec fn is_certain_from_spec(floor: Floor, rank: Int, mover: Int) -> Bool {
  every moves: List<Move> {
    if played_out(floor, mover, moves) is some(ending) { dash.settle(ending).left_out != rank }
  }
}

// The floor as the beat ends, or none unless these are a legal move for each rider from `mover` on.
spec fn played_out(floor: Floor, mover: Int, moves: [Move]) -> Floor? {
  claim if result is not none { mover + moves.size == floor.spots.size }

  move = moves.first() else return if mover == floor.spots.size { floor } else { none }
  if not (0 <= mover < floor.spots.size) or floor.destination(mover, move) is none { return none }
  played_out(floor.after(mover, move), mover + 1, moves[1..])
}

pub fn is_certain(floor: Floor, rank: Size, move: Move) -> Bool {
  claim result == is_certain_spec(floor, rank, move)

  is_certain_from(floor.after(rank, move), rank, rank + 1)
}

// Tries every way in which the riders from `mover` on can finish the beat, which is at most 4^5.
fn is_certain_from(floor: Floor, rank: Size, mover: Size) -> Bool {
  claim result == is_certain_from_spec(floor, rank, mover)

  if mover == floor.spots.size {
    prove played_out(floor, mover, []) == floor
    return dash.settle(floor).left_out != rank
  }

  for move in floor.legal_moves(mover) {
    if not is_certain_from(floor.after(mover, move), rank, mover + 1) {
      proof lost_after_one_move(floor, rank, mover, move)
      return false
    }
  }

  // Any ending begins with one of the moves that were just tried.
  prove every moves: List<Move> {
    if played_out(floor, mover, moves) is some(ending) { dash.settle(ending).left_out != rank }
  } by {
    prove floor.legal_moves(mover).has(moves[0])
  }

  true
}

// An ending that loses after a legal move also loses from before it.
proof fn lost_after_one_move(floor: Floor, rank: Size, mover: Size, move: Move) {
  require mover < floor.spots.size, floor.destination(mover, move) is not none
  claim if is_certain_from_spec(floor, rank, mover) {
    is_certain_from_spec(floor.after(mover, move), rank, mover + 1)
  }

  prove every rest: List<Move> {
    played_out(floor, mover, [move] + rest) == played_out(floor.after(mover, move), mover + 1, rest)
  }
}
