import ./futures { best_dashes, crowded_turns }
import ./layouts { laid_out }

// The Camel is two places ahead of you, and running away.
fn chase() -> Floor { laid_out([:on(:outer, 4), :on(:outer, 8)], [(:outer, 6)]) }

test "the outlook follows the turning rings" {
  expect outlook(chase().after(0, :right), 0) == [1, 2, 3]
  expect outlook(chase().after(0, :left), 0) == [3, 4, 3]
}

test "walking away from a seat is noticed" {
  expect given_by(chase(), 5, 0, :left)
    == [Tell { rider: :you, beat: 5 }, Tell { rider: :you, beat: 6 }]
}

test "being far from a seat says nothing if it can't be helped" {
  expect given_by(chase(), 5, 0, :right).is_empty()

  opposite = laid_out([:on(:outer, 1), :on(:inner, 1)], [(:outer, 7)])
  expect given_by(opposite, 5, 0, each(Move.left, :right)).all(seen => seen.beat != 5)
}

test "straying says nothing about this beat if the seat is won anyway" {
  unopposed = laid_out([:on(:outer, 4), :on(:inner, 1)], [(:outer, 6)])
  expect given_by(unopposed, 5, 0, :left) == [Tell { rider: :you, beat: 6 }]
}

// You moved first and blocked gap 3. You move last on the next beat, so Ada can't use the gap to
// meet the Camel at inner 3.
fn shut_out() -> Floor { laid_out([:in_gap(3), :on(:outer, 2)], [(:inner, 12)]) }

test "the outlook doesn't lead through a gap that will still be blocked" {
  expect outlook(shut_out().after(1, :right), 1) == [4, 2, 2]
}

test "passing up a gap that will still be blocked isn't a tell" {
  expect given_by(shut_out(), 5, 1, :left).all(seen => seen.beat != 6)
}

test "outlooks and tells go by what the moves to come really allow" {
  set_time_limit(120s)
  for (floor, rank) in crowded_turns() {
    moves = floor.legal_moves(rank)
    bests = moves.map(move => best_dashes(floor.after(rank, move), rank))
    seated = moves.map(move => dash.settle(floor.after(rank, move)).left_out != rank)
    for at, move in moves {
      expect outlook(floor.after(rank, move), rank) == bests[at]

      told = given_by(floor, 5, rank, move).map(seen => seen.beat)
      had_better = any other in 0..moves.size { seated[other] and bests[other][0] < bests[at][0] }
      expect told.has(5) == (had_better and not seated[at])
      for ahead in 1..=2 {
        expect told.has(5 + ahead) == bests.any(other => other[ahead] + 2 <= bests[at][ahead])
      }
    }
  }
}
