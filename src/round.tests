import ./floor { scatter }
import ./layouts { cast, laid_out }

fn dealt(seed: Int) -> Round {
  var rng = random.new(seed)
  Round.new(scatter(cast[..4], edit rng), edit rng)
}

test "whatever riders do, the music stops on the same beat, which nobody was told is safe" (
  seed: u32,
  whims: u32,
) {
  var steady = dealt(seed), erratic = dealt(seed), rng = random.new(whims), turns = 0
  while steady.to_move is not none { steady.play(:right) }
  while erratic.to_move is some(rank) {
    moves = erratic.floor.legal_moves(rank)
    erratic.play(moves[rng.below(moves.size)])
    turns += 1
  }

  expect erratic.beat == steady.beat
  expect turns == 4 * erratic.beat
  for rank in 0..4 {
    hints = dealt(seed).view(rank).hints
    expect Set.of(hints).size == 3
    expect hints.all(beat => 3 <= beat <= 10 and beat != erratic.beat)
  }
}

test "any beat from 3 to 10 may be the stop" {
  stops = Set.of(List.filled_by(100, seed => Int(dealt(seed).stop)))
  expect stops.keys().sorted() == [3, 4, 5, 6, 7, 8, 9, 10]
}

test "riders get different hints" { expect Set.of(dealt(1).hints.values()).size > 1 }

test "two riders hold the same hand only by chance" {
  // The stop leaves 35 hands, so two riders should hold the same one about 100 times.
  rounds = List.filled_by(3500, seed => dealt(seed))
  for later in 1..4 {
    for earlier in 0..later {
      expect 60
        <= rounds.count(round => round.view(earlier).hints == round.view(later).hints)
        <= 140
    }
  }
}

test "a hand of hints doesn't point to any one of the other five beats" {
  // There are 56 hands, so each pair of a hand and a stop should come up about 100 times.
  var pairs = Map<(List<Int>, Int), Int>()
  for seed in 0..28_000 {
    round = dealt(seed)
    pairs.increment((round.view(seed % 4).hints, Int(round.stop)))
  }

  expect pairs.size == 56 * 5
  for _, times in pairs { expect 60 <= times <= 140 }
}

test "the rings turn once everyone has moved" {
  var round = dealt(1)
  seats = round.floor.seats
  for _ in 0..3 { round.play(:left) }
  expect round.floor.seats == seats

  round.play(:left)
  expect round.floor.seats == seats.map(seat => seat.turned())
}

test "everyone sees a tell, unless it's about a beat that's safe anyway" {
  var rng = random.new(1)
  var round = Round.new(laid_out([:on(:outer, 4), :on(:inner, 1)], [(:outer, 5)]), edit rng)
  round.play(:left)
  expect round.view(1).tells == [Tell { rider: :you, beat: 3 }]
}

test "the public view is a rider's own, without the hints" {
  var round = dealt(1)
  for _ in 0..6 { round.play(:left) }
  rank = each(0..4)
  expect round.public_view(rank) == View { ..round.view(rank), hints: [] }
}

test "a tell is remembered once, and only about beats 3 to 10" {
  known = [Tell { rider: :ada, beat: 9 }]
  given = [2, 3, 9, 10, 11].map(beat => Tell { rider: :ada, beat })
  expect remembered(known, given).map(seen => seen.beat) == [9, 3, 10]
}
