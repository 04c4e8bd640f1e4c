import ./layouts { cast }
import ./lineup { RiderCount }

test "one rider leaves each round until one remains" (count: RiderCount, seed: u32) {
  var game = Game.new(Lineup.alone(count)), rng = random.new(seed), gone = List<Rider>()
  while game.winner() is none {
    var round = game.deal(edit rng)
    expect round.floor.seats.size == count - gone.size - 1
    while round.to_move is some(rank) {
      moves = round.floor.legal_moves(rank)
      round.play(moves[rng.below(moves.size)])
    }

    gone.push(round.floor.riders[game.finish(round).left_out])
    expect Set.of(game.riders + gone) == Set.of(cast[..count])
  }

  expect gone.size == count - 1
}

test "each round draws a new order, and new places for the riders and the animals" {
  game = Game.new(Lineup.alone(3))
  var rng = random.new(1)
  floors = List.filled_by(300, _ => game.deal(edit rng).floor)
  expect Set.of(floors.map(floor => floor.riders)).size == 6
  expect Set.of(floors.map(floor => floor.spots[0])).size == 24
  expect Set.of(floors.map(floor => floor.seats[0])).size == 24
}
