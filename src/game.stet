// A whole game: rounds are played until one rider remains.
import random
import ./dash { Seating }
import ./floor { Rider, max_riders, scatter }
import ./lineup { Lineup }
import ./round { Round }

pub type Game { pub readonly riders: List<Rider> }
  claim 1 <= @riders.size <= max_riders and @riders.all_distinct(rider => rider)

pub fn Game.new(lineup: Lineup) -> Game {
  claim result.riders == lineup.riders

  Game { riders: lineup.riders }
}

pub fn Game.winner(self) -> Rider? {
  claim every rider: Rider { (result == rider) == (@riders == [rider]) }

  if @riders is [last] { last } else { none }
}

// Sets up a round for the riders who remain, in a newly drawn order.
pub fn Game.deal(self, edit rng: random.Rng) -> Round {
  require @riders.size >= 2
  claim is_permutation(result.floor.riders, @riders)

  var order = copy @riders
  rng.shuffle(edit order)
  Round.new(scatter(order, edit rng), edit rng)
}

// Runs the dash once the music has stopped, and sends off the rider who got no seat.
pub fn Game.finish(edit self, round: Round) -> Seating {
  require round.to_move is none
  proved require round.to_move is none, is_permutation(round.floor.riders, @riders)
  claim dash.seats_all_but_one(round.floor, result)
  claim dash.is_shortest_first(round.floor, result.dashes)

  // Exactly one rider leaves, nobody joins, and nobody who got a seat is sent off.
  claim @riders.size == old @riders.size - 1
  claim not @riders.has(round.floor.riders[result.left_out])
  claim every rider in @riders { (old @riders).has(rider) }
  claim every won in result.dashes { @riders.has(round.floor.riders[won.rank]) }

  seating = dash.settle(round.floor)
  @riders = round.floor.riders
  _ = @riders.remove(seating.left_out)
  seating
}
