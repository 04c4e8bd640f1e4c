// How a computer rider chooses a move. It's given only a View, so it can't see the stopping beat or
// anyone else's hints.
import fnv
import random
import ./carousel { Move, Seat, Spot, all_spots }
import ./certainty { is_certain, is_certain_spec }
import ./dash
import ./floor { Floor, Rider }
import ./round { View, knows_the_stop_spec, last_stop }

const imagined_endings = 12  // How often a rider imagines the rest of the beat, for each move.
const recklessness = 0.3     // How often an imagined rider moves at random and not toward a seat.

// What each unworried rival does to a beat's weight. Among computer riders, the music stops about
// this much less often on a beat with a tell. It's above 0 because a tell may be a bluff.
const tell_discount = 0.3

// Makes the least risky move, unless the rider knows the stop and it would give up a certain seat.
pub fn choose(view: View) -> Move uses nothing {
  claim view.floor.destination(view.rank, result) is not none

  // A rider who knows the stop never gives up a certain seat.
  claim every move: Move {
    if knows_the_stop_spec(view) and is_certain_spec(view.floor, view.rank, move) {
      is_certain_spec(view.floor, view.rank, result)
    }
  }

  // A move can look free of risk just because no imagined ending happened to lose.
  planned = least_risky(view)
  if not view.knows_the_stop() or is_certain(view.floor, view.rank, planned) { return planned }

  view.floor.legal_moves(view.rank).first_where(move => is_certain(view.floor, view.rank, move))
    else planned
}

// Picks the move with the least chance of being left out, over every beat that may be the stop.
fn least_risky(view: View) -> Move {
  claim view.floor.destination(view.rank, result) is not none

  var rng = dice(view)
  odds = stop_odds(view)
  later = later_risks(view.floor.seats, odds[1..])
  var moves = view.floor.legal_moves(view.rank)
  rng.shuffle(edit moves)  // So that no move is favored among equals.
  var risks = List<F64>()
  for move in moves {
    floor = view.floor.after(view.rank, move)
    now = if odds[0] > 0.0 { odds[0] * risk_now(floor, view.rank, edit rng) } else { 0.0 }
    risks.push(now + least_risk(floor.onward_spots(view.rank), later))
  }

  moves[risks.find_min_by(risk => risk) else panic("there's always a move")]
}

// A rider's luck comes from their view too. The game's generator could be wound back to the stop
// and the hints, and one that riders shared would show who had been told that a beat is safe, by
// how much they drew. Tells are left out, so that `is_swayed_by` compares moves with the same luck.
fn dice(view: View) -> random.Rng {
  seats = view.floor.seats.map(seat => (seat.ring, seat.place))
  random.new(fnv.hash_64("{view.beat} {view.rank} {view.hints} {view.floor.spots} {seats}"))
}

// Whether the move that `choose` makes is due to one rider's tells.
pub fn is_swayed_by(rider: Rider, view: View) -> Bool {
  other_tells = view.tells.filter(seen => seen.rider != rider)
  if other_tells.size == view.tells.size { return false }
  choose(view) != choose(View { ..view, tells: other_tells })
}

// The chance that the music stops on each beat, from this one to the last.
fn stop_odds(view: View) -> List<F64> {
  weights = List.filled_by(last_stop - view.beat + 1, ahead => stop_weight(view, view.beat + ahead))
  total = weights.sum()  // This isn't 0, since no hint names the real stop.
  weights.map(weight => weight / total)
}

fn stop_weight(view: View, beat: Int) -> F64 {
  if not view.may_stop_on(beat) { return 0.0 }
  me = view.floor.riders[view.rank]
  tell_discount.powi(view.tells.count(seen => seen.beat == beat and seen.rider != me))
}

// The chance that a rider who has just moved is left out, if the music stops after this beat.
fn risk_now(floor: Floor, rank: Size, edit rng: random.Rng) -> F64 {
  var losses = 0
  for _ in 0..imagined_endings {
    var ending = copy floor
    for other in rank + 1..floor.riders.size {
      ending = ending.after(other, imagined_move(ending, other, edit rng))
    }

    if dash.settle(ending).left_out == rank { losses += 1 }
  }

  F64(losses) / F64(imagined_endings)
}

fn imagined_move(floor: Floor, rank: Size, edit rng: random.Rng) -> Move {
  if not rng.chance(recklessness) { return toward_a_seat(floor, rank) }
  rng.choice(floor.legal_moves(rank)) else panic("there's always a move")
}

fn toward_a_seat(floor: Floor, rank: Size) -> Move {
  moves = floor.legal_moves(rank)
  moves.min_by(move => floor.after(rank, move).fewest_steps(rank))
    else panic("there's always a move")
}

// For each spot, the risk of being there on the next beat, and of the safest walk on from it.
// `odds` starts with the next beat.
fn later_risks(seats: [Seat], odds: [F64]) -> Map<Spot, F64> {
  chance = odds.first() else return Map.of(all_spots, spot => (spot, 0.0))
  turned = seats.map(seat => seat.turned())
  exposure = exposures(turned)
  beyond = later_risks(turned, odds[1..])
  Map.of(all_spots, spot => (spot, chance * exposure[spot] + least_risk(spot.neighbors(), beyond)))
}

fn least_risk(spots: [Spot], risks: Map<Spot, F64>) -> F64 {
  spots.map(spot => risks[spot]).min() else panic("there's always a move")
}

// For each spot, the share of the floor that's nearer to a seat, with ties counted as half. This
// stands in for the chance of losing on a beat when the others could be anywhere.
fn exposures(seats: [Seat]) -> Map<Spot, F64> {
  distances = all_spots.map(spot => spot.steps_to_nearest(seats, []))
  Map.of(all_spots, spot => {
    own = spot.steps_to_nearest(seats, [])
    halves = distances.count(steps => steps < own) + distances.count(steps => steps <= own)
    (spot, F64(halves) / F64(2 * distances.size))
  })
}
