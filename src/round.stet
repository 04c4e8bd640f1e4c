// One round, from the first beat until the music stops. Only this module can read the stopping
// beat.
import random
import ./carousel { Move }
import ./floor { Floor, Rider }
import ./tell { Tell }

pub const first_stop = 3
pub const last_stop = 10
pub const hints_each = 3
pub type Beat = Int where 1 <= it <= last_stop

pub type Round {
  pub readonly floor: Floor,
  pub readonly beat: Beat,
  pub readonly to_move: Size?,     // A rank, or none once the music has stopped.
  pub readonly tells: List<Tell>,  // Oldest first, with no repeats.
  stop: Beat,
  hints: Map<Rider, List<Int>>,  // The beats that each rider was told are safe.
}
  claim if @to_move is some(rank) { rank < @floor.riders.size }

  // Every rider has hints, and every hint is true.
  claim every rider in @floor.riders { @hints.has(rider) }
  claim every _, hand in @hints { is_full_hand(hand) and not hand.has(@stop) }

  // The music stops on the stopping beat, neither before nor after.
  claim first_stop <= @stop and @beat <= @stop
  claim if @to_move is none { @beat == @stop }

  // Once a round is dealt, nothing changes its stopping beat or its hints.
  claim every method { @stop == old @stop and @hints == old @hints }

// Three different beats, none of which everyone knows to be safe anyway.
spec fn is_full_hand(hand: [Int]) -> Bool {
  hand.size == 3 and hand.all_distinct(beat => beat) and every beat in hand { 3 <= beat <= 10 }
}

// For other modules' claims. No code can call it.
pub spec fn Round.stops_on(self, beat: Int) -> Bool { @stop == beat }

// Fixes the stopping beat, and deals each rider's hints from the other beats.
pub fn Round.new(take floor: Floor, edit rng: random.Rng) -> Round {
  claim result.floor == old floor and result.beat == 1 and result.to_move == 0
  claim result.tells.is_empty()

  stop = rng.between(first_stop, last_stop)
  var hints = Map<Rider, List<Int>>()
  for rider in floor.riders { hints[rider] = deal_hand(stop, edit rng) }

  Round { floor, beat: 1, to_move: 0, tells: [], stop, hints }
}

fn deal_hand(stop: Int, edit rng: random.Rng) -> List<Int> {
  claim is_full_hand(result) and not result.has(stop)

  possible = List.filled_by(last_stop - first_stop + 1, index => first_stop + index)
  safe = possible.filter(beat => beat != stop)
  rng.sample(safe, hints_each).sorted()
}

// All that one rider knows.
pub data View { floor: Floor, beat: Beat, rank: Size, hints: List<Int>, tells: List<Tell> = [] }

pub fn Round.view(self, rank: Size) -> View {
  require rank < @floor.riders.size

  claim result.floor == @floor and result.beat == @beat and result.tells == @tells
  claim result.rank == rank and result.hints == @hints[@floor.riders[rank]]

  // The music never stops on a beat that this rider was told is safe.
  claim not result.hints.has(@stop)
  claim if @to_move is none { not result.hints.has(result.beat) }

  View { floor: @floor, beat: @beat, rank, hints: @hints[@floor.riders[rank]], tells: @tells }
}

// What everyone knows, from where this rider stands. It has no hints.
pub fn Round.public_view(self, rank: Size) -> View {
  require rank < @floor.riders.size
  claim result == View { floor: @floor, beat: @beat, rank, hints: [], tells: @tells }

  View { floor: @floor, beat: @beat, rank, hints: [], tells: @tells }
}

// A view is the same whatever the stopping beat is, and whatever the others were told.
pub proof fn view_keeps_secrets(a: Round, b: Round, rank: Size) {
  require a.floor == b.floor, a.beat == b.beat, a.tells == b.tells, rank < a.floor.riders.size
  require a.hints.get(a.floor.riders[rank]) == b.hints.get(a.floor.riders[rank])
  claim a.view(rank) == b.view(rank)
}

// Whether the music may still stop on the given beat, going by this rider's hints.
pub fn View.may_stop_on(self, beat: Int) -> Bool {
  max(@beat, first_stop) <= beat <= last_stop and not @hints.has(beat)
}

pub fn View.possible_stops(self) -> List<Int> {
  claim every beat: Int {
    result.has(beat) == (3 <= beat <= 10 and beat >= @beat and not @hints.has(beat))
  }

  remaining = List.filled_by(last_stop - @beat + 1, ahead => @beat + ahead)

  // No beat from here on is missed. The prover can find this, but only by a long search.
  prove every beat in @beat..=last_stop { remaining[beat - @beat] == beat }
  remaining.filter(beat => @may_stop_on(beat))
}

pub fn View.knows_the_stop(self) -> Bool {
  claim result == knows_the_stop_spec(self)

  @possible_stops() == [@beat]
}

// A rider's own hints leave this beat as the only one on which the music can stop. The first and
// last stops, 3 and 10, are written out, so that this shares nothing with the code.
pub spec fn knows_the_stop_spec(view: View) -> Bool {
  every beat in view.beat..=10 {
    (beat >= 3 and not view.hints.has(beat)) == (beat == view.beat)
  }
}

// The real stop is always among a rider's possible stops.
pub proof fn the_stop_is_never_ruled_out(round: Round, rank: Size, stop: Int) {
  require rank < round.floor.riders.size, round.stops_on(stop)
  claim round.view(rank).possible_stops().has(stop)
}

// Makes the next rider's move. After the last rider's, the music stops or the rings turn.
pub fn Round.play(edit self, move: Move) {
  proved require @to_move is some(mover) and @floor.destination(mover, move) is not none
  claim is_permutation(@floor.riders, old @floor.riders)

  // Every rider gets one turn on every beat, and has to move.
  claim if old @to_move is some(mover) {
    moved = (old @floor).after(mover, move)
    if mover + 1 < moved.riders.size {
      @floor == moved and @to_move == mover + 1 and @beat == old @beat
    } else if old @beat == @stop {
      @floor == moved and @to_move is none
    } else {
      @floor == moved.next_beat() and @to_move == 0 and @beat == old @beat + 1
    }
  }

  // Tells come only from what everyone can see, so they can't leak the stop or a hint.
  claim if old @to_move is some(mover) {
    @tells == remembered(old @tells, tell.given_by(old @floor, old @beat, mover, move))
  }

  rank = @to_move else panic("the music is playing")
  @tells = remembered(@tells, tell.given_by(@floor, @beat, rank, move))

  var floor = @floor.after(rank, move)
  if rank + 1 < floor.riders.size {
    @to_move = rank + 1
  } else if @beat == @stop {
    @to_move = none
  } else {
    floor = floor.next_beat()
    @beat += 1
    @to_move = 0
  }

  @floor = floor
}

// Adds the tells that are new, and about a beat on which the music may stop.
fn remembered(known: [Tell], given: [Tell]) -> List<Tell> {
  var tells = copy known
  for seen in given {
    if first_stop <= seen.beat <= last_stop { _ = tells.push_unique(seen) }
  }

  tells
}
