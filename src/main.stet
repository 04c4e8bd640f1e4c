// The command, and then the claims about a whole run of it, which have to be in this file.
import cli
import io
import ./floor { Floor, Rider }
import ./game { Game }
import ./lineup { Lineup, RiderCount }
import ./narration
import ./rival
import ./round { Round, View }
import ./session

// Musical chairs on a carousel, against friends and computer riders.
data Options {
  riders: RiderCount?,  // riders in all: 5 by default, or 6 for six people
  seed: u64?,           // replay the game with this number
  people: Text?,        // two to six people who share this terminal, as in Mia,Tom
}

Options is cli.Cli { people as "--people NAMES" }

fn Options.lineup(self) -> Lineup {
  names = @people else return Lineup.alone(@riders)
  Lineup.named(names, @riders)
}

fn main() -> u8 {
  options = cli.read<Options>("carousel") catch e { return cli.report(e) }
  chosen = options.lineup() catch e { return cli.report(cli.invalid("carousel", e.message)) }
  seed = options.seed else u64(Random.below(1_000_000_000))
  session.play(chosen, seed) catch e {
    match e {
      session.Quit(_) => Console.print(narration.farewell)
      io.Error(reason) => return io.report(1, "carousel: {reason}")
    }
  }

  Console.print(narration.replay(chosen, seed))
  0
}

// --- Dealing ---

// A round is dealt once, so its stop can't be drawn again.
claim never uses Round.new except [Game.deal]
claim before Game.deal(_, _) { Game.deal.calls.size == Game.finish.calls.size }

// --- Computer riders and advice ---

// A computer rider's every move is the one that it chooses from its own view.
claim before Round.play(state, move) {
  if state.to_move is some(rank) and not state.floor.riders[rank].is_person() {
    move == rival.choose(state.view(rank))
  }
}

// Advice is the move that a computer rider chooses from a person's own view, so it's as private as
// their hints. It's never a move that they'd be refused.
claim before narration.advice(view, move) { is_persons_own(view) and move == rival.choose(view) }
claim before narration.advice(view, move) { view.floor.destination(view.rank, move) is not none }

// --- Secrecy ---

// While several people ride and the music plays, a person's hints are only read for their own open
// screen. So nothing else that's printed can depend on them.
claim before Round.view(state, rank) {
  if state.to_move is not none
      and state.floor.riders.get(rank) is some(rider)
      and rider.is_person() {
    may_show_hints(state.floor, rider)
  }
}

// Either nobody else is looking, or the latest screen is this person's and hasn't been hidden.
spec fn may_show_hints(floor: Floor, person: Rider) -> Bool {
  not floor.is_shared()
    or (last session.wait_for_show(owner, _) returned _ and owner == person and not is_all_hidden())
}

// Whispers and possible stops come from a person's own view. A turn that others watch has no hints.
claim before narration.whisper(view) { is_persons_own(view) }
claim before narration.prospects(view) { is_persons_own(view) }

claim before narration.turn(view) {
  if view.floor.is_shared() { is_public(view) } else { is_persons_own(view) }
}

spec fn is_persons_own(view: View) -> Bool {
  last Round.view(state, rank) returned seen
    and identical(seen, view)
    and state.floor.riders.get(rank) is some(rider)
    and rider.is_person()
    and may_show_hints(state.floor, rider)
}

spec fn is_public(view: View) -> Bool {
  last Round.public_view(_, _) returned seen and identical(seen, view)
}

// A private screen is hidden before the next screen, turn or move.
claim before session.wait_for_show(_, _) { is_all_hidden() }
claim before narration.turn(_) { is_all_hidden() }
claim before Round.play(_, _) { is_all_hidden() }

spec fn is_all_hidden() -> Bool {
  after session.wait_for_show(_, _) returned _ { session.hide called }
}

// --- The dash and the reveal ---

// The dash is told with the floor and the beat that it was settled on.
claim before narration.scramble(floor, beat, seating) {
  last Game.finish(_, state) returned settled
    and settled == seating
    and state.floor == floor
    and state.beat == beat
}

// The reveal gives a rider's own view of the round that has just ended.
claim before narration.knew(view) {
  last Round.view(state, _) returned seen
    and identical(seen, view)
    and state.to_move is none
    and last Game.finish(_, ended) returned _
    and identical(ended, state)
}
