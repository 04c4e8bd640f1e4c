import cli
import io
import ./game { Game }
import ./lineup { Lineup, RiderCount }
import ./narration
import ./rival
import ./round { Round, View }
import ./session

// A computer rider's every move is the one that it chooses from its own view.
claim before Round.play(state, move) {
  if state.to_move is some(rank) and not state.floor.riders[rank].is_person() {
    move == rival.choose(state.view(rank))
  }
}

// The whisper and each turn's prospects come from the player's own view.
claim before narration.whisper(view) { is_players_own(view) }
claim before narration.turn(view) { is_players_own(view) }

spec fn is_players_own(view: View) -> Bool {
  last Round.view(state, rank) returned seen
    and identical(seen, view)
    and state.floor.riders.get(rank) == :you
}

// A round is dealt once, so its stop can't be drawn again.
claim never uses Round.new except [Game.deal]
claim before Game.deal(_, _) { Game.deal.calls.size == Game.finish.calls.size }

// The dash is told with the floor and the beat that it was settled on.
claim before narration.scramble(floor, beat, seating) {
  last Game.finish(_, state) returned settled
    and settled == seating
    and state.floor == floor
    and state.beat == beat
}

// Musical chairs on a carousel, against friends and computer riders.
data Options {
  riders: RiderCount?,  // how many ride in all: five by default, or six for six people
  seed: u64?,           // replay the game with this number
  people: Text?,        // two to six people who share this terminal, as in Mia,Tom
}

Options is cli.Cli { people as "--people NAMES" }

fn Options.lineup(self) -> Lineup {
  names = @people else return Lineup.alone(@riders)
  Lineup.named(names, @riders)
}

fn main() -> u8 {
  options = cli.read<Options>("carousel") catch e { return cli.report(e) }
  chosen = options.lineup() catch e { return cli.report(cli.invalid("carousel", e.message)) }
  seed = options.seed else u64(Random.below(1_000_000_000))
  session.play(chosen, seed) catch e {
    match e {
      session.Quit(_) => Console.print("You step off the carousel.")
      io.Error(reason) => return io.report(1, "carousel: {reason}")
    }
  }

  for line in narration.replay(chosen, seed) { Console.print(line) }
  0
}
