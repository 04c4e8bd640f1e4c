import cli
import io
import ./game { Game }
import ./lineup { Lineup, RiderCount }
import ./narration
import ./rival
import ./round { Round, View }
import ./session

// A computer rider's every move is the one that it chooses from its own view.
claim before Round.play(state, move) {
  if state.to_move is some(rank) and state.floor.riders[rank] != :you {
    move == rival.choose(state.view(rank))
  }
}

// The whisper and each turn's prospects come from the player's own view.
claim before narration.whisper(view) { is_players_own(view) }
claim before narration.turn(view) { is_players_own(view) }

spec fn is_players_own(view: View) -> Bool {
  last Round.view(state, rank) returned seen
    and identical(seen, view)
    and state.floor.riders.get(rank) == :you
}

// A round is dealt once, so its stop can't be drawn again.
claim never uses Round.new except [Game.deal]
claim before Game.deal(_, _) { Game.deal.calls.size == Game.finish.calls.size }

// The dash is told with the floor and the beat that it was settled on.
claim before narration.scramble(floor, beat, seating) {
  last Game.finish(_, state) returned settled
    and settled == seating
    and state.floor == floor
    and state.beat == beat
}

// Musical chairs on a carousel, against computer riders.
data Options {
  riders: RiderCount = 5,  // how many ride, including you
  seed: u64?,              // replay the game with this number
}

Options is cli.Cli

fn main() -> u8 {
  options = cli.read<Options>("carousel") catch e { return cli.report(e) }
  seed = options.seed else u64(Random.below(1_000_000_000))
  session.play(Lineup.alone(options.riders), seed) catch e {
    match e {
      session.Quit(_) => Console.print("You step off the carousel.")
      io.Error(reason) => return io.report(1, "carousel: {reason}")
    }
  }

  Console.print("To ride this one again: --riders {options.riders} --seed {seed}")
  0
}
