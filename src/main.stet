import cli
import io
import ./game { RiderCount }
import ./session

// Musical chairs on a carousel, against computer riders.
data Options {
  riders: RiderCount = 5,  // how many ride, including you
  seed: u64?,              // replay the game with this number
}

Options is cli.Cli

fn main() -> u8 {
  options = cli.read<Options>("carousel") catch e { return cli.report(e) }
  seed = options.seed else u64(Random.below(1_000_000_000))
  session.play(options.riders, seed) catch e {
    match e {
      session.Quit(_) => Console.print("You step off the carousel.")
      io.Error(reason) => return io.report(1, "carousel: {reason}")
    }
  }

  Console.print("To ride this one again: --riders {options.riders} --seed {seed}")
  0
}
