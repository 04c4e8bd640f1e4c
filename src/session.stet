// Plays a game with the person at the terminal, a line at a time.
import io
import random
import ./carousel { Move }
import ./game { Game }
import ./lineup { Lineup }
import ./narration
import ./rival
import ./round { Round, View }

const help: Str = embed "help.txt"

// The player typed "quit", or their input ended.
pub type Quit {}

pub fn play(lineup: Lineup, seed: u64) {
  // Unless the player quits, rounds are played until one rider remains.
  claim if succeeds { Game.finish.calls.size == lineup.riders.size - 1 }

  var game = Game.new(lineup), rng = random.new(seed), input = io.stdin()
  print_lines(["MUSICAL CAROUSEL SEATS", "", help.trim_end()])
  for number in 1..lineup.riders.size {
    if number > 1 {
      verb = if game.riders.has(:you) { "play" } else { "watch" }
      _ = ask("Press Enter to {verb} round {number}, or type quit.", edit input)
    }

    var round = game.deal(edit rng)
    print_lines(["", narration.round_title(number, round.floor)])
    play_music(edit round, edit input)
    print_lines(narration.scramble(round.floor, round.beat, game.finish(round)))
    reveal_hints(round)
    Console.print("")
  }

  Console.print(narration.victory(game.winner() else panic("one rider leaves each round")))
}

fn play_music(edit round: Round, edit input: io.Reader) {
  claim is_permutation(round.floor.riders, old round.floor.riders)
  claim if succeeds { round.to_move is none }

  // The music stops on the beat that was fixed beforehand.
  claim if succeeds { (old round).stops_on(round.beat) }

  if round.floor.riders.find(:you) is some(rank) {
    Console.print(narration.whisper(round.view(rank)))
  }

  while round.to_move is some(rank) {
    view = round.view(rank)
    if rank == 0 { print_lines(["", "--- Beat {view.beat} ---"]) }
    move = if view.floor.riders[rank] is :you {
      ask_move(view, edit input)
    } else {
      rival_move(view)
    }

    round.play(move)
    Console.print(narration.moved(view.floor, rank, move, round.tells[view.tells.size..]))
  }
}

fn reveal_hints(round: Round) {
  for rank in 0..round.floor.riders.size { Console.print(narration.knew(round.view(rank))) }
}

fn rival_move(view: View) -> Move {
  // A rival is said to change course exactly when it would have moved otherwise without your tells.
  claim (narration.swayed.calls.size == 1) == rival.is_swayed_by(:you, view)

  if rival.is_swayed_by(:you, view) {
    Console.print(narration.swayed(view.floor.riders[view.rank], :you))
  }

  rival.choose(view)
}

fn ask_move(view: View, edit input: io.Reader) -> Move {
  claim if succeeds { view.floor.destination(view.rank, result) is not none }

  print_lines(narration.turn(view))
  loop {
    answer = ask(narration.question(view), edit input)
    named = Move.all.first_where(move => means(answer, move.word)) else {
      Console.print("That isn't a move, and you can't stand still.")
      continue
    }

    if view.floor.destination(view.rank, named) is not none { return named }
    Console.print(narration.refusal(view.floor.spots[view.rank], named))
  }
}

// Returns the next answer that isn't "help" or "quit", in lower case.
fn ask(question: Str, edit input: io.Reader) -> Text {
  loop {
    Console.print(question)
    line = input.read_line() else fail Quit {}
    answer = line.utf8_lossy().trim().lower_ascii()
    if means(answer, "quit") { fail Quit {} }
    if not means(answer, "help") { return answer }
    Console.print(help)
  }
}

fn means(answer: Str, word: Str) -> Bool { answer == word or answer == word.first_bytes(1) }

fn print_lines(lines: [Text]) {
  for line in lines { Console.print(line) }
}
