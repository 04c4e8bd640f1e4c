// Plays a game with the people at the terminal, a line at a time.
import io
import random
import ./carousel { Move }
import ./floor { Rider }
import ./game { Game }
import ./lineup { Lineup }
import ./narration
import ./rival
import ./round { Round, View }

const min_hiding_lines = 100

// Someone typed "quit", or the input ended.
pub type Quit {}

// Where answers come from, and what to print when one is "help".
type Prompter { input: io.Reader, help: Text }

// What a person is told that depends on their hints, and so could give them away.
type Secret = hints | peek | advice

pub fn play(lineup: Lineup, seed: u64) {
  // Unless someone quits, rounds are played until one rider remains, and each has its reveal.
  claim if succeeds { Game.finish.calls.size == lineup.riders.size - 1 }
  claim if succeeds { reveal_hints.calls.size == lineup.riders.size - 1 }

  // Every secret goes by way of `confide`, which decides who may see it.
  claim never uses show except [confide]

  // Rivals may be said to notice any of the people.
  claim before rival_move(_, people) { people == lineup.people() }

  var game = Game.new(lineup), rng = random.new(seed)
  var prompter = Prompter { input: io.stdin(), help: narration.rules(lineup) }
  print_lines([narration.title, "", prompter.help.trim_end()])
  for number in 1..lineup.riders.size {
    // No screen is left open between rounds. The prover can find this, but only by a long search.
    invariant after wait_for_show(_, _) returned _ { hide called }

    if number > 1 {
      _ = ask(narration.offer_round(number, game.riders), edit prompter)
    }

    var round = game.deal(edit rng)
    print_lines(["", narration.round_title(number, round.floor)])
    give_hints(round, lineup.people(), edit prompter)
    play_music(edit round, lineup.people(), edit prompter)
    print_lines(narration.scramble(round.floor, round.beat, game.finish(round)))
    reveal_hints(round)
    Console.print("")
  }

  Console.print(narration.victory(game.winner() else panic("one rider leaves each round")))
}

fn give_hints(round: Round, people: [Rider], edit prompter: Prompter) {
  proved require every person in people { person.is_person() }
  claim after wait_for_show(_, _) returned _ { hide called }

  for person in people {
    rank = round.floor.riders.find(person) else continue
    _ = confide(:hints, round, rank, edit prompter)
  }
}

// The only way to tell a person a secret. It goes on their private screen while other people ride,
// and is otherwise printed openly. Returns whether it took a private screen.
fn confide(secret: Secret, round: Round, rank: Size, edit prompter: Prompter) -> Bool {
  proved require round.floor.riders.get(rank) is some(owner) and owner.is_person()
  claim after wait_for_show(_, _) returned _ { hide called }

  is_private = round.floor.is_shared()
  if is_private {
    show_privately(secret, round, rank, edit prompter)
  } else {
    show(secret, round.view(rank))
  }

  is_private
}

// What a person's turn may be worked out from. Turns are printed openly, so while other people ride
// it has no hints.
fn open_view(round: Round, rank: Size) -> View {
  if round.floor.is_shared() { round.public_view(rank) } else { round.view(rank) }
}

fn show(secret: Secret, view: View) {
  match secret {
    :hints => Console.print(narration.whisper(view))
    :peek => print_lines([narration.whisper(view), narration.prospects(view)])
    :advice => Console.print(narration.advice(view, rival.choose(view)))
  }
}

fn show_privately(secret: Secret, round: Round, rank: Size, edit prompter: Prompter) {
  proved require round.floor.riders.get(rank) is some(owner) and owner.is_person()

  // Hints and advice are hidden again even if someone quits, or the input ends or can't be read.
  claim after wait_for_show(_, _) returned _ { hide called }
  claim after narration.whisper(_) returned _ { hide called }
  claim after narration.advice(_, _) returned _ { hide called }

  wait_for_show(round.floor.riders[rank], edit prompter)
  show(secret, round.view(rank))
  _ = ask(narration.offer_to_hide, edit prompter) catch e {
    hide()
    fail e
  }

  hide()
}

fn wait_for_show(owner: Rider, edit prompter: Prompter) {
  claim if succeeds {
    last ask(_, _) returned answer and (answer == "show" or answer == "s")
  }

  while not means(ask(narration.look_away(owner), edit prompter), "show") {}
}

fn hide() {
  // There's an empty line for each row that the terminal has now, and never fewer than 100.
  claim last Terminal.size(stream) returned size
    and stream == :output
    and Console.print.calls.size == if size is :ok(_, rows) and rows > 100 { rows } else { 100 }
  claim before Console.print(line) { line.is_empty() }

  height = if Terminal.size(:output) is :ok(_, rows) { rows } else { 0 }
  for _ in 0..max(height, min_hiding_lines) { Console.print("") }
}

fn play_music(edit round: Round, people: [Rider], edit prompter: Prompter) {
  claim is_permutation(round.floor.riders, old round.floor.riders)
  claim if succeeds { round.to_move is none }
  claim after wait_for_show(_, _) returned _ { hide called }

  // The music stops on the beat that was fixed beforehand.
  claim if succeeds { (old round).stops_on(round.beat) }

  while round.to_move is some(rank) {
    view = round.public_view(rank)
    if rank == 0 { print_lines(["", narration.beat_title(view.beat)]) }
    move = if view.floor.riders[rank].is_person() {
      ask_move(round, rank, edit prompter)
    } else {
      rival_move(round.view(rank), people)
    }

    round.play(move)
    Console.print(narration.moved(view.floor, rank, move, round.tells[view.tells.size..]))
  }
}

fn reveal_hints(round: Round) {
  // Every rider gets one line, in the order for ties.
  claim narration.knew.calls.size == round.floor.riders.size
  claim before narration.knew(view) { view.rank == narration.knew.calls.size }

  // Each line is from this round. It saves main's claim about the reveal a long search.
  claim before narration.knew(view) {
    last Round.view(state, _) returned seen and identical(seen, view) and identical(state, round)
  }

  for rank in 0..round.floor.riders.size { Console.print(narration.knew(round.view(rank))) }
}

fn rival_move(view: View, people: [Rider]) -> Move {
  // A rival is said to change course for just those people without whose tells it would have moved
  // otherwise.
  claim narration.swayed.calls.size == people.count(person => rival.is_swayed_by(person, view))
  claim every person in people {
    (narration.swayed(view.floor.riders[view.rank], person) called)
      == rival.is_swayed_by(person, view)
  }

  for person in people {
    if rival.is_swayed_by(person, view) {
      Console.print(narration.swayed(view.floor.riders[view.rank], person))
    }
  }

  rival.choose(view)
}

fn ask_move(round: Round, rank: Size, edit prompter: Prompter) -> Move {
  proved require round.floor.riders.get(rank) is some(mover) and mover.is_person()
  proved require round.to_move == rank
  claim if succeeds { round.floor.destination(rank, result) is not none }

  // Advice is for the mover, as the round stands now. Only a move that they type ends their turn.
  claim before narration.advice(seen, _) { identical(seen, round.view(rank)) }
  claim if succeeds {
    last ask(_, _) returned answer and (answer == result.word or answer == result.word[..1])
  }

  view = open_view(round, rank)
  print_lines(narration.turn(view))
  loop {
    invariant after wait_for_show(_, _) returned _ { hide called }

    answer = ask(narration.question(view), edit prompter)
    if secret_named(answer, view) is some(secret) {
      // Hiding a private screen clears away the turn as well.
      was_private = confide(secret, round, rank, edit prompter)
      if was_private { print_lines(narration.turn(view)) }
    } else if Move.all.first_where(move => means(answer, move.word)) is some(named) {
      if view.floor.destination(view.rank, named) is not none { return named }
      Console.print(narration.refusal(view.floor.spots[view.rank], named))
    } else {
      Console.print(narration.not_a_move)
    }
  }
}

fn secret_named(answer: Str, view: View) -> Secret? {
  if means(answer, "advice") { return :advice }
  if means(answer, "peek") and narration.offers_peek(view) { :peek } else { none }
}

// Returns the next answer that isn't "help" or "quit", in lower case.
fn ask(question: Str, edit prompter: Prompter) -> Text {
  loop {
    Console.print(question)
    line = prompter.input.read_line() else fail Quit {}
    answer = line.utf8_lossy().trim().lower_ascii()
    if means(answer, "quit") { fail Quit {} }
    if not means(answer, "help") { return answer }
    Console.print(prompter.help)
  }
}

fn means(answer: Str, word: Str) -> Bool { answer == word or answer == word.first_bytes(1) }

fn print_lines(lines: [Text]) {
  for line in lines { Console.print(line) }
}
