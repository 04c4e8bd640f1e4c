// These tests play whole games through the real main.
import server/scenarios { run_command }
import ./carousel { Move }
import ./golden { check_golden }
import ./mia_and_tom { call_mia, call_tom, first_screens, mias_screen, mias_whisper }
import ./referee { referee }

pub fn with_tool(scene: fn()) { scenarios.run(main, autostart: false, scene) }

// Only the replay line, which comes last, may pass 79 columns.
fn fits_the_screen(output: Str) -> Bool {
  lines = output.lines()
  lines[..lines.size - 1].all(line => line.size < 80)
}

// Plays a whole game, by typing these lines over and over.
fn refereed(riders: Int, seed: u64, lines: [Text], people: [Text] = ["You"]) {
  typed = List.filled(300, copy lines).flat_map(each => each)
  names = if people.size > 1 { " --people {people.join(",")}" } else { "" }
  game = run_command("--riders {riders} --seed {seed}{names}", input: typed.join("\n"))
  expect (game.exit_code, game.stderr) == (0, "")
  expect fits_the_screen(game.stdout)
  referee(game.stdout, typed, riders, people)
}

test "a game alone ends with the reveal, and has no peek" with scenarios { check_golden("alone") }

test "people take the computer riders' initials, and one quits for everyone" with scenarios {
  check_golden("taken_initials")
}

test "advice can be asked for again, in any case and with spaces" with scenarios {
  check_golden("advice_repeated")
}

test "advice needn't be followed" with scenarios { check_golden("advice_ignored") }

test "advice is given on the way to a gap, at it and in it" with scenarios {
  check_golden("advice_at_a_gap")
}

test "advice between rounds just starts the next one" with scenarios {
  check_golden("advice_between_rounds")
}

test "the last person's advice is printed openly" with scenarios {
  check_golden("advice_for_last_person")
}

test "four ordinary names don't split the replay line" with scenarios {
  check_golden("long_replay")
}

test "advice keeps a certain seat, when the hints rule out every later beat" with scenarios {
  check_golden("certain_advice")
}

test "a computer rider keeps a certain seat on the last beat" with scenarios {
  check_golden("certain_rival")
}

test "private advice keeps a certain seat that's two steps away" with scenarios {
  check_golden("certain_in_private")
}

test "a computer rider crosses to a certain seat" with scenarios {
  check_golden("certain_crossing")
}

test "advice that's already certain stands, though it's last in the menu" with scenarios {
  check_golden("certain_already")
}

test "a tie's losers are named in order, though the first of them goes out" with scenarios {
  check_golden("tie_of_three")
}

test "a tie's losers are named in order, though a later one is seated sooner" with scenarios {
  check_golden("tie_of_four")
}

test "a whole game keeps the rules" with scenarios {
  riders = each(2..=6)
  seed = each(1..=6)
  lines: List<Text> = ["block", "in", "right", "cross", "r", "b", "out", "left"]
  with_tool(() => refereed(riders, u64(seed), lines))
}

test "any game keeps the rules" (riders: RiderCount, seed: u64, moves: [Move; 7]) with scenarios {
  // Wherever the player is, "in" or "right" is legal, so the game can't stall.
  lines = moves.map(move => "{move.word}") + ["a", "in", "advice", "right"]
  with_tool(() => refereed(riders, seed, lines))
}

// These have the longest and shortest names, a computer rider's name, and computer riders'
// initials.
const friends: List<Text> = ["Winifred", "Ada", "McKenzie", "Caroline", "Benjamin", "Q"]

test "a whole game of several people keeps the rules" with scenarios {
  set_time_limit(120s)
  (riders, people) = each((2, 2), (3, 2), (4, 3), (5, 4), (6, 2), (6, 5), (6, 6))
  seed = each(1..=2)
  lines: List<Text> = ["block", "in", "right", "peek", "cross", "show", "r", "b", "out", "left"]
  with_tool(() => refereed(riders, u64(seed), lines, friends[..people]))
}

test "any game of several people keeps the rules" (
  counts: [RiderCount; 2],
  seed: u64,
  moves: [Move; 7],
) with scenarios {
  set_time_limit(120s)
  lines = moves.map(move => "{move.word}") + ["in", "right", "p", "s", "left", "a", "s", "in"]
  people = friends[..min(counts[0], counts[1])]
  with_tool(() => refereed(max(counts[0], counts[1]), seed, lines, people))
}

test "a long list of unworried riders still fits the screen" with scenarios {
  lines: List<Text> = ["left", "left", "block", "block", "left", "left", "left", "in", "right"]
  with_tool(() => refereed(5, 4, lines))
}

test "nonsense, standing still and help don't use up a turn" with scenarios {
  with_tool(() => {
    output = run_command("--seed 7", input: "\nwait\nin\nhelp\né\n  LEFT \n").stdout
    expect output.count("That isn't a move") == 3
    expect output.count("You aren't in a gap") == 1
    expect output.count("THE RINGS") == 2
    expect output.count("You step left") == 1
    expect output.contains("--- Beat 2") and not output.contains("--- Beat 3")
  })
}

test "quitting and running out of input both end the game" with scenarios {
  with_tool(() => {
    quit = run_command("--seed 7", input: "quit\nleft\n")
    expect quit == run_command("--seed 7")
    expect quit.exit_code == 0
    expect quit.stdout.ends_with("carousel.\nTo ride this one again: --riders 5 --seed 7\n")
  })
}

test "the options that a game prints replay it" with scenarios {
  with_tool(() => {
    input = "right\n".repeat(50)
    first = run_command("", input: input)
    (_, some(options)) = first.stdout.cut_text("again: ") else panic("no options")
    expect run_command(options.trim(), input: input) == first
  })
}

test "however you play, a seed stops the music on the same beats" (seed: u64) with scenarios {
  with_tool(() => {
    steady = run_command("--seed {seed}", input: "right\n".repeat(50)).stdout
    blocking = run_command("--seed {seed}", input: "block\nin\nleft\n".repeat(50)).stdout
    stops = steady.lines().filter(line => line.starts_with("***"))
    expect stops.size == 4
    expect blocking.lines().filter(line => line.starts_with("***")) == stops
  })
}

test "options out of range are refused" with scenarios {
  options = each("--riders 1", "--riders 7", "--seed -1", "--seed x")
  with_tool(() => { expect run_command(options).exit_code == 2 })
}

test "you're told when a rival acts on your calm, and only after you've shown it" with scenarios {
  with_tool(() => {
    output = run_command("--seed 51", input: "right\nright\n").stdout
    (before, after) = output.cut_text("Cleo notices how calm you look")
    expect after is not none
    expect before.contains("You step right to outer 1, looking unworried about beat 3.")
  })
}

test "a bad list of people is refused, and the message says why" with scenarios {
  (options, why) = each(
    ("--people Mia,max", "same initial"),
    ("--riders 2 --people Mia,Tom,Zoe", "more people"),
    ("--people A,B,C,D,E,F,G", "more people"),
    ("--people Mia,you", "name You"),
    ("--people Mia,R2", "1 to 8 letters"),
    ("--people=", "1 to 8 letters"),
    ("--people Mia", "at least two"),
  )
  with_tool(() => {
    refused = run_command(options)
    expect (refused.exit_code, refused.stdout) == (2, "")
    expect refused.stderr.contains("--people") and refused.stderr.contains(why)
  })
}

const mias_advice = "In your place, a computer rider would step left to inner 3.\n"

test "advice is private while others ride, and the turn is then shown again" with scenarios {
  with_tool(() => {
    unadvised = first_screens("s\n\ns\n\n")
    (_, some(turn)) = unadvised.cut_text("--- Beat 1 ---\n") else panic("no turn")
    expect first_screens("s\n\ns\n\nadvice\na\n") == unadvised + call_mia.repeat(2)

    screen = mias_screen(mias_advice)
    expect first_screens("s\n\ns\n\na\nshow\n\n") == unadvised + screen + turn
    for ending in ["", "quit\nleft\n"] {
      expect first_screens("s\n\ns\n\na\nshow\n{ending}") == unadvised + screen
    }
  })
}

test "at any other question, advice is an answer like any other" with scenarios {
  answer = each("advice", "a")
  with_tool(() => {
    screen = mias_screen(mias_whisper)
    expect first_screens("{answer}\nshow\n{answer}\n") == call_mia + screen + call_tom

    round = "right\nright\nblock\nin\n"
    game = run_command("--riders 3 --seed 26", input: round + answer)
    expect game == run_command("--riders 3 --seed 26", input: "{round}\n")
    expect game.stdout.contains("=== Round 2")
  })
}

test "a replay line with long names stays on one line, and replays the game" with scenarios {
  with_tool(() => {
    input = "show\nright\n".repeat(20)
    people = "aaaaaaaa,bbbbbbbb,cccccccc,dddddddd,eeeeeeee,ffffffff"
    first = run_command("--seed 18446744073709551615 --people {people}", input: input)
    expect fits_the_screen(first.stdout)
    options =
      first.stdout.lines().last()?.strip_prefix("To ride this one again: ") else panic("no options")
    expect run_command(options, input: input) == first
  })
}

// A game's moves, stops and hints, in the words that are used for a person called Yo.
fn story(output: Str) -> List<Text> {
  renamed = output.replace("You step ", "Yo steps ").replace("You ", "Yo ")
  phrases = [
    " steps left", " steps right", " steps in", " steps out", "crosses", "blocks", "***", " knew ",
  ]
  renamed.lines().filter(line => phrases.any(phrase => line.contains(phrase))).map(line => "{line}")
}

const namesakes: List<Text> = ["Yo", "Ada", "Bram", "Cleo", "Dev", "Esme"]

// The word to type for the move that a line reports, if it reports one.
fn move_in(line: Str) -> Text? {
  if line.starts_with(" ") { return none }  // The menu is indented.
  match line.words().list() {
    [_, "step" | "steps", direction, ..] => direction
    [_, "cross" | "crosses", ..] => "cross"
    [_, "block" | "blocks", ..] => "block"
    else => none
  }
}

fn moves_by(people: [Text], lines: [Text]) -> List<Text> {
  lines.filter(line => people.has(line.cut(' ').0)).filter_map(line => move_in(line))
}

// What this many people type to make these moves. Each "show" that no screen needs is just a wrong
// answer.
fn typing(moves: [Text], people: Int, is_asking: Bool = false) -> Text {
  shows = "show\n".repeat(2 * people + 1)
  asking = if is_asking { "advice\nshow\nshow\n" } else { "" }
  moves.map(move => "{shows}{asking}{move}\n").join("") + shows
}

test "people take the places of You, Ada and so on" (riders: RiderCount, seed: u64) with scenarios {
  set_time_limit(120s)
  with_tool(() => {
    options = "--riders {riders} --seed {seed}"
    expected = story(run_command(options, input: "right\n".repeat(60)).stdout)
    for count in 2..=riders {
      people = namesakes[..count]
      input = typing(moves_by(people, expected), count)
      game = run_command("{options} --people {people.join(",")}", input: input)
      expect story(game.stdout) == expected
    }
  })
}

test "advice is the move that a computer rider made in that place" (riders: RiderCount, seed: u64)
    with scenarios {
  set_time_limit(120s)
  with_tool(() => {
    options = "--riders {riders} --seed {seed}"
    original = story(run_command(options, input: "right\n".repeat(60)).stdout)
    people = namesakes[..riders]
    input = typing(moves_by(people, original), riders, is_asking: true)
    output = run_command("{options} --people {people.join(",")}", input: input).stdout
    advised =
      output.lines().filter_map(line => line.strip_prefix("In your place, a computer rider would "))
    reports = original.filter(line => move_in(line) is not none)
    expect advised.size == reports.size
    for at, report in reports {
      if not report.starts_with("Yo ") { expect move_in("Ada {advised[at]}") == move_in(report) }
    }
  })
}

// All that's printed, apart from what comes between a question about a move and that move.
fn without_questions(output: Str) -> List<Text> {
  var kept = List<Text>(), is_asking = false
  for line in output.lines() {
    is_asking = line.contains(" move? (") or (is_asking and move_in(line) is none)
    if not is_asking { kept.push(line) }
  }

  kept
}

test "asking for advice changes nothing in the game" (
  riders: RiderCount,
  seed: u64,
  moves: [Move; 7],
) with scenarios {
  set_time_limit(120s)
  words =
    List.filled(200, moves.map(move => "{move.word}") + ["in", "right"]).flat_map(each => each)
  with_tool(() => {
    for count in [1, 2, Int(riders)] {
      names = if count > 1 { " --people {friends[..count].join(",")}" } else { "" }
      options = "--riders {riders} --seed {seed}{names}"
      plain = run_command(options, input: typing(words, count)).stdout
      advised = run_command(options, input: typing(words, count, is_asking: true)).stdout
      expect advised.contains("In your place") and advised.contains("as the last rider left!")
      expect without_questions(advised) == without_questions(plain)
    }
  })
}
