// These tests play whole games through the real main.
import server/scenarios { run_command }
import ./carousel { Move }
import ./golden { check_golden }
import ./layouts { friends }
import ./referee { referee }

pub fn with_tool(scene: fn()) { scenarios.run(main, autostart: false, scene) }

// Only the replay line, which comes last, may pass 79 columns.
fn fits_the_screen(output: Str) -> Bool {
  lines = output.lines()
  lines[..lines.size - 1].all(line => line.size < 80)
}

// Plays a whole game, by typing these lines over and over.
fn refereed(riders: Int, seed: u64, lines: [Text], people: [Text] = ["You"]) {
  typed = List.filled(300, copy lines).flat_map(each => each)
  names = if people.size > 1 { " --people {people.join(",")}" } else { "" }
  game = run_command("--riders {riders} --seed {seed}{names}", input: typed.join("\n"))
  expect (game.exit_code, game.stderr) == (0, "")
  expect fits_the_screen(game.stdout)
  referee(game.stdout, typed, riders, people)
}

test "a game alone ends with the reveal, and has no peek" with scenarios { check_golden("alone") }

test "people take the computer riders' initials, and one quits for everyone" with scenarios {
  check_golden("taken_initials")
}

test "four ordinary names don't split the replay line" with scenarios {
  check_golden("long_replay")
}

test "a tie's losers are named in order, though the first of them goes out" with scenarios {
  check_golden("tie_of_three")
}

test "a tie's losers are named in order, though a later one is seated sooner" with scenarios {
  check_golden("tie_of_four")
}

test "a whole game keeps the rules" with scenarios {
  riders = each(2..=6)
  seed = each(1..=6)
  lines: List<Text> = ["block", "in", "right", "cross", "r", "b", "out", "left"]
  with_tool(() => refereed(riders, u64(seed), lines))
}

test "any game keeps the rules" (riders: RiderCount, seed: u64, moves: [Move; 7]) with scenarios {
  // Wherever the player is, "in" or "right" is legal, so the game can't stall.
  lines = moves.map(move => "{move.word}") + ["a", "in", "advice", "right"]
  with_tool(() => refereed(riders, seed, lines))
}

test "a whole game of several people keeps the rules" with scenarios {
  set_time_limit(120s)
  (riders, people) = each((2, 2), (3, 2), (4, 3), (5, 4), (6, 2), (6, 5), (6, 6))
  seed = each(1..=2)
  lines: List<Text> = ["block", "in", "right", "peek", "cross", "show", "r", "b", "out", "left"]
  with_tool(() => refereed(riders, u64(seed), lines, friends[..people]))
}

test "any game of several people keeps the rules" (
  counts: [RiderCount; 2],
  seed: u64,
  moves: [Move; 7],
) with scenarios {
  set_time_limit(120s)
  lines = moves.map(move => "{move.word}") + ["in", "right", "p", "s", "left", "a", "s", "in"]
  people = friends[..min(counts[0], counts[1])]
  with_tool(() => refereed(max(counts[0], counts[1]), seed, lines, people))
}

test "a long list of unworried riders still fits the screen" with scenarios {
  lines: List<Text> = ["left", "left", "block", "block", "left", "left", "left", "in", "right"]
  with_tool(() => refereed(5, 4, lines))
}

test "nonsense, standing still and help don't use up a turn" with scenarios {
  with_tool(() => {
    output = run_command("--seed 7", input: "\nwait\nin\nhelp\né\n  LEFT \n").stdout
    expect output.count("That isn't a move") == 3
    expect output.count("You aren't in a gap") == 1
    expect output.count("THE RINGS") == 2
    expect output.count("You step left") == 1
    expect output.contains("--- Beat 2") and not output.contains("--- Beat 3")
  })
}

test "quitting and running out of input both end the game" with scenarios {
  with_tool(() => {
    quit = run_command("--seed 7", input: "quit\nleft\n")
    expect quit == run_command("--seed 7")
    expect quit.exit_code == 0
    expect quit.stdout.ends_with("carousel.\nTo ride this one again: --riders 5 --seed 7\n")
  })
}

test "the options that a game prints replay it" with scenarios {
  with_tool(() => {
    input = "right\n".repeat(50)
    first = run_command("", input: input)
    (_, some(options)) = first.stdout.cut_text("again: ") else panic("no options")
    expect run_command(options.trim(), input: input) == first
  })
}

test "however you play, a seed stops the music on the same beats" (seed: u64) with scenarios {
  with_tool(() => {
    steady = run_command("--seed {seed}", input: "right\n".repeat(50)).stdout
    blocking = run_command("--seed {seed}", input: "block\nin\nleft\n".repeat(50)).stdout
    stops = steady.lines().filter(line => line.starts_with("***"))
    expect stops.size == 4
    expect blocking.lines().filter(line => line.starts_with("***")) == stops
  })
}

test "options out of range are refused" with scenarios {
  options = each("--riders 1", "--riders 7", "--seed -1", "--seed x")
  with_tool(() => { expect run_command(options).exit_code == 2 })
}

test "you're told when a rival acts on your calm, and only after you've shown it" with scenarios {
  with_tool(() => {
    output = run_command("--seed 51", input: "right\nright\n").stdout
    (before, after) = output.cut_text("Cleo notices how calm you look")
    expect after is not none
    expect before.contains("You step right to outer 1, looking unworried about beat 3.")
  })
}

test "a bad list of people is refused, and the message says why" with scenarios {
  (options, why) = each(
    ("--people Mia,max", "same initial"),
    ("--riders 2 --people Mia,Tom,Zoe", "more people"),
    ("--people A,B,C,D,E,F,G", "more people"),
    ("--people Mia,you", "name You"),
    ("--people Mia,R2", "1 to 8 letters"),
    ("--people=", "1 to 8 letters"),
    ("--people Mia", "at least two"),
  )
  with_tool(() => {
    refused = run_command(options)
    expect (refused.exit_code, refused.stdout) == (2, "")
    expect refused.stderr.contains("--people") and refused.stderr.contains(why)
  })
}

test "a replay line with long names stays on one line, and replays the game" with scenarios {
  with_tool(() => {
    input = "show\nright\n".repeat(20)
    people = "aaaaaaaa,bbbbbbbb,cccccccc,dddddddd,eeeeeeee,ffffffff"
    first = run_command("--seed 18446744073709551615 --people {people}", input: input)
    expect fits_the_screen(first.stdout)
    options =
      first.stdout.lines().last()?.strip_prefix("To ride this one again: ") else panic("no options")
    expect run_command(options, input: input) == first
  })
}
