// These tests play whole games through the real main.
import server/scenarios { run_command }
import ./carousel { Move }
import ./referee { referee }

fn with_tool(scene: fn()) { scenarios.run(main, autostart: false, scene) }

// Plays a whole game, by typing these lines over and over.
fn refereed(riders: Int, seed: u64, lines: [Text]) {
  typed = List.filled(300, copy lines).flat_map(each => each)
  game = run_command("--riders {riders} --seed {seed}", input: typed.join("\n"))
  expect (game.exit_code, game.stderr) == (0, "")
  expect game.stdout.lines().all(line => line.size < 80)
  referee(game.stdout, typed, riders)
}

// Plays a game whose exact wording the owner gave.
fn worded(options: Str, input: Str, expected: Str) {
  with_tool(() => {
    game = run_command(options, input: input)
    expect (game.exit_code, game.stderr) == (0, "")
    expect game.stdout == expected
  })
}

const alone: Str = embed "golden/alone.txt"

test "a game alone ends with the reveal, and has no peek" with scenarios {
  worded("--riders 2 --seed 1", "peek\nright\nleft\nleft\n", alone)
}

test "a whole game keeps the rules" with scenarios {
  riders = each(2..=6)
  seed = each(1..=6)
  lines: List<Text> = ["block", "in", "right", "cross", "r", "b", "out", "left"]
  with_tool(() => refereed(riders, u64(seed), lines))
}

test "any game keeps the rules" (riders: RiderCount, seed: u64, moves: [Move; 7]) with scenarios {
  // Wherever the player is, one of the last two is legal, so the game can't stall.
  lines = moves.map(move => "{move.word}") + ["in", "right"]
  with_tool(() => refereed(riders, seed, lines))
}

test "a long list of unworried riders still fits the screen" with scenarios {
  lines: List<Text> = ["left", "left", "block", "block", "left", "left", "left", "in", "right"]
  with_tool(() => refereed(5, 4, lines))
}

test "nonsense, standing still and help don't use up a turn" with scenarios {
  with_tool(() => {
    output = run_command("--seed 7", input: "\nwait\nin\nhelp\né\n  LEFT \n").stdout
    expect output.count("That isn't a move") == 3
    expect output.count("You aren't in a gap") == 1
    expect output.count("THE RINGS") == 2
    expect output.count("You step left") == 1
    expect output.contains("--- Beat 2") and not output.contains("--- Beat 3")
  })
}

test "quitting and running out of input both end the game" with scenarios {
  with_tool(() => {
    quit = run_command("--seed 7", input: "quit\nleft\n")
    expect quit == run_command("--seed 7")
    expect quit.exit_code == 0
    expect quit.stdout.ends_with("carousel.\nTo ride this one again: --riders 5 --seed 7\n")
  })
}

test "the options that a game prints replay it" with scenarios {
  with_tool(() => {
    input = "right\n".repeat(50)
    first = run_command("", input: input)
    (_, some(options)) = first.stdout.cut_text("again: ") else panic("no options")
    expect run_command(options.trim(), input: input) == first
  })
}

test "however you play, a seed stops the music on the same beats" (seed: u64) with scenarios {
  with_tool(() => {
    steady = run_command("--seed {seed}", input: "right\n".repeat(50)).stdout
    blocking = run_command("--seed {seed}", input: "block\nin\nleft\n".repeat(50)).stdout
    stops = steady.lines().filter(line => line.starts_with("***"))
    expect stops.size == 4
    expect blocking.lines().filter(line => line.starts_with("***")) == stops
  })
}

test "options out of range are refused" with scenarios {
  options = each("--riders 1", "--riders 7", "--seed -1", "--seed x")
  with_tool(() => { expect run_command(options).exit_code == 2 })
}

test "you're told when a rival acts on your calm, and only after you've shown it" with scenarios {
  with_tool(() => {
    output = run_command("--seed 51", input: "right\nright\n").stdout
    (before, after) = output.cut_text("Cleo notices how calm you look")
    expect after is not none
    expect before.contains("You step right to outer 1, looking unworried about beat 3.")
  })
}
