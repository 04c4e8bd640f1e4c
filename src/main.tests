// These tests play whole games through the real main.
import server/scenarios { run_command }

fn with_tool(scene: fn()) { scenarios.run(main, autostart: false, scene) }

// Checks a game's rules from nothing but what it printed.
fn referee(transcript: Str, riders: Int) {
  cast: List<Text> = ["You", "Ada", "Bram", "Cleo", "Dev", "Esme"]
  var remaining = copy cast[..riders]
  var hints = List<Int>(), movers = List<Text>(), seated = Set<Text>(), animals = Set<Text>()
  var spots = Map<Text, Text>()
  for line in transcript.lines() {
    words = line.words().map(word => word.trim_chars(punctuation))
    if line.starts_with("=== Round") {
      hints.clear()
      spots.clear()
      seated.clear()
      animals.clear()
    }

    if line.starts_with("The organist") { hints = words.filter_map(word => word.to_int()) }
    match words {
      ["---", "Beat", ..] => movers.clear()
      [name, "step" | "steps" | "cross" | "crosses" | "block" | "blocks", ..] if cast.has(name) => {
        number = words.find_where(word => word.to_int() is not none) else panic("no place")
        spot = "{words[number - 1]} {words[number]}"
        expect spots.get(name) != spot
        spots[name] = spot
        movers.push(name)
      }
      ["***", _, _, "stops", _, _, beat, _] => {
        expect hints.all(hint => "{hint}" != beat)
        expect movers.sorted() == remaining.sorted()
        expect transcript.contains("ties: {movers.join(", ")}\n  ")
      }
      [name, "dash" | "dashes" | "hop" | "hops", ..] if cast.has(name) => {
        seated.add(name)
        animals.add(words[(words.find("the") else panic("no animal")) + 1])
      }
      [name, _, "left", "without", ..] => {
        expect remaining.has(name)
        remaining.retain(other => other != name)
        expect seated == Set.of(remaining)
        expect animals.size == remaining.size
      }
      [name, "win" | "wins", ..] => expect remaining == [name]
      else => {}
    }
  }

  expect transcript.count("as the last rider left!") == 1
}

const punctuation = ascii_set(",.!\"")

test "a whole game keeps the rules" with scenarios {
  riders = each(2..=6)
  seed = each(1..=6)
  with_tool(() => {
    input = "block\nin\nright\ncross\nr\nb\nout\nleft\n".repeat(100)
    game = run_command("--riders {riders} --seed {seed}", input: input)
    expect (game.exit_code, game.stderr) == (0, "")
    expect game.stdout.lines().all(line => line.size < 80)
    referee(game.stdout, riders)
  })
}

test "nonsense, standing still and help don't use up a turn" with scenarios {
  with_tool(() => {
    output = run_command("--seed 7", input: "\nwait\nin\nhelp\né\n  LEFT \n").stdout
    expect output.count("That isn't a move") == 3
    expect output.count("You aren't in a gap") == 1
    expect output.count("THE RINGS") == 2
    expect output.count("You step left") == 1
    expect output.contains("--- Beat 2") and not output.contains("--- Beat 3")
  })
}

test "quitting and running out of input both end the game" with scenarios {
  with_tool(() => {
    quit = run_command("--seed 7", input: "quit\nleft\n")
    expect quit == run_command("--seed 7")
    expect quit.exit_code == 0
    expect quit.stdout.ends_with("carousel.\nTo ride this one again: --riders 5 --seed 7\n")
  })
}

test "the options that a game prints replay it" with scenarios {
  with_tool(() => {
    input = "right\n".repeat(50)
    first = run_command("", input: input)
    (_, some(options)) = first.stdout.cut_text("again: ") else panic("no options")
    expect run_command(options.trim(), input: input) == first
  })
}

test "options out of range are refused" with scenarios {
  options = each("--riders 1", "--riders 7", "--seed -1", "--seed x")
  with_tool(() => { expect run_command(options).exit_code == 2 })
}

test "you're told when a rival acts on your calm, and only after you've shown it" with scenarios {
  with_tool(() => {
    output = run_command("--seed 51", input: "right\nright\n").stdout
    (before, after) = output.cut_text("Cleo notices how calm you look")
    expect after is not none
    expect before.contains("You step right to outer 1, looking unworried about beat 3.")
  })
}
