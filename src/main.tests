// The command's options, and the line that replays a game. The other tests that run the real main
// are filed by subject, and use these helpers.
import server/scenarios { run_command }
import ./golden { check_golden }

pub fn with_tool(scene: fn()) { scenarios.run(main, autostart: false, scene) }

// Only the replay line, which comes last, may pass 79 columns.
pub fn fits_the_screen(output: Str) -> Bool {
  lines = output.lines()
  lines[..lines.size - 1].all(line => line.size < 80)
}

test "options out of range are refused, and the message names the option" with scenarios {
  options = each("--riders 1", "--riders 7", "--seed -1", "--seed x")
  with_tool(() => {
    refused = run_command(options)
    expect (refused.exit_code, refused.stdout) == (2, "")
    expect refused.stderr.contains(options.cut(' ').0)
  })
}

test "a bad list of people is refused, and the message says why" with scenarios {
  (options, why) = each(
    ("--people Mia,max", "same initial"),
    ("--riders 2 --people Mia,Tom,Zoe", "more people"),
    ("--people A,B,C,D,E,F,G", "more people"),
    ("--people Mia,you", "name You"),
    ("--people Mia,R2", "1 to 8 letters"),
    ("--people=", "1 to 8 letters"),
    ("--people Mia", "at least two"),
  )
  with_tool(() => {
    refused = run_command(options)
    expect (refused.exit_code, refused.stdout) == (2, "")
    expect refused.stderr.contains("--people") and refused.stderr.contains(why)
  })
}

test "the options that a game prints replay it" with scenarios {
  with_tool(() => {
    input = "right\n".repeat(50)
    first = run_command("", input: input)
    (_, some(options)) = first.stdout.cut_text("again: ") else panic("no options")
    expect run_command(options.trim(), input: input) == first
  })
}

test "however you play, a seed stops the music on the same beats" (seed: u64) with scenarios {
  with_tool(() => {
    steady = run_command("--seed {seed}", input: "right\n".repeat(50)).stdout
    blocking = run_command("--seed {seed}", input: "block\nin\nleft\n".repeat(50)).stdout
    stops = steady.lines().filter(line => line.starts_with("***"))
    expect stops.size == 4
    expect blocking.lines().filter(line => line.starts_with("***")) == stops
  })
}

test "four ordinary names don't split the replay line" with scenarios {
  check_golden("long_replay")
}

test "a replay line with long names stays on one line, and replays the game" with scenarios {
  with_tool(() => {
    input = "show\nright\n".repeat(20)
    people = "aaaaaaaa,bbbbbbbb,cccccccc,dddddddd,eeeeeeee,ffffffff"
    first = run_command("--seed 18446744073709551615 --people {people}", input: input)
    expect fits_the_screen(first.stdout)
    options =
      first.stdout.lines().last()?.strip_prefix("To ride this one again: ") else panic("no options")
    expect run_command(options, input: input) == first
  })
}
