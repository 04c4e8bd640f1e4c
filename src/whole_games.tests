// Whole games, which the referee or a golden file checks from start to finish.
import server/scenarios { run_command }
import ./carousel { Move }
import ./golden { check_golden }
import ./layouts { friends }
import ./lineup { RiderCount }
import ./main { fits_the_screen, with_tool }
import ./referee { referee }

// Plays a whole game, by typing these lines over and over.
fn refereed(riders: Int, seed: u64, lines: [Text], people: [Text] = ["You"]) {
  typed = List.filled(300, copy lines).flat_map(each => each)
  names = if people.size > 1 { " --people {people.join(",")}" } else { "" }
  game = run_command("--riders {riders} --seed {seed}{names}", input: typed.join("\n"))
  expect (game.exit_code, game.stderr) == (0, "")
  expect fits_the_screen(game.stdout)
  referee(game.stdout, typed, riders, people)
}

test "a whole game keeps the rules" with scenarios {
  riders = each(2..=6)
  seed = each(1..=6)
  lines: List<Text> = ["block", "in", "right", "cross", "r", "b", "out", "left"]
  with_tool(() => refereed(riders, u64(seed), lines))
}

test "any game keeps the rules" (riders: RiderCount, seed: u64, moves: [Move; 7]) with scenarios {
  // Wherever the player is, "in" or "right" is legal, so the game can't stall.
  lines = moves.map(move => "{move.word}") + ["a", "in", "advice", "right"]
  with_tool(() => refereed(riders, seed, lines))
}

test "a whole game of several people keeps the rules" with scenarios {
  set_time_limit(120s)
  (riders, people) = each((2, 2), (3, 2), (4, 3), (5, 4), (6, 2), (6, 5), (6, 6))
  seed = each(1..=2)
  lines: List<Text> = ["block", "in", "right", "peek", "cross", "show", "r", "b", "out", "left"]
  with_tool(() => refereed(riders, u64(seed), lines, friends[..people]))
}

test "any game of several people keeps the rules" (
  counts: [RiderCount; 2],
  seed: u64,
  moves: [Move; 7],
) with scenarios {
  set_time_limit(120s)
  lines = moves.map(move => "{move.word}") + ["in", "right", "p", "s", "left", "a", "s", "in"]
  people = friends[..min(counts[0], counts[1])]
  with_tool(() => refereed(max(counts[0], counts[1]), seed, lines, people))
}

test "a long list of unworried riders still fits the screen" with scenarios {
  lines: List<Text> = ["left", "left", "block", "block", "left", "left", "left", "in", "right"]
  with_tool(() => refereed(5, 4, lines))
}

test "a game alone ends with the reveal, and has no peek" with scenarios { check_golden("alone") }

test "once every person is out, the game can be watched to its end" with scenarios {
  check_golden("watching")
}
