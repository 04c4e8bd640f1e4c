// Replays a game with people standing in for its riders, by typing the moves that those made.
import server/scenarios { run_command }
import ./lineup { RiderCount }
import ./main { with_tool }

// People to stand in for You and the computer riders.
pub const namesakes: List<Text> = ["Yo", "Ada", "Bram", "Cleo", "Dev", "Esme"]

// A game's moves, stops and hints, in the words that are used for a person called Yo.
pub fn story(output: Str) -> List<Text> {
  renamed = output.replace("You step ", "Yo steps ").replace("You ", "Yo ")
  phrases = [
    " steps left", " steps right", " steps in", " steps out", "crosses", "blocks", "***", " knew ",
  ]
  renamed.lines().filter(line => phrases.any(phrase => line.contains(phrase))).map(line => "{line}")
}

// The word to type for an action such as "steps left to outer 2" or "block gap 3", if it's a move.
pub fn word_for(action: Str) -> Text? {
  match action.words().list() {
    ["step" | "steps", direction, ..] => direction
    ["cross" | "crosses", ..] => "cross"
    ["block" | "blocks", ..] => "block"
    else => none
  }
}

// The word to type for the move that a line reports, if it reports one.
pub fn move_in(line: Str) -> Text? {
  if line.starts_with(" ") { return none }  // The menu is indented.
  (_, action) = line.cut(' ')
  word_for(try action)
}

pub fn moves_by(people: [Text], lines: [Text]) -> List<Text> {
  lines.filter(line => people.has(line.cut(' ').0)).filter_map(line => move_in(line))
}

// What this many people type to make these moves. Each "show" that no screen needs is just a wrong
// answer.
pub fn typing(moves: [Text], people: Int, is_asking: Bool = false) -> Text {
  shows = "show\n".repeat(2 * people + 1)
  asking = if is_asking { "advice\nshow\nshow\n" } else { "" }
  moves.map(move => "{shows}{asking}{move}\n").join("") + shows
}

test "people take the places of You, Ada and so on" (riders: RiderCount, seed: u64) with scenarios {
  set_time_limit(120s)
  with_tool(() => {
    options = "--riders {riders} --seed {seed}"
    expected = story(run_command(options, input: "right\n".repeat(60)).stdout)
    for count in 2..=riders {
      people = namesakes[..count]
      input = typing(moves_by(people, expected), count)
      game = run_command("{options} --people {people.join(",")}", input: input)
      expect story(game.stdout) == expected
    }
  })
}
