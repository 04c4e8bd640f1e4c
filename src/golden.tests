// Plays the games whose exact wording the owner gave. Each is a file in golden/, which reads as the
// game was played: "$ " and the options, and then all that's printed, with each answer after a ">".
import server/scenarios { run_command }
import ./main { with_tool }

const games = embed "golden/"

pub fn check_golden(name: Str) {
  (_, file) = games.first_where(game => game.0 == "{name}.txt") else panic("no such game")
  lines = (file.utf8() else panic("not text")).lines()
  options = lines[0].strip_prefix("$ ") else panic("no options")
  var typed = "", printed = ""
  for line in lines[1..] {
    if line.strip_prefix(">") is some(answer) {
      typed.add("{answer.trim_prefix(" ")}\n")
    } else if line == "[100 empty lines]" {
      printed.add("\n".repeat(100))
    } else {
      printed.add("{line}\n")
    }
  }

  with_tool(() => {
    game = run_command(options, input: typed)
    expect (game.exit_code, game.stderr) == (0, "")
    expect game.stdout == printed
  })
}
