// What becomes of an answer that isn't a legal move.
import server/scenarios { run_command }
import ./golden { check_golden }
import ./main { with_tool }

test "nonsense, standing still and help don't use up a turn" with scenarios {
  with_tool(() => {
    output = run_command("--seed 7", input: "\nwait\nin\nhelp\né\n  LEFT \n").stdout
    expect output.count("That isn't a move") == 3
    expect output.count("You aren't in a gap") == 1
    expect output.count("THE RINGS") == 2
    expect output.count("You step left") == 1
    expect output.contains("--- Beat 2") and not output.contains("--- Beat 3")
  })
}

test "each refusal of a move gives its reason, and the question is asked again" with scenarios {
  check_golden("refusals")
}

test "help at a move prints the rules, and the game goes on to be won" with scenarios {
  check_golden("help_at_a_move")
}

test "quitting and running out of input both end the game" with scenarios {
  with_tool(() => {
    quit = run_command("--seed 7", input: "quit\nleft\n")
    expect quit == run_command("--seed 7")
    expect quit.exit_code == 0
    expect quit.stdout.ends_with("carousel.\nTo ride this one again: --riders 5 --seed 7\n")
  })
}

test "people take the computer riders' initials, and one quits for everyone" with scenarios {
  check_golden("taken_initials")
}
