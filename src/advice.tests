// Asking for advice. certainty.tests has the advice that keeps a certain seat.
import server/scenarios { run_command }
import ./carousel { Move }
import ./golden { check_golden }
import ./layouts { friends }
import ./lineup { RiderCount }
import ./main { with_tool }
import ./mia_and_tom { call_mia, call_tom, first_screens, mias_screen, mias_whisper }
import ./stand_ins { move_in, moves_by, namesakes, story, typing, word_for }

test "advice can be asked for again, in any case and with spaces" with scenarios {
  check_golden("advice_repeated")
}

test "advice needn't be followed" with scenarios { check_golden("advice_ignored") }

test "advice is given on the way to a gap, at it and in it" with scenarios {
  check_golden("advice_at_a_gap")
}

test "advice between rounds just starts the next one" with scenarios {
  check_golden("advice_between_rounds")
}

test "at any other question, advice is an answer like any other" with scenarios {
  answer = each("advice", "a")
  with_tool(() => {
    screen = mias_screen(mias_whisper)
    expect first_screens("{answer}\nshow\n{answer}\n") == call_mia + screen + call_tom

    round = "right\nright\nblock\nin\n"
    game = run_command("--riders 3 --seed 26", input: round + answer)
    expect game == run_command("--riders 3 --seed 26", input: "{round}\n")
    expect game.stdout.contains("=== Round 2")
  })
}

const mias_advice = "In your place, a computer rider would step left to inner 3.\n"

test "advice is private while others ride, and the turn is then shown again" with scenarios {
  with_tool(() => {
    unadvised = first_screens("s\n\ns\n\n")
    (_, some(turn)) = unadvised.cut_text("--- Beat 1 ---\n") else panic("no turn")
    expect first_screens("s\n\ns\n\nadvice\na\n") == unadvised + call_mia.repeat(2)

    screen = mias_screen(mias_advice)
    expect first_screens("s\n\ns\n\na\nshow\n\n") == unadvised + screen + turn
    for ending in ["", "quit\nleft\n"] {
      expect first_screens("s\n\ns\n\na\nshow\n{ending}") == unadvised + screen
    }
  })
}

test "the last person's advice is printed openly" with scenarios {
  check_golden("advice_for_last_person")
}

test "advice is the move that a computer rider made in that place" (riders: RiderCount, seed: u64)
    with scenarios {
  set_time_limit(120s)
  with_tool(() => {
    options = "--riders {riders} --seed {seed}"
    original = story(run_command(options, input: "right\n".repeat(60)).stdout)
    people = namesakes[..riders]
    input = typing(moves_by(people, original), riders, is_asking: true)
    output = run_command("{options} --people {people.join(",")}", input: input).stdout
    advised =
      output.lines().filter_map(line => line.strip_prefix("In your place, a computer rider would "))
    reports = original.filter(line => move_in(line) is not none)
    expect advised.size == reports.size
    for at, report in reports {
      // Yo's moves were typed in the original game too, so no computer rider made them.
      if not report.starts_with("Yo ") { expect word_for(advised[at]) == move_in(report) }
    }
  })
}

// All that's printed, apart from what comes between a question about a move and that move.
fn without_questions(output: Str) -> List<Text> {
  var kept = List<Text>(), is_asking = false
  for line in output.lines() {
    is_asking = line.contains(" move? (") or (is_asking and move_in(line) is none)
    if not is_asking { kept.push(line) }
  }

  kept
}

test "asking for advice changes nothing in the game" (
  riders: RiderCount,
  seed: u64,
  moves: [Move; 7],
) with scenarios {
  set_time_limit(120s)
  words =
    List.filled(200, moves.map(move => "{move.word}") + ["in", "right"]).flat_map(each => each)
  with_tool(() => {
    for count in [1, 2, Int(riders)] {
      names = if count > 1 { " --people {friends[..count].join(",")}" } else { "" }
      options = "--riders {riders} --seed {seed}{names}"
      plain = run_command(options, input: typing(words, count)).stdout
      advised = run_command(options, input: typing(words, count, is_asking: true)).stdout
      expect advised.contains("In your place") and advised.contains("as the last rider left!")
      expect without_questions(advised) == without_questions(plain)
    }
  })
}
