// How a private screen is opened and hidden. terminals.tests tries it on a terminal, and
// advice.tests has private advice.
import server/scenarios
import ./golden { check_golden }
import ./lineup { Lineup }
import ./main { with_tool }
import ./mia_and_tom {
  call_mia, call_tom, first_screens, hiding_lines, mias_screen, mias_whisper, offer_to_hide,
}
import ./narration

test "two people play a round, and one of them peeks" with scenarios { check_golden("two_people") }

test "six people make six riders, and the end of the input hides a screen" with scenarios {
  check_golden("six_people")
}

test "a rival notices each person, and the last person's hints are printed openly" with scenarios {
  check_golden("last_person")
}

test "only show opens a private screen" with scenarios {
  with_tool(() => {
    expect first_screens("\nleft\npeek\nsh\nshow me\nquit\nshow\n") == call_mia.repeat(6)
    for answer in ["show", "s", " SHOW "] {
      expect first_screens("{answer}\n") == mias_screen(mias_whisper)
    }
  })
}

test "a private screen is hidden, whatever the answer" with scenarios {
  with_tool(() => {
    screen = mias_screen(mias_whisper)
    expect first_screens("show\nquit\nshow\n") == screen
    for answer in ["", "show", "left", "é"] {
      expect first_screens("show\n{answer}\n") == screen + call_tom
    }
  })
}

test "help works at both of a private screen's questions" with scenarios {
  with_tool(() => {
    rules = narration.rules(Lineup.named("Mia,Tom")) + "\n"
    opening = call_mia + rules + call_mia + mias_whisper
    closing = offer_to_hide + rules + offer_to_hide + hiding_lines
    expect first_screens("help\nshow\nh\n\n") == opening + closing + call_tom
  })
}

test "help on a private screen is hidden with the rest of it" with scenarios {
  check_golden("help_in_private")
}

test "quitting in a peek still hides it" with scenarios {
  with_tool(() => {
    stops = "This beat is safe. Possible stops: 3 5 8 9 10\n"
    for ending in ["", "quit\nleft\n"] {
      screens = first_screens("s\n\ns\n\np\ns\n{ending}")
      expect screens.ends_with(mias_screen(mias_whisper + stops))
    }
  })
}
