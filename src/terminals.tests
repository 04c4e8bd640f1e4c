// How a terminal's height changes the hiding of a private screen.
import extra/tui
import server/scenarios { HostProcess, becomes_true, start_command }
import ./main { with_tool }
import ./mia_and_tom { call_tom, hiding_lines, offer_to_hide }

// Types these lines, and waits for the output to end in this way.
fn answer_with(game: HostProcess, lines: Str, ending: Str) {
  game.type_text(lines)
  expect becomes_true(1s, () => game.stdout().ends_with(ending))
}

test "a tall terminal has none of Mia's hints left when Tom is called" with scenarios {
  with_tool(() => {
    game = start_command(mia_and_tom.options, has_terminal: true)
    game.resize(80, 120)
    answer_with(game, "show\n\n", call_tom)

    var pane = tui.Pane.new(80, 120, 0)
    _ = pane.push(game.terminal_output().bytes)
    expect pane.frame(0).text().trim() == call_tom.trim()
  })
}

test "every private screen is hidden by the terminal's height as it ends" with scenarios {
  opening = each("s\n", "s\n\ns\n\npeek\ns\n", "s\n\ns\n\nadvice\ns\n")
  closing = each(some("\n"), some("quit\n"), none)
  (rows_at_first, rows, empty_lines) = each(
    (24, 24, 100),
    (120, 0, 100),
    (120, 100, 100),
    (24, 101, 101),
    (300, 150, 150),
    (24, 1000, 1000),
  )
  with_tool(() => {
    game = start_command(mia_and_tom.options, has_terminal: true)
    game.resize(80, rows_at_first)
    answer_with(game, opening, offer_to_hide)
    shown = game.stdout().size

    game.resize(80, rows)
    if closing is some(line) { game.type_text(line) }
    game.close_input()
    expect game.wait_for_exit(1s) == 0

    // A turn that's shown again begins with an empty line of its own.
    after = game.stdout()[shown..]
    is_turn_next = after.contains(" move? (")
    expect after.bytes.skip(0, "\n") == empty_lines + if is_turn_next { 1 } else { 0 }
  })
}

test "a tall terminal makes no difference to output that goes elsewhere" with scenarios {
  with_tool(() => {
    game = start_command(mia_and_tom.options, has_piped_output: true, has_terminal: true)
    game.resize(80, 120)
    answer_with(game, "show\n\n", call_tom)
    expect game.stdout().ends_with(offer_to_hide + hiding_lines + call_tom)
  })
}
