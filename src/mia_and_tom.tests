// One game of two people, and its first screens, for tests to share.
import server/scenarios { run_command }

pub const options = "--riders 2 --seed 7 --people Mia,Tom"

pub const call_mia = "Everyone but Mia, look away. Mia, type show.\n"
pub const call_tom = "Everyone but Tom, look away. Tom, type show.\n"
pub const mias_whisper = "The organist whispers to you: \"It won't stop on beats 4, 6 and 7.\"\n"
pub const offer_to_hide = "Press Enter to hide this.\n"
pub const hiding_lines = "\n".repeat(100)

// Mia's private screen, from the call until it's hidden.
pub fn mias_screen(secret: Str) -> Text { call_mia + secret + offer_to_hide + hiding_lines }

// What's printed from the first private screen until the game is quit.
pub fn first_screens(input: Str) -> Text {
  output = run_command(options, input: input).stdout
  (_, some(round)) = output.cut_text("1 animal ===\n") else panic("no round")
  (screens, some(_)) = round.cut_text("You step off the carousel.") else panic("no end")
  screens
}
