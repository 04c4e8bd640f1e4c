// The wording of a game, apart from the board. session.stet decides when it's printed, and who sees
// it. No function here is given more than one rider's hints, or the stop before the music stops.
import unicode/wrapping
import ./board
import ./carousel { Move, Spot }
import ./dash { Seating }
import ./floor { Floor, Rider }
import ./lineup { Lineup }
import ./round { View, last_stop }
import ./tell { Tell }

const help: Str = embed "help.txt"
const sharing_help: Str = embed "sharing.txt"
const max_width = 79
const hanging_indent = "    "

pub const title = "MUSICAL CAROUSEL SEATS"
pub const offer_to_hide = "Press Enter to hide this."
pub const not_a_move = "That isn't a move, and you can't stand still."
pub const farewell = "You step off the carousel."

// Continues a line that names too many riders to fit on the screen.
fn fitted(line: Str) -> List<Text> {
  if line.size <= max_width { return [line] }
  words = line.trim_start()
  rows = wrapping.at_spaces(words, F64(max_width - hanging_indent.size), word => F64(word.size))
  List.filled_by(rows.size, at => {
    indent = if at == 0 { line[..line.size - words.size] } else { hanging_indent }
    "{indent}{rows[at]}"
  })
}

table Verb | plain: Str | third_person: Str {
  be       | "are"      | "is"
  block    | "block"    | "blocks"
  cross    | "cross"    | "crosses"
  dash     | "dash"     | "dashes"
  hop      | "hop"      | "hops"
  look     | "look"     | "looks"
  step     | "step"     | "steps"
  win      | "win"      | "wins"
}

// How sentences refer to a rider.
data Grammar {
  name: Text,  // In the middle of a sentence.
  your: Text,  // At the start of a question to them.
  is_third_person: Bool,
}

// Someone who plays alone is "you", and every other rider goes by name.
fn grammar(rider: Rider) -> Grammar {
  if rider is :you {
    return Grammar { name: "you", your: "Your", is_third_person: false }
  }

  Grammar { name: rider.title(), your: "{rider.title()}, your", is_third_person: true }
}

fn Verb.agreeing_with(self, rider: Rider) -> Str {
  if grammar(rider).is_third_person { @third_person } else { @plain }
}

// The start of a sentence, such as "You step" or "Ada steps".
fn doing(rider: Rider, verb: Verb) -> Text { "{rider.title()} {verb.agreeing_with(rider)}" }

fn listed(items: [Text]) -> Text {
  if items.size <= 1 { return items.join("") }
  "{items[..items.size - 1].join(", ")} and {items[items.size - 1]}"
}

fn beats(numbers: [Int]) -> Text {
  "{if numbers.size == 1 { "beat" } else { "beats" }} {listed(numbers.map(beat => "{beat}"))}"
}

fn located(spot: Spot) -> Text {
  match spot {
    :on(ring, place) => "{ring.name} {place}"
    :in_gap(place) => "gap {place}"
  }
}

// A move from this floor, as a verb and the words after it, such as "left to outer 2".
fn worded(floor: Floor, rank: Size, move: Move) -> (Verb, Text) {
  spot = located(floor.after(rank, move).spots[rank])
  match move {
    :left | :right | :step_in | :step_out => (:step, "{move.word} to {spot}")
    :cross => (:cross, "to {spot}")
    :block => (:block, spot)
  }
}

fn order(floor: Floor) -> List<Text> {
  fitted("Order for moves and ties: {floor.riders.map(rider => rider.title()).join(", ")}")
}

pub fn rules(lineup: Lineup) -> Text {
  if lineup.is_alone() { return help }

  // The help says "you (@)", but people with names are marked by their initials instead.
  help.replace(" (@)", "") + sharing_help
}

pub fn offer_round(number: Int, riders: [Rider]) -> Text {
  verb = if riders.any(rider => rider.is_person()) { "play" } else { "watch" }
  "Press Enter to {verb} round {number}, or type quit."
}

pub fn round_title(number: Int, floor: Floor) -> Text {
  animals = floor.seats.size.with_noun("animal", "animals")
  "=== Round {number}: {floor.riders.size} riders, {animals} ==="
}

pub fn beat_title(beat: Int) -> Text { "--- Beat {beat} ---" }

pub fn look_away(owner: Rider) -> Text {
  "Everyone but {owner.title()}, look away. {owner.title()}, type show."
}

pub fn whisper(view: View) -> Text {
  "The organist whispers to you: \"It won't stop on {beats(view.hints)}.\""
}

// Reports a move that was made from this floor, and what it gave away.
pub fn moved(floor: Floor, rank: Size, move: Move, tells: [Tell]) -> Text {
  (verb, rest) = worded(floor, rank, move)
  sentence = "{doing(floor.riders[rank], verb)} {rest}"
  if tells.is_empty() { return "{sentence}." }
  "{sentence}, looking unworried about {beats(tells.map(seen => seen.beat))}."
}

pub fn swayed(rider: Rider, person: Rider) -> Text {
  looks = "{grammar(person).name} {Verb.look.agreeing_with(person)}"
  "{rider.title()} notices how calm {looks}, and changes course."
}

// Everything that a person needs in order to choose a move, apart from what others mustn't see.
pub fn turn(view: View) -> List<Text> {
  claim before board.draw(shown) { shown == view.floor }
  claim before order(shown) { shown == view.floor }
  claim before prospects(shown) { identical(shown, view) and not view.floor.is_shared() }

  var lines: List<Text> = [""]
  lines += board.draw(view.floor)
  lines += [""] + order(view.floor)

  // This goes by who rides in this round, since the last person has nobody to keep hints from.
  if not view.floor.is_shared() { lines.push(prospects(view)) }
  if unworried(recalled_tells(view)) is some(line) { lines += fitted(line) }
  lines + menu(view)
}

pub fn prospects(view: View) -> Text {
  if view.knows_the_stop() { return "The music WILL stop on this beat." }
  now = if view.may_stop_on(view.beat) { "This beat is RISKY." } else { "This beat is safe." }
  "{now} Possible stops: {view.possible_stops().map(beat => "{beat}").join(" ")}"
}

// The tells that a turn lists. They go by how the game began, so that the list means the same in
// every round, even once a game with named people is down to one of them.
fn recalled_tells(view: View) -> List<Tell> {
  began_alone = view.floor.riders.has(:you)
  if began_alone { tells_to_fear(view) } else { tells_to_come(view) }
}

// The rivals' tells about the mover's possible stops. Which are left out gives hints away.
fn tells_to_fear(view: View) -> List<Tell> {
  mover = view.floor.riders[view.rank]
  view.tells.filter(seen => seen.rider != mover and view.may_stop_on(seen.beat))
}

// Everyone's tells from this beat on, which anyone may see.
fn tells_to_come(view: View) -> List<Tell> { view.tells.filter(seen => seen.beat >= view.beat) }

fn unworried(tells: [Tell]) -> Text? {
  if tells.is_empty() { return none }
  by_beat = tells.sorted_by(seen => seen.beat)
  notes = by_beat.chunks_by(seen => seen.beat).map(alike => {
    "{listed(alike.map(seen => seen.rider.title()))} about {alike[0].beat}"
  })

  "Looking unworried: {notes.join("; ")}"
}

fn menu(view: View) -> List<Text> {
  shown_beats = min(tell.outlook_beats, last_stop - view.beat + 1)
  headings = List.filled_by(shown_beats, ahead => "beat {view.beat + ahead}")
  var lines: List<Text> = [
    menu_row("", "", ["fewest steps to a seat"], ""),
    menu_row("move", "to", headings, "as things stand"),
  ]
  for move in view.floor.legal_moves(view.rank) {
    floor = view.floor.after(view.rank, move)
    steps = tell.outlook(floor, view.rank)[..shown_beats].map(count => "  {count}")
    won = dash.settle(floor).dashes.first_where(each => each.rank == view.rank)?.seat
    fate = if won is some(seat) {
      "you get the {floor.seats[seat].animal.title}"
    } else {
      "NO SEAT"
    }

    lines.push(menu_row(move.word, located(floor.spots[view.rank]), steps, fate))
  }

  lines
}

fn menu_row(move: Str, to: Str, by_beat: [Text], fate: Str) -> Text {
  columns = by_beat.map(cell => cell.pad_end(9)).join("")
  "  {move.pad_end(7)}{to.pad_end(10)}{columns}{fate}".trim_end()
}

// A peek makes up for the possible stops that a turn leaves out while several people ride.
pub fn offers_peek(view: View) -> Bool { view.floor.is_shared() }

pub fn question(view: View) -> Text {
  var words = view.floor.legal_moves(view.rank).map(move => move.word)
  if offers_peek(view) { words.push("peek") }
  "{grammar(view.floor.riders[view.rank]).your} move? ({words.join(", ")}, advice, help, quit)"
}

pub fn advice(view: View, move: Move) -> Text {
  (verb, rest) = worded(view.floor, view.rank, move)
  "In your place, a computer rider would {verb.plain} {rest}."
}

// Shows the floor as the music stopped, and each dash in the order that it was settled.
pub fn scramble(floor: Floor, beat: Int, seating: Seating) -> List<Text> {
  claim before board.draw(shown) { shown == floor }
  claim before order(shown) { shown == floor }

  var lines: List<Text> = ["", "*** The music stops on beat {beat}! ***", ""]
  lines += board.draw(floor)
  lines += [""] + order(floor)
  for at, won in seating.dashes {
    rider = floor.riders[won.rank]
    action = if won.steps == 0 {
      "{doing(rider, :hop)} straight onto"
    } else {
      "{doing(rider, :dash)} {won.steps.with_noun("step", "steps")} to"
    }

    lines += fitted("  {action} the {floor.seats[won.seat].animal.title}{tie(floor, seating, at)}.")
  }

  loser = floor.riders[seating.left_out]
  lines.push("{doing(loser, :be)} left without a seat, and out of the game.")
  lines
}

// Names the riders still on foot who were just as close to the animal that dash `at` won, in the
// order for ties.
fn tie(floor: Floor, seating: Seating, at: Size) -> Text {
  won = seating.dashes[at]
  on_foot = seating.dashes[at + 1..].map(later => later.rank) + [seating.left_out]
  level = on_foot.filter(rank => floor.steps(rank, won.seat) == won.steps).sorted()
  names = level.map(rank => grammar(floor.riders[rank]).name)
  if names.is_empty() { "" } else { ", winning a tie with {listed(names)}" }
}

// One rider's line of the reveal.
pub fn knew(view: View) -> Text {
  "  {view.floor.riders[view.rank].title()} knew that {beats(view.hints)} were safe."
}

pub fn victory(winner: Rider) -> Text { "{doing(winner, :win)}, as the last rider left!" }

// This is never split, however long it is, since it's there to be pasted.
pub fn replay(lineup: Lineup, seed: u64) -> Text {
  names = lineup.people().map(person => person.title())
  people = if lineup.is_alone() { "" } else { " --people {names.join(",")}" }
  "To ride this one again: --riders {lineup.riders.size} --seed {seed}{people}"
}

// Why a move that isn't legal can't be made from this spot.
pub fn refusal(from: Spot, move: Move) -> Str {
  match from {
    :in_gap(_) => "You have to leave the gap: in or out."
    :on(_, _) if move is :step_in | :step_out => "You aren't in a gap. To change rings, cross."
    :on(_, place) if carousel.gaps.has(place) => "Someone is blocking that gap."
    :on(_, _) => "There's no gap here."
  }
}
