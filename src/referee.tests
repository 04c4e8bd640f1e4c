// Checks a game from nothing but what was typed and printed. It keeps its own account of each
// round, by the rules in the help, and takes only types from the code that it checks.
import ./carousel { Place, Ring, Spot }
import ./walks { walked }

const cast: List<Text> = ["You", "Ada", "Bram", "Cleo", "Dev", "Esme"]
const marks = "@ABCDE"
const punctuation = ascii_set(",.!\"")

// The lines that haven't been checked yet, without the blank ones.
type Transcript { printed: List<Text>, typed: List<Text> }

fn Transcript.is_at(self, start: Str) -> Bool { @printed[0].starts_with(start) }
fn Transcript.line(edit self) -> Text { @printed.remove(0) }

// A line that may be continued, after an indent of four spaces.
fn Transcript.long_line(edit self) -> Text {
  var line = @line()
  while @is_at("    ") and not @is_at("     ") { line.add(" {@line().trim()}") }
  line
}

// What's known of a round. Its start is random, so a place is unknown until it's first printed.
type Account {
  order: List<Text> = [],
  spots: Map<Text, Spot> = Map(),
  animals: Map<Text, Spot> = Map(),
  hints: List<Int> = [],
  beat: Int = 1,
  tells: List<(Text, Int)> = [],  // Who has looked unworried about which beat.
}

// Each typed line has to be a move or its first letter, and there have to be enough to finish.
pub fn referee(printed: Str, typed: [Text], riders: Int) {
  lines = printed.lines().filter(line => not line.is_blank()).map(line => "{line}")
  start = lines.find_where(line => line.starts_with("=== Round")) else panic("no round")
  var game = Transcript { printed: copy lines[start..], typed: copy typed }
  var remaining = copy cast[..riders]
  for number in 1..riders {
    if number > 1 {
      verb = if remaining.has("You") { "play" } else { "watch" }
      expect game.line() == "Press Enter to {verb} round {number}, or type quit."
      _ = game.typed.remove(0)
    }

    animals = (remaining.size - 1).with_noun("animal", "animals")
    expect game.line() == "=== Round {number}: {remaining.size} riders, {animals} ==="
    account = check_music(edit game, remaining)
    loser = check_dash(edit game, account)
    check_reveal(edit game, account)
    remaining.retain(name => name != loser)
  }

  expect game.line() == "{doing(remaining[0], "win", "s")}, as the last rider left!"
  expect game.is_at("To ride this one again") and game.printed.size == 1
}

fn check_music(edit game: Transcript, riders: [Text]) -> Account {
  var account = Account {}
  if riders.has("You") {
    expect game.is_at("The organist whispers")
    account.hints = words_of(game.line()).filter_map(word => word.to_int())
    expect Set.of(account.hints).size == 3 and account.hints.all(beat => 3 <= beat <= 10)
  }

  loop {
    expect game.line() == "--- Beat {account.beat} ---"
    var movers = List<Text>()
    for _ in riders { movers.push(check_turn(edit game, edit account)) }
    expect movers.sorted() == riders.sorted()
    account.see_order(movers)
    if game.is_at("***") { break }
    account.turn_rings()
  }

  expect game.line() == "*** The music stops on beat {account.beat}! ***"
  expect account.possible_stops().has(account.beat)
  check_board(edit game, edit account)
  account
}

// Returns who moved.
fn check_turn(edit game: Transcript, edit account: Account) -> Text {
  asked = if game.is_at(" ") { some(check_questions(edit game, edit account)) } else { none }
  swayed = if game.printed[0].contains(" notices ") { some(words_of(game.line())[0]) } else { none }
  words = words_of(game.line())
  name = words[0]
  word = if words[1].starts_with("step") { words[2] } else { "{words[1].first_bytes(5)}" }
  at = words.find_where(each => each.to_int() is not none) else panic("no place")
  to = spot_at(words[at - 1], words[at].to_int() else panic("no place"))

  expect asked == if name == "You" { some(word) } else { none }
  if swayed is some(rival) {
    expect rival == name and account.tells.any(seen => seen.0 == "You")
  }

  if account.spots.has(name) { expect account.moves(name).get(word) == to }
  account.spots[name] = to
  for beat in words[at + 1..].filter_map(each => each.to_int()) {
    expect 3 <= beat <= 10 and account.beat <= beat <= account.beat + 2
    expect not account.tells.has((name, beat))
    account.tells.push((name, beat))
  }

  name
}

// Returns the first legal move that was typed.
fn check_questions(edit game: Transcript, edit account: Account) -> Text {
  check_board(edit game, edit account)
  expect game.line() == account.prospects()
  if account.recalled_tells() is some(recalled) {
    expect game.long_line().replace(" and ", ", ") == "Looking unworried: {recalled}"
  }

  check_menu(edit game, account)

  moves = account.moves("You")
  loop {
    expect game.line() == "Your move? ({moves.keys().join(", ")}, help, quit)"
    answer = game.typed.remove(0)
    if moves.keys().first_where(word => word.starts_with(answer)) is some(word) { return word }
    expect game.line().contains("gap")
  }
}

fn check_menu(edit game: Transcript, account: Account) {
  expect game.line().trim() == "fewest steps to a seat"
  expect game.line().starts_with("  move   to        beat {account.beat} ")
  for word, to in account.moves("You") {
    var after = copy account
    after.spots["You"] = to
    won = after.settled().first_where(dash => dash.name == "You")
    row = game.line()
    cells = words_of(row)
    expect cells[0] == word
    for ahead in 0..=min(2, 10 - account.beat) {
      expect cells[3 + ahead] == "{after.fewest_steps(ahead)}"
    }

    expect spot_at(cells[1], cells[2].to_int() else panic("no place")) == to
    expect row.ends_with(if won is some(dash) { "you get the {dash.animal}" } else { "NO SEAT" })
  }
}

// Reads a board and the order below it, which have to agree with all that came before.
fn check_board(edit game: Transcript, edit account: Account) {
  var rows = List<Text>()
  for _ in 0..8 { rows.push(game.line().pad_end(79)) }
  var spots = Map<Text, Spot>(), animals = Map<Text, Spot>(), previews = Map<Text, Spot>()
  for place in 1..=12 {
    cells = rows.map(row => "{row[1 + 6 * place..7 + 6 * place].trim()}")
    expect cells[0] == "{place}"
    for (cell, ring) in [(cells[1], "outer"), (cells[7], "inner")] {
      if not cell.is_empty() { previews[cell] = spot_at(ring, place) }
    }

    for (cell, ring) in [(cells[2], "outer"), (cells[6], "inner")] {
      expect not animals.has(cell)
      if not cell.is_empty() { animals[cell] = spot_at(ring, place) }
    }

    for (cell, part) in [(cells[3], "outer"), (cells[4], "gap"), (cells[5], "inner")] {
      for index in cell.bytes.filter_map(mark => marks.find(mark)) {
        expect not spots.has(cast[index])
        spots[cast[index]] = spot_at(part, place)
      }
    }
  }

  (_, some(order)) = game.line().cut_text("Order for moves and ties: ") else panic("no order")
  account.see_order(words_of(order))
  expect spots.keys().sorted() == account.order.sorted() and animals.size == spots.size - 1
  for name, spot in account.spots { expect spots.get(name) == spot }
  if not account.animals.is_empty() { expect animals == account.animals }
  expect previews == Map.of_pairs(animals.map((name, spot) => (name.lower_ascii(), carried(spot))))
  account.spots = spots
  account.animals = animals
}

// Returns who was left out.
fn check_dash(edit game: Transcript, account: Account) -> Text {
  var on_foot = copy account.order
  for won in account.settled() {
    on_foot.retain(name => name != won.name)
    action = if won.steps == 0 {
      "{doing(won.name, "hop", "s")} straight onto"
    } else {
      "{doing(won.name, "dash", "es")} {won.steps.with_noun("step", "steps")} to"
    }

    line = game.long_line()
    (told, tie) = line.cut_text(", winning a tie with ")
    expect told.trim_suffix(".") == "  {action} the {won.animal}"
    named = words_of((tie else "").replace("you", "You")).filter(word => word != "and")
    level = account.dashes().filter(
      dash => on_foot.has(dash.name) and dash.animal == won.animal and dash.steps == won.steps
    )
    expect named.sorted() == level.map(dash => dash.name).sorted()
  }

  [loser] = on_foot else panic("not exactly one rider is left")
  verb = if loser == "You" { "are" } else { "is" }
  expect game.line() == "{loser} {verb} left without a seat, and out of the game."
  loser
}

fn check_reveal(edit game: Transcript, account: Account) {
  for name in account.order {
    line = game.line()
    [a, b, c] = words_of(line).filter_map(word => word.to_int()) else panic("not three hints")
    expect line == "  {name} knew that beats {a}, {b} and {c} were safe."
    expect 3 <= a < b < c <= 10 and not [a, b, c].has(account.beat)
    if name == "You" { expect account.hints == [a, b, c] }
  }
}

fn Account.see_order(edit self, order: [Text]) {
  if not @order.is_empty() { expect order == @order }
  @order = order
}

fn Account.turn_rings(edit self) {
  @beat += 1
  @order = @order[1..] + [@order[0]]
  @animals = Map.of_pairs(@animals.map((name, spot) => (name, carried(spot))))
}

fn Account.possible_stops(self) -> List<Int> {
  [3, 4, 5, 6, 7, 8, 9, 10].filter(beat => beat >= @beat and not @hints.has(beat))
}

fn Account.prospects(self) -> Text {
  stops = @possible_stops()
  if stops == [@beat] { return "The music WILL stop on this beat." }
  verdict = if stops.has(@beat) { "RISKY" } else { "safe" }
  "This beat is {verdict}. Possible stops: {stops.map(beat => "{beat}").join(" ")}"
}

fn Account.recalled_tells(self) -> Text? {
  var notes = List<Text>()
  for beat in @possible_stops() {
    names = @tells.filter(seen => seen.0 != "You" and seen.1 == beat).map(seen => "{seen.0}")
    if not names.is_empty() { notes.push("{names.join(", ")} about {beat}") }
  }

  if notes.is_empty() { none } else { notes.join("; ") }
}

fn Account.blocked(self) -> List<Place> {
  @spots.values().filter_map(spot => if spot is :in_gap(place) { some(place) } else { none })
}

// Where each word that this rider may say would take them.
fn Account.moves(self, name: Str) -> Map<Text, Spot> {
  var moves = Map<Text, Spot>()
  match @spots[name] {
    :in_gap(place) => {
      moves["in"] = :on(:inner, place)
      moves["out"] = :on(:outer, place)
    }
    :on(ring, place) => {
      moves["left"] = :on(ring, (place + 10) % 12 + 1)
      moves["right"] = :on(ring, place % 12 + 1)
      if place % 3 == 0 and not @blocked().has(place) {
        moves["cross"] = :on(if ring is :outer { :inner } else { :outer }, place)
        moves["block"] = :in_gap(place)
      }
    }
  }

  moves
}

// Your shortest dash this many beats after the move that you've just made, if rivals keep out of
// your way as far as their turns let them.
fn Account.fewest_steps(self, ahead: Int) -> Int {
  var later = copy self
  for name in @order[@your_rank() + 1..] { later.step_aside(name) }
  if ahead == 0 {
    lengths = walked(later.spots["You"], later.blocked())
    return later.animals.map((_, spot) => lengths[spot]).min() else panic("no animal")
  }

  later.turn_rings()
  for name in copy later.order[..later.your_rank()] { later.step_aside(name) }
  var options = List<Int>()
  for _, to in later.moves("You") {
    later.spots["You"] = to
    options.push(later.fewest_steps(ahead - 1))
  }

  options.min() else panic("no move")
}

fn Account.your_rank(self) -> Size { @order.find("You") else panic("you're out") }

// A rider's first move is "left" or "in", so it never blocks.
fn Account.step_aside(edit self, name: Str) { @spots[name] = @moves(name).values()[0] }

data Run { steps: Int, rank: Int, animal: Text, name: Text }

// Every rider's dash to every animal, by length, then by the order, then by the alphabet.
fn Account.dashes(self) -> List<Run> {
  var runs = List<Run>()
  for rank, name in @order {
    lengths = walked(@spots[name], @blocked())
    for animal, spot in @animals { runs.push(Run { steps: lengths[spot], rank, animal, name }) }
  }

  runs.sorted_by(run => (run.steps, run.rank, run.animal[..]))
}

fn Account.settled(self) -> List<Run> {
  var won = List<Run>()
  for run in @dashes() {
    if not won.any(other => other.name == run.name or other.animal == run.animal) { won.push(run) }
  }

  won
}

// Where an animal will be on the next beat.
fn carried(spot: Spot) -> Spot {
  :on(ring, place) = spot else panic("an animal is in a gap")
  :on(ring, (place + if ring is :outer { 1 } else { 2 }) % 12 + 1)
}

fn spot_at(part: Str, place: Place) -> Spot {
  if part == "gap" { return :in_gap(place) }
  :on(Ring.from_name(part) else panic("no ring"), place)
}

fn doing(name: Str, verb: Str, ending: Str) -> Text {
  "{name} {verb}{if name == "You" { "" } else { ending }}"
}

fn words_of(line: Str) -> List<Text> { line.words().map(word => "{word.trim_chars(punctuation)}") }
