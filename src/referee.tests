// Checks a game from nothing but what was typed and printed. It keeps its own account of each
// round, by the rules in the help, and takes only types from the code that it checks.
import ./carousel { Place, Ring, Spot }
import ./walks { walked }

const computers: List<Text> = ["Ada", "Bram", "Cleo", "Dev", "Esme", "Finn"]
const hiding_marker = "[100 empty lines]"  // Stands for them, since blank lines are dropped.
const punctuation = ascii_set(",.!\"")

// The lines that haven't been checked yet, without the blank ones.
type Transcript { printed: List<Text>, typed: List<Text> }

fn Transcript.is_at(self, start: Str) -> Bool {
  @printed.first() is some(line) and line.starts_with(start)
}

fn Transcript.line(edit self) -> Text { @printed.remove(0) }

// A line that may be continued, after an indent of four spaces.
fn Transcript.long_line(edit self) -> Text {
  var line = @line()
  while @is_at("    ") and not @is_at("     ") { line.add(" {@line().trim()}") }
  line
}

// What's known of a round. Its start is random, so a place is unknown until it's first printed.
type Account {
  riders: List<Text>,
  people: List<Text>,  // Those who still ride, as listed.
  order: List<Text> = [],
  spots: Map<Text, Spot> = Map(),
  animals: Map<Text, Spot> = Map(),
  hints: Map<Text, List<Int>> = Map(),
  beat: Int = 1,
  tells: List<(Text, Int)> = [],  // Who has looked unworried about which beat.
}

// Each typed line has to be a move, "show", "peek", "advice" or the first letter of one, and there
// have to be enough to finish. Someone who plays alone is the one person "You".
pub fn referee(printed: Str, typed: [Text], riders: Int, people: [Text]) {
  marked = printed.replace("\n".repeat(101), "\n{hiding_marker}\n")
  lines = marked.lines().filter(line => not line.is_blank()).map(line => "{line}")
  start = lines.find_where(line => line.starts_with("=== Round")) else panic("no round")
  var game = Transcript { printed: copy lines[start..], typed: copy typed }
  spare = computers.filter(name => people.all(person => person[0] != name[0]))
  var remaining = people + spare[..riders - people.size]
  for number in 1..riders {
    riding = people.filter(name => remaining.has(name))
    if number > 1 {
      verb = if riding.is_empty() { "watch" } else { "play" }
      expect game.line() == "Press Enter to {verb} round {number}, or type quit."
      _ = game.typed.remove(0)
    }

    animals = (remaining.size - 1).with_noun("animal", "animals")
    expect game.line() == "=== Round {number}: {remaining.size} riders, {animals} ==="
    account = check_music(edit game, remaining, riding)
    loser = check_dash(edit game, account)
    check_reveal(edit game, account)
    remaining.retain(name => name != loser)
  }

  expect game.line() == "{doing(remaining[0], "win", "s")}, as the last rider left!"
  replay = game.line()
  expect replay.starts_with("To ride this one again: --riders {riders} --seed ")
  (_, names) = replay.cut_text(" --people ")
  expect (names else "You") == people.join(",") and game.printed.is_empty()
}

fn check_music(edit game: Transcript, riders: [Text], people: [Text]) -> Account {
  var account = Account { riders, people }
  for name in people {
    if people.size > 1 { check_opening(edit game, name) }
    account.hints[name] = whispered(edit game)
    if people.size > 1 { check_hiding(edit game) }
  }

  loop {
    expect game.line() == "--- Beat {account.beat} ---"
    var movers = List<Text>()
    for _ in riders { movers.push(check_turn(edit game, edit account)) }
    expect movers.sorted() == riders.sorted()
    account.see_order(movers)
    if game.is_at("***") { break }
    account.turn_rings()
  }

  expect game.line() == "*** The music stops on beat {account.beat}! ***"
  expect 3 <= account.beat <= 10 and account.hints.values().all(hand => not hand.has(account.beat))
  check_board(edit game, edit account)
  account
}

fn check_opening(edit game: Transcript, owner: Str) {
  loop {
    expect game.line() == "Everyone but {owner}, look away. {owner}, type show."
    if game.typed.remove(0) is "show" | "s" { return }
  }
}

fn whispered(edit game: Transcript) -> List<Int> {
  expect game.is_at("The organist whispers")
  hints = words_of(game.line()).filter_map(word => word.to_int())
  expect Set.of(hints).size == 3 and hints.all(beat => 3 <= beat <= 10)
  hints
}

fn check_hiding(edit game: Transcript) {
  expect game.line() == "Press Enter to hide this."
  _ = game.typed.remove(0)
  expect game.line() == hiding_marker
}

// Returns who moved.
fn check_turn(edit game: Transcript, edit account: Account) -> Text {
  asked = if game.is_at(" ") { some(check_questions(edit game, edit account)) } else { none }
  var notices = List<Text>()
  while game.printed[0].contains(" notices ") { notices.push(game.line()) }
  words = words_of(game.line())
  name = words[0]
  word = if words[1].starts_with("step") { words[2] } else { "{words[1].first_bytes(5)}" }
  at = words.find_where(each => each.to_int() is not none) else panic("no place")
  to = spot_at(words[at - 1], words[at].to_int() else panic("no place"))

  expect asked == if account.people.has(name) { some((name, word)) } else { none }
  expect asked is none or notices.is_empty()
  calm = account.people.filter(person => account.tells.any(seen => seen.0 == person))
  looks = calm.map(person => doing(person, "look", "s").replace("You ", "you "))
  possible = looks.map(each => "{name} notices how calm {each}, and changes course.")
  expect notices == possible.filter(line => notices.has(line))

  if account.spots.has(name) { expect account.moves(name).get(word) == to }
  account.spots[name] = to
  for beat in words[at + 1..].filter_map(each => each.to_int()) {
    expect 3 <= beat <= 10 and account.beat <= beat <= account.beat + 2
    expect not account.tells.has((name, beat))
    account.tells.push((name, beat))
  }

  name
}

// Returns who was asked, and the first legal move that they typed.
fn check_questions(edit game: Transcript, edit account: Account) -> (Text, Text) {
  question = game.printed.first_where(line => line.contains(" move? (")) else panic("no question")
  name = if question.starts_with("Your move?") { "You" } else { words_of(question)[0] }
  check_turn_screen(edit game, edit account, name)

  moves = account.moves(name)
  whose = if name == "You" { "Your" } else { "{name}, your" }
  peek = if account.people.size > 1 { ", peek" } else { "" }
  loop {
    expect game.line() == "{whose} move? ({moves.keys().join(", ")}{peek}, advice, help, quit)"
    answer = game.typed.remove(0)
    if moves.keys().first_where(word => word.starts_with(answer)) is some(word) {
      return (name, word)
    }

    if answer is "peek" | "p" and account.people.size > 1 {
      check_opening(edit game, name)
      expect whispered(edit game) == account.hints[name]
      expect game.line() == account.prospects(name)
      check_hiding(edit game)
      check_turn_screen(edit game, edit account, name)
    } else if answer is "advice" | "a" {
      check_advice(edit game, edit account, name)
    } else if answer is "peek" | "p" | "show" | "s" {
      expect game.line() == "That isn't a move, and you can't stand still."
    } else {
      expect game.line().contains("gap")
    }
  }
}

// Advice has to be a legal move, and out of other people's sight.
fn check_advice(edit game: Transcript, edit account: Account, name: Str) {
  if account.people.size > 1 { check_opening(edit game, name) }
  allowed = account.moves(name).map((word, to) => {
    action = match to {
      :in_gap(place) => "block gap {place}"
      :on(ring, place) if word == "cross" => "cross to {ring.name} {place}"
      :on(ring, place) => "step {word} to {ring.name} {place}"
    }

    "In your place, a computer rider would {action}."
  })

  expect allowed.has(game.line())
  if account.people.size > 1 {
    check_hiding(edit game)
    check_turn_screen(edit game, edit account, name)
  }
}

// Checks all that a person is shown before they're asked for a move.
fn check_turn_screen(edit game: Transcript, edit account: Account, name: Str) {
  check_board(edit game, edit account)
  if account.people.size == 1 { expect game.line() == account.prospects(name) }
  if account.recalled_tells(name) is some(recalled) {
    expect game.long_line().replace(" and ", ", ") == "Looking unworried: {recalled}"
  }

  check_menu(edit game, account, name)
}

fn check_menu(edit game: Transcript, account: Account, name: Str) {
  expect game.line().trim() == "fewest steps to a seat"
  expect game.line().starts_with("  move   to        beat {account.beat} ")
  for word, to in account.moves(name) {
    var after = copy account
    after.spots[name] = to
    won = after.settled().first_where(dash => dash.name == name)
    row = game.line()
    cells = words_of(row)
    expect cells[0] == word
    for ahead in 0..=min(2, 10 - account.beat) {
      expect cells[3 + ahead] == "{after.fewest_steps(name, ahead)}"
    }

    expect spot_at(cells[1], cells[2].to_int() else panic("no place")) == to
    expect row.ends_with(if won is some(dash) { "you get the {dash.animal}" } else { "NO SEAT" })
  }
}

// Reads a board and the order below it, which have to agree with all that came before.
fn check_board(edit game: Transcript, edit account: Account) {
  var rows = List<Text>()
  for _ in 0..8 { rows.push(game.line().pad_end(79)) }
  var spots = Map<Text, Spot>(), animals = Map<Text, Spot>(), previews = Map<Text, Spot>()
  for place in 1..=12 {
    cells = rows.map(row => "{row[1 + 6 * place..7 + 6 * place].trim()}")
    expect cells[0] == "{place}"
    for (cell, ring) in [(cells[1], "outer"), (cells[7], "inner")] {
      if not cell.is_empty() { previews[cell] = spot_at(ring, place) }
    }

    for (cell, ring) in [(cells[2], "outer"), (cells[6], "inner")] {
      expect not animals.has(cell)
      if not cell.is_empty() { animals[cell] = spot_at(ring, place) }
    }

    for (cell, part) in [(cells[3], "outer"), (cells[4], "gap"), (cells[5], "inner")] {
      for mark in cell.bytes.filter(byte => byte == '@' or byte.is_letter()) {
        name = account.riders.first_where(each => mark == if each == "You" { '@' } else { each[0] })
          else panic("nobody has that mark")
        expect not spots.has(name)
        spots[name] = spot_at(part, place)
      }
    }
  }

  (_, some(order)) = game.long_line().cut_text("Order for moves and ties: ") else panic("no order")
  account.see_order(words_of(order))
  expect spots.keys().sorted() == account.order.sorted() and animals.size == spots.size - 1
  for name, spot in account.spots { expect spots.get(name) == spot }
  if not account.animals.is_empty() { expect animals == account.animals }
  expect previews == Map.of_pairs(animals.map((name, spot) => (name.lower_ascii(), carried(spot))))
  account.spots = spots
  account.animals = animals
}

// Returns who was left out.
fn check_dash(edit game: Transcript, account: Account) -> Text {
  var on_foot = copy account.order
  for won in account.settled() {
    on_foot.retain(name => name != won.name)
    action = if won.steps == 0 {
      "{doing(won.name, "hop", "s")} straight onto"
    } else {
      "{doing(won.name, "dash", "es")} {won.steps.with_noun("step", "steps")} to"
    }

    line = game.long_line()
    (told, tie) = line.cut_text(", winning a tie with ")
    expect told.trim_suffix(".") == "  {action} the {won.animal}"
    named = words_of((tie else "").replace("you", "You")).filter(word => word != "and")
    level = account.dashes().filter(dash => dash.animal == won.animal and dash.steps == won.steps)
    expect named == on_foot.filter(name => level.any(dash => dash.name == name))
  }

  [loser] = on_foot else panic("not exactly one rider is left")
  verb = if loser == "You" { "are" } else { "is" }
  expect game.line() == "{loser} {verb} left without a seat, and out of the game."
  loser
}

fn check_reveal(edit game: Transcript, account: Account) {
  for name in account.order {
    line = game.line()
    [a, b, c] = words_of(line).filter_map(word => word.to_int()) else panic("not three hints")
    expect line == "  {name} knew that beats {a}, {b} and {c} were safe."
    expect 3 <= a < b < c <= 10 and not [a, b, c].has(account.beat)
    if account.people.has(name) { expect account.hints[name] == [a, b, c] }
  }
}

fn Account.see_order(edit self, order: [Text]) {
  if not @order.is_empty() { expect order == @order }
  @order = order
}

fn Account.turn_rings(edit self) {
  @beat += 1
  @order = @order[1..] + [@order[0]]
  @animals = Map.of_pairs(@animals.map((name, spot) => (name, carried(spot))))
}

fn Account.possible_stops(self, name: Str) -> List<Int> {
  [3, 4, 5, 6, 7, 8, 9, 10].filter(beat => beat >= @beat and not @hints[name].has(beat))
}

fn Account.prospects(self, name: Str) -> Text {
  stops = @possible_stops(name)
  if stops == [@beat] { return "The music WILL stop on this beat." }
  verdict = if stops.has(@beat) { "RISKY" } else { "safe" }
  "This beat is {verdict}. Possible stops: {stops.map(beat => "{beat}").join(" ")}"
}

fn Account.recalled_tells(self, name: Str) -> Text? {
  var notes = List<Text>()
  for beat in @beat..=10 {
    if name == "You" and not @possible_stops(name).has(beat) { continue }
    names = @tells.filter(seen => seen.0 != "You" and seen.1 == beat).map(seen => "{seen.0}")
    if not names.is_empty() { notes.push("{names.join(", ")} about {beat}") }
  }

  if notes.is_empty() { none } else { notes.join("; ") }
}

fn Account.blocked(self) -> List<Place> {
  @spots.values().filter_map(spot => if spot is :in_gap(place) { some(place) } else { none })
}

// Where each word that this rider may say would take them.
fn Account.moves(self, name: Str) -> Map<Text, Spot> {
  var moves = Map<Text, Spot>()
  match @spots[name] {
    :in_gap(place) => {
      moves["in"] = :on(:inner, place)
      moves["out"] = :on(:outer, place)
    }
    :on(ring, place) => {
      moves["left"] = :on(ring, (place + 10) % 12 + 1)
      moves["right"] = :on(ring, place % 12 + 1)
      if place % 3 == 0 and not @blocked().has(place) {
        moves["cross"] = :on(if ring is :outer { :inner } else { :outer }, place)
        moves["block"] = :in_gap(place)
      }
    }
  }

  moves
}

// A rider's shortest dash this many beats after the move that they've just made, if the others keep
// out of the way as far as their turns let them.
fn Account.fewest_steps(self, mover: Str, ahead: Int) -> Int {
  var later = copy self
  for name in @order[@rank_of(mover) + 1..] { later.step_aside(name) }
  if ahead == 0 {
    lengths = walked(later.spots[mover], later.blocked())
    return later.animals.map((_, spot) => lengths[spot]).min() else panic("no animal")
  }

  later.turn_rings()
  for name in copy later.order[..later.rank_of(mover)] { later.step_aside(name) }
  var options = List<Int>()
  for _, to in later.moves(mover) {
    later.spots[mover] = to
    options.push(later.fewest_steps(mover, ahead - 1))
  }

  options.min() else panic("no move")
}

fn Account.rank_of(self, name: Str) -> Size { @order.find(name) else panic("that rider is out") }

// A rider's first move is "left" or "in", so it never blocks.
fn Account.step_aside(edit self, name: Str) { @spots[name] = @moves(name).values()[0] }

data Run { steps: Int, rank: Int, animal: Text, name: Text }

// Every rider's dash to every animal, by length, then by the order, then by the alphabet.
fn Account.dashes(self) -> List<Run> {
  var runs = List<Run>()
  for rank, name in @order {
    lengths = walked(@spots[name], @blocked())
    for animal, spot in @animals { runs.push(Run { steps: lengths[spot], rank, animal, name }) }
  }

  runs.sorted_by(run => (run.steps, run.rank, run.animal[..]))
}

fn Account.settled(self) -> List<Run> {
  var won = List<Run>()
  for run in @dashes() {
    if not won.any(other => other.name == run.name or other.animal == run.animal) { won.push(run) }
  }

  won
}

// Where an animal will be on the next beat.
fn carried(spot: Spot) -> Spot {
  :on(ring, place) = spot else panic("an animal is in a gap")
  :on(ring, (place + if ring is :outer { 1 } else { 2 }) % 12 + 1)
}

fn spot_at(part: Str, place: Place) -> Spot {
  if part == "gap" { return :in_gap(place) }
  :on(Ring.from_name(part) else panic("no ring"), place)
}

fn doing(name: Str, verb: Str, ending: Str) -> Text {
  "{name} {verb}{if name == "You" { "" } else { ending }}"
}

fn words_of(line: Str) -> List<Text> { line.words().map(word => "{word.trim_chars(punctuation)}") }
