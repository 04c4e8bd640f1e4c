import random
import server/scenarios
import ./carousel { Place, Ring }
import ./golden { check_golden }
import ./layouts { cast, crowded, laid_out }

const mia = Rider.person("Mia")
const tom = Rider.person("Tom")

fn trio(riders: [Rider] = cast) -> Floor {
  laid_out([:on(:outer, 3), :on(:outer, 5), :on(:inner, 8)], [(:outer, 4), (:inner, 8)], riders)
}

fn seen_on(beat: Int, tells: [Tell] = []) -> View {
  View { floor: trio(), beat, rank: 0, hints: [4, 7, 10], tells }
}

test "the player is told their hints, and which beats may still be the stop" {
  expect whisper(seen_on(1)).contains("won't stop on beats 4, 7 and 10.")
  expect prospects(seen_on(1)) == "This beat is safe. Possible stops: 3 5 6 8 9"
  expect prospects(seen_on(6)) == "This beat is RISKY. Possible stops: 6 8 9"
  expect prospects(seen_on(7)) == "This beat is safe. Possible stops: 8 9"
  expect prospects(seen_on(9)) == "The music WILL stop on this beat."
}

test "only rivals' tells about possible stops are recalled" {
  tells = [(Rider.ada, 3), (:ada, 6), (:bram, 6), (:bram, 7), (:you, 5)].map(
    ((rider, beat)) => Tell { rider, beat }
  )
  expect unworried(recalled_tells(seen_on(5, tells))) == "Looking unworried: Ada and Bram about 6"
  expect unworried(recalled_tells(seen_on(7, tells))) is none
}

test "a named person is reminded of every tell from this beat on, whatever their hints" {
  second = each(tom, Rider.bram)
  tells = [(Rider.ada, 4), (mia, 10), (:ada, 7), (mia, 5), (mia, 7)].map(((rider, beat)) => Tell {
    rider,
    beat,
  })

  expect unworried(recalled_tells(View { ..seen_on(5, tells), floor: trio([mia, second, :ada]) }))
    == "Looking unworried: Mia about 5; Ada and Mia about 7; Mia about 10"
}

test "a turn shows the possible stops only if one person rides" {
  last_person = turn(View { ..seen_on(6), floor: trio([mia, :bram, :ada]) })
  expect last_person.has("This beat is RISKY. Possible stops: 6 8 9")

  watched = View { ..seen_on(each(1..=10)), floor: trio([mia, tom, :ada]) }
  expect turn(watched) == turn(View { ..watched, hints: [] })
  expect not turn(watched).any(line => line.lower_ascii().contains("this beat"))
}

test "a move is reported with its tells" {
  expect moved(trio(), 0, :block, []) == "You block gap 3."
  expect moved(trio(), 0, :cross, []) == "You cross to inner 3."
  expect moved(trio(), 1, :right, [Tell { rider: :ada, beat: 5 }])
    == "Ada steps right to outer 6, looking unworried about beat 5."
}

test "advice names the move, and where it leads" {
  in_gap = View { ..seen_on(1), floor: trio().after(0, :block) }
  (view, move, wording) = each(
    (seen_on(1), Move.left, "step left to outer 2"),
    (seen_on(1), Move.right, "step right to outer 4"),
    (seen_on(1), Move.cross, "cross to inner 3"),
    (seen_on(1), Move.block, "block gap 3"),
    (in_gap, Move.step_in, "step in to inner 3"),
    (in_gap, Move.step_out, "step out to outer 3"),
  )
  expect advice(view, move) == "In your place, a computer rider would {wording}."
}

test "the menu previews each legal move, up to the last beat" {
  expect menu(seen_on(9)) == [
    "                   fewest steps to a seat",
    "  move   to        beat 9   beat 10  as things stand",
    "  left   outer 2     2        3      NO SEAT",
    "  right  outer 4     0        1      you get the Camel",
    "  cross  inner 3     2        3      NO SEAT",
    "  block  gap 3       2        3      NO SEAT",
  ]
}

test "the menu doesn't count a block that has to end before the music can stop" {
  // Ada has yet to move on this beat, so she'll be out of the gap by the dash.
  floor = laid_out([:on(:outer, 2), :in_gap(3)], [(:inner, 3)])
  expect menu(View { ..seen_on(9), floor })[2..] == [
    "  left   outer 1     3        5      NO SEAT",
    "  right  outer 3     1        3      NO SEAT",
  ]
}

test "the dash is told in order, with its ties" {
  expect scramble(trio(), 5, dash.settle(trio())).last_items(4) == [
    "Order for moves and ties: You, Ada, Bram",
    "  Bram hops straight onto the Horse.",
    "  You dash 1 step to the Camel, winning a tie with Ada.",
    "Ada is left without a seat, and out of the game.",
  ]
}

test "a tie among many riders is continued on the next line" {
  mounts = [1, 2, 3, 4, 5].map(place => (Ring.outer, Place(place)))
  crowd = laid_out(List.filled(6, Spot.on(:outer, 1)), mounts)
  lines = scramble(crowd, 5, dash.settle(crowd))
  expect lines.all(line => line.size < 80)
  expect lines.join("\n").contains("a tie with Ada, Bram, Cleo, Dev\n    and Esme.\n")
}

test "the riders in any tie are named in the order that's shown above the dash" (seed: u64) {
  var rng = random.new(seed), riders = copy cast[..rng.between(3, 6)]
  rng.shuffle(edit riders)
  floor = crowded(riders, edit rng)  // Most of its dashes have a tie among several.

  text = scramble(floor, 5, dash.settle(floor)).join("\n").replace("\n    ", " ")
  (_, some(told)) = text.cut_text("Order for moves and ties: ") else panic("no order")
  lines = told.replace("you", "You").lines().map(line => names_in(line))
  for named in lines[1..] { expect named == lines[0].filter(name => named.has(name)) }
}

fn names_in(line: Str) -> List<Text> {
  words = line.words().map(word => "{word.trim_chars(",").trim_chars(".")}")
  words.filter(word => cast.any(rider => rider.title() == word))
}

test "a tie's losers are named in order, though the first of them goes out" with scenarios {
  check_golden("tie_of_three")
}

test "a tie's losers are named in order, though a later one is seated sooner" with scenarios {
  check_golden("tie_of_four")
}

test "people are called by their names" {
  floor = trio([mia, tom, :ada])
  expect question(View { ..seen_on(1), floor, rank: 1 }).starts_with("Tom, your move? (left, ")
  expect moved(floor, 0, :left, []) == "Mia steps left to outer 2."
  expect swayed(:ada, mia) == "Ada notices how calm Mia looks, and changes course."
  expect scramble(floor, 5, dash.settle(floor)).last_items(2) == [
    "  Mia dashes 1 step to the Camel, winning a tie with Tom.",
    "Tom is left without a seat, and out of the game.",
  ]
  expect victory(mia) == "Mia wins, as the last rider left!"
}

test "an order of six long names is continued on the next line" {
  people = ["A", "B", "C", "D", "E", "F"].map(letter => Rider.person(letter.repeat(8)))
  mounts = [1, 2, 3, 4, 5].map(place => (Ring.outer, Place(place)))
  expect order(laid_out(List.filled(6, Spot.on(:outer, 1)), mounts, people)) == [
    "Order for moves and ties: AAAAAAAA, BBBBBBBB, CCCCCCCC, DDDDDDDD, EEEEEEEE,",
    "    FFFFFFFF",
  ]
}

test "a game continues its order on the next line too" with scenarios { check_golden("long_order") }

test "a refusal gives its reason" {
  expect refusal(:in_gap(3), :block).contains("leave the gap")
  expect refusal(:on(:outer, 3), :step_in).contains("aren't in a gap")
  expect refusal(:on(:outer, 3), :cross).contains("blocking")
  expect refusal(:on(:outer, 4), :cross).contains("no gap here")
}
