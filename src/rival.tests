import server/scenarios { run_command }
import ./floor { scatter }
import ./futures { best_dashes, certain_moves, crowded_turns }
import ./layouts { cast, laid_out }
import ./main { with_tool }
import ./round { Round }
import ./tell { Tell }

// Ada moves last. The Camel is just ahead of her, and about to run away around the ring.
fn chase(beat: Int, hints: [Int]) -> View {
  View { floor: laid_out([:on(:outer, 8), :on(:outer, 4)], [(:outer, 6)]), beat, rank: 1, hints }
}

test "the odds are shared among the beats that may still be the stop" {
  expect stop_odds(chase(6, [3, 4, 8])) == [0.25, 0.25, 0.0, 0.25, 0.25]
  expect stop_odds(chase(1, [3, 4, 8]))[..5] == [0.0, 0.0, 0.0, 0.0, 0.2]
}

test "a rider chases a seat on a risky beat, and goes to meet it on a safe one" {
  expect choose(chase(7, [8, 9, 10])) == :right
  expect choose(chase(7, [7, 8, 9])) == :left
}

test "a beat seems less likely when a rival is unworried about it, but never impossible" {
  view = chase(9, [])
  expect stop_odds(View { ..view, tells: [Tell { rider: :you, beat: 9 }] })
    == [0.3 / 1.3, 1.0 / 1.3]
  expect stop_odds(View { ..view, tells: [Tell { rider: :ada, beat: 9 }] }) == [0.5, 0.5]
}

test "a bluff can lure a rider away from the seat" {
  // Only beats 8 and 10 are left. Chasing the Camel suits 8, and going to meet it suits 10.
  view = View {
    ..chase(7, [7, 9]),
    floor: laid_out([:on(:outer, 8), :on(:outer, 2)], [(:outer, 5)]),
  }

  expect choose(View { ..view, tells: [Tell { rider: :you, beat: 10 }] }) == :right
  expect choose(View { ..view, tells: [Tell { rider: :you, beat: 8 }] }) == :left

  // Only the bluff that changes her move counts as swaying her.
  bluffed = View { ..view, tells: [Tell { rider: :you, beat: each(8, 10) }] }
  expect is_swayed_by(:you, bluffed) == (choose(bluffed) != choose(view))
  expect not is_swayed_by(:bram, bluffed)
}

test "you're told when a rival acts on your calm, and only after you've shown it" with scenarios {
  with_tool(() => {
    output = run_command("--seed 51", input: "right\nright\n").stdout
    (before, after) = output.cut_text("Cleo notices how calm you look")
    expect after is not none
    expect before.contains("You step right to outer 1, looking unworried about beat 3.")
  })
}

test "a rider blocks when only that wins the seat" {
  floor = laid_out([:on(:inner, 3), :on(:outer, 3)], [(:outer, 3)])
  expect choose(View { floor, beat: 10, rank: 1, hints: [] }) == :block
}

test "a rider doesn't count on a gap that will still be blocked" {
  // The music stops on the next beat, with the Camel at inner 3 and the Horse at outer 7.
  floor = laid_out([:in_gap(3), :on(:outer, 4), :on(:inner, 8)], [(:inner, 12), (:outer, 5)])
  expect choose(View { floor, beat: 8, rank: 1, hints: [3, 8, 10] }) == :right
}

test "a rider who knows of a later stop heads for the shortest dash there can be" {
  set_time_limit(120s)
  for (floor, rank) in crowded_turns() {
    bests =
      Map.of(floor.legal_moves(rank), move => (move, best_dashes(floor.after(rank, move), rank)))
    for ahead in 1..=2 {
      hints = [3, 8, 9, 10].filter(beat => beat != 8 + ahead)
      chosen = bests[choose(View { floor, beat: 8, rank, hints })]
      expect bests.values().all(other => chosen[ahead] <= other[ahead])
    }
  }
}

test "a plan is only dropped for the menu's first certain move, and only if the stop is known" {
  set_time_limit(120s)
  var rng = random.new(1), dropped = 0, choices = 0
  for _ in 0..1000 {
    floor = scatter(cast[..rng.between(2, 6)], edit rng)
    rank = Size(rng.below(floor.riders.size))
    certain = certain_moves(floor, rank)
    for view in [
      View { floor, beat: 10, rank, hints: [3, 4, 5] },
      View { floor, beat: 7, rank, hints: [8, 9, 10] },
    ] {
      planned = least_risky(view)
      if certain.is_empty() or certain.has(planned) {
        expect choose(view) == planned
      } else {
        expect choose(view) == certain[0]
        dropped += 1
        if certain.size > 1 { choices += 1 }
      }
    }

    // The one possible stop is a later beat, or there are two and only a tell points to this one.
    tells = [Tell { rider: floor.riders[(rank + 1) % floor.riders.size], beat: 10 }]
    for hints in [[3, 8, 9], [3, 4, 9]] {
      view = View { floor, beat: 8, rank, hints, tells }
      expect choose(view) == least_risky(view)
    }
  }

  expect dropped > 0 and choices > 0
}

test "tells don't change a rider's luck, but their own hints do" (tells: List<Tell>) {
  var plain = dice(chase(7, [3, 4, 8])), told = dice(View { ..chase(7, [3, 4, 8]), tells })
  var other_hand = dice(chase(7, [3, 5, 8]))
  first = plain.next()
  expect told.next() == first
  expect other_hand.next() != first
}

type Style = aimless | greedy | without_hints | same

// How many rounds of four riders you lose, if you play in this style against computer riders.
fn losses(style: Style, rounds: Int) -> Int {
  var lost = 0
  for seed in 0..rounds {
    var rng = random.new(seed), riders = copy cast[..4]
    rng.shuffle(edit riders)
    var round = Round.new(scatter(riders, edit rng), edit rng)
    while round.to_move is some(rank) {
      view = round.view(rank)
      round.play(match if view.floor.riders[rank] == :you { style } else { Style.same } {
        :aimless => rng.choice(view.floor.legal_moves(rank)) else panic("no move")
        :greedy => toward_a_seat(view.floor, rank)
        :without_hints => choose(View { ..view, hints: [] })
        :same => choose(view)
      })
    }

    if round.floor.riders[dash.settle(round.floor).left_out] == :you { lost += 1 }
  }

  lost
}

test "planning beats chasing the nearest seat, and hints are worth having" {
  set_time_limit(120s)
  uninformed = losses(:without_hints, 400)
  expect losses(:same, 400) < uninformed
  expect uninformed < losses(:greedy, 400)
  expect uninformed < losses(:aimless, 400)
}

test "no starting place in the order is much better than another" {
  set_time_limit(120s)
  var lost = Map<Rider, Int>()
  for seed in 0..1200 {
    var rng = random.new(seed)
    var round = Round.new(scatter(cast[..4], edit rng), edit rng)
    while round.to_move is some(rank) { round.play(choose(round.view(rank))) }
    lost.increment(round.floor.riders[dash.settle(round.floor).left_out])
  }

  for rider in cast[..4] { expect 240 <= lost[rider] <= 360 }
}
