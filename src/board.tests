import ./layouts { laid_out }

test "the board shows riders, blockers, animals and where they'll be next" {
  floor = laid_out([:on(:outer, 2), :in_gap(6), :on(:outer, 2)], [(:outer, 1), (:inner, 11)])
  expect draw(floor) == [
    "         1     2     3     4     5     6     7     8     9     10    11    12",
    "next               camel",
    "OUTER  Camel",
    "         .     @B    .     .     .     .     .     .     .     .     .     .",
    "rail   =============   ===============[A]===============   ===============   ==",
    "         .     .     .     .     .     .     .     .     .     .     .     .",
    "INNER                                                              Horse",
    "next         horse",
  ]
}

test "every rider fits on one place" {
  floor = laid_out(List.filled(6, Spot.on(:inner, 12)), [
    (:outer, 1),
    (:outer, 2),
    (:outer, 3),
    (:inner, 4),
    (:inner, 12),
  ])
  expect draw(floor)[5].ends_with("@ABCDE")
  expect draw(floor).all(line => line.size < 80)
}

test "a person's mark is their initial" {
  floor = laid_out([:on(:outer, 1), :in_gap(3)], [(:outer, 1)], [:person("Mia"), :finn])
  expect draw(floor)[3].starts_with("         M     .")
  expect draw(floor)[4].starts_with("rail   =============[F]===")
}
