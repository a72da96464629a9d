fn lying(mineral: grains.Mineral, size: grains.GrainSize, blanket: Blanket) -> Resting {
  Resting { grain: Grain { mineral, size }, x: field.left_edge(blanket) }
}

// Blanket 2 has $15 of clean gold, and blanket 3 has $51 of gold under 625 milligrams of pyrite.
const ground = [lying(:gold, 20, 2), lying(:gold, 30, 3), lying(:pyrite, 50, 3), lying(:dust, 9, 6)]

test "each blanket is tallied by itself" {
  tallies = of_each_blanket(ground, 70)
  expect tallies.map(tally => tally.purity) == [0, 100, 45, 0, 0, 0]
  expect tallies.map(tally => tally.worth) == [0, 15, 51, 0, 0, 0]
}

test "the best blanket that would pass is spared until the assay" {
  expect suggest(of_each_blanket(ground, 70), true) == 3
  expect suggest(of_each_blanket(ground, 70), false) == 2
  expect suggest(of_each_blanket(ground, 45), true) == 2
  expect suggest(of_each_blanket(ground, 45), false) == 3
}

test "an empty blanket is never suggested" {
  expect suggest(of_each_blanket(ground[..1], 70), true) == 2
  expect suggest(of_each_blanket([], 70), true) is none
}

test "a grain in the air isn't counted" {
  expect landed(ground, [true, false, false, false]) == ground[1..]
}

test "in the dark, gold and pyrite are measured together" {
  tallies = of_each_blanket(ground + [lying(:dust, 50, 3)], 70)
  expect tallies[2].glitter() == Glitter { percent: 81, millimeters: 4.0 }
  expect tallies[5].glitter() is none
}

test "in the dark, the first blanket that looks pure enough is spared, or else the first of all" {
  for (tallies, to_toss, to_sell) in [
    (of_each_blanket(ground, 70), 3, 2),
    (of_each_blanket(ground, 45), 3, 2),
    (of_each_blanket(ground[1..], 70), 6, 3),
    (of_each_blanket([lying(:dust, 9, 1), lying(:gold, 20, 2)], 70), 1, 2),
  ] {
    expect suggest_in_the_dark(tallies, true) == to_toss
    expect suggest_in_the_dark(tallies, false) == to_sell
  }
}
