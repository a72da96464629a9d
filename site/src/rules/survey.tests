import ./grains { Grain }

fn lying(mineral: grains.Mineral, size: grains.GrainSize, x: Int) -> Resting {
  Resting { grain: Grain { mineral, size }, x }
}

// Blanket 1 has pyrite, 2 has dust, 3 has $15 of gold and 4 has $51. Another $1 of it is lost.
const ground = [
  lying(:pyrite, 20, 300), lying(:dust, 20, 400), lying(:gold, 20, 600), lying(:gold, 30, 700),
  lying(:gold, 10, 100),
]

test "by day, a survey goes by the gold" {
  sorting = look_over(ground, 0, true, :flat)
  expect sorting.heaps.map(heap => heap.count) == [1, 1, 1, 1, 0, 0]
  expect sorting.best_to_sell?.worth == 51 and sorting.lost_worth == 1
  expect sorting.suggestion == 3 and look_over(ground, 0, false, :flat).suggestion == 4
}

test "by moonlight, pyrite reads as gold does, and blankets are offered by their place" {
  sorting = look_over(ground, 0, true, :wash)
  glitter = Reading.by_moonlight(Glitter { percent: 100, millimeters: 2.0 })
  expect sorting.heaps[..3].map(heap => heap.reading) == [glitter, :by_moonlight(none), glitter]
  expect sorting.suggestion == 2 and look_over(ground, 0, false, :wash).suggestion == 1
}

// The first is 90% pure and would be paid for, and the second has no gold at all.
test "by moonlight, dusty gold reads just as dusty pyrite does" {
  real = look_over([lying(:gold, 20, 300), lying(:dust, 20, 300)], 0, false, :wash)
  fake = look_over([lying(:pyrite, 20, 300), lying(:dust, 20, 300)], 0, false, :wash)
  expect real.heaps[0] == fake.heaps[0]
}

test "by moonlight, waste that was tossed upwind isn't taken for the blanket to sell" {
  sorted = [lying(:dust, 20, 300), lying(:gold, 20, 400), lying(:pyrite, 40, 600)]
  expect look_over(sorted, 0, false, :wash).suggestion == 2
  expect look_over(sorted, 0, true, :wash).suggestion == 3
}

test "the blanket that looks best to sell is offered for a toss only if there's no other" (
  piles: List<(Grain, Blanket)>,
  digging: Digging,
) {
  laid = piles.map(((grain, blanket)) => Resting { grain, x: field.left_edge(blanket) })
  keeper = look_over(laid, 0, false, digging).suggestion else return
  if Tally(as_seen(laid, digging), keeper, digging.posted).would_pass {
    is_alone = piles.all(((_, blanket)) => blanket == keeper)
    expect (look_over(laid, 0, true, digging).suggestion == keeper) == is_alone
  }
}
