import ./dig { Dig }
import ./diggings { Digging }
import ./flight { Aim, Luck, WindSpeed, landing }
import ./grains { Grain }
import ./layouts { gold, lay_out, pyrite, several }
import ./survey { Survey }
import ./wind { to_wind_speed }

fn dig_with(digging: Digging, piles: [List<Grain>]) -> Dig {
  Dig.resumed(digging, lay_out(digging, piles), 1) else panic("that's no load")
}

fn risks_of(dig: Dig, chosen: Blanket, aim: Aim, wind: WindSpeed) -> List<Tally> {
  at_risk(Survey(dig).heaps, chosen, dig.mounds(chosen, aim, wind), dig.digging.posted)
}

// The blankets that a low toss puts at risk, and the one to name with its worth. They have to be
// the same in every wind that the digging has.
fn warning_of(dig: Dig, chosen: Blanket, stand: flight.Stand) -> (List<Blanket>, (Blanket, Int)?) {
  aim = Aim { stand, height: 50 }
  (usual, gust) = (dig.digging.usual_wind, dig.digging.usual_wind * dig.digging.gustiness)
  risks = risks_of(dig, chosen, aim, to_wind_speed(usual))
  for speed in to_wind_speed(usual - gust)..=to_wind_speed(usual + gust) {
    expect risks_of(dig, chosen, aim, speed) == risks
  }

  (risks.map(it => it.blanket), dearest(risks).map(it => (it.blanket, it.worth)))
}

test "pyrite that's aimed at clean gold puts it at risk, and pyrite that's aimed past it doesn't" {
  dig = dig_with(:flat, [[], gold(4), [], pyrite(7)])
  expect warning_of(dig, 4, 385) == ([2], some((2, 60)))
  expect warning_of(dig, 4, 835) == ([], none)
}

test "how much pyrite is too much depends on the posted purity" {
  expect warning_of(dig_with(:flat, [[], gold(4), [], pyrite(1)]), 4, 385) == ([], none)
  expect warning_of(dig_with(:flat, [[], gold(4), [], pyrite(3)]), 4, 385) == ([2], some((2, 60)))
  expect warning_of(dig_with(:mesa, [[], gold(4), [], pyrite(1)]), 4, 380) == ([2], some((2, 60)))
}

test "the gold that lands with the pyrite counts too" {
  expect warning_of(dig_with(:flat, [[], gold(1), [], pyrite(1)]), 4, 385) == ([2], some((2, 15)))
  expect warning_of(dig_with(:flat, [[], gold(1), [], pyrite(1) + gold(4)]), 4, 385) == ([], none)
}

test "of several at risk, the dearest is named, and the lowest on a tie" {
  (on_second, named) = each((3, 3), (4, 2))
  dig = dig_with(:flat, [[], gold(on_second), gold(4), [], pyrite(7)])
  expect warning_of(dig, 5, 455) == ([2, 3], some((named, 60)))
}

test "a dearer blanket that's safe isn't the one that's named" {
  dig = dig_with(:flat, [gold(4), gold(1), [], pyrite(7)])
  expect warning_of(dig, 4, 385) == ([2], some((2, 15)))
}

test "a blanket that would be rejected anyway isn't at risk" {
  expect warning_of(dig_with(:flat, [[], gold(4) + pyrite(3), [], pyrite(4)]), 4, 385) == ([], none)
}

test "tossing clean gold puts nothing at risk" (aim: Aim, wind: WindSpeed) {
  expect risks_of(dig_with(:flat, [[], gold(4), [], pyrite(7)]), 2, aim, wind).is_empty()
}

// With this aim, most of its gold falls short of it and most of its pyrite lands back on it.
test "the chosen blanket isn't at risk from its own pyrite" {
  dig = dig_with(:flat, [[], gold(5) + pyrite(2)])
  aim = Aim { stand: 140, height: 250 }
  now = Tally(dig.round.ground, 2, 70)
  expect now.would_pass and would_fall_short(now, dig.mounds(2, aim, 45), 70)
  expect risks_of(dig, 2, aim, 45).is_empty()
}

test "by moonlight, nothing is at risk" {
  mineral = each(grains.Mineral.gold, grains.Mineral.pyrite)
  dig = dig_with(:wash, [[], several(1, mineral, 24), [], several(3, :dust, 40) + pyrite(3)])
  expect warning_of(dig, 4, 385) == ([], none)
}

// The gold is 7 parts in 10 of the weight.
test "a likely purity that's just the posted one is safe, and a microgram more of dust isn't" {
  now = Tally {
    blanket: 1,
    grains: several(7, :gold, 10),
    purity: 100,
    worth: 13,
    would_pass: true,
  }

  (dust, is_short) = each((57_000.0, false), (57_001.0, true))
  weights = List.filled_by(forecast.strip_count, strip => if strip == 22 { dust } else { 0.0 })
  expect would_fall_short(now, [Mound { mineral: :dust, weights }], 70) == is_short
}

// A slow model of a blanket's likely purity, in percent, that goes through every roll of the dice.
fn likely_purity(
  lying: [Grain],
  blanket: Blanket,
  thrown: [Grain],
  aim: Aim,
  wind: WindSpeed,
) -> F64 {
  var gold_weight = F64(weight_of(lying, :gold)), weight = F64(total_weight(lying))
  for grain in thrown {
    var rolls = 0
    for tumble in 50..=150 {
      x = landing(grain, aim, wind, Luck { tumble })
      for scatter in -60..=60 {
        if field.place_at(x + scatter) != :blanket(blanket) { continue }
        rolls += (51 - (tumble - 100).abs()) * (61 - scatter.abs())
      }
    }

    expected = F64(grain.weight()) * F64(rolls) / F64(51 * 51 * 61 * 61)
    weight += expected
    if grain.mineral == :gold { gold_weight += expected }
  }

  100.0 * gold_weight / weight
}

test "the warning agrees with every roll of the dice, unless it's within 3 points of the mark" {
  set_time_limit(120s)
  (height, wind) = (each(50, 200, 500), each(30, 60))
  thrown = gold(1) + pyrite(4) + several(2, :dust, 40)
  dig = dig_with(:flat, [gold(1), gold(2), thrown, gold(1), gold(2), gold(1)])
  var warnings = 0
  for stand in 60..=1040 by 35 {
    aim = Aim { stand, height }
    marked = risks_of(dig, 3, aim, wind).map(it => it.blanket)
    warnings += marked.size
    for (blanket, count) in [(1, 1), (2, 2), (4, 1), (5, 2), (6, 1)] {
      likely = likely_purity(gold(count), blanket, thrown, aim, wind)
      expect marked.has(blanket) == (likely < 70.0) or likely.is_near(70.0, 3.0)
    }
  }

  expect warnings > 0
}
