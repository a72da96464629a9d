import random
import ./grains { weight_of }
import ./round { Round, grains_at }

test "on each blanket, the forecast is within 3% of a mineral's weight of what real tosses average" {
  aim = each(
    Aim { stand: 180, height: 380 },
    Aim { stand: 600, height: 120 },
    Aim { stand: 500, height: 500 },
  )
  load = Digging.gulch.load()
  var rng = random.new(7), rounds = List<Round>()
  for _ in 0..40 {
    var round = Round(load, 75)
    expect round.toss(1, aim, 50, load.map(_ => Luck.draw(edit rng)))
    rounds.push(round)
  }

  for mound in mounds(load, aim, 50, :gulch) {
    for blanket in field.blankets {
      first = field.left_edge(blanket) / strip_width
      expected = mound.weights[first..first + field.blanket_width / strip_width].sum()
      landed =
        rounds.sum(round => weight_of(grains_at(round.ground, :blanket(blanket)), mound.mineral))
      expect expected.is_near(F64(landed) / 40.0, 0.03 * F64(weight_of(load, mound.mineral)))
    }
  }
}

test "in the dark, the forecast doesn't give the pyrite away" {
  found = mounds([Grain { mineral: :pyrite, size: 30 }], Aim { stand: 200, height: 200 }, 50, :wash)
  expect found.map(mound => mound.weights.sum().round()) == [513_000.0, 0.0, 0.0]
}

// This toss keeps even the finest dust inside the camp, where the mounds are.
test "in the dark, turning pyrite into gold changes no mound's size" (sample: List<Grain>) {
  gilded = sample.map(grain => if grain.mineral == :pyrite {
    Grain { ..grain, mineral: :gold }
  } else {
    grain
  })

  aim = Aim { stand: 200, height: 200 }
  of_gilded = mounds(gilded, aim, 50, :wash)
  for i, mound in mounds(sample, aim, 50, :wash) {
    expect mound.weights.sum().is_near(of_gilded[i].weights.sum(), 0.01)
  }
}

test "in the dark, pyrite is still forecast to land where it really would" {
  (sample, aim) = ([Grain { mineral: :pyrite, size: 30 }], Aim { stand: 200, height: 200 })
  by_day = mounds(sample, aim, 50, :gulch)[1].weights
  for strip, weight in mounds(sample, aim, 50, :wash)[0].weights {
    expect weight.is_near(3.8 * by_day[strip], 0.01)
  }
}
