const aim = Aim { stand: 100, height: 300 }
const gold = Grain { mineral: :gold, size: 20 }

test "at one size, gold lands first, then pyrite, and then dust" {
  expect landing(gold, aim, 50, Luck {}) == 335
  expect landing(Grain { ..gold, mineral: :pyrite }, aim, 50, Luck {}) == 600
  expect landing(Grain { ..gold, mineral: :dust }, aim, 50, Luck {}) == 757
}

test "twice the height or twice the wind carries a grain twice as far" {
  expect drift(gold, 159, 40, Luck {}) == 100
  expect drift(gold, 318, 40, Luck {}) == 200
  expect drift(gold, 159, 80, Luck {}) == 200
}

test "luck stretches the drift and shifts the start" {
  expect landing(gold, Aim { stand: 100, height: 159 }, 40, Luck { tumble: 120, scatter: -7 })
    == 213
}
