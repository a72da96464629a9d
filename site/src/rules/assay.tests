// These weigh 152, 135 and 2 milligrams.
const nugget = Grain { mineral: :gold, size: 20 }
const fools_gold = Grain { mineral: :pyrite, size: 30 }
const speck = Grain { mineral: :dust, size: 10 }

test "purity goes by weight and not by count" {
  expect purity([nugget, speck, speck, speck]) == 96
  expect purity([nugget, fools_gold]) == 52
}

test "only the gold is paid for" {
  expect judge([nugget, nugget], 50) == :paid(30)
  expect judge([nugget, fools_gold, nugget, speck], 50) == :paid(30)
}

test "a blanket at exactly the posted purity passes, and one more speck spoils it" {
  exact = List.filled(19, speck) + [nugget]
  expect judge(exact, 80) == :paid(15)

  spoiled = exact + [Grain { mineral: :dust, size: 1 }]
  expect purity(spoiled) == 79
  expect judge(spoiled, 80) == :rejected
}

test "an empty blanket is rejected" { expect judge([], 1) == :rejected }
