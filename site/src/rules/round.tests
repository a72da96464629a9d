const gold = Grain { mineral: :gold, size: 20 }
const pyrite = Grain { mineral: :pyrite, size: 20 }
const fine_dust = Grain { mineral: :dust, size: 5 }

fn toss(edit round: Round, blanket: Blanket, stand: flight.Stand = 100) -> Bool {
  round.toss(blanket, Aim { stand, height: 300 }, 50, List.filled(round.load.size, Luck {}))
}

test "a toss sorts the load along the row, and blows the finest away" {
  var round = Round([fine_dust, gold, pyrite], 90)
  expect toss(edit round, 1, stand: 400)
  expect grains_at(round.ground, :blanket(3)) == [gold]
  expect grains_at(round.ground, :blanket(5)) == [pyrite]
  expect grains_at(round.ground, :desert) == [fine_dust]
}

test "a blanket that's thrown again joins what lies where it lands" {
  var round = Round([gold, pyrite], 90)
  expect toss(edit round, 1) and toss(edit round, 1, stand: 400)
  expect grains_at(round.ground, :blanket(3)) == [gold, pyrite]
}

test "an empty blanket costs no toss" {
  var round = Round([gold], 90)
  expect not toss(edit round, 2)
  expect round.tosses_made == 0
}

test "after eight tosses, and not before, one blanket is assayed" {
  var round = Round([gold, pyrite], 90)
  for _ in 0..8 {
    expect not round.send_to_assayer(1)
    expect toss(edit round, 1)
  }

  expect not toss(edit round, 1)
  expect round.send_to_assayer(1) and not round.send_to_assayer(3)
  expect round.assay == Assay { blanket: 1, verdict: :paid(15) }
}
