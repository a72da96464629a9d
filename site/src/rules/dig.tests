// This drops nearly all of blanket 1 back onto it.
const low = Aim { stand: 240, height: 50 }

fn toss(edit dig: Dig, aim: Aim) -> Bool {
  dig.toss(1, aim, 0.0, List.filled(dig.round.load.size, Luck {}))
}

test "nothing is tossed or assayed until the last grain is down" {
  var dig = Dig(each(Digging.all))
  for _ in 0..8 {
    expect dig.phase() == :aiming and toss(edit dig, low)
    while dig.aloft().has(true) {
      expect dig.phase() == :flying and not toss(edit dig, low) and not dig.send_to_assayer(1)
      dig.let_fall(0.1)
    }
  }

  expect dig.phase() == :choosing and dig.report() is none
  expect dig.send_to_assayer(1) and dig.report()?.assay.verdict == :rejected
}

test "pyrite has a mound of its own everywhere but at Moonlight Wash" {
  digging = each(Digging.all)
  risen = Dig(digging).mounds(1, low, 45).map(mound => mound.weights.sum() > 0.0)
  expect risen == [true, digging != :wash, true]
}
