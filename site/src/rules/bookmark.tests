import random
import ./flight { Luck }

data Throw { blanket: Blanket, aim: Aim }
type Throws = List<Throw> where it.size <= 10

fn expect_fresh(opening: Opening, digging: Digging) {
  expect opening.dig.digging == digging and opening.dig.round == Dig(digging).round
  expect opening.aim == Aim { stand: 180, height: 380 } and opening.chosen == 1
}

test "a player who leaves during every toss has the same game as one who stays" (
  digging: Digging,
  throws: Throws,
  seed: u32,
) {
  var stayer = Dig(digging), leaver = Dig(digging), rng = random.new(seed)
  for throw in [Throw { blanket: 1, aim: opening_aim }] + throws {
    lucks = List.filled_by(stayer.round.load.size, _ => Luck.draw(edit rng))
    is_thrown = stayer.toss(throw.blanket, throw.aim, 0.0, lucks)
    expect leaver.toss(throw.blanket, throw.aim, 0.0, lucks) == is_thrown
    if not is_thrown { continue }
    stayer.let_fall(60.0)
    found = resume(write(leaver, throw.aim))
    if stayer.phase() == :bust { return expect_fresh(found, digging) }
    expect found.dig.round == stayer.round and found.dig.phase() == stayer.phase()
    expect found.aim == throw.aim and Survey(stayer).suggestion == found.chosen
    leaver = found.dig
  }
}

test "an untouched load comes back with the opening aim" {
  digging = each(Digging.all)
  expect_fresh(resume(write(Dig(digging), Aim { stand: 900, height: 90 })), digging)
}

// Widow's Pass has 640 grains, and 400 is on blanket 2.
fn saved_at_the_pass(tosses: Int = 3, grains: Size = 640, x: Int = 400) -> Text {
  json.fill(
    `{"half_sorted":{"digging":"pass","tosses_made":?,"aim":{"stand":150,"height":400},"positions":?}}`,
    tosses,
    List.filled(grains, x),
  )
}

test "a saved load opens with from one to eight tosses made" {
  tosses = each(1..=8)
  found = resume(saved_at_the_pass(tosses: tosses))
  expect found.dig.digging == :pass and found.dig.tosses_left() == 8 - tosses
  expect found.aim == Aim { stand: 150, height: 400 } and found.chosen == 2
  expect Survey(found.dig).heaps.map(heap => heap.count) == [0, 640, 0, 0, 0, 0]
}

test "a resumed load is assayed only after its eighth toss, and then can't be resumed" {
  var early = resume(saved_at_the_pass(tosses: 7)).dig
  expect not early.send_to_assayer(2)
  var ready = resume(saved_at_the_pass(tosses: 8)).dig
  expect ready.send_to_assayer(2)
  expect_fresh(resume(write(ready, opening_aim)), :pass)
}

test "a save that's missing, can't be read or doesn't fit gives a fresh load at Greenhorn Flat" {
  expect_fresh(resume(none), :flat)
  good = saved_at_the_pass()
  damaged: List<Text> = [
    "",
    "gold!",
    `{}`,
    good.first_bytes(900),
    good.replace("pass", "moon"),
    good.replace("pass", "mesa"),
    good.replace("150", "5000"),
    saved_at_the_pass(grains: 639),
    saved_at_the_pass(grains: 641),
    saved_at_the_pass(tosses: 9),
    saved_at_the_pass(tosses: 0),
    saved_at_the_pass(tosses: -1),
    saved_at_the_pass(x: 2000),
  ]
  for text in damaged { expect_fresh(resume(text), :flat) }
}

// If this fails, the loads that players have saved would open with other grains at their positions.
// So a change to a digging's load needs a new case of Bookmark.
test "each load has the grains, in the order, that saved positions stand for" {
  fingerprints = Digging.all.map(digging => {
    var sum = 0
    for grain in digging.load() {
      sum = (sum * 2003 + grain.mineral.density * 100 + grain.size) % 1_000_000_007
    }

    sum
  })

  expect fingerprints == [318735253, 996059653, 925243315, 77520975, 421434556]
}
