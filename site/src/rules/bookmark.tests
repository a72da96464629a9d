import random
import ./flight { Luck }

data Throw { blanket: Blanket, aim: Aim }
type Throws = List<Throw> where it.size <= 10

fn expect_fresh(opening: Opening, digging: Digging) {
  expect opening.trip.dig.digging == digging and opening.trip.dig.round == Dig(digging).round
  expect opening.aim == Aim { stand: 180, height: 380 } and opening.chosen == 1
  expect opening.trip.season is none
}

test "a player who leaves during every toss has the same game as one who stays" (
  digging: Digging,
  throws: Throws,
  seed: u32,
) {
  var stayer = Dig(digging), leaver = Trip.single(digging), rng = random.new(seed)
  for throw in [Throw { blanket: 1, aim: opening_aim }] + throws {
    lucks = List.filled_by(stayer.round.load.size, _ => Luck.draw(edit rng))
    is_thrown = stayer.toss(throw.blanket, throw.aim, 0.0, lucks)
    expect leaver.toss(throw.blanket, throw.aim, 0.0, lucks) == is_thrown
    if not is_thrown { continue }
    stayer.let_fall(60.0)
    found = resume(write(leaver, throw.aim))
    if stayer.phase() == :bust { return expect_fresh(found, digging) }
    expect found.trip.dig.round == stayer.round and found.trip.dig.phase() == stayer.phase()
    expect found.aim == throw.aim and Survey(stayer).suggestion == found.chosen
    leaver = found.trip
  }
}

test "an untouched load comes back with the opening aim" {
  digging = each(Digging.all)
  expect_fresh(resume(write(Trip.single(digging), Aim { stand: 900, height: 90 })), digging)
}

// Widow's Pass has 640 grains, and 400 is on blanket 2.
fn saved_at_the_pass(tosses: Int = 3, grains: Size = 640, x: Int = 400) -> Text {
  json.fill(
    `{"half_sorted":{"digging":"pass","tosses_made":?,"aim":{"stand":150,"height":400},"positions":?}}`,
    tosses,
    List.filled(grains, x),
  )
}

test "a saved load opens with from one to eight tosses made" {
  tosses = each(1..=8)
  found = resume(saved_at_the_pass(tosses: tosses))
  expect found.trip.dig.digging == :pass and found.trip.dig.tosses_left() == 8 - tosses
  expect found.aim == Aim { stand: 150, height: 400 } and found.chosen == 2
  expect Survey(found.trip.dig).heaps.map(heap => heap.count) == [0, 640, 0, 0, 0, 0]
}

test "a resumed load is assayed only after its eighth toss, and then can't be resumed" {
  var early = resume(saved_at_the_pass(tosses: 7)).trip
  expect not early.sell(2)
  var ready = resume(saved_at_the_pass(tosses: 8)).trip
  expect ready.sell(2)
  expect_fresh(resume(write(ready, opening_aim)), :pass)
}

test "a save that's missing, can't be read or doesn't fit gives a fresh load at Greenhorn Flat" {
  expect_fresh(resume(none), :flat)
  good = saved_at_the_pass()
  damaged: List<Text> = [
    "",
    "gold!",
    `{}`,
    good.first_bytes(900),
    good.replace("pass", "moon"),
    good.replace("pass", "mesa"),
    good.replace("150", "5000"),
    saved_at_the_pass(grains: 639),
    saved_at_the_pass(grains: 641),
    saved_at_the_pass(tosses: 9),
    saved_at_the_pass(tosses: 0),
    saved_at_the_pass(tosses: -1),
    saved_at_the_pass(x: 2000),
  ]
  for text in damaged { expect_fresh(resume(text), :flat) }
}

const two_days = `{"day":1,"deal":{"tool":"broom"}},{"day":1,"deal":"fee"},{"day":1,"deal":{"pay":1200}},{"day":2,"deal":"fee"},{"day":2,"deal":{"pay":1500}}`
const third_fee = `,{"day":3,"deal":"fee"}`

fn saved_season(entries: Str = two_days) -> Text { `{"season":[` + entries + "]}" }

fn saved_workday(entries: Str, spent: Str, tosses: Int = 3) -> Text {
  saved_at_the_pass(tosses: tosses).replace(
    `"half_sorted"`,
    `"workday":{"entries":[` + entries + `],"spent":` + spent + `,"load"`,
  ) + "}"
}

test "a saved season opens at its morning, or with its load and its spent tools" {
  morning = resume(saved_season()).trip
  expect morning.scene() == :store and morning.day() == 3 and morning.season?.purse == 2550
  var noon = resume(saved_workday(two_days + third_fee, `["broom"]`)).trip
  expect noon.season?.purse == 1650 and noon.dig.tosses_left() == 5
  expect noon.use_tool(:broom, 2) == :refused(:spent)
}

test "a season that couldn't have its day, money or tools gives a single load at Greenhorn Flat" {
  at_work = two_days + third_fee
  damaged: List<Text> = [
    saved_season().first_bytes(60),
    saved_season().replace("1200", "5000"),
    saved_season().replace("broom", "screen"),
    saved_season().replace(`"day":2`, `"day":6`),
    saved_workday(at_work.replace("1200", "5000"), "[]"),
    saved_workday(two_days, "[]"),
    saved_workday(`{"day":1,"deal":"fee"}`, "[]"),
    saved_workday(at_work + `,{"day":3,"deal":{"pay":2000}}`, "[]"),
    saved_workday(at_work, `["screen"]`),
    saved_workday(at_work, `["broom","broom"]`),
    saved_workday(at_work, `["broom"]`, tosses: 0),
  ]
  for text in damaged { expect_fresh(resume(text), :flat) }
}

type Move = buy(Tool) | pay_fee | toss(Throw) | use_tool(Tool, Blanket) | sort_and_sell
type Moves = List<Move> where it.size <= 14

fn make(move: Move, edit trip: Trip) {
  lucks = List.filled(trip.dig.round.load.size, Luck {})
  match move {
    :buy(tool) => _ = trip.buy(tool)
    :pay_fee => _ = trip.pay_fee()
    :toss(throw) => _ = trip.toss(throw.blanket, throw.aim, 0.0, lucks)
    :use_tool(tool, blanket) => _ = trip.use_tool(tool, blanket)
    :sort_and_sell => while Survey(trip.dig).suggestion is some(offer) {
      if trip.sell(offer) or not trip.toss(offer, opening_aim, 0.0, lucks) { return }
      trip.let_fall(60.0)
    }
  }
}

test "a player who leaves after every move has the same season as one who stays" (moves: Moves) {
  var stayer = resume(saved_season()).trip, leaver = resume(saved_season()).trip
  first: List<Move> = [:buy(:screen), :pay_fee, :toss(Throw { blanket: 1, aim: opening_aim })]
  for move in first + moves {
    make(move, edit stayer)
    stayer.let_fall(60.0)
    stayer.move_on()
    make(move, edit leaver)
    leaver = resume(write(leaver, opening_aim)).trip
    expect leaver.season == stayer.season and leaver.scene() == stayer.scene()
    expect leaver.dig.round == stayer.dig.round and leaver.dig.spent == stayer.dig.spent
  }
}

// If this fails, the loads that players have saved would open with other grains at their positions.
// So a change to a digging's load needs a new case of Bookmark.
test "each load has the grains, in the order, that saved positions stand for" {
  fingerprints = Digging.all.map(digging => {
    var sum = 0
    for grain in digging.load() {
      sum = (sum * 2003 + grain.mineral.density * 100 + grain.size) % 1_000_000_007
    }

    sum
  })

  expect fingerprints == [318735253, 996059653, 925243315, 77520975, 421434556]
}
