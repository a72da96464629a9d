// The best pay for a single load from each digging. It's saved apart from the game in play
// (bookmark.stet) and from the best season (best_season.stet).
import json { Json }
import ./dig { Dig }
import ./diggings { Digging }
import ./round { gold_on, weight_on }
import ./trip { Trip }

// No load is worth nearly this much, so a larger figure means that the save is damaged.
type Pay = Int where 0 <= it <= 1_000_000

pub type Fortune { best_pay: Map<Digging, Pay> = Map() }
pub Fortune is Json

pub fn Fortune.new() -> Fortune { Fortune {} }
pub fn Fortune.best_at(self, digging: Digging) -> Int { @best_pay.get(digging) else 0 }
pub fn Fortune.total(self) -> Int { Digging.all.sum(digging => @best_at(digging)) }

// This is the only way into a fortune, so a caller can choose neither the sum nor where it goes.
pub fn Fortune.collect(edit self, trip: Trip) {
  // A season's pay never reaches the fortune.
  proved require trip.season is none

  spec dig = trip.dig
  spec pay = if dig.round.assay?.verdict is some(:paid(dollars)) { dollars } else { 0 }
  claim @best_at(dig.digging) == max(old @best_at(dig.digging), pay)
  claim every other: Digging {
    other == dig.digging or @best_at(other) == (old self).best_at(other)
  }

  // A bad day never costs the player a record, here or anywhere else.
  claim every place: Digging { @best_at(place) >= (old self).best_at(place) }

  // No record is set with gravel that's too poor for its digging, or for gold that isn't there.
  claim every place: Digging {
    if @best_at(place) != (old self).best_at(place) { has_earned(dig, place, @best_at(place)) }
  }

  if trip.dig.round.assay is some(report) { @record(trip.dig.digging, report.verdict.dollars()) }
}

spec fn has_earned(dig: Dig, place: Digging, dollars: Int) -> Bool {
  report = dig.round.assay else return false
  gold = gold_on(dig.round.ground, report.blanket)
  dig.round.load == place.load()
    and gold * 100 >= place.posted * weight_on(dig.round.ground, report.blanket)
    and dollars * 10_000 <= gold
}

fn Fortune.record(edit self, digging: Digging, dollars: Pay) {
  if dollars > @best_at(digging) { @best_pay[digging] = dollars }
}

test "a fortune adds up the best day at each digging" {
  var fortune = Fortune()
  for dollars in [300, 900, 0, 500] { fortune.record(:flat, dollars) }
  fortune.record(:mesa, 40)
  expect fortune.total() == 940
}

test "every digging counts toward the fortune" {
  var fortune = Fortune()
  fortune.record(each(Digging.all), 40)
  expect fortune.total() == 40
}

test "a record has room for all the gold in any load" {
  expect Pay.of(each(Digging.all).riches()) is not none
}
