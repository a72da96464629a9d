// What's kept between visits: the best pay from each digging.
import json { Json }
import ./diggings { Digging }

// No load is worth nearly this much, so a larger figure means that the save is damaged.
type Pay = Int where 0 <= it <= 1_000_000

pub type Fortune { best_pay: Map<Digging, Pay> = Map() }
pub Fortune is Json

pub fn Fortune.new() -> Fortune { Fortune {} }
pub fn Fortune.best_at(self, digging: Digging) -> Int { @best_pay.get(digging) else 0 }
pub fn Fortune.total(self) -> Int { Digging.all.sum(digging => @best_at(digging)) }

pub fn Fortune.record(edit self, digging: Digging, dollars: Pay) {
  claim @best_at(digging) == max(old @best_at(digging), dollars)

  // A bad day never costs the player a record, here or anywhere else.
  claim every other: Digging { @best_at(other) >= (old self).best_at(other) }

  if dollars > @best_at(digging) { @best_pay[digging] = dollars }
}

test "a fortune adds up the best day at each digging" {
  var fortune = Fortune()
  for dollars in [300, 900, 0, 500] { fortune.record(:flat, dollars) }
  fortune.record(:mesa, 40)
  expect fortune.total() == 940
}
