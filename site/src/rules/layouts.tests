// Loads that are laid out by hand, and trips that skip ahead to them.
import ./dig { Dig }
import ./diggings { Digging }
import ./field { Blanket }
import ./grains { Grain, Mineral }
import ./round { TossCount }
import ./trip as trips { Trip }

const desert = 2000

pub fn middle_of(blanket: Blanket) -> Int { field.left_edge(blanket) + 75 }

pub fn several(count: Size, mineral: Mineral, size: grains.GrainSize) -> List<Grain> {
  List.filled(count, Grain { mineral, size })
}

// Each grain of this gold is worth $15, and weighs a little more than one of this pyrite.
pub fn gold(count: Size) -> List<Grain> { several(count, :gold, 20) }
pub fn pyrite(count: Size) -> List<Grain> { several(count, :pyrite, 30) }

// Puts the first pile on blanket 1, the next on blanket 2, and the rest of the load in the desert.
pub fn lay_out(digging: Digging, piles: [List<Grain>]) -> List<Int> {
  var unplaced: List<Grain?> = digging.load().map(grain => some(grain))
  var positions = List.filled(unplaced.size, desert)
  for i, pile in piles {
    for grain in pile {
      at = unplaced.find(some(grain)) else panic("the load has too few of that grain")
      unplaced[at] = none
      positions[at] = middle_of(i + 1)
    }
  }

  positions
}

// Skips some of the load's tosses, which leave these piles on the blankets.
pub fn sort_into(edit trip: Trip, piles: [List<Grain>], tosses: TossCount = 8) {
  digging = trip.dig.digging
  dig = Dig.resumed(digging, lay_out(digging, piles), tosses) else panic("the layout doesn't fit")
  trip = Trip.resumed(dig, trip.season) else panic("the day isn't under way")
}

// The load's grains of 4.5 millimeters or less.
pub fn fines(digging: Digging) -> List<Grain> { digging.load().filter(grain => grain.size <= 45) }

// Fool's Gulch has these. They're 48% pure, and 76% without the three widest.
pub fn lumpy_gold() -> List<Grain> {
  several(10, :gold, 20) + several(1, :pyrite, 45) + several(2, :pyrite, 46) + several(1, :dust, 46)
}

// Some of a load's gold that's worth just this many dollars, at 10 milligrams to the dollar.
pub fn gold_worth(digging: Digging, dollars: Int) -> List<Grain> {
  gold = digging.load().filter(grain => grain.mineral == :gold)
  for start in 0..gold.size {
    var pile = List<Grain>(), weight = 0
    for grain in gold[start..] + gold[..start] {
      if (weight + grain.weight()) / 10_000 > dollars { continue }
      pile.push(grain)
      weight += grain.weight()
    }

    if weight / 10_000 == dollars { return pile }
  }

  panic("no pile was found with that worth")
}

// A pile that would fetch this pay. With no pay, it's a grain of dust, which is rejected.
pub fn pile_for(digging: Digging, pay: Int) -> List<Grain> {
  if pay == 0 { several(1, :dust, 14) } else { gold_worth(digging, pay) }
}
