// What the prospector can tell by looking at the ground.
import ./assay
import ./field { Blanket, Place, blankets, place_at }
import ./grains { Grain, total_weight }
import ./round { Resting, grains_at }

pub data Tally {
  key blanket: Blanket,
  grains: List<Grain>,
  purity: Int,
  worth: Int,
  would_pass: Bool,
}

pub spec fn count_down_at(ground: [Resting], aloft: [Bool], place: Place) -> Int {
  range_list(0, ground.size).count(i => aloft.get(i) == false and place_at(ground[i].x) == place)
}

pub fn landed(ground: [Resting], aloft: [Bool]) -> List<Resting> {
  require aloft.size == ground.size
  claim result.size + aloft.count(is_aloft => is_aloft) == ground.size
  claim every place: Place {
    result.count(it => place_at(it.x) == place) == count_down_at(ground, aloft, place)
  }

  var seen = List<Resting>()
  for i, resting in ground {
    if not aloft[i] { seen.push(resting) }
  }

  seen
}

pub fn Tally.new(seen: [Resting], blanket: Blanket, posted: assay.PostedPurity) -> Tally {
  // A tally promises just what the assayer would do.
  claim assay.judge(grains_at(seen, :blanket(blanket)), posted)
    == if result.would_pass { :paid(result.worth) } else { :rejected }

  grains = grains_at(seen, :blanket(blanket))
  (purity, worth) = (assay.purity(grains), assay.worth(grains))
  Tally { blanket, grains, purity, worth, would_pass: purity >= posted }
}

pub fn of_each_blanket(seen: [Resting], posted: assay.PostedPurity) -> List<Tally> {
  claim result.sum(it => it.grains.size)
    == blankets.sum(blanket => grains_at(seen, :blanket(blanket)).size)

  blankets.map(blanket => Tally(seen, blanket, posted))
}

pub fn best_to_sell(tallies: [Tally]) -> Tally? {
  tallies.filter(tally => tally.would_pass).max_by(tally => tally.worth)
}

// The blanket to offer next. While there are tosses left, that's the richest apart from the best
// one to sell, so that a hasty player doesn't scatter it.
pub fn suggest(tallies: [Tally], has_tosses_left: Bool) -> Blanket? {
  keeper = best_to_sell(tallies)?.blanket
  if keeper is not none and not has_tosses_left { return keeper }
  loaded = tallies.filter(tally => not tally.grains.is_empty())
  loaded.max_by(tally => (keeper != tally.blanket, tally.worth))?.blanket
}

// All that can be told in the dark, where gold and pyrite both just glitter: their percentage of
// the weight, and their mean width.
pub data Glitter { percent: Int, millimeters: F64 }

pub fn Tally.glitter(self) -> Glitter? {
  shiny = @grains.filter(grain => grain.mineral != :dust)
  if shiny.is_empty() { return none }
  Glitter {
    percent: total_weight(shiny) * 100 / total_weight(@grains),
    millimeters: F64(shiny.sum(grain => Int(grain.size))) / F64(shiny.size) / 10.0,
  }
}

// The usual suggestion would give the gold away, so this guesses that the best blanket is the one
// that's farthest upwind.
pub fn suggest_in_the_dark(tallies: [Tally], has_tosses_left: Bool) -> Blanket? {
  loaded = tallies.filter(tally => not tally.grains.is_empty())
  loaded.get(if has_tosses_left and loaded.size > 1 { 1 } else { 0 })?.blanket
}
