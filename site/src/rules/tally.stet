// What the prospector can tell by looking at the ground.
import ./assay
import ./diggings { Digging }
import ./field { Blanket, blankets }
import ./grains { Grain }
import ./round { Resting, grains_at }

pub data Tally {
  key blanket: Blanket,
  grains: List<Grain>,
  purity: Int,
  worth: Int,
  would_pass: Bool,
}

// The grains that have come down, each as it looks in this digging's light.
pub fn in_sight(ground: [Resting], aloft: [Bool], digging: Digging) -> List<Resting> {
  var seen = List<Resting>()
  for i, resting in ground {
    if aloft[i] { continue }
    grain = Grain { ..resting.grain, mineral: digging.looks_like(resting.grain.mineral) }
    seen.push(Resting { grain, x: resting.x })
  }

  seen
}

pub fn Tally.new(seen: [Resting], blanket: Blanket, posted: assay.PostedPurity) -> Tally {
  // Given the true grains, a tally promises just what the assayer would do.
  claim assay.judge(grains_at(seen, :blanket(blanket)), posted)
    == if result.would_pass { :paid(result.worth) } else { :rejected }

  grains = grains_at(seen, :blanket(blanket))
  (purity, worth) = (assay.purity(grains), assay.worth(grains))
  Tally { blanket, grains, purity, worth, would_pass: purity >= posted }
}

pub fn of_each_blanket(seen: [Resting], posted: assay.PostedPurity) -> List<Tally> {
  blankets.map(blanket => Tally(seen, blanket, posted))
}

pub fn best_to_sell(tallies: [Tally]) -> Tally? {
  tallies.filter(tally => tally.would_pass).max_by(tally => tally.worth)
}

// The blanket to offer next. While there are tosses left, that's the richest apart from the best
// one to sell, so that a hasty player doesn't scatter it.
pub fn suggest(tallies: [Tally], has_tosses_left: Bool) -> Blanket? {
  keeper = best_to_sell(tallies)?.blanket
  if keeper is not none and not has_tosses_left { return keeper }
  loaded = tallies.filter(tally => not tally.grains.is_empty())
  loaded.max_by(tally => (keeper != tally.blanket, tally.worth))?.blanket
}
