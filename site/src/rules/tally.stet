// Adds up what's on each blanket, and picks the one to offer next, by day and by moonlight.
// survey.stet decides how much of that the player is told.
import ./assay
import ./field { Blanket, Place, blankets, place_at }
import ./grains { Grain, total_weight, weight_of }
import ./round { Assay, Resting, grains_at, is_fair }

pub data Tally {
  key blanket: Blanket,
  grains: List<Grain>,
  purity: Int,
  worth: Int,
  would_pass: Bool,
}

pub spec fn count_down_at(ground: [Resting], aloft: [Bool], place: Place) -> Int {
  range_list(0, ground.size).count(i => aloft.get(i) == false and place_at(ground[i].x) == place)
}

pub fn landed(ground: [Resting], aloft: [Bool]) -> List<Resting> {
  require aloft.size == ground.size
  claim result.size + aloft.count(is_aloft => is_aloft) == ground.size
  claim if not aloft.has(true) { result == ground }
  claim every place: Place {
    result.count(it => place_at(it.x) == place) == count_down_at(ground, aloft, place)
  }

  var seen = List<Resting>()
  for i, resting in ground {
    if not aloft[i] { seen.push(resting) }
  }

  seen
}

pub fn Tally.new(seen: [Resting], blanket: Blanket, posted: assay.PostedPurity) -> Tally {
  // A tally promises just what the assayer would do.
  claim assay.judge(grains_at(seen, :blanket(blanket)), posted)
    == if result.would_pass { :paid(result.worth) } else { :rejected }
  claim is_fair(
    Assay { blanket, verdict: if result.would_pass { :paid(result.worth) } else { :rejected } },
    seen,
    posted,
  )

  // Its figures are the blanket's own, even if it wouldn't pass.
  claim result.blanket == blanket and result.grains == grains_at(seen, :blanket(blanket))
  claim result.purity == assay.purity(result.grains)
  claim result.worth == round.gold_on(seen, blanket) / 10_000

  grains = grains_at(seen, :blanket(blanket))
  (purity, worth) = (assay.purity(grains), assay.worth(grains))
  prove weight_of(grains, :gold) == round.gold_on(seen, blanket)
  prove total_weight(grains) == round.weight_on(seen, blanket)
  Tally { blanket, grains, purity, worth, would_pass: purity >= posted }
}

pub fn of_each_blanket(seen: [Resting], posted: assay.PostedPurity) -> List<Tally> {
  claim result.size == 6 and every i in 0..6 { result[i] == Tally(seen, i + 1, posted) }
  claim result.sum(it => it.grains.size)
    == blankets.sum(blanket => grains_at(seen, :blanket(blanket)).size)

  blankets.map(blanket => Tally(seen, blanket, posted))
}

pub fn best_to_sell(tallies: [Tally]) -> Tally? {
  claim if result is some(best) { tallies.has(best) and best.would_pass }
  claim every it in tallies {
    if it.would_pass { result is some(best) and best.worth >= it.worth }
  }

  tallies.filter(tally => tally.would_pass).max_by(tally => tally.worth)
}

// Whether an offer has gravel on it, if any blanket has.
spec fn has_gravel(offer: Blanket?, tallies: [Tally]) -> Bool {
  if offer is some(blanket) {
    any it in tallies {
      it.blanket == blanket and (it.would_pass or it.grains.size > 0)
    }
  } else {
    every it in tallies { it.grains.is_empty() }
  }
}

// The blanket to offer next. While there are tosses left, that's the richest apart from the best
// one to sell, so that a hasty player doesn't scatter it.
pub fn suggest(tallies: [Tally], has_tosses_left: Bool) -> Blanket? {
  claim has_gravel(result, tallies)
  claim every other in tallies {
    if other.would_pass and not has_tosses_left {
      any it in tallies {
        result == it.blanket and it.would_pass and it.worth >= other.worth
      }
    }
  }

  keeper = best_to_sell(tallies)?.blanket
  if keeper is not none and not has_tosses_left { return keeper }
  loaded = tallies.filter(tally => not tally.grains.is_empty())
  loaded.max_by(tally => (keeper != tally.blanket, tally.worth))?.blanket
}

// All that can be told in the dark, where gold and pyrite both just glitter: their percentage of
// the weight, and their mean width.
pub data Glitter { percent: Int, millimeters: F64 }

pub fn Tally.glitter(self) -> Glitter? {
  spec count = @grains.count(grain => grain.mineral != :dust)
  spec widths = @grains.filter(grain => grain.mineral != :dust).sum(grain => Int(grain.size))
  claim (result is none) == (count == 0)
  claim if result is some(it) { identical(it.millimeters, F64(widths) / F64(count) / 10.0) }
  claim if result is some(it) {
    it.percent
      == (weight_of(@grains, :gold) + weight_of(@grains, :pyrite)) * 100 / total_weight(@grains)
  }

  shiny = @grains.filter(grain => grain.mineral != :dust)
  if shiny.is_empty() { return none }
  prove total_weight(shiny) == weight_of(@grains, :gold) + weight_of(@grains, :pyrite)
  Glitter {
    percent: total_weight(shiny) * 100 / total_weight(@grains),
    millimeters: F64(shiny.sum(grain => Int(grain.size))) / F64(shiny.size) / 10.0,
  }
}

// In the dark, the blanket that looks richest is mostly pyrite. So this guesses that the best one
// is the farthest upwind of those that look pure enough, and offers its neighbor downwind to toss.
pub fn suggest_in_the_dark(tallies: [Tally], has_tosses_left: Bool) -> Blanket? {
  claim has_gravel(result, tallies)
  claim every other in tallies {
    if other.would_pass and not has_tosses_left {
      any it in tallies { result == it.blanket and it.would_pass }
    }
  }

  loaded = tallies.filter(tally => not tally.grains.is_empty())
  keeper = tallies.first_where(tally => tally.would_pass)?.blanket else try loaded.first()?.blanket
  if not has_tosses_left { return keeper }
  loaded.min_by(tally => (tally.blanket == keeper, tally.blanket < keeper, tally.blanket))?.blanket
}
