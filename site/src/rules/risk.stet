// Which good blankets the toss that's being aimed is likely to spoil.
import ./assay { PostedPurity }
import ./dig { Dig }
import ./field { Blanket }
import ./forecast { Mound }
import ./grains { total_weight, weight_of }
import ./round { Assay, is_fair }
import ./survey { Heap, Survey }
import ./tally { Tally }

// `mounds` is the forecast for the chosen blanket's toss. A heap that's read by moonlight is left
// out, since a warning would give away that it passes.
pub fn at_risk(
  heaps: [Heap],
  chosen: Blanket,
  mounds: [Mound],
  posted: PostedPurity,
) -> List<Tally> {
  // The result has every daylight tally that's at risk, and no other.
  claim every it in result {
    is_at_risk(it, chosen, mounds, posted)
      and any heap in heaps { heap.reading == :by_daylight(it) }
  }

  claim every heap in heaps {
    if heap.reading is :by_daylight(it) and is_at_risk(it, chosen, mounds, posted) {
      result.has(it)
    }
  }

  // Nobody is put off adding clean gold to a blanket, or tossing clear of it.
  claim every it in result {
    if weight_of(it.grains, :gold) * 100 >= posted * total_weight(it.grains) {
      any mound in mounds { mound.mineral != :gold and mound.weight_on(it.blanket) > 0 }
    }
  }

  heaps
    .filter_map(heap => if heap.reading is :by_daylight(it) { it } else { none })
    .filter(it => it.would_pass and it.blanket != chosen and would_fall_short(it, mounds, posted))
}

spec fn is_at_risk(now: Tally, chosen: Blanket, mounds: [Mound], posted: Int) -> Bool {
  more_gold = mounds.filter(it => it.mineral == :gold).sum(it => it.weight_on(now.blanket))
  more = mounds.sum(it => it.weight_on(now.blanket))
  now.would_pass
    and now.blanket != chosen
    and (weight_of(now.grains, :gold) + more_gold) * 100
      < posted * (total_weight(now.grains) + more)
}

// Whether a blanket's likely purity is below the posted one.
fn would_fall_short(now: Tally, mounds: [Mound], posted: PostedPurity) -> Bool {
  gold = weight_of(now.grains, :gold)
    + mounds.sum(mound => if mound.mineral == :gold { mound.weight_on(now.blanket) } else { 0 })
  total = total_weight(now.grains) + mounds.sum(mound => mound.weight_on(now.blanket))
  gold * 100 < posted * total
}

// The one that the advice names.
pub fn dearest(risks: [Tally]) -> Tally? {
  claim (result is none) == risks.is_empty()
  claim if result is some(named) {
    risks.has(named) and every other in risks {
      other.worth < named.worth or (other.worth == named.worth and other.blanket >= named.blanket)
    }
  }

  risks.min_by(it => (-it.worth, it.blanket))
}

pub proof fn a_warning_is_true_and_gives_nothing_away(dig: Dig, chosen: Blanket, mounds: [Mound]) {
  spec posted = dig.digging.posted

  // Nothing is marked at Moonlight Wash, whatever the forecast.
  claim if Survey(dig) returns survey
      and at_risk(survey.heaps, chosen, mounds, posted) returns risks {
    dig.digging != :wash or risks.is_empty()
  }

  // The sum that's said to be at stake is what the assayer would pay.
  claim if dig.shower is none
      and Survey(dig) returns survey
      and at_risk(survey.heaps, chosen, mounds, posted) returns risks {
    every it in risks {
      is_fair(Assay { blanket: it.blanket, verdict: :paid(it.worth) }, dig.round.ground, posted)
    }
  }
}
